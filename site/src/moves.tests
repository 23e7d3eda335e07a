import ../../share/sketch
import ./dials { Dial }

fn sample() -> Setup {
  sketch.read(`
    > . . T .
    . / . . #
    . . . . .
    . . . . D
    `)
}

test "clicking a mirror turns it, and then takes it away" {
  turned = click(sample(), :player, :part(:mirror), Cell(1, 1))
  expect parts.part_at(turned.layout, Cell(1, 1))?.slant == :falling
  expect click(turned, :player, :part(:mirror), Cell(1, 1)).layout.map(it => it.kind) == [:delay]
}

test "a player runs out of parts, where a setter supplies another" {
  expect click(sample(), :player, :part(:mirror), Cell(2, 2)) fails e
    and e.reason == "You have no mirrors left."
  expect click(sample(), :setter, :part(:mirror), Cell(2, 2)).bench.stock.mirrors == 2
}

test "a part is dragged only to a bare square" {
  moved = drag(sample(), :player, :eraser, Cell(1, 1), Cell(2, 2))
  expect moved.layout.map(it => it.cell.label()) == ["E4", "C3"]
  expect drag(
    sample(),
    :player,
    :eraser,
    Cell(1, 1),
    each(Cell(4, 3), Cell(4, 1), Cell(0, 0)),
  ) fails _
}

test "a wall is built around what's already there" {
  walled = drag(sample(), :setter, :obstacle, Cell(0, 1), Cell(1, 0))
  expect walled.bench.obstacles.map(it => it.label()) == ["E2", "B1", "A2"]
}

test "clicking the laser turns it, and clicking elsewhere moves it" {
  expect click(sample(), :setter, :laser, Cell(0, 0)).bench.aim is :south
  moved = click(sample(), :setter, :laser, Cell(4, 1)).bench
  expect moved.laser == Cell(4, 1) and moved.obstacles.is_empty()
}

test "a narrower bench drops what was in its last column" {
  narrow = dials.turn(sample(), :width, 4)
  expect narrow.bench.obstacles.is_empty() and narrow.layout.size == 1
  expect dials.turn(click(sample(), :setter, :target, Cell(4, 0)), :width, 4) fails _
}

type Place = Int where 0 <= it <= 4
type Move = click(Tool, Place, Place) | drag(Tool, Place, Place, Place, Place) | turn(Dial, i8)

fn make(setup: Setup, hand: Hand, move: Move) -> Setup {
  match move {
    :click(tool, x, y) => click(setup, hand, tool, square(setup, x, y))
    :drag(tool, x, y, to_x, to_y) =>
      drag(setup, hand, tool, square(setup, x, y), square(setup, to_x, to_y))
    :turn(dial, value) => dials.turn(setup, dial, value)
  }
}

fn square(setup: Setup, x: Place, y: Place) -> Cell {
  Cell(x % setup.bench.width, y % setup.bench.height)
}

test "any move is either refused or leaves a layout that fits" (hand: Hand, moves: List<Move>) {
  var setup = sample()
  for move in moves {
    setup = make(setup, hand, move) catch _ { continue }
  }

  expect parts.misfit(setup.bench, setup.layout) is none
}

test "a player's drags and eraser leave the bench alone" (
  x: Place,
  y: Place,
  to_x: Place,
  to_y: Place,
) {
  move: Move = each(:click(:eraser, x, y), :drag(:eraser, x, y, to_x, to_y))
  after = make(sample(), :player, move) catch _ { return }
  expect after.bench == sample().bench
}
