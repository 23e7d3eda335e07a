import random
import ./sketch

// Each piece's fate, its tick, and how many such pieces would make a pulse.
fn endings(picture: Str, delay_ticks: bench.DelayTicks = 2) -> List<(Fate, Int, Int)> {
  parts.Setup { bench: sketched, layout } = sketch.read(picture, delay_ticks: delay_ticks)
  fire(sketched, layout).map(piece => (piece.fate, piece.tick, pulse / piece.energy))
}

test "light crosses a square each tick, and a delay block holds it for longer" {
  picture = `
    > . D . T
    . . . . .
    . . . . .
    . . . . .
    `
  expect endings(picture, delay_ticks: 1) == [(:delivered, 5, 1)]
  expect endings(picture, delay_ticks: 6) == [(:delivered, 10, 1)]
}

test "each splitter halves a piece, and light is lost at an obstacle or past the edge" {
  picture = `
    . . . . .
    > Z N . T
    . . . . .
    . . . . .
    . . # . .
    `
  expect endings(picture)
    == [(:lost(:off_the_edge), 3, 2), (:delivered, 4, 4), (:lost(:on_obstacle), 5, 4)]
}

test "light that comes back to the laser is lost" {
  picture = `
    > . \ T
    . . . .
    \ . / .
    . . . .
    `
  expect endings(picture) == [(:lost(:on_laser), 8, 1)]
}

test "a piece is caught as it begins a second lap, and the half that leaks out isn't" {
  picture = `
    . T . .
    > Z . \
    . \ . /
    . . . .
    `
  expect endings(picture) == [(:delivered, 2, 2), (:circling, 7, 4), (:delivered, 8, 4)]
}

test "a piece that only crosses its own path isn't in a loop" {
  picture = `
    . T . .
    > D . \
    . \ . /
    . . . .
    `
  expect endings(picture) == [(:delivered, 12, 1)]
}

// A search for the layout that makes the most pieces found this one.
pub const worst_tangle = `
  . . / . \ . .
  . . N \ . . .
  . . . . . . .
  . . \ / Z \ .
  . . > . N / \
  . . . \ N Z /
  . . . . \ / .
  . . . . . . T
  `

test "the worst known tangle is followed to its end" {
  parts.Setup { bench: tangle, layout } = sketch.read(worst_tangle)
  pieces = fire(tangle, layout)
  expect pieces.size == 1849 and pieces.all(piece => pulse % piece.energy == 0)
}

// ## A plain model
// It reads the picture itself, a square at a time, and counts halvings in place of energy.

data Ray { x: Int, y: Int, dx: Int, dy: Int }

fn model(
  rows: [List<Text>],
  ray: Ray,
  seen: [Ray],
  tick: Int,
  share: Int,
) -> List<(Text, Int, Int)> {
  if seen.has(ray) { return [("circling", tick, share)] }
  ahead = Ray { ..ray, x: ray.x + ray.dx, y: ray.y + ray.dy }
  up = Ray { ..ahead, dx: -ray.dy, dy: -ray.dx }
  down = Ray { ..ahead, dx: ray.dy, dy: ray.dx }
  if not (0 <= ahead.x < 5 and 0 <= ahead.y < 5) { return [("lost", tick + 1, share)] }
  mark = rows[ahead.y][ahead.x]
  onward: List<Ray> = match mark {
    "T" => return [("delivered", tick + 1, share)]
    "#" | ">" => return [("lost", tick + 1, share)]
    "/" => [up]
    "\\" => [down]
    "Z" => [ahead, up]
    "N" => [ahead, down]
    else => [ahead]
  }

  later = tick + if mark == "D" { 4 } else { 1 }
  onward.flat_map(next => model(rows, next, seen + [ray], later, share * onward.size))
}

// A crowded bench of five squares each way, which often has loops.
fn crowded_rows(seed: u64) -> List<List<Text>> {
  var marks =
    `> T # Z Z Z N N . / / / / / / \ \ \ \ \ \ D D . .`.words().list().map(word => Text(word))
  var rng = random.new(seed)
  rng.shuffle(edit marks)
  List.filled_by(5, row => marks[row * 5..row * 5 + 5].list())
}

test "crowded benches agree with a plain model, and every halving is exact" {
  var loops = 0
  for seed in 0..3000 {
    rows = crowded_rows(u64(seed))
    parts.Setup { bench: crowded, layout } =
      sketch.read(rows.map(row => row.join(" ")).join("\n"), delay_ticks: 3)
    ray = Ray { x: crowded.laser.column, y: crowded.laser.row, dx: 1, dy: 0 }
    expected = model(rows, ray, [], 0, 1).map(((fate, tick, share)) => (fate, tick, pulse / share))
    pieces = fire(crowded, layout)
    expect pieces.map(piece => (fate_name(piece.fate), piece.tick, piece.energy)).sorted()
      == expected.sorted()
    loops += pieces.count(piece => piece.fate is :circling)
  }

  expect loops > 100
}

table fate_name(fate: Fate) -> Text {
  :delivered => "delivered"
  :lost(_)   => "lost"
  :circling  => "circling"
}
