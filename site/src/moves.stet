// What a click or a drag does to a bench and its layout. Each returns the new setup. dials.stet has
// the bench's settings.
import ../../share/bench { Bench }
import ../../share/grid { Cell, Heading }
import ../../share/parts { Kind, Part, Setup }
import ./dials

// A move that can't be made, and what to tell the person.
pub data Refusal { reason: Text }

// Only a setter can change the bench itself.
pub type Hand = player | setter

pub type Tool = part(Kind) | eraser | obstacle | laser | target

pub fn click(setup: Setup, hand: Hand, tool: Tool, cell: Cell) -> Setup {
  match tool {
    :part(kind) => place_part(setup, hand, kind, cell)
    :eraser if hand is :setter => emptied(setup, cell)
    :eraser => without_part(setup, cell)
    :obstacle if setup.bench.obstacles.has(cell) => emptied(setup, cell)
    :obstacle => place_obstacle(setup, cell)
    :laser => place_laser(setup, cell)
    :target => place_target(setup, cell)
  }
}

// A drag moves what it starts on. With the obstacle tool, one from a bare square builds a wall.
pub fn drag(setup: Setup, hand: Hand, tool: Tool, from: Cell, to: Cell) -> Setup {
  if parts.part_at(setup.layout, from) is some(part) {
    if not is_bare(setup, to) { fail taken(to) }
    return with_part(without_part(setup, from), Part { ..part, cell: to })
  }

  if hand is :player { return setup }
  if from == setup.bench.laser { return place_laser(setup, to) }
  if from == setup.bench.target { return place_target(setup, to) }
  if setup.bench.obstacles.has(from) { return place_obstacle(emptied(setup, from), to) }
  if tool is :obstacle { build_wall(setup, from, to) } else { setup }
}

// Clicking a square again turns its part, and then takes it away.
fn place_part(setup: Setup, hand: Hand, kind: Kind, cell: Cell) -> Setup {
  if not setup.bench.is_free(cell) { fail taken(cell) }
  rest = without_part(setup, cell)
  if parts.part_at(setup.layout, cell) is some(part) and part.kind == kind {
    can_turn = kind is not :delay and part.slant is :rising
    return if can_turn { with_part(rest, Part { ..part, slant: :falling }) } else { rest }
  }

  with_part(with_spare(rest, hand, kind), Part { cell, kind, slant: :rising })
}

// A setter who runs out of a part supplies one more of it.
fn with_spare(setup: Setup, hand: Hand, kind: Kind) -> Setup {
  supplied = parts.supplied(setup.bench.stock, kind)
  if parts.used(setup.layout, kind) < supplied { return setup }
  if hand is :player { fail Refusal { reason: "You have no {kind.noun}s left." } }
  dials.turn(setup, dials.for_stock(kind), supplied + 1)
}

fn place_obstacle(setup: Setup, cell: Cell) -> Setup {
  var next = with_room_at(setup, cell)
  next.bench.obstacles.push(cell)
  next
}

// Clicking the laser itself turns it clockwise.
fn place_laser(setup: Setup, cell: Cell) -> Setup {
  if cell == setup.bench.laser {
    aim = Heading.all[(Int(setup.bench.aim) + 1) % 4]
    return Setup { ..setup, bench: Bench { ..setup.bench, aim } }
  }

  next = with_room_at(setup, cell)
  Setup { ..next, bench: Bench { ..next.bench, laser: cell } }
}

fn place_target(setup: Setup, cell: Cell) -> Setup {
  if cell == setup.bench.target { return setup }
  next = with_room_at(setup, cell)
  Setup { ..next, bench: Bench { ..next.bench, target: cell } }
}

// Fills the bare squares of the rectangle that has these corners.
fn build_wall(setup: Setup, from: Cell, to: Cell) -> Setup {
  var obstacles = setup.bench.obstacles
  for row in min(from.row, to.row)..=max(from.row, to.row) {
    for column in min(from.column, to.column)..=max(from.column, to.column) {
      if is_bare(setup, Cell(column, row)) { obstacles.push(Cell(column, row)) }
    }
  }

  Setup { ..setup, bench: Bench { ..setup.bench, obstacles } }
}

fn is_bare(setup: Setup, cell: Cell) -> Bool {
  setup.bench.is_free(cell) and parts.part_at(setup.layout, cell) is none
}

fn with_room_at(setup: Setup, cell: Cell) -> Setup {
  if cell == setup.bench.laser or cell == setup.bench.target { fail taken(cell) }
  emptied(setup, cell)
}

// Takes away a part or an obstacle.
fn emptied(setup: Setup, cell: Cell) -> Setup {
  obstacles = setup.bench.obstacles.filter(other => other != cell)
  Setup { ..without_part(setup, cell), bench: Bench { ..setup.bench, obstacles } }
}

fn with_part(setup: Setup, part: Part) -> Setup { Setup { ..setup, layout: setup.layout + [part] } }

fn without_part(setup: Setup, cell: Cell) -> Setup {
  Setup { ..setup, layout: setup.layout.filter(part => part.cell != cell) }
}

fn taken(cell: Cell) -> Refusal {
  Refusal { reason: "Square {cell.label()} is already taken." }
}
