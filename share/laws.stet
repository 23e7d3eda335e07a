// How light behaves, as NOTES.md has it. Only claims use these, and they call none of the code that
// they judge.
import ./bench { Bench }
import ./grid { Cell, Heading }
import ./light { Fate, Piece, Stop }
import ./parts { Part, Slant }

// No bench supplies more than this.
pub spec fn has_few_splitters(layout: [Part]) -> Bool {
  layout.count(part => part.kind is :splitter) <= bench.max_splitters
}

// Whether the light could have taken this piece's route, and come to its end.
pub spec fn is_lawful(bench: Bench, layout: [Part], piece: Piece) -> Bool {
  last = piece.route.last() else return false
  earlier = piece.route[..piece.route.size - 1]
  is_route(bench, layout, piece.route)
    and has_no_repeat(earlier)
    and piece.energy == last.energy
    and if repeats(earlier, last) {
      piece.fate is :circling and piece.end == last.cell and piece.tick == last.left
    } else {
      flies_to(bench, layout, last, piece.end, piece.tick)
        and not has_part(layout, piece.end)
        and is_fate_at(bench, piece.end, piece.fate)
    }
}

// A route starts at the laser with the whole pulse, and goes from one part to the next.
pub spec fn is_route(bench: Bench, layout: [Part], route: [Stop]) -> Bool {
  start = Stop { cell: bench.laser, heading: bench.aim, energy: light.pulse, arrived: 0, left: 0 }
  route.first() == start
    and every i in 1..route.size { is_leg(bench, layout, route[i - 1], route[i]) }
}

pub spec fn is_leg(bench: Bench, layout: [Part], from: Stop, to: Stop) -> Bool {
  flies_to(bench, layout, from, to.cell, to.arrived) and any part in layout {
    part.cell == to.cell and acts(part, bench.delay_ticks, from, to)
  }
}

// Light goes straight at one square each tick, as far as the first square that isn't empty.
pub spec fn flies_to(bench: Bench, layout: [Part], from: Stop, end: Cell, tick: Int) -> Bool {
  distance(from, end) > 0
    and tick == from.left + distance(from, end)
    and not is_empty(bench, layout, end)
    and every cell: Cell {
      if 0 < distance(from, cell) < distance(from, end) { is_empty(bench, layout, cell) }
    }
}

// What a part does to the light that left `from`, if it goes on as `to`.
pub spec fn acts(part: Part, delay_ticks: Int, from: Stop, to: Stop) -> Bool {
  is_turned = is_reflection(part.slant, from.heading, to.heading)
  is_straight = to.heading == from.heading
  match part.kind {
    :mirror => is_turned and to.energy == from.energy and to.left == to.arrived
    :splitter =>
      (is_turned or is_straight) and 2 * to.energy == from.energy and to.left == to.arrived
    :delay => is_straight and to.energy == from.energy and to.left == to.arrived + delay_ticks
  }
}

// Rows count downward, so a falling part swaps the two axes, and a rising one reverses them too.
pub spec fn is_reflection(slant: Slant, before: Heading, after: Heading) -> Bool {
  match slant {
    :falling => after.columns == before.rows and after.rows == before.columns
    :rising => after.columns == -before.rows and after.rows == -before.columns
  }
}

spec fn is_fate_at(bench: Bench, cell: Cell, fate: Fate) -> Bool {
  match fate {
    :delivered => cell == bench.target
    :lost(:on_laser) => cell == bench.laser
    :lost(:on_obstacle) => bench.obstacles.has(cell)
    :lost(:off_the_edge) => not is_on(bench, cell)
    :circling => false
  }
}

// Whether the light has left this square in this direction before.
pub spec fn repeats(earlier: [Stop], stop: Stop) -> Bool {
  any other in earlier { other.cell == stop.cell and other.heading == stop.heading }
}

pub spec fn has_no_repeat(route: [Stop]) -> Bool {
  route.all_distinct(stop => (stop.cell, stop.heading))
}

// How many squares ahead of the stop this cell is. It isn't positive unless it's straight ahead.
pub spec fn distance(from: Stop, cell: Cell) -> Int {
  match from.heading {
    :east if cell.row == from.cell.row => cell.column - from.cell.column
    :west if cell.row == from.cell.row => from.cell.column - cell.column
    :south if cell.column == from.cell.column => cell.row - from.cell.row
    :north if cell.column == from.cell.column => from.cell.row - cell.row
    else => 0
  }
}

pub spec fn is_empty(bench: Bench, layout: [Part], cell: Cell) -> Bool {
  is_on(bench, cell)
    and cell != bench.laser
    and cell != bench.target
    and not bench.obstacles.has(cell)
    and not has_part(layout, cell)
}

pub spec fn has_part(layout: [Part], cell: Cell) -> Bool {
  any part in layout { part.cell == cell }
}

pub spec fn is_on(bench: Bench, cell: Cell) -> Bool {
  0 <= cell.column < bench.width and 0 <= cell.row < bench.height
}
