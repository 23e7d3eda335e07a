// Follows one pulse across a bench, until every piece of it has ended somewhere.
part proofs/light

import ./bench { Bench }
import ./grid { Cell, Heading }
import ./laws
import ./parts { Part, Slant }

// Energy is counted in whole units, so sums are exact. A piece can leave each of five splitters in
// only four directions before it's caught in a loop. So it's halved at most 21 times, and a pulse
// of this size always divides evenly. proofs/light.stet shows that.
pub const pulse = 1 << 30

// Where a piece set off in a straight line, which is at the laser or at a part. `heading` and
// `energy` are as it left, and `arrived` and `left` are ticks.
pub data Stop { cell: Cell, heading: Heading, energy: Int, arrived: Int, left: Int }

pub type Loss = off_the_edge | on_obstacle | on_laser
pub type Fate = delivered | lost(Loss) | circling

// A piece of the pulse, with its whole route from the laser. It came to `end` on `tick`.
pub data Piece { route: List<Stop>, end: Cell, tick: Int, energy: Int, fate: Fate }

// A piece that's still traveling. It has just left `last`.
data Flight { earlier: List<Stop>, last: Stop }

// Returns every piece, in the order in which they ended. The layout has to fit the bench.
pub fn fire(bench: Bench, layout: [Part]) -> List<Piece> {
  claim result.sum(piece => piece.energy) == pulse

  // The sum isn't balanced by a piece that has less than nothing.
  claim every piece in result { piece.energy >= 0 }
  claim if laws.has_few_splitters(layout) {
    every piece in result { laws.is_lawful(bench, layout, piece) }
  }

  // The lawful routes' energies add up to one pulse, so if none is listed twice, none is missing.
  claim result.all_distinct(piece => piece.route)
  claim every i in 1..result.size { result[i - 1].tick <= result[i].tick }
  claim terminates

  start = Stop { cell: bench.laser, heading: bench.aim, energy: pulse, arrived: 0, left: 0 }
  var flights: List<Flight> = [Flight { earlier: [], last: start }]
  var pieces = List<Piece>()
  while flights.pop() is some(flight) {
    invariant pieces.sum(piece => piece.energy) + flights.sum(it => it.last.energy) == pulse
    invariant every piece in pieces { piece.energy >= 0 }
    invariant every other in flights { other.last.energy >= 0 }
    invariant every other in flights { is_traceable(bench, layout, other) }
    invariant if laws.has_few_splitters(layout) {
      every other in flights { laws.is_route(bench, layout, other.earlier + [other.last]) }
    }

    invariant if laws.has_few_splitters(layout) {
      every piece in pieces { laws.is_lawful(bench, layout, piece) }
    }

    invariant have_all_parted(pieces, flights)
    decreases flights.sum(other => work_left(layout, other))

    Flight { earlier, last } = flight
    proof stops_are_few(earlier, stop_cells(bench, layout))
    route = earlier + [last]
    if earlier.any(stop => stop.cell == last.cell and stop.heading == last.heading) {
      pieces.push(Piece {
        route,
        end: last.cell,
        tick: last.left,
        energy: last.energy,
        fate: :circling,
      })

      continue
    }

    (end, tick) = next_hit(bench, layout, last)
    if parts.part_at(layout, end) is some(part) {
      proof if laws.has_few_splitters(layout) { can_be_halved(bench, layout, route) }
      stops = pass_through(part, last, tick, bench.delay_ticks)
      flights.append(stops.map(stop => Flight { earlier: route, last: stop }))
    } else {
      pieces.push(Piece { route, end, tick, energy: last.energy, fate: fate_at(bench, end) })
    }
  }

  pieces.sort_by(piece => piece.tick)
  pieces
}

// So `fire`'s claims cover every layout that anyone can fire, save or publish.
pub proof fn allowed_layouts_have_few_splitters(bench: Bench, layout: [Part]) {
  claim if parts.misfit(bench, layout) is none { laws.has_few_splitters(layout) }
}

// Returns the first square after this stop that isn't empty, and when the light gets there.
fn next_hit(bench: Bench, layout: [Part], from: Stop) -> (Cell, Int) {
  claim laws.flies_to(bench, layout, from, result.0, result.1)

  var cell = from.cell.next(from.heading), tick = from.left + 1
  while bench.is_free(cell) and parts.part_at(layout, cell) is none {
    invariant tick > from.left and tick == from.left + laws.distance(from, cell)
    invariant every passed: Cell {
      if 0 < laws.distance(from, passed) < tick - from.left { laws.is_empty(bench, layout, passed) }
    }

    decreases max(squares_left(bench, cell, from.heading), 0)

    cell = cell.next(from.heading)
    tick += 1
  }

  (cell, tick)
}

// Returns the light that leaves a part, when what left `from` reaches it on `tick`.
fn pass_through(part: Part, from: Stop, tick: Int, delay_ticks: Int) -> List<Stop> {
  claim every stop in result { stop.cell == part.cell and stop.arrived == tick }
  claim if from.energy % 2 == 0 {
    every stop in result { laws.acts(part, delay_ticks, from, stop) }
  }

  straight = Stop { ..from, cell: part.cell, arrived: tick, left: tick }
  turned = Stop { ..straight, heading: reflect(from.heading, part.slant) }
  half = from.energy / 2
  match part.kind {
    :mirror => [turned]
    :splitter => [Stop { ..turned, energy: half }, Stop { ..straight, energy: from.energy - half }]
    :delay => [Stop { ..straight, left: tick + delay_ticks }]
  }
}

table reflect(heading: Heading, slant: Slant) -> Heading {
  :east  | :rising  => :north
  :north | :rising  => :east
  :west  | :rising  => :south
  :south | :rising  => :west
  :east  | :falling => :south
  :south | :falling => :east
  :west  | :falling => :north
  :north | :falling => :west
}

fn fate_at(bench: Bench, cell: Cell) -> Fate {
  if cell == bench.target { return :delivered }
  if cell == bench.laser { return :lost(:on_laser) }
  if bench.has(cell) { :lost(:on_obstacle) } else { :lost(:off_the_edge) }
}
