// Turns the pieces of a pulse into the straight lines that are drawn for them.
import ../../share/grid { Cell }
import ../../share/light { Piece, Stop }
import ./picture { middle }

// Light that waits at `from` until it leaves, and then reaches `to` on the tick `ends`.
pub data Leg { from: Stop, to: Cell, ends: Int }

pub fn of_piece(piece: Piece) -> List<Leg> {
  List.filled_by(piece.route.size, i => {
    next = piece.route.get(i + 1)
    Leg { from: piece.route[i], to: next?.cell else piece.end, ends: next?.arrived else piece.tick }
  })
}

// Pieces share the legs that they traveled before they were split, so each is listed once. The
// strongest come first, so that thinner lines are drawn over them.
pub fn of_shot(pieces: [Piece]) -> List<Leg> {
  var seen = Set<Leg>(), all = List<Leg>()
  for leg in pieces.flat_map(of_piece) {
    if seen.add(leg) { all.push(leg) }
  }

  all.sorted_by(leg => (shade(leg.from.energy), leg.from.left))
}

// A tangle goes over the same ground many times, and only the first line of each shade would show.
pub fn without_repeats(all: [Leg]) -> List<Leg> {
  var firsts = Map<(Cell, Cell, Int), Leg>()
  for leg in all {
    _ = firsts.get_or_insert((leg.from.cell, leg.to, shade(leg.from.energy)), leg)
  }

  firsts.values()
}

// Light is drawn in five shades, from 0 for the whole pulse to 4 for a sixteenth or less.
pub fn shade(energy: Int) -> Int { [1, 2, 4, 8].count(share => energy < light.pulse / share) }

pub fn Leg.is_under_way(self, time: F64) -> Bool { F64(@from.arrived) <= time < F64(@ends) }

// How far the light has got by `time`, as a point in the drawing.
pub fn Leg.front(self, time: F64) -> (F64, F64) {
  done = ((time - F64(@from.left)) / F64(max(@ends - @from.left, 1))).clamp(0.0, 1.0)
  (between(@from.cell.column, @to.column, done), between(@from.cell.row, @to.row, done))
}

fn between(from: Int, to: Int, done: F64) -> F64 {
  F64(middle(from)) + F64(middle(to) - middle(from)) * done
}
