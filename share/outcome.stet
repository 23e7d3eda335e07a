// What a shot came to: where its energy went, and whether it solved the bench.
import ./bench { Bench, Goal }
import ./light { Piece }
import ./parts { Part }

pub data Energy { delivered: Int, lost: Int, circling: Int }

// If a shot has several faults, this is the first of them.
pub type Verdict = solved | caught_in_loop | too_few | out_of_step | unequal

pub type Outcome {
  pub readonly pieces: List<Piece>,
  pub readonly energy: Energy,
  pub readonly verdict: Verdict,
}
  claim @energy.delivered + @energy.lost + @energy.circling == light.pulse
  claim @energy.delivered >= 0 and @energy.lost >= 0 and @energy.circling >= 0
  claim is_account_of(@energy, @pieces)

pub fn Outcome.of(bench: Bench, layout: [Part]) -> Outcome {
  claim result.pieces == light.fire(bench, layout)
  claim (result.verdict is :solved) == is_all_at_once(result.pieces, bench.goal)

  pieces = light.fire(bench, layout)
  Outcome { energy: energy_of(pieces), verdict: judge(pieces, bench.goal), pieces }
}

// Whether this layout is allowed on the bench, and solves it.
pub fn solves(bench: Bench, layout: [Part]) -> Bool {
  // The mutations and `State.rules` both call this, so only this claim would notice a slip in it.
  claim result
    == (parts.misfit(bench, layout) is none
      and is_all_at_once(light.fire(bench, layout), bench.goal))

  parts.misfit(bench, layout) is none and Outcome.of(bench, layout).verdict is :solved
}

fn energy_of(pieces: [Piece]) -> Energy {
  claim result.delivered + result.lost + result.circling == pieces.sum(piece => piece.energy)
  claim is_account_of(result, pieces)

  Energy {
    delivered: pieces.sum(piece => if piece.fate is :delivered { piece.energy } else { 0 }),
    lost: pieces.sum(piece => if piece.fate is :lost(_) { piece.energy } else { 0 }),
    circling: pieces.sum(piece => if piece.fate is :circling { piece.energy } else { 0 }),
  }
}

// Each piece is counted under the heading for what became of it.
spec fn is_account_of(energy: Energy, pieces: [Piece]) -> Bool {
  energy.delivered == pieces.filter(it => it.fate is :delivered).sum(it => it.energy)
    and energy.lost == pieces.filter(it => it.fate is :lost(_)).sum(it => it.energy)
    and energy.circling == pieces.filter(it => it.fate is :circling).sum(it => it.energy)
}

spec fn is_all_at_once(pieces: [Piece], goal: Int) -> Bool {
  are_enough = pieces.count(piece => piece.fate is :delivered) >= goal
  have_all_ended = every piece in pieces { piece.fate is not :circling }
  are_alike = every a in pieces {
    every b in pieces {
      if a.fate is :delivered and b.fate is :delivered { a.tick == b.tick and a.energy == b.energy }
    }
  }

  are_enough and have_all_ended and are_alike
}

fn judge(pieces: [Piece], goal: Goal) -> Verdict {
  claim (result is :solved) == is_all_at_once(pieces, goal)

  if pieces.any(piece => piece.fate is :circling) { return :caught_in_loop }
  arrivals = pieces.filter(piece => piece.fate is :delivered)
  if arrivals.size < goal { return :too_few }
  if arrivals.any(piece => piece.tick != arrivals[0].tick) { return :out_of_step }
  if arrivals.any(piece => piece.energy != arrivals[0].energy) { return :unequal }
  :solved
}

// Writes an amount of energy as an exact fraction of the pulse, such as "3/8".
pub fn fraction(energy: Int) -> Text {
  var top = energy, bottom = light.pulse
  while top % 2 == 0 and bottom > 1 {
    top /= 2
    bottom /= 2
  }

  if bottom == 1 { "{top}" } else { "{top}/{bottom}" }
}
