// The numbers that a setter chooses for a bench.
import ../../share/bench {
  Bench, max_delay_ticks, max_delays, max_goal, max_mirrors, max_side, max_splitters, min_side,
}
import ../../share/parts { Kind, Setup }
import ./moves { Refusal }

pub table Dial | label: Str              | least: Int | most: Int {
  goal         | "Pieces at the target"  | 2          | max_goal
  delay_ticks  | "Ticks per delay block" | 1          | max_delay_ticks
  width        | "Columns"               | min_side   | max_side
  height       | "Rows"                  | min_side   | max_side
  mirrors      | "Mirrors"               | 0          | max_mirrors
  splitters    | "Splitters"             | 0          | max_splitters
  delays       | "Delay blocks"          | 0          | max_delays
}

pub table for_stock(kind: Kind) -> Dial {
  :mirror   => :mirrors
  :splitter => :splitters
  :delay    => :delays
}

pub table reading(shown: Bench, dial: Dial) -> Int {
  _ | :goal        => shown.goal
  _ | :delay_ticks => shown.delay_ticks
  _ | :width       => shown.width
  _ | :height      => shown.height
  _ | :mirrors     => shown.stock.mirrors
  _ | :splitters   => shown.stock.splitters
  _ | :delays      => shown.stock.delays
}

pub fn turn(setup: Setup, dial: Dial, value: Int) -> Setup {
  if not (dial.least <= value <= dial.most) {
    fail Refusal { reason: "A bench has {dial.least} to {dial.most} {dial.label.lower_ascii()}." }
  }

  var changed = setup.bench
  match dial {
    :width => return resized(setup, value, changed.height)
    :height => return resized(setup, changed.width, value)
    :goal => changed.goal = value
    :delay_ticks => changed.delay_ticks = value
    :mirrors => changed.stock.mirrors = value
    :splitters => changed.stock.splitters = value
    :delays => changed.stock.delays = value
  }

  if parts.misfit(changed, setup.layout) is not none {
    fail Refusal { reason: "Your own layout uses them all. Take one off the bench first." }
  }

  Setup { ..setup, bench: changed }
}

// Parts and obstacles that no longer fit are dropped.
fn resized(setup: Setup, width: Int, height: Int) -> Setup {
  if not [setup.bench.laser, setup.bench.target].all(cell => cell.is_within(width, height)) {
    fail Refusal { reason: "That would cut off the laser or the target. Move it first." }
  }

  obstacles = setup.bench.obstacles.filter(cell => cell.is_within(width, height))
  Setup {
    bench: Bench { ..setup.bench, width, height, obstacles },
    layout: setup.layout.filter(part => part.cell.is_within(width, height)),
  }
}
