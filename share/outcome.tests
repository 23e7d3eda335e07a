import ./grid
import ./sketch

// The straight piece takes 4 ticks and the delay, and the other takes 6.
pub const detour = `
  > N . D T
  . \ . . /
  . . # . .
  . . . . .
  `

fn outcome_of(picture: Str, goal: Goal = 2, delay_ticks: bench.DelayTicks = 2) -> Outcome {
  parts.Setup { bench: sketched, layout } = sketch.read(picture, goal, delay_ticks)
  Outcome.of(sketched, layout)
}

fn shares(energy: Energy) -> Text {
  "{fraction(energy.delivered)} {fraction(energy.lost)} {fraction(energy.circling)}"
}

test "two halves that arrive on the same tick solve a bench" {
  expect outcome_of(detour).verdict is :solved
  expect shares(outcome_of(detour).energy) == "1 0 0"
}

test "one tick early or late isn't together" {
  expect outcome_of(detour, delay_ticks: each(1, 3)).verdict is :out_of_step
}

test "two pieces aren't enough where three are asked for" {
  expect outcome_of(detour, goal: 3).verdict is :too_few
}

test "a half and a quarter aren't equal, even together" {
  uneven = outcome_of(`
    > N . D T
    . \ N . /
    . . # . .
    . . . . .
    `)
  expect uneven.verdict is :unequal and shares(uneven.energy) == "3/4 1/4 0"
}

test "a solution may lose light" {
  wasteful = outcome_of(`
    > N Z D T
    . \ N . /
    . . # . .
    . . . . .
    `)
  expect wasteful.verdict is :solved and shares(wasteful.energy) == "1/2 1/2 0"
}

test "pieces that share a path each count, and more than the goal will do" {
  picture = `
    > N \ .
    . \ N \
    . . \ T
    . . . .
    `
  expect outcome_of(picture, goal: each(2, 3, 4)).verdict is :solved
  expect outcome_of(picture, goal: 5).verdict is :too_few
}

test "a loop spoils a shot whose arrivals are perfect" {
  looped = outcome_of(`
    > N Z D T
    . \ N . /
    . . Z \ .
    . . \ / .
    . . . . .
    `)
  expect looped.verdict is :caught_in_loop and shares(looped.energy) == "1/2 7/16 1/16"
}

test "a layout that doesn't fit solves nothing" {
  parts.Setup { bench: sketched, layout } = sketch.read(detour)
  spare = Part { cell: grid.Cell(0, 3), kind: :mirror, slant: :rising }
  expect solves(sketched, layout) and not solves(sketched, layout + [spare])
}

type Amount = Int where 0 <= it <= light.pulse

// The page shows the energy's proved sums through this.
test "a fraction is exact, and in its lowest terms" (drawn: Amount) {
  energy = drawn - drawn % (1 << each(0..=30))
  text = fraction(energy)
  (above, below) = text.cut('/')
  (top, bottom) = (above.to_int() else -1, (below else "1").to_int() else -1)
  expect bottom > 0 and top * light.pulse == energy * bottom
  expect bottom == 1 or top % 2 == 1
}
