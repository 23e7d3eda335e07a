// Three small benches that teach the game.
import ../../share/parts { Setup }
import ../../share/sketch

pub table Lesson | title: Str {
  split          | "Split it"
  delay          | "Delay it"
  even           | "Even it up"
}

pub table Lesson.advice(self) -> Str {
  :split => "A splitter lets half of the light through, and turns the other half. Put it in the beam, and steer both halves to the target with the mirrors."
  :delay => "Light crosses one square each tick, so a piece that goes the long way round is late. Make the other one wait in the delay block."
  :even  => "This target wants three equal pieces, but splitters only halve. Make four quarters, and throw one away."
}

pub fn Lesson.solved(self) -> Setup {
  match self {
    :split => sketch.read(around_a_corner)
    :delay => sketch.read(long_way_round, delay_ticks: 4)
    :even => sketch.read(three_quarters, goal: 3)
  }
}

const around_a_corner = `
  . . . . . . . .
  > . N . . \ . .
  . . . # # . . .
  . . \ . . T . .
  . . . . . . . .
  `

const long_way_round = `
  . . / . . . \ .
  . . . # # # . .
  > . Z . D . T .
  . . . # # # . .
  . . . . . . . .
  `

const three_quarters = `
  . . . . . . . .
  . . . . / . \ .
  > . N . Z D T #
  . . \ N . . / .
  . . . # . . . .
  `
