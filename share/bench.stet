// A bench is the part of a puzzle that its setter builds, and that every player starts from.
import ./grid { Cell, Heading }

pub const min_side = 4
pub const max_side = 12
pub const max_mirrors = 12
pub const max_delays = 8
pub const max_delay_ticks = 6
pub const max_goal = 8

// Five tangled splitters can make nearly 2,700 pieces, and a sixth makes several times as many.
pub const max_splitters = 5

pub type Side = Int where min_side <= it <= max_side, "Choose from 4 to 12 squares."
pub type MirrorCount = Int where 0 <= it <= max_mirrors, "Supply up to 12 mirrors."
pub type SplitterCount = Int where 0 <= it <= max_splitters, "Supply up to 5 splitters."
pub type DelayCount = Int where 0 <= it <= max_delays, "Supply up to 8 delay blocks."
pub type DelayTicks = Int where 1 <= it <= max_delay_ticks, "Choose from 1 to 6 ticks."
pub type Goal = Int where 2 <= it <= max_goal, "Ask for 2 to 8 pieces."

// The parts that the setter supplies.
pub data Stock { mirrors: MirrorCount, splitters: SplitterCount, delays: DelayCount }

pub data Bench {
  width: Side,
  height: Side,
  laser: Cell,
  aim: Heading,
  target: Cell,
  obstacles: List<Cell>,
  stock: Stock,
  delay_ticks: DelayTicks,  // how long each delay block holds the light
  goal: Goal,               // how many pieces have to reach the target together
}
  where have_own_squares([laser, target] + obstacles, width, height),
    "The laser, the target and each obstacle need a square of their own on the bench."

fn have_own_squares(cells: [Cell], width: Int, height: Int) -> Bool {
  cells.all(cell => cell.is_within(width, height)) and Set.of(cells).size == cells.size
}

// What a new draft starts from.
pub fn Bench.blank() -> Bench {
  Bench {
    width: 9,
    height: 7,
    laser: Cell(0, 3),
    aim: :east,
    target: Cell(7, 3),
    obstacles: [],
    stock: Stock { mirrors: 4, splitters: 1, delays: 1 },
    delay_ticks: 2,
    goal: 2,
  }
}

pub fn Bench.has(self, cell: Cell) -> Bool { cell.is_within(@width, @height) }

// Whether a part may go on this square.
pub fn Bench.is_free(self, cell: Cell) -> Bool {
  @has(cell) and cell != @laser and cell != @target and not @obstacles.has(cell)
}
