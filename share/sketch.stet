// Reads a bench and a layout from a picture, so that lessons and tests can show what they mean.
//
//     > v < ^   the laser, and its aim      /  \   a mirror, rising or falling
//     T         the target                  Z  N   a splitter, which slants as the letter does
//     #         an obstacle                 D      a delay block
import ./bench { Bench, DelayTicks, Goal, Stock }
import ./grid { Cell, Heading }
import ./parts { Kind, Part, Setup, Slant }

// The bench supplies just the parts in the picture. This panics if the picture isn't of a bench.
pub fn read(picture: Str, goal: Goal = 2, delay_ticks: DelayTicks = 2) -> Setup {
  squares = squares_of(picture)
  (corner, _) = squares[squares.size - 1]
  layout = squares.filter_map(((cell, mark)) => {
    (kind, slant) = try part_for(mark)
    Part { cell, kind, slant }
  })

  lasers = squares.filter_map(((cell, mark)) => (cell, try aim_for(mark)))
  sketched = Bench {
    width: corner.column + 1,
    height: corner.row + 1,
    laser: lasers[0].0,
    aim: lasers[0].1,
    target: cells_marked(squares, 'T')[0],
    obstacles: cells_marked(squares, '#'),
    stock: Stock {
      mirrors: parts.used(layout, :mirror),
      splitters: parts.used(layout, :splitter),
      delays: parts.used(layout, :delay),
    },
    delay_ticks,
    goal,
  }

  Setup { bench: sketched, layout }
}

fn squares_of(picture: Str) -> List<(Cell, u8)> {
  var squares = List<(Cell, u8)>()
  for row, line in picture.lines() {
    for column, word in line.words().list() { squares.push((Cell(column, row), word[0])) }
  }

  squares
}

fn cells_marked(squares: [(Cell, u8)], wanted: u8) -> List<Cell> {
  squares.filter(((_, mark)) => mark == wanted).map(((cell, _)) => cell)
}

table part_for(mark: u8) -> (Kind, Slant)? {
  '/'  => (:mirror, :rising)
  '\\' => (:mirror, :falling)
  'Z'  => (:splitter, :rising)
  'N'  => (:splitter, :falling)
  'D'  => (:delay, :rising)
  else => none
}

table aim_for(mark: u8) -> Heading? {
  '>'  => :east
  'v'  => :south
  '<'  => :west
  '^'  => :north
  else => none
}
