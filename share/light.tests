import random
import ./sketch

// Each piece's fate, its tick, and how many such pieces would make a pulse.
fn endings(picture: Str, delay_ticks: bench.DelayTicks = 2) -> List<(Fate, Int, Int)> {
  parts.Setup { bench: sketched, layout } = sketch.read(picture, delay_ticks: delay_ticks)
  fire(sketched, layout).map(piece => (piece.fate, piece.tick, pulse / piece.energy))
}

test "light crosses a square each tick, and a delay block holds it for longer" {
  picture = `
    > . D . T
    . . . . .
    . . . . .
    . . . . .
    `
  expect endings(picture, delay_ticks: 1) == [(:delivered, 5, 1)]
  expect endings(picture, delay_ticks: 6) == [(:delivered, 10, 1)]
}

test "each splitter halves a piece, and light is lost at an obstacle or past the edge" {
  picture = `
    . . . . .
    > Z N . T
    . . . . .
    . . . . .
    . . # . .
    `
  expect endings(picture)
    == [(:lost(:off_the_edge), 3, 2), (:delivered, 4, 4), (:lost(:on_obstacle), 5, 4)]
}

test "light that comes back to the laser is lost" {
  picture = `
    > . \ T
    . . . .
    \ . / .
    . . . .
    `
  expect endings(picture) == [(:lost(:on_laser), 8, 1)]
}

test "a piece is caught as it begins a second lap, and the half that leaks out isn't" {
  picture = `
    . T . .
    > Z . \
    . \ . /
    . . . .
    `
  expect endings(picture) == [(:delivered, 2, 2), (:circling, 7, 4), (:delivered, 8, 4)]
}

test "a piece that only crosses its own path isn't in a loop" {
  picture = `
    . T . .
    > D . \
    . \ . /
    . . . .
    `
  expect endings(picture) == [(:delivered, 12, 1)]
}

// A search for the layout that makes the most pieces found this one.
pub const worst_tangle = `
  . . / \ . .
  . / Z N \ .
  . \ N \ / .
  / . \ N < .
  \ . N / . T
  `

test "the worst known tangle is followed to its end" {
  parts.Setup { bench: tangle, layout } = sketch.read(worst_tangle)
  pieces = fire(tangle, layout)
  expect pieces.size == 2688 and pieces.all(piece => pulse % piece.energy == 0)
}

// ## A plain model
// It reads the picture itself, a square at a time, and counts halvings in place of energy.

data Ray { x: Int, y: Int, dx: Int, dy: Int }

// A piece's fate, the column and row where it ended, its tick and its energy.
type Ending = (Text, Int, Int, Int, Int)

fn model(
  rows: [List<Text>],
  delay: Int,
  ray: Ray,
  seen: [Ray],
  tick: Int,
  share: Int,
) -> List<Ending> {
  if seen.has(ray) { return [("circling", ray.x, ray.y, tick, pulse / share)] }
  ahead = Ray { ..ray, x: ray.x + ray.dx, y: ray.y + ray.dy }
  up = Ray { ..ahead, dx: -ray.dy, dy: -ray.dx }
  down = Ray { ..ahead, dx: ray.dy, dy: ray.dx }
  is_on = 0 <= ahead.y < rows.size and 0 <= ahead.x < rows[0].size
  mark: Text = if is_on { rows[ahead.y][ahead.x] } else { "edge" }
  onward: List<Ray> = match mark {
    "." | "D" => [ahead]
    "/" => [up]
    "\\" => [down]
    "Z" => [ahead, up]
    "N" => [ahead, down]
    else => return [(fate_on(mark), ahead.x, ahead.y, tick + 1, pulse / share)]
  }

  later = tick + 1 + if mark == "D" { delay } else { 0 }
  onward.flat_map(next => model(rows, delay, next, seen + [ray], later, share * onward.size))
}

table fate_on(mark: Str) -> Text {
  "T"    => "target"
  "#"    => "obstacle"
  "edge" => "edge"
  else   => "laser"
}

table fate_name(fate: Fate) -> Text {
  :delivered           => "target"
  :lost(:on_obstacle)  => "obstacle"
  :lost(:off_the_edge) => "edge"
  :lost(:on_laser)     => "laser"
  :circling            => "circling"
}

table Laser | mark: Str | dx: Int | dy: Int {
  east      | ">"       | 1       | 0
  south     | "v"       | 0       | 1
  west      | "<"       | -1      | 0
  north     | "^"       | 0       | -1
}

// Shuffles the marks onto a bench, with dots on the squares that are left. It fires, expects what
// the model says, and returns the pieces.
fn fire_both(
  marks: Str,
  width: Int,
  height: Int,
  laser: Laser,
  delay: Int,
  seed: Int,
) -> List<Piece> {
  var squares = "{laser.mark} T {marks}".words().list().map(word => Text(word))
  squares.grow_by(width * height - squares.size, ".")
  var rng = random.new(u64(seed))
  rng.shuffle(edit squares)
  rows = List.filled_by(height, row => squares[row * width..(row + 1) * width].list())
  at = squares.find(laser.mark) else panic("there's a laser")
  ray = Ray { x: at % width, y: at / width, dx: laser.dx, dy: laser.dy }

  parts.Setup { bench: sketched, layout } =
    sketch.read(rows.map(row => row.join(" ")).join("\n"), delay_ticks: delay)
  pieces = fire(sketched, layout)
  expect pieces
      .map(it => (fate_name(it.fate), it.end.column, it.end.row, it.tick, it.energy))
      .sorted()
    == model(rows, delay, ray, [], 0, 1).sorted()
  pieces
}

test "crowded benches, which often have loops, agree with a plain model" {
  (laser, marks) = (each(Laser.all), `# Z Z Z N N / / / / / / \ \ \ \ \ \ D D`)
  var loops = 0
  for seed in 0..3000 {
    loops += fire_both(marks, 5, 5, laser, seed % 6 + 1, seed).count(it => it.fate is :circling)
  }

  expect loops > 100
}

test "benches of every size agree with the model, whatever the aim and the delay" {
  (laser, delay) = (each(Laser.all), each(1..=6))
  supply = `Z / \ D N # / \ Z D / \ N # D / \ Z D / \ # D / \ D D # D`.words().list()
  var fates = Set<Text>(), delayed = 0
  for width in 4..=12 {
    for height in 4..=12 {
      marks = supply[..min(supply.size, width * height * 3 / 4)].join(" ")
      for round in 0..30 {
        seed = (((width * 13 + height) * 7 + delay) * 4 + Int(laser)) * 30 + round
        for piece in fire_both(marks, width, height, laser, delay, seed) {
          fates.add(fate_name(piece.fate))
          delayed += piece.route.count(stop => stop.left > stop.arrived)
        }
      }
    }
  }

  expect fates.size == 5 and delayed > 100
}
