// Layouts for the detour, and people who fire them by calls to the server.
import server/scenarios { TestClient }
import ../../share/grid { Cell }
import ../../share/outcome { detour }
import ../../share/parts { Part }
import ../../share/sketch
import ../shots
import ./users { joined, signed_in }

// This solves the detour with four parts.
pub fn solution() -> List<Part> { sketch.read(detour).layout }

// A mirror in the detour's bottom row, where no light goes.
pub fn stray(column: Int) -> List<Part> {
  [Part { cell: Cell(column, 3), kind: :mirror, slant: :rising }]
}

// Has five people play, in an order that isn't their ranking's. Returns Bo's client.
pub fn contest(id: Str) -> TestClient {
  bo = joined("bo")
  fire_each(joined("flo"), id, [stray(0)])
  fire_each(joined("ed"), id, [stray(0), solution() + stray(0)])
  fire_each(bo, id, [stray(0), solution()])
  fire_each(joined("cy"), id, [stray(1), solution()])
  fire_each(joined("di"), id, [solution() + stray(0) + stray(1)])
  bo
}

fn fire_each(player: TestClient, id: Str, layouts: [List<Part>]) {
  for layout in layouts { player.send(Server.shots.fire(id, layout)) }
}

// Has each of them solve the puzzle, with one more shot than the one before.
pub fn solve_in_order(id: Str, names: Str) {
  for misses, name in names.words().list() {
    player = signed_in(name)
    for column in 0..misses { player.send(Server.shots.fire(id, stray(column))) }
    player.send(Server.shots.fire(id, solution()))
  }
}
