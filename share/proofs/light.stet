// Why tracing ends. No route leaves a square twice in one direction, so it can only be so long.
part of light

// What's true of each piece that's still traveling.
spec fn is_traceable(bench: Bench, layout: [Part], flight: Flight) -> Bool {
  has_no_repeat(flight.earlier)
    and stop_cells(bench, layout).has(flight.last.cell)
    and every stop in flight.earlier { stop_cells(bench, layout).has(stop.cell) }
}

spec fn has_no_repeat(route: [Stop]) -> Bool {
  route.all_distinct(stop => (stop.cell, stop.heading))
}

spec fn stop_cells(bench: Bench, layout: [Part]) -> [Cell] {
  [bench.laser] + layout.map(part => part.cell)
}

// The most turns of the loop that a flight could still take, if it were split at every stop.
spec fn work_left(layout: [Part], flight: Flight) -> Int {
  claim result >= 0

  pow2(4 * (layout.size + 1) + 1 - flight.earlier.size) - 1
}

// There are only four ways to leave each square.
proof fn stops_are_few(route: [Stop], cells: [Cell]) {
  require has_no_repeat(route), every stop in route { cells.has(stop.cell) }
  claim route.size <= 4 * cells.size

  pigeonhole_in_range(
    route,
    stop => 4 * (cells.find(stop.cell) else 0) + Int(stop.heading),
    0,
    4 * cells.size,
  )
}

// How far the light has to go to be past the edge that it's heading for.
spec fn squares_left(bench: Bench, cell: Cell, heading: Heading) -> Int {
  match heading {
    :east => bench.width - cell.column
    :south => bench.height - cell.row
    :west => cell.column + 1
    :north => cell.row + 1
  }
}
