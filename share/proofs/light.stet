// The lemmas behind `fire`'s claims.
part of light

// ## Tracing ends
// No route leaves a square twice in one direction, so it can only be so long.

// What's true of each piece that's still traveling.
spec fn is_traceable(bench: Bench, layout: [Part], flight: Flight) -> Bool {
  laws.has_no_repeat(flight.earlier)
    and stop_cells(bench, layout).has(flight.last.cell)
    and every stop in flight.earlier { stop_cells(bench, layout).has(stop.cell) }
}

spec fn stop_cells(bench: Bench, layout: [Part]) -> [Cell] {
  [bench.laser] + layout.map(part => part.cell)
}

// The most turns of the loop that a flight could still take, if it were split at every stop.
spec fn work_left(layout: [Part], flight: Flight) -> Int {
  claim result >= 0

  pow2(4 * (layout.size + 1) + 1 - flight.earlier.size) - 1
}

// There are only four ways to leave each square.
proof fn stops_are_few(route: [Stop], cells: [Cell]) {
  require laws.has_no_repeat(route), every stop in route { cells.has(stop.cell) }
  claim route.size <= 4 * cells.size

  pigeonhole_in_range(
    route,
    stop => 4 * (cells.find(stop.cell) else 0) + Int(stop.heading),
    0,
    4 * cells.size,
  )
}

// How far the light has to go to be past the edge that it's heading for.
spec fn squares_left(bench: Bench, cell: Cell, heading: Heading) -> Int {
  match heading {
    :east => bench.width - cell.column
    :south => bench.height - cell.row
    :west => cell.column + 1
    :north => cell.row + 1
  }
}

// ## Every halving is exact
// For the same reason, a route meets each splitter at most four times.

proof fn can_be_halved(bench: Bench, layout: [Part], route: [Stop]) {
  require laws.has_few_splitters(layout)
  require laws.is_route(bench, layout, route), laws.has_no_repeat(route)
  claim route[route.size - 1].energy % 2 == 0

  cells = splitter_cells(layout)
  split = route.filter(stop => cells.has(stop.cell))
  stops_are_few(split, cells)
  halves_only_at_splitters(bench, layout, route)
  pow2_grows(1, 30 - splits(layout, route))
}

proof fn halves_only_at_splitters(bench: Bench, layout: [Part], route: [Stop]) {
  require laws.is_route(bench, layout, route)
  claim is_power_of_two(route[route.size - 1].energy)
  claim route[route.size - 1].energy >= pow2(30 - splits(layout, route))

  if route.size > 1 {
    halves_only_at_splitters(bench, layout, route[..route.size - 1])
    prove laws.is_leg(bench, layout, route[route.size - 2], route[route.size - 1])
  } else {
    powers_of_two(30)
    pow2_grows(30 - splits(layout, route), 30)
  }
}

proof fn powers_of_two(n: Int) { claim is_power_of_two(pow2(n)) }

spec fn is_power_of_two(n: Int) -> Bool {
  n == 1 or (n > 1 and n % 2 == 0 and is_power_of_two(n / 2))
}

spec fn splitter_cells(layout: [Part]) -> [Cell] {
  layout.filter(part => part.kind is :splitter).map(part => part.cell)
}

spec fn splits(layout: [Part], route: [Stop]) -> Int {
  route.count(stop => splitter_cells(layout).has(stop.cell))
}

// ## No piece is listed twice
// Any two have parted somewhere, and they stay parted as their routes grow.

spec fn have_parted(a: [Stop], b: [Stop]) -> Bool {
  any i in 0..min(a.size, b.size) { a[i] != b[i] }
}

spec fn route_of(flight: Flight) -> [Stop] { flight.earlier + [flight.last] }

spec fn have_all_parted(pieces: [Piece], flights: [Flight]) -> Bool {
  among_flights = every i in 0..flights.size {
    every j in 0..i { have_parted(route_of(flights[i]), route_of(flights[j])) }
  }

  between = every piece in pieces {
    every flight in flights { have_parted(piece.route, route_of(flight)) }
  }

  among_flights and between and pieces.all_distinct(piece => piece.route)
}
