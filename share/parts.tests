import ./light
import ./sketch

// This bench supplies two mirrors, a splitter and no delay block.
fn misfit_of(placed: [(Kind, Int, Int)]) -> Text? {
  Setup { bench, .. } = sketch.read(`
    > Z . T .
    . # . . .
    . / / . .
    . . . . .
    `)
  misfit(bench, placed.map(((kind, column, row)) => Part {
    cell: Cell(column, row),
    kind,
    slant: :rising,
  }))
}

test "a layout may use all of the parts, or none" {
  expect misfit_of([]) is none
  expect misfit_of([(:mirror, 4, 3), (:mirror, 0, 1), (:splitter, 1, 0)]) is none
}

test "a layout can't use more than was supplied" {
  expect misfit_of([(:splitter, 1, 0), (:splitter, 2, 0)])
    == "That uses more splitters than this bench supplies."
  expect misfit_of([(:delay, 1, 0)]) == "That uses more delay blocks than this bench supplies."
}

test "a part needs a free square on the bench" {
  expect misfit_of([(:mirror, 0, 0)]) == "Square A1 is already taken."
  expect misfit_of([(:mirror, 3, 0)]) == "Square D1 is already taken."
  expect misfit_of([(:mirror, 1, 1)]) == "Square B2 is already taken."
  expect misfit_of([(:mirror, 4, 2), (:splitter, 4, 2)]) == "Square E3 is already taken."
  expect misfit_of([(:mirror, each(-1, 5, Int.max_value()), 0)]) == "A mirror is off the bench."
  expect misfit_of([(:mirror, 0, each(-1, 4))]) == "A mirror is off the bench."
}

// A player who is told that they've already fired a layout mustn't lose anything by it.
test "layouts that count as the same send the light the same way" {
  Setup { bench: tangle, layout } = sketch.read(`
    > N Z D T
    . \ N . /
    . D Z \ .
    . . \ / .
    `)
  var same = 0
  for i, part in layout {
    for kind in Kind.all {
      for slant in Slant.all {
        other = [Part { ..part, kind, slant }] + layout[i + 1..] + layout[..i]
        if not are_same(layout, other) { continue }
        expect light.fire(tangle, other) == light.fire(tangle, layout)
        same += 1
      }
    }

    expect not are_same(layout, layout[..i]) and not are_same(layout[..i], layout)
  }

  expect same == layout.size + used(layout, :delay)
}
