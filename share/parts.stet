// The parts that people place on a bench. A list of them is a layout.
import json { Json }
import ./bench { Bench, Stock }
import ./grid { Cell }

pub table Kind | noun: Str {
  mirror       | "mirror"
  splitter     | "splitter"
  delay        | "delay block"
}

// A rising part lies like /, and a falling one like \. A delay block works the same either way.
pub type Slant = rising | falling

pub data Part { cell: Cell, kind: Kind, slant: Slant }

pub Kind is Json
pub Slant is Json
pub Part is Json

pub table supplied(stock: Stock, kind: Kind) -> Int {
  _ | :mirror   => stock.mirrors
  _ | :splitter => stock.splitters
  _ | :delay    => stock.delays
}

pub fn used(layout: [Part], kind: Kind) -> Int { layout.count(part => part.kind == kind) }

pub fn part_at(layout: [Part], cell: Cell) -> Part? {
  layout.first_where(part => part.cell == cell)
}

// Whether two layouts have the same parts on the same squares. The order in which they were placed
// doesn't matter, and nor does a delay block's slant.
pub fn are_same(a: [Part], b: [Part]) -> Bool {
  claim result == (has_all_of(a, b) and has_all_of(b, a))

  a.all(part => has_like(b, part)) and b.all(part => has_like(a, part))
}

fn has_like(layout: [Part], part: Part) -> Bool {
  layout.any(other => upright(other) == upright(part))
}

fn upright(part: Part) -> Part {
  if part.kind is :delay { Part { ..part, slant: :rising } } else { part }
}

spec fn has_all_of(layout: [Part], wanted: [Part]) -> Bool {
  every a in wanted {
    any b in layout {
      a.cell == b.cell and a.kind == b.kind and (a.slant == b.slant or a.kind is :delay)
    }
  }
}

// Returns why this layout isn't allowed on this bench, or none if it is.
pub fn misfit(bench: Bench, layout: [Part]) -> Text? {
  spec is_within_stock = layout.count(part => part.kind == :mirror) <= bench.stock.mirrors
    and layout.count(part => part.kind == :splitter) <= bench.stock.splitters
    and layout.count(part => part.kind == :delay) <= bench.stock.delays
  spec is_on_free_squares = every part in layout {
    0 <= part.cell.column < bench.width
      and 0 <= part.cell.row < bench.height
      and part.cell != bench.laser
      and part.cell != bench.target
      and not bench.obstacles.has(part.cell)
  }

  spec are_apart = every i in 0..layout.size {
    every j in 0..i { layout[i].cell != layout[j].cell }
  }

  claim (result is none) == (is_within_stock and is_on_free_squares and are_apart)

  for kind in Kind.all {
    if used(layout, kind) > supplied(bench.stock, kind) {
      return "That uses more {kind.noun}s than this bench supplies."
    }
  }

  for i, part in layout {
    if not bench.has(part.cell) { return "A {part.kind.noun} is off the bench." }
    if not bench.is_free(part.cell) or layout[..i].any(other => other.cell == part.cell) {
      return "Square {part.cell.label()} is already taken."
    }
  }

  none
}

// A bench, with a layout that's allowed on it.
pub data Setup { bench: Bench, layout: List<Part> }
  where misfit(bench, layout) is none, "Those parts don't fit on that bench."
