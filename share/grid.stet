// Squares and directions.
import json { Json }

// Columns count from the left and rows from the top, both from 0. A cell may be off the bench.
pub data Cell { column: Int, row: Int }
pub Cell is Json

pub table Heading | columns: Int | rows: Int {
  east            | 1            | 0
  south           | 0            | 1
  west            | -1           | 0
  north           | 0            | -1
}

pub fn Cell.new(column: Int, row: Int) -> Cell { Cell { column, row } }

pub fn Cell.next(self, heading: Heading) -> Cell {
  Cell(@column + heading.columns, @row + heading.rows)
}

pub fn Cell.is_within(self, width: Int, height: Int) -> Bool {
  0 <= @column < width and 0 <= @row < height
}

// Names a square on the bench as a spreadsheet would, so the top left one is A1.
pub fn Cell.label(self) -> Text { "{column_letter(@column)}{@row + 1}" }

pub fn column_letter(column: Int) -> Char { Char(u8(column) + 'A') }
