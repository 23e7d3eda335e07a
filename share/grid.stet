// Squares and directions.

// Columns count from the left and rows from the top, both from 0. A cell may be off the bench.
pub data Cell { column: Int, row: Int }

pub table Heading | columns: Int | rows: Int {
  east            | 1            | 0
  south           | 0            | 1
  west            | -1           | 0
  north           | 0            | -1
}

pub fn Cell.new(column: Int, row: Int) -> Cell { Cell { column, row } }
