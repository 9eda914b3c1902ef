// The display: the source text, and the cells that it's laid out on.
import ./geometry { ColumnCount, RowCount }
import ./layout
import ./page { Line, Page }
import ./refusal { Refusal }
import ./row { Row, row_only_advanced }

pub type Display {
  pub readonly page: Page,
  pub readonly rows: List<Row>,
  pub readonly columns: ColumnCount,
}
  claim @rows.size == @page.lines.size
  claim every row in @rows { row.cells.size == @columns }

  // No cell is ever aimed at a superseded update.
  claim every row in @rows {
    every cell in row.cells { @page.agrees_with(cell.target) }
  }

pub fn Display.new(rows: RowCount, columns: ColumnCount) -> Display {
  Display { page: Page(rows), rows: List.filled(rows, Row(columns)), columns }
}

// ## Text

pub fn Display.write(edit self, row: Size, take line: Line) fails Refusal {
  @page.write(row, line)
  aim(edit @rows, @page, @columns)
}

// Lays the page out afresh, and gives each cell its new target.
fn aim(edit rows: List<Row>, page: Page, columns: ColumnCount) {
  proved require rows.size == page.lines.size, every row in rows { row.cells.size == columns }

  claim rows.size == page.lines.size, every row in rows { row.cells.size == columns }
  claim every row in rows {
    every cell in row.cells { page.agrees_with(cell.target) }
  }

  for at, glyphs in layout.fixed(page, columns) { rows[at].aim(glyphs) }
}

// ## Pins

// The pins that are really up, with a byte for each cell in reading order.
pub fn Display.pins(self) -> List<u8> { @rows.flat_map(row => row.cells.map(cell => cell.pins)) }

pub fn Display.movable_count(self) -> Int { @rows.sum(row => row.movable_count()) }

// Moves up to `power` pins toward their targets, and returns how many moved.
pub fn Display.refresh(edit self, power: Size) -> Size {
  // No more pins move than there's power for, and no power is wasted while a pin could move.
  claim result == min(power, old @movable_count())
  claim @movable_count() == old @movable_count() - result

  // A pin only ever moves to where the newest text wants it.
  claim @page == old @page
  claim every at, row in @rows { row_only_advanced((old @rows)[at], row) }

  var moved: Size = 0
  for at in 0..@rows.size { moved += @rows[at].drive(power - moved) }

  moved
}
