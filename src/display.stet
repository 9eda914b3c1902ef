// The display: the source text, and the cells that it's laid out on. This file keeps each cell
// aimed at the right character, and each other job has a part in display/.
part display/cursor_keys, display/fingers, display/panning, display/pins
part display_rules, proofs/display

import ./cell { Cell, Condition, Finger, stood_still }
import ./geometry { ColumnCount, RowCount, Spot }
import ./layout
import ./page { Glyph, Line, Page, Position, max_offset }
import ./pan { Direction }
import ./pan_promises
import ./pan_rules
import ./reflow
import ./reflow_rules { is_reflowed, reflowed_at }
import ./refusal { Refusal }
import ./row { Row, moved_pins_were_movable, pins_moved_in_row, row_only_advanced }
import ./view { Excerpt, View, home }

pub type Display {
  pub readonly page: Page,
  pub readonly rows: List<Row>,
  pub readonly columns: ColumnCount,
  pub readonly is_reflowing: Bool = false,
  pub readonly view: View = home,
}
  claim @rows.size == @page.lines.size
  claim every row in @rows { row.cells.size == @columns }
  claim @view.row < @rows.size and @view.offset <= max_offset

  // No cell is ever aimed at a superseded update.
  claim every row in @rows {
    every cell in row.cells { @page.agrees_with(cell.target) }
  }

  // Each cell is aimed at just the character that the layout's rules give it.
  claim if not @is_reflowing { layout.is_fixed(targets_of(@rows), @page, @view) }
  claim if @is_reflowing {
    is_reflowed(targets_of(@rows), Excerpt { page: @page, view: @view }, failures_of(@rows))
  }

  // While it's reflowing, no text is given to a failed cell, and from the view on, none is skipped
  // or out of order.
  claim if @is_reflowing {
    avoids_failed_cells(@rows) and reads_as_source(@rows, Excerpt { page: @page, view: @view })
  }

  // Pins, fingers and failures are each changed by just one method.
  claim every method except [refresh] { all_stood_still(old @rows, @rows) }
  claim every method except [set_finger] { fingers_of(@rows) == fingers_of(old @rows) }
  claim every method except [set_failed] { failures_of(@rows) == failures_of(old @rows) }

pub fn Display.new(rows: RowCount, columns: ColumnCount) -> Display {
  Display { page: Page(rows), rows: List.filled(rows, Row(columns)), columns }
}

fn Display.check_spot(self, spot: Spot) fails Refusal {
  if spot.row >= @rows.size or spot.column >= @columns { fail Refusal.out_of_range }
}

pub fn Display.write(edit self, row: Size, take line: Line) fails Refusal {
  spec lines = old @page.lines
  claim succeeds == (row < lines.size and line.revision > lines[row].revision)
  claim @page.lines == if succeeds { lines.with_item_at(row, line) } else { lines }

  @page.write(row, line)
  aim(edit @rows, @page, @view, @columns, @is_reflowing)
}

pub fn Display.set_failed(edit self, spot: Spot, is_failed: Bool) fails Refusal {
  claim succeeds == (old self).has_cell(spot)
  claim failures_of(@rows) == with_cell_at(failures_of(old @rows), spot, is_failed)

  @check_spot(spot)
  @rows[spot.row].cells[spot.column].set_failed(is_failed)
  aim(edit @rows, @page, @view, @columns, @is_reflowing)
}

pub fn Display.set_reflowing(edit self, is_reflowing: Bool) {
  @is_reflowing = is_reflowing
  aim(edit @rows, @page, @view, @columns, @is_reflowing)
}

// How many characters, apart from blanks, have no working cell to show them.
pub fn Display.hidden_count(self) -> Int {
  written = @page.lines.sum(line => line.patterns.count(dots => dots != 0))
  placed =
    @rows.sum(row => row.cells.count(cell => not cell.is_failed and not cell.target.is_blank()))
  written - placed
}

fn failed_cells(rows: [Row]) -> List<List<Bool>> {
  rows.map(row => row.cells.map(cell => cell.is_failed))
}

// Lays the page out afresh, and gives each cell its new target. It takes fields, because a Display
// can't be passed to a function while its claims are broken, and this is what restores them.
fn aim(edit rows: List<Row>, page: Page, view: View, columns: ColumnCount, is_reflowing: Bool) {
  proved require rows.size == page.lines.size, every row in rows { row.cells.size == columns }

  claim rows.size == page.lines.size, every row in rows { row.cells.size == columns }
  claim every row in rows {
    every cell in row.cells { page.agrees_with(cell.target) }
  }

  claim if is_reflowing {
    avoids_failed_cells(rows) and reads_as_source(rows, Excerpt { page, view })
  }

  claim if not is_reflowing { layout.is_fixed(targets_of(rows), page, view) }
  claim if is_reflowing {
    is_reflowed(targets_of(rows), Excerpt { page, view }, failures_of(rows))
  }

  claim all_stood_still(old rows, rows)
  claim fingers_of(rows) == fingers_of(old rows), failures_of(rows) == failures_of(old rows)

  targets = if is_reflowing {
    reflow.lay_out(Excerpt { page, view }, failed_cells(rows), columns)
  } else {
    layout.fixed(page, view, columns)
  }

  for at, glyphs in targets { rows[at].aim(glyphs) }

  prove targets_of(rows) == targets
}
