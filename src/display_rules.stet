// The terms in which the claims describe a display.
part of display

// ## Text

pub spec fn targets_of(rows: [Row]) -> [List<Glyph>] {
  rows.map(row => row.cells.map(cell => cell.target))
}

pub spec fn reads_as_source(rows: [Row], excerpt: Excerpt) -> Bool {
  reflow.placed_text(targets_of(rows))
    .is_prefix_of(reflow.source_text(excerpt, excerpt.page.lines.size))
}

pub spec fn avoids_failed_cells(rows: [Row]) -> Bool {
  every row in rows {
    every cell in row.cells {
      if cell.is_failed { cell.target.source is none }
    }
  }
}

pub spec fn Display.destination_by_rules(self, direction: Direction) -> View? {
  match direction {
    :forward if @is_reflowing => pan_rules.forward(@page, @view, failures_of(@rows))
    :back if @is_reflowing => pan_rules.back(@page, @view, failures_of(@rows))
    :forward => pan_rules.fixed_forward(@page, @view, @columns)
    :back => pan_rules.fixed_back(@view, @columns)
  }
}

// ## Cells

pub spec fn Display.has_cell(self, spot: Spot) -> Bool {
  spot.row < @rows.size and spot.column < @columns
}

pub spec fn fingers_of(rows: [Row]) -> [List<Finger?>] {
  rows.map(row => row.cells.map(cell => cell.finger))
}

pub spec fn failures_of(rows: [Row]) -> [List<Bool>] {
  rows.map(row => row.cells.map(cell => cell.is_failed))
}

// A spot that's off the grid changes nothing.
pub spec fn with_cell_at<T: Exact>(grid: [List<T>], spot: Spot, value: T) -> [List<T>] {
  if spot.row >= grid.size or spot.column >= grid[spot.row].size { return grid }
  grid.with_item_at(spot.row, grid[spot.row].with_item_at(spot.column, value))
}

// The request gives the cell's condition, and the character that the reader takes it to have.
pub spec fn describes(request: CursorRequest, above: Cell) -> Bool {
  if above.is_failed {
    request.condition is :failed and request.source == above.target.source
  } else if above.pins == above.target.dots {
    request.condition is :settled and request.source == above.target.source
  } else {
    request.condition is :changing and request.source == above.shown.source
  }
}

// ## Pins

pub spec fn all_stood_still(before: [Row], after: [Row]) -> Bool {
  after.size == before.size and every at, row in after {
    row.cells.size == before[at].cells.size
      and every column, cell in row.cells { stood_still(before[at].cells[column], cell) }
  }
}

// How many pins are up in one and down in the other.
pub spec fn pins_moved(before: [Row], after: [Row]) -> Int {
  range_list(0, min(before.size, after.size)).sum(at => pins_moved_in_row(before[at], after[at]))
}

pub spec fn all_only_advanced(before: [Row], after: [Row]) -> Bool {
  after.size == before.size and every at, row in after { row_only_advanced(before[at], row) }
}

spec fn has_finger(row: Row) -> Bool {
  any cell in row.cells { cell.finger is not none }
}

// Some finger is closer to the row `near` than every finger is to the row `far`.
spec fn is_nearer(rows: [Row], near: Int, far: Int) -> Bool {
  any touched, row in rows {
    has_finger(row) and every other, other_row in rows {
      if has_finger(other_row) { (near - touched).abs() < (far - other).abs() }
    }
  }
}

// A row only changed if every row that's nearer a finger has no pin left that can move.
pub spec fn nearest_went_first(before: [Row], after: [Row]) -> Bool {
  after.size == before.size and every near in 0..after.size {
    every far in 0..after.size {
      if is_nearer(before, near, far) and after[far] != before[far] {
        every cell in after[near].cells { cell.movable_pins() == 0 }
      }
    }
  }
}
