// The display: the source text, and the cells that it's laid out on.
import ./cell { Cell, Condition, Finger, stood_still }
import ./geometry { ColumnCount, RowCount, Spot }
import ./layout
import ./page { Glyph, Line, Page, Position, max_offset }
import ./pan { Direction }
import ./pan_promises
import ./pan_rules
import ./reflow
import ./reflow_rules { is_reflowed, reflowed_at }
import ./refusal { Refusal }
import ./row { Row, moved_pins_were_movable, pins_moved_in_row, row_only_advanced }
import ./view { Excerpt, View, home }

pub type Display {
  pub readonly page: Page,
  pub readonly rows: List<Row>,
  pub readonly columns: ColumnCount,
  pub readonly is_reflowing: Bool = false,
  pub readonly view: View = home,
}
  claim @rows.size == @page.lines.size
  claim every row in @rows { row.cells.size == @columns }
  claim @view.row < @rows.size and @view.offset <= max_offset

  // No cell is ever aimed at a superseded update.
  claim every row in @rows {
    every cell in row.cells { @page.agrees_with(cell.target) }
  }

  // Each cell is aimed at just the character that the layout's rules give it.
  claim if not @is_reflowing { layout.is_fixed(targets_of(@rows), @page, @view) }
  claim if @is_reflowing {
    is_reflowed(targets_of(@rows), Excerpt { page: @page, view: @view }, failures_of(@rows))
  }

  // While it's reflowing, no text is given to a failed cell, and from the view on, none is skipped
  // or out of order.
  claim if @is_reflowing {
    avoids_failed_cells(@rows) and reads_as_source(@rows, Excerpt { page: @page, view: @view })
  }

  // Pins, fingers and failures are each changed by just one method.
  claim every method except [refresh] { all_stood_still(old @rows, @rows) }
  claim every method except [set_finger] { fingers_of(@rows) == fingers_of(old @rows) }
  claim every method except [set_failed] { failures_of(@rows) == failures_of(old @rows) }

pub spec fn targets_of(rows: [Row]) -> [List<Glyph>] {
  rows.map(row => row.cells.map(cell => cell.target))
}

pub spec fn reads_as_source(rows: [Row], excerpt: Excerpt) -> Bool {
  reflow.placed_text(targets_of(rows))
    .is_prefix_of(reflow.source_text(excerpt, excerpt.page.lines.size))
}

pub spec fn avoids_failed_cells(rows: [Row]) -> Bool {
  every row in rows {
    every cell in row.cells {
      if cell.is_failed { cell.target.source is none }
    }
  }
}

pub spec fn fingers_of(rows: [Row]) -> [List<Finger?>] {
  rows.map(row => row.cells.map(cell => cell.finger))
}

pub spec fn failures_of(rows: [Row]) -> [List<Bool>] {
  rows.map(row => row.cells.map(cell => cell.is_failed))
}

pub spec fn with_cell_at<T: Exact>(grid: [List<T>], spot: Spot, value: T) -> [List<T>] {
  if spot.row >= grid.size or spot.column >= grid[spot.row].size { return grid }
  grid.with_item_at(spot.row, grid[spot.row].with_item_at(spot.column, value))
}

pub spec fn all_stood_still(before: [Row], after: [Row]) -> Bool {
  after.size == before.size and every at, row in after {
    row.cells.size == before[at].cells.size
      and every column, cell in row.cells { stood_still(before[at].cells[column], cell) }
  }
}

pub spec fn Display.has_cell(self, spot: Spot) -> Bool {
  spot.row < @rows.size and spot.column < @columns
}

pub fn Display.new(rows: RowCount, columns: ColumnCount) -> Display {
  Display { page: Page(rows), rows: List.filled(rows, Row(columns)), columns }
}

fn Display.check_spot(self, spot: Spot) fails Refusal {
  if spot.row >= @rows.size or spot.column >= @columns { fail Refusal.out_of_range }
}

// ## Text

pub fn Display.write(edit self, row: Size, take line: Line) fails Refusal {
  spec lines = old @page.lines
  claim succeeds == (row < lines.size and line.revision > lines[row].revision)
  claim @page.lines == if succeeds { lines.with_item_at(row, line) } else { lines }

  @page.write(row, line)
  aim(edit @rows, @page, @view, @columns, @is_reflowing)
}

pub fn Display.set_failed(edit self, spot: Spot, is_failed: Bool) fails Refusal {
  claim succeeds == (old self).has_cell(spot)
  claim failures_of(@rows) == with_cell_at(failures_of(old @rows), spot, is_failed)

  @check_spot(spot)
  @rows[spot.row].cells[spot.column].set_failed(is_failed)
  aim(edit @rows, @page, @view, @columns, @is_reflowing)
}

pub fn Display.set_reflowing(edit self, is_reflowing: Bool) {
  @is_reflowing = is_reflowing
  aim(edit @rows, @page, @view, @columns, @is_reflowing)
}

// How many characters, apart from blanks, have no working cell to show them.
pub fn Display.hidden_count(self) -> Int {
  written = @page.lines.sum(line => line.patterns.count(dots => dots != 0))
  placed =
    @rows.sum(row => row.cells.count(cell => not cell.is_failed and not cell.target.is_blank()))
  written - placed
}

fn failed_cells(rows: [Row]) -> List<List<Bool>> {
  rows.map(row => row.cells.map(cell => cell.is_failed))
}

// Lays the page out afresh, and gives each cell its new target. It takes the fields and not the
// display, since a Display can't be passed on until its claims hold, and this is what restores
// them.
fn aim(edit rows: List<Row>, page: Page, view: View, columns: ColumnCount, is_reflowing: Bool) {
  proved require rows.size == page.lines.size, every row in rows { row.cells.size == columns }

  claim rows.size == page.lines.size, every row in rows { row.cells.size == columns }
  claim every row in rows {
    every cell in row.cells { page.agrees_with(cell.target) }
  }

  claim if is_reflowing {
    avoids_failed_cells(rows) and reads_as_source(rows, Excerpt { page, view })
  }

  claim if not is_reflowing { layout.is_fixed(targets_of(rows), page, view) }
  claim if is_reflowing {
    is_reflowed(targets_of(rows), Excerpt { page, view }, failures_of(rows))
  }

  claim all_stood_still(old rows, rows)
  claim fingers_of(rows) == fingers_of(old rows), failures_of(rows) == failures_of(old rows)

  targets = if is_reflowing {
    reflow.lay_out(Excerpt { page, view }, failed_cells(rows), columns)
  } else {
    layout.fixed(page, view, columns)
  }

  for at, glyphs in targets { rows[at].aim(glyphs) }

  prove targets_of(rows) == targets
}

// ## The view

pub spec fn Display.destination_by_rules(self, direction: Direction) -> View? {
  match direction {
    :forward if @is_reflowing => pan_rules.forward(@page, @view, failures_of(@rows))
    :back if @is_reflowing => pan_rules.back(@page, @view, failures_of(@rows))
    :forward => pan_rules.fixed_forward(@page, @view, @columns)
    :back => pan_rules.fixed_back(@view, @columns)
  }
}

// Where panning would go, or none if it would be refused.
pub fn Display.destination(self, direction: Direction) -> View? {
  claim result == @destination_by_rules(direction)

  match direction {
    :forward if @is_reflowing => pan.reflowed_forward(@page, @view, failed_cells(@rows))
    :back if @is_reflowing => pan.reflowed_back(@page, @view, failed_cells(@rows))
    :forward => pan.fixed_forward(@page, @view, @columns)
    :back => pan.fixed_back(@view, @columns)
  }
}

pub fn Display.pan(edit self, direction: Direction) fails Refusal {
  spec destination = (old self).destination_by_rules(direction)
  claim succeeds == (destination is not none), @view == (destination else old @view)
  claim if succeeds and direction is :forward { @view > old @view }
  claim if succeeds and direction is :back { @view < old @view }

  proof pan_promises.forward_makes_progress(@page, @view, failures_of(@rows))
  @view = @destination(direction) else fail Refusal.nowhere_to_pan
  aim(edit @rows, @page, @view, @columns, @is_reflowing)
}

// A position only means something in the revision of the row that it was taken from.
pub fn Display.go_to(edit self, position: Position) fails Refusal {
  claim succeeds
    == (position.row < @page.lines.size
      and position.offset <= 4095
      and position.revision == @page.lines[position.row].revision)
  claim @view
    == if succeeds { View { row: position.row, offset: position.offset } } else { old @view }

  if position.row >= @page.lines.size or position.offset > max_offset { fail Refusal.out_of_range }
  if position.revision != @page.lines[position.row].revision { fail Refusal.wrong_revision }
  @view = View { row: position.row, offset: position.offset }
  aim(edit @rows, @page, @view, @columns, @is_reflowing)
}

// ## Fingers

pub fn Display.set_finger(edit self, spot: Spot, finger: Finger?) fails Refusal {
  claim succeeds == (old self).has_cell(spot)
  claim fingers_of(@rows) == with_cell_at(fingers_of(old @rows), spot, finger)

  @check_spot(spot)
  @rows[spot.row].cells[spot.column].set_finger(finger)
}

// How many rows each row is from the nearest finger. With no finger, all of them count as 0.
fn Display.finger_distances(self) -> List<Int> {
  claim result.size == @rows.size
  claim every at, distance in result {
    every other, row in @rows {
      if row.is_touched() { distance <= (at - other).abs() }
    }
  }

  claim if @rows.any(row => row.is_touched()) {
    every at, distance in result {
      any other, row in @rows { row.is_touched() and distance == (at - other).abs() }
    }
  }

  is_touched = @rows.map(row => row.is_touched())
  List.filled_by(@rows.size, at => distance_to_nearest(is_touched, at) else 0)
}

fn distance_to_nearest(is_touched: [Bool], at: Size) -> Int? {
  claim every other, touched in is_touched {
    if touched { result is some(distance) and distance <= (at - other).abs() }
  }

  claim if result is some(distance) {
    any other, touched in is_touched { touched and distance == (at - other).abs() }
  }

  var nearest: Int? = none
  for other, touched in is_touched {
    distance = (at - other).abs()
    if touched { nearest = min(nearest else distance, distance) }
  }

  nearest
}

// ## Cursor keys

// What was above a cursor key when it went down.
pub data CursorRequest { spot: Spot, condition: Condition, source: Position? }

pub fn Display.cursor_request(self, spot: Spot) -> CursorRequest fails Refusal {
  claim succeeds == (spot.row < @rows.size and spot.column < @columns)
  claim if succeeds {
    result.spot == spot and describes(result, @rows[spot.row].cells[spot.column])
  }

  // The reader isn't sent to some other character: what's at that position is what they can feel.
  claim if succeeds and result.condition is :settled {
    @page.agrees_with(Glyph {
      dots: @rows[spot.row].cells[spot.column].pins,
      source: result.source,
    })
  }

  // With reflowing off, that's the key's own row and column counted from the view, if the text
  // reaches that far.
  claim if succeeds and not @is_reflowing and result.condition is not :changing {
    result.source == @page.character_at(@view.row + spot.row, @view.offset + spot.column).source
  }

  // With it on, that's the position of the character that's reflowed to this cell.
  claim if succeeds and @is_reflowing and result.condition is not :changing {
    result.source
      == reflowed_at(
        Excerpt { page: @page, view: @view },
        failures_of(@rows),
        spot.row,
        spot.column,
      ).source
  }

  @check_spot(spot)
  above = @rows[spot.row].cells[spot.column]
  CursorRequest { spot, condition: above.condition(), source: above.source() }
}

pub spec fn describes(request: CursorRequest, above: Cell) -> Bool {
  if above.is_failed {
    request.condition is :failed and request.source == above.target.source
  } else if above.pins == above.target.dots {
    request.condition is :settled and request.source == above.target.source
  } else {
    request.condition is :changing and request.source == above.shown.source
  }
}

// ## Pins

// The pins that are really up, with a byte for each cell in reading order.
pub fn Display.pins(self) -> List<u8> { @rows.flat_map(row => row.cells.map(cell => cell.pins)) }

pub fn Display.movable_count(self) -> Int {
  claim never panics

  @rows.sum(row => row.movable_count())
}

pub fn Display.held_count(self) -> Int {
  @rows.sum(row => row.cells.sum(cell => cell.held_pins().count_ones()))
}

// How many pins are up in one and down in the other.
pub spec fn pins_moved(before: [Row], after: [Row]) -> Int {
  range_list(0, min(before.size, after.size)).sum(at => pins_moved_in_row(before[at], after[at]))
}

pub spec fn all_only_advanced(before: [Row], after: [Row]) -> Bool {
  after.size == before.size and every at, row in after { row_only_advanced(before[at], row) }
}

spec fn has_finger(row: Row) -> Bool {
  any cell in row.cells { cell.finger is not none }
}

// Some finger is closer to the row `near` than every finger is to the row `far`.
spec fn is_nearer(rows: [Row], near: Int, far: Int) -> Bool {
  any touched, row in rows {
    has_finger(row) and every other, other_row in rows {
      if has_finger(other_row) { (near - touched).abs() < (far - other).abs() }
    }
  }
}

// A row only changed if every row that's nearer a finger has no pin left that can move.
pub spec fn nearest_went_first(before: [Row], after: [Row]) -> Bool {
  after.size == before.size and every near in 0..after.size {
    every far in 0..after.size {
      if is_nearer(before, near, far) and after[far] != before[far] {
        every cell in after[near].cells { cell.movable_pins() == 0 }
      }
    }
  }
}

// Moves up to `power` pins toward their targets, and returns how many moved.
pub fn Display.refresh(edit self, power: Size) -> Size {
  // No more pins move than there's power for, and no power is wasted while a pin could move.
  claim result == pins_moved(old @rows, @rows)
  claim result == min(power, old @movable_count())
  claim @movable_count() == old @movable_count() - result

  // A pin only ever moves to where the newest text wants it.
  claim @page == old @page
  claim all_only_advanced(old @rows, @rows)

  // A row is only given power once every row that's nearer a finger has no pin left that can move.
  claim nearest_went_first(old @rows, @rows)

  distances = @finger_distances()
  order = List.filled_by(@rows.size, at => at).sorted_by(at => distances[at])
  spec movable = @rows.sum(row => row.movable_count())
  prove movable == @movable_count()
  var moved: Size = 0
  for turn, at in order {
    invariant moved <= power and @rows.size == (old @rows).size
    invariant @rows.sum(row => row.movable_count()) == movable - moved
    invariant every later in turn..order.size { @rows[order[later]] == (old @rows)[order[later]] }
    invariant moved == power
      or every earlier in 0..turn { @rows[order[earlier]].movable_count() == 0 }
    invariant every later in 0..turn {
      every earlier in 0..later {
        @rows[order[later]] == (old @rows)[order[later]]
          or @rows[order[earlier]].movable_count() == 0
      }
    }

    moved += @rows[at].drive(power - moved)
  }

  // Each row has had its turn, so what the invariants say of the turns holds of the rows.
  prove every at in 0..@rows.size { order.has(at) }
  prove moved == power or every row in @rows { row.movable_count() == 0 }
  prove every near in 0..@rows.size {
    every far in 0..@rows.size {
      if distances[near] < distances[far] and @rows[far] != (old @rows)[far] {
        @rows[near].movable_count() == 0
      }
    }
  }

  proof moves_add_up(old @rows, @rows)

  moved
}

proof fn moves_add_up(before: [Row], after: [Row]) {
  require all_only_advanced(before, after)

  claim pins_moved(before, after)
    == before.sum(row => row.movable_count()) - after.sum(row => row.movable_count())

  prove every at in 0..after.size {
    pins_moved_in_row(before[at], after[at])
      == before[at].movable_count() - after[at].movable_count()
  } by {
    moved_pins_were_movable(before[at], after[at])
  }
}
