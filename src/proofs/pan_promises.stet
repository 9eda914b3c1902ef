// The inductions, over rows and screenfuls, behind the promises about panning.
part of pan_promises

// ## How far a screenful gets

proof fn next_grows(
  text: [u8],
  start: Int,
  failed: [List<Bool>],
  row: Int,
  column: Int,
  later: Int,
) {
  require 0 <= column <= later
  decreases later

  claim next_at(text, start, failed, row, column) <= next_at(text, start, failed, row, later)

  if column < later { next_grows(text, start, failed, row, column, later - 1) }
}

proof fn start_grows(excerpt: Excerpt, failed: [List<Bool>], row: Size, later: Size) {
  spec start = start_of(excerpt, failed, row)
  spec rest = start_of(excerpt, failed, later)

  require row < later
  decreases later

  claim start.line <= rest.line
  claim if start.line == rest.line { end_of(excerpt, failed, row) <= rest.offset }

  if row + 1 < later { start_grows(excerpt, failed, row, later - 1) }
}

// What a cell is given lies between the start and the end of its row.
proof fn cell_is_in_its_row(excerpt: Excerpt, failed: [List<Bool>], row: Size, column: Size) {
  spec start = start_of(excerpt, failed, row)
  spec next = next_at(excerpt.dots(start.line), start.offset, failed, row, column)

  require row < failed.size, column < failed[row].size

  claim if reflowed_at(excerpt, failed, row, column).source is some(source) {
    source.row == excerpt.view.row + start.line
      and source.offset == (if start.line == 0 { excerpt.view.offset + next } else { next })
      and start.offset <= next < end_of(excerpt, failed, row)
  }

  next_grows(excerpt.dots(start.line), start.offset, failed, row, column + 1, failed[row].size)
}

proof fn begun_line_has_advanced(excerpt: Excerpt, failed: [List<Bool>]) {
  spec rest = start_of(excerpt, failed, failed.size)

  require rules.is_begun(excerpt, failed, rest.line, failed.size)

  claim rest.offset > 0
  claim after_blanks(excerpt.dots(rest.line), rest.offset) == rest.offset

  prove every row in 0..failed.size {
    if start_of(excerpt, failed, row).line == rest.line {
      end_of(excerpt, failed, row) <= rest.offset
    }
  } by {
    start_grows(excerpt, failed, row, failed.size)
  }
}

proof fn begun_means_a_cell(page: Page, view: View, failed: [List<Bool>], line: Int) {
  spec excerpt = Excerpt { page, view }

  claim rules.is_begun(excerpt, failed, line, failed.size)
    == row_has_cell(page, view, failed, view.row + line)

  prove every row, cells in failed {
    every column in 0..cells.size {
      if reflowed_at(excerpt, failed, row, column).source is some(source)
          and source.row == view.row + line {
        rules.is_begun(excerpt, failed, line, failed.size)
      }
    }
  } by {
    cell_is_in_its_row(excerpt, failed, row, column)
  }
}

proof fn cells_come_before_forward(page: Page, view: View, failed: [List<Bool>], at: Location) {
  require has_cell(page, view, failed, at)

  claim view <= at and if forward(page, view, failed) is some(next) { at < next }

  excerpt = Excerpt { page, view }
  prove every row, cells in failed {
    every column in 0..cells.size {
      if reflowed_at(excerpt, failed, row, column).source is some(source)
          and source.row == at.row
          and source.offset == at.offset {
        view <= at and if forward(page, view, failed) is some(next) { at < next }
      }
    }
  } by {
    cell_is_in_its_row(excerpt, failed, row, column)
    start_grows(excerpt, failed, row, failed.size)
  }
}

proof fn hidden_comes_after_forward(page: Page, view: View, failed: [List<Bool>], at: Location) {
  require failed.size == page.lines.size, rules.has_working_cell(failed), is_character(page, at)
  require view <= at, not has_cell(page, view, failed, at)

  claim forward(page, view, failed) is some(next) and next <= at

  excerpt = Excerpt { page, view }
  line = at.row - view.row
  offset = if line == 0 { at.offset - view.offset } else { at.offset }
  reflow_promises.never_passed(excerpt, failed, line, offset, failed.size)
}

// ## Some of the view's row gets a cell

// A row that takes nothing has no room for the word that it starts with, and the next row has.
proof fn idle_row_leaves_a_word(text: [u8], start: Int, failed: [List<Bool>], row: Size) {
  spec size = word_size(text, start)

  require row < failed.size, failed[row].has(false), 0 <= start < text.size
  require next_at(text, start, failed, row, failed[row].size) == start

  claim text[start] != 0 and size > 0
  claim not fits_from(failed[row], 0, size)
  claim fits_from(failed[if row + 1 == failed.size { 0 } else { row + 1 }], 0, size)

  prove every column in 0..failed[row].size { not takes(text, start, failed, row, column) } by {
    next_grows(text, start, failed, row, column + 1, failed[row].size)
  }
}

proof fn idle_rows_stay_put(excerpt: Excerpt, failed: [List<Bool>], row: Size) {
  spec start = start_of(excerpt, failed, row)

  require start_of(excerpt, failed, failed.size).line == 0, has_text_left(excerpt, 0, 0)
  require not rules.is_begun(excerpt, failed, 0, failed.size), row < failed.size
  decreases row

  claim start.line == 0 and end_of(excerpt, failed, row) == start.offset
  claim start.offset == if row == 0 { 0 } else { after_blanks(excerpt.dots(0), 0) }

  if row > 0 { idle_rows_stay_put(excerpt, failed, row - 1) }
}

// Otherwise the first word would wait for a row that has room for it, and then not be put there.
proof fn first_line_is_begun(excerpt: Excerpt, failed: [List<Bool>]) {
  spec rest = start_of(excerpt, failed, failed.size)

  require rules.has_working_cell(failed), rest.line == 0, has_text_left(excerpt, 0, rest.offset)

  claim rules.is_begun(excerpt, failed, 0, failed.size)

  text = excerpt.dots(0)
  if not rules.is_begun(excerpt, failed, 0, failed.size)
      and failed.find_where(cells => cells.has(false)) is some(row) {
    after = if row + 1 == failed.size { 0 } else { row + 1 }
    idle_rows_stay_put(excerpt, failed, row)
    idle_row_leaves_a_word(text, start_of(excerpt, failed, row).offset, failed, row)

    // The word fits on the next row, which takes nothing either, and so can't have room for it.
    prove failed[after].has(false)
    idle_row_leaves_a_word(text, start_of(excerpt, failed, after).offset, failed, after)
  }
}

// ## Panning back

proof fn stops_just_before(page: Page, first: View, view: View, failed: [List<Bool>]) {
  spec last = rules.last_before(page, first, view, failed)

  require first < view
  decreases (view.row - first.row, 4096 - first.offset)

  claim last < view and if forward(page, last, failed) is some(next) { view <= next }

  forward_makes_progress(page, first, failed)
  if forward(page, first, failed) is some(next) and next < view {
    stops_just_before(page, next, view, failed)
  }
}

// ## Blanks at the ends of rows

proof fn padding_keeps_row(excerpt: Excerpt, padded: Excerpt, failed: [List<Bool>], row: Size) {
  spec start = start_of(excerpt, failed, row)

  require reflow_promises.is_padded(excerpt, padded), row < failed.size

  claim start_of(padded, failed, row) == start
  claim if start.line == start_of(excerpt, failed, row + 1).line {
    (start.offset < end_of(padded, failed, row)) == (start.offset < end_of(excerpt, failed, row))
  }

  reflow_promises.padding_keeps_start(excerpt, padded, failed, row)
  reflow_promises.start_has_text(excerpt, failed, row)
  reflow_promises.padding_keeps_next(
    excerpt,
    padded,
    start.line,
    start.offset,
    failed,
    row,
    failed[row].size,
  )
}

proof fn padding_keeps_forward(page: Page, padded: Page, view: View, failed: [List<Bool>]) {
  require reflow_promises.is_padded_page(page, padded)

  claim forward(padded, view, failed) == forward(page, view, failed)

  excerpt = Excerpt { page, view }
  longer = Excerpt { page: padded, view }
  rest = start_of(excerpt, failed, failed.size)
  reflow_promises.padding_keeps_start(excerpt, longer, failed, failed.size)
  reflow_promises.padding_keeps_words(excerpt, longer, rest.line, rest.offset)
  prove every row in 0..failed.size {
    start_of(longer, failed, row) == start_of(excerpt, failed, row)
      and if start_of(excerpt, failed, row).line == rest.line {
        (start_of(excerpt, failed, row).offset < end_of(longer, failed, row))
          == (start_of(excerpt, failed, row).offset < end_of(excerpt, failed, row))
      }
  } by {
    padding_keeps_row(excerpt, longer, failed, row)
    if row + 1 < failed.size { start_grows(excerpt, failed, row + 1, failed.size) }
  }
}

proof fn padding_keeps_last_before(
  page: Page,
  padded: Page,
  first: View,
  view: View,
  failed: [List<Bool>],
) {
  require reflow_promises.is_padded_page(page, padded)
  decreases (view.row - first.row, 4096 - first.offset)

  claim rules.last_before(padded, first, view, failed)
    == rules.last_before(page, first, view, failed)

  padding_keeps_forward(page, padded, first, failed)
  if forward(page, first, failed) is some(next) and first < next < view {
    padding_keeps_last_before(page, padded, next, view, failed)
  }
}
