// Where panning has to go, for the claims. This shares no code with pan.stet.
//
// `failed` says whether each cell has failed, by row and then by column. None means that there's
// nowhere to pan.
import ./page { Page }
import ./reflow_rules { end_of, has_text_left, start_of }
import ./view { Excerpt, View }

pub spec fn is_start(view: View) -> Bool { view.row == 0 and view.offset == 0 }

// ## With reflowing off

pub spec fn fixed_forward(page: Page, view: View, columns: Size) -> View? {
  edge = view.offset + columns
  has_more = any row, line in page.lines {
    any offset, dots in line.patterns { row >= view.row and offset >= edge and dots != 0 }
  }

  if has_more { View { row: view.row, offset: edge } } else { none }
}

pub spec fn fixed_back(view: View, columns: Size) -> View? {
  if is_start(view) { return none }
  if view.offset == 0 { return View { row: 0, offset: 0 } }
  View { row: view.row, offset: if view.offset > columns { view.offset - columns } else { 0 } }
}

// ## With reflowing on

pub spec fn has_working_cell(failed: [List<Bool>]) -> Bool {
  any cells in failed { cells.has(false) }
}

// One of the first `rows` rows of the display takes something from this line.
pub spec fn is_begun(excerpt: Excerpt, failed: [List<Bool>], line: Int, rows: Int) -> Bool {
  any row in 0..rows {
    start_of(excerpt, failed, row).line == line
      and start_of(excerpt, failed, row).offset < end_of(excerpt, failed, row)
  }
}

// Forward goes to where a row below the bottom one would start, or to the start of that source row
// if none of it has a cell.
pub spec fn forward(page: Page, view: View, failed: [List<Bool>]) -> View? {
  claim if result is some(next) { next.row < page.lines.size and next.offset < 4096 }

  excerpt = Excerpt { page, view }
  rest = start_of(excerpt, failed, failed.size)
  if not (has_working_cell(failed) and has_text_left(excerpt, rest.line, rest.offset)) {
    return none
  }

  offset = if rest.line == 0 { view.offset + rest.offset } else { rest.offset }
  View {
    row: view.row + rest.line,
    offset: if is_begun(excerpt, failed, rest.line, failed.size) { offset } else { 0 },
  }
}

// Pans forward from `first` for as long as that stays before `view`.
pub spec fn last_before(page: Page, first: View, view: View, failed: [List<Bool>]) -> View {
  decreases (view.row - first.row, 4096 - first.offset)

  claim result == first or (result.row < page.lines.size and result.offset < 4096)
  claim result == first or result < view

  if forward(page, first, failed) is some(next) and first < next < view {
    last_before(page, next, view, failed)
  } else {
    first
  }
}

pub spec fn back(page: Page, view: View, failed: [List<Bool>]) -> View? {
  if is_start(view) { none } else { last_before(page, View { row: 0, offset: 0 }, view, failed) }
}
