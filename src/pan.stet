// Decides where panning takes the view. The answer is none if there's nowhere to pan.
import ./geometry { ColumnCount }
import ./page { Page }
import ./reflow { longest_run, row_after, skip_blanks, takes_next }
import ./view { Excerpt, View, home }

pub type Direction = forward | back

// ## With reflowing off

pub fn fixed_forward(page: Page, view: View, columns: ColumnCount) -> View? {
  edge = view.offset + columns
  has_more = page.lines[view.row..].any(
    line => edge < line.patterns.size and line.patterns[edge..].any(dots => dots != 0)
  )
  if has_more { View { ..view, offset: edge } } else { none }
}

pub fn fixed_back(view: View, columns: ColumnCount) -> View? {
  if view == home { return none }
  if view.offset == 0 { home } else { View { ..view, offset: max(view.offset - columns, 0) } }
}

// ## With reflowing on

// `failed` says whether each cell has failed, by row and then by column.
pub fn reflowed_forward(page: Page, view: View, failed: [List<Bool>]) -> View? {
  next_screenful(Excerpt { page, view }, failed, longest_runs(failed))
}

// Where a screenful begins depends on all the text before it, so this pans forward from the start.
// With one working cell, that's a screenful for each character.
pub fn reflowed_back(page: Page, view: View, failed: [List<Bool>]) -> View? {
  if view == home { return none }

  runs = longest_runs(failed)
  var last = home
  while next_screenful(Excerpt { page, view: last }, failed, runs) is some(next) and next < view {
    last = next
  }

  last
}

fn longest_runs(failed: [List<Bool>]) -> List<Int> { failed.map(cells => longest_run(cells, 0)) }

// Follows the layout of one screenful without building it, to find the first character that's left
// over. `runs` has the longest run of working cells on each row.
fn next_screenful(excerpt: Excerpt, failed: [List<Bool>], runs: [Int]) -> View? {
  if runs.all(run => run == 0) { return none }

  var line: Size = 0, next: Size = 0, line_has_cell = false
  for row, cells in failed {
    text = excerpt.patterns(line)
    if runs[row] > 0 {
      end = end_of_row(text, next, cells, runs[row_after(row, failed.size)])
      line_has_cell = line_has_cell or end > next
      next = end
    }

    next = skip_blanks(text, next)
    if next == text.size {
      line += 1
      while line <= row and excerpt.is_blank(line) { line += 1 }

      next = 0
      line_has_cell = false
    }
  }

  if line == failed.size { return none }
  View {
    row: excerpt.view.row + line,
    offset: if line_has_cell { excerpt.margin(line) + next } else { 0 },
  }
}

// How far a row of cells gets through the text, if it begins at `start`.
fn end_of_row(text: [u8], start: Size, failed: [Bool], room_after: Int) -> Size {
  var next = start
  for column in 0..failed.size {
    if takes_next(text, next, failed, column, room_after) { next += 1 }
  }

  next
}
