// Decides where panning takes the view. The answer is none if there's nowhere to pan.
import ./geometry { ColumnCount }
import ./page { Page }
import ./pan_promises
import ./pan_rules as rules
import ./reflow { longest_run, row_after, skip_blanks, takes_next }
import ./reflow_rules
import ./view { Excerpt, View, home }

pub type Direction = forward | back

// ## With reflowing off

pub fn fixed_forward(page: Page, view: View, columns: ColumnCount) -> View? {
  claim result == rules.fixed_forward(page, view, columns)

  edge = view.offset + columns
  has_more = page.lines[view.row..].any(
    line => edge < line.patterns.size and line.patterns[edge..].any(dots => dots != 0)
  )
  if has_more { View { ..view, offset: edge } } else { none }
}

pub fn fixed_back(view: View, columns: ColumnCount) -> View? {
  claim result == rules.fixed_back(view, columns)

  if view == home { return none }
  if view.offset == 0 { home } else { View { ..view, offset: max(view.offset - columns, 0) } }
}

// ## With reflowing on

// `failed` says whether each cell has failed, by row and then by column.
pub fn reflowed_forward(page: Page, view: View, failed: [List<Bool>]) -> View? {
  require failed.size == page.lines.size

  claim result == rules.forward(page, view, failed)

  next_screenful(Excerpt { page, view }, failed, longest_runs(failed))
}

// Where a screenful begins depends on all the text before it, so this pans forward from the start.
// With one working cell, that's a screenful for each character.
pub fn reflowed_back(page: Page, view: View, failed: [List<Bool>]) -> View? {
  require failed.size == page.lines.size

  claim result == rules.back(page, view, failed)

  if view == home { return none }

  runs = longest_runs(failed)
  var last = home
  while next_screenful(Excerpt { page, view: last }, failed, runs) is some(next) and next < view {
    invariant rules.last_before(page, last, view, failed)
      == rules.last_before(page, home, view, failed)

    proof pan_promises.forward_makes_progress(page, last, failed)
    last = next
  }

  last
}

spec fn are_longest_runs(runs: [Int], failed: [List<Bool>]) -> Bool {
  runs.size == failed.size and every row, run in runs {
    run == longest_run(failed[row], 0) and run >= 0 and (run > 0) == failed[row].has(false)
  }
}

fn longest_runs(failed: [List<Bool>]) -> List<Int> {
  claim are_longest_runs(result, failed)

  failed.map(cells => longest_run(cells, 0))
}

// Follows the layout of one screenful without building it, to find the first character that's left
// over. `runs` has the longest run of working cells on each row.
fn next_screenful(excerpt: Excerpt, failed: [List<Bool>], runs: [Int]) -> View? {
  proved require failed.size == excerpt.page.lines.size, are_longest_runs(runs, failed)

  claim result == rules.forward(excerpt.page, excerpt.view, failed)

  if runs.all(run => run == 0) { return none }

  var line: Size = 0, next: Size = 0, line_has_cell = false
  for row in 0..failed.size {
    invariant reflow_rules.start_of(excerpt, failed, row)
      == reflow_rules.Progress { line, offset: next }
    invariant line <= row and next <= excerpt.dots(line).size
    invariant line_has_cell == rules.is_begun(excerpt, failed, line, row)
    invariant every above in 0..row { reflow_rules.start_of(excerpt, failed, above).line <= line }

    text = excerpt.patterns(line)
    end = end_of_row(text, next, failed, row, runs)
    line_has_cell = line_has_cell or end > next
    next = skip_blanks(text, end)
    if next == text.size {
      line += 1
      while line <= row and excerpt.is_blank(line) {
        invariant reflow_rules.resumed(excerpt, line, 0, row + 1)
          == reflow_rules.start_of(excerpt, failed, row + 1)

        line += 1
      }

      next = 0
      line_has_cell = false
    }
  }

  if line == failed.size { return none }
  View {
    row: excerpt.view.row + line,
    offset: if line_has_cell { excerpt.margin(line) + next } else { 0 },
  }
}

// How far a row of cells gets through the text, if it begins at `start`.
fn end_of_row(text: [u8], start: Size, failed: [List<Bool>], row: Size, runs: [Int]) -> Size {
  proved require row < failed.size, start <= text.size, are_longest_runs(runs, failed)

  claim result == reflow_rules.next_at(text, start, failed, row, failed[row].size),
    result <= text.size

  // When few cells work there are many screenfuls, and most of their rows can be passed over.
  if runs[row] == 0 { return start }

  cells = failed[row]
  room_after = runs[row_after(row, failed.size)]
  var next = start
  for column in 0..cells.size {
    if takes_next(text, next, cells, column, room_after) { next += 1 }
  }

  next
}
