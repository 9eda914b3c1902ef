// What the rules for panning mean for a reader. These claims are about which cells the characters
// get, so a mistake in how the rules find the next screenful would break them.
part proofs/pan_promises

import ./page { Page }
import ./pan_rules as rules
import ./pan_rules { back, forward }
import ./reflow_promises
import ./reflow_rules {
  after_blanks, end_of, fits_at, fits_from, has_text_left, next_at, reflowed_at, start_of, takes,
  word_size,
}
import ./view { Excerpt, Location, View }

spec fn is_character(page: Page, at: Location) -> Bool {
  page.character_at(at.row, at.offset).dots != 0
}

// With the view here, some cell is given the pattern at this location.
spec fn has_cell(page: Page, view: View, failed: [List<Bool>], at: Location) -> Bool {
  any row, cells in failed {
    any column in 0..cells.size {
      reflowed_at(Excerpt { page, view }, failed, row, column).source is some(source)
        and source.row == at.row
        and source.offset == at.offset
    }
  }
}

// With the view here, some cell is given part of this source row, if only a blank.
spec fn row_has_cell(page: Page, view: View, failed: [List<Bool>], source_row: Int) -> Bool {
  any row, cells in failed {
    any column in 0..cells.size {
      reflowed_at(Excerpt { page, view }, failed, row, column).source is some(source)
        and source.row == source_row
    }
  }
}

// How many screenfuls give this location a cell, from the view to the end.
spec fn times_shown(page: Page, view: View, failed: [List<Bool>], at: Location) -> Int {
  decreases (page.lines.size - view.row, 4096 - view.offset)

  here = if has_cell(page, view, failed, at) { 1 } else { 0 }
  if forward(page, view, failed) is some(next) and view < next {
    here + times_shown(page, next, failed, at)
  } else {
    here
  }
}

// Panning forward never stands still or goes backward, so it comes to an end.
pub proof fn forward_makes_progress(page: Page, view: View, failed: [List<Bool>]) {
  claim if forward(page, view, failed) is some(next) { view < next }

  excerpt = Excerpt { page, view }
  if forward(page, view, failed) is not none and start_of(excerpt, failed, failed.size).line == 0 {
    first_line_is_begun(excerpt, failed)
    begun_line_has_advanced(excerpt, failed)
  }
}

// A screenful has just the characters from its view up to where forward goes, or all the rest if
// forward is refused.
pub proof fn screenfuls_meet(page: Page, view: View, failed: [List<Bool>], at: Location) {
  require failed.size == page.lines.size, rules.has_working_cell(failed), is_character(page, at)

  claim has_cell(page, view, failed, at)
    == (view <= at and if forward(page, view, failed) is some(next) { at < next })

  if has_cell(page, view, failed, at) {
    cells_come_before_forward(page, view, failed, at)
  } else if view <= at {
    hidden_comes_after_forward(page, view, failed, at)
  }
}

// Forward goes to a character, unless nothing in its row has a cell. Then it goes to the start of a
// row that has one.
pub proof fn forward_keeps_the_indent(page: Page, view: View, failed: [List<Bool>], next: View) {
  require forward(page, view, failed) == next

  claim if row_has_cell(page, view, failed, next.row) {
    is_character(page, next)
  } else {
    next.offset == 0 and any dots in page.lines[next.row].patterns { dots != 0 }
  }

  excerpt = Excerpt { page, view }
  rest = start_of(excerpt, failed, failed.size)
  begun_means_a_cell(page, view, failed, rest.line)
  if rules.is_begun(excerpt, failed, rest.line, failed.size) {
    begun_line_has_advanced(excerpt, failed)
  }
}

// Panning forward to the end shows each character from the view onward in exactly one screenful.
pub proof fn each_character_is_shown_once(
  page: Page,
  view: View,
  failed: [List<Bool>],
  at: Location,
) {
  require failed.size == page.lines.size, rules.has_working_cell(failed), is_character(page, at)
  decreases (page.lines.size - view.row, 4096 - view.offset)

  claim times_shown(page, view, failed, at) == if view <= at { 1 } else { 0 }

  screenfuls_meet(page, view, failed, at)
  forward_makes_progress(page, view, failed)
  if forward(page, view, failed) is some(next) {
    each_character_is_shown_once(page, next, failed, at)
  }
}

// Panning back moves the view back, to a screenful that has every character that it passed over.
pub proof fn back_skips_nothing(
  page: Page,
  view: View,
  failed: [List<Bool>],
  earlier: View,
  at: Location,
) {
  require failed.size == page.lines.size, back(page, view, failed) == earlier

  claim earlier < view
  claim if rules.has_working_cell(failed) and is_character(page, at) and earlier <= at < view {
    has_cell(page, earlier, failed, at)
  }

  stops_just_before(page, View { row: 0, offset: 0 }, view, failed)
  if rules.has_working_cell(failed) and is_character(page, at) {
    screenfuls_meet(page, earlier, failed, at)
  }
}

// Adding blanks to the ends of rows never changes where panning goes. With reflowing off, panning
// back doesn't look at the text.
pub proof fn padding_pans_alike(
  page: Page,
  padded: Page,
  view: View,
  failed: [List<Bool>],
  columns: Size,
) {
  require reflow_promises.is_padded_page(page, padded)

  claim forward(padded, view, failed) == forward(page, view, failed)
  claim back(padded, view, failed) == back(page, view, failed)
  claim rules.fixed_forward(padded, view, columns) == rules.fixed_forward(page, view, columns)

  padding_keeps_forward(page, padded, view, failed)
  padding_keeps_last_before(page, padded, View { row: 0, offset: 0 }, view, failed)
}
