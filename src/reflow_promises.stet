// What the reflow rules mean for a reader. These claims are worded without the rules' own terms, so
// that a mistake in one of those would break them.
part proofs/reflow_promises

import ./page { Glyph, Page }
import ./view { Excerpt }
import ./reflow_rules as rules
import ./reflow_rules { reflowed_at }

spec fn all_work(failed: [List<Bool>], row: Int, column: Int, count: Int) -> Bool {
  0 <= row < failed.size
    and 0 <= column
    and column + count <= failed[row].size
    and every at in column..column + count { not failed[row][at] }
}

spec fn is_word(excerpt: Excerpt, line: Int, offset: Int, size: Int) -> Bool {
  size > 0
    and excerpt.character_at(line, offset - 1).dots == 0
    and excerpt.character_at(line, offset + size).dots == 0
    and every at in offset..offset + size { excerpt.character_at(line, at).dots != 0 }
}

spec fn has_room(failed: [List<Bool>], row: Int, size: Int) -> Bool {
  0 <= row < failed.size
    and any column in 0..failed[row].size { all_work(failed, row, column, size) }
}

// The top row comes after the bottom one.
spec fn row_after(failed: [List<Bool>], row: Int) -> Int {
  if row + 1 == failed.size { 0 } else { row + 1 }
}

spec fn has_more_room_after(failed: [List<Bool>], row: Int) -> Bool {
  any size: Size {
    has_room(failed, row_after(failed, row), size) and not has_room(failed, row, size)
  }
}

// There's a character at this position, other than a blank, and no cell has it.
pub spec fn is_hidden(excerpt: Excerpt, failed: [List<Bool>], line: Int, offset: Int) -> Bool {
  excerpt.character_at(line, offset).dots != 0 and every row, cells in failed {
    every column in 0..cells.size {
      reflowed_at(excerpt, failed, row, column) != excerpt.character_at(line, offset)
    }
  }
}

spec fn is_row_of_blanks(excerpt: Excerpt, line: Int) -> Bool {
  every glyph in excerpt.characters(line) { glyph.dots == 0 }
}

// The second page is the first, with any number of blanks added to the end of each line. Their
// revisions may differ.
pub spec fn is_padded_page(page: Page, padded: Page) -> Bool {
  padded.lines.size == page.lines.size and every at, line in page.lines {
    line.patterns.size <= padded.lines[at].patterns.size
      and every offset, dots in padded.lines[at].patterns {
        dots == (line.patterns.get(offset) else 0)
      }
  }
}

pub spec fn is_padded(excerpt: Excerpt, padded: Excerpt) -> Bool {
  padded.view == excerpt.view and is_padded_page(excerpt.page, padded.page)
}

// A word is only split if neither the rest of its row nor the row after it has room for it.
pub proof fn word_that_fits_is_whole(
  excerpt: Excerpt,
  failed: [List<Bool>],
  line: Size,
  offset: Size,
  size: Size,
  row: Size,
  column: Size,
) {
  require is_word(excerpt, line, offset, size)
  require reflowed_at(excerpt, failed, row, column) == excerpt.character_at(line, offset)
  require any at: Size {
    (at >= column and all_work(failed, row, at, size))
      or all_work(failed, row_after(failed, row), at, size)
  }

  claim every i in 0..size {
    reflowed_at(excerpt, failed, row, column + i) == excerpt.character_at(line, offset + i)
  }

  start = rules.start_of(excerpt, failed, row)
  text = excerpt.dots(line)
  placed_when_next(excerpt, failed, line, offset, row, column)
  prove rules.word_end(text, offset) == offset + size

  prove every i in 0..size {
    reflowed_at(excerpt, failed, row, column + i) == excerpt.character_at(line, offset + i)
  } by {
    word_carries_on(text, start.offset, failed, row, column, offset, i)
  }
}

// A line carries on in the very next cell, whenever there's room to reach a blank or its end.
pub proof fn no_room_is_wasted(
  excerpt: Excerpt,
  failed: [List<Bool>],
  line: Size,
  offset: Size,
  room: Size,
  row: Size,
  column: Size,
) {
  require excerpt.character_at(line, offset).source is not none
  require reflowed_at(excerpt, failed, row, column) == excerpt.character_at(line, offset)
  require room > 0, all_work(failed, row, column + 1, room)
  require any end in offset + 1..=offset + 1 + room { excerpt.character_at(line, end).dots == 0 }

  claim reflowed_at(excerpt, failed, row, column + 1) == excerpt.character_at(line, offset + 1)
}

// A character is only hidden once the rows have run out. Each one from its own down holds text from
// its line or an earlier one that isn't all blanks, or has no working cell, or has less room for a
// word than the next.
pub proof fn hidden_only_when_rows_run_out(
  excerpt: Excerpt,
  failed: [List<Bool>],
  line: Size,
  offset: Size,
  row: Size,
) {
  require is_hidden(excerpt, failed, line, offset)
  require line <= row < failed.size, failed[row].has(false)

  claim (any column in 0..failed[row].size {
    reflowed_at(excerpt, failed, row, column).source is some(source)
      and source.row - excerpt.view.row <= line
      and not is_row_of_blanks(excerpt, source.row - excerpt.view.row)
  }) or has_more_room_after(failed, row)

  start = rules.start_of(excerpt, failed, row)
  text = excerpt.dots(start.line)
  size = rules.word_size(text, start.offset)
  never_passed(excerpt, failed, line, offset, row)
  start_has_text(excerpt, failed, row)
  prove excerpt.dots(line)[offset] != 0
  prove not is_row_of_blanks(excerpt, start.line)

  // Some cell takes the row's first character, or else that starts a word which only fits later.
  if range_list(0, failed[row].size)
        .find_where(column => rules.takes(text, start.offset, failed, row, column))
      is some(first) {
    waits_until_taken(text, start.offset, failed, row, first)
    prove reflowed_at(excerpt, failed, row, first) == excerpt.character_at(start.line, start.offset)
  } else if failed[row].find(false) is some(working) {
    prove not rules.takes(text, start.offset, failed, row, working)
    prove size > 0
    prove every column in 0..failed[row].size { not all_work(failed, row, column, size) }
  }
}

// Reflowing moves and hides nothing while each line fits on its own row's working cells.
pub proof fn text_that_fits_stays_put(
  excerpt: Excerpt,
  failed: [List<Bool>],
  row: Size,
  column: Size,
) {
  require every line in 0..=row { all_work(failed, line, 0, excerpt.characters(line).size) }

  claim reflowed_at(excerpt, failed, row, column) == excerpt.character_at(row, column)

  starts_own_line(excerpt, failed, row)
  fills_from_the_left(excerpt.dots(row), failed, row, column)
}

// A row of blanks is never laid out on a row other than its own.
pub proof fn row_of_blanks_is_never_moved(
  excerpt: Excerpt,
  failed: [List<Bool>],
  row: Size,
  column: Size,
) {
  claim if reflowed_at(excerpt, failed, row, column).source is some(source)
      and is_row_of_blanks(excerpt, source.row - excerpt.view.row) {
    source.row - excerpt.view.row == row
  }
}

// Adding blanks to the ends of lines moves no other character. Each cell keeps the one that it had,
// and a cell that had none is given an added blank or nothing.
pub proof fn padding_moves_nothing(
  excerpt: Excerpt,
  padded: Excerpt,
  failed: [List<Bool>],
  row: Size,
  column: Size,
) {
  require is_padded(excerpt, padded)

  claim reflowed_at(excerpt, failed, row, column)
    == match reflowed_at(padded, failed, row, column).source {
      some(source) => excerpt.page.character_at(source.row, source.offset)
      none => Glyph {}
    }

  start = rules.start_of(excerpt, failed, row)
  padding_keeps_start(excerpt, padded, failed, row)
  start_has_text(excerpt, failed, row)
  padding_keeps_next(excerpt, padded, start.line, start.offset, failed, row, column)
}

// Adding blanks to the ends of lines hides no character, and reveals none.
pub proof fn padding_hides_nothing(
  excerpt: Excerpt,
  padded: Excerpt,
  failed: [List<Bool>],
  line: Size,
  offset: Size,
) {
  require is_padded(excerpt, padded)

  claim is_hidden(padded, failed, line, offset) == is_hidden(excerpt, failed, line, offset)

  // Both pages have the same characters other than blanks, and each is given the same cells.
  prove padded.character_at(line, offset).dots == excerpt.character_at(line, offset).dots

  if excerpt.character_at(line, offset).dots != 0 {
    prove every row, cells in failed {
      every column in 0..cells.size {
        (reflowed_at(excerpt, failed, row, column) == excerpt.character_at(line, offset))
          == (reflowed_at(padded, failed, row, column) == padded.character_at(line, offset))
      }
    } by {
      padding_moves_nothing(excerpt, padded, failed, row, column)
    }
  }
}
