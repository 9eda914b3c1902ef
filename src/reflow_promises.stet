// What the reflow rules mean for a reader. These claims are worded without the rules' own terms, so
// that a mistake in one of those would break them.
import ./page { Glyph, Page }
import ./reflow_rules as rules
import ./reflow_rules { reflowed_at }

spec fn all_work(failed: [List<Bool>], row: Int, column: Int, count: Int) -> Bool {
  0 <= row < failed.size
    and 0 <= column
    and column + count <= failed[row].size
    and every at in column..column + count { not failed[row][at] }
}

spec fn is_word(page: Page, line: Int, offset: Int, size: Int) -> Bool {
  size > 0
    and page.character_at(line, offset - 1).dots == 0
    and page.character_at(line, offset + size).dots == 0
    and every at in offset..offset + size { page.character_at(line, at).dots != 0 }
}

// A word is only split if neither the rest of its row nor the row below has room for it.
pub proof fn word_that_fits_is_whole(
  page: Page,
  failed: [List<Bool>],
  line: Size,
  offset: Size,
  size: Size,
  row: Size,
  column: Size,
) {
  require is_word(page, line, offset, size)
  require reflowed_at(page, failed, row, column) == page.character_at(line, offset)
  require any at: Size {
    (at >= column and all_work(failed, row, at, size)) or all_work(failed, row + 1, at, size)
  }

  claim every i in 0..size {
    reflowed_at(page, failed, row, column + i) == page.character_at(line, offset + i)
  }

  start = rules.start_of(page, failed, row)
  text = page.characters(line)
  placed_when_next(page, failed, line, offset, row, column)
  prove rules.word_end(text, offset) == offset + size
  prove rules.word_size(text, offset) == size
  prove every at: Size {
    if all_work(failed, row, at, size) { rules.fits_at(rules.cells_of(failed, row), at, size) }
  }

  prove every at: Size {
    if all_work(failed, row + 1, at, size) {
      rules.fits_at(rules.cells_of(failed, row + 1), at, size)
    }
  }

  prove rules.fits_ahead(failed, row, column, size)
  prove all_work(failed, row, column, size)
  prove every i in 0..size {
    reflowed_at(page, failed, row, column + i) == page.character_at(line, offset + i)
  } by {
    word_carries_on(text, start.offset, failed, row, column, offset, i)
  }
}

// A line carries on in the very next cell, whenever there's room to reach a blank or its end.
pub proof fn no_room_is_wasted(
  page: Page,
  failed: [List<Bool>],
  line: Size,
  offset: Size,
  room: Size,
  row: Size,
  column: Size,
) {
  require page.character_at(line, offset).source is not none
  require reflowed_at(page, failed, row, column) == page.character_at(line, offset)
  require room > 0, all_work(failed, row, column + 1, room)
  require any end in offset + 1..=offset + 1 + room { page.character_at(line, end).dots == 0 }

  claim reflowed_at(page, failed, row, column + 1) == page.character_at(line, offset + 1)

  placed_when_next(page, failed, line, offset, row, column)
  prove rules.word_end(page.characters(line), offset + 1) <= offset + 1 + room
}

// ## Lemmas

proof fn placed_when_next(
  page: Page,
  failed: [List<Bool>],
  line: Size,
  offset: Size,
  row: Size,
  column: Size,
) {
  spec start = rules.start_of(page, failed, row)

  require page.character_at(line, offset).source is not none
  require reflowed_at(page, failed, row, column) == page.character_at(line, offset)

  claim start.line == line
  claim rules.next_at(page.characters(line), start.offset, failed, row, column) == offset
  claim rules.takes(page.characters(line), offset, failed, row, column)
}

proof fn word_carries_on(
  text: [Glyph],
  start: Int,
  failed: [List<Bool>],
  row: Size,
  column: Size,
  offset: Size,
  count: Int,
) {
  require rules.next_at(text, start, failed, row, column) == offset
  require rules.takes(text, offset, failed, row, column)
  require count >= 0, all_work(failed, row, column, count + 1)
  require offset + count < text.size, every at in offset..offset + count { text[at].dots != 0 }
  decreases count

  claim rules.next_at(text, start, failed, row, column + count) == offset + count
  claim rules.takes(text, offset + count, failed, row, column + count)

  if count > 0 {
    word_carries_on(text, start, failed, row, column, offset, count - 1)
  }
}
