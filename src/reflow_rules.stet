// What a reflowed layout has to be, for the claims. This shares no code with reflow.stet.
//
// `failed` says whether each cell has failed, by row and then by column.
import ./page { Glyph }
import ./view { Excerpt }

// ## Words, and where they fit

// Where the characters from `at` on reach a blank, or the end of the text.
pub spec fn word_end(text: [u8], at: Int) -> Int {
  decreases text.size - at

  claim if 0 <= at <= text.size {
    at <= result <= text.size
      and (result == text.size or text[result] == 0)
      and every inside in at..result { text[inside] != 0 }
  }

  if text.get(at) is some(dots) and dots != 0 { word_end(text, at + 1) } else { at }
}

// The size of the word that starts at `at`, or 0 if none does.
pub spec fn word_size(text: [u8], at: Int) -> Int {
  if text.get(at - 1) is some(before) and before != 0 { 0 } else { word_end(text, at) - at }
}

pub spec fn after_blanks(text: [u8], at: Int) -> Int {
  decreases text.size - at

  claim result >= at
  claim if 0 <= at <= text.size {
    result <= text.size
      and (result == text.size or text[result] != 0)
      and every inside in at..result { text[inside] == 0 }
  }

  if text.get(at) is some(dots) and dots == 0 { after_blanks(text, at + 1) } else { at }
}

// A row that's off the display has no cells.
pub spec fn cells_of(failed: [List<Bool>], row: Int) -> [Bool] { failed.get(row) else [] }

pub spec fn fits_at(cells: [Bool], column: Int, size: Int) -> Bool {
  0 <= column
    and column + size <= cells.size
    and every at in column..column + size { not cells[at] }
}

pub spec fn fits_from(cells: [Bool], column: Int, size: Int) -> Bool {
  any at in column..cells.size { fits_at(cells, at, size) }
}

// A word of this size fits whole at this cell, or further along its row, or on the next. The row
// after the bottom row is the top row.
pub spec fn fits_ahead(failed: [List<Bool>], row: Int, column: Int, size: Int) -> Bool {
  next_row = if row == failed.size - 1 { 0 } else { row + 1 }
  fits_from(cells_of(failed, row), column, size) or fits_from(cells_of(failed, next_row), 0, size)
}

// ## One row

// A working cell takes the next character, unless that starts a word which only fits further on.
pub spec fn takes(text: [u8], next: Int, failed: [List<Bool>], row: Int, column: Int) -> Bool {
  cells = cells_of(failed, row)
  size = word_size(text, next)
  0 <= next < text.size
    and cells.get(column) == false
    and (fits_at(cells, column, size) or not fits_ahead(failed, row, column, size))
}

// Which character is next at this column, in a row that begins with the one at `start`.
pub spec fn next_at(text: [u8], start: Int, failed: [List<Bool>], row: Int, column: Int) -> Int {
  decreases column

  claim result >= start

  if column <= 0 { return start }
  next = next_at(text, start, failed, row, column - 1)
  if takes(text, next, failed, row, column - 1) { next + 1 } else { next }
}

pub spec fn glyph_at(
  excerpt: Excerpt,
  line: Int,
  start: Int,
  failed: [List<Bool>],
  row: Int,
  column: Int,
) -> Glyph {
  text = excerpt.dots(line)
  next = next_at(text, start, failed, row, column)
  if takes(text, next, failed, row, column) { excerpt.character_at(line, next) } else { Glyph {} }
}

// ## The whole display

// How far through the excerpt a layout has got.
pub spec data Progress { line: Int, offset: Int }

pub spec fn has_text_left(excerpt: Excerpt, line: Int, offset: Int) -> Bool {
  after_blanks(excerpt.dots(line), offset) < excerpt.dots(line).size
}

// Goes on to the next line once this one has only blanks left, but not to a line that's below
// `row`.
pub spec fn resumed(excerpt: Excerpt, line: Int, offset: Int, row: Int) -> Progress {
  decreases row - line

  claim line <= result.line <= max(line, row)
  claim result.offset == if result.line == line { offset } else { 0 }
  claim has_text_left(excerpt, result.line, result.offset) or result.line >= row

  if has_text_left(excerpt, line, offset) or line >= row { return Progress { line, offset } }
  resumed(excerpt, line + 1, 0, row)
}

// A row of the display begins where the one above it stopped, less any blanks.
pub spec fn start_of(excerpt: Excerpt, failed: [List<Bool>], row: Int) -> Progress {
  decreases row

  claim result.line >= 0 and result.offset >= 0

  if row <= 0 { return Progress { line: 0, offset: 0 } }
  above = start_of(excerpt, failed, row - 1)
  text = excerpt.dots(above.line)
  end = next_at(text, above.offset, failed, row - 1, cells_of(failed, row - 1).size)
  resumed(excerpt, above.line, after_blanks(text, end), row)
}

// How far a row of the display gets through the line that it starts in.
pub spec fn end_of(excerpt: Excerpt, failed: [List<Bool>], row: Int) -> Int {
  start = start_of(excerpt, failed, row)
  next_at(excerpt.dots(start.line), start.offset, failed, row, cells_of(failed, row).size)
}

pub spec fn reflowed_at(excerpt: Excerpt, failed: [List<Bool>], row: Int, column: Int) -> Glyph {
  opaque

  start = start_of(excerpt, failed, row)
  glyph_at(excerpt, start.line, start.offset, failed, row, column)
}

// Each cell has just the character that these rules give it.
pub spec fn is_reflowed(layout: [List<Glyph>], excerpt: Excerpt, failed: [List<Bool>]) -> Bool {
  every row, glyphs in layout {
    every column, glyph in glyphs { glyph == reflowed_at(excerpt, failed, row, column) }
  }
}
