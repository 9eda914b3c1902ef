// Lays the source out from the view, around failed cells. Here a `line` is a row of the source,
// counted from the view, and a `row` is a row of the display. Each line is a paragraph, which
// starts on its own row unless the text above has pushed it down.
import ./geometry { ColumnCount }
import ./layout { Layout }
import ./page { Glyph }
import ./view { Excerpt }
import ./reflow_rules as rules

pub spec fn without_blanks(glyphs: [Glyph]) -> [Glyph] { glyphs.filter(glyph => glyph.dots != 0) }

// The characters of a layout, in reading order.
pub spec fn placed_text(layout: [List<Glyph>]) -> [Glyph] {
  layout.flat_map(glyphs => without_blanks(glyphs))
}

// The characters of this many lines, from the view on.
pub spec fn source_text(excerpt: Excerpt, lines: Int) -> [Glyph] {
  if lines <= 0 { return [] }
  source_text(excerpt, lines - 1) + without_blanks(excerpt.characters(lines - 1))
}

// `failed` says whether each cell has failed, by row and then by column.
pub fn lay_out(excerpt: Excerpt, failed: [List<Bool>], columns: ColumnCount) -> Layout {
  require failed.size == excerpt.page.lines.size, every cells in failed { cells.size == columns }

  claim result.size == excerpt.page.lines.size
  claim every glyphs in result { glyphs.size == columns }
  claim every glyphs in result {
    every glyph in glyphs { excerpt.page.agrees_with(glyph) }
  }

  // A failed cell is given nothing.
  claim every row, glyphs in result {
    every column, glyph in glyphs {
      if failed[row][column] { glyph.source is none }
    }
  }

  // The characters are the source's, in order, and only the end of the text can be missing.
  claim placed_text(result).is_prefix_of(source_text(excerpt, excerpt.page.lines.size))

  claim rules.is_reflowed(result, excerpt, failed)

  var layout: Layout = []
  for line in 0..excerpt.page.lines.size {
    invariant placed_text(layout) == source_text(excerpt, line)
    invariant rules.start_of(excerpt, failed, layout.size)
      == rules.resumed(excerpt, line, 0, layout.size)

    // A line that's empty or all blanks gives way to any text that has run onto its row.
    prove excerpt.is_blank(line) == not rules.has_text_left(excerpt, line, 0)
    if layout.size > line and excerpt.is_blank(line) { continue }

    text = excerpt.patterns(line)
    var next: Size = 0
    while next < text.size or layout.size <= line {
      invariant placed_text(layout)
        == source_text(excerpt, line) + without_blanks(excerpt.characters(line)[..next])
      invariant next == text.size or layout.size <= line or rules.has_text_left(excerpt, line, next)
      invariant rules.is_reflowed(layout, excerpt, failed)
      invariant rules.start_of(excerpt, failed, layout.size)
        == rules.resumed(excerpt, line, next, layout.size)

      if layout.size == failed.size {
        proof source_text_grows(excerpt, line + 1, excerpt.page.lines.size)
        return layout
      }

      layout.push(fill_row(excerpt, line, edit next, failed, layout.size))
    }
  }

  layout
}

// Fills one row with the line from `next` on, and moves `next` to where the row below starts.
fn fill_row(
  excerpt: Excerpt,
  line: Size,
  edit next: Size,
  failed: [List<Bool>],
  row: Size,
) -> List<Glyph> {
  spec characters = excerpt.characters(line)

  require next <= excerpt.patterns(line).size, row < failed.size

  claim result.size == failed[row].size and old next <= next <= characters.size
  claim every column, glyph in result {
    glyph == Glyph {} or (not failed[row][column] and excerpt.page.agrees_with(glyph))
  }

  claim without_blanks(characters[..next])
    == without_blanks(characters[..old next]) + without_blanks(result)

  claim every column, glyph in result {
    glyph == rules.glyph_at(excerpt, line, old next, failed, row, column)
  }

  claim next == rules.after_blanks(
    excerpt.dots(line),
    rules.next_at(excerpt.dots(line), old next, failed, row, result.size),
  )

  text = excerpt.patterns(line)
  cells = failed[row]
  room_after = longest_run(failed[row_after(row, failed.size)], 0)
  var glyphs = List<Glyph>()
  for column in 0..cells.size {
    invariant glyphs.size == column and old next <= next <= text.size
    invariant without_blanks(characters[..next])
      == without_blanks(characters[..old next]) + without_blanks(glyphs)
    invariant next == rules.next_at(text, old next, failed, row, column)

    if takes_next(text, next, cells, column, room_after) {
      glyphs.push(excerpt.glyph(line, next))
      next += 1
    } else {
      glyphs.push(Glyph {})
    }
  }

  // The end of the row already separates two words.
  next = skip_blanks(text, next)

  glyphs
}

// Whether the cell at `column` is given the pattern at `next`. `room_after` is the longest run of
// working cells on the next row.
pub fn takes_next(text: [u8], next: Size, failed: [Bool], column: Size, room_after: Int) -> Bool {
  not failed[column]
    and next < text.size
    and not waits_for_room(word_size_at(text, next), failed, column, room_after)
}

pub fn skip_blanks(text: [u8], at: Size) -> Size {
  require at <= text.size

  claim result == rules.after_blanks(text, at)

  var end = at
  while end < text.size and text[end] == 0 { end += 1 }

  end
}

// The row after the bottom one is the top row of the next screenful.
pub fn row_after(row: Size, rows: Size) -> Size {
  if row + 1 < rows { row + 1 } else { 0 }
}

// The size of the word that starts at `at`, or 0 if none does.
fn word_size_at(text: [u8], at: Size) -> Size {
  require at < text.size

  claim result == rules.word_size(text, at)

  if at > 0 and text[at - 1] != 0 { return 0 }
  text[at..].find_or_end(0)
}

// Whether a word should pass over the cell at `column`, to stay whole further on. It looks no
// further than the next row, so that one long word can't leave most of the display empty.
fn waits_for_room(word_size: Size, failed: [Bool], column: Size, room_after: Int) -> Bool {
  require column < failed.size

  claim result
    == (not rules.fits_at(failed, column, word_size)
      and (rules.fits_from(failed, column, word_size) or word_size <= room_after))

  room_here = failed[column..].find(true) else (failed.size - column)
  room_here < word_size and word_size <= max(longest_run(failed, column), room_after)
}

// The most working cells that are side by side, from `first` on.
pub fn longest_run(failed: [Bool], first: Size) -> Int {
  require first <= failed.size

  claim result >= 0 and (result > 0) == failed[first..].has(false)
  claim every size: Size {
    if size > 0 { rules.fits_from(failed, first, size) == (size <= result) }
  }

  var longest = 0, run = 0
  spec var longest_start: Int = first
  for column in first..failed.size {
    invariant rules.fits_at(failed, column - run, run)
    invariant column - run == first or failed[column - run - 1]
    invariant first <= longest_start and rules.fits_at(failed, longest_start, longest)

    // Any longer stretch so far has a failed cell in it.
    invariant every at in first..column - longest {
      any inside in at..at + longest + 1 { failed[inside] }
    }

    run = if failed[column] { 0 } else { run + 1 }
    spec longest_start = if run > longest { column + 1 - run } else { longest_start }
    longest = max(longest, run)
  }

  longest
}

proof fn source_text_grows(excerpt: Excerpt, fewer: Int, more: Int) {
  require 0 <= fewer <= more
  decreases more

  claim source_text(excerpt, fewer).is_prefix_of(source_text(excerpt, more))

  if fewer < more { source_text_grows(excerpt, fewer, more - 1) }
}
