// The inductions, over rows and columns, behind the promises about reflowing.
part of reflow_promises

proof fn placed_when_next(
  excerpt: Excerpt,
  failed: [List<Bool>],
  line: Size,
  offset: Size,
  row: Size,
  column: Size,
) {
  spec start = rules.start_of(excerpt, failed, row)

  require excerpt.character_at(line, offset).source is not none
  require reflowed_at(excerpt, failed, row, column) == excerpt.character_at(line, offset)

  claim start.line == line
  claim rules.next_at(excerpt.dots(line), start.offset, failed, row, column) == offset
  claim rules.takes(excerpt.dots(line), offset, failed, row, column)
}

proof fn word_carries_on(
  text: [u8],
  start: Int,
  failed: [List<Bool>],
  row: Size,
  column: Size,
  offset: Size,
  count: Int,
) {
  require rules.next_at(text, start, failed, row, column) == offset
  require rules.takes(text, offset, failed, row, column)
  require count >= 0, all_work(failed, row, column, count + 1)
  require offset + count < text.size, every at in offset..offset + count { text[at] != 0 }
  decreases count

  claim rules.next_at(text, start, failed, row, column + count) == offset + count
  claim rules.takes(text, offset + count, failed, row, column + count)

  if count > 0 {
    word_carries_on(text, start, failed, row, column, offset, count - 1)
  }
}

pub proof fn never_passed(
  excerpt: Excerpt,
  failed: [List<Bool>],
  line: Size,
  offset: Size,
  row: Size,
) {
  spec start = rules.start_of(excerpt, failed, row)

  require is_hidden(excerpt, failed, line, offset), row <= failed.size
  decreases row

  claim start.line < line or (start.line == line and start.offset <= offset)

  if row > 0 {
    never_passed(excerpt, failed, line, offset, row - 1)
    above = rules.start_of(excerpt, failed, row - 1)
    text = excerpt.dots(above.line)
    end = rules.next_at(text, above.offset, failed, row - 1, failed[row - 1].size)
    if above.line == line {
      never_passed_in_row(excerpt, failed, line, offset, row - 1, failed[row - 1].size)
    }

    only_used_lines_are_left(excerpt, above.line, rules.after_blanks(text, end), row, line, offset)
  }
}

proof fn never_passed_in_row(
  excerpt: Excerpt,
  failed: [List<Bool>],
  line: Size,
  offset: Size,
  row: Size,
  column: Int,
) {
  spec start = rules.start_of(excerpt, failed, row)

  require is_hidden(excerpt, failed, line, offset),
    row < failed.size,
    0 <= column <= failed[row].size
  require start.line == line, start.offset <= offset
  decreases column

  claim rules.next_at(excerpt.dots(line), start.offset, failed, row, column) <= offset

  if column > 0 {
    never_passed_in_row(excerpt, failed, line, offset, row, column - 1)
  }
}

proof fn only_used_lines_are_left(
  excerpt: Excerpt,
  from_line: Int,
  from_offset: Int,
  row: Size,
  line: Size,
  offset: Size,
) {
  spec start = rules.resumed(excerpt, from_line, from_offset, row)

  require excerpt.character_at(line, offset).dots != 0
  require from_line < line or (from_line == line and 0 <= from_offset <= offset)
  decreases line - from_line

  claim start.line < line or (start.line == line and start.offset <= offset)

  if from_line < line {
    only_used_lines_are_left(excerpt, from_line + 1, 0, row, line, offset)
  }
}

pub proof fn start_has_text(excerpt: Excerpt, failed: [List<Bool>], row: Size) {
  spec start = rules.start_of(excerpt, failed, row)

  decreases row

  claim 0 <= start.offset <= excerpt.dots(start.line).size and start.line <= row
  claim rules.has_text_left(excerpt, start.line, start.offset) or start.line >= row

  if row > 0 { start_has_text(excerpt, failed, row - 1) }
}

proof fn waits_until_taken(text: [u8], start: Int, failed: [List<Bool>], row: Size, column: Int) {
  require column >= 0,
    every earlier in 0..column { not rules.takes(text, start, failed, row, earlier) }
  decreases column

  claim rules.next_at(text, start, failed, row, column) == start

  if column > 0 { waits_until_taken(text, start, failed, row, column - 1) }
}

proof fn fills_from_the_left(text: [u8], failed: [List<Bool>], row: Size, column: Int) {
  require column >= 0, all_work(failed, row, 0, text.size)
  decreases column

  claim rules.next_at(text, 0, failed, row, column) == min(column, text.size)
  claim if column < text.size { rules.takes(text, column, failed, row, column) }

  if column > 0 { fills_from_the_left(text, failed, row, column - 1) }
}

proof fn starts_own_line(excerpt: Excerpt, failed: [List<Bool>], row: Size) {
  require every line in 0..row { all_work(failed, line, 0, excerpt.dots(line).size) }
  decreases row

  claim rules.start_of(excerpt, failed, row) == rules.Progress { line: row, offset: 0 }

  if row > 0 {
    starts_own_line(excerpt, failed, row - 1)
    fills_from_the_left(excerpt.dots(row - 1), failed, row - 1, failed[row - 1].size)
  }
}

// ## Blanks at the ends of lines

pub proof fn padding_keeps_words(excerpt: Excerpt, padded: Excerpt, line: Int, at: Int) {
  spec text = excerpt.dots(line)
  spec longer = padded.dots(line)

  require is_padded(excerpt, padded), at >= 0

  claim text.size <= longer.size
  claim if at < text.size { rules.word_size(longer, at) == rules.word_size(text, at) }
  claim rules.has_text_left(padded, line, at)
    == rules.has_text_left(excerpt, line, min(at, text.size))
  claim min(rules.after_blanks(longer, at), text.size)
    == rules.after_blanks(text, min(at, text.size))

  prove every offset, dots in longer {
    dots == if offset < text.size { text[offset] } else { 0 }
  }
}

pub proof fn padding_keeps_next(
  excerpt: Excerpt,
  padded: Excerpt,
  line: Int,
  start: Int,
  failed: [List<Bool>],
  row: Int,
  column: Int,
) {
  spec text = excerpt.dots(line)
  spec longer = padded.dots(line)
  spec next = rules.next_at(longer, start, failed, row, column)

  require is_padded(excerpt, padded), 0 <= start <= text.size, column >= 0
  decreases column

  claim rules.next_at(text, start, failed, row, column) == min(next, text.size)
  claim if next < text.size {
    rules.takes(longer, next, failed, row, column) == rules.takes(text, next, failed, row, column)
  }

  if column > 0 {
    padding_keeps_next(excerpt, padded, line, start, failed, row, column - 1)
  }

  padding_keeps_words(excerpt, padded, line, next)
}

proof fn padding_keeps_resumed(excerpt: Excerpt, padded: Excerpt, line: Int, row: Int) {
  require is_padded(excerpt, padded)
  decreases row - line

  claim rules.resumed(padded, line, 0, row) == rules.resumed(excerpt, line, 0, row)

  padding_keeps_words(excerpt, padded, line, 0)
  if line < row { padding_keeps_resumed(excerpt, padded, line + 1, row) }
}

pub proof fn padding_keeps_start(
  excerpt: Excerpt,
  padded: Excerpt,
  failed: [List<Bool>],
  row: Size,
) {
  require is_padded(excerpt, padded)
  decreases row

  claim rules.start_of(padded, failed, row) == rules.start_of(excerpt, failed, row)

  if row > 0 {
    above = rules.start_of(excerpt, failed, row - 1)
    longer = padded.dots(above.line)
    width = rules.cells_of(failed, row - 1).size
    end = rules.next_at(longer, above.offset, failed, row - 1, width)
    padding_keeps_start(excerpt, padded, failed, row - 1)
    start_has_text(excerpt, failed, row - 1)
    padding_keeps_next(excerpt, padded, above.line, above.offset, failed, row - 1, width)
    padding_keeps_words(excerpt, padded, above.line, end)
    padding_keeps_resumed(excerpt, padded, above.line + 1, row)
  }
}
