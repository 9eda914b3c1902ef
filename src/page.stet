// The source text: the newest row of dot patterns that callers have sent for each row number.
import ./geometry { RowCount, max_columns, max_rows }
import ./refusal { Refusal }

// A row of the source. In each pattern, bit 0 is dot 1 and bit 7 is dot 8.
pub data Line { revision: u32 = 0, patterns: Patterns = [] }

// One row of the source can fill the largest display.
pub const max_line_size = max_rows * max_columns
pub const max_offset = max_line_size - 1

pub type Patterns = List<u8> where it.size <= max_line_size

// Where a character is in the source, and in which update of its row.
pub data Position { row: Size, offset: Size, revision: u32 }

// What a cell is given to show. The blanks that fill out a layout have no source.
pub data Glyph { dots: u8 = 0, source: Position? = none }

pub fn Glyph.is_blank(self) -> Bool { @dots == 0 }

pub type Page { pub readonly lines: List<Line> }

pub fn Page.new(rows: RowCount) -> Page { Page { lines: List.filled(rows, Line {}) } }

pub fn Page.write(edit self, row: Size, take line: Line) fails Refusal {
  // An update is taken exactly when it's newer than what its row has, and it replaces just that
  // row.
  claim succeeds == (row < (old @lines).size and line.revision > (old @lines)[row].revision)
  claim @lines == if succeeds { (old @lines).with_item_at(row, line) } else { old @lines }

  // No row ever goes back to an older revision, or has two texts under one revision.
  claim every at, before in old @lines {
    @lines[at] == before or @lines[at].revision > before.revision
  }

  if row >= @lines.size { fail Refusal.out_of_range }
  if line.revision <= @lines[row].revision { fail Refusal.wrong_revision }
  @lines[row] = line
}

// The glyph is either padding, or just what the newest text has at the position that it names.
pub spec fn Page.agrees_with(self, glyph: Glyph) -> Bool {
  source = glyph.source else return glyph.dots == 0
  source.row < @lines.size
    and @lines[source.row].revision == source.revision
    and source.offset < @lines[source.row].patterns.size
    and @lines[source.row].patterns[source.offset] == glyph.dots
}

// The character at this position, or padding if the text has none there.
pub spec fn Page.character_at(self, row: Int, offset: Int) -> Glyph {
  if not (0 <= row < @lines.size and 0 <= offset < @lines[row].patterns.size) { return Glyph {} }
  line = @lines[row]
  Glyph { dots: line.patterns[offset], source: Position { row, offset, revision: line.revision } }
}

pub fn Page.glyph(self, row: Size, offset: Size) -> Glyph {
  claim @agrees_with(result), result == @character_at(row, offset)

  line = @lines[row]
  Glyph { dots: line.patterns[offset], source: Position { row, offset, revision: line.revision } }
}
