// The place in the source that the display shows from, and the text as it's seen from there.
import ./page { Glyph, Page }

// A place in the source, whatever its row's revision. Locations compare in reading order, and an
// offset may be past the end of its row.
pub data Location { row: Size, offset: Size }

Location is Ordered

// The location that the display shows from.
pub type View = Location

pub const home: View = View { row: 0, offset: 0 }

// The source as though it began at the view. Its lines and offsets count from there, and it ends in
// empty lines, but its glyphs have their positions in the whole source.
pub data Excerpt { page: read Page, view: View }

// The offset in the source at which this line begins.
pub fn Excerpt.margin(self, line: Size) -> Size {
  if line == 0 { @view.offset } else { 0 }
}

pub spec fn Excerpt.character_at(self, line: Int, offset: Int) -> Glyph {
  if line < 0 or offset < 0 { return Glyph {} }
  @page.character_at(@view.row + line, if line == 0 { @view.offset + offset } else { offset })
}

pub spec fn Excerpt.line_size(self, line: Int) -> Int {
  if line < 0 or @view.row + line >= @page.lines.size { return 0 }
  size = @page.lines[@view.row + line].patterns.size
  if line == 0 { max(size - @view.offset, 0) } else { size }
}

pub spec fn Excerpt.characters(self, line: Int) -> [Glyph] {
  range_list(0, @line_size(line)).map(offset => @character_at(line, offset))
}

pub spec fn Excerpt.dots(self, line: Int) -> [u8] { @characters(line).map(glyph => glyph.dots) }

pub fn Excerpt.patterns(self, line: Size) -> [u8] {
  claim result == @dots(line)

  whole = @page.lines.get(@view.row + line) else return []
  whole.patterns[min(@margin(line), whole.patterns.size)..]
}

pub fn Excerpt.is_blank(self, line: Size) -> Bool { @patterns(line).all(dots => dots == 0) }

pub fn Excerpt.glyph(self, line: Size, offset: Size) -> Glyph {
  claim result == @character_at(line, offset), @page.agrees_with(result)

  @page.glyph(@view.row + line, @margin(line) + offset)
}
