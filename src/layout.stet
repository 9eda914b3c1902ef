// Decides which character of the source each cell is given.
import ./geometry { ColumnCount }
import ./page { Glyph, Page }

// A glyph for each cell, by row and then by column.
pub type Layout = List<List<Glyph>>

// Each cell has the character at its own row and column.
pub spec fn is_fixed(layout: [List<Glyph>], page: Page) -> Bool {
  every row, glyphs in layout {
    every column, glyph in glyphs { glyph == page.character_at(row, column) }
  }
}

// Puts each character at its own row and column, and cuts off a row that's too long.
pub fn fixed(page: Page, columns: ColumnCount) -> Layout {
  claim result.size == page.lines.size
  claim every glyphs in result { glyphs.size == columns }
  claim every glyphs in result {
    every glyph in glyphs { page.agrees_with(glyph) }
  }

  claim is_fixed(result, page)

  var layout: Layout = []
  for row, line in page.lines {
    var glyphs = List.filled(columns, Glyph {})
    for offset in 0..min(line.patterns.size, columns) { glyphs[offset] = page.glyph(row, offset) }

    layout.push(glyphs)
  }

  layout
}
