// A layout says which character of the source each cell is given. This file makes the one for when
// reflowing is off, and reflow.stet the one for when it's on.
import ./geometry { ColumnCount }
import ./page { Glyph, Page }
import ./view { View }

// A glyph for each cell, by row and then by column.
pub type Layout = List<List<Glyph>>

// Each cell has the character at its own row and column, counted from the view.
pub spec fn is_fixed(layout: [List<Glyph>], page: Page, view: View) -> Bool {
  every row, glyphs in layout {
    every column, glyph in glyphs {
      glyph == page.character_at(view.row + row, view.offset + column)
    }
  }
}

// Puts each character at its own row and column, counted from the view, and cuts off the rest.
pub fn fixed(page: Page, view: View, columns: ColumnCount) -> Layout {
  claim result.size == page.lines.size
  claim every glyphs in result { glyphs.size == columns }
  claim every glyphs in result {
    every glyph in glyphs { page.agrees_with(glyph) }
  }

  claim is_fixed(result, page, view)

  var layout: Layout = []
  for row in view.row..view.row + page.lines.size {
    size = page.lines.get(row)?.patterns.size else 0
    var glyphs = List.filled(columns, Glyph {})
    for column in 0..min(size - view.offset, columns) {
      glyphs[column] = page.glyph(row, view.offset + column)
    }

    layout.push(glyphs)
  }

  layout
}
