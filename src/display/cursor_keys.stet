// What a cursor key reports of the cell above it.
part of display

// What was above a cursor key when it went down.
pub data CursorRequest { spot: Spot, condition: Condition, source: Position? }

pub fn Display.cursor_request(self, spot: Spot) -> CursorRequest fails Refusal {
  claim succeeds == (spot.row < @rows.size and spot.column < @columns)
  claim if succeeds {
    result.spot == spot and describes(result, @rows[spot.row].cells[spot.column])
  }

  // The reader isn't sent to some other character: what's at that position is what they can feel.
  claim if succeeds and result.condition is :settled {
    @page.agrees_with(Glyph {
      dots: @rows[spot.row].cells[spot.column].pins,
      source: result.source,
    })
  }

  // With reflowing off, that's the key's own row and column counted from the view, if the text
  // reaches that far.
  claim if succeeds and not @is_reflowing and result.condition is not :changing {
    result.source == @page.character_at(@view.row + spot.row, @view.offset + spot.column).source
  }

  // With it on, that's the position of the character that's reflowed to this cell.
  claim if succeeds and @is_reflowing and result.condition is not :changing {
    result.source
      == reflowed_at(
        Excerpt { page: @page, view: @view },
        failures_of(@rows),
        spot.row,
        spot.column,
      ).source
  }

  @check_spot(spot)
  above = @rows[spot.row].cells[spot.column]
  CursorRequest { spot, condition: above.condition(), source: above.source() }
}
