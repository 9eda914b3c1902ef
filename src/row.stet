// One row of the display's cells.
import ./cell { Cell, only_advanced, only_aimed }
import ./geometry { ColumnCount }
import ./page { Glyph }

pub data Row { cells: List<Cell> }

pub fn Row.new(columns: ColumnCount) -> Row { Row { cells: List.filled(columns, Cell()) } }

pub fn Row.movable_count(self) -> Int {
  claim result >= 0

  @cells.sum(cell => cell.movable_count())
}

pub fn Row.is_touched(self) -> Bool { @cells.any(cell => cell.finger is not none) }

pub fn Row.aim(edit self, glyphs: [Glyph]) {
  require glyphs.size == @cells.size

  claim @cells.size == (old @cells).size
  claim every at, cell in @cells {
    cell.target == glyphs[at] and only_aimed((old @cells)[at], cell)
  }

  for at, glyph in glyphs { @cells[at].aim(glyph) }
}

pub spec fn row_only_advanced(before: Row, after: Row) -> Bool {
  after.cells.size == before.cells.size
    and every at, cell in after.cells { only_advanced(before.cells[at], cell) }
}

// Moves as many pins as there's power for, from left to right, and returns how many moved.
pub fn Row.drive(edit self, power: Size) -> Size {
  claim result == min(power, old @movable_count())
  claim @movable_count() == old @movable_count() - result
  claim row_only_advanced(old self, self)
  claim if result == 0 { self == old self }

  var moved: Size = 0
  for at in 0..@cells.size { moved += @cells[at].drive(power - moved) }

  moved
}

test "power that one cell doesn't need goes to the next" {
  var row = Row(3)
  row.aim([Glyph { dots: 0b011 }, Glyph { dots: 0b111 }, Glyph { dots: 0b001 }])
  expect row.drive(4) == 4 and row.cells.map(cell => cell.pins) == [0b011, 0b011, 0]
  expect row.drive(4) == 2 and row.cells.map(cell => cell.pins) == [0b011, 0b111, 0b001]
}
