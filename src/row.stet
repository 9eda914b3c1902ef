// One row of the display's cells.
import ./cell { Cell, only_advanced, only_aimed }
import ./geometry { ColumnCount }
import ./page { Glyph }

pub data Row { cells: List<Cell> }

pub fn Row.new(columns: ColumnCount) -> Row { Row { cells: List.filled(columns, Cell()) } }

pub fn Row.movable_count(self) -> Int {
  claim 0 <= result <= 8 * @cells.size
  claim (result == 0) == every cell in @cells { cell.movable_pins() == 0 }

  @cells.sum(cell => cell.movable_count())
}

pub fn Row.is_touched(self) -> Bool { @cells.any(cell => cell.finger is not none) }

pub fn Row.aim(edit self, glyphs: [Glyph]) {
  require glyphs.size == @cells.size

  claim @cells.size == (old @cells).size
  claim every at, cell in @cells {
    cell.target == glyphs[at] and only_aimed((old @cells)[at], cell)
  }

  for at, glyph in glyphs { @cells[at].aim(glyph) }
}

pub spec fn row_only_advanced(before: Row, after: Row) -> Bool {
  after.cells.size == before.cells.size
    and every at, cell in after.cells { only_advanced(before.cells[at], cell) }
}

// How many pins are up in one and down in the other.
pub spec fn pins_moved_in_row(before: Row, after: Row) -> Int {
  range_list(0, min(before.cells.size, after.cells.size))
    .sum(at => (before.cells[at].pins ^ after.cells[at].pins).count_ones())
}

// Moves as many pins as there's power for, from left to right, and returns how many moved.
pub fn Row.drive(edit self, power: Size) -> Size {
  claim result == min(power, old @movable_count())
  claim @movable_count() == old @movable_count() - result
  claim row_only_advanced(old self, self)
  claim if result == 0 { self == old self }

  var moved: Size = 0
  for at in 0..@cells.size { moved += @cells[at].drive(power - moved) }

  moved
}

pub proof fn moved_pins_were_movable(before: Row, after: Row) {
  require row_only_advanced(before, after)

  claim pins_moved_in_row(before, after) == before.movable_count() - after.movable_count()

  prove every at in 0..after.cells.size {
    (before.cells[at].pins ^ after.cells[at].pins).count_ones()
      == before.cells[at].movable_count() - after.cells[at].movable_count()
  } by {
    cell_moves_add_up(before.cells[at], after.cells[at])
  }
}

proof fn cell_moves_add_up(before: Cell, after: Cell) {
  require only_advanced(before, after)

  claim (before.pins ^ after.pins).count_ones() == before.movable_count() - after.movable_count()
}

test "power that one cell doesn't need goes to the next" {
  var row = Row(3)
  row.aim([Glyph { dots: 0b011 }, Glyph { dots: 0b111 }, Glyph { dots: 0b001 }])
  expect row.drive(4) == 4 and row.cells.map(cell => cell.pins) == [0b011, 0b011, 0]
  expect row.drive(4) == 2 and row.cells.map(cell => cell.pins) == [0b011, 0b111, 0b001]
}
