// Counts the pins, and moves them toward the text.
part of display

// The pins that are really up, with a byte for each cell in reading order.
pub fn Display.pins(self) -> List<u8> { @rows.flat_map(row => row.cells.map(cell => cell.pins)) }

pub fn Display.movable_count(self) -> Int {
  claim never panics

  @rows.sum(row => row.movable_count())
}

pub fn Display.held_count(self) -> Int {
  @rows.sum(row => row.cells.sum(cell => cell.held_pins().count_ones()))
}

// Moves up to `power` pins toward their targets, and returns how many moved.
pub fn Display.refresh(edit self, power: Size) -> Size {
  // No more pins move than there's power for, and no power is wasted while a pin could move.
  claim result == pins_moved(old @rows, @rows)
  claim result == min(power, old @movable_count())
  claim @movable_count() == old @movable_count() - result

  // A pin only ever moves to where the newest text wants it.
  claim @page == old @page
  claim all_only_advanced(old @rows, @rows)

  // A row is only given power once every row that's nearer a finger has no pin left that can move.
  claim nearest_went_first(old @rows, @rows)

  distances = @finger_distances()
  order = List.filled_by(@rows.size, at => at).sorted_by(at => distances[at])
  spec movable = @rows.sum(row => row.movable_count())
  prove movable == @movable_count()
  var moved: Size = 0
  for turn, at in order {
    invariant moved <= power and @rows.size == (old @rows).size
    invariant @rows.sum(row => row.movable_count()) == movable - moved
    invariant every later in turn..order.size { @rows[order[later]] == (old @rows)[order[later]] }
    invariant moved == power
      or every earlier in 0..turn { @rows[order[earlier]].movable_count() == 0 }
    invariant every later in 0..turn {
      every earlier in 0..later {
        @rows[order[later]] == (old @rows)[order[later]]
          or @rows[order[earlier]].movable_count() == 0
      }
    }

    moved += @rows[at].drive(power - moved)
  }

  // Each row has had its turn, so what the invariants say of the turns holds of the rows.
  prove every at in 0..@rows.size { order.has(at) }
  prove moved == power or every row in @rows { row.movable_count() == 0 }
  prove every near in 0..@rows.size {
    every far in 0..@rows.size {
      if distances[near] < distances[far] and @rows[far] != (old @rows)[far] {
        @rows[near].movable_count() == 0
      }
    }
  }

  proof moves_add_up(old @rows, @rows)

  moved
}
