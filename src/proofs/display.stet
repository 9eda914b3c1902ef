// The sum over rows behind the claim on how many pins a refresh moves.
part of display

proof fn moves_add_up(before: [Row], after: [Row]) {
  require all_only_advanced(before, after)

  claim pins_moved(before, after)
    == before.sum(row => row.movable_count()) - after.sum(row => row.movable_count())

  prove every at in 0..after.size {
    pins_moved_in_row(before[at], after[at])
      == before[at].movable_count() - after[at].movable_count()
  } by {
    moved_pins_were_movable(before[at], after[at])
  }
}
