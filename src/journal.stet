// The latest chords, numbered from 0 in the order they ended. Each listener keeps its own place
// here, so a slow one delays nobody, and one that reconnects can carry on where it stopped.
import shared_state { Table, Visitor }
import ./keyboard { Chord }

const capacity = 10_000

// What a listener is told. `lost` stands for chords that were dropped before it got to them.
pub type Notice = chord(number: Size, chord: Chord) | lost(count: Size)

pub type Journal {
  pub readonly chords: Table<Size, Chord> = Table(),
  pub readonly next_number: Size = 0,  // the number that the next chord will get
  pub readonly recorded: ProofOnly<List<Chord>> = proof_only([]),  // every chord there has been
}
  claim @recorded.size == @next_number

  // The latest chords are kept just as they were recorded, and no others are.
  claim every number: Size {
    @chords.get(number)
      == if number >= @next_number - capacity { @recorded.get(number) } else { none }
  }

  claim every method { (old @recorded).is_prefix_of(@recorded) }

pub fn Journal.new() -> Journal { Journal {} }

pub fn Journal.visit_tables(edit self, edit visitor: Visitor) { @chords.visit(edit visitor) }

pub fn Journal.oldest_number(self) -> Size { max(@next_number - capacity, 0) }

pub fn Journal.record(edit self, take chord: Chord) {
  claim @next_number == old @next_number + 1
  claim @chords.get(old @next_number) == old chord
  claim @recorded == old @recorded + [old chord]

  if @next_number >= capacity { @chords.remove(@oldest_number()) }
  @recorded = proof_only(@recorded + [chord])
  @chords.put(@next_number, chord)
  @next_number += 1
}

// Returns what's next for a listener that's waiting for chord number `place`, and moves its place
// on.
pub fn Journal.next_notice(self, edit place: Size) -> Notice? {
  claim (result is none) == (old place >= @next_number)

  // Every number is accounted for once: none is repeated, and none is passed over in silence.
  claim match result {
    none => place == old place
    some(:chord(number, _)) => number == old place and place == number + 1
    some(:lost(count)) => count > 0 and place == old place + count and place == @oldest_number()
  }

  // A listener gets the chord that was recorded under its number, unless it's over 10,000 behind.
  claim if 0 < @next_number - old place <= 10_000 {
    result == :chord(old place, @recorded[old place])
  }

  claim if result is some(:chord(number, chord)) { chord == @recorded[number] }
  claim if result is some(:lost(_)) { @next_number - place == 10_000 }

  number = place
  if number >= @next_number { return none }
  if number < @oldest_number() {
    place = @oldest_number()
    return :lost(@oldest_number() - number)
  }

  place += 1
  :chord(number, @chords.at(number))
}

test "a listener that's too far behind is told how many chords it lost" {
  var journal = Journal(), place: Size = 1
  for number in 0..capacity + 3 { journal.record(Chord { keys: u16(number) }) }

  expect journal.next_notice(edit place) == :lost(2)
  for number in 3..capacity + 3 {
    expect journal.next_notice(edit place) == :chord(number, Chord { keys: u16(number) })
  }

  expect journal.next_notice(edit place) is none
}
