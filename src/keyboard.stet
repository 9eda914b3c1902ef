// Turns overlapping key presses into chords. A chord starts when a key goes down, takes in each key
// that's pressed while any is down, and ends when the last comes up.
import ./refusal { Refusal }

// Keys 0 to 7 are dots 1 to 8, key 8 is space, and the rest are function keys.
pub type KeyNumber = u8 where it < 16

// Bit n of `keys` is key n.
pub data Chord { keys: u16 = 0 }

pub type Keyboard {
  pub readonly down: Set<KeyNumber> = Set(),
  pub readonly chord: Chord = Chord {},  // what's been pressed so far
}
  // Nothing is left over from one chord for the next.
  claim if @down.is_empty() { @chord == Chord {} }

pub fn Keyboard.new() -> Keyboard { Keyboard {} }

pub fn Keyboard.press(edit self, key: KeyNumber) fails Refusal {
  claim succeeds == not (old @down).has(key)
  claim if succeeds {
    @down.has(key) and @chord.keys == (old @chord.keys | (u16(1) << key))
  }

  if not @down.add(key) { fail Refusal.key_already_down }
  @chord.keys |= u16(1) << key
}

// Returns the chord, if this ends it.
pub fn Keyboard.release(edit self, key: KeyNumber) -> Chord? fails Refusal {
  claim succeeds == (old @down).has(key)
  claim every other: KeyNumber {
    @down.has(other) == ((old @down).has(other) and other != key)
  }

  // The chord is either handed over or kept, never both and never neither.
  claim if succeeds and @down.is_empty() { result == old @chord }
  claim if succeeds and not @down.is_empty() { result is none and @chord == old @chord }

  if not @down.has(key) { fail Refusal.key_not_down }
  @down.swap_remove(key)
  if @down.is_empty() { replace(edit @chord, Chord {}) } else { none }
}

// Returns the chord, if one was under way.
pub fn Keyboard.release_all(edit self) -> Chord? {
  claim @down.is_empty()
  claim if (old @down).is_empty() { result is none } else { result == old @chord }

  if @down.is_empty() { return none }
  @down = Set()
  replace(edit @chord, Chord {})
}

test "keys that roll into each other make one chord, though they're never all down" {
  var keyboard = Keyboard()
  keyboard.press(0)
  keyboard.press(1)
  expect keyboard.release(0) is none
  keyboard.press(15)
  expect keyboard.release(1) is none
  expect keyboard.release(15) == Chord { keys: 0x8003 }
  expect keyboard.release(15) fails :key_not_down
  expect keyboard.release_all() is none
}
