// Turns overlapping key presses into chords. A chord starts when a key goes down, takes in each key
// that's pressed while any is down, and ends when the last comes up.
import ./display { CursorRequest }
import ./geometry { Spot, max_columns }
import ./pan { Direction }
import ./refusal { Refusal }

// The most cursor keys in one chord. That's enough to slide a finger along the widest row.
const max_cursor_keys = max_columns

// Keys 0 to 7 are dots 1 to 8, key 8 is space, and the rest are function keys.
pub type KeyNumber = u8 where it < 16

// There's a cursor key below each cell.
pub type KeyId = numbered(KeyNumber) | cursor(Spot)

// Bit n of `keys` is key n. The cursor keys are in the order that they first went down.
pub data Chord { keys: u16 = 0, cursors: List<CursorRequest> = [] }

const back_key = 9
const forward_key = 10

// Which way this chord pans, on a display that has panning keys.
pub fn Chord.pan_direction(self) -> Direction? {
  if not @cursors.is_empty() { return none }
  if @keys == u16(1) << back_key { return :back }
  if @keys == u16(1) << forward_key { return :forward }
  none
}

pub type Keyboard {
  pub readonly down: Set<KeyId> = Set(),
  pub readonly chord: Chord = Chord {},  // what's been pressed so far
}
  // Nothing is left over from one chord for the next.
  claim if @down.is_empty() { @chord == Chord {} }

pub fn Keyboard.new() -> Keyboard { Keyboard {} }

// This key went down or came up, and no other did.
pub spec fn only_key_changed(before: Keyboard, after: Keyboard, key: KeyId) -> Bool {
  every other: KeyId {
    (after.down.has(other) != before.down.has(other)) == (other == key)
  }
}

pub spec fn Chord.has_cursor(self, spot: Spot) -> Bool {
  @cursors.any(request => request.spot == spot)
}

pub fn Keyboard.press(edit self, number: KeyNumber) fails Refusal {
  claim succeeds == not (old @down).has(:numbered(number))
  claim if succeeds {
    @down.has(:numbered(number)) and only_key_changed(old self, self, :numbered(number))
  }

  claim if succeeds {
    @chord == Chord { ..old @chord, keys: old @chord.keys | (u16(1) << number) }
  }

  if not @down.add(:numbered(number)) { fail Refusal.key_already_down }
  @chord.keys |= u16(1) << number
}

pub fn Keyboard.press_cursor(edit self, request: CursorRequest) fails Refusal {
  spec was_in_chord = (old @chord).has_cursor(request.spot)
  spec key = KeyId.cursor(request.spot)

  claim succeeds == (not (old @down).has(key) and (was_in_chord or (old @chord.cursors).size < 128))
  claim if succeeds { @down.has(key) and only_key_changed(old self, self, key) }
  claim @chord.keys == old @chord.keys
  claim @chord.cursors
    == if succeeds and not was_in_chord {
      old @chord.cursors + [request]
    } else {
      old @chord.cursors
    }

  if @down.has(:cursor(request.spot)) { fail Refusal.key_already_down }
  if not @chord.cursors.any(other => other.spot == request.spot) {
    if @chord.cursors.size >= max_cursor_keys { fail Refusal.too_many_keys }
    @chord.cursors.push(request)
  }

  @down.add(:cursor(request.spot))
}

// Returns the chord, if this ends it.
pub fn Keyboard.release(edit self, key: KeyId) -> Chord? fails Refusal {
  claim succeeds == (old @down).has(key)
  claim every other: KeyId {
    @down.has(other) == ((old @down).has(other) and other != key)
  }

  // The chord is either handed over or kept, never both and never neither.
  claim if succeeds and @down.is_empty() { result == old @chord }
  claim if succeeds and not @down.is_empty() { result is none and @chord == old @chord }

  if not @down.has(key) { fail Refusal.key_not_down }
  @down.swap_remove(key)
  if @down.is_empty() { replace(edit @chord, Chord {}) } else { none }
}

// Returns the chord, if one was under way.
pub fn Keyboard.release_all(edit self) -> Chord? {
  claim @down.is_empty()
  claim if (old @down).is_empty() { result is none } else { result == old @chord }

  if @down.is_empty() { return none }
  @down = Set()
  replace(edit @chord, Chord {})
}

test "keys that roll into each other make one chord, though they're never all down" {
  var keyboard = Keyboard()
  keyboard.press(0)
  keyboard.press(1)
  expect keyboard.release(:numbered(0)) is none
  keyboard.press(15)
  expect keyboard.release(:numbered(1)) is none
  expect keyboard.release(:numbered(15)) == Chord { keys: 0x8003 }
  expect keyboard.release(:numbered(15)) fails :key_not_down
  expect keyboard.release_all() is none
}

test "a cursor key that doesn't fit in the chord is refused, and isn't left down" {
  var keyboard = Keyboard()
  requests = List.filled_by(max_cursor_keys + 1, column => CursorRequest {
    spot: Spot { row: 0, column: u8(column) },
    condition: :settled,
    source: none,
  })

  for request in requests[..max_cursor_keys] { keyboard.press_cursor(request) }

  expect keyboard.press_cursor(requests[max_cursor_keys]) fails :too_many_keys
  expect keyboard.down.size == max_cursor_keys
  expect keyboard.release_all() == Chord { cursors: requests[..max_cursor_keys] }
}
