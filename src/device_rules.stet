// What each request and each tick has to do to the device, for the claims. `before` and `after` are
// the device on either side of a command, and `is_accepted` is false if it was refused.
part of device

// ## Keys

// A chord is recorded when the last key comes up, once, and at no other time.
spec fn records_ended_chord(before: Device, after: Device) -> Bool {
  if not before.keyboard.down.is_empty() and after.keyboard.down.is_empty() {
    after.journal.next_number == before.journal.next_number + 1
      and after.journal.chords.get(before.journal.next_number) == before.keyboard.chord
      and after.journal.recorded == before.journal.recorded + [before.keyboard.chord]
  } else {
    identical(after.journal, before.journal)
  }
}

// A chord holds just the keys that were pressed, and no other request disturbs it.
spec fn tracks_keys(before: Device, after: Device, command: Command, is_accepted: Bool) -> Bool {
  if not is_accepted { return after.keyboard == before.keyboard }
  match command {
    :press(key) => only_key_changed(before.keyboard, after.keyboard, key)
      and is_added(key, before.keyboard.chord, after.keyboard.chord, after.display)
    :release(key) => only_key_changed(before.keyboard, after.keyboard, key)
      and (after.keyboard.down.is_empty() or after.keyboard.chord == before.keyboard.chord)
    :release_all => after.keyboard.down.is_empty()
    else => after.keyboard == before.keyboard
  }
}

// The chord took in this key. A cursor key brings what's above it, the first time that it's
// pressed.
spec fn is_added(key: KeyId, before: Chord, after: Chord, display: Display) -> Bool {
  match key {
    :numbered(number) => after == Chord { ..before, keys: before.keys | (u16(1) << number) }
    :cursor(spot) if before.has_cursor(spot) => after == before
    :cursor(spot) => after.keys == before.keys
      and after.cursors.last() is some(request)
      and after.cursors == before.cursors + [request]
      and request.spot == spot
      and display.has_cell(spot)
      and describes(request, display.rows[spot.row].cells[spot.column])
  }
}

// ## Refusals

// Keys, fingers, failures and reflowing are only refused for the reasons in the protocol, and a
// tick only while there's a timer. The rules for the text and the view cover the other commands.
spec fn refuses_only_for_cause(before: Device, command: Command, is_accepted: Bool) -> Bool {
  keyboard = before.keyboard
  match command {
    :press(:numbered(number)) => is_accepted == not keyboard.down.has(:numbered(number))
    :press(:cursor(spot)) => is_accepted
      == (before.display.has_cell(spot)
        and not keyboard.down.has(:cursor(spot))
        and (keyboard.chord.has_cursor(spot) or keyboard.chord.cursors.size < 128))
    :release(key) => is_accepted == keyboard.down.has(key)
    :set_finger(spot, _) | :set_failed(spot, _) => is_accepted == before.display.has_cell(spot)
    :release_all | :set_reflowing(_) => is_accepted
    :tick(_) => is_accepted == (before.pace is :manual)
    :write(_, _) | :pan(_) | :go_to(_) => true
  }
}

// ## Pins

spec fn moves_pins_only_in_ticks(
  before: Device,
  after: Device,
  command: Command,
  is_accepted: Bool,
) -> Bool {
  if command is :tick(count) and is_accepted {
    is_refresh(before.display, after.display, count * before.power)
  } else {
    all_stood_still(before.display.rows, after.display.rows)
  }
}

// Just as many pins moved as there was power for, or all that could. Each went to where the text
// wants it, and those nearest a finger went first.
spec fn is_refresh(before: Display, after: Display, power: Int) -> Bool {
  pins_moved(before.rows, after.rows) == min(power, before.movable_count())
    and all_only_advanced(before.rows, after.rows)
    and nearest_went_first(before.rows, after.rows)
}

// ## The text, and what it's laid out on

// Only a newer write changes the text, and it always replaces just its own row.
spec fn keeps_newest_text(
  before: Device,
  after: Device,
  command: Command,
  is_accepted: Bool,
) -> Bool {
  lines = before.display.page.lines
  if command is :write(row, line) and row < lines.size and line.revision > lines[row].revision {
    is_accepted and after.display.page.lines == lines.with_item_at(row, line)
  } else {
    after.display.page.lines == lines and (not is_accepted or command is not :write(_, _))
  }
}

spec fn keeps_fingers_as_set(before: Device, after: Device, command: Command) -> Bool {
  fingers = fingers_of(before.display.rows)
  fingers_of(after.display.rows)
    == if command is :set_finger(spot, finger) {
      with_cell_at(fingers, spot, finger)
    } else {
      fingers
    }
}

spec fn keeps_failures_as_set(before: Device, after: Device, command: Command) -> Bool {
  failures = failures_of(before.display.rows)
  failures_of(after.display.rows)
    == if command is :set_failed(spot, is_failed) {
      with_cell_at(failures, spot, is_failed)
    } else {
      failures
    }
}

spec fn keeps_reflowing_as_set(before: Device, after: Device, command: Command) -> Bool {
  after.display.is_reflowing
    == if command is :set_reflowing(is_on) { is_on } else { before.display.is_reflowing }
}

// ## The view

// Bit n of a chord's keys is key n. These are kept apart from the constants that the code uses.
const dots_and_space: u16 = 0b001_1111_1111
const key_9: u16 = 1 << 9
const key_10: u16 = 1 << 10

// Only panning, going to a position and ending a panning chord move the view, and each goes just
// where it should.
spec fn moves_view_as_asked(
  before: Device,
  after: Device,
  command: Command,
  is_accepted: Bool,
) -> Bool {
  lines = before.display.page.lines
  view = after.display.view
  match command {
    :pan(direction) => match before.display.destination_by_rules(direction) {
      some(destination) => is_accepted and view == destination
      none => not is_accepted and view == before.display.view
    }
    :go_to(position) => if position.row < lines.size
        and position.offset <= 4095
        and position.revision == lines[position.row].revision {
      is_accepted and view.row == position.row and view.offset == position.offset
    } else {
      not is_accepted and view == before.display.view
    }
    :release(_) | :release_all if before.has_pan_keys and after.keyboard.down.is_empty() =>
      view == view_after(before.keyboard.chord, before.display)
    else => view == before.display.view
  }
}

// Key 9 alone goes where panning back would, and key 10 alone where panning forward would. The view
// stays for any other chord, and if there's nowhere to pan.
spec fn view_after(chord: Chord, display: Display) -> View {
  if chord == Chord { keys: key_9 } { return display.destination_by_rules(:back) else display.view }
  if chord == Chord { keys: key_10 } {
    return display.destination_by_rules(:forward) else display.view
  }

  display.view
}

// ## What keys must never do to a reader
//
// These overlap `moves_view_as_asked` on purpose. They use neither `view_after` nor the rules for
// panning, so a mistake in one of those would break them.

// Keys leave the whole display alone, and not just its view, without the option, while any is still
// down, and in a chord that types something or asks for the cursor.
spec fn typing_leaves_display_alone(before: Device, after: Device, command: Command) -> Bool {
  if command is not :press(_) | :release(_) | :release_all { return true }
  chord = before.keyboard.chord
  could_pan = before.has_pan_keys
    and after.keyboard.down.is_empty()
    and (chord.keys & dots_and_space) == 0
    and chord.cursors.is_empty()
  could_pan or identical(after.display, before.display)
}

// Keys never take the reader back without key 9, or forward without key 10.
spec fn keys_never_pan_the_wrong_way(before: Device, after: Device, command: Command) -> Bool {
  if command is not :release(_) | :release_all { return true }
  keys = before.keyboard.chord.keys
  (after.display.view >= before.display.view or (keys & key_9) != 0)
    and (after.display.view <= before.display.view or (keys & key_10) != 0)
}
