// The one device that all connections share, and what each request does to it. A change runs on a
// draft, so one that's refused leaves the device as it was.
import shared_state { SharedState, Visitor }
import tasks
import ./display {
  Display, all_only_advanced, all_stood_still, describes, failures_of, fingers_of,
  nearest_went_first, pins_moved, with_cell_at,
}
import ./geometry { ColumnCount, RowCount }
import ./journal { Journal, Notice }
import ./keyboard { Chord, KeyId, Keyboard, only_key_changed }
import ./protocol { Command, Query, Reply, Status }
import ./refusal { Refusal }
import ./view { View }

pub shared port Shared = SharedState<Device>

// How many pins can move in one tick.
pub type Power = u16 where it >= 1

pub type TickLength = Duration where it >= 1ms, "has to be at least 1ms"

// What makes ticks pass: a timer, or callers' requests.
pub type Pace = timed(TickLength) | manual

pub type Device {
  display: Display,
  power: Power,
  pace: Pace,
  has_pan_keys: Bool = false,
  keyboard: Keyboard = Keyboard(),
  journal: Journal = Journal(),
}
  claim every method { @power == old @power and @pace == old @pace }
  claim every method { @has_pan_keys == old @has_pan_keys }

  // No row ever goes back to an older revision, or has two texts under one revision.
  claim every method {
    every row, before in old @display.page.lines {
      @display.page.lines.get(row) is some(after)
        and (after == before or after.revision > before.revision)
    }
  }

fn Device.visit_tables(edit self, edit visitor: Visitor) { @journal.visit_tables(edit visitor) }

const device_changed = tasks.Notify.new()
pub const chord_ended = tasks.Notify.new()

pub fn new(
  rows: RowCount,
  columns: ColumnCount,
  power: Power,
  pace: Pace,
  has_pan_keys: Bool,
) -> SharedState<Device> {
  device = Device { display: Display(rows, columns), power, pace, has_pan_keys }
  shared_state.new(device, Device.visit_tables)
}

// ## Commands

pub fn carry_out(command: Command) fails Refusal {
  claim shared_state.change.calls.size == 1
  claim before Device.apply(_, applied) { applied == command }
  claim if succeeds { Device.apply returned _ } else { Device.apply failed _ }

  shared_state.change(Shared, (device, tx) => {
    // The device is changed by one call of `apply`, and by nothing else.
    claim Device.apply.calls.size == 1
    claim before Device.apply(before, _) { identical(before, old device) }
    claim if succeeds {
      any Device.apply(after, _) returned _ { identical(after, device) }
    }

    chords_before = device.journal.next_number
    device.apply(command)
    if device.journal.next_number > chords_before { tx.wake_all(chord_ended) }
    tx.wake_all(device_changed)
  })
}

fn Device.apply(edit self, command: Command) fails Refusal {
  // A chord is recorded when the last key comes up, once, and at no other time.
  claim if not (old @keyboard.down).is_empty() and @keyboard.down.is_empty() {
    @journal.next_number == old @journal.next_number + 1
      and @journal.chords.get(old @journal.next_number) == old @keyboard.chord
      and @journal.recorded == old @journal.recorded + [old @keyboard.chord]
  } else {
    identical(@journal, old @journal)
  }

  // A chord holds just the keys that were pressed, and no other request disturbs it.
  spec keyboard = old @keyboard
  claim if fails {
    @keyboard == keyboard
  } else {
    match command {
      :press(key) => only_key_changed(keyboard, @keyboard, key)
        and is_added(key, keyboard.chord, @keyboard.chord, @display)
      :release(key) => only_key_changed(keyboard, @keyboard, key)
        and (@keyboard.down.is_empty() or @keyboard.chord == keyboard.chord)
      :release_all => @keyboard.down.is_empty()
      else => @keyboard == keyboard
    }
  }

  // Keys, fingers, failures and reflowing are only refused for the reasons in the protocol.
  claim match command {
    :press(:numbered(number)) => succeeds == not keyboard.down.has(:numbered(number))
    :press(:cursor(spot)) => succeeds
      == (@display.has_cell(spot)
        and not keyboard.down.has(:cursor(spot))
        and (keyboard.chord.has_cursor(spot) or keyboard.chord.cursors.size < 128))
    :release(key) => succeeds == keyboard.down.has(key)
    :set_finger(spot, _) | :set_failed(spot, _) => succeeds == @display.has_cell(spot)
    :release_all | :set_reflowing(_) => succeeds
    :write(_, _) | :tick(_) | :pan(_) | :go_to(_) => true
  }

  // Pins only move in a tick, and a caller can only ask for one when there's no timer.
  claim if command is :tick(_) { succeeds == (@pace is :manual) }
  claim if command is :tick(count) and succeeds {
    is_refresh(old @display, @display, count * @power)
  } else {
    all_stood_still(old @display.rows, @display.rows)
  }

  // Only a newer write changes the text, and it always replaces just its own row.
  spec lines = old @display.page.lines
  claim if command is :write(row, line)
      and row < lines.size
      and line.revision > lines[row].revision {
    succeeds and @display.page.lines == lines.with_item_at(row, line)
  } else {
    @display.page.lines == lines and (fails or command is not :write(_, _))
  }

  // Fingers, failures and reflowing stay just as callers last set them.
  claim fingers_of(@display.rows)
    == if command is :set_finger(spot, finger) {
      with_cell_at(fingers_of(old @display.rows), spot, finger)
    } else {
      fingers_of(old @display.rows)
    }

  claim failures_of(@display.rows)
    == if command is :set_failed(spot, is_failed) {
      with_cell_at(failures_of(old @display.rows), spot, is_failed)
    } else {
      failures_of(old @display.rows)
    }

  claim @display.is_reflowing
    == if command is :set_reflowing(is_on) { is_on } else { old @display.is_reflowing }

  // Only panning, going to a position and ending a panning chord move the view, and each goes just
  // where it should.
  spec view = old @display.view
  claim match command {
    :pan(direction) => match (old @display).destination_by_rules(direction) {
      some(destination) => succeeds and @display.view == destination
      none => fails and @display.view == view
    }
    :go_to(position) => if position.row < lines.size
        and position.offset <= 4095
        and position.revision == lines[position.row].revision {
      succeeds and @display.view.row == position.row and @display.view.offset == position.offset
    } else {
      fails and @display.view == view
    }
    :release(_) | :release_all if @has_pan_keys and @keyboard.down.is_empty() =>
      @display.view == view_after(keyboard.chord, old @display)
    else => @display.view == view
  }

  // Keys leave the whole display alone without the option, while any is still down, and in a chord
  // that types something or asks for the cursor.
  claim if command is :press(_) | :release(_) | :release_all {
    if not @has_pan_keys
        or not @keyboard.down.is_empty()
        or (keyboard.chord.keys & 0x1ff) != 0
        or not keyboard.chord.cursors.is_empty() {
      identical(@display, old @display)
    }
  }

  // Keys never take the reader back without key 9, or forward without key 10.
  claim if command is :release(_) | :release_all {
    (@display.view >= view or (keyboard.chord.keys & 0x200) != 0)
      and (@display.view <= view or (keyboard.chord.keys & 0x400) != 0)
  }

  match command {
    :write(row, line) => @display.write(row, line)
    :set_finger(spot, finger) => @display.set_finger(spot, finger)
    :set_failed(spot, is_failed) => @display.set_failed(spot, is_failed)
    :set_reflowing(is_reflowing) => @display.set_reflowing(is_reflowing)
    :pan(direction) => @display.pan(direction)
    :go_to(position) => @display.go_to(position)
    :press(:numbered(number)) => @keyboard.press(number)
    :press(:cursor(spot)) => @keyboard.press_cursor(@display.cursor_request(spot))
    :release(key) => if @keyboard.release(key) is some(chord) { @end_chord(chord) }
    :release_all => if @keyboard.release_all() is some(chord) { @end_chord(chord) }
    :tick(count) => {
      // Beside a timer, these ticks would take the display over its power limit.
      if @pace is not :manual { fail Refusal.not_manual }
      @tick(count)
    }
  }
}

fn Device.end_chord(edit self, take chord: Chord) {
  if @has_pan_keys and chord.pan_direction() is some(direction) {
    // Refusing the request would leave the key down, and the chord unreported.
    @display.pan(direction) catch :nowhere_to_pan {}
  }

  @journal.record(chord)
}

// Key 9 alone goes where panning back would, and key 10 alone where panning forward would. The view
// stays for any other chord, and if there's nowhere to pan.
spec fn view_after(chord: Chord, display: Display) -> View {
  if chord == Chord { keys: 0x200 } { return display.destination_by_rules(:back) else display.view }
  if chord == Chord { keys: 0x400 } {
    return display.destination_by_rules(:forward) else display.view
  }

  display.view
}

// The chord took in this key. A cursor key brings what's above it, the first time that it's
// pressed.
spec fn is_added(key: KeyId, before: Chord, after: Chord, display: Display) -> Bool {
  match key {
    :numbered(number) => after == Chord { ..before, keys: before.keys | (u16(1) << number) }
    :cursor(spot) if before.has_cursor(spot) => after == before
    :cursor(spot) => after.keys == before.keys
      and after.cursors.last() is some(request)
      and after.cursors == before.cursors + [request]
      and request.spot == spot
      and display.has_cell(spot)
      and describes(request, display.rows[spot.row].cells[spot.column])
  }
}

// ## Time

// Just as many pins moved as there was power for, or all that could. Each went to where the text
// wants it, and those nearest a finger went first.
spec fn is_refresh(before: Display, after: Display, power: Int) -> Bool {
  pins_moved(before.rows, after.rows) == min(power, before.movable_count())
    and all_only_advanced(before.rows, after.rows)
    and nearest_went_first(before.rows, after.rows)
}

// Nothing else happens between these ticks, so one refresh can spend the power of them all.
fn Device.tick(edit self, count: u16) {
  claim is_refresh(old @display, @display, count * @power)
  claim @display.page == old @display.page, @display.is_reflowing == old @display.is_reflowing
  claim @display.view == old @display.view
  claim identical(self, Device { ..old self, display: @display })

  _ = @display.refresh(Int(count) * @power)
}

// Runs the timer until it's canceled. It rests while no pin can move. Time that's lost to other
// work isn't made up, since ticks that came closer together would go over the power limit.
pub fn run_timer() {
  claim before Device.tick(_, count) { count == 1 }

  :timed(length) = shared_state.read(Shared, device => device.pace) else return
  while device_changed.wait_until(forever, has_pins_to_move) and tasks.sleep(length) is :woke {
    tick_once()
  }
}

fn tick_once() {
  claim shared_state.change.calls.size == 1

  shared_state.change(Shared, (device, _) => {
    // It spends the power of one tick, and changes nothing but the pins.
    claim is_refresh(old device.display, device.display, device.power)
    claim identical(device, Device { ..old device, display: device.display })
    claim device.display.page == old device.display.page,
      device.display.view == old device.display.view
    claim device.display.is_reflowing == old device.display.is_reflowing

    device.tick(1)
  })
}

fn has_pins_to_move() -> Bool {
  shared_state.read(Shared, device => device.display.movable_count() > 0)
}

// ## Queries

pub fn answer(query: Query) -> Reply {
  shared_state.read(Shared, device => match query {
    :info => :info(device.display.rows.size, device.display.columns, device.power)
    :pins => :pins(device.display.pins())
    :status => :status(device.status())
    :view => :view(device.display.view, device.display.destination(:forward))
  })
}

fn Device.status(self) -> Status {
  Status {
    moving_pins: @display.movable_count(),
    held_pins: @display.held_count(),
    hidden_characters: @display.hidden_count(),
    revisions: @display.page.lines.map(line => line.revision),
  }
}

// ## Listeners

pub fn next_chord_number() -> Size {
  shared_state.read(Shared, device => device.journal.next_number)
}

// Returns what's next for a listener at `place`, along with its place after that.
pub fn notice_at(place: Size) -> (Notice, Size)? {
  claim if result is some((notice, next_place)) {
    match notice {
      :chord(number, _) => number == place and next_place == place + 1
      :lost(count) => count > 0 and next_place == place + count
    }
  }

  // There's only nothing to send once the listener has caught up, and it only loses the chords that
  // are more than 10,000 behind.
  claim any Journal.next_notice(journal, _) returned _ {
    match result {
      none => place >= journal.recorded.size
      some((:chord(_, chord), _)) => journal.recorded.get(place) == chord
      some((:lost(_), next_place)) => next_place == journal.recorded.size - 10_000
    }
  }

  shared_state.read(Shared, device => {
    var next_place = place
    notice = device.journal.next_notice(edit next_place) else return none
    (notice, next_place)
  })
}
