// The one device that all connections share, and what each request does to it. A change runs on a
// draft, so one that's refused leaves the device as it was.
part device_rules

import shared_state { SharedState, Visitor }
import tasks
import ./display {
  Display, all_only_advanced, all_stood_still, describes, failures_of, fingers_of,
  nearest_went_first, pins_moved, with_cell_at,
}
import ./geometry { ColumnCount, RowCount }
import ./journal { Journal, Notice }
import ./keyboard { Chord, KeyId, Keyboard, only_key_changed }
import ./protocol { Command, Query, Reply, Status }
import ./refusal { Refusal }
import ./view { View }

pub shared port Shared = SharedState<Device>

// How many pins can move in one tick.
pub type Power = u16 where it >= 1

pub type TickLength = Duration where it >= 1ms, "has to be at least 1ms"

// What makes ticks pass: a timer, or callers' requests.
pub type Pace = timed(TickLength) | manual

pub type Device {
  display: Display,
  power: Power,
  pace: Pace,
  has_pan_keys: Bool = false,
  keyboard: Keyboard = Keyboard(),
  journal: Journal = Journal(),
}
  claim every method { @power == old @power and @pace == old @pace }
  claim every method { @has_pan_keys == old @has_pan_keys }

  // No row ever goes back to an older revision, or has two texts under one revision.
  claim every method {
    every row, before in old @display.page.lines {
      @display.page.lines.get(row) is some(after)
        and (after == before or after.revision > before.revision)
    }
  }

fn Device.visit_tables(edit self, edit visitor: Visitor) { @journal.visit_tables(edit visitor) }

const device_changed = tasks.Notify.new()
pub const chord_ended = tasks.Notify.new()

pub fn new(
  rows: RowCount,
  columns: ColumnCount,
  power: Power,
  pace: Pace,
  has_pan_keys: Bool,
) -> SharedState<Device> {
  device = Device { display: Display(rows, columns), power, pace, has_pan_keys }
  shared_state.new(device, Device.visit_tables)
}

// ## Commands

pub fn carry_out(command: Command) fails Refusal {
  claim shared_state.change.calls.size == 1
  claim before Device.apply(_, applied) { applied == command }
  claim if succeeds { Device.apply returned _ } else { Device.apply failed _ }

  shared_state.change(Shared, (device, tx) => {
    // The device is changed by one call of `apply`, and by nothing else.
    claim Device.apply.calls.size == 1
    claim before Device.apply(before, _) { identical(before, old device) }
    claim if succeeds {
      any Device.apply(after, _) returned _ { identical(after, device) }
    }

    chords_before = device.journal.next_number
    device.apply(command)
    if device.journal.next_number > chords_before { tx.wake_all(chord_ended) }
    tx.wake_all(device_changed)
  })
}

fn Device.apply(edit self, command: Command) fails Refusal {
  // Each of these rules is in device_rules.stet.
  claim records_ended_chord(old self, self)
  claim tracks_keys(old self, self, command, succeeds)
  claim refuses_only_for_cause(old self, command, succeeds)
  claim moves_pins_only_in_ticks(old self, self, command, succeeds)
  claim keeps_newest_text(old self, self, command, succeeds)
  claim keeps_fingers_as_set(old self, self, command)
  claim keeps_failures_as_set(old self, self, command)
  claim keeps_reflowing_as_set(old self, self, command)
  claim moves_view_as_asked(old self, self, command, succeeds)
  claim typing_leaves_display_alone(old self, self, command)
  claim keys_never_pan_the_wrong_way(old self, self, command)

  match command {
    :write(row, line) => @display.write(row, line)
    :set_finger(spot, finger) => @display.set_finger(spot, finger)
    :set_failed(spot, is_failed) => @display.set_failed(spot, is_failed)
    :set_reflowing(is_reflowing) => @display.set_reflowing(is_reflowing)
    :pan(direction) => @display.pan(direction)
    :go_to(position) => @display.go_to(position)
    :press(:numbered(number)) => @keyboard.press(number)
    :press(:cursor(spot)) => @keyboard.press_cursor(@display.cursor_request(spot))
    :release(key) => if @keyboard.release(key) is some(chord) { @end_chord(chord) }
    :release_all => if @keyboard.release_all() is some(chord) { @end_chord(chord) }
    :tick(count) => {
      // Beside a timer, these ticks would take the display over its power limit.
      if @pace is not :manual { fail Refusal.not_manual }
      @tick(count)
    }
  }
}

fn Device.end_chord(edit self, take chord: Chord) {
  if @has_pan_keys and chord.pan_direction() is some(direction) {
    // Refusing the request would leave the key down, and the chord unreported.
    @display.pan(direction) catch :nowhere_to_pan {}
  }

  @journal.record(chord)
}

// ## Time

// Nothing else happens between these ticks, so one refresh can spend the power of them all.
fn Device.tick(edit self, count: u16) {
  claim is_refresh(old @display, @display, count * @power)
  claim @display.page == old @display.page, @display.is_reflowing == old @display.is_reflowing
  claim @display.view == old @display.view
  claim identical(self, Device { ..old self, display: @display })

  _ = @display.refresh(Int(count) * @power)
}

// Runs the timer until it's canceled. It rests while no pin can move. Time that's lost to other
// work isn't made up, since ticks that came closer together would go over the power limit.
pub fn run_timer() {
  claim before Device.tick(_, count) { count == 1 }

  :timed(length) = shared_state.read(Shared, device => device.pace) else return
  while device_changed.wait_until(forever, has_pins_to_move) and tasks.sleep(length) is :woke {
    tick_once()
  }
}

fn tick_once() {
  claim shared_state.change.calls.size == 1

  shared_state.change(Shared, (device, _) => {
    // It spends the power of one tick, and changes nothing but the pins.
    claim is_refresh(old device.display, device.display, device.power)
    claim identical(device, Device { ..old device, display: device.display })
    claim device.display.page == old device.display.page,
      device.display.view == old device.display.view
    claim device.display.is_reflowing == old device.display.is_reflowing

    device.tick(1)
  })
}

fn has_pins_to_move() -> Bool {
  shared_state.read(Shared, device => device.display.movable_count() > 0)
}

// ## Queries

pub fn answer(query: Query) -> Reply {
  shared_state.read(Shared, device => match query {
    :info => :info(device.display.rows.size, device.display.columns, device.power)
    :pins => :pins(device.display.pins())
    :status => :status(device.status())
    :view => :view(device.display.view, device.display.destination(:forward))
  })
}

fn Device.status(self) -> Status {
  Status {
    moving_pins: @display.movable_count(),
    held_pins: @display.held_count(),
    hidden_characters: @display.hidden_count(),
    revisions: @display.page.lines.map(line => line.revision),
  }
}

// ## Listeners

pub fn next_chord_number() -> Size {
  shared_state.read(Shared, device => device.journal.next_number)
}

// Returns what's next for a listener at `place`, along with its place after that.
pub fn notice_at(place: Size) -> (Notice, Size)? {
  claim if result is some((notice, next_place)) {
    match notice {
      :chord(number, _) => number == place and next_place == place + 1
      :lost(count) => count > 0 and next_place == place + count
    }
  }

  // There's only nothing to send once the listener has caught up, and it only loses the chords that
  // are more than 10,000 behind.
  claim any Journal.next_notice(journal, _) returned _ {
    match result {
      none => place >= journal.recorded.size
      some((:chord(_, chord), _)) => journal.recorded.get(place) == chord
      some((:lost(_), next_place)) => next_place == journal.recorded.size - 10_000
    }
  }

  shared_state.read(Shared, device => {
    var next_place = place
    notice = device.journal.next_notice(edit next_place) else return none
    (notice, next_place)
  })
}
