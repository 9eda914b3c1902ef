// Compares the device with the slow model.
import random
import ./geometry { Spot }
import ./page { Line, Position }
import ./pan { Direction }
import ./slow_model { Model, height, pins_per_tick, spot_of, width }
import ./view { Location, View }

fn pair_of(view: View) -> (Size, Size) { (view.row, view.offset) }

fn device_like(model: Model) -> Device {
  Device {
    display: Display(height, width),
    power: pins_per_tick,
    pace: :manual,
    has_pan_keys: model.has_pan_keys,
  }
}

fn refusal_from(attempt: fn() fails Refusal) -> Refusal? {
  attempt() catch refusal { return refusal }
  none
}

test "the pins, the counts, the view, every cursor key and the chords agree with the model" (
  seed: u64,
) {
  var rng = random.new(seed), model = Model(has_pan_keys: each(false, true)), place: Size = 0
  var device = device_like(model)
  for step in 0..180 {
    command = model.random_command(edit rng, step)
    expect refusal_from(() => device.apply(command)) == refusal_from(() => model.apply(command))
    expect device.display.pins() == model.cells.map(cell => cell.pins)
    expect device.status() == model.status()
    expect pair_of(device.display.view) == model.view
    expect device.display.destination(:forward).map(pair_of) == model.view_ahead()
    for at in 0..model.cells.size {
      expect device.display.cursor_request(spot_of(at)) == model.cursor_request(at)
    }

    expected = model.chords.get(place).map(chord => Notice.chord(place, chord))
    expect device.journal.next_notice(edit place) == expected
  }
}

test "adding blanks to the ends of rows moves no character, hides none, and pans alike" (
  seed: u64,
) {
  var rng = random.new(seed), model = Model(has_pan_keys: each(false, true))
  var plain = device_like(model)
  var padded = copy plain
  for step in 0..180 {
    command = model.random_command(edit rng, step)
    _ = refusal_from(() => model.apply(command))
    padded_command: Command = if command is :write(row, line) {
      blanks = List.filled(rng.below(3 * width), u8(0))
      :write(row, Line { ..line, patterns: line.patterns + blanks })
    } else {
      command
    }

    expect refusal_from(() => padded.apply(padded_command))
      == refusal_from(() => plain.apply(command))
    expect padded.display.pins() == plain.display.pins() and padded.status() == plain.status()
    expect padded.display.view == plain.display.view
    for direction in Direction.all {
      expect padded.display.destination(direction) == plain.display.destination(direction)
    }

    for at, row in plain.display.rows {
      for column, cell in row.cells {
        target = padded.display.rows[at].cells[column].target
        expect target == cell.target or (cell.target.source is none and target.is_blank())
      }
    }
  }
}

// Reflowed text on a display of any small size, on which anything from none to all but one of the
// cells have failed. The view is anywhere.
fn random_display(edit rng: random.Rng) -> Display {
  (rows, columns) = (1 + rng.below(4), 1 + rng.below(6))
  var display = Display(rows, columns)
  display.set_reflowing(true)
  (damage, spared) = (rng.below(5), rng.below(rows * columns))
  for at in 0..rows * columns {
    spot = Spot { row: u8(at / columns), column: u8(at % columns) }
    display.set_failed(spot, at != spared and rng.below(4) < damage)
  }

  for row in 0..rows {
    density = rng.below(5)
    patterns = List.filled_by(rng.below(20), _ => if rng.below(4) < density { u8(1) } else { 0 })
    display.write(row, Line { revision: 1, patterns })
  }

  display.go_to(Position {
    row: rng.below(rows),
    offset: rng.below(2) * rng.below(22),
    revision: 1,
  })

  display
}

fn characters_of(display: Display) -> List<Location> {
  var characters = List<Location>()
  for row, line in display.page.lines {
    for offset, dots in line.patterns {
      if dots != 0 { characters.push(Location { row, offset }) }
    }
  }

  characters
}

fn characters_with_cells(display: Display) -> List<Location> {
  display.rows
    .flat_map(row => row.cells.filter(cell => not cell.is_failed and not cell.target.is_blank()))
    .filter_map(cell => cell.target.source.map(at => Location { row: at.row, offset: at.offset }))
}

test "panning to the end gives each character a cell once, and panning back skips none" (
  seed: u64,
) {
  var rng = random.new(seed)
  for _ in 0..20 {
    var display = random_display(edit rng)
    var returning = copy display
    start = display.view
    var seen = characters_with_cells(display)
    while refusal_from(() => display.pan(:forward)) is none {
      seen += characters_with_cells(display)
    }

    expect seen == characters_of(display).filter(at => at >= start)

    seen.clear()
    while refusal_from(() => returning.pan(:back)) is none {
      seen += characters_with_cells(returning)
    }

    expect returning.view == View { row: 0, offset: 0 }
    expect characters_of(display).all(at => at >= start or seen.has(at))
  }
}

test "a panning chord leaves the display just as one N would" (seed: u64) {
  var rng = random.new(seed)
  for _ in 0..20 {
    var by_request = Device { display: random_display(edit rng), power: 1, pace: :manual }
    by_request.apply(:set_reflowing(rng.below(2) == 0))
    var by_keys = Device { ..by_request, has_pan_keys: true }
    for _ in 0..8 {
      (number, direction): (u8, Direction) = if rng.below(2) == 0 {
        (9, :back)
      } else {
        (10, :forward)
      }

      _ = refusal_from(() => by_request.apply(:pan(direction)))
      by_keys.apply(:press(:numbered(number)))
      by_keys.apply(if rng.below(2) == 0 { :release(:numbered(number)) } else { :release_all })
      expect by_keys.display == by_request.display
    }
  }
}
