// Compares the device with the slow model.
import random
import ./page { Line }
import ./pan { Direction }
import ./slow_model { Model, height, pins_per_tick, spot_of, width }
import ./view { View }

fn pair_of(view: View) -> (Size, Size) { (view.row, view.offset) }

fn refusal_from(attempt: fn() fails Refusal) -> Refusal? {
  attempt() catch refusal { return refusal }
  none
}

test "the pins, the counts, the view, every cursor key and the chords agree with the model" (
  seed: u64,
) {
  var rng = random.new(seed), model = Model(), place: Size = 0
  var device = Device { display: Display(height, width), power: pins_per_tick, pace: :manual }
  for step in 0..180 {
    command = model.random_command(edit rng, step)
    expect refusal_from(() => device.apply(command)) == refusal_from(() => model.apply(command))
    expect device.display.pins() == model.cells.map(cell => cell.pins)
    expect device.status() == model.status()
    expect pair_of(device.display.view) == model.view
    expect device.display.destination(:forward).map(pair_of) == model.view_ahead()
    for at in 0..model.cells.size {
      expect device.display.cursor_request(spot_of(at)) == model.cursor_request(at)
    }

    expected = model.chords.get(place).map(chord => Notice.chord(place, chord))
    expect device.journal.next_notice(edit place) == expected
  }
}

test "adding blanks to the ends of rows moves no character, hides none, and pans alike" (
  seed: u64,
) {
  var rng = random.new(seed), model = Model()
  var plain = Device { display: Display(height, width), power: pins_per_tick, pace: :manual }
  var padded = copy plain
  for step in 0..180 {
    command = model.random_command(edit rng, step)
    _ = refusal_from(() => model.apply(command))
    padded_command: Command = if command is :write(row, line) {
      blanks = List.filled(rng.below(3 * width), u8(0))
      :write(row, Line { ..line, patterns: line.patterns + blanks })
    } else {
      command
    }

    expect refusal_from(() => padded.apply(padded_command))
      == refusal_from(() => plain.apply(command))
    expect padded.display.pins() == plain.display.pins() and padded.status() == plain.status()
    expect padded.display.view == plain.display.view
    for direction in Direction.all {
      expect padded.display.destination(direction) == plain.display.destination(direction)
    }

    for at, row in plain.display.rows {
      for column, cell in row.cells {
        target = padded.display.rows[at].cells[column].target
        expect target == cell.target or (cell.target.source is none and target.is_blank())
      }
    }
  }
}
