// Compares the device with the slow model.
import random
import ./slow_model { Model, height, pins_per_tick, spot_of, width }

fn refusal_from(attempt: fn() fails Refusal) -> Refusal? {
  attempt() catch refusal { return refusal }
  none
}

test "the pins, the counts, every cursor key and the chords agree with the model" (seed: u64) {
  var rng = random.new(seed), model = Model(), place: Size = 0
  var device = Device { display: Display(height, width), power: pins_per_tick, pace: :manual }
  for step in 0..180 {
    command = model.random_command(edit rng, step)
    expect refusal_from(() => device.apply(command)) == refusal_from(() => model.apply(command))
    expect device.display.pins() == model.cells.map(cell => cell.pins)
    expect device.status() == model.status()
    for at in 0..model.cells.size {
      expect device.display.cursor_request(spot_of(at)) == model.cursor_request(at)
    }

    expected = model.chords.get(place).map(chord => Notice.chord(place, chord))
    expect device.journal.next_notice(edit place) == expected
  }
}
