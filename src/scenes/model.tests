// Compares the server with the slow model, byte for byte, on random scripts.
import random
import server/scenarios { wait }
import ../display { CursorRequest }
import ../keyboard { KeyId }
import ../protocol { Command }
import ../slow_model { Model, height, pins_per_tick, width }
import ./harness { send, with_server }
import ./wire {
  back, break_cell, changing, chord, failed, finger, forward, frame, go_to, lift, listen_from,
  listening, no_view, nowhere, press, reflow, release, repair_cell, settled, source, status_frame,
  tick, view_frame, write,
}

with scenarios

fn key_bytes(key: KeyId) -> List<u8> {
  match key {
    :numbered(number) => [number]
    :cursor(spot) => [spot.row, spot.column]
  }
}

fn command_frame(command: Command) -> List<u8> {
  match command {
    :write(row, line) => write(u8(row), line.revision, line.patterns)
    :tick(count) => tick(count)
    :set_finger(spot, some(touch)) => finger(spot.row, spot.column, touch.pressed_pins)
    :set_finger(spot, none) => lift(spot.row, spot.column)
    :set_failed(spot, true) => break_cell(spot.row, spot.column)
    :set_failed(spot, false) => repair_cell(spot.row, spot.column)
    :set_reflowing(is_on) => reflow(is_on)
    :pan(:forward) => forward()
    :pan(:back) => back()
    :go_to(position) => go_to(u8(position.row), u16(position.offset), position.revision)
    :press(key) => press(key_bytes(key))
    :release(key) => release(key_bytes(key))
    :release_all => frame('A', [])
  }
}

fn cursor_bytes(request: CursorRequest) -> List<u8> {
  condition: u8 = match request.condition {
    :settled => settled
    :changing => changing
    :failed => failed
  }

  position = request.source.map(at => source(u8(at.row), u16(at.offset), at.revision)) else nowhere
  concat([[request.spot.row, request.spot.column, condition], position])
}

fn model_reply(edit model: Model, command: Command) -> List<u8> {
  model.apply(command) catch refusal { return frame('x', [refusal.code]) }
  frame('o', [])
}

fn model_options(has_pan_keys: Bool) -> Text {
  size = "--rows={height} --columns={width}"
  if has_pan_keys { "{size} --pan-keys" } else { size }
}

test "every byte that the server sends agrees with the model" (seed: u64) {
  has_pan_keys = each(false, true)
  with_server("{model_options(has_pan_keys)} --power={pins_per_tick} --manual", () => {
    var rng = random.new(seed), model = Model(has_pan_keys)
    expect send("a", listen_from(0)) == listening(0)
    for step in 0..120 {
      command = model.random_command(edit rng, step)
      number = model.chords.size
      var expected = model_reply(edit model, command)
      if model.chords.get(number) is some(ended) {
        expected += chord(u64(number), ended.keys, ended.cursors.flat_map(cursor_bytes))
      }

      expected += frame('p', model.cells.map(cell => cell.pins)) + status_frame(model.status())
      expected += view_frame(model.view, model.view_ahead() else no_view)
      queries = concat([frame('P', []), frame('S', []), frame('V', [])])
      expect send("a", command_frame(command) + queries) == expected
    }
  })
}

// The timer has come to rest before each command, so it's that command which has to wake it.
test "under the timer, each pin that can move does, whichever request let it" (seed: u64) {
  has_pan_keys = each(false, true)
  with_server("{model_options(has_pan_keys)} --power=200", () => {
    var rng = random.new(seed), model = Model(has_pan_keys)
    for step in 0..120 {
      command = model.random_command(edit rng, step)
      if command is :tick(_) { continue }
      expect send("a", command_frame(command)) == model_reply(edit model, command)
      wait(20ms)
      while model.status().moving_pins > 0 { model.apply(:tick(1)) }

      expect send("a", frame('P', [])) == frame('p', model.cells.map(cell => cell.pins))
    }
  })
}
