// These tests run the real main on a simulated network and clock.
import random
import tasks
import server/scenarios { checkpoint, wait }
import ./display { CursorRequest }
import ./keyboard { KeyId }
import ./protocol { Command, Status }
import ./slow_model { Model, height, pins_per_tick, width }
import ./scenes/harness {
  cursor_request, expect_pins, expect_view, script, send, settle, small_display, status, tap_key,
  two_rows, with_server, write_six_words,
}
import ./scenes/wire {
  back, braille, break_cell, changing, chord, done, failed, finger, forward, frame, go_to,
  key_already_down, key_not_down, lift, listen_from, listening, no_view, nowhere, nowhere_to_pan,
  out_of_range, press, reflow, release, repair_cell, settled, source, status_frame, superseded,
  tick, view_frame, write,
}

with scenarios

test "the display reports its size and power" {
  (options, expected): (Str, [u8; 4]) = each(
    (small_display, [3, 6, 0, 4]),
    ("--rows=1 --columns=1 --power=1", [1, 1, 0, 1]),
    ("--rows=32 --columns=128 --power=65535", [32, 128, 255, 255]),
  )
  with_server(options, () => { expect send("a", frame('I', [])) == frame('i', expected) })
}

test "by default there are 9 rows of 40 cells, and 8 pins move every 10 ms" {
  with_server("", () => {
    expect send("a", frame('I', [])) == frame('i', [9, 40, 0, 8])
    start = checkpoint()
    expect send("a", write(0, 1, List.filled(40, u8(0xff)))) == done
    wait(55ms)
    ticks = (checkpoint().at - start.at) / 10
    expect 0 < ticks < 40
    expect_pins(["⣿".repeat(ticks), "", "", "", "", "", "", "", ""])
  })
}

// ## The view

test "a caller can put the view at a position, in just the revision that its row has" {
  with_server("--rows=4 --columns=8 --manual", () => {
    script([write(1, 70_000, braille("a".repeat(4093) + "bcd")), write(2, 1, braille("ef"))])
    expect send("a", go_to(1, 4094, each(0, 4464, 69_999, 70_001))) == superseded
    expect send("a", each(go_to(4, 0, 0), go_to(1, 4096, 70_000), go_to(1, 4096, 9)))
      == out_of_range
    settle()
    expect_pins(["", "aaaaaaaa", "ef", ""])
    expect status().hidden_characters == 4088

    script([go_to(1, 4094, 70_000)])
    settle()
    expect_pins(["cd", "", "", ""])
    expect status().hidden_characters == 4096
    expect cursor_request(0, 1) == (settled, source(1, 4095, 70_000))
    script([reflow(true)])
    settle()
    expect_pins(["cd", "ef", "", ""])
    expect status().hidden_characters == 4094
    expect cursor_request(1, 1) == (settled, source(2, 1, 1))

    script([go_to(0, 4095, 0)])  // A row that was never written has revision 0.
    settle()
    expect_pins(["", "aaaaaaaa", "aaaaaaaa", "aaaaaaaa"])
    expect status().hidden_characters == 4074
  })
}

test "the display reports its view, and where panning forward would go" {
  with_server("--rows=4 --columns=8 --manual", () => {
    expect_view((0, 0), no_view)
    script([write(1, 1, braille("a".repeat(4096))), go_to(1, 4000, 1)])
    expect_view((1, 4000), (1, 4008))
    script([reflow(true)])
    expect_view((1, 4000), (1, 4032))
    script([go_to(1, 4087, 1)])
    expect_view((1, 4087), no_view)
    script([reflow(false)])
    expect_view((1, 4087), (1, 4095))
    script([go_to(1, 4088, 1)])
    expect_view((1, 4088), no_view)
  })
}

// ## Panning

test "panning forward shows whole words, and keeps a row's indent" {
  with_server(two_rows, () => {
    write_six_words()
    settle()
    expect_pins(["one two", "three"])
    expect status().hidden_characters == 16
    expect_view((0, 0), (0, 14))
    expect send("a", back()) == nowhere_to_pan

    script([forward()])
    settle()
    expect_pins(["four", "five six"])
    expect status().hidden_characters == 16
    expect_view((0, 14), (1, 0))
    expect cursor_request(1, 0) == (settled, source(0, 19, 1))

    script([forward()])
    settle()
    expect_pins(["  ok end", ""])
    expect status().hidden_characters == 22
    expect_view((1, 0), no_view)
    expect cursor_request(0, 2) == (settled, source(1, 2, 1))
    expect send("a", forward()) == nowhere_to_pan
  })
}

test "panning back goes to a view that panning forward from the start would reach" {
  with_server(two_rows, () => {
    write_six_words()
    script([forward(), forward(), back()])
    expect_view((0, 14), (1, 0))
    script([back()])
    expect_view((0, 0), (0, 14))

    script([go_to(0, 10, 1)])
    settle()
    expect_pins(["ree four", "five six"])
    expect status().hidden_characters == 13
    script([back()])
    expect_view((0, 0), (0, 14))

    script([go_to(0, 19, 1)])
    settle()
    expect_pins(["five six", "  ok end"])
    expect status().hidden_characters == 15
    script([back()])
    expect_view((0, 14), (1, 0))
  })
}

test "refusals, failures, repairs and writes leave the view alone, even past its row's end" {
  with_server(two_rows, () => {
    write_six_words()
    script([forward()])
    expect send("a", go_to(0, 0, 0) + go_to(0, 0, 2)) == superseded.repeat(2)
    expect send("a", go_to(2, 0, 9) + go_to(0, 4096, 1)) == out_of_range.repeat(2)

    // The failed cell's pins are stuck at the u.
    settle()
    expect_pins(["four", "five six"])
    expect status().hidden_characters == 16
    script([break_cell(0, 2)])
    settle()
    expect_pins(["  ufour", "five six"])
    expect status().hidden_characters == 16
    expect_view((0, 14), (1, 0))

    script([repair_cell(0, 2), write(0, 2, braille("hi"))])
    settle()
    expect_pins(["", "  ok end"])
    expect status().hidden_characters == 2
    expect_view((0, 14), no_view)
    expect cursor_request(0, 0) == (settled, nowhere)
    expect cursor_request(1, 2) == (settled, source(1, 2, 1))

    script([back()])
    expect_view((0, 0), no_view)
    settle()
    expect_pins(["hi", "  ok end"])
    expect status().hidden_characters == 0
  })
}

test "with reflowing off, panning moves all rows by the display's width" {
  with_server("--rows=2 --columns=4 --manual", () => {
    script([write(0, 1, braille("ab")), write(1, 1, braille("cdefghijk       ")), forward()])
    expect_view((0, 4), (0, 8))
    settle()
    expect_pins(["", "ghij"])
    expect status().hidden_characters == 7
    expect cursor_request(1, 1) == (settled, source(1, 5, 1))

    script([forward()])
    expect_view((0, 8), no_view)
    settle()
    expect_pins(["", "k"])
    expect status().hidden_characters == 10
    expect send("a", forward()) == nowhere_to_pan

    script([go_to(1, 2, 1)])
    settle()
    expect_pins(["efgh", ""])
    expect status().hidden_characters == 7
    script([reflow(true)])
    settle()
    expect_pins(["efgh", "ijk"])
    expect status().hidden_characters == 4

    script([reflow(false), back()])
    expect_view((1, 0), (1, 4))
    script([back()])
    expect_view((0, 0), (0, 4))
    expect send("a", back()) == nowhere_to_pan
  })
}

test "panning goes around failed cells, and only back to the start once all have failed" {
  with_server("--rows=1 --columns=4 --manual", () => {
    script([reflow(true), break_cell(0, 1), write(0, 1, braille("abcde fg"))])
    settle()
    expect_pins(["a bc"])
    expect status().hidden_characters == 4
    script([forward()])
    expect_view((0, 3), (0, 6))
    settle()
    expect_pins(["  de"])
    expect status().hidden_characters == 5
    script([forward()])
    expect_view((0, 6), no_view)
    settle()
    expect_pins(["  fg"])
    expect status().hidden_characters == 5

    script([back(), break_cell(0, 0), break_cell(0, 2), break_cell(0, 3)])
    expect_view((0, 3), no_view)
    expect send("a", forward()) == nowhere_to_pan
    script([back()])
    expect_view((0, 0), no_view)
  })
}

test "forward goes to a row's start only if not even its indent has a cell" {
  with_server("--rows=3 --columns=4 --manual", () => {
    script([reflow(true), write(0, 1, braille("aaaa bbbb")), write(1, 1, braille("  ccc"))])
    expect_view((0, 0), (1, 2))
    script(List.filled_by(4, column => break_cell(2, u8(column))))
    expect_view((0, 0), (1, 0))
  })
}

test "after a pan, the pins follow under the usual rules for power and fingers" {
  with_server("--rows=1 --columns=2 --power=1 --manual", () => {
    script([reflow(true), write(0, 1, braille("aa cc")), tick(2), finger(0, 0, 0xff), forward()])
    expect_pins(["aa"])
    expect status() is Status { moving_pins: 1, held_pins: 1, .. }
    expect cursor_request(0, 1) == (changing, source(0, 1, 1))

    script([tick(1)])
    expect_pins(["ac"])
    expect cursor_request(0, 1) == (settled, source(0, 4, 1))
    expect cursor_request(0, 0) == (changing, source(0, 0, 1))

    script([lift(0, 0), tick(1)])
    expect_pins(["cc"])
    expect cursor_request(0, 0) == (settled, source(0, 3, 1))
  })
}

test "callers that pan at once each move the shared view by one screenful" {
  with_server(two_rows, () => {
    write_six_words()
    replies = simulate(only: [], () => tasks.map_index(3, i => send("client-{i}", forward())))
    expect replies.count(reply => reply == done) == 2 and replies.has(copy nowhere_to_pan.bytes)
    expect_view((1, 0), no_view)
  })
}

// ## Panning keys

test "a panning key pans when its chord ends, whoever ends it and however" {
  with_server("{two_rows} --pan-keys", () => {
    write_six_words()
    script([press([10]), tick(100)])
    expect_view((0, 0), (0, 14))
    settle()
    expect_pins(["one two", "three"])
    expect status().hidden_characters == 16
    script([release([10])])
    expect_view((0, 14), (1, 0))
    settle()
    expect_pins(["four", "five six"])
    expect status().hidden_characters == 16

    tap_key([10])
    expect_view((1, 0), no_view)
    settle()
    expect_pins(["  ok end", ""])
    expect status().hidden_characters == 22
    script([press([9])])
    expect send("other", frame('A', [])) == done
    expect_view((0, 14), (1, 0))
  })
}

test "a chord with any other key in it doesn't pan" {
  with_server("{two_rows} --pan-keys", () => {
    write_six_words()
    tap_key([10])
    others: List<List<u8>> = [[0], [9], [0, 0]]
    for other in others {
      script([press([10]), press(other), release(other), release([10])])
      expect_view((0, 14), (1, 0))
    }

    tap_key([11])
    expect_view((0, 14), (1, 0))
    script([press([0, 0]), press([9]), release([0, 0]), frame('A', [])])
    expect_view((0, 14), (1, 0))
  })
}

test "a panning chord starts from the view as it is when the chord ends" {
  with_server("{two_rows} --pan-keys", () => {
    write_six_words()
    tap_key([10])
    script([press([10]), go_to(0, 8, 1), release([10])])
    expect_view((0, 19), no_view)
    settle()
    expect_pins(["five six", "  ok end"])
    expect status().hidden_characters == 15
  })
}

test "with reflowing off, the panning keys move all rows by the display's width" {
  with_server("--rows=2 --columns=4 --manual --pan-keys", () => {
    script([write(0, 1, braille("ab")), write(1, 1, braille("cdefghijk"))])
    tap_key([10])
    expect_view((0, 4), (0, 8))
    tap_key([10])
    expect_view((0, 8), no_view)
    tap_key([9])
    expect_view((0, 4), (0, 8))
    settle()
    expect_pins(["", "ghij"])
    expect status().hidden_characters == 7
  })
}

test "after a panning chord, the pins wait for ticks and for power" {
  with_server("--rows=1 --columns=2 --power=1 --manual --pan-keys", () => {
    script([reflow(true), write(0, 1, braille("aa cc")), tick(2)])
    tap_key([10])
    expect_view((0, 3), no_view)
    expect_pins(["aa"])
    expect status().moving_pins == 2
    for expected in ["ca", "cc"] {
      script([tick(1)])
      expect_pins([expected])
    }
  })
}

test "a panning chord wakes the timer, and a key that's held doesn't repeat" {
  with_server("--rows=1 --columns=2 --pan-keys", () => {
    script([reflow(true), write(0, 1, braille("aa cc"))])
    wait(300ms)
    expect_pins(["aa"])
    tap_key([10])
    wait(300ms)
    expect_pins(["cc"])

    script([press([9])])
    wait(30s)
    expect_pins(["cc"])
    script([frame('A', [])])
    wait(300ms)
    expect_pins(["aa"])
  })
}

test "without the option, keys 9 and 10 don't pan" {
  with_server(two_rows, () => {
    write_six_words()
    tap_key([10])
    expect_view((0, 0), (0, 14))
    script([forward()])
    tap_key([9])
    expect_view((0, 14), (1, 0))
  })
}

test "a panning chord is accepted and reported once, even if there's nowhere to pan" {
  with_server("{two_rows} --pan-keys", () => {
    write_six_words()
    expect send("listener", listen_from(0)) == listening(0)
    ending = each(release([9]), frame('A', []))
    script([press([9]), ending])
    expect_view((0, 0), (0, 14))
    for _ in 0..3 { tap_key([10]) }

    expect_view((1, 0), no_view)
    expect send("listener", [])
      == concat([chord(0, 0x200), chord(1, 0x400), chord(2, 0x400), chord(3, 0x400)])
  })
}

test "a panning chord wakes a listener that's idle, with no other request" {
  with_server("--rows=1 --columns=2 --manual --pan-keys", () => {
    expect send("listener", frame('E', [])) == listening(0)
    script([write(0, 1, braille("abcd"))])
    wait(1s)
    script([press([10]), each(release([10]), frame('A', []))])
    expect send("listener", []) == chord(0, 0x400)
    expect_view((0, 2), no_view)
  })
}

test "a refused request neither spoils a panning chord nor repeats it" {
  with_server("{two_rows} --pan-keys", () => {
    write_six_words()
    expect send("a", concat([press([10]), press([10]), press([2, 0]), release([9])]))
      == concat([done, key_already_down, out_of_range, key_not_down])
    expect send("a", concat([release([10]), release([10]), frame('A', [])]))
      == concat([done, key_not_down, done])
    expect_view((0, 14), (1, 0))
  })
}

test "callers that end a panning chord at once pan once, before any of them is answered" {
  with_server("{two_rows} --pan-keys", () => {
    write_six_words()
    script([press([10])])
    replies = simulate(only: [], () => tasks.map_index(4, i => {
      ending = if i % 2 == 0 { release([10]) } else { frame('A', []) }
      send("client-{i}", ending + frame('V', []))
    }))

    expect replies.all(reply => reply.ends_with(view_frame((0, 14), (1, 0))))
    expect send("listener", listen_from(0)) == listening(0) + chord(0, 0x400)
  })
}

// ## Against the slow model

fn key_bytes(key: KeyId) -> List<u8> {
  match key {
    :numbered(number) => [number]
    :cursor(spot) => [spot.row, spot.column]
  }
}

fn command_frame(command: Command) -> List<u8> {
  match command {
    :write(row, line) => write(u8(row), line.revision, line.patterns)
    :tick(count) => tick(count)
    :set_finger(spot, some(touch)) => finger(spot.row, spot.column, touch.pressed_pins)
    :set_finger(spot, none) => lift(spot.row, spot.column)
    :set_failed(spot, true) => break_cell(spot.row, spot.column)
    :set_failed(spot, false) => repair_cell(spot.row, spot.column)
    :set_reflowing(is_on) => reflow(is_on)
    :pan(:forward) => forward()
    :pan(:back) => back()
    :go_to(position) => go_to(u8(position.row), u16(position.offset), position.revision)
    :press(key) => press(key_bytes(key))
    :release(key) => release(key_bytes(key))
    :release_all => frame('A', [])
  }
}

fn cursor_bytes(request: CursorRequest) -> List<u8> {
  condition: u8 = match request.condition {
    :settled => settled
    :changing => changing
    :failed => failed
  }

  position = request.source.map(at => source(u8(at.row), u16(at.offset), at.revision)) else nowhere
  concat([[request.spot.row, request.spot.column, condition], position])
}

fn model_reply(edit model: Model, command: Command) -> List<u8> {
  model.apply(command) catch refusal { return frame('x', [refusal.code]) }
  frame('o', [])
}

fn model_options(has_pan_keys: Bool) -> Text {
  size = "--rows={height} --columns={width}"
  if has_pan_keys { "{size} --pan-keys" } else { size }
}

test "every byte that the server sends agrees with the model" (seed: u64) {
  has_pan_keys = each(false, true)
  with_server("{model_options(has_pan_keys)} --power={pins_per_tick} --manual", () => {
    var rng = random.new(seed), model = Model(has_pan_keys)
    expect send("a", listen_from(0)) == listening(0)
    for step in 0..120 {
      command = model.random_command(edit rng, step)
      number = model.chords.size
      var expected = model_reply(edit model, command)
      if model.chords.get(number) is some(ended) {
        expected += chord(u64(number), ended.keys, ended.cursors.flat_map(cursor_bytes))
      }

      expected += frame('p', model.cells.map(cell => cell.pins)) + status_frame(model.status())
      expected += view_frame(model.view, model.view_ahead() else no_view)
      queries = concat([frame('P', []), frame('S', []), frame('V', [])])
      expect send("a", command_frame(command) + queries) == expected
    }
  })
}

// The timer has come to rest before each command, so it's that command which has to wake it.
test "under the timer, each pin that can move does, whichever request let it" (seed: u64) {
  has_pan_keys = each(false, true)
  with_server("{model_options(has_pan_keys)} --power=200", () => {
    var rng = random.new(seed), model = Model(has_pan_keys)
    for step in 0..120 {
      command = model.random_command(edit rng, step)
      if command is :tick(_) { continue }
      expect send("a", command_frame(command)) == model_reply(edit model, command)
      wait(20ms)
      while model.status().moving_pins > 0 { model.apply(:tick(1)) }

      expect send("a", frame('P', [])) == frame('p', model.cells.map(cell => cell.pins))
    }
  })
}
