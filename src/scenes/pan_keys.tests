// Panning from the reader's keys, under `--pan-keys`.
import tasks
import server/scenarios { wait }
import ./harness {
  expect_pins, expect_view, script, send, settle, status, tap_key, two_rows, with_server,
  write_six_words,
}
import ./wire {
  braille, chord, done, forward, frame, go_to, key_already_down, key_not_down, listen_from,
  listening, no_view, out_of_range, press, reflow, release, tick, view_frame, write,
}

with scenarios

test "a panning key pans when its chord ends, whoever ends it and however" {
  with_server("{two_rows} --pan-keys", () => {
    write_six_words()
    script([press([10]), tick(100)])
    expect_view((0, 0), (0, 14))
    settle()
    expect_pins(["one two", "three"])
    expect status().hidden_characters == 16
    script([release([10])])
    expect_view((0, 14), (1, 0))
    settle()
    expect_pins(["four", "five six"])
    expect status().hidden_characters == 16

    tap_key([10])
    expect_view((1, 0), no_view)
    settle()
    expect_pins(["  ok end", ""])
    expect status().hidden_characters == 22
    script([press([9])])
    expect send("other", frame('A', [])) == done
    expect_view((0, 14), (1, 0))
  })
}

test "a chord with any other key in it doesn't pan" {
  with_server("{two_rows} --pan-keys", () => {
    write_six_words()
    tap_key([10])
    others: List<List<u8>> = [[0], [9], [0, 0]]
    for other in others {
      script([press([10]), press(other), release(other), release([10])])
      expect_view((0, 14), (1, 0))
    }

    tap_key([11])
    expect_view((0, 14), (1, 0))
    script([press([0, 0]), press([9]), release([0, 0]), frame('A', [])])
    expect_view((0, 14), (1, 0))
  })
}

test "a panning chord starts from the view as it is when the chord ends" {
  with_server("{two_rows} --pan-keys", () => {
    write_six_words()
    tap_key([10])
    script([press([10]), go_to(0, 8, 1), release([10])])
    expect_view((0, 19), no_view)
    settle()
    expect_pins(["five six", "  ok end"])
    expect status().hidden_characters == 15
  })
}

test "with reflowing off, the panning keys move all rows by the display's width" {
  with_server("--rows=2 --columns=4 --manual --pan-keys", () => {
    script([write(0, 1, braille("ab")), write(1, 1, braille("cdefghijk"))])
    tap_key([10])
    expect_view((0, 4), (0, 8))
    tap_key([10])
    expect_view((0, 8), no_view)
    tap_key([9])
    expect_view((0, 4), (0, 8))
    settle()
    expect_pins(["", "ghij"])
    expect status().hidden_characters == 7
  })
}

test "after a panning chord, the pins wait for ticks and for power" {
  with_server("--rows=1 --columns=2 --power=1 --manual --pan-keys", () => {
    script([reflow(true), write(0, 1, braille("aa cc")), tick(2)])
    tap_key([10])
    expect_view((0, 3), no_view)
    expect_pins(["aa"])
    expect status().moving_pins == 2
    for expected in ["ca", "cc"] {
      script([tick(1)])
      expect_pins([expected])
    }
  })
}

test "a panning chord wakes the timer, and a key that's held doesn't repeat" {
  with_server("--rows=1 --columns=2 --pan-keys", () => {
    script([reflow(true), write(0, 1, braille("aa cc"))])
    wait(300ms)
    expect_pins(["aa"])
    tap_key([10])
    wait(300ms)
    expect_pins(["cc"])

    script([press([9])])
    wait(30s)
    expect_pins(["cc"])
    script([frame('A', [])])
    wait(300ms)
    expect_pins(["aa"])
  })
}

test "without the option, keys 9 and 10 don't pan" {
  with_server(two_rows, () => {
    write_six_words()
    tap_key([10])
    expect_view((0, 0), (0, 14))
    script([forward()])
    tap_key([9])
    expect_view((0, 14), (1, 0))
  })
}

test "a panning chord is accepted and reported once, even if there's nowhere to pan" {
  with_server("{two_rows} --pan-keys", () => {
    write_six_words()
    expect send("listener", listen_from(0)) == listening(0)
    ending = each(release([9]), frame('A', []))
    script([press([9]), ending])
    expect_view((0, 0), (0, 14))
    for _ in 0..3 { tap_key([10]) }

    expect_view((1, 0), no_view)
    expect send("listener", [])
      == concat([chord(0, 0x200), chord(1, 0x400), chord(2, 0x400), chord(3, 0x400)])
  })
}

test "a panning chord wakes a listener that's idle, with no other request" {
  with_server("--rows=1 --columns=2 --manual --pan-keys", () => {
    expect send("listener", frame('E', [])) == listening(0)
    script([write(0, 1, braille("abcd"))])
    wait(1s)
    script([press([10]), each(release([10]), frame('A', []))])
    expect send("listener", []) == chord(0, 0x400)
    expect_view((0, 2), no_view)
  })
}

test "a refused request neither spoils a panning chord nor repeats it" {
  with_server("{two_rows} --pan-keys", () => {
    write_six_words()
    expect send("a", concat([press([10]), press([10]), press([2, 0]), release([9])]))
      == concat([done, key_already_down, out_of_range, key_not_down])
    expect send("a", concat([release([10]), release([10]), frame('A', [])]))
      == concat([done, key_not_down, done])
    expect_view((0, 14), (1, 0))
  })
}

test "callers that end a panning chord at once pan once, before any of them is answered" {
  with_server("{two_rows} --pan-keys", () => {
    write_six_words()
    script([press([10])])
    replies = simulate(only: [], () => tasks.map_index(4, i => {
      ending = if i % 2 == 0 { release([10]) } else { frame('A', []) }
      send("client-{i}", ending + frame('V', []))
    }))

    expect replies.all(reply => reply.ends_with(view_frame((0, 14), (1, 0))))
    expect send("listener", listen_from(0)) == listening(0) + chord(0, 0x400)
  })
}
