// The view, and the requests that move it.
import tasks
import server/scenarios
import ../protocol { Status }
import ./harness {
  cursor_request, expect_pins, expect_view, script, send, settle, status, two_rows, with_server,
  write_six_words,
}
import ./wire {
  back, braille, break_cell, changing, done, finger, forward, go_to, lift, no_view, nowhere,
  nowhere_to_pan, out_of_range, reflow, repair_cell, settled, source, wrong_revision, tick, write,
}

with scenarios

// ## The view

test "a caller can put the view at a position, in just the revision that its row has" {
  with_server("--rows=4 --columns=8 --manual", () => {
    script([write(1, 70_000, braille("a".repeat(4093) + "bcd")), write(2, 1, braille("ef"))])
    expect send("a", go_to(1, 4094, each(0, 4464, 69_999, 70_001))) == wrong_revision
    expect send("a", each(go_to(4, 0, 0), go_to(1, 4096, 70_000), go_to(1, 4096, 9)))
      == out_of_range
    settle()
    expect_pins(["", "aaaaaaaa", "ef", ""])
    expect status().hidden_characters == 4088

    script([go_to(1, 4094, 70_000)])
    settle()
    expect_pins(["cd", "", "", ""])
    expect status().hidden_characters == 4096
    expect cursor_request(0, 1) == (settled, source(1, 4095, 70_000))
    script([reflow(true)])
    settle()
    expect_pins(["cd", "ef", "", ""])
    expect status().hidden_characters == 4094
    expect cursor_request(1, 1) == (settled, source(2, 1, 1))

    script([go_to(0, 4095, 0)])  // A row that was never written has revision 0.
    settle()
    expect_pins(["", "aaaaaaaa", "aaaaaaaa", "aaaaaaaa"])
    expect status().hidden_characters == 4074
  })
}

test "the display reports its view, and where panning forward would go" {
  with_server("--rows=4 --columns=8 --manual", () => {
    expect_view((0, 0), no_view)
    script([write(1, 1, braille("a".repeat(4096))), go_to(1, 4000, 1)])
    expect_view((1, 4000), (1, 4008))
    script([reflow(true)])
    expect_view((1, 4000), (1, 4032))
    script([go_to(1, 4087, 1)])
    expect_view((1, 4087), no_view)
    script([reflow(false)])
    expect_view((1, 4087), (1, 4095))
    script([go_to(1, 4088, 1)])
    expect_view((1, 4088), no_view)
  })
}

// ## Panning

test "panning forward shows whole words, and keeps a row's indent" {
  with_server(two_rows, () => {
    write_six_words()
    settle()
    expect_pins(["one two", "three"])
    expect status().hidden_characters == 16
    expect_view((0, 0), (0, 14))
    expect send("a", back()) == nowhere_to_pan

    script([forward()])
    settle()
    expect_pins(["four", "five six"])
    expect status().hidden_characters == 16
    expect_view((0, 14), (1, 0))
    expect cursor_request(1, 0) == (settled, source(0, 19, 1))

    script([forward()])
    settle()
    expect_pins(["  ok end", ""])
    expect status().hidden_characters == 22
    expect_view((1, 0), no_view)
    expect cursor_request(0, 2) == (settled, source(1, 2, 1))
    expect send("a", forward()) == nowhere_to_pan
  })
}

test "panning back goes to a view that panning forward from the start would reach" {
  with_server(two_rows, () => {
    write_six_words()
    script([forward(), forward(), back()])
    expect_view((0, 14), (1, 0))
    script([back()])
    expect_view((0, 0), (0, 14))

    script([go_to(0, 10, 1)])
    settle()
    expect_pins(["ree four", "five six"])
    expect status().hidden_characters == 13
    script([back()])
    expect_view((0, 0), (0, 14))

    script([go_to(0, 19, 1)])
    settle()
    expect_pins(["five six", "  ok end"])
    expect status().hidden_characters == 15
    script([back()])
    expect_view((0, 14), (1, 0))
  })
}

test "refusals, failures, repairs and writes leave the view alone, even past its row's end" {
  with_server(two_rows, () => {
    write_six_words()
    script([forward()])
    expect send("a", go_to(0, 0, 0) + go_to(0, 0, 2)) == wrong_revision.repeat(2)
    expect send("a", go_to(2, 0, 9) + go_to(0, 4096, 1)) == out_of_range.repeat(2)

    // The failed cell's pins are stuck at the u.
    settle()
    expect_pins(["four", "five six"])
    expect status().hidden_characters == 16
    script([break_cell(0, 2)])
    settle()
    expect_pins(["  ufour", "five six"])
    expect status().hidden_characters == 16
    expect_view((0, 14), (1, 0))

    script([repair_cell(0, 2), write(0, 2, braille("hi"))])
    settle()
    expect_pins(["", "  ok end"])
    expect status().hidden_characters == 2
    expect_view((0, 14), no_view)
    expect cursor_request(0, 0) == (settled, nowhere)
    expect cursor_request(1, 2) == (settled, source(1, 2, 1))

    script([back()])
    expect_view((0, 0), no_view)
    settle()
    expect_pins(["hi", "  ok end"])
    expect status().hidden_characters == 0
  })
}

test "with reflowing off, panning moves all rows by the display's width" {
  with_server("--rows=2 --columns=4 --manual", () => {
    script([write(0, 1, braille("ab")), write(1, 1, braille("cdefghijk       ")), forward()])
    expect_view((0, 4), (0, 8))
    settle()
    expect_pins(["", "ghij"])
    expect status().hidden_characters == 7
    expect cursor_request(1, 1) == (settled, source(1, 5, 1))

    script([forward()])
    expect_view((0, 8), no_view)
    settle()
    expect_pins(["", "k"])
    expect status().hidden_characters == 10
    expect send("a", forward()) == nowhere_to_pan

    script([go_to(1, 2, 1)])
    settle()
    expect_pins(["efgh", ""])
    expect status().hidden_characters == 7
    script([reflow(true)])
    settle()
    expect_pins(["efgh", "ijk"])
    expect status().hidden_characters == 4

    script([reflow(false), back()])
    expect_view((1, 0), (1, 4))
    script([back()])
    expect_view((0, 0), (0, 4))
    expect send("a", back()) == nowhere_to_pan
  })
}

test "panning goes around failed cells, and only back to the start once all have failed" {
  with_server("--rows=1 --columns=4 --manual", () => {
    script([reflow(true), break_cell(0, 1), write(0, 1, braille("abcde fg"))])
    settle()
    expect_pins(["a bc"])
    expect status().hidden_characters == 4
    script([forward()])
    expect_view((0, 3), (0, 6))
    settle()
    expect_pins(["  de"])
    expect status().hidden_characters == 5
    script([forward()])
    expect_view((0, 6), no_view)
    settle()
    expect_pins(["  fg"])
    expect status().hidden_characters == 5

    script([back(), break_cell(0, 0), break_cell(0, 2), break_cell(0, 3)])
    expect_view((0, 3), no_view)
    expect send("a", forward()) == nowhere_to_pan
    script([back()])
    expect_view((0, 0), no_view)
  })
}

test "forward goes to a row's start only if not even its indent has a cell" {
  with_server("--rows=3 --columns=4 --manual", () => {
    script([reflow(true), write(0, 1, braille("aaaa bbbb")), write(1, 1, braille("  ccc"))])
    expect_view((0, 0), (1, 2))
    script(List.filled_by(4, column => break_cell(2, u8(column))))
    expect_view((0, 0), (1, 0))
  })
}

test "after a pan, the pins follow under the usual rules for power and fingers" {
  with_server("--rows=1 --columns=2 --power=1 --manual", () => {
    script([reflow(true), write(0, 1, braille("aa cc")), tick(2), finger(0, 0, 0xff), forward()])
    expect_pins(["aa"])
    expect status() is Status { moving_pins: 1, held_pins: 1, .. }
    expect cursor_request(0, 1) == (changing, source(0, 1, 1))

    script([tick(1)])
    expect_pins(["ac"])
    expect cursor_request(0, 1) == (settled, source(0, 4, 1))
    expect cursor_request(0, 0) == (changing, source(0, 0, 1))

    script([lift(0, 0), tick(1)])
    expect_pins(["cc"])
    expect cursor_request(0, 0) == (settled, source(0, 3, 1))
  })
}

test "callers that pan at once each move the shared view by one screenful" {
  with_server(two_rows, () => {
    write_six_words()
    replies = simulate(only: [], () => tasks.map_index(3, i => send("client-{i}", forward())))
    expect replies.count(reply => reply == done) == 2 and replies.has(copy nowhere_to_pan.bytes)
    expect_view((1, 0), no_view)
  })
}
