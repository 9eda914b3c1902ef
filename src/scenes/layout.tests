// Where text goes when cells fail, or rows wrap. src/reflow.tests has the finer cases of reflowing.
import server/scenarios { wait }
import ../protocol { Status }
import ./harness {
  cursor_request, expect_pins, script, send, settle, small_display, status, with_server,
}
import ./wire {
  braille, break_cell, changing, failed, nowhere, out_of_range, reflow, repair_cell, settled,
  source, wrong_revision, tick, write,
}

with scenarios

// ## Failed cells

test "a failed cell sticks and hides its character, until it's repaired" {
  with_server(small_display, () => {
    script([write(0, 1, [1, 1, 1]), tick(1), break_cell(0, 1)])
    script([write(0, 2, [3, 3, 3, 0, 0, 0, 0, 3]), tick(9)])
    expect_pins(["⠃⠁⠃", "", ""])
    expect status().hidden_characters == 2
    script([repair_cell(0, 1), tick(1)])
    expect_pins(["⠃⠃⠃", "", ""])
    expect status().hidden_characters == 1
    expect send("a", break_cell(0, 6)) == out_of_range
  })
}

test "text is reflowed whenever a cell fails or is repaired, or reflowing is switched" {
  with_server(small_display, () => {
    script([reflow(true), write(0, 1, [1, 0, 9, 1, 3]), break_cell(0, 3), tick(9)])
    expect_pins(["⠁", "⠉⠁⠃", ""])
    expect status().hidden_characters == 0
    script([reflow(false), tick(9)])
    expect_pins(["⠁ ⠉ ⠃", "", ""])
    expect status().hidden_characters == 1
    script([reflow(true), tick(9)])
    expect_pins(["⠁", "⠉⠁⠃", ""])
    script([repair_cell(0, 3), tick(9)])
    expect_pins(["⠁ ⠉⠁⠃", "", ""])
  })
}

test "a stuck letter can join a reflowed word, and goes once its cell is repaired" {
  with_server("--rows=1 --columns=4 --manual", () => {
    script([reflow(true), write(0, 1, braille("cart"))])
    settle()
    script([break_cell(0, 2), write(0, 2, braille("ca"))])
    settle()
    expect_pins(["car"])
    expect status() is Status { moving_pins: 0, held_pins: 0, hidden_characters: 0, .. }
    expect cursor_request(0, 2) == (failed, nowhere)

    script([repair_cell(0, 2)])
    expect cursor_request(0, 2) == (changing, source(0, 2, 1))
    settle()
    expect_pins(["ca"])
    expect cursor_request(0, 2) == (settled, nowhere)
  })
}

test "the timer wakes when a repair or reflowing lets a pin move" {
  with_server("--rows=1 --columns=4", () => {
    (command, expected) = each((repair_cell(0, 0), "a"), (reflow(true), " a"))
    script([break_cell(0, 0), write(0, 1, braille("a"))])
    wait(300ms)
    expect_pins([""])
    script([command])
    wait(300ms)
    expect_pins([expected])
  })
}

// ## Rows of blanks

test "a row of blanks gives way to wrapped text, and comes back when its row is free" {
  with_server("--rows=4 --columns=8 --manual", () => {
    script([reflow(true), break_cell(0, 5)])
    rows: List<Str> = ["abc defg", "        ", "        ", "ok      "]
    for row, text in rows { script([write(u8(row), 1, braille(text))]) }

    settle()
    expect_pins(["abc", "defg", "", "ok"])
    expect status().hidden_characters == 0
    expect cursor_request(1, 0) == (settled, source(0, 4, 1))
    expect cursor_request(1, 6) == (settled, nowhere)
    expect cursor_request(2, 3) == (settled, source(2, 3, 1))
    expect cursor_request(3, 1) == (settled, source(3, 1, 1))
    expect send("a", write(1, 1, [])) == wrong_revision

    script([reflow(false)])
    settle()
    expect_pins(["abc d fg", "", "", "ok"])
    expect status().hidden_characters == 1
    expect cursor_request(1, 6) == (settled, source(1, 6, 1))

    script([reflow(true), repair_cell(0, 5)])
    settle()
    expect_pins(["abc defg", "", "", "ok"])
    expect status().hidden_characters == 0
    expect cursor_request(1, 6) == (settled, source(1, 6, 1))
  })
}

test "a row of blanks gives way to a row that was pushed down, until it has a character" {
  with_server("--rows=4 --columns=8 --manual", () => {
    script([reflow(true)])
    rows: List<Text> = ["aaaaaa bbbbbb", "dd", " ".repeat(20), "ok"]
    for row, text in rows { script([write(u8(row), 1, braille(text))]) }

    settle()
    expect_pins(["aaaaaa", "bbbbbb", "dd", "ok"])
    expect status().hidden_characters == 0
    expect cursor_request(2, 0) == (settled, source(1, 0, 1))

    script([write(2, 2, braille("  e"))])
    settle()
    expect_pins(["aaaaaa", "bbbbbb", "dd", "  e"])
    expect status().hidden_characters == 2
    expect cursor_request(3, 2) == (settled, source(2, 2, 2))
  })
}
