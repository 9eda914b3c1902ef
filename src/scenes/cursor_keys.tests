// What a cursor key reports of the cell above it.
import server/scenarios
import ../protocol { Status }
import ./harness {
  cursor_request, expect_pins, script, send, settle, small_display, status, with_server,
}
import ./wire {
  braille, break_cell, changing, chord, failed, forward, frame, key_not_down, listen_from,
  listening, nowhere, out_of_range, press, reflow, release, settled, source, tick, too_many_keys,
  write,
}

with scenarios

test "a cursor key reports where a reflowed character came from" {
  with_server(small_display, () => {
    script([write(0, 7, [1, 0, 9, 1, 3]), write(1, 8, [5, 5]), break_cell(0, 3), tick(9)])
    expect cursor_request(0, 4) == (settled, source(0, 4, 7))
    expect cursor_request(0, 3) == (failed, source(0, 3, 7))
    script([reflow(true), tick(9)])
    expect cursor_request(1, 2) == (settled, source(0, 4, 7))
    expect cursor_request(2, 1) == (settled, source(1, 1, 8))
    expect cursor_request(0, 1) == (settled, source(0, 1, 7))
    expect cursor_request(0, 3) == (failed, nowhere)
    expect cursor_request(0, 4) == (settled, nowhere)
    expect send("a", press([3, 0])) == out_of_range
  })
}

test "a cursor key reports the old character until the new one has formed" {
  with_server(small_display, () => {
    script([write(0, 1, [1, 1]), tick(1), write(0, 2, [0xff, 1])])
    expect cursor_request(0, 0) == (changing, source(0, 0, 1))
    expect cursor_request(0, 1) == (settled, source(0, 1, 2))
    script([tick(1)])
    expect cursor_request(0, 0) == (changing, source(0, 0, 1))
    script([tick(1)])
    expect cursor_request(0, 0) == (settled, source(0, 0, 2))
  })
}

test "just after a pan, a cell that already has its new pattern reports the new character" {
  with_server("--rows=1 --columns=3 --manual", () => {
    script([reflow(true), write(0, 1, braille("cat bad"))])
    settle()
    script([forward()])
    expect_pins(["cat"])
    expect status() is Status { moving_pins: 5, held_pins: 0, hidden_characters: 3, .. }
    expect cursor_request(0, 0) == (changing, source(0, 0, 1))
    expect cursor_request(0, 1) == (settled, source(0, 5, 1))
    expect cursor_request(0, 2) == (changing, source(0, 2, 1))
  })
}

test "cursor keys join a chord with what was above them when they first went down" {
  with_server(small_display, () => {
    script([write(0, 1, [1, 1]), tick(1), press([8]), press([0, 1]), release([0, 1])])
    script([write(0, 2, [2, 2]), tick(1), press([0, 0]), press([0, 1]), frame('A', [])])
    cursors = concat([[0, 1, settled], source(0, 1, 1), [0, 0, settled], source(0, 0, 2)])
    expect send("a", listen_from(0)) == listening(0) + chord(0, 0x100, cursors)
  })
}

test "a full chord refuses another cursor key, but not one that it already has" {
  with_server("--columns=128 --manual", () => {
    script(List.filled_by(128, column => press([0, u8(column)])))
    expect send("a", press([1, 0]) + release([1, 0])) == concat([too_many_keys, key_not_down])
    script([release([0, 5]), press([0, 5]), frame('A', [])])
    cursors = List.filled_by(128, column => concat([[0, u8(column), settled], nowhere]))
    expect send("a", listen_from(0)) == listening(0) + chord(0, 0, cursors.join([]))
  })
}
