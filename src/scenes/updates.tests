// Writes, and which revision of a row wins.
import tasks
import server/scenarios
import ./harness { cursor_request, expect_pins, script, send, small_display, status, with_server }
import ./wire { braille, done, settled, source, wrong_revision, tick, write }

with scenarios

test "each row takes only a higher revision, whoever sends it" {
  with_server(small_display, () => {
    expect send("a", write(0, 5, [1])) == done
    expect send("b", write(0, 4, [2])) == wrong_revision
    expect send("b", write(0, 5, [2])) == wrong_revision
    expect send("b", write(1, 4, [2])) == done
    expect send("b", write(0, 6, [2])) == done
  })
}

test "all four bytes of a revision count" {
  with_server("--rows=1 --columns=4 --manual", () => {
    script([write(0, 65_535, braille("a")), write(0, 65_536, braille("b"))])
    script([write(0, 4_294_967_295, braille("c"))])
    expect send("a", write(0, 2_147_483_648, braille("d"))) == wrong_revision
    expect status().revisions == [4_294_967_295]
    script([tick(1)])
    expect_pins(["c"])
    expect cursor_request(0, 0) == (settled, source(0, 0, 4_294_967_295))
  })
}

test "an update that's overtaken halfway never comes back" {
  with_server(small_display, () => {
    script([write(0, 1, [0xff, 0xff, 0xff]), tick(3)])
    expect_pins(["⣿⠏", "", ""])
    script([write(0, 3, [1])])
    expect send("late", write(0, 2, [0xff, 0xff])) == wrong_revision
    script([tick(3)])
    expect_pins(["⠁", "", ""])
    script([tick(100)])
    expect_pins(["⠁", "", ""])
  })
}

test "the newest update wins when callers write at once" {
  with_server(small_display, () => {
    replies = simulate(
      only: [],
      () => tasks.map_index(3, i => send("client-{i}", write(0, u32(i + 1), [u8(i + 1)]))),
    )
    expect replies[2] == done
    script([tick(10)])
    expect_pins(["⠃", "", ""])
  })
}
