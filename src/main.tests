// The options. The other tests that run the whole server are in scenes/, with a file for each
// topic.
import server/scenarios { checkpoint, wait }
import ./scenes/harness { expect_pins, send, small_display, with_server }
import ./scenes/wire { done, frame, write }

with scenarios

test "the display reports its size and power" {
  (options, expected): (Str, [u8; 4]) = each(
    (small_display, [3, 6, 0, 4]),
    ("--rows=1 --columns=1 --power=1", [1, 1, 0, 1]),
    ("--rows=32 --columns=128 --power=65535", [32, 128, 255, 255]),
  )
  with_server(options, () => { expect send("a", frame('I', [])) == frame('i', expected) })
}

test "by default there are 9 rows of 40 cells, and 8 pins move every 10 ms" {
  with_server("", () => {
    expect send("a", frame('I', [])) == frame('i', [9, 40, 0, 8])
    start = checkpoint()
    expect send("a", write(0, 1, List.filled(40, u8(0xff)))) == done
    wait(55ms)
    ticks = (checkpoint().at - start.at) / 10
    expect 0 < ticks < 40
    expect_pins(["⣿".repeat(ticks), "", "", "", "", "", "", "", ""])
  })
}
