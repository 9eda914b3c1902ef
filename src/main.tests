// The options. The other tests that run the whole server are in scenes/, with a file for each
// topic.
import server/scenarios { checkpoint, run_command, wait }
import ./scenes/harness { expect_pins, send, small_display, with_server }
import ./scenes/wire { done, frame, write }

with scenarios

test "the display reports its size and power" {
  (options, expected): (Str, [u8; 4]) = each(
    (small_display, [3, 6, 0, 4]),
    ("--rows=1 --columns=1 --power=1", [1, 1, 0, 1]),
    ("--rows=32 --columns=128 --power=65535", [32, 128, 255, 255]),
  )
  with_server(options, () => { expect send("a", frame('I', [])) == frame('i', expected) })
}

test "by default there are 9 rows of 40 cells, and 8 pins move every 10 ms" {
  with_server("", () => {
    expect send("a", frame('I', [])) == frame('i', [9, 40, 0, 8])
    start = checkpoint()
    expect send("a", write(0, 1, List.filled(40, u8(0xff)))) == done
    wait(55ms)
    ticks = (checkpoint().at - start.at) / 10
    expect 0 < ticks < 40
    expect_pins(["⣿".repeat(ticks), "", "", "", "", "", "", "", ""])
  })
}

test "an option that's out of range is named, and the program exits with 2" {
  with_server("", () => {
    option =
      each("--rows 0", "--rows 33", "--columns 0", "--columns 129", "--power 0", "--tick 0ms")
    refused = run_command("--port 8091 {option}")
    expect refused.exit_code == 2 and refused.stderr.contains(option.cut(' ').0)
    expect not refused.stdout.contains("listening") and not refused.stderr.contains("listening")
  })
}

test "a second copy on the same port exits with 1, and the first carries on" {
  with_server(small_display, () => {
    expect run_command("--port 8090").exit_code == 1
    expect send("a", frame('I', [])) == frame('i', [3, 6, 0, 4])
  })
}
