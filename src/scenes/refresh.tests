// How the pins move: the power limit, the timer and the reader's fingers.
import tasks
import server/scenarios { checkpoint, close, wait }
import ../protocol { Status }
import ./harness {
  expect_pins, script, send, settle, small_display, status, timed_display, with_server,
}
import ./wire { braille, done, finger, frame, lift, not_manual, out_of_range, tick, write }

with scenarios

// ## Power

test "pins rise a few at a time, and the display reports the ones that really have" {
  with_server(small_display, () => {
    script([write(0, 1, [0x3f]), write(2, 7, [0, 0x07])])
    expect_pins(["", "", ""])
    script([tick(1)])
    expect_pins(["⠏", "", ""])
    expect status()
      == Status { moving_pins: 5, held_pins: 0, hidden_characters: 0, revisions: [1, 0, 7] }
    script([tick(1)])
    expect_pins(["⠿", "", " ⠃"])
    script([tick(1)])
    expect_pins(["⠿", "", " ⠇"])
  })
}

test "a count of ticks is taken whole" {
  with_server("--manual --power=1", () => {
    script([write(0, 1, List.filled(40, u8(0xff))), tick(300)])
    expect status().moving_pins == 20
  })
}

test "the timer moves pins at a steady rate, and saves up no power while it rests" {
  with_server(timed_display, () => {
    wait(35s)
    script([write(0, 1, [0xff, 0xff])])
    expect send("a", tick(1)) == not_manual
    wait(5s)
    for expected in ["", "⠏", "⣿", "⣿⠏", "⣿⣿"] {
      expect_pins([expected, "", ""])
      wait(10s)
    }
  })
}

test "busy callers neither hurry the timer nor hold it up" {
  with_server(timed_display, () => {
    start = checkpoint()
    script([write(0, 1, [0xff, 0xff, 0xff])])
    for round in 1..=12 {
      wait(3s)
      replies = tasks.map_index(3, i => send("client-{i}", finger(1, u8(i), u8(round))))
      expect replies.all(reply => reply == done)
      ticks = (checkpoint().at - start.at) / 10_000
      expect_pins(["⣿".repeat(ticks / 2) + "⠏".repeat(ticks % 2), "", ""])
    }
  })
}

// ## Fingers

fn fill_each_row() {
  script([write(0, 1, [0xff]), write(1, 1, [0xff]), write(2, 1, [0xff])])
}

test "the refresh starts at the finger, and follows it when it moves" {
  with_server(small_display, () => {
    fill_each_row()
    script([finger(2, 5, 0), tick(3)])
    expect_pins(["", "⠏", "⣿"])
    script([finger(0, 5, 0), lift(2, 5), tick(1)])
    expect_pins(["⠏", "⠏", "⣿"])
  })
}

test "with two fingers, both of their rows come first, and the upper wins the tie" {
  with_server(small_display, () => {
    fill_each_row()
    script([finger(2, 0, 0), finger(0, 0, 0), tick(3)])
    expect_pins(["⣿", "", "⠏"])
  })
}

test "held pins don't hold up the rest, and are retried with the newest text" {
  with_server(small_display, () => {
    fill_each_row()
    script([finger(0, 0, 0xff), tick(4)])
    expect_pins(["", "⣿", "⣿"])
    expect status() is Status { moving_pins: 0, held_pins: 8, .. }
    script([write(0, 2, [1]), lift(0, 0), tick(1)])
    expect_pins(["⠁", "⣿", "⣿"])
  })
}

test "the timer retries a held pin however long it was held" {
  with_server(timed_display, () => {
    script([finger(0, 0, 1), write(0, 1, [3])])
    wait(50s)
    expect_pins(["⠂", "", ""])
    script([finger(0, 0, 0)])
    wait(11s)
    expect_pins(["⠃", "", ""])
  })
}

test "a finger outlasts its connection and `A`, until it's lifted" {
  with_server("--rows=1 --columns=4 --manual", () => {
    expect send("dropped", finger(0, 0, 0xff)) == done
    close("dropped")
    script([frame('A', []), write(0, 1, braille("cart"))])
    settle()
    expect_pins([" art"])
    expect status() is Status { moving_pins: 0, held_pins: 2, hidden_characters: 0, .. }

    script([lift(0, 0)])
    settle()
    expect_pins(["cart"])
    expect status().held_pins == 0
  })
}

test "a finger has to be on the display" {
  with_server(small_display, () => {
    expect send("a", each(finger(3, 0, 0), finger(0, 6, 0), lift(255, 255))) == out_of_range
  })
}
