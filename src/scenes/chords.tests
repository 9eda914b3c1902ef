// Keys, the chords that they make, and the listeners that are sent those.
import tasks
import server/scenarios { close, wait, write_bytes }
import ./harness { script, send, small_display, tap_key, with_server }
import ./wire {
  chord, done, frame, key_already_down, key_not_down, listen_from, listening, out_of_range, press,
  release,
}

with scenarios

test "a chord reaches each listener once, when its last key comes up" {
  with_server(small_display, () => {
    for name in ["a", "b"] { expect send(name, frame('E', [])) == listening(0) }

    script([press([0]), press([8]), release([0])])
    expect send("a", []).is_empty()
    script([release([8])])
    for name in ["a", "b"] { expect send(name, []) == chord(0, 0x101) }

    // A silent connection times out, unless it's listening.
    wait(5m)
    expect write_bytes("script", [], 1s).is_closed()
    close("script")
    tap_key([1])
    expect send("a", []) == chord(1, 2)
  })
}

test "a repeated press or release makes no second chord" {
  with_server(small_display, () => {
    expect send("a", concat([listen_from(0), press([0]), press([0]), release([0]), release([0])]))
      == concat([listening(0), done, key_already_down, done, chord(0, 1), key_not_down])
  })
}

test "a listener that reconnects carries on from the number that it asks for" {
  with_server(small_display, () => {
    tap_key([0])
    expect send("a", listen_from(0)) == listening(0) + chord(0, 1)
    close("a")
    script([press([1]), release([1]), press([2]), release([2])])
    expect send("a", listen_from(1)) == listening(1) + chord(1, 2) + chord(2, 4)
    expect send("new", frame('E', [])) == listening(3)
    expect send("new", listen_from(each(4, u64.max_value()))) == out_of_range
  })
}

test "a chord's number is taken whole" {
  with_server(small_display, () => {
    for _ in 0..300 { tap_key([0]) }

    expect send("a", listen_from(298)) == concat([listening(298), chord(298, 1), chord(299, 1)])
    expect send("b", listen_from(4_294_967_296)) == out_of_range
  })
}

test "a listener that's halfway through a frame still gets chords" {
  with_server(small_display, () => {
    expect send("a", concat([listen_from(0), "T\0"])) == listening(0)
    tap_key([0])
    expect send("a", []) == chord(0, 1)
    expect send("a", [2, 0, 1]) == done
  })
}

test "a listener that stops halfway through a frame is closed, even while chords come" {
  with_server(small_display, () => {
    expect send("a", concat([listen_from(0), "T\0"])) == listening(0)
    for _ in 0..2 {
      wait(25s)
      tap_key([0])
    }

    before = write_bytes("a", [], 200ms)
    expect before.bytes() == chord(0, 1) + chord(1, 1) and not before.is_closed()
    wait(10s)
    expect write_bytes("a", [], 200ms).is_closed()
  })
}

test "a listener that stops reading is dropped, and can come back for the rest" {
  with_server(small_display, () => {
    count = 6000  // enough to fill the connection
    expect send("a", listen_from(0)) == listening(0)
    for _ in 0..6 {
      script(List.filled_by(count / 3, i => frame(if i % 2 == 0 { 'D' } else { 'U' }, [0])))
    }

    wait(70s)
    all_chords = List.filled_by(count, number => chord(u64(number), 1))
    heard = send("a", [])
    whole = heard.size / chord(0, 1).size
    expect whole < count and all_chords.join([]).starts_with(heard)
    close("a")
    expect send("a", listen_from(u64(whole)))
      == listening(u64(whole)) + all_chords[whole..].join([])
  })
}

test "keys that a lost script left down can all be released" {
  with_server(small_display, () => {
    script([press([0]), press([1])])
    close("script")
    script([frame('A', []), frame('A', [])])
    expect send("a", listen_from(0)) == listening(0) + chord(0, 3)
  })
}

test "callers that release a chord's keys at once end it once" {
  with_server(small_display, () => {
    expect send("a", listen_from(0)) == listening(0)
    script([press([0]), press([1])])
    replies =
      simulate(only: [], () => tasks.map_index(4, i => send("client-{i}", release([u8(i % 2)]))))
    expect replies.count(reply => reply == done) == 2
    expect send("a", []) == chord(0, 3)
  })
}

test "listeners that join while chords are being typed get each one once" {
  with_server(small_display, () => {
    received = simulate(only: [], () => tasks.map_index(3, i => {
      typing = press([0]) + release([0])
      send("client-{i}", if i == 0 { typing + typing + typing } else { listen_from(0) })
    }))

    expected = concat([listening(0), chord(0, 1), chord(1, 1), chord(2, 1)])
    expect received[0] == done.repeat(6)
    for i in 1..3 { expect received[i] + send("client-{i}", []) == expected }
  })
}

test "asking to listen again repeats no chord, and a refusal doesn't stop them" {
  with_server(small_display, () => {
    expect send("a", listen_from(0)) == listening(0)
    tap_key([0])
    expect send("a", frame('E', [])) == chord(0, 1) + listening(1)
    expect send("a", listen_from(2)) == out_of_range
    tap_key([1])
    expect send("a", []) == chord(1, 2)
  })
}

test "a listener can ask for earlier chords again, on the same connection" {
  with_server(small_display, () => {
    expect send("a", frame('E', [])) == listening(0)
    for key in 0..3 { tap_key([u8(key)]) }

    expect send("a", []) == concat([chord(0, 1), chord(1, 2), chord(2, 4)])
    expect send("a", listen_from(1)) == concat([listening(1), chord(1, 2), chord(2, 4)])
    tap_key([3])
    expect send("a", []) == chord(3, 8)
    expect send("a", []).is_empty()
  })
}
