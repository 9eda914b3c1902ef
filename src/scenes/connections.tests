// Frames, and the connections that they arrive on.
import random
import server/scenarios { close, write_bytes, write_bytes_until }
import ./harness { expect_pins, expect_view, script, send, small_display, status, with_server }
import ./wire {
  done, frame, from_hex, listening, malformed, no_view, out_of_range, press, release, tick, write,
}

with scenarios

test "frames may arrive in pieces, or several at once" {
  with_server(small_display, () => {
    bytes = write(0, 1, [1, 2]) + write(3, 1, [])
    cut = each(1..10)
    expect send("a", bytes[..cut]).is_empty()
    expect send("a", bytes[cut..]) == concat([done, out_of_range])
  })
}

test "a frame that's malformed or too large closes the connection" {
  with_server(small_display, () => {
    bad = each(
      frame('?', []),
      frame('W', [0, 0]),
      frame('P', [0]),
      frame('N', []),
      frame('N', [2]),
      frame('N', [1, 0]),
      frame('V', [0]),
      frame('D', [16]),
      frame('B', [0, 0, 2]),
      frame('G', [0, 0, 0, 0, 0, 0]),
      frame('G', [0, 0, 0, 0, 0, 0, 0, 0]),
      write(0, 1, List.filled(4097, u8(1))),
    )
    reply = write_bytes("a", bad + write(0, 5, []), 1s)
    expect reply.bytes() == malformed and reply.is_closed()
    expect send("b", write(0, 1, List.filled(4096, u8(1)))) == done
  })
}

// Each of these has STUN's magic number, 21 12 a4 42, where a STUN message would.
test "a first request is answered even if it looks like STUN" {
  with_server(small_display, () => {
    expect send("a", from_hex("57 00 06 00 21 12 a4 42 01")) == done
    expect send("b", from_hex("47 00 07 00 00 01 21 12 a4 42")) == done
    expect send("c", from_hex("57 00 07 01 00 00 21 12 a4 42")) == done
    expect send("d", from_hex("45 00 08 00 21 12 a4 42 00 00 00")) == out_of_range
    expect status().revisions == [554_869_826, 8466, 0]
    expect_view((0, 1), no_view)
  })
}

// What a web page can have its visitor's browser open a connection with.
fn browser_openings() -> List<List<u8>> {
  stun = from_hex("00 01 00 00 21 12 a4 42") + List.filled(12, u8(0))
  methods: List<Str> = ["POST", "GET", "PUT", "OPTIONS", "DELETE", "A"]
  methods.map(method => concat(["{method} / HTTP/1.1\r\nHost: localhost\r\n\r\n"])) + [
    from_hex("16 03 01 00 05 01 00 00 01 03"),     // a TLS greeting
    from_hex("16 03 03 02 00 01 00 01 fc 03 03"),  // the start of a longer one
    stun,
    from_hex("00 14") + stun,  // with its size in front, as WebRTC sends it
  ]
}

// A valid frame of any kind. Where its payload may hold any bytes, they're from `noise`.
fn valid_frame(edit rng: random.Rng, noise: [u8]) -> List<u8> {
  flag = u8(rng.below(2))
  frames: List<List<u8>> = [
    frame('W', noise),
    frame('W', noise[..5]),
    frame('G', noise[..7]),
    frame('E', noise[..8]),
    frame('F', noise[..3]),
    frame('B', [noise[0], noise[1], flag]),
    frame("DULT"[rng.below(4)], noise[..2]),
    frame("DURN"[rng.below(4)], [flag]),
    frame("AIPSVE"[rng.below(6)], []),
  ]
  frames[rng.below(frames.size)]
}

test "a valid frame gets the same answer whether or not it's its connection's first" (seed: u64) {
  with_server(small_display, () => {
    var rng = random.new(seed), requests = List<List<u8>>()
    for opening in browser_openings() {
      // The payload has the rest of the opening in its usual place, or all of it a little later.
      for from in 0..8 {
        shifted = (List.filled(4, u8(0)) + opening)[from..] + List.filled(4, u8(0))
        requests.push(valid_frame(edit rng, shifted))
      }
    }

    var answers = List<List<u8>>()
    for request in requests {
      _ = send("a", frame('I', []))
      answers.push(send("a", request))
      close("a")
    }

    scenarios.kill()
    scenarios.start([])
    for i, request in requests {
      cut = rng.below(request.size)
      expect send("a", request[..cut]).is_empty()
      answer = send("a", request[cut..])
      expect answer == answers[i] and not answer.is_empty() and answer != malformed
      close("a")
    }
  })
}

test "a connection that opens as a browser's would is closed at once, and changes nothing" {
  with_server(small_display, () => {
    for opening in browser_openings() {
      // Enough follows to fill out any frame that the opening could be taken to begin.
      for count in [0, 1, 300] {
        commands = concat([write(0, 1, [1]), press([0]), release([0])]).repeat(count)
        reply = write_bytes_until("page", opening + commands, 1s, _ => false)
        expect reply.is_closed() and (reply.bytes().is_empty() or reply.bytes() == malformed)
        close("page")
      }
    }

    expect status().revisions == [0, 0, 0]
    expect send("a", frame('E', [])) == listening(0)
  })
}

test "a frame that's cut off by a close is dropped, and those before it are carried out" {
  with_server(small_display, () => {
    writes = List.filled_by(3, row => write(u8(row), 1, [1, 1]))
    sent = each(1..=30)
    whole = sent / writes[0].size
    expect send("a", writes.join([])[..sent]) == done.repeat(whole)
    close("a")
    script([tick(9)])
    expect_pins(List<Str>.filled_by(3, row => if row < whole { "⠁⠁" } else { "" }))
  })
}

test "a connection that never sends a byte is closed after 60 seconds, with no reply" {
  with_server(small_display, () => {
    before = write_bytes("a", [], 59s)
    expect before.bytes().is_empty() and not before.is_closed()
    after = write_bytes("a", [], 2s)
    expect after.bytes().is_empty() and after.is_closed()
  })
}
