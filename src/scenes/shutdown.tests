// What callers and listeners get at a shutdown. test/shutdown.stet has more, on real sockets.
import tasks
import server/scenarios { checkpoint, send_sigterm, wait, write_bytes, write_bytes_until }
import ./harness {
  script, send, small_display, timed_display, two_rows, with_server, write_six_words,
}
import ./wire {
  back, chord, done, forward, frame, go_to, listen_from, listening, press, release, shutting_down,
  view_frame, write,
}

with scenarios

fn frames_until_closed(connection: Str, requests: [u8]) -> List<List<u8>> {
  bytes = write_bytes_until(connection, requests, 10s, _ => false).bytes()
  var frames = List<List<u8>>(), at = 0
  while bytes.be16(at + 1) is some(size) {
    frames.push(copy bytes[at..at + 3 + size])
    at += 3 + size
  }

  expect at == bytes.size
  frames
}

// Sends SIGTERM, and checks that the server exits with 0 in less than this time.
fn expect_exit_within(limit: Duration) {
  since = checkpoint()
  send_sigterm()
  expect since.exit_codes() == [0]
  expect checkpoint().at - since.at < limit.ms()
}

test "a shutdown doesn't wait for an idle client, a listener or the timer" {
  with_server(timed_display, () => {
    expect send("a", write(0, 1, [each(0, 0xff)])) == done
    expect send("b", listen_from(0)) == listening(0)
    expect_exit_within(1s)
  })
}

test "a shutdown doesn't wait for a connection that has never sent a byte" {
  with_server(small_display, () => {
    expect not write_bytes("a", [], 200ms).is_closed()
    expect_exit_within(500ms)
  })
}

test "a shutdown waits for the rest of a frame, and answers it" {
  with_server(small_display, () => {
    info = frame('i', [3, 6, 0, 4])
    (request, expected) = each((frame('I', []), info), (press([0]), copy shutting_down.bytes))
    expect send("a", frame('I', [])) == info
    expect send("a", request[..2]).is_empty()
    (reply, _) = tasks.all(
      () => {
        wait(1s)
        write_bytes_until("a", request[2..], 10s, _ => false)
      },
      () => expect_exit_within(4s),
    )

    expect reply.bytes() == expected and reply.is_closed()
  })
}

test "a shutdown gives up on a frame that's never finished" {
  with_server(small_display, () => {
    expect send("a", frame('I', [])) == frame('i', [3, 6, 0, 4])
    expect send("a", "I\0").is_empty()
    expect_exit_within(4s)
    expect send("a", []).is_empty()
  })
}

test "a shutdown in the middle of a script loses no chord that it accepted" {
  with_server(small_display, () => {
    expect send("listener", listen_from(0)) == listening(0)
    (replies, heard, _) = tasks.all(
      () => frames_until_closed("typist", concat([press([0]), release([0])]).repeat(3)),
      () => frames_until_closed("listener", []),
      send_sigterm,
    )

    accepted = replies.count(reply => reply == done) / 2
    expect replies.size == 6
    expect heard == List.filled_by(accepted, number => chord(u64(number), 1))
  })
}

// Each item of `by_release_all` is a chord, and says how it ends. The typist asks for the pins
// before the one at `pause_at`, so often that the server may have to wait for it to read the
// replies.
fn type_during_shutdown(by_release_all: [Bool], pause_at: Int?, delay: Duration) {
  with_server(small_display, () => {
    for name in ["typist", "listener"] { expect send(name, listen_from(0)) == listening(0) }

    half_a_frame = each("", "T\0")
    expect send("listener", half_a_frame).is_empty()

    var requests = List<List<u8>>()
    for key, is_all in by_release_all {
      if key == pause_at { requests.append(List.filled(3200, frame('P', []))) }
      requests.push(press([u8(key)]))
      requests.push(if is_all { frame('A', []) } else { release([u8(key)]) })
    }

    (to_typist, to_listener, _) = simulate(
      only: [],
      () => tasks.all(
        () => frames_until_closed("typist", requests.join([])),
        () => frames_until_closed("listener", []),
        () => {
          wait(delay)
          send_sigterm()
        },
      ),
    )

    ended = to_typist.count(reply => reply == done) / 2
    expected = List.filled_by(ended, key => chord(u64(key), u16(1) << key))
    expect to_listener == expected
    expect to_typist.filter(notice => notice[0] == 'c') == expected
  })
}

type Endings = List<Bool> where it.size <= 5

test "whenever a shutdown comes, each listener has heard just the chords that ended" (
  by_release_all: Endings,
  pause_at: u8,
) {
  type_during_shutdown(by_release_all, pause_at % 8, each(0ms, 1ms, 5ms))
}

test "a chord that ends just before a shutdown is still sent" {
  type_during_shutdown([false, false, false], none, 1ms)
}

test "during a shutdown, commands are refused and queries are answered" {
  with_server(small_display, () => {
    expect send("a", press([0])) == done
    (replies, _) = tasks.all(
      () => frames_until_closed("a", concat([release([0]), write(0, 1, [1]), frame('I', [])])),
      send_sigterm,
    )

    expect replies.join([]) == concat([shutting_down, shutting_down, frame('i', [3, 6, 0, 4])])
  })
}

test "during a shutdown, the view is reported but can't be moved" {
  with_server(two_rows, () => {
    write_six_words()
    script([forward()])
    requests = concat([forward(), back(), go_to(0, 0, 1), frame('V', [])])
    (replies, _) = tasks.all(() => frames_until_closed("script", requests), send_sigterm)
    expect replies.join([]) == concat([shutting_down.repeat(3), view_frame((0, 14), (1, 0))])
  })
}
