// These tests run the real main on a simulated network and clock. They spell out the protocol's
// bytes, and share no code with the server's own encoder.
import tasks
import server/scenarios { checkpoint, send_sigterm, write_bytes }

with scenarios

fn with_display(scenario: fn()) {
  scenarios.run(main, settings: ["--port", "8090", "--rows", "3"], scenario)
}

// Sends bytes on the named connection, which stays open, and returns what arrives.
fn send(connection: Str, bytes: [u8]) -> List<u8> { write_bytes(connection, bytes, 200ms).bytes() }

fn frame(kind: u8, payload: [u8]) -> List<u8> {
  concat([[kind], u16(payload.size).be_bytes(), payload])
}

fn write(row: u8, revision: u32, patterns: [u8]) -> List<u8> {
  frame('W', concat([[row], revision.be_bytes(), patterns]))
}

const done = "o\0\0"
const malformed = "x\0\x01\x01"
const out_of_range = "x\0\x01\x02"
const superseded = "x\0\x01\x03"

// ## Frames and connections

test "frames may arrive in pieces, or several at once" {
  with_display(() => {
    bytes = write(0, 1, [1, 2]) + write(3, 1, [])
    cut = each(1..10)
    expect send("a", bytes[..cut]).is_empty()
    expect send("a", bytes[cut..]) == concat([done, out_of_range])
  })
}

test "a frame that's unknown, short or too large closes the connection" {
  with_display(() => {
    bad = each(frame('?', []), frame('W', [0, 0]), write(0, 1, List.filled(4097, u8(1))))
    reply = write_bytes("a", bad + write(0, 5, []), 1s)
    expect reply.bytes() == malformed and reply.is_closed()
    expect send("b", write(0, 1, List.filled(4096, u8(1)))) == done
  })
}

test "a shutdown doesn't wait for an idle client" {
  with_display(() => {
    expect send("a", write(0, 1, [])) == done
    since = checkpoint()
    send_sigterm()
    expect since.exit_codes() == [0]
    elapsed_ms = checkpoint().at - since.at
    expect elapsed_ms < 1000
  })
}

// ## Updates

test "each row takes only a higher revision, whoever sends it" {
  with_display(() => {
    expect send("a", write(0, 5, [1])) == done
    expect send("b", write(0, 4, [2])) == superseded
    expect send("b", write(0, 5, [2])) == superseded
    expect send("b", write(1, 4, [2])) == done
    expect send("b", write(0, 6, [2])) == done
  })
}
