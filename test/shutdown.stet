// Checks that listeners who are behind at a shutdown get every chord. Those chords wait in the
// system's buffers, which a simulation doesn't have.
import exec
import sockets { Sockets }
import tasks
import unix
import ./harness { Client, Server, frame, start_server, taps }

// Left to itself, the system may grow a client's buffer until the server has nothing left to send.
fn new_client(server: Server) -> Client {
  client = Client(server.port)
  if Sockets.set_option(client.socket, :receive_buffer, :number(48 << 10)) is not :done {
    panic("the buffer's size couldn't be set")
  }

  client
}

fn new_listener(server: Server) -> Client {
  var listener = new_client(server)
  if listener.ask(frame('E', [])) != frame('e', u64(0).be_bytes()) { panic("`E` was refused") }
  listener
}

// Each of these chords is key 0 alone. Returns what a listener should be sent for each.
fn type_small_chords(server: Server, count: Size) -> List<List<u8>> {
  var typist = Client(server.port)
  typist.script(taps(count))
  List.filled_by(count, number => frame('c', concat([u64(number).be_bytes(), [0, 1]])))
}

// Each of these is the 128 cursor keys of a row that has no text.
fn type_large_chords(server: Server, count: Size) -> List<List<u8>> {
  var typist = Client(server.port)
  requests = List.filled_by(128, column => frame('D', [0, u8(column)])) + [frame('A', [])]
  for _ in 0..count { typist.script(requests) }

  cursors = List.filled_by(128, column => concat([[0, u8(column), 0, 255, 0, 0, 0, 0, 0, 0]]))
  keys = concat([[0, 0], cursors.join([])])
  List.filled_by(count, number => frame('c', concat([u64(number).be_bytes(), keys])))
}

// Runs `meanwhile` from the moment of the signal, and checks that the server exits in time.
fn shut_down(server: Server, signal: unix.SignalKind, limit: Duration, meanwhile: concurrent fn()) {
  if Exec.signal(server.process, signal, false) is not :done { panic("the signal wasn't sent") }
  (ending, _) =
    tasks.all(() => tasks.limit_waits(limit, () => exec.wait_for_end(server.process)), meanwhile)
  if ending is not :exited(0) { panic("the server has to exit with 0 within {limit}") }
}

// Reads to the end. Replies are passed over, since a request may go unanswered.
fn expect_chords(listener: Client, expected: [List<u8>], who: Str) {
  bytes = listener.read_to_end()
  var heard = 0, at = 0
  while bytes.be16(at + 1) is some(size) and bytes.slice(at, at + 3 + size) is some(notice) {
    if notice[0] is 'c' | 'l' {
      if heard == expected.size or notice != expected[heard] { panic("{who} got a wrong notice") }
      heard += 1
    }

    at += notice.size
  }

  if heard < expected.size { panic("{who} got {heard} of {expected.size} chords") }
}

fn ask_late(listener: Client, delay: Duration, kind: u8, expected: [List<u8>]) {
  _ = tasks.sleep(delay)
  listener.socket.add(frame(kind, [])) catch _ { panic("the request couldn't be sent") }
  expect_chords(listener, expected, "a listener that sent {Char(kind)} after {delay}")
}

fn check_late_status() {
  server = start_server([])
  first = new_listener(server)
  second = new_listener(server)
  chords = type_small_chords(server, 10_000)
  shut_down(server, :term, 4s, () => {
    _ = tasks.all(
      () => ask_late(first, 2.3s, 'S', chords),
      () => ask_late(second, 2.7s, 'S', chords),
    )
  })
}

fn check_late_view() {
  server = start_server(["--rows=1", "--columns=128"])
  listener = new_listener(server)
  chords = type_large_chords(server, 200)
  shut_down(server, :int, 4s, () => ask_late(listener, 2.6s, 'V', chords))
}

fn check_listener_that_never_reads(count: Size, limit: Duration) {
  server = start_server([])
  listener = new_listener(server)
  _ = type_small_chords(server, count)
  shut_down(server, :term, limit, () => {})
  Net.close(listener.socket)
}

fn main() {
  check_listener_that_never_reads(0, 500ms)
  check_listener_that_never_reads(10_000, 4s)
  check_late_status()
  check_late_view()
}
