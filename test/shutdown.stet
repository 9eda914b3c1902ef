// Checks that listeners who are behind at a shutdown get every chord. Those chords wait in the
// system's buffers, which a simulation doesn't have.
import exec
import random
import sockets { Sockets }
import tasks
import unix
import ./harness { Client, Server, chord, frame, start_server, taps, write }

// Left to itself, the system may grow a client's buffer until the server has nothing left to send.
fn new_client(server: Server) -> Client {
  client = Client(server.port)
  if Sockets.set_option(client.socket, :receive_buffer, :number(48 << 10)) is not :done {
    panic("the buffer's size couldn't be set")
  }

  client
}

fn new_listener(server: Server, first: Size? = none) -> Client {
  listener = new_client(server)
  number = u64(first else 0).be_bytes()
  request = if first is none { frame('E', []) } else { frame('E', number) }
  if listener.ask(request) != frame('e', number) { panic("`E` was refused") }
  listener
}

// Each of these chords is key 0 alone. Returns what a listener should be sent for each.
fn type_small_chords(server: Server, count: Size) -> List<List<u8>> {
  typist = Client(server.port)
  typist.script(taps(count))
  List.filled_by(count, number => chord(number, keys: 1))
}

// Each of these is the 128 cursor keys of a row that has no text.
fn type_large_chords(server: Server, count: Size) -> List<List<u8>> {
  typist = Client(server.port)
  requests = List.filled_by(128, column => frame('D', [0, u8(column)])) + [frame('A', [])]
  for _ in 0..count { typist.script(requests) }

  cursors = List.filled_by(128, column => concat([[0, u8(column), 0, 255, 0, 0, 0, 0, 0, 0]]))
  cursor_bytes = cursors.join([])
  List.filled_by(count, number => chord(number, keys: 0, cursors: cursor_bytes))
}

// Runs `meanwhile` from the moment of the signal, and checks that the server exits in time.
fn shut_down(server: Server, signal: unix.SignalKind, limit: Duration, meanwhile: concurrent fn()) {
  if Exec.signal(server.process, signal, false) is not :done { panic("the signal wasn't sent") }
  (ending, _) =
    tasks.all(() => tasks.limit_waits(limit, () => exec.wait_for_end(server.process)), meanwhile)
  if ending is not :exited(0) { panic("the server has to exit with 0 within {limit}") }
}

// Replies are passed over, since a request may go unanswered.
fn expect_chords(bytes: [u8], expected: [List<u8>], who: Str) {
  var heard = 0, at = 0
  while bytes.be16(at + 1) is some(size) and bytes.slice(at, at + 3 + size) is some(notice) {
    if notice[0] is 'c' | 'l' {
      if heard == expected.size or notice != expected[heard] { panic("{who} got a wrong notice") }
      heard += 1
    }

    at += notice.size
  }

  if heard < expected.size { panic("{who} got {heard} of {expected.size} chords") }
}

fn ask_late(listener: Client, delay: Duration, kind: u8, expected: [List<u8>]) {
  _ = tasks.sleep(delay)
  listener.socket.add(frame(kind, [])) catch _ { panic("the request couldn't be sent") }
  expect_chords(listener.read_to_end(), expected, "a listener that sent {Char(kind)} after {delay}")
}

fn check_late_status() {
  server = start_server([])
  first = new_listener(server)
  second = new_listener(server)
  chords = type_small_chords(server, 10_000)
  shut_down(server, :term, 4s, () => {
    _ = tasks.all(
      () => ask_late(first, 2.3s, 'S', chords),
      () => ask_late(second, 2.7s, 'S', chords),
    )
  })
}

fn check_late_view() {
  server = start_server(["--rows=1", "--columns=128"])
  listener = new_listener(server)
  chords = type_large_chords(server, 200)
  shut_down(server, :int, 4s, () => ask_late(listener, 2.6s, 'V', chords))
}

fn check_listener_that_never_reads(count: Size, limit: Duration) {
  server = start_server([])
  listener = new_listener(server)
  _ = type_small_chords(server, count)
  shut_down(server, :term, limit, () => {})
  Net.close(listener.socket)
}

// ## Listeners of every kind

type Action = send(List<u8>) | read_some | stop_sending

// What a listener does from the signal on, and when. At `reads_at`, it reads to the end.
data Plan { behind: Size, actions: List<(Duration, Action)>, reads_at: Duration }

fn draw_request(edit rng: random.Rng) -> List<u8> {
  requests: List<List<u8>> = [
    frame('I', []),
    frame('P', []),
    frame('S', []),
    frame('V', []),
    frame('E', []),
    frame('A', []),
    frame('D', [0]),
    frame('U', [0]),
    frame('N', [1]),
    frame('T', [0, 1]),
    frame('R', [1]),
    frame('F', [0, 0, 1]),
    frame('L', [0, 0]),
    frame('B', [0, 0, 1]),
    frame('G', [0, 0, 0, 0, 0, 0, 0]),
    write(0, 1, List.filled(4096, u8(1))),
  ]
  requests[rng.below(requests.size)].repeat([1, 1, 50][rng.below(3)])
}

fn draw_plan(edit rng: random.Rng, behind: Size) -> Plan {
  var actions = List<(Duration, Action)>(), rest = List<u8>()
  for at in [0s, 200ms, 1.4s, 2.1s, 2.4s, 2.7s] {
    match rng.below(if at < 2s { 16 } else { 8 }) {
      0 | 1 => actions.push((at, :send(replace(edit rest, []) + draw_request(edit rng))))
      2 => {  // a request that's left unfinished for now
        var bytes = rest + draw_request(edit rng)
        rest = bytes.split_off(bytes.size - 1)
        actions.push((at, :send(bytes)))
      }
      3 => actions.push((at, :read_some))
      4 if rng.below(4) == 0 => return Plan {
        behind,
        actions: actions + [(at, :stop_sending)],
        reads_at: 2.7s,
      }
      5 if rng.below(2) == 0 => return Plan { behind, actions, reads_at: at }
      else => {}
    }
  }

  Plan { behind, actions, reads_at: 2.7s }
}

// Returns all that the listener gets.
fn follow(plan: Plan, listener: Client) -> List<u8> {
  start = Clock.monotonic()
  var bytes = List<u8>()
  for (at, action) in plan.actions {
    _ = tasks.sleep(start + at - Clock.monotonic())
    match action {
      // The server may have hung up, if the listener's system already has every chord.
      :send(requests) => listener.socket.add(requests) catch _ {}
      :read_some => _ = Net.read(listener.socket, edit bytes, 20_000)
      :stop_sending => Net.shutdown(listener.socket)
    }
  }

  _ = tasks.sleep(start + plan.reads_at - Clock.monotonic())
  bytes + listener.read_to_end()
}

// The chords that a listener is behind by may fit in its own buffer, or in the server's socket, or
// in neither. The first is as far behind as it's possible to be.
fn check_drawn_listeners() {
  server = start_server(["--rows=1", "--columns=128"])
  chords = type_large_chords(server, 10_000)
  var rng = random.new(1), plans: List<Plan> = [draw_plan(edit rng, 10_000)]
  for behind in [0, 10, 100, 200, 400] {
    for _ in 0..16 { plans.push(draw_plan(edit rng, behind)) }
  }

  for _ in 0..4 { plans.push(draw_plan(edit rng, 4000)) }

  var listeners = List<Client>()
  for plan in plans { listeners.push(new_listener(server, 10_000 - plan.behind)) }

  shut_down(server, :term, 4s, () => {
    // Until the shutdown has begun, a request could still end another chord.
    while Net.connect("127.0.0.1", server.port) is :ok(_) { _ = tasks.sleep(1ms) }

    received = tasks.map_index(plans.size, i => follow(plans[i], listeners[i]))
    for i, plan in plans {
      expect_chords(received[i], chords.last_items(plan.behind), "listener {i}")
    }
  })
}

fn main() {
  check_listener_that_never_reads(0, 500ms)
  check_listener_that_never_reads(10_000, 4s)
  check_late_status()
  check_late_view()
  check_drawn_listeners()
}
