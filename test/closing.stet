// Checks what becomes of a script whose caller closes without waiting for the replies. A simulated
// client can't close just its sending side.
import tasks
import ./harness { Client, chord, frame, start_server, taps, write_every_row }

fn check_half_close_loses_nothing() {
  server = start_server(["--rows=32"])
  caller = Client(server.port)
  next = Client(server.port)
  caller.socket.add(concat([
    (write_every_row(revision: 1, dots: 0xff) + taps(1000)).join([]),
    "D\0",
  ]))
  Net.shutdown(caller.socket)
  if caller.read_to_end() != "o\0\0".repeat(2032) { panic("each whole frame has to get `o`") }
  if next.status().revisions != List.filled(32, u32(1)) { panic("every row has to be written") }
  if next.ask(frame('E', [])) != frame('e', u64(1000).be_bytes()) { panic("a tap was lost") }
  next.script([frame('D', [0])])
}

// The replies are more than the connection holds, so the server has to wait for the caller.
fn check_half_closed_listener_can_read_late() {
  server = start_server(["--rows=32", "--columns=128"])
  caller = Client(server.port)
  caller.socket.add(concat([frame('E', []), frame('P', []).repeat(2000), taps(1).join([])]))
  Net.shutdown(caller.socket)
  _ = tasks.sleep(1s)
  expected = concat([
    frame('e', u64(0).be_bytes()),
    frame('p', List.filled(4096, u8(0))).repeat(2000),
    "o\0\0o\0\0",
    chord(0, keys: 1),
  ])
  if caller.read_to_end() != expected { panic("a reply or a chord was lost") }
}

fn check_outright_close_leaves_no_gap() {
  server = start_server(["--rows=32"])
  caller = Client(server.port)
  next = Client(server.port)
  caller.socket.add(write_every_row(revision: 1, dots: 0xff).join([]))
  Net.close(caller.socket)
  _ = tasks.sleep(100ms)
  found = next.status().revisions
  written = found.count(revision => revision == 1)
  if found != List.filled_by(32, row => if row < written { u32(1) } else { 0 }) {
    panic("only some first rows can be written, but the revisions are {found}")
  }
}

fn main() {
  check_half_close_loses_nothing()
  check_half_closed_listener_can_read_late()
  for _ in 0..10 { check_outright_close_leaves_no_gap() }
}
