// Checks the built server for what a simulation can't show: the largest sizes, many clients, and
// work that takes real time.
import exec
import net
import unix
import ./harness { Client, chord, frame, start_server, taps, write }

fn check_one_of_many_writers_wins(port: net.Port) {
  var clients = List<Client>(), replies = List<List<u8>>()
  for _ in 0..100 { clients.push(Client(port)) }
  for client in clients { client.socket.add(write(0, 1, [0xff])) }
  for client in clients { replies.push(client.read_frame()) }

  if replies.count(reply => reply == "o\0\0") != 1 { panic("one write has to be taken") }
  if replies.count(reply => reply == "x\0\x01\x03") != 99 { panic("the rest have to be refused") }
}

fn check_largest_text(port: net.Port) {
  client = Client(port)
  full = List.filled(4096, u8(0xff))
  client.script(List.filled_by(32, row => write(row, 2, full)))
  client.script([frame('R', [1])])
  status = client.ask(frame('S', []))
  if status.be16(3) != 8 * 4096 or status.be32(7) != 31 * 4096 { panic("the counts are wrong") }
  client.script([frame('T', [0xff, 0xff])])
  if client.ask(frame('P', [])) != frame('p', full) { panic("every pin has to be up") }
}

// The first chord is every cursor key of the bottom row, which shows the end of the first source
// row. Then come enough to push it out of the journal.
fn check_largest_chord_and_full_journal(port: net.Port) {
  client = Client(port)
  early = Client(port)
  late = Client(port)
  listen = frame('E', u64(0).be_bytes())
  _ = early.ask(listen)
  client.script(List.filled_by(128, column => frame('D', [31, u8(column)])) + [frame('A', [])])
  largest = early.read_frame()
  if largest.size != 13 + 128 * 10
      or not largest.ends_with([31, 127, 0, 0, 0x0f, 0xff, 0, 0, 0, 2]) {
    panic("the last cursor key has to report offset 4095")
  }

  for _ in 0..10 { client.script(taps(1000)) }

  _ = late.ask(listen)
  if late.read_frame() != frame('l', u64(1).be_bytes()) { panic("one chord has to be lost") }
  for number in 1..=10_000 {
    expected = chord(number, keys: 1)
    if early.read_frame() != expected or late.read_frame() != expected {
      panic("a chord is out of place")
    }
  }
}

// Each of these writes has to reflow the most text that there can be, so together they take a
// while.
fn check_long_script_lets_others_in(port: net.Port) {
  busy = Client(port)
  other = Client(port)
  busy.script(List.filled_by(32, row => write(row, 3, List.filled(4096, u8(0)))))
  busy.socket.add(List.filled_by(2000, i => write(0, 4 + i, [])).join([]))
  loop {
    revision = other.ask(frame('S', [])).be32(11)
    if revision == 2003 { panic("another client had to wait for the whole script") }
    if revision != 3 { break }
  }

  _ = busy.read(3 * 2000)
}

// The first row fills all but the bottom row of the display, so 30 of the longest rows of blanks
// give way to it.
fn check_largest_rows_of_blanks(port: net.Port) {
  client = Client(port)
  text = List.filled(31 * 128, u8(1))
  client.script(List.filled_by(32, row => write(row, 3000, List.filled(4096, u8(0)))))
  client.script([write(0, 3001, text), write(31, 3001, [3]), frame('T', [0xff, 0xff])])
  if client.ask(frame('P', [])) != frame('p', concat([text, [3], List.filled(127, u8(0))])) {
    panic("the bottom row has to stay where it was written")
  }

  if client.ask(frame('S', [])).be32(7) != 0 { panic("nothing can be hidden") }
}

// With one working cell, each character is a screenful, and panning back from the end has to follow
// all 131,072 of them. Laying each one out in full would stall every client for many seconds.
fn check_longest_pan(port: net.Port) {
  client = Client(port)
  client.script(List.filled_by(4095, at => frame('B', [u8(at / 128), u8(at % 128), 1])))
  client.script(List.filled_by(32, row => write(row, 4000, List.filled(4096, u8(1)))))
  client.script([frame('G', concat([[31, 0x0f, 0xff], u32(4000).be_bytes()]))])
  if client.ask(frame('N', [1])) != frame('x', [9]) { panic("there's nothing after the end") }

  start = Clock.monotonic()
  client.script([frame('N', [0])])
  if Clock.monotonic() - start > 3s { panic("panning back took too long") }
  if client.ask(frame('V', [])) != frame('v', [31, 0x0f, 0xfe, 31, 0x0f, 0xff]) {
    panic("panning back has to go to the character before")
  }
}

fn check_longest_pan_by_keys(port: net.Port) {
  client = Client(port)
  start = Clock.monotonic()
  client.script([frame('D', [9]), frame('U', [9])])
  if Clock.monotonic() - start > 3s { panic("key 9 took too long") }
  if client.ask(frame('V', [])) != frame('v', [31, 0x0f, 0xfd, 31, 0x0f, 0xfe]) {
    panic("key 9 has to go to the character before")
  }

  for _ in 0..3 { client.script([frame('D', [10]), frame('A', [])]) }

  if client.ask(frame('V', [])) != frame('v', [31, 0x0f, 0xff, 255, 0, 0]) {
    panic("key 10 has to stop at the last character")
  }
}

fn main() {
  server = start_server(["--rows=32", "--columns=128", "--power=65535", "--pan-keys"])
  port = server.port

  // Each check starts from what the one before it left on the display.
  check_one_of_many_writers_wins(port)
  check_largest_text(port)
  check_largest_chord_and_full_journal(port)
  check_long_script_lets_others_in(port)
  check_largest_rows_of_blanks(port)
  check_longest_pan(port)
  check_longest_pan_by_keys(port)

  // On Windows, :term is a kill.
  stopped = exec.stop(server.process, :term, 10s)
  if stopped is not :exited(0) and Process.system() is not :windows {
    panic("the server didn't stop cleanly")
  }
}
