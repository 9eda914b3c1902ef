// Checks that callers take turns. In a simulation, work takes no time.
import net
import ./harness { Client, frame, with_largest_display, write, write_every_row }

fn check_one_of_many_writers_wins(port: net.Port) {
  var clients = List<Client>(), replies = List<List<u8>>()
  for _ in 0..100 { clients.push(Client(port)) }
  for client in clients { client.socket.add(write(0, 1, [0xff])) }
  for client in clients { replies.push(client.read_frame()) }

  if replies.count(reply => reply == "o\0\0") != 1 { panic("one write has to be taken") }
  if replies.count(reply => reply == "x\0\x01\x03") != 99 { panic("the rest have to be refused") }
}

// Each of these writes has to reflow the most text that there can be, so together they take a
// while.
fn check_long_script_lets_others_in(port: net.Port) {
  busy = Client(port)
  other = Client(port)
  busy.script([frame('R', [1])])
  busy.script(write_every_row(revision: 1, dots: 0))
  busy.socket.add(List.filled_by(2000, i => write(0, 2 + i, [])).join([]))
  loop {
    revision = other.status().revisions[0]
    if revision == 2001 { panic("another client had to wait for the whole script") }
    if revision != 1 { break }
  }

  _ = busy.read(3 * 2000)
}

fn main() {
  with_largest_display(check_one_of_many_writers_wins)
  with_largest_display(check_long_script_lets_others_in)
}
