// Checks the built server for what a simulation can't show: real sockets and many clients.
//
// It's run with the program's path in PROGRAM and a free port in PORT.
import exec
import net
import settings
import unix

fn main() {
  program = Env.get("PROGRAM") else panic("PROGRAM isn't set")
  port = settings.port("PORT") else panic("PORT isn't set")
  command = exec.any_program(program, ["--port", "{port}"])
  :started(server) = exec.start(command, exec.Start { output: :pipe, error: :inherit })
    else panic("the server didn't start")
  if Exec.stream(server, :output)?.next() is none { panic("the server didn't start") }

  // Every client writes revision 1 of row 0, so just one of them can succeed.
  var clients = List<net.Conn>(), replies = List<List<u8>>()
  for _ in 0..100 { clients.push(net.connect("127.0.0.1", port)) }
  for client in clients { client.add(['W', 0, 6, 0, 0, 0, 0, 1, 0xff]) }
  for client in clients { replies.push(client.next() else panic("no reply")) }

  if replies.count(reply => reply == "o\0\0") != 1 { panic("one write has to be taken") }
  if replies.count(reply => reply == "x\0\x01\x03") != 99 { panic("the rest have to be refused") }

  // On Windows, :term is a kill.
  stopped = exec.stop(server, :term, 10s)
  if stopped is not :exited(0) and Process.system() is not :windows {
    panic("the server didn't stop cleanly")
  }
}
