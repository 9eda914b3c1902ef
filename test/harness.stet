// What the scripts share: the built server, whose path is in PROGRAM, and a client of it.
import exec
import net
import unix

pub data Server { process: exec.Child, port: net.Port }

// Starts a server with `--manual`, on a free port.
pub fn start_server(options: List<Text>) -> Server {
  program = Env.get("PROGRAM") else panic("PROGRAM isn't set")
  command = exec.any_program(program, options + ["--port=0", "--manual"])
  :started(process) = exec.start(command, exec.Start { output: :pipe, error: :inherit })
    else panic("the server didn't start")
  line = Exec.stream(process, :output)?.next() else panic("the server didn't start")
  number = line.cut_last(':').1?.trim().to_int() else panic("the server didn't give its port")
  Server { process, port: net.Port.of(number) else panic("that isn't a port") }
}

// Runs a check against a fresh server of the largest size, which then has to stop cleanly.
pub fn with_largest_display<E>(check: fn(net.Port) fails E) {
  server = start_server(["--rows=32", "--columns=128", "--power=65535", "--pan-keys"])
  check(server.port)

  // On Windows, :term is a kill.
  stopped = exec.stop(server.process, :term, 10s)
  if stopped is not :exited(0) and Process.system() is not :windows {
    panic("the server didn't stop cleanly")
  }
}

// It reads no further than it's asked to, so a check can also read straight from the socket.
pub data Client { socket: net.Conn }

pub fn Client.new(port: net.Port) -> Client { Client { socket: net.connect("127.0.0.1", port) } }

pub fn Client.read(self, size: Size) -> List<u8> {
  var bytes = List<u8>()
  while bytes.size < size {
    if Net.read(@socket, edit bytes, size - bytes.size) is not :ok(_) {
      panic("the server hung up")
    }
  }

  bytes
}

pub fn Client.read_frame(self) -> List<u8> {
  header = @read(3)
  header + @read(header.be16(1) else panic("a header has a size"))
}

// Returns all that arrives until the server closes or resets the connection.
pub fn Client.read_to_end(self) -> List<u8> {
  var bytes = List<u8>()
  while Net.read(@socket, edit bytes, 1 << 20) is :ok(_) {}

  bytes
}

pub fn Client.ask(self, request: [u8]) -> List<u8> {
  @socket.add(request)
  @read_frame()
}

pub fn Client.script(self, commands: [List<u8>]) {
  @socket.add(commands.join([]))
  if @read(3 * commands.size) != "o\0\0".repeat(commands.size) { panic("a command was refused") }
}

pub data Status { moving_pins: u16, hidden_characters: u32, revisions: List<u32> }

pub fn Client.status(self) -> Status {
  reply = @ask(frame('S', []))
  Status {
    moving_pins: reply.be16(3) else panic("the status is too short"),
    hidden_characters: reply.be32(7) else panic("the status is too short"),
    revisions: reply[11..].chunks(4).filter_map(bytes => bytes.be32(0)),
  }
}

pub fn frame(kind: u8, payload: [u8]) -> List<u8> {
  concat([[kind], u16(payload.size).be_bytes(), payload])
}

pub fn write(row: Int, revision: Int, patterns: [u8]) -> List<u8> {
  frame('W', concat([[u8(row)], u32(revision).be_bytes(), patterns]))
}

// The requests that fill each of 32 rows with the longest run of one pattern.
pub fn write_every_row(revision: Int, dots: u8) -> List<List<u8>> {
  List.filled_by(32, row => write(row, revision, List.filled(4096, dots)))
}

// The requests that tap key 0 this many times.
pub fn taps(count: Size) -> List<List<u8>> {
  List.filled_by(2 * count, i => frame(if i % 2 == 0 { 'D' } else { 'U' }, [0]))
}

// Bit n of `keys` is key n, so a tap of key 0 gives 1.
pub fn chord(number: Size, keys: u16, cursors: [u8] = []) -> List<u8> {
  frame('c', concat([u64(number).be_bytes(), keys.be_bytes(), cursors]))
}
