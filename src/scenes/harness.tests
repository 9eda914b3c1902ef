// The steps that the scenes share. A scene runs the real main on a simulated network and clock.
import cursor
import server/scenarios { write_bytes }
import ../main
import ../protocol { Status }
import ./wire {
  braille, done, frame, press, reflow, release, status_frame, tick, view_frame, write,
}

// Runs a scene against a fresh server, with options as they'd be typed.
pub fn with_server(options: Str, scene: fn()) {
  settings: List<Str> = ["--port=8090"]
  scenarios.run(main.main, settings: settings + options.words().list(), scene)
}

pub const small_display = "--rows=3 --columns=6 --power=4 --manual"
pub const timed_display = "--rows=3 --columns=6 --power=4 --tick=10s"

// ## Sending

// Sends bytes on the named connection, which stays open, and returns what arrives.
pub fn send(connection: Str, bytes: [u8]) -> List<u8> {
  write_bytes(connection, bytes, 200ms).bytes()
}

// Sends commands that all have to succeed. The steps below use the same connection, "script".
pub fn script(commands: [List<u8>]) {
  expect send("script", commands.join([])) == done.repeat(commands.size)
}

pub fn tap_key(key: [u8]) { script([press(key), release(key)]) }

// Taps a cursor key, and returns the condition and the source position that are reported.
pub fn cursor_request(row: u8, column: u8) -> (u8, List<u8>) {
  _ = send("listener", frame('E', []))
  tap_key([row, column])
  notice = send("listener", [])
  expect notice[..3] == ['c', 0, 20] and notice[11..15] == [0, 0, row, column]
  (notice[15], notice[16..])
}

// With reflowing on, this text takes three screenfuls of `two_rows`.
pub fn write_six_words() {
  script([reflow(true), write(0, 1, braille("one two three four five six"))])
  script([write(1, 1, braille("  ok end"))])
}

pub const two_rows = "--rows=2 --columns=8 --manual"

// Ticks until no pin waits for power.
pub fn settle() {
  script([tick(100)])
  expect status().moving_pins == 0
}

// ## Looking at the display

// Checks the pins that are up, with a text for each row. The rest of a row has to be blank.
pub fn expect_pins(rows: [Str]) {
  pins = send("script", frame('P', []))
  columns = send("script", frame('I', []))[4]
  expect pins == frame('p', rows.flat_map(row => {
    patterns = braille(row)
    patterns + List.filled(columns - patterns.size, u8(0))
  }))
}

pub fn status() -> Status {
  reply = send("script", frame('S', []))
  var fields = cursor.new(reply[3..])
  found = Status {
    moving_pins: fields.be16(),
    held_pins: fields.be16(),
    hidden_characters: fields.be32(),
    revisions: fields.bytes(fields.remaining()).chunks(4).filter_map(bytes => bytes.be32(0)),
  }

  expect reply == status_frame(found)
  found
}

pub fn expect_view(present: (Size, Size), ahead: (Size, Size)) {
  expect send("script", frame('V', [])) == view_frame(present, ahead)
}
