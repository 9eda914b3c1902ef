// Requests and replies, and their bytes. A frame is a letter for its kind, a two-byte size and a
// payload of that size. Numbers are big-endian.
import cursor { Cursor }
import ./cell { Finger }
import ./display { CursorRequest }
import ./geometry { Spot }
import ./journal { Notice }
import ./keyboard { Chord, KeyId, KeyNumber }
import ./page { Line, Patterns, Position, max_line_size }
import ./pan { Direction }
import ./refusal { Refusal }
import ./view { View }

pub const header_size = 3

// The largest request is a write, which has a row and a revision before its patterns.
pub const max_payload_size = 5 + max_line_size

pub type Request = command(Command) | query(Query) | listen(first_number: u64?)

pub type Command =
  | write(row: Size, line: Line)
  | tick(count: u16)
  | set_finger(Spot, Finger?)
  | set_failed(Spot, is_failed: Bool)
  | set_reflowing(Bool)
  | pan(Direction)
  | go_to(Position)
  | press(KeyId)
  | release(KeyId)
  | release_all

pub type Query = info | pins | status | view

pub type Reply =
  | done
  | refused(Refusal)
  | info(rows: Int, columns: Int, power: u16)
  | pins(List<u8>)
  | status(Status)
  | view(present: View, ahead: View?)
  | listening(first_number: Size)

pub data Status {
  moving_pins: Int,        // pins that are only waiting for power
  held_pins: Int,          // pins that a finger is keeping down
  hidden_characters: Int,  // characters that no working cell was given
  revisions: List<u32>,    // the newest revision of each row
}

// ## Requests

pub data Frame { kind: u8, payload: [u8] }

// A web page can have a browser send TLS, STUN or HTTP to this port. The first two fail this test,
// with no wait for the rest of a frame. In HTTP, the next two characters make too large a size.
pub fn could_begin_request(byte: u8) -> Bool { byte is 'A'..='Z' }

// Returns the frame that the input starts with, or none if some of it has yet to arrive.
pub fn first_frame(input: [u8]) -> Frame? fails Refusal {
  size = Int(try input.be16(1))
  if size > max_payload_size { fail Refusal.malformed }
  Frame { kind: input[0], payload: try input.slice(header_size, header_size + size) }
}

pub fn decode(frame: Frame) -> Request fails Refusal {
  // The test of a connection's first byte turns no valid frame away.
  claim if succeeds { could_begin_request(frame.kind) }

  // A number is taken whole.
  claim if succeeds {
    match result {
      :command(:write(_, line)) =>
        frame.payload.size >= 5 and line.revision == big_endian(frame.payload[1..5])
      :command(:go_to(position)) => frame.payload.size == 7
        and position.row == frame.payload[0]
        and position.offset == big_endian(frame.payload[1..3])
        and position.revision == big_endian(frame.payload[3..])
      :command(:tick(count)) => count == big_endian(frame.payload)
      :listen(some(number)) => number == big_endian(frame.payload)
      :listen(none) => frame.payload.is_empty()
      else => true
    }
  }

  var fields = cursor.new(frame.payload)
  request = read_request(frame.kind, edit fields) catch cursor.Error(_) { fail Refusal.malformed }
  if not fields.is_at_end() { fail Refusal.malformed }
  request
}

fn read_request(kind: u8, edit fields: Cursor) -> Request {
  match kind {
    'I' => :query(:info)
    'P' => :query(:pins)
    'S' => :query(:status)
    'V' => :query(:view)
    'E' => :listen(if fields.is_at_end() { none } else { fields.be64() })
    else => :command(read_command(kind, edit fields))
  }
}

fn read_command(kind: u8, edit fields: Cursor) -> Command {
  match kind {
    'W' => :write(fields.u8(), read_line(edit fields))
    'R' => :set_reflowing(read_flag(edit fields))
    'N' => :pan(if read_flag(edit fields) { :forward } else { :back })
    'G' => :go_to(Position { row: fields.u8(), offset: fields.be16(), revision: fields.be32() })
    'D' => :press(read_key(edit fields))
    'U' => :release(read_key(edit fields))
    'A' => :release_all
    'T' => :tick(fields.be16())
    'F' => :set_finger(read_spot(edit fields), Finger { pressed_pins: fields.u8() })
    'L' => :set_finger(read_spot(edit fields), none)
    'B' => :set_failed(read_spot(edit fields), read_flag(edit fields))
    else => fail Refusal.malformed
  }
}

fn read_spot(edit fields: Cursor) -> Spot { Spot { row: fields.u8(), column: fields.u8() } }

// A cursor key takes two bytes, and any other key one.
fn read_key(edit fields: Cursor) -> KeyId {
  if fields.remaining() == 2 { return :cursor(read_spot(edit fields)) }
  :numbered(KeyNumber.of(fields.u8()) else fail Refusal.malformed)
}

fn read_flag(edit fields: Cursor) -> Bool {
  match fields.u8() {
    0 => false
    1 => true
    else => fail Refusal.malformed
  }
}

fn read_line(edit fields: Cursor) -> Line {
  revision = fields.be32()
  patterns = Patterns.of(copy fields.bytes(fields.remaining())) else fail Refusal.malformed
  Line { revision, patterns }
}

// ## Replies and notices

pub fn encode(reply: Reply) -> List<u8> {
  // A number is sent whole.
  claim if reply is :status(status) { spells_revisions(result[3..], status.revisions) }
  claim if reply is :listening(number) { result.size == 11 and big_endian(result[3..]) == number }

  match reply {
    :done => framed('o', [])
    :refused(refusal) => framed('x', [refusal.code])
    :info(rows, columns, power) => framed('i', concat([[u8(rows), u8(columns)], power.be_bytes()]))
    :pins(pins) => framed('p', pins)
    :status(status) => framed('s', status_payload(status))
    :view(present, ahead) => framed('v', view_bytes(present) + view_bytes(ahead else no_view))
    :listening(first_number) => framed('e', u64(first_number).be_bytes())
  }
}

// What's sent when there's nowhere to pan.
const no_view = View { row: 255, offset: 0 }

fn view_bytes(view: View) -> List<u8> { concat([[u8(view.row)], u16(view.offset).be_bytes()]) }

// The revisions come after eight bytes of counts.
spec fn spells_revisions(payload: [u8], revisions: [u32]) -> Bool {
  payload.size == 8 + 4 * revisions.size and every row, revision in revisions {
    big_endian(payload[4 * row + 8..4 * row + 12]) == revision
  }
}

fn status_payload(status: Status) -> List<u8> {
  claim spells_revisions(result, status.revisions)

  var payload = List<u8>()
  payload.put_be16(u16(status.moving_pins))
  payload.put_be16(u16(status.held_pins))
  payload.put_be32(u32(status.hidden_characters))
  for revision in status.revisions { payload.put_be32(revision) }

  payload
}

// A client that reads these ten bytes as README.md says to gets this request.
spec fn spells_cursor(bytes: [u8], request: CursorRequest) -> Bool {
  bytes.size == 10
    and bytes[0] == request.spot.row
    and bytes[1] == request.spot.column
    and bytes[2] == match request.condition {
      :settled => 0
      :changing => 1
      :failed => 2
    }
    and match request.source {
      none => bytes[3] == 255
      some(source) => bytes[3] == source.row
        and big_endian(bytes[4..6]) == source.offset
        and big_endian(bytes[6..]) == source.revision
    }
}

spec fn spells_chord(payload: [u8], number: Int, chord: Chord) -> Bool {
  payload.size == 10 + 10 * chord.cursors.size
    and big_endian(payload[..8]) == number
    and big_endian(payload[8..10]) == chord.keys
    and every at, request in chord.cursors {
      spells_cursor(payload[10 * at + 10..10 * at + 20], request)
    }
}

pub fn encode_notice(notice: Notice) -> List<u8> {
  claim result.size >= 3 and big_endian(result[1..3]) == result.size - 3
  claim match notice {
    :chord(number, chord) => result[0] == 'c' and spells_chord(result[3..], number, chord)
    :lost(count) => result[0] == 'l' and result.size == 11 and big_endian(result[3..]) == count
  }

  match notice {
    :chord(number, chord) => framed('c', chord_payload(number, chord))
    :lost(count) => framed('l', u64(count).be_bytes())
  }
}

// What's sent for a cell that has no place in the source.
const no_source = Position { row: 255, offset: 0, revision: 0 }

fn chord_payload(number: Size, chord: Chord) -> List<u8> {
  claim spells_chord(result, number, chord)

  var payload = List<u8>()
  payload.put_be64(u64(number))
  payload.put_be16(chord.keys)
  for request in chord.cursors {
    source = request.source else no_source
    payload.extend([request.spot.row, request.spot.column, request.condition.code, u8(source.row)])
    payload.put_be16(u16(source.offset))
    payload.put_be32(source.revision)
  }

  payload
}

fn framed(kind: u8, payload: [u8]) -> List<u8> {
  claim result.size == 3 + payload.size
  claim result[0] == kind and big_endian(result[1..3]) == payload.size and result[3..] == payload

  var bytes: List<u8> = [kind]
  bytes.put_be16(u16(payload.size))
  bytes.extend(payload)
  bytes
}
