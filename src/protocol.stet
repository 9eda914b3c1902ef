// Requests and replies, and their bytes. A frame is a letter for its kind, a two-byte size and a
// payload of that size. Numbers are big-endian.
import cursor { Cursor }
import ./geometry { max_cells }
import ./page { Line, Patterns }
import ./refusal { Refusal }

pub const header_size = 3

// The largest request is a write, which has a row and a revision before its patterns.
pub const max_payload_size = 5 + max_cells

pub type Request = | write(row: Size, line: Line)

pub type Reply = done | refused(Refusal)

// ## Requests

pub data Frame { kind: u8, payload: [u8] }

// Returns the frame that the input starts with, or none if some of it has yet to arrive.
pub fn first_frame(input: [u8]) -> Frame? fails Refusal {
  size = Int(try input.be16(1))
  if size > max_payload_size { fail Refusal.malformed }
  Frame { kind: input[0], payload: try input.slice(header_size, header_size + size) }
}

pub fn decode(frame: Frame) -> Request fails Refusal {
  var fields = cursor.new(frame.payload)
  request = read_request(frame.kind, edit fields) catch cursor.Error(_) { fail Refusal.malformed }
  if not fields.is_at_end() { fail Refusal.malformed }
  request
}

fn read_request(kind: u8, edit fields: Cursor) -> Request {
  match kind {
    'W' => :write(fields.u8(), read_line(edit fields))
    else => fail Refusal.malformed
  }
}

fn read_line(edit fields: Cursor) -> Line {
  revision = fields.be32()
  patterns = Patterns.of(copy fields.bytes(fields.remaining())) else fail Refusal.malformed
  Line { revision, patterns }
}

// ## Replies

pub fn encode(reply: Reply) -> List<u8> {
  match reply {
    :done => framed('o', [])
    :refused(refusal) => framed('x', [refusal.code])
  }
}

fn framed(kind: u8, payload: [u8]) -> List<u8> {
  var bytes: List<u8> = [kind]
  bytes.put_be16(u16(payload.size))
  bytes.extend(payload)
  bytes
}
