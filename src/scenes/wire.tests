// The protocol's bytes, spelled out from README.md. This shares no code with the server's encoder.
import codec
import ../protocol { Status }

pub fn frame(kind: u8, payload: [u8]) -> List<u8> {
  concat([[kind], u16(payload.size).be_bytes(), payload])
}

pub fn from_hex(text: Str) -> List<u8> {
  codec.from_hex(text.replace(" ", "")) else panic("not hex")
}

const alphabet: [u8; 26] = [
  1, 3, 9, 25, 17, 11, 27, 19, 10, 26, 5, 7, 13, 29, 21, 15, 31, 23, 14, 30, 37, 39, 58, 45, 61, 53,
]

// The patterns for spaces, the letters from a to z, and Unicode braille.
pub fn braille(text: Str) -> List<u8> {
  text.char_list().map(cell => match cell {
    ' ' => 0
    'a'..='z' => alphabet[Int(cell) - 'a']
    else => u8(Int(cell) - 0x2800)
  })
}

// ## Requests

pub fn write(row: u8, revision: u32, patterns: [u8]) -> List<u8> {
  frame('W', concat([[row], revision.be_bytes(), patterns]))
}

pub fn reflow(is_on: Bool) -> List<u8> {
  frame('R', [if is_on { 1 } else { 0 }])
}

pub fn forward() -> List<u8> { frame('N', [1]) }

pub fn back() -> List<u8> { frame('N', [0]) }

pub fn go_to(row: u8, offset: u16, revision: u32) -> List<u8> {
  frame('G', concat([[row], offset.be_bytes(), revision.be_bytes()]))
}

pub fn break_cell(row: u8, column: u8) -> List<u8> { frame('B', [row, column, 1]) }

pub fn repair_cell(row: u8, column: u8) -> List<u8> { frame('B', [row, column, 0]) }

pub fn finger(row: u8, column: u8, pressed_pins: u8) -> List<u8> {
  frame('F', [row, column, pressed_pins])
}

pub fn lift(row: u8, column: u8) -> List<u8> { frame('L', [row, column]) }

// A key is its number, or a cursor key's row and column.
pub fn press(key: [u8]) -> List<u8> { frame('D', key) }

pub fn release(key: [u8]) -> List<u8> { frame('U', key) }

pub fn tick(count: u16) -> List<u8> { frame('T', count.be_bytes()) }

pub fn listen_from(number: u64) -> List<u8> { frame('E', number.be_bytes()) }

// ## Replies

pub const done = "o\0\0"
pub const malformed = "x\0\x01\x01"
pub const out_of_range = "x\0\x01\x02"
pub const wrong_revision = "x\0\x01\x03"
pub const not_manual = "x\0\x01\x04"
pub const key_already_down = "x\0\x01\x05"
pub const key_not_down = "x\0\x01\x06"
pub const too_many_keys = "x\0\x01\x07"
pub const shutting_down = "x\0\x01\x08"
pub const nowhere_to_pan = "x\0\x01\x09"

pub fn status_frame(status: Status) -> List<u8> {
  counts = concat([
    u16(status.moving_pins).be_bytes(),
    u16(status.held_pins).be_bytes(),
    u32(status.hidden_characters).be_bytes(),
  ])
  frame('s', counts + status.revisions.flat_map(revision => concat([revision.be_bytes()])))
}

pub const no_view: (Size, Size) = (255, 0)

pub fn view_frame(present: (Size, Size), ahead: (Size, Size)) -> List<u8> {
  frame('v', concat([
    [u8(present.0)],
    u16(present.1).be_bytes(),
    [u8(ahead.0)],
    u16(ahead.1).be_bytes(),
  ]))
}

pub fn listening(number: u64) -> List<u8> { frame('e', number.be_bytes()) }

// ## Chords and cursor requests

pub fn chord(number: u64, keys: u16, cursors: [u8] = []) -> List<u8> {
  frame('c', concat([number.be_bytes(), keys.be_bytes(), cursors]))
}

pub const settled = 0
pub const changing = 1
pub const failed = 2

pub fn source(row: u8, offset: u16, revision: u32) -> List<u8> {
  concat([[row], offset.be_bytes(), revision.be_bytes()])
}

pub const nowhere: List<u8> = [255, 0, 0, 0, 0, 0, 0]
