// Checks the built server at the largest sizes: of text, of chords and of a pan.
import net
import ./harness { Client, chord, frame, taps, with_largest_display, write, write_every_row }

// The first source row fills the display, with every pin up.
fn show_largest_text(client: Client) {
  client.script(write_every_row(revision: 1, dots: 0xff))
  client.script([frame('R', [1]), frame('T', [0xff, 0xff])])
}

fn check_largest_text(port: net.Port) {
  client = Client(port)
  client.script(write_every_row(revision: 1, dots: 0xff))
  client.script([frame('R', [1])])
  status = client.status()
  if status.moving_pins != 8 * 4096 or status.hidden_characters != 31 * 4096 {
    panic("the counts are wrong")
  }

  client.script([frame('T', [0xff, 0xff])])
  if client.ask(frame('P', [])) != frame('p', List.filled(4096, u8(0xff))) {
    panic("every pin has to be up")
  }
}

// The first chord is every cursor key of the bottom row, which shows the end of the first source
// row. Then come enough to push it out of the journal.
fn check_largest_chord_and_full_journal(port: net.Port) {
  client = Client(port)
  early = Client(port)
  late = Client(port)
  show_largest_text(client)
  listen = frame('E', u64(0).be_bytes())
  _ = early.ask(listen)
  client.script(List.filled_by(128, column => frame('D', [31, u8(column)])) + [frame('A', [])])
  largest = early.read_frame()
  if largest.size != 13 + 128 * 10
      or not largest.ends_with([31, 127, 0, 0, 0x0f, 0xff, 0, 0, 0, 1]) {
    panic("the last cursor key has to report offset 4095")
  }

  for _ in 0..10 { client.script(taps(1000)) }

  _ = late.ask(listen)
  if late.read_frame() != frame('l', u64(1).be_bytes()) { panic("one chord has to be lost") }
  for number in 1..=10_000 {
    expected = chord(number, keys: 1)
    if early.read_frame() != expected or late.read_frame() != expected {
      panic("a chord is out of place")
    }
  }
}

// The first row fills all but the bottom row of the display, so 30 of the longest rows of blanks
// give way to it.
fn check_largest_rows_of_blanks(port: net.Port) {
  client = Client(port)
  show_largest_text(client)  // A cell that ends up blank then has to lower its pins.
  text = List.filled(31 * 128, u8(1))
  client.script(write_every_row(revision: 2, dots: 0))
  client.script([write(0, 3, text), write(31, 3, [3]), frame('T', [0xff, 0xff])])
  if client.ask(frame('P', [])) != frame('p', concat([text, [3], List.filled(127, u8(0))])) {
    panic("the bottom row has to stay where it was written")
  }

  if client.status().hidden_characters != 0 { panic("nothing can be hidden") }
}

// With one working cell, each character is a screenful, and panning back from the end has to follow
// all 131,072 of them. Laying each one out in full would stall every client for many seconds.
fn go_to_last_of_most_screenfuls(client: Client) {
  client.script([frame('R', [1])])
  client.script(List.filled_by(4095, at => frame('B', [u8(at / 128), u8(at % 128), 1])))
  client.script(write_every_row(revision: 1, dots: 1))
  client.script([frame('G', concat([[31, 0x0f, 0xff], u32(1).be_bytes()]))])
}

fn check_longest_pan(port: net.Port) {
  client = Client(port)
  go_to_last_of_most_screenfuls(client)
  if client.ask(frame('N', [1])) != frame('x', [9]) { panic("there's nothing after the end") }

  start = Clock.monotonic()
  client.script([frame('N', [0])])
  if Clock.monotonic() - start > 3s { panic("panning back took too long") }
  if client.ask(frame('V', [])) != frame('v', [31, 0x0f, 0xfe, 31, 0x0f, 0xff]) {
    panic("panning back has to go to the character before")
  }
}

fn check_longest_pan_by_keys(port: net.Port) {
  client = Client(port)
  go_to_last_of_most_screenfuls(client)
  client.script([frame('N', [0])])

  start = Clock.monotonic()
  client.script([frame('D', [9]), frame('U', [9])])
  if Clock.monotonic() - start > 3s { panic("key 9 took too long") }
  if client.ask(frame('V', [])) != frame('v', [31, 0x0f, 0xfd, 31, 0x0f, 0xfe]) {
    panic("key 9 has to go to the character before")
  }

  for _ in 0..3 { client.script([frame('D', [10]), frame('A', [])]) }

  if client.ask(frame('V', [])) != frame('v', [31, 0x0f, 0xff, 255, 0, 0]) {
    panic("key 10 has to stop at the last character")
  }
}

fn main() {
  with_largest_display(check_largest_text)
  with_largest_display(check_largest_chord_and_full_journal)
  with_largest_display(check_largest_rows_of_blanks)
  with_largest_display(check_longest_pan)
  with_largest_display(check_longest_pan_by_keys)
}
