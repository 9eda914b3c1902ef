// A slow model of the device, which moves one pin and places one word at a time.
import random
import ./cell { Condition, Finger }
import ./display { CursorRequest }
import ./geometry { Spot }
import ./keyboard { Chord, KeyId }
import ./page { Line, Position }
import ./protocol { Command, Status }
import ./refusal { Refusal }

pub const height = 4
pub const width = 6
pub const pins_per_tick = 3

pub data ModelCell {
  pins: u8 = 0,
  wanted: u8 = 0,
  wanted_source: Position? = none,
  read_source: Position? = none,
  pressed: u8? = none,
  is_failed: Bool = false,
}

pub data Model {
  lines: List<Line>,
  cells: List<ModelCell>,
  has_pan_keys: Bool,
  is_reflowing: Bool = false,
  view: (Size, Size) = (0, 0),  // a row and an offset
  down: List<KeyId> = [],
  struck: List<KeyId> = [],  // the keys that have gone down since all were last up
  typing: Chord = Chord {},
  chords: List<Chord> = [],
}

pub fn Model.new(has_pan_keys: Bool) -> Model {
  Model {
    lines: List.filled(height, Line {}),
    cells: List.filled(height * width, ModelCell {}),
    has_pan_keys,
  }
}

pub fn spot_of(at: Int) -> Spot { Spot { row: u8(at / width), column: u8(at % width) } }

fn index_of(spot: Spot) -> Int fails Refusal {
  if spot.row >= height or spot.column >= width { fail Refusal.out_of_range }
  spot.row * width + spot.column
}

fn Model.put(edit self, at: Int, row: Size, offset: Size) {
  @cells[at].wanted = @lines[row].patterns[offset]
  @cells[at].wanted_source = Position { row, offset, revision: @lines[row].revision }
}

fn Model.fits(self, at: Int, size: Int) -> Bool {
  at % width + size <= width and @cells[at..at + size].all(cell => not cell.is_failed)
}

// The first place on this row or the next where the word fits whole, or else where it stands.
// The row after the bottom row is the top row, and a word that goes there is off this screenful.
fn Model.place_for_word(self, at: Int, size: Int) -> Int {
  for place in at..(at / width + 2) * width {
    if @fits(place % @cells.size, size) { return min(place, @cells.size) }
  }

  at
}

fn Model.reflow(edit self) {
  var at = 0
  for row in @view.0..height {
    first = if row == @view.0 { @view.1 } else { 0 }
    text = copy @lines[row].patterns[min(first, @lines[row].patterns.size)..]
    own_row_start = (row - @view.0) * width
    if at > own_row_start and not text.any(dots => dots != 0) { continue }
    at = max(at.round_up(width), own_row_start)
    start = at
    for offset, dots in text {
      if dots == 0 {
        row_end = max(at, start + 1).round_up(width)
        while at < min(row_end, @cells.size) and @cells[at].is_failed { at += 1 }

        if at == row_end { continue }
      } else {
        while at < @cells.size and @cells[at].is_failed { at += 1 }

        if offset == 0 or text[offset - 1] == 0 {
          at = @place_for_word(at, text[offset..].find_or_end(0))
        }
      }

      if at == @cells.size { return }
      @put(at, row, first + offset)
      at += 1
    }
  }
}

fn Model.lay_out(edit self) {
  for edit cell in @cells {
    cell.wanted = 0
    cell.wanted_source = none
  }

  if @is_reflowing { return @reflow() }
  for at in 0..@cells.size {
    (row, offset) = (@view.0 + at / width, @view.1 + at % width)
    if row < height and offset < @lines[row].patterns.size { @put(at, row, offset) }
  }
}

// Looks through the source from the view on, and through the cells as they were last laid out.
pub fn Model.view_ahead(self) -> (Size, Size)? {
  if @is_reflowing and @cells.all(cell => cell.is_failed) { return none }
  for row, line in @lines {
    for offset, dots in line.patterns {
      if dots == 0 or (row, offset) < @view { continue }
      source = Position { row, offset, revision: line.revision }
      if not @is_reflowing {
        if offset >= @view.1 + width { return (@view.0, @view.1 + width) }
      } else if not @cells.any(cell => cell.wanted_source == source) {
        row_has_cell = @cells.any(cell => cell.wanted_source?.row == row)
        return (row, if row_has_cell { offset } else { 0 })
      }
    }
  }

  none
}

fn Model.view_behind(self) -> (Size, Size)? {
  if @view == (0, 0) { return none }
  if not @is_reflowing {
    return if @view.1 == 0 { (0, 0) } else { (@view.0, max(@view.1 - width, 0)) }
  }

  var reader = copy self, reached = List<(Size, Size)>()
  reader.view = (0, 0)
  loop {
    reached.push(reader.view)
    reader.lay_out()
    reader.view = reader.view_ahead() else break
  }

  reached.filter(view => view < @view).last()
}

fn Model.move_one_pin(edit self) {
  var candidates = List<(Int, Int, u8)>()
  for at, cell in @cells {
    var distance = height
    for other, touched in @cells {
      if touched.pressed is not none {
        distance = min(distance, (at / width - other / width).abs())
      }
    }

    for dot in 0..8 {
      pin = u8(1) << dot
      is_up = (cell.pins & pin) != 0
      is_held = not is_up and ((cell.pressed else 0) & pin) != 0
      if is_up != ((cell.wanted & pin) != 0) and not is_held and not cell.is_failed {
        candidates.push((distance, at, pin))
      }
    }
  }

  if candidates.min() is some((_, at, pin)) { @cells[at].pins ^= pin }
}

pub fn Model.cursor_request(self, at: Int) -> CursorRequest {
  cell = @cells[at]
  spot = spot_of(at)
  if cell.is_failed {
    return CursorRequest { spot, condition: :failed, source: cell.wanted_source }
  }

  condition: Condition = if cell.pins == cell.wanted { :settled } else { :changing }
  CursorRequest { spot, condition, source: cell.read_source }
}

fn Model.press(edit self, key: KeyId) fails Refusal {
  if @down.has(key) { fail Refusal.key_already_down }
  if not @struck.has(key) {
    match key {
      :numbered(number) => @typing.keys += u16(2.pow(number))
      :cursor(spot) => @typing.cursors.push(@cursor_request(index_of(spot)))
    }
  }

  @down.push(key)
  @struck.push(key)
}

pub fn Model.apply(edit self, command: Command) fails Refusal {
  match command {
    :write(row, line) => {
      if row >= height { fail Refusal.out_of_range }
      if line.revision <= @lines[row].revision { fail Refusal.wrong_revision }
      @lines[row] = line
    }
    :tick(count) => for _ in 0..Int(count) * pins_per_tick { @move_one_pin() }
    :set_finger(spot, finger) => @cells[index_of(spot)].pressed = finger?.pressed_pins
    :set_failed(spot, is_failed) => @cells[index_of(spot)].is_failed = is_failed
    :set_reflowing(is_reflowing) => @is_reflowing = is_reflowing
    :pan(:forward) => @view = @view_ahead() else fail Refusal.nowhere_to_pan
    :pan(:back) => @view = @view_behind() else fail Refusal.nowhere_to_pan
    :go_to(position) => {
      if position.row >= height or position.offset > 4095 { fail Refusal.out_of_range }
      if position.revision != @lines[position.row].revision { fail Refusal.wrong_revision }
      @view = (position.row, position.offset)
    }
    :press(key) => @press(key)
    :release(key) => _ = @down.remove(@down.find(key) else fail Refusal.key_not_down)
    :release_all => @down.clear()
  }

  if @down.is_empty() and not @struck.is_empty() {
    @chords.push(replace(edit @typing, Chord {}))
    if @has_pan_keys and @struck == [:numbered(9)] { @view = @view_behind() else @view }
    if @has_pan_keys and @struck == [:numbered(10)] { @view = @view_ahead() else @view }
    @struck.clear()
  }

  @lay_out()
  for edit cell in @cells {
    if cell.pins == cell.wanted { cell.read_source = cell.wanted_source }
  }
}

// Looks for each character of the source among the working cells.
fn Model.hidden_count(self) -> Int {
  var hidden = 0
  for row, line in @lines {
    for offset, dots in line.patterns {
      source = Position { row, offset, revision: line.revision }
      has_cell = @cells.any(cell => not cell.is_failed and cell.wanted_source == source)
      if dots != 0 and not has_cell { hidden += 1 }
    }
  }

  hidden
}

pub fn Model.status(self) -> Status {
  working = @cells.filter(cell => not cell.is_failed)
  wrong = working.sum(cell => (cell.pins ^ cell.wanted).count_ones())
  held = working.sum(cell => (cell.wanted & ~cell.pins & (cell.pressed else 0)).count_ones())
  Status {
    moving_pins: wrong - held,
    held_pins: held,
    hidden_characters: @hidden_count(),
    revisions: @lines.map(line => line.revision),
  }
}

// Now and then this is just off the display.
fn random_spot(edit rng: random.Rng) -> Spot {
  margin = if rng.below(8) == 0 { 1 } else { 0 }
  Spot { row: u8(rng.below(height + margin)), column: u8(rng.below(width + margin)) }
}

// Half are at the very start, or the text would seldom fill the display. A few are out of range, or
// have another revision than their row's.
fn Model.random_position(self, edit rng: random.Rng) -> Position {
  (row, offset) = match rng.below(16) {
    0..=7 => (0, 0)
    8 => (rng.below(height + 1), 4095 + rng.below(2))
    else => (rng.below(height), rng.below(2 * width))
  }

  revision = @lines.get(row)?.revision else 0
  Position { row, offset, revision: if rng.below(8) == 0 { revision ^ 1 } else { revision } }
}

// Where there are panning keys, they're pressed most, or few chords would have one alone.
fn Model.random_key(self, edit rng: random.Rng, spot: Spot) -> KeyId {
  if @has_pan_keys and rng.below(3) > 0 { return :numbered(u8(9 + rng.below(2))) }
  if rng.below(2) == 0 { :cursor(spot) } else { :numbered(u8(rng.below(16))) }
}

// Few patterns and rising revisions, so that texts overlap and only some updates come late. Most
// lifts and releases pick something that's down, or every row would soon have a finger on it, and
// few chords would end.
pub fn Model.random_command(self, edit rng: random.Rng, step: Int) -> Command {
  spot = random_spot(edit rng)
  key = @random_key(edit rng, spot)
  touched = List.filled_by(@cells.size, at => at).filter(at => @cells[at].pressed is not none)
  patterns: [u8; 6] = [0, 0, 0x01, 0x03, 0x1c, 0xff]
  match rng.below(25) {
    0..=2 => {
      choices = if rng.below(4) == 0 { 1 } else { 6 }  // One row in four is all blanks.
      longest = if rng.below(4) == 0 { 8 * width } else { 2 * width }  // Some fill the display.
      text = List.filled_by(rng.below(longest), _ => patterns[rng.below(choices)])
      :write(spot.row, Line { revision: u32(step + rng.below(50)), patterns: text })
    }
    3 => :set_finger(spot, Finger { pressed_pins: patterns[rng.below(6)] })
    4 | 5 => :set_finger(rng.choice(touched).map(at => spot_of(at)) else spot, none)
    6 => :set_finger(spot, none)
    7 | 8 => :set_failed(spot, rng.below(3) == 0)
    9 => :set_reflowing(rng.below(4) > 0)
    10 | 11 => :press(key)
    12 => :press(rng.choice(@struck) else key)
    13..=15 => :release(rng.choice(@down) else key)
    16 => :release(key)
    17 => :release_all
    18 => :go_to(@random_position(edit rng))
    19 | 20 => :pan(:forward)
    21 => :pan(:back)
    else => :tick(u16(rng.below(8)))
  }
}
