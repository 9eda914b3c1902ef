// Compares the device with a slow model, which moves one pin and places one word at a time.
import random
import ./cell { Condition, Finger }
import ./geometry { Spot }
import ./page { Line, Position }

const height = 4
const width = 6
const pins_per_tick = 3

data ModelCell {
  pins: u8 = 0,
  wanted: u8 = 0,
  wanted_source: Position? = none,
  read_source: Position? = none,
  pressed: u8? = none,
  is_failed: Bool = false,
}

data Model { lines: List<Line>, cells: List<ModelCell>, is_reflowing: Bool = false }

fn Model.put(edit self, at: Int, row: Size, offset: Size) {
  @cells[at].wanted = @lines[row].patterns[offset]
  @cells[at].wanted_source = Position { row, offset, revision: @lines[row].revision }
}

fn Model.fits(self, at: Int, size: Int) -> Bool {
  at % width + size <= width and @cells[at..at + size].all(cell => not cell.is_failed)
}

// The first place on this row or the next where the word fits whole, or else where it stands.
fn Model.place_for_word(self, at: Int, size: Int) -> Int {
  for place in at..min((at / width + 2) * width, @cells.size) {
    if @fits(place, size) { return place }
  }

  at
}

fn Model.reflow(edit self) {
  var at = 0
  for row, line in copy @lines {
    at = max(at.round_up(width), row * width)
    start = at
    for offset, dots in line.patterns {
      if dots == 0 {
        row_end = max(at, start + 1).round_up(width)
        while at < min(row_end, @cells.size) and @cells[at].is_failed { at += 1 }

        if at == row_end { continue }
      } else {
        while at < @cells.size and @cells[at].is_failed { at += 1 }

        if offset == 0 or line.patterns[offset - 1] == 0 {
          at = @place_for_word(at, line.patterns[offset..].find_or_end(0))
        }
      }

      if at == @cells.size { return }
      @put(at, row, offset)
      at += 1
    }
  }
}

fn Model.lay_out(edit self) {
  for edit cell in @cells {
    cell.wanted = 0
    cell.wanted_source = none
  }

  if @is_reflowing { return @reflow() }
  for row in 0..height {
    for offset in 0..min(@lines[row].patterns.size, width) {
      @put(row * width + offset, row, offset)
    }
  }
}

fn Model.move_one_pin(edit self) {
  var candidates = List<(Int, Int, u8)>()
  for at, cell in @cells {
    var distance = height
    for other, touched in @cells {
      if touched.pressed is not none {
        distance = min(distance, (at / width - other / width).abs())
      }
    }

    for dot in 0..8 {
      pin = u8(1) << dot
      is_up = (cell.pins & pin) != 0
      is_held = not is_up and ((cell.pressed else 0) & pin) != 0
      if is_up != ((cell.wanted & pin) != 0) and not is_held and not cell.is_failed {
        candidates.push((distance, at, pin))
      }
    }
  }

  if candidates.min() is some((_, at, pin)) { @cells[at].pins ^= pin }
}

// Returns whether the command was accepted.
fn Model.apply(edit self, command: Command) -> Bool {
  match command {
    :write(row, line) => {
      if line.revision <= @lines[row].revision { return false }
      @lines[row] = line
    }
    :tick(count) => for _ in 0..Int(count) * pins_per_tick { @move_one_pin() }
    :set_finger(spot, finger) =>
      @cells[spot.row * width + spot.column].pressed = finger?.pressed_pins
    :set_failed(spot, is_failed) => @cells[spot.row * width + spot.column].is_failed = is_failed
    :set_reflowing(is_reflowing) => @is_reflowing = is_reflowing
    :press(_) | :release(_) | :release_all => panic("the model has no keys")
  }

  @lay_out()
  for edit cell in @cells {
    if cell.pins == cell.wanted { cell.read_source = cell.wanted_source }
  }

  true
}

// Few patterns and rising revisions, so that texts overlap and only some updates come late.
fn random_command(edit rng: random.Rng, step: Int) -> Command {
  spot = Spot { row: u8(rng.below(height)), column: u8(rng.below(width)) }
  patterns: [u8; 6] = [0, 0, 0x01, 0x03, 0x1c, 0xff]
  match rng.below(12) {
    0..=2 => {
      text = List.filled_by(rng.below(2 * width), _ => patterns[rng.below(6)])
      :write(spot.row, Line { revision: u32(step + rng.below(30)), patterns: text })
    }
    3 => :set_finger(Spot { ..spot, column: 1 }, Finger { pressed_pins: patterns[rng.below(6)] })
    4 | 5 => :set_finger(Spot { ..spot, column: 1 }, none)
    6 | 7 => :set_failed(spot, rng.below(3) == 0)
    8 => :set_reflowing(rng.below(4) > 0)
    else => :tick(u16(rng.below(8)))
  }
}

test "the pins, the counts and every cursor key agree with the model" (seed: u64) {
  var rng = random.new(seed)
  var device = Device { display: Display(height, width), power: pins_per_tick, pace: :manual }
  var model = Model {
    lines: List.filled(height, Line {}),
    cells: List.filled(height * width, ModelCell {}),
  }

  for step in 0..100 {
    command = random_command(edit rng, step)
    if model.apply(command) {
      device.apply(command)
    } else {
      expect device.apply(command) fails :superseded
    }

    expect device.display.pins() == model.cells.map(cell => cell.pins)

    working = model.cells.filter(cell => not cell.is_failed)
    wrong = working.sum(cell => (cell.pins ^ cell.wanted).count_ones())
    held = working.sum(cell => (cell.wanted & ~cell.pins & (cell.pressed else 0)).count_ones())
    status = device.status()
    expect status.held_pins == held and status.moving_pins == wrong - held

    for at, cell in model.cells {
      request = device.display.cursor_request(Spot { row: u8(at / width), column: u8(at % width) })
      if cell.is_failed {
        expect request.condition == :failed and request.source == cell.wanted_source
      } else {
        condition: Condition = if cell.pins == cell.wanted { :settled } else { :changing }
        expect request.condition == condition and request.source == cell.read_source
      }
    }
  }
}
