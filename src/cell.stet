// One braille cell: its eight pins, and the character that they're moving toward.
import ./page { Glyph, Position }

// A finger that rests on a cell. A light touch presses on no pins.
pub data Finger { pressed_pins: u8 }

// A set of pins is a byte, in which bit 0 is dot 1 and bit 7 is dot 8.
pub type Cell {
  pub readonly pins: u8 = 0,  // the ones that are up
  pub readonly target: Glyph = Glyph {},
  pub readonly shown: Glyph = Glyph {},  // the last target that the pins formed in full
  pub readonly finger: Finger? = none,
  pub readonly is_failed: Bool = false,  // A failed cell's pins are stuck where they were.
}
  claim if @pins == @target.dots { @shown == @target }

pub table Condition | code: u8 {
  settled           | 0
  changing          | 1
  failed            | 2
}

pub fn Cell.new() -> Cell { Cell {} }

pub fn Cell.condition(self) -> Condition {
  if @is_failed { :failed } else if @pins == @target.dots { :settled } else { :changing }
}

// Where the reader takes this cell to be in the source. A target that's still forming can't have
// been read yet. A failed cell never forms its target, but still stands in that character's place.
pub fn Cell.source(self) -> Position? {
  if @is_failed { @target.source } else { @shown.source }
}

// The pins that have yet to move. The display doesn't try those of a failed cell.
fn Cell.pending_pins(self) -> u8 {
  if @is_failed { 0 } else { @pins ^ @target.dots }
}

// The pins that should rise, but can't for now. A finger doesn't stop a pin from falling.
pub fn Cell.held_pins(self) -> u8 {
  @pending_pins() & @target.dots & (@finger?.pressed_pins else 0)
}

// The pending pins that only need power. Asking this again on every tick is what retries a held
// pin.
pub fn Cell.movable_pins(self) -> u8 {
  claim (result & ~(@pins ^ @target.dots)) == 0
  claim if @finger is some(finger) { (result & finger.pressed_pins & ~@pins) == 0 }
  claim if @is_failed { result == 0 }
  claim if @finger is none and not @is_failed { result == (@pins ^ @target.dots) }

  // A finger holds up no other pin of its cell, and none that has to fall.
  claim if @finger is some(finger) and not @is_failed {
    (result | (finger.pressed_pins & @target.dots & ~@pins)) == (@pins ^ @target.dots)
  }

  @pending_pins() & ~@held_pins()
}

pub fn Cell.movable_count(self) -> Int {
  claim 0 <= result <= 8

  @movable_pins().count_ones()
}

// There's no queue of moves, so whatever the last target had left to do is forgotten.
pub fn Cell.aim(edit self, target: Glyph) {
  claim @shown == if @pins == target.dots { target } else { old @shown }

  @target = target
  if @pins == target.dots { @shown = target }
}

pub fn Cell.set_finger(edit self, finger: Finger?) { @finger = finger }

pub fn Cell.set_failed(edit self, is_failed: Bool) { @is_failed = is_failed }

// A cell goes on standing for the character that it showed, until its pins form a target in full.
pub spec fn shows_last_formed(before: Cell, after: Cell) -> Bool {
  after.shown == if after.pins == after.target.dots { after.target } else { before.shown }
}

// No pin moved between the two, though a new target may be just what the pins already form.
pub spec fn stood_still(before: Cell, after: Cell) -> Bool {
  after.pins == before.pins and shows_last_formed(before, after)
}

// All that happened between the two is that the cell was given a target.
pub spec fn only_aimed(before: Cell, after: Cell) -> Bool {
  stood_still(before, after)
    and after.finger == before.finger
    and after.is_failed == before.is_failed
}

// All that happened between the two is that some movable pins moved.
pub spec fn only_advanced(before: Cell, after: Cell) -> Bool {
  after.target == before.target
    and after.finger == before.finger
    and after.is_failed == before.is_failed
    and ((before.pins ^ after.pins) & ~before.movable_pins()) == 0
    and shows_last_formed(before, after)
}

// Moves as many pins as there's power for, lowest dot first, and returns how many moved.
pub fn Cell.drive(edit self, power: Size) -> Size {
  claim result == (@pins ^ old @pins).count_ones()
  claim result == min(power, old @movable_count())
  claim @movable_count() == old @movable_count() - result
  claim only_advanced(old self, self)
  claim if result == 0 { self == old self }

  moving = lowest_pins(@movable_pins(), u8(min(power, 8)))
  @pins ^= moving
  if @pins == @target.dots { @shown = @target }
  moving.count_ones()
}

fn lowest_pins(pins: u8, limit: u8) -> u8 {
  claim (result & ~pins) == 0
  claim result.count_ones() == min(Int(limit), pins.count_ones())

  var rest = pins
  for taken in 0..8 {
    if taken < limit and rest != 0 { rest &= rest - 1 }  // This clears the lowest bit.
  }

  pins ^ rest
}

expect lowest_pins(0b1011_0100, 2) == 0b0001_0100
expect lowest_pins(0xff, 8) == 0xff

test "lowering a pin takes power, as raising one does" {
  var cell = Cell { pins: 0b0011, target: Glyph { dots: 0b1110 } }
  expect cell.drive(2) == 2 and cell.pins == 0b0110
  expect cell.drive(2) == 1 and cell.pins == 0b1110
}

test "a finger stops pins from rising, but not from falling" {
  var cell = Cell {
    pins: 0b0011,
    target: Glyph { dots: 0b1110 },
    finger: Finger { pressed_pins: 0b0111 },
  }

  expect cell.drive(8) == 2 and cell.pins == 0b1010 and cell.held_pins() == 0b0100
}
