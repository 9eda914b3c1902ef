// The reader's fingers, and how far each row is from them.
part of display

pub fn Display.set_finger(edit self, spot: Spot, finger: Finger?) fails Refusal {
  claim succeeds == (old self).has_cell(spot)
  claim fingers_of(@rows) == with_cell_at(fingers_of(old @rows), spot, finger)

  @check_spot(spot)
  @rows[spot.row].cells[spot.column].set_finger(finger)
}

// How many rows each row is from the nearest finger. With no finger, all of them count as 0.
fn Display.finger_distances(self) -> List<Int> {
  claim result.size == @rows.size
  claim every at, distance in result {
    every other, row in @rows {
      if row.is_touched() { distance <= (at - other).abs() }
    }
  }

  claim if @rows.any(row => row.is_touched()) {
    every at, distance in result {
      any other, row in @rows { row.is_touched() and distance == (at - other).abs() }
    }
  }

  is_touched = @rows.map(row => row.is_touched())
  List.filled_by(@rows.size, at => distance_to_nearest(is_touched, at) else 0)
}

fn distance_to_nearest(is_touched: [Bool], at: Size) -> Int? {
  claim every other, touched in is_touched {
    if touched { result is some(distance) and distance <= (at - other).abs() }
  }

  claim if result is some(distance) {
    any other, touched in is_touched { touched and distance == (at - other).abs() }
  }

  var nearest: Int? = none
  for other, touched in is_touched {
    distance = (at - other).abs()
    if touched { nearest = min(nearest else distance, distance) }
  }

  nearest
}
