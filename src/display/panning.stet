// Moves the view.
part of display

// Where panning would go, or none if it would be refused.
pub fn Display.destination(self, direction: Direction) -> View? {
  claim result == @destination_by_rules(direction)

  match direction {
    :forward if @is_reflowing => pan.reflowed_forward(@page, @view, failed_cells(@rows))
    :back if @is_reflowing => pan.reflowed_back(@page, @view, failed_cells(@rows))
    :forward => pan.fixed_forward(@page, @view, @columns)
    :back => pan.fixed_back(@view, @columns)
  }
}

pub fn Display.pan(edit self, direction: Direction) fails Refusal {
  spec destination = (old self).destination_by_rules(direction)
  claim succeeds == (destination is not none), @view == (destination else old @view)
  claim if succeeds and direction is :forward { @view > old @view }
  claim if succeeds and direction is :back { @view < old @view }

  proof pan_promises.forward_makes_progress(@page, @view, failures_of(@rows))
  @view = @destination(direction) else fail Refusal.nowhere_to_pan
  aim(edit @rows, @page, @view, @columns, @is_reflowing)
}

// A position only means something in the revision of the row that it was taken from.
pub fn Display.go_to(edit self, position: Position) fails Refusal {
  claim succeeds
    == (position.row < @page.lines.size
      and position.offset <= 4095
      and position.revision == @page.lines[position.row].revision)
  claim @view
    == if succeeds { View { row: position.row, offset: position.offset } } else { old @view }

  if position.row >= @page.lines.size or position.offset > max_offset { fail Refusal.out_of_range }
  if position.revision != @page.lines[position.row].revision { fail Refusal.wrong_revision }
  @view = View { row: position.row, offset: position.offset }
  aim(edit @rows, @page, @view, @columns, @is_reflowing)
}
