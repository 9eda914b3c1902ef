// The sizes that a display can have. The largest is well beyond any that's made, and all of its
// pins still fit in one frame.

pub const max_rows = 32
pub const max_columns = 128

pub type RowCount = Int where 1 <= it <= max_rows
pub type ColumnCount = Int where 1 <= it <= max_columns

// A cell's place on the display, counted from 0 at the top left.
pub data Spot { row: u8, column: u8 }
