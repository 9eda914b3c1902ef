// Why a request was refused, and the code that's sent for it. A refused request changes nothing.
pub table Refusal  | code: u8 {
  malformed        | 1
  out_of_range     | 2
  wrong_revision   | 3
  not_manual       | 4
  key_already_down | 5
  key_not_down     | 6
  too_many_keys    | 7
  shutting_down    | 8
  nowhere_to_pan   | 9
}
