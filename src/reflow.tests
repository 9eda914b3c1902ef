import ./layout
import ./page { Line, Page }
import ./view { View, home }

// Letters stand for themselves as dot patterns, and a space is a blank.
fn page_of(rows: [Str]) -> Page {
  var page = Page(rows.size)
  for row, text in rows {
    page.write(row, Line { revision: 1, patterns: text.replace(" ", "\0").into_bytes() })
  }

  page
}

// In `damage` and the result, # is a failed cell. In the result, a dot is padding.
fn reflowed(rows: [Str], damage: [Str], view: View = home) -> List<Text> {
  failed = damage.map(cells => cells.bytes.map(cell => cell == '#'))
  page = page_of(rows)
  var pictures = List<Text>()
  for row, glyphs in lay_out(Excerpt { page, view }, failed, damage[0].size) {
    var picture = copy damage[row].bytes
    for column, glyph in glyphs {
      if glyph.source is not none {
        picture[column] = if glyph.is_blank() { ' ' } else { glyph.dots }
      }
    }

    pictures.push(picture.utf8_lossy())
  }

  pictures
}

test "a word moves past a failed cell, or down a row, to stay whole" {
  expect reflowed(["a cat"], ["...#...."]) == ["a .#cat."]
  expect reflowed(["a horse", ""], ["...#....", "........"]) == ["a .#....", "horse..."]
}

test "a word that fits on neither row is split where it stands" {
  expect reflowed(["a horse", "", ""], ["...#..", "..#...", "......"])
    == ["a h#or", "se#...", "......"]
}

test "a word with no room on the bottom row waits if it fits on the top row, or else is split" {
  expect reflowed(["a", "b cde"], ["....", "...."]) == ["a...", "b .."]
  expect reflowed(["a", "b cde"], ["#...", "...."]) == ["#a..", "b .."]
  expect reflowed(["a", "b cde"], [".#..", "...."]) == ["a#..", "b cd"]
  expect reflowed(["a bcd"], ["...."]) == ["a .."]
  expect reflowed(["a bcdef"], ["...."]) == ["a bc"]
}

test "blanks are dropped where a row wraps, and kept elsewhere" {
  expect reflowed([" a b   c  d", ""], ["....", "...."]) == [" a b", "c  d"]
  expect reflowed(["ab cd"], ["..#..."]) == ["ab# cd"]
}

test "overflow pushes rows down, until an empty one takes it up" {
  working: List<Str> = ["...", "...", "...", "..."]
  expect reflowed(["ab cd", "e", "", "f"], working) == ["ab ", "cd.", "e..", "f.."]
}

test "a row of blanks gives way to text that has reached or passed its row" {
  working: List<Str> = ["...", "...", "...", "..."]
  blanks = " ".repeat(each(1, 3, 4, 4096))
  expect reflowed(["ab cd", "e", blanks, "f"], working) == ["ab ", "cd.", "e..", "f.."]
  expect reflowed(["ab cd ef", blanks, "g", blanks], working) == ["ab ", "cd ", "ef.", "g.."]
  expect reflowed(["ab", blanks, blanks, "c"], ["##", "##", "..", ".."]) == ["##", "##", "ab", "c."]
}

test "a row of blanks whose row is free is laid out there, and nowhere else" {
  expect reflowed(["abc", "  ", "d"], ["...", "...", "..."]) == ["abc", "  .", "d.."]
  expect reflowed(["ab cd", " ", "  "], ["...", "...", "..."]) == ["ab ", "cd.", "  ."]
  expect reflowed(["     ", " ", ""], [".#.", "...", "..."]) == [" # ", " ..", "..."]
  expect reflowed(["  ", "", "a"], ["##", "..", ".."]) == ["##", "..", "a."]
}

test "a row that only starts with blanks doesn't give way" {
  expect reflowed(["ab cd", "    e", "", ""], ["...", "...", "...", "..."])
    == ["ab ", "cd.", "   ", "e.."]
}

test "a row whose cells have all failed is passed over" {
  expect reflowed(["ab", "c", ""], ["##", "..", ".."]) == ["##", "ab", "c."]
  expect reflowed(["ab", "c"], ["##", "##"]) == ["##", "##"]
}

test "the view's row has the top row as its own" {
  working: List<Str> = ["...", "...", "..."]
  expect reflowed(["a", "b c", "d"], working, View { row: 1, offset: 1 }) == [" c.", "d..", "..."]
  expect reflowed(["a", "b", "c"], working, View { row: 2, offset: 0 }) == ["c..", "...", "..."]
}

test "the rest of a word that the view is in counts as a word" {
  expect reflowed(["abcde"], [".#.."], View { row: 0, offset: 3 }) == [".#de"]
}

test "past its row's end, the view is on an empty row" {
  expect reflowed(["ab", "c"], ["..", ".."], View { row: 0, offset: each(2, 3, 4095) })
    == ["..", "c."]
}

type ShortRow = List<Bool> where it.size <= 6

test "text that fits on a healthy display stays where it was written" (rows: [ShortRow; 3]) {
  var page = Page(3)
  for row, marks in rows {
    page.write(row, Line { revision: 1, patterns: marks.map(mark => if mark { u8(1) } else { 0 }) })
  }

  expect lay_out(Excerpt { page, view: home }, List.filled(3, List.filled(6, false)), 6)
    == layout.fixed(page, home, 6)
}
