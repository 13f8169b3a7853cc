const spaces: [Str] = [
  " ",
  "\t",
  "\n",
  "\r",
  "\u{85}",
  "\u{a0}",
  "\u{2003}",
  "\u{2028}",
  "\u{3000}",
]

const hidden: [Str] = [
  "\u{0}", "\u{1b}", "\u{7f}", "\u{ad}", "\u{200b}", "\u{200d}", "\u{200e}", "\u{202e}", "\u{2060}",
  "\u{3164}", "\u{fe0f}", "\u{feff}", "\u{fffc}", "\u{e0041}",
]

const letters: [Str] = ["A", "1", "-", "é", "蜂"]

// The number picks one from the list for its kind.
type Piece = letter(u8) | space(u8) | hidden(u8)

test "a name is tidied to what a reader sees" (pieces: List<Piece>) {
  var typed = "", seen = "", is_after_gap = false
  for piece in pieces {
    match piece {
      :letter(n) => {
        if is_after_gap and seen != "" { seen.add(" ") }
        typed.add(letters[n % letters.size])
        seen.add(letters[n % letters.size])
        is_after_gap = false
      }
      :space(n) => {
        typed.add(spaces[n % spaces.size])
        is_after_gap = true
      }
      :hidden(n) => typed.add(hidden[n % hidden.size])
    }
  }

  expect tidy(typed) == seen
}

test "tidying twice changes nothing" (typed: Text) { expect tidy(tidy(typed)) == tidy(typed) }

expect key("E\u{200b}\u{301}1") == key("é1")
expect key("A1") != key("A 1")
expect key("H1") != key("\u{41d}1")  // That's a Cyrillic letter.
