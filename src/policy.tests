// Pieces of an id, with what a reader sees of each. This doesn't use `appearance`, which the claims
// share with the code.
table Piece        | written: Str | seen: Str {
  small            | "a"          | "a"
  capital          | "A"          | "A"
  plain            | "e"          | "e"
  accented         | "\u{e9}"     | "\u{e9}"
  combining_accent | "e\u{301}"   | "\u{e9}"
  space            | " "          | " "
  no_break_space   | "\u{a0}"     | " "
  tab              | "\t"         | "?"
  line_break       | "\n"         | "?"
  escape           | "\u{1b}"     | "?"
  right_override   | "\u{202e}"   | "?"
  left_mark        | "\u{200e}"   | ""
  zero_width_space | "\u{200b}"   | ""
  byte_order_mark  | "\u{feff}"   | ""
  soft_hyphen      | "\u{ad}"     | ""
}

test "two ids have the same appearance exactly when they look the same" {
  var spellings = List<(Text, Text)>()
  for first in Piece.all {
    for second in Piece.all {
      seen = "{first.seen}{second.seen}"
      spellings.push((appearance("{first.written}{second.written}"), seen.trim()))
      spellings.push((appearance("x{first.written}{second.written}x"), "x{seen}x"))
    }
  }

  for (found, seen) in spellings {
    expect found.is_empty() == seen.is_empty()
    expect spellings.all(other => (other.0 == found) == (other.1 == seen))
  }
}
