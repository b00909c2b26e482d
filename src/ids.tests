import csv
import ./portfolio

// Pieces of an id, with what a reader sees of each. This doesn't use `look_in_report` or
// `look_in_csv`, which the claims share with the code.
table Piece        | written: Str       | in_report: Str | in_csv: Str {
  small            | "a"                | "a"            | "a"
  capital          | "A"                | "A"            | "A"
  plain            | "e"                | "e"            | "e"
  accented         | "\u{e9}"           | "\u{e9}"       | "\u{e9}"
  combining_accent | "e\u{301}"         | "\u{e9}"       | "\u{e9}"
  space            | " "                | " "            | " "
  no_break_space   | "\u{a0}"           | " "            | " "
  blank_braille    | "\u{2800}"         | " "            | " "
  tab              | "\t"               | "?"            | "?"
  line_break       | "\n"               | "?"            | "?"
  escape           | "\u{1b}"           | "?"            | "?"
  replacement      | "\u{fffd}"         | "?"            | "?"
  right_override   | "\u{202e}"         | "?"            | ""
  end_of_isolate   | "\u{2069}"         | "?"            | ""
  split_accent     | "e\u{202c}\u{301}" | "e?\u{301}"    | "\u{e9}"
  left_mark        | "\u{200e}"         | ""             | ""
  zero_width_space | "\u{200b}"         | ""             | ""
  byte_order_mark  | "\u{feff}"         | ""             | ""
  soft_hyphen      | "\u{ad}"           | ""             | ""
}

test "two ids have the same look exactly when they look the same in the report" {
  var spellings = List<(Text, Text)>()
  for first in Piece.all {
    for second in Piece.all {
      seen = "{first.in_report}{second.in_report}"
      spellings.push((look_in_report("{first.written}{second.written}"), seen.trim()))
      spellings.push((look_in_report("x{first.written}{second.written}x"), "x{seen}x"))
    }
  }

  for (found, seen) in spellings {
    expect found.is_empty() == seen.is_empty()
    expect spellings.all(other => (other.0 == found) == (other.1 == seen))
  }
}

fn file_with(ids: [Text]) -> Text {
  var text = "id,product,age,smoker,amount,term\n"
  for id in ids {
    csv.add_exact_row(edit text, [id, "term", "40", "no", "1000", "10"], ',')
  }

  text
}

test "a file's ids are refused exactly when they look the same, in the report or the CSV" {
  for first in Piece.all {
    for second in Piece.all {
      for other in Piece.all {
        file = file_with(["x{first.written}{second.written}x", "x{other.written}x"])
        if "{first.in_report}{second.in_report}" == other.in_report
            or "{first.in_csv}{second.in_csv}" == other.in_csv {
          expect portfolio.parse(file) fails :repeated_id(_, _)
        } else {
          expect portfolio.parse(file).policies.size == 2
        }
      }
    }
  }
}

test "no invisible character makes an id, or tells two apart" {
  for code in u32(0)..0x11_0000 {
    char = Char.of(code) else continue
    if not (unicode.is_default_ignorable(char) or char == '\u{2800}') { continue }

    expect portfolio.parse(file_with(["P1", "{char}P1{char}"])) fails :repeated_id(_, 3)
    for id in ["{char}", "{char}\t{char}"] {
      expect portfolio.parse(file_with([id])) fails csv.RecordError { column: "id", .. }
    }
  }
}
