// How a policy's id looks to a reader: when it's blank, and when two of them are the same.
import unicode

pub type Id = Text
  where it.chars.any(char => not is_invisible(char) and not is_space(char)), "can't be blank"

fn is_invisible(char: Char) -> Bool { unicode.is_default_ignorable(char) }

// Unicode doesn't count the blank Braille cell as a space, but it looks like one.
fn is_space(char: Char) -> Bool { char.is_space() or char == '\u{2800}' }

// What a reader sees of an id in the report's tables. It starts from the table's own text, since
// that leaves some characters out and replaces others.
fn look_in_report(id: Str) -> Text {
  var seen = ""
  for char in without_invisibles(unicode.format_table([[id]], [])).chars {
    seen.push_char(if is_space(char) { ' ' } else { char })
  }

  unicode.nfc(seen.trim())
}

// The CSV has an id as it was read, so the direction characters that a table replaces stay
// invisible.
fn look_in_csv(id: Str) -> Text { look_in_report(without_invisibles(id)) }

fn without_invisibles(text: Str) -> Text {
  var visible = ""
  for char in text.chars {
    if not is_invisible(char) { visible.push_char(char) }
  }

  visible
}

pub spec fn look_alike(first: Str, second: Str) -> Bool {
  look_in_report(first) == look_in_report(second) or look_in_csv(first) == look_in_csv(second)
}

// How the ids so far look.
pub type TakenIds { in_report: Set<Text>, in_csv: Set<Text> }

pub fn TakenIds.new() -> TakenIds { TakenIds { in_report: Set(), in_csv: Set() } }

// Returns false if the id looks like an earlier one, in the report or in the CSV.
pub fn TakenIds.add(edit self, id: Str) -> Bool {
  @in_report.add(look_in_report(id)) and @in_csv.add(look_in_csv(id))
}

pub spec fn TakenIds.has(self, id: Str) -> Bool {
  @in_report.has(look_in_report(id)) and @in_csv.has(look_in_csv(id))
}
