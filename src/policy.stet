// What the program knows about an insurance policy. A portfolio is a list of these, and other
// modules refer to a policy by its position in that list.
import csv
import unicode

pub type Product =
  | term       // pays the amount on a death within the term
  | endowment  // pays the amount, with bonuses, on a death or at the end of the term
  | annuity    // pays the amount each year for life, starting at the end of the term

pub type Id = Text
  where it.chars.any(char => not is_invisible(char) and not is_space(char)), "can't be blank"

fn is_invisible(char: Char) -> Bool { unicode.is_default_ignorable(char) }

// Unicode doesn't count the blank Braille cell as a space, but it looks like one.
fn is_space(char: Char) -> Bool { char.is_space() or char == '\u{2800}' }

// What a reader sees of an id in the report's tables. It starts from the table's own text, since
// that leaves some characters out and replaces others.
fn look_in_report(id: Str) -> Text {
  var seen = ""
  for char in without_invisibles(unicode.format_table([[id]], [])).chars {
    seen.push_char(if is_space(char) { ' ' } else { char })
  }

  unicode.nfc(seen.trim())
}

// The CSV has an id as it was read, so the direction characters that a table replaces stay
// invisible.
fn look_in_csv(id: Str) -> Text { look_in_report(without_invisibles(id)) }

fn without_invisibles(text: Str) -> Text {
  var visible = ""
  for char in text.chars {
    if not is_invisible(char) { visible.push_char(char) }
  }

  visible
}

// The mortality table ends at 120.
pub type Age = Int where 0 <= it <= 120
pub type Term = Int where 1 <= it <= 120

// In whole units of money. The limit keeps a payout's cents well inside what a float holds exactly.
pub type Amount = Int where 1 <= it <= 1_000_000_000

pub data Policy {
  id: Id,
  product: Product,
  age: Age,
  smoker: Bool,
  amount: Amount,
  term: Term,  // the years that are left
}

Policy is csv.Csv

// If two policies' ids looked the same, one would seem to be represented twice, and a stand-in with
// that id could be either of them.
pub spec fn has_distinct_ids(policies: [Policy]) -> Bool {
  every i, first in policies {
    every j, second in policies {
      if i < j {
        look_in_report(first.id) != look_in_report(second.id)
          and look_in_csv(first.id) != look_in_csv(second.id)
      }
    }
  }
}

// How the ids so far look.
pub type TakenIds { in_report: Set<Text>, in_csv: Set<Text> }

pub fn TakenIds.new() -> TakenIds { TakenIds { in_report: Set(), in_csv: Set() } }

// Returns false if the id looks like an earlier one, in the report or in the CSV.
pub fn TakenIds.add(edit self, id: Str) -> Bool {
  @in_report.add(look_in_report(id)) and @in_csv.add(look_in_csv(id))
}

pub spec fn TakenIds.has(self, id: Str) -> Bool {
  @in_report.has(look_in_report(id)) and @in_csv.has(look_in_csv(id))
}
