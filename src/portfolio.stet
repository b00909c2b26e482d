// Reads a portfolio from CSV.
import csv
import unicode
import ./ids { Id, TakenIds }
import ./policy { Policy, Product, has_distinct_ids }

pub type Problem = empty | repeated_id(id: Id, line: Size) | hidden_row(line: Size)

Problem is Shown {
  fn text(self) -> LogLine {
    match self {
      :empty => "there are no policies"
      :repeated_id(id, line) => "line {line}: the id {id} is already taken"
      :hidden_row(line) =>
        "line {line}: a cell seems to hold another row, so look for a stray quote or a ditto mark"
    }
  }
}

pub data Portfolio {
  policies: List<Policy>,
  has_weight_column: Bool,  // A CSV of stand-ins has one. It's ignored, like any spare column.
}

pub fn parse(text: Str) -> Portfolio {
  claim if succeeds {
    result.policies.size > 0 and has_distinct_ids(result.policies)
  }

  // The line feed completes a last line that ends in CR.
  repaired = csv.repair("{text}\n", ',', csv.Leniency { trim_around_quotes: true })

  // This has to come before tidying, which could trim away the line break that it looks for.
  refuse_hidden_rows(repaired)

  tidied = tidy(repaired)
  var rows = csv.named_reader(tidied, ','), policies = List<Policy>(), taken = TakenIds.new()
  while rows.next() {
    invariant has_distinct_ids(policies) and every policy in policies { taken.has(policy.id) }

    policy = decode_row(rows)
    if not taken.add(policy.id) { fail Problem.repeated_id(policy.id, rows.line) }
    policies.push(policy)
  }

  if policies.is_empty() { fail Problem.empty }
  Portfolio {
    policies,
    has_weight_column: rows.names.any(name => name.equals_no_case_ascii("weight")),
  }
}

fn decode_row(rows: csv.Reader) -> Policy {
  rows.decode<Policy>() catch e {
    // The library's own message would ask for true or false.
    if e.column == "smoker" and rows.get("smoker") is some(cell) {
      fail csv.RecordError {
        ..e,
        message: if cell.is_empty() {
          "is empty, but must be yes or no"
        } else {
          "must be yes or no"
        },
      }
    }

    fail e
  }
}

// Writes the file again without its blank rows or the spaces around its cells, which a reader with
// column names would refuse. No row moves to another line, so that a message names the right one.
fn tidy(text: Str) -> Text {
  var rows = csv.reader(text, ','), tidied = "", line = 1
  while rows.next() {
    if rows.row.all(cell => cell.is_blank()) { continue }

    var cells: List<Text> = rows.row.map(cell => copy unicode.trim(cell))
    if tidied.is_empty() { unname_repeated_spares(edit cells) }

    tidied.add("\n".repeat(rows.line - line))
    csv.add_exact_row(edit tidied, cells, ',')
    line = rows.line + cells.sum(cell => cell.count("\n")) + 1
  }

  tidied
}

// The reader refuses a name that's repeated, unless it's empty. That's only right for the columns
// that we read, where it couldn't tell which was meant.
fn unname_repeated_spares(edit header: [Text]) {
  needed = csv.column_names<Policy>()
  var seen = Set<Text>()
  for edit name in header {
    if not seen.add(name) and not needed.has(name) { name = "" }
  }
}

// Ditto marks in two rows read as the quotes around one cell, which swallows a row's worth of
// cells.
fn refuse_hidden_rows(text: Str) {
  var rows = csv.reader(text, ',')
  while rows.next() {
    if rows.row.any(cell => seems_to_hold_a_row(cell)) { fail Problem.hidden_row(rows.line) }
  }
}

const cell_ends = ascii_set(",\n\r")

fn seems_to_hold_a_row(cell: Str) -> Bool {
  if not (cell.has('\n') or cell.has('\r')) or cell.count(",") < 5 { return false }

  pieces = cell.split_in(cell_ends)
  pieces[1..pieces.size - 1].any(piece => Product.from_name(unicode.trim(piece)) is not none)
}
