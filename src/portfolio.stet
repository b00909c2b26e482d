// Reads a portfolio from CSV.
import csv
import ./policy { Id, Policy, has_distinct_ids }

pub type Problem = empty | repeated_id(id: Id, line: Size)

Problem is Shown {
  fn text(self) -> LogLine {
    match self {
      :empty => "there are no policies"
      :repeated_id(id, line) => "line {line}: the id {id} is already taken"
    }
  }
}

pub fn parse(text: Str) -> List<Policy> {
  claim if succeeds { result.size > 0 and has_distinct_ids(result) }

  tidied = with_blank_rows_emptied(text)
  var rows = csv.named_reader(tidied, ','), policies = List<Policy>(), ids = Set<Text>()
  while rows.next() {
    invariant has_distinct_ids(policies) and every policy in policies { ids.has(policy.id) }

    // A spreadsheet may save a blank row as empty cells in quotes.
    if rows.row.all(cell => cell.is_blank()) { continue }

    policy = rows.decode<Policy>(csv.RecordOptions { trim_cells: true })
    if ids.has(policy.id) { fail Problem.repeated_id(policy.id, rows.line) }
    ids.add(policy.id)
    policies.push(policy)
  }

  if policies.is_empty() { fail Problem.empty }
  policies
}

// The reader skips an empty line, but refuses a blank one that has the wrong number of cells. The
// line breaks stay, so that a message names the right line.
fn with_blank_rows_emptied(text: Str) -> Text {
  var tidied = "", is_in_quotes = false
  for line in text.split('\n') {
    is_blank = not is_in_quotes and line.bytes.all(byte => byte == ',' or byte.is_space())
    if not is_blank { tidied.add(line) }
    tidied.push('\n')
    if line.count(`"`) % 2 == 1 { is_in_quotes = not is_in_quotes }
  }

  tidied
}
