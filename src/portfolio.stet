// Reads a portfolio from CSV.
import csv
import ./policy { Id, Policy }

pub type Problem = empty | repeated_id(id: Id, line: Size)

Problem is Shown {
  fn text(self) -> LogLine {
    match self {
      :empty => "there are no policies"
      :repeated_id(id, line) => "line {line}: the id {id} is already taken"
    }
  }
}

// A repeated id is refused, since the policy would be represented twice, and a stand-in with that
// id could be either row.
pub fn parse(text: Str) -> List<Policy> {
  var rows = csv.named_reader(text, ','), policies = List<Policy>(), ids = Set<Text>()
  while rows.next() {
    // A spreadsheet saves a blank row as empty cells.
    if rows.row.all(cell => cell.is_blank()) { continue }

    policy = rows.decode<Policy>(csv.RecordOptions { trim_cells: true })
    if ids.has(policy.id) { fail Problem.repeated_id(policy.id, rows.line) }
    ids.add(policy.id)
    policies.push(policy)
  }

  if policies.is_empty() { fail Problem.empty }
  policies
}
