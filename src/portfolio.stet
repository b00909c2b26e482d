// Reads a portfolio from CSV.
import csv
import ./policy { Id, Policy, has_distinct_ids }

pub type Problem = empty | repeated_id(id: Id, line: Size)

Problem is Shown {
  fn text(self) -> LogLine {
    match self {
      :empty => "there are no policies"
      :repeated_id(id, line) => "line {line}: the id {id} is already taken"
    }
  }
}

pub fn parse(text: Str) -> List<Policy> {
  claim if succeeds { result.size > 0 and has_distinct_ids(result) }

  var rows = csv.named_reader(text, ','), policies = List<Policy>(), ids = Set<Text>()
  while rows.next() {
    invariant has_distinct_ids(policies) and every policy in policies { ids.has(policy.id) }

    // A spreadsheet saves a blank row as empty cells.
    if rows.row.all(cell => cell.is_blank()) { continue }

    policy = rows.decode<Policy>(csv.RecordOptions { trim_cells: true })
    if ids.has(policy.id) { fail Problem.repeated_id(policy.id, rows.line) }
    ids.add(policy.id)
    policies.push(policy)
  }

  if policies.is_empty() { fail Problem.empty }
  policies
}
