import random

const header = "id,product,age,smoker,amount,term\n"

test "columns are found by name, and spare columns, spaces and blank rows are ignored" {
  text = "term,id,agent,product,age,smoker,amount\r\n20, A 1 ,Bo,annuity,61,yes,5000\r\n,,,,,,\r\n"
  expect parse(text).policies
    == [Policy { id: "A 1", product: :annuity, age: 61, smoker: true, amount: 5000, term: 20 }]
}

test "a blank row doesn't end the portfolio" {
  blank = each("", ",,,,,", " , ,,,, ", "  ", "\t\r", ",,", ",,,,,,,", `""," ","","","",""`)
  policies =
    parse("{header}{blank}\na,term,40,no,1000,10\n{blank}\nb,annuity,70,no,50,1\n").policies
  expect policies.map(policy => policy.id) == ["a", "b"]
}

const row_of_a = "a,term,40,no,1000,10\n"

fn only_a() -> List<Policy> {
  [Policy { id: "a", product: :term, age: 40, smoker: false, amount: 1000, term: 10 }]
}

test "a blank row is ignored before the header too, and with or without quotes" {
  text = each(
    "\u{feff},,,,,\r\n{header}{row_of_a}",
    `"","","","","",""` + "\n{header}{row_of_a}",
    "{header}{row_of_a}\"\"\n",
  )
  expect parse(text).policies == only_a()
}

test "spaces are ignored around quotes too, and so are no-break ones" {
  row = each(`"a" , "term",40,no,1000,10`, "a\u{a0},term,40,no,1000\u{a0},10")
  expect parse("{header}{row}\n").policies == only_a()
}

test "spare columns may share a name" {
  expect parse("note,note,{header}x,y,{row_of_a}").policies == only_a()
}

test "a column that's read can't be there twice" {
  name = each("amount", " amount ")
  expect parse("{name},{header}5,{row_of_a}") fails csv.ParseError { kind: :duplicate_column, .. }
}

test "a message names the right line after cells that span lines" {
  spanning = each("\"b\nc\",term,40,no,1,1", "\"b\n\",term,40,no,1,1", ",\"\n\",")
  expect parse(",,\n{header}{spanning}\n{row_of_a}{row_of_a}") fails :repeated_id("a", 6)
}

test "a blank line counts as a line, and is kept if it's inside a cell" {
  expect parse("{header} \nb,motor,40,no,1000,10") fails csv.RecordError { line: 3, .. }
  expect parse("{header}\"a\n ,\nb\",term,40,no,1000,10\n \n").policies[0].id == "a\n ,\nb"
}

test "a row that's too short or too long isn't taken for a blank one" {
  row = each("b", "b,term,40,no,1000", "b,term,40,no,200,000,10")
  expect parse("{header}{row}\n") fails csv.ParseError { line: 2, kind: :wrong_cell_count }
}

// A header and a row for each policy.
fn rows_of(policies: [Policy]) -> List<List<Text>> {
  var rows: List<List<Text>> = [["id", "product", "age", "smoker", "amount", "term"]]
  for policy in policies {
    smoker = if policy.smoker { "yes" } else { "no" }
    rows.push([
      policy.id,
      policy.product.name,
      "{policy.age}",
      smoker,
      "{policy.amount}",
      "{policy.term}",
    ])
  }

  rows
}

// Drawn ids may look the same, so this numbers them instead.
fn renamed(policies: [Policy], prefix: Str) -> List<Policy> {
  List.filled_by(policies.size, at => Policy { ..policies[at], id: "{prefix}{at}" })
}

test "every policy is read as it was written, once and in order" (drawn: List<(Policy, Bool)>) {
  written = renamed(drawn.map(((policy, _)) => policy), "P")
  rows = rows_of(written)
  var text = copy header
  for at, (_, follows_blank) in drawn {
    if follows_blank { text.add(",,,,,\n") }
    text.add("{rows[1 + at].join(",")}\n")
  }

  if written.is_empty() {
    expect parse(text) fails :empty
  } else {
    expect parse(text).policies == written
  }
}

fn one_of(edit rng: random.Rng, choices: [Str]) -> Text { choices[rng.below(choices.size)] }

// Writes a row with any spaces around its cells, and with quotes around any of them.
fn any_spelling(edit rng: random.Rng, cells: [Text]) -> Text {
  var written = List<Text>()
  for cell in cells {
    inside = one_of(edit rng, ["", "", " ", "\t", "\u{a0}", "\u{3000} "])
    outside = one_of(edit rng, ["", "", " ", "\t "])
    padded = one_of(edit rng, [inside + cell, cell + inside])
    needs_quotes = cell.has(',') or cell.has('"') or cell.has('\n')
    written.push(
      if needs_quotes or rng.below(2) == 0 {
        "{outside}\"{padded.replace(`"`, `""`)}\"{outside}"
      } else {
        padded
      }
    )
  }

  written.join(",")
}

// Writes a header and its rows as any file that holds them: with the columns in any order, with
// spare columns and blank rows anywhere, and with either kind of line ending.
fn any_file_of(edit rng: random.Rng, take rows: List<List<Text>>) -> Text {
  for _ in 0..rng.below(4) {
    for edit row in rows { row.push(one_of(edit rng, ["", "note", "a,\"b\"", "\n,\n"])) }
  }

  var columns = List.filled_by(rows[0].size, at => at), lines = List<Text>()
  rng.shuffle(edit columns)
  for at in 0..=rows.size {
    while rng.below(3) == 0 {
      lines.push(any_spelling(edit rng, List.filled(rng.below(12), "")))
    }

    if rows.get(at) is some(row) {
      lines.push(any_spelling(edit rng, columns.map(column => row[column])))
    }
  }

  line_ending = one_of(edit rng, ["\n", "\r\n"])
  byte_order_mark = one_of(edit rng, ["", "\u{feff}"])
  byte_order_mark + lines.join(line_ending) + one_of(edit rng, ["", "\r", line_ending])
}

test "however a file is laid out, it holds the same policies" (
  first: Policy,
  others: List<Policy>,
  seed: u64,
) {
  policies = renamed([first] + others, "P ")
  var rng = random.new(seed)
  expect parse(any_file_of(edit rng, rows_of(policies))).policies == policies
}

test "a row that isn't a policy is refused, by its line" {
  row = each(
    " ,term,40,no,1000,10",
    "b,motor,40,no,1000,10",
    "b,term,-1,no,1000,10",
    "b,term,121,no,1000,10",
    "b,term,40,maybe,1000,10",
    "b,term,40,no,0,10",
    "b,term,40,no,1000000001,10",
    "b,term,40,no,1000,0",
    "b,term,40,no,1000,121",
  )
  expect parse("{header}a,term,40,no,1000,10\n{row}\n") fails csv.RecordError { line: 3, .. }
}

test "a repeated id is refused" {
  expect parse("{header}a,term,40,no,1000,10\na ,annuity,70,no,50,1\n") fails :repeated_id("a", 3)
}

test "so is one that only differs in what the report can't show" {
  (first, second) =
    each(("A1", "\u{feff}A1"), ("A1", "A1\u{200e}"), ("A\t1", "A\u{1}1"), ("\u{e9}", "e\u{301}"))
  expect parse(
    "{header}{first},term,40,no,1000,10\n{second},annuity,70,no,50,1\n"
  ) fails :repeated_id(_, 3)
}

test "an id that would print as nothing is blank" {
  id = each("\u{200e}", "\u{200b}\t\u{200b}")
  expect parse("{header}{id},term,40,no,1000,10\n") fails csv.RecordError { line: 2, .. }
}

test "a portfolio needs a policy" { expect parse(each("", header)) fails :empty }

test "a weight column is noticed by its name in the header, however that's written" {
  name = each("weight", "WEIGHT", "Weight", " weight\u{a0}", `"wEight"`)
  expect parse("{each("", "\u{feff}", ",,\n")}{name},{header}3,{row_of_a}").has_weight_column
}

test "no other column, and no cell, is taken for a weight column" {
  name = each("weights", "body weight", "")
  expect not parse("{name},{header}weight,{row_of_a}").has_weight_column
}

// Types the rows as a person might, with a ditto mark in place of some cells of one column.
test "wherever a file has ditto marks, it's refused or no policy is lost" (
  drawn: List<Policy>,
  seed: u64,
) {
  var rng = random.new(seed), rows = rows_of(renamed(drawn, "P"))
  for _ in 0..rng.below(3) {
    for edit row in rows { row.push(one_of(edit rng, ["", "north"])) }
  }

  var columns = List.filled_by(rows[0].size, at => at), text = ""
  rng.shuffle(edit columns)
  line_ending = one_of(edit rng, ["\n", "\r\n"])
  space = one_of(edit rng, ["", " ", "\t"])
  for marked in columns {
    text.clear()
    for row in rows {
      is_marked = rng.below(3) == 0
      cells = columns.map(column => if is_marked and column == marked { `"` } else { row[column] })
      text.add(cells.join("{space},{space}") + line_ending)
    }

    policies = parse(text).policies catch _ { continue }
    expect policies.size == drawn.size
  }
}

test "a cell that seems to hold a row is refused, by the line where its own row begins" {
  cell =
    each(",,,,,term\n", "\r annuity\u{a0},,,,,", "a,b\r\nendowment\r\nc,d,e,f,g", ",term,,,,\n")
  (before, line) = each(("", 1), ("note,{header}x,{row_of_a}\n\"two\nlines\",", 4))
  expect parse("{before}\"{cell}\",{row_of_a}") fails :hidden_row(line)
}

test "it takes a line break, five commas and a product's name alone between them" {
  cell = each(
    ",term,,,,,",
    ",term,,,\n",
    ",,,,,long term\n",
    ",,,,,terms\n",
    ",,,,,Term\n",
    "term,,,,,\nterm",
  )
  expect parse("note,{header}\"{cell}\",{row_of_a}").policies == only_a()
}

const smokes: [Str] = ["yes", "y", "true", "t", "on", "1"]
const does_not_smoke: [Str] = ["no", "n", "false", "f", "off", "0"]

test "any smoker cell is read as it's spelled, or is told to be yes or no" (drawn: Text) {
  for cell in [drawn, "", "YES", "False"] + (smokes + does_not_smoke).map(each => copy each) {
    var text = copy header
    csv.add_exact_row(edit text, ["a", "term", "40", cell, "1000", "10"], ',')
    word = unicode.trim(cell).lower_ascii()
    policies = parse(text).policies catch e {
      expect not smokes.has(word) and not does_not_smoke.has(word)
      expect "{e}".ends_with("must be yes or no, on line 2") != seems_to_hold_a_row(cell)
      continue
    }

    expect if policies[0].smoker { smokes.has(word) } else { does_not_smoke.has(word) }
  }
}

test "a file with no smoker column is told so" {
  _ = parse("id,product,age,amount,term\na,term,40,1000,10\n") catch e {
    expect "{e}".starts_with("smoker: there's no column with this name")
    return
  }

  panic("the file should be refused")
}
