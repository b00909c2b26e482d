import csv
import unicode
import ./helpers { portfolio_of, selection_of }
import ./portfolio

test "there's a row for each stand-in, in the portfolio's order, with plain numbers" {
  var policies = portfolio_of([:annuity] + List.filled(1250, :term))
  policies[0].smoker = true
  stand_in_of = List.filled_by(policies.size, at => Size(if at == 0 { 0 } else { 7 }))
  expect as_csv(policies, selection_of(policies, stand_in_of)) == """
    id,product,age,smoker,amount,term,weight
    P0,annuity,40,yes,1000,10,1
    P7,term,40,no,1000,10,1250

    """
}

test id_cell {
  "Lee, A"     => `"Lee, A"`
  `a "b"`      => `"a ""b"""`
  "a\nb"       => "\"a\nb\""
  "a\rb"       => "\"a\rb\""
  "a\r\nb"     => "\"a\r\nb\""
  "a b\tc;d"   => "a b\tc;d"
  "=1+2"       => "=1+2"
  "007"        => "007"
  "\u{feff}a"  => "\u{feff}a"
  "a\u{2028}b" => "a\u{2028}b"
  "e\u{301}"   => "e\u{301}"
}

// What a reader or a writer of CSV might treat specially.
table Piece       | text: Str {
  comma           | ","
  quote           | `"`
  line_feed       | "\n"
  carriage_return | "\r"
  space           | " "
  no_break_space  | "\u{a0}"
  tab             | "\t"
  backslash       | `\`
  apostrophe      | "'"
  equals          | "="
  null            | "\u{0}"
  byte_order_mark | "\u{feff}"
  line_separator  | "\u{2028}"
}

// The pieces go before and after a number, which keeps the ids apart.
data Drawn { fields: Policy, before: List<Piece>, after: List<Piece>, stands_in: Bool }

fn spelled(pieces: [Piece]) -> Text { pieces.map(piece => piece.text).join("") }

test "read back, the rows are the stand-ins, and the weights add up" (
  first: Drawn,
  others: List<Drawn>,
) {
  var policies = List<Policy>(), stand_in_of = List<Size>(), stand_ins = List<Policy>()
  for at, drawn in [first] + others {
    id = unicode.trim("{spelled(drawn.before)}{at}{spelled(drawn.after)}")
    policy = Policy { ..drawn.fields, id }
    earlier = policies.find_where(other => other.product == policy.product)
    stand_in_of.push(if drawn.stands_in { at } else { earlier else at })
    if stand_in_of[at] == at { stand_ins.push(policy) }
    policies.push(policy)
  }

  text = as_csv(policies, selection_of(policies, stand_in_of))
  expect portfolio.parse(text).policies == stand_ins

  rows = csv.rows(text, ',')
  expect rows.size == 1 + stand_ins.size
  expect rows[1..].sum(cells => cells[6].to_int() else panic("a weight is a number"))
    == policies.size
}

const five_percent = Tolerances { by_product: [500; 3] }

test error_line {
  :term, 47_100_001, none            => "term is out by up to 4.72% on the fitting forecasts"
  :term, 50_000_000, five_percent    => "term is out by up to 5.00% on the fitting forecasts"
  :annuity, 50_000_001, five_percent =>
    "annuity is out by up to 5.01% on the fitting forecasts, over its tolerance of 5.00%"
}
