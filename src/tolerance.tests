import ./forecast { Cents }
import ./helpers { portfolio_of, projection_of, selection_of }

test parse_percentage {
  "0"      => 0
  "5"      => 500
  "1.5"    => 150
  "1.05"   => 105
  "0.01"   => 1
  "007.50" => 750
  "100"    => 10_000
  "100.00" => 10_000
}

test "a percentage is only digits, with at most two decimals, up to 100" {
  text = each(
    "",
    ".",
    ".5",
    "5.",
    "2.125",
    "2.000",
    "100.01",
    "101",
    "-0",
    "+5",
    "5.-1",
    "5.+1",
    "5%",
    " 5",
    "5 ",
    "1e1",
    "1_0",
    "1,5",
    "1.2.",
    "1..2",
    "0x5",
    "nan",
    "５",
    "184467440737095516.16",
  )
  expect parse(text, Product.all) fails Refusal { mistake: :bad_percentage, missing: [] }
}

test "every tolerance reads back, alone or in a list" (a: Tolerance, b: Tolerance, c: Tolerance) {
  [x, y, z] = [a, b, c].map(each => "{each / 100}.{(each % 100).zero_pad(2)}") else panic("three")
  expect Product.all.all(product => parse(x, Product.all).of(product) == a)

  listed = parse("annuity={z},term={x},endowment={y}", Product.all)
  expect listed.of(:term) == a and listed.of(:endowment) == b and listed.of(:annuity) == c
}

test "a list may name the products that the portfolio lacks, or leave them out" {
  expect parse(each("annuity=1.5", "term=2,annuity=1.5"), [:annuity]).of(:annuity) == 150
}

fn refusal_of(text: Str, present: [Product]) -> Refusal? {
  _ = parse(text, present) catch e { return e }
  none
}

test "a wrong list is refused, with the products that it leaves out" {
  (text, mistake, missing) = each<(Str, Mistake, List<Product>)>(
    ("term=1", :incomplete, [:annuity]),
    ("endowment=1", :incomplete, [:term, :annuity]),
    ("term=1,annuity=1,term=1", :repeated, []),
    ("term=1,annuity=1,endowment=1,endowment=2", :repeated, []),
    ("term=1,term=2", :repeated, [:annuity]),
    ("term=1,Annuity=1", :unknown_product, [:annuity]),
    ("term=1, annuity=1", :unknown_product, [:annuity]),
    ("term=1,annuity=1,=1", :unknown_product, []),
    ("term=1,annuity=1,", :bad_item, []),
    ("5,term=1", :bad_item, [:annuity]),
    ("term=1,annuity=", :bad_percentage, []),
    ("term=1=1,annuity=1", :bad_percentage, []),
    ("term=1,annuity=1,endowment=101", :bad_percentage, []),
  )
  expect refusal_of(text, [:term, :annuity]) == Refusal { mistake, missing }
}

test "an error may equal its tolerance, but not pass it by a cent" {
  selection = selection_of(portfolio_of([:term, :term]), [0, 0])
  cent = each(0, 1)
  projection = projection_of([[Cents(525_000_000_000_000 + cent)], [475_000_000_000_000]])
  expect parse("5", [:term]).are_met(selection, [projection]) == (cent == 0)
}

test "each product is held to its own tolerance, in every forecast" {
  // In the odd forecast, the errors are 50% and 20%, and they cancel.
  selection = selection_of(portfolio_of([:annuity, :term, :annuity, :term]), [0, 1, 0, 1])
  var projections = List.filled(3, projection_of([[1], [1], [1], [1]]))
  projections[each(0..3)] = projection_of([[40], [30], [60], [10]])
  (text, over) = each<(Str, List<Product>)>(
    ("0", [:term, :annuity]),
    ("20", [:term]),
    ("term=50,annuity=19.99", [:annuity]),
    ("term=50,annuity=20", []),
  )
  tolerances = parse(text, [:term, :annuity])
  expect Product.all.filter(product => tolerances.is_over(selection, projections, product)) == over
  expect tolerances.are_met(selection, projections) == over.is_empty()
}
