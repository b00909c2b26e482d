// Lays out what the command prints.
import unicode
import ./accuracy { error, true_error, whole, worst_error }
import ./by_product
import ./choice { Choice }
import ./forecast { Projection, Purpose }
import ./policy { Policy, Product, products_in }
import ./selection { Selection }
import ./tolerance { Tolerances }
import ./total { Total }

pub fn summary(
  policies: [Policy],
  choice: Choice,
  fitting: [Projection],
  held_out: [Projection],
  tolerances: Tolerances?,
) -> Text {
  verdict = if choice.keeps_old {
    "Kept the old selection: its worst error on the fitting forecasts is smaller.\n"
  } else {
    "Kept the new selection: the old one's worst error on the fitting forecasts isn't smaller.\n"
  }

  var sections: List<Text> = [
    stand_in_table("Old selection, by age band", policies, choice.by_age),
    stand_in_table("New selection, by payout shape", policies, choice.by_shape),
    error_table("Errors on the fitting forecasts", choice, fitting),
    error_table(
      "Errors on the held-out forecasts, which weren't used for choosing",
      choice,
      held_out,
    ),
    product_table(policies, choice, held_out),
    verdict,
  ]
  if tolerances is some(agreed) {
    sections.push(tolerance_table(policies, choice.kept(), agreed, fitting, held_out))
    sections.push(
      tolerance_line(:fitting, choice.kept(), agreed, fitting)
        + tolerance_line(:held_out, choice.kept(), agreed, held_out)
    )
  }

  sections.join("\n")
}

pub fn member_table(policies: [Policy], choice: Choice) -> Text {
  var rows: List<List<Text>> = [["policy", "old", "new"]]
  for at, policy in policies {
    rows.push([
      policy.id,
      policies[choice.by_age.stand_in_of[at]].id,
      policies[choice.by_shape.stand_in_of[at]].id,
    ])
  }

  "Each policy's stand-ins\n" + unicode.format_table(rows, [])
}

fn stand_in_table(title: Str, policies: [Policy], selection: Selection) -> Text {
  var rows: List<List<Text>> = [["policy", "product", "age", "smoker", "amount", "term", "weight"]]
  for stand_in in selection.stand_ins.sorted_by(
    listed => (Int(policies[listed.policy].product), policies[listed.policy].age)
  ) {
    policy = policies[stand_in.policy]
    rows.push([
      policy.id,
      policy.product.name,
      "{policy.age}",
      if policy.smoker { "yes" } else { "no" },
      policy.amount.with_commas(),
      "{policy.term}",
      stand_in.weight.with_commas(),
    ])
  }

  stand_ins = selection.stand_ins.size.with_noun("stand-in", "stand-ins")
  heading = "{title}: {stand_ins} for {policies.size.with_noun("policy", "policies")}\n"
  heading + unicode.format_table(rows, [:left, :left, :right, :left, :right, :right, :right])
}

fn error_table(title: Str, choice: Choice, projections: [Projection]) -> Text {
  var rows: List<List<Text>> = [["forecast", "old", "new"]]
  for projection in projections {
    rows.push([
      projection.forecast.name.replace("_", " "),
      percent(error(choice.by_age, projection)),
      percent(error(choice.by_shape, projection)),
    ])
  }

  rows.push([
    "worst",
    percent(worst_error(choice.by_age, projections)),
    percent(worst_error(choice.by_shape, projections)),
  ])
  "{title}\n" + unicode.format_table(rows, [:left, :right, :right])
}

fn product_table(policies: [Policy], choice: Choice, held_out: [Projection]) -> Text {
  var rows: List<List<Text>> = [["product", "old error", "new error", "old total", "new total"]]
  for product in products_in(policies) {
    by_age = by_product.worst(choice.by_age, held_out, product)
    by_shape = by_product.worst(choice.by_shape, held_out, product)
    rows.push([
      product.name,
      percent(by_age.error),
      percent(by_shape.error),
      signed_percent(by_age.total),
      signed_percent(by_shape.total),
    ])
  }

  "Each product at its worst on the held-out forecasts\n"
    + unicode.format_table(rows, [:left, :right, :right, :right, :right])
}

fn tolerance_table(
  policies: [Policy],
  kept: Selection,
  tolerances: Tolerances,
  fitting: [Projection],
  held_out: [Projection],
) -> Text {
  var rows: List<List<Text>> = [["product", "stand-ins", "tolerance", "fitting", "held-out"]]
  for product in products_in(policies) {
    rows.push([
      product.name,
      kept.stand_ins.count(each => kept.products[each.policy] == product).with_commas(),
      as_percent(tolerances.of(product)),
      percent(by_product.worst(kept, fitting, product).error),
      percent(by_product.worst(kept, held_out, product).error),
    ])
  }

  "The kept selection against its tolerances\n"
    + unicode.format_table(rows, [:left, :right, :right, :right, :right])
}

fn tolerance_line(
  purpose: Purpose,
  kept: Selection,
  tolerances: Tolerances,
  projections: [Projection],
) -> Text {
  over = Product.all.filter(product => tolerances.is_over(kept, projections, product))
  if over.is_empty() {
    return "Within tolerance on the {purpose.label} forecasts.\n"
  }

  "Over tolerance on the {purpose.label} forecasts: {over.map(product => product.name).join(", ")}.\n"
}

// What's said beside a CSV, which has no room for errors.
pub fn product_errors(
  policies: [Policy],
  kept: Selection,
  fitting: [Projection],
  tolerances: Tolerances?,
) -> List<Text> {
  // Each figure is the worst that we'd get by running that product's stand-ins, with their weights,
  // against its policies.
  claim before error_line(product, billionths, _) {
    own = by_product.own_stand_ins(kept.stand_ins, kept.products, product)
    (every projection in fitting {
      true_error(by_product.part_of(projection, kept.products, product).payouts, own) <= billionths
    })
      and any projection in fitting {
        true_error(by_product.part_of(projection, kept.products, product).payouts, own)
          == billionths
      }
  }

  products_in(policies).map(product => {
    error = by_product.worst(kept, fitting, product).error
    error_line(product, error, tolerances)
  })
}

fn error_line(product: Product, billionths: i128, tolerances: Tolerances?) -> Text {
  line = "{product.name} is out by up to {percent(billionths)} on the fitting forecasts"
  if tolerances is some(agreed) and not agreed.allows(product, billionths) {
    "{line}, over its tolerance of {as_percent(agreed.of(product))}"
  } else {
    line
  }
}

// Rounds up, so that an error never looks smaller than it is, and 0.00% means an exact match.
fn hundredths_of_percent(billionths: i128) -> i128 {
  require billionths >= 0
  claim (result - 1) * 100_000 < billionths <= result * 100_000

  (billionths * 10_000 + whole - 1) / whole
}

// The size of a total, rounded away from zero.
fn hundredths_off(total: Total) -> i128 {
  claim (result - 1) * total.paid < total.excess.abs() * 10_000 <= result * total.paid

  (total.excess.abs() * 10_000 + total.paid - 1) / total.paid
}

fn percent(billionths: i128) -> Text { as_percent(hundredths_of_percent(billionths)) }

fn signed_percent(total: Total) -> Text {
  sign = if total.excess > 0 { "+" } else if total.excess < 0 { "-" } else { "" }
  "{sign}{as_percent(hundredths_off(total))}"
}

fn as_percent(hundredths: i128) -> Text {
  "{hundredths / 100}.{Int(hundredths % 100).zero_pad(2)}%"
}

test error_line {
  :term, 47_100_001, none                                   => "term is out by up to 4.72% on the fitting forecasts"
  :term, 50_000_000, Tolerances { by_product: [500; 3] }    => "term is out by up to 5.00% on the fitting forecasts"
  :annuity, 50_000_001, Tolerances { by_product: [500; 3] } =>
    "annuity is out by up to 5.01% on the fitting forecasts, over its tolerance of 5.00%"
}

test percent {
  0             => "0.00%"
  1             => "0.01%"
  70_500_000    => "7.05%"
  70_500_001    => "7.06%"
  2_500_000_000 => "250.00%"
}

test signed_percent {
  Total { excess: 0, paid: 7 }                  => "0.00%"
  Total { excess: 1, paid: 9_000_000_000_000 }  => "+0.01%"
  Total { excess: -1, paid: 9_000_000_000_000 } => "-0.01%"
  Total { excess: -251, paid: 1000 }            => "-25.10%"
  Total { excess: -1, paid: 3 }                 => "-33.34%"
  Total { excess: 25, paid: 2 }                 => "+1250.00%"
}
