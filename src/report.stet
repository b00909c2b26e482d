// Lays out the report.
import unicode
import ./accuracy { error, worst_error }
import ./by_product
import ./choice { Choice }
import ./forecast { Projection, Purpose }
import ./percent { as_percent, percent, signed_percent }
import ./policy { Policy, Product, products_in }
import ./selection { Selection }
import ./tolerance { Tolerances }

pub fn summary(
  policies: [Policy],
  choice: Choice,
  fitting: [Projection],
  held_out: [Projection],
  tolerances: Tolerances?,
) -> Text {
  verdict = if choice.keeps_old {
    "Kept the old selection: its worst error on the fitting forecasts is smaller.\n"
  } else {
    "Kept the new selection: the old one's worst error on the fitting forecasts isn't smaller.\n"
  }

  var sections: List<Text> = [
    stand_in_table("Old selection, by age band", policies, choice.by_age),
    stand_in_table("New selection, by payout shape", policies, choice.by_shape),
    error_table("Errors on the fitting forecasts", choice, fitting),
    error_table(
      "Errors on the held-out forecasts, which weren't used for choosing",
      choice,
      held_out,
    ),
    product_table(policies, choice, held_out),
    verdict,
  ]
  if tolerances is some(agreed) {
    sections.push(tolerance_table(policies, choice.kept(), agreed, fitting, held_out))
    sections.push(
      tolerance_line(:fitting, choice.kept(), agreed, fitting)
        + tolerance_line(:held_out, choice.kept(), agreed, held_out)
    )
  }

  sections.join("\n")
}

pub fn member_table(policies: [Policy], choice: Choice) -> Text {
  var rows: List<List<Text>> = [["policy", "old", "new"]]
  for at, policy in policies {
    rows.push([
      policy.id,
      policies[choice.by_age.stand_in_of[at]].id,
      policies[choice.by_shape.stand_in_of[at]].id,
    ])
  }

  "Each policy's stand-ins\n" + unicode.format_table(rows, [])
}

fn stand_in_table(title: Str, policies: [Policy], selection: Selection) -> Text {
  var rows: List<List<Text>> = [["policy", "product", "age", "smoker", "amount", "term", "weight"]]
  for stand_in in selection.stand_ins.sorted_by(
    listed => (Int(policies[listed.policy].product), policies[listed.policy].age)
  ) {
    policy = policies[stand_in.policy]
    rows.push([
      policy.id,
      policy.product.name,
      "{policy.age}",
      if policy.smoker { "yes" } else { "no" },
      policy.amount.with_commas(),
      "{policy.term}",
      stand_in.weight.with_commas(),
    ])
  }

  stand_ins = selection.stand_ins.size.with_noun("stand-in", "stand-ins")
  heading = "{title}: {stand_ins} for {policies.size.with_noun("policy", "policies")}\n"
  heading + unicode.format_table(rows, [:left, :left, :right, :left, :right, :right, :right])
}

fn error_table(title: Str, choice: Choice, projections: [Projection]) -> Text {
  var rows: List<List<Text>> = [["forecast", "old", "new"]]
  for projection in projections {
    rows.push([
      projection.forecast.name.replace("_", " "),
      percent(error(choice.by_age, projection)),
      percent(error(choice.by_shape, projection)),
    ])
  }

  rows.push([
    "worst",
    percent(worst_error(choice.by_age, projections)),
    percent(worst_error(choice.by_shape, projections)),
  ])
  "{title}\n" + unicode.format_table(rows, [:left, :right, :right])
}

fn product_table(policies: [Policy], choice: Choice, held_out: [Projection]) -> Text {
  var rows: List<List<Text>> = [["product", "old error", "new error", "old total", "new total"]]
  for product in products_in(policies) {
    by_age = by_product.worst(choice.by_age, held_out, product)
    by_shape = by_product.worst(choice.by_shape, held_out, product)
    rows.push([
      product.name,
      percent(by_age.error),
      percent(by_shape.error),
      signed_percent(by_age.total),
      signed_percent(by_shape.total),
    ])
  }

  "Each product at its worst on the held-out forecasts\n"
    + unicode.format_table(rows, [:left, :right, :right, :right, :right])
}

fn tolerance_table(
  policies: [Policy],
  kept: Selection,
  tolerances: Tolerances,
  fitting: [Projection],
  held_out: [Projection],
) -> Text {
  var rows: List<List<Text>> = [["product", "stand-ins", "tolerance", "fitting", "held-out"]]
  for product in products_in(policies) {
    rows.push([
      product.name,
      kept.stand_ins.count(each => kept.products[each.policy] == product).with_commas(),
      as_percent(tolerances.of(product)),
      percent(by_product.worst(kept, fitting, product).error),
      percent(by_product.worst(kept, held_out, product).error),
    ])
  }

  "The kept selection against its tolerances\n"
    + unicode.format_table(rows, [:left, :right, :right, :right, :right])
}

fn tolerance_line(
  purpose: Purpose,
  kept: Selection,
  tolerances: Tolerances,
  projections: [Projection],
) -> Text {
  over = Product.all.filter(product => tolerances.is_over(kept, projections, product))
  if over.is_empty() {
    return "Within tolerance on the {purpose.label} forecasts.\n"
  }

  names = over.map(product => product.name).join(", ")
  "Over tolerance on the {purpose.label} forecasts: {names}.\n"
}
