// Lays out what the command prints.
import unicode
import ./policy { Policy }
import ./selection { Selection }

pub fn stand_in_table(title: Str, policies: [Policy], selection: Selection) -> Text {
  var rows: List<List<Text>> = [["policy", "product", "age", "smoker", "amount", "term", "weight"]]
  for stand_in in selection.stand_ins {
    policy = policies[stand_in.policy]
    rows.push([
      policy.id,
      policy.product.name,
      "{policy.age}",
      if policy.smoker { "yes" } else { "no" },
      policy.amount.with_commas(),
      "{policy.term}",
      stand_in.weight.with_commas(),
    ])
  }

  stand_ins = selection.stand_ins.size.with_noun("stand-in", "stand-ins")
  heading = "{title}: {stand_ins} for {policies.size.with_noun("policy", "policies")}\n"
  heading + unicode.format_table(rows, [:left, :left, :right, :left, :right, :right, :right])
}
