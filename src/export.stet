// Writes a selection as a CSV that a valuation model can load.
import ./policy { Policy }
import ./selection { Selection }

const header = "id,product,age,smoker,amount,term,weight\n"

pub fn as_csv(policies: [Policy], selection: Selection) -> Text {
  // After the header, each stand-in has one row, with its own policy and weight, and that's all.
  claim result
    == header + selection.stand_ins.map(each => row(policies[each.policy], each.weight)).join("")

  var text = copy header
  for stand_in in selection.stand_ins { text.add(row(policies[stand_in.policy], stand_in.weight)) }
  text
}

fn row(policy: Policy, weight: Int) -> Text {
  smoker = if policy.smoker { "yes" } else { "no" }
  "{id_cell(policy.id)},{policy.product.name},{policy.age},{smoker},"
    + "{policy.amount},{policy.term},{weight}\n"
}

// The csv library would also quote an id that starts with a byte-order mark, which isn't wanted.
fn id_cell(id: Str) -> Text {
  if not (id.has(',') or id.has('"') or id.has('\n') or id.has('\r')) { return id }
  "\"{id.replace(`"`, `""`)}\""
}
