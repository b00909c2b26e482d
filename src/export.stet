// Writes a selection as a CSV that a valuation model can load, and the lines that go with it.
import ./accuracy { true_error }
import ./by_product
import ./forecast { Projection }
import ./percent { as_percent, percent }
import ./policy { Policy, Product, products_in }
import ./selection { Selection }
import ./tolerance { Tolerances }

const header = "id,product,age,smoker,amount,term,weight\n"

pub fn as_csv(policies: [Policy], selection: Selection) -> Text {
  // After the header, each stand-in has one row, with its own policy and weight, and that's all.
  claim result
    == header + selection.stand_ins.map(each => row(policies[each.policy], each.weight)).join("")

  var text = copy header
  for stand_in in selection.stand_ins { text.add(row(policies[stand_in.policy], stand_in.weight)) }
  text
}

fn row(policy: Policy, weight: Int) -> Text {
  smoker = if policy.smoker { "yes" } else { "no" }
  "{id_cell(policy.id)},{policy.product.name},{policy.age},{smoker},"
    + "{policy.amount},{policy.term},{weight}\n"
}

// The csv library would also quote an id that starts with a byte-order mark, which isn't wanted.
fn id_cell(id: Str) -> Text {
  if not (id.has(',') or id.has('"') or id.has('\n') or id.has('\r')) { return id }
  "\"{id.replace(`"`, `""`)}\""
}

// What's said beside a CSV, which has no room for errors.
pub fn product_errors(
  policies: [Policy],
  kept: Selection,
  fitting: [Projection],
  tolerances: Tolerances?,
) -> List<Text> {
  // Each figure is the worst that we'd get by running that product's stand-ins, with their weights,
  // against its policies.
  claim before error_line(product, billionths, _) {
    own = by_product.own_stand_ins(kept.stand_ins, kept.products, product)
    (every projection in fitting {
      true_error(by_product.part_of(projection, kept.products, product).payouts, own) <= billionths
    })
      and any projection in fitting {
        true_error(by_product.part_of(projection, kept.products, product).payouts, own)
          == billionths
      }
  }

  products_in(policies).map(product => {
    error = by_product.worst(kept, fitting, product).error
    error_line(product, error, tolerances)
  })
}

fn error_line(product: Product, billionths: i128, tolerances: Tolerances?) -> Text {
  line = "{product.name} is out by up to {percent(billionths)} on the fitting forecasts"
  if tolerances is some(agreed) and not agreed.allows(product, billionths) {
    "{line}, over its tolerance of {as_percent(agreed.of(product))}"
  } else {
    line
  }
}
