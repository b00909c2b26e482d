// Judges a selection on one product alone, by the same measures as on the whole portfolio.
import ./accuracy { worst_error }
import ./forecast { Payouts, Projection }
import ./policy { Product }
import ./selection { Selection }
import ./total { Total, furthest, total }

// The two needn't come from the same forecast.
pub data Worst { error: i128, total: Total }

pub fn worst(selection: Selection, projections: [Projection], product: Product) -> Worst {
  require projections.size > 0

  parts = projections.map(projection => part_of(projection, selection.products, product))
  Worst {
    error: worst_error(selection, parts),
    total: furthest(parts.map(part => total(selection, part))),
  }
}

// The projection as it would be if no other product paid anything. A stand-in is a policy of the
// product that it represents, so this silences the other products' stand-ins too.
fn part_of(projection: Projection, products: [Product], product: Product) -> Projection {
  require projection.payouts.size == products.size

  payouts = List.filled_by(products.size, at => {
    if products[at] == product { projection.payouts[at] } else { Payouts([]) }
  })

  Projection { forecast: projection.forecast, payouts }
}
