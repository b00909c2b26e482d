// Judges a selection on one product alone, by the same measures as on the whole portfolio.
import ./accuracy { true_error, worst_error }
import ./forecast { Payouts, Projection }
import ./policy { Product }
import ./selection { Selection, StandIn }
import ./total { Total, all_estimated, furthest, is_further, is_true_total, total }

// The two needn't come from the same forecast.
pub data Worst { error: i128, total: Total }

pub fn worst(selection: Selection, projections: [Projection], product: Product) -> Worst {
  require projections.size > 0

  // The figures are the worst that we'd get by running just this product's stand-ins against just
  // its policies.
  spec products = selection.products
  spec own = own_stand_ins(selection.stand_ins, products, product)
  claim every projection in projections {
    true_error(part_of(projection, products, product).payouts, own) <= result.error
  }

  claim any projection in projections {
    true_error(part_of(projection, products, product).payouts, own) == result.error
  }

  claim any projection in projections {
    is_true_total(result.total, part_of(projection, products, product).payouts, own)
  }

  claim every projection in projections {
    each = total(selection, part_of(projection, products, product))
    is_true_total(each, part_of(projection, products, product).payouts, own)
      and not is_further(each, result.total)
  }

  parts = projections.map(projection => part_of(projection, selection.products, product))
  prove every part in parts {
    true_error(part.payouts, selection.stand_ins) == true_error(part.payouts, own)
      and all_estimated(part.payouts, selection.stand_ins) == all_estimated(part.payouts, own)
  } by {
    others_add_nothing(part.payouts, selection.stand_ins, products, product)
  }

  Worst {
    error: worst_error(selection, parts),
    total: furthest(parts.map(part => total(selection, part))),
  }
}

// The projection as it would be if no other product paid anything. A stand-in is a policy of the
// product that it represents, so this silences the other products' stand-ins too.
pub fn part_of(projection: Projection, products: [Product], product: Product) -> Projection {
  require projection.payouts.size == products.size
  claim result.payouts.size == products.size
  claim every at, payouts in result.payouts {
    if products[at] == product { payouts == projection.payouts[at] } else { payouts.size == 0 }
  }

  payouts = List.filled_by(products.size, at => {
    if products[at] == product { projection.payouts[at] } else { Payouts([]) }
  })

  Projection { forecast: projection.forecast, payouts }
}

pub spec fn own_stand_ins(
  stand_ins: [StandIn],
  products: [Product],
  product: Product,
) -> [StandIn] {
  stand_ins.filter(each => products.get(each.policy) == product)
}

proof fn others_add_nothing(
  payouts: [Payouts],
  stand_ins: [StandIn],
  products: [Product],
  product: Product,
) {
  require payouts.size == products.size
  require every at, paid in payouts { products[at] == product or paid.size == 0 }

  spec own = own_stand_ins(stand_ins, products, product)
  claim true_error(payouts, stand_ins) == true_error(payouts, own)
  claim all_estimated(payouts, stand_ins) == all_estimated(payouts, own)
}
