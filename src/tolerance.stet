// How large an error the actuary will accept in each product.
import ./accuracy { true_error, whole }
import ./by_product { own_stand_ins, part_of }
import ./forecast { Projection }
import ./policy { Product }
import ./selection { Selection }

// In hundredths of a percent.
pub type Tolerance = Int where 0 <= it <= 10_000

pub data Tolerances { by_product: [Tolerance; 3] }

pub fn Tolerances.of(self, product: Product) -> Tolerance { @by_product[Int(product)] }

// A tolerance in the same unit as an error.
pub fn in_billionths(tolerance: Tolerance) -> i128 { i128(tolerance) * whole / 10_000 }

pub fn Tolerances.allows(self, product: Product, billionths: i128) -> Bool {
  billionths <= in_billionths(@of(product))
}

// Whether a product's own error is above its tolerance in any of these forecasts.
pub fn Tolerances.is_over(
  self,
  selection: Selection,
  projections: [Projection],
  product: Product,
) -> Bool {
  require projections.size > 0

  // A hundredth of a percent is 100,000 billionths.
  spec products = selection.products
  spec own = own_stand_ins(selection.stand_ins, products, product)
  claim result == any projection in projections {
    true_error(part_of(projection, products, product).payouts, own) > @of(product) * 100_000
  }

  not @allows(product, by_product.worst(selection, projections, product).error)
}

pub fn Tolerances.are_met(self, selection: Selection, projections: [Projection]) -> Bool {
  claim result == every product: Product { not @is_over(selection, projections, product) }

  not Product.all.any(product => @is_over(selection, projections, product))
}

pub table Mistake | message: Str {
  bad_percentage  | "takes percentages from 0 to 100, in digits, with at most two decimals"
  bad_item        | "takes one percentage, or a list of PRODUCT=PERCENTAGE with commas between"
  unknown_product | "names something that isn't a product"
  repeated        | "names a product twice"
  incomplete      | "must name every product in the portfolio"
}

// `missing` has the portfolio's products that a list leaves out, whatever else is wrong with it.
pub data Refusal { mistake: Mistake, missing: List<Product> }

pub fn Refusal.message(self) -> Text {
  if @missing.is_empty() { return @mistake.message }
  "{@mistake.message} (missing: {@missing.map(product => product.name).join(", ")})"
}

// Reads "5" or "term=2,annuity=1.5", for a portfolio that has the products in `present`.
pub fn parse(text: Str, present: [Product]) -> Tolerances {
  if not text.contains("=") {
    for_all = parse_percentage(text) else fail Refusal { mistake: :bad_percentage, missing: [] }
    return Tolerances { by_product: [for_all; 3] }
  }

  items = text.split(',').map(item => item.cut('='))
  missing = present.filter(product => not items.any(((name, _)) => name == product.name))

  // A product that isn't named has no policies, and so no error.
  var tolerances = Tolerances { by_product: [0; 3] }, named = Set<Product>()
  for (name, value) in items {
    percentage = value else fail Refusal { mistake: :bad_item, missing }
    product = Product.from_name(name) else fail Refusal { mistake: :unknown_product, missing }
    if not named.add(product) { fail Refusal { mistake: :repeated, missing } }
    tolerances.by_product[Int(product)] = parse_percentage(percentage)
      else fail Refusal { mistake: :bad_percentage, missing }
  }

  if not missing.is_empty() { fail Refusal { mistake: :incomplete, missing } }
  tolerances
}

fn parse_percentage(text: Str) -> Tolerance? {
  (units, after_point) = text.cut('.')
  decimals = after_point else "0"
  if units.is_empty() or not (1 <= decimals.size <= 2) { return none }
  Tolerance.of(try "{units}{decimals.pad_end(2, '0')}".parse_digits(10))
}
