// The command line.
import cli
import ./policy { Product }
import ./tolerance { Tolerances }

// An option or a file that the user has to mend.
pub data BadInput { message: Text }

pub type Count = Int where it >= 1

// Picks a few weighted policies that reproduce a portfolio's projected payouts.
pub data Options {
  file: cli.File?,   // a CSV of id, product, age, smoker, amount and term
  policies: Count?,  // with no FILE, how many policies to make up, if not 2000
  seed: u64?,        // with no FILE, which made-up portfolio to use, if not 1
  // the most that the new selection may have, if not as many as the old, or as --within needs
  stand_ins: Count?,
  within: Text?,  // find few stand-ins within this percentage, as in 5 or term=2,annuity=1.5
  members: Bool,  // also list every policy with its stand-ins
  csv: Bool,      // in place of the report, print the kept selection as a CSV
}
  where file is none or (policies is none and seed is none),
    "--policies and --seed don't go with a FILE",
    not (csv and members), "--csv doesn't go with --members"

pub Options is cli.Cli {
  file as "FILE",
  policies as "--policies N",
  seed as "--seed N",
  stand_ins as "--stand-ins N",
  within as "--within PERCENT"
}

// Returns the tolerances of --within, for a portfolio that has these products.
pub fn Options.tolerances(self, products: [Product]) -> Tolerances? {
  tolerance.parse(try @within, products) catch e {
    fail BadInput { message: "--within {e.message()}" }
  }
}

pub fn Options.check_stand_ins(self, products: [Product]) {
  if @stand_ins is some(asked) and asked < products.size {
    fail BadInput { message: "--stand-ins must be at least {products.size}, one for each product" }
  }
}
