// Rounds errors and totals to a hundredth of a percent, and writes them.
import ./accuracy { whole }
import ./total { Total }

// Rounds up, so that an error never looks smaller than it is, and 0.00% means an exact match.
fn hundredths_of_percent(billionths: i128) -> i128 {
  require billionths >= 0
  claim (result - 1) * 100_000 < billionths <= result * 100_000

  (billionths * 10_000 + whole - 1) / whole
}

// The size of a total, rounded away from zero.
fn hundredths_off(total: Total) -> i128 {
  claim (result - 1) * total.paid < total.excess.abs() * 10_000 <= result * total.paid

  (total.excess.abs() * 10_000 + total.paid - 1) / total.paid
}

pub fn percent(billionths: i128) -> Text { as_percent(hundredths_of_percent(billionths)) }

pub fn signed_percent(total: Total) -> Text {
  sign = if total.excess > 0 { "+" } else if total.excess < 0 { "-" } else { "" }
  "{sign}{as_percent(hundredths_off(total))}"
}

pub fn as_percent(hundredths: i128) -> Text {
  "{hundredths / 100}.{Int(hundredths % 100).zero_pad(2)}%"
}

test percent {
  0             => "0.00%"
  1             => "0.01%"
  70_500_000    => "7.05%"
  70_500_001    => "7.06%"
  2_500_000_000 => "250.00%"
}

test signed_percent {
  Total { excess: 0, paid: 7 }                  => "0.00%"
  Total { excess: 1, paid: 9_000_000_000_000 }  => "+0.01%"
  Total { excess: -1, paid: 9_000_000_000_000 } => "-0.01%"
  Total { excess: -251, paid: 1000 }            => "-25.10%"
  Total { excess: -1, paid: 3 }                 => "-33.34%"
  Total { excess: 25, paid: 2 }                 => "+1250.00%"
}
