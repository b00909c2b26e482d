# Notes

## Rules that must always hold
1. Every policy is represented exactly once.
2. A policy's stand-in is an actual policy of the portfolio, of the same product type, and a stand-in represents itself.
3. A stand-in's weight is the number of policies that it stands for. So in the report and in the CSV, the weights are whole numbers that add up to the number of policies.
4. The old selection is kept if its worst error on the fitting forecasts is smaller. So we never end up with a worse fit than we had.
5. The held-out forecasts play no part in choosing, nor in how many stand-ins there are.
6. Every error and total that's printed, in the report or with a CSV, is the one we'd get by running those stand-ins with those weights. No other product can change a product's own.
7. No payout of a valid policy is left out of an error, however late it comes.
8. With `--within`, an exit code of 0 means that every product of the kept selection is within its tolerance on every fitting forecast. Without `--stand-ins`, a run never exits with 4.
9. Read back as a portfolio, each row of the CSV is the very policy that it names.
10. The CSV never has more stand-ins than `--stand-ins` allows.
11. Without `--within`, raising `--stand-ins`, up to 64, never raises the new selection's worst fitting error.
12. No two accepted ids look the same, in the report or the CSV.

## Other rules

### Reading a portfolio
- A file with no policies is refused, and so is one that has any of the six columns twice. Blank rows and spaces around a cell are ignored.
- A smoker cell may also be y, true, t, on or 1, or n, false, f, off or 0, in any capitals. A message only asks for yes or no.
- A cell that seems to hold a row is refused by the line where its own row begins. That goes for the header and spare columns too, and for the cell before its spaces are dropped. The product's name has to be in small letters, with a comma or a line break on both sides.
- In that rule, and in quoting an id for the CSV, a line break is a line feed or a carriage return.
- Two ids are the same if they only differ in invisible characters, in which control character or kind of space they have, or in how an accent was typed. Capitals count. An id that has only invisible characters and spaces is blank, and is refused. U+2800 is a kind of space, though it isn't dropped from around a cell. The direction characters U+202A to U+202E and U+2066 to U+2069 are invisible, but the report shows one as U+FFFD, as it does a control character, so two ids that only differ in which of those they have are the same too.

### Options
- A tolerance has a digit on each side of any point, so `.5`, `5.`, `+5` and `5%` are refused. A list has no spaces, and names no product twice. Whatever is wrong with a list, the message names the products that it leaves out.
- `--stand-ins` is refused if it's below the number of products in the portfolio.

### The Python module
- The chance of dying in a year is 0.0005 + 0.00003 × 1.1^age, times the forecast's mortality, and doubled for a smoker. It falls by the forecast's improvement in every year after the first, and the shock raises it in the first two years only. It's never above 1, and it's 1 at age 120.
- In a year, deaths come first, then payments to survivors, then lapses. A lapse pays nothing, and annuities don't lapse. Endowments and annuities grow with inflation from the second year, and term cover stays level.
- A policy's payout in a year is rounded to a cent. Payouts aren't discounted.
- An age band's stand-in is the first of its policies that's nearest to the band's average amount.
- Made-up policies that share an id count as a wrong answer from Python, and so does any answer that isn't a list or a tuple.

### Choosing
- The same policies in the same order always give the same report.
- A product that has one stand-in under `--within` has the policy whose worst error is smallest, in billionths, or the first of those on a tie. If that's within tolerance, the product only gets more in order to beat an old selection that's over.
- If a ceiling is too low for the tolerances, the largest excess of a product's error over its tolerance, in percentage points, is made as small as the search can, even if a larger excess would get the new selection kept.

### Output
- The table of products, and the lines after a CSV, have each product of the portfolio in the order term, endowment, annuity.
- In a forecast where a portfolio or a product pays nothing, its error is zero, and so is a product's total.
- A product's five totals are compared exactly, before they're rounded, and a tie goes to the first forecast. Only an exact match is shown with no sign.
- A CSV that has too many stand-ins is refused with exit code 2 even if it's also over a tolerance. The new selection is never printed in its place.
- A `weight` column is noticed in any capitals, and the warning comes once, before any lines on products. Warnings only come once the whole report or CSV has been written.
