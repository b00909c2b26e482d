# Notes

## Open questions
- Should an id with a right-to-left override (U+202E) be refused? It's accepted, since that character counts as invisible. But a viewer that obeys it shows U+202E followed by `1P` as `P1`, so there it could look like another id of the CSV, against rule 15. Ids are compared in the order that they're written.

## Rules that must always hold
1. Every policy is represented exactly once.
2. A policy's stand-in is an actual policy of the portfolio, of the same product type.
3. A stand-in's weight is the number of policies that it stands for, so the weights are whole numbers that add up to the number of policies.
4. The old selection is kept if its worst error on the fitting forecasts is smaller. So we never end up with a worse fit than we had.
5. The held-out forecasts play no part in choosing, nor in how many stand-ins there are.
6. The error that's printed is the one we'd get by running those stand-ins with those weights.
7. So are a product's printed error and total, and no other product can change them.
8. No payout of a valid policy is left out of an error, however late it comes.
9. With `--within`, an exit code of 0 means that every product of the kept selection is within its tolerance on every fitting forecast. Without `--stand-ins`, a run never exits with 4.
10. The CSV's weights add up to the number of policies.
11. Read back as a portfolio, each row of the CSV is the very policy that it names.
12. The CSV never has more stand-ins than `--stand-ins` allows.
13. The errors given with a CSV are those we'd get by running its rows with their weights.
14. Without `--within`, raising `--stand-ins`, up to 64, never raises the new selection's worst fitting error.
15. No two accepted ids look the same, in the report or the CSV.

## Other rules
- Without `--within`, and unless `--stand-ins` gives another number, the new selection may have as many stand-ins as the old.
- Without `--within`, the search is run at the allowed size and at each smaller size up to 64. The new selection is the one with the smallest worst fitting error, in billionths, and a tie goes to fewer stand-ins. So it often has fewer than are allowed.
- Within a year, one product can offset another in the portfolio's error. The table of products shows that, but it only informs: the verdict goes by the whole portfolio's worst error on the fitting forecasts, and so does the search unless there's a `--within`.
- A tolerance is 0 to 100, with a digit on each side of any point and at most two decimals, so `.5`, `5.`, `+5` and `5%` are refused. A list has no spaces, and names every product in the portfolio and no product twice. Whatever is wrong with a list, the message names the products that it leaves out.
- A product is within tolerance if its own error is at most its tolerance on all five fitting forecasts. With `--within`, the new selection has as few stand-ins as the search can find that put every product within.
- A product that has one stand-in under `--within` has the policy whose worst error is smallest, in billionths, or the first of those on a tie. If that's within tolerance, the product only gets more for the next rule.
- If the old selection is over a tolerance, the new one gets more stand-ins until the old one no longer beats it.
- With `--within`, `--stand-ins` is a ceiling that changes nothing if the new selection would fit under it anyway. Otherwise the largest excess of a product's error over its tolerance, in percentage points, is made as small as the search can, even if a larger excess would get the new selection kept.
- If the kept selection is over a tolerance on the fitting forecasts, the whole report or CSV is written and the exit code is 4, or 3 if it couldn't be written. Being over on the held-out forecasts is only reported.
- The table of products has a row for each product in the portfolio, in the order term, endowment, annuity. In a forecast where a product pays nothing, its error and its total are zero.
- A product's five totals are compared exactly, before they're rounded, and a tie goes to the first forecast. The one that's shown is rounded away from zero to a hundredth of a percent, and only an exact match has no sign.
- The worst errors are compared in billionths, rounded up, and a tie goes to the new selection.
- Rule 4 holds even if `--stand-ins` asks for fewer than the old selection has, so the kept one may be larger than was asked. With `--csv`, that run is refused with exit code 2, even if it's also over a tolerance. The new selection is never printed in its place.
- `--stand-ins` is refused if it's below the number of products in the portfolio.
- `--csv` prints the kept selection in place of the report, with a row for each stand-in in the portfolio's order. It's refused with `--members`.
- In the CSV, an id is as it was read, and is only quoted if it has a comma, a quote or a line break, which is a line feed or a carriage return. One that looks like a formula or a number isn't marked.
- After a CSV, standard error has a line for each of its products, in the order term, endowment, annuity. It gives the product's own worst fitting error in the kept selection, and its tolerance if it's over that.
- A file's `weight` column, in any capitals, is ignored like any other spare one, but a run that writes a report or a CSV says so once on standard error, before any lines on products.
- Those warnings only come once the whole output has been written. They never change it or the exit code, even if they can't be written themselves.
- With `--csv`, nothing is projected under the held-out forecasts, so Python can't fail on them.
- `--help` exits with 3 if it couldn't be written, as a report does.
- A stand-in represents itself.
- A printed error is rounded up to a hundredth of a percent. A portfolio that pays nothing has an error of 0.
- The chance of dying in a year is 0.0005 + 0.00003 × 1.1^age, times the forecast's mortality, and doubled for a smoker. It falls by the forecast's improvement in every year after the first, and the shock raises it in the first two years only. It's never above 1, and it's 1 at age 120.
- In a year, deaths come first, then payments to survivors, then lapses. A lapse pays nothing, and annuities don't lapse. Endowments and annuities grow with inflation from the second year, and term cover stays level.
- A policy's payout in a year is rounded to a cent. Payouts aren't discounted.
- The same policies in the same order always give the same report.
- An age band's stand-in is the first of its policies that's nearest to the band's average amount.
- Two ids are the same if they only differ in invisible characters, in which control character or kind of space they have, or in how an accent was typed. An id that has only invisible characters and spaces is blank. Capitals count, and so do look-alike letters from different alphabets.
- In an id, the direction characters U+202A to U+202E and U+2066 to U+2069 are invisible, and U+2800 is a kind of space, though it isn't dropped from around a cell. The report shows a direction character as U+FFFD, as it does a control character, so two ids that only differ in which of those they have are the same too.
- Made-up policies that share an id count as a wrong answer from Python, and so does any answer that isn't a list or a tuple.
- A file with no policies is refused, and so is one that has any of the six columns twice. Other columns, blank rows and spaces around a cell are ignored.
- A file is refused, by the line where the cell's row begins, if any cell has a line feed or a carriage return, at least five commas, and a product's name alone between commas or line breaks, spaces aside. That goes for the header and spare columns too, and for the cell before its spaces are dropped. The name has to be in small letters, as in the product column, with a comma or a line break on both sides.
- A smoker cell may also be y, true, t, on or 1, or n, false, f, off or 0, in any capitals. A message only asks for yes or no.
