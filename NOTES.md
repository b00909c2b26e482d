# Notes

## Open questions
None.

## Rules that must always hold
1. Every policy is represented exactly once.
2. A policy's stand-in is an actual policy of the portfolio, of the same product type.
3. A stand-in's weight is the number of policies that it stands for, so the weights are whole numbers that add up to the number of policies.
4. The old selection is kept if its worst error on the fitting forecasts is smaller. So we never end up with a worse fit than we had.
5. The held-out forecasts play no part in choosing.
6. The error that's printed is the one we'd get by running those stand-ins with those weights.
7. So are a product's printed error and total, and no other product can change them.
8. No payout of a valid policy is left out of an error, however late it comes.

## Other rules
- Unless `--stand-ins` gives another number, the new selection may have as many stand-ins as the old.
- Within a year, one product can offset another in the portfolio's error. The table of products shows that, but it only informs: the search and the verdict go by the whole portfolio's worst error on the fitting forecasts.
- The table of products has a row for each product in the portfolio, in the order term, endowment, annuity. In a forecast where a product pays nothing, its error and its total are zero.
- A product's five totals are compared exactly, before they're rounded, and a tie goes to the first forecast. The one that's shown is rounded away from zero to a hundredth of a percent, and only an exact match has no sign.
- The worst errors are compared in billionths, rounded up, and a tie goes to the new selection.
- Rule 4 holds even if `--stand-ins` asks for fewer than the old selection has, so the kept one may be larger than was asked.
- `--stand-ins` is refused if it's below the number of products in the portfolio. The new selection has fewer than it asks for if more would only separate policies that pay alike in the fitting forecasts.
- A stand-in represents itself.
- A printed error is rounded up to a hundredth of a percent. A portfolio that pays nothing has an error of 0.
- The chance of dying in a year is 0.0005 + 0.00003 × 1.1^age, times the forecast's mortality, and doubled for a smoker. It falls by the forecast's improvement in every year after the first, and the shock raises it in the first two years only. It's never above 1, and it's 1 at age 120.
- In a year, deaths come first, then payments to survivors, then lapses. A lapse pays nothing, and annuities don't lapse. Endowments and annuities grow with inflation from the second year, and term cover stays level.
- A policy's payout in a year is rounded to a cent. Payouts aren't discounted.
- The same policies in the same order always give the same report.
- An age band's stand-in is the first of its policies that's nearest to the band's average amount.
- Two ids are the same if they only differ in invisible characters, in which control character or kind of space they have, or in how an accent was typed. An id with nothing to see is blank. Capitals count, and so do look-alike letters from different alphabets.
- Made-up policies that share an id count as a wrong answer from Python, and so does any answer that isn't a list or a tuple.
- A file with no policies is refused, and so is one that has any of the six columns twice. Other columns, blank rows and spaces around a cell are ignored.
