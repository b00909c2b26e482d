# Reviews

## 2027-01-09, at 2037e7e
**No bug found.** Five things work as documented but could hurt a user. They're below, for the owner.

### What was tried
- About 2,750 generated portfolios of 1 to 80 policies, with many ties and the ends of every range. Each ran with and without `--within`, a ceiling and `--csv`, and was checked against test/audit.py's own payouts. The only three differences were verdicts between errors in the same billionth, which NOTES.md allows.
- About 90 awkward files: byte-order marks, line endings, stray quotes, odd numbers, ids with commas, line breaks or invisible characters, the same content twice, and a file cut short. Also wrong options, a link, the program piped into itself, a full or closed output, and a folder with other Python modules of the same names.
- About 60 runs on 2,000 to 120,000 policies, including pensions and identical policies, with tolerances of 0 to 100 and up to 50,000 stand-ins. The slowest took a minute: 100,000 policies with `--within 0.01`.

### For the owner to decide
1. **A looser tolerance can get `--csv` refused, though a stricter one gets an answer.** `--policies 20 --seed 3 --stand-ins 15 --csv` prints 14 rows with `--within 10`, and those are within 20% too. With `--within 20`, or 30, 40 or 50, it exits with 2, because the old selection has 16 and is kept. The search stops at a few stand-ins when the old selection is within tolerance, even if that one is too large to print. 2,000 pensions did the same with `--stand-ins 8`: 7 rows for 10%, and a refusal for 20%. The message doesn't suggest a stricter tolerance. Should the search go on, up to the ceiling, until it beats an old selection that's over the ceiling?
2. **A selection that meets every limit can lose to one that breaks both.** With `--policies 30 --seed 3 --stand-ins 8 --within 30`, the new selection has 8 stand-ins, and no product's fitting error is over 28%. The old one is kept, as rule 4 asks, with 19 stand-ins and its endowments out by 73.06%. The exit code is 4, or 2 with `--csv`, and neither run says that the new one was within tolerance. Should rule 4 give way here, or the output say so?
3. **`--within` can use twice the stand-ins that are needed.** For the file below, `--within 10` takes all six, and with `--stand-ins 3` it exits with 4. Yet B, E and F with weights of 1, 2 and 3 have a worst fitting error of 6.14%. A smaller selection existed for 35 of 57 made-up portfolios of six annuities. README.md says that one may exist, but a user could take exit code 4 to mean that none does. Is that close enough?

       id,product,age,smoker,amount,term
       A,annuity,66,no,6900,5
       B,annuity,74,no,8500,10
       C,annuity,60,no,3800,7
       D,annuity,54,no,4000,8
       E,annuity,82,no,7200,5
       F,annuity,60,no,6400,7

4. **The program's own CSV is accepted as a portfolio, and its weights are ignored without warning.** `--within 2 --csv` gives 68 rows whose weights add up to 2,000. Someone who runs that file through `--csv` to shrink it further gets 22 rows whose weights add up to 68, and exit code 0. Should a `weight` column be refused, or used?
5. **Ditto marks in an ignored column can hide policies.** The file below is read as two policies, with exit code 0, since the quotes make C's row part of B's cell. That's valid CSV, and a spreadsheet wouldn't write it, but a person could. Should a cell that holds a whole row be refused?

       id,product,age,smoker,amount,term,branch
       A,term,40,no,1000,10,north
       B,term,50,no,2000,20,"
       C,term,60,yes,3000,5,"

Two other gaps were seen, and earlier tickets have accepted both. An id such as `=1+2` goes into the CSV as it is. A file that's cut inside its last number is accepted, so a term of 20 becomes 2.
