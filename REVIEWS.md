# Reviews

## 2027-01-09, at 2037e7e
**No bug found.** Five things work as documented but could hurt a user. They're below, for the owner.

### What was tried
- About 2,750 generated portfolios of 1 to 80 policies, with many ties and the ends of every range. Each ran with and without `--within`, a ceiling and `--csv`, and was checked against test/audit.py's own payouts. The only three differences were verdicts between errors in the same billionth, which NOTES.md allows.
- About 90 awkward files: byte-order marks, line endings, stray quotes, odd numbers, ids with commas, line breaks or invisible characters, the same content twice, and a file cut short. Also wrong options, a link, the program piped into itself, a full or closed output, and a folder with other Python modules of the same names.
- About 60 runs on 2,000 to 120,000 policies, including pensions and identical policies, with tolerances of 0 to 100 and up to 50,000 stand-ins. The slowest took a minute: 100,000 policies with `--within 0.01`.

### For the owner to decide
1. **A looser tolerance can get `--csv` refused, though a stricter one gets an answer.** `--policies 20 --seed 3 --stand-ins 15 --csv` prints 14 rows with `--within 10`, and those are within 20% too. With `--within 20`, or 30, 40 or 50, it exits with 2, because the old selection has 16 and is kept. The search stops at a few stand-ins when the old selection is within tolerance, even if that one is too large to print. 2,000 pensions did the same with `--stand-ins 8`: 7 rows for 10%, and a refusal for 20%. The message doesn't suggest a stricter tolerance. Should the search go on, up to the ceiling, until it beats an old selection that's over the ceiling?
2. **A selection that meets every limit can lose to one that breaks both.** With `--policies 30 --seed 3 --stand-ins 8 --within 30`, the new selection has 8 stand-ins, and no product's fitting error is over 28%. The old one is kept, as rule 4 asks, with 19 stand-ins and its endowments out by 73.06%. The exit code is 4, or 2 with `--csv`, and neither run says that the new one was within tolerance. Should rule 4 give way here, or the output say so?
3. **`--within` can use twice the stand-ins that are needed.** For the file below, `--within 10` takes all six, and with `--stand-ins 3` it exits with 4. Yet B, E and F with weights of 1, 2 and 3 have a worst fitting error of 6.14%. A smaller selection existed for 35 of 57 made-up portfolios of six annuities. README.md says that one may exist, but a user could take exit code 4 to mean that none does. Is that close enough?

       id,product,age,smoker,amount,term
       A,annuity,66,no,6900,5
       B,annuity,74,no,8500,10
       C,annuity,60,no,3800,7
       D,annuity,54,no,4000,8
       E,annuity,82,no,7200,5
       F,annuity,60,no,6400,7

4. **The program's own CSV is accepted as a portfolio, and its weights are ignored without warning.** `--within 2 --csv` gives 68 rows whose weights add up to 2,000. Someone who runs that file through `--csv` to shrink it further gets 22 rows whose weights add up to 68, and exit code 0. Should a `weight` column be refused, or used?
5. **Ditto marks in an ignored column can hide policies.** The file below is read as two policies, with exit code 0, since the quotes make C's row part of B's cell. That's valid CSV, and a spreadsheet wouldn't write it, but a person could. Should a cell that holds a whole row be refused?

       id,product,age,smoker,amount,term,branch
       A,term,40,no,1000,10,north
       B,term,50,no,2000,20,"
       C,term,60,yes,3000,5,"

Two other gaps were seen, and earlier tickets have accepted both. An id such as `=1+2` goes into the CSV as it is. A file that's cut inside its last number is accepted, so a term of 20 becomes 2.

## 2027-01-09, at ceb7378
A second review of the same code, which looked where the first didn't. **One small bug, in ids.** No wrong weight, error or verdict was found.

### Bug
**An id that only differs from another in invisible direction characters is accepted, and so is one that has nothing else.** They can come with pasted text.

    printf 'id,product,age,smoker,amount,term\nP1,term,40,no,100000,10\n\342\200\252P1\342\200\254,term,50,no,200000,20\n\342\200\254,term,60,no,300000,5\n' > ids.csv
    tmp/main ids.csv --csv

- **The input:** the second id is `P1` between U+202A and U+202C, and the third is U+202C alone.
- **The right answer:** exit code 2, for either row. NOTES.md says that two ids are the same if they only differ in invisible characters, and that an id with nothing to see is blank. With U+200E in their place, each row is refused.
- **What it did:** it exited with 0 and no warning. The CSV has two rows that look like `P1`, and one that seems to have no id. So a policy that's entered twice in that way is counted twice. U+202A to U+202E and U+2066 to U+2069 all get through, and so does U+2800, the blank Braille cell.

The report shows the direction characters as `�`, so there the ids can be told apart, and src/policy.tests counts U+202E as visible. The CSV writes them as they were read.

### What was tried
- 4,000 generated files that mix quoting, padding, blank rows, line endings, spare columns and awkward ids. Each gave the expected CSV byte for byte, or named the line of a planted mistake. Also Unicode's format characters in an id, one at a time.
- 40 portfolios with a known answer, made of copies of 5 to 200 policies. Each gave exactly those policies and their counts, with `--within 0`, `--stand-ins` or both.
- For time and exit codes, about 2,100 runs on books of 4,000 to 33,000 policies, such as single cohorts, group cover, whole life, children's plans and a few huge amounts. None took a minute. 500,000 made-up policies took about 3 minutes and 3.5 GB, and 1,200,000 with `--csv` about 5 minutes and 8.5 GB.
- About 7,800 runs that raise `--stand-ins` one at a time, with and without `--within`.
- Interrupting, pausing or killing the program, killing Python, eight runs at once, a file replaced during a run, slow pipes at either end, closed descriptors, an empty environment, one core, and a moved or linked program. Each run gave the usual output, or failed with none, and the signals left no process behind.

### For the owner to decide
The first review's five still stand. These also work as documented:

6. **Allowing more stand-ins can give a worse fit, or get `--csv` refused.** `--policies 20 --seed 2 --csv` prints 4 rows with `--stand-ins 4`. With `--stand-ins 5` it exits with 2, though those 4 rows would do: they're out by 32.58%, the old selection by 34.91%, and the new 5 by 37.44%. That happened at some size for 12 of 120 small portfolios. On the default portfolio, 25 stand-ins are out by 4.95%, and 26 by 7.08%. Should `--stand-ins N` take the best selection of any size up to N?
7. **Without `--within`, the CSV can be far out on one product, and nothing says so.** For each of the seeds 1 to 8, at the default size, the exported endowments pay 49% to 59% too little in their worst fitting forecast, and the term cover 14% to 42% too much. The report has a table that shows such gaps, but `--csv` just exits with 0. Should it print each product's error on standard error?
8. **Running out of memory can end in a panic, with exit code 101.** `STET_MEMORY=20MB tmp/main --policies 20000` shows it. There's no output, and the message names memory, but README.md doesn't list that code. Should it?
