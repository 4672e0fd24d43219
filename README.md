# crosscheck

Before a bank files a regulatory return, its tables have to pass hundreds of supplied checks, such as that a total matches its parts in another table. The figures are rounded, so they seldom match exactly. This program judges whether they agree within rounding, and points to the cells that best explain the failures. It's a library, with a small command.

## An example
The command reads two files. The rules describe the tables and the checks, and one of the checks in [example/rules.json](example/rules.json) is:

    {"id": "loans_tie", "formula": "Assets[loans, amount] = Loans[total, net]"},

The figures have a line for each cell, and these are the two in [example/figures.csv](example/figures.csv) that this check reads:

    2026Q4,Assets,loans,amount,7668000,
    2026Q4,Loans,total,net,7686100,

The rules say that Assets is rounded to 1,000 and Loans to 100. A figure stands for anything within half its step, so these two could be 550 apart, but not 18,100. To build the command and judge that return, run this in the project's folder:

    stet release
    out/main example/rules.json example/figures.csv --brief

It prints:

    lacking data    loans_add in 2026Q4, column impaired: no figure for Loans[banks, impaired] in 2026Q4
    failed          loans_add in 2026Q4, column net: (7686050 to 7686150) should be = (7668050 to 7668350)
    lacking data    loans_net in 2026Q4, row banks: no figure for Loans[banks, impaired] in 2026Q4
    failed          loans_net in 2026Q4, row total: (7686050 to 7686150) should be = (7668000 to 7668200)
    failed          loans_tie in 2026Q4: (7667500 to 7668500) should be = (7686050 to 7686150)

    3 linked failures: loans_add in 2026Q4, column net; loans_net in 2026Q4, row total; loans_tie in 2026Q4
      Loans[total, net] in 2026Q4 is 7686100 (two digits may be swapped), and 7668100 would clear them all

    Verdict: rejected (7 passed, 3 failed, 2 lacking data)

One mistyped figure explains all three failures. The other two checks can't be judged, because a cell was left blank, and a blank isn't a zero.

## The input
**The rules** are JSON, as in [example/rules.json](example/rules.json).
- `periods` go from the earliest to the latest.
- A table has a `name`, `rows`, `columns` and a `precision`, which is the step that its figures were rounded to (`"1000"`, `"0.01"`) or `"exact"`. Give it `periods` if it isn't due in all of them.
- A check has an `id` and a `formula`. A blank cell leaves it lacking data, unless it says `"blanks": "zero"`. It covers every period, row and column that it can, unless `periods`, `rows` or `columns` list some, by name or as spans such as `"cash..bonds"`.

**The figures** are CSV, as in [example/figures.csv](example/figures.csv), with the columns `period,table,row,column,value`. An optional `precision` column overrides the table's. A cell is blank if its value is empty or it has no line.

**A formula** compares two sides with `=`, `<=`, `>=`, `<` or `>`.

| Write | For |
|-|-|
| `Loans[firms, net]` | a cell in the period that's being checked |
| `Loans[firms, net, -1]` | that cell one period earlier |
| `Loans[$row, $column]` | each row and each column in turn. The first table that uses one supplies the names, and the others must have them too. |
| `sum(Loans[households..banks, *])` | a span of rows, and all columns. `min` and `max` take these too, and all three take several arguments. |
| `+ - * /`, `( )`, `abs(…)`, `0.08` | arithmetic. A number in a formula is exact. |
| `"F 01.01"[r010, c010]` | a name with more in it than ASCII letters, digits, `_` and single dots. Single quotes work too. |

## The report
Each check is reported as passed, failed or lacking data, once for every period, row and column where it applies. A check that applies nowhere is named too.

Failures that read the same cell, or are linked by others that do, make a *cluster*. Under each cluster come its *suspects*, which are the cells that best explain it. Each has a suggested value, which clears the failures that it names and breaks no passing check. That holds when it's the only change, so make one change and then judge the return again.

A table is *empty* in a period if it's due then and none of its cells has a figure, whether or not a check reads it. A 0 is a figure, so a bank with nothing to report files a 0. The report lists each one, by period and then in the order of the rules, as `empty table     Loans in Q1`, or under `empty_tables` in the JSON.

The report ends with the verdict, which also sets the exit code.

| Exit code | What it means |
|-|-|
| 0 | The return is *ready*. Something was checked, all of it passed, and no table is empty. |
| 1 | The return is *rejected*, because a check failed. |
| 3 | The return is *incomplete*. Nothing failed, but a check lacks data, a table is empty or no check applies. |
| 2 | The input is bad, and there's no verdict. |
| 4 | The report or a draft couldn't be written. |

The command has four options.
- `--brief` leaves out the checks that passed, though it still counts them.
- `--json` writes the report as JSON, with every list in full.
- `--suspects N` sets how many equally good cells, or corrections, are listed for one failure. The default is 5.
- `--draft FILE` also writes a mended copy of the figures, as [Drafts](#drafts) describes.

## Corrections
Some mistakes touch several cells, and changing one cell then helps little or hides the mistake. So after the clusters come *corrections*, which each change two or more cells of one period together:

    Correction: move each by 37000, which would clear adds in Q1; net in Q1
      Funds[equity, v] in Q1 is 127000, and would be 90000
      Capital[equity, v] in Q1 is 127000, and would be 90000

| Kind | Its action | For |
|-|-|-|
| Units | `multiply Loans by 1000`, `divide Loans by 1000000` | a table in the wrong units. Figures with another precision than the table's stay. |
| Swap | `swap two figures`, `swap rows a and b`, `swap columns x and y` | two cells of a row or a column, or two whole rows or columns, that traded places |
| Same amount | `move each by 20` | two to four figures that are off by one amount, such as a wrong figure and its copy, or a wrong part and its totals |

A correction is listed if it's among the best for some failure that it clears, and clears more in all than the suspects for that failure. [NOTES.md](NOTES.md) has the exact rules. Make one correction whole, and then judge the return again. The text names five of its cells, and the JSON has them all, under `corrections`, followed by `unlisted_corrections` and `search_cut_short`.

The search for corrections stops after a fixed amount of work, which [What it costs](#what-it-costs) gives. The report then says `the search for corrections was cut short`. The corrections that are listed still do what they say, but others, even better ones, may have been missed.

## Drafts
`--draft FILE` also writes the figures to FILE with the clear-cut values put in, ready to be looked over and judged again. The verdict, the exit code and the rest of the report are still those of the figures as given, and one more paragraph comes just before the verdict:

    Draft: put in Loans[total, net] in 2026Q4

It names five cells and counts the rest, or says `Draft: nothing was put in`. The JSON lists them all in a last field, `draft`, in the form of a correction's `changes`.

A cluster is *clear-cut* if it has just one suspect, that suspect clears all its failures, no more cells would do as well, and no listed correction clears any of those failures. One of them must also be an `=` check that's reported for the period of the suspect's own cell, so a draft neither moves a figure just to meet a bound, nor changes an earlier period just to fit a later one. Other clusters, and corrections, are left to a person. **So is a clear-cut value that would break a passing check along with the others,** as when two parts could each grow within a cap, but not both. The one that comes first in the report is then put in.

A draft can still be wrong, in the ways that [Limits](#limits) gives, so have a person look it over.

The file keeps the header, the order of the lines and every other field, and a cell that had no line gets one at the end. It's written whatever the verdict, unless the input is bad. If FILE already exists, the exit code is 2, and if it can't be written, 4. There's then no report.

## The library
Add it to a project with `stet add DIR bank/crosscheck`, and `import bank/crosscheck`. [crosscheck.stet](crosscheck.stet) has all that a caller can use. `judge` returns the verdict, a finding for each check in each place, the empty tables, the clusters with their suspects, and the corrections. `summarize` puts names on those, and `read_rules` and `read_figures` read the two formats.

    table = Table { name: "T", rows: ["part", "total"], columns: ["x"], precision: :exact }
    var filing = Filing(["Q1"], [table])
    filing.add(Address { period: "Q1", table: "T", row: "part", column: "x" }, Fraction.parse("45"))
    filing.add(Address { period: "Q1", table: "T", row: "total", column: "x" }, Fraction.parse("40"))
    checks = [Check { id: "fits", formula: Formula.parse("T[part, x] <= T[total, x]") }]
    report = judge(filing, checks)

For a draft, give `write_draft` the text that `read_figures` read, the filing and the report. It returns the draft's `text` and its `changes`. Set a summary's `draft` to those changes to have its text or its JSON name them.

`Fraction.parse` and `Precision.parse` fail with a `Problem` on text that they can't read, such as "1,040" or "". For a blank, pass `none` or leave the cell out.

## What is proved, and what is only tested
**These are proved** of every report that `judge` returns, from the filing and the parsed checks that it was given:
- Each check is reported exactly once for every period, row and column where it applies, and for no others, as passed, failed or lacking data. It applies where it's listed and each table is due in the period that it's read for.
- Each result is of the check's own formula, on the figures that the filing has in the cells that the formula names.
- A difference that rounding alone could explain never fails a check. If any true amounts round to the reported figures and meet the check exactly, it doesn't fail.
- A check passes only if some true amounts round to the figures and meet it, so a total that's too far from its parts never passes. That's proved of three kinds of formula, and [Limits](#limits) covers the rest:
  - a *sum*, which only adds, subtracts, and multiplies or divides by constants, however often it reads a cell
  - one that reads no cell twice
  - one that repeats a cell only within one division of a sum by a sum, as in `share = 100 * a / (a + b)` or `abs((now - before) / before) <= 0.2`
- A check that reads a blank lacks data, unless it takes blanks for zero. Only a blank or a division can leave a check lacking data.
- It lists every empty table, and no other.
- A return is ready just when something was checked, all of it passed and no table is empty. It is rejected just when something failed.

**These are also proved:**
- `Filing.add` puts a figure in the cell that was named, and changes no other.
- `summarize` keeps the verdict, each result with its name, the counts and the empty tables. Of each suspect and correction, it keeps the cells, the suggested values and the failures that they clear.
- Each change that a draft lists is the suggested value of a cluster that's clear-cut in the report. If `judge` made that report, then with all the changes made, each clears an `=` check of its own period.
- Putting values into the figures' lines changes just those cells' values, and adds a line only for a cell that had none. Reading and writing the lines is only tested.
- The command can only write a file in a way that refuses a name that's in use.

**These are checked on every call**, by code that's proved. Values are judged as the report writes them, and any that fall short are left out.
- A suggested value clears all the failures that it lists, breaks no passing check, and makes no check fail that lacked data.
- A correction, made whole, clears just the failures that it lists, and changes no check's outcome except to a pass.
- A draft's changes, taken together, break no passing check, and clear each failure that reads one of their cells. They can make a check fail that lacked data.

None of that shows that a value is the true figure, or that no better one was missed.

**These are only tested:**
- Reading the files, the numbers, the formulas and spans such as `"cash..bonds"`, and that valid input is accepted. Random returns go from the two files to their results, and are compared with a plain model (src/model.tests).
- That a formula is still of the same kind once it's parsed and its figures are filled in, so that a sum is judged as a sum.
- That a division of sums is still judged exactly where it stands among other factors, as in `a / (a + b) * c`, or beside a sum that repeats its own cells. src/quotient.tests compares random divisions with a plain model.
- That a check gets the same outcome, ranges and suggested values whether its cells are written one by one or named through spans, `*`, `$row` and `$column`. src/spelling.tests judges random checks both ways.
- That like terms are collected inside `abs`, `min`, `max` and divisors too, and that a division only lacks data if its divisor could be zero.
- Writing the text and the JSON, the reported figures that they quote, the ranges that a failure shows, the list of checks that apply nowhere, the order of the empty tables, and the exit code. src/prose.tests types in the values that the text suggests, and judges the return again.
- That crosscheck.stet passes each call on unchanged to the code that's proved, and that another project can add the library.
- Grouping the failures, finding the best value for a cell, and ranking and counting the suspects.
- Finding, ranking and counting the corrections, that each is of one of the three kinds and its action describes it, and the limit on the search. src/mistakes.tests compares small random returns with a model that tries every correction, and files each one that's listed.
- That a draft puts in every clear-cut value that it can, in order, that its text has the changes that it lists, reading and writing its CSV, and that it leaves the rest of the report alone. src/draft.tests compares random drafts with a plain model, and judges each one again.
- The costs below. src/cost.tests counts how the work grows with a table's rows, and slow/memory.sh, which is run by hand, measures time and memory.

## Limits
**A check can be too lenient.**
- Apart from the kinds that are proved above, a formula that reads a cell twice may allow for its rounding twice. That happens when one reading is inside `abs`, `min`, `max`, a product of figures or a division by a figure. So `abs(a - b) / b <= 0.1`, `c / (a + b) * a >= 9`, `a / (a + b) + b / (a + b) >= 1.01` and `a * (10 - a) = 26` can pass, or lack data, where no true amounts would meet them, and the return can then be called ready. Such a check never fails wrongly, but a value that would clear it may be missed. For `min(a, 100 - a) >= 40` with 500 in `a`, no suspect is named, though 50 would do.

**A return can be ready though part of it was never compared.**
- `$row` and `$column` skip names that only a later table has. So `T[$row, x] = U[$row, x]` says nothing of a row that's only in U.
- A check that applies nowhere doesn't stop a return from being ready.

**A draft can be wrong.**
- It can fill in a table that was forgotten, if that table's checks take blanks for zero.
- It can overwrite a right figure to match a table that's in the wrong units. It can also overwrite one because the search was cut short before it found the correction that was needed.
- It can change an amount to fit an exact ratio that a spreadsheet rounded. If `c = a / b` has the exact figures 0.333333333333333, 1000 and 3000, the draft changes `a` to 999.999999999999.
- The library drafts just one text of figures, even if the filing was read from several. A changed cell from another text gets a new line, so the texts then give that cell twice.

## What it costs
A return of 160,000 figures and 600 checks (209,360 results) takes about a second and 250 MB if nothing fails, 3 seconds and 280 MB with 160 wrong figures in it, and 5 to 15 seconds and 420 MB with 40,000. The search for corrections finishes in both. A draft adds a fraction of a second, and up to 120 MB.

The search for corrections has a limit of 300 million steps, which take about 5 to 10 seconds and up to about 200 MB, and confirming what it found can take 75 million more. A step is about the work of looking up one cell, and counts for more once the search meets a number of about 300 digits or more. So it stops at the same point on each run. It tries units first, then two figures off by one amount, then swaps, and then three and four figures. Long sums cost most: two unrelated wrong figures in a table of 1,000 rows and 20 columns, with totals both ways, reach the limit.

One wrong column in a table with totals, such as one with the wrong sign, in the wrong units or sorted apart from its rows, takes about 5 seconds and up to 220 MB with 2,000 rows, and about 10 seconds and up to 340 MB with 20,000. With 1,000 rows or more, and sometimes with 400, the search for corrections is cut short.

That holds if the total's check reads each cell once. One that reads a cell twice, as `T[total, x] = sum(T[*, x]) - T[total, x]` does, is added up again for each suspect, so the same mistake can take a minute with 5,000 rows. Write it with a span that leaves out the total.

A check that sums a column again for each of its rows, as `T[$row, x] <= 0.25 * sum(T[*, x])` does, costs far more, since its work grows with the square of the rows. With 2,000 rows it takes 4 seconds and 500 MB, or nearly a minute and 4.5 GB if one row fails. Matching each row's share, as `T[$row, share] = T[$row, x] / sum(T[*, x])` does, takes 3 seconds for 1,000 rows, and half a minute and 470 MB for 500 rows if one fails. Where the return has a cell for the total, compare with that.

## Working on it
[SPEC.md](SPEC.md) is the brief, and [NOTES.md](NOTES.md) has the rules that must always hold and the finer ones that this page leaves out. Start reading the code at `judge`, in [src/report.stet](src/report.stet). A module's tests are beside it, and [src/end_to_end/setup.tests](src/end_to_end/setup.tests) says where a test of the whole command goes. Before a change lands, `stet prove --thorough` and `stet test --thorough --scripts` have to pass.
