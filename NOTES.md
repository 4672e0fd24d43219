# Notes

## Open questions
None.

## Rules that must always hold
1. A difference that rounding alone could explain never fails a check.
2. A check passes only if some true amounts meet it, so long as it's a sum, or any cell that it reads twice is read only within one division of a sum by a sum. So a total that's too far from its parts never passes.
3. A blank is never taken for a zero, unless the check says that it may be.
4. Every applicable check is reported exactly once, as passed, failed or lacking data.
5. A suggested value clears all the failures that it claims to, and breaks no passing check. That holds of the values in a draft too, taken together.
6. A return is ready just when something was checked, all of it passed, and no table is empty.
7. A correction, made whole as the report writes it, clears just the failures that it lists, and changes no check's outcome except to a pass.
8. Corrections and drafts are only advice. Neither has any bearing on the outcomes, the clusters, the suspects, the verdict or its exit code, and a draft has none on the corrections.
9. A draft differs from the figures in just the cells that the report says were put in.
10. Every value in a draft clears an `=` check that's reported for the period of its own cell. Undoing a slip isn't enough.
11. No existing file is ever changed.
12. A check gets the same outcome, ranges and suggested values whether its cells are written one by one or named through spans, `*`, `$row` and `$column`.

## Other rules
These are the rules that neither SPEC.md nor README.md gives.

**Judging**
- A check doesn't apply in a period where it would read a table that isn't due, or a period before the first.
- A tie may have been rounded either way, and a figure needn't be a multiple of its step.
- A blank that's taken for zero is exactly zero, with no allowance for rounding.
- A check lacks data if a divisor could be zero within its rounding.
- Like terms are collected, across both sides and inside each operand, so a total gets the same allowance however its check is written. A cell that cancels out has no allowance, but still can't be blank.
- One sum divided by another has exactly the range that true amounts could give, with each cell the same above and below the line. A failure shows that range, and suggested values are judged by it.
- In a run of `*` and `/`, a divisor divides the last factor before it that shares a cell with it, in the place that's being checked. So `a / (a + b) * c` and `c * a / (a + b)` both hold a division of sums.

**Suspects**
- The largest cluster comes first.
- A cell gets one suggested value: of those that do no harm, one that clears the most failures. Among those, one that undoes a slip (a sign, a factor of 10, 100, 1,000 or 1,000,000, or two neighbouring digits) is preferred only if it clears an `=` check, or restores a sign that must change anyway. Otherwise it's the one that comes closest to balancing an equality on the figures as reported, or else the nearest.
- A cell is a suspect if, for some failure that it clears, no other cell's value clears that one and more in all. Ties go to a value that was preferred for undoing a slip, then to the cell with fewer passing checks, then to the later period. Those beyond the quota are counted.
- A suggested value is a multiple of the cell's step. An exact figure only gains decimals if that clears more, and at most 17 more than the numbers in its checks have.
- A value is judged as the report writes it, so one of more than 5,000 digits is never suggested.
- Where failures are left that no suspect clears, the cells that most of them read are named, if any two share one.

**Corrections**
- A correction may clear failures in several clusters. Its cells are just those whose values change, and each keeps its own precision.
- *Units.* A table's figures are multiplied or divided by 1000 or 1000000. Dividing must leave each a multiple of its step, if it has one.
- *Swap.* A blank trades places like a figure. A swap must clear an `=` check. If just two cells change, it's called `swap two figures`.
- *Same amount.* Each figure goes up or down by the amount, and a blank never moves. The amount is the gap, on the figures as reported, in an `=` between sums that the correction clears. Any smaller part of the change, made alone, must make a passing check fail or lack data.
- That amount is rounded to each cell's step, with halves away from zero. Nothing else is rounded, so there's no correction with a value whose decimals never end, or that has more than 5,000 digits.
- Those that clear most come first. Ties go by kind (units, swap, same amount), then to fewer cells, the later period, the earlier cells (by table, row and column), and the smaller change in all, to which a blank adds nothing.
- A set of cells counts once, in its first form. If two forms still tie, rows come before columns, the smaller amount before the larger, and then the lower values before the higher.
- A correction is among the best for a failure if it clears more in all than each suspect that clears that failure, and no other correction that clears it clears more, or as many and is of an earlier kind. Those beyond the quota are counted, as cells are.

**Drafts**
- The clear-cut values are taken in the report's order, and as the report writes them. They all go in unless they would together make a passing check fail or lack data. Each is then put in only if it doesn't do that along with the ones put in before it, and the report doesn't say why one was left out.
- A field that's kept keeps its spaces too. A new line has an empty precision, if there's that column.
- Lines end with a line feed, and empty lines and a byte-order mark are dropped. A field is quoted only if it has a comma, a quote or a line break, or starts with a byte-order mark.
- The file is written whole or not at all, and before the report. So it stays if the report then can't be written.
- Anything that has the file's name counts as existing, even a folder or a link that leads nowhere.

**Input and output**
- Bad input gives no verdict. That includes an unknown field, column or name, a cell or a check id that's given twice, and a figure for a table that isn't due.
- A number is a plain decimal of up to 5,000 digits, and a formula can be nested 199 deep.
- Numbers are written exactly, except that a bound whose decimals never end is shown to about 12 digits.
- A failure shows the range of each side. If they share a figure, and those ranges seem to allow the check, it shows the range of their `difference` too.
- The text report names five items of a list, and counts the rest.
