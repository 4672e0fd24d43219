# Notes

## Open questions
SPEC.md is silent on these. Each has the answer that the program gives today.
- **May a return be filed while checks lack data?** It's neither ready nor rejected, but *incomplete*. So is a return to which no check applies.
- **What if a check reads a table that isn't due, or a period before the first?** It doesn't apply in that period. A check that applies nowhere is named in the report.
- **Should a check that counts blanks as zero pass when all its cells are blank?** It compares zeros, so it usually does. Only the checks that need figures notice a table that was left empty.
- **Do suggested values have to work together?** No. Each holds when it's the only change, so make one change and judge the return again.

## Rules that must always hold
1. A difference that rounding alone could explain never fails a check.
2. A total that's further from its parts than rounding allows never passes.
3. A blank is never taken for a zero, unless the check says that it may be.
4. Every applicable check is reported exactly once, as passed, failed or lacking data.
5. A suggested value clears all the failures that it claims to, and breaks no passing check.
6. A return is never called ready while a check fails or lacks data.
