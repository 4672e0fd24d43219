# Reviews

## 2027-01-09, of commit 5d3e918

**Tried,** all through the built command:
- 24,000 random small returns with every operator. Where no check read a cell twice, the outcomes matched a separate model, and the best suspect cleared as much as a plain search could. The rest were sampled for wrong failures. Each draft had just the changes that it listed.
- 2,500 returns with planted swaps, wrong units and copied figures. Suspects, corrections and drafts were typed in and judged again. Shuffling the lines changed nothing, and `--suspects` changed no outcome or draft.
- Odd numbers, names and formulas, files cut short, repeated keys and headers, and pipes. Drafts onto links, folders and the input, eight runs racing for one draft, and a full or closed output.
- Tables of up to 20,000 rows, with one wrong figure or one wrong column.

I saw no wrong verdict beyond README.md's stated limit, no panic and no lost data. Both bugs are about cost.

### Bugs
Both use one table `T`, in one period `Q1`, with precision `"1"`, rows `r1` to `rN` and `total`, and columns `gross`, `impaired` and `net`. There are two checks:

    T[$row, net] = T[$row, gross] - T[$row, impaired]
    T[total, $column] = sum(T[r1..rN, $column])

In row i, gross is `1000 + i * 7919 % 90000`, impaired is `10 + i * 31 % 890`, and net is their difference. `total` has the sums. That return is ready in 0.1 s and 48 MB, even with 20,000 rows. Now make one everyday mistake: **write the whole `impaired` column, with its total, as negative numbers.** Run it with `--brief`.

| N | Figures | Time | Peak memory |
|-|-|-|-|
| 1,000 | 3,003 | 9 s | 2.0 GB |
| 2,000 | 6,003 | 10 s | 3.1 GB |
| 5,000 | 15,003 | 24 s | 62 MB |
| 10,000 | 30,003 | 128 s | 128 MB |
| 20,000 | 60,003 | 424 s | 251 MB |

1. **One wrong column in a long table takes minutes.** With 10,000 rows the verdict takes two minutes, and with 20,000 it takes seven, with nothing printed until then. It should take seconds: README.md gives 15 to 30 for 160,000 figures of which 40,000 are wrong, and about 5 to 10 for the search for corrections. Its warning about checks that sum a column again for each row doesn't apply, since each column is summed once.
2. **The same mistake in a table of 1,000 or 2,000 rows takes 2 to 3 GB.** It should take a small part of that: the report is under 1 MB, and README.md gives 420 MB for a return with over 25 times as many figures. It says nothing of the search's memory. With other random figures, 2,000 rows took about 3 GB too when `impaired` was 1,000 times too large, or when `net` had been sorted apart from its rows.

### For the owner to decide
I saw each of these. They look deliberate, but could hurt a user. Here `a`, `b` and `c` are cells, with precision 1 unless another is given.
1. **Should a search that was cut short stop a draft?** Table A has 900 in a part, its subtotal and its total, which checks tie together. Table B has the right 500 in two cells, tied to A's part and A's total. The report offers to correct A's three figures, and the draft puts in nothing. Add the unrelated table above, with 2,000 rows, and the search is cut short. The draft then overwrites both of B's figures with 900.
2. **Should a draft put in a value that only meets a bound?** With `a / b >= 0.08`, `b = 1000000`, precision 1000 and 60000 in `a`, the draft raises `a` to 80000. So a real breach of a capital ratio is gone from the draft.
3. **Is it all right that a check which reads a cell twice can pass when no true amounts meet it?** With precision 1000, `a` = 8000 and `b` = 10000, `abs(a - b) / b <= 0.1` is ready, while `abs((a - b) / b) <= 0.1` is rejected. With 1, 1 and 10, `c / (a + b) * a >= 9` is ready, while `c * a / (a + b) >= 9` is rejected. The report gives no warning. A cure can be missed too, as NOTES.md says of `min(a, 100 - a) >= 40`.
4. **Should a return be ready when part of it was never compared?** `T[$row, x] = U[$row, x]` skips the rows that only U has, without a word. A check that applies nowhere, such as one that reads an annual table at `-1` among quarters, is named, but the exit code is still 0.
5. **Should a draft be able to turn a lack of data into a failure?** NOTES.md allows that for filled blanks. It also happens without blanks: with `a = 60`, `b = 60`, `1 / a + 1 / b >= 1` and 0 in both cells, both values go in.
6. **Should a value that undoes a slip be preferred for a bound too?** NOTES.md says that it comes first, with no exception. But for `a <= 100` with 45000 in `a`, the report suggests 100 and not 45, and the draft puts in 100. A comment in src/proposal.stet says that this is meant, so NOTES.md may be what's wrong.

NOTES.md's open question, on clear-cut values that together break a passing check, behaves as it's described there.

## 2027-01-09, a second review, of commit ab62caa

**Tried,** where the first review hadn't looked:
- 4,000 random returns over three periods, with each check written once with spans, `$row` and `$column`, and again cell by cell. The outcomes matched. In 20, each with a division, a failure's range or a suggested value differed.
- 12,000 returns built from known books, with formulas such as `a / (b - min(c, 0.75 * b))`, mixed precisions and earlier periods. None failed wrongly. One figure was then spoiled, and in all 6,217 that were rejected, it was a suspect that cleared every failure.
- 10,000 small returns with blanks and exact figures, against a brute-force model of NOTES.md's rules for suspects: which cells, their values, their order, and the counts beyond the quota. All matched.
- The cost of 55 returns: a rate or a total that up to 20,000 checks read, 365 periods, long products, sums of ratios, and files with half their rows or all their totals missing. All but one table took under 10 s and 320 MB. That one, with 5,000 wrong signs in a sum of 10,000 rows, is like the first review's bug 1. It took 11 s, and 29 s with `--draft`.
- The library from another project, with thirds as figures and as steps, a refused `add`, and figures from two texts. Odd uses of the command's options.

I saw one bug, and no panic. The program hasn't changed since the first review, so its two bugs are still open.

### Bug
1. **A wrong pro-rata share passes if its divisor is written as a span, and the return is called ready.** The rules:

       {"periods": ["Q1"],
        "tables": [{"name": "T", "rows": ["a", "b", "pot", "cut"], "columns": ["x"], "precision": "1000"}],
        "checks": [{"id": "share", "formula": "T[cut, x] = T[a, x] * T[pot, x] / sum(T[a..b, x])"}]}

   The figures:

       period,table,row,column,value
       Q1,T,a,x,9000
       Q1,T,b,x,1000
       Q1,T,pot,x,1000000
       Q1,T,cut,x,1050000

   **It should be rejected.** The cut is more than the whole pot, and true amounts could only give 849,575 to 950,475. NOTES.md says that a divisor divides the last factor before it that could share a cell with it. That's `a`, since `pot` is outside the span. So this is a division of sums among other factors, which NOTES.md's rule 2 and README.md say is judged exactly. It isn't the limit in the first review's question 3.

   **The program says** `Verdict: ready (1 passed, 0 failed, 0 lacking data)`, and exits with 0. It passes cuts as low as 772,000 and as high as 1,056,000. It rightly rejects the same figures if the divisor is `(T[a, x] + T[b, x])` or `sum(T[a, x], T[b, x])`, or if `T[pot, x]` is written first or last.

   These pass wrongly too:
   - `T[cut, x] = T[$row, x] * T[pot, x] / sum(T[a..b, x])`, with `"rows": ["a"]`
   - `T[cut, x] = T[a, x] * T[$row, x] / (T[a, x] + T[b, x])`, with `"rows": ["pot"]`
   - `T[$row, cut] = T[$row, a] * T[$row, pot] / sum(T[$row, a..b])`, with the four figures as the columns of one row

### For the owner to decide
I saw each of these. They break no written rule, but could hurt a user. The precision is 1 unless another is given. In 1 to 5, the draft is ready when it's judged again.
1. **Should a draft fill in an empty table?** All of `Loans` is forgotten. `T[loans, x]` is 700, and a passing total vouches for it. The checks `T[loans, x] = sum(Loans[*, x])` and `Loans[firms, x] <= Loans[homes, x]` take blanks for zero. The draft puts 700 in `Loans[homes, x]`, so the table is no longer empty, though the bank never filled it in.
2. **Should a draft overwrite a right figure when another table is in the wrong units?** `Loans` has 400, 300 and their total 700, in thousands by mistake. `T[loans, x]` has the right 700000, and only its tie to that total reads it. Multiplying `Loans` by 1000 clears no more than the suspect does, so it isn't listed, and the draft changes 700000 to 700.
3. **Should a draft change an earlier period, which may have been filed already?** Q1 closed at 500. Q2 opens at 900, moves by 10 and closes at 910. If Q1's close is only read by `T[open, x] = T[close, x, -1]`, the draft changes it to 900.
4. **Should a figure that's over a small positive cap be made negative?** For `a <= 0.05` with an exact 0.3, the only suspect is -0.3, with "its sign may be wrong", and the draft puts it in. For `a <= 400` with 5000 and precision 1000, it's -5000. In both, 0 would do.
5. **Should a draft change an amount to fit an exact ratio that a spreadsheet rounded?** With `c = a / b`, all exact, and 0.333333333333333, 1000 and 3000, the draft changes `a` to 999.999999999999. A failure can also read as if it held: with 0.333333333333 in `c`, 1 in `a` and 3 in `b`, it says `0.333333333333 should be = 0.333333333333`.
6. **Should a line with no value be refused for a table that isn't due?** `Q1,T,a,x,` gives exit code 2, though README.md treats an empty value like no line, and NOTES.md only refuses a figure there. An export of the full grid has such lines.
7. **Should the library draft a filing that was read from several texts?** `read_figures` can be called for each, but `write_draft` takes one. Given the first, it adds a line for a changed cell that's in the second, so the two then give that cell twice.
