# Reviews

## 2027-01-09, of commit 5d3e918

**Tried,** all through the built command:
- 24,000 random small returns with every operator. Where no check read a cell twice, the outcomes matched a separate model, and the best suspect cleared as much as a plain search could. The rest were sampled for wrong failures. Each draft had just the changes that it listed.
- 2,500 returns with planted swaps, wrong units and copied figures. Suspects, corrections and drafts were typed in and judged again. Shuffling the lines changed nothing, and `--suspects` changed no outcome or draft.
- Odd numbers, names and formulas, files cut short, repeated keys and headers, and pipes. Drafts onto links, folders and the input, eight runs racing for one draft, and a full or closed output.
- Tables of up to 20,000 rows, with one wrong figure or one wrong column.

I saw no wrong verdict beyond README.md's stated limit, no panic and no lost data. Both bugs are about cost.

### Bugs
Both use one table `T`, in one period `Q1`, with precision `"1"`, rows `r1` to `rN` and `total`, and columns `gross`, `impaired` and `net`. There are two checks:

    T[$row, net] = T[$row, gross] - T[$row, impaired]
    T[total, $column] = sum(T[r1..rN, $column])

In row i, gross is `1000 + i * 7919 % 90000`, impaired is `10 + i * 31 % 890`, and net is their difference. `total` has the sums. That return is ready in 0.1 s and 48 MB, even with 20,000 rows. Now make one everyday mistake: **write the whole `impaired` column, with its total, as negative numbers.** Run it with `--brief`.

| N | Figures | Time | Peak memory |
|-|-|-|-|
| 1,000 | 3,003 | 9 s | 2.0 GB |
| 2,000 | 6,003 | 10 s | 3.1 GB |
| 5,000 | 15,003 | 24 s | 62 MB |
| 10,000 | 30,003 | 128 s | 128 MB |
| 20,000 | 60,003 | 424 s | 251 MB |

1. **One wrong column in a long table takes minutes.** With 10,000 rows the verdict takes two minutes, and with 20,000 it takes seven, with nothing printed until then. It should take seconds: README.md gives 15 to 30 for 160,000 figures of which 40,000 are wrong, and about 5 to 10 for the search for corrections. Its warning about checks that sum a column again for each row doesn't apply, since each column is summed once.
2. **The same mistake in a table of 1,000 or 2,000 rows takes 2 to 3 GB.** It should take a small part of that: the report is under 1 MB, and README.md gives 420 MB for a return with over 25 times as many figures. It says nothing of the search's memory. With other random figures, 2,000 rows took about 3 GB too when `impaired` was 1,000 times too large, or when `net` had been sorted apart from its rows.

### For the owner to decide
I saw each of these. They look deliberate, but could hurt a user. Here `a`, `b` and `c` are cells, with precision 1 unless another is given.
1. **Should a search that was cut short stop a draft?** Table A has 900 in a part, its subtotal and its total, which checks tie together. Table B has the right 500 in two cells, tied to A's part and A's total. The report offers to correct A's three figures, and the draft puts in nothing. Add the unrelated table above, with 2,000 rows, and the search is cut short. The draft then overwrites both of B's figures with 900.
2. **Should a draft put in a value that only meets a bound?** With `a / b >= 0.08`, `b = 1000000`, precision 1000 and 60000 in `a`, the draft raises `a` to 80000. So a real breach of a capital ratio is gone from the draft.
3. **Is it all right that a check which reads a cell twice can pass when no true amounts meet it?** With precision 1000, `a` = 8000 and `b` = 10000, `abs(a - b) / b <= 0.1` is ready, while `abs((a - b) / b) <= 0.1` is rejected. With 1, 1 and 10, `c / (a + b) * a >= 9` is ready, while `c * a / (a + b) >= 9` is rejected. The report gives no warning. A cure can be missed too, as NOTES.md says of `min(a, 100 - a) >= 40`.
4. **Should a return be ready when part of it was never compared?** `T[$row, x] = U[$row, x]` skips the rows that only U has, without a word. A check that applies nowhere, such as one that reads an annual table at `-1` among quarters, is named, but the exit code is still 0.
5. **Should a draft be able to turn a lack of data into a failure?** NOTES.md allows that for filled blanks. It also happens without blanks: with `a = 60`, `b = 60`, `1 / a + 1 / b >= 1` and 0 in both cells, both values go in.
6. **Should a value that undoes a slip be preferred for a bound too?** NOTES.md says that it comes first, with no exception. But for `a <= 100` with 45000 in `a`, the report suggests 100 and not 45, and the draft puts in 100. A comment in src/proposal.stet says that this is meant, so NOTES.md may be what's wrong.

NOTES.md's open question, on clear-cut values that together break a passing check, behaves as it's described there.
