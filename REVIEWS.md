# Reviews

## 2027-01-09, of d6c0670
**No bug was found.**

### What was tried
- **Options:** about 60 odd and borderline values for `--square`, `--paper`, `--best` and `--limit`,
  and sizes a tenth of a millimetre either side of what fits.
- **Ranking and sheets:** about 400 random mixes of boxes, order, limit, paper and size, through the
  checkers in test/. The printouts matched, and all 3,600 sheets measured right and folded into both
  boxes. No sheet was looked at as a picture, or printed.
- **The folder:** odd names, links, and a folder that's removed or replaced during the search. A
  sheet's name that's a folder, a pipe or a link. A write cut short, which kept the old sheet. Four
  runs into one folder at once, Ctrl-C, `| head`, and output that's closed or full.
- **The search:** all 139 pairs of up to 130 squares and 300 larger ones, for up to 6 to 15 s each,
  with no panic. Three pairs of 64 to 952 squares printed the same on 1, 3 and 16 cores.
- **Missed cutouts:** a scratch copy with no scouts and another first square printed the same
  127,730 cutouts for 1x1x15 with 1x3x7 (62 squares), and the same 24,448 for 1x1x16 with 3x3x4 (66).
  It shares the rest of the code, so that isn't a second source.

### For the owner to decide
README.md or NOTES.md allows each of these, but they could cost a user paper or time.

1. **Sheets of an old size stay in the folder, with no warning.** Run
   `1x1x5 1x2x3 --square 20 --best 3 --sheets out`, and then `1x1x5 1x2x3 --square 25 --sheets out`.
   Now 1.svg has 25 mm squares, but 2.svg and 3.svg still have 20 mm. With `--square 37`, nothing
   fits, the exit code is 0, and even 1.svg is left from before. Each sheet's key does give its own
   sizes. Should the program say that older sheets remain?
2. **`--square` passes over what's too large for the paper, and doesn't say so.** This is the open
   question in NOTES.md. `1x1x5 1x2x3 --square 31.7` chooses a cutout with a pinch, though A3 would
   hold one with none. `--square 40` says "No cutout fits the paper.", even without `--sheets`. It
   doesn't say that the paper was taken to be A4, or that 36.7 mm would fit.
3. **With `--limit`, "No cutout fits the paper." is only true of those that were found.**
   `1x1x5 1x2x3 --square 30 --limit 1` says it, though the whole search has cutouts that fit. The
   last line does name the limit, but README.md's advice is larger paper, and not a higher limit.
4. **A modest `--limit` can still mean a long, silent wait.** 1x1x31 with 1x7x7 (126 squares) gives
   one cutout in 0.01 s and 100 in 9 s, and hadn't reached 1,000 in a minute. The time goes on
   searching. With `--best`, `--square` or `--sheets`, nothing shows how far it has got, and Ctrl-C
   loses the best so far.
