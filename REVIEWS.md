# Reviews

## 2027-01-09, of d6c0670
**No bug was found.**

### What was tried
- **Options:** about 60 odd and borderline values for `--square`, `--paper`, `--best` and `--limit`,
  and sizes a tenth of a millimetre either side of what fits.
- **Ranking and sheets:** about 400 random mixes of boxes, order, limit, paper and size, through the
  checkers in test/. The printouts matched, and all 3,600 sheets measured right and folded into both
  boxes. No sheet was looked at as a picture, or printed.
- **The folder:** odd names, links, and a folder that's removed or replaced during the search. A
  sheet's name that's a folder, a pipe or a link. A write cut short, which kept the old sheet. Four
  runs into one folder at once, Ctrl-C, `| head`, and output that's closed or full.
- **The search:** all 139 pairs of up to 130 squares and 300 larger ones, for up to 6 to 15 s each,
  with no panic. Three pairs of 64 to 952 squares printed the same on 1, 3 and 16 cores.
- **Missed cutouts:** a scratch copy with no scouts and another first square printed the same
  127,730 cutouts for 1x1x15 with 1x3x7 (62 squares), and the same 24,448 for 1x1x16 with 3x3x4 (66).
  It shares the rest of the code, so that isn't a second source.

### For the owner to decide
README.md or NOTES.md allows each of these, but they could cost a user paper or time.

1. **Sheets of an old size stay in the folder, with no warning.** Run
   `1x1x5 1x2x3 --square 20 --best 3 --sheets out`, and then `1x1x5 1x2x3 --square 25 --sheets out`.
   Now 1.svg has 25 mm squares, but 2.svg and 3.svg still have 20 mm. With `--square 37`, nothing
   fits, the exit code is 0, and even 1.svg is left from before. Each sheet's key does give its own
   sizes. Should the program say that older sheets remain?
2. **`--square` passes over what's too large for the paper, and doesn't say so.** This is the open
   question in NOTES.md. `1x1x5 1x2x3 --square 31.7` chooses a cutout with a pinch, though A3 would
   hold one with none. `--square 40` says "No cutout fits the paper.", even without `--sheets`. It
   doesn't say that the paper was taken to be A4, or that 36.7 mm would fit.
3. **With `--limit`, "No cutout fits the paper." is only true of those that were found.**
   `1x1x5 1x2x3 --square 30 --limit 1` says it, though the whole search has cutouts that fit. The
   last line does name the limit, but README.md's advice is larger paper, and not a higher limit.
4. **A modest `--limit` can still mean a long, silent wait.** 1x1x31 with 1x7x7 (126 squares) gives
   one cutout in 0.01 s and 100 in 9 s, and hadn't reached 1,000 in a minute. The time goes on
   searching. With `--best`, `--square` or `--sheets`, nothing shows how far it has got, and Ctrl-C
   loses the best so far.

## 2027-01-09, second review, of db0eea6
**No bug was found.** This one looked where the review above didn't, and used a checker of its own,
which shares no code with the program or its tests, and isn't kept.

### What was tried
- **Folds, slits and repeats:** 714,000 printed cutouts of 323 pairs, of 22 to 982 squares, were read
  and folded into both boxes. 107,000 had slits. None failed, had a needless slit or was a repeat.
- **Missed cutouts,** in three whole searches with no second source: 1x1x15 with 1x3x7 and with
  2x3x5, and 1x1x16 with 3x3x4. The checker took up to 16 squares off printed cutouts, and finished
  them in other ways, 4 million times. Every result was on the list, and it did notice an entry that
  was removed on purpose. It can't find a missed cutout that's unlike all the listed ones.
- **The command line:** about 40 odd boxes and spellings of options, and `--limit` at the exact total
  and either side of it.
- **Time and memory:** the first cutout of all 671 pairs of up to 254 squares. 666 took under a
  second, and the slowest, 1x1x63 with 4x7x9, took 23 s. Of 150 pairs of 132 to 1,024 squares, about a
  third hadn't given ten cutouts in 4 s. In eight slow pairs that were profiled, the time went on
  searching. `--best 100` over 4.3 million cutouts cost the same as `--count`.
- **Interruptions:** a terminal, with the program paused and resumed; a reader that stalls; running
  out of memory, which exits with 102; and 36 runs killed while writing sheets. No sheet was left cut
  short, though most of those runs left a hidden `.saving~` file in the folder.
- **A sheet as a picture:** one with the smallest squares and paper, drawn by a rough script with bars
  in place of the text. No real SVG viewer, printer or cutting machine was tried.

### For the owner to decide
The four points above still stand. README.md or NOTES.md allows these two as well.

5. **A fold for both boxes can look like more of a cut.** Its line begins with a 3 mm dash that's
   0.3 mm wide, and a cut is 0.35 mm wide. So where it carries straight on from a cut, nothing shows
   where the cut ends. In 1.svg of `1x1x7 1x3x3 --paper 100x100 --square 5 --sheets out`, the cut
   down x = 22.5 ends at y = 52.5, but the ink runs on to 55.5. That fold is all that holds one square
   on, and cutting by eye would leave 2 mm of its 5. Should a fold begin with a gap?
6. **A folder that exists but can't be written is only noticed after the search.**
   `1x2x7 1x3x5 --count --sheets FOLDER` searches to its end, and then names 1.svg and exits with 3.
   With `--count` no drawing is printed either, so the whole search has to be run again. Should the
   folder be tried first, as a missing one is?
