# onenet
onenet is for paper craft authors who want one cutout that folds into either of two boxes. You give
it two boxes with the same surface area. It finds the flat shapes of joined squares that make both,
picks the best for your paper, and writes a sheet that you can print, cut and fold.

## From two boxes to a printed sheet
**1. Build the program.** Run this in the project's folder, with Stet installed.

    stet build -o tmp/onenet

**2. Choose two boxes.** Give each as its three sides, in whole squares. Both need the same number of
squares on their surfaces, or they're refused. A 1x1x5 tube and a 1x2x3 brick have 22 each, and
[How long it takes](#how-long-it-takes) has more pairs to try.

**3. Ask for a sheet.** This picks the cutout that makes the biggest boxes from A4 paper, and writes
it to tmp/sheets/1.svg.

    tmp/onenet 1x1x5 1x2x3 --sheets tmp/sheets

It also draws that cutout twice, with the folds for each box:

```text
Cut along --- and |, slit along ### and #, and fold away from you along ... and :
Squares with the same number make one face, and opposite faces add up to 7.

Best 1: 36.7 mm squares, 0 slits, 1 pinch, boxes 36.7x36.7x183.5 and 36.7x73.4x110.1 mm
Cutout 2277
1x1x5                    1x2x3
+---+---+                +---+---+
| 1 : 3 |                | 3 : 6 |
+---+...+---+---+        +---+   +---+---+
    | 5 : 6 : 2 |            | 6   6   6 |
    +   .   .   +---+        +...........+---+
    | 5 : 6 : 2 : 1 |        | 5   5   5 : 4 |
+---+   .   .   +---+    +---+...........+---+
| 1 : 5 : 6 : 2 |        | 3 : 1   1   1 |
+---+   .   .   +---+    +---+           +---+
    | 5 : 6 : 2 : 1 |        | 1   1   1 : 4 |
    +   .   +---+   +        +.......+---+...+
    | 5 : 6 |   | 1 |        | 2   2 |   | 2 |
    +---+...+---+---+        +---+...+---+---+
        | 4 : 2 |                | 6   6 |
        +---+---+                +---+---+

The whole search found 2,294 cutouts for 1x1x5 and 1x2x3.
```

A grid square with no number in it isn't paper. A *slit*, drawn as `###` or `#`, is a cut between two
squares that stay side by side. A *pinch* is a grid point with exactly two squares around it,
diagonally opposite. A cutout with fewer of either is easier to make.

For US letter paper, add `--paper letter`. For smaller boxes, add `--square 20`, which makes each
square 20 mm wide.

**4. Print the sheet at full size,** and check that the bar at its foot measures 50 mm. The key and
the sizes of the finished boxes are there too.

**5. Cut and fold.** Cut along the solid and the thick lines. For either box, fold away from you
along that box's lines and those for both.

| Line | What to do | Its group in the SVG |
|-|-|-|
| solid | Cut out the outline and any holes. | `cut` |
| thick | Cut between two squares. | `slit` |
| dashes | Fold for the first box only. | `fold-first` |
| dots | Fold for the second box only. | `fold-second` |
| dash and dot | Fold for both. | `fold-both` |

## Other ways to run it
    tmp/onenet 1x1x5 1x2x3                          # print every cutout, as it's found
    tmp/onenet 1x1x7 1x3x3 --count                  # print only how many there are
    tmp/onenet 1x1x5 1x2x3 --best 6                 # print the six best for A4
    tmp/onenet 1x3x8 1x5x5 --best 3 --limit 100000  # print the three best of the first 100,000

| Option | What it does |
|-|-|
| `--limit N`, `-n N` | Stops after N cutouts. The last line says whether the search stopped there or ran to its end. |
| `--count`, `-c` | Leaves out the legend and the drawings. It still prints the "Best" lines and writes sheets. |
| `--best N` | Prints only the N best, from 1 to 100, or fewer if fewer fit the paper. With `--limit`, it chooses among those that the limit would list. |
| `--paper SIZE` | `A4` (the default), `A3`, `letter`, or two whole sides of 100 to 2000 mm in either order, as in `305x305`. |
| `--square MM` | Makes each square's side exactly MM millimetres, from 5 to 300. It's a whole number or has one digit after a point, as in `20` or `12.7`. |
| `--sheets FOLDER` | Also writes Best 1 to `FOLDER/1.svg`, and so on. Before searching, it makes a missing folder, and exits with 3 if no file can be made there. It replaces files of those names, and leaves others alone. |

Each of the last three implies `--best 1`, unless `--best` is given.

**Large boxes need `--limit`,** since a search doesn't stop itself. With `--best` or `--count`, nothing
is printed or written until the search ends, so you get nothing if you press Ctrl-C or memory runs out.

The exit code is 0 after a search, even if it finds or chooses nothing. It's 2 if the boxes or the
options are refused, 3 if the output, a sheet or its folder couldn't be written, and 102 if memory
runs out.

### How the best are chosen
The page stands upright, with margins of 30 mm at the foot and 10 mm elsewhere. A cutout's squares
are the most whole tenths of a millimetre at which it fits inside those, upright or given a quarter
turn. Under 5.0 mm, it doesn't fit. Larger squares come first, then fewer slits, then fewer pinches,
then the earlier in the ordinary list, which is what's printed without `--best`. A chosen cutout keeps
its number from that list, and the last line counts every cutout that was found.

With `--square`, the squares are all one size, so the best cutouts are the easiest to make: fewer
slits, then fewer pinches, then the earlier. **A cutout still has to fit inside the margins,** upright
or turned, even without `--sheets`. One that's too large is passed over, and never shrunk.

If none is chosen, no sheet is written. The program says "No cutout fits the paper." after a whole
search, and "No cutout found so far fits the paper. Try a higher --limit." if it stopped at the limit.
With `--square`, it also gives the largest size that would do, as long as that's at least 5.0 mm:

    Those found allow squares of up to 36.7 mm on 210.0x297.0 mm paper.

### More about sheets
A sheet is an SVG page of the paper's size. It has the cutout once, lightly tinted and centred within
the margins. That's never mirrored, and only turned if that makes it larger, or with `--square` if it
doesn't fit upright.

A fold's ink stays at least 1 mm clear of both ends of its edge, so that you can see where each cut
and slit ends. For a cutting machine, its line still runs the whole edge. No edge is drawn twice, and
one that stays flat in both boxes isn't drawn. The rest of the page is in `tint` and `key`, which a
cutting machine should be told to leave.

**Large squares give long lists of dashes,** with about 600 numbers at 300 mm. That's valid SVG, but
no real drawing program has been tried on it, and one that keeps only the first few would show the
folds wrongly.

If the folder has files named 1.svg to 100.svg that this run didn't write, they're left alone and
named on standard error. That doesn't change the exit code.

    onenet: older sheets remain in the folder: 2.svg, 3.svg

## How long it takes
These times are for four cores, and for counting. Printing the 78 MB for 34 squares takes 0.1 s and
10 MB in all.

| Boxes | Squares | Whole search | Memory | Cutouts |
|-|-:|-:|-:|-:|
| 1x1x5 1x2x3 | 22 | 0.01 s | | 2,294, of which 31 have slits |
| 1x1x7 1x3x3 | 30 | 0.01 s | | 1,080 |
| 1x1x8 1x2x5 | 34 | 0.07 s | 6 MB | 35,700 |
| 1x1x9 1x3x4 | 38 | 0.07 s | 4 MB | 4,509 |
| 1x2x6 2x2x4 | 40 | 2 s | 25 MB | 518,764 |
| 1x1x10 2x3x3 | 42 | 0.2 s | | 111,946 |
| 1x1x11 1x2x7 | 46 | 0.6 s | 5 MB | 14,991 |
| 1x2x7 1x3x5 | 46 | 19 s | 120 MB | 3,389,795 |

The whole search grows very quickly with the area, so give larger boxes a `--limit`, or stop with
Ctrl-C. The first five cutouts of each pair of 46 to 70 squares take about 2 ms and 2 MB. They take
0.03 s for 1x1x49 and 3x3x15 (198 squares), and 0.3 s for 1x7x15 and 1x3x31 (254). Further on, even
the first may be out of reach: 1x1x73 and 7x7x7 (294) give none in a minute. A box can have at most
1,024 squares.

**Even a modest `--limit` can take minutes for large boxes,** with no sign of progress.
`1x1x31 1x7x7 --limit 1000 --count` hadn't finished after two minutes.

`--best` takes about the same time and memory as `--count`, with or without `--square`, since it only
keeps the N best so far. A hundred sheets add 0.1 s for 22 squares, and under a second for
1,024.

Every cutout is remembered so that none is repeated, even with `--count`. So a search with no limit
can use up the machine's memory: 1x3x8 and 1x5x5 take about 20 MB more each second.

## What's proved and what's only tested
The numbers are those of the rules in NOTES.md.

**Every cutout is checked** before it's printed or counted, by folding it in space. One that failed
would stop the program. It's proved that a cutout only passes if it's one piece that, with a right
angle at each fold, covers every square of the box exactly once and tears nowhere (1 to 3).

**These things are proved:**
- Two boxes are accepted exactly when they differ and have one area, of at most 1,024 squares (6).
- No square of a cutout lies on another (2). A search never gives two cutouts with the same
  description, which lists the sides on which each square is joined (4).
- Of the cutouts that the ranking is given, one that fits is only left out if N are chosen that rank
  above it. The chosen ones fit, are in order with none twice, and have their pinches counted rightly.
  Each is only turned if it has to be, and has the given size of square, or else its largest (8, 9).
- If the ranking chooses none, it suggests the largest size at which it would choose one of the same
  cutouts, whenever there's such a size (12).
- A cutout is laid out within the margins, with lines of just the size asked for (7, 9). The dashes
  worked out for an edge of 5 mm or more add up to its length, and leave 1 mm bare at each end (10).

**The rest is only tested.** No proof says that a search ends, or that it can't stop with an error.
Nor does one cover these:
- **A whole search misses no cutout** (5), as its last line says. Some steps of the search are proved,
  but they don't add up to that. Nor is it proved that good cutouts pass the check above.
- **No slit is needless** (3), and two cutouts get one description just when they're turned or
  mirrored copies (4).
- **A sheet folds into either box** (7), with every cut and fold in the right place and group. It's
  centred and not mirrored, its cuts and slits are solid, and its folds get the dashes for its size.
  The five kinds of line differ, and the key is right (10).
- **What you type reaches the proved code.** That includes giving the ranking just the ordinary list's
  cutouts, with the right sizes and slits (8), and finding the same ones on each run (12).
- **The answers are written out rightly** as drawings, text and SVG, including the faces' numbers, the
  finished sizes (9) and the suggested size (12).
- **You're told of older sheets** (11), and a folder that can't be written is refused before the search.

**The tests have limits too.** Scripts fold the printed drawings of the two smallest pairs, but only
some of those for larger ones. They look for repeats in the whole searches below, and in the first
5,000 to 50,000 cutouts of seven pairs. They measure about 700 sheets, but only estimate the width of
the key's text, and no real viewer or printer has been tried.

Whole searches match a reference search for all six pairs of under 46 squares, and for 1x1x11 with
1x2x7. Six more pairs of 46 to 58 squares match a third search, which isn't kept. Both grow in strips,
as this one does, and only the four smallest pairs also match a search of another kind. No other whole
search has a second source. On boxes of 62 to 198 squares, the search only has to reach known answers.
On those, and on 1,024 squares, it also has to finish shapes that lack 16 squares as a plain search
does.

## For programmers
The search grows shapes across both boxes until they cover them, with no regard for where the
squares lie on the page. Each such *covering* is then laid flat in every way that it can be.

| File in src/ | What it has |
|-|-|
| box.stet | The boxes, and the reasons to refuse a pair |
| surface.stet, square.stet, tables.stet | The tables that roll a square across both boxes |
| starts.stet | The ways to lay the first square, up to symmetry |
| mask.stet, terrain.stet | Bitmasks, and the patches of a box that are still bare |
| grower.stet, ease.stet | The inner search, which grows in strips, and where it aims them |
| sprinter.stet | The same search in single words, for boxes of up to 44 squares |
| crew.stet | Sharing that work among cores |
| scout.stet | Random guesses at where a grower should start, on larger boxes |
| layout.stet | The ways to cut a covering so that it lies flat |
| search.stet, seen.stet | Taking those in turn, and dropping repeats |
| cutout.stet, folding.stet, net.stet | A shape, its folds, and the two together |
| assembly.stet | The last check, which folds a result in space without the tables |
| meaning.stet, proofs/ | What folding into a box means, for the claims, and the lemmas behind them |
| paper.stet, shortlist.stet | How large a cutout can be on the paper, and the best ones so far |
| pattern.stet, dashes.stet, sheet.stet | Where a cutout's lines and their ink go on the page, and the SVG with its key |
| listing.stet | The search's cutouts in order, as far as `--limit` |
| drawing.stet, printout.stet | The drawings, and the rest of what's printed |
| folder.stet | Writing the sheets, and finding older ones |
| main.stet | The command line, and the job that it asks for |
| samples.tests, growing.tests, entries.tests | Helpers and expected drawings that tests share |
| plain.tests, plain_*.tests | Slow and obvious versions, for the tests to compare with |

`stet prove --thorough` proves the claims, and `stet test --thorough --scripts` runs each module's
.tests file and the scripts in test/. The scripts in slow/ take minutes each, and are run by hand.

| Script | What it checks |
|-|-|
| test/printout.py | It folds the printed drawings, and tries each slit uncut. |
| test/best.py | It ranks the ordinary list itself, and compares the whole printout. |
| test/sheets.py | It measures sheets, compares them with their entries, and folds them. |
| test/whole_searches.py, slow/larger_searches.py | They compare whole searches with the digests in test/answers.py. |
| slow/check_answers.py | It works out the reference's digests again with slow/reference.stet, which shares no code with the program. |
| test/same_as_plain.py | It compares the four smallest pairs with this program's first version. |
| test/no_repeats.py | It looks for repeats on boxes of 46 to 128 squares. |
| test/run.sh, test/slow_reader.py | They try real cores, real pipes and the largest boxes. |

The scripts share program.py, which starts the program, and drawings.py and sizes.py, which are their
own models of folding and of the paper.
