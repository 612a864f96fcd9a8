# onenet
Finds flat shapes of joined squares that fold into either of two boxes with the same surface area,
and prints each one twice, with the folds for each box.

    stet build -o tmp/onenet
    tmp/onenet 1x1x5 1x2x3             # every cutout, as it's found
    tmp/onenet 1x1x7 1x3x3 --count     # only how many there are
    tmp/onenet 1x1x5 1x2x3 --limit 1   # only the first:

```text
Cut along --- and |, slit along ### and #, and fold away from you along ... and :
Squares with the same number make one face, and opposite faces add up to 7.

Cutout 1
1x1x5                            1x2x3
    +---+                            +---+
    | 1 |                            | 1 |
+---+...+---+                    +---+...+---+
| 2   2   2 |                    | 5   5 : 3 |
+---+---+...+---+                +---+---+...+---+
        | 6   6 |                        | 6   6 |
        +---+...+---+                    +---+   +---+
            | 5 : 4 |                        | 6 : 2 |
            +---+...+---+                    +---+   +---+
                | 1 : 2 |                        | 2 : 1 |
            +---+   +---+                    +---+...+---+
            | 5 : 1 |                        | 6 : 4 |
        +---+   +---+                    +---+   +---+
        | 6 : 5 |                        | 6   6 |
        +---+   +---+                    +---+...+---+
            | 5 : 1 |                        | 5 : 4 |
            +---+   +                        +---+...+
                | 1 |                            | 1 |
                +...+---+                        +   +---+
                | 3 : 2 |                        | 1   1 |
                +---+...+---+                    +---+   +---+
                    | 6   6 |                        | 1 : 2 |
                    +...+---+                        +...+---+
                    | 5 |                            | 3 |
                    +---+                            +---+

Stopped at the limit of 1 cutout for 1x1x5 and 1x2x3.
```

A grid square with no number in it isn't paper. A slit, drawn as `###` or `#`, is a cut between two
squares that stay side by side. The exit code is 0 after a search, 2 if the boxes or the options are
refused, and 3 if the output couldn't be written.

## How long it takes
These times are for four cores, and for counting. Printing the 78 MB for 34 squares takes 0.1 s and
10 MB in all.

| Boxes | Squares | Whole search | Memory | Cutouts |
|-|-:|-:|-:|-:|
| 1x1x5 1x2x3 | 22 | 0.01 s | | 2,294, of which 31 have slits |
| 1x1x7 1x3x3 | 30 | 0.01 s | | 1,080 |
| 1x1x8 1x2x5 | 34 | 0.07 s | 6 MB | 35,700 |
| 1x1x9 1x3x4 | 38 | 0.07 s | 4 MB | 4,509 |
| 1x2x6 2x2x4 | 40 | 2 s | 25 MB | 518,764 |
| 1x1x10 2x3x3 | 42 | 0.2 s | | 111,946 |
| 1x1x11 1x2x7 | 46 | 0.6 s | 5 MB | 14,991 |
| 1x2x7 1x3x5 | 46 | 19 s | 120 MB | 3,389,795 |

The whole search grows very quickly with the area, so give larger boxes a `--limit`, or stop with
Ctrl-C. The first five cutouts of each pair of 46 to 70 squares take about 2 ms and 2 MB. They take
0.03 s for 1x1x49 and 3x3x15 (198 squares), and 0.3 s for 1x7x15 and 1x3x31 (254). Further on, even
the first may be out of reach. A box can have at most 1,024 squares.

## How it works
The search grows shapes across both boxes until they cover them, with no regard for where the
squares lie on the page. Each such *covering* is then laid flat in every way that it can be.

| File in src/ | What it has |
|-|-|
| box.stet | The boxes, and the reasons to refuse a pair |
| surface.stet, square.stet, tables.stet | The tables that roll a square across both boxes |
| starts.stet | The ways to lay the first square, up to symmetry |
| mask.stet, terrain.stet | Bitmasks, and the patches of a box that are still bare |
| grower.stet, ease.stet | The inner search, which grows in strips, and where it aims them |
| sprinter.stet | The same search in single words, for boxes of up to 44 squares |
| crew.stet | Sharing that work among cores |
| scout.stet | Random guesses at where a grower should start, on larger boxes |
| layout.stet | The ways to cut a covering so that it lies flat |
| search.stet, seen.stet | Taking those in turn, and dropping repeats |
| cutout.stet, folding.stet, net.stet | A shape, its folds, and the two together |
| assembly.stet | The last check, which folds a result in space without the tables |
| drawing.stet, printout.stet, main.stet | The printout and the command line |
| plain.tests, plain_*.tests | Slow and obvious versions, for the tests to compare with |

## What's proved, checked and tested
**Proved:** two boxes are accepted for a search exactly when they differ and have the same area, of
at most 1,024 squares. Reading their sides from the command line is only tested.

**Checked on every cutout before it's printed:** it's one piece, and each set of folds makes its
box, covering every square once and tearing nowhere, so no slit is missing. A cutout that failed
would stop the program. It's proved that no result can be made without passing this check. The check
itself, and the drawing, are only tested.

**Only tested:**
- No cutout is missed. The search is compared with a plain one that prunes nothing: in full on tiny
  boxes paired with themselves, and from half-grown shapes on 1x1x5 and 1x2x3. For the four smallest
  pairs, test/same_as_plain.py checks that every drawing is the one that this program's first
  version printed, which searched in another way.
- No cutout is listed twice, and no slit is needless. test/printout.py reads the printed drawings,
  folds them and compares them, for every cutout of the two smallest pairs and some of larger ones.
- Turning a cutout upright, finding its folds, checking them and drawing them give what the plain
  versions do, on random nets.
