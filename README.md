# onenet
Finds flat shapes of joined squares that fold into either of two boxes with the same surface area,
and prints each one twice, with the folds for each box.

    stet build -o tmp/onenet
    tmp/onenet 1x1x5 1x2x3             # every cutout, as it's found
    tmp/onenet 1x1x7 1x3x3 --count     # only how many there are
    tmp/onenet 1x1x5 1x2x3 --limit 1   # only the first:

```text
Cut along --- and |, slit along ### and #, and fold away from you along ... and :
Squares with the same number make one face, and opposite faces add up to 7.

Cutout 1
1x1x5                    1x2x3
    +---+                    +---+
    | 1 |                    | 3 |
    +...+---+                +...+---+
    | 5   5 |                | 2 : 1 |
    +---+...+---+            +---+   +---+
        | 6 : 3 |                | 1   1 |
        +---+...+---+            +---+   +---+
            | 2 : 1 |                | 1 : 5 |
        +---+   +---+            +---+...+---+
        | 6 : 2 |                | 4   4 |
+---+---+   .   +        +---+---+.......+
| 1 : 5 : 6 : 2 |        | 1 : 2 : 6   6 |
+---+   .   .   +---+    +---+   .       +---+
    | 5 : 6 : 2 : 1 |        | 2 : 6   6 : 5 |
    +---+   .   .   +        +---+       .   +
        | 6 : 2 : 1 |            | 6   6 : 5 |
        +---+...+---+            +---+...+---+
            | 4 |                    | 3 |
            +...+                    +...+
            | 5 |                    | 1 |
            +---+                    +---+

Stopped at the limit of 1 cutout for 1x1x5 and 1x2x3.
```

A grid square with no number in it isn't paper. A slit, drawn as `###` or `#`, is a cut between two
squares that stay side by side. The exit code is 0 after a search, 2 if the boxes or the options are
refused, and 3 if the output couldn't be written.

## How long it takes
On four cores, the search tries about 70 million squares a second on boxes of up to 30 squares.

| Boxes | Squares | First cutout | Whole search | Cutouts |
|-|-:|-:|-:|-:|
| 1x1x5 1x2x3 | 22 | at once | 0.1 s | 2,294, of which 31 have slits |
| 1x1x7 1x3x3 | 30 | at once | 1 s | 1,080 |
| 1x1x8 1x2x5 | 34 | at once | 15 s | 35,700 |
| 1x1x9 1x3x4 | 38 | at once | 70 s | 4,509 |
| 1x2x7 1x3x5 | 46 | at once | not tried | |
| 1x3x6 3x3x3 | 54 | 6 s | not tried | |
| 2x2x7 2x4x4 | 64 | 15 s | not tried | |
| 1x1x17 1x5x5 | 70 | at once | not tried | |
| 2x2x10 1x4x8 | 88 | none in a minute | not tried | |

The whole search grows very quickly with the area, so give larger boxes a `--limit`, or stop with
Ctrl-C. Even the first cutout may then be out of reach. A box can have at most 1,024 squares.

## How it works
| File in src/ | What it has |
|-|-|
| box.stet | The boxes, and the reasons to refuse a pair |
| surface.stet, tables.stet | The tables that roll a square across both boxes |
| starts.stet | The ways to lay the first square, up to symmetry |
| mask.stet, terrain.stet | Bitmasks, and the patches of a box that are still bare |
| grower.stet | The inner search |
| search.stet | Sharing the work among cores, and dropping repeats |
| cutout.stet, folding.stet, net.stet | A shape, its folds, and the two together |
| assembly.stet | The last check, which folds a result in space without the tables |
| drawing.stet, main.stet | The printout and the command line |

## What's proved, checked and tested
**Proved:** two boxes are accepted for a search exactly when they differ and have the same area, of
at most 1,024 squares. Reading their sides from the command line is only tested.

**Checked on every cutout before it's printed:** it's one piece, and each set of folds makes its
box, covering every square once and tearing nowhere, so no slit is missing. A cutout that failed
would stop the program. It's proved that no result can be made without passing this check. The check
itself, and the drawing, are only tested.

**Only tested:**
- No cutout is missed. The search is compared with a plain one that prunes nothing: in full on tiny
  boxes paired with themselves, and from half-grown shapes on 1x1x5 and 1x2x3.
- No cutout is listed twice, and no slit is needless. test/printout.py reads the printed drawings,
  folds them and compares them, for every cutout of the two smallest pairs and some of larger ones.
