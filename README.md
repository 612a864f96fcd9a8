# onenet
Finds flat shapes of joined squares that fold into either of two boxes with the same surface area,
and prints each one twice, with the folds for each box. It can also pick those that make the biggest
boxes from your paper, or boxes of a size that you give, and write sheets to print and cut.

    stet build -o tmp/onenet
    tmp/onenet 1x1x5 1x2x3             # every cutout, as it's found
    tmp/onenet 1x1x7 1x3x3 --count     # only how many there are
    tmp/onenet 1x1x5 1x2x3 --limit 1   # only the first:

```text
Cut along --- and |, slit along ### and #, and fold away from you along ... and :
Squares with the same number make one face, and opposite faces add up to 7.

Cutout 1
1x1x5                            1x2x3
    +---+                            +---+
    | 1 |                            | 1 |
+---+...+---+                    +---+...+---+
| 2   2   2 |                    | 5   5 : 3 |
+---+---+...+---+                +---+---+...+---+
        | 6   6 |                        | 6   6 |
        +---+...+---+                    +---+   +---+
            | 5 : 4 |                        | 6 : 2 |
            +---+...+---+                    +---+   +---+
                | 1 : 2 |                        | 2 : 1 |
            +---+   +---+                    +---+...+---+
            | 5 : 1 |                        | 6 : 4 |
        +---+   +---+                    +---+   +---+
        | 6 : 5 |                        | 6   6 |
        +---+   +---+                    +---+...+---+
            | 5 : 1 |                        | 5 : 4 |
            +---+   +                        +---+...+
                | 1 |                            | 1 |
                +...+---+                        +   +---+
                | 3 : 2 |                        | 1   1 |
                +---+...+---+                    +---+   +---+
                    | 6   6 |                        | 1 : 2 |
                    +...+---+                        +...+---+
                    | 5 |                            | 3 |
                    +---+                            +---+

Stopped at the limit of 1 cutout for 1x1x5 and 1x2x3.
```

A grid square with no number in it isn't paper. A slit, drawn as `###` or `#`, is a cut between two
squares that stay side by side. The exit code is 0 after a search, 2 if the boxes or the options are
refused, 3 if the output, a sheet or its folder couldn't be written, and 102 if it can't get more
memory.

## The best cutouts
    tmp/onenet 1x1x5 1x2x3 --best 6                          # the six best for A4
    tmp/onenet 1x1x7 1x3x3 --paper letter --sheets to-print  # the best, in to-print/1.svg
    tmp/onenet 1x1x5 1x2x3 --square 15 --sheets to-print     # the easiest with 15 mm squares
    tmp/onenet 1x3x8 1x5x5 --best 3 --limit 100000           # the best of the first 100,000

**Large boxes need `--limit` with `--best`.** Nothing is printed or written until the search ends,
and a search doesn't stop itself.

| Option | What it does |
|-|-|
| `--best N` | Prints only the N best, from 1 to 100, or fewer if fewer fit the paper. With `--limit`, it chooses among those that the limit would list. |
| `--paper SIZE` | `A4` (the default), `A3`, `letter`, or two whole sides of 100 to 2000 mm in either order, as in `305x305`. |
| `--square MM` | Makes each square's side exactly MM millimetres, from 5 to 300. It's a whole number or has one digit after a point, as in `20` or `12.7`. |
| `--sheets FOLDER` | Also writes Best 1 to `FOLDER/1.svg`, and so on. Before searching, it makes a missing folder, and exits with 3 if no file can be made there. It replaces files of those names, and leaves others alone. |

Each of the last three implies `--best 1`, unless `--best` is given.

The page stands upright, with margins of 30 mm at the foot and 10 mm elsewhere. A cutout's squares
are the most whole tenths of a millimetre at which it fits inside those, upright or given a quarter
turn. Under 5.0 mm, it doesn't fit. Larger squares come first, then fewer slits, then fewer pinches,
then the earlier in the ordinary list. A pinch is a grid point with exactly two squares around it,
diagonally opposite.

With `--square`, the squares are all one size, so the best cutouts are the easiest to make: fewer
slits, then fewer pinches, then the earlier. **A cutout still has to fit inside the margins,** upright
or turned. One that's too large at that size is passed over, and never shrunk. If none fits, it says what
size would do, as long as that's at least 5.0 mm:

    Those found allow squares of up to 36.7 mm on 210.0x297.0 mm paper.

Each chosen cutout gets a line like this, and then its entry from the ordinary list, with its number:

    Best 1: 36.7 mm squares, 0 slits, 1 pinch, boxes 36.7x36.7x183.5 and 36.7x73.4x110.1 mm

`--count` leaves out the legend and the entries, but still writes sheets. The last line counts every
cutout that was found.

If none is chosen, it writes no sheet and exits with 0. It says "No cutout fits the paper." after a
whole search, and "No cutout found so far fits the paper. Try a higher --limit." if it stopped at the
limit.

### Sheets
If the folder has files named 1.svg to 100.svg that this run didn't write, they're left alone and
named on standard error. That doesn't change the exit code.

    onenet: older sheets remain in the folder: 2.svg, 3.svg

A sheet is an SVG page of the paper's size. It has the cutout once, lightly tinted and centred within
the margins. That's never mirrored, and only turned if that makes it larger, or with `--square` if it
doesn't fit upright. Print it at full size, and measure the 50 mm bar at its foot, where there's also
a key and the finished sizes. For either box, fold away from you along that box's lines and those for
both.

| Group's id | Line | What to do |
|-|-|-|
| `cut` | solid | Cut out the outline and any holes |
| `slit` | thick | Cut between two squares |
| `fold-first` | dashes | Fold for the first box only |
| `fold-second` | dots | Fold for the second box only |
| `fold-both` | dash and dot | Fold for both |

A fold's ink stays at least 1 mm clear of both ends of its edge, so that you can see where each cut
and slit ends. For a cutting machine, its line still runs the whole edge. No edge is drawn twice, and
one that stays flat in both boxes isn't drawn. The rest of the page is in `tint` and `key`, which a
cutting machine should be told to leave.

## How long it takes
These times are for four cores, and for counting. Printing the 78 MB for 34 squares takes 0.1 s and
10 MB in all.

| Boxes | Squares | Whole search | Memory | Cutouts |
|-|-:|-:|-:|-:|
| 1x1x5 1x2x3 | 22 | 0.01 s | | 2,294, of which 31 have slits |
| 1x1x7 1x3x3 | 30 | 0.01 s | | 1,080 |
| 1x1x8 1x2x5 | 34 | 0.07 s | 6 MB | 35,700 |
| 1x1x9 1x3x4 | 38 | 0.07 s | 4 MB | 4,509 |
| 1x2x6 2x2x4 | 40 | 2 s | 25 MB | 518,764 |
| 1x1x10 2x3x3 | 42 | 0.2 s | | 111,946 |
| 1x1x11 1x2x7 | 46 | 0.6 s | 5 MB | 14,991 |
| 1x2x7 1x3x5 | 46 | 19 s | 120 MB | 3,389,795 |

The whole search grows very quickly with the area, so give larger boxes a `--limit`, or stop with
Ctrl-C. The first five cutouts of each pair of 46 to 70 squares take about 2 ms and 2 MB. They take
0.03 s for 1x1x49 and 3x3x15 (198 squares), and 0.3 s for 1x7x15 and 1x3x31 (254). Further on, even
the first may be out of reach: 1x1x73 and 7x7x7 (294) give none in a minute. A box can have at most
1,024 squares.

`--best` takes about the same time and memory as `--count`, with or without `--square`, since it only
keeps the N best so far. A hundred sheets add 0.1 s for 22 squares, and under a second for
1,024.

Every cutout is remembered so that none is repeated, even with `--count`. So a search with no limit
can use up the machine's memory: 1x3x8 and 1x5x5 take about 20 MB more each second.

## How it works
The search grows shapes across both boxes until they cover them, with no regard for where the
squares lie on the page. Each such *covering* is then laid flat in every way that it can be.

| File in src/ | What it has |
|-|-|
| box.stet | The boxes, and the reasons to refuse a pair |
| surface.stet, square.stet, tables.stet | The tables that roll a square across both boxes |
| starts.stet | The ways to lay the first square, up to symmetry |
| mask.stet, terrain.stet | Bitmasks, and the patches of a box that are still bare |
| grower.stet, ease.stet | The inner search, which grows in strips, and where it aims them |
| sprinter.stet | The same search in single words, for boxes of up to 44 squares |
| crew.stet | Sharing that work among cores |
| scout.stet | Random guesses at where a grower should start, on larger boxes |
| layout.stet | The ways to cut a covering so that it lies flat |
| search.stet, seen.stet | Taking those in turn, and dropping repeats |
| cutout.stet, folding.stet, net.stet | A shape, its folds, and the two together |
| assembly.stet | The last check, which folds a result in space without the tables |
| meaning.stet, proofs/ | What folding into a box means, for the claims, and the lemmas behind them |
| paper.stet, shortlist.stet | How large a cutout can be on the paper, and the best ones so far |
| pattern.stet, dashes.stet, sheet.stet | Where a cutout's lines and their ink go on the page, and the SVG with its key |
| folder.stet | Writing the sheets, and finding older ones |
| listing.stet | The search's cutouts in order, as far as `--limit` |
| drawing.stet, printout.stet, main.stet | The printout and the command line |
| plain.tests, plain_*.tests | Slow and obvious versions, for the tests to compare with |

## What's proved, checked and tested
The numbers are those of the rules in NOTES.md. Two gaps apply to every rule:
- **What goes in and what comes out are only tested.** That means reading the boxes, the paper and
  the other options, handing them to the proved code, and writing its answers as drawings, lines of
  text and SVG files.
- No proof says that a search ends, or that the program can't stop with an error.

**The folds make the box (1), from one flat piece (2), with no slit missing (3).**
- *Proved:* no square of a cutout lies on another on the page.
- *Checked on every cutout:* before it's printed or counted, it's folded in space, and one that
  failed would stop the program. It's proved that a cutout only passes if it's one piece that, with a
  right angle at each fold, covers every square of the box exactly once and tears nowhere.
  src/meaning.stet spells that out.
- *Only tested:* that good cutouts pass, and that the faces have the right numbers.
  test/printout.py reads the printed drawings and folds them, for every cutout of the two smallest
  pairs, and some of larger ones up to 1,024 squares.

**No slit is needless (3)** is *only tested*. For each slit in the drawings that it reads,
test/printout.py tries every way to fold both boxes with that slit uncut. The reference search,
below, does that too.

**No cutout is listed twice, even turned or mirrored (4).**
- *Proved:* a search never gives two cutouts with the same description, which lists the sides on
  which each square is joined to another.
- *Only tested:* that turned or mirrored copies get the same description, and different cutouts get
  different ones. Scripts look for repeats in the whole searches below, and in the first 5,000 to
  50,000 cutouts of seven pairs of 46 to 128 squares.

**A search that runs to its end has missed no cutout (5)** is *only tested*, and so is the last
line's "The whole search". Some steps of the search are proved on their own, such as that splitting
a piece of work in two loses none of it. But those proofs don't add up to the rule.
- The program prints exactly the cutouts of a reference search, for all six pairs of under 46
  squares and for 1x1x11 with 1x2x7 (test/whole_searches.py). That search, slow/reference.stet,
  shares no code with this one, though it too grows in strips. Its answers are kept as digests, and
  slow/check_answers.py takes minutes to work them out again.
- For six more pairs of 46 to 58 squares, including the last in the table above, it matches a third
  search, which also grew in strips and isn't kept (slow/larger_searches.py). No other whole search
  has a second source.
- For the four smallest pairs, it prints the same drawings as this program's first version, which
  searched in another way (test/same_as_plain.py).
- A plain search that takes no shortcuts finds the same on tiny boxes paired with themselves, and
  nothing more from half-grown shapes on 1x1x5 and 1x2x3.
- On boxes of 62 to 198 squares, the search has to reach known answers from its first square. On
  those, and on 1,024 squares, it has to finish a shape that lacks 16 squares in just the ways that
  the plain search does.

**Unequal areas are refused (6).** It's *proved* that two boxes are accepted for a search exactly
when they differ and have the same area, of at most 1,024 squares.

**A sheet lies within the margins, and folds into either box (7).**
- *Proved:* the cutout's squares and lines are placed within the margins.
- *Only tested:* that the sheet folds into either box. Its cutout has passed the check above, but no
  proof says that the sheet has all of its cuts and folds, each in the right place and group. Nor
  does one say that it's centred and not mirrored, or anything about the key. test/sheets.py measures
  about 700 sheets of 22 to 1,024 squares, on paper from the smallest to the largest. It compares
  each with its entry, and folds it into both boxes. It estimates the width of the key's text, which
  depends on the font.

**No cutout that's left out ranks above a chosen one (8).**
- *Proved,* of the cutouts that are handed over to be ranked: one that fits the paper is only left
  out if N are chosen that all rank above it. The chosen ones are in order, with none twice. Each
  fits, is only turned if it has to be, and has its pinches counted rightly. Without `--square`, it
  has the largest squares that fit, of at least 5.0 mm.
- *Only tested:* that just the cutouts of the ordinary list are handed over, each with the right
  width, height and number of slits. test/best.py ranks the ordinary list's drawings itself, and
  compares the whole printout.

**With `--square`, the sizes are the ones that I asked for (9).**
- *Proved:* when the ranking is given a size, every cutout that it chooses has squares of exactly
  that size. When a sheet is laid out for a size, each line of its cutout is exactly that long.
- *Only tested:* that the size I typed is the one that reaches both, and that each finished size is
  the box's side times it. Reading is tested for every size from 5.0 to 300.0. test/best.py and
  test/sheets.py check the printout and the sheets against the size on the command line.

**I can see where each cut and slit ends (10).**
- *Proved:* the dashes that are worked out for an edge of 5 mm or more add up to just its length, and
  leave its first and last millimetre bare.
- *Only tested:* that a sheet's folds get the dashes for its own size, that cuts and slits are solid,
  and that the five kinds differ and match the key. The tests work out the ink from the SVG, for every
  size from 5.0 to 300.0. No real viewer or printer has been tried.

**I'm told of older sheets (11)** is *only tested*, on folders with random files, including runs in
which nothing fits, a sheet can't be written or the reader goes away. So is refusing a folder that
can't be written before the search.

**A size that I'm told is allowed is the largest that chooses a cutout (12).**
- *Proved:* when the ranking chooses none, the size that it suggests is the one that Best 1 would have
  without `--square`, and it suggests none only if there'd be no Best 1. Ranking the same cutouts
  again chooses one at that size, and none at any larger size.
- *Only tested:* that this size is the one that's printed, and that the same command finds the same
  cutouts again.

Turning a cutout upright, finding its folds, checking them and drawing them are also compared with
slow and obvious versions, on random cutouts.
