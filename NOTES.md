# Notes

## Open questions about the spec
None.

## Rules that must always hold
1. Each set of folds makes its box, and covers every square of that box exactly once.
2. A cutout is one connected piece that lies flat, with no square on top of another.
3. Every slit that I need is marked, and I'm never told to cut one that I don't need.
4. No cutout is listed twice, even turned or mirrored.
5. A search that runs to its end has missed no cutout.
6. Boxes with unequal surface areas are refused before any searching.
7. A sheet printed at full size lies within the margins, and when cut out it folds into either box,
   at the sizes stated, along that box's lines.
8. No cutout that was found and left out ranks above one that was chosen.

## Other rules
### The search
- A slit is necessary only if the cutout with that one slit left uncut has no way to fold into both
  boxes. One outline is listed more than once only if it has different sets of necessary slits.
- A cutout with several ways to fold is one result, printed with one set of folds for each box.
- Sides are whole numbers of squares, and folds follow the squares' edges.
- Every cutout is finished by the search that the spec describes, which also runs in order to its
  end. But from 46 squares up, the early cutouts come from shapes that a random scout suggests.
- A search with no `--limit` doesn't stop itself. If it's interrupted or memory runs out, `--count`
  and `--best` print nothing.
- The same box given twice is refused, even with its sides in another order.
- A box is printed with its sides from shortest to longest. The first one given is on the left.
- Both boxes use the same slits. An outline that needs one set of slits for each box, and would fall
  apart with both, isn't a cutout.
- A cutout may have a hole, and its squares may touch at a corner.
- A cutout is drawn no wider, in squares, than it's tall.
- The same command prints the same cutouts in the same order, on any number of cores, and `--limit`
  gives the start of that list. The order has no meaning, and may change from version to version.
- The last line says whether the search ran to its end or stopped at `--limit`. Finding no cutout
  isn't an error.
- If the reader of a pipe goes away, the search ends quietly with 141, the next time that it prints.

### The best cutouts
- `--best N`, from 1 to 100, prints only the N best that fit the paper, once the search ends. With
  `--limit` it chooses among those that the limit would list.
- `--paper` is `A4` (the default), `A3`, `letter`, or two whole sides of 100 to 2000 mm in either
  order. It and `--sheets` imply `--best 1`. Bad values exit with 2 before searching.
- The page stands upright, with margins of 30 mm at the foot and 10 mm elsewhere. A cutout's square
  size is the most whole tenths of a millimetre at which it fits, upright or given a quarter turn.
  Under 5.0 mm it doesn't fit.
- Larger squares rank first, then fewer slits, then fewer pinches, then the earlier in the ordinary
  list. A pinch is a grid point with exactly two squares around it, diagonally opposite.
- Each chosen cutout gets a line, and then its entry from the ordinary list, number included. The
  legend comes once, at the top. `--count` leaves out the legend and the entries, but not the sheets.
- If none is chosen, only "No cutout fits the paper." comes before the last line, no sheet is
  written, and the exit code is 0. The last line always counts every cutout found.

### Sheets
- Best 1 goes in `FOLDER/1.svg`, and so on. Files of those names are replaced, and others are left.
- A missing folder is made. If it can't be, the exit code is 3, before searching. A sheet that can't
  be written is named, and the exit code is 3.
- A sheet is an SVG page of the paper's size. The cutout is centred within the margins, never
  mirrored, turned only if that makes it larger, and lightly tinted.
- Its lines are in the groups `cut`, `slit`, `fold-first`, `fold-second` and `fold-both`, which look
  different in black and white. No edge is drawn twice, nor one that stays flat in both boxes.
- The foot has a key that names the boxes and says to fold away from you, the finished sizes and a
  50 mm bar. All are legible, clear of the cutout and at least 5 mm inside the page, on any paper.
