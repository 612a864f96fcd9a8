# Notes

## Open questions about the spec
None.

## Rules that must always hold
1. Each set of folds makes its box, and covers every square of that box exactly once.
2. A cutout is one connected piece that lies flat, with no square on top of another.
3. Every slit that I need is marked, and I'm never told to cut one that I don't need.
4. No cutout is listed twice, even turned or mirrored.
5. A search that runs to its end has missed no cutout.
6. Boxes with unequal surface areas are refused before any searching.
7. A sheet printed at full size lies within the margins, and when cut out it folds into either box,
   at the sizes stated, along that box's lines.
8. No cutout that was found and left out ranks above one that was chosen. Only those that fit the
   paper have a rank.
9. With `--square`, each finished size that I'm told is exactly the box's side times the size that I
   gave, and the sheet is drawn to that size.
10. On every sheet, I can see where each cut and each slit ends.
11. After a search with `--sheets`, each sheet in the folder was written by that run, or I'm told
    that it's older.
12. If I'm told that a size is allowed, the same command with that size chooses a cutout, and with a
    tenth more it chooses none.

## Other rules
### Boxes and cutouts
- A box's sides may come in any order, so `1x2x3 3x2x1` is refused as one box given twice. They're
  printed from shortest to longest, with the first box on the left.
- Folds follow the squares' edges. A cutout may have a hole, and its squares may touch at a corner.
  It's drawn no wider, in squares, than it's tall.
- Both boxes use the same slits, so an outline that needs a set for each, and would fall apart with
  both, isn't a cutout. A slit is needed only if the cutout with that one left uncut has no way to
  fold into both boxes.
- An outline is listed once for each set of needed slits, with one set of folds for each box, however
  many ways it has to fold.

### The search
- Every cutout is finished by the search that the spec describes, which also runs in order to its
  end. But from 46 squares up, the early cutouts come from shapes that a random scout suggests.
- The same command prints the same cutouts in the same order, on any number of cores, and `--limit`
  gives the start of that list. The order has no meaning, and may change from version to version.
- If the reader of a pipe goes away, the search ends quietly with 141, the next time that it prints.

### The best cutouts and their sheets
- A paper's name is spelled just as in the help, so `a4` is refused. The size for `--square` may have
  leading zeros, but no sign, unit or bare point, and `12.70` is refused.
- A turn is clockwise. With `--square`, it doesn't affect the rank.
- The margins are measured to the middle of a line, where the blade goes. So the ink of an outline
  that's on a margin reaches 0.2 mm past it.
- All five groups of lines are always there, even if one is empty, and are easy to tell apart in black
  and white, even on a 5 mm edge.
- A fold's dashes, dots and gaps are the same lengths at every size of square, and in the key. An
  edge has as many whole marks as fit, centred, so its ends may have more than 1 mm clear.
- The key, the finished sizes and the bar are legible, clear of the cutout and at least 5 mm inside
  the page, on any paper. They're the same size on all.

### The sheets' folder
- Sheets are written before the printout, so `| head` loses none. The first that can't be written is
  named, and no more are tried, but the printout still comes.
- Older sheets are named last, even if a sheet or the printout couldn't be written. A folder isn't
  one, and nor is `01.svg`. If a name can't be looked up, that's reported in place of the list, and
  doesn't change the exit code either.
- A symbolic link with a sheet's name can't be written, and counts as an older sheet.
