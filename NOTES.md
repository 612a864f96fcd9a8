# Notes

## Open questions about the spec
- **When is a slit "necessary"?** Here, only if the cutout with that one slit left uncut has no way
  to fold into both boxes. One outline is listed more than once only if it has different sets of
  necessary slits.
- **Is a cutout with several ways to fold one result or many?** Here it's one, and is printed with
  one set of folds for each box.
- **May folds run across a square?** Here they may not. Sides are whole numbers of squares, and
  folds follow the squares' edges.
- **How large may a box be?** The spec gives no limit, but the masks have a fixed width, so a box of
  more than 1,024 squares is refused. That's far beyond what a search can finish.
- **May something else choose where the growing starts?** Here it may. Every cutout is finished by
  the search that the spec describes, which also runs in order to its end. But from 46 squares up,
  the early cutouts come from shapes that a random scout suggests, which swaps a square out where
  the spec's search would abandon the shape. Without that, the wait is far longer.
- **Should a search that can't finish stop by itself?** Here it doesn't. With no `--limit` it goes on
  until it's interrupted or memory runs out, and `--count` then prints nothing. The alternative is a
  default limit, or a count so far on Ctrl-C.

## Rules that must always hold
1. Each set of folds makes its box, and covers every square of that box exactly once.
2. A cutout is one connected piece that lies flat, with no square on top of another.
3. Every slit that I need is marked, and I'm never told to cut one that I don't need.
4. No cutout is listed twice, even turned or mirrored.
5. A search that runs to its end has missed no cutout.
6. Boxes with unequal surface areas are refused before any searching.

## Other rules
- The same box given twice is refused, even with its sides in another order.
- A box is printed with its sides from shortest to longest. The first one given is on the left.
- Both boxes use the same slits. An outline that needs one set of slits for each box, and would fall
  apart with both, isn't a cutout.
- A cutout may have a hole, and its squares may touch at a corner.
- A cutout is drawn no wider, in squares, than it's tall.
- The same command prints the same cutouts in the same order, on any number of cores, and `--limit`
  gives the start of that list. The order has no meaning, and may change from version to version.
- The last line says whether the search ran to its end or stopped at `--limit`. Finding no cutout
  isn't an error.
- If the reader of a pipe goes away, the search ends quietly with 141, the next time that it prints.
