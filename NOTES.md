# Notes

## Open questions about the spec
- **When is a slit "necessary"?** Here, only if the cutout with that one slit left uncut has no way
  to fold into both boxes. One outline is listed more than once only if it has different sets of
  necessary slits.
- **Is a cutout with several ways to fold one result or many?** Here it's one, and is printed with
  one set of folds for each box.
- **May folds run across a square?** Here they may not. Sides are whole numbers of squares, and
  folds follow the squares' edges.

## Rules that must always hold
1. Each set of folds makes its box, and covers every square of that box exactly once.
2. A cutout is one connected piece that lies flat, with no square on top of another.
3. Every slit that I need is marked, and I'm never told to cut one that I don't need.
4. No cutout is listed twice, even turned or mirrored.
5. A search that runs to its end has missed no cutout.
6. Boxes with unequal surface areas are refused before any searching.
