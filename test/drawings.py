"""Reads printed drawings, and folds them in space. It shares no code with the program."""
from functools import cache
from itertools import product

STEPS = [(1, 0), (0, 1), (-1, 0), (0, -1)]
JOINED, FOLD, CUT, SLIT = " ", ".:", "-|", "#"


def read_panel(lines):
    """Returns each square's face number, and the mark on each of its edges."""
    width = max(map(len, lines)) + 4
    lines = [line.ljust(width) for line in lines]
    faces, marks = {}, {}
    for y, x in product(range(len(lines) // 2), range(width // 4)):
        symbol = lines[2 * y + 1][4 * x + 2]
        if symbol.isdigit():
            faces[x, y] = int(symbol)
            for dx, dy in STEPS:
                marks[x, y, dx, dy] = lines[2 * y + 1 + dy][4 * x + 2 + 2 * dx]
    for (x, y, dx, dy), mark in marks.items():
        assert (mark in CUT) == ((x + dx, y + dy) not in faces), "the outline is wrong"
    return faces, marks


def read_panels(entry):
    """Reads an entry's drawings for the first box and for the second."""
    _, titles, *lines = entry.split("\n")
    middle = titles.rindex(" ") + 1
    left, right = [line[:middle] for line in lines], [line[middle:] for line in lines]
    return read_panel(left), read_panel(right)


def extent(squares):
    return tuple(max(values) + 1 for values in zip(*squares))


def mix(*terms):
    return tuple(sum(factor * vector[axis] for factor, vector in terms) for axis in range(3))


def across(tile, dx, dy, is_fold):
    """Returns the tile over one of this one's edges. A fold bends it away from the printed side."""
    center, right, down, front = tile
    heading = mix((dx, right), (dy, down))
    if not is_fold:
        return mix((1, center), (2, heading)), right, down, front
    return (
        mix((1, center), (1, heading), (-1, front)),
        mix((-dx, front)) if dx else right,
        mix((-dy, front)) if dy else down,
        heading,
    )


@cache
def all_tiles(sides):
    """Returns each way for a square to lie on a box, with the tiles that are next to it there."""

    def is_on_box(tile):
        return all(0 <= v <= 2 * side for v, side in zip(tile[0], sides))

    waiting, beside = [((1, 1, 2 * sides[2]), (1, 0, 0), (0, 1, 0), (0, 0, 1))], {}
    for tile in waiting:
        if tile not in beside:
            beside[tile] = {
                step: across(tile, *step, not is_on_box(across(tile, *step, False)))
                for step in STEPS
            }
            waiting += beside[tile].values()
    assert len(beside) == 8 * sum(sides[axis] * sides[axis - 1] for axis in range(3))
    return beside


def can_fold(joints, sides):
    """Says whether paper in one piece has any way at all to make a box, whatever was printed."""
    beside, first = all_tiles(sides), min(joints)[:2]

    def wraps(start):
        placed, covered, waiting = {first: start}, {start[0]}, [first]
        for x, y in waiting:
            for (dx, dy), tile in beside[placed[x, y]].items():
                if (x, y, dx, dy) not in joints or placed.get((x + dx, y + dy)) == tile:
                    continue
                if (x + dx, y + dy) in placed or tile[0] in covered:
                    return False
                placed[x + dx, y + dy] = tile
                covered.add(tile[0])
                waiting.append((x + dx, y + dy))
        return 4 * len(covered) == len(beside)

    return any(map(wraps, beside))


def fold(faces, marks, sides):
    """Checks that the folds make the box, and returns where each square's edges end up."""
    first = min(faces)
    placed = {first: ((0, 0, 0), (1, 0, 0), (0, 1, 0), (0, 0, 1))}
    waiting, edges = [first], {}
    for x, y in waiting:
        center, right, down, _ = placed[x, y]
        for dx, dy in STEPS:
            edges[x, y, dx, dy] = mix((1, center), (dx, right), (dy, down))
            if marks[x, y, dx, dy] not in JOINED + FOLD:
                continue
            tile = across(placed[x, y], dx, dy, marks[x, y, dx, dy] in FOLD)
            if (x + dx, y + dy) not in placed:
                waiting.append((x + dx, y + dy))
            assert placed.setdefault((x + dx, y + dy), tile) == tile, "the paper tears"
    assert len(placed) == len(faces), "it's in pieces"

    centers = [tile[0] for tile in placed.values()]
    spans = [range(min(values), max(values) + 1) for values in zip(*centers)]
    assert tuple(sorted(len(span) // 2 for span in spans)) == sides, "it's another box"
    surface = [
        point
        for point in product(*spans)
        if sum((v - span[0]) % 2 for v, span in zip(point, spans)) == 2
        and any(v in (span[0], span[-1]) for v, span in zip(point, spans))
    ]
    assert sorted(centers) == surface, "a square is bare or covered twice"

    numbers = {(tile[3], faces[square]) for square, tile in placed.items()}
    assert sorted(number for _, number in numbers) == [1, 2, 3, 4, 5, 6]
    assert all((mix((-1, front)), 7 - number) in numbers for front, number in numbers)
    return edges
