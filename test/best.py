#!/usr/bin/env python3
"""Ranks the drawings of the ordinary list by the owner's rules, and compares that with --best."""
from itertools import product

from drawings import SLIT, extent, read_panels
from program import run
from sizes import finished_size, largest_square, mm, page_of


def measure(entry):
    """Returns a drawing's columns, rows, slits and pinches."""
    squares, marks = read_panels(entry)[0]
    columns, rows = extent(squares)
    corners = (
        [(x + dx, y + dy) in squares for dx, dy in [(0, 0), (1, 0), (1, 1), (0, 1)]]
        for x, y in product(range(columns), range(rows))
    )
    pinches = sum(around in ([1, 0, 1, 0], [0, 1, 0, 1]) for around in corners)
    return columns, rows, list(marks.values()).count(SLIT) // 2, pinches


def check(search, papers, sizes=()):
    """Tries each paper with the largest squares, and with each size of square that's given."""
    first, second, *_ = search = search.split()
    legend, *entries, ending = run(*search).split("\n\n")
    measures = [measure(entry) for entry in entries]
    none_fits = "No cutout fits the paper.\n"
    if ending.startswith("Stopped at the limit"):
        none_fits = "No cutout found so far fits the paper. Try a higher --limit.\n"
    for paper, given in product(papers.split(), [None, *sizes]):
        ranks, largest, advice = [], 0, ""
        for index, (columns, rows, slits, pinches) in enumerate(measures):
            square = max(largest_square(paper, columns, rows), largest_square(paper, rows, columns))
            largest = max(largest, square)
            if square >= (given or 50):
                ranks.append((-(given or square), slits, pinches, index))

        if given and largest >= 50:
            page = "x".join(map(mm, page_of(paper)))
            advice = f"Those found allow squares of up to {mm(largest)} mm on {page} mm paper.\n"

        lines, paragraphs = [], []
        for place, (key, slits, pinches, index) in enumerate(sorted(ranks)[:100], 1):
            lines.append(
                f"Best {place}: {mm(-key)} mm squares, {slits} slit{'s' * (slits != 1)}, "
                f"{pinches} pinch{'es' * (pinches != 1)}, "
                f"boxes {finished_size(first, -key)} and {finished_size(second, -key)} mm\n"
            )
            paragraphs.append(f"{lines[-1]}{entries[index]}\n\n")

        for wanted in (1, 7, 100):
            options = [*search, "--paper", paper, "--best", str(wanted)]
            options += ["--square", mm(given)] if given else []
            brief = full = [none_fits, advice]
            if ranks:
                brief, full = lines[:wanted], [f"{legend}\n\n", *paragraphs[:wanted]]
            assert run(*options) == "".join(full) + ending, options
            assert run(*options, "--count") == "".join(brief) + ending, options


def check_case(command, ending, *runs):
    """Each run is how many lines in a row have a square size, slits, pinches and finished sizes."""
    lines = [
        f"{square} mm squares, {flaws}, boxes {boxes} mm"
        for repeats, square, flaws, boxes in runs
        for _ in range(repeats)
    ]
    expected = [f"Best {place}: {line}" for place, line in enumerate(lines, 1)] + [ending, ""]
    assert run(*command.split()).split("\n") == expected, command


check("1x1x5 1x2x3", "A4 A3 letter 305x305 100x100 2000x100 2000x2000", [50, 317, 3000])
check("1x3x3 1x1x7", "A4 letter 140x120", [127, 244, 245])
check("1x1x9 1x3x4", "A4 1000x100 305x305", [200])
# The limit falls in the middle of a batch.
check("1x1x5 1x2x3 --limit 37", "A4", [214, 215])
check("1x3x8 1x5x5 --limit 3000", "A4 100x100 100x140", [50])
check("1x1x49 3x3x15 --limit 50", "A3 100x100")
check("1x2x170 1x8x56 --limit 3", "A4 2000x2000", [50])

# These answers are the owner's.
check_case(
    "1x3x3 1x1x7 --best 23 --paper letter --count",
    "The whole search found 1,080 cutouts for 1x3x3 and 1x1x7.",
    (3, "26.6", "0 slits, 0 pinches", "26.6x79.8x79.8 and 26.6x26.6x186.2"),
    (3, "26.6", "0 slits, 1 pinch", "26.6x79.8x79.8 and 26.6x26.6x186.2"),
    (11, "24.4", "0 slits, 0 pinches", "24.4x73.2x73.2 and 24.4x24.4x170.8"),
    (2, "24.4", "0 slits, 1 pinch", "24.4x73.2x73.2 and 24.4x24.4x170.8"),
    (2, "24.4", "1 slit, 0 pinches", "24.4x73.2x73.2 and 24.4x24.4x170.8"),
    (2, "23.9", "0 slits, 0 pinches", "23.9x71.7x71.7 and 23.9x23.9x167.3"),
)
check_case(
    "1x1x8 1x2x5 --paper 1000x100 --count",
    "The whole search found 35,700 cutouts for 1x1x8 and 1x2x5.",
    (1, "20.0", "0 slits, 0 pinches", "20.0x20.0x160.0 and 20.0x40.0x100.0"),
)
check_case(
    "1x1x8 1x2x5 --square 80.0 --paper 2000x2000 --count --sheets out",
    "The whole search found 35,700 cutouts for 1x1x8 and 1x2x5.",
    (1, "80.0", "0 slits, 0 pinches", "80.0x80.0x640.0 and 80.0x160.0x400.0"),
)
