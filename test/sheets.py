#!/usr/bin/env python3
"""Measures each sheet, cuts it out along its lines, and folds it into both boxes."""
import os
import re
import shutil
import xml.etree.ElementTree as xml
from fractions import Fraction
from itertools import combinations, cycle

from drawings import STEPS, extent, fold, read_panels
from program import run
from sizes import finished_size, largest_square, page_of

SVG = "{http://www.w3.org/2000/svg}"

# How each group's lines would look in an entry's two drawings.
MARKS = {"cut": "--", "slit": "##", "fold-first": ". ", "fold-second": " .", "fold-both": ".."}
ONE_SYMBOL_EACH = str.maketrans("|:", "-.")


def tenths(text):
    return 10 * Fraction(text)


def ends(line):
    return [(tenths(line.get(f"x{end}")), tenths(line.get(f"y{end}"))) for end in "12"]


def ink(group, line):
    """Returns where each stretch of ink starts and stops, from the line's start, as SVG draws it."""
    (x1, y1), (x2, y2) = ends(line)
    length, dashes = abs(x2 - x1) + abs(y2 - y1), group.get("stroke-dasharray")
    if dashes == "none":
        return [(0, length)]
    at, stretches = 0, []
    for step, is_inked in zip(cycle(map(tenths, dashes.split())), cycle([True, False])):
        if at >= length:
            return stretches
        if is_inked and step:
            stretches.append((at, min(at + step, length)))
        at += step


def look(group):
    """Returns a group's pen and the lengths of its marks and gaps, however long its lines are."""
    dashes = group.get("stroke-dasharray").split()
    marks, gaps = frozenset(dashes[2::2]), frozenset(dashes[3:-1:2])
    return group.get("stroke"), group.get("stroke-width"), marks, gaps


def turned(panel):
    """Gives a drawing a quarter turn clockwise."""
    faces, marks = panel
    last = extent(faces)[1] - 1
    return (
        {(last - y, x): face for (x, y), face in faces.items()},
        {(last - y, x, -dy, dx): mark for (x, y, dx, dy), mark in marks.items()},
    )


def check_cutout(parts, entry, boxes, square, paper):
    """Returns whether the cutout was turned."""
    width, height = page_of(paper)
    lines = [(name, ends(line)) for name in MARKS for line in parts[name]]
    xs, ys = zip(*(end for _, both in lines for end in both))
    assert min(xs) - 100 == width - 100 - max(xs) >= 0, "it's not centred between the sides"
    assert min(ys) - 100 == height - 300 - max(ys) >= 0, "it's not centred above the foot"

    def on_grid(x, y):
        assert (x - left) % square == (y - top) % square == 0, "the squares are another size"
        return (x - left) // square, (y - top) // square

    # An edge is named by its middle, in half squares.
    left, top, edges = min(xs), min(ys), {}
    for name, both in lines:
        (x1, y1), (x2, y2) = (on_grid(*end) for end in both)
        assert abs(x1 - x2) + abs(y1 - y2) == 1
        assert (x1 + x2, y1 + y2) not in edges, "an edge is drawn twice"
        edges[x1 + x2, y1 + y2] = name

    panels = read_panels(entry)
    is_turned = largest_square(paper, *extent(panels[0][0])) < square
    for which, (box, panel) in enumerate(zip(boxes, panels)):
        faces, printed = turned(panel) if is_turned else panel
        middles = {
            (x, y, dx, dy): (2 * x + 1 + dx, 2 * y + 1 + dy) for x, y in faces for dx, dy in STEPS
        }
        assert edges.keys() <= set(middles.values()), "a line is off the cutout"
        marks = {edge: MARKS.get(edges.get(at), "  ")[which] for edge, at in middles.items()}
        assert marks == {edge: mark.translate(ONE_SYMBOL_EACH) for edge, mark in printed.items()}
        fold(faces, marks, tuple(map(int, box.split("x"))))

    tinted = [
        sorted(on_grid(tenths(x), tenths(y)) for x, y in re.findall(r"([\d.]+),([\d.]+)", piece))
        for piece in parts["tint"].get("d").split("M")[1:]
    ]
    assert sorted(tinted) == sorted(
        [(x, y), (x, y + 1), (x + 1, y), (x + 1, y + 1)] for x, y in faces
    )
    return is_turned


def check_ink(parts, square):
    """Cuts and slits are inked from end to end, and no other ink comes within 1 mm of an end."""
    for name in MARKS:
        # The lines are all one length, so the first stands for the rest if none has its own style.
        assert parts[name].keys() == ["id", "fill", "stroke", "stroke-width", "stroke-dasharray"]
        assert all(line.keys() == ["x1", "y1", "x2", "y2"] for line in parts[name])
        for line in parts[name][:1]:
            stretches = ink(parts[name], line)
            if name in ("cut", "slit"):
                assert stretches == [(0, square)]
            else:
                assert 10 <= stretches[0][0] and stretches[-1][1] <= square - 10, "it hides an end"


def check_key(parts, boxes, square, paper):
    key, (width, height) = parts["key"], page_of(paper)
    groups = {group.get("id"): group for group in key.iter(f"{SVG}g")}
    assert all(look(groups[f"key-{name}"]) == look(parts[name]) for name in MARKS)
    assert len({look(parts[name]) for name in MARKS}) == 5
    (x1, y1), (x2, y2) = ends(groups["key-bar"][0])
    assert (x2 - x1, y2 - y1) == (500, 0)

    labels = [text.text for text in key.iter(f"{SVG}text")]
    assert all(f"Fold for {box} only: {finished_size(box, square)} mm" in labels for box in boxes)
    assert any(label.startswith("Fold away from you") for label in labels)

    # These rectangles allow for the widest of the usual fonts.
    size, areas = tenths(key.get("font-size")), []
    assert size >= 30
    for text in key.iter(f"{SVG}text"):
        x, y = tenths(text.get("x")), tenths(text.get("y"))
        areas.append((x, y - size, x + 0.6 * size * len(text.text), y + 0.3 * size))
    for group in key.findall(f"{SVG}g"):
        xs, ys = zip(*(end for line in group for end in ends(line)))
        half = tenths(group.get("stroke-width")) / 2
        areas.append((min(xs) - half, min(ys) - half, max(xs) + half, max(ys) + half))
    for left, top, right, bottom in areas:
        assert 50 <= left and right <= width - 50 and height - 290 <= top and bottom <= height - 50
    for one, other in combinations(areas, 2):
        assert any(one[i + 2] < other[i] or other[i + 2] < one[i] for i in (0, 1)), "they overlap"


def check(search, paper, wanted, given=None):
    """Returns which of the things that a sheet might have were met with."""
    boxes = search.split()[:2]
    shutil.rmtree("made", ignore_errors=True)
    options = ["--paper", paper, "--best", str(wanted), *(["--square", given] if given else [])]
    printed = run(*search.split(), *options, "--sheets", "made/here")
    _, *paragraphs, _ = printed.split("\n\n")
    assert len(paragraphs) == wanted == len(os.listdir("made/here")), (search, paper)
    met = set()
    for place, paragraph in enumerate(paragraphs, 1):
        line, entry = paragraph.split("\n", 1)
        square = int(tenths(line.split()[2]))
        assert given is None or square == tenths(given)
        root = xml.parse(f"made/here/{place}.svg").getroot()
        sides = [root.get("width"), root.get("height")]
        assert root.tag == f"{SVG}svg" and all(side.endswith("mm") for side in sides)
        assert tuple(tenths(side[:-2]) for side in sides) == page_of(paper)
        assert tuple(map(tenths, root.get("viewBox").split())) == (0, 0, *page_of(paper))
        assert [part.get("id") for part in root] == ["tint", *MARKS, "key"]

        parts = {part.get("id"): part for part in root}
        met.add("turned" if check_cutout(parts, entry, boxes, square, paper) else "upright")
        met |= {name for name in MARKS if len(parts[name])}
        check_ink(parts, square)
        check_key(parts, boxes, square, paper)
    return met


# This fold carries straight on from a cut, and is all that holds one square on.
run(*"1x1x7 1x3x3 --paper 100x100 --square 5 --sheets out".split())
folds = xml.parse("out/1.svg").find("*[@id='fold-both']")
[hinge] = [line for line in folds if ends(line) == [(225, 525), (225, 575)]]
assert ink(folds, hinge)[0][0] >= 10, "the cut seems to run on"

assert check("1x3x3 1x1x7", "letter", 100) == {"upright", *MARKS}
assert check("1x1x7 1x3x3", "305x305", 100) == {"upright", "turned", *MARKS}
check("1x1x5 1x2x3", "305x305", 100)
check("1x2x3 1x1x5", "A4", 100)
check("1x1x5 1x2x3", "100x100", 20)
check("1x1x5 1x2x3", "2000x2000", 20)
check("1x1x8 1x2x5", "1000x100", 20)
check("1x3x8 1x5x5 --limit 3000", "100x140", 20)
check("1x1x49 3x3x15 --limit 50", "A3", 5)
check("1x2x170 1x8x56 --limit 3", "2000x2000", 3)

# With squares of a given size, a cutout stays upright if it can, even where a turn has more room.
assert "turned" not in check("1x1x5 1x2x3", "305x305", 20, "15")
assert check("1x1x7 1x3x3", "305x305", 100, "23.7") == {"upright", "turned", *MARKS} - {"slit"}
assert "slit" in check("1x2x3 1x1x5 --limit 84", "A4", 84, "5")
check("1x3x3 1x1x7", "letter", 3, "12.7")
check("1x1x5 1x2x3", "A4", 5, "36.7")
check("1x1x5 1x2x3", "100x100", 20, "5")
check("1x1x8 1x2x5", "2000x2000", 1, "80.0")
check("1x2x170 1x8x56 --limit 3", "2000x2000", 3, "5.1")
