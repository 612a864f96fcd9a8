#!/usr/bin/env python3
"""Reads what the built program prints as a person would: cuts out each drawing, and folds it."""
from drawings import FOLD, JOINED, SLIT, can_fold, fold, read_panels
from program import run


def least_view(points):
    views = []
    for _ in range(4):
        points = [(-y, x) for x, y in points]
        for view in (points, [(y, x) for x, y in points]):
            left, top = map(min, zip(*view))
            views.append(sorted((x - left, y - top) for x, y in view))
    return tuple(min(views))


def check(first, second, expected, *options, with_slits=None):
    """Given how many cutouts should have slits, this reads just those."""
    boxes = [tuple(int(side) for side in box.split("x")) for box in (first, second)]
    _, *entries, ending = run(first, second, *options).split("\n\n")
    assert len(entries) == expected and f" {expected:,} cutouts " in ending, ending
    if with_slits is not None:
        entries = [entry for entry in entries if SLIT in entry]
        assert len(entries) == with_slits, len(entries)
    seen = set()
    for entry in entries:
        heading, titles, *_ = entry.split("\n")
        assert titles.split() == [first, second]
        panels = read_panels(entry)
        slits = [{edge for edge, mark in marks.items() if mark == SLIT} for _, marks in panels]
        assert panels[0][0].keys() == panels[1][0].keys() and slits[0] == slits[1], entry
        count = len(slits[0]) // 2
        note = f", with {count} slit" + "s" * (count > 1) if count else ""
        assert heading.lstrip("Cutout 0123456789") == note, entry

        foldings = [fold(*panel, box) for panel, box in zip(panels, boxes)]
        joints = {edge for edge, mark in panels[0][1].items() if mark in JOINED + FOLD}
        assert not count or all(can_fold(joints, box) for box in boxes), "can_fold missed a way"
        for x, y, dx, dy in slits[0]:
            parts = [at[x, y, dx, dy] != at[x + dx, y + dy, -dx, -dy] for at in foldings]
            assert any(parts), f"a needless slit in {entry}"
            uncut = joints | {(x, y, dx, dy), (x + dx, y + dy, -dx, -dy)}
            assert not all(can_fold(uncut, box) for box in boxes), f"other folds spare {entry}"

        points = {(2 * x, 2 * y) for x, y in panels[0][0]}
        points |= {(2 * x + dx, 2 * y + dy) for x, y, dx, dy in slits[0]}
        seen.add(least_view(points))
    assert len(seen) == len(entries), "a cutout is listed twice"


check("1x1x5", "1x2x3", 2294)
check("1x1x7", "1x3x3", 1080)
check("1x1x8", "1x2x5", 500, "--limit", "500")
check("1x1x8", "1x2x5", 35700, with_slits=25)
check("1x1x9", "1x3x4", 4509, with_slits=40)
check("1x1x10", "2x3x3", 111946, with_slits=559)
check("1x1x11", "1x2x7", 14991, with_slits=20)
check("1x2x6", "2x2x4", 2000, "--limit", "2000")
# These come from scouts, and need wider masks.
check("1x3x6", "3x3x3", 50, "--limit", "50")
check("1x1x17", "1x5x5", 3, "--limit", "3")
check("2x2x10", "1x4x8", 20, "--limit", "20")
check("1x1x49", "3x3x15", 5, "--limit", "5")
# These are the last sizes for one width of mask, and the first for the next.
check("1x3x7", "2x3x5", 20, "--limit", "20")
check("2x2x7", "2x4x4", 20, "--limit", "20")
check("3x3x9", "3x5x6", 10, "--limit", "10")
check("2x2x15", "4x4x6", 10, "--limit", "10")
# These are as large as boxes can be.
check("1x2x170", "1x8x56", 3, "--limit", "3")
