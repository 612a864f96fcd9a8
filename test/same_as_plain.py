#!/usr/bin/env python3
"""Compares whole searches with those of this program's first version, in any order.

That version tracked each square's place on the page, tried every offer into a patch, and drew one
character at a time. It takes minutes for these, so only the digests of its drawings are kept.
"""
import hashlib
import re

from program import run


def digest(printout):
    _, *entries, _ = printout.split("\n\n")
    unnumbered = sorted(re.sub(r"^Cutout \d+", "", entry) for entry in entries)
    return len(entries), hashlib.sha256("\n".join(unnumbered).encode()).hexdigest()[:16]


for first, second, *expected in [
    ("1x1x5", "1x2x3", 2294, "476bc3126f959317"),
    ("1x2x3", "1x1x5", 2294, "46f1b82c26f47b1e"),
    ("1x1x7", "1x3x3", 1080, "d0aa5855fd75fd24"),
    ("1x3x3", "1x1x7", 1080, "25cf54814146e2b7"),
    ("1x1x8", "1x2x5", 35700, "c3810d8fa621fa77"),
    ("1x1x9", "1x3x4", 4509, "65e773fa64c19bf0"),
]:
    found = digest(run(first, second))
    assert found == tuple(expected), (first, second, found)
