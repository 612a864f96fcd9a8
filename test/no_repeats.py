#!/usr/bin/env python3
"""On boxes too large for the reference search, no cutout is printed twice, even turned or mirrored.

The scouts often come upon a covering again, and boxes with equal sides have many copies of each.
"""
from answers import printed

for first, second, limit in [
    ("1x2x7", "1x3x5", 50_000),
    ("1x4x4", "2x2x5", 50_000),
    ("1x1x13", "1x3x6", 50_000),
    ("1x3x6", "3x3x3", 50_000),
    ("2x2x7", "2x4x4", 20_000),
    ("1x3x8", "1x5x5", 20_000),
    ("2x2x15", "4x4x6", 5_000),
]:
    assert len(printed(first, second, "--limit", str(limit))) == limit, (first, second)
