#!/usr/bin/env python3
"""Whole searches print just the cutouts that the reference search finds, each of them once."""
from answers import check

check("1x1x5", "1x2x3")
check("1x3x3", "1x1x7")
check("1x1x8", "1x2x5")
check("1x3x4", "1x1x9")
check("1x1x10", "2x3x3")
