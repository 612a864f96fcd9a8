#!/usr/bin/env python3
"""Whole searches print just the cutouts that another search finds, each of them once."""
from answers import check

check("1x1x5", "1x2x3")
check("1x3x3", "1x1x7")
check("1x1x8", "1x2x5")
check("1x3x4", "1x1x9")
# The sprinters' offers run out most often on these.
check("1x2x6", "2x2x4")
check("1x1x10", "2x3x3")
# These are left to the growers and the scouts.
check("1x1x11", "1x2x7")
check("1x2x7", "1x1x11")
# A cube has three times as many symmetries as any box above.
check("3x3x3", "1x1x13")
