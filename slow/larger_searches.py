#!/usr/bin/env python3
"""Checks the program's whole searches of 46 to 58 squares, in about five minutes."""
import prepare  # This has to come first.
from answers import LARGER_ANSWERS, check

for pair in LARGER_ANSWERS:
    check(*pair)
    print(f"{pair}: agrees", flush=True)
