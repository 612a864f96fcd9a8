#!/usr/bin/env python3
"""Checks the program's whole searches of 46 to 58 squares, in about five minutes."""
import os
import subprocess
import sys

os.chdir(os.path.join(os.path.dirname(os.path.abspath(__file__)), ".."))
sys.path.insert(0, "test")
from answers import LARGER_ANSWERS, check

subprocess.check_call(["stet", "build", "-o", "tmp/onenet"])
os.environ["PROGRAM"] = "tmp/onenet"

for pair in LARGER_ANSWERS:
    check(*pair)
    print(f"{pair}: agrees", flush=True)
