#!/usr/bin/env python3
"""Works out test/answers.py's table again with the reference search, and checks the program too.

    slow/check_answers.py                 every pair in the table, in about five minutes
    slow/check_answers.py 1x1x8 1x2x5     one pair, which needn't be in the table yet
"""
import os
import subprocess
import sys

os.chdir(os.path.join(os.path.dirname(os.path.abspath(__file__)), ".."))
sys.path.insert(0, "test")
from answers import ANSWERS, digest, fingerprint, printed

subprocess.check_call(["stet", "build", "slow/reference.stet", "-o", "tmp/reference"])
subprocess.check_call(["stet", "build", "-o", "tmp/onenet"])
os.environ["PROGRAM"] = "tmp/onenet"

for pair in [tuple(sys.argv[1:])] if sys.argv[1:] else ANSWERS:
    with subprocess.Popen(["tmp/reference", *pair], stdout=subprocess.PIPE) as process:
        expected = {fingerprint(line.rstrip(b"\n").split(b"/")) for line in process.stdout}
    assert process.returncode == 0
    print(f"{pair}: {digest(expected)},", flush=True)
    assert ANSWERS.get(pair) in (None, digest(expected)), "the table has another answer"
    found = printed(*pair)
    assert found == expected, f"{len(expected - found)} missed, {len(found - expected)} too many"
