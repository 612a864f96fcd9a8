#!/usr/bin/env python3
"""Works out test/answers.py's table again with the reference search, and checks the program too.

    slow/check_answers.py                 every pair in the table, in about five minutes
    slow/check_answers.py 1x1x8 1x2x5     one pair, which needn't be in the table yet
"""
import subprocess
import sys

import prepare  # This has to come first.
from answers import ANSWERS, digest, fingerprint, printed

reference = prepare.build("slow/reference.stet", "reference")
for pair in [tuple(sys.argv[1:])] if sys.argv[1:] else ANSWERS:
    with subprocess.Popen([reference, *pair], stdout=subprocess.PIPE) as process:
        expected = {fingerprint(line.rstrip(b"\n").split(b"/")) for line in process.stdout}
    assert process.returncode == 0
    print(f"{pair}: {digest(expected)},", flush=True)
    assert ANSWERS.get(pair) in (None, digest(expected)), "the table has another answer"
    found = printed(*pair)
    assert found == expected, f"{len(expected - found)} missed, {len(found - expected)} too many"
