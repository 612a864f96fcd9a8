#!/usr/bin/env python3
"""A reader that dawdles loses nothing, even on a pipe that's been set not to block."""
import os
import time

from program import run, start

boxes = ["1x1x5", "1x2x3"]
expected = run(*boxes)
for blocks in (True, False):
    reading, writing = os.pipe()
    os.set_blocking(writing, blocks)
    process = start(*boxes, stdout=writing)
    os.close(writing)
    time.sleep(3)
    with open(reading, "rb") as pipe:
        assert pipe.read().decode() == expected, blocks
    assert process.wait() == 0, blocks
