#!/usr/bin/env python3
"""A reader that dawdles loses nothing, even on a pipe that's been set not to block."""
import os
import subprocess
import time

command = [os.environ["PROGRAM"], "1x1x5", "1x2x3"]
expected = subprocess.check_output(command)
for blocks in (True, False):
    reading, writing = os.pipe()
    os.set_blocking(writing, blocks)
    process = subprocess.Popen(command, stdout=writing)
    os.close(writing)
    time.sleep(3)
    with open(reading, "rb") as pipe:
        assert pipe.read() == expected, blocks
    assert process.wait() == 0, blocks
