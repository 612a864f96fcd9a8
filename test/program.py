"""Starts the built program, whose path is in $PROGRAM."""
import os
import subprocess


def start(*arguments, stdout=subprocess.PIPE):
    """Returns the running process, whose output is bytes. The caller checks its exit code."""
    return subprocess.Popen([os.environ["PROGRAM"], *arguments], stdout=stdout)


def run(*arguments):
    """Returns all that the program prints, as text. It has to exit with 0."""
    with start(*arguments) as process:
        printout = process.stdout.read()
    assert process.returncode == 0, (arguments, process.returncode)
    return printout.decode()
