"""Importing this builds the program, and makes the helpers in test/ ready for a slow script."""
import os
import subprocess
import sys

PROJECT = os.path.dirname(os.path.dirname(os.path.abspath(__file__)))


def build(source, name):
    """Builds a program into tmp/, and returns its path."""
    path = os.path.join(PROJECT, "tmp", name)
    subprocess.check_call(["stet", "build", source, "-o", path], cwd=PROJECT)
    return path


sys.path.insert(0, os.path.join(PROJECT, "test"))
os.environ["PROGRAM"] = build("src/main.stet", "onenet")
