"""What each whole search should find, and how to boil a printout down to compare it with that."""
import hashlib

from program import start

# How many cutouts there are, and their digest. These come from slow/reference.stet, and never from
# the program that they judge. slow/check_answers.py works them out again.
ANSWERS = {
    ("1x1x5", "1x2x3"): (2_294, "ae377746d0645f6f"),
    ("1x1x7", "1x3x3"): (1_080, "97f536fe34241b7c"),
    ("1x1x8", "1x2x5"): (35_700, "fabc7b17b4f8fa18"),
    ("1x1x9", "1x3x4"): (4_509, "7be7e4a2dda0bd0e"),
    ("1x2x6", "2x2x4"): (518_764, "d8d58fb684f3c7d9"),
    ("1x1x10", "2x3x3"): (111_946, "10cea9260a9bd94f"),
    ("1x1x11", "1x2x7"): (14_991, "bda05c0ebfd7f9c0"),
}

# These would take the reference too long. They come from a reviewer's own search, which isn't kept.
LARGER_ANSWERS = {
    ("1x1x11", "1x3x5"): (4_300_160, "6dfaa82b1da430ff"),
    ("1x2x7", "1x3x5"): (3_389_795, "266d72da5240e889"),
    ("1x4x4", "2x2x5"): (266_960, "ff5b56cace88e53c"),
    ("1x1x13", "1x3x6"): (51_889, "9bf02cc1a370910c"),
    ("1x1x13", "3x3x3"): (3_078, "26786dd2bc4f5aaf"),
    ("1x1x14", "1x2x9"): (551_931, "2acde0834106aec4"),
}

SQUARES_AND_SLITS = bytes.maketrans(b"123456+-|.:", b"oooooo     ")


def fingerprint(rows):
    """Returns a number that's the same for all eight turns and mirror images of a sketch."""
    flat, width = b"".join(rows), len(rows[0])
    views = []
    for lines in (rows, [flat[x::width] for x in range(width)]):
        for view in (b"/".join(lines), b"/".join(lines[::-1])):
            views += [view, view[::-1]]
    return int.from_bytes(hashlib.sha256(min(views)).digest()[:12], "big")


def digest(fingerprints):
    return len(fingerprints), f"{sum(fingerprints) % 2**64:016x}"


def sketches(first, second, *options):
    """Yields the rows of each printed cutout, with o for a square and # for a slit."""
    with start(first, second, *options) as process:
        rest = b""
        while chunk := process.stdout.read(1 << 20):
            *paragraphs, rest = (rest + chunk).split(b"\n\n")
            for paragraph in paragraphs:
                if paragraph.startswith(b"Cutout "):
                    _, titles, drawing = paragraph.split(b"\n", 2)
                    end = titles.rindex(b" ") - 5
                    lines = drawing.translate(SQUARES_AND_SLITS).split(b"\n")
                    yield [line[2:end:2] for line in lines[1:-1]]
    assert process.returncode == 0, process.args
    assert rest.startswith(b"Stopped at the limit" if options else b"The whole search"), rest


def printed(first, second, *options):
    """Returns the fingerprints of the cutouts that the program prints, which mustn't repeat."""
    seen = set()
    for rows in sketches(first, second, *options):
        number = fingerprint(rows)
        assert number not in seen, f"{first} {second} has this twice: {rows}"
        seen.add(number)
    return seen


def check(first, second):
    known = ANSWERS | LARGER_ANSWERS
    expected = known.get((first, second)) or known[second, first]
    found = digest(printed(first, second))
    assert found == expected, f"{first} {second} gives {found}, and not {expected}"
