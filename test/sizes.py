"""The owner's rules for paper and sizes, worked out apart from the program's."""
from functools import cache
from itertools import count

NAMED_PAPERS = {"A4": (2100, 2970), "A3": (2970, 4200), "letter": (2159, 2794)}


def page_of(paper):
    """Returns the page's width and height. Lengths here are in tenths of a millimetre."""
    return NAMED_PAPERS.get(paper) or tuple(sorted(10 * int(side) for side in paper.split("x")))


@cache
def largest_square(paper, across, down):
    width, height = page_of(paper)
    return next(n for n in count(1) if n * across > width - 200 or n * down > height - 400) - 1


def mm(tenths):
    return f"{tenths // 10}.{tenths % 10}"


def finished_size(box, square):
    return "x".join(mm(int(side) * square) for side in box.split("x"))
