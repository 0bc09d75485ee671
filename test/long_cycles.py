#!/usr/bin/env python3
# A long cycle that its marks leave no way to break is refused without a long wait.
import itertools
import random

import program
from program import Box

# NOTES.md allows about 2 s for 3,000 crates, and this leaves room for a slower machine.
SECONDS = 4


def make_row(heights):
    """A beam, a post and a rail make one cycle with a row of crates."""
    count = len(heights)
    ring = [Box(0, 1, 0, count + 3, 1, 1, is_marked=True),
            Box(count + 1, 0, 0, 1, 1, 3, is_marked=True),
            Box(0, 0, 1, 1, 3, 1, is_marked=True)]
    return ring + [Box(1 + at, 0, 1, 1, 1, height) for at, height in enumerate(heights)]


def check_row_by_turns(count):
    message = program.refusal(make_row([2, 1] * (count // 2)), within=SECONDS)
    cycle = " hides ".join(map(str, [2, 0, 1, *range(count + 2, 1, -1)]))
    assert message == f"isosort: line 3: 2 can't be kept whole, because {cycle}\n"


def check_drawn_row(axes, rng):
    """The view treats the three axes alike, so the row can run along any of them."""
    tallest, unit = rng.randint(2, 4), rng.choice((1, 16))
    print(axes, tallest, unit)
    row = make_row([rng.randint(1, tallest) for _ in range(3000)])
    boxes = [box.turned(axes).scaled(unit) for box in row]
    rng.shuffle(boxes)

    last_mark = max(at for at, box in enumerate(boxes) if box.is_marked)
    message = program.refusal(boxes, *rng.choice(([], ["--walkable"])), within=SECONDS)
    assert message.startswith(f"isosort: line {last_mark + 1}: {last_mark} can't be kept whole")


rng = random.Random(1)
for axes in itertools.permutations(range(3)):
    check_drawn_row(axes, rng)

check_row_by_turns(2000)
check_row_by_turns(3000)
