#!/usr/bin/env python3
# A long cycle that its marks leave no way to break is refused without a long wait.
import itertools
import random

import timing

# The ticket gives about 2 s for 3,000 crates, and this leaves room for a slower machine.
SECONDS = 4


def make_row(heights):
    """A beam, a post and a rail make one cycle with a row of crates."""
    count = len(heights)
    ring = [(0, 1, 0, count + 3, 1, 1, "whole"), (count + 1, 0, 0, 1, 1, 3, "whole"), (0, 0, 1, 1, 3, 1, "whole")]
    return ring + [(1 + at, 0, 1, 1, 1, height) for at, height in enumerate(heights)]


def check_row_by_turns(count):
    ended = timing.run(make_row([2, 1] * (count // 2)), within=SECONDS)
    cycle = " hides ".join(map(str, [2, 0, 1, *range(count + 2, 1, -1)]))
    assert (ended.exit_code, ended.stdout) == (1, "")
    assert ended.stderr == f"isosort: line 3: 2 can't be kept whole, because {cycle}\n"


def check_drawn_row(axes, rng):
    """The view treats the three axes alike, so the row can run along any of them."""
    tallest, unit = rng.randint(2, 4), rng.choice((1, 16))
    print(axes, tallest, unit)
    row = make_row([rng.randint(1, tallest) for _ in range(3000)])
    fields = [*axes, *(3 + axis for axis in axes)]
    boxes = [(*(unit * box[field] for field in fields), *box[6:]) for box in row]
    rng.shuffle(boxes)

    last_mark = max(at for at, box in enumerate(boxes) if "whole" in box)
    ended = timing.run(boxes, *rng.choice(([], ["--walkable"])), within=SECONDS)
    assert (ended.exit_code, ended.stdout) == (1, "")
    assert ended.stderr.startswith(f"isosort: line {last_mark + 1}: {last_mark} can't be kept whole")


rng = random.Random(1)
for axes in itertools.permutations(range(3)):
    check_drawn_row(axes, rng)

check_row_by_turns(2000)
check_row_by_turns(3000)
