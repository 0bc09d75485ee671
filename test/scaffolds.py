#!/usr/bin/env python3
# Even in a tangled scene, --walkable takes at most ten times as long as a run without it.
import random

import program
from program import Box


def make_scaffold(count, step, marked):
    """`marked` is the axis whose bars are marked, if any."""
    length = step * count
    crossings = [(step * i, step * j) for i in range(count) for j in range(count)]
    return [bar for a, b in crossings for bar in (
        Box(0, a, b, length, 1, 1, is_marked=marked == "x"),
        Box(a, 0, b + 1, 1, length, 1, is_marked=marked == "y"),
        Box(a + 1, b + 1, 0, 1, 1, length, is_marked=marked == "z"))]


def count_cuts_in_time(boxes, *options):
    plain = program.answer(boxes, *options).seconds
    return program.answer(boxes, "--walkable", *options, within=10 * plain).stdout.count(" character\n")


def check_drawn_scaffold(marked, rng):
    step, share = rng.randint(3, 6), rng.choice((1, 0.9))
    character = rng.choice(("1x1x2", "2x1x2", "1x1x3", "2x2x3"))
    print(marked, step, share, character)
    boxes = [bar for bar in make_scaffold(9, step, marked) if rng.random() < share]
    assert count_cuts_in_time(boxes, "-c", character) > 0


rng = random.Random(1)
for marked in 3 * (None, "x", "y", "z"):
    check_drawn_scaffold(marked, rng)

assert count_cuts_in_time(make_scaffold(12, 4, None)) == 969
assert count_cuts_in_time(make_scaffold(12, 4, "z")) == 1610
