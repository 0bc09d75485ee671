#!/usr/bin/env python3
# An ordinary town takes time in step with its size, however long its fences are.
import collections
import random

import program
from program import Box

# Walls along the whole town divide it into `districts`, unless that's 0. `unit` is how many times
# finer its grid is.
Style = collections.namedtuple(
    "Style", "is_uneven fence_height is_marked districts floor unit is_along_y is_shuffled character walkable")
CHOICES = Style((False, True, True), (1, 1, 3), (False, True), (0, 1, 3), (None, "slab", "tiles"), (1, 16),
                (False, True), (False, True), ((1, 1, 2), (2, 2, 3), (3, 2, 4)), ([], ["--walkable"]))


def check_fence_in_each_street():
    count = 316
    houses = [Box(5 * i, 8 * j, 0, 4, 4, 6) for j in range(count) for i in range(count)]
    long = [Box(0, 8 * j + 6, 0, 5 * count, 1, 1) for j in range(count)]
    short = [Box(5 * i, 8 * j + 6, 0, 5, 1, 1) for j in range(count) for i in range(count)]
    for options, last in (([], "Further cuts for a 1x1x2 character"), (["--walkable"], "Cuts for characters")):
        usual = program.answer(houses + short, *options).seconds
        answer = program.answer(houses + long, *options, within=2 * usual).stdout
        assert answer.endswith(f"Objects in cycles: none\n\nCuts: none\n\n{last}: none\n")


def draw_styles(count, rng):
    """Each choice comes up in its share of the styles."""
    columns = [rng.sample(choices * (count // len(choices)), count) for choices in CHOICES]
    return [Style(*row) for row in zip(*columns)]


def make_town(style, streets, houses, longest):
    """Each street has about that many houses. Its fences and walls are in lengths of at most `longest`."""
    rng = random.Random(1)

    def pick(least, usual, most):
        return rng.randint(least, most) if style.is_uneven else usual

    width, depth = 6 * houses // max(style.districts, 1), 10 * streets
    lefts = [(width + 3) * district for district in range(max(style.districts, 1))]
    boxes = []
    for left in lefts:
        for y in range(0, depth, 10):
            x = left
            while x + 6 <= left + width:
                boxes.append(Box(x, y + pick(0, 1, 1), 0, pick(3, 4, 6), pick(3, 4, 5), pick(3, 6, 9)))
                x += boxes[-1][3] + pick(0, 1, 3)
            start, end = left + pick(0, 0, 9), left + width - pick(0, 0, 9)
            boxes += [Box(x, y + 8, 0, min(longest, end - x), 1, style.fence_height, style.is_marked)
                      for x in range(start, end, longest)]

    right = lefts[-1] + width + 3
    if style.districts:
        boxes += [Box(x - 2, y, 0, 1, min(longest, depth - y), 5)
                  for x in lefts + [right] for y in range(0, depth, longest)]
    if style.floor == "slab":
        boxes.append(Box(-10, -10, -1, right + 20, depth + 20, 1))
    if style.floor == "tiles":
        boxes += [Box(x, y, -1, 10, 10, 1) for x in range(-10, right, 10) for y in range(0, depth, 10)]
    if style.is_shuffled:
        rng.shuffle(boxes)

    axes = (1, 0, 2) if style.is_along_y else (0, 1, 2)
    return [box.turned(axes).scaled(style.unit) for box in boxes]


def check_town(style, streets, houses):
    """It keeps up with a town that's a quarter of the size, and whose fences are short."""
    print(style)
    options = ["-c", "x".join(str(style.unit * side) for side in style.character), *style.walkable]
    quarter = program.answer(make_town(style, streets // 2, houses // 2, 5), *options).seconds
    program.answer(make_town(style, streets, houses, 10**9), *options, within=2 * 4 * quarter)


check_fence_in_each_street()
for style in draw_styles(12, random.Random(1)):
    check_town(style, 200, 200)

# These fences are tall enough to hide their houses, and the character is deep enough to reach both.
for is_along_y in (False, True):
    check_town(Style(True, 5, False, 0, None, 1, is_along_y, False, (2, 4, 3), []), 2, 25_000)
