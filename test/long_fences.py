#!/usr/bin/env python3
# An ordinary town takes time in step with its size, however long its fences are.
import timing


def check_fence_in_each_street():
    count = 316
    houses = [(5 * i, 8 * j, 0, 4, 4, 6) for j in range(count) for i in range(count)]
    long = [(0, 8 * j + 6, 0, 5 * count, 1, 1) for j in range(count)]
    short = [(5 * i, 8 * j + 6, 0, 5, 1, 1) for j in range(count) for i in range(count)]
    for options, last in (([], "Further cuts for a 1x1x2 character"), (["--walkable"], "Cuts for characters")):
        usual = timing.answer(houses + short, *options).seconds
        answer = timing.answer(houses + long, *options, within=2 * usual).stdout
        assert answer.endswith(f"Objects in cycles: none\n\nCuts: none\n\n{last}: none\n")


check_fence_in_each_street()
