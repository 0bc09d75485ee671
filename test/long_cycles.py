#!/usr/bin/env python3
# A long cycle that its marks leave no way to break is refused without a long wait.
import timing


def make_row(heights, beam_mark=("whole",)):
    """A beam, a post and a rail make one cycle with a row of crates."""
    count = len(heights)
    ring = [(0, 1, 0, count + 3, 1, 1, *beam_mark), (count + 1, 0, 0, 1, 1, 3, "whole"), (0, 0, 1, 1, 3, 1, "whole")]
    return ring + [(1 + at, 0, 1, 1, 1, height) for at, height in enumerate(heights)]


def check_row_by_turns(count):
    # The ticket gives about 2 s, and this leaves room for a slower machine.
    ended = timing.run(make_row([2, 1] * (count // 2)), within=4)
    cycle = " hides ".join(map(str, [2, 0, 1, *range(count + 2, 1, -1)]))
    assert (ended.exit_code, ended.stdout) == (1, "")
    assert ended.stderr == f"isosort: line 3: 2 can't be kept whole, because {cycle}\n"


check_row_by_turns(2000)
check_row_by_turns(3000)
