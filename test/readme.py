#!/usr/bin/env python3
# Runs README.md's examples, and compares the code that it gives to games with --at.
import json
import pathlib
import random
import re
import textwrap

import program

PROJECT = pathlib.Path(__file__).resolve().parent.parent
README = (PROJECT / "README.md").read_text()
SCENE = """
    fence 0 4 0 9 1 1
    sign 1 5 0 1 1 2
    barrel 6 1 0 1 1 1
    well 9 6 0 1 1 1
    rail 1 7 2 1 4 1
    post 2 7 0 1 1 5
"""


def check_examples():
    """An example is a command, the words "It prints:", and an indented answer."""
    examples = re.findall(r"    \./isosort (\S+)(.*)\n\nIt prints:\n\n((?:    .*\n|\n)+)", README)
    assert len(examples) == 2
    for path, options, shown in examples:
        printed = program.answer("", str(PROJECT / path), *options.split()).stdout
        assert printed + "\n" == textwrap.dedent(shown), path

    assert textwrap.indent((PROJECT / "examples/pinwheel.txt").read_text(), "    ") in README


def check_code_for_games():
    game = {}
    exec(README.split("```python\n")[1].split("```")[0], game)

    rng = random.Random(1)
    moves = []
    for _ in range(500):
        x, y = (rng.randrange(0, 11_000, rng.choice((1, 250))) for _ in "xy")
        position = f"{x / 1000:.3f},{y / 1000:.3f},0"
        ended = program.run(SCENE, "--walkable", "--format", "json", "--at", position)
        if ended.exit_code == 2 and "shares space with" in ended.stderr:
            continue

        assert ended.exit_code == 0, ended.stderr
        answer = json.loads(ended.stdout)
        order = [box.scaled(1000).numbers() for box in program.boxes_in(answer["order"])]
        character = (x, y, 0, 1000, 1000, 2000)
        slot, moved = game["place"](character, order)
        assert answer["character_at"] == {"slot": slot, "moved": moved}, position

        frame = game["back_to_front"](character, order)
        assert sorted(frame) == sorted(order + [character])
        assert not any(game["hides"](far, near) for turn, far in enumerate(frame) for near in frame[turn + 1:])
        moves.append(len(moved))

    assert len(moves) > 100 and max(moves) > 1


check_examples()
check_code_for_games()
