#!/usr/bin/env python3
# Runs the code that README.md gives to games, and compares it with --at in the built program, $PROGRAM.
import json
import pathlib
import random

import program

README = pathlib.Path(__file__).resolve().parent.parent / "README.md"
SCENE = """
    fence 0 4 0 9 1 1
    sign 1 5 0 1 1 2
    barrel 6 1 0 1 1 1
    well 9 6 0 1 1 1
    rail 1 7 2 1 4 1
    post 2 7 0 1 1 5
"""

game = {}
exec(README.read_text().split("```python\n")[1].split("```")[0], game)

rng = random.Random(1)
moves = []
for _ in range(500):
    x, y = (rng.randrange(0, 11_000, rng.choice((1, 250))) for _ in "xy")
    position = f"{x / 1000:.3f},{y / 1000:.3f},0"
    ended = program.run(SCENE, "--walkable", "--format", "json", "--at", position)
    if ended.exit_code == 2 and "shares space with" in ended.stderr:
        continue

    assert ended.exit_code == 0, ended.stderr
    answer = json.loads(ended.stdout)
    order = [box.scaled(1000).numbers() for box in program.boxes_in(answer["order"])]
    character = (x, y, 0, 1000, 1000, 2000)
    slot, moved = game["place"](character, order)
    assert answer["character_at"] == {"slot": slot, "moved": moved}, position

    frame = game["back_to_front"](character, order)
    assert sorted(frame) == sorted(order + [character])
    assert not any(game["hides"](far, near) for turn, far in enumerate(frame) for near in frame[turn + 1:])
    moves.append(len(moved))

assert len(moves) > 100 and max(moves) > 1
