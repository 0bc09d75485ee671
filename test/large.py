#!/usr/bin/env python3
# Checks the built program's answers for scenes that are too large for the other tests:
# - a town of over 100,000 objects, in every format, with --walkable and with marks;
# - a lattice whose beams are each cut many times;
# - thousands of places that are wholly between cells;
# - a pile of boxes that all share space, which has to be refused quickly;
# - the largest numbers that a scene and a character can have.
import itertools
import random
import xml.etree.ElementTree as ElementTree

import program
from program import Box

SIDE = 300
# The triangles of the screen that a unit cube covers, from its corner at (x - z, y - z).
TRIANGLES = [(0, 0, 0), (0, 0, 1), (-1, -1, 0), (-1, -1, 1), (-1, 0, 1), (0, -1, 0)]


def cells(box):
    x, y, z, width, depth, height = box.numbers()
    return itertools.product(range(x, x + width), range(y, y + depth), range(z, z + height))


def with_marks(boxes, names):
    return [box._replace(is_marked=name in names) for name, box in enumerate(boxes)]


def picture(boxes, *options):
    return ElementTree.fromstring(program.answer(boxes, *options, "--format", "svg").stdout)


def make_town():
    """Returns floor tiles, walls, posts, huts and beams, and which of them has each cell."""
    rng = random.Random(1)
    tries = [Box(x, y, -1, 1, 1, 1) for x in range(SIDE) for y in range(SIDE)]
    for _ in range(SIDE * SIDE // 3):
        length, lift = rng.randint(2, 7), rng.randint(1, 3)
        shapes = [(0, length, 1, 1), (0, 1, length, 2), (0, 1, 1, length), (0, 3, 3, 3),
                  (lift, length, 1, 1), (lift, 1, length, 1)]
        tries.append(Box(rng.randrange(SIDE), rng.randrange(SIDE), *rng.choice(shapes)))

    boxes, owner = [], {}
    for box in tries:
        if not any(cell in owner for cell in cells(box)):
            owner.update((cell, len(boxes)) for cell in cells(box))
            boxes.append(box)
    return boxes, owner


def check_painting(order, owner):
    """Paints the pieces cube by cube, in the order given. No cube may be painted over a nearer one."""
    unpainted, painted = dict(owner), {}
    for piece, box in zip(order, program.boxes_in(order)):
        for x, y, z in cells(box):
            assert unpainted.pop((x, y, z)) == int(piece["object"]), piece
            for across, down, half in TRIANGLES:
                triangle = (x - z + across, y - z + down, half)
                assert painted.get(triangle, x + y + z) <= x + y + z, piece
                painted[triangle] = x + y + z
    assert not unpainted


def check_town(boxes, owner):
    answer = program.json_answer(boxes)
    assert len(answer["cuts"]) > 50 and len(answer["further_cuts"]) > 50
    assert len(answer["order"]) == len(boxes) + len(answer["cuts"])

    in_cycles = {name for group in answer["cycles"] for name in group}
    for piece in answer["order"]:
        assert piece["pieces"] == 1 or piece["object"] in in_cycles, piece
    check_painting(answer["order"], owner)

    assert program.answer(boxes).stdout.count(", because ") == len(answer["cuts"])
    assert len(picture(boxes)) > 3 * len(answer["order"])


def check_walkable_town(boxes, owner):
    """Taken as a scene of their own, the pieces need no cuts for any of the characters."""
    sizes = ["1x1x2", "2x2x3", "2x1x2"]
    answer = program.json_answer(boxes, "--walkable", *(f"-c{size}" for size in sizes))
    assert {made["character"] for made in answer["character_cuts"]} == set(sizes)
    assert len(answer["order"]) == len(boxes) + len(answer["cuts"]) + len(answer["character_cuts"])
    check_painting(answer["order"], owner)

    pieces = program.boxes_in(answer["order"])
    for size in sizes:
        text = program.answer(pieces, "-c", size).stdout
        assert text.endswith(f"Cuts: none\n\nFurther cuts for a {size} character: none\n")


def objects_cut(answer):
    cuts = [made["cut"] for made in answer["cuts"] + answer.get("character_cuts", [])]
    cuts += [cut for group in answer.get("further_cuts", []) for cut in group["cuts"]]
    return {int(cut["object"]) for cut in cuts}


def refusal_with_marks_above(boxes, end):
    message = program.refusal(with_marks(boxes, range(end)))
    assert "can't be kept whole" in message
    return message


def check_marked_town(boxes, owner):
    """The tiles and the posts can all stay whole, but not the whole town."""
    marked = {name for name, box in enumerate(boxes) if box.width == box.depth == 1}
    for options in ([], ["--walkable"]):
        assert objects_cut(program.json_answer(boxes, *options)) & marked
        answer = program.json_answer(with_marks(boxes, marked), *options)
        assert not objects_cut(answer) & marked
        assert all(piece["pieces"] == 1 for piece in answer["order"] if int(piece["object"]) in marked)
        check_painting(answer["order"], owner)

    # The marks below the line at fault make no difference, and those above it only stop a character.
    message = refusal_with_marks_above(boxes, len(boxes))
    line_number = int(message.split()[2].rstrip(":"))
    assert "character" not in message
    assert refusal_with_marks_above(boxes, line_number).startswith(f"isosort: line {line_number}: ")
    assert "character" in refusal_with_marks_above(boxes, line_number - 1)


def check_lattice():
    """Long beams need a cut wherever they cross, so each is cut many times."""
    count = 150
    boxes = [Box(0, 6 * at, 0, 6 * count, 1, 1) for at in range(count)]
    boxes += [Box(6 * at, 0, 1, 1, 6 * count, 1) for at in range(count)]
    answer = program.json_answer(boxes, "--walkable")
    assert len(answer["character_cuts"]) == count * (count - 1)


def check_places_between_cells():
    """Each rail and post catches the character, but never at a whole position."""
    corners = [(8 * x, 8 * y) for x in range(SIDE // 2) for y in range(SIDE // 2)]
    boxes = [box for x, y in corners for box in (Box(x + 1, y, 2, 1, 4, 1), Box(x + 2, y, 0, 1, 1, 5))]
    expected = "".join(
        f"  {2 * number} at y={y + 1}\n    when it stands at {x + 1}<x<{x + 2} {y + 1}<=y<{y + 2} z=0,"
        f" where {x - y}<x-y<{x - y + 1}\n" for number, (x, y) in enumerate(corners))
    assert program.answer(boxes).stdout.endswith("Further cuts for a 1x1x2 character:\n" + expected)


def check_largest_numbers():
    most = 10**15
    third = most // 3
    boxes = [Box(x, y, z, most, most, most) for x, y, z in itertools.product((-most, most), repeat=3)]
    boxes += [Box(0, third, 0, most, third, third), Box(third, 0, 0, third, third, most),
              Box(0, 0, third, third, most, third)]
    for character in ("1x1x2", f"{most}x{most}x{most}"):
        answer = program.json_answer(boxes, "--character", character)
        assert answer["cycles"] == [["8", "9", "10"]] and len(answer["cuts"]) == 1
        picture(boxes, "--character", character)

        answer = program.json_answer(with_marks(boxes, {8}), "--character", character)
        assert len(answer["cuts"]) == 1 and 8 not in objects_cut(answer)

        walkable = ["--walkable", "-c", character, "-c", f"{third}x{third}x{2 * third}"]
        for position in (f"-{most},{most - 1}.999,0", f"{most},-{most - 1}.001,0"):
            answer = program.json_answer(boxes, *walkable, "--at", position)
            assert len(answer["cuts"]) == 1 and answer["character_cuts"] and "character_at" in answer
            picture(boxes, *walkable, "--at", position)


def check_pile():
    """Every box of the pile shares space with every tile, so comparing them all would take minutes."""
    tiles = [f"tile-{x}-{y} {x} {y} 0 1 1 1\n" for x in range(SIDE) for y in range(SIDE)]
    pile = [f"pile-{number} 0 0 0 {SIDE} {SIDE} 1\n" for number in range(len(tiles))]
    expected = f"isosort: line {len(tiles) + 1}: pile-0 shares space with tile-0-0 on line 1\n"
    for ending in ("", "nonsense\n"):
        assert program.refusal("".join(tiles + pile) + ending, within=60) == expected


town = make_town()
check_town(*town)
check_walkable_town(*town)
check_marked_town(*town)
check_lattice()
check_places_between_cells()
check_pile()
check_largest_numbers()
