# isosort

isosort works out the order in which to draw the objects of an isometric scene, such as a town in a role-playing game. You give it a box for each object, and it lists them from back to front. Sometimes objects each cover the next, and no order looks right. isosort finds those cycles, and cuts some of their objects into pieces that do have an order. It also says where a walking character would need further cuts.

## An example
The file examples/pinwheel.txt has three bars, each of which hides part of the next:

    # name  x y z  width depth height
    beam    0 1 0  3 1 1
    post    1 0 0  1 1 3
    rail    0 0 1  1 3 1

From this folder, build the program and run it on that file:

    stet build -o isosort
    ./isosort examples/pinwheel.txt

It prints:

    Drawing order, back to front:
      object  x  y  z  width  depth  height
      post    1  0  0      1      1       1  piece 1 of 2
      beam    0  1  0      3      1       1
      rail    0  0  1      1      3       1
      post    1  0  1      1      1       2  piece 2 of 2

    Objects in cycles:
      beam, post, rail

    Cuts:
      post at z=1, because post hides rail hides beam hides post

    Further cuts for a 1x1x2 character:
      rail at y=1
        when it stands at 2<=x<3 -1<y<=0 z=0, where 2<=x-y<3

So cut the post in two at z=1, and draw the four pieces in that order. The last section says that while a character stands in one small area, the rail has to be cut as well.

Add `--format json` to get the answer for a game to read, or `--format svg` to get a picture of it. Add `--walkable` to have the character's cuts made too, so that one set of pieces works wherever it stands. There's a larger scene to try in examples/market.txt.

## How far you can trust it
It's proved that the pieces of each object fill its box exactly, and that the places listed for the character are just those where it can stand and no order would look right.

Every run checks its own answer, by checks that are proved to miss nothing. They make sure that the nearer of two overlapping pieces is drawn later, that only objects in cycles are split, and that with `--walkable` the characters always have an order.

It's only tested that the cuts listed for a place are enough, that the answer is printed correctly, and that the program is quick and doesn't crash or hang. The full lists are under [What's proved and what's tested](#whats-proved-and-whats-tested).

## A scene
Each line has an object's name, its lowest corner and its size, in whole numbers. No two objects have the same name, and `#` starts a comment. With no file, or with `-`, the scene is read from standard input.

On screen, x runs down to the right, y down to the left, and z up. A point hides another if it's further along all three by the same amount. So a unit of height is as tall on screen as a floor tile's diamond, whatever shape the diamond is. Boxes may touch, but not share space.

### Where the character stands
The character can stand on the ground at z=0, and on top of any object. isosort doesn't ask whether it could get there, so these count too:
- **Every roof,** however high, and even if only a sliver of it is underfoot.
- **z=0 above a sunken floor,** where the character would be in mid-air. So put the top of your lowest floor at z=0.

Such a place is listed like any other. It can get an object cut with `--walkable`, or a scene refused for its marks.

### Keeping an object whole
To mark an object that mustn't be cut, put the word `whole`, in lower case, after its height and before any comment:

    rail 0 0 4  1 3 1  whole  # it swings

That object is never cut, whether for the scene or for a character, and others in its cycles are cut in its place. It's still listed under "Objects in cycles" and named in the reason for a cut. The answer doesn't show the marks, and `is_whole` in JSON only says that a cut is of an object that hadn't been cut before.

Sometimes no cuts of the unmarked objects, along objects' faces, would be enough. The scene is then refused, with the first mark that can't be kept along with those above it. Take that mark off, or move something. With all three objects of examples/pinwheel.txt marked, it says:

    isosort: line 4: rail can't be kept whole, because rail hides beam hides post hides rail

It's also refused if marked objects would leave the character with no order somewhere that it can stand, with or without `--walkable`. The message then names the character.

## The answer
As in the example, the answer gives the drawing order, the objects that are in cycles, the cuts that were made for those, and the further cuts for a character.

- Each cut is made for a cycle that's still there, but they aren't always the fewest possible.
- The character is a box, 1x1x2 unless an option such as `--character 2x2x3` (or `-c`) says otherwise, and is never cut. Without `--walkable`, only the last `--character` counts. The character glides, so it can be at any x and y, whole or not.
- A place gives the positions of the character's lowest corner. Its bounds are whole numbers, and each is included (`<=`) or left out (`<`). So `2<=x<3` has 2 and 2.99 but not 3, and `x=2` is that one value. `where 2<=x-y<3` narrows a place that has a slanted side.
- Without `--walkable`, further cuts are only listed, and aren't made in the drawing order. Anywhere else that the character can stand, some order of the same pieces suits it, though a game may have to sort them again.
- `--format json` has the same answer, under `order`, `cycles`, `cuts`, `character` and `further_cuts`. A place has `x`, `y`, `z`, and `x_minus_y` if it has a slanted side. `2<=x<3` is `{"first":2,"last":3,"includes_first":true,"includes_last":false}`, and a single value includes both ends.
- `--format svg` paints it, with split objects in color and the character's places in red. The red patches don't show which ends are left out.

The program exits with 1 for a mistake in the scene, and names the first line that's wrong. Marks that can't be kept count as one, if there's no other. It exits with 2 for a wrong option, a file that can't be read or an `--at` where the character can't stand, 3 if the answer couldn't be written, and 141 if a pipe's reader went away.

## One set of pieces for all the characters
`--walkable` makes the characters' cuts in the drawing order. Then wherever any of them can stand, the same pieces have an order that looks right. Give `--character` once for each size. They're taken in that order, each alone in the scene, and a repeated size counts once.

`--at X,Y,Z` adds how to draw the first character with its lowest corner there. X and Y may have up to three decimal places, and Z is whole. The file examples/rail.txt has `rail 1 0 2 1 4 1` and `post 2 0 0 1 1 5`, which are only in a cycle when the character is between them:

    ./isosort examples/rail.txt --walkable --at 1.5,1.25,0

It prints:

    Drawing order, back to front:
      object  x  y  z  width  depth  height
      rail    1  0  2      1      1       1  piece 1 of 2
      post    2  0  0      1      1       5
      rail    1  1  2      1      3       1  piece 2 of 2

    Objects in cycles: none

    Cuts: none

    Cuts for characters:
      rail at y=1, for a 1x1x2 character

    For a 1x1x2 character at x=1.5 y=1.25 z=0:
      last piece that it hides: post
      pieces to move after it: none

- The scene's own cycles and cuts stay as they are, and the characters' cuts divide those pieces further. They're listed by object, and each object's in the order made.
- If both halves of a character's cut are in the order, joining them would leave some character, somewhere, with no order that looks right. The cuts still aren't always the fewest possible.
- The character is drawn just after the last piece that it hides, or first if there's none. The pieces to move are drawn just after the character, in their order.
- In JSON, `characters` and `character_cuts` replace `character` and `further_cuts`. `--at` adds `character_at`, whose `slot` counts the pieces up to and including the last one hidden, and whose `moved` has positions in `order`, from 0.
- The picture shows no places. With `--at`, it paints that frame, with the character in red.

### Placing a character in a game
A game ships the order from `--walkable`, and works out each frame as `--at` does. Here a box is `(x, y, z, width, depth, height)`, and `order` is the pieces' boxes.

```python
def hides(near, far):
    # Slide `far` toward the viewer. Does it reach `near` on every axis before it has passed it on any?
    reached = max(near[axis] - (far[axis] + far[axis + 3]) for axis in range(3))
    passed = min((near[axis] + near[axis + 3]) - far[axis] for axis in range(3))
    return max(reached, 0) < passed

def place(character, order):
    slot = max((turn + 1 for turn, piece in enumerate(order) if hides(character, piece)), default=0)
    moved = []
    for turn, piece in enumerate(order[:slot]):
        if hides(piece, character) or any(hides(piece, order[other]) for other in moved):
            moved.append(turn)
    return slot, moved

def back_to_front(character, order):
    slot, moved = place(character, order)
    staying = [piece for turn, piece in enumerate(order[:slot]) if turn not in moved]
    return staying + [character] + [order[turn] for turn in moved] + order[slot:]
```

Boxes whose outlines only touch don't hide each other, and rounding can change that. So to agree with `--at` exactly, keep every number as a whole count of thousandths. This places one character at a time, and only where it can stand.

## Speed
In an ordinary town, time and memory grow with the number of pairs that overlap on screen, however long its fences are. With `--walkable`, it takes about twice as long as a run without it for each character, added together. These times are for one core, and the default character.

| A town with one long fence in each street | Objects | Time | With `--walkable` | Memory |
|-|-|-|-|-|
| Its houses are all alike | 100,000 | 0.9 s | 1.6 s | 240 MB |
| Its houses are of uneven sizes | 100,000 | 1.5 s | 3.2 s | 240 MB |
| Its houses are all alike | a million | 10 s | 18 s | 2.1 GB |

Time grows faster than that where very many objects are tangled together:

| Scene | Objects | Time | With `--walkable` |
|-|-|-|-|
| A scaffold of 12 by 12 bars along each axis | 432 | 1.9 s | 3.4 s |
| The same, with its uprights marked | 432 | 5.4 s | 12 s |
| A scaffold of 16 by 16 | 768 | 12 s | 24 s |
| A scaffold of 25 by 25 | 1,875 | 150 s | 10 minutes |
| A flat lattice of 400 long beams over 400 more | 800 | 1.3 s | 9 s |
| One beam that's in 50,000 cycles | 100,000 | 30 s | 33 s |
| A deck that's covered in crates, with 250 cycles along its edge | a million | 10 s, and more in some layouts | 19 s |
| One cycle through a row of crates, which its marks leave no way to break | 3,000 | 0.6 s to refuse it | 0.6 s |
| The same, with a longer row | 10,000 | 7.5 s to refuse it | 7.5 s |
| A town whose fences catch the character in cycles with a whole street | 100,000 | 8 s | 28 s |
| The same, as one street | 5,000 | 6 s | 17 s |

The last two are what happens where a long fence hides the houses along it, each house hides the one before, and the character can overlap both the fence and a house. An example is a wall that's built against a row of houses, with alleys just wide enough to step into from its top. Such a town doesn't count as ordinary. Each of those places takes time for the rest of its street, so give that fence in shorter lengths.

## What's proved and what's tested
The proofs cover the answer before it's written as text, JSON or SVG. They rule out a wrong answer, but not a crash or a hang. The main claims are in src/solver.stet and src/scene.stet.

Below, the character "can stand" wherever it's on the ground or on a piece, and inside none, at any fraction of a unit.

**Proved**
- The program says that one box hides another exactly when some line of sight from the viewer passes through the inside of the first and then the second.
- If a scene can be read, each line that isn't blank or a comment becomes one object, with the name, corner, size and mark that it gives. No two have the same name.
- Such a scene is refused if two of its boxes share space. The line at fault is the first whose box shares space with one above it.
- Otherwise it can only be refused for a `whole` mark, with the line and the name of a marked object. That the mark really can't be kept is only tested.
- The pieces that the drawing order lists under an object's name fill its box exactly. They're numbered in the order drawn, as in "piece 1 of 2".
- Each cut under "Cuts" is along a plane where some object has a face.
- Without `--walkable`, a position is among the character's places exactly when it can stand there and no order of the pieces and the character would look right. No position is in two places. That the cuts listed for a place mend it is only tested.
- Unless the scene is refused, `--at` is answered exactly when the character can stand there. If it can't, the reason given is the first object in the scene that it shares space with, or else that it has nothing to stand on.
- The answer to `--at` follows the rule under "One set of pieces for all the characters", and drawing that way looks right.

**Checked on every run,** by checks that are proved to miss nothing. If one failed, the program would print no answer.
- Wherever two pieces overlap on screen, the nearer one is drawn later.
- An object is only split if it takes part in a cycle, among the objects alone or, with `--walkable`, with one of the characters at a position where it can stand.
- A marked object is drawn in one piece, and no listed cut is of it, whether for the scene or for a character. This is the check that refuses a scene whose marks can't all be kept.
- With `--walkable`, wherever any of the characters can stand, the pieces have an order that looks right.
- Each cut under "Cuts for characters" is along a plane where some object has a face.

**Only tested**
- That every scene whose boxes don't share space gets an answer, or is refused for a mark, with no crash or hang. The tests include crowded scenes, the largest numbers and a town of 100,000 objects.
- That marks get a scene refused only if no cuts along objects' faces could keep them, and which mark is named. These are compared with a model that cuts every unmarked object along every face.
- That a mark on an object that's in no cycle, alone or with a character, changes nothing.
- Which objects are in cycles, and how they're grouped. These are compared with a model that paints unit cubes.
- That making the listed cuts gives the pieces in the order, and that the cycle given for each is real.
- That the further cuts for a place are enough, and are along objects' faces. Small scenes are tried at every quarter of a unit. With large numbers, each place is tried at and beside its corners, and at a few other positions.
- That no character's cut is needless. Each one whose halves are both in the order is joined again, and small scenes are then tried at every quarter of a unit.
- That `--walkable` keeps the scene's own cycles and cuts, which character a cut names, and the order that the cuts are listed in.
- That the two examples on this page print what it shows, and that its code for a game agrees with `--at`.
- That the program is quick. Scripts time drawn towns against ones with short fences, `--walkable` on scaffolds against a plain run, and the refusal of long rows.
- That no place is empty, that its ranges are the narrowest that hold it, and that x-y is only given where it rules something out.
- Which lines can be read, what the messages say, and which mistake is reported if some line can't be read or repeats a name. The choice of mistake is compared with a model that reads from the top.
- The options, the exit codes, reading a position, handing the scene and the characters to the proved code, and writing the report as text, JSON or SVG.

## Working on it
`stet prove --thorough` proves the claims, and `stet test --thorough --scripts` runs the tests. A module's tests are beside it in src/. Those of the whole command are in src/main.tests and src/command/, and the scripts in test/ run the built program on large scenes.

[NOTES.md](NOTES.md) has the rules that must always hold, and the details that this page leaves out. [GLOSSARY.md](GLOSSARY.md) explains the words that the code uses.
