# isosort

Works out the order to draw an isometric scene in. Sometimes objects each cover the next, and no order looks right. isosort finds those cycles and cuts some of their objects along grid planes. It also lists the places where a walking character would need further cuts.

    stet build -o isosort
    ./isosort examples/market.txt
    ./isosort examples/market.txt --format svg > market.svg
    ./isosort examples/market.txt --format json --character 3x2x3

## A scene
Each line has an object's name, its lowest corner and its size, in whole numbers. `#` starts a comment. With no file, or with `-`, the scene is read from standard input.

    # name  x y z  width depth height
    beam    0 1 0  3 1 1
    post    1 0 0  1 1 3
    rail    0 0 1  1 3 1

On screen, x runs down to the right, y down to the left, and z up. A point hides another if it's further along all three by the same amount. So a unit of height is as tall on screen as a floor tile's diamond, whatever shape the diamond is. Boxes may touch, but not share space.

## The answer

    Drawing order, back to front:
      object  x  y  z  width  depth  height
      post    1  0  0      1      1       1  piece 1 of 2
      beam    0  1  0      3      1       1
      rail    0  0  1      1      3       1
      post    1  0  1      1      1       2  piece 2 of 2

    Objects in cycles:
      beam, post, rail

    Cuts:
      post at z=1, because post hides rail hides beam hides post

    Further cuts for a 1x1x2 character:
      rail at y=1
        when it stands at 2<=x<3 -1<y<=0 z=0, where 2<=x-y<3

- Each cut is made for a cycle that's still there, but they aren't always the fewest possible.
- The character is a box, 1x1x2 unless `--character` says otherwise, and is never cut. It glides, so it can be at any x and y, whole or not.
- A place gives the positions of the character's lowest corner. Its bounds are whole numbers, and each is included (`<=`) or left out (`<`). So `2<=x<3` has 2 and 2.99 but not 3, and `x=2` is that one value. `where 2<=x-y<3` narrows a place that has a slanted side.
- Further cuts are only listed, and aren't made in the drawing order. Anywhere else that the character can stand, some order of the same pieces suits it, though a game may have to sort them again.
- `--format json` has the same answer, under `order`, `cycles`, `cuts`, `character` and `further_cuts`. A place has `x`, `y`, `z`, and `x_minus_y` if it has a slanted side. `2<=x<3` is `{"first":2,"last":3,"includes_first":true,"includes_last":false}`, and a single value includes both ends.
- `--format svg` paints it, with split objects in color and the character's places in red. The marks don't show which ends are left out.

It exits with 1 for a mistake in the scene, and names the first line that's wrong. It exits with 2 for a wrong option or a file that can't be read, 3 if the answer couldn't be written, and 141 if a pipe's reader went away.

In an ordinary town, time and memory grow with the number of pairs that overlap on screen. One of 100,000 objects takes about a second and 150 MB, and one of a million about 10 seconds and 1.6 GB. Time grows faster than that where very many objects are tangled together:

| Scene | Objects | Time |
|-|-|-|
| One beam that's in 50,000 cycles | 100,000 | 30 s |
| A scaffold of 25 by 25 bars along each axis | 1,875 | 35 s or more, at some spacings |
| A deck that's covered in crates, with 250 cycles along its edge | a million | 70 s or more, in some layouts |

## How sure it is
The proofs run from the scene's lines to the report, which is the answer before it's written as text, JSON or SVG. They're about runs that finish, so they rule out a wrong answer and not a crash. The main claims are in src/solver.stet and src/scene.stet.

**Proved**
- The test for "hides" is true exactly when some line of sight meets the inside of one box and then the other.
- When a scene is read, each line that isn't blank or a comment becomes one object, with the name, corner and size that it gives. No two have the same name.
- A scene that has been read is refused exactly when two of its boxes share space. The line at fault is the first whose box shares space with one above it.
- The report's order has the pieces that were sorted, in that order, each with its object's name, its own corner and size, and the right "piece 1 of 2".
- The pieces under an object's name fill its box exactly.
- Each cut that's listed under "Cuts" is along a plane where some object has a face.
- A position, whole or at any fraction of a unit, is among the character's places exactly when it can stand there, on the ground or on a piece and inside none, and no order of the pieces and the character would look right.
- No position is in two places.

**Checked on every run,** by checks that are proved to miss nothing. If one failed, the program would stop and print no answer.
- Wherever two pieces overlap on screen, the nearer one is drawn later.
- An object is only split if it takes part in a cycle.

**Only tested**
- That every scene whose boxes don't share space gets an answer, with no crash or hang. The tests include crowded scenes, the largest numbers and a town of 100,000 objects.
- Which objects are in cycles, and how they're grouped. These are compared with a model that paints unit cubes.
- That making the listed cuts gives the pieces in the order, and that the cycle given for each is real.
- That the further cuts for a place are enough, and are along objects' faces. Small scenes are tried at every quarter of a unit. With large numbers, each place is tried at and beside its corners, and at a few other positions.
- That no place is empty, that its ranges are the narrowest that hold it, and that x-y is only given where it rules something out.
- Which lines can be read, what the messages say, and which mistake is reported if some line can't be read or repeats a name. The choice of mistake is compared with a model that reads from the top.
- The options, the exit codes, handing the scene and the character to the proved code, and writing the report as text, JSON or SVG.
