# Reviews
The bug below has since been fixed, and the owner has settled the questions.

## 2027-01-09, a second look (e0cf917)
One bug found.

### Bug: a town with a long fence in each street takes minutes
The scene is rows of houses, with one low fence along each row. It has no cycle, and needs no cuts.

    awk 'BEGIN { n = 316; for (j = 0; j < n; j++) {
      for (i = 0; i < n; i++) print "house-" i "-" j, 5*i, 8*j, 0, 4, 4, 6
      print "fence-" j, 0, 8*j+6, 0, 5*n, 1, 1 } }' | tmp/main > /dev/null

**It should take a second or two.** NOTES.md says that ordinary towns must be quick. README.md says that one of 100,000 objects takes about a second, and that time grows with the pairs that overlap on screen. This one has 100,172 objects and 298,305 such pairs, and nothing in it is tangled.

**It takes 75 s,** or 151 s with `--walkable`, and then reports no cycles and no cuts. The time grows with the square of the number of objects:

| n | Objects | Time | With each fence in lengths of 5 |
|-|-|-|-|
| 100 | 10,100 | 0.8 s | 0.2 s |
| 200 | 40,200 | 12 s | 0.5 s |
| 316 | 100,172 | 75 s | 1.4 s, for twice the objects and twice the pairs |
| 450 | 202,950 | 6 minutes | not run |

It doesn't depend on the regular grid. With houses of random sizes and gaps, 100,000 objects take 110 s, with or without one slab for a floor. Streets along y are as slow, and so is a town in pixels (28 s for 43,560 objects). The program was as slow before the `whole` mark.

### What else was tried
- The picture: the market was drawn and looked at, with and without `--at`. In 700 random frames, 210,000 points showed the object and the face that a ray from the viewer meets first. 2,900 red marks matched their places.
- 4,000 random scenes of up to 90 objects, with up to 6 characters. Without marks, all three formats match the program from before the ticket (93d8104) byte for byte, and three large towns are as quick. With marks, text and JSON agree, and `--walkable`'s pieces need no more cuts. Mirroring, moving, scaling or shuffling a scene never changed whether it's refused.
- About 30 odd command lines, 30 odd names in all three formats, UTF-16 and Latin-1, and a scene reached through a link or a pipe.
- Large stairs, towers, pyramids, terraces, orchards, bridges, cellars and a walled town. None took over 3 s.

### For the owner to decide
The four questions of the review below are still open. NOTES.md allows this one too.

**Should objects be cut, or a scene refused, for a place that no character can reach?** The artist can't say where the character walks, and an unmarked object that `--walkable` splits has to be redrawn in pieces.
- Every roof counts. With the houses `a 0 0 0 4 4 7`, `b 5 0 0 4 4 8` and `c 0 4 0 7 4 6`, `--walkable` splits b for a character on the edge of c's roof, 6 units up. With all three marked, the scene is refused. In a random town of 123 objects in pixels, all 12 cuts were for places on roofs.
- So does z=0 in mid-air. `floor 0 0 -6 8 8 1`, `rail 1 0 2 1 4 1 whole` and `post 2 0 -5 1 1 10 whole` are refused for a character that floats 5 units above the floor. Raise the scene by 5, and it needs no cuts.

## 2027-01-09, after the `whole` mark (3f4da36)
No bug found.

### What was tried
- 65,000 random scenes of up to 25 objects, most with marks, against a separate model that tries the character at every kind of position, whole or not. It checked the order, the cycles, all three lists of cuts, the places, needless cuts, `--at` and marks outside any cycle. For the 4,900 refusals, it checked that no cuts along faces would do, and that the right mark is named.
- For crashes and hangs alone: 150,000 runs on crowded scenes of up to 120 objects, in coarse and fine units, and 60,000 with numbers near 10^15, in all three formats. The pictures were parsed, but not looked at.
- About 50 large scenes, with and without `--walkable`: towns in tiles and in pixels, hills, storeys, roofs, shelves, long rails and huge characters, some with marks. A town of 980,000 objects took 11 s, or 20 s with `--walkable`. Only the scenes under 1 and 4 below were slow.
- `whole` as a name, in the wrong column and against a comment; odd line endings, numbers and names; an empty scene, the same scene twice and the program's own output as input; a folder, a closed input and a full disk.

### For the owner to decide
README.md or NOTES.md allows each of these, but each could hurt a user.

1. **Is `--walkable` allowed to take minutes on a small scaffold?** Tangled scenes may be slow, but README.md leads one to expect about 5 times a plain run, and its slow scaffold has 1,875 objects. These have far fewer, and take 18 to 56 times as long. Marks make it much worse, which README.md doesn't mention. For each i and j from 0 to k-1, with L = 4k, the scaffold has the bars `0 4i 4j L 1 1` and `4i 0 4j+1 1 L 1`, and the upright `4i+1 4j+1 0 1 1 L`.

   | k | Objects | Marked | Plain run | `--walkable` |
   |-|-|-|-|-|
   | 10 | 300 | the uprights | 2 s | 57 s |
   | 12 | 432 | none | 2 s | 36 s |
   | 12 | 432 | the uprights | 5 s | 5 minutes |
   | 16 | 768 | none | 11 s | 8 minutes |

2. **Should a scene that can be drawn get no order, because of a character that nobody asked for?** `rail 1 0 2 1 4 1 whole` with `post 2 0 0 1 1 5 whole` has no cycle, but with no options it's refused for the default character. No option leaves the character out. In the random scenes, 96% of the refusals were for a character. NOTES.md asks this too.

3. **Should an edit far away get a scene refused?** This scene is answered, with further cuts of the mast at z=8 and z=13. Delete the tower, and it's refused with `line 3: rail can't be kept whole`, since nothing else has a face at z=13. The same cuts would still look right, and the message gives no hint of the tower or the missing face. The ticket does ask for cuts along faces. The other choice is to allow any grid plane as a last resort.

       beam   1  4  7  11  1  1  whole
       post   9  2  2   2  1 13  whole
       rail   1 -4 10   2 12  1  whole
       mast   6  0  5   1  3  9
       tower 90  0  0   1  1 13

4. **Is a slow refusal acceptable for a very long cycle?** Mark `beam 0 1 0 n+3 1 1`, `post n+1 0 0 1 1 3` and `rail 0 0 1 1 3 1`, and for i from 1 to n add a plain crate `i 0 1 1 1 h`, where h is 2 and 1 by turns. Refusing it takes 1.6 s for n = 1,000 and 13 s for 2,000, and the message names every crate, on a line of 23 KB. Few real scenes will have such a row.
