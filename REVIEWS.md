# Reviews

## 2027-01-09, after the `whole` mark (3f4da36)
No bug found.

### What was tried
- 65,000 random scenes of up to 25 objects, most with marks, against a separate model that tries the character at every kind of position, whole or not. It checked the order, the cycles, all three lists of cuts, the places, needless cuts, `--at` and marks outside any cycle. For the 4,900 refusals, it checked that no cuts along faces would do, and that the right mark is named.
- For crashes and hangs alone: 150,000 runs on crowded scenes of up to 120 objects, in coarse and fine units, and 60,000 with numbers near 10^15, in all three formats. The pictures were parsed, but not looked at.
- About 50 large scenes, with and without `--walkable`: towns in tiles and in pixels, hills, storeys, roofs, shelves, long rails and huge characters, some with marks. A town of 980,000 objects took 11 s, or 20 s with `--walkable`. Only the scenes under 1 and 4 below were slow.
- `whole` as a name, in the wrong column and against a comment; odd line endings, numbers and names; an empty scene, the same scene twice and the program's own output as input; a folder, a closed input and a full disk.

### For the owner to decide
README.md or NOTES.md allows each of these, but each could hurt a user.

1. **Is `--walkable` allowed to take minutes on a small scaffold?** Tangled scenes may be slow, but README.md leads one to expect about 5 times a plain run, and its slow scaffold has 1,875 objects. These have far fewer, and take 18 to 56 times as long. Marks make it much worse, which README.md doesn't mention. For each i and j from 0 to k-1, with L = 4k, the scaffold has the bars `0 4i 4j L 1 1` and `4i 0 4j+1 1 L 1`, and the upright `4i+1 4j+1 0 1 1 L`.

   | k | Objects | Marked | Plain run | `--walkable` |
   |-|-|-|-|-|
   | 10 | 300 | the uprights | 2 s | 57 s |
   | 12 | 432 | none | 2 s | 36 s |
   | 12 | 432 | the uprights | 5 s | 5 minutes |
   | 16 | 768 | none | 11 s | 8 minutes |

2. **Should a scene that can be drawn get no order, because of a character that nobody asked for?** `rail 1 0 2 1 4 1 whole` with `post 2 0 0 1 1 5 whole` has no cycle, but with no options it's refused for the default character. No option leaves the character out. In the random scenes, 96% of the refusals were for a character. NOTES.md asks this too.

3. **Should an edit far away get a scene refused?** This scene is answered, with further cuts of the mast at z=8 and z=13. Delete the tower, and it's refused with `line 3: rail can't be kept whole`, since nothing else has a face at z=13. The same cuts would still look right, and the message gives no hint of the tower or the missing face. The ticket does ask for cuts along faces. The other choice is to allow any grid plane as a last resort.

       beam   1  4  7  11  1  1  whole
       post   9  2  2   2  1 13  whole
       rail   1 -4 10   2 12  1  whole
       mast   6  0  5   1  3  9
       tower 90  0  0   1  1 13

4. **Is a slow refusal acceptable for a very long cycle?** Mark `beam 0 1 0 n+3 1 1`, `post n+1 0 0 1 1 3` and `rail 0 0 1 1 3 1`, and for i from 1 to n add a plain crate `i 0 1 1 1 h`, where h is 2 and 1 by turns. Refusing it takes 1.6 s for n = 1,000 and 13 s for 2,000, and the message names every crate, on a line of 23 KB. Few real scenes will have such a row.
