# Notes

## Open questions
- Is a town ordinary if a long fence catches the character in cycles with a whole street, as when it's built against the houses (README.md, Speed)? Rule 11 says that it should be quick, but which cut is listed for each such place depends on all the houses in its cycles, and answers have to stay as they are. So the answers are kept, and time grows with the square of the street's length. Choosing the cut from just the nearest houses could mend that, and would change some of the listed cuts.

## Rules that must always hold
1. Wherever two pieces overlap on screen, the nearer one is drawn later.
2. The pieces of a split object fill its original box exactly.
3. An object is split only if it takes part in a cycle among the objects alone or, with `--walkable`, in one with a character that's standing somewhere.
4. Without `--walkable`, a position, whole or not, is listed exactly when the character can stand there and no drawing order would look right. It's listed once.
5. The cuts listed with a place are enough at every position in it.
6. A scene that can't be drawn is refused, with the line at fault. It never gets an order that's wrong.
7. With `--walkable`, wherever any of the characters can stand, the same pieces have an order that looks right, and `--at` gives one.
8. No character's cut is needless: if both its halves are in the order, joining them would leave some character, somewhere, with no order that looks right.
9. An object that's marked `whole` is never split, and no cut that's listed divides it.
10. Marks get a scene refused only if no cuts of the unmarked objects, along objects' faces, would give an order that looks right, both for the scene alone and wherever one of the run's characters can stand.
11. An ordinary town takes time in step with its size, however long its fences are. No place is missed and no needless cut is made for the sake of speed.

## Other rules
- Lines end with LF or CR LF. A scene with another kind of line break inside a line, such as CR alone or U+2028, is refused, even if that's in a comment. A byte-order mark at the start of any line is skipped, so that files can be joined.
- A name is one word with no `#` and no control characters, and no two objects have the same one. Names are compared byte by byte, so the two ways that Unicode can spell `café` are different names. A name can have a no-break space or a zero-width character inside it, but not at either end.
- XML forbids U+FFFE and U+FFFF, so the picture shows them as U+FFFD in a name. The other formats keep them.
- Sizes are at least 1, so a floor needs a thickness. No number in a scene or in the character's size is beyond 10^15 either way.
- Only one mistake in a scene is reported: the one on the first line that's wrong, given the lines above it. So of two objects that share space or a name, the later is at fault, and the message names the earliest object that it clashes with.
- If that line has several mistakes, the first of these is reported: another kind of line break, text that isn't UTF-8, the wrong number of words, a name that can't be printed, a name with an invisible end, a bad number (from left to right), a name that's taken, and shared space.
- Marks are judged last, in a scene with no other mistake, since a line further down can give a face to cut along or keep the character out. They're judged for the scene alone, and if that can be drawn, with the characters. The line at fault has the first mark that can't be kept along with the marks above it. That comes before any complaint about where `--at` is.
- The ground is at z=0 and has no edge, even in a scene that has floors of its own. The character can also stand on a piece if some area under its feet, however thin, is on it. An edge alone isn't enough. It may touch a piece, but not share space with it.
- No place is empty, and each of its ranges is the narrowest that holds its positions. The range of x-y is given only if it rules out a position that those of x and y allow.
- The program selects the objects to cut, from the unmarked ones in a cycle. One of the scene's own cuts is never undone, even if later ones make it needless.
- A mark on an object that's in no cycle, alone or with a character, changes nothing. The output never shows a mark.
- Objects whose cycles share a member are listed on one line.
- Every cut is along a plane where some object has a face. To spare a marked object, that may be the face of one that's far away. If no face would do, the scene is refused, even where another grid plane would spare the mark.
- The further cuts for a place are worked out for that place alone. They apply to the pieces of the drawing order, in the order listed, and may split an object that's only in a cycle when the character is there.
- Without `--walkable`, only the last `--character` counts.
- A character's cut names the character that it was made for, even if it's only kept because a later one needs it.
- In `--at`, a number may have a sign. A decimal point needs a digit on each side, and a fourth decimal place is refused even if it's 0. Z has no point, and nothing has an exponent or a space.
- If the character at `--at` both shares space and has nothing to stand on, the message is about the shared space.
- The same scene and options always give the same answer.
- With `--walkable`, an ordinary town takes at most about three times as long as a run without it for each character, added together, and a scaffold at most about ten times, marked or not.
- A cycle through a row of 3,000 objects is refused within about two seconds. The other tangled scenes in README.md may be slow.
