# Notes

## Rules that must always hold
1. Wherever two pieces overlap on screen, the nearer one is drawn later. A scene that can't be drawn that way is refused, with the line at fault.
2. The pieces of a split object fill its original box exactly.
3. An object is split only if it takes part in a cycle among the objects alone or, with `--walkable`, in one with a character that's standing somewhere.
4. Without `--walkable`, a position, whole or not, is listed exactly when the character can stand there and no drawing order would look right. It's listed once, and the cuts listed with it are enough there.
5. With `--walkable`, wherever any of the characters can stand, the same pieces have an order that looks right, and `--at` gives one.
6. No character's cut is needless: if both its halves are in the order, joining them would leave some character, somewhere, with no order that looks right.
7. An object that's marked `whole` is never split, and no cut that's listed divides it. Marks get a scene refused only if no cuts of the unmarked objects, along objects' faces, would give an order that looks right, both for the scene alone and wherever one of the run's characters can stand.
8. An ordinary town takes time in step with its size, however long its fences are. With `--walkable`, it takes at most about three times as long as a run without it for each character, added together. A town where a fence catches the character in cycles with a whole street doesn't count as ordinary. It may be slow, and so may the other tangled scenes in README.md, within two limits: `--walkable` makes a scaffold at most about ten times slower, marked or not, and a cycle through a row of 3,000 objects is refused within about two seconds.

## Other rules

### Reading a scene and the options
- Lines end with LF or CR LF. A scene with another kind of line break inside a line, such as CR alone or U+2028, is refused, even if that's in a comment. A byte-order mark at the start of any line is skipped, so that files can be joined.
- A name is one word with no `#` and no control characters. Names are compared byte by byte, so the two ways that Unicode can spell `café` are different names. A name can have a no-break space or a zero-width character inside it, but not at either end.
- Sizes are at least 1, so a floor needs a thickness. No number in a scene or in the character's size is beyond 10^15 either way.
- In `--at`, a number may have a sign. A decimal point needs a digit on each side, and a fourth decimal place is refused even if it's 0. Z has no point, and nothing has an exponent or a space.

### Which mistake is reported
- A line is judged by the lines above it. So of two objects that share space or a name, the later is at fault, and the message names the earliest object that it clashes with. If the line has several mistakes, the first of these is reported: another kind of line break, text that isn't UTF-8, the wrong number of words, a name that can't be printed, a name with an invisible end, a bad number (from left to right), a name that's taken, and shared space.
- Marks are judged after every line, since a line further down can give a face to cut along or keep the character out. They're judged for the scene alone, and if that can be drawn, with the characters. That comes before any complaint about where `--at` is.

### The answer
- The same scene and options always give the same answer.
- The ground has no edge, even in a scene that has floors of its own. To stand on a piece, the character needs some area of it underfoot, and an edge alone isn't enough. It may touch a piece, but not share space with it.
- Objects whose cycles share a member are listed on one line.
- One of the scene's own cuts is never undone, even if later ones make it needless.
- To spare a marked object, a cut may be along the face of an object that's far away. If no face would do, the scene is refused, even where another grid plane would spare the mark.
- The further cuts for a place are worked out for that place alone. They apply to the pieces of the drawing order, in the order listed, and may split an object that's only in a cycle when the character is there.
- A character's cut names the character that it was made for, even if it's only kept because a later one needs it.
- XML forbids U+FFFE and U+FFFF, so the picture shows them as U+FFFD in a name. The other formats keep them.
