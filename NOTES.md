# Notes

## Open questions
- **Who selects the objects to cut?** SPEC.md says "selected objects". Here the program selects them, from those in a cycle. An artist can't mark an object as one to keep whole.
- **What if two boxes share space?** Neither is then the nearer one, and no cut would help, so the scene is refused. Boxes may touch.
- **Where can a character walk?** SPEC.md doesn't say. Here it's a box that stands on the ground or on top of an object. A place counts even if no path leads to it, or if it's at z=0 above a sunken floor. The alternative is to have a ground only where the scene has floors.
- **Does the character glide between cells?** Here it's only tried at whole-number positions. So `rail 1 0 2 1 4 1` and `post 2 0 0 1 1 5` get no further cuts, though no order looks right partway from x=1 y=1 to x=2 y=1. The alternative is to list such places too, as fractions of a cell.
- **Should an object be kept whole if later cuts make its own needless?** Here a cut is never undone. The alternative is a last pass that joins such pieces again.
- **How large a scene has to be quick?** SPEC.md gives no size. README.md has the kinds of scene that are slow.
- **Are two names the same if they look the same?** Here they're compared byte by byte, as a game would look them up, so the two ways that Unicode can spell `café` are different names.

## Rules that must always hold
1. Wherever two pieces overlap on screen, the nearer one is drawn later.
2. The pieces of a split object fill its original box exactly.
3. Objects that take part in no cycle are never split.
4. A place is listed exactly when no drawing order would look right with the character standing there, and the cuts listed with it put that right.
5. A scene that can't be drawn is refused, with the line at fault. It never gets an order that's wrong.

## Other rules
- Lines end with LF or CR LF. A scene with another kind of line break inside a line, such as CR alone or U+2028, is refused, even if that's in a comment. A byte-order mark at the start of any line is skipped, so that files can be joined.
- A name is one word with no `#` and no control characters, and no two objects have the same one. It can have a no-break space or a zero-width character inside it, but not at either end.
- XML forbids U+FFFE and U+FFFF, so the picture shows them as U+FFFD in a name. The other formats keep them.
- Sizes are at least 1, so a floor needs a thickness. No number in a scene or in the character's size is beyond 10^15 either way.
- Only one mistake in a scene is reported: the one on the first line that's wrong, given the lines above it. So of two objects that share space or a name, the later is at fault, and the message names the earliest object that it clashes with.
- If that line has several mistakes, the first of these is reported: another kind of line break, text that isn't UTF-8, the wrong number of words, a name that can't be printed, a name with an invisible end, a bad number (from left to right), a name that's taken, and shared space.
- The ground is at z=0 and has no edge, even in a scene that has floors of its own. The character can also stand on an object if at least one cell under its feet is on it. It's never inside an object.
- Objects whose cycles share a member are listed on one line.
- Every cut is along a plane where some object has a face.
- The further cuts for a place are worked out for that place alone. They apply to the pieces of the drawing order, in the order listed, and may split an object that's only in a cycle when the character is there.
- The same scene and options always give the same answer.
