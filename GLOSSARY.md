# Words in the code
README.md has the words that a user meets. These are the ones that a programmer has to tell apart. The files are in src/.

## The scene
| Word | Meaning | File |
|-|-|-|
| object | One line of the scene, with a name and a box. | scene.stet |
| piece | A box that gets drawn: a whole object, or a part that cuts have left. | dissection.stet |
| turn | A piece's position in the drawing order. | order.stet |
| mark | The word `whole` at the end of an object's line, and nothing else. | scene.stet |
| role | What the sorting may do with a box, which is plain, marked or the figure. | cut_rules.stet |
| hides | One box is in front of some of another on screen. Claims say `covers`. `hides[a]` lists what a hides, and `hidden_by[a]` lists what hides a. | geometry.stet, hiding.stet |
| chain | Pieces of which each hides the next. The first *leads to* the last. | chains.stet |
| cycle | A chain whose last piece hides its first. | cycles.stet |

## The character
| Word | Meaning | File |
|-|-|-|
| `Character` | A size, with no position. | character.stet |
| `Figure` | A character at one position, which needn't be whole. The running program uses this. | figure.stet |
| `Body` | The same thing for claims, which speak of every position at once. It never exists at run time, and `body_of` gives a figure's. | character.stet |

## Where it stands
| Word | Meaning | File |
|-|-|-|
| notch | A coordinate, doubled: 2n for the whole number n, and 2n + 1 for anything between n and n + 1. | zone.stet |
| spot | The notches of a position's x, y and x - y, which are all that matters about it. Only claims use this. | zone.stet |
| zone | A set of positions with up to six sides, given as ranges of notches. | zone.stet |
| place | A zone at one height, where the character needs further cuts. The picture shows it as red *patches*. | place.stet |
| placement | The position that `--at` gave, and the *frame* that says how to draw the character there. | placement.stet |

## Where no order looks right
The character is *caught* where it's in a cycle with some pieces.

| Word | Meaning | File |
|-|-|-|
| knot | Objects whose cycles share members, with no character involved. It's one line under "Objects in cycles". | order.stet |
| trap | One spot, a piece that the character might hide there, and one that might hide it. It's *sprung* if both are so, the character can stand there, and a chain joins the two. Only proofs use this. | proofs/walking.stet |
| snag | A place where a character is caught before `--walkable` has made any cuts, and the pieces that may catch it there. The snags are found once. | snag.stet |
| cluster | The parts of a snag's pieces that may still catch the character, after the cuts so far. | cluster.stet |
| tangle | A part of a snag where the character is still caught, so small that the same pieces catch it at every position. Cuts are made until no snag has one. | walkable.stet |
| close-up | The character at a place's corner and the pieces that catch it, cut until they have an order. | close_up.stet |
