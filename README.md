# twistfold

Designs twist fold tessellations. It shrinks and turns the tiles of a tiling, joins them with pleats, and searches for mountains and valleys that pass the local folding tests and keep a trial piece's layers from colliding. Then it saves two pictures:

- **creases.svg**, to print at 100% and fold. Seen from the printed side, mountains are solid red and valleys are dashed blue.
- **backlit.svg**, the folded paper against a window, darker where it has more layers.

**A design is only locally foldable.** Each vertex folds flat, but layers might still collide, since a large sheet isn't tried whole.

## What's tried
Every design is tried on one piece: the same tiling, shrink and twist, with 4 repeats on a square sheet. The piece stacks if its folded facets can lie above and below one another so that each crease folds its own way, no facet passes through a fold, folds along the same line never interlock, and the layers over any one spot have an order. If it doesn't stack with the first directions that are found, `fold` looks for others that repeat after every two repeats and fold every pleat back and forth. If there are none, the design is refused.

The directions don't depend on the repeats, the sheet or its width, so a small practice sheet has the same ones as a large one. That covers a sheet of up to 4 repeats, and the middle 4 repeats of a larger one. These aren't tried:
- The rest of a larger sheet.
- Whether there's a way to move the paper from flat to folded.
- The paper's thickness. Layers that touch don't collide, and an overlap under 0.001 mm deep may count as touching.

## Running it

    stet build
    tmp/main list --shrink 50
    tmp/main fold truncated-trihexagonal --shrink 50 --twist 25 --repeats 3 --out tmp/rosettes
    tmp/main fold trihexagonal -s 70 -t -35 -r 7 --sheet square -o tmp/flowers
    tmp/main fold square --width 450 -o tmp/window

`list` names the eleven tilings, with the twists that work for each at the default repeats and width. `fold` takes these options:

| Option | Meaning | Default |
|-|-|-|
| `-s`, `--shrink` | The percentage of its width that each tile loses | 40 |
| `-t`, `--twist` | How many degrees each tile turns, counterclockwise | 30 |
| `-r`, `--repeats` | How many times the tiling repeats across the sheet | 5 |
| `--sheet` | The paper's shape, `square` or `hexagon` | whichever suits the tiling |
| `-w`, `--width` | The paper's width in millimeters, a whole number from 50 to 700. A hexagon is measured from corner to corner | 180 |
| `-o`, `--out` | The folder for the pictures, which replace any that are there | required |

Another width gives the same design, enlarged or reduced, with the same mountains and valleys and the same backlit.svg. Up to 180 mm, creases.svg has a page of 196 by 220 mm, which fits A4 or Letter. A wider sheet gets a page 16 mm wider and 40 mm taller than its width. Lines are 0.35 mm thick, or as fine as 0.1 mm where the printed pattern is crowded. Every valley that the sheet's edge doesn't cut shows both ink and bare paper, so a print in black and white works too. Where a design needs it, lines are finer, dashes are shorter, or the outline keeps to the outside of the edge. Pleats have to be 0.5 mm across as they're printed, so a fine design can be refused on small paper.

Print creases.svg at 100%, on any paper that holds its page, and leave the margins as they are. Its size is only tested in Chromium, printing to PDF. **If you print from any other viewer, measure the sheet before you fold it.**

The square tiling with a twist of 0 gives plain pleats. Pleat the sheet back and forth along all the upright lines, and then pleat that folded sheet along the level ones.

Too large a twist makes creases cross, and for most tilings too small a twist leaves no mountains and valleys that pass the local tests, or none whose layers don't collide. These are refused, and so is a design with a pleat under 0.5 mm across, or with no crease on its sheet. After its reason, a refusal gives each of these changes that would be accepted by itself:
- A range of twists.
- For narrow pleats, the most repeats.
- For narrow pleats, the least width of paper, up to 700 mm.

If there are none, it gives the twists that `list` offers for that tiling and shrink, with 5 repeats on 180 mm, or failing that suggests a shrink nearer 50. The exit code is 1 for a refusal, 2 for a wrong option, 3 if a picture can't be saved and 101 if the summary can't be printed.

The pleats' width is the only limit on repeats. On a sheet of 180 mm, at the best shrink and twist, it allows 180 of the square tiling, and from 33 to 117 of the others. Most designs take about a second or less, and up to about 70 MB, even at their most repeats. Those that fold into one thick stack, with a shrink near 50 and hardly any twist, are slower. The largest, `fold square -s 50 -t 0 -r 180`, has 259,920 creases, and takes about 25 seconds and 85 MB. Designs very near it take up to about 45 seconds and 130 MB. The trial adds about a tenth of a second at most. `list` tries every whole twist both ways, which takes up to about two seconds on one core and less on several. A refusal does that once or twice, for one tiling.

The most repeats are in proportion to the paper's width, so 700 mm holds up to 15 times as many creases. Most designs that fill it take up to about 5 seconds and 450 MB, and each picture can be over 50 MB. The largest of all, `fold square -s 50 -t 0 -r 700 -w 700`, has 3,922,800 creases in one stack, and takes about 11 minutes and 1.2 GB.

## What's proved, and what isn't

The proofs are about what the program decides. The words of its messages, its exit codes and the drawing of both pictures are only tested.

Proved:
- The vertex test passes exactly when mountains and valleys differ by two, alternating angles have equal sums, and no narrow angle is jammed between wider ones.
- The four angles that are worked out for a tile's corner have equal alternating sums, and add up to a full turn. That the drawn creases meet at those angles is only tested.
- A design is only refused for having no mountains and valleys when no choice of them passes the vertex test all over one block of the tiling. The block is two repeats each way, and is copied across the sheet, so longer patterns aren't covered. Building the block, and working out the pleats' angle, are only tested.
- A design is only refused for colliding when no directions for that block pass the vertex test, fold every pleat back and forth, and meet the trial piece's stacking rules. Working out those rules is only tested: laying out and folding the piece, measuring its overlaps, and seeing at once that some facet would have to pass through a fold.
- The first directions that are found are kept if they meet the stacking rules. Any that replace them pass the vertex test and fold every pleat back and forth.
- Unless its creases cross, a design is refused for narrow pleats just when one measures under 0.5 mm at the chosen width, by more than rounding. Measuring the pleats, and telling which twists cross, are only tested.
- A pattern that's accepted has at least one crease. That a design is only refused as blank when its sheet has none is only tested.
- The thickness that's chosen for a crease is never under 0.1 mm.
- A suggestion is tried before it's made: each whole twist in its range, both ways, or its lower count of repeats. A suggested width is the least that passes the same tests, and there's one whenever 700 mm passes. That `fold` then accepts a suggestion, and that no wider range or higher count would work, are only tested. Fractions of a degree aren't covered, and `list` only tries 5 repeats on 180 mm.
- Any two widths that are accepted get the same pattern, with the same mountains and valleys. A design that's accepted at one width is only refused at another for its narrow pleats.
- The design that's folded has the options that were read from the command line, and is laid out with that tiling, shrink, twist and shape of sheet. That the creases land in the right places, with the right number of repeats, is only tested.
- The two pictures that are saved are drawn from that design, each in its own file. A `fold` that runs to its end has saved both, and printed the warning about collisions. The files' names and folder are only tested.
- Nothing on disk is touched unless the design was accepted. Then no file is saved or removed but the two pictures. That a link can't lead a save elsewhere is only tested.

Checked on every run, before anything is saved. It's proved that these checks aren't skipped:
- The chosen directions pass the vertex test at every corner of the block.
- They also meet the trial piece's stacking rules. The search for an order of layers has no limit at which it gives up. If it finds an order, that's checked, and if it finds none, its reasons are.
- Wherever creases end inside the finished sheet, mountains and valleys differ by exactly two. It's proved that this check counts every crease. Telling which ends are on the sheet's edge is only tested, and so is that the sheet has all of its creases.

Every run also measures the angles at those vertices, for equal alternating sums, to 0.0001°, and no jammed angle. That check is only tested.

Only tested, on random designs of up to three repeats and of any width, with the pictures read back:
- A design is accepted or refused as a plain model says, and its creases are where the model puts them.
- A plain model of stacking agrees that the trial piece stacks with the chosen directions, that the first ones are only changed when they collide, and that nothing stacks a design that's refused for colliding. The design's own sheet stacks too.
- The directions are the same whatever the repeats and the sheet.
- Wider paper gets the same creases, enlarged, with the same directions and the same backlit view.
- The suggested twists are just the whole degrees that are accepted, and the suggested repeats are the most that are. This is tried on up to 120 repeats.
- A refusal's advice is accepted: both ends of its twists, its repeats and its width. It names a width if 700 mm would do, and only falls back on `list` or another shrink when it has nothing else. This is tried on up to 18 repeats.
- The square tiling with no twist has the directions left by pleating one way and then the other. This is tried on up to twelve repeats, at 180 mm.
- No two creases cross. On fixed samples, a twist is refused for crossing just when some two would.
- The backlit view is the sheet reflected in every crease, with nothing torn, stretched or lost.
- Its rows hang level, and the memory for it doesn't depend on how thick it is.
- The count of layers misses no thickness that covers a spot 1/600 of the sheet's width across, which is 0.3 mm on the usual sheet.
- No solid line is painted over another kind of crease, and lines leave bare paper in every facet.
- Lines are drawn at least 0.1 mm thick, and every uncut valley has a stretch of its own ink and one of bare paper. These, and the facets' bare paper, are also tried on small sheets with up to the most repeats that fit.

Only tested, on fixed samples:
- The search for the first directions ends quickly for every tiling and angle, and every pleat folds back and forth.
- The trial ends quickly for the thickest stacks, plain square pleats are kept, and the middle 4 repeats of a larger sheet stack.
- Each layer darkens a spot. test/viewer.py also checks in Chromium, if it's installed, that a spot's shade depends only on its layers and matches the legend. No other viewer is tested.
- At each width from 50 to 700 mm, either sheet is drawn that wide, on the page and clear of the words.
- test/printer.py prints 16 widths to PDF from Chromium, if it's installed, with the default margins. Each takes one page and is true to 0.5 mm, on paper of the page's own size, and on each of Letter, Tabloid and A4 to A0 that holds it.
- Chromium draws a path solid if it has over a million dashes, so the largest sheets' valleys are split among several. test/lines.sh counts their dashes. slow/dashes.py looks for their gaps in Chromium, and has to be run by hand.
- The page's size, the lines' thickness, the folded size and the legends are right, and the warning can be read on both pictures.
- A failing disk, a power cut or a second run never leaves one design's view beside another's creases.
