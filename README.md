# twistfold

twistfold designs origami tessellations to fold from one sheet and hang in front of a light. You choose a tiling of regular polygons, how much its tiles shrink, and how far they twist. It saves a crease pattern for you to print, and a picture of the folded paper against a window.

**A design is only locally foldable.** Each point where creases meet folds flat, but layers might still collide, since a large sheet isn't tried whole.

## Making a design

Build the program with `stet build`, and then run it:

    $ tmp/main fold hexagon --shrink 40 --twist 30 --repeats 3 --out tmp/hexagons
    hexagon (6.6.6), shrink 40%, twist 30°
    creases.svg: 48 mountains and 54 valleys, on a sheet 180 mm wide
    backlit.svg: folds to 117 by 104 mm, up to 5 layers thick
    Locally foldable only: each vertex folds flat, but layers might still collide.

The folder tmp/hexagons now holds two pictures, which you can open in a browser:
- **creases.svg** is the pattern to print and fold. Seen from the printed side, mountains are solid red and valleys are dashed blue.
- **backlit.svg** shows the folded paper against a window, darker where it has more layers.

`tmp/main list` names the eleven tilings, with the twists that work for each at 5 repeats on 180 mm. It takes `--shrink`, and `fold` takes all of these options:

| Option | Meaning | Default |
|-|-|-|
| `-s`, `--shrink` | The percentage of its width that each tile loses | 40 |
| `-t`, `--twist` | How many degrees each tile turns, counterclockwise | 30 |
| `-r`, `--repeats` | How many times the tiling repeats across the sheet | 5 |
| `--sheet` | The paper's shape, `square` or `hexagon` | whichever suits the tiling |
| `-w`, `--width` | The paper's width in millimeters, a whole number from 50 to 700. A hexagon is measured from corner to corner | 180 |
| `-o`, `--out` | The folder for the pictures, which replace any that are there | required |

The exit code is 1 if the design is refused, 2 for a wrong option, 3 if a picture can't be saved and 101 if the summary can't be printed.

## The parts of a pattern

When the tiles shrink and turn, gaps open between them. A **pleat** is the four-sided strip of paper that joins the sides of two neighboring tiles, and it turns face down when the sheet is folded. A **hub** is the polygon that opens where several tiles used to meet. Tiles, pleats and hubs are all **facets**, the flat pieces of paper between the creases.

Each crease has a **direction**. A mountain folds away from you, and a valley folds toward you. A pleat **folds back and forth** if it has a valley opposite each of its mountains. A **vertex** is a point where creases meet. It passes the **local tests** if its mountains and valleys differ by two, its alternating angles have equal sums, and no narrow angle is jammed between wider ones.

The program searches for directions for one **block**, which is two repeats each way, and copies that block across the sheet. The directions don't depend on the repeats, the sheet or its width, so a small practice sheet has the same ones as a large one. Another width gives the same design, enlarged or reduced, and the same backlit.svg.

## Printing and folding

Print creases.svg at 100%, on any paper that holds its page, and leave the margins as they are. Its size is only tested in Chromium, printing to PDF. **If you print from any other viewer, measure the sheet before you fold it.**

A sheet of up to 180 mm is centered 98 mm from the top and the sides of a page of 196 by 220 mm, which fits A4 or Letter. A wider sheet, of either shape, gets a page 16 mm wider and 40 mm taller than its width. The title, the legend and the warning keep their size and their distance from the page's bottom left corner.

Lines are 0.35 mm thick, or as fine as 0.1 mm where the pattern is crowded. Every valley that the sheet's edge doesn't cut shows both ink and bare paper, so a print in black and white works too.

The square tiling with a twist of 0 gives plain pleats. Pleat the sheet back and forth along all the upright lines, and then pleat that folded sheet along the level ones.

## When a design is refused

A design that can't be folded is refused, and nothing is saved:

    $ tmp/main fold hexagon --twist 5 --out tmp/hexagons
    twistfold: no mountains and valleys pass the local folding tests at so small a twist. Try a twist of 13° to 50° either way.

The message gives the first of these reasons that applies:
1. The twist is so large that creases cross.
2. A pleat would print under 0.5 mm across, so a fine design can be refused on small paper.
3. No directions pass the local tests, which happens to most tilings at a small twist.
4. The layers would collide in the trial that's described below.
5. No crease would fall on the sheet.

It then suggests each change that would be accepted by itself, with your other choices as they are. That can be a range of twists, and for narrow pleats it can also be the most repeats that fit, or the least width of paper up to 700 mm. If no single change would do, it gives the twists that `list` offers for that tiling and shrink, or failing that suggests a shrink nearer 50.

`list` and refusals suggest whole degrees, though `fold` takes fractions. If the twists that work both ways ever have a gap, the longest run of them is suggested, or the lower of two that tie.

## The trial for colliding layers

Every design is tried on one **trial piece**. It has the design's tiling, shrink and twist, with 4 repeats on a square sheet of 180 mm, and its pleats may be of any width. The piece **stacks** if its folded facets can lie above and below one another so that each crease folds its own way, no facet passes through a fold, folds along the same line never interlock, and the layers over any one spot have an order.

If the piece doesn't stack with the first directions that are found, `fold` looks for others for the block that pass the local tests and fold every pleat back and forth. If none of those stack it, the design is refused.

The trial covers a sheet of up to 4 repeats, and the middle 4 repeats of a larger one. It doesn't cover the rest of a larger sheet, or whether there's a way to move the paper from flat to folded. It also ignores the paper's thickness. Layers that touch don't collide, and an overlap under 0.001 mm deep may count as touching.

## Time and memory

Most designs take about a second or less, and up to about 70 MB, even at their most repeats. The trial adds about a tenth of a second at most. `list` tries every whole twist both ways, which takes up to about two seconds on one core and less on several. A refusal does that once or twice, for one tiling.

The pleats' width is the only limit on repeats, and a very large design gets no warning. On 180 mm, at the best shrink and twist, there's room for 180 repeats of the square tiling, and from 33 to 117 of the others. Designs that fold into one thick stack, with a shrink near 50 and hardly any twist, are the slowest. `fold square -s 50 -t 0 -r 180` has 259,920 creases, and takes about half a minute and 85 MB. Designs very near it take up to about 45 seconds and 130 MB.

A sheet of 700 mm holds up to 15 times as many creases. Most designs that fill it take up to about 5 seconds and 450 MB, and each picture can be over 50 MB. The largest of all, `fold square -s 50 -t 0 -r 700 -w 700`, has 3,922,800 creases in one stack, and takes about 11 minutes and 1.2 GB.

## What's proved, and what's only tested

Each heading below is a rule that you can rely on, and under it is how we know. What's **proved** holds for every design. What's **checked on every run** stops the program before it saves anything, if it's ever false. What's **only tested** has been tried on samples, which are mostly random designs of up to three repeats, with the pictures read back and compared with a slow, plain model.

The proofs are about what the program decides. The words of its messages, its exit codes and the drawing of both pictures are only tested. To run it all, use `stet prove` and `stet test --scripts`.

### You get the design that you asked for
It's proved that the design has the options from the command line, and is laid out with that tiling, shrink, twist and shape of sheet. Any two widths that are accepted are proved to get the same pattern, with the same directions.

It's only tested that the creases land in the right places, with the right number of repeats, and that the directions are the same whatever the repeats and the sheet. So is that plain square pleats can be folded one way and then the other, which is tried on up to twelve repeats.

### Every vertex folds flat
It's proved that the program's test of a vertex passes exactly when the three local tests do. The four angles that it works out for a tile's corner are proved to have equal alternating sums, and to add up to a full turn. That the drawn creases meet at those angles is only tested.

Every run checks that the chosen directions pass at every corner of the block, and that mountains and valleys differ by two wherever creases end inside the finished sheet. It's proved that neither check is skipped, and that the second counts every crease. Every run also measures the angles at those vertices, to 0.0001°. That measuring is only tested, and so are telling which ends are on the sheet's edge, and that the sheet has all of its creases.

### Creases never cross, pleats are never too narrow, and the sheet is never blank
Unless its creases cross, a design is proved to be refused for narrow pleats just when one measures under 0.5 mm at the chosen width, by more than rounding. It's also proved that a design that's accepted at one width is only refused at another for that reason. A pattern that's accepted is proved to have at least one crease.

Measuring the pleats is only tested. So are that no two drawn creases cross, that a twist is only refused for crossing when some two would, and that a design is only refused as blank when its sheet is.

### The trial piece stacks with the directions that are printed
Every run checks that the directions meet the piece's stacking rules, and it's proved that this isn't skipped. It's also proved that the first directions are kept if they meet those rules, and that any that replace them pass the local tests and fold every pleat back and forth.

Working out the rules is only tested, against a separate model of stacking. That includes laying out and folding the piece, measuring its overlaps, and seeing at once that some facet would have to pass through a fold. It's only tested that a design's own small sheet then stacks, that the middle 4 repeats of a larger one do, and that the first directions fold every pleat back and forth.

### A design is only refused for its directions when none would work
It's proved that you're only told that no directions pass the local tests when no choice of them passes all over one block. Patterns that take longer to repeat aren't covered. Building the block, and working out the pleats' angle, are only tested.

It's proved that you're only told that layers would collide when no directions for the block pass the local tests, fold every pleat back and forth, and meet the stacking rules. The search never gives up, and when it finds no order for the layers, its reasons are checked on every run. That both searches end quickly is only tested.

### A suggestion works
It's proved that each whole twist in a suggested range, both ways, and a suggested count of repeats pass the tests that refuse designs. A suggested width is proved to be the least that passes, and the search for one is proved to succeed whenever 700 mm passes. Fractions of a degree aren't covered.

It's only tested that `fold` then accepts the advice as it's worded, and that the advice only falls back on `list` or another shrink when it has nothing else. That's tried on up to 18 repeats. That no wider range or higher count would work is only tested, on up to 120 repeats.

### The crease pattern prints at its size, and can be read
The thickness that's chosen for a crease is proved never to be under 0.1 mm.

The rest is only tested. Lines are drawn that thick and leave bare paper in every facet, and every uncut valley shows its own ink and a gap, even on small sheets with the most repeats that fit. No solid line is painted over another kind of crease. At each width from 50 to 700 mm, the sheet is drawn that wide, on the page and clear of the words. The legend is right, and the warning can be read on both pictures.

If Chromium is installed, test/printer.py prints 16 widths to PDF, on the page's own size and on each of Letter, Tabloid and A4 to A0 that holds it. Each has to take one page and be true to 0.5 mm. Chromium draws a path solid if it has over a million dashes, so the largest sheets' valleys are split among several paths. test/lines.sh counts their dashes, and slow/dashes.py, which you run by hand, looks for their gaps.

### The backlit view is your sheet, shaded by its layers
This is only tested. The view is the sheet reflected in every crease, with nothing torn, stretched or lost. Its rows hang level, its folded size and legend are right, and the memory for it doesn't depend on how thick it is. The count of layers misses no thickness that covers a spot 1/600 of the sheet's width across, which is 0.3 mm on the usual sheet.

Each layer darkens a spot. If Chromium is installed, test/viewer.py also checks that a spot's shade depends only on its layers and matches the legend. No other viewer is tested.

### Only the two pictures are saved, and they belong together
It's proved that nothing on disk is touched unless the design was accepted, and that then no file is saved or removed but the two pictures. Each is proved to be drawn from that design. A `fold` that runs to its end is proved to have saved both, and to have printed the warning about collisions.

The files' names and folder are only tested. So are that a link can't lead a save elsewhere, and that a failing disk, a power cut or a second run never leaves one design's view beside another's creases.
