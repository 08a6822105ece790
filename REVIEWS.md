# Reviews

The two reviews of 2027-01-08 have nothing left open. Their bug is fixed, and the owner's answers to their questions are in README.md and NOTES.md.

## 2027-01-08, at 114cd5e

**No bug found.**

### What I tried
- 4,000 random designs, of every tiling, on both sheets, at 50 to 700 mm and up to 12 repeats, many with tied angles. For the 1,934 that were accepted, a separate script read the pictures back and checked the sheet's width, both vertex rules and the folded size. It also folded the smaller ones from creases.svg, and sampled their thickness. For the rest, it tried the suggested repeats and both ends of the suggested twists.
- 5,000 more at or within a hair of round shrinks and twists, where vertices and folds coincide. None panicked or took over 3 seconds.
- About 900 settings of plain square pleats, against an exact size and count of layers.
- Sheets larger than the trial piece. All 1,737 accepted designs on a grid of shrinks (every 10%) and twists (every 2°, counterclockwise) also stack at 5, 6 and 8 repeats, by the program's own stacking rules.
- Odd numbers and spellings for the options. Folders with odd names, or reached by `..` or a link. A link, a pipe or a folder in a picture's place, a save that's cut short, and four runs at once.
- The largest design, and small and large pictures in Chromium.

### For the owner to decide
These aren't counted as bugs, since README.md, NOTES.md or the ticket allows each one. Those likeliest to be met come first.

1. **Should a design that folds at 180 mm be refused on smaller paper?** This is NOTES.md's open question. `list` offers truncated-trihexagonal a twist of 47°, but `fold truncated-trihexagonal -t 47 -w 150` is refused for narrow pleats, so it can't be practiced on 150 mm paper. The refusal suggests other twists and fewer repeats, but not wider paper, which is the one change that keeps the design. `list` takes no width.
2. **Should lines have a least thickness?** They thin with the number of facets, even where the pleats have room. `fold square -w 50` has lines of 0.25 mm. `fold square -r 90` has 0.055 mm, and `fold square -t 0 -r 560 -w 700` has 0.035 mm, which is less than one dot at 600 dpi. I had no printer to try them on.
3. **Should the general advice change where it can't help?** `fold truncated-trihexagonal -s 50 -t 0 -r 30` says "Try a shrink nearer 50, or fewer repeats." The shrink is 50 already, and every lower count is refused too. With `-w 700` it suggests a range of twists. The ticket keeps these words for now.
4. **Should very large designs get a limit or a warning?** `fold square -s 50 -t 0 -r 700 -w 700` ran silently for 12 minutes on a busy machine, took 1.2 GB, and saved 297 MB. Others are quick to make but slow to open: `fold square -r 300 -w 700` takes 2 seconds, and Chromium then took 73 to show its backlit.svg, with level bands that aren't in the paper. It hadn't shown the view of `fold truncated-trihexagonal -s 38 -t 19.1 -r 129 -w 700` after 100.
5. **Should the thickness count specks?** `fold square -s 33.34 -t 0 -r 10` says "up to 15 layers thick". It has 25 where pleats cross, in specks 0.004 mm across, and with 5 repeats it says 25. I saw this only at shrinks within 0.2 of a third or two thirds, and never at a whole shrink.

## 2027-01-08, second review, at 8420455

**One bug found, in printing.**

### The bug
**Printed from Chromium at 100% on A4, the sheet is 2.6% too small.**
- **Input.** Run `fold square -w 150 -o out`. Print out/creases.svg from Chromium on A4, at a scale of 100%, with its default margins. I printed to PDF from headless Chromium 156, by `Page.printToPDF` with `scale: 1, paperWidth: 8.268, paperHeight: 11.693`, and measured the PDF. `preferCSSPageSize` made no difference at 180 mm. I didn't try the print dialog, a printer or another viewer.
- **The right answer** is a sheet 150 mm wide. NOTES.md's rule 13 says "Printed at 100%, my sheet is as wide as I asked". README.md says to print at 100% and that the page fits A4, and neither mentions margins. The ticket wants this width for 150 mm origami paper.
- **What happened.** The sheet printed 146 mm wide, with no warning. The usual 180 mm sheet printed at 175.2, and a 50 mm one at 48.7. Wider ones shrink too, on paper that holds their page: `-w 280` gave 263 mm on A3, and `-w 450` gave 431 mm on its own page of 466 by 490.
- **Where it's right.** The size was true to 0.2 mm on Letter, on A4 with margins of 7 mm, and on every paper with no margins. So it can be worked around, but nothing tells the folder to.

### What I tried
- Printing at seven widths, on Letter, A4, A3, A1 and A0, with three sizes of margin.
- Stacking, by a separate checker that reads only creases.svg. It finds the four collisions that an earlier ticket named, in the program as it was then. 1,705 accepted sheets all stack, with either twist and shape, and up to 12 repeats. 400 of them were within a millionth of a degree of a refusal. It couldn't measure six more exactly enough. It said that `elongated-triangular -s 74 -t 57.2 -r 12 --sheet hexagon` collides, which I put down to its rounding, since the same pattern stacks at 400 and 700 mm.
- 274 designs that are refused for colliding, with every crease free to fold either way. 255 collide whatever the directions. For the rest, see the first question below.
- `list` at every whole shrink and six fractions. For all 1,080 ranges, both ends are accepted both ways, and the next degree outside isn't. The slowest took 1.2 seconds.
- 577 plain square pleats, at random widths and up to 30 repeats. All have the directions left by pleating one way and then the other.
- Shades in Chromium for eight designs, at up to 101 layers. Each count had one shade, darker than the last.
- Ctrl-C, SIGTERM and SIGKILL during a save, a hard link to an old picture, a refusal over saved pictures, and a full or closed output.

### For the owner to decide
1. **Should a design be refused when it stacks with pleats that don't all fold back and forth?** `fold truncated-trihexagonal -s 20 -t 0` says that "the layers would collide at this shrink and twist". By my checker, it stacks at 4 and 8 repeats with directions that repeat as usual, if a pleat may have two opposite creases alike. So do the trial pieces for shrinks 18 to 26. The refusal is right by the rules as they stand. I saw this only for that tiling, with no twist or next to none.
2. **Should a short valley still look dashed?** One that's no longer than a dash is drawn solid, as 60 of the 110 are in `fold square -s 10 -t 0 -w 50`. They're still blue, but in black and white they look just like mountains.
