# Reviews

## 2027-01-08, at 114cd5e

**No bug found.**

### What I tried
- 4,000 random designs, of every tiling, on both sheets, at 50 to 700 mm and up to 12 repeats, many with tied angles. For the 1,934 that were accepted, a separate script read the pictures back and checked the sheet's width, both vertex rules and the folded size. It also folded the smaller ones from creases.svg, and sampled their thickness. For the rest, it tried the suggested repeats and both ends of the suggested twists.
- 5,000 more at or within a hair of round shrinks and twists, where vertices and folds coincide. None panicked or took over 3 seconds.
- About 900 settings of plain square pleats, against an exact size and count of layers.
- Sheets larger than the trial piece. All 1,737 accepted designs on a grid of shrinks (every 10%) and twists (every 2°, counterclockwise) also stack at 5, 6 and 8 repeats, by the program's own stacking rules.
- Odd numbers and spellings for the options. Folders with odd names, or reached by `..` or a link. A link, a pipe or a folder in a picture's place, a save that's cut short, and four runs at once.
- The largest design, and small and large pictures in Chromium.

### For the owner to decide
These aren't counted as bugs, since README.md, NOTES.md or the ticket allows each one. Those likeliest to be met come first.

1. **Should a design that folds at 180 mm be refused on smaller paper?** This is NOTES.md's open question. `list` offers truncated-trihexagonal a twist of 47°, but `fold truncated-trihexagonal -t 47 -w 150` is refused for narrow pleats, so it can't be practiced on 150 mm paper. The refusal suggests other twists and fewer repeats, but not wider paper, which is the one change that keeps the design. `list` takes no width.
2. **Should lines have a least thickness?** They thin with the number of facets, even where the pleats have room. `fold square -w 50` has lines of 0.25 mm. `fold square -r 90` has 0.055 mm, and `fold square -t 0 -r 560 -w 700` has 0.035 mm, which is less than one dot at 600 dpi. I had no printer to try them on.
3. **Should the general advice change where it can't help?** `fold truncated-trihexagonal -s 50 -t 0 -r 30` says "Try a shrink nearer 50, or fewer repeats." The shrink is 50 already, and every lower count is refused too. With `-w 700` it suggests a range of twists. The ticket keeps these words for now.
4. **Should very large designs get a limit or a warning?** `fold square -s 50 -t 0 -r 700 -w 700` ran silently for 12 minutes on a busy machine, took 1.2 GB, and saved 297 MB. Others are quick to make but slow to open: `fold square -r 300 -w 700` takes 2 seconds, and Chromium then took 73 to show its backlit.svg, with level bands that aren't in the paper. It hadn't shown the view of `fold truncated-trihexagonal -s 38 -t 19.1 -r 129 -w 700` after 100.
5. **Should the thickness count specks?** `fold square -s 33.34 -t 0 -r 10` says "up to 15 layers thick". It has 25 where pleats cross, in specks 0.004 mm across, and with 5 repeats it says 25. I saw this only at shrinks within 0.2 of a third or two thirds, and never at a whole shrink.
