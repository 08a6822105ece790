# Notes

## Open questions
None.

## Rules that must always hold
1. **Vertices.** At every vertex inside my sheet, mountains and valleys differ by exactly two, and the alternating angles have equal sums.
2. **Creases.** I never get a sheet that's blank, has creases that cross, or has a pleat under 0.5 mm across, whatever its width. Such a design is refused, and a refusal writes no files.
3. **Directions.** I'm only told that no mountains and valleys work when none do for the repeating pattern. The width never changes which creases are which.
4. **The trial piece.** A sheet of up to 4 repeats, and the middle 4 repeats of a larger one, can always be stacked with the directions that are printed. I'm only told that layers would collide when no allowed directions stack the trial piece. I'm never promised more than local foldability.
5. **Plain pleats.** The square tiling with no twist always gives me directions that I can fold by pleating one way and then the other.
6. **Suggestions.** Any twist, count of repeats or width that's suggested to me is accepted when I change just what the suggestion names.
7. **The page.** Printed at 100%, my sheet is as wide as I asked, and all of it is on the page, clear of the words. On any paper that holds the page, it takes one page and is true to 0.5 mm, without my changing the margins.
8. **The lines.** No crease is thinner than 0.1 mm, and lines leave bare paper in every facet that the sheet's edge doesn't cut. Each valley that the edge doesn't cut shows both ink and a gap of bare paper, so I can tell it from a mountain without color.
9. **The backlit view.** It shows my own sheet, folded on every crease, with nothing torn, stretched or lost. The shade at each spot depends only on how many layers lie there, and more layers are darker, until no light gets through.

## Other rules
- A repeat is the longer of the tiling's two steps, so 3.3.3.4.4 has nearly twice as many squares in a row as repeats.
- A pleat's width is the least distance between two of its opposite creases, at the size that it's printed and before the sheet's edge cuts it. So that exactly 0.5 mm is accepted, a trillionth of a millimeter is allowed for rounding.
- A crease that only touches the sheet's edge, or runs along it, isn't on the sheet. One that just ends on the edge isn't cut.
- A design whose block has no directions is refused, even on a sheet so small that it leaves out the part that won't fold.
- Every pleat folds back and forth. Where that leaves a choice, a side folds as most of its tile's have so far, starting with mountains on the largest tiles. If the trial replaces those directions, any that stack will do, even if a tile's sides are mixed. The same tiling, shrink and twist always give the same directions.
- A twist of 0 is allowed wherever it folds, and gives plain box pleats. The square tiling then has a mountain on the right and the top of each tile. Any other twist, however slight, gets its directions from the search and the trial.
- Rule 8 is met in these ways, all judged at the printed size:
  - Lines get finer to leave bare paper in a narrow pleat, and a dense pattern's can be finer still. Where they meet, a valley's dashes lie on top of the mountain.
  - A dash is four line widths long, and a gap three, before their round ends. If that could leave an uncut valley under 0.1 mm of bare paper along its middle, all the lines get finer until the shortest has one dash and one whole gap. Once they're at 0.1 mm, the dashes shorten instead. The legend always shows the usual lines.
  - The sheet's outline is 0.35 mm thick, and centered on its edge. If that could hide an uncut valley's dashes or gaps, only the half that's outside the sheet is drawn, under the creases.
- The backlit view is enlarged to fill its window, and turned so that its rows of repeats run as they do on the sheet. The folded size is that of my own sheet, measured that way up, to the nearest millimeter.
- Thick designs are shown in thinner paper, so compare shades with a picture's own legend, which has up to twelve swatches. Past about 100 layers, all shades look alike.
- The legend and the summary's thickness are the same at every width. They come from counting layers along 2,000 lines, so they can miss a speck or a hairline. The shading misses nothing.
- A save that fails or is cut short can leave creases.svg with no backlit.svg. Runs that save to the same folder take turns.
- If creases.svg is a link, the save fails, and if backlit.svg is one, it's replaced.
