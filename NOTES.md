# Notes

## Open questions
None.

## Rules that must always hold
1. At every vertex inside my sheet, mountains and valleys differ by exactly two.
2. At every vertex inside my sheet, the alternating angles have equal sums.
3. I never get a pattern whose creases cross. A twist that would cross them is refused, and a refusal writes no files.
4. I'm only told that no mountains and valleys work when none do for the repeating pattern.
5. The backlit view shows my own sheet, folded on every crease, with nothing torn, stretched or lost.
6. The shade at each spot depends only on how many layers lie there, and more layers are darker, until no light gets through.
7. I'm never promised more than local foldability.
8. The square tiling with no twist always gives me directions that I can fold by pleating one way and then the other.
9. I never get a pleat under 0.5 mm across, whatever the width of my sheet.
10. Any twist, count of repeats or width that's suggested to me is accepted when I change just what the suggestion names.
11. A sheet of up to 4 repeats, and the middle 4 repeats of a larger one, can always be stacked with the directions that are printed.
12. I'm only told that layers would collide when no allowed directions stack the trial piece.
13. Printed at 100%, my sheet is as wide as I asked, and all of it is on the page, clear of the words. On any paper that holds the page, it takes one page and is true to 0.5 mm, without my changing the margins.
14. The width never changes which creases are mountains and which are valleys.
15. Every sheet that's saved has creases, and none is thinner than 0.1 mm.
16. I can tell each valley that the sheet's edge doesn't cut from a mountain, without color. It shows both ink and a gap of bare paper.
17. Lines leave bare paper in every facet that the edge doesn't cut.

## Other rules
- The sheet is a whole number of millimeters wide, from 50 to 700, and 180 unless I choose. A hexagon is measured from corner to corner.
- In creases.svg, a sheet of up to 180 mm is centered 98 mm from the top and the sides of a page of 196 by 220 mm, which prints on A4 or Letter. A wider one, of either shape, gets a page 16 mm wider and 40 mm taller than its width. The title, legend and warning keep their size, and their distance from the page's bottom left corner.
- backlit.svg and the printed thickness are the same at every width. The folded size is that of my own sheet, to the nearest millimeter.
- A pleat's width is the least distance between two of its opposite creases, at the size that it's printed and before the sheet's edge cuts it. So that exactly 0.5 mm is accepted, a trillionth of a millimeter is allowed for rounding.
- A refusal gives the first reason that applies: creases cross, a pleat is too narrow, no directions pass the local tests, the layers would collide, or no crease would fall on the sheet. A crease that only touches the sheet's edge, or runs along it, isn't on the sheet.
- Lines are 0.35 mm thick. They get finer to leave bare paper in a narrow pleat, and a dense pattern's can be finer still, down to 0.1 mm. Both are judged at the printed size. Where they meet, a valley's dashes lie on top of the mountain.
- A dash is four line widths long, and a gap three, before their round ends. If that could leave an uncut valley under 0.1 mm of bare paper along its middle, all the lines get finer until the shortest has one dash and one whole gap. Once they're at 0.1 mm, the dashes shorten instead. The legend doesn't change. A valley that just ends on the edge isn't cut.
- The sheet's outline is 0.35 mm thick, and centered on its edge. If that could hide an uncut valley's dashes or gaps, only the half that's outside the sheet is drawn, under the creases.
- Mountains and valleys repeat after every two repeats of the tiling. A design that can't repeat is refused, even on a sheet so small that it leaves out the part that won't fold.
- Every pleat folds back and forth, with a valley opposite each of its mountains. Where that leaves a choice, a side folds as most of its tile's have so far, starting with mountains on the largest tiles. Those directions are kept if the trial piece stacks with them, and otherwise any that stack it will do, even if a tile's sides are mixed. The same tiling, shrink and twist always give the same directions.
- The trial piece has the design's tiling, shrink and twist, with 4 repeats on a square sheet of 180 mm, whatever repeats, sheet and width were asked for. The 0.5 mm limit doesn't apply to it.
- The piece stacks if each crease folds its own way, no facet passes through a fold, folds along the same line never interlock, and the layers over any one spot have an order. Touching isn't colliding, and an overlap under 0.001 mm deep may count as touching. Today only about a millionth of a millimeter of the piece does.
- A repeat is the longer of the tiling's two steps, so 3.3.3.4.4 has nearly twice as many squares in a row as repeats.
- A twist of 0 is allowed where it folds, and gives plain box pleats. The square tiling is then pleated along its upright lines first, with a mountain on the right and the top of each tile. Any other twist, however slight, gets its directions from the search and the trial.
- `list` and refusals suggest whole degrees, though `fold` takes fractions. `list` assumes the default repeats and width, and a refusal assumes mine unless it names others. If the twists that work in both directions ever have a gap, the longest run of them is suggested, or the lower of two that tie.
- The backlit view is enlarged to fill its window, and turned so that its rows of repeats run as they do on the sheet. The folded size is measured that way up.
- Thick designs are shown in thinner paper, so compare shades with a picture's own legend, which has up to twelve swatches. Past about 100 layers, all shades look alike.
- The legend and the printed thickness come from counting layers along 2,000 lines, so they can miss a speck or a hairline. The shading misses nothing.
- A very large design gets no limit or warning.
- A save that fails or is cut short can leave creases.svg with no backlit.svg, but never beside the view of another design. Runs that save to the same folder take turns.
- A link is never followed to save a picture. If creases.svg is a link, the save fails, and if backlit.svg is one, it's replaced.
