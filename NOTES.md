# Notes

## Open questions
- Is the "shrink amount" what a tile loses, or what it keeps? Here it's the percentage that each side loses.
- Which tilings are meant? Here they're the eleven that look the same at every vertex: the three regular ones, and the eight that mix polygons.
- Which are the "local folding tests"? SPEC.md names two. Paper also needs a mountain and a valley on the two sides of a vertex's smallest angle, so that's a third test here. It rules out gentle twists of most tilings, though their creases don't cross.

## Rules that must always hold
1. At every vertex inside my sheet, mountains and valleys differ by exactly two.
2. At every vertex inside my sheet, the alternating angles have equal sums.
3. I never get a pattern whose creases cross. A twist that would cross them is refused, and a refusal writes no files.
4. I'm only told that no mountains and valleys work when none do.
5. The backlit view shows my own sheet, folded on every crease, with nothing torn, stretched or lost.
6. The shade at each spot depends only on how many layers lie there, and more layers are darker.
7. I'm never promised more than local foldability.
