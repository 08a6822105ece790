# twistfold

Designs twist fold tessellations. It shrinks and turns the tiles of a tiling, joins them with pleats, and searches for mountains and valleys that pass the local folding tests. Then it saves two pictures:

- **creases.svg**, to print and fold. Seen from the printed side, mountains are solid red and valleys are dashed blue.
- **backlit.svg**, the folded paper against a window, darker where it has more layers.

**A design is only locally foldable.** Each vertex folds flat, but layers might still collide, so try a small piece first.

## Running it

    stet build
    tmp/main list --shrink 50
    tmp/main fold truncated-trihexagonal --shrink 50 --twist 25 --repeats 3 --out tmp/rosettes
    tmp/main fold trihexagonal -s 70 -t -35 -r 7 --sheet square -o tmp/flowers

`list` names the eleven tilings, with the twists that work for each. `fold` takes these options:

| Option | Meaning | Default |
|-|-|-|
| `-s`, `--shrink` | The percentage of its width that each tile loses | 40 |
| `-t`, `--twist` | How many degrees each tile turns, counterclockwise | 30 |
| `-r`, `--repeats` | How many times the tiling repeats across the sheet | 5 |
| `--sheet` | The paper's shape, `square` or `hexagon` | whichever suits the tiling |
| `-o`, `--out` | The folder for the pictures, which replace any that are there | required |

Too large a twist makes creases cross, and for most tilings too small a twist leaves no mountains and valleys that work. Both are refused, with a range to try. The exit code is 1 for a refusal, 2 for a wrong option and 3 if a picture can't be saved.

Time and memory grow with the square of the repeats. The busiest tiling takes under a second for 60 (300,000 creases), and about 13 seconds and 2 GB for 300.

## What's proved, and what isn't

Proved:
- The vertex test passes exactly when mountains and valleys differ by two, alternating angles have equal sums, and no narrow angle is jammed between wider ones.
- The four angles that are worked out for a tile's corner have equal alternating sums, and add up to a full turn.
- The search only gives up when no directions pass that test at all the vertices that it's given. Building those vertices from a tiling is only tested.
- Nothing is written to disk unless the design was accepted.

Checked on every run, with a proof that the check isn't skipped:
- The search's answer passes the vertex test everywhere.
- Every vertex inside the finished sheet passes the local tests again, measured from the creases' coordinates, to 0.0001°.

Only tested:
- A twist is refused for crossing just when some two creases do cross.
- The search ends quickly for every tiling and angle.
- Folding turns the paper over at every crease, and doesn't tear, stretch or lose any.
- Layers are counted correctly, and the pictures have every crease and layer, and the warning about collisions.
