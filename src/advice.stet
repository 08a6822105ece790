// Searches for the changes that would get a design accepted. Each search changes one choice, and
// leaves the others as they are.
import parallel
import ./design { Design, Refusal, Repeats, usual_repeats }
import ./sheet { Width }
import ./tiling { Tiling }
import ./twist { Shrink }

// The least and the most of a run of whole degrees.
pub type TurnRange = (Int, Int)

// The longest run of twists that would be accepted in both directions. Each is tried, since nothing
// says that collisions leave no gaps.
pub fn working_turns(design: Design) -> TurnRange? {
  claim if result is some((least, most)) {
    0 <= least <= most < 90 and every degrees in least..=most {
      (Design { ..design, turn: F64(degrees) }).is_accepted()
        and (Design { ..design, turn: F64(-degrees) }).is_accepted()
    }
  }

  longest_run(parallel.filled_by(90, degrees => works_either_way(design, degrees)))
}

// The twists that `list` offers, which are for the usual repeats, sheet and width.
pub fn listed_turns(tiling: Tiling, shrink: Shrink) -> TurnRange? {
  working_turns(Design { tiling, shrink, turn: 0.0, repeats: usual_repeats, shape: tiling.sheet })
}

fn works_either_way(design: Design, degrees: Int) -> Bool {
  require 0 <= degrees < 90

  (Design { ..design, turn: F64(degrees) }).is_accepted()
    and (Design { ..design, turn: F64(-degrees) }).is_accepted()
}

// The first and last index of the longest run of true items. The earlier wins a tie.
fn longest_run(works: [Bool]) -> (Int, Int)? {
  claim if result is some((first, last)) {
    0 <= first <= last < works.size and every i in first..=last { works[i] }
  }

  claim (result is none) == not works.has(true)

  var longest: (Int, Int)? = none, start = 0
  for at, does_work in works {
    if not does_work {
      start = at + 1
    } else if longest is not some((first, last)) or at - start > last - first {
      longest = (start, at)
    }
  }

  longest
}

// The most repeats below the design's own that would be accepted. More repeats only narrow the
// pleats, so no count is accepted after one that's too narrow.
pub fn fewer_repeats(design: Design) -> Repeats? {
  claim if result is some(repeats) {
    repeats < design.repeats and (Design { ..design, repeats }).is_accepted()
  }

  var most: Repeats? = none
  for repeats in 1..design.repeats {
    _ = Design { ..design, repeats }.layout() catch Refusal(_) { break }
    most = repeats
  }

  // The directions don't depend on the count, so they only need trying once. And if this sheet is
  // blank then so is any with fewer repeats, since that shows just its middle.
  if (Design { ..design, repeats: try most }).is_accepted() { most } else { none }
}

// The least width of paper that would be accepted.
pub fn least_width(design: Design) -> Width? {
  claim (result is not none) == (Design { ..design, width: 700 }).is_accepted()
  claim if result is some(least) {
    (Design { ..design, width: least }).is_accepted()
      and every width in 50..least { not (Design { ..design, width }).is_accepted() }
  }

  // This saves repeating a failed trial at each width. Narrow pleats are refused before the trial.
  if not (Design { ..design, width: sheet.max_width }).is_accepted() { return none }

  for width in sheet.min_width..sheet.max_width {
    if (Design { ..design, width }).is_accepted() { return width }
  }

  sheet.max_width
}
