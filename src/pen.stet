// How thick a line is and how it's dashed, in printed millimeters.

pub const full_width = 0.35

// No line or gap that's finer than this can be trusted to print.
const finest = 0.1

// The usual lengths of a dash and a gap, in line widths.
const dash_widths = 4.0
const gap_widths = 3.0

// Each end of a dash has a round cap, which reaches this many line widths into the gap.
const cap_widths = 0.5

// A part of a line, by its distances from the line's start.
pub data Stretch { from: F64, to: F64 }

// A dashed line starts with a dash.
pub type Pen { pub readonly width: F64, pub readonly dash: F64 }
  claim @width >= 0.1

// The nearest pen to that width that prints, with the usual dashes.
pub fn Pen.new(wanted: F64) -> Pen {
  width = if wanted > finest { wanted } else { finest }
  Pen { width, dash: dash_widths * width }
}

// The pen that gives a line of that length just one dash and one whole gap, when other ink covers
// `covered_widths` line widths at its end. If it can't be that fine, its dash is shorter instead.
pub fn Pen.fitted_to(length: F64, covered_widths: F64) -> Pen {
  // The other ink closes the gap, just where the next dash's cap would have.
  after_dash = gap_widths - cap_widths + covered_widths
  width = Pen(length / (dash_widths + after_dash)).width
  Pen { width, dash: length - after_dash * width }
}

pub fn Pen.gap(self) -> F64 { gap_widths * @width }
pub fn Pen.period(self) -> F64 { @dash + @gap() }

// Whether that stretch of a dashed line has enough ink to see, and enough bare paper.
pub fn Pen.looks_dashed(self, seen: Stretch) -> Bool {
  cap = cap_widths * @width
  first_ink = Stretch { from: -cap, to: @dash + cap }
  first_bare = Stretch { from: @dash + cap, to: @period() - cap }
  @shows_a_copy(first_ink, seen) and @shows_a_copy(first_bare, seen)
}

// The mark comes again in every period. Whether at least `finest` of some copy is in `seen`.
fn Pen.shows_a_copy(self, mark: Stretch, seen: Stretch) -> Bool {
  // The best copy is the first that ends far enough into `seen`, since later ones only start later.
  periods = ((seen.from + finest - mark.to) / @period()).ceil()
  copy_start = periods * @period() + mark.from
  max(seen.from, copy_start) + finest <= seen.to
}
