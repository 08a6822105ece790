// How thick a pattern's lines are, and how its valleys are dashed, in printed millimeters.
import ./pattern { Crease, Pattern }
import ./plane { Point }

pub const full_width = 0.35

// No line or gap that's finer than this can be trusted to print.
const finest = 0.1

// The usual lengths of a dash and a gap, in line widths.
const dash_widths = 4.0
const gap_widths = 3.0

// Each valley starts with a dash. A dash has round caps, which reach half a width into each gap.
pub type Pen { pub readonly width: F64, pub readonly dash: F64 }
  claim @width >= 0.1

// The nearest pen to that width that prints, with the usual dashes.
pub fn Pen.new(wanted: F64) -> Pen {
  width = if wanted > finest { wanted } else { finest }
  Pen { width, dash: dash_widths * width }
}

pub fn Pen.gap(self) -> F64 { gap_widths * @width }

// The usual pen for the pattern, unless that would leave a whole valley with no gap to see.
pub fn Pen.for_pattern(pattern: Pattern, zoom: F64) -> Pen {
  var shortest = F64.infinity()
  for crease in pattern.creases {
    if is_whole_valley(crease) { shortest = min(shortest, crease.line.span().length() * zoom) }
  }

  usual = Pen(line_width(pattern, zoom))
  (from, to) = usual.clear_stretch(pattern, shortest)
  if usual.looks_dashed_between(from, to) { return usual }

  // The shortest valley gets just one dash and one whole gap, before the ink at its far end.
  after_dash = gap_widths - 0.5 + overlap(pattern.sharpest_end)
  width = Pen(shortest / (dash_widths + after_dash)).width
  Pen { width, dash: shortest - after_dash * width }
}

// Whether every whole valley looks dashed in that part of the pattern.
pub fn Pen.looks_dashed_within(self, window: [Point], pattern: Pattern, zoom: F64) -> Bool {
  pattern.creases.all(crease => {
    if not is_whole_valley(crease) { return true }

    line = crease.line
    part = line.clip(window) else return false
    (from, to) = @clear_stretch(pattern, line.span().length() * zoom)
    (enters, leaves) = ((part.from - line.from).length(), (part.to - line.from).length())
    @looks_dashed_between(max(from, enters * zoom), min(to, leaves * zoom))
  })
}

fn is_whole_valley(crease: Crease) -> Bool { crease.direction == :valley and not crease.is_cut }

// Lines are finer where the printed pattern is dense, and where they would otherwise fill a pleat.
fn line_width(pattern: Pattern, zoom: F64) -> F64 {
  for_density = 10.0 * zoom / F64(pattern.facets.size).sqrt()
  for_pleats = min(pattern.narrowest_pleat * zoom * 2.0 / 3.0, full_width)
  min(for_density, for_pleats)
}

// How many line widths of a crease's length are covered by another that meets it at that angle.
fn overlap(degrees: F64) -> F64 { 0.5 / degrees.to_radians().sin() }

// How far along a crease of that length it leaves other creases' ink, and meets it again.
fn Pen.clear_stretch(self, pattern: Pattern, length: F64) -> (F64, F64) {
  (overlap(pattern.sharpest_start) * @width, length - overlap(pattern.sharpest_end) * @width)
}

// Whether a valley has enough ink and enough bare paper to see, between those distances along it.
fn Pen.looks_dashed_between(self, from: F64, to: F64) -> Bool {
  (period, cap) = (@dash + @gap(), @width / 2.0)
  inked = (-cap, @dash + cap)
  bare = (@dash + cap, period - cap)
  [inked, bare].all(((start, end)) => {
    skipped = ((from + finest - end) / period).ceil() * period
    max(from, skipped + start) + finest <= to
  })
}
