// A pattern at the size that it's printed, with a pen that keeps its creases apart and its valleys
// dashed.
import ./pattern { Crease, Layout, Pattern }
import ./pen { Pen, Stretch, full_width }
import ./plane { Point, Segment }
import ./sheet { Width }

// Lines get finer to keep the average facet this many line widths across, which is room for two and
// a half dashes with their gaps. That keeps a dense pattern from looking heavier as it gets finer.
const widths_per_facet = 18.0

// How many line widths of a crease can lie under other creases' ink, at each of its ends.
data Overlaps { start: F64, end: F64 }

// `zoom` turns the pattern's millimeters into printed ones.
pub type Printout {
  pub readonly pattern: read Pattern,
  pub readonly zoom: F64,
  pub readonly pen: Pen,
  overlaps: Overlaps,
}

// It has the usual pen for the pattern, unless that would leave a whole valley with no gap to see.
pub fn Printout.new(pattern: Pattern, width: Width) -> Printout {
  zoom = sheet.enlargement(width)
  overlaps = Overlaps(pattern.layout)
  usual = Printout { pattern, zoom, pen: Pen(line_width(pattern, zoom)), overlaps }

  shortest = usual.shortest_whole_valley()
  if usual.pen.looks_dashed(usual.clear_stretch(shortest)) { return usual }
  Printout { ..usual, pen: Pen.fitted_to(shortest, overlaps.end) }
}

// Lines are finer where the printed pattern is dense, and where they would otherwise fill a pleat.
fn line_width(pattern: Pattern, zoom: F64) -> F64 {
  // About as many facets lie across the sheet as the square root of their number.
  facets_across = F64(pattern.facets.size).sqrt()
  for_density = F64(sheet.usual_width) / widths_per_facet * zoom / facets_across

  // Half of a line lies inside each edge of a pleat, so this leaves a third of the narrowest bare.
  for_pleats = pattern.layout.narrowest_pleat() * zoom * 2.0 / 3.0
  min(for_density, min(for_pleats, full_width))
}

// Every crease starts at one of a pleat's two angles, and ends at the other. On its other side, it
// has a corner of a tile or a hub at both ends.
fn Overlaps.new(layout: Layout) -> Overlaps {
  var sharpest_corner = 180.0
  for tile in layout.block.cell.tiles {
    of_hub = 360.0 / F64(tile.sides)
    sharpest_corner = min(sharpest_corner, min(of_hub, 180.0 - of_hub))
  }

  Overlaps {
    start: overlap(min(layout.pleat_degrees(), sharpest_corner)),
    end: overlap(min(180.0 - layout.pleat_degrees(), sharpest_corner)),
  }
}

// How many line widths it takes a crease to get half a width from one that it meets at that angle.
fn overlap(degrees: F64) -> F64 { 0.5 / degrees.to_radians().sin() }

fn is_whole_valley(crease: Crease) -> Bool { crease.direction == :valley and not crease.is_cut }

fn Printout.length(self, step: Point) -> F64 { step.length() * @zoom }

fn Printout.shortest_whole_valley(self) -> F64 {
  var shortest = F64.infinity()
  for crease in @pattern.creases {
    if is_whole_valley(crease) { shortest = min(shortest, @length(crease.line.span())) }
  }

  shortest
}

// The part of a crease of that printed length that's clear of other creases' ink.
fn Printout.clear_stretch(self, length: F64) -> Stretch {
  Stretch { from: @overlaps.start * @pen.width, to: length - @overlaps.end * @pen.width }
}

// Whether every whole valley would still look dashed, if a border that deep covered the sheet's
// rim.
pub fn Printout.has_room_for_border(self, depth: F64) -> Bool {
  share_inside = 1.0 - depth / (plane.depth(@pattern.sheet, plane.origin) * @zoom)
  inside = @pattern.sheet.map(corner => corner * share_inside)
  @pattern.creases.all(
    crease => not is_whole_valley(crease) or @looks_dashed_within(crease.line, inside)
  )
}

fn Printout.looks_dashed_within(self, valley: Segment, window: [Point]) -> Bool {
  part = valley.clip(window) else return false
  clear = @clear_stretch(@length(valley.span()))
  @pen.looks_dashed(Stretch {
    from: max(clear.from, @length(part.from - valley.from)),
    to: min(clear.to, @length(part.to - valley.from)),
  })
}
