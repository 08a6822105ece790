// The crease pattern: as much of the endless tessellation as fits on the usual sheet, in
// millimeters.
import ./block { Block, Spot, lowest_corner, ring }
import ./corners { CornerDirections, end_unknown, side_unknown }
import ./plane { Bounds, Point, Polygon, Segment }
import ./twist { Twist }
import ./vertex { Direction, degree }

// `line` is the part that's on the sheet, and `is_cut` says whether there was more. The line alone
// can't tell, since a crease that just ends on the sheet's edge isn't cut.
pub data Crease { line: Segment, direction: Direction, is_cut: Bool = false }

// The creases stop at the sheet's edge. The facets are whole, so those at the edge overhang it.
// Wherever creases or facets share a vertex, they have exactly the same coordinates for it.
pub data Pattern { layout: Layout, sheet: Polygon, creases: List<Crease>, facets: List<Polygon> }

// The part of a crease that's on the sheet, and the indexes of the facets on either side of it.
// `unknown` is the index of its direction, in the search's answer.
pub data Seam { line: Segment, unknown: Size, pleat: Size, polygon: Size }

// A pattern's facets and how they're joined, before its creases have any directions.
pub data Patch { sheet: Polygon, facets: List<Polygon>, seams: List<Seam> }

// `scale` is the length of a tile's side before it shrinks.
pub data Layout { block: Block, twist: Twist, scale: F64 }

// A point that's closer than this to the sheet's edge is on the edge, but for rounding.
pub const edge_tolerance = 1e-9

pub fn Layout.pattern(self, directions: [CornerDirections], sheet: [Point]) -> Pattern {
  claim if directions.size == @block.corners.size and @has_crease_on(sheet) {
    result.creases.size > 0
  }

  spec known = if directions.size == @block.corners.size { @creased_spot(sheet) } else { none }
  var pattern = Pattern { layout: self, sheet, creases: [], facets: [] }
  (columns, rows) = @reach(sheet)
  for row in -rows..=rows {
    for column in -columns..=columns {
      for corner, own in directions {
        // Until a crease is added, the spot that's known to have one is still ahead.
        invariant if pattern.creases.is_empty() and known is some(at) {
          (row, column, corner) <= (at.row, at.column, at.corner)
        }

        spot = Spot { corner, column, row }
        pattern.add_crease(@line(spot, @block.around_tile(spot)), own.side)
        pattern.add_crease(@line(spot, @block.across_side(spot)), own.end)
        for facet in @facets_of(spot) { pattern.add_facet(facet.map(at => @vertex(at))) }
      }
    }
  }

  pattern
}

pub fn Layout.has_crease_on(self, sheet: [Point]) -> Bool { @creased_spot(sheet) is not none }

// A sheet with any crease has one around its middle facet, so this only looks near the origin.
fn Layout.creased_spot(self, sheet: [Point]) -> Spot? {
  claim if result is some(spot) {
    -1 <= spot.row <= 1
      and -1 <= spot.column <= 1
      and 0 <= spot.corner < @block.corners.size
      and @owns_crease_on(spot, sheet)
  }

  for row in -1..=1 {
    for column in -1..=1 {
      for corner in 0..@block.corners.size {
        spot = Spot { corner, column, row }
        if @owns_crease_on(spot, sheet) { return spot }
      }
    }
  }

  none
}

fn Layout.owns_crease_on(self, spot: Spot, sheet: [Point]) -> Bool {
  on_sheet(@line(spot, @block.around_tile(spot)), sheet) is not none
    or on_sheet(@line(spot, @block.across_side(spot)), sheet) is not none
}

pub fn Layout.patch(self, sheet: [Point]) -> Patch {
  var facets = List<Polygon>(), left_of = Map<(Spot, Spot), Size>()
  for spots in @facets_near(sheet) {
    facet = spots.map(at => @vertex(at))
    if plane.clip(facet, sheet).is_empty() { continue }
    for i, from in spots { left_of[(from, spots[(i + 1) % spots.size])] = facets.size }
    facets.push(facet)
  }

  // Going from the corner that owns it, a side has its tile on the left, and an end has its pleat.
  var seams = List<Seam>()
  for (from, to), left in left_of {
    is_side = to == @block.around_tile(from)
    if not is_side and to != @block.across_side(from) { continue }
    right = left_of.get((to, from)) else continue
    line = on_sheet(@line(from, to), sheet) else continue
    seams.push(
      if is_side {
        Seam { line, unknown: side_unknown(from.corner), pleat: right, polygon: left }
      } else {
        Seam { line, unknown: end_unknown(from.corner), pleat: left, polygon: right }
      }
    )
  }

  Patch { sheet, facets, seams }
}

// Every facet that's on the sheet, and a few that are just off it.
fn Layout.facets_near(self, sheet: [Point]) -> List<List<Spot>> {
  (columns, rows) = @reach(sheet)
  window = Bounds.around(sheet)
  var near = List<List<Spot>>()
  for corner in 0..@block.corners.size {
    for facet in @facets_of(Spot { corner }) {
      bounds = Bounds.around(facet.map(at => @vertex(at)))
      for row in -rows..=rows {
        for column in -columns..=columns {
          shift = @block.cell.shift(column, row) * @scale
          if window.meets(Bounds { low: bounds.low + shift, high: bounds.high + shift }) {
            near.push(facet.map(at => Spot { ..at, column: at.column + column, row: at.row + row }))
          }
        }
      }
    }
  }

  near
}

// The least distance between two opposite creases of a pleat.
pub fn Layout.narrowest_pleat(self) -> F64 {
  var shortest = F64.infinity()
  for corner in 0..@block.corners.size {
    spot = Spot { corner }
    side = @line(spot, @block.around_tile(spot)).span().length()
    end = @line(spot, @block.across_side(spot)).span().length()
    shortest = min(shortest, min(side, end))
  }

  shortest * @pleat_degrees().to_radians().sin()
}

pub fn Layout.pleat_degrees(self) -> F64 { F64(@twist.pleat_angle) / F64(degree) }

// How the facet at the origin is scaled and turned, as a complex factor. It's a tile or a hub. A
// hub has the shape of the centers of the tiles around it, and takes up what they lose.
pub fn Layout.middle_factor(self) -> Point {
  is_tile = @block.cell.tiles.any(tile => tile.center == plane.origin)
  if is_tile { @twist.side } else { plane.polar(1.0, 0.0) - @twist.side }
}

// How many columns and rows of blocks it takes to cover the sheet, on each side of the origin.
fn Layout.reach(self, sheet: [Point]) -> (Int, Int) {
  claim result.0 >= 2 and result.1 >= 2

  cell = @block.cell
  area = cell.across.cross(cell.up) * @scale
  var columns = 0.0, rows = 0.0
  for corner in sheet {
    invariant not (columns < 0.0 or rows < 0.0)

    columns = max(columns, corner.cross(cell.up).abs() / area)
    rows = max(rows, corner.cross(cell.across).abs() / area)
  }

  (with_overhang(columns), with_overhang(rows))
}

// A block's facets stick out of its cell, so those of the next two can still reach the sheet.
fn with_overhang(blocks: F64) -> Int {
  (blocks.ceil().to_int() else panic("the scale is above 0")) + 2
}

fn Layout.vertex(self, spot: Spot) -> Point {
  @twist.apply(@block.tile_center(spot), @block.point(spot)) * @scale
}

fn Layout.line(self, from: Spot, to: Spot) -> Segment {
  Segment { from: @vertex(from), to: @vertex(to) }
}

// Each tile, hub and pleat belongs to just one of its corners. These are the ones that this has.
fn Layout.facets_of(self, spot: Spot) -> List<List<Spot>> {
  tile = ring(spot, at => @block.around_tile(at))
  hub = ring(spot, at => @block.around_vertex(at))
  var facets = [tile, hub].filter(facet => lowest_corner(facet) == spot.corner)

  twin = @block.twin(spot)
  if spot.corner < twin.corner {
    facets.push([spot, @block.across_side(spot), twin, @block.around_tile(spot)])
  }

  facets
}

// A crease that only runs along the edge, or touches it, folds nothing and is left out.
fn on_sheet(whole: Segment, sheet: [Point]) -> Segment? {
  line = try whole.clip(sheet)
  if plane.depth(sheet, line.middle()) > edge_tolerance / 2.0 { line } else { none }
}

fn Pattern.add_crease(edit self, whole: Segment, direction: Direction) {
  line = on_sheet(whole, @sheet) else return
  is_cut = (whole.span() - line.span()).length() > edge_tolerance
  @creases.push(Crease { line, direction, is_cut })
}

fn Pattern.add_facet(edit self, take facet: Polygon) {
  if not plane.clip(facet, @sheet).is_empty() { @facets.push(facet) }
}
