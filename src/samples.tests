// Patterns for other tests to look at.
import ./pattern { Layout, Pattern }
import ./pleats
import ./repeat { Repeat }
import ./sheet { Shape }
import ./tiling { Tiling }
import ./twist { Shrink, Turn, Twist }

pub fn sample(
  tiling: Tiling,
  shape: Shape,
  scale: F64 = 30.0,
  shrink: Shrink = 40.0,
  turn: Turn = 30.0,
) -> Pattern {
  layout = Layout {
    repeat: Repeat(tiling),
    twist: Twist.of(shrink, turn) else panic("it crosses"),
    scale,
  }

  folds = pleats.choose(layout.repeat, layout.twist.pleat_angle) else panic("it doesn't fold")
  layout.pattern(folds, shape.outline())
}

// One square twist in the middle of the sheet, 36 mm on a side, with pleats of 45 degrees.
pub fn single_twist() -> Pattern {
  turn = 45.0 - (0.1 / 2.0.sqrt()).asin().to_degrees()
  sample(:square, :square, scale: 360.0, shrink: 90.0, turn: turn)
}
