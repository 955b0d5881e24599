// Where things go in the drawing of a drawer.
import ../rules/drawer { Spot }

pub const spot_width = 112.0
pub const spot_height = 136.0

pub data Point { x: F64, y: F64 }

pub fn center(spot: Spot) -> Point {
  Point { x: (F64(spot.column) + 0.5) * spot_width, y: (F64(spot.row) + 0.5) * spot_height }
}
