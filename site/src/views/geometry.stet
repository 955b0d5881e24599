// Where things go in the drawing of a drawer.
import ../rules/drawer { Drawer, Line, Spot }

pub const spot_width = 112.0
pub const spot_height = 136.0

pub data Point { x: F64, y: F64 }

pub fn center(spot: Spot) -> Point {
  Point { x: (F64(spot.column) + 0.5) * spot_width, y: (F64(spot.row) + 0.5) * spot_height }
}

// Where in the drawing a pointer is, given an event on the board.
pub fn point_of(event: PointerEvent, drawer: Drawer) -> Point {
  scale = F64(drawer.columns) * spot_width / event.width
  Point { x: event.x * scale, y: event.y * scale }
}

pub fn spot_at(point: Point, drawer: Drawer) -> Spot {
  Spot {
    row: (point.y / spot_height).floor().to_int_clamped(0, drawer.rows - 1),
    column: (point.x / spot_width).floor().to_int_clamped(0, drawer.columns - 1),
  }
}

// Where a piece is drawn while `line` is `offset` spots out of place. If it's partway off the end,
// there's a second place, at which it comes back in.
pub fn places(drawer: Drawer, spot: Spot, line: Line?, offset: F64) -> List<Point> {
  home = center(spot)
  moving = line else return [home]
  if not moving.holds(spot) { return [home] }
  length = F64(drawer.length(moving.axis))
  ahead = F64(if moving.axis == :row { spot.column } else { spot.row }) + offset
  wrapped = ahead - (ahead / length).floor() * length
  along: List<F64> = if wrapped > length - 1.0 { [wrapped, wrapped - length] } else { [wrapped] }
  along.map(place => match moving.axis {
    :row => Point { ..home, x: (place + 0.5) * spot_width }
    :column => Point { ..home, y: (place + 0.5) * spot_height }
  })
}
