// Where each cell is in a picture.
import ../rules/ground { Ground, Spot }

pub data Point { x: F64, y: F64 }

// `origin` is the middle of the first cell, and `spacing` is the distance between neighbors.
pub data Layout { width: F64, height: F64, origin: Point, spacing: F64 }

pub const plot = Layout {
  width: 420.0,
  height: 410.0,
  origin: Point { x: 45.0, y: 49.0 },
  spacing: 60.0,
}

pub const patch = Layout {
  width: 184.0,
  height: 176.0,
  origin: Point { x: 2.0, y: 36.0 },
  spacing: 60.0,
}

pub const single_cell = Layout {
  width: 64.0,
  height: 72.0,
  origin: Point { x: 32.0, y: 36.0 },
  spacing: 60.0,
}

const row_pitch = 0.866

pub fn Layout.middle(self, spot: Spot) -> Point {
  across = F64(spot.column) + F64(spot.row.floor_mod(2)) / 2.0
  Point { x: @origin.x + across * @spacing, y: @origin.y + F64(spot.row) * @spacing * row_pitch }
}

// From a cell's middle to its corners.
pub fn Layout.radius(self) -> F64 { @spacing / 2.0 / row_pitch }

// A hexagon holds just the points that are nearer to its middle than to any other.
pub fn Layout.spot_under(self, point: Point, within: Ground) -> Spot? {
  nearest = try within.spots().min_by(spot => distance(@middle(spot), point))
  if distance(@middle(nearest), point) <= @radius() { nearest } else { none }
}

// A quick pointer is reported only now and then, so this finds the cells in between.
pub fn Layout.spots_along(self, from: Point, to: Point, within: Ground) -> List<Spot> {
  steps = (distance(from, to) / @spacing * 4.0).to_int_clamped(1, 100)
  shares = List.filled_by(steps + 1, step => F64(step) / F64(steps))
  shares.filter_map(share => @spot_under(between(from, to, share), within))
}

fn between(a: Point, b: Point, share: F64) -> Point {
  Point { x: a.x + (b.x - a.x) * share, y: a.y + (b.y - a.y) * share }
}

fn distance(a: Point, b: Point) -> F64 { (a.x - b.x).hypot(a.y - b.y) }
