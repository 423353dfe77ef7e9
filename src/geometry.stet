// Exact geometry of points and straight edges. On the cloth, x runs along its length from the cut
// end, and y runs across it from one selvage.
import ./clearance { never_cross, point_is_clear }

pub type Axis = along | across

pub data Point { x: Int, y: Int }

pub fn Point.new(x: Int, y: Int) -> Point { Point { x, y } }

pub fn Point.plus(self, other: Point) -> Point { Point(@x + other.x, @y + other.y) }

pub fn Point.minus(self, other: Point) -> Point { Point(@x - other.x, @y - other.y) }

pub fn Point.on(self, axis: Axis) -> Int {
  match axis {
    :along => @x
    :across => @y
  }
}

pub fn Point.dot(self, other: Point) -> Int { @x * other.x + @y * other.y }

pub fn Point.cross(self, other: Point) -> Int { @x * other.y - @y * other.x }

// An upright rectangle around something.
pub data Bounds { low: Point, high: Point }

pub fn Bounds.at(point: Point) -> Bounds { Bounds { low: point, high: point } }

pub fn Bounds.including(self, point: Point) -> Bounds {
  Bounds {
    low: Point(min(@low.x, point.x), min(@low.y, point.y)),
    high: Point(max(@high.x, point.x), max(@high.y, point.y)),
  }
}

// Returns true if there's more than `distance` between the two, along or across.
pub fn Bounds.is_far_from(self, other: Bounds, distance: Int) -> Bool {
  @low.x - other.high.x > distance
    or other.low.x - @high.x > distance
    or @low.y - other.high.y > distance
    or other.low.y - @high.y > distance
}

pub data Edge { from: Point, to: Point }

pub fn Edge.direction(self) -> Point { @to.minus(@from) }

pub fn Edge.bounds(self) -> Bounds { Bounds.at(@from).including(@to) }

// Returns 1 or -1 for the two sides of the edge's line, and 0 for a point on it.
fn Edge.side_of(self, point: Point) -> Int { @direction().cross(point.minus(@from)).sign() }

pub fn Edge.has(self, point: Point) -> Bool {
  @side_of(point) == 0 and @from.minus(point).dot(@to.minus(point)) <= 0
}

// Returns true if each edge passes right through the other. Touching doesn't count.
pub fn Edge.crosses(self, other: Edge) -> Bool {
  claim result or never_cross(self, other)

  proof clearance.crossing_edges_straddle(self, other)
  @side_of(other.from) * @side_of(other.to) < 0 and other.side_of(@from) * other.side_of(@to) < 0
}

pub fn Edge.meets(self, other: Edge) -> Bool {
  @crosses(other) or @has(other.from) or @has(other.to) or other.has(@from) or other.has(@to)
}

// Returns true if some part of the edge is less than `distance` from the point.
pub fn Edge.is_near(self, point: Point, distance: Int) -> Bool {
  claim result or point_is_clear(self, point, distance)

  proof clearance.nearest_is_enough(self, point, distance)
  direction = @direction()
  from_start = point.minus(@from)
  from_end = point.minus(@to)
  limit = distance * distance
  if direction.dot(from_start) <= 0 { return from_start.dot(from_start) < limit }
  if direction.dot(from_end) >= 0 { return from_end.dot(from_end) < limit }

  // This is the distance to the line times the edge's length. Squaring avoids a square root.
  scaled = i128(direction.cross(from_start))
  proof clearance.line_is_enough(self, point, distance, scaled, limit, direction.dot(direction))
  scaled * scaled < i128(limit) * i128(direction.dot(direction))
}
