// Exact tests on polygons, each given as its corners in order, in either direction.
import ./clearance {
  never_cross, outlines_are_clear, outlines_never_cross, point_is_clear, points_are_clear,
}
import ./geometry { Bounds, Edge, Point }

pub fn edges(polygon: [Point]) -> List<Edge> {
  claim result.size == polygon.size
  claim every i, edge in result { edge == clearance.side(polygon, i) }

  List.filled_by(polygon.size, i => Edge { from: polygon[i], to: polygon[(i + 1) % polygon.size] })
}

pub fn bounds(polygon: [Point]) -> Bounds {
  require not polygon.is_empty()
  claim every corner in polygon {
    result.low.x <= corner.x <= result.high.x and result.low.y <= corner.y <= result.high.y
  }

  claim any corner in polygon { corner.x == result.low.x }
  claim any corner in polygon { corner.x == result.high.x }

  var around = Bounds.at(polygon[0])
  for corner in polygon { around = around.including(corner) }
  around
}

// Twice the area is always a whole number.
pub fn twice_area(polygon: [Point]) -> i128 {
  edges(polygon).sum(edge => i128(edge.from.cross(edge.to))).abs()
}

// Returns true if the outline encloses something, and never crosses or touches itself.
pub fn is_simple(polygon: [Point]) -> Bool {
  claim if result { polygon.size >= 3 }

  if polygon.size < 3 { return false }
  sides = edges(polygon)
  for i, side in sides {
    next = sides[(i + 1) % sides.size]
    if side.has(next.to) or next.has(side.from) { return false }

    around = side.bounds()
    end = if i == 0 { sides.size - 1 } else { sides.size }  // The last side adjoins the first.
    for j in i + 2..end {
      if not around.is_far_from(sides[j].bounds(), 0) and side.meets(sides[j]) { return false }
    }
  }

  true
}

// An exact x where an edge crosses a line. The denominator is positive.
data Crossing { numerator: i128, denominator: i128 }

fn Crossing.is_before(self, other: Crossing) -> Bool {
  @numerator * other.denominator < other.numerator * @denominator
}

// Returns the stretches of the line at y + 1/2 that are inside the polygon. No corner is on that
// line, so there are no special cases.
fn stretches_inside(sides: [Edge], y: Int) -> List<(Crossing, Crossing)> {
  var crossings = List<Crossing>()
  for side in sides {
    if (side.from.y <= y) == (side.to.y <= y) { continue }
    (low, high) = if side.from.y <= y { (side.from, side.to) } else { (side.to, side.from) }
    denominator = i128(2 * (high.y - low.y))
    numerator = i128(low.x) * denominator + i128((high.x - low.x) * (2 * (y - low.y) + 1))
    crossings.push(Crossing { numerator, denominator })
  }

  crossings.sort_with((a, b) => a.is_before(b))
  List.filled_by(crossings.size / 2, i => (crossings[2 * i], crossings[2 * i + 1]))
}

// Returns the middle of each stretch of the line at y that's inside the polygon, to within a tick.
pub fn middles_inside(polygon: [Point], y: Int) -> List<Point> {
  stretches_inside(edges(polygon), y).map(((from, to)) => {
    Point(Int(from.numerator / from.denominator + to.numerator / to.denominator) / 2, y)
  })
}

// A point within half a tick of the outline may count as inside or outside.
pub fn contains(polygon: [Point], point: Point) -> Bool {
  at = Crossing { numerator: point.x, denominator: 1 }
  stretches_inside(edges(polygon), point.y)
    .any(((from, to)) => from.is_before(at) and at.is_before(to))
}

// Returns true if one of the points is less than `distance` from the polygon's outline.
pub fn outline_is_near(polygon: [Point], points: [Point], distance: Size) -> Bool {
  claim result or points_are_clear(polygon, points, distance)

  edges(polygon).any(side => passes_near(side, points, distance))
}

fn passes_near(side: Edge, points: [Point], distance: Size) -> Bool {
  claim result or every point in points { point_is_clear(side, point, distance) }

  around = side.bounds()
  prove every point in points {
    if clearance.are_far(around, Bounds.at(point), distance) {
      point_is_clear(side, point, distance)
    }
  } by {
    clearance.far_boxes_are_enough(
      side,
      Edge { from: point, to: point },
      around,
      Bounds.at(point),
      distance,
    )
  }

  points.any(point => {
    not around.is_far_from(Bounds.at(point), distance) and side.is_near(point, distance)
  })
}

fn crosses_any(side: Edge, others: [Edge]) -> Bool {
  claim result or every other in others { never_cross(side, other) }

  around = side.bounds()
  prove every other in others {
    if clearance.are_far(around, other.bounds(), 0) { never_cross(side, other) }
  } by {
    clearance.far_boxes_are_enough(side, other, around, other.bounds(), 0)
  }

  others.any(other => not around.is_far_from(other.bounds(), 0) and side.crosses(other))
}

// Returns true if two simple polygons share any area.
fn overlap(first: [Point], second: [Point]) -> Bool {
  claim result or outlines_never_cross(first, second)

  first_sides = edges(first)
  second_sides = edges(second)
  if first_sides.any(side => crosses_any(side, second_sides)) { return true }

  // As no sides cross, they keep their order from one corner's y to the next. So one line just past
  // each corner finds any shared area, even if the outlines coincide or one is inside the other.
  [first, second].any(polygon => polygon.any(corner => {
    others = stretches_inside(second_sides, corner.y)
    stretches_inside(first_sides, corner.y).any(((from, to)) => {
      others.any(((other_from, other_to)) => from.is_before(other_to) and other_from.is_before(to))
    })
  }))
}

// Returns true if two simple polygons share no area, and are at least `gap` apart everywhere. With
// no gap, they may touch.
pub fn are_apart(first: [Point], second: [Point], gap: Size) -> Bool {
  claim if result { outlines_are_clear(first, second, gap) }

  (around_first, around_second) = (bounds(first), bounds(second))
  if around_first.is_far_from(around_second, gap) {
    proof clearance.far_outlines_are_clear(first, second, around_first, around_second, gap)
    return true
  }

  if overlap(first, second) { return false }
  if outline_is_near(first, second, gap) or outline_is_near(second, first, gap) { return false }
  proof clearance.corners_are_enough(first, second, gap)
  true
}
