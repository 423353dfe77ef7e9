// Why the few measurements that the code makes are enough to cover every point of two edges.
part of clearance

// Twice the area between an edge and a point. Its sign tells the two sides of the edge apart.
pub spec fn lean(edge: Edge, point: Point) -> Int {
  run(edge) * (point.y - edge.from.y) - rise(edge) * (point.x - edge.from.x)
}

pub spec fn straddles(edge: Edge, other: Edge) -> Bool {
  lean(other, edge.from) < 0 < lean(other, edge.to)
    or lean(other, edge.to) < 0 < lean(other, edge.from)
}

spec fn turn(a: Edge, b: Edge) -> Int { run(a) * rise(b) - rise(a) * run(b) }

pub proof fn crossing_edges_straddle(a: Edge, b: Edge) {
  claim never_cross(a, b) or (straddles(a, b) and straddles(b, a))
  prove every at: Spots {
    if not are_parallel(a, b) and are_between_ends(at) and coincide(a, b, at) {
      straddles(a, b) and straddles(b, a)
    }
  } by {
    spec x = apart_along(a, b, at)
    spec y = apart_across(a, b, at)
    prove at.whole * lean(a, b.from) == at.second * -turn(a, b) - run(a) * y + rise(a) * x
    changes_sign(lean(b, a.from), turn(a, b), at.first, at.whole)
    changes_sign(lean(a, b.from), -turn(a, b), at.second, at.whole)
  }
}

proof fn changes_sign(start: Int, drop: Int, share: Int, whole: Int) {
  require 0 < share < whole, drop != 0, whole * start == share * drop
  claim start - drop < 0 < start or start < 0 < start - drop
}

// The edge's nearest point is one of its ends, or else is straight across from the point.
spec fn nearest_is_clear(edge: Edge, point: Point, gap: Int) -> Bool {
  is_far(point.x - edge.from.x, point.y - edge.from.y, run(edge), rise(edge), gap)
}

spec fn is_far(x: Int, y: Int, dx: Int, dy: Int, gap: Int) -> Bool {
  if dx * x + dy * y <= 0 { return square(x) + square(y) >= square(gap) }
  if dx * (x - dx) + dy * (y - dy) >= 0 { return square(x - dx) + square(y - dy) >= square(gap) }
  square(dx * y - dy * x) >= square(gap) * (square(dx) + square(dy))
}

pub proof fn nearest_is_enough(edge: Edge, point: Point, gap: Int) {
  claim if nearest_is_clear(edge, point, gap) { point_is_clear(edge, point, gap) }
  prove every at: Spots {
    if nearest_is_clear(edge, point, gap) and are_on_edges(at) {
      is_gap_between(edge, Edge { from: point, to: point }, at, gap)
    }
  } by {
    far_everywhere(
      point.x - edge.from.x,
      point.y - edge.from.y,
      run(edge),
      rise(edge),
      gap,
      at.first,
      at.whole,
    )
  }
}

// This is for a point that's beside the edge, with the numbers as the code works them out.
pub proof fn line_is_enough(
  edge: Edge,
  point: Point,
  gap: Int,
  area: Int,
  limit: Int,
  length: Int,
) {
  spec x = point.x - edge.from.x
  spec y = point.y - edge.from.y

  require run(edge) * x + rise(edge) * y > 0
  require run(edge) * (point.x - edge.to.x) + rise(edge) * (point.y - edge.to.y) < 0
  require area == lean(edge, point),
    limit == square(gap),
    length == square(run(edge)) + square(rise(edge))

  claim area * area < limit * length or point_is_clear(edge, point, gap)

  nearest_is_enough(edge, point, gap)
}

proof fn far_everywhere(x: Int, y: Int, dx: Int, dy: Int, gap: Int, share: Int, whole: Int) {
  require 0 <= share <= whole, is_far(x, y, dx, dy, gap)

  spec distance = square(share * dx - whole * x) + square(share * dy - whole * y)
  claim distance >= square(gap * whole)

  if dx * x + dy * y <= 0 {
    heading_away(x, y, dx, dy, gap, share, whole)
  } else if dx * (x - dx) + dy * (y - dy) >= 0 {
    heading_away(x - dx, y - dy, -dx, -dy, gap, whole - share, whole)
  } else {
    spec length = square(dx) + square(dy)
    prove length > 0

    // By Pythagoras, no spot is nearer than the edge's line is.
    prove distance * length
      == square(dx * y - dy * x) * square(whole)
        + square(whole * (dx * x + dy * y) - share * length)
    mul_monotonic(square(gap) * length, square(dx * y - dy * x), square(whole))
    prove square(whole * (dx * x + dy * y) - share * length) >= 0
    prove distance * length >= square(gap * whole) * length
  }
}

proof fn heading_away(x: Int, y: Int, dx: Int, dy: Int, gap: Int, share: Int, whole: Int) {
  require 0 <= share, 0 <= whole, dx * x + dy * y <= 0, square(x) + square(y) >= square(gap)
  claim square(share * dx - whole * x) + square(share * dy - whole * y) >= square(gap * whole)
}

pub spec fn is_within(point: Point, box: Bounds) -> Bool {
  box.low.x <= point.x <= box.high.x and box.low.y <= point.y <= box.high.y
}

pub spec fn are_far(a: Bounds, b: Bounds, gap: Int) -> Bool {
  max(a.low.x - b.high.x, b.low.x - a.high.x) > gap
    or max(a.low.y - b.high.y, b.low.y - a.high.y) > gap
}

pub proof fn far_outlines_are_clear(
  first: [Point],
  second: [Point],
  around_first: Bounds,
  around_second: Bounds,
  gap: Int,
) {
  require gap >= 0, are_far(around_first, around_second, gap)
  require every corner in first { is_within(corner, around_first) }
  require every corner in second { is_within(corner, around_second) }
  claim every i in 0..first.size {
    every j in 0..second.size { edges_are_clear(side(first, i), side(second, j), gap) }
  } by {
    far_boxes_are_enough(side(first, i), side(second, j), around_first, around_second, gap)
  }
}

pub proof fn far_boxes_are_enough(a: Edge, b: Edge, around_a: Bounds, around_b: Bounds, gap: Int) {
  require gap >= 0
  require is_within(a.from, around_a), is_within(a.to, around_a)
  require is_within(b.from, around_b), is_within(b.to, around_b)
  require are_far(around_a, around_b, gap)
  claim edges_are_clear(a, b, gap)

  prove every at: Spots {
    if are_on_edges(at) { is_gap_between(a, b, at, gap) and not coincide(a, b, at) }
  } by {
    far_on_axis(a.from.x, a.to.x, b.from.x, b.to.x, gap, at)
    far_on_axis(a.from.y, a.to.y, b.from.y, b.to.y, gap, at)
  }
}

proof fn far_on_axis(a_from: Int, a_to: Int, b_from: Int, b_to: Int, gap: Int, at: Spots) {
  require gap >= 0, are_on_edges(at)

  spec apart =
    at.whole * (a_from - b_from) + at.first * (a_to - a_from) - at.second * (b_to - b_from)
  claim if min(a_from, a_to) - max(b_from, b_to) > gap
      or min(b_from, b_to) - max(a_from, a_to) > gap {
    square(apart) > square(gap * at.whole)
  }

  between_ends(a_from, a_to, at.first, at.whole)
  square_grows(gap * at.whole, apart)
}

proof fn between_ends(from: Int, to: Int, share: Int, whole: Int) {
  require 0 <= share <= whole
  claim whole * min(from, to) <= whole * from + share * (to - from) <= whole * max(from, to)
}

proof fn square_grows(small: Int, large: Int) {
  claim if 0 <= small and (small < large or small < -large) { square(small) < square(large) }
}

spec fn ends_are_clear(a: Edge, b: Edge, gap: Int) -> Bool {
  point_is_clear(a, b.from, gap)
    and point_is_clear(a, b.to, gap)
    and point_is_clear(b, a.from, gap)
    and point_is_clear(b, a.to, gap)
}

pub proof fn corners_are_enough(first: [Point], second: [Point], gap: Int) {
  require outlines_never_cross(first, second)
  require points_are_clear(first, second, gap), points_are_clear(second, first, gap)
  claim every i in 0..first.size {
    every j in 0..second.size { edges_are_clear(side(first, i), side(second, j), gap) }
  } by {
    ends_are_enough(side(first, i), side(second, j), gap)
  }
}

// Two edges that don't cross are nearest to each other at an end of one of them.
proof fn ends_are_enough(a: Edge, b: Edge, gap: Int) {
  require never_cross(a, b), ends_are_clear(a, b, gap)
  claim edges_are_clear(a, b, gap)

  prove every at: Spots {
    if are_on_edges(at) { is_gap_between(a, b, at, gap) }
  } by {
    gap_at(a, b, at, gap)
  }
}

proof fn gap_at(a: Edge, b: Edge, at: Spots, gap: Int) {
  require never_cross(a, b), ends_are_clear(a, b, gap), are_on_edges(at)
  claim is_gap_between(a, b, at, gap)

  spec goal = meeting(a, b)
  if not are_between_ends(at) {
    gap_at_end(a, b, at, gap)  // One of the spots is an end already.
  } else if are_on_edges(goal) {
    // The edges touch without crossing, so they do at an end, and the gap has to be 0.
    gap_at_end(a, b, goal, gap)
    prove square(gap * goal.whole) <= 0
  } else {
    slide_to_end(a, b, at, gap, goal, 0, 0)
  }
}

// Where the edges' lines meet. For parallel edges it has no `whole`, and is just a way to slide
// both spots that keeps the distance between them.
spec fn meeting(a: Edge, b: Edge) -> Spots {
  claim coincide(a, b, result) and result.whole >= 0
  claim if result.whole == 0 {
    result.first != 0 or result.second != 0
  } else {
    not are_parallel(a, b)
  }

  if turn(a, b) > 0 {
    return Spots { first: lean(b, a.from), second: -lean(a, b.from), whole: turn(a, b) }
  }

  if turn(a, b) < 0 {
    return Spots { first: -lean(b, a.from), second: lean(a, b.from), whole: -turn(a, b) }
  }

  if run(a) != 0 or run(b) != 0 { return Spots { first: run(b), second: run(a), whole: 0 } }
  if rise(a) != 0 { return Spots { first: rise(b), second: rise(a), whole: 0 } }
  Spots { first: 1, second: 0, whole: 0 }
}

proof fn gap_at_end(a: Edge, b: Edge, at: Spots, gap: Int) {
  require ends_are_clear(a, b, gap), are_on_edges(at), not are_between_ends(at)
  claim is_gap_between(a, b, at, gap)

  if at.second == 0 or at.second == at.whole {
    spec end = if at.second == 0 { b.from } else { b.to }
    spec dot = Edge { from: end, to: end }
    prove is_gap_between(a, dot, at, gap)
  } else {
    spec end = if at.first == 0 { a.from } else { a.to }
    spec dot = Edge { from: end, to: end }
    spec swapped = Spots { first: at.second, second: at.first, whole: at.whole }
    prove is_gap_between(b, dot, swapped, gap)
    prove apart_along(a, b, at) == -apart_along(b, dot, swapped)
    prove apart_across(a, b, at) == -apart_across(b, dot, swapped)
  }
}

// How far the spots are inside each of the four ends.
spec fn margin(at: Spots, end: Int) -> Int {
  if end == 0 { return at.first }
  if end == 1 { return at.whole - at.first }
  if end == 2 { at.second } else { at.whole - at.second }
}

// `goal` is on the way from `at` to where the lines meet, so its spots are no further apart. It's
// drawn back toward `at` until it's beyond none of the ends, which leaves it at one of them.
proof fn slide_to_end(a: Edge, b: Edge, at: Spots, gap: Int, goal: Spots, weight: Int, end: Int) {
  require ends_are_clear(a, b, gap), are_between_ends(at), 0 <= end <= 4, weight >= 0
  require apart_along(a, b, goal) == weight * apart_along(a, b, at)
  require apart_across(a, b, goal) == weight * apart_across(a, b, at)
  require goal.whole >= weight * at.whole, not are_between_ends(goal)
  require weight > 0
    or margin(goal, 0) < 0
    or margin(goal, 1) < 0
    or margin(goal, 2) < 0
    or margin(goal, 3) < 0
  require every earlier in 0..end { margin(goal, earlier) >= 0 }
  claim is_gap_between(a, b, at, gap)
  decreases 4 - end

  if end == 4 {
    gap_at_end(a, b, goal, gap)
    nearer_is_clear(
      apart_along(a, b, at),
      apart_across(a, b, at),
      at.whole,
      goal.whole,
      weight,
      gap,
    )
  } else if margin(goal, end) >= 0 {
    slide_to_end(a, b, at, gap, goal, weight, end + 1)
  } else {
    spec m = margin(at, end)
    spec n = -margin(goal, end)
    spec next = blend(goal, m, at, n)
    prove margin(next, end) == 0  // These weights put it exactly at this end.
    slide_to_end(a, b, at, gap, next, m * weight + n, end + 1)
  }
}

spec fn blend(p: Spots, m: Int, q: Spots, n: Int) -> Spots {
  Spots {
    first: m * p.first + n * q.first,
    second: m * p.second + n * q.second,
    whole: m * p.whole + n * q.whole,
  }
}

proof fn nearer_is_clear(x: Int, y: Int, whole: Int, larger: Int, weight: Int, gap: Int) {
  require weight > 0, whole > 0, larger >= weight * whole
  require square(weight * x) + square(weight * y) >= square(gap * larger)
  claim square(x) + square(y) >= square(gap * whole)

  mul_monotonic(square(weight * whole), square(larger), square(gap))
  scaling_keeps_order(square(x) + square(y), square(gap * whole), square(weight))
}
