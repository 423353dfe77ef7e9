import random

fn polygon_of(corners: [(Int, Int)]) -> List<Point> { corners.map(((x, y)) => Point(x, y)) }

fn square(x: Int, y: Int, side: Int) -> List<Point> {
  polygon_of([(x, y), (x + side, y), (x + side, y + side), (x, y + side)])
}

fn cup() -> List<Point> {
  polygon_of([(0, 0), (10, 0), (10, 20), (20, 20), (20, 0), (30, 0), (30, 30), (0, 30)])
}

expect twice_area(cup()) == 1400 and twice_area(cup().reversed()) == 1400
expect contains(cup(), Point(5, 5)) and not contains(cup(), Point(15, 5))

test "an outline has to enclose something without meeting itself" {
  expect is_simple(cup())
  expect is_simple(polygon_of([(0, 0), (1, 0), (2, 0), (0, 2)]))
  expect not is_simple(polygon_of([(0, 0), (4, 4)]))
  expect not is_simple(polygon_of([(0, 0), (2, 2), (4, 4)]))
  expect not is_simple(polygon_of([(0, 0), (4, 4), (4, 0), (0, 4)]))
  expect not is_simple(polygon_of([(0, 0), (4, 0), (4, 4), (2, 0), (0, 4)]))
}

test "polygons may touch only if there's no gap" {
  expect are_apart(cup(), square(10, 10, 10), 0)
  expect not are_apart(cup(), square(10, 10, 10), 1)
  expect are_apart(cup(), square(12, 12, 6), 2)
  expect not are_apart(cup(), square(12, 12, 6), 3)
}

test "a polygon isn't apart from its twin, or from one inside it" {
  expect not are_apart(cup(), cup(), 0)
  expect not are_apart(square(0, 0, 30), square(10, 10, 2), each(0, 1))
  expect not are_apart(square(10, 10, 2), square(0, 0, 30), 0)
}

test "the gap is measured in a straight line" {
  expect are_apart(square(0, 0, 10), square(13, 14, 10), 5)
  expect not are_apart(square(0, 0, 10), square(13, 14, 10), 6)

  slope = polygon_of([(0, 0), (40, 0), (0, 30)])
  expect are_apart(slope, square(23, 19, 5), 5)
  expect not are_apart(slope, square(23, 19, 5), 6)
}

type Small = Int where 0 <= it <= 5

// Two triangles share no area just if a side of one has the whole of the other on its outside.
fn has_separating_side(triangle: [Point], other: [Point]) -> Bool {
  for i in 0..3 {
    (a, b, c) = (triangle[i], triangle[(i + 1) % 3], triangle[(i + 2) % 3])
    inward = (b.x - a.x) * (c.y - a.y) - (b.y - a.y) * (c.x - a.x)
    if other.all(p => inward * ((b.x - a.x) * (p.y - a.y) - (b.y - a.y) * (p.x - a.x)) <= 0) {
      return true
    }
  }

  false
}

test "triangles are apart just if a side separates them" (
  corners: [(Small, Small); 6],
  shift: Small,
) {
  first = corners[..3].map(((x, y)) => Point(x, y))
  second = corners[3..].map(((x, y)) => Point(x + shift / 2, y))
  if not is_simple(first) or not is_simple(second) { return }
  expect are_apart(first, second, 0)
    == (has_separating_side(first, second) or has_separating_side(second, first))
}

// Counts how often the outline winds around a point. It's none for a point on the outline.
fn winding(polygon: [Point], point: Point) -> Int? {
  var count = 0
  for i, a in polygon {
    b = polygon[(i + 1) % polygon.size]
    lean = lean_of(a, b, point)
    if lean == 0 and (a.x - point.x) * (b.x - point.x) + (a.y - point.y) * (b.y - point.y) <= 0 {
      return none
    }

    if a.x <= point.x < b.x and lean > 0 { count += 1 }
    if b.x <= point.x < a.x and lean < 0 { count -= 1 }
  }

  count
}

fn lean_of(a: Point, b: Point, c: Point) -> Int {
  (b.x - a.x) * (c.y - a.y) - (b.y - a.y) * (c.x - a.x)
}

fn sides_cross(first: [Point], second: [Point]) -> Bool {
  for i, a in first {
    for j, c in second {
      (b, d) = (first[(i + 1) % first.size], second[(j + 1) % second.size])
      if lean_of(a, b, c) * lean_of(a, b, d) < 0 and lean_of(c, d, a) * lean_of(c, d, b) < 0 {
        return true
      }
    }
  }

  false
}

const grid = 4

// If no sides cross, any shared area is made of triangles with their corners on the grid. The
// middle of each is on a grid that's three times as fine.
fn share_a_point(first: [Point], second: [Point]) -> Bool {
  enlarged =
    [first, second].map(polygon => polygon.map(corner => Point(3 * corner.x, 3 * corner.y)))
  any x in 0..3 * grid {
    any y in 0..3 * grid {
      enlarged.all(polygon => winding(polygon, Point(x, y)) is some(1 | -1))
    }
  }
}

fn random_corners(edit rng: random.Rng) -> List<Point> {
  List.filled_by(3 + rng.below(4), _ => Point(rng.below(grid + 1), rng.below(grid + 1)))
}

fn random_polygon(edit rng: random.Rng) -> List<Point> {
  loop {
    corners = random_corners(edit rng)
    if is_simple(corners) { return corners }
  }
}

// It's proved that crossing sides are found. On so small a grid, the other pairs often touch, share
// a side, or lie in each other's hollows.
test "polygons whose sides don't cross are apart just if no point is inside both" (seed: u32) {
  var rng = random.new(seed), compared = 0
  while compared < 20 {
    (first, second) = (random_polygon(edit rng), random_polygon(edit rng))
    if sides_cross(first, second) { continue }
    expect are_apart(first, second, 0) == not share_a_point(first, second)
    compared += 1
  }
}

// Each corner is on just its own two sides.
fn has_lone_corners(polygon: [Point]) -> Bool {
  polygon.all(corner => {
    sides = List.filled_by(polygon.size, i => [polygon[i], polygon[(i + 1) % polygon.size]])
    sides.count(side => winding(side, corner) is none) == 2
  })
}

test "an outline is simple just if no sides cross, and no corner is on another side" (seed: u32) {
  var rng = random.new(seed)
  for _ in 0..20 {
    corners = random_corners(edit rng)
    expect is_simple(corners) == (has_lone_corners(corners) and not sides_cross(corners, corners))
  }
}

test "a point that's clear of the outline is inside just if it's wound around" (seed: u32) {
  var rng = random.new(seed)
  polygon = random_polygon(edit rng).map(corner => Point(100 * corner.x, 100 * corner.y))
  for x in 0..=100 * grid by 50 {
    for y in 0..=100 * grid by 50 {
      count = winding(polygon, Point(x, y)) else continue
      expect contains(polygon, Point(x, y)) == (count != 0)
    }
  }
}
