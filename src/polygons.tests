fn polygon_of(corners: [(Int, Int)]) -> List<Point> { corners.map(((x, y)) => Point(x, y)) }

fn square(x: Int, y: Int, side: Int) -> List<Point> {
  polygon_of([(x, y), (x + side, y), (x + side, y + side), (x, y + side)])
}

fn cup() -> List<Point> {
  polygon_of([(0, 0), (10, 0), (10, 20), (20, 20), (20, 0), (30, 0), (30, 30), (0, 30)])
}

expect twice_area(cup()) == 1400 and twice_area(cup().reversed()) == 1400
expect contains(cup(), Point(5, 5)) and not contains(cup(), Point(15, 5))

test "an outline has to enclose something without meeting itself" {
  expect is_simple(cup())
  expect is_simple(polygon_of([(0, 0), (1, 0), (2, 0), (0, 2)]))
  expect not is_simple(polygon_of([(0, 0), (4, 4)]))
  expect not is_simple(polygon_of([(0, 0), (2, 2), (4, 4)]))
  expect not is_simple(polygon_of([(0, 0), (4, 4), (4, 0), (0, 4)]))
  expect not is_simple(polygon_of([(0, 0), (4, 0), (4, 4), (2, 0), (0, 4)]))
}

test "polygons may touch only if there's no gap" {
  expect are_apart(cup(), square(10, 10, 10), 0)
  expect not are_apart(cup(), square(10, 10, 10), 1)
  expect are_apart(cup(), square(12, 12, 6), 2)
  expect not are_apart(cup(), square(12, 12, 6), 3)
}

test "a polygon isn't apart from its twin, or from one inside it" {
  expect not are_apart(cup(), cup(), 0)
  expect not are_apart(square(0, 0, 30), square(10, 10, 2), each(0, 1))
  expect not are_apart(square(10, 10, 2), square(0, 0, 30), 0)
}

test "the gap is measured in a straight line" {
  expect are_apart(square(0, 0, 10), square(13, 14, 10), 5)
  expect not are_apart(square(0, 0, 10), square(13, 14, 10), 6)

  slope = polygon_of([(0, 0), (40, 0), (0, 30)])
  expect are_apart(slope, square(23, 19, 5), 5)
  expect not are_apart(slope, square(23, 19, 5), 6)
}

type Small = Int where 0 <= it <= 5

// Two triangles share no area just if a side of one has the whole of the other on its outside.
fn has_separating_side(triangle: [Point], other: [Point]) -> Bool {
  for i in 0..3 {
    (a, b, c) = (triangle[i], triangle[(i + 1) % 3], triangle[(i + 2) % 3])
    inward = (b.x - a.x) * (c.y - a.y) - (b.y - a.y) * (c.x - a.x)
    if other.all(p => inward * ((b.x - a.x) * (p.y - a.y) - (b.y - a.y) * (p.x - a.x)) <= 0) {
      return true
    }
  }

  false
}

test "triangles are apart just if a side separates them" (
  corners: [(Small, Small); 6],
  shift: Small,
) {
  first = corners[..3].map(((x, y)) => Point(x, y))
  second = corners[3..].map(((x, y)) => Point(x + shift / 2, y))
  if not is_simple(first) or not is_simple(second) { return }
  expect are_apart(first, second, 0)
    == (has_separating_side(first, second) or has_separating_side(second, first))
}
