import random

test "a disc stays on its point if there's room" {
  points: List<Point> = [Point(5, 5), Point(23, 5)]
  expect disc_middles(points, [Bounds { low: Point(0, 14), high: Point(90, 30) }], 800) == points
}

test "discs that would meet both move, but no further than they have to" {
  expect disc_middles([Point(90, 90), Point(90, 90)], [], 800) == [Point(90, 72), Point(72, 90)]
}

test "no disc hides anything, however crowded or narrow the cloth" (seed: u32) {
  var rng = random.new(seed)
  width = rng.below(200)
  points = List.filled_by(rng.below(40), _ => Point(rng.below(150), rng.below(width + 1)))
  labels = List.filled_by(rng.below(4), _ => {
    low = Point(rng.below(150), rng.below(width + 1))
    Bounds { low, high: low.plus(Point(rng.below(80), rng.below(30))) }
  })

  middles = disc_middles(points, labels, width)
  expect middles.size == points.size
  for i, middle in middles {
    expect middle.x >= 0 and 0 <= middle.y <= width
    expect labels.all(label => label.is_far_from(Bounds.at(middle), disc_radius))
    for j, point in points {
      if j == i { continue }
      expect are_beyond(middle, point, disc_radius)
      expect are_beyond(middle, middles[j], 2 * disc_radius)
    }
  }
}

fn are_beyond(a: Point, b: Point, distance: Int) -> Bool {
  (a.x - b.x).pow(2) + (a.y - b.y).pow(2) > distance.pow(2)
}
