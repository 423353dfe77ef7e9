import ./job { Seam }
import ./samples { job_of, place_of, rectangle, seam_of, with_places }

fn forward_at(corners: [(Int, Int)]) -> List<Placement> {
  corners.map(((x, y)) => Placement { corner: Point(x, y), facing: :forward })
}

// Each piece is sewn to the next at its corner.
fn settled(lengths: [Int], corners: [(Int, Int)]) -> List<(Int, Int)> {
  seams = List.filled_by(lengths.size - 1, i => seam_of((i, 0, 0), (i + 1, 0, 0)))
  job = job_of(lengths.map(length => rectangle(length, 15)), seams, tolerance: 1)
  var placements = forward_at(corners)
  settle(job, edit placements)
  placements.map(placement => (placement.corner.x, placement.corner.y))
}

test "matches become exact where there's room" {
  expect settled([50, 20, 20], [(0, 0), (9, 23), (18, 46)]) == [(0, 0), (10, 24), (20, 48)]
}

test "the tolerance stays in use where it saves cloth" {
  expect settled([50, 41], [(0, 0), (9, 24)]) == [(0, 0), (9, 24)]
}

test "a piece isn't slid into its neighbor" {
  expect settled([19, 20, 20], [(0, 0), (19, 0), (40, 0)]) == [(0, 0), (20, 0), (40, 0)]
  expect settled([19, 21, 20], [(0, 0), (19, 0), (40, 0)]) == [(0, 0), (19, 0), (40, 0)]
}

test "a seam's free way is neither settled nor in the way of another seam's" {
  seams = [
    Seam { ..seam_of((0, 0, 0), (1, 0, 0)), only_way: :across },
    Seam { ..seam_of((0, 0, 0), (1, 0, 1)), only_way: :along },
    Seam { ..seam_of((0, 0, 0), (2, 0, 0)), only_way: :along, tolerance: 3 },
  ]
  job = job_of([50, 20, 20].map(length => rectangle(length, 15)), seams, tolerance: 1)
  var placements = forward_at([(0, 0), (9, 23), (17, 49)])
  settle(job, edit placements)
  expect placements == forward_at([(0, 0), (10, 24), (20, 49)])
}

test "a seam is settled by the piece that isn't exactly in its place" {
  sewn = job_of(
    [20, 20, 50].map(length => rectangle(length, 15)),
    [seam_of((0, 0, 0), (1, 0, 0))],
    tolerance: 1,
  )
  var placements = forward_at([(10, 0), (9, 24), (0, 48)])
  settle(with_places(sewn, [place_of((1, 0, 0), along: 9)]), edit placements)
  expect placements == forward_at([(9, 0), (9, 24), (0, 48)])
}
