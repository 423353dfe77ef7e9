import ./job { Seam }
import ./layout { Layout }
import ./samples { job_of, place_of, rectangle, seam_of, with_flaws, with_places }
import ./search
import ./small_worlds { small_job, with_random_flaws }

fn forward_at(corners: [(Int, Int)]) -> List<Placement> {
  corners.map(((x, y)) => Placement { corner: Point(x, y), facing: :forward })
}

// Each piece is sewn to the next at its corner.
fn settled(lengths: [Int], corners: [(Int, Int)]) -> List<(Int, Int)> {
  seams = List.filled_by(lengths.size - 1, i => seam_of((i, 0, 0), (i + 1, 0, 0)))
  job = job_of(lengths.map(length => rectangle(length, 15)), seams, tolerance: 1)
  var placements = forward_at(corners)
  settle(job, edit placements)
  placements.map(placement => (placement.corner.x, placement.corner.y))
}

test "matches become exact where there's room" {
  expect settled([50, 20, 20], [(0, 0), (9, 23), (18, 46)]) == [(0, 0), (10, 24), (20, 48)]
}

test "the tolerance stays in use where it saves cloth" {
  expect settled([50, 41], [(0, 0), (9, 24)]) == [(0, 0), (9, 24)]
}

test "a piece isn't slid into its neighbor" {
  expect settled([19, 20, 20], [(0, 0), (19, 0), (40, 0)]) == [(0, 0), (20, 0), (40, 0)]
  expect settled([19, 21, 20], [(0, 0), (19, 0), (40, 0)]) == [(0, 0), (19, 0), (40, 0)]
}

test "a seam's free way is neither settled nor in the way of another seam's" {
  seams = [
    Seam { ..seam_of((0, 0, 0), (1, 0, 0)), only_way: :across },
    Seam { ..seam_of((0, 0, 0), (1, 0, 1)), only_way: :along },
    Seam { ..seam_of((0, 0, 0), (2, 0, 0)), only_way: :along, tolerance: 3 },
  ]
  job = job_of([50, 20, 20].map(length => rectangle(length, 15)), seams, tolerance: 1)
  var placements = forward_at([(0, 0), (9, 23), (17, 49)])
  settle(job, edit placements)
  expect placements == forward_at([(0, 0), (10, 24), (20, 49)])
}

test "a seam is settled by the piece that isn't exactly in its place" {
  sewn = job_of(
    [20, 20, 50].map(length => rectangle(length, 15)),
    [seam_of((0, 0, 0), (1, 0, 0))],
    tolerance: 1,
  )
  var placements = forward_at([(10, 0), (9, 24), (0, 48)])
  settle(with_places(sewn, [place_of((1, 0, 0), along: 9)]), edit placements)
  expect placements == forward_at([(9, 0), (9, 24), (0, 48)])
}

test "a place is made exact by pushing a neighbor, unless that costs cloth" {
  (longest, push) = each((50, 1), (42, 0))
  job = job_of([20, 20, longest].map(length => rectangle(length, 15)), tolerance: 1)
  var placements = forward_at([(2, 0), (22, 0), (0, 50)])
  settle(with_places(job, [place_of((0, 0, 0), along: 3)]), edit placements)
  expect placements == forward_at([(2 + push, 0), (22 + push, 0), (0, 50)])
}

test "a place whose nearest spot is over the selvage goes to the next, with what's sewn to it" {
  job = job_of(List.filled(2, rectangle(20, 15)), [seam_of((0, 0, 0), (1, 0, 0))], tolerance: 1)
  var placements = forward_at([(0, 0), (0, 48)])
  settle(with_places(job, [place_of((0, 0, 0), across: -1)]), edit placements)
  expect placements == forward_at([(0, 7), (0, 55)])
}

test "neither a seam nor a place is made exact by sliding a piece onto a flaw" {
  (flaw_from, slip) = each((30, 1), (29, 0))
  pieces = List.filled(3, rectangle(20, 15))
  loose = with_flaws(job_of(pieces, tolerance: 1), [(flaw_from, 40), (0, 9)])
  job = each(Job { ..loose, seams: [seam_of((2, 0, 0), (0, 0, 0))] }, with_places(loose, [
    place_of((0, 0, 0), along: 0),
  ]))
  var placements = forward_at([(9, 0), (9, 24), (40, 0)])
  settle(job, edit placements)
  expect placements == forward_at([(9 + slip, 0), (9, 24), (40, 0)])
}

test "no place is left off if sliding some of the pieces would make it exact for free" (seed: u32) {
  sound = Job { ..small_job(seed), tolerance: each(1, 2) }
  job = each(sound, with_random_flaws(sound, seed))
  laid = search.plan(job, 0, 1) catch _ { return }
  axis = each(Axis.all)
  errors = mismatches(job, laid.placements, axis)
  for placements in all_slides(laid.placements, axis, job.cloth.repeat.on(axis)) {
    other = Layout.checked(job, placements) catch _ { continue }
    others = mismatches(job, placements, axis)
    if other.length > laid.length or any i in 0..errors.size { errors[i] == 0 and others[i] != 0 } {
      continue
    }

    expect every i in job.seams.size..errors.size { errors[i] == 0 or others[i] != 0 }
  }
}

// Slides each set of the pieces by each distance that's less than a repeat.
fn all_slides(placements: [Placement], axis: Axis, repeat: Int) -> List<List<Placement>> {
  var slides = List<List<Placement>>()
  for distance in 1 - repeat..repeat {
    for chosen in 1..(1 << placements.size) {
      var after = copy placements
      for piece, edit placement in after {
        if ((chosen >> piece) & 1) == 1 { slide(edit placement, axis, distance) }
      }

      slides.push(after)
    }
  }

  slides
}
