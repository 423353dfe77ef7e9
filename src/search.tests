import random { Rng }
import ./geometry { Point }
import ./job { Cloth }
import ./samples {
  job_of, place_of, plain_cloth, random_star, rectangle, seam_of, with_flaws, with_places,
}
import ./small_worlds { can_match, small_job, with_random_flaws }

test "the search finds a perfect fit that laying the largest first misses" {
  job = job_of([50, 40, 35, 30, 25, 20].map(width => rectangle(30, width)))
  expect plan(job, 0, 1).length == 90
  expect plan(job, 200, 1).length == 60
}

test "sewn pieces leave the cut end bare, if that lets one lie right after a flaw" {
  sewn = job_of(List.filled(2, rectangle(20, 100)), [seam_of((0, 0, 0), (1, 0, 0))])
  job = with_flaws(sewn, [(24, 34), (54, 500)])
  expect plan(job, 0, 1).length == 520
  expect plan(job, none, 1).placements.map(each => each.corner.x).sorted() == [4, 34]
}

// Three pieces that are as wide as the cloth, of which two or all are sewn together.
fn single_file_job(seed: Int) -> Job {
  var rng = random.new(seed)
  pieces = List.filled_by(3, _ => rectangle(2 + rng.below(6), 4))
  seams = List.filled_by(1 + rng.below(2), i => seam_of((i, rng.below(3), 0), (i + 1, 0, 0)))
  cloth = Cloth { width: 4, repeat: Point(2 + rng.below(5), 1), has_nap: true }
  with_random_flaws(job_of(pieces, seams, cloth, gap: rng.below(2)), seed)
}

// Tries every position within that length, for each piece that has no `xs` yet.
fn fits_within(job: Job, length: Int, xs: [Int]) -> Bool {
  size = (job.pieces.get(xs.size) else return true).size.x
  for x in 0..=length - size {
    all_xs = xs + [x]
    if job.flaws.any(flaw => x + size > flaw.from and x < flaw.to) { continue }
    is_apart = every i, other in xs {
      x + size + job.gap <= other or other + job.pieces[i].size.x + job.gap <= x
    }

    is_matched = job.seams.filter(seam => seam.second.piece == xs.size).all(seam => {
      (xs[seam.first.piece] + seam.first.at.x - x) % job.cloth.repeat.x == 0
    })

    if is_apart and is_matched and fits_within(job, length, all_xs) { return true }
  }

  false
}

test "three pieces in single file get the shortest layout that their flaws allow" {
  job = single_file_job(each(0..200))
  length = plan(job, none, 1).length
  expect fits_within(job, length, []) and not fits_within(job, length - 1, [])
}

test "a flaw that a job's layout doesn't reach changes nothing in it" (seed: u32) {
  var rng = random.new(seed)
  job = matchable_job(edit rng)
  layout = plan(job, 8, seed)
  from = layout.length + each(0, 50)
  expect plan(with_flaws(job, [(from, from + 1000)]), 8, seed).placements == layout.placements
}

test "flaws beyond the last piece and up to five other flaws never cost cloth" {
  seed = each(0..100)
  var rng = random.new(seed)
  pieces = List.filled_by(6, _ => rectangle(rng.between(10, 40), rng.between(20, 70)))
  sound = job_of(pieces, [seam_of((0, 0, 0), (1, 3, 2))], plain_cloth, gap: 1, tolerance: 1)

  // Each flaw begins a little before the layout's end so far, where it does the most harm.
  var stretches = List<(Int, Int)>(), layout = plan(sound, 40, seed)
  for _ in 0..5 {
    from = layout.length - rng.between(1, 12)
    stretches.insert(rng.below(stretches.size + 1), (from, from + rng.between(1, 4)))
    layout = plan(with_flaws(sound, stretches), 40, seed)

    start = max(layout.length, layout.job.flaws.map(flaw => flaw.to).max() else 0) + rng.below(3)
    beyond = List.filled_by(rng.between(1, 8), i => (start + 9 * i, start + 9 * i + 5))
    other = plan(with_flaws(sound, beyond + stretches), 40, seed)
    expect other.length <= layout.length and other.placements == layout.placements
  }
}

test "flaws that a layout may not reach are let in by where they begin, and stay in file order" {
  job = with_flaws(job_of([rectangle(20, 100)]), [(30, 31), (19, 25), (20, 21), (30, 40)])
  expect flaws_in_turn(job).map(flaws => flaws.map(flaw => flaw.to))
    == [[25], [25, 21], [31, 25, 21, 40]]
}

test "a layout keeps off more flaws than are let in one at a time" {
  count = max_flaws_in_turn + each(0..3)
  job = with_flaws(
    job_of([rectangle(20, 100)]),
    List.filled_by(1 + count, i => { (19 + 15 * i, 20 + 15 * i) }),
  )
  expect plan(job, 4, 1).length == 40 + 15 * count
}

test "the same seed gives the same layout" {
  var rng = random.new(7)
  job = job_of(List.filled_by(6, _ => random_star(edit rng, 50)), cloth: plain_cloth)
  expect plan(job, 40, 3).placements == plan(job, 40, 3).placements
}

test "a small job is laid out just if its seams and places can be matched" (seed: u32) {
  job = each(small_job(seed), with_random_flaws(small_job(seed), seed))
  if can_match(job, job.match_indexes()) {
    expect plan(job, 12, seed).length <= plan(job, 0, seed).length
  } else {
    expect plan(job, 12, seed) fails matching.Impossible { .. }
  }
}

// The seams and places are made to suit hidden positions, so they can always be matched.
fn matchable_job(edit rng: Rng) -> Job {
  cloth = Cloth {
    width: rng.between(1500, 4000),
    repeat: Point(rng.between(1, 300), rng.between(1, 300)),
    has_nap: rng.chance(0.5),
  }

  tolerance = rng.below(20)
  pieces = List.filled_by(5, _ => random_star(edit rng, rng.between(200, 550)))
  hidden = pieces.map(_ => Point(rng.below(300), rng.below(300)))
  seams = List.filled_by(rng.below(10), _ => {
    (first, second) = (rng.below(5), rng.below(5))
    slip = Point(rng.below(2 * tolerance + 1) - tolerance, rng.below(2 * tolerance + 1) - tolerance)
    at = hidden[first].minus(hidden[second]).plus(slip).plus(cloth.repeat)
    seam_of((first, 0, 0), (second, at.x, at.y))
  })

  job = job_of(pieces, seams, cloth, gap: rng.below(15), tolerance: tolerance)
  with_places(job, List.filled_by(rng.below(4), _ => {
    piece = rng.below(5)
    place_of(
      (piece, 0, 0),
      hidden[piece].x + rng.below(tolerance + 1),
      hidden[piece].y - rng.below(tolerance + 1),
    )
  }))
}

test "odd shapes with loops of seams get a layout that passes the check" (seed: u32) {
  var rng = random.new(seed)
  sound = matchable_job(edit rng)
  job = each(sound, with_random_flaws(sound, seed, scale: 600))
  layout = plan(job, 8, seed)
  expect Layout.checked(job, layout.placements).length == layout.length
}
