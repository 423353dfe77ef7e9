import random { Rng }
import server/scenarios { CommandResult, run_command }
import ./flaws { expect_layout, flawed_job }
import ./geometry { Point }
import ./job { Cloth }
import ./main { with_job }
import ./samples {
  job_of, place_of, plain_cloth, random_star, rectangle, seam_of, settings, with_flaws, with_places,
}
import ./small_worlds { can_match, small_job, with_random_flaws }

test "the search finds a perfect fit that laying the largest first misses" {
  job = job_of([50, 40, 35, 30, 25, 20].map(width => rectangle(30, width)))
  expect plan(job, 0, 1).length == 90
  expect plan(job, 200, 1).length == 60
}

test "the same seed gives the same layout" {
  var rng = random.new(7)
  job = job_of(List.filled_by(6, _ => random_star(edit rng, 50)), cloth: plain_cloth)
  expect plan(job, 40, 3).placements == plan(job, 40, 3).placements
}

test "a small job is laid out just if its seams and places can be matched" (seed: u32) {
  job = each(small_job(seed), with_random_flaws(small_job(seed), seed))
  if can_match(job, job.match_indexes()) {
    expect plan(job, 12, seed).length <= plan(job, 0, seed).length
  } else {
    expect plan(job, 12, seed) fails matching.Impossible { .. }
  }
}

// The seams and places are made to suit hidden positions, so they can always be matched.
fn matchable_job(edit rng: Rng) -> Job {
  cloth = Cloth {
    width: rng.between(1500, 4000),
    repeat: Point(rng.between(1, 300), rng.between(1, 300)),
    has_nap: rng.chance(0.5),
  }

  tolerance = rng.below(20)
  pieces = List.filled_by(5, _ => random_star(edit rng, rng.between(200, 550)))
  hidden = pieces.map(_ => Point(rng.below(300), rng.below(300)))
  seams = List.filled_by(rng.below(10), _ => {
    (first, second) = (rng.below(5), rng.below(5))
    slip = Point(rng.below(2 * tolerance + 1) - tolerance, rng.below(2 * tolerance + 1) - tolerance)
    at = hidden[first].minus(hidden[second]).plus(slip).plus(cloth.repeat)
    seam_of((first, 0, 0), (second, at.x, at.y))
  })

  job = job_of(pieces, seams, cloth, gap: rng.below(15), tolerance: tolerance)
  with_places(job, List.filled_by(rng.below(4), _ => {
    piece = rng.below(5)
    place_of(
      (piece, 0, 0),
      hidden[piece].x + rng.below(tolerance + 1),
      hidden[piece].y - rng.below(tolerance + 1),
    )
  }))
}

test "odd shapes with loops of seams get a layout that passes the check" (seed: u32) {
  var rng = random.new(seed)
  sound = matchable_job(edit rng)
  job = each(sound, with_random_flaws(sound, seed, scale: 600))
  layout = plan(job, 8, seed)
  expect Layout.checked(job, layout.placements).length == layout.length
}

test "a flaw that a job's layout doesn't reach changes nothing in it" (seed: u32) {
  var rng = random.new(seed)
  job = matchable_job(edit rng)
  layout = plan(job, 8, seed)
  from = layout.length + each(0, 50)
  expect plan(with_flaws(job, [(from, from + 1000)]), 8, seed).placements == layout.placements
}

test "flaws beyond the last piece and up to five other flaws never cost cloth" {
  seed = each(0..100)
  var rng = random.new(seed)
  pieces = List.filled_by(6, _ => rectangle(rng.between(10, 40), rng.between(20, 70)))
  sound = job_of(pieces, [seam_of((0, 0, 0), (1, 3, 2))], plain_cloth, gap: 1, tolerance: 1)

  // Each flaw begins a little before the layout's end so far, where it does the most harm.
  var stretches = List<(Int, Int)>(), layout = plan(sound, 40, seed)
  for _ in 0..5 {
    from = layout.length - rng.between(1, 12)
    stretches.insert(rng.below(stretches.size + 1), (from, from + rng.between(1, 4)))
    layout = plan(with_flaws(sound, stretches), 40, seed)

    start = max(layout.length, layout.job.flaws.map(flaw => flaw.to).max() else 0) + rng.below(3)
    beyond = List.filled_by(rng.between(1, 8), i => (start + 9 * i, start + 9 * i + 5))
    other = plan(with_flaws(sound, beyond + stretches), 40, seed)
    expect other.length <= layout.length and other.placements == layout.placements
  }
}

test "flaws beyond the last piece and the other flaws cost no cloth" with scenarios {
  job = flawed_job("flaw 10 15\nflaw 36 38\nflaw 40 10000", [("panel", 20), ("cuff", 10)])
  rows: [Str] = ["panel  15     0       forward", "cuff   0      0       forward"]
  expect_layout(job, "35", "14.3% (50.0 sq cm)", rows)
}

test "flaws that a layout may not reach are let in by where they begin, and stay in file order" {
  job = with_flaws(job_of([rectangle(20, 100)]), [(30, 31), (19, 25), (20, 21), (30, 40)])
  expect flaws_in_turn(job).map(flaws => flaws.map(flaw => flaw.to))
    == [[25], [25, 21], [31, 25, 21, 40]]
}

test "a layout keeps off more flaws than are let in one at a time" {
  count = max_flaws_in_turn + each(0..3)
  job = with_flaws(
    job_of([rectangle(20, 100)]),
    List.filled_by(1 + count, i => { (19 + 15 * i, 20 + 15 * i) }),
  )
  expect plan(job, 4, 1).length == 40 + 15 * count
}

test "a piece that passes eight flaws may end just where a ninth begins" with scenarios {
  flaws = List.filled_by(8, i => "flaw {19 + 15 * i} {20 + 15 * i}\n").join("")
  job = settings(width: "20", gap: "1") + flaws + """
    flaw 145.005 150
    piece left
    outline 0,0 20,0 20,20.005 0,20.005
    grain 5,1 5,9
    """
  with_job(job, () => {
    expect run_command("job out.svg --tries 50 --seed 2") == CommandResult {
      stdout: """
        Length used: 145.01 cm of cloth 20 cm wide
        Waste: 86.2% (2500.0 sq cm)

        Piece  Along  Across  Facing
        left   125    0       forward

        """,
    }
  })
}
