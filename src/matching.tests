import random
import ./geometry { Point }
import ./job { Cloth, Seam }
import ./samples { job_of, napped_cloth, place_of, plain_cloth, rectangle, seam_of, with_places }
import ./small_worlds { can_match, small_job, with_only }

fn obstacles_of(job: Job, patience: Int = default_patience) -> List<Obstacle> {
  _ = match_all(job, patience) catch e { return e.obstacles }
  []
}

fn panels(count: Size, seams: [Seam], cloth: Cloth = napped_cloth, tolerance: Size = 0) -> Job {
  job_of(List.filled(count, rectangle(20, 20)), seams, cloth, tolerance: tolerance)
}

// Each piece has to be `step` further along than the one before, all the way around.
fn ring(count: Size, step: Int) -> List<Seam> {
  List.filled_by(count, i => seam_of((i, step, 0), ((i + 1) % count, 0, 0)))
}

test "a loop of seams may add up to a whole repeat" {
  expect obstacles_of(panels(5, ring(5, 4))) == []
}

test "a loop shares its error among its seams, up to the tolerance of each" {
  expect obstacles_of(panels(3, ring(3, 1), tolerance: 1)) == []
  expect obstacles_of(panels(3, ring(3, 2), tolerance: 1)) == [:contradiction([0, 1, 2])]
}

test "a seam inside one piece can contradict itself" {
  expect obstacles_of(panels(1, [seam_of((0, 0, 0), (0, 10, 16))])) == []
  expect obstacles_of(panels(1, [seam_of((0, 0, 0), (0, 10, 17))])) == [:contradiction([0])]
}

test "separate contradictions are all named, and the seam between them isn't" {
  more = [
    seam_of((2, 0, 0), (3, 1, 1)),
    seam_of((3, 0, 0), (4, 0, 0)),
    seam_of((3, 0, 0), (4, 0, 1)),
  ]
  expect obstacles_of(panels(5, ring(3, 2) + more))
    == [:contradiction([0, 1, 2]), :contradiction([4, 5])]
}

test "seams that only a turn would match are contradictory, with or without nap" {
  seams = [
    seam_of((0, 0, 0), (1, 3, 0)),
    seam_of((0, 3, 0), (1, 0, 0)),
    seam_of((1, 0, 0), (2, 0, 0)),
  ]
  expect obstacles_of(panels(3, seams, each(plain_cloth, napped_cloth))) == [:contradiction([0, 1])]
}

test "cloth that's too narrow isn't called a contradiction" {
  seams = [seam_of((0, 0, 3), (1, 0, 0))]
  expect obstacles_of(panels(2, seams, Cloth { ..napped_cloth, width: 23 })) == []
  expect obstacles_of(panels(2, seams, Cloth { ..napped_cloth, width: 22 })) == [:narrow_cloth([0])]
  expect obstacles_of(panels(2, seams, Cloth { ..napped_cloth, width: 19 }))
    == [:too_wide(0), :too_wide(1)]
}

test "places that contradict through a seam are named with it, and a place across isn't" {
  places = [
    place_of((0, 0, 0), along: 0),
    place_of((0, 0, 0), across: 3),
    place_of((1, 0, 0), along: 1),
  ]
  expect obstacles_of(with_places(panels(2, []), places)) == []
  expect obstacles_of(with_places(panels(2, [seam_of((0, 0, 0), (1, 0, 0))]), places))
    == [:contradiction([0, 1, 3])]
}

test "a piece that's too wide doesn't hide a contradiction" {
  expect obstacles_of(panels(2, ring(2, 1), Cloth { ..napped_cloth, width: 19 }))
    == [:too_wide(0), :too_wide(1), :contradiction([0, 1])]
}

// Each piece is paired with every other, half a repeat apart. With this tolerance, that only keeps
// two from being on the same part of the check. There are four parts, so a fifth piece doesn't fit,
// but the search has to try every order of the others to find that out.
fn tangle(count: Size, more: [Seam] = []) -> Job {
  var seams = List<Seam>()
  for second in 0..count {
    for first in 0..second { seams.push(seam_of((first, 2, 0), (second, 0, 0))) }
  }

  panels(count, seams + more, Cloth { ..plain_cloth, repeat: Point(4, 1) }, tolerance: 1)
}

test "a search that gives up says so" {
  job = tangle(5)
  expect obstacles_of(job) == [:contradiction(job.match_indexes())]
  expect obstacles_of(job, patience: 100) == [:undecided(job.match_indexes())]
}

test "a ring and a flap that's sewn to it are separate contradictions" {
  flap = [seam_of((0, 0, 0), (8, 3, 0)), seam_of((0, 3, 0), (8, 0, 0))]
  job = panels(9, ring(8, 0)[1..] + [seam_of((0, 1, 0), (1, 0, 0))] + flap, plain_cloth)
  expect obstacles_of(job, patience: 5_000)
    == [:contradiction([8, 9]), :contradiction([0, 1, 2, 3, 4, 5, 6, 7])]
}

// A second pair of points between two pieces rules out some of the orders, so the search takes
// longer once it's dropped.
fn braced_tangle(count: Size) -> Job { tangle(count, [seam_of((0, 1, 0), (1, 0, 0))]) }

test "a sure contradiction isn't called undecided because it couldn't be narrowed down" {
  job = braced_tangle(5)
  expect obstacles_of(job, patience: 1_350) == [:unnarrowed(job.match_indexes())]
}

test "the named seams and places can't be matched, each is needed, and the rest can be" (
  seed: u32,
) {
  job = small_job(seed)
  wide_job = widened(job)
  var rest = job.match_indexes()
  for obstacle in obstacles_of(job) {
    (judged, blamed) = match obstacle {
      :contradiction(named) => (wide_job, named)
      :narrow_cloth(named) => {
        expect can_match(wide_job, named)
        (job, named)
      }
      else => panic("a small job fits its cloth, and is always decided")
    }

    expect not can_match(judged, blamed)
    for index in blamed {
      expect can_match(judged, blamed.filter(other => other != index))
    }

    rest.retain(index => not blamed.has(index))
  }

  expect can_match(job, rest)
}

test "nap changes nothing about matching, even how soon the search gives up" (seed: u32) {
  var rng = random.new(seed)
  count = rng.between(2, 30)
  gores = panels(count, ring(count, rng.below(10)), tolerance: rng.below(2))
  for job in [small_job(seed), gores] {
    flipped = Job { ..job, cloth: Cloth { ..job.cloth, has_nap: not job.cloth.has_nap } }
    for patience in [0, 100, 10_000] {
      expect obstacles_of(job, patience) == obstacles_of(flipped, patience)
    }
  }
}

test "however soon the search gives up, it blames no innocent seam or place" (seed: u32) {
  job = small_job(seed)
  for patience in [0, 10, 30, 100] {
    obstacles = obstacles_of(job, patience)
    if obstacles.is_empty() { expect can_match(job, job.match_indexes()) }
    for obstacle in obstacles {
      if obstacle is :contradiction(named) { expect is_minimal_conflict(widened(job), named) }
      if obstacle is :narrow_cloth(named) { expect is_minimal_conflict(job, named) }
    }
  }
}

test "matches that the search gives up on aren't made when they're given alone" (seed: u32) {
  var rng = random.new(seed)
  for job in [small_job(seed), job_with_answer(edit rng)] {
    for patience in [0, 10, 30, 100, 300, 1000] {
      for obstacle in obstacles_of(job, patience) {
        :undecided(named) = obstacle else continue
        expect not obstacles_of(with_only(job, named), patience).is_empty()
      }
    }
  }
}

test "a tangle is called undecided only if the search can't decide it" (seed: u32) {
  var rng = random.new(seed)
  job = braced_tangle(rng.between(5, 8))
  rules = Rules { fits_width: false, patience: rng.below(12_000) }
  obstacles = obstacles_of(job, rules.patience)
  expect not obstacles.is_empty()
  for obstacle in obstacles {
    :undecided(named) = obstacle else continue
    expect clusters(job, named).any(cluster => solver.solve(job, cluster, rules) is :gave_up)
  }
}

// Returns a job of one cluster, whose seams were made to suit hidden positions.
fn job_with_answer(edit rng: random.Rng) -> Job {
  cloth = Cloth { ..plain_cloth, repeat: Point(rng.between(4, 7), 20) }
  hidden = List.filled_by(8, _ => rng.below(7))
  seams = List.filled_by(28, i => {
    second = 1 + i % 7
    first = rng.below(second)
    x = rng.below(20)
    other_x = (hidden[first] + x - hidden[second] + rng.below(3) - 1).floor_mod(cloth.repeat.x)
    seam_of((first, x, 10), (second, other_x, 10))
  })

  panels(8, seams, cloth, tolerance: 1)
}

test "many loops of seams are matched if they were made to have an answer" (seed: u32) {
  var rng = random.new(seed)
  for _ in 0..50 { expect match_all(job_with_answer(edit rng)).size == 1 }
}

// On this cloth, each of a small job's pieces can reach every part of the check.
fn widened(job: Job) -> Job {
  Job { ..job, cloth: Cloth { ..job.cloth, width: 5 + job.cloth.repeat.y } }
}

fn is_minimal_conflict(job: Job, matches: [Size]) -> Bool {
  not can_match(job, matches)
    and matches.all(index => can_match(job, matches.filter(other => other != index)))
}
