import random
import ./geometry { Point }
import ./job { Cloth, Seam }
import ./pieces { Facing, Placement }
import ./samples { job_of, napped_cloth, plain_cloth, rectangle, seam_of }
import ./small_worlds { can_match, small_job }

fn obstacles_of(job: Job, patience: Int = default_patience) -> List<Obstacle> {
  _ = match_seams(job, patience) catch e { return e.obstacles }
  []
}

fn panels(count: Size, seams: [Seam], cloth: Cloth = napped_cloth, tolerance: Size = 0) -> Job {
  job_of(List.filled(count, rectangle(20, 20)), seams, cloth, tolerance: tolerance)
}

// Each piece has to be `step` further along than the one before, all the way around.
fn ring(count: Size, step: Int) -> List<Seam> {
  List.filled_by(count, i => seam_of((i, step, 0), ((i + 1) % count, 0, 0)))
}

test "a loop of seams may add up to a whole repeat" {
  expect obstacles_of(panels(5, ring(5, 4))) == []
}

test "a loop shares its error among its seams, up to the tolerance of each" {
  expect obstacles_of(panels(3, ring(3, 1), tolerance: 1)) == []
  expect obstacles_of(panels(3, ring(3, 2), tolerance: 1)) == [:contradiction([0, 1, 2])]
}

test "a seam inside one piece can contradict itself" {
  expect obstacles_of(panels(1, [seam_of((0, 0, 0), (0, 10, 16))])) == []
  expect obstacles_of(panels(1, [seam_of((0, 0, 0), (0, 10, 17))])) == [:contradiction([0])]
}

test "separate contradictions are all named, and the seam between them isn't" {
  more = [
    seam_of((2, 0, 0), (3, 1, 1)),
    seam_of((3, 0, 0), (4, 0, 0)),
    seam_of((3, 0, 0), (4, 0, 1)),
  ]
  expect obstacles_of(panels(5, ring(3, 2) + more))
    == [:contradiction([0, 1, 2]), :contradiction([4, 5])]
}

test "a piece is turned if nothing else matches, but never against the nap" {
  seams = [
    seam_of((0, 0, 0), (1, 3, 0)),
    seam_of((0, 3, 0), (1, 0, 0)),
    seam_of((1, 0, 0), (2, 0, 0)),
  ]
  expect match_seams(panels(3, seams, plain_cloth))[0].solution.facings
    == [:forward, :turned, :turned]
  expect obstacles_of(panels(3, seams)) == [:contradiction([0, 1])]
}

test "a flap that has to be turned doesn't get another piece turned" {
  body = [(0, 4, 1, 4), (1, 3, 2, 4), (1, 1, 3, 0), (0, 2, 3, 4), (2, 5, 3, 1)].map(
    ((first, x, second, other_x)) => seam_of((first, x, 0), (second, other_x, 0))
  )
  flap = [seam_of((0, 0, 0), (4, 0, 5)), seam_of((0, 0, 5), (4, 0, 0))]
  job = panels(5, body + flap, Cloth { ..plain_cloth, repeat: Point(6, 20) }, tolerance: 1)
  expect match_seams(job)[0].solution.facings.count(facing => facing == :turned) == 1
}

test "cloth that's too narrow isn't called a contradiction" {
  seams = [seam_of((0, 0, 3), (1, 0, 0))]
  expect obstacles_of(panels(2, seams, Cloth { ..napped_cloth, width: 23 })) == []
  expect obstacles_of(panels(2, seams, Cloth { ..napped_cloth, width: 22 })) == [:narrow_cloth([0])]
  expect obstacles_of(panels(2, seams, Cloth { ..napped_cloth, width: 19 }))
    == [:too_wide(0), :too_wide(1)]
}

test "a piece that's too wide doesn't hide a contradiction" {
  expect obstacles_of(panels(2, ring(2, 1), Cloth { ..napped_cloth, width: 19 }))
    == [:too_wide(0), :too_wide(1), :contradiction([0, 1])]
}

test "a search that gives up says so" {
  seams = ring(8, 0)[1..] + [seam_of((0, 1, 0), (1, 0, 0))]
  job = panels(8, seams, plain_cloth)
  expect obstacles_of(job) == [:contradiction([0, 1, 2, 3, 4, 5, 6, 7])]
  expect obstacles_of(job, patience: 5_000) == [:undecided([0, 1, 2, 3, 4, 5, 6, 7])]
}

// Only a turn matches the flap, which is quickly found. It's the ring that the search can't decide.
test "giving up on a ring doesn't blame a flap that's sewn to it" {
  flap = [seam_of((0, 0, 0), (8, 3, 0)), seam_of((0, 3, 0), (8, 0, 0))]
  job = panels(9, ring(8, 0)[1..] + [seam_of((0, 1, 0), (1, 0, 0))] + flap, plain_cloth)
  expect obstacles_of(job, patience: 5_000) == [:undecided([0, 1, 2, 3, 4, 5, 6, 7])]
}

// A ring that's `slip` too long. A second pair of points along a seam rules out a turn there, so
// the more of them that are dropped, the longer the search takes.
fn braced_ring(count: Size, slip: Int) -> Job {
  braces = List.filled_by(count - 1, i => seam_of((i + 1, 0, 3), ((i + 2) % count, 0, 3)))
  panels(count, [seam_of((0, slip, 0), (1, 0, 0))] + ring(count, 0)[1..] + braces, plain_cloth)
}

test "a sure contradiction isn't called undecided because it couldn't be narrowed down" {
  [obstacle] = obstacles_of(braced_ring(8, 1), patience: 8_000) else panic("there's one loop")
  expect obstacle == :unnarrowed([0, 1, 2, 3, 4, 5, 6, 7, 8, 9])
}

test "the named seams can't be matched, each is needed, and the rest can be" (seed: u32) {
  job = small_job(seed)
  wide_job = widened(job)
  var rest = job.seam_indexes()
  for obstacle in obstacles_of(job) {
    (judged, seams) = match obstacle {
      :contradiction(named) => (wide_job, named)
      :narrow_cloth(named) => {
        expect can_match(wide_job, named)
        (job, named)
      }
      else => panic("a small job fits its cloth, and is always decided")
    }

    expect not can_match(judged, seams)
    for seam in seams {
      expect can_match(judged, seams.filter(other => other != seam))
    }

    rest.retain(seam => not seams.has(seam))
  }

  expect can_match(job, rest)
}

test "nap changes nothing about matching, even how soon the search gives up" (seed: u32) {
  var rng = random.new(seed)
  count = rng.between(2, 30)
  gores = panels(count, ring(count, rng.below(10)), tolerance: rng.below(2))
  for job in [small_job(seed), gores] {
    flipped = Job { ..job, cloth: Cloth { ..job.cloth, has_nap: not job.cloth.has_nap } }
    for patience in [0, 100, 10_000] {
      expect obstacles_of(job, patience) == obstacles_of(flipped, patience)
    }
  }
}

test "however soon the search gives up, it blames no innocent seam" (seed: u32) {
  job = small_job(seed)
  for patience in [0, 10, 30, 100] {
    obstacles = obstacles_of(job, patience)
    if obstacles.is_empty() { expect can_match(job, job.seam_indexes()) }
    for obstacle in obstacles {
      if obstacle is :contradiction(seams) { expect is_minimal_conflict(widened(job), seams) }
      if obstacle is :narrow_cloth(seams) { expect is_minimal_conflict(job, seams) }
    }
  }
}

test "seams that the search gives up on aren't matched when they're given alone" (seed: u32) {
  var rng = random.new(seed)
  for job in [small_job(seed), job_with_answer(edit rng).0] {
    for patience in [0, 10, 30, 100, 300, 1000] {
      for obstacle in obstacles_of(job, patience) {
        :undecided(named) = obstacle else continue
        alone = Job { ..job, seams: named.map(index => job.seams[index]) }
        expect not obstacles_of(alone, patience).is_empty()
      }
    }
  }
}

test "a ring is called undecided only if the search can't decide it" (seed: u32) {
  var rng = random.new(seed)
  job = braced_ring(rng.between(3, 10), rng.between(1, 5))
  rules = Rules { may_turn: true, fits_width: false, patience: rng.below(12_000) }
  obstacles = obstacles_of(job, rules.patience)
  expect not obstacles.is_empty()
  for obstacle in obstacles {
    :undecided(named) = obstacle else continue
    expect clusters(job, named).any(cluster => solver.solve(job, cluster, rules) is :gave_up)
  }
}

// Returns a job of one cluster, and the placements that its seams were made to suit.
fn job_with_answer(edit rng: random.Rng) -> (Job, List<Placement>) {
  cloth = Cloth { ..plain_cloth, repeat: Point(rng.between(4, 7), 20) }
  hidden = List.filled_by(8, _ => Placement {
    corner: Point(rng.below(7), 0),
    facing: if rng.chance(0.2) { :turned } else { :forward },
  })

  piece = rectangle(20, 20)
  seams = List.filled_by(28, i => {
    second = 1 + i % 7
    first = rng.below(second)

    // A turn doesn't move a point that's halfway across, so most pieces have a choice of ways.
    at = Point(
      rng.below(20),
      if hidden[first].facing == hidden[second].facing { 10 } else { rng.below(20) },
    )
    apart = piece.landing(at, hidden[first]).minus(hidden[second].corner)
    offset = Point((apart.x + rng.below(3) - 1).floor_mod(cloth.repeat.x), apart.y)
    other = piece.offset_of(offset, hidden[second].facing)
    seam_of((first, at.x, at.y), (second, other.x, other.y))
  })

  (panels(8, seams, cloth, tolerance: 1), hidden)
}

test "no answer has pieces facing opposite ways at only some of the same seams" (seed: u32) {
  var rng = random.new(seed)
  for _ in 0..50 {
    (job, hidden) = job_with_answer(edit rng)
    [matched] = match_seams(job) else panic("the seams tie every piece together")
    var facings = hidden.map(placement => placement.facing)
    enough = opposed_seams(job, facings)
    for node, member in matched.cluster.members {
      facings[member.piece] = matched.solution.facings[node]
    }

    found = opposed_seams(job, facings)
    expect found == enough or not found.has_all(enough)
  }
}

fn opposed_seams(job: Job, facings: [Facing]) -> Set<Size> {
  Set.of(job.seam_indexes().filter(index => {
    facings[job.seams[index].first.piece] != facings[job.seams[index].second.piece]
  }))
}

// On this cloth, each of a small job's pieces can reach every part of the check.
fn widened(job: Job) -> Job {
  Job { ..job, cloth: Cloth { ..job.cloth, width: 5 + job.cloth.repeat.y } }
}

fn is_minimal_conflict(job: Job, seams: [Size]) -> Bool {
  not can_match(job, seams)
    and seams.all(seam => can_match(job, seams.filter(other => other != seam)))
}
