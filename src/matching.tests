import ./geometry { Point }
import ./job { Cloth, Seam }
import ./samples { job_of, napped_cloth, plain_cloth, rectangle, seam_of }
import ./small_worlds { can_match, small_job }

fn obstacles_of(job: Job, patience: Int = default_patience) -> List<Obstacle> {
  _ = match_seams(job, patience) catch e { return e.obstacles }
  []
}

fn panels(count: Size, seams: [Seam], cloth: Cloth = napped_cloth, tolerance: Size = 0) -> Job {
  job_of(List.filled(count, rectangle(20, 20)), seams, cloth, tolerance: tolerance)
}

// Each piece has to be `step` further along than the one before, all the way around.
fn ring(count: Size, step: Int) -> List<Seam> {
  List.filled_by(count, i => seam_of((i, step, 0), ((i + 1) % count, 0, 0)))
}

test "a loop of seams may add up to a whole repeat" {
  expect obstacles_of(panels(5, ring(5, 4))) == []
}

test "a loop shares its error among its seams, up to the tolerance of each" {
  expect obstacles_of(panels(3, ring(3, 1), tolerance: 1)) == []
  expect obstacles_of(panels(3, ring(3, 2), tolerance: 1)) == [:contradiction([0, 1, 2])]
}

test "a seam inside one piece can contradict itself" {
  expect obstacles_of(panels(1, [seam_of((0, 0, 0), (0, 10, 16))])) == []
  expect obstacles_of(panels(1, [seam_of((0, 0, 0), (0, 10, 17))])) == [:contradiction([0])]
}

test "separate contradictions are all named, and the seam between them isn't" {
  more = [
    seam_of((2, 0, 0), (3, 1, 1)),
    seam_of((3, 0, 0), (4, 0, 0)),
    seam_of((3, 0, 0), (4, 0, 1)),
  ]
  expect obstacles_of(panels(5, ring(3, 2) + more))
    == [:contradiction([0, 1, 2]), :contradiction([4, 5])]
}

test "a piece is turned if nothing else matches, but never against the nap" {
  seams = [
    seam_of((0, 0, 0), (1, 3, 0)),
    seam_of((0, 3, 0), (1, 0, 0)),
    seam_of((1, 0, 0), (2, 0, 0)),
  ]
  expect match_seams(panels(3, seams, plain_cloth))[0].solution.facings
    == [:forward, :turned, :turned]
  expect obstacles_of(panels(3, seams)) == [:contradiction([0, 1])]
}

test "a flap that has to be turned doesn't get another piece turned" {
  body = [(0, 4, 1, 4), (1, 3, 2, 4), (1, 1, 3, 0), (0, 2, 3, 4), (2, 5, 3, 1)].map(
    ((first, x, second, other_x)) => seam_of((first, x, 0), (second, other_x, 0))
  )
  flap = [seam_of((0, 0, 0), (4, 0, 5)), seam_of((0, 0, 5), (4, 0, 0))]
  job = panels(5, body + flap, Cloth { ..plain_cloth, repeat: Point(6, 20) }, tolerance: 1)
  expect match_seams(job)[0].solution.facings.count(facing => facing == :turned) == 1
}

test "cloth that's too narrow isn't called a contradiction" {
  seams = [seam_of((0, 0, 3), (1, 0, 0))]
  expect obstacles_of(panels(2, seams, Cloth { ..napped_cloth, width: 23 })) == []
  expect obstacles_of(panels(2, seams, Cloth { ..napped_cloth, width: 22 })) == [:narrow_cloth([0])]
  expect obstacles_of(panels(2, seams, Cloth { ..napped_cloth, width: 19 }))
    == [:too_wide(0), :too_wide(1)]
}

test "a piece that's too wide doesn't hide a contradiction" {
  expect obstacles_of(panels(2, ring(2, 1), Cloth { ..napped_cloth, width: 19 }))
    == [:too_wide(0), :too_wide(1), :contradiction([0, 1])]
}

test "a search that gives up says so" {
  seams = ring(8, 0)[1..] + [seam_of((0, 1, 0), (1, 0, 0))]
  job = panels(8, seams, plain_cloth)
  expect obstacles_of(job) == [:contradiction([0, 1, 2, 3, 4, 5, 6, 7])]
  expect obstacles_of(job, patience: 5_000) == [:undecided([0, 1, 2, 3, 4, 5, 6, 7])]
}

test "the named seams can't be matched, each is needed, and the rest can be" (seed: u32) {
  job = small_job(seed)
  wide_job = widened(job)
  var rest = job.seam_indexes()
  for obstacle in obstacles_of(job) {
    (judged, seams) = match obstacle {
      :contradiction(named) => (wide_job, named)
      :narrow_cloth(named) => {
        expect can_match(wide_job, named)
        (job, named)
      }
      else => panic("a small job fits its cloth, and is always decided")
    }

    expect not can_match(judged, seams)
    for seam in seams {
      expect can_match(judged, seams.filter(other => other != seam))
    }

    rest.retain(seam => not seams.has(seam))
  }

  expect can_match(job, rest)
}

test "however soon the search gives up, it blames no innocent seam" (seed: u32) {
  job = small_job(seed)
  for patience in [0, 10, 30, 100] {
    obstacles = obstacles_of(job, patience)
    if obstacles.is_empty() { expect can_match(job, job.seam_indexes()) }
    for obstacle in obstacles {
      if obstacle is :contradiction(seams) { expect is_minimal_conflict(widened(job), seams) }
      if obstacle is :narrow_cloth(seams) { expect is_minimal_conflict(job, seams) }
    }
  }
}

// On this cloth, each of a small job's pieces can reach every part of the check.
fn widened(job: Job) -> Job {
  Job { ..job, cloth: Cloth { ..job.cloth, width: 5 + job.cloth.repeat.y } }
}

fn is_minimal_conflict(job: Job, seams: [Size]) -> Bool {
  not can_match(job, seams)
    and seams.all(seam => can_match(job, seams.filter(other => other != seam)))
}
