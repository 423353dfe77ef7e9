// Jobs so small that every way of matching them can be tried, and a model that does so.
import random
import ./geometry { Axis, Point }
import ./job { Cloth, Job, PiecePoint }
import ./samples { job_of, rectangle, seam_of }

pub fn small_job(seed: Int) -> Job {
  var rng = random.new(seed)
  cloth = Cloth {
    width: 6 + rng.below(4),
    repeat: Point(1 + rng.below(7), 1 + rng.below(7)),
    has_nap: rng.chance(0.5),
  }

  pieces = List.filled_by(1 + rng.below(4), _ => rectangle(4 + rng.below(3), 4 + rng.below(3)))
  seams = List.filled_by(rng.below(pieces.size + 3), _ => {
    first = (rng.below(pieces.size), rng.below(5), rng.below(5))
    second = ((first.0 + 1 + rng.below(2)) % pieces.size, rng.below(5), rng.below(5))
    seam_of(first, second)
  })

  var job = job_of(pieces, seams, cloth, gap: rng.below(2), tolerance: rng.below(2))
  if rng.chance(0.3) { return job }

  for edit seam in job.seams {
    if rng.chance(0.5) { seam.only_way = rng.choice(Axis.all) }
    if rng.chance(0.3) { seam.tolerance = rng.below(3) }
  }

  job
}

data Spot { x: Int, y: Int, is_turned: Bool }

// Returns true if the pieces can lie so that these seams match, with sewn pieces facing the same
// way. They may overlap, since a piece can always be moved further down the cloth by whole repeats.
pub fn can_match(job: Job, seams: [Size]) -> Bool {
  var spots = List<Spot>()
  can_finish(job, seams, edit spots)
}

fn can_finish(job: Job, seams: [Size], edit spots: List<Spot>) -> Bool {
  var is_next_sewn = false
  for index in seams {
    seam = job.seams[index]
    if seam.first.piece == spots.size or seam.second.piece == spots.size { is_next_sewn = true }
    if max(seam.first.piece, seam.second.piece) != spots.size - 1 { continue }
    if spots[seam.first.piece].is_turned != spots[seam.second.piece].is_turned { return false }
    (x, y) = lands_at(job, spots, seam.first)
    (other_x, other_y) = lands_at(job, spots, seam.second)
    tolerance = seam.tolerance else job.tolerance
    bars_match = looks_same(x - other_x, job.cloth.repeat.x, tolerance)
    stripes_match = looks_same(y - other_y, job.cloth.repeat.y, tolerance)
    if not bars_match and seam.only_way is not some(:across) { return false }
    if not stripes_match and seam.only_way is not some(:along) { return false }
  }

  piece = job.pieces.get(spots.size) else return true
  x_count = if spots.is_empty() { 1 } else { job.cloth.repeat.x }  // The cloth can start anywhere.
  for x in 0..x_count {
    for y in 0..=job.cloth.width - piece.size.y {
      for is_turned in [false, true] {
        if is_turned and job.cloth.has_nap { continue }
        spots.push(Spot { x, y, is_turned })
        works = can_finish(job, seams, edit spots)
        _ = spots.pop()
        if works or not is_next_sewn { return works }
      }
    }
  }

  false
}

fn lands_at(job: Job, spots: [Spot], point: PiecePoint) -> (Int, Int) {
  spot = spots[point.piece]
  size = job.pieces[point.piece].size
  if spot.is_turned {
    return (spot.x + size.x - point.at.x, spot.y + size.y - point.at.y)
  }

  (spot.x + point.at.x, spot.y + point.at.y)
}

fn looks_same(distance: Int, repeat: Int, tolerance: Int) -> Bool {
  any slip in -tolerance..=tolerance { (distance + slip) % repeat == 0 }
}
