// Jobs so small that every way of matching them can be tried, and a model that does so.
import random
import ./geometry { Axis, Point }
import ./job { Cloth, Job, PiecePoint, Place }
import ./samples { job_of, place_of, rectangle, seam_of, with_flaws, with_places }

pub fn small_job(seed: Int) -> Job {
  var rng = random.new(seed)
  cloth = Cloth {
    width: 6 + rng.below(4),
    repeat: Point(1 + rng.below(7), 1 + rng.below(7)),
    has_nap: rng.chance(0.5),
  }

  pieces = List.filled_by(1 + rng.below(4), _ => rectangle(4 + rng.below(3), 4 + rng.below(3)))
  seams = List.filled_by(rng.below(pieces.size + 3), _ => {
    first = (rng.below(pieces.size), rng.below(5), rng.below(5))
    second = ((first.0 + 1 + rng.below(2)) % pieces.size, rng.below(5), rng.below(5))
    seam_of(first, second)
  })

  var job = job_of(pieces, seams, cloth, gap: rng.below(2), tolerance: rng.below(2))
  if rng.chance(0.3) { return job }

  for edit seam in job.seams {
    if rng.chance(0.5) { seam.only_way = rng.choice(Axis.all) }
    if rng.chance(0.3) { seam.tolerance = rng.below(3) }
  }

  places = List.filled_by(rng.below(4), _ => small_place(edit rng, rng.below(pieces.size)))
  with_places(job, places, check: Point(rng.below(20) - 10, rng.below(20) - 10))
}

// Adds up to four flaws, in any order. Each is shorter than `scale`, and begins within four times
// that.
pub fn with_random_flaws(job: Job, seed: Int, scale: Int = 6) -> Job {
  var rng = random.stream(seed, 1)
  with_flaws(job, List.filled_by(1 + rng.below(4), _ => {
    from = rng.below(4 * scale)
    (from, from + 1 + rng.below(scale - 1))
  }))
}

fn small_place(edit rng: random.Rng, piece: Size) -> Place {
  var place = place_of((piece, rng.below(5), rng.below(5)))
  ways = rng.below(3)
  if ways != 0 { place.along = rng.below(20) - 10 }
  if ways != 1 { place.across = rng.below(20) - 10 }
  if rng.chance(0.5) { place.tolerance = rng.below(3) }
  place
}

data Spot { x: Int, y: Int, is_turned: Bool }

// Returns true if the pieces can lie so that these seams and places match, with sewn pieces facing
// the same way and placed ones forward. They may overlap, since a piece can always be moved further
// down the cloth by whole repeats.
pub fn can_match(job: Job, matches: [Size]) -> Bool {
  var spots = List<Spot>()
  can_finish(with_only(job, matches), edit spots)
}

pub fn with_only(job: Job, matches: [Size]) -> Job {
  seams = matches.filter(index => index < job.seams.size).map(index => job.seams[index])
  places = matches
    .filter(index => index >= job.seams.size)
    .map(index => job.places[index - job.seams.size])
  Job { ..job, seams, places }
}

fn can_finish(job: Job, edit spots: List<Spot>) -> Bool {
  var is_next_tied = false
  for seam in job.seams {
    if seam.first.piece == spots.size or seam.second.piece == spots.size { is_next_tied = true }
    if max(seam.first.piece, seam.second.piece) != spots.size - 1 { continue }
    if spots[seam.first.piece].is_turned != spots[seam.second.piece].is_turned { return false }
    (x, y) = lands_at(job, spots, seam.first)
    (other_x, other_y) = lands_at(job, spots, seam.second)
    tolerance = seam.tolerance else job.tolerance
    bars_match = looks_same(x - other_x, job.cloth.repeat.x, tolerance)
    stripes_match = looks_same(y - other_y, job.cloth.repeat.y, tolerance)
    if not bars_match and seam.only_way is not some(:across) { return false }
    if not stripes_match and seam.only_way is not some(:along) { return false }
  }

  for place in job.places {
    if place.point.piece == spots.size { is_next_tied = true }
    if place.point.piece == spots.size - 1 and not is_in_place(job, spots, place) { return false }
  }

  piece = job.pieces.get(spots.size) else return true
  can_start_anywhere = spots.is_empty() and job.places.all(place => place.along is none)
  for x in 0..(if can_start_anywhere { 1 } else { job.cloth.repeat.x }) {
    for y in 0..=job.cloth.width - piece.size.y {
      for is_turned in [false, true] {
        if is_turned and job.cloth.has_nap { continue }
        spots.push(Spot { x, y, is_turned })
        works = can_finish(job, edit spots)
        _ = spots.pop()
        if works or not is_next_tied { return works }
      }
    }
  }

  false
}

fn is_in_place(job: Job, spots: [Spot], place: Place) -> Bool {
  if spots[place.point.piece].is_turned { return false }
  (x, y) = lands_at(job, spots, place.point)
  main = job.cloth.check else panic("a place needs a check")
  (repeat, tolerance) = (job.cloth.repeat, place.tolerance else job.tolerance)
  if place.along is some(past) and not looks_same(x - past - main.x, repeat.x, tolerance) {
    return false
  }

  if place.across is some(past) and not looks_same(y - past - main.y, repeat.y, tolerance) {
    return false
  }

  true
}

fn lands_at(job: Job, spots: [Spot], point: PiecePoint) -> (Int, Int) {
  spot = spots[point.piece]
  size = job.pieces[point.piece].size
  if spot.is_turned {
    return (spot.x + size.x - point.at.x, spot.y + size.y - point.at.y)
  }

  (spot.x + point.at.x, spot.y + point.at.y)
}

fn looks_same(distance: Int, repeat: Int, tolerance: Int) -> Bool {
  any slip in -tolerance..=tolerance { (distance + slip) % repeat == 0 }
}
