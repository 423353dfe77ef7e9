// The search pushes each piece as far as the tolerance lets it, even where that saves no cloth.
// This slides pieces back to an exact match wherever there's room.
import ./clusters { clusters }
import ./geometry { Axis, Bounds, Point }
import ./job { Job, PiecePoint }
import ./layout { landing, length_on_cloth, mismatch, miss }
import ./pieces { Placement }
import ./polygons

// The placements have to keep the rules already. They never come to need more cloth.
pub fn settle(job: Job, edit placements: List<Placement>) {
  // Each slide makes one more match exact, and spoils none that was, so this ends.
  var has_slid = true
  while has_slid {
    has_slid = false
    for seam in job.seams {
      for axis in Axis.all {
        if mismatch(job, placements, seam).on(axis) is none | some(0) { continue }
        placements = slid(job, placements, seam.second, seam.first, axis)
          else slid(job, placements, seam.first, seam.second, axis)
          else continue
        has_slid = true
      }
    }
  }
}

// Slides one point's piece to match the other point, along with the pieces that it already matches
// exactly. Returns none if that's no improvement.
fn slid(
  job: Job,
  before: [Placement],
  point: PiecePoint,
  target: PiecePoint,
  axis: Axis,
) -> List<Placement>? {
  moving = exactly_matched(job, before, point.piece, axis)
  if moving.has(target.piece) { return none }

  repeat = job.cloth.repeat.on(axis)
  apart = landing(job, before, target).minus(landing(job, before, point)).on(axis)
  distance = (apart + repeat / 2).floor_mod(repeat) - repeat / 2
  shift = if axis is :along { Point(distance, 0) } else { Point(0, distance) }
  var after = copy before
  for piece in moving { after[piece].corner = after[piece].corner.plus(shift) }

  if (try length_on_cloth(job, after)) > (try length_on_cloth(job, before)) { return none }
  if job.match_indexes().any(index => is_spoiled(job, index, before, after, axis)) { return none }
  if total_error(job, after, axis) > total_error(job, before, axis) { return none }
  if has_room(job, after, moving) { after } else { none }
}

// A match that was exact has to stay so, and any other has to stay within its tolerance.
fn is_spoiled(job: Job, index: Size, before: [Placement], after: [Placement], axis: Axis) -> Bool {
  wanted = job.match_at(index)
  error = miss(job, after, wanted).on(axis) else return false
  was_exact = miss(job, before, wanted).on(axis) == 0
  error > (if was_exact { 0 } else { job.tolerance_for(wanted.own_tolerance()) })
}

fn mismatches(job: Job, placements: [Placement], axis: Axis) -> List<Int?> {
  job.match_indexes().map(index => miss(job, placements, job.match_at(index)).on(axis))
}

fn total_error(job: Job, placements: [Placement], axis: Axis) -> Int {
  mismatches(job, placements, axis).filter_map(error => error).sum()
}

fn exactly_matched(job: Job, placements: [Placement], piece: Size, axis: Axis) -> Set<Size> {
  errors = mismatches(job, placements, axis)
  found = clusters(job, job.match_indexes().filter(seam => errors[seam] == 0))
  cluster =
    found.first_where(each => each.members.has(piece)) else panic("every piece is in a cluster")
  Set.of(cluster.members)
}

fn has_room(job: Job, placements: [Placement], moved: Set<Size>) -> Bool {
  for index in moved {
    (piece, placement) = (job.pieces[index], placements[index])
    for at, other in job.pieces {
      if moved.has(at)
          or piece.bounds_at(placement).is_far_from(other.bounds_at(placements[at]), job.gap) {
        continue
      }

      if not polygons.are_apart(
        piece.outline_at(placement),
        other.outline_at(placements[at]),
        job.gap,
      ) {
        return false
      }
    }
  }

  true
}
