// The search pushes each piece as far as the tolerance lets it, even where that saves no cloth.
// This slides pieces back to an exact match wherever there's room.
import ./clusters { clusters, matches_by_piece }
import ./geometry { Axis, Bounds, Point }
import ./job { Job, PiecePoint, Place, Seam }
import ./layout { is_on_flaw, landing, length_on_cloth, mismatch, miss }
import ./pieces { Placement }
import ./polygons

// The placements have to keep the rules already. They never come to need more cloth.
pub fn settle(job: Job, edit placements: List<Placement>) {
  // Each slide makes one more match exact, and spoils none that was, so this ends.
  var has_slid = true
  while has_slid {
    has_slid = false
    for seam in job.seams {
      for axis in Axis.all {
        if mismatch(job, placements, seam).on(axis) is none | some(0) { continue }
        placements = slid(job, placements, seam.second, seam.first, axis)
          else slid(job, placements, seam.first, seam.second, axis)
          else continue
        has_slid = true
      }
    }

    // Places wait until the seams have settled, since a piece that's exactly placed can't slide.
    if has_slid { continue }
    for place in job.places {
      for axis in Axis.all {
        placements = slid_into_place(job, placements, place, axis) else continue
        has_slid = true
      }
    }
  }
}

// Tries harder with each seam that's still off, as for a place. This has to wait for `settle`,
// since its slides may use up the room that a place or an easier seam needs.
pub fn push_seams(job: Job, edit placements: List<Placement>) {
  var has_slid = true
  while has_slid {
    has_slid = false
    for seam in job.seams {
      for axis in Axis.all {
        placements = pushed_to_match(job, placements, seam, axis) else continue
        has_slid = true
      }
    }
  }
}

// Slides one point's piece to match the other point, along with the pieces that it already matches
// exactly. Returns none if that's no improvement.
fn slid(
  job: Job,
  before: [Placement],
  point: PiecePoint,
  target: PiecePoint,
  axis: Axis,
) -> List<Placement>? {
  moving = exactly_matched(job, before, point.piece, axis)
  if moving.has(target.piece) { return none }

  repeat = job.cloth.repeat.on(axis)
  apart = landing(job, before, target).minus(landing(job, before, point)).on(axis)
  distance = (apart + repeat / 2).floor_mod(repeat) - repeat / 2
  var after = copy before
  for piece in moving { slide(edit after[piece], axis, distance) }

  if (try length_on_cloth(job, after)) > (try length_on_cloth(job, before)) { return none }
  if moving.any(piece => is_on_flaw(job, piece, after[piece])) { return none }
  if job.match_indexes().any(index => is_spoiled(job, index, before, after, axis)) { return none }
  if total_error(job, after, axis) > total_error(job, before, axis) { return none }
  if moving.all(piece => in_the_way(job, after, piece, moving).is_empty()) { after } else { none }
}

// Slides either of a seam's pieces while the other stays. Returns none if there's no room for that,
// or nothing to mend.
fn pushed_to_match(job: Job, before: [Placement], seam: Seam, axis: Axis) -> List<Placement>? {
  if seam.is_free(axis) { return none }

  (first, second) = (seam.first.piece, seam.second.piece)
  apart = landing(job, before, seam.first).minus(landing(job, before, seam.second)).on(axis)
  for distance in mending_slides(apart, job.cloth.repeat.on(axis)) {
    return pushed(job, before, second, axis, distance, staying: first)
      else pushed(job, before, first, axis, -distance, staying: second)
      else continue
  }

  none
}

// Returns none if there's no room, or nothing to mend.
fn slid_into_place(job: Job, before: [Placement], place: Place, axis: Axis) -> List<Placement>? {
  apart = (try job.target(place, axis)) - landing(job, before, place.point).on(axis)
  for distance in mending_slides(apart, job.cloth.repeat.on(axis)) {
    return pushed(job, before, place.point.piece, axis, distance) else continue
  }

  none
}

// Returns the slides of less than a repeat that bring a point to the same part of the check as a
// spot that's `apart` further on. The shorter comes first, and there are none if it's there
// already.
fn mending_slides(apart: Int, repeat: Int) -> List<Int> {
  ahead = apart.floor_mod(repeat)
  if ahead == 0 { return [] }
  if 2 * ahead < repeat { [ahead, ahead - repeat] } else { [ahead - repeat, ahead] }
}

// Slides a piece, and just those that have to go with it to keep the gap or a seam. Returns none if
// that moves the piece that's staying, spoils a place, puts a piece on a flaw or needs more cloth.
fn pushed(
  job: Job,
  before: [Placement],
  first: Size,
  axis: Axis,
  distance: Int,
  staying: Size? = none,
) -> List<Placement>? {
  length = try length_on_cloth(job, before)
  matches_at = matches_by_piece(job, job.match_indexes())
  var after = copy before, moved = Set<Size>(), may_collide = List<Size>()
  var waiting: List<Size> = [first]
  loop {
    while waiting.pop() is some(piece) {
      if piece == staying { return none }
      if moved.has(piece) { continue }
      moved.add(piece)
      may_collide.push(piece)
      slide(edit after[piece], axis, distance)
      if is_on_flaw(job, piece, after[piece]) { return none }
      for index in matches_at[piece] {
        if not is_spoiled(job, index, before, after, axis) { continue }
        partners = job.match_at(index).pieces()
        waiting.push(try partners.first_where(other => not moved.has(other)))
      }
    }

    if (try length_on_cloth(job, after)) > length { return none }

    // Finding neighbors is slow. So it comes last, and starts at the front, where room runs out.
    front = may_collide.find_max_by(piece => after[piece].corner.on(axis) * distance.sign())
      else return after
    waiting = in_the_way(job, after, may_collide.swap_remove(front), moved)
  }
}

fn slide(edit placement: Placement, axis: Axis, distance: Int) {
  shift = if axis is :along { Point(distance, 0) } else { Point(0, distance) }
  placement.corner = placement.corner.plus(shift)
}

// A match that was exact has to stay so, and any other has to stay within its tolerance.
fn is_spoiled(job: Job, index: Size, before: [Placement], after: [Placement], axis: Axis) -> Bool {
  wanted = job.match_at(index)
  error = miss(job, after, wanted).on(axis) else return false
  error > job.tolerance_for(wanted.own_tolerance())
    or (error > 0 and miss(job, before, wanted).on(axis) == 0)
}

fn mismatches(job: Job, placements: [Placement], axis: Axis) -> List<Int?> {
  job.match_indexes().map(index => miss(job, placements, job.match_at(index)).on(axis))
}

fn total_error(job: Job, placements: [Placement], axis: Axis) -> Int {
  mismatches(job, placements, axis).filter_map(error => error).sum()
}

fn exactly_matched(job: Job, placements: [Placement], piece: Size, axis: Axis) -> Set<Size> {
  errors = mismatches(job, placements, axis)
  found = clusters(job, job.match_indexes().filter(seam => errors[seam] == 0))
  cluster =
    found.first_where(each => each.members.has(piece)) else panic("every piece is in a cluster")
  Set.of(cluster.members)
}

// Returns the pieces that haven't moved, and are too close to one that has.
fn in_the_way(job: Job, placements: [Placement], index: Size, moved: Set<Size>) -> List<Size> {
  (piece, placement) = (job.pieces[index], placements[index])
  bounds = piece.bounds_at(placement)
  var found = List<Size>()
  for at, other in job.pieces {
    if bounds.is_far_from(other.bounds_at(placements[at]), job.gap) or moved.has(at) { continue }
    outline = other.outline_at(placements[at])
    if not polygons.are_apart(piece.outline_at(placement), outline, job.gap) { found.push(at) }
  }

  found
}
