// The search pushes each piece as far as the tolerance lets it, even where that saves no cloth.
// This slides pieces back to an exact match wherever there's room.
import ./geometry { Axis }
import ./job { Job, PiecePoint, Place, Seam }
import ./layout { landing, miss }
import ./pieces { Placement }
import ./slides { Slide, Slider, shift }

// The placements have to keep the rules already. They never come to need more cloth.
pub fn settle(job: Job, edit placements: List<Placement>) {
  slider = Slider(job)

  // Each slide makes one more match exact, and spoils none that was, so this ends.
  var has_slid = true
  while has_slid {
    has_slid = false
    for seam in job.seams {
      for axis in Axis.all {
        placements = nudge_seam(slider, placements, seam, axis) else continue
        has_slid = true
      }
    }

    // Places wait until the seams have settled, since a piece that's exactly placed can't slide.
    if has_slid { continue }
    for place in job.places {
      for axis in Axis.all {
        placements = push_place(slider, placements, place, axis) else continue
        has_slid = true
      }
    }
  }
}

// Tries harder with each seam that's still off, as for a place. This has to wait for `settle`,
// since its slides may use up the room that a place or an easier seam needs.
pub fn push_seams(job: Job, edit placements: List<Placement>) {
  slider = Slider(job)
  var has_slid = true
  while has_slid {
    has_slid = false
    for seam in job.seams {
      for axis in Axis.all {
        placements = push_seam(slider, placements, seam, axis) else continue
        has_slid = true
      }
    }
  }
}

// A nudge slides one of a seam's pieces the short way, with just the pieces that it already matches
// exactly. It moves no neighbor, and leaves the matches no further off in total.
fn nudge_seam(slider: Slider, before: [Placement], seam: Seam, axis: Axis) -> List<Placement>? {
  if seam.is_free(axis) { return none }

  nudge_to_match(slider, before, seam.second, seam.first, axis)
    else nudge_to_match(slider, before, seam.first, seam.second, axis)
}

fn nudge_to_match(
  slider: Slider,
  before: [Placement],
  point: PiecePoint,
  target: PiecePoint,
  axis: Axis,
) -> List<Placement>? {
  job = slider.job
  apart = landing(job, before, target).minus(landing(job, before, point)).on(axis)
  distance = try mending_slides(apart, job.cloth.repeat.on(axis)).first()
  errors = mismatches(job, before, axis)
  moving = slider.tied_to(point.piece, index => errors[index] == 0)
  if moving.has(target.piece) { return none }

  var after = copy before
  for piece in moving { shift(edit after[piece], axis, distance) }
  if total(mismatches(job, after, axis)) > total(errors) { return none }
  slider.attempt(before, Slide { piece: point.piece, axis, distance }, piece => moving.has(piece))
}

// A push goes the long way if it has to, and takes along any piece that has to move too.
fn push_place(slider: Slider, before: [Placement], place: Place, axis: Axis) -> List<Placement>? {
  (job, piece) = (slider.job, place.point.piece)
  apart = (try job.target(place, axis)) - landing(job, before, place.point).on(axis)
  for distance in mending_slides(apart, job.cloth.repeat.on(axis)) {
    return slider.attempt(before, Slide { piece, axis, distance }, _ => true) else continue
  }

  none
}

// Either of a seam's pieces may be pushed, while the other stays.
fn push_seam(slider: Slider, before: [Placement], seam: Seam, axis: Axis) -> List<Placement>? {
  if seam.is_free(axis) { return none }

  (job, first, second) = (slider.job, seam.first.piece, seam.second.piece)
  apart = landing(job, before, seam.first).minus(landing(job, before, seam.second)).on(axis)
  for distance in mending_slides(apart, job.cloth.repeat.on(axis)) {
    for (piece, staying, sign) in [(second, first, 1), (first, second, -1)] {
      slide = Slide { piece, axis, distance: sign * distance }
      return slider.attempt(before, slide, other => other != staying) else continue
    }
  }

  none
}

// Returns the slides of less than a repeat that bring a point to the same part of the check as a
// spot that's `apart` further on. The shorter comes first, and there are none if it's there
// already.
fn mending_slides(apart: Int, repeat: Int) -> List<Int> {
  ahead = apart.floor_mod(repeat)
  if ahead == 0 { return [] }
  if 2 * ahead < repeat { [ahead, ahead - repeat] } else { [ahead - repeat, ahead] }
}

fn mismatches(job: Job, placements: [Placement], axis: Axis) -> List<Int?> {
  job.match_indexes().map(index => miss(job, placements, job.match_at(index)).on(axis))
}

fn total(errors: [Int?]) -> Int { errors.filter_map(error => error).sum() }
