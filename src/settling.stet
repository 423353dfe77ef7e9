// The search pushes each piece as far as the tolerance lets it, even where that saves no cloth.
// This slides pieces back to an exact match wherever there's room, and leaves no needless cloth
// bare at the start.
import ./geometry { Axis, Point }
import ./job { Job, PiecePoint, Place, Seam }
import ./layout { landing, may_begin_at, match_miss }
import ./pieces { Placement }
import ./slides { Slide, Slider, shift }

// The ways to make a match exact. Each has a function of the same name, below.
type Remedy = nudge_seam | push_place | push_seam

// This order decides which match gets the room that two of them need. Places wait for the nudges,
// since a piece that's exactly placed can't slide. Pushing a seam comes last, since it may use up
// the room that a place or an easier seam needs.
const before_moving_back: [Remedy] = [:nudge_seam, :push_place]
const after_moving_back: [Remedy] = [:push_seam]

// The placements have to keep the rules already. They never come to need more cloth.
pub fn settled(job: Job, take placements: List<Placement>) -> List<Placement> {
  claim any placement in result { may_begin_at(job, placement.corner.x) }

  // Each step may make room for another, so they go on until the pieces stay put. That ends, since
  // each one that moves anything makes a match exact or the layout shorter.
  slider = Slider(job)
  loop {
    mend(slider, edit placements, before_moving_back)
    moved = moved_back(job, placements)
    var pushed = copy moved
    mend(slider, edit pushed, after_moving_back)
    if pushed == placements { return moved }
    placements = pushed
  }
}

// A remedy is only tried once those before it can do no more. Each slide makes one more match
// exact, and spoils none that was, so this ends.
fn mend(slider: Slider, edit placements: List<Placement>, remedies: [Remedy]) {
  while remedies.any(remedy => try_on_each_match(slider, edit placements, remedy)) {}
}

// Returns true if anything slid.
fn try_on_each_match(slider: Slider, edit placements: List<Placement>, remedy: Remedy) -> Bool {
  var has_slid = false
  for index in slider.job.match_indexes() {
    for axis in Axis.all {
      after = match (remedy, slider.job.match_at(index)) {
        (:nudge_seam, :seam(seam)) => nudge_seam(slider, placements, seam, axis)
        (:push_place, :place(place)) => push_place(slider, placements, place, axis)
        (:push_seam, :seam(seam)) => push_seam(slider, placements, seam, axis)
        else => none
      }

      placements = after else continue
      has_slid = true
    }
  }

  has_slid
}

// A nudge slides one of a seam's pieces the short way, with just the pieces that it already matches
// exactly. It moves no neighbor, and leaves the matches no further off in total.
fn nudge_seam(slider: Slider, before: [Placement], seam: Seam, axis: Axis) -> List<Placement>? {
  if seam.is_free(axis) { return none }

  nudge_to_match(slider, before, seam.second, seam.first, axis)
    else nudge_to_match(slider, before, seam.first, seam.second, axis)
}

fn nudge_to_match(
  slider: Slider,
  before: [Placement],
  point: PiecePoint,
  target: PiecePoint,
  axis: Axis,
) -> List<Placement>? {
  job = slider.job
  apart = landing(job, before, target).minus(landing(job, before, point)).on(axis)
  distance = try mending_slides(apart, job.cloth.repeat.on(axis)).first()
  misses = match_misses(job, before, axis)
  moving = slider.tied_to(point.piece, index => misses[index] == 0)
  if moving.has(target.piece) { return none }

  var after = copy before
  for piece in moving { shift(edit after[piece], axis, distance) }
  if total(match_misses(job, after, axis)) > total(misses) { return none }
  slider.attempt(before, Slide { piece: point.piece, axis, distance }, piece => moving.has(piece))
}

// A push goes the long way if it has to, and takes along any piece that has to move too.
fn push_place(slider: Slider, before: [Placement], place: Place, axis: Axis) -> List<Placement>? {
  (job, piece) = (slider.job, place.point.piece)
  apart = (try job.target(place, axis)) - landing(job, before, place.point).on(axis)
  for distance in mending_slides(apart, job.cloth.repeat.on(axis)) {
    return slider.attempt(before, Slide { piece, axis, distance }, _ => true) else continue
  }

  none
}

// Either of a seam's pieces may be pushed, while the other stays.
fn push_seam(slider: Slider, before: [Placement], seam: Seam, axis: Axis) -> List<Placement>? {
  if seam.is_free(axis) { return none }

  (job, first, second) = (slider.job, seam.first.piece, seam.second.piece)
  apart = landing(job, before, seam.first).minus(landing(job, before, seam.second)).on(axis)
  for distance in mending_slides(apart, job.cloth.repeat.on(axis)) {
    for (piece, staying, sign) in [(second, first, 1), (first, second, -1)] {
      slide = Slide { piece, axis, distance: sign * distance }
      return slider.attempt(before, slide, other => other != staying) else continue
    }
  }

  none
}

// Returns the slides of less than a repeat that bring a point to the same part of the check as a
// spot that's `apart` further on. The shorter comes first, and there are none if it's there
// already.
fn mending_slides(apart: Int, repeat: Int) -> List<Int> {
  ahead = apart.floor_mod(repeat)
  if ahead == 0 { return [] }
  if 2 * ahead < repeat { [ahead, ahead - repeat] } else { [ahead - repeat, ahead] }
}

fn match_misses(job: Job, placements: [Placement], axis: Axis) -> List<Int?> {
  job.match_indexes().map(index => match_miss(job, placements, job.match_at(index)).on(axis))
}

fn total(misses: [Int?]) -> Int { misses.filter_map(miss => miss).sum() }

// A slide may take the first piece along. Moving all the pieces back together changes no seam,
// but a place along the cloth only lets them move by whole repeats. They stop when one of them
// comes to the cut end or to a flaw.
fn moved_back(job: Job, placements: [Placement]) -> List<Placement> {
  claim any placement in result { may_begin_at(job, placement.corner.x) }

  first = placements.min_by(placement => room_behind(job, placement.corner.x))
    else panic("a job has pieces")
  room = room_behind(job, first.corner.x)
  is_placed_along = job.places.any(place => place.along is not none)
  bare = if is_placed_along { room.floor_mod(job.cloth.repeat.x) } else { 0 }
  back = Point(room - bare, 0)
  placements.map(placement => Placement { ..placement, corner: placement.corner.minus(back) })
}

// Returns how far back it is from x to a flaw, or else to the cut end.
fn room_behind(job: Job, x: Int) -> Int {
  claim result == x or any flaw in job.flaws { result == x - flaw.to }

  var room = x
  for flaw in job.flaws {
    if flaw.to <= x { room = min(room, x - flaw.to) }
  }

  room
}
