// Slides pieces of a finished layout, but only where that costs nothing.
import ./clusters { matches_by_piece }
import ./geometry { Axis, Point }
import ./job { Job }
import ./layout { is_on_flaw, length_on_cloth, match_miss }
import ./pieces { Placement }
import ./polygons

pub data Slide { piece: Size, axis: Axis, distance: Int }

pub fn shift(edit placement: Placement, axis: Axis, distance: Int) {
  offset = if axis is :along { Point(distance, 0) } else { Point(0, distance) }
  placement.corner = placement.corner.plus(offset)
}

// `matches_at` has the matches on each of the job's pieces.
pub type Slider { pub readonly job: read Job, matches_at: List<List<Size>> }

pub fn Slider.new(job: Job) -> Slider {
  Slider { job, matches_at: matches_by_piece(job, job.match_indexes()) }
}

// Returns the piece, and all that are tied to it by the matches that count.
pub fn Slider.tied_to(self, piece: Size, counts: fn(Size) -> Bool) -> Set<Size> {
  var found = Set<Size>(), waiting: List<Size> = [piece]
  while waiting.pop() is some(next) {
    if found.has(next) { continue }
    found.add(next)
    for index in @matches_at[next] {
      if counts(index) { waiting.extend(@job.match_at(index).pieces()) }
    }
  }

  found
}

// Slides a piece, and just those that have to go with it to keep the gap or a seam. Returns none if
// one of them may not move, or if that spoils a place, puts a piece on a flaw or needs more cloth.
pub fn Slider.attempt(
  self,
  before: [Placement],
  slide: Slide,
  may_move: fn(Size) -> Bool,
) -> List<Placement>? {
  (job, axis, distance) = (@job, slide.axis, slide.distance)
  length = try length_on_cloth(job, before)
  var after = copy before, moved = Set<Size>(), may_collide = List<Size>()
  var waiting: List<Size> = [slide.piece]
  loop {
    first_new = may_collide.size
    while waiting.pop() is some(piece) {
      if moved.has(piece) { continue }
      if not may_move(piece) { return none }
      moved.add(piece)
      may_collide.push(piece)
      shift(edit after[piece], axis, distance)
      for index in @matches_at[piece] {
        if not is_spoiled(job, index, before, after, axis) { continue }
        partners = job.match_at(index).pieces()
        waiting.push(try partners.first_where(other => not moved.has(other)))
      }
    }

    if (try length_on_cloth(job, after)) > length { return none }
    if may_collide[first_new..].any(piece => is_on_flaw(job, piece, after[piece])) { return none }

    // Finding neighbors is slow. So it comes last, and starts at the front, where room runs out.
    front = may_collide.find_max_by(piece => after[piece].corner.on(axis) * distance.sign())
      else return after
    waiting = in_the_way(job, after, may_collide.swap_remove(front), moved)
  }
}

// A match that was exact has to stay so, and any other has to stay within its tolerance.
fn is_spoiled(job: Job, index: Size, before: [Placement], after: [Placement], axis: Axis) -> Bool {
  wanted = job.match_at(index)
  miss = match_miss(job, after, wanted).on(axis) else return false
  miss > job.tolerance_for(wanted.own_tolerance())
    or (miss > 0 and match_miss(job, before, wanted).on(axis) == 0)
}

// Returns the pieces that haven't moved, and are too close to one that has.
fn in_the_way(job: Job, placements: [Placement], index: Size, moved: Set<Size>) -> List<Size> {
  (piece, placement) = (job.pieces[index], placements[index])
  bounds = piece.bounds_at(placement)
  var found = List<Size>()
  for at, other in job.pieces {
    if bounds.is_far_from(other.bounds_at(placements[at]), job.gap) or moved.has(at) { continue }
    outline = other.outline_at(placements[at])
    if not polygons.are_apart(piece.outline_at(placement), outline, job.gap) { found.push(at) }
  }

  found
}
