// The rules that a layout has to keep. The search only proposes placements, and passing this
// check is the only way to make a Layout.
import ./clearance { outlines_are_clear }
import ./geometry { Axis, Point }
import ./job { Job, Match, PiecePoint, Place, Seam }
import ./pieces { Placement }
import ./polygons { are_apart }

// There's one placement for each of the job's pieces, in the same order.
pub type Layout {
  pub readonly job: Job,
  pub readonly placements: List<Placement>,
  pub readonly length: Int,
}
  claim @placements.size == @job.pieces.size

  // No two outlines cross, and no point of one is less than the gap from any point of another. That
  // still lets one piece lie inside another, so each pair has also passed the test for shared area.
  claim every i in 0..@placements.size {
    every j in 0..i {
      first = @job.pieces[i].outline_at(@placements[i])
      second = @job.pieces[j].outline_at(@placements[j])
      outlines_are_clear(first, second, @job.gap) and are_apart(first, second, @job.gap)
    }
  }

  // No piece runs off the cloth, or past the length that's reported.
  claim every i, piece in @job.pieces {
    every corner in piece.outline {
      0 <= piece.landing(corner, @placements[i]).x <= @length
        and 0 <= piece.landing(corner, @placements[i]).y <= @job.cloth.width
    }
  }

  // Each piece lies wholly before each flaw, or wholly after it.
  claim every i, piece in @job.pieces {
    every flaw in @job.flaws {
      (every corner in piece.outline { piece.landing(corner, @placements[i]).x <= flaw.from })
        or (every corner in piece.outline { piece.landing(corner, @placements[i]).x >= flaw.to })
    }
  }

  // No cloth is left bare at the far end.
  claim any i, piece in @job.pieces {
    any corner in piece.outline { piece.landing(corner, @placements[i]).x == @length }
  }

  // On cloth with nap, no piece is upside down.
  claim if @job.cloth.has_nap {
    every placement in @placements { placement.facing == :forward }
  }

  // With or without nap, pieces that are sewn together face the same way.
  claim every seam in @job.seams {
    @placements[seam.first.piece].facing == @placements[seam.second.piece].facing
  }

  // Paired points land on the same part of the check, in the ways that their seam asks for.
  claim every seam in @job.seams { is_matched(@job, @placements, seam) }

  // Each placed point lands on the part of the check that was asked for.
  claim every place in @job.places { is_in_place(@job, @placements, place) }

  // With or without nap, no placed piece is upside down.
  claim every place in @job.places { @placements[place.point.piece].facing == :forward }

// Bare cloth at the cut end breaks no rule, so it's `search.plan` that claims this, and not Layout.
pub spec fn begins_at_cut_end_or_flaw(layout: Layout) -> Bool {
  any i, piece in layout.job.pieces {
    any corner in piece.outline {
      may_begin_at(layout.job, piece.landing(corner, layout.placements[i]).x)
    }
  }
}

// In a job with flaws, the far edge of one may stand in for the cut end.
pub spec fn may_begin_at(job: Job, x: Int) -> Bool {
  may_leave_bare(job, x) or any flaw in job.flaws { may_leave_bare(job, x - flaw.to) }
}

// Only a job with a place along the cloth may leave any bare there, and less than a repeat.
pub spec fn may_leave_bare(job: Job, length: Int) -> Bool {
  length == 0
    or (0 < length < job.cloth.repeat.x and any place in job.places { place.along is not none })
}

// This doesn't call `seam_miss`, so that a slip there can't hide from the claim.
spec fn is_matched(job: Job, placements: [Placement], seam: Seam) -> Bool {
  first = job.pieces[seam.first.piece].landing(seam.first.at, placements[seam.first.piece])
  second = job.pieces[seam.second.piece].landing(seam.second.at, placements[seam.second.piece])
  tolerance = seam.tolerance else job.tolerance
  matches_along = is_whole_repeats(first.x - second.x, job.cloth.repeat.x, tolerance)
  matches_across = is_whole_repeats(first.y - second.y, job.cloth.repeat.y, tolerance)
  match seam.only_way {
    some(:along) => matches_along
    some(:across) => matches_across
    none => matches_along and matches_across
  }
}

// Nor does this call `place_miss` or `Job.target`.
spec fn is_in_place(job: Job, placements: [Placement], place: Place) -> Bool {
  check = job.cloth.check else return false
  at = job.pieces[place.point.piece].landing(place.point.at, placements[place.point.piece])
  tolerance = place.tolerance else job.tolerance
  is_beyond(at.x - check.x, place.along, job.cloth.repeat.x, tolerance)
    and is_beyond(at.y - check.y, place.across, job.cloth.repeat.y, tolerance)
}

spec fn is_beyond(from_main: Int, wanted: Int?, repeat: Int, tolerance: Int) -> Bool {
  distance = wanted else return true
  is_whole_repeats(from_main - distance, repeat, tolerance)
}

spec fn is_whole_repeats(distance: Int, repeat: Int, tolerance: Int) -> Bool {
  repeat > 0 and not (tolerance < distance.floor_mod(repeat) < repeat - tolerance)
}

// `amount` is the least tolerance that would allow the distance.
spec fn is_off_by(distance: Int, repeat: Int, amount: Int) -> Bool {
  amount >= 0
    and is_whole_repeats(distance, repeat, amount)
    and (amount == 0 or not is_whole_repeats(distance, repeat, amount - 1))
}

pub type Fault =
  | wrong_count
  | off_cloth
  | on_flaw
  | against_nap
  | opposed
  | mismatched
  | placed_backward
  | misplaced
  | too_close

pub fn Layout.checked(job: Job, placements: [Placement]) -> Layout {
  claim if succeeds {
    identical(result.job, job) and result.placements == placements
  }

  if placements.size != job.pieces.size { fail Fault.wrong_count }
  if job.cloth.has_nap and placements.any(placement => placement.facing == :turned) {
    fail Fault.against_nap
  }

  length = length_on_cloth(job, placements) else fail Fault.off_cloth
  for piece, placement in placements {
    if is_on_flaw(job, piece, placement) { fail Fault.on_flaw }
  }

  for seam in job.seams {
    if placements[seam.first.piece].facing != placements[seam.second.piece].facing {
      fail Fault.opposed
    }

    off_by = seam_miss(job, placements, seam)
    if not off_by.is_within(job.tolerance_for(seam.tolerance)) { fail Fault.mismatched }
  }

  for place in job.places {
    if placements[place.point.piece].facing != :forward { fail Fault.placed_backward }
    off_by = place_miss(job, placements, place)
    if not off_by.is_within(job.tolerance_for(place.tolerance)) { fail Fault.misplaced }
  }

  if not keeps_gap(job, placements) { fail Fault.too_close }
  Layout { job, placements, length }
}

// Returns the length of cloth that the pieces take, or none if one of them is over an edge.
pub fn length_on_cloth(job: Job, placements: [Placement]) -> Int? {
  require placements.size == job.pieces.size
  claim if result is some(length) {
    every i, piece in job.pieces {
      0 <= placements[i].corner.x <= length - piece.size.x
        and 0 <= placements[i].corner.y <= job.cloth.width - piece.size.y
    }
  }

  claim if result is some(length) {
    any i, piece in job.pieces { placements[i].corner.x + piece.size.x == length }
  }

  var length = 0
  for i, piece in job.pieces {
    invariant if i == 0 {
      length == 0
    } else {
      any j in 0..i { placements[j].corner.x + job.pieces[j].size.x == length }
    }

    near = placements[i].corner
    far = near.plus(piece.size)
    if near.x < 0 or near.y < 0 or far.y > job.cloth.width { return none }
    length = max(length, far.x)
  }

  length
}

// Touching a flaw's edge doesn't count.
pub fn is_on_flaw(job: Job, piece: Size, placement: Placement) -> Bool {
  near = placement.corner.x
  job.flaws.any(flaw => near < flaw.to and flaw.from < near + job.pieces[piece].size.x)
}

fn keeps_gap(job: Job, placements: [Placement]) -> Bool {
  require placements.size == job.pieces.size
  claim if result {
    every i in 0..placements.size {
      every j in 0..i {
        first = job.pieces[i].outline_at(placements[i])
        second = job.pieces[j].outline_at(placements[j])
        outlines_are_clear(first, second, job.gap) and are_apart(first, second, job.gap)
      }
    }
  }

  outlines = List.filled_by(job.pieces.size, i => job.pieces[i].outline_at(placements[i]))
  for i, outline in outlines {
    if not outlines[..i].all(other => are_apart(outline, other, job.gap)) { return false }
  }

  true
}

// How far something is from an exact match. A way that's free has none.
pub data Miss { along: Int?, across: Int? }

pub fn Miss.on(self, axis: Axis) -> Int? {
  match axis {
    :along => @along
    :across => @across
  }
}

pub fn Miss.is_within(self, tolerance: Size) -> Bool {
  not (@along is some(x) and x > tolerance) and not (@across is some(y) and y > tolerance)
}

// Returns how far off a seam or a place is.
pub fn match_miss(job: Job, placements: [Placement], wanted: Match) -> Miss {
  match wanted {
    :seam(seam) => seam_miss(job, placements, seam)
    :place(place) => place_miss(job, placements, place)
  }
}

// Returns how far the check is off between a seam's two points.
pub fn seam_miss(job: Job, placements: [Placement], seam: Seam) -> Miss {
  spec first = job.pieces[seam.first.piece].landing(seam.first.at, placements[seam.first.piece])
  spec second = job.pieces[seam.second.piece].landing(seam.second.at, placements[seam.second.piece])
  claim (result.along is none) == (seam.only_way is some(:across))
  claim (result.across is none) == (seam.only_way is some(:along))
  claim if result.along is some(x) { is_off_by(first.x - second.x, job.cloth.repeat.x, x) }
  claim if result.across is some(y) { is_off_by(first.y - second.y, job.cloth.repeat.y, y) }

  apart = landing(job, placements, seam.first).minus(landing(job, placements, seam.second))
  Miss {
    along: if seam.is_free(:along) { none } else { off_repeat(apart.x, job.cloth.repeat.x) },
    across: if seam.is_free(:across) { none } else { off_repeat(apart.y, job.cloth.repeat.y) },
  }
}

// Returns how far a placed point is from the nearest spot that was asked for.
pub fn place_miss(job: Job, placements: [Placement], place: Place) -> Miss {
  spec point = job.pieces[place.point.piece].landing(place.point.at, placements[place.point.piece])
  claim (result.along is none) == (place.along is none)
  claim (result.across is none) == (place.across is none)
  claim if job.cloth.check is some(check) and place.along is some(beyond) {
    result.along is some(x) and is_off_by(point.x - check.x - beyond, job.cloth.repeat.x, x)
  }

  claim if job.cloth.check is some(check) and place.across is some(beyond) {
    result.across is some(y) and is_off_by(point.y - check.y - beyond, job.cloth.repeat.y, y)
  }

  at = landing(job, placements, place.point)
  Miss {
    along: job.target(place, :along).map(x => off_repeat(at.x - x, job.cloth.repeat.x)),
    across: job.target(place, :across).map(y => off_repeat(at.y - y, job.cloth.repeat.y)),
  }
}

pub fn landing(job: Job, placements: [Placement], point: PiecePoint) -> Point {
  job.pieces[point.piece].landing(point.at, placements[point.piece])
}

// Returns how far a distance is from the nearest whole number of repeats.
fn off_repeat(distance: Int, repeat: Int) -> Int {
  require repeat > 0
  claim result >= 0
  claim (distance - result) % repeat == 0 or (distance + result) % repeat == 0
  claim every count: Int { result <= (distance - count * repeat).abs() }

  past = distance.floor_mod(repeat)
  min(past, repeat - past)
}

// The share of the cloth's used length that's in no piece, from 0 to 1.
pub fn Layout.waste_share(self) -> F64 { @waste_area() / (F64(@length) * F64(@job.cloth.width)) }

// This is in square ticks.
pub fn Layout.waste_area(self) -> F64 {
  twice_used = @job.pieces.sum(piece => polygons.twice_area(piece.outline))
  F64(2 * i128(@length) * @job.cloth.width - twice_used) / 2.0
}
