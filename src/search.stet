// Searches for a short layout, by simulated annealing on the recipe that it's laid out from.
import parallel
import random { Rng }
import ./board { Board }
import ./geometry { Point }
import ./job { Job }
import ./layout { Layout, begins_at_cut_end, is_on_flaw, may_begin_at }
import ./matching { Matched }
import ./nesting { Nest, Nester, Recipe }
import ./pieces { Placement }
import ./polygons
import ./settling { push_seams, settle }

// This doesn't depend on the machine's cores, so that a job has the same layout everywhere.
const run_count = 4

// At first, a layout that's worse by this share of its length is taken about a third of the time.
const starting_temperature = 0.002

// Each flaw that's let in by itself takes a search, so after this many the rest are let in at once.
const max_flaws_in_turn = 5

// This is about five seconds of one run. A count, unlike a clock, is the same on every machine.
const default_lane_visits = 350_000_000

// How long a search goes on. If there's a limit on each run's visits to the board's lanes, it may
// make fewer tries.
data Effort { tries: Size, max_lane_visits: Size? = none }

// With few pieces there's little to try, and with many each try is slow.
fn default_tries(job: Job) -> Size {
  pairs = job.pieces.size * job.pieces.size
  min(200 * pairs, 12_000_000 / pairs)
}

// Tries that are asked for are all made, however long they take.
fn Effort.new(job: Job, tries: Size?) -> Effort {
  if tries is some(count) { return Effort { tries: count } }
  Effort { tries: default_tries(job), max_lane_visits: default_lane_visits }
}

// Fails with `matching.Impossible` if there's no layout.
pub fn plan(job: Job, tries: Size?, seed: Int) -> Layout {
  claim if succeeds { identical(result.job, job) and begins_at_cut_end(result) }

  placements = clear_of_flaws(job, matching.match_seams(job), Effort(job, tries), seed)
  layout = Layout.checked(job, placements) catch fault { panic("the search broke a rule: {fault}") }

  // Each piece has a corner at the near side of the rectangle around it, whichever way it faces.
  prove every i, piece in job.pieces {
    any corner in piece.outline {
      piece.landing(corner, placements[i]).x == placements[i].corner.x
    }
  }

  layout
}

// A flaw just beyond the layout's end would throw the search off, since the tries that lead to a
// short layout would have to jump it. So the flaws that it may not reach are let in one at a time,
// until a layout is clear of them all. Flaws further on can't change any of those searches.
fn clear_of_flaws(job: Job, matches: [Matched], effort: Effort, seed: Int) -> List<Placement> {
  claim any placement in result { may_begin_at(job, placement.corner.x) }

  least = length_with_no_waste(job)
  var doubtful = job.flaws.map(flaw => i128(flaw.from)).filter(from => from >= least).sorted()
  doubtful.dedup()
  for reach in [least] + doubtful.first_items(max_flaws_in_turn).map(from => from + 1) {
    placements = arranged(job, reach, matches, effort, seed)
    if not any piece, placement in placements { is_on_flaw(job, piece, placement) } {
      return placements
    }
  }

  arranged(job, Int.max_value(), matches, effort, seed)
}

fn length_with_no_waste(job: Job) -> i128 {
  job.pieces.sum(piece => polygons.twice_area(piece.outline)) / (2 * job.cloth.width)
}

// Keeps off just the flaws that begin before `reach`.
fn arranged(
  job: Job,
  reach: i128,
  matches: [Matched],
  effort: Effort,
  seed: Int,
) -> List<Placement> {
  claim any placement in result { may_begin_at(job, placement.corner.x) }

  nester = Nester(Job { ..job, flaws: job.flaws.filter(flaw => flaw.from < reach) }, matches)
  tidied(nester.job, nester.placements(shortest_nest(nester, effort, seed)))
}

// Each of these steps may make room for another, so they go on until the pieces stay put. That
// ends, since each one that moves anything makes a match exact or the layout shorter.
fn tidied(job: Job, take placements: List<Placement>) -> List<Placement> {
  claim any placement in result { may_begin_at(job, placement.corner.x) }

  loop {
    settle(job, edit placements)
    moved = moved_to_cut_end(job, placements)
    var pushed = copy moved
    push_seams(job, edit pushed)
    if pushed == placements { return moved }
    placements = pushed
  }
}

// Settling may slide the first piece along. Moving all the pieces back together changes no seam,
// but a place along the cloth only lets them move by whole repeats. They stop when one of them
// comes to the cut end or to a flaw.
fn moved_to_cut_end(job: Job, placements: [Placement]) -> List<Placement> {
  claim any placement in result { may_begin_at(job, placement.corner.x) }

  first = placements.min_by(placement => room_behind(job, placement.corner.x))
    else panic("a job has pieces")
  room = room_behind(job, first.corner.x)
  is_placed_along = job.places.any(place => place.along is not none)
  bare = if is_placed_along { room.floor_mod(job.cloth.repeat.x) } else { 0 }
  shift = Point(room - bare, 0)
  placements.map(placement => Placement { ..placement, corner: placement.corner.minus(shift) })
}

// Returns how far back it is from x to a flaw, or else to the cut end.
fn room_behind(job: Job, x: Int) -> Int {
  claim result == x or any flaw in job.flaws { result == x - flaw.to }

  var room = x
  for flaw in job.flaws {
    if flaw.to <= x { room = min(room, x - flaw.to) }
  }

  room
}

fn shortest_nest(nester: Nester, effort: Effort, seed: Int) -> Nest {
  var board = nester.board_for(effort.tries)
  start = nester.lay_out(edit board, nester.largest_first()) else panic("the length has no limit")
  nests = parallel.filled_by(run_count, run => {
    var rng = random.stream(seed, run)
    anneal(nester, board, start, effort, edit rng)
  })

  nests.min_by(nest => nest.length) else panic("there's at least one run")
}

fn anneal(nester: Nester, take board: Board, start: Nest, effort: Effort, edit rng: Rng) -> Nest {
  var current = start, best = start
  tries = effort.tries.ceil_div(run_count)
  for tried in 0..tries {
    // A slow try counts as several, so that a run that's cut short still cools all the way.
    done = max(tried, effort.max_lane_visits.map(most => tries * board.lane_visits / most) else 0)
    if done >= tries { break }

    // Drawing the longest acceptable length first lets a bad layout be dropped partway.
    temperature = starting_temperature * F64(best.length) * F64(tries - done) / F64(tries)
    allowance = (-temperature * (1.0 - rng.float()).ln()).to_int() else panic("the draw is finite")

    var recipe = varied(current.recipe, nester.may_turn, edit rng)
    vary_start(edit recipe, nester.flaws_passed(current), edit rng)
    known = current.corners_shared_with(recipe)
    current = nester.lay_out(edit board, recipe, known, current.length + allowance) else continue
    if current.length < best.length { best = current }
  }

  best
}

fn varied(take recipe: Recipe, may_turn: [Bool], edit rng: Rng) -> Recipe {
  loop {
    at = rng.below(recipe.steps.size)
    other = rng.below(recipe.steps.size)
    match rng.below(if may_turn.has(true) { 4 } else { 3 }) {
      0 => recipe.steps.swap(at, other)
      1 => {
        step = recipe.steps.remove(at)
        recipe.steps.insert(other, step)
      }
      2 => recipe.steps[at].side = if rng.chance(0.5) { :near } else { :far }
      else => {
        group = recipe.steps[at].group
        recipe.is_turned[group] = may_turn[group] and not recipe.is_turned[group]
      }
    }

    if rng.chance(0.6) { return recipe }
  }
}

// A group's first piece decides where on the check the others go. So now and then it's held back to
// lie right against a flaw's far edge, with the others before or after it, or it's let go again.
fn vary_start(edit recipe: Recipe, flaw_ends: [Int], edit rng: Rng) {
  if flaw_ends.is_empty() or not rng.chance(0.1) { return }
  edit start = recipe.starts[rng.below(recipe.starts.size)]
  start = if start == 0 { flaw_ends[rng.below(flaw_ends.size)] } else { 0 }
}
