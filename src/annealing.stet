// Finds a short nest, by simulated annealing on the recipe that it's laid out from.
import parallel
import random { Rng }
import ./board { Board }
import ./job { Job }
import ./nesting { Nest, Nester, Recipe }

// Annealings go on side by side. Their number doesn't depend on the machine's cores, so that a job
// has the same layout everywhere.
const annealing_count = 4

// At first, a layout that's worse by this share of its length is taken about a third of the time.
const starting_temperature = 0.002

// This is about five seconds of one annealing. A count, unlike a clock, is the same on every
// machine.
const default_lane_visits = 350_000_000

// How long a search goes on. If there's a limit on each annealing's visits to the board's lanes, it
// may make fewer tries.
pub data Effort { tries: Size, max_lane_visits: Size? = none }

// With few pieces there's little to try, and with many each try is slow.
fn default_tries(job: Job) -> Size {
  pairs = job.pieces.size * job.pieces.size
  min(200 * pairs, 12_000_000 / pairs)
}

// Tries that are asked for are all made, however long they take.
pub fn Effort.new(job: Job, tries: Size?) -> Effort {
  if tries is some(count) { return Effort { tries: count } }
  Effort { tries: default_tries(job), max_lane_visits: default_lane_visits }
}

pub fn shortest_nest(nester: Nester, effort: Effort, seed: Int) -> Nest {
  var board = nester.board_for(effort.tries)
  start = nester.lay_out(edit board, nester.largest_first()) else panic("the length has no limit")
  nests = parallel.filled_by(annealing_count, index => {
    var rng = random.stream(seed, index)
    anneal(nester, board, start, effort, edit rng)
  })

  nests.min_by(nest => nest.length) else panic("there's at least one annealing")
}

fn anneal(nester: Nester, take board: Board, start: Nest, effort: Effort, edit rng: Rng) -> Nest {
  var current = start, best = start
  tries = effort.tries.ceil_div(annealing_count)
  for tried in 0..tries {
    // A slow try counts as several, so that an annealing that's cut short still cools all the way.
    visits = board.finder.lane_visits()
    done = max(tried, effort.max_lane_visits.map(most => tries * visits / most) else 0)
    if done >= tries { break }

    // Drawing the longest acceptable length first lets a bad layout be dropped partway.
    temperature = starting_temperature * F64(best.length) * F64(tries - done) / F64(tries)
    allowance = (-temperature * (1.0 - rng.float()).ln()).to_int() else panic("the draw is finite")

    var recipe = varied(current.recipe, nester.may_turn, edit rng)
    vary_start(edit recipe, nester.flaws_passed(current), edit rng)
    known = current.corners_shared_with(recipe)
    current = nester.lay_out(edit board, recipe, known, current.length + allowance) else continue
    if current.length < best.length { best = current }
  }

  best
}

fn varied(take recipe: Recipe, may_turn: [Bool], edit rng: Rng) -> Recipe {
  loop {
    at = rng.below(recipe.steps.size)
    other = rng.below(recipe.steps.size)
    match rng.below(if may_turn.has(true) { 4 } else { 3 }) {
      0 => recipe.steps.swap(at, other)
      1 => {
        step = recipe.steps.remove(at)
        recipe.steps.insert(other, step)
      }
      2 => recipe.steps[at].side = if rng.chance(0.5) { :near } else { :far }
      else => {
        group = recipe.steps[at].group
        recipe.is_turned[group] = may_turn[group] and not recipe.is_turned[group]
      }
    }

    if rng.chance(0.6) { return recipe }
  }
}

// A group's first piece decides where on the check the others go. So now and then it's held back to
// lie right against a flaw's far edge, with the others before or after it, or it's let go again.
fn vary_start(edit recipe: Recipe, flaw_ends: [Int], edit rng: Rng) {
  if flaw_ends.is_empty() or not rng.chance(0.1) { return }
  edit start = recipe.starts[rng.below(recipe.starts.size)]
  start = if start == 0 { flaw_ends[rng.below(flaw_ends.size)] } else { 0 }
}
