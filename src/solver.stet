// Decides whether all of a cluster's seams and places can be matched, before anything is laid out.
//
// A seam lets its two pieces be any whole number of repeats apart. Once that number is chosen, the
// seam is just a link between two positions. So this searches through those choices. At a dead end
// it jumps back to the latest choice that had a part in it. A place links its piece to the cloth's
// corner in the same way.
//
// Nap plays no part, and every piece is taken to face forward. Sewn pieces may only turn together,
// and that's like turning the whole cloth, which changes no seam. Placed pieces never turn.
import ./clusters { Cluster }
import ./geometry { Axis }
import ./job { Job }
import ./links { Links }
import ./spans { Span }

// The problem is NP-complete, so the search gives up after about a second of going back.
pub const default_patience = 50_000_000

pub data Rules { fits_width: Bool, patience: Int = default_patience }

// The links' nodes are the cluster's members, and then one more for the cloth's corner. Positions
// that satisfy them make every match, and still do if any piece is moved by whole repeats.
pub data Solution { along: Links, across: Links }

// `impossible` holds matches that can't all be made, though some of them may be innocent.
pub type Outcome = solved(Solution) | impossible(List<Size>) | gave_up

// Each holds nodes, apart from `index`, which is one of the job's matches.
type Decision = way(index: Size, first: Size, second: Size, axis: Axis) | width(node: Size)

// The distance from one node to another has to be in the span, give or take whole repeats.
data Tie { from: Size, to: Size, axis: Axis, span: Span }

// A decision that's being tried with `value`. `blamed` has the decisions that ruled out its others.
data Choice { value: Int, last: Int, blamed: Set<Size> }

type Solver { job: read Job, cluster: read Cluster, decisions: List<Decision>, solution: Solution }

pub fn solve(job: Job, cluster: Cluster, rules: Rules) -> Outcome {
  var solver = Solver(job, cluster, rules)
  var choices = List<Choice>(), patience = rules.patience
  while choices.size < solver.decisions.size {
    var choice = solver.first_choice(choices.size)
    while choice.value > choice.last {
      earlier = choice.blamed.keys().filter(decision => decision < choices.size)
      culprit = earlier.max() else return :impossible(solver.matches_among(choice.blamed))
      patience -= (choices.size - culprit) * solver.decisions.size
      if patience < 0 { return :gave_up }

      choices.truncate(culprit + 1)
      var retry = choices.remove(culprit)
      retry.value += 1
      retry.blamed.add_all(choice.blamed)
      choice = retry
    }

    solver.apply(choices.size, choice.value)
    choices.push(choice)
  }

  :solved(solver.solution)
}

fn Solver.new(job: Job, cluster: Cluster, rules: Rules) -> Solver {
  count = cluster.members.size
  solution = Solution { along: Links(count + 1), across: Links(count + 1) }
  Solver { job, cluster, decisions: list_decisions(job, cluster, rules), solution }
}

fn list_decisions(job: Job, cluster: Cluster, rules: Rules) -> List<Decision> {
  var decisions = List<Decision>(), nodes = Map<Size, Size>()
  for node, piece in cluster.members { nodes[piece] = node }
  ends = cluster.matches.map(index => {
    [first, second] = job.match_at(index).pieces()
    (index, nodes[first], nodes[second])
  })

  for node in 0..cluster.members.size {
    for (index, first, second) in ends {
      if max(first, second) != node { continue }
      for axis in Axis.all {
        if not job.match_at(index).is_free(axis) {
          decisions.push(:way(index, first, second, axis))
        }
      }
    }

    if rules.fits_width { decisions.push(:width(node)) }
  }

  decisions
}

fn Solver.tie(self, at: Size) -> Tie {
  cloth_corner = @cluster.members.size
  match @decisions[at] {
    :way(index, first, second, axis) => {
      wanted = @job.match_at(index)
      (from, exact) = match wanted {
        :seam(seam) => (first, seam.first.at.minus(seam.second.at).on(axis))
        :place(place) => {
          target = @job.target(place, axis) else panic("a free way needs no decision")
          (cloth_corner, target - place.point.at.on(axis))
        }
      }

      tolerance = @job.tolerance_for(wanted.own_tolerance())
      Tie { from, to: second, axis, span: Span(exact - tolerance, exact + tolerance) }
    }
    :width(node) => {
      room = @job.cloth.width - @job.pieces[@cluster.members[node]].size.y
      Tie { from: cloth_corner, to: node, axis: :across, span: Span(0, room) }
    }
  }
}

fn Solution.links(self, axis: Axis) -> edit Links {
  match axis {
    :along => @along
    :across => @across
  }
}

fn Solver.first_choice(self, at: Size) -> Choice {
  tie = @tie(at)
  repeat = @job.cloth.repeat.on(tie.axis)

  // Unless a tie closes a loop, one number of repeats is as good as another.
  only_choice = Choice { value: 0, last: 0, blamed: Set() }
  if tie.span.covers(repeat) { return only_choice }
  leeway = @solution.links(tie.axis).between(tie.from, tie.to) else return only_choice

  (value, last) = tie.span.shifts_to_meet(leeway.span, repeat)
  Choice { value, last, blamed: Set.of(leeway.sources + [at]) }
}

// Makes a decision, in place of whatever was decided from there on.
fn Solver.apply(edit self, at: Size, value: Int) {
  for axis in Axis.all { @solution.links(axis).undo_from(at) }
  tie = @tie(at)
  repeat = @job.cloth.repeat.on(tie.axis)
  if not tie.span.covers(repeat) {
    @solution.links(tie.axis).add(tie.from, tie.to, tie.span.shifted(value * repeat), at)
  }
}

fn Solver.matches_among(self, decisions: Set<Size>) -> List<Size> {
  var matches = Set<Size>()
  for at in decisions {
    if @decisions[at] is :way(index, _, _, _) { matches.add(index) }
  }

  matches.keys().sorted()
}
