// Matches all of a job's seams and places, or finds the ones that are responsible.
import ./clusters { Cluster, clusters }
import ./job { Job }
import ./solver { Rules, Solution, default_patience }

pub data Matched { cluster: Cluster, solution: Solution }

// Why a job can't be laid out. `too_wide` holds the index of a piece, and the rest hold matches'.
pub type Obstacle =
  | too_wide(Size)
  | contradiction(List<Size>)  // These can't be matched on cloth of any width.
  | narrow_cloth(List<Size>)   // Matching these would push a piece over the selvage.
  | unnarrowed(List<Size>)     // These can't all be matched, but some may be innocent.
  | undecided(List<Size>)      // The search for a way to match these gave up.

pub data Impossible { obstacles: List<Obstacle> }

pub fn match_all(job: Job, patience: Int = default_patience) -> List<Matched> {
  var matched = List<Matched>(), obstacles = List<Obstacle>()
  for index, piece in job.pieces {
    if piece.size.y > job.cloth.width { obstacles.push(:too_wide(index)) }
  }

  // If a piece is too wide, no match is to blame for the width, but matches can still contradict.
  rules = Rules { fits_width: obstacles.is_empty(), patience }
  for cluster in clusters(job, job.match_indexes()) {
    match solver.solve(job, cluster, rules) {
      :solved(solution) => matched.push(Matched { cluster, solution })
      :impossible(_) | :gave_up => obstacles.append(find_obstacles(job, cluster.matches, rules))
    }
  }

  if not obstacles.is_empty() { fail Impossible { obstacles } }
  matched
}

// Matches that the search failed to make, and how much it found out about them.
data Conflict { matches: List<Size>, finding: Finding }

type Finding = gave_up | impossible | each_is_needed

// Sets each conflict aside and looks for another, so that one run shows unrelated mistakes too. The
// cloth's width is only blamed for what's left after the true contradictions.
fn find_obstacles(job: Job, matches: [Size], rules: Rules) -> List<Obstacle> {
  var obstacles = List<Obstacle>(), remaining = copy matches
  for fits_width in [false, true] {
    if fits_width and not rules.fits_width { break }
    while minimal_conflict(job, remaining, Rules { ..rules, fits_width }) is some(conflict) {
      remaining.retain(index => not conflict.matches.has(index))
      obstacles.push(match conflict.finding {
        :gave_up => :undecided(conflict.matches)
        :impossible => :unnarrowed(conflict.matches)
        :each_is_needed if fits_width => :narrow_cloth(conflict.matches)
        :each_is_needed => :contradiction(conflict.matches)
      })
    }
  }

  obstacles
}

// Drops each match that the conflict doesn't need, so that no innocent one is left.
fn minimal_conflict(job: Job, matches: [Size], rules: Rules) -> Conflict? {
  var conflict = try any_conflict(job, matches, rules)
  if conflict.finding is :gave_up { return conflict }

  var doubtful = List<Size>()
  for index in conflict.matches.reversed() {
    if not conflict.matches.has(index) { continue }
    smaller =
      any_conflict(job, conflict.matches.filter(other => other != index), rules) else continue
    if smaller.finding is :impossible { conflict = smaller } else { doubtful.push(index) }
  }

  if doubtful.any(index => conflict.matches.has(index)) { return conflict }
  Conflict { ..conflict, finding: :each_is_needed }
}

fn any_conflict(job: Job, matches: [Size], rules: Rules) -> Conflict? {
  for cluster in clusters(job, matches) {
    match solver.solve(job, cluster, rules) {
      :solved(_) => {}
      :impossible(blamed) => return Conflict { matches: blamed, finding: :impossible }
      :gave_up => return Conflict { matches: cluster.matches, finding: :gave_up }
    }
  }

  none
}
