// Searches for a short layout, and decides which of the job's flaws each search keeps off.
import ./annealing { Effort, shortest_nest }
import ./job { Flaw, Job }
import ./layout { Layout, begins_at_cut_end_or_flaw, is_on_flaw, may_begin_at }
import ./matching { Matched }
import ./nesting { Nester }
import ./pieces { Placement }
import ./polygons
import ./settling { settled }

// Each flaw that's let in by itself takes a search, so after this many the rest are let in at once.
const max_flaws_in_turn = 5

// Fails with `matching.Impossible` if there's no layout.
pub fn plan(job: Job, tries: Size?, seed: Int) -> Layout {
  claim if succeeds {
    identical(result.job, job) and begins_at_cut_end_or_flaw(result)
  }

  placements = clear_of_flaws(job, matching.match_all(job), Effort(job, tries), seed)
  layout = Layout.checked(job, placements) catch fault { panic("the search broke a rule: {fault}") }

  // Each piece has a corner at the near side of the rectangle around it, whichever way it faces.
  prove every i, piece in job.pieces {
    any corner in piece.outline {
      piece.landing(corner, placements[i]).x == placements[i].corner.x
    }
  }

  layout
}

// A flaw just beyond the layout's end would throw the search off, since the tries that lead to a
// short layout would have to jump it. So the flaws that it may not reach are let in one at a time,
// until a layout is clear of them all. Flaws further on can't change any of those searches.
fn clear_of_flaws(job: Job, matches: [Matched], effort: Effort, seed: Int) -> List<Placement> {
  claim any placement in result { may_begin_at(job, placement.corner.x) }

  for flaws in flaws_in_turn(job) {
    placements = arranged(Job { ..copy job, flaws }, matches, effort, seed)
    if not any piece, placement in placements { is_on_flaw(job, piece, placement) } {
      return placements
    }
  }

  arranged(job, matches, effort, seed)
}

// Returns the flaws for each search to keep off. The first has those that every layout reaches, and
// each of the others adds those that begin next.
fn flaws_in_turn(job: Job) -> List<List<Flaw>> {
  claim every flaws in result {
    every flaw in flaws { job.flaws.has(flaw) }
  }

  least = length_with_no_waste(job)
  var doubtful_starts = job.flaws.map(flaw => flaw.from).filter(from => from >= least).sorted()
  doubtful_starts.dedup()
  var turns: List<List<Flaw>> = [job.flaws.filter(flaw => flaw.from < least)]
  for start in doubtful_starts.first_items(max_flaws_in_turn) {
    turns.push(job.flaws.filter(flaw => flaw.from <= start))
  }

  turns
}

fn length_with_no_waste(job: Job) -> i128 {
  job.pieces.sum(piece => polygons.twice_area(piece.outline)) / (2 * job.cloth.width)
}

fn arranged(job: Job, matches: [Matched], effort: Effort, seed: Int) -> List<Placement> {
  claim any placement in result { may_begin_at(job, placement.corner.x) }

  nester = Nester(job, matches)
  settled(job, nester.placements(shortest_nest(nester, effort, seed)))
}
