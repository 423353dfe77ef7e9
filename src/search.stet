// Searches for a short layout, and decides which of the job's flaws each search keeps off.
import ./annealing { Effort, shortest_nest }
import ./job { Job }
import ./layout { Layout, begins_at_cut_end, is_on_flaw, may_begin_at }
import ./matching { Matched }
import ./nesting { Nester }
import ./pieces { Placement }
import ./polygons
import ./settling { settled }

// Each flaw that's let in by itself takes a search, so after this many the rest are let in at once.
const max_flaws_in_turn = 5

// Fails with `matching.Impossible` if there's no layout.
pub fn plan(job: Job, tries: Size?, seed: Int) -> Layout {
  claim if succeeds { identical(result.job, job) and begins_at_cut_end(result) }

  placements = clear_of_flaws(job, matching.match_seams(job), Effort(job, tries), seed)
  layout = Layout.checked(job, placements) catch fault { panic("the search broke a rule: {fault}") }

  // Each piece has a corner at the near side of the rectangle around it, whichever way it faces.
  prove every i, piece in job.pieces {
    any corner in piece.outline {
      piece.landing(corner, placements[i]).x == placements[i].corner.x
    }
  }

  layout
}

// A flaw just beyond the layout's end would throw the search off, since the tries that lead to a
// short layout would have to jump it. So the flaws that it may not reach are let in one at a time,
// until a layout is clear of them all. Flaws further on can't change any of those searches.
fn clear_of_flaws(job: Job, matches: [Matched], effort: Effort, seed: Int) -> List<Placement> {
  claim any placement in result { may_begin_at(job, placement.corner.x) }

  least = length_with_no_waste(job)
  var doubtful = job.flaws.map(flaw => i128(flaw.from)).filter(from => from >= least).sorted()
  doubtful.dedup()
  for reach in [least] + doubtful.first_items(max_flaws_in_turn).map(from => from + 1) {
    placements = arranged(job, reach, matches, effort, seed)
    if not any piece, placement in placements { is_on_flaw(job, piece, placement) } {
      return placements
    }
  }

  arranged(job, Int.max_value(), matches, effort, seed)
}

fn length_with_no_waste(job: Job) -> i128 {
  job.pieces.sum(piece => polygons.twice_area(piece.outline)) / (2 * job.cloth.width)
}

// Keeps off just the flaws that begin before `reach`.
fn arranged(
  job: Job,
  reach: i128,
  matches: [Matched],
  effort: Effort,
  seed: Int,
) -> List<Placement> {
  claim any placement in result { may_begin_at(job, placement.corner.x) }

  nester = Nester(Job { ..job, flaws: job.flaws.filter(flaw => flaw.from < reach) }, matches)
  settled(nester.job, nester.placements(shortest_nest(nester, effort, seed)))
}
