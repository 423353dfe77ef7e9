import ./board { board_with_lanes }
import ./matching
import ./samples { job_of, rectangle }

test "an annealing stops when its visits to the lanes are used up, unless its tries were asked for" {
  job = job_of([50, 40, 35, 30, 25, 20].map(width => rectangle(30, width)))
  expect Effort(job, 4_000_000_000) == Effort { tries: 4_000_000_000, max_lane_visits: none }

  nester = Nester(job, matching.match_all(job))
  var board = board_with_lanes(100, 0), rng = random.new(1)
  start = nester.lay_out(edit board, nester.largest_first()) else panic("there's no limit")
  (layouts, length) = each((1, 90), (500, 60))
  effort = Effort { tries: 4_000_000_000, max_lane_visits: layouts * board.finder.lane_visits() }
  expect anneal(nester, board, start, effort, edit rng).length == length
}
