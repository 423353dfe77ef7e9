// Works out ahead of time where one set of strips can't lie, given where another does. Looking that
// up takes as long for a spiral as for a square.
import ./spans { Span }
import ./strips { Run, Strip }

// This holds any distance on one piece and its gap, and is narrow enough for vector instructions.
type Ticks = i32 where -1_000_000_000 <= it <= 1_000_000_000

// A run from each of several neighboring strips, of which each overlaps the one before it. As a
// band is all in one piece, two of them clash over a single stretch.
pub type Band { first_strip: Int, froms: List<Ticks> = [], tos: List<Ticks> = [] }

fn Band.end_strip(self) -> Int { @first_strip + @froms.size }

fn Band.leads_to(self, strip: Int, run: Run) -> Bool {
  last = @froms.size - 1
  @end_strip() == strip and @froms[last] < run.to and run.from < @tos[last]
}

// Puts each run in one band. The strips are numbered on from `first_strip`.
pub fn bands(strips: [Strip], first_strip: Int = 0) -> List<Band> {
  var found = List<Band>()
  for index, strip in strips {
    for run in strip.runs {
      at = found.find_last_where(band => band.leads_to(first_strip + index, run)) else found.size
      if at == found.size { found.push(Band { first_strip: first_strip + index }) }
      found[at].froms.push(Ticks(run.from))
      found[at].tos.push(Ticks(run.to))
    }
  }

  found
}

// For each number of strips that one set may be further across than the other, this has the
// distances further along at which they overlap. A run's `to` isn't one of them.
//
// The search reads these at random, so they're packed small. An offset's runs are from its entry in
// `starts` up to the next entry.
pub type Clashes { first_offset: Int, starts: List<u32>, runs: List<ShortRun> }

data ShortRun { from: i32, to: i32 }

// Only the given offsets may be asked about.
pub fn Clashes.new(moving: [Band], fixed: [Band], offsets: Span) -> Clashes {
  var by_offset = List.filled(offsets.high - offsets.low + 1, Strip())
  for band in moving {
    for other in fixed {
      low = max(offsets.low, other.first_strip - band.end_strip() + 1)
      high = min(offsets.high, other.end_strip() - band.first_strip - 1)
      for offset in low..=high {
        by_offset[offset - offsets.low].add(clash(band, other, offset))
      }
    }
  }

  var starts: List<u32> = [0], runs = List<ShortRun>()
  for strip in by_offset {
    for run in strip.runs { runs.push(ShortRun { from: i32(run.from), to: i32(run.to) }) }
    starts.push(u32(runs.size))
  }

  Clashes { first_offset: offsets.low, starts, runs }
}

// Estimates the work of finding the clashes of all these bands with all the others, in calls of
// `clash`. One call takes about as long as comparing 64 runs.
pub fn work_to_find(moving: [Band], fixed: [Band]) -> Int {
  (runs, fixed_runs) = (moving.sum(band => band.froms.size), fixed.sum(band => band.froms.size))
  moving.size * fixed_runs + fixed.size * runs + runs * fixed_runs / 64
}

// The bands have to share a strip at that offset.
simd fn clash(moving: Band, fixed: Band, offset: Int) -> Run {
  skipped = moving.first_strip + offset - fixed.first_strip
  (start, fixed_start) = (max(-skipped, 0), max(skipped, 0))
  count = min(moving.froms.size - start, fixed.froms.size - fixed_start)
  (froms, tos) = (moving.froms[start..][..count], moving.tos[start..][..count])
  fixed_froms = fixed.froms[fixed_start..][..count]
  fixed_tos = fixed.tos[fixed_start..][..count]
  var first_touch = i32.max_value(), last_touch = i32.min_value()
  for i in 0..count {
    first_touch = min(first_touch, fixed_froms[i] - tos[i])
    last_touch = max(last_touch, fixed_tos[i] - froms[i])
  }

  Run { from: Int(first_touch) + 1, to: last_touch }
}

// If the two sets overlap when they're that far apart, returns the next distance where they don't.
pub fn Clashes.next_clear(self, offset: Int, distance: Int) -> Int? {
  at = offset - @first_offset
  if not (0 <= at < @starts.size - 1) { return none }
  run = try @runs[@starts[at]..@starts[at + 1]].first_where(each => each.to > distance)
  if run.from <= distance { Int(run.to) } else { none }
}
