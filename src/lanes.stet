// Finds room by keeping the cloth's own strips, which hold the pieces that are down and their gaps.
// This needs no preparing, but each look takes longer for a piece with more strips.
import hint
import ./geometry { Point }
import ./shapes { Grid, Probe, Shape }
import ./spans { Window }
import ./strips { Strip }

pub type Lanes {
  grid: Grid,
  strips: List<Strip>,
  pub readonly visits: Int = 0,  // These stand for the time taken so far, and are never cleared.
}

pub fn Lanes.new(grid: Grid) -> Lanes {
  Lanes { grid, strips: List.filled(grid.lane_count(), Strip()) }
}

pub fn Lanes.clear(edit self) {
  for edit lane in @strips { lane.clear() }
}

pub fn Lanes.put(edit self, shape: Shape, corner: Point) {
  (first, last) = @grid.lanes_under(corner.y)
  for start in first - @grid.margin()..=last - @grid.margin() {
    for index, strip in shape.halo {
      edit lane = @strips.get(start + index) else continue  // A gap may hang over the selvage.
      for run in strip.runs { lane.add(run.shifted(corner.x)) }
      @visits += strip.runs.size
    }
  }
}

pub fn Lanes.first_clear(edit self, shape: Shape, along: Window, from: Point, limit: Int) -> Int? {
  hint.no_inline()  // Its loop is slower inside the board's.
  (first, last) = @grid.lanes_under(from.y)
  var x = from.x, latest_hit = shape.probes[0]
  while x < limit {
    // The probe that has just hit something is the likeliest to again.
    @visits += last - first + 1
    if @push_needed(latest_hit, x, first, last) is some(push) {
      x = shape.first_from(x + push, along)
    } else {
      hit = shape.probes.find_where(probe => @push_needed(probe, x, first, last) is not none)
      @visits += (hit else shape.probes.size) * (last - first + 1)
      latest_hit = shape.probes[hit else return x]
    }
  }

  none
}

// Returns how far a piece at x has to move on for this probe to clear what it hits.
fn Lanes.push_needed(self, probe: Probe, x: Int, first_lane: Int, last_lane: Int) -> Int? {
  run = probe.run.shifted(x)
  for index in first_lane + probe.strip..=last_lane + probe.strip {
    // A piece's last strip may be wider than what's left of the cloth.
    lane = try @strips.get(index)
    if lane.end_of_overlap(run) is some(end) { return end - run.from }
  }

  none
}
