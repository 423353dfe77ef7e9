// Finds room by keeping the cloth's own strips, which hold the pieces that are down and their gaps.
// This needs no preparing, but each look takes longer for a piece with more strips.
import ./geometry { Point }
import ./shapes { Grid, Probe, Shape }
import ./spans { Window }
import ./strips { Strip }

pub type Lanes {
  grid: Grid,
  strips: List<Strip>,
  pub readonly visits: Int = 0,  // These stand for the time taken so far, and are never cleared.
}

pub fn Lanes.new(grid: Grid) -> Lanes {
  Lanes { grid, strips: List.filled(grid.lane_count(), Strip()) }
}

pub fn Lanes.clear(edit self) {
  for edit lane in @strips { lane.clear() }
}

pub fn Lanes.put(edit self, shape: Shape, corner: Point) {
  (first, last) = @grid.lanes_under(corner.y)
  for start in first - @grid.margin()..=last - @grid.margin() {
    for index, strip in shape.halo {
      edit lane = @strips.get(start + index) else continue  // A gap may hang over the selvage.
      for run in strip.runs { lane.add(run.shifted(corner.x)) }
      @visits += strip.runs.size
    }
  }
}

pub fn Lanes.first_clear(edit self, shape: Shape, along: Window, from: Point, limit: Int) -> Int? {
  (first, last) = @grid.lanes_under(from.y)
  var x = from.x, latest_hit = shape.probes[0]
  while x < limit {
    // The probe that has just hit something is the likeliest to again.
    @visits += last - first + 1
    if @end_of_hit(latest_hit, x, first, last) is some(end) {
      x = shape.first_from(end - latest_hit.run.from, along)
    } else {
      hit = shape.probes.find_where(probe => @end_of_hit(probe, x, first, last) is not none)
      @visits += (hit else shape.probes.size) * (last - first + 1)
      latest_hit = shape.probes[hit else return x]
    }
  }

  none
}

// If a probe of a piece at x hits something, returns where that ends.
fn Lanes.end_of_hit(self, probe: Probe, x: Int, first_lane: Int, last_lane: Int) -> Int? {
  run = probe.run.shifted(x)
  for index in first_lane + probe.strip..=last_lane + probe.strip {
    // A piece's last strip may be wider than what's left of the cloth.
    lane = try @strips.get(index)
    if lane.end_of_overlap(run) is some(end) { return end }
  }

  none
}
