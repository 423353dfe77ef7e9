// The cloth as it fills up, and where there's still room on it for a piece.
import parallel
import ./clashes { Clashes, bands, work_to_find }
import ./geometry { Bounds, Point }
import ./groups { Windows }
import ./shapes { Grid, Probe, Shape, Shapes }
import ./spans { Span }
import ./strips { Strip }

// On cloth 150 cm wide, a piece is first tried at every 1.6 cm.
const lanes_per_stride = 8

// These keep a board's clashes to a few hundred megabytes, and to about two seconds on four cores.
const max_kinds = 100
const max_preparing = 600_000_000

// In a layout that's made by lanes, each probe costs at least this much of `work_to_find`'s work.
const work_per_probe = 6

// A piece that's down: the rectangle around it, its shape's kind, and the lanes where it begins.
data Laid { box: Bounds, kind: Size, first_lane: Int, last_lane: Int }

// `lanes` are the cloth's own strips, and hold the pieces with their gaps. A board that has
// `clashes` for every two kinds of shape finds just the same room by them, and leaves its lanes
// empty. `laid` is in order along the cloth.
pub type Board {
  grid: Grid,
  lanes: List<Strip>,
  laid: List<Laid> = [],
  clashes: Frozen<List<List<Clashes>>>? = none,
  pub readonly lane_visits: Int = 0,  // These stand for the time that all its layouts have taken.
}

pub fn Board.new(grid: Grid) -> Board {
  Board { grid, lanes: List.filled(grid.lane_count(), Strip()) }
}

// Finds the clashes of these shapes, if that will save time over so many layouts of so many pieces.
// The board has to be empty. From then on it's only for these shapes.
pub fn Board.prepare_for(edit self, all: Shapes, pieces: Size, layouts: Size) {
  shapes = all.by_kind

  // Clashes take a look at each piece that's down, where lanes take one for each probe.
  mean_probes = shapes.sum(shape => shape.probes.size) / shapes.size
  if shapes.size > max_kinds or mean_probes < pieces { return }

  moving = shapes.map(shape => bands(shape.strips))
  fixed = shapes.map(shape => bands(shape.halo, -@grid.margin()))
  work_in_lanes = i128(layouts) * pieces * mean_probes * work_per_probe
  if work_to_find(moving.join([]), fixed.join([])) > min(work_in_lanes, max_preparing) { return }

  @clashes = Frozen.of(parallel.map(shapes, shape => {
    shapes.map(other => Clashes(moving[shape.kind], fixed[other.kind], @offsets(shape, other)))
  }))
}

// Returns how many lanes further across one shape can be than another, with both on the cloth and
// near enough to clash.
fn Board.offsets(self, moving: Shape, fixed: Shape) -> Span {
  Span(
    -min(@grid.lanes_under(@grid.width - fixed.size.y).1, moving.strips.size + @grid.margin()),
    min(@grid.lanes_under(@grid.width - moving.size.y).1, fixed.strips.size + @grid.margin()),
  )
}

pub fn Board.clear(edit self) {
  for edit lane in @lanes { lane.clear() }
  @laid.clear()
}

pub fn Board.put(edit self, shape: Shape, corner: Point) {
  (first_lane, last_lane) = @grid.lanes_under(corner.y)
  box = Bounds { low: corner, high: corner.plus(shape.size) }
  at = @laid.partition_point(other => other.box.low.x <= corner.x)
  @laid.insert(at, Laid { box, kind: shape.kind, first_lane, last_lane })
  if @clashes is not none { return }

  for start in first_lane - @grid.margin()..=last_lane - @grid.margin() {
    for index, strip in shape.halo {
      edit lane = @lanes.get(start + index) else continue  // A gap may hang over the selvage.
      for run in strip.runs { lane.add(run.shifted(corner.x)) }
      @lane_visits += strip.runs.size
    }
  }
}

// The selvage that a piece keeps toward, when two places are equally far along.
pub type Side = near | far

// What a piece that's looking for room may do, and what it prefers. `first_x` is where it would
// go on empty cloth.
data Request { shape: read Shape, windows: Windows, side: Side, first_x: Int }

// Returns a free place inside the windows, as soon after `start` as it can find. The window across
// has to allow some position on the cloth.
pub fn Board.find_room(
  edit self,
  shape: Shape,
  windows: Windows,
  side: Side,
  start: Int = 0,
) -> Point {
  request = Request { shape, windows, side, first_x: shape.first_from(start, windows.along) }
  var found: Point? = none, visits = 0
  for y in @promising_ys(request) {
    found = @better_place(request, y, found, edit visits) else found
  }

  var best = found else panic("the window misses the cloth")
  var step = lanes_per_stride / 2 * @grid.pitch
  while step >= @grid.pitch {
    for y in [windows.across.last_up_to(best.y - step), windows.across.first_from(best.y + step)] {
      best = @better_place(request, y, best, edit visits) else best
    }

    step /= 2
  }

  @lane_visits += visits
  best
}

// Returns positions against each selvage, against each piece, and at every stride between.
fn Board.promising_ys(self, request: Request) -> List<Int> {
  window = request.windows.across
  room = @grid.width - request.shape.size.y
  var ys = List<Int>()
  for y in 0..=room by lanes_per_stride * @grid.pitch {
    ys.extend([window.last_up_to(y), window.first_from(y)])
  }

  ys.push(window.last_up_to(room))
  for Laid { box, .. } in @laid {
    ys.push(window.last_up_to(box.low.y - @grid.gap - request.shape.size.y))
    ys.push(window.first_from(box.high.y + @grid.gap))
  }

  ys.sort()
  ys.dedup()
  if request.side is :far { ys.reverse() }
  ys
}

// Returns the first free place at this y, if that's on the cloth and beats `best`.
fn Board.better_place(self, request: Request, y: Int, best: Point?, edit visits: Int) -> Point? {
  if y < 0 or y + request.shape.size.y > @grid.width { return none }
  var limit = Int.max_value()
  if best is some(rival) {
    wins_tie = if request.side is :near { y < rival.y } else { y > rival.y }
    limit = if wins_tie { rival.x + 1 } else { rival.x }
  }

  // Either test is enough. Boxes are exact for rectangles, and lanes let other shapes interlock.
  by_boxes = @first_clear_of_boxes(request, y)
  by_strips = match @clashes {
    some(table) =>
      @first_clear_of_clashes(request, y, min(limit, by_boxes), table[request.shape.kind])
    none => @first_clear_in_lanes(request, y, min(limit, by_boxes), edit visits)
  }

  x = by_strips else by_boxes
  if x < limit { Point(x, y) } else { none }
}

fn Board.first_clear_of_boxes(self, request: Request, y: Int) -> Int {
  (shape, along) = (request.shape, request.windows.along)
  size = shape.size
  var x = request.first_x
  for Laid { box, .. } in @laid {
    if box.low.x >= x + size.x + @grid.gap { break }
    is_in_line = box.low.y < y + size.y + @grid.gap and y < box.high.y + @grid.gap
    if is_in_line and x < box.high.x + @grid.gap {
      x = shape.first_from(box.high.x + @grid.gap, along)
    }
  }

  x
}

// `with_kind` has this shape's clashes with each kind.
fn Board.first_clear_of_clashes(
  self,
  request: Request,
  y: Int,
  limit: Int,
  with_kind: [Clashes],
) -> Int? {
  (shape, along) = (request.shape, request.windows.along)
  (first, last) = @grid.lanes_under(y)
  var x = request.first_x
  while x < limit {
    // Moving past one piece may lead into another that was clear before.
    start = x
    for Laid { box, kind, first_lane, last_lane } in @laid {
      if box.low.x >= x + shape.size.x + @grid.gap or x >= limit { break }
      if box.high.x + @grid.gap <= x { continue }
      for offset in first - last_lane..=last - first_lane {
        clear = with_kind[kind].next_clear(offset, x - box.low.x) else continue
        x = shape.first_from(box.low.x + clear, along)
      }
    }

    if x == start { return x }
  }

  none
}

fn Board.first_clear_in_lanes(
  self,
  request: Request,
  y: Int,
  limit: Int,
  edit visits: Int,
) -> Int? {
  (shape, along) = (request.shape, request.windows.along)
  (first, last) = @grid.lanes_under(y)
  var x = request.first_x, latest_hit = shape.probes[0]
  while x < limit {
    // The probe that has just hit something is the likeliest to again.
    visits += last - first + 1
    if @push_needed(latest_hit, x, first, last) is some(push) {
      x = shape.first_from(x + push, along)
    } else {
      hit = shape.probes.find_where(probe => @push_needed(probe, x, first, last) is not none)
      visits += (hit else shape.probes.size) * (last - first + 1)
      latest_hit = shape.probes[hit else return x]
    }
  }

  none
}

// Returns how far a piece at x has to move on for this probe to clear what it hits.
fn Board.push_needed(self, probe: Probe, x: Int, first_lane: Int, last_lane: Int) -> Int? {
  run = probe.run.shifted(x)
  for index in first_lane + probe.strip..=last_lane + probe.strip {
    // A piece's last strip may be wider than what's left of the cloth.
    lane = try @lanes.get(index)
    if lane.end_of_overlap(run) is some(end) { return end - run.from }
  }

  none
}
