// The cloth as it fills up, and where there's still room on it for a piece.
import ./finders { Finder }
import ./geometry { Bounds, Point }
import ./groups { Windows }
import ./shapes { Grid, Laid, Shape }

// On cloth 150 cm wide, a piece is first tried at every 1.6 cm.
const lanes_per_stride = 8

// `laid` is in order along the cloth.
pub type Board { grid: Grid, pub readonly finder: Finder, laid: List<Laid> = [] }

// The finder has to be for the same grid.
pub fn Board.new(grid: Grid, take finder: Finder) -> Board { Board { grid, finder } }

pub fn Board.clear(edit self) {
  @laid.clear()
  @finder.clear()
}

pub fn Board.put(edit self, shape: Shape, corner: Point) {
  (first_lane, last_lane) = @grid.lanes_under(corner.y)
  box = Bounds { low: corner, high: corner.plus(shape.size) }
  at = @laid.partition_point(other => other.box.low.x <= corner.x)
  @laid.insert(at, Laid { box, kind: shape.kind, first_lane, last_lane })
  @finder.put(shape, corner)
}

// The selvage that a piece keeps toward, when two places are equally far along.
pub type Side = near | far

// What a piece that's looking for room may do, and what it prefers. `first_x` is where it would
// go on empty cloth.
data Request { shape: read Shape, windows: Windows, side: Side, first_x: Int }

// Returns a free place inside the windows, as soon after `start` as it can find. The window across
// has to allow some position on the cloth.
pub fn Board.find_room(
  edit self,
  shape: Shape,
  windows: Windows,
  side: Side,
  start: Int = 0,
) -> Point {
  request = Request { shape, windows, side, first_x: shape.first_from(start, windows.along) }
  var found: Point? = none
  for y in @promising_ys(request) { found = @better_place(request, y, found) else found }

  var best = found else panic("the window misses the cloth")
  var step = lanes_per_stride / 2 * @grid.pitch
  while step >= @grid.pitch {
    for y in [windows.across.last_up_to(best.y - step), windows.across.first_from(best.y + step)] {
      best = @better_place(request, y, best) else best
    }

    step /= 2
  }

  best
}

// Returns positions against each selvage, against each piece, and at every stride between.
fn Board.promising_ys(self, request: Request) -> List<Int> {
  window = request.windows.across
  room = @grid.width - request.shape.size.y
  var ys = List<Int>()
  for y in 0..=room by lanes_per_stride * @grid.pitch {
    ys.extend([window.last_up_to(y), window.first_from(y)])
  }

  ys.push(window.last_up_to(room))
  for Laid { box, .. } in @laid {
    ys.push(window.last_up_to(box.low.y - @grid.gap - request.shape.size.y))
    ys.push(window.first_from(box.high.y + @grid.gap))
  }

  ys.sort()
  ys.dedup()
  if request.side is :far { ys.reverse() }
  ys
}

// Returns the first free place at this y, if that's on the cloth and beats `best`. This and
// the finder's call are inlined, since the search spends most of its time here.
inline fn Board.better_place(edit self, request: Request, y: Int, best: Point?) -> Point? {
  if y < 0 or y + request.shape.size.y > @grid.width { return none }
  var limit = Int.max_value()
  if best is some(rival) {
    wins_tie = if request.side is :near { y < rival.y } else { y > rival.y }
    limit = if wins_tie { rival.x + 1 } else { rival.x }
  }

  // Either test is enough. Boxes are exact for rectangles, and strips let other shapes interlock.
  by_boxes = @first_clear_of_boxes(request, y)
  from = Point(request.first_x, y)
  by_strips =
    @finder.first_clear(@laid, request.shape, request.windows.along, from, min(limit, by_boxes))
  x = by_strips else by_boxes
  if x < limit { Point(x, y) } else { none }
}

fn Board.first_clear_of_boxes(self, request: Request, y: Int) -> Int {
  (shape, along) = (request.shape, request.windows.along)
  size = shape.size
  var x = request.first_x
  for Laid { box, .. } in @laid {
    if box.low.x >= x + size.x + @grid.gap { break }
    is_in_line = box.low.y < y + size.y + @grid.gap and y < box.high.y + @grid.gap
    if is_in_line and x < box.high.x + @grid.gap {
      x = shape.first_from(box.high.x + @grid.gap, along)
    }
  }

  x
}
