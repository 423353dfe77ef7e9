// The two ways for a board to fit shapes into each other, and the choice between them. Both find
// just the same room.
import ./clash_table { ClashTable }
import ./geometry { Point }
import ./lanes { Lanes }
import ./shapes { Laid, Shape, Shapes }
import ./spans { Window }

// These keep a table to a few hundred megabytes, and to about two seconds on four cores.
const max_kinds = 100
const max_preparing = 600_000_000

// In a layout that's made by lanes, each probe costs at least this much of `work_to_find`'s work.
const work_per_probe = 6

pub type Finder = by_lanes(Lanes) | by_clashes(ClashTable)

// Returns the finder that will be quicker over so many layouts of so many pieces. It's only for
// these shapes.
pub fn Finder.cheaper(shapes: Shapes, pieces: Size, layouts: Size) -> Finder {
  // Clashes take a look at each piece that's down, where lanes take one for each probe.
  kinds = shapes.by_kind.size
  mean_probes = shapes.by_kind.sum(shape => shape.probes.size) / kinds
  work_in_lanes = i128(layouts) * pieces * mean_probes * work_per_probe
  if kinds <= max_kinds
      and mean_probes >= pieces
      and ClashTable.within(shapes, min(work_in_lanes, max_preparing)) is some(table) {
    return :by_clashes(table)
  }

  :by_lanes(Lanes(shapes.grid))
}

// Only lanes change as the board fills up. A table is told what's down each time that it's asked.
pub fn Finder.put(edit self, shape: Shape, corner: Point) {
  if edit self is :by_lanes(lanes) { lanes.put(shape, corner) }
}

pub fn Finder.clear(edit self) {
  if edit self is :by_lanes(lanes) { lanes.clear() }
}

// Slides a shape along the cloth from a corner, and returns the first x before the limit where it's
// in the window and clear of all that's laid. `laid` has to be in order along the cloth.
pub inline fn Finder.first_clear(
  edit self,
  laid: [Laid],
  shape: Shape,
  along: Window,
  from: Point,
  limit: Int,
) -> Int? {
  match edit self {
    :by_lanes(lanes) => lanes.first_clear(shape, along, from, limit)
    :by_clashes(table) => table.first_clear(laid, shape, along, from, limit)
  }
}

pub fn Finder.lane_visits(self) -> Int {
  if self is :by_lanes(lanes) { lanes.visits } else { 0 }
}
