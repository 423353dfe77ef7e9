// Finds room by looking up where a shape clashes with each piece that's down. The table takes time
// to make, but then each look is quick, whatever the shapes.
import parallel
import ./clashes { Clashes, bands, work_to_find }
import ./geometry { Point }
import ./shapes { Grid, Laid, Shape, Shapes }
import ./spans { Span, Window }

// There's a row for each kind of shape that moves, and a column for each kind that's down.
pub type ClashTable { grid: Grid, rows: Frozen<List<List<Clashes>>> }

// Returns none if the table would take more than that much of `work_to_find`'s work.
pub fn ClashTable.within(shapes: Shapes, max_work: i128) -> ClashTable? {
  (grid, all) = (shapes.grid, shapes.by_kind[..])
  moving = all.map(shape => bands(shape.strips))
  fixed = all.map(shape => bands(shape.halo, -grid.margin()))
  if work_to_find(moving.join([]), fixed.join([])) > max_work { return none }

  rows = parallel.map(all, shape => {
    all.map(other => Clashes(moving[shape.kind], fixed[other.kind], offsets(grid, shape, other)))
  })

  ClashTable { grid, rows: Frozen.of(rows) }
}

// Returns how many lanes further across one shape can be than another, with both on the cloth and
// near enough to clash.
fn offsets(grid: Grid, moving: Shape, fixed: Shape) -> Span {
  Span(
    -min(grid.lanes_under(grid.width - fixed.size.y).1, moving.strips.size + grid.margin()),
    min(grid.lanes_under(grid.width - moving.size.y).1, fixed.strips.size + grid.margin()),
  )
}

pub fn ClashTable.first_clear(
  self,
  laid: [Laid],
  shape: Shape,
  along: Window,
  from: Point,
  limit: Int,
) -> Int? {
  with_kind = @rows[shape.kind][..]
  (first, last) = @grid.lanes_under(from.y)
  var x = from.x
  while x < limit {
    // Moving past one piece may lead into another that was clear before.
    start = x
    for Laid { box, kind, first_lane, last_lane } in laid {
      if box.low.x >= x + shape.size.x + @grid.gap or x >= limit { break }
      if box.high.x + @grid.gap <= x { continue }
      for offset in first - last_lane..=last - first_lane {
        clear = with_kind[kind].next_clear(offset, x - box.low.x) else continue
        x = shape.first_from(box.low.x + clear, along)
      }
    }

    if x == start { return x }
  }

  none
}
