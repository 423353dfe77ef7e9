// Garment pieces, and the only ways that one can lie on the cloth.
import ./geometry { Bounds, Edge, Point }
import ./polygons

// A piece that has been squared up, so that its grain line points along the cloth's length.
pub type Piece {
  pub readonly name: Text,
  pub readonly outline: List<Point>,
  pub readonly size: Point,
  pub readonly grain: Edge,
  pub readonly points: Map<Text, Point>,
}
  claim @outline.size >= 3
  claim every corner in @outline { 0 <= corner.x <= @size.x and 0 <= corner.y <= @size.y }
  claim any corner in @outline { corner.x == 0 }
  claim any corner in @outline { corner.x == @size.x }
  claim @grain.from.y == @grain.to.y and @grain.from.x < @grain.to.x

// A piece as the tailor drew it, anywhere on the page and at any angle.
pub data Drawing { outline: List<Point>, grain: Edge, points: Map<Text, Point> = Map() }

pub table BadDrawing | message: Str {
  no_direction       | "its grain line needs two different ends"
  not_simple         | "its outline has to enclose an area, without crossing or touching itself"
}

// Squaring up a slanted drawing rounds its corners and points.
pub fn Drawing.is_slanted(self) -> Bool {
  direction = @grain.direction()
  direction.x != 0 and direction.y != 0
}

// Returns the drawing flipped over, as for the other half of a garment.
pub fn Drawing.mirrored(self) -> Drawing { @moved(point => Point(-point.x, point.y)) }

fn Drawing.moved(self, move: fn(Point) -> Point) -> Drawing {
  Drawing {
    outline: @outline.map(move),
    grain: Edge { from: move(@grain.from), to: move(@grain.to) },
    points: Map.of_pairs(@points.map((name, point) => (name, move(point)))),
  }
}

// Returns how far the point is along the grain line and to its side, to the nearest tick.
fn measured_from(grain: Edge, point: Point) -> Point {
  direction = grain.direction()
  offset = point.minus(grain.from)
  length = F64(direction.dot(direction)).sqrt()
  Point(
    nearest_tick(F64(direction.dot(offset)) / length),
    nearest_tick(F64(direction.cross(offset)) / length),
  )
}

fn nearest_tick(ticks: F64) -> Int { ticks.round().to_int() else panic("a length is finite") }

pub fn Piece.new(name: Str, drawing: Drawing) -> Piece {
  if drawing.grain.from == drawing.grain.to { fail BadDrawing.no_direction }
  if drawing.outline.is_empty() { fail BadDrawing.not_simple }

  squared = drawing.moved(point => measured_from(drawing.grain, point))
  around = polygons.bounds(squared.outline)
  Drawing { outline: corners, grain, points } = squared.moved(point => point.minus(around.low))
  if grain.from.y != grain.to.y or grain.from.x >= grain.to.x {
    panic("a grain line that's measured from itself runs along x")
  }

  var outline = corners
  outline.dedup()
  if outline.first() == outline.last() { _ = outline.pop() }
  if not polygons.is_simple(outline) { fail BadDrawing.not_simple }

  Piece { name, outline, size: around.high.minus(around.low), grain, points }
}

// A half turn is the only one that keeps the grain line along the cloth.
pub type Facing = forward | turned

pub fn Facing.opposite(self) -> Facing {
  if self is :forward { :turned } else { :forward }
}

// `corner` is the position of the rectangle around the piece, whichever way the piece faces.
pub data Placement { corner: Point, facing: Facing }

// Returns where one of the piece's points is inside the rectangle around it.
pub fn Piece.offset_of(self, point: Point, facing: Facing) -> Point {
  match facing {
    :forward => point
    :turned => @size.minus(point)
  }
}

// Returns where one of the piece's points lands on the cloth.
pub fn Piece.landing(self, point: Point, placement: Placement) -> Point {
  // The claims about a layout call this, so it's pinned down here without any helper.
  claim if placement.facing == :forward {
    result.x == placement.corner.x + point.x and result.y == placement.corner.y + point.y
  } else {
    result.x == placement.corner.x + @size.x - point.x
      and result.y == placement.corner.y + @size.y - point.y
  }

  placement.corner.plus(@offset_of(point, placement.facing))
}

pub fn Piece.outline_at(self, placement: Placement) -> List<Point> {
  claim result.size == @outline.size
  claim every i, corner in @outline { result[i] == @landing(corner, placement) }

  @outline.map(corner => @landing(corner, placement))
}

pub fn Piece.bounds_at(self, placement: Placement) -> Bounds {
  Bounds { low: placement.corner, high: placement.corner.plus(@size) }
}

pub fn Piece.grain_at(self, placement: Placement) -> Edge {
  // Wherever a piece lies, its grain line runs along the cloth. Only a turn reverses it.
  claim result.from.y == result.to.y
  claim (result.from.x < result.to.x) == (placement.facing == :forward)

  Edge { from: @landing(@grain.from, placement), to: @landing(@grain.to, placement) }
}

// Placing a piece never stretches it or flips it over.
pub proof fn placing_keeps_shape(piece: Piece, placement: Placement, a: Point, b: Point, c: Point) {
  spec to_b = piece.landing(b, placement).minus(piece.landing(a, placement))
  spec to_c = piece.landing(c, placement).minus(piece.landing(a, placement))
  claim to_b.dot(to_c) == b.minus(a).dot(c.minus(a))
  claim to_b.cross(to_c) == b.minus(a).cross(c.minus(a))
}
