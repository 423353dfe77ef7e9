import ./samples { at }

fn flag(grain_to: Point) -> Drawing {
  Drawing {
    outline: [Point(0, 0), Point(30, 40), Point(-8, 6)],
    grain: Edge { from: Point(0, 0), to: grain_to },
    points: Map.of_pairs([("notch", Point(3, 4))]),
  }
}

test "a slanted grain line is turned along the cloth, with the outline and its points" {
  piece = Piece("flag", flag(Point(3, 4)))
  expect piece.outline == [Point(0, 0), Point(50, 0), Point(0, 10)]
  expect piece.size == Point(50, 10) and piece.points.get("notch") == Point(5, 0)
}

test "a grain line's direction decides which end comes first" {
  expect Piece("flag", flag(Point(-3, -4))).outline == [Point(50, 10), Point(0, 10), Point(50, 0)]
}

test "a mirrored piece keeps its grain's direction" {
  piece = Piece("flag", flag(Point(3, 4)).mirrored())
  expect piece.outline == [Point(0, 10), Point(50, 10), Point(0, 0)]
  expect piece.points.get("notch") == Point(5, 10)
}

test "a turned piece fills the same rectangle" {
  expect Piece("flag", flag(Point(3, 4))).outline_at(at(100, 7, :turned))
    == [Point(150, 17), Point(100, 17), Point(150, 7)]
}

test "repeated corners are dropped" {
  outline: List<Point> = [Point(0, 0), Point(9, 0), Point(9, 0), Point(0, 9), Point(0, 0)]
  expect Piece("flag", Drawing { ..flag(Point(1, 0)), outline }).outline.size == 3
}

test "a drawing needs a direction and an area" {
  expect Piece("flag", flag(Point(0, 0))) fails BadDrawing.no_direction
  outline = List.filled(each(0..4), Point(1, 1))
  expect Piece("flag", Drawing { ..flag(Point(1, 0)), outline }) fails BadDrawing.not_simple
}

test "squaring up keeps each side's length and its angle to the grain" (x: i16, y: i16) {
  if x == 0 and y == 0 { return }
  outline: List<Point> = [Point(0, 0), Point(900_000, 100_000), Point(200_000, 700_000)]
  squared = polygons.edges(Piece("flag", Drawing { ..flag(Point(x, y)), outline }).outline)
  for i, side in polygons.edges(outline) {
    (run, rise) = (F64(side.direction().x), F64(side.direction().y))
    length = (run * run + rise * rise).sqrt()
    angle = rise.atan2(run) - F64(y).atan2(F64(x))
    expect (F64(squared[i].direction().x) - length * angle.cos()).abs() <= 1.0
    expect (F64(squared[i].direction().y) - length * angle.sin()).abs() <= 1.0
  }
}
