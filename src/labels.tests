import ./samples { piece_of, rectangle }

test "a label goes in the middle, unless a mark is there" {
  outline = rectangle(400, 200).outline
  expect fit_label(outline, [], 10, 20).box == Bounds { low: Point(140, 80), high: Point(260, 120) }
  expect fit_label(outline, [Point(200, 100)], 10, 20).box.high.y == 80
}

test "a label turns or shrinks to fit" {
  expect fit_label(rectangle(60, 400).outline, [], 10, 20)
    is Label { font_size: 20, is_sideways: true, .. }
  expect fit_label(rectangle(90, 60).outline, [], 10, 20)
    is Label { font_size: 14, is_sideways: false, .. }
}

test "a label stays out of a hollow" {
  corner = piece_of([(0, 0), (400, 0), (400, 80), (30, 80), (30, 400), (0, 400)])
  expect fit_label(corner.outline, [], 10, 20).box.high.y < 80
}
