import random
import ./samples { piece_of, random_star, rectangle }

test "a label goes in the middle, unless a mark is there" {
  outline = rectangle(400, 200).outline
  expect fit_label(outline, [], 10, 20).box == Bounds { low: Point(140, 80), high: Point(260, 120) }
  expect fit_label(outline, [Point(200, 100)], 10, 20).box.high.y == 80
}

test "a label turns or shrinks to fit" {
  expect fit_label(rectangle(60, 400).outline, [], 10, 20)
    is Label { font_size: 20, is_sideways: true, .. }
  expect fit_label(rectangle(90, 60).outline, [], 10, 20)
    is Label { font_size: 14, is_sideways: false, .. }
}

test "a label stays out of a hollow" {
  corner = piece_of([(0, 0), (400, 0), (400, 80), (30, 80), (30, 400), (0, 400)])
  expect fit_label(corner.outline, [], 10, 20).box.high.y < 80
}

test "a label that can't fit overhangs, and only shrinks to keep its middle on the piece" {
  expect fit_label(rectangle(300, 300).outline, [], 30, 200).font_size == 110

  label = fit_label(rectangle(4000, 100).outline, [], 10, 200)
  expect label.font_size == 61
  expect 0 < label.name_middle().y < label.arrow_middle().y < 100
}

test "a thin piece that bends has its label on one of its arms" {
  bent = piece_of([(0, 0), (6000, 0), (6000, 200), (200, 200), (200, 6000), (0, 6000)])
  label = fit_label(bent.outline, [], 10, 280)
  expect label.name_middle().x == 100 and label.font_size == 154
}

test "a sliver whose long edge runs through the grid has its label on it" {
  sliver = piece_of([(0, 0), (100_000, 200_000), (40_000, 82_000)]).outline
  expect polygons.contains(sliver, fit_label(sliver, [], 10, 2800).name_middle())
}

test "an overhanging label isn't put on the very edge of its piece" {
  sliver = piece_of([
    (130_300, -129_695),
    (125_800, -124_464),
    (72_300, -70_996),
    (42_500, -41_476),
    (0, 743),
    (14_100, -13_757),
    (59_400, -59_222),
    (93_000, -93_000),
    (122_400, -122_163),
  ]).outline
  label = fit_label(sliver, [], 4, 1477)
  expect not polygons.outline_is_near(sliver, [label.name_middle(), label.arrow_middle()], 50)
}

test "a name and its arrow are on their piece, whatever its shape and size" (seed: u32) {
  var rng = random.new(seed)
  (squeeze, slant) = (rng.between(1, 100), rng.between(-2, 2))
  outline = random_star(edit rng, 1000).outline
    .map(corner => Point(100 * corner.x, squeeze * corner.y + 100 * slant * corner.x))
  label = fit_label(outline, outline[..2], rng.between(1, 20), rng.between(100, 50_000))
  expect polygons.contains(outline, label.name_middle())
  expect polygons.contains(outline, label.arrow_middle())
}
