import ./samples { piece_of }

fn runs_text(strips: [Strip]) -> Text {
  strips.map(strip => strip.runs.map(run => "{run.from}..{run.to}").join(" ")).join(" | ")
}

test "runs merge when they touch, but overlap only when they share some length" {
  var strip = Strip()
  for (from, to) in [(20, 30), (0, 5), (8, 10), (5, 8)] { strip.add(Run { from, to }) }
  expect runs_text([strip]) == "0..10 20..30"
  expect strip.end_of_overlap(Run { from: 10, to: 20 }) is none
  expect strip.end_of_overlap(Run { from: 10, to: 21 }) == 30
}

test "a slope is rounded outward" {
  expect runs_text(cover(piece_of([(0, 0), (20, 0), (10, 9)]).outline, 4))
    == "0..20 | 4..16 | 8..12"
}

test "a hollow stays open only in the strips that it passes right through" {
  cup = piece_of([(0, 0), (10, 0), (10, 15), (20, 15), (20, 0), (30, 0), (30, 30), (0, 30)])
  expect runs_text(cover(cup.outline, 10)) == "0..10 20..30 | 0..30 | 0..30"
}

test "a gap rounds the corners" {
  strips = cover(piece_of([(0, 0), (10, 0), (10, 3), (0, 3)]).outline, 3)
  expect runs_text(widened(strips, 3, 5, 2)) == "-4..14 | -5..15 | -5..15 | -5..15 | -4..14"
  expect widened(strips, 3, 0, 0) == strips
}
