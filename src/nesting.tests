import ./board { board_with_lanes }
import ./layout { Layout }
import ./samples { job_of, plain_cloth, rectangle, seam_of }

fn three_panels() -> Nester {
  pieces = [rectangle(20, 30), rectangle(50, 60), rectangle(25, 30)]
  job = job_of(pieces, [seam_of((1, 0, 0), (2, 7, 1))], plain_cloth)
  Nester(job, matching.match_all(job))
}

test "the largest piece goes first, and its partner waits for the check" {
  nester = three_panels()
  var board = board_with_lanes(100, 0)
  nest = nester.lay_out(edit board, nester.largest_first()) else panic("there's no limit")
  expect nester.placements(nest).map(placement => placement.corner)
    == [Point(28, 60), Point(0, 0), Point(3, 63)]
  expect nest.length == 50
  expect nester.lay_out(edit board, nester.largest_first(), max_length: 49) is none
}

test "reusing the first steps changes nothing, and a turned group still matches" {
  nester = three_panels()
  var board = board_with_lanes(100, 0), recipe = nester.largest_first()
  before = nester.lay_out(edit board, recipe) else panic("there's no limit")
  recipe.steps.swap(each(0..3), 2)
  recipe.is_turned = [each(false, true), each(false, true)]

  after = nester.lay_out(edit board, recipe) else panic("there's no limit")
  expect nester.lay_out(edit board, recipe, before.corners_shared_with(recipe)) == after
  expect Layout.checked(nester.job, nester.placements(after)).length == after.length
}

test "only a group's first piece is held back, and a new start isn't taken for the old one" {
  nester = three_panels()
  var board = board_with_lanes(100, 0), recipe = nester.largest_first()
  before = nester.lay_out(edit board, recipe) else panic("there's no limit")
  recipe.starts[recipe.steps[0].group] = 104
  after = nester.lay_out(edit board, recipe, before.corners_shared_with(recipe))
  expect after?.corners == [Point(104, 0), Point(7, 7), Point(0, 37)]
}
