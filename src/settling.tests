import random
import server/scenarios
import ./job { Cloth, Seam }
import ./job_file
import ./layout { Layout }
import ./main { expect_report }
import ./samples {
  at, job_of, panel, place_of, rectangle, seam_of, settings, with_flaws, with_places,
}
import ./search
import ./small_worlds { small_job, with_random_flaws }

// Each piece is sewn to the next at its corner.
fn mended_chain(lengths: [Int], corners: [(Int, Int)]) -> List<(Int, Int)> {
  seams = List.filled_by(lengths.size - 1, i => seam_of((i, 0, 0), (i + 1, 0, 0)))
  job = job_of(lengths.map(length => rectangle(length, 15)), seams, tolerance: 1)
  var placements = corners.map(((x, y)) => at(x, y))
  mend(Slider(job), edit placements, before_moving_back)
  placements.map(placement => (placement.corner.x, placement.corner.y))
}

test "matches become exact where there's room" {
  expect mended_chain([50, 20, 20], [(0, 0), (9, 23), (18, 46)]) == [(0, 0), (10, 24), (20, 48)]
}

test "the tolerance stays in use where it saves cloth" {
  expect mended_chain([50, 41], [(0, 0), (9, 24)]) == [(0, 0), (9, 24)]
}

test "a seam's piece is pushed the long way if it has to be, but never with its partner" {
  job = job_of(
    [rectangle(19, 15), rectangle(41, 15)],
    [seam_of((0, 0, 0), (1, 0, 0))],
    tolerance: 1,
  )
  (before, after) = each((at(9, 24), at(0, 24)), (at(19, 0), at(19, 0)))
  var placements: List<Placement> = [at(0, 0), before]
  mend(Slider(job), edit placements, after_moving_back)
  expect placements == [at(0, 0), after]
}

test "a piece isn't slid into its neighbor" {
  expect mended_chain([19, 20, 20], [(0, 0), (19, 0), (40, 0)]) == [(0, 0), (20, 0), (40, 0)]
  expect mended_chain([19, 21, 20], [(0, 0), (19, 0), (40, 0)]) == [(0, 0), (19, 0), (40, 0)]
}

test "a seam's free way is neither settled nor in the way of another seam's" {
  seams = [
    Seam { ..seam_of((0, 0, 0), (1, 0, 0)), only_way: :across },
    Seam { ..seam_of((0, 0, 0), (1, 0, 1)), only_way: :along },
    Seam { ..seam_of((0, 0, 0), (2, 0, 0)), only_way: :along, tolerance: 3 },
  ]
  job = job_of([50, 20, 20].map(length => rectangle(length, 15)), seams, tolerance: 1)
  var placements: List<Placement> = [at(0, 0), at(9, 23), at(17, 49)]
  mend(Slider(job), edit placements, before_moving_back)
  expect placements == [at(0, 0), at(10, 24), at(20, 49)]
}

test "a seam is settled by the piece that isn't exactly in its place" {
  sewn = job_of(
    [20, 20, 50].map(length => rectangle(length, 15)),
    [seam_of((0, 0, 0), (1, 0, 0))],
    tolerance: 1,
  )
  var placements: List<Placement> = [at(10, 0), at(9, 24), at(0, 48)]
  mend(
    Slider(with_places(sewn, [place_of((1, 0, 0), along: 9)])),
    edit placements,
    before_moving_back,
  )
  expect placements == [at(9, 0), at(9, 24), at(0, 48)]
}

test "a place is made exact by pushing a neighbor, unless that costs cloth" {
  (longest, push) = each((50, 1), (42, 0))
  job = job_of([20, 20, longest].map(length => rectangle(length, 15)), tolerance: 1)
  var placements: List<Placement> = [at(2, 0), at(22, 0), at(0, 50)]
  mend(
    Slider(with_places(job, [place_of((0, 0, 0), along: 3)])),
    edit placements,
    before_moving_back,
  )
  expect placements == [at(2 + push, 0), at(22 + push, 0), at(0, 50)]
}

test "a place whose nearest spot is over the selvage goes to the next, with what's sewn to it" {
  job = job_of(List.filled(2, rectangle(20, 15)), [seam_of((0, 0, 0), (1, 0, 0))], tolerance: 1)
  var placements: List<Placement> = [at(0, 0), at(0, 48)]
  mend(
    Slider(with_places(job, [place_of((0, 0, 0), across: -1)])),
    edit placements,
    before_moving_back,
  )
  expect placements == [at(0, 7), at(0, 55)]
}

test "neither a seam nor a place is made exact by sliding a piece onto a flaw" {
  (flaw_from, slip) = each((30, 1), (29, 0))
  pieces = List.filled(3, rectangle(20, 15))
  loose = with_flaws(job_of(pieces, tolerance: 1), [(flaw_from, 40), (0, 9)])
  job = each(Job { ..loose, seams: [seam_of((2, 0, 0), (0, 0, 0))] }, with_places(loose, [
    place_of((0, 0, 0), along: 0),
  ]))
  var placements: List<Placement> = [at(9, 0), at(9, 24), at(40, 0)]
  mend(Slider(job), edit placements, before_moving_back)
  expect placements == [at(9 + slip, 0), at(9, 24), at(40, 0)]
}

test "only a place along stops pieces short of the cut end as they move back" {
  (place, bare) = each((place_of((0, 0, 0), along: 3), 3), (place_of((0, 0, 0), across: 0), 0))
  job = with_places(job_of([rectangle(20, 20)]), [place])
  expect moved_back(job, [at(23, 0)])[0].corner.x == bare
}

test "pieces move back together, until one of them comes to a flaw" {
  job = with_flaws(job_of(List.filled(2, rectangle(20, 20))), [(200, 210), (50, 60), (0, 3)])
  (before, after) = each(([7, 69], [3, 65]), ([12, 62], [10, 60]), ([3, 69], [3, 69]))
  placements = before.map(x => at(x, 0))
  expect moved_back(job, placements).map(placement => placement.corner.x) == after
}

test "a seam is made exact in the room that moving back leaves before a flaw" {
  pieces = List.filled(2, rectangle(20, 20))
  job = with_flaws(job_of(pieces, [seam_of((0, 0, 0), (1, 2, 0))], tolerance: 2), [(22, 40)])
  placements = [1, 41].map(x => at(x, 0))
  expect settled(job, placements).map(placement => placement.corner.x) == [2, 40]
}

test "no cloth is left bare at the cut end when the first piece slides to match" {
  job = job_file.parse(
    settings(width: "100", repeat: "2 4", tolerance: "0.5") + """
      piece front
        outline 0,0 39,0 49,90 0,90
        grain 0,0 1,0
        point notch 1.2,0
      piece side
        outline 0,0 24,0 12,90 0,90
        grain 0,0 1,0
        point notch 3,0
      piece back
        outline 0,0 38,0 19,90 0,90
        grain 0,0 1,0
      seam hip front.notch side.notch
      """
  )
  layout = search.plan(job, 0, 1)
  expect layout.placements[0].corner.x == 0 and layout.length == 1_102_000
  expect search.plan(with_flaws(job, [(1_102_000, 1_200_000)]), 0, 1).placements
    == layout.placements
}

test "a place is exact where there's room" with scenarios {
  job = settings(width: "44", repeat: "5 8", nap: "no", gap: "1", tolerance: "0.5") + """
    check 3 6.5
    {panel("back", 40, 60)}
    point centre 20,10
    place spine back.centre across 0
    """
  expect_report(job, """
    Length used: 60 cm of cloth 44 cm wide
    Waste: 9.1% (240.0 sq cm)

    Piece  Along  Across  Facing
    back   0      2.5     forward

    Mark  Place  Off along  Off across
    1     spine  -          0

    """)
}

test "a seam is made exact by sliding a neighbor too, if the cloth is wide enough" with scenarios {
  (width, waste, back, sleeve, off) = each(
    ("85.5", "1.8% (90.0 sq cm)", "31  ", "60.5", "0"),
    ("85", "1.2% (60.0 sq cm)", "30.5", "60  ", "0.5"),
  )
  job = settings(width: width, tolerance: "0.5") + """
    check 0 0
    {panel("front", 30, 60)}
    point side 1,30
    {panel("back", 29, 60)}
    point side 27,30
    {panel("sleeve", 25, 60)}
    seam side front.side back.side across
    place stripe front.side across 1 tolerance 0
    """
  expect_report(job, """
    Length used: 60 cm of cloth {width} cm wide
    Waste: {waste}

    Piece   Along  Across  Facing
    front   0      0       forward
    back    0      {back}    forward
    sleeve  0      {sleeve}    forward

    Mark  Seam  Off along  Off across
    1     side  -          {off}

    Mark  Place   Off along  Off across
    2     stripe  -          0

    """)
}

test "a seam is made exact by sliding its piece and the next one up to a flaw" with scenarios {
  job = settings(width: "10", tolerance: "0.5") + """
    check 0 0
    flaw 80.5 90
    {panel("front", 10, 30)}
    point side 5,29
    {panel("back", 10, 27)}
    point side 5,3
    {panel("sleeve", 10, 22)}
    {panel("belt", 10, 100)}
    seam side front.side back.side along
    place bar front.side along 4 tolerance 0
    """
  expect_report(job, """
    Length used: 190 cm of cloth 10 cm wide
    Waste: 5.8% (110.0 sq cm)

    Piece   Along  Across  Facing
    front   0      0       forward
    back    31     0       forward
    sleeve  58.5   0       forward
    belt    90     0       forward

    Mark  Seam  Off along  Off across
    1     side  0          -

    Mark  Place  Off along  Off across
    2     bar    0          -

    """)
}

test "no match is left off if sliding some of the pieces would make it exact for free" (seed: u32) {
  sound = Job { ..small_job(seed), tolerance: each(1, 2) }
  job = each(sound, with_random_flaws(sound, seed))
  expect_no_free_slide(search.plan(job, 0, 1) catch _ { return })
}

test "nor is one left off among pieces that lie side by side, or between flaws" {
  seed = each(0..150)
  job = each(crowded_job(seed), with_random_flaws(crowded_job(seed), seed))
  expect_no_free_slide(search.plan(job, 0, 1) catch _ { return })
}

// Four pieces of unlike sizes, which the search will push as far as their tolerance allows.
fn crowded_job(seed: Int) -> Job {
  var rng = random.new(seed)
  repeat = Point(3 + rng.below(4), 3 + rng.below(4))
  cloth = Cloth { width: 8 + rng.below(14), repeat, has_nap: rng.chance(0.5) }
  pieces = List.filled_by(4, _ => rectangle(2 + rng.below(8), 2 + rng.below(6)))
  seams = List.filled_by(1 + rng.below(4), _ => {
    seam_of((rng.below(2), rng.below(3), rng.below(3)), (1 + rng.below(3), 0, 0))
  })

  job = job_of(pieces, seams, cloth, gap: rng.below(2), tolerance: 1 + rng.below(2))
  with_places(job, List.filled_by(rng.below(2), _ => {
    place_of((rng.below(4), 0, 0), rng.below(6), rng.below(6))
  }))
}

fn expect_no_free_slide(laid: Layout) {
  job = laid.job
  for axis in Axis.all {
    errors = errors_on(axis, job, laid.placements)
    if errors.all(error => error is none | some(0)) { continue }
    for placements in all_slides(laid.placements, axis, job.cloth.repeat.on(axis)) {
      other = Layout.checked(job, placements) catch _ { continue }
      others = errors_on(axis, job, placements)
      spoils_one = any i in 0..errors.size { errors[i] == 0 and others[i] != 0 }
      if other.length > laid.length or spoils_one { continue }
      expect every i in 0..errors.size { errors[i] == 0 or others[i] != 0 }
    }
  }
}

fn errors_on(axis: Axis, job: Job, placements: [Placement]) -> List<Int?> {
  job.match_indexes().map(index => match_miss(job, placements, job.match_at(index)).on(axis))
}

// Slides each set of the pieces by each distance that's less than a repeat.
fn all_slides(placements: [Placement], axis: Axis, repeat: Int) -> List<List<Placement>> {
  var slides = List<List<Placement>>()
  for distance in 1 - repeat..repeat {
    for chosen in 1..(1 << placements.size) {
      var after = copy placements
      for piece, edit placement in after {
        if ((chosen >> piece) & 1) == 1 { shift(edit placement, axis, distance) }
      }

      slides.push(after)
    }
  }

  slides
}
