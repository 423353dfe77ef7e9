import ./pieces { Facing }
import ./samples {
  at, job_of, piece_of, place_of, plain_cloth, rectangle, seam_of, with_flaws, with_places,
}

fn two_panels() -> Job {
  job_of([rectangle(40, 30), rectangle(20, 30)], gap: 2, tolerance: 1)
}

test "a layout knows its length and its waste" {
  layout = Layout.checked(two_panels(), [at(0, 0), at(30, 70)])
  expect layout.length == 50 and layout.waste_area() == 3200.0 and layout.waste_share() == 0.64
}

test "a layout that breaks a rule is refused" {
  job = two_panels()
  expect Layout.checked(job, [at(0, 0)]) fails :wrong_count
  expect Layout.checked(job, [at(0, 0), each(at(-1, 50), at(50, -1), at(0, 71))]) fails :off_cloth
  expect Layout.checked(job, [at(0, 0), each(at(0, 0), at(41, 0), at(0, 31))]) fails :too_close
  expect Layout.checked(job, [at(0, 0), at(0, 32, :turned)]) fails :against_nap
  expect Layout.checked(Job { ..job, cloth: plain_cloth }, [at(0, 0), at(0, 32, :turned)]).length
    == 40
}

test "any two pieces are kept apart, whatever comes between them" {
  job = job_of(List.filled(4, rectangle(10, 10)), gap: 2)
  (moved, other) = (each(0..4), each(0..4))
  if moved == other { return }

  var placements = List.filled_by(4, i => at(30 * i, 0))
  placements[moved] = at(30 * other, 12)
  expect Layout.checked(job, placements).placements == placements
  placements[moved] = at(30 * other, each(0, 5, 11))
  expect Layout.checked(job, placements) fails :too_close
}

test "a piece may not lie inside another, though their outlines keep the gap" {
  (large, small) = (rectangle(40, 40), rectangle(10, 10))
  expect Layout.checked(job_of([large, small], gap: 2), [at(0, 0), at(15, 15)]) fails :too_close
  expect Layout.checked(job_of([small, large], gap: 2), [at(15, 15), at(0, 0)]) fails :too_close
}

test "the gap is measured to a piece as it's turned" {
  triangle = piece_of([(0, 0), (40, 0), (0, 40)])
  job = job_of([triangle, triangle], cloth: plain_cloth, gap: 2)
  expect Layout.checked(job, [at(0, 0), at(3, 0, :turned)]).length == 43
  expect Layout.checked(job, [at(0, 0), each(at(2, 0, :turned), at(3, 0))]) fails :too_close
}

test "paired points may be off by the tolerance each way, and no more" {
  job = Job { ..two_panels(), seams: [seam_of((0, 0, 0), (1, 3, 2))] }
  (along, across) = (each(-2..3), each(-2..3))
  placements = [at(0, 0), at(47 + along, 38 + across)]
  if along.abs() <= 1 and across.abs() <= 1 {
    expect Layout.checked(job, placements).length == 67 + along
  } else {
    expect Layout.checked(job, placements) fails :mismatched
  }
}

test "a seam is held to its own tolerance, and only in its own way" {
  (way, tolerance) = (each(Axis.all), each<Size>(0, 2))
  seam = Seam { ..seam_of((0, 0, 0), (1, 3, 2)), only_way: way, tolerance }
  job = Job { ..two_panels(), seams: [seam] }
  slip = Point(each(-3..4), each(-3..4))
  placements = [at(0, 0), at(47 + slip.x, 38 + slip.y)]
  if slip.on(way).abs() <= tolerance {
    expect Layout.checked(job, placements) succeeds
  } else {
    expect Layout.checked(job, placements) fails :mismatched
  }
}

test "sewn pieces may only turn together, even if their points would match either way" {
  job = job_of(List.filled(3, rectangle(20, 20)), [seam_of((0, 10, 10), (1, 10, 10))], plain_cloth)
  (first, second) = (each(Facing.all), each(Facing.all))
  placements = [at(0, 0, first), at(20, 0, second), at(40, 0, each(Facing.all))]
  if first == second {
    expect Layout.checked(job, placements).placements == placements
  } else {
    expect Layout.checked(job, placements) fails :opposed
  }
}

test "a paired point turns with its piece" {
  seam = seam_of((0, 0, 0), (1, 3, 2))
  expect seam_miss(two_panels(), [at(0, 0), at(47, 38, :turned)], seam)
    == Miss { along: 4, across: 2 }
  expect seam_miss(two_panels(), [at(0, 0), at(43, 36, :turned)], seam)
    == Miss { along: 0, across: 0 }
}

test "a placed point may be off by its tolerance, and by more only in a free way" {
  (along, across) = each<(Int?, Int?)>((-1, none), (none, 11), (-1, 11))
  own = each<Size?>(none, 0, 2)
  place = Place { ..place_of((1, 5, 4), along, across), tolerance: own }
  job = with_places(two_panels(), [place], check: Point(13, -2))
  slip = Point(each(-3..4), each(-3..4))
  placements = [at(0, 0), at(47 + slip.x, 37 + slip.y)]
  tolerance = own else 1
  if (along is none or slip.x.abs() <= tolerance)
      and (across is none or slip.y.abs() <= tolerance) {
    expect Layout.checked(job, placements) succeeds
  } else {
    expect Layout.checked(job, placements) fails :misplaced
  }
}

test "a placed piece may not turn, even if its point would land either way" {
  square = job_of([rectangle(20, 20)], cloth: plain_cloth)
  job = with_places(square, [place_of((0, 10, 10), along: 0)])
  expect Layout.checked(job, [at(0, 0)]) succeeds
  expect Layout.checked(job, [at(0, 0, :turned)]) fails :placed_backward
}

test "a piece may touch a flaw, but not reach into it, span it or lie inside it" {
  job = with_flaws(Job { ..two_panels(), cloth: plain_cloth }, [(100, 130), (60, 61), (110, 140)])
  x = each(0..150)
  placements = [at(0, 0), at(x, 50, each(Facing.all))]
  if x is 0..=40 | 61..=80 | 140..=149 {
    expect Layout.checked(job, placements).length == max(40, x + 20)
  } else {
    expect Layout.checked(job, placements) fails :on_flaw
  }
}
