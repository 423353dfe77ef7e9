import ./pieces { Facing }
import ./samples { job_of, plain_cloth, rectangle, seam_of }

fn at(x: Int, y: Int, facing: Facing = :forward) -> Placement {
  Placement { corner: Point(x, y), facing }
}

fn two_panels() -> Job {
  job_of([rectangle(40, 30), rectangle(20, 30)], gap: 2, tolerance: 1)
}

test "a layout knows its length and its waste" {
  layout = Layout.checked(two_panels(), [at(0, 0), at(30, 70)])
  expect layout.length == 50 and layout.waste_area() == 3200.0 and layout.waste_share() == 0.64
}

test "a layout that breaks a rule is refused" {
  job = two_panels()
  expect Layout.checked(job, [at(0, 0)]) fails :wrong_count
  expect Layout.checked(job, [at(0, 0), each(at(-1, 50), at(50, -1), at(0, 71))]) fails :off_cloth
  expect Layout.checked(job, [at(0, 0), each(at(0, 0), at(41, 0), at(0, 31))]) fails :too_close
  expect Layout.checked(job, [at(0, 0), at(0, 32, :turned)]) fails :against_nap
  expect Layout.checked(Job { ..job, cloth: plain_cloth }, [at(0, 0), at(0, 32, :turned)]).length
    == 40
}

test "paired points may be off by the tolerance each way, and no more" {
  job = Job { ..two_panels(), seams: [seam_of((0, 0, 0), (1, 3, 2))] }
  (along, across) = (each(-2..3), each(-2..3))
  placements = [at(0, 0), at(47 + along, 38 + across)]
  if along.abs() <= 1 and across.abs() <= 1 {
    expect Layout.checked(job, placements).length == 67 + along
  } else {
    expect Layout.checked(job, placements) fails :mismatched
  }
}

test "a paired point turns with its piece" {
  seam = seam_of((0, 0, 0), (1, 3, 2))
  expect mismatch(two_panels(), [at(0, 0), at(47, 38, :turned)], seam) == Point(4, 2)
  expect mismatch(two_panels(), [at(0, 0), at(43, 36, :turned)], seam) == Point(0, 0)
}
