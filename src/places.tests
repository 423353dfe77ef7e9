// A placed point lands on the part of the check that was asked for, or else its place is named.
import server/scenarios { read_file, run_command, write_file }
import ./main { expect_mistake, expect_no_layout, expect_report, with_job }
import ./samples { job_of, panel, place_of, rectangle, settings, with_places }
import ./search { plan }

const placed_jacket: Str = embed "../examples/placed-jacket.txt"

test "places are reported last, and numbered on from the seams" with scenarios {
  job = settings(width: "41", nap: "no", gap: "1", tolerance: "0") + """
    check 3 2
    {panel("back", 20, 60)}
    point centre 10,10
    point waist 17,20
    point hip 19,40
    {panel("front", 20, 60)}
    point waist 2,20
    point hip 1,40
    point hem 10,56
    place spine back.centre across 0
    seam waist back.waist front.waist along
    seam hip back.hip front.hip along
    place hem front.hem along -1
    """
  expect_report(job, """
    Length used: 61 cm of cloth 41 cm wide
    Waste: 4.0% (101.0 sq cm)

    Piece  Along  Across  Facing
    back   1      0       forward
    front  1      21      forward

    Mark  Seam   Off along  Off across
    1     waist  0          -
    2     hip    0          -

    Mark  Place  Off along  Off across
    3     spine  -          0
    4     hem    0          -

    """)
}

test "a placed piece's mirror lies where their seam matches" with scenarios {
  job = settings(width: "42", gap: "1", tolerance: "0") + """
    check 0 0
    {panel("left", 20, 60)}
    point centre 1,10
    piece right mirrors left
    seam front left.centre right.centre
    place stripe left.centre across 3
    """
  expect_report(job, """
    Length used: 60 cm of cloth 42 cm wide
    Waste: 4.8% (120.0 sq cm)

    Piece  Along  Across  Facing
    left   0      0       forward
    right  0      22      forward

    Mark  Seam   Off along  Off across
    1     front  0          0

    Mark  Place   Off along  Off across
    2     stripe  -          0

    """)
}

test "only a place along leaves bare cloth at the cut end, and less than a repeat" {
  (place, bare) = each((place_of((0, 0, 0), along: 3), 3), (place_of((0, 0, 0), across: 0), 0))
  job = with_places(job_of([rectangle(20, 20)]), [place])
  expect plan(job, 4, 1).length == 20 + bare
}

test "bare cloth before a placed piece counts in the length and the waste" with scenarios {
  job = settings(width: "43", repeat: "10 8", nap: "no", gap: "1", tolerance: "0") + """
    check 13 -3
    {panel("front", 40, 60)}
    point hem 20,56
    place hem front.hem along 1 across 9
    """
  expect_report(job, """
    Length used: 68 cm of cloth 43 cm wide
    Waste: 17.9% (524.0 sq cm)

    Piece  Along  Across  Facing
    front  8      2       forward

    Mark  Place  Off along  Off across
    1     hem    0          0

    """)
}

test "contradictory places and seams are listed in file order" with scenarios {
  job = settings(nap: "no", gap: "1", tolerance: "1") + """
    check 3 2
    {panel("back", 40, 60)}
    point centre 20,10
    point hip 39,40
    point hem 20,56
    {panel("front", 40, 60)}
    point hip 1,40
    point hem 20,57
    place back-hem back.hem along 0 tolerance 0
    seam hip back.hip front.hip along tolerance 0
    place spine back.centre across 0
    place front-hem front.hem along 0 tolerance 0
    """
  expect_no_layout(job, """
    These matches are contradictory, with a tolerance of 1 cm:
      line 19: place back-hem (back.hem) along 0 tolerance 0
      line 20: seam hip (back.hip with front.hip) along tolerance 0
      line 22: place front-hem (front.hem) along 0 tolerance 0
    """)
}

test "a place may need wider cloth" with scenarios {
  job = settings(width: "41", repeat: "5 8", nap: "no", gap: "1", tolerance: "0") + """
    check 0 2
    {panel("back", 40, 60)}
    point centre 10,10
    place spine back.centre across 0
    """
  expect_no_layout(job, """
    These matches need cloth wider than 41 cm:
      line 12: place spine (back.centre) across 0
    """)
}

test "a place needs a check" with scenarios {
  job = settings() + """
    {panel("back", 40, 60)}
    point centre 20,10
    place spine back.centre across 0
    """
  expect_mistake(
    job,
    "11: a place needs a `check` line, to say where the main bars and stripes lie",
  )
}

test "the second jacket is laid out, but not if its shaped seams match both ways" with scenarios {
  with_job(placed_jacket, () => {
    expect run_command("job plan.svg --tries 0").exit_code == 0
    image = read_file("plan.svg") else panic("no diagram")
    expect image.contains(">3. left-hip (left-front.side with left-side.front) along<")
    expect image.contains(">15. collar (collar.centre) across 0<")

    write_file("job", placed_jacket.replace(" along\n", "\n"))
    expect run_command("job plan.svg").stderr.starts_with("These matches are contradictory")
  })
}
