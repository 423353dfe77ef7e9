// A piece may be turned to save room, but never against the nap, a seam or a place.
import server/scenarios
import ./main { expect_no_layout, expect_report }
import ./samples {
  job_of, napped_cloth, panel, piece_of, place_of, plain_cloth, seam_of, settings, with_places,
}
import ./seams { expect_every_gore_seam_blamed }
import ./search { plan }

test "a triangle is turned to save room, unless the cloth has nap" {
  triangles = List.filled(2, piece_of([(0, 0), (100, 0), (0, 100)]))
  expect plan(job_of(triangles, cloth: plain_cloth), 40, 1).length == 101
  expect plan(job_of(triangles, cloth: napped_cloth), 40, 1).length == 200
}

test "sewn pieces are turned together to save room" {
  triangles = List.filled(4, piece_of([(0, 0), (100, 0), (0, 48)]))
  seams = [seam_of((0, 0, 0), (1, 0, 0)), seam_of((2, 0, 0), (3, 0, 0))]
  layout = plan(job_of(triangles, seams, plain_cloth), 200, 1)
  expect layout.placements.map(placement => placement.facing) is [
    :forward,
    :forward,
    :turned,
    :turned,
  ] | [:turned, :turned, :forward, :forward]
  expect layout.length < plan(job_of(triangles, seams, napped_cloth), 200, 1).length
}

test "placed pieces, and those sewn to them, aren't turned to save room" {
  triangles = List.filled(4, piece_of([(0, 0), (100, 0), (0, 48)]))
  job = job_of(
    triangles,
    [seam_of((0, 0, 0), (1, 0, 0)), seam_of((2, 0, 0), (3, 0, 0))],
    plain_cloth,
  )
  places = [place_of((1, 0, 0), along: 0), place_of((2, 0, 0), along: 0)]
  expect plan(with_places(job, places[..1]), 200, 1).placements.map(placement => placement.facing)
    == [:forward, :forward, :turned, :turned]
  expect plan(with_places(job, places), 200, 1).placements
    .all(placement => placement.facing == :forward)
}

test "the copy of a placed piece may be turned, unless the cloth has nap" with scenarios {
  (nap, length, waste, facing_row) = each(
    ("no", 300, "0.0% (0.0 sq mm)", "facing  100    0       turned"),
    ("yes", 400, "25.0% (20000.0 sq mm)", "facing  200    0       forward"),
  )
  job = settings(units: "mm", width: "200", repeat: "500 50", nap: nap, gap: "0", tolerance: "0")
    + """
      check 0 0
      piece yoke
      outline 0,0 200,0 200,100 100,100 100,200 0,200
      grain 50,10 50,90
      point neck 100,0
      piece facing copies yoke
      place neck yoke.neck along 0
      """
  expect_report(job, """
    Length used: {length} mm of cloth 200 mm wide
    Waste: {waste}

    Piece   Along  Across  Facing
    yoke    0      0       forward
    {facing_row}

    Mark  Place  Off along  Off across
    1     neck   0          -

    """)
}

test "a gore isn't laid upside down to force a match" with scenarios {
  expect_every_gore_seam_blamed(6, "0.1")
}

test "a sewn piece isn't laid upside down to fit narrow cloth" with scenarios {
  job = settings(width: "21", repeat: "10 16", nap: "no") + """
    {panel("a", 20, 20)}
    point p 3,10
    {panel("b", 20, 20)}
    point p 17,10
    seam side a.p b.p
    """
  expect_no_layout(job, """
    These matches need cloth wider than 21 cm:
      line 15: seam side (a.p with b.p)
    """)
}
