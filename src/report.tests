import ./geometry { Point }
import ./job { Cloth, Seam }
import ./samples { at, job_of, piece_of, rectangle, seam_of }

test "the length is rounded up, never down" {
  layout = Layout.checked(job_of([rectangle(120_001, 50)]), [at(0, 0)])
  expect length_line(layout) == "Length used: 12.01 cm of cloth 0.01 cm wide"
}

test "each figure in the report is under its own heading" {
  inch = ticks_per_unit
  corners = [(0, 0), (20 * inch, 0), (0, 10 * inch)]
  job = job_of(
    ["front", "back", "flap"].map(name => piece_of(corners, name)),
    [
      Seam { ..seam_of((0, 0, 0), (1, 0, 0)), name: "side" },
      Seam { ..seam_of((2, 0, 0), (2, 54_000, 43_000)), name: "patch" },
    ],
    Cloth { width: 50 * inch, repeat: Point(5 * inch, 4 * inch), has_nap: false },
    tolerance: inch / 2,
  )

  layout = Layout.checked(Job { ..job, unit: :inch }, [
    at(0, 0),
    at(51_000, 118_000),
    at(147_000, 261_000, :turned),
  ])
  expect layout_report(layout) == """
    Length used: 34.7 inch of cloth 50 inch wide
    Waste: 82.7% (1435.0 sq inch)

    Piece  Along  Across  Facing
    front  0      0       forward
    back   5.1    11.8    forward
    flap   14.7   26.1    turned

    Mark  Seam   Off along  Off across
    1     side   0.1        0.2
    2     patch  0.4        0.3

    """
}

test "giving up isn't worded as a contradiction" {
  job = job_of([rectangle(9, 9)], [seam_of((0, 0, 0), (0, 1, 1))])
  expect obstacle_report(job, :undecided([0])) == """
    No way was found to match these seams, though there were too many ways to try them all:
      line 1: seam seam (first with second)

    """
}

test "a contradiction that wasn't narrowed down doesn't blame every seam in it" {
  job = job_of([rectangle(9, 9)], [seam_of((0, 0, 0), (0, 1, 1))])
  expect obstacle_report(job, :unnarrowed([0])) == """
    These seams can't all be matched on this cloth, though some of them may not be to blame:
      line 1: seam seam (first with second)

    """
}
