import ./geometry { Point }
import ./pieces { Placement }
import ./samples { job_of, rectangle, seam_of }

test "the length is rounded up, never down" {
  placement = Placement { corner: Point(0, 0), facing: :forward }
  layout = Layout.checked(job_of([rectangle(120_001, 50)]), [placement])
  expect length_line(layout) == "Length used: 12.01 cm of cloth 0.01 cm wide"
}

test "giving up isn't worded as a contradiction" {
  job = job_of([rectangle(9, 9)], [seam_of((0, 0, 0), (0, 1, 1))])
  expect obstacle_report(job, :undecided([0])) == """
    No way was found to match these seams, though there were too many ways to try them all:
      line 1: seam seam (first with second)

    """
}
