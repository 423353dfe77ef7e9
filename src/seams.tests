// Seams match in the ways that they ask for, or else those responsible are named. matching.tests
// compares the blame with trying every position.
import server/scenarios { run_command }
import ./main { expect_no_layout, expect_report, skirt, with_job }
import ./samples { panel, settings }

test "a seam may match one way only, or within its own tolerance" with scenarios {
  job = settings(width: "40", gap: "1") + """
    {panel("sleeve", 40, 60)}
    point a 1,20
    point b 39,20
    point c 4,40
    point d 36,42
    point e 6,55
    point f 33.7,55.2
    seam upper sleeve.a sleeve.b along
    seam elbow sleeve.c sleeve.d across
    seam cuff sleeve.e sleeve.f tolerance 0.3
    """
  expect_report(job, """
    Length used: 60 cm of cloth 40 cm wide
    Waste: 0.0% (0.0 sq cm)

    Piece   Along  Across  Facing
    sleeve  0      0       forward

    Mark  Seam   Off along  Off across
    1     upper  0          -
    2     elbow  -          0
    3     cuff   0.2        0.3

    """)
}

test "contradictory seams are named" with scenarios {
  job = skirt.replace("repeat 5 4", "repeat 5 5").replace("nap no", each("nap no", "nap yes"))
  expect_no_layout(job, """
    These matches are contradictory, with a tolerance of 0.2 cm:
      line 22: seam left-side (front.left with back.right)
      line 23: seam right-side (front.right with back.left)
    """)
}

test "cloth that's too narrow is explained" with scenarios {
  (width, complaint) = each(
    ("49", "Piece front is 50 cm across its grain, but the cloth is 49 cm wide.\n"),
    ("51", "These matches need cloth wider than 51 cm:\n  line 22: seam left-side"),
  )
  with_job(
    skirt.replace("140", width).replace("repeat 5 4", "repeat 5 32").replace("nap no", "nap yes"),
    () => {
      outcome = run_command("job out.svg")
      expect outcome.exit_code == 1 and outcome.stderr.starts_with(complaint)
    },
  )
}

// Each gore is 11 cm from seam to seam, on a 4 cm check without nap.
pub fn gored_skirt(count: Size, tolerance: Str) -> Text {
  var job = settings(nap: "no", tolerance: tolerance) + """
    piece g1
    outline 3,0 12,0 15,60 0,60
    grain 6,10 6,50
    point l 2,20
    point r 13,20

    """
  for gore in 2..=count { job.add("piece g{gore} copies g1\n") }
  for gore in 1..=count { job.add("seam s{gore} g{gore}.r g{gore % count + 1}.l\n") }
  job
}

pub fn expect_every_gore_seam_blamed(count: Size, tolerance: Str) {
  seams = List.filled_by(count, i => {
    "\n  line {11 + count + i}: seam s{i + 1} (g{i + 1}.r with g{(i + 1) % count + 1}.l)"
  })

  heading = "These matches are contradictory, with a tolerance of {tolerance} cm:"
  expect_no_layout(gored_skirt(count, tolerance), heading + seams.join(""))
}

test "a long ring without nap is called contradictory, and isn't given up on" with scenarios {
  expect_every_gore_seam_blamed(21, "0.01")
}
