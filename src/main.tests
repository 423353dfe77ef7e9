// The command as a whole, and helpers for any test that runs it on a simulated machine.
import server/scenarios { CommandResult, read_file, run_command }
import ./samples { settings }

pub const skirt: Str = embed "../examples/skirt.txt"
const jacket: Str = embed "../examples/jacket.txt"
const readme: Str = embed "../README.md"

pub fn with_job(job: Str, scene: fn()) {
  scenarios.run(main, autostart: false, files: [("job", job)], scene)
}

pub fn expect_report(job: Str, report: Str) {
  with_job(job, () => {
    expect run_command("job out.svg") == CommandResult { stdout: report }
  })
}

pub fn expect_no_layout(job: Str, explanation: Str) {
  with_job(job, () => {
    expect run_command("job out.svg")
      == CommandResult { exit_code: 1, stderr: "{explanation}\n\ncutplan: no diagram was saved\n" }
    expect read_file("out.svg") is none
  })
}

// The message begins with the number of the line that has the mistake.
pub fn expect_mistake(job: Str, message: Str) {
  with_job(job, () => {
    expect run_command("job out.svg")
      == CommandResult { exit_code: 2, stderr: "cutplan: job:{message}\n" }
    expect read_file("out.svg") is none
  })
}

test "a layout is reported with its length and waste" with scenarios {
  with_job(skirt, () => {
    expect run_command("job out.svg --tries 0") == CommandResult {
      stdout: """
        Length used: 60 cm of cloth 140 cm wide
        Waste: 29.0% (2437.0 sq cm)

        Piece   Along  Across  Facing
        front   0      0       forward
        back    0      52      forward
        pocket  3      103     forward

        Mark  Seam        Off along  Off across
        1     left-side   0          0
        2     right-side  0          0
        3     patch       0          0

        """,
    }
  })
}

test "README.md shows the skirt, and the report that it gets" with scenarios {
  shown = readme.replace("\n    ", "\n")
  with_job(skirt, () => {
    outcome = run_command("job out.svg")
    expect outcome.exit_code == 0 and shown.contains("\n\n{outcome.stdout}\n")
    expect shown.contains("\n\n{skirt}\n")
  })
}

test "bad input is refused" with scenarios {
  with_job(skirt.replace("gap 0.5", "gap -1"), () => {
    expect run_command("job out.svg")
      == CommandResult { exit_code: 2, stderr: "cutplan: job:5: the gap can't be negative\n" }
    expect run_command("lost out.svg")
      == CommandResult { exit_code: 2, stderr: "cutplan: \"lost\": no such file or folder\n" }
    expect run_command("job out.svg --tries -1").exit_code == 2
  })
}

test "the same options give the same diagram, and another seed another" with scenarios {
  with_job(jacket, () => {
    images = ["", "--seed 1", "--seed 2"].map(seed => {
      expect run_command("job out.svg --tries 8 {seed}").exit_code == 0
      read_file("out.svg")
    })

    expect images[0] == images[1] and images[0] != images[2]
  })
}

test "the smallest and largest numbers get a diagram" with scenarios {
  (size, width) = each(("0.0001", "0.0001"), ("0.0001", "10000"), ("10000", "10000"))
  (repeat, gap) = (each("0.0001", "10000"), each("0", "10000"))
  job = settings(
    units: "mm",
    width: width,
    repeat: "{repeat} {repeat}",
    nap: "no",
    gap: gap,
    tolerance: "0",
  ) + """
    piece a
      outline -{size},0 {size},0 0,{size}
      grain -{size},0 {size},0
      point tip 0,{size}
    piece b copies a
    seam s a.tip b.tip
    """
  with_job(job, () => {
    expect run_command("job out.svg --tries 4").exit_code == 0
    expect read_file("out.svg") is some(image) and image.count("<polygon") == 2
  })
}
