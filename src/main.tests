// The command as a whole, and helpers for any test that runs it on a simulated machine.
import server/scenarios { CommandResult, check_all_or_nothing, read_file, run_command, write_file }
import ./seams { gored_skirt }

pub const skirt: Str = embed "../examples/skirt.txt"
const jacket: Str = embed "../examples/jacket.txt"

pub fn with_job(job: Str, scene: fn()) {
  scenarios.run(main, autostart: false, files: [("job", job)], scene)
}

pub fn expect_report(job: Str, report: Str) {
  with_job(job, () => {
    expect run_command("job out.svg") == CommandResult { stdout: report }
  })
}

pub fn expect_no_layout(job: Str, explanation: Str) {
  with_job(job, () => {
    expect run_command("job out.svg")
      == CommandResult { exit_code: 1, stderr: "{explanation}\n\ncutplan: no diagram was saved\n" }
    expect read_file("out.svg") is none
  })
}

// The message begins with the number of the line that has the mistake.
pub fn expect_mistake(job: Str, message: Str) {
  with_job(job, () => {
    expect run_command("job out.svg")
      == CommandResult { exit_code: 2, stderr: "cutplan: job:{message}\n" }
    expect read_file("out.svg") is none
  })
}

test "a layout is reported with its length and waste" with scenarios {
  with_job(skirt, () => {
    expect run_command("job out.svg --tries 0") == CommandResult {
      stdout: """
        Length used: 60 cm of cloth 140 cm wide
        Waste: 29.0% (2437.0 sq cm)

        Piece   Along  Across  Facing
        front   0      0       forward
        back    0      52      forward
        pocket  3      103     forward

        Mark  Seam        Off along  Off across
        1     left-side   0          0
        2     right-side  0          0
        3     patch       0          0

        """,
    }
  })
}

test "bad input is refused" with scenarios {
  with_job(skirt.replace("gap 0.5", "gap -1"), () => {
    expect run_command("job out.svg")
      == CommandResult { exit_code: 2, stderr: "cutplan: job:5: the gap can't be negative\n" }
    expect run_command("lost out.svg")
      == CommandResult { exit_code: 2, stderr: "cutplan: \"lost\": no such file or folder\n" }
    expect run_command("job out.svg --tries -1").exit_code == 2
  })
}

test "the diagram has the outlines, their names and the totals" with scenarios {
  with_job(skirt.replace("back", "<dos&é>"), () => {
    expect run_command("job out.svg --tries 0").exit_code == 0
    image = read_file("out.svg") else panic("no diagram")
    expect image.contains(`points="0,44 0,6 20,0 60,0 60,50 20,50"`)
    expect image.contains(">&lt;dos&amp;é&gt;</text>") and image.count("<circle") == 6
    expect image.contains("Length used: 60 cm of cloth 140 cm wide. Waste: 29.0%")
    expect image.contains(">3. patch (front.pocket with pocket.corner)</text>")
  })
}

test "a long line of the key doesn't run off the page" with scenarios {
  sleeve = "left-one-piece-overcoat-sleeve"
  job = one_panel(sleeve, 40)
    + "point forearm-elbow-notch 2,30\npoint hindarm-upper-elbow-notch 38,30\n"
    + "seam left-overcoat-sleeve-underarm-at-elbow"
    + " {sleeve}.forearm-elbow-notch {sleeve}.hindarm-upper-elbow-notch\n"
  with_job(job, () => {
    expect run_command("job plan.svg") == CommandResult {
      stdout: """
        Length used: 40 cm of cloth 40 cm wide
        Waste: 0.0% (0.0 sq cm)

        Piece                           Along  Across  Facing
        left-one-piece-overcoat-sleeve  0      0       forward

        Mark  Seam                                    Off along  Off across
        1     left-overcoat-sleeve-underarm-at-elbow  0          0

        """,
    }

    image = read_file("plan.svg") else panic("no diagram")
    expect image.lines()[0].contains(` width="1371.00"`)
  })
}

test "a contradiction saves no diagram, and warns of an older one" with scenarios {
  with_job(skirt + "seam twisted front.left front.pocket", () => {
    expect run_command("job out.svg").exit_code == 1 and read_file("out.svg") is none
    write_file("out.svg", "older")
    expect run_command("job out.svg").stderr.contains("out.svg is an older file")
    expect read_file("out.svg") == "older"
  })
}

test "a diagram can't replace the job, or go in a missing folder" with scenarios {
  with_job(skirt, () => {
    expect run_command("job ./job").exit_code == 2 and read_file("job") == skirt
    write_file("job.svg", skirt)
    expect run_command("job.svg ./job.svg")
      == CommandResult { exit_code: 2, stderr: "cutplan: the diagram would replace the job\n" }
    expect read_file("job.svg") == skirt
    outcome = run_command("job nowhere/out.svg --tries 0")
    expect outcome.exit_code == 3 and outcome.stdout == ""
  })
}

fn one_panel(name: Str, length: Int) -> Text {
  """
    units cm
    width 40
    repeat 5 4
    nap yes
    gap 0.5
    tolerance 0.1
    piece {name}
    outline 0,0 40,0 40,{length} 0,{length}
    grain 20,5 20,25

    """
}

test "a second job isn't replaced by the first one's diagram" with scenarios {
  with_job(one_panel("front", 60), () => {
    write_file("jacket.txt", one_panel("back", 75))
    expect run_command("job jacket.txt") == CommandResult {
      exit_code: 2,
      stderr: "cutplan: jacket.txt: a diagram's name has to end in .svg\n",
    }

    expect read_file("jacket.txt") == one_panel("back", 75)
    expect run_command("jacket.txt JACKET.Svg") == CommandResult {
      stdout: """
        Length used: 75 cm of cloth 40 cm wide
        Waste: 0.0% (0.0 sq cm)

        Piece  Along  Across  Facing
        back   0      0       forward

        """,
    }
  })
}

test "only a name that ends in .svg is written to, whatever was there" with scenarios {
  allowed: List<Text> = ["a.svg", "A.SVG", "a.txt.sVg", ".svg", "é.svg"]
  refused: List<Text> = ["a", "svg", "asvg", "a.sv", "a.svgz", "a.svg.txt", "a.svg.", "éé1"]
  older = each<Str?>(none, "older")
  with_job(one_panel("front", 60), () => {
    for name in allowed + refused {
      if older is some(text) { write_file(name, text) }
      outcome = run_command("job {name} --tries 0")
      if allowed.has(name) {
        expect outcome.exit_code == 0
        expect read_file(name) is some(image) and image.starts_with("<svg")
      } else {
        expect outcome.exit_code == 2 and outcome.stdout == "" and read_file(name) == older
      }
    }
  })
}

test "a diagram's name is refused before the job is planned" with scenarios {
  with_job(gored_skirt(6, "0.1"), () => {
    name = each("job", "plan.txt")
    expect run_command("job {name}") == CommandResult {
      exit_code: 2,
      stderr: "cutplan: {name}: a diagram's name has to end in .svg\n",
    }
  })
}

test "whatever fails, there's a whole diagram or none" with scenarios {
  with_job(skirt, () => check_all_or_nothing("job out.svg --tries 0"))
}

test "the same options give the same diagram, and another seed another" with scenarios {
  with_job(jacket, () => {
    images = ["", "--seed 1", "--seed 2"].map(seed => {
      expect run_command("job out.svg --tries 8 {seed}").exit_code == 0
      read_file("out.svg")
    })

    expect images[0] == images[1] and images[0] != images[2]
  })
}

test "the smallest and largest numbers get a diagram" with scenarios {
  (size, width) = each(("0.0001", "0.0001"), ("0.0001", "10000"), ("10000", "10000"))
  (repeat, gap) = (each("0.0001", "10000"), each("0", "10000"))
  job = """
    units mm
    width {width}
    repeat {repeat} {repeat}
    nap no
    gap {gap}
    tolerance 0
    piece a
      outline -{size},0 {size},0 0,{size}
      grain -{size},0 {size},0
      point tip 0,{size}
    piece b copies a
    seam s a.tip b.tip
    """
  with_job(job, () => {
    expect run_command("job out.svg --tries 4").exit_code == 0
    expect read_file("out.svg") is some(image) and image.count("<polygon") == 2
  })
}
