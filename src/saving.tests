// A diagram is saved whole or not at all, only for a layout, and only under a diagram's name.
// test/run.sh tries links, on a real disk.
import server/scenarios { CommandResult, check_all_or_nothing, read_file, run_command, write_file }
import ./main { expect_no_layout, skirt, with_job }
import ./samples { panel, settings }
import ./seams { gored_skirt }

test "a contradiction saves no diagram, and warns of an older one" with scenarios {
  with_job(skirt + "seam twisted front.left front.pocket", () => {
    expect run_command("job out.svg").exit_code == 1 and read_file("out.svg") is none
    write_file("out.svg", "older")
    expect run_command("job out.svg").stderr.contains("out.svg is an older file")
    expect read_file("out.svg") == "older"
  })
}

test "a seam that contradicts itself leaves an older diagram as it was" with scenarios {
  job = settings(width: "40", gap: "1") + """
    {panel("left", 20, 60)}
    point centre 1,10
    point side 19,10
    seam dart left.centre left.side
    """
  with_job(job, () => {
    write_file("out.svg", "an earlier diagram\n")
    outcome = run_command("job out.svg")
    expect outcome.exit_code == 1 and outcome.stdout == "" and outcome.stderr.contains("older")
    expect read_file("out.svg") == "an earlier diagram\n"
  })
}

test "a piece that's wider than the cloth saves no diagram" with scenarios {
  job = settings(width: "19.9", gap: "1") + panel("left", 20, 60)
  expect_no_layout(job, "Piece left is 20 cm across its grain, but the cloth is 19.9 cm wide.")
}

test "a diagram that can't be saved gets a message, and no report" with scenarios {
  with_job(settings(width: "40", gap: "1") + panel("left", 20, 60), () => {
    outcome = run_command("job nowhere/out.svg")
    expect outcome.exit_code == 3 and outcome.stdout == ""
    expect outcome.stderr.starts_with("cutplan: the diagram wasn't saved: ")
    expect read_file("nowhere/out.svg") is none
  })
}

test "a diagram can't replace the job, or go in a missing folder" with scenarios {
  with_job(skirt, () => {
    expect run_command("job ./job").exit_code == 2 and read_file("job") == skirt
    write_file("job.svg", skirt)
    expect run_command("job.svg ./job.svg")
      == CommandResult { exit_code: 2, stderr: "cutplan: the diagram would replace the job\n" }
    expect read_file("job.svg") == skirt
    outcome = run_command("job nowhere/out.svg --tries 0")
    expect outcome.exit_code == 3 and outcome.stdout == ""
  })
}

test "a second job isn't replaced by the first one's diagram" with scenarios {
  second_job = settings(width: "40") + panel("back", 40, 75)
  with_job(skirt, () => {
    write_file("jacket.txt", second_job)
    expect run_command("job jacket.txt") == CommandResult {
      exit_code: 2,
      stderr: "cutplan: jacket.txt: a diagram's name has to end in .svg\n",
    }

    expect read_file("jacket.txt") == second_job
    expect run_command("jacket.txt JACKET.Svg") == CommandResult {
      stdout: """
        Length used: 75 cm of cloth 40 cm wide
        Waste: 0.0% (0.0 sq cm)

        Piece  Along  Across  Facing
        back   0      0       forward

        """,
    }
  })
}

test "only a name that ends in .svg is written to, whatever was there" with scenarios {
  allowed: List<Text> = ["a.svg", "A.SVG", "a.txt.sVg", ".svg", "é.svg"]
  refused: List<Text> = ["a", "svg", "asvg", "a.sv", "a.svgz", "a.svg.txt", "a.svg.", "éé1"]
  older = each<Str?>(none, "older")
  with_job(skirt, () => {
    for name in allowed + refused {
      if older is some(text) { write_file(name, text) }
      outcome = run_command("job {name} --tries 0")
      if allowed.has(name) {
        expect outcome.exit_code == 0
        expect read_file(name) is some(image) and image.starts_with("<svg")
      } else {
        expect outcome.exit_code == 2 and outcome.stdout == "" and read_file(name) == older
      }
    }
  })
}

test "a diagram's name is refused before the job is planned" with scenarios {
  with_job(gored_skirt(6, "0.1"), () => {
    name = each("job", "plan.txt")
    expect run_command("job {name}") == CommandResult {
      exit_code: 2,
      stderr: "cutplan: {name}: a diagram's name has to end in .svg\n",
    }
  })
}

test "whatever fails, there's a whole diagram or none" with scenarios {
  with_job(skirt, () => check_all_or_nothing("job out.svg --tries 0"))
}
