// The command: it reads a job, plans its layout, saves the diagram and reports on it.
import cli
import io
import system
import ./diagram
import ./job { Job }
import ./job_file
import ./layout { Layout, begins_at_cut_end_or_flaw }
import ./report { layout_report, obstacle_report }
import ./search

// Lays out garment pieces on checked cloth, and saves a cutting diagram.
data Options {
  job: cli.File,      // the cloth, the pieces and the seams
  diagram: cli.File,  // the SVG image to save
  tries: u32?,        // try N layouts; more may find a shorter one (default: to suit the job)
  seed: u32 = 1,      // vary the search
}

Options is cli.Cli { job as "JOB", diagram as "DIAGRAM" }

table Trouble | exit_code: u8 {
  no_layout   | 1
  bad_input   | 2
  output_lost | 3
}

data Failure { trouble: Trouble, message: Text }

fn Failure.new(trouble: Trouble, message: Str) -> Failure { Failure { trouble, message } }

// Only `run` writes a file, and only by the call that its claims describe.
claim never uses files except [files.read, io.save]
claim never uses io.save except [run]

// Nothing is saved under a name that could be a job's, or any other file's but a diagram's. This
// doesn't call `is_svg_name`, so that a slip there can't hide from the claim.
claim before io.save(path, _, _) { path.display().lower_ascii().ends_with(".svg") }

fn main() -> u8 {
  options = cli.read<Options>("cutplan") catch e { return cli.report(e) }
  run(options) catch failure {
    return io.report(failure.trouble.exit_code, "cutplan: {system.unquoted_line(failure.message)}")
  }

  0
}

fn run(options: Options) {
  // The layout is for the job that was read, and every Layout has passed the check.
  claim before plan_or_explain(planned, _) {
    last read_job(given) returned read and identical(given, options) and identical(read, planned)
  }

  // What's saved is the drawing of that layout, under the name that was asked for.
  claim before io.save(path, image, _) {
    last plan_or_explain returned laid
      and image == diagram.draw(laid).bytes
      and path == options.diagram.path()
  }

  // What's printed is the report on that same layout, once its diagram is safe.
  claim before io.write_stdout(text) {
    io.save returned _ and last plan_or_explain returned laid and text == layout_report(laid).bytes
  }

  claim plan_or_explain.calls.size <= 1
  claim if succeeds { io.save returned _ and io.write_stdout returned _ }

  check_diagram_name(options.diagram.path())
  layout = plan_or_explain(read_job(options), options)
  io.save(options.diagram.path(), diagram.draw(layout)) catch e {
    fail Failure(:output_lost, "the diagram wasn't saved: {e}")
  }

  io.write_stdout(layout_report(layout)) catch e {
    fail Failure(:output_lost, "the report was lost: {e}")
  }
}

fn is_svg_name(name: Str) -> Bool { name.lower_ascii().ends_with(".svg") }

fn check_diagram_name(path: Path) {
  claim if succeeds { is_svg_name(path.display()) }

  rule = "a diagram's name has to end in .svg"
  name = path.display()
  if not is_svg_name(name) { fail Failure(:bad_input, "{name}: {rule}") }

  // Saving to a link replaces the file that it leads to.
  target = io.real_path(path) catch e {
    if e.reason is :missing | :not_folder { return }
    fail Failure(:bad_input, "{e}")
  }

  if not is_svg_name(target) { fail Failure(:bad_input, "{name} leads to {target}: {rule}") }
}

fn read_job(options: Options) -> Job {
  claim if succeeds {
    last io.read_text(name, _) returned contents
      and name == options.job.path()
      and identical(result, job_file.parse(contents))
  }

  // The diagram is only saved after this succeeds, so it doesn't replace the job.
  claim if succeeds {
    last io.is_same_file(source, target) returned false
      and source == options.job.path()
      and target == options.diagram.path()
  }

  path = options.job.path()
  text = io.read_text(path) catch e { fail Failure(:bad_input, "{e}") }
  is_diagram = io.is_same_file(path, options.diagram.path()) catch e {
    fail Failure(:bad_input, "{e}")
  }

  if is_diagram {
    fail Failure(:bad_input, "the diagram would replace the job")
  }

  job_file.parse(text) catch mistake {
    place = if mistake.line is some(line) { ":{line}" } else { "" }
    fail Failure(:bad_input, "{options.job.text()}{place}: {mistake.message}")
  }
}

fn plan_or_explain(job: Job, options: Options) -> Layout {
  claim if succeeds {
    identical(result.job, job) and begins_at_cut_end_or_flaw(result)
  }

  search.plan(job, options.tries.map(count => Size(count)), options.seed) catch impossible {
    for obstacle in impossible.obstacles { io.print_error(obstacle_report(job, obstacle)) }
    is_stale = io.exists(options.diagram.path()) catch e { fail Failure(:bad_input, "{e}") }
    warning = if is_stale {
      "; {options.diagram.text()} is an older file, so don't cut from it"
    } else {
      ""
    }

    fail Failure(:no_layout, "no diagram was saved{warning}")
  }
}
