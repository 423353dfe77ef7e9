// The command: it reads a job, plans its layout, saves the diagram and reports on it.
import cli
import io
import system
import ./diagram
import ./job { Job }
import ./job_file
import ./layout { Layout }
import ./report { layout_report, obstacle_report }
import ./search

// Lays out garment pieces on checked cloth, and saves a cutting diagram.
data Options {
  job: cli.File,      // the cloth, the pieces and the seams
  diagram: cli.File,  // the SVG image to save
  tries: u32?,        // try N layouts; more may find a shorter one (default: to suit the job)
  seed: u32 = 1,      // vary the search
}

Options is cli.Cli { job as "JOB", diagram as "DIAGRAM" }

table Trouble | exit_code: u8 {
  no_layout   | 1
  bad_input   | 2
  output_lost | 3
}

data Failure { trouble: Trouble, message: Text }

fn Failure.new(trouble: Trouble, message: Str) -> Failure { Failure { trouble, message } }

fn main() -> u8 {
  options = cli.read<Options>("cutplan") catch e { return cli.report(e) }
  run(options) catch failure {
    return io.report(failure.trouble.exit_code, "cutplan: {system.unquoted_line(failure.message)}")
  }

  0
}

fn run(options: Options) {
  // No diagram is saved unless there's a layout, and every Layout has passed the check.
  claim before io.save(_, _, _) { plan_or_explain returned _ }
  claim never uses files except [files.read, io.save]

  layout = plan_or_explain(read_job(options), options)
  io.save(options.diagram.path(), diagram.draw(layout)) catch e {
    fail Failure(:output_lost, "the diagram wasn't saved: {e}")
  }

  io.write_stdout(layout_report(layout)) catch e {
    fail Failure(:output_lost, "the report was lost: {e}")
  }
}

fn read_job(options: Options) -> Job {
  path = options.job.path()
  text = io.read_text(path) catch e { fail Failure(:bad_input, "{e}") }
  is_diagram = io.is_same_file(path, options.diagram.path()) catch e {
    fail Failure(:bad_input, "{e}")
  }

  if is_diagram {
    fail Failure(:bad_input, "the diagram would replace the job")
  }

  job_file.parse(text) catch mistake {
    place = if mistake.line is some(line) { ":{line}" } else { "" }
    fail Failure(:bad_input, "{options.job.text()}{place}: {mistake.message}")
  }
}

fn plan_or_explain(job: Job, options: Options) -> Layout {
  claim if succeeds { identical(result.job, job) }

  tries = if options.tries is some(count) { Size(count) } else { search.default_tries(job) }
  search.plan(job, tries, options.seed) catch impossible {
    for obstacle in impossible.obstacles { io.print_error(obstacle_report(job, obstacle)) }
    is_stale = io.exists(options.diagram.path()) catch e { fail Failure(:bad_input, "{e}") }
    warning = if is_stale {
      "; {options.diagram.text()} is an older file, so don't cut from it"
    } else {
      ""
    }

    fail Failure(:no_layout, "no diagram was saved{warning}")
  }
}
