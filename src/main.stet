// The command: it reads a job, plans its layout and reports on it.
import cli
import io
import system
import ./job { Job }
import ./job_file { Mistake }
import ./matching { Impossible }
import ./report { layout_report, obstacle_report }
import ./search

const exit_no_layout: u8 = 1
const exit_bad_input: u8 = 2
const exit_output_lost: u8 = 3

// Lays out garment pieces on checked cloth.
data Options {
  job: cli.File,  // the cloth, the pieces and the seams
  tries: u32?,    // try N layouts; more may find a shorter one (default: to suit the job)
  seed: u32 = 1,  // vary the search
}

Options is cli.Cli { job as "JOB" }

fn main() -> u8 {
  options = cli.read<Options>("cutplan") catch e { return cli.report(e) }
  job = job_file.parse(io.read_text(options.job.path())) catch e {
    return complain(exit_bad_input, match e {
      io.Error(error) => "{error}"
      Mistake(mistake) => mistake_text(options.job, mistake)
    })
  }

  tries = if options.tries is some(count) { Size(count) } else { search.default_tries(job) }
  layout = search.plan(job, tries, options.seed) catch e { return refuse(job, e) }
  io.write_stdout(layout_report(layout)) catch e {
    return complain(exit_output_lost, "the report was lost: {e}")
  }

  0
}

fn mistake_text(file: cli.File, mistake: Mistake) -> Text {
  place = if mistake.line is some(line) { ":{line}" } else { "" }
  "{file.text()}{place}: {mistake.message}"
}

fn refuse(job: Job, impossible: Impossible) -> u8 {
  for obstacle in impossible.obstacles { io.print_error(obstacle_report(job, obstacle)) }
  exit_no_layout
}

fn complain(exit_code: u8, message: Str) -> u8 {
  io.report(exit_code, "cutplan: {system.unquoted_line(message)}")
}
