// folder-survey JOBS
import cli
import io
import system
import ./jobs { JobList }

// Surveys the real folders behind a list of copying jobs. No job is run.
data Options { jobs: cli.File }

Options is cli.Cli { jobs as "JOBS" }

const exit_failed: u8 = 2

fn report_failure(message: Str) -> u8 {
  io.report(exit_failed, "folder-survey: {system.unquoted_line(message)}")
}

fn main() -> u8 {
  options = cli.read<Options>("folder-survey") catch e { return cli.report(e) }
  contents = io.read(options.jobs.path()) catch e { return report_failure("{e}") }
  list = JobList.parse(contents) catch e { return report_failure(e.message) }
  Console.print(list.jobs.size.with_noun("job", "jobs"))
  0
}
