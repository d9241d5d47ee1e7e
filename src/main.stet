// folder-survey [--json] [--limit N] JOBS
import cli
import io
import json
import system
import ./ground { Ground, RealGround }
import ./jobs { JobList }
import ./prose { as_prose }
import ./report { Report }
import ./survey { Survey }

type Limit = Int where 1 <= it

// Surveys the real folders behind a list of copying jobs. No job is run.
data Options {
  jobs: cli.File,
  json: Bool,             // print the whole report as JSON
  limit: Limit = 10_000,  // follow N copies of a file, N links for a job, N steps to a source
}

Options is cli.Cli { jobs as "JOBS", limit as "--limit N" }

const exit_failed: u8 = 2

fn report_failure(message: Str) -> u8 {
  io.report(exit_failed, "folder-survey: {system.unquoted_line(message)}")
}

// Relative paths start at the folder that really holds the list. A pipe has no such folder, and nor
// has an open file that was removed, as a shell's here-document may be.
fn base_folder(list: Path) -> Text {
  if io.stat(list)?.kind != :file { return io.real_path(".") }
  real = io.real_path(list) catch io.Error { reason: :missing, .. } { return io.real_path(".") }
  real.cut_last('/').0
}

fn main() -> u8 {
  // Unless it's 2, the code is 3 exactly for a survey with a gap. It's 0 only if there's no loop
  // and no idle job, whatever the entries say.
  claim every Survey.of(_, _, _) returned survey {
    result == exit_failed or (result == 3) == (survey.gaps.size > 0)
  }

  claim every Survey.of(_, _, _) returned survey {
    if result == 0 { survey.loops.size + survey.idle.size == 0 }
  }

  // Nor is it 0 if a region or a file is at risk for lack of cover, unless one entry takes it in.
  claim every Survey.of(_, _, _) returned survey {
    if result == 0 {
      every region in survey.regions {
        (if region.is_at_risk() {
          any allowance in survey.allowances { allowance.allows_folder(region.folder) }
        })
          and every file in region.left_out + region.no_original {
            any allowance in survey.allowances { allowance.allows_file(file) }
          }
      }
    }
  }

  // Or if some region's journey makes several copies, unless one entry allows them all.
  claim every Survey.of(_, _, _) returned survey {
    if result == 0 {
      every region in survey.regions {
        region.journey.copy_count() <= 1
          or any allowance in survey.allowances { allowance.allows_copies(survey.network, region) }
      }
    }
  }

  // Or if two jobs write one file, unless one entry names them both. Or ever if one job would
  // overwrite its own copies.
  claim every Survey.of(_, _, _) returned survey {
    if result == 0 {
      every clash in survey.clashes {
        clash.is_pair() and any allowance in survey.allowances { allowance.allows_writers(clash) }
      }
    }
  }

  // Or if a second backup or a second writer that the list expects has stopped, unless the
  // backup may be of a source that's away.
  claim every Survey.of(_, _, _) returned survey {
    if result == 0 {
      every allowance in survey.allowances {
        survey.bears_out(allowance) or survey.excuses(allowance)
      }
    }
  }

  // What's printed is the whole report, as prose unless JSON was asked for.
  claim result == exit_failed
    or (any cli.read<Options>(_, _, _, _, _) returned asked { asked.json })
    or every Report.of(_, _) returned told { io.printed() == as_prose(told) }

  options = cli.read<Options>("folder-survey") catch e { return cli.report(e) }
  contents = io.read(options.jobs.path()) catch e { return report_failure("{e}") }
  list = JobList.parse(contents) catch e { return report_failure(e.message) }
  base = base_folder(options.jobs.path()) catch e { return report_failure("{e}") }

  report = with Ground = RealGround {} {
    Report.of(list.jobs, Survey.of(list, base, options.limit))
  }

  output = if options.json { json.pretty(json.encode(report)) + "\n" } else { as_prose(report) }
  io.with_stdout(add => add(output)) catch e {
    return report_failure("the report is incomplete: {e}")
  }

  report.verdict().exit_code
}
