// What the tests of several modules share.
import ./jobs { Entry, Job, JobList }
import ./leg { Leg, Place }
import ./pattern { Pattern }
import ./survey { Survey }

pub fn place(path: Str) -> Place {
  path.split('/').filter(name => name != "").map(name => Text(name))
}

pub fn path_of(names: [Text]) -> Text { names.join("/") }

// `exclude` has patterns with spaces between them.
pub fn leg_of(job: Size, from: Str, to: Str, exclude: Str = "") -> Leg {
  exclusions = exclude.words().map(text => Pattern.parse(text))
  Leg { job, from: place(from), to: place(to), exclusions }
}

pub fn job_of(name: Str, source: Str, destination: Str, exclude: Str = "") -> Job {
  Job { name, source, destination, exclusions: exclude.words().map(text => Pattern.parse(text)) }
}

pub fn survey_of(
  jobs: [Job],
  expected: [Text] = [],
  entries: [Entry] = [],
  limit: Int = 100,
  base: Str = "/srv",
) -> Survey {
  Survey.of(JobList { jobs, expected, entries }, base, limit)
}
