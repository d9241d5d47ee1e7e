// What the tests of several modules share.
import ./atlas { shown }
import ./jobs { Entry, Job, JobList }
import ./leg { Leg, Place }
import ./pattern { Pattern }
import ./survey { Survey }

pub fn place(path: Str) -> Place {
  path.split('/').filter(name => name != "").map(name => Text(name))
}

pub fn path_of(names: [Text]) -> Text { names.join("/") }

// `exclude` has patterns with spaces between them.
pub fn leg_of(job: Size, from: Str, to: Str, exclude: Str = "") -> Leg {
  exclusions = exclude.words().map(text => Pattern.parse(text))
  Leg { job, from: place(from), to: place(to), exclusions }
}

pub fn job_of(name: Str, source: Str, destination: Str, exclude: Str = "") -> Job {
  Job { name, source, destination, exclusions: exclude.words().map(text => Pattern.parse(text)) }
}

pub fn following_job(name: Str, source: Str, destination: Str, exclude: Str = "") -> Job {
  Job { ..job_of(name, source, destination, exclude), follows_destination_links: true }
}

pub fn survey_of(
  jobs: [Job],
  expected: [Text] = [],
  entries: [Entry] = [],
  limit: Int = 100,
  base: Str = "/srv",
) -> Survey {
  Survey.of(JobList { jobs, expected, entries }, base, limit)
}

pub fn uncovered(found: Survey) -> List<Text> {
  found.regions.filter(region => region.is_at_risk()).map(region => shown(region.folder))
}

// Whether a gap leaves it unsettled that this job can work.
pub fn is_unsure_of(found: Survey, job: Str) -> Bool {
  found.gaps.any(gap => gap.starts_with("job {job}: it isn't settled"))
}
