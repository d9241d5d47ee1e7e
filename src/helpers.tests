import ./jobs { Job }
import ./leg { Leg, Place }
import ./pattern { Pattern }

pub fn place(path: Str) -> Place {
  path.split('/').filter(name => name != "").map(name => Text(name))
}

pub fn path_of(names: [Text]) -> Text { names.join("/") }

// `exclude` has patterns with spaces between them.
pub fn leg_of(job: Size, from: Str, to: Str, exclude: Str = "") -> Leg {
  exclusions = exclude.words().map(text => Pattern.parse(text))
  Leg { job, from: place(from), to: place(to), exclusions }
}

pub fn job_of(name: Str, source: Str, destination: Str, exclude: Str = "") -> Job {
  Job { name, source, destination, exclusions: exclude.words().map(text => Pattern.parse(text)) }
}
