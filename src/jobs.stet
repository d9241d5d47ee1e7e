// The list of jobs, as it's written in its JSON file.
import json { Json }
import ./pattern { Pattern }
import ./printable { printable }

// A job copies what's inside its source into its destination. The paths are as the list spells
// them.
pub data Job {
  name: Text,
  source: Text,
  destination: Text,
  exclusions: List<Pattern> = [],
  follows_source_links: Bool = false,
  follows_destination_links: Bool = false,
}

// `expected` has the folders whose contents ought to be covered by some job.
pub data JobList { jobs: List<Job>, expected: List<Text> = [] }

pub data InvalidList { message: Text }

data WrittenJob {
  name: Text,
  source: Text,
  destination: Text,
  exclude: List<Text> = [],
  follow_source_links: Bool = false,
  follow_destination_links: Bool = false,
}

data WrittenList is Json { jobs: List<WrittenJob>, survey: List<Text> = [] }

// Whether the path has no wildcard, command or variable for a shell to expand.
spec fn is_spelled_out(path: [u8]) -> Bool {
  every at, byte in path {
    byte is not '*' | '`'
      and if byte == '$' and at + 1 < path.size {
        path[at + 1] is not 'a'..='z' | 'A'..='Z' | '_' | '{' | '('
      }
  }
}

// Any other `$` is plain, as in the Windows share `c$`.
fn needs_expanding(path: [u8]) -> Bool {
  for at, byte in path {
    if byte is '*' | '`' { return true }
    if byte == '$' and path.get(at + 1) is some(next) {
      if next.is_letter() or next is '_' | '{' | '(' { return true }
    }
  }

  false
}

// A path that a shell or rsync would read in its own way is refused. Taken for a local folder that
// doesn't exist yet, it would overlap with nothing.
fn path_mistake(path: Str) -> Str? {
  (first_name, _) = path.cut('/')
  if path.is_empty() { return "a path can't be empty" }
  if path.has(0) { return "a path can't have a zero byte in it" }
  if needs_expanding(path) {
    return "variables and wildcards aren't expanded, so write the whole path"
  }

  if first_name.has(':') {
    return "only local folders can be surveyed. If it's one, begin with ./"
  }

  if path.starts_with("~") { return "~ isn't expanded, so write the whole path" }
  none
}

fn check_path(owner: Str, path: Str) {
  claim if succeeds { is_spelled_out(path) }

  if path_mistake(path) is some(mistake) {
    fail InvalidList { message: "{owner}: \"{printable(path)}\": {mistake}" }
  }
}

fn read_job(written: WrittenJob) -> Job {
  if written.name.is_blank() { fail InvalidList { message: "a job's name can't be blank" } }
  owner = "job {printable(written.name)}"
  check_path(owner, written.source)
  check_path(owner, written.destination)

  var exclusions = List<Pattern>()
  for text in written.exclude {
    exclusions.push(Pattern.parse(text) catch mistake {
      fail InvalidList { message: "{owner}: exclusion \"{printable(text)}\": {mistake.message}" }
    })
  }

  Job {
    name: written.name,
    source: written.source,
    destination: written.destination,
    exclusions,
    follows_source_links: written.follow_source_links,
    follows_destination_links: written.follow_destination_links,
  }
}

// An unknown field is refused, since a misspelled "exclude" would change every finding.
pub fn JobList.parse(contents: [u8]) -> JobList {
  // No path is taken for a folder's name when a shell would make something else of it.
  claim if succeeds {
    (every job in result.jobs {
      is_spelled_out(job.source) and is_spelled_out(job.destination)
    }) and every path in result.expected { is_spelled_out(path) }
  }

  written = json.decode_strict<WrittenList>(contents) catch e {
    offset = e.offset else fail InvalidList { message: "{e}" }
    line_number = contents.first_items(offset).count(byte => byte == '\n') + 1
    fail InvalidList { message: "line {line_number}: {e}" }
  }

  var jobs = List<Job>(), names = Set<Text>()
  for entry in written.jobs {
    if names.has(entry.name) {
      fail InvalidList { message: "two jobs are named {printable(entry.name)}" }
    }

    names.add(entry.name)
    jobs.push(read_job(entry))
  }

  for path in written.survey { check_path("survey", path) }
  JobList { jobs, expected: written.survey }
}
