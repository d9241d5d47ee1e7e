// The list of jobs, as it's written in its JSON file.
import json { Json }
import ./pattern { Pattern }
import ./printable { printable }

// A job copies what's inside its source into its destination. The paths are as the list spells
// them.
pub data Job {
  name: Text,
  source: Text,
  destination: Text,
  exclusions: List<Pattern> = [],
  follows_source_links: Bool = false,
  follows_destination_links: Bool = false,
  has_removable_source: Bool = false,
}

// How a line of the report names the job.
pub fn Job.title(self) -> Text { "job {printable(@name)}" }

// A relative path in the list starts at `base`.
pub fn whole_path(base: Str, path: Str) -> Text {
  if path.starts_with("/") { path } else { "{base}/{path}" }
}

pub type EntryKind = repeated | shared | uncovered

// What an entry accepts in its folder. Jobs go by their positions in the list.
pub type Terms =
  | repeated(times: Int, jobs: List<Size>?)
  | shared(jobs: List<Size>)
  | uncovered(patterns: List<Pattern>?)

pub table Terms.kind(self) -> EntryKind {
  :repeated(_, _) => :repeated
  :shared(_)      => :shared
  :uncovered(_)   => :uncovered
}

// An entry of `accept` says that some findings are meant. Its folder is as the list spells it.
pub data Entry { folder: Text, terms: Terms, why: Text }

// `expected` has the folders whose contents ought to be covered by some job.
pub data JobList { jobs: List<Job>, expected: List<Text> = [], entries: List<Entry> = [] }

pub data InvalidList { message: Text }

data WrittenJob {
  name: Text,
  source: Text,
  destination: Text,
  exclude: List<Text> = [],
  follow_source_links: Bool = false,
  follow_destination_links: Bool = false,
  removable_source: Bool = false,
}

data WrittenEntry {
  kind: EntryKind,
  folder: Text,
  why: Text,
  times: Int? = none,
  jobs: List<Text>? = none,
  patterns: List<Text>? = none,
}

// A null isn't taken for a missing field, which would accept more.
WrittenEntry is Json {
  patterns as "match"
  null_is_none = false
}

// Each entry is decoded by itself, so that any mistake in it can be given with its number.
data WrittenList is Json {
  jobs: List<WrittenJob>,
  survey: List<Text> = [],
  accept: List<json.RawJson> = [],
}

// Whether the path has no wildcard, command or variable for a shell to expand.
spec fn is_spelled_out(path: [u8]) -> Bool {
  every at, byte in path {
    byte is not '*' | '`'
      and if byte == '$' and at + 1 < path.size {
        path[at + 1] is not 'a'..='z' | 'A'..='Z' | '_' | '{' | '('
      }
  }
}

// Whether the path names another machine, as `nas:/maps` and `\\nas\maps` do.
spec fn is_remote(path: [u8]) -> Bool {
  (path.size >= 2 and path[0] == '\\' and path[1] == '\\')
    or any at, byte in path { byte == ':' and not path[..at].has('/') }
}

spec fn is_plainly_local(path: [u8]) -> Bool { is_spelled_out(path) and not is_remote(path) }

// Any other `$` is plain, as in the Windows share `c$`.
fn needs_expanding(path: [u8]) -> Bool {
  for at, byte in path {
    if byte is '*' | '`' { return true }
    if byte == '$' and path.get(at + 1) is some(next) {
      if next.is_letter() or next is '_' | '{' | '(' { return true }
    }
  }

  false
}

// A path that a shell or rsync would read in its own way is refused. Taken for a local folder that
// doesn't exist yet, it would overlap with nothing.
fn path_mistake(path: Str) -> Str? {
  (first_name, _) = path.cut('/')
  if path.is_empty() { return "a path can't be empty" }
  if path.has(0) { return "a path can't have a zero byte in it" }
  if needs_expanding(path) {
    return "variables and wildcards aren't expanded, so write the whole path"
  }

  if first_name.has(':') or path.starts_with(`\\`) {
    return "only local folders can be surveyed. If it's one, begin with ./"
  }

  if path.starts_with("~") { return "~ isn't expanded, so write the whole path" }
  none
}

fn check_path(owner: Str, path: Str) {
  claim if succeeds { is_plainly_local(path) }

  if path_mistake(path) is some(mistake) {
    fail InvalidList { message: "{owner}: \"{printable(path)}\": {mistake}" }
  }
}

fn read_patterns(owner: Str, texts: [Text]) -> List<Pattern> {
  var patterns = List<Pattern>()
  for text in texts {
    patterns.push(Pattern.parse(text) catch mistake {
      fail InvalidList { message: "{owner} \"{printable(text)}\": {mistake.message}" }
    })
  }

  patterns
}

fn read_job(written: WrittenJob) -> Job {
  if written.name.is_blank() { fail InvalidList { message: "a job's name can't be blank" } }
  owner = "job {printable(written.name)}"
  check_path(owner, written.source)
  check_path(owner, written.destination)

  Job {
    name: written.name,
    source: written.source,
    destination: written.destination,
    exclusions: read_patterns("{owner}: exclusion", written.exclude),
    follows_source_links: written.follow_source_links,
    follows_destination_links: written.follow_destination_links,
    has_removable_source: written.removable_source,
  }
}

fn find_jobs(jobs: [Job], names: [Text]) -> List<Size> {
  if names.is_empty() { fail InvalidList { message: "jobs can't be empty" } }
  var ids = List<Size>()
  for name in names {
    ids.push_unique(jobs.find_where(job => job.name == name)
      else fail InvalidList { message: "jobs: no job is named \"{printable(name)}\"" })
  }

  ids
}

table has_field(kind: EntryKind, field: Str) -> Bool {
  _                    | "kind" or "folder" or "why" => true
  :repeated            | "times"                     => true
  :repeated or :shared | "jobs"                      => true
  :uncovered           | "match"                     => true
  _                    | _                           => false
}

fn WrittenEntry.terms(self, jobs: [Job]) -> Terms {
  match @kind {
    :repeated => {
      times = @times else fail InvalidList { message: "times is needed" }
      if times < 2 { fail InvalidList { message: "times has to be at least 2" } }
      :repeated(times, if @jobs is some(names) { find_jobs(jobs, names) } else { none })
    }
    :shared => {
      ids = find_jobs(jobs, @jobs else fail InvalidList { message: "jobs is needed" })
      if ids.size < 2 {
        fail InvalidList { message: "jobs has to name two different jobs" }
      }

      :shared(ids)
    }
    :uncovered => {
      texts = @patterns else return :uncovered(none)
      if texts.is_empty() { fail InvalidList { message: "match can't be empty" } }
      :uncovered(read_patterns("match", texts))
    }
  }
}

fn read_entry(jobs: [Job], raw: json.RawJson) -> Entry {
  fields = json.parse(raw.text())
  name = fields.at("kind").text()
  kind = EntryKind.from_name(name) else fail InvalidList {
    message: "kind \"{printable(name)}\" isn't repeated, shared or uncovered",
  }

  for field in fields.root().entries() {
    if has_field(kind, field.name) { continue }
    fail InvalidList { message: "the kind {name} has no field \"{printable(field.name)}\"" }
  }

  written = json.decode_strict<WrittenEntry>(raw.text())
  terms = written.terms(jobs)
  check_path("folder", written.folder)
  if written.why.is_blank() { fail InvalidList { message: "why can't be blank" } }
  Entry { folder: written.folder, terms, why: written.why }
}

// An unknown field is refused, since a misspelled "exclude" would change every finding.
pub fn JobList.parse(contents: [u8]) -> JobList {
  // No path is taken for a folder's name when a shell would make something else of it, or when it's
  // on another machine.
  claim if succeeds {
    (every job in result.jobs {
      is_plainly_local(job.source) and is_plainly_local(job.destination)
    })
      and (every path in result.expected { is_plainly_local(path) })
      and every entry in result.entries { is_plainly_local(entry.folder) }
  }

  written = json.decode_strict<WrittenList>(contents) catch e {
    offset = e.offset else fail InvalidList { message: "{e}" }
    line_number = contents.first_items(offset).count(byte => byte == '\n') + 1
    fail InvalidList { message: "line {line_number}: {e}" }
  }

  var jobs = List<Job>(), names = Set<Text>()
  for entry in written.jobs {
    if names.has(entry.name) {
      fail InvalidList { message: "two jobs are named {printable(entry.name)}" }
    }

    names.add(entry.name)
    jobs.push(read_job(entry))
  }

  for path in written.survey { check_path("survey", path) }

  var entries = List<Entry>()
  for at, raw in written.accept {
    entries.push(read_entry(jobs, raw) catch e {
      mistake = match e {
        InvalidList(invalid) => invalid.message
        json.Error(error) => "{error}"
      }

      fail InvalidList { message: "accept entry {at + 1}: {mistake}" }
    })
  }

  JobList { jobs, expected: written.survey, entries }
}
