// Small worlds with links at any depth, a second mount, every kind of wildcard, and jobs that may
// follow links. The model here knows nothing of legs. It goes a name at a time, as a copier would.
import glob
import random
import ../fake_ground { FakeGround }
import ../ground { Ground }
import ../helpers { job_of }
import ../jobs { Entry, Job, JobList }
import ../survey { Survey }
import ./drawing {
  deepest_in_world, endless_depth, make_folders, pick, random_folder, random_pattern, rules_of,
}

// A folder's path ends with a slash. A whole path also begins with one.
pub data WorldJob {
  name: Text,
  source: Text,
  destination: Text,
  exclude: List<Text>,
  rules: glob.Gitignore,
  follows_source_links: Bool,
  follows_destination_links: Bool,
  is_marked: Bool = false,
}

pub data WorldLink { target: Text, real: Text }

pub data World {
  folders: Set<Text> = Set(),
  mounts: Map<Text, Text> = Map(),
  links: Map<Text, WorldLink> = Map(),
  files: Set<Text> = Set(),
  file_links: Map<Text, Text> = Map(),  // each with the file that it leads to
  jobs: List<WorldJob> = [],
  expected: List<Text> = [],
  entries: List<Entry> = [],
}

pub const names: List<Text> = ["a", "b", "ab"]

// No folder has one of these names, so no job's path leads to a file.
pub const file_names: List<Text> = ["file", "c", "bb"]

const wildcards: List<Text> = ["*", "?", "??", "a*", "*b", "?b", "[ab]", "[!a]", "[b-c]*", `\a`]

pub fn random_exclusion(edit rng: random.Rng) -> Text {
  if rng.below(12) == 0 { return "*.txt" }  // This makes the survey choose another sample.
  random_pattern(edit rng, names + wildcards)
}

// Half of these paths exist.
pub fn World.random_path(self, edit rng: random.Rng) -> Text {
  if rng.below(2) == 0 {
    random_folder(edit rng, names)
  } else {
    pick(edit rng, @folders.keys()[1..])
  }
}

// Half of these paths are to a folder that the jobs so far would make, or to a name in one.
fn World.random_source(self, edit rng: random.Rng) -> Text {
  if rng.below(2) == 0 { return @random_path(edit rng) }
  made = @run_jobs(@copiers()).keys()[@folders.size..].filter(folder => folder.count("/") <= 5)
  if made.is_empty() { return @random_path(edit rng) }
  pick(edit rng, made) + if rng.below(4) == 0 { pick(edit rng, names) + "/" } else { Text("") }
}

pub fn plain_job(name: Str, source: Str, destination: Str) -> WorldJob {
  WorldJob {
    name,
    source,
    destination,
    exclude: [],
    rules: rules_of([]),
    follows_source_links: false,
    follows_destination_links: false,
  }
}

fn World.random_job(self, edit rng: random.Rng) -> WorldJob {
  exclude = List.filled_by(rng.below(3), _ => random_exclusion(edit rng))
  WorldJob {
    name: "{@jobs.size}",
    source: @random_source(edit rng),
    destination: @random_path(edit rng),
    exclude,
    rules: rules_of(exclude),
    follows_source_links: rng.below(3) > 0,
    follows_destination_links: rng.below(3) > 0,
  }
}

// Returns a name in some folder that nothing has yet, and that no link's target passes through.
fn World.random_free_name(self, edit rng: random.Rng) -> Text? {
  at = pick(edit rng, @folders.keys()) + pick(edit rng, names) + "/"
  if @is_free(at) { at } else { none }
}

fn World.is_free(self, at: Str) -> Bool {
  is_taken = @folders.has(at) or @is_behind_link_or_mount(at)
  not is_taken and not @links.any((_, link) => link.real.starts_with(at))
}

fn World.is_behind_link_or_mount(self, path: Str) -> Bool {
  (@links.keys() + @mounts.keys()).any(at => path.starts_with(at))
}

pub fn random_world(edit rng: random.Rng) -> World {
  var world = World {}
  for _ in 0..4 {
    make_folders(edit world.folders, random_folder(edit rng, names))
  }

  if rng.below(2) == 0 and world.random_free_name(edit rng) is some(at) {
    original = pick(edit rng, world.folders.keys())
    if not at.starts_with(original) { world.mounts[at] = original }
  }

  for _ in 0..5 {
    at = world.random_free_name(edit rng) else continue
    target = world.random_path(edit rng)
    real = world.real(target)
    if at.starts_with(real) and rng.below(4) > 0 { continue }  // Most of these end the comparison.
    if not real.starts_with(at) { world.links[at] = WorldLink { target, real } }
  }

  for _ in 0..6 {
    world.files.add(pick(edit rng, world.folders.keys()) + pick(edit rng, file_names))
  }

  for _ in 0..1 + rng.below(5) { world.jobs.push(world.random_job(edit rng)) }
  if world.jobs.size % 2 == 0 { world.expected.push("/") }
  world
}

// Fills most of the free names with files, and links to files, and has every folder need cover.
pub fn World.crowded(self, edit rng: random.Rng) -> World {
  var world = World { ..self, expected: ["/"] }
  for path in @folders.keys().flat_map(folder => file_names.map(name => folder + name)) {
    if @files.has(path) or rng.below(4) == 0 { continue }
    if rng.below(2) == 0 {
      world.files.add(path)
    } else {
      world.file_links[path] = pick(edit rng, world.files.keys())
    }
  }

  world
}

// Gives each job's source a folder for each link or mount in its destination, and one for the place
// that this leads to, so that many jobs copy two folders onto one.
pub fn World.merging(self) -> World {
  var world = copy self
  for copier in @copiers() {
    for real in copier.destination.entrances.values() {
      for path in @paths_to(copier.destination, real) {
        folder = @below(copier.source, path)
        if not @is_behind_link_or_mount(folder) { make_folders(edit world.folders, folder) }
      }
    }
  }

  world
}

// A job that would put a folder in place of the link, if some folder has its name.
fn World.jobs_replacing(self, link: Str) -> List<WorldJob> {
  (parent, name) = link.trim_suffix("/").cut_last('/')
  source = @folders.keys().first_where(it => @folders.has("{it}{name else ""}/")) else return []
  [plain_job("{@jobs.size}", source, "{parent}/")]
}

// Has most jobs follow only their destinations' links. Where such a job's source has a link, its
// destination gets a copy, or a folder with a link in it. Sometimes a further job replaces a link.
pub fn World.backed_up(self, edit rng: random.Rng) -> World {
  var world = copy self
  for edit job in world.jobs {
    if rng.below(4) == 0 { continue }
    (job.follows_source_links, job.follows_destination_links) = (false, true)
  }

  for copier in world.copiers(@links.keys()) {
    for path in copier.destination.copied {
      link = @links[@below(copier.source, path)]
      inside = if rng.below(3) == 0 { pick(edit rng, names) + "/" } else { Text("") }
      at = world.below(copier.destination, path + inside)
      if not world.is_free(at) or link.real.starts_with(at) { continue }
      make_folders(edit world.folders, at.trim_suffix("/"))
      world.links[at] = link
    }
  }

  if rng.below(3) == 0 and not @links.is_empty() {
    world.jobs.extend(world.jobs_replacing(pick(edit rng, @links.keys())))
  }

  world
}

// Marks half of the jobs as removable, and adds some that may read what those would make.
pub fn World.marked(self, edit rng: random.Rng) -> World {
  var world = copy self
  for edit job in world.jobs { job.is_marked = rng.below(2) == 0 }
  for _ in 0..2 { world.jobs.push(world.random_job(edit rng)) }
  world
}

pub fn World.is_away(self, job: WorldJob) -> Bool {
  job.is_marked and not @folders.has(@real(job.source))
}

pub fn World.list(self) -> JobList {
  JobList {
    jobs: @jobs.map(job => Job {
      ..job_of(job.name, job.source, job.destination, job.exclude.join(" ")),
      follows_source_links: job.follows_source_links,
      follows_destination_links: job.follows_destination_links,
      has_removable_source: job.is_marked,
    }),
    expected: @expected,
    entries: @entries,
  }
}

// `faults` has further lines for FakeGround.
pub fn World.survey(self, limit: Int = 10_000, faults: [Text] = []) -> Survey {
  lines = @folders.keys()
    + @files.keys()
    + @links.map((at, link) => "{at} -> {link.target}")
    + @file_links.map((at, file) => "{at} -> {file}")
    + faults
    + @mounts.map((at, original) => "{at} = {original.trim_suffix("/")}")
  with Ground = FakeGround.new(lines.map(line => line[..])) { Survey.of(@list(), "", limit) }
}

// The real folder that `path` leads to from the real folder `start`.
pub fn World.walk(self, start: Str, path: Str, follows_links: Bool) -> Text {
  var here = Text(start)
  for name in path.split('/') {
    if name == "" { continue }
    here = "{here}{name}/"
    if @mounts.get(here) is some(original) {
      here = original
    } else if follows_links and @links.get(here) is some(link) {
      here = link.real
    }
  }

  here
}

pub fn World.real(self, path: Str) -> Text { @walk("/", path, follows_links: true) }

// The links that `path` passes from the real folder `start`, with those in their targets.
pub fn World.links_on(self, start: Str, path: Str) -> List<Text> {
  var here = Text(start), passed = List<Text>()
  for name in path.split('/') {
    at = "{here}{name}/"
    if @links.get(at) is some(link) { passed.extend([at] + @links_on("/", link.target)) }
    here = @walk(here, name, follows_links: true)
  }

  passed
}

// The survey may call a folder by its other mount.
pub fn World.as_folder(self, shown: Str) -> Text { @walk("/", shown, follows_links: false) }

// The real folder that holds a file of the report, and the file's name.
pub fn World.as_file(self, path: Str) -> (Text, Text) {
  (folder, name) = path.cut_last('/')
  (@as_folder(folder), name else panic("a path begins with a slash"))
}

// A line of the survey, with each path as the model spells it.
pub fn World.respell(self, line: Str) -> Text {
  line.words()
    .map(word => if word.starts_with("/") { @as_folder(word) } else { Text(word) })
    .join(" ")
}

// One end of a job. `entrances` has the real folder for each path below it that's a link or a
// mount. `copied` has the paths at which the job's source has a link that it copies as a link.
pub data End {
  top: Text,
  follows_links: Bool,
  entrances: Map<Text, Text>,
  copied: List<Text>,
  unused: List<Text> = [],  // the paths of its own links, at or below those
  has_circle: Bool = false,
}

pub fn End.has_copied_link_on(self, path: Str) -> Bool { @copied.any(at => path.starts_with(at)) }

fn World.explore(self, edit end: End, rules: glob.Gitignore, path: Str, above: [Text]) {
  here = @walk(end.top, path, end.follows_links)
  if above.has(here) {
    end.has_circle = true
    return
  }

  for name in names {
    (below, plain) = ("{path}{name}/", "{here}{name}/")
    real = @walk(here, name, end.follows_links)
    if (real == plain and not @folders.has(real)) or rules.ignores(below, true) { continue }
    if end.follows_links and @links.has(plain) and end.has_copied_link_on(below) {
      end.unused.push(below)
      continue
    }

    if real != plain { end.entrances[below] = real }
    @explore(edit end, rules, below, above + [here])
  }
}

fn World.end(
  self,
  path: Str,
  follows_links: Bool,
  rules: glob.Gitignore,
  copied: [Text] = [],
) -> End {
  var end = End { top: @real(path), follows_links, entrances: Map(), copied }
  end.entrances[""] = end.top
  @explore(edit end, rules, "", [])
  end
}

// Every path below the end that leads to this real folder.
pub fn World.paths_to(self, end: End, folder: Str) -> List<Text> {
  end.entrances
    .filter_map((path, real) => path + try folder.strip_prefix(real))
    .filter(path => @walk(end.top, path, end.follows_links) == folder)
}

pub data Copier { job: WorldJob, source: End, destination: End }

// `lasting` has the links that no job would replace with a folder. It's not needed to run the jobs,
// since they find no folder there to copy.
pub fn World.copiers(self, lasting: [Text] = []) -> List<Copier> {
  @jobs.map(job => {
    source = @end(job.source, job.follows_source_links, job.rules)
    copied = if source.follows_links { [] } else { lasting.flat_map(it => @paths_to(source, it)) }
    destination = @end(job.destination, job.follows_destination_links, job.rules, copied)
    Copier { job, source, destination }
  })
}

// Whether a link leads back into a folder above it.
pub fn Copier.has_circle(self) -> Bool { @source.has_circle or @destination.has_circle }

// The real folder at a path below one end of a job.
pub fn World.below(self, end: End, path: Str) -> Text { @walk(end.top, path, end.follows_links) }

pub fn World.is_onto_itself(self, copier: Copier, path: Str) -> Bool {
  @below(copier.source, path) == @below(copier.destination, path)
}

// The folders that a job copies a file in `folder` to.
pub fn World.landings(self, copier: Copier, folder: Str, name: Str) -> List<Text> {
  @paths_to(copier.source, folder)
    .filter(path => not copier.job.rules.ignores(path + name, false))
    .filter(path => not copier.destination.unused.any(at => path.starts_with(at)))
    .map(path => @walk(copier.destination.top, path, copier.destination.follows_links))
    .filter(landing => landing != folder)
}

// The folders that a job copies a file in `folder` from.
pub fn World.origins(self, copier: Copier, folder: Str, name: Str) -> List<Text> {
  @paths_to(copier.destination, folder)
    .filter(path => not copier.job.rules.ignores(path + name, false))
    .filter(path => not copier.destination.has_copied_link_on(path))
    .map(path => @walk(copier.source.top, path, copier.source.follows_links))
    .filter(origin => origin != folder)
}

// Every folder that a file gets to, or none if there's no end to them.
pub fn World.reach(self, copiers: [Copier], folder: Str, name: Str) -> Set<Text>? {
  var reached = Set<Text>(), waiting: List<Text> = [folder]
  reached.add(folder)
  while waiting.pop() is some(next) {
    if next.count("/") > endless_depth { return none }
    for landing in copiers.flat_map(copier => @landings(copier, next, name)) {
      if not reached.has(landing) { waiting.push(landing) }
      reached.add(landing)
    }
  }

  reached
}

// The link at which `mkdir -p` of the destination would fail, given these folders.
pub fn World.broken_link(self, folders: Set<Text>, job: WorldJob) -> Text? {
  var here = Text("/")
  for name in job.destination.split('/') {
    at = "{here}{name}/"
    if @links.get(at) is some(link) and not folders.has(link.real) { return at }
    here = @walk(here, name, follows_links: true)
  }

  none
}

// Where a job would make the folder at `path` below its destination, given these folders. It puts a
// folder in place of a `broken` link, and gets no further at any other that leads nowhere.
fn World.site(self, folders: Set<Text>, broken: Set<Text>, end: End, path: Str) -> Text? {
  var here = copy end.top
  for name in path.split('/') {
    at = "{here}{name}/"
    follows = end.follows_links and not broken.has(at)
    if follows and @links.get(at) is some(link) and not folders.has(link.real) { return none }
    here = @walk(here, name, follows)
  }

  here
}

fn World.make_all(self, copiers: [Copier], broken: Set<Text>) -> Set<Text> {
  var folders = copy @folders, copied = List.filled(copiers.size, 0)
  loop {
    count = folders.size
    sound_links = @links.count((_, link) => folders.has(link.real))
    for id, copier in copiers {
      if @broken_link(folders, copier.job) is not none { continue }
      if @is_away(copier.job) and not @is_onto_itself(copier, "") {
        make_folders(edit folders, copier.destination.top)
      }

      if not folders.has(copier.source.top) { continue }
      waiting = copy folders.keys()[copied[id]..]
      copied[id] = folders.size
      for path in waiting.flat_map(folder => @paths_to(copier.source, folder)) {
        if copier.job.rules.ignores(path, true) or @is_onto_itself(copier, path) { continue }
        site = @site(folders, broken, copier.destination, path) else continue
        if site.count("/") <= deepest_in_world + 1 { make_folders(edit folders, site) }
      }
    }

    if folders.size == count { return folders }

    // What was stopped at a link may get through now.
    if @links.count((_, link) => folders.has(link.real)) > sound_links { copied.fill(0) }
  }
}

// The links that lead to a folder that doesn't exist, and that no job makes without replacing one.
pub fn World.broken_links(self, copiers: [Copier]) -> Set<Text> {
  made = @make_all(copiers, broken: Set())
  Set.of(@links.keys().filter(at => not made.has(@links[at].real)))
}

// The folders that there are once the jobs have made all that they can.
pub fn World.run_jobs(self, copiers: [Copier]) -> Set<Text> {
  @make_all(copiers, @broken_links(copiers))
}
