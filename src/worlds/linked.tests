// Compares whole surveys with the model in world.tests.
import random
import ../atlas { shown }
import ../jobs { Entry }
import ../report { RegionReport, Report, SharedDestination }
import ../survey { Survey }
import ./drawing { endless_depth }
import ./world { Copier, World, WorldJob, file_names, names, plain_job, random_world }

// A world with its survey, and the folders that the model's jobs make in it.
data Trial { world: World, copiers: List<Copier>, made: Set<Text>, found: Survey, report: Report }

fn random_trial(edit rng: random.Rng) -> Trial? { trial_of(random_world(edit rng)) }

// Returns none if a link leads back into a folder above it.
fn trial_of(take world: World) -> Trial? {
  made = world.run_jobs(world.copiers())
  copiers = world.copiers(lasting: world.links.keys().filter(at => not made.has(at)))
  found = world.survey()
  if copiers.any(copier => copier.has_circle()) {
    // The survey may go around once more by the other mount, and be stopped there by an exclusion.
    expect found.gaps.any(gap => gap.contains("leads back into")) or not world.mounts.is_empty()
    return none
  }

  Trial { world, copiers, made, found, report: Report.of(world.list().jobs, found) }
}

// Whether a gap says that a link would be replaced. The rest of such a survey is still right about
// the links as they are now.
fn is_about_replacing(gap: Str) -> Bool { gap.contains("would replace") }

fn Survey.other_gaps(self) -> List<Text> { @gaps.filter(gap => not is_about_replacing(gap)) }

fn Trial.faults(self, job: WorldJob) -> List<Text> {
  var lines = List<Text>()
  source = @world.real(job.source)
  if not @made.has(source) and not @world.is_away(job) {
    lines.push("job {job.name}: its source {source} doesn't exist")
  }

  if @world.broken_link(@made, job) is some(link) {
    lines.push("job {job.name}: its destination is behind the broken link {link}")
  }

  lines
}

// A line of the survey, with each path as the model spells it.
fn World.respell(self, line: Str) -> Text {
  line.words()
    .map(word => if word.starts_with("/") { @as_folder(word) } else { Text(word) })
    .join(" ")
}

fn Trial.check_idle(self) {
  listed =
    @found.idle.filter(line => not line.ends_with("itself")).map(line => @world.respell(line))
  faults = @world.jobs.flat_map(job => @faults(job))
  expect listed == faults.filter(line => listed.has(line))

  // Only a loop can take the search to its limit, and each fault that it hides is then a gap.
  expect @found.other_gaps().all(gap => gap.contains("isn't settled") and @found.loops.size > 0)
  expect Set.of(@found.other_gaps().map(gap => gap.cut(':').0))
    == Set.of(faults.filter(line => not listed.has(line)).map(line => line.cut(':').0))
}

// How many sources are made, or aren't, only because some job follows links.
fn Trial.sources_that_links_decide(self) -> Int {
  var plain = copy @world
  for edit job in plain.jobs {
    (job.follows_source_links, job.follows_destination_links) = (false, false)
  }

  made = plain.run_jobs(plain.copiers())
  @copiers.count(copier => made.has(copier.source.top) != @made.has(copier.source.top))
}

test "exactly the jobs that can't work are listed, when jobs follow links" {
  set_time_limit(120s)
  var rng = random.new(each(1..5)), decided_by_links = 0, broken_links = 0, tangles = 0
  for _ in 0..500 {
    trial = random_trial(edit rng) else continue
    trial.check_idle()
    decided_by_links += trial.sources_that_links_decide()
    broken_links += trial.world.jobs.count(
      job => trial.world.broken_link(trial.made, job) is not none
    )
    if not trial.found.other_gaps().is_empty() { tangles += 1 }
  }

  expect decided_by_links > 20 and broken_links > 10 and tangles <= 8
}

// Each link on the way to a job's ends, and each that it follows below them.
fn World.links_of(self, copier: Copier) -> List<Text> {
  below = [copier.source, copier.destination].flat_map(end => {
    if end.follows_links { end.entrances.keys().flat_map(it => @links_on(end.top, it)) } else { [] }
  })

  @links_on("/", copier.job.source) + @links_on("/", copier.job.destination) + below
}

// The broken links below a job's destination that it has a folder to copy onto.
fn Trial.links_replaced_by(self, copier: Copier, broken: Set<Text>) -> List<Text> {
  copier.destination.entrances.keys().filter_map(path => {
    at = try @world.links_on(copier.destination.top, path).first_where(link => broken.has(link))
    has_folder = path != "" and @made.has(@world.below(copier.source, path))
    if has_folder and not @world.is_onto_itself(copier, path) { at } else { none }
  })
}

fn following_line(owner: Str, link: Str) -> Text {
  "{owner} it follows the link {link} which a job would replace with a folder"
}

// The gap for each job and link that would be replaced, without its comma.
fn Trial.replacements(self) -> Map<(Text, Text), Text> {
  var lines = Map<(Text, Text), Text>()
  broken = @world.broken_links(@copiers)
  for copier in @copiers {
    owner = "job {copier.job.name}:"
    for link in @world.links_of(copier).filter(at => @made.has(at)) {
      lines[(owner, link)] = following_line(owner, link)
    }

    for link in @links_replaced_by(copier, broken) {
      lines[(owner, link)] = "{owner} it would replace the broken link {link} with a folder"
    }
  }

  lines
}

fn Trial.leaves_unsettled(self, owner: Str, link: Str) -> Bool {
  @found.gaps.any(gap => {
    rest =
      gap.strip_prefix("{owner} it isn't settled whether a job would replace ") else return false
    @world.as_folder(rest.cut(':').0) == link
  })
}

// Whether the limit leaves it unsettled that a link is broken, as a job that reads through it
// shows.
fn Trial.doubts_folder_of(self, link: Str) -> Bool {
  probe = plain_job("probe", link, "/probe/")
  found = World { ..@world, jobs: @world.jobs + [probe] }.survey()
  found.gaps.any(gap => gap.starts_with("job probe: it isn't settled whether its source"))
}

// Returns the gaps for replaced links that the survey was able to settle.
fn Trial.check_replacements(self, lines: Map<(Text, Text), Text>) -> List<Text> {
  gaps = @found.gaps.filter(gap => is_about_replacing(gap))
  sure = gaps.filter(gap => not gap.contains("isn't settled"))
  told = Set.of(sure.map(gap => @world.respell(gap.replace(",", ""))))
  settled = lines.filter_map(((owner, link), line) => {
    if @leaves_unsettled(owner, link) { return none }
    is_unsure = not told.has(line) and @doubts_folder_of(link)
    if is_unsure { following_line(owner, link) } else { line }
  })

  // Only a loop can take the search to its limit.
  expect told == Set.of(settled)
  expect sure == gaps or @found.loops.size > 0
  settled
}

test "there's a gap exactly where a job follows a link that the jobs would make a folder of" {
  set_time_limit(120s)
  var rng = random.new(each(1..5)), replaced = 0, harmless = 0, broken = 0, tangles = 0
  for _ in 0..500 {
    trial = random_trial(edit rng) else continue
    lines = trial.replacements()
    settled = trial.check_replacements(lines)
    broken += settled.count(line => line.contains("broken"))
    if settled.size < lines.size { tangles += 1 }
    if not lines.is_empty() {
      replaced += 1
    } else if trial.world.links.any((at, _) => trial.made.has(at)) {
      harmless += 1
    }
  }

  expect replaced > 10 and harmless > 2 and broken > 5 and tangles <= 3
}

// No wildcard matches this name.
const plain_file = "file"

// The jobs that aren't behind a broken link.
fn Trial.open_copiers(self) -> List<Copier> {
  @copiers.filter(copier => @world.broken_link(@made, copier.job) is none)
}

// Every folder that a file gets to, or none if there's no end to them.
fn World.reach(self, copiers: [Copier], folder: Str, name: Str) -> Set<Text>? {
  var reached = Set<Text>(), waiting: List<Text> = [folder]
  reached.add(folder)
  while waiting.pop() is some(next) {
    if next.count("/") > endless_depth { return none }
    for landing in copiers.flat_map(copier => @landings(copier, next, name)) {
      if not reached.has(landing) { waiting.push(landing) }
      reached.add(landing)
    }
  }

  reached
}

// The real folder that holds a file of the report, and the file's name.
fn World.as_file(self, path: Str) -> (Text, Text) {
  (folder, name) = path.cut_last('/')
  (@as_folder(folder), name else panic("a path begins with a slash"))
}

fn Trial.copies(self, job: Str, from: Str, to: Str) -> Bool {
  ((folder, name), (landing, landing_name)) = (@world.as_file(from), @world.as_file(to))
  name == landing_name and @open_copiers().any(copier => {
    copier.job.name == job and @world.landings(copier, folder, name).has(landing)
  })
}

// The folders at each way into a job's source, and those up to two names below.
fn Trial.starting_folders(self) -> Set<Text> {
  var folders = Set<Text>()
  for copier in @copiers {
    for path in copier.source.entrances.keys() + copier.destination.entrances.keys() {
      folders.add(@world.walk(copier.source.top, path, copier.source.follows_links))
    }
  }

  for _ in 0..2 {
    folders.extend(
      folders.keys().flat_map(folder => names.map(name => @world.as_folder(folder + name)))
    )
  }

  folders
}

fn Trial.check_loops(self) {
  copiers = @open_copiers()
  is_endless = @starting_folders().any(folder => @world.reach(copiers, folder, plain_file) is none)
  expect is_endless == not @report.loops.is_empty()

  for found in @report.loops {
    var file = copy found.sample
    for step in found.steps {
      expect step.from == file and @copies(step.job, step.from, step.to)
      file = step.to
    }

    (folder, name) = @world.as_file(found.sample)
    on_loop = copiers.filter(copier => found.steps.any(step => step.job == copier.job.name))
    expect @world.reach(on_loop, folder, name) is none
  }
}

// The folders that exist now, and that the job copies a file of this name from into `landing`.
fn Trial.merged_into(self, copier: Copier, landing: Str, name: Str) -> List<Text> {
  Set.of(@world.origins(copier, landing, name)).keys().filter(it => @world.folders.has(it))
}

// The destinations at which the report calls this job both writers.
fn Trial.overwrites_by(self, job: WorldJob) -> List<SharedDestination> {
  @report.shared_destinations.filter(it => it.writers.all(step => step.job == job.name))
}

fn Trial.check_overwrites(self) {
  for copier in @open_copiers() {
    listed = @overwrites_by(copier.job)
    for shared in listed {
      (landing, name) = @world.as_file(shared.writers[0].to)
      origins = @merged_into(copier, landing, name).filter_map(folder => @path_to(folder))
      expect landing == @world.as_folder(shared.folder)
      expect shared.writers.map(it => it.from) == origins.map(it => it + name).sorted()[..2]
      expect listed.count(
        other => "{shared.folder}/".starts_with("{other.folder.trim_suffix("/")}/")
      ) == 1
    }

    // Wherever two files could meet, that folder or one above it is listed, on one of its mounts.
    for name in file_names {
      for landing in @world.folders.keys().flat_map(it => @world.landings(copier, it, name)) {
        if @merged_into(copier, landing, name).size < 2 { continue }
        paths =
          [landing] + @world.mounts.filter_map((at, real) => at + try landing.strip_prefix(real))
        expect listed.any(it => paths.any(path => path.starts_with(@world.as_folder(it.folder))))
      }
    }
  }
}

fn Trial.is_behind_lasting_link(self, file: Str) -> Bool {
  @world.links.any((at, _) => @world.as_file(file).0.starts_with(at) and not @made.has(at))
}

fn Trial.check_writers(self) {
  copiers = @open_copiers()
  folders = @starting_folders().keys()
  var pairs = Set<List<Text>>()
  for name in file_names {
    landings = copiers.flat_map(copier => folders.flat_map(it => @world.landings(copier, it, name)))
    for landing in Set.of(landings) {
      writers = copiers.filter(copier => not @world.origins(copier, landing, name).is_empty())
      for at, second in writers {
        for first in writers[..at] { pairs.add([first.job.name, second.job.name]) }
      }
    }
  }

  shared = @report.shared_destinations
  between_jobs = shared.filter(it => it.writers[0].job != it.writers[1].job)
  expect Set.of(between_jobs.map(it => it.writers.map(step => step.job))) == pairs
  @check_overwrites()
  for destination in shared {
    expect destination.writers.all(step => @copies(step.job, step.from, step.to))
    expect destination.writers[0].to == destination.writers[1].to
    expect destination.writers.all(step => not @is_behind_lasting_link(step.from))
  }
}

test "loops and writers agree with the model, when jobs follow links" {
  set_time_limit(120s)
  var rng = random.new(each(1..5)), with_loops = 0, with_writers = 0
  for _ in 0..500 {
    trial = random_trial(edit rng) else continue
    if not trial.found.other_gaps().is_empty() { continue }
    trial.check_loops()
    trial.check_writers()

    if not trial.report.loops.is_empty() { with_loops += 1 }
    if not trial.report.shared_destinations.is_empty() { with_writers += 1 }
  }

  expect 50 < with_loops < 350 and 50 < with_writers < 350
}

test "a job that would copy two folders onto one is listed, whatever the entries accept" {
  set_time_limit(120s)
  var rng = random.new(each(1..5)), overwrites = 0
  for _ in 0..300 {
    world = random_world(edit rng).merging()
    everyone = List.filled_by(world.jobs.size, id => Size(id))
    entry = Entry { folder: "/", terms: :shared(everyone), why: "meant" }
    trial = trial_of(World { ..world, entries: [entry] }) else continue
    if not trial.found.other_gaps().is_empty() { continue }
    trial.check_overwrites()
    overwrites += trial.report.shared_destinations.size
  }

  expect overwrites > 30
}

// The folders in which the survey met this one. With a second mount, that needn't be its parent.
fn Trial.met_in(self, folder: Str) -> List<Text> {
  atlas = @found.atlas
  atlas.folders[1..]
    .filter(it => @world.as_folder(shown(atlas.place(it.real))) == folder)
    .map(it => @world.as_folder(shown(atlas.place(it.parent))))
}

// A folder ought to be covered if it's in a survey folder, if a job meets it in its source, or if
// the survey met it in some other way, inside one that ought to be.
fn Trial.expects(self, folder: Str) -> Bool {
  if @met_in(folder).any(parent => @expects(parent)) { return true }
  @world.expected.any(top => folder.starts_with(top)) or @copiers.any(copier => {
    @world.paths_to(copier.source, folder).any(path => meets(copier, path))
      or @world.mounts.any((at, original) => {
        (parent, name) = @world.as_file(at.trim_suffix("/"))
        original == folder
          and @world.paths_to(copier.source, parent).any(path => meets(copier, path + name))
      })
  })
}

// A job meets a folder that it excludes, but nothing below that.
fn meets(copier: Copier, path: Str) -> Bool {
  (parent, name) = path.trim_suffix("/").cut_last('/')
  name is none or not copier.job.rules.ignores(parent, true)
}

fn Trial.covers(self, folder: Str, name: Str) -> Bool {
  @open_copiers().any(copier => {
    not @world.landings(copier, folder, name).is_empty()
      or @world.origins(copier, folder, name).any(origin => @world.folders.has(origin))
  })
}

// What the survey calls a folder, or none if it never met it.
fn Trial.path_to(self, folder: Str) -> Text? {
  atlas = @found.atlas
  paths = List.filled_by(atlas.folders.size, id => shown(atlas.place(id)).trim_suffix("/") + "/")
  paths.first_where(it => @world.as_folder(it) == folder)
}

// The deepest region that's at or above a folder, and the rest of the way to that folder.
fn Trial.region_of(self, folder: Str) -> (RegionReport, Text) {
  path = @path_to(folder) else panic("{folder} wasn't seen")
  for region in reverse @report.regions {
    rest = path.strip_prefix(region.folder.trim_suffix("/") + "/") else continue
    return (region, rest)
  }

  panic("{folder} is in no region")
}

fn Trial.check_journey(self, folder: Str) {
  (region, rest) = @region_of(folder)
  reached = @world.reach(@open_copiers(), folder, plain_file)
  expect region.is_endless == (reached is none)
  expect region.copies.all(made => @copies(made.job, made.from, made.to))
  if reached is some(folders) {
    landings = region.copies.map(made => @world.as_folder("{made.to.cut_last('/').0}/{rest}"))
    expect folders == Set.of(landings + [Text(folder)])
  }
}

fn Trial.check_cover(self, expected: [Text]) {
  var left_out = Set<(Text, Text)>()
  for folder in expected {
    (region, rest) = @region_of(folder)
    held = file_names.filter(name => @world.files.has(folder + name))
    if @covers(folder, plain_file) {
      expect not region.is_uncovered
      for name in held {
        if not @covers(folder, name) { left_out.add((folder, name)) }
      }
    } else {
      // A folder that holds only other regions has nothing to lose.
      expect region.is_uncovered or (held.is_empty() and rest == "" and region.is_one_folder)
    }
  }

  listed = @report.regions.flat_map(region => region.left_out)
  expect Set.of(listed.map(file => @world.as_file(file))) == left_out
}

// Whether the file is listed, or the nearest region at or above its folder is called uncovered.
fn Trial.warns_of(self, folder: Str, name: Str) -> Bool {
  listed = @report.regions.flat_map(region => region.left_out + region.no_original)
  if listed.any(file => @world.as_file(file) == (folder, name)) { return true }

  // Where a folder is mounted twice, that may be by either of its paths.
  above = @report.regions.filter(region => folder.starts_with(@world.as_folder(region.folder)))
  if above.max_by(it => @world.as_folder(it.folder).size)?.is_uncovered == true { return true }

  var met = Text(folder)
  while @path_to(met) is none { met = met.trim_suffix("/").cut_last('/').0 + "/" }
  @region_of(met).0.is_uncovered
}

test "each folder's journey and cover agree with the model, when jobs follow links" {
  set_time_limit(120s)
  var rng = random.new(each(1..5)), covered = 0, uncovered = 0, left_out = 0
  for _ in 0..500 {
    trial = random_trial(edit rng) else continue
    if not trial.found.other_gaps().is_empty() { continue }
    expected = trial.world.folders.keys().filter(folder => trial.expects(folder))
    for folder in expected { trial.check_journey(folder) }
    trial.check_cover(expected)

    covered += expected.count(folder => trial.covers(folder, plain_file))
    uncovered += trial.report.regions.count(region => region.is_uncovered)
    left_out += trial.report.regions.sum(region => region.left_out.size)
  }

  expect covered > 500 and uncovered > 200 and left_out > 5
}

test "a file in a source that has no copy and isn't one is reported, however it's excluded" {
  set_time_limit(120s)
  var rng = random.new(each(1..5)), reported = 0
  for _ in 0..1000 {
    trial = random_trial(edit rng) else continue
    if not trial.found.other_gaps().is_empty() { continue }
    for file in trial.world.files {
      (folder, name) = trial.world.as_file(file)
      if not trial.copiers.any(copier => folder.starts_with(copier.source.top)) { continue }
      if trial.covers(folder, name) { continue }
      expect trial.warns_of(folder, name)
      reported += 1
    }
  }

  expect reported > 100
}

// Whether a job copies the file, or would copy another file that exists now onto it.
fn Trial.is_safe(self, folder: Str, name: Str) -> Bool {
  @open_copiers().any(copier => {
    not @world.landings(copier, folder, name).is_empty()
      or @world.origins(copier, folder, name).any(origin => {
        @world.files.has(origin + name)
          or (copier.source.follows_links
            and @world.file_links.get(origin + name) is some(file)
            and file != folder + name)
      })
  })
}

test "each file that no job copies and that has no original is reported, and only those" {
  set_time_limit(120s)
  var rng = random.new(each(1..5)), beside_copies = 0
  for _ in 0..300 {
    trial = trial_of(random_world(edit rng).crowded(edit rng)) else continue
    expect trial.found.other_gaps().all(gap => gap.contains("isn't settled"))
    if not trial.found.other_gaps().is_empty() { continue }
    var no_original = List<(Text, Text)>()
    for file in trial.world.files {
      (folder, name) = trial.world.as_file(file)
      if trial.is_safe(folder, name) { continue }
      expect trial.warns_of(folder, name)
      if trial.covers(folder, name) { no_original.push((folder, name)) }
    }

    listed = trial.report.regions.flat_map(region => region.no_original)
    expect listed.map(file => trial.world.as_file(file)).sorted() == no_original.sorted()
    beside_copies += listed.size
  }

  expect beside_copies > 50
}

// All that a report has found, without its counts of files.
fn findings(report: Report) -> List<Text> {
  uncovered = report.regions.filter(region => region.is_uncovered).map(region => copy region.folder)
  repeated = report.regions.filter(region => region.is_repeated()).map(region => copy region.folder)
  left_out = report.regions.flat_map(region => region.left_out)
  no_original = report.regions.flat_map(region => region.no_original)
  [
    "{report.loops}",
    "{report.shared_destinations}",
    "{report.idle}",
    "{uncovered}",
    "{repeated}",
    "{left_out}",
    "{no_original}",
  ]
}

// One survey for each name that might be unreadable, and some with low limits.
fn World.hindered_surveys(self) -> List<Survey> {
  folders = @folders.keys()[1..]
  faults = folders.map(folder => "{folder} locked")
    + (folders + @files.keys() + @links.keys()).map(path => "{path} broken")
  faults.map(fault => @survey(faults: [fault])) + [1, 2, 4].map(limit => @survey(limit))
}

// Returns how many jobs were rightly said to lack a source.
fn World.check_hindered_idle(self) -> Int {
  var listed = 0
  made = @run_jobs(@copiers())
  for found in @hindered_surveys() {
    for job in @jobs {
      if found.idle.any(line => line.starts_with("job {job.name}: its source")) {
        expect not made.has(@real(job.source)) and not @is_away(job)
        listed += 1
      }

      if found.idle.any(line => line.starts_with("job {job.name}: its destination")) {
        expect @broken_link(made, job) is not none
      }
    }
  }

  listed
}

test "whatever can't be read or followed, no job that can work is listed as one that can't" {
  set_time_limit(120s)
  var rng = random.new(each(1..5)), listed = 0
  for _ in 0..150 { listed += random_world(edit rng).check_hindered_idle() }
  expect listed > 500
}

test "whatever can't be read or followed, a survey with no gap has all its findings" {
  set_time_limit(120s)
  var rng = random.new(each(1..5)), noticed = 0, harmless = 0
  for _ in 0..100 {
    world = random_world(edit rng)
    whole = Report.of(world.list().jobs, world.survey())
    if not whole.gaps.all(gap => is_about_replacing(gap)) { continue }

    for found in world.hindered_surveys() {
      report = Report.of(world.list().jobs, found)
      if report.verdict() is :incomplete {
        noticed += 1
      } else {
        expect findings(report) == findings(whole) and whole.gaps.is_empty()
        harmless += 1
      }
    }
  }

  expect noticed > 500 and harmless > 100
}

// The same world, with marks left only on the jobs that are chosen.
fn World.keeping_marks(self, is_kept: fn(WorldJob) -> Bool) -> World {
  World {
    ..self,
    jobs: @jobs.map(job => WorldJob { ..job, is_marked: job.is_marked and is_kept(job) }),
  }
}

test "with marked jobs, the survey still agrees with the model" {
  set_time_limit(120s)
  var rng = random.new(each(1..5)), away = 0, helped = 0, behind_links = 0
  for _ in 0..300 {
    trial = trial_of(random_world(edit rng).marked(edit rng)) else continue
    world = trial.world
    expect trial.report.jobs.map(job => job.is_away) == world.jobs.map(job => world.is_away(job))
    trial.check_idle()
    _ = trial.check_replacements(trial.replacements())
    if not trial.found.other_gaps().is_empty() { continue }
    trial.check_loops()
    trial.check_writers()
    expected = world.folders.keys().filter(folder => trial.expects(folder))
    for folder in expected { trial.check_journey(folder) }
    trial.check_cover(expected)

    plain = world.keeping_marks(_ => false)
    made = plain.run_jobs(plain.copiers())
    for job in world.jobs {
      source = world.real(job.source)
      if world.is_away(job) {
        away += 1
        if world.broken_link(trial.made, job) is not none { behind_links += 1 }
      } else if trial.made.has(source) and not made.has(source) {
        helped += 1
      }
    }
  }

  expect away > 50 and helped > 10 and behind_links > 0
}

// No job is called a writer of a folder that it has no path to.
fn Trial.check_written_by(self) {
  for region in @report.regions {
    folder = @world.as_folder(region.folder)
    for copier in @copiers.filter(it => region.written_by.has(it.job.name)) {
      expect not @world.paths_to(copier.destination, folder).is_empty()
    }
  }
}

test "once the jobs have copied their links, the survey still agrees with the model" {
  set_time_limit(120s)
  var rng = random.new(each(1..5)), unused = 0, replaced = 0
  for _ in 0..400 {
    trial = trial_of(random_world(edit rng).backed_up(edit rng)) else continue
    trial.check_idle()
    _ = trial.check_replacements(trial.replacements())
    if not trial.found.other_gaps().is_empty() { continue }
    trial.check_loops()
    trial.check_writers()
    trial.check_written_by()
    expected = trial.world.folders.keys().filter(folder => trial.expects(folder))
    for folder in expected { trial.check_journey(folder) }
    trial.check_cover(expected)

    for id, copier in trial.world.copiers(lasting: trial.world.links.keys()) {
      kept = trial.copiers[id].destination.unused
      unused += kept.size
      replaced += copier.destination.unused.count(path => not kept.has(path))
    }
  }

  expect unused > 100 and replaced > 5
}

test "whatever can't be read or followed, no job is listed that reads through a replaced link" {
  set_time_limit(120s)
  var rng = random.new(each(1..5)), listed = 0
  for _ in 0..50 {
    listed += random_world(edit rng).backed_up(edit rng).check_hindered_idle()
  }

  expect listed > 100
}

test "a mark changes nothing in the report while its source is there" {
  set_time_limit(120s)
  var rng = random.new(each(1..5)), plugged_in = 0
  for _ in 0..200 {
    world = random_world(edit rng).marked(edit rng)
    plain = world.keeping_marks(job => world.is_away(job))
    limit = if rng.below(4) == 0 { 3 } else { 100 }
    expect Report.of(world.list().jobs, world.survey(limit))
      == Report.of(plain.list().jobs, plain.survey(limit))
    plugged_in += world.jobs.count(job => job.is_marked and not world.is_away(job))
  }

  expect plugged_in > 50
}

test "whatever can't be read or followed, no job is listed that's away or reads what one makes" {
  set_time_limit(120s)
  var rng = random.new(each(1..5)), listed = 0
  for _ in 0..50 {
    listed += random_world(edit rng).marked(edit rng).check_hindered_idle()
  }

  expect listed > 100
}

// The job of each copy that's made of a file in the folder, or none if there's no telling.
fn Trial.copying_jobs(self, folder: Str) -> List<Text>? {
  region = @region_of(folder).0
  if region.is_endless or region.is_cut_short { return none }
  jobs = region.copies.filter(made => made.outcome is not :back).map(made => made.job)
  expect jobs.size == region.copy_count
  jobs.sorted()
}

test "the order of the jobs never changes how often a file is copied, or by which jobs" {
  set_time_limit(120s)
  var rng = random.new(each(1..5)), repeated = 0
  for _ in 0..100 {
    var world = World { ..random_world(edit rng), expected: ["/"] }
    world.jobs.truncate(1)
    ends = [world.jobs[0].source, world.jobs[0].destination, "/c/", "/d/", "/e/"]
    for id in 1..9 {
      world.jobs.push(plain_job("{id}", ends[rng.below(5)], ends[rng.below(5)]))
    }

    one = trial_of(world) else continue
    rng.shuffle(edit world.jobs)
    other = trial_of(world) else continue
    for folder in world.folders {
      jobs = one.copying_jobs(folder)
      expect jobs == other.copying_jobs(folder)
      if (jobs?.size else 0) > 3 { repeated += 1 }
    }
  }

  expect repeated > 20
}
