// Surveys random worlds with and without entries. A model says how the two reports should differ.
// It goes only by the text of the plain report.
import random
import ../atlas { shown }
import ../jobs { Entry, EntryKind, Terms }
import ../pattern { Pattern }
import ../report { RegionReport, Report, SharedDestination }
import ../survey { Survey }
import ./drawing { rules_of }
import ./world { World, WorldJob, random_exclusion, random_world }

// An empty list is one that isn't given. A job's name is its position.
data ModelEntry {
  kind: EntryKind,
  folder: Text,
  times: Int,
  jobs: List<Size>,
  patterns: List<Text>,
}

fn random_entry(edit rng: random.Rng, world: World) -> ModelEntry {
  path = world.random_path(edit rng)
  folder = match rng.below(4) {
    0 => Text("/")
    1 => path
    else => "/{path[1..].cut('/').0}/"
  }

  ModelEntry {
    kind: EntryKind.all[rng.below(3)],
    folder,
    times: 2 + rng.below(3),
    jobs: List.filled_by(world.jobs.size, id => Size(id)).filter(_ => rng.below(3) > 0),
    patterns: List.filled_by(rng.below(3), _ => random_exclusion(edit rng)),
  }
}

fn ModelEntry.entry(self) -> Entry {
  patterns = @patterns.map(text => Pattern.parse(text))
  terms: Terms = match @kind {
    :repeated => :repeated(@times, if @jobs.is_empty() { none } else { @jobs })
    :shared => :shared(@jobs)
    :uncovered => :uncovered(if patterns.is_empty() { none } else { patterns })
  }

  Entry { folder: @folder, terms, why: "meant" }
}

fn ModelEntry.names(self, job: Str) -> Bool { @jobs.any(id => "{id}" == job) }

// The rest of a path in the report, after it has passed the entry's real folder.
fn ModelEntry.rest_of(self, world: World, path: Str) -> Text? {
  for at, byte in path.bytes {
    if byte == '/' and world.as_folder(path[..at]) == world.real(@folder) { return path[at + 1..] }
  }

  none
}

fn ModelEntry.takes_in(self, world: World, path: Str) -> Bool {
  rest = @rest_of(world, path) else return false
  @kind is :uncovered
    and (@patterns.is_empty()
      or (rest != "" and rules_of(@patterns).ignores(rest, rest.ends_with("/"))))
}

fn ModelEntry.accepts_region(self, world: World, region: RegionReport) -> Bool {
  folder = region.folder.trim_suffix("/") + "/"
  if region.is_uncovered { return @takes_in(world, folder) }
  copies = region.copies.filter(made => made.outcome is not :back)
  @kind is :repeated
    and @rest_of(world, folder) is not none
    and 2 <= copies.size <= @times
    and not (region.is_endless or region.is_cut_short)
    and (@jobs.is_empty() or copies.all(made => @names(made.job)))
}

fn ModelEntry.accepts_pair(self, world: World, pair: SharedDestination) -> Bool {
  @kind is :shared
    and @rest_of(world, pair.folder + "/") is not none
    and pair.writers[0].job != pair.writers[1].job
    and pair.writers.all(step => @names(step.job))
}

// The plain report, with only what the entries accept taken out of it.
fn without_accepted(world: World, plain: Report, entries: [ModelEntry]) -> Report {
  var report = copy plain
  report.shared_destinations.retain(pair => not entries.any(it => it.accepts_pair(world, pair)))
  for edit region in report.regions {
    region.is_accepted = entries.any(it => it.accepts_region(world, region))
    region.left_out.retain(file => not entries.any(it => it.takes_in(world, file)))
    region.no_original.retain(file => not entries.any(it => it.takes_in(world, file)))
  }

  report
}

fn report_of(world: World, limit: Int) -> Report {
  Report.of(world.list().jobs, world.survey(limit))
}

test "entries take out just what the model's would, and change nothing else" {
  set_time_limit(120s)
  var rng = random.new(each(1..5)), repeated = 0, uncovered = 0, files = 0, pairs = 0
  for _ in 0..250 {
    world = random_world(edit rng).crowded(edit rng)
    entries = List.filled_by(6, _ => random_entry(edit rng, world))
    limit = if rng.below(4) == 0 { 3 } else { 100 }
    plain = report_of(world, limit)
    report = report_of(World { ..world, entries: entries.map(it => it.entry()) }, limit)
    expect Report { ..report, accepted: [] } == without_accepted(world, plain, entries)

    listed = plain.regions.flat_map(region => region.left_out + region.no_original)
    for at, entry in entries {
      told = report.accepted[at]
      regions = plain.regions.filter(region => entry.accepts_region(world, region))
      expect told.kind == entry.kind and world.as_folder(told.folder) == world.real(entry.folder)
      expect told.regions == regions.map(region => region.folder)
      expect told.files == listed.filter(file => entry.takes_in(world, file))
      expect told.pairs == plain.shared_destinations.filter(pair => entry.accepts_pair(world, pair))

      repeated += regions.count(region => not region.is_uncovered)
      uncovered += regions.count(region => region.is_uncovered)
      files += told.files.size
      pairs += told.pairs.size
    }
  }

  expect repeated > 20 and uncovered > 100 and files > 10 and pairs > 10
}

// Whether the entry's real folder is at, above or below the job's missing source. It may be above
// by way of any mount on which the survey met the last folder there is on the way to that source.
fn ModelEntry.touches_source_of(self, world: World, found: Survey, job: WorldJob) -> Bool {
  (folder, source) = (world.real(@folder), world.real(job.source))
  if folder.starts_with(source) { return true }
  last = world.folders.keys().filter(it => source.starts_with(it)).max_by(it => it.size)
    else panic("the root exists")
  met = List.filled_by(found.atlas.folders.size, id => shown(found.atlas.names_to(id)))
  met.filter(path => world.as_folder(path) == last).any(path => {
    @rest_of(world, "{path.trim_suffix("/")}/{source[last.size..]}") is not none
  })
}

test "an entry that accepts nothing is a finding, unless it's for copies from a source that's away" {
  set_time_limit(120s)
  var rng = random.new(each(1..5)), excused = 0, blamed = 0
  for _ in 0..100 {
    world = random_world(edit rng).marked(edit rng)
    entries = List.filled_by(12, _ => random_entry(edit rng, world))
    found = World { ..world, entries: entries.map(it => it.entry()) }.survey(100)
    report = Report.of(world.list().jobs, found)
    away = world.jobs.filter(job => world.is_away(job))
    for at, entry in entries {
      told = report.accepted[at]
      is_excused = entry.kind is :repeated and away.any(job => {
        (entry.jobs.is_empty() or entry.names(job.name))
          and entry.touches_source_of(world, found, job)
      })

      is_empty = told.accepts_nothing() and entry.kind is not :uncovered
      expect told.is_finding() == (is_empty and not is_excused)
      if is_empty and is_excused { excused += 1 }
      if is_empty and not is_excused and not away.is_empty() { blamed += 1 }
    }
  }

  expect excused > 30 and blamed > 100
}
