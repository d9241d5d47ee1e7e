// Compares loops, pairs of writers and overwrites with the model's.
import random
import ../jobs { Entry }
import ../report { SharedDestination }
import ./trial { Trial, plain_file, random_trial, trial_of }
import ./world { Copier, World, WorldJob, file_names, names, random_world }

// The folders at each way into a job's source, and those up to two names below.
fn Trial.starting_folders(self) -> Set<Text> {
  var folders = Set<Text>()
  for copier in @copiers {
    for path in copier.source.entrances.keys() + copier.destination.entrances.keys() {
      folders.add(@world.walk(copier.source.top, path, copier.source.follows_links))
    }
  }

  for _ in 0..2 {
    folders.extend(
      folders.keys().flat_map(folder => names.map(name => @world.as_folder(folder + name)))
    )
  }

  folders
}

pub fn check_loops(trial: Trial) {
  copiers = trial.open_copiers()
  is_endless =
    trial.starting_folders().any(folder => trial.world.reach(copiers, folder, plain_file) is none)
  expect is_endless == not trial.report.loops.is_empty()

  for found in trial.report.loops {
    var file = copy found.sample
    for step in found.steps {
      expect step.from == file and trial.copies(step.job, step.from, step.to)
      file = step.to
    }

    (folder, name) = trial.world.as_file(found.sample)
    on_loop = copiers.filter(copier => found.steps.any(step => step.job == copier.job.name))
    expect trial.world.reach(on_loop, folder, name) is none
  }
}

// The folders that exist now, and that the job copies a file of this name from into `landing`.
fn Trial.merged_into(self, copier: Copier, landing: Str, name: Str) -> List<Text> {
  Set.of(@world.origins(copier, landing, name)).keys().filter(it => @world.folders.has(it))
}

// The destinations at which the report calls this job both writers.
fn Trial.overwrites_by(self, job: WorldJob) -> List<SharedDestination> {
  @report.shared_destinations.filter(it => it.writers.all(step => step.job == job.name))
}

fn Trial.check_overwrites(self) {
  for copier in @open_copiers() {
    listed = @overwrites_by(copier.job)
    for shared in listed {
      (landing, name) = @world.as_file(shared.writers[0].to)
      origins = @merged_into(copier, landing, name).filter_map(folder => @path_to(folder))
      expect landing == @world.as_folder(shared.folder)
      expect shared.writers.map(it => it.from) == origins.map(it => it + name).sorted()[..2]
      expect listed.count(
        other => "{shared.folder}/".starts_with("{other.folder.trim_suffix("/")}/")
      ) == 1
    }

    // Wherever two files could meet, that folder or one above it is listed, on one of its mounts.
    for name in file_names {
      for landing in @world.folders.keys().flat_map(it => @world.landings(copier, it, name)) {
        if @merged_into(copier, landing, name).size < 2 { continue }
        paths =
          [landing] + @world.mounts.filter_map((at, real) => at + try landing.strip_prefix(real))
        expect listed.any(it => paths.any(path => path.starts_with(@world.as_folder(it.folder))))
      }
    }
  }
}

fn Trial.is_behind_lasting_link(self, file: Str) -> Bool {
  @world.links.any((at, _) => @world.as_file(file).0.starts_with(at) and not @made.has(at))
}

pub fn check_writers(trial: Trial) {
  copiers = trial.open_copiers()
  folders = trial.starting_folders().keys()
  var pairs = Set<List<Text>>()
  for name in file_names {
    landings =
      copiers.flat_map(copier => folders.flat_map(it => trial.world.landings(copier, it, name)))
    for landing in Set.of(landings) {
      writers = copiers.filter(copier => not trial.world.origins(copier, landing, name).is_empty())
      for at, second in writers {
        for first in writers[..at] { pairs.add([first.job.name, second.job.name]) }
      }
    }
  }

  shared = trial.report.shared_destinations
  between_jobs = shared.filter(it => it.writers[0].job != it.writers[1].job)
  expect Set.of(between_jobs.map(it => it.writers.map(step => step.job))) == pairs
  trial.check_overwrites()
  for destination in shared {
    expect destination.writers.all(step => trial.copies(step.job, step.from, step.to))
    expect destination.writers[0].to == destination.writers[1].to
    expect destination.writers.all(step => not trial.is_behind_lasting_link(step.from))
  }
}

// No job is called a writer of a folder that it has no path to.
pub fn check_written_by(trial: Trial) {
  for region in trial.report.regions {
    folder = trial.world.as_folder(region.folder)
    for copier in trial.copiers.filter(it => region.written_by.has(it.job.name)) {
      expect not trial.world.paths_to(copier.destination, folder).is_empty()
    }
  }
}

test "loops and writers agree with the model, when jobs follow links" {
  set_time_limit(120s)
  var rng = random.new(each(1..5)), with_loops = 0, with_writers = 0
  for _ in 0..500 {
    trial = random_trial(edit rng) else continue
    if not trial.is_settled() { continue }
    check_loops(trial)
    check_writers(trial)

    if not trial.report.loops.is_empty() { with_loops += 1 }
    if not trial.report.shared_destinations.is_empty() { with_writers += 1 }
  }

  expect 50 < with_loops < 350 and 50 < with_writers < 350
}

test "a job that would copy two folders onto one is listed, whatever the entries accept" {
  set_time_limit(120s)
  var rng = random.new(each(1..5)), overwrites = 0
  for _ in 0..300 {
    world = random_world(edit rng).merging()
    everyone = List.filled_by(world.jobs.size, id => Size(id))
    entry = Entry { folder: "/", terms: :shared(everyone), why: "meant" }
    trial = trial_of(World { ..world, entries: [entry] }) else continue
    if not trial.is_settled() { continue }
    trial.check_overwrites()
    overwrites += trial.report.shared_destinations.size
  }

  expect overwrites > 30
}
