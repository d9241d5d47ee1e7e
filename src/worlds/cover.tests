// Compares each folder's journey and cover, and each file's, with the model's.
import random
import ../atlas { shown }
import ./trial { Trial, plain_file, random_trial, trial_of }
import ./world { Copier, file_names, random_world }

// The folders in which the survey met this one. With a second mount, that needn't be its parent.
fn Trial.met_in(self, folder: Str) -> List<Text> {
  atlas = @found.atlas
  atlas.folders[1..]
    .filter(it => @world.as_folder(shown(atlas.place(it.real))) == folder)
    .map(it => @world.as_folder(shown(atlas.place(it.parent))))
}

// A folder ought to be covered if it's in a survey folder, if a job meets it in its source, or if
// the survey met it in some other way, inside one that ought to be.
fn Trial.expects(self, folder: Str) -> Bool {
  if @met_in(folder).any(parent => @expects(parent)) { return true }
  @world.expected.any(top => folder.starts_with(top)) or @copiers.any(copier => {
    @world.paths_to(copier.source, folder).any(path => meets(copier, path))
      or @world.mounts.any((at, original) => {
        (parent, name) = @world.as_file(at.trim_suffix("/"))
        original == folder
          and @world.paths_to(copier.source, parent).any(path => meets(copier, path + name))
      })
  })
}

// A job meets a folder that it excludes, but nothing below that.
fn meets(copier: Copier, path: Str) -> Bool {
  (parent, name) = path.trim_suffix("/").cut_last('/')
  name is none or not copier.job.rules.ignores(parent, true)
}

fn Trial.covers(self, folder: Str, name: Str) -> Bool {
  @open_copiers().any(copier => {
    not @world.landings(copier, folder, name).is_empty()
      or @world.origins(copier, folder, name).any(origin => @world.folders.has(origin))
  })
}

fn Trial.check_journey(self, folder: Str) {
  (region, rest) = @region_of(folder)
  reached = @world.reach(@open_copiers(), folder, plain_file)
  expect region.is_endless == (reached is none)
  expect region.copies.all(made => @copies(made.job, made.from, made.to))
  if reached is some(folders) {
    landings = region.copies.map(made => @world.as_folder("{made.to.cut_last('/').0}/{rest}"))
    expect folders == Set.of(landings + [Text(folder)])
  }
}

fn Trial.check_cover(self, expected: [Text]) {
  var left_out = Set<(Text, Text)>()
  for folder in expected {
    (region, rest) = @region_of(folder)
    held = file_names.filter(name => @world.files.has(folder + name))
    if @covers(folder, plain_file) {
      expect not region.is_uncovered
      for name in held {
        if not @covers(folder, name) { left_out.add((folder, name)) }
      }
    } else {
      // A folder that holds only other regions has nothing to lose.
      expect region.is_uncovered or (held.is_empty() and rest == "" and region.is_one_folder)
    }
  }

  listed = @report.regions.flat_map(region => region.left_out)
  expect Set.of(listed.map(file => @world.as_file(file))) == left_out
}

fn Trial.expected_folders(self) -> List<Text> { @world.folders.keys().filter(it => @expects(it)) }

pub fn check_journeys_and_cover(trial: Trial) {
  expected = trial.expected_folders()
  for folder in expected { trial.check_journey(folder) }
  trial.check_cover(expected)
}

// Whether the file is listed, or the nearest region at or above its folder is called uncovered.
fn Trial.warns_of(self, folder: Str, name: Str) -> Bool {
  listed = @report.regions.flat_map(region => region.left_out + region.no_original)
  if listed.any(file => @world.as_file(file) == (folder, name)) { return true }

  // Where a folder is mounted twice, that may be by either of its paths.
  above = @report.regions.filter(region => folder.starts_with(@world.as_folder(region.folder)))
  if above.max_by(it => @world.as_folder(it.folder).size)?.is_uncovered == true { return true }

  var met = Text(folder)
  while @path_to(met) is none { met = met.trim_suffix("/").cut_last('/').0 + "/" }
  @region_of(met).0.is_uncovered
}

// Whether a job copies the file, or would copy another file that exists now onto it.
fn Trial.is_safe(self, folder: Str, name: Str) -> Bool {
  @open_copiers().any(copier => {
    not @world.landings(copier, folder, name).is_empty()
      or @world.origins(copier, folder, name).any(origin => {
        @world.files.has(origin + name)
          or (copier.source.follows_links
            and @world.file_links.get(origin + name) is some(file)
            and file != folder + name)
      })
  })
}

test "each folder's journey and cover agree with the model, when jobs follow links" {
  set_time_limit(120s)
  var rng = random.new(each(1..5)), covered = 0, uncovered = 0, left_out = 0
  for _ in 0..500 {
    trial = random_trial(edit rng) else continue
    if not trial.is_settled() { continue }
    check_journeys_and_cover(trial)

    covered += trial.expected_folders().count(folder => trial.covers(folder, plain_file))
    uncovered += trial.report.regions.count(region => region.is_uncovered)
    left_out += trial.report.regions.sum(region => region.left_out.size)
  }

  expect covered > 500 and uncovered > 200 and left_out > 5
}

test "a file in a source that has no copy and isn't one is reported, however it's excluded" {
  set_time_limit(120s)
  var rng = random.new(each(1..5)), reported = 0
  for _ in 0..1000 {
    trial = random_trial(edit rng) else continue
    if not trial.is_settled() { continue }
    for file in trial.world.files {
      (folder, name) = trial.world.as_file(file)
      if not trial.copiers.any(copier => folder.starts_with(copier.source.top)) { continue }
      if trial.covers(folder, name) { continue }
      expect trial.warns_of(folder, name)
      reported += 1
    }
  }

  expect reported > 100
}

test "each file that no job copies and that has no original is reported, and only those" {
  set_time_limit(120s)
  var rng = random.new(each(1..5)), beside_copies = 0
  for _ in 0..300 {
    trial = trial_of(random_world(edit rng).crowded(edit rng)) else continue
    expect trial.other_gaps().all(gap => gap.contains("isn't settled"))
    if not trial.is_settled() { continue }
    var no_original = List<(Text, Text)>()
    for file in trial.world.files {
      (folder, name) = trial.world.as_file(file)
      if trial.is_safe(folder, name) { continue }
      expect trial.warns_of(folder, name)
      if trial.covers(folder, name) { no_original.push((folder, name)) }
    }

    listed = trial.report.regions.flat_map(region => region.no_original)
    expect listed.map(file => trial.world.as_file(file)).sorted() == no_original.sorted()
    beside_copies += listed.size
  }

  expect beside_copies > 50
}
