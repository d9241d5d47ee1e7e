// Compares the jobs that are said to copy nothing with a model that runs the jobs on a set of
// folders until nothing changes. These worlds are plainer than those in world.tests, with only two
// links at the top, and longer chains of jobs.
import random
import ../fake_ground { FakeGround }
import ../ground { Ground }
import ../helpers { job_of, place, survey_of }
import ../survey { Survey }
import ./drawing { deepest_in_chains, make_folders, pick, random_folder, rules_of }

// Each path begins and ends with a slash.
data ModelJob { name: Text, source: Text, destination: Text, exclude: List<Text> }

// A link's target may pass through a later link, but not an earlier one.
data World { folders: Set<Text>, links: List<(Text, Text)>, jobs: List<ModelJob> }

const names: List<Text> = ["a", "b", "c"]
const exclusions: List<Text> = ["a", "b/", "/a", "/b", "/c/", "/*/a", "/a/*", "/b/**/a"]

fn random_path(edit rng: random.Rng, links: [Str]) -> Text {
  if rng.below(4) > 0 { return random_folder(edit rng, names) }
  link = links[rng.below(links.size)]
  "{link}{["", "a/", "b/"][rng.below(3)]}"
}

fn random_world(edit rng: random.Rng) -> World {
  var world = World { folders: Set(), links: [], jobs: [] }
  for _ in 0..4 {
    make_folders(edit world.folders, random_folder(edit rng, names))
  }

  world.links.push(("/l/", random_path(edit rng, ["/m/"])))
  world.links.push(("/m/", random_folder(edit rng, names)))
  for number in 0..1 + rng.below(7) {
    source = random_path(edit rng, ["/l/", "/m/"])
    destination = random_path(edit rng, ["/l/", "/m/"])
    exclude = List.filled_by(rng.below(2), _ => pick(edit rng, exclusions))
    world.jobs.push(ModelJob { name: "{number}", source, destination, exclude })
  }

  world
}

// Where a path leads, and the links that it passes.
fn World.resolve(self, path: Str) -> (Text, List<Text>) {
  var real = Text(path), passed = List<Text>()
  for (link, target) in @links {
    if not real.starts_with(link) { continue }
    real = target + real[link.size..]
    passed.push(link)
  }

  (real, passed)
}

fn World.real(self, path: Str) -> Text { @resolve(path).0 }

// The link at which `mkdir -p` would fail, given these folders.
fn World.broken_link(self, folders: Set<Text>, job: ModelJob) -> Text? {
  @resolve(job.destination).1.first_where(link => not folders.has(@real(link)))
}

// The folders that there are once the jobs have made all that they can.
fn World.run_jobs(self) -> Set<Text> {
  var folders = copy @folders
  loop {
    count = folders.size
    for job in @jobs {
      (source, destination) = (@real(job.source), @real(job.destination))
      if not folders.has(source) or @broken_link(folders, job) is not none { continue }
      make_folders(edit folders, destination)
      rules = rules_of(job.exclude)
      for folder in folders.keys() {
        rest = folder.strip_prefix(source) else continue
        landing = destination + rest
        if landing.count("/") <= deepest_in_chains + 1 and not rules.ignores(rest, true) {
          folders.add(landing)
        }
      }
    }

    if folders.size == count { return folders }
  }
}

fn World.survey(self, limit: Int = 10_000, locked: [Text] = []) -> Survey {
  jobs = @jobs.map(job => job_of(job.name, job.source, job.destination, job.exclude.join(" ")))
  lines = @folders.keys()
    + @links.map(((link, target)) => "{link} -> {target}")
    + locked.map(folder => "{folder} locked")
  with Ground = FakeGround.new(lines.map(line => line[..])) {
    survey_of(jobs, limit: limit, base: "")
  }
}

fn World.faults(self, made: Set<Text>, job: ModelJob) -> List<Text> {
  var lines = List<Text>()
  source = @real(job.source)
  if not made.has(source) {
    lines.push("job {job.name}: its source {source.trim_suffix("/")} doesn't exist")
  }

  if @broken_link(made, job) is some(link) {
    lines.push("job {job.name}: its destination is behind the broken link {link.trim_suffix("/")}")
  }

  lines
}

fn check_idle(world: World, made: Set<Text>, found: Survey) {
  listed = found.idle.filter(line => not line.ends_with("onto itself"))
  faults = world.jobs.flat_map(job => world.faults(made, job))
  if found.gaps.is_empty() {
    expect listed == faults
    return
  }

  // Only a loop can take the search to its limit, and each fault that it hides is then a gap.
  expect found.loops.size > 0 and listed == faults.filter(line => listed.has(line))
  expect found.gaps.all(gap => gap.contains("isn't settled"))
  expect Set.of(found.gaps.map(gap => gap.cut(':').0))
    == Set.of(faults.filter(line => not listed.has(line)).map(line => line.cut(':').0))
}

// Only the jobs with a way to their destination move files, or cover anything.
fn check_cover(world: World, made: Set<Text>, found: Survey) {
  open = world.jobs.filter(job => world.broken_link(made, job) is none)
  moving = open.filter(job => world.real(job.source) != world.real(job.destination))
  expect found.network.legs.map(leg => "{leg.job}") == moving.map(job => job.name)

  ends = moving.flat_map(job => [world.real(job.source), world.real(job.destination)])
  for source in world.jobs.map(job => world.real(job.source)) {
    if not world.folders.has(source) or ends.any(end => source.starts_with(end)) { continue }
    region = found.regions.last_where(it => place(source).starts_with(it.folder))
    expect region?.is_uncovered == true
  }
}

test "exactly the jobs that can't work are listed, in small worlds" {
  set_time_limit(120s)
  var rng = random.new(each(1..5)), tangles = 0
  var early_jobs = 0, dead_jobs = 0, broken_links = 0, mended_links = 0
  for _ in 0..500 {
    world = random_world(edit rng)
    made = world.run_jobs()
    found = world.survey()
    check_idle(world, made, found)
    check_cover(world, made, found)

    if not found.gaps.is_empty() { tangles += 1 }
    for job in world.jobs {
      if not made.has(world.real(job.source)) {
        dead_jobs += 1
      } else if not world.folders.has(world.real(job.source)) {
        early_jobs += 1
      }

      if world.broken_link(made, job) is not none {
        broken_links += 1
      } else if world.broken_link(world.folders, job) is not none {
        mended_links += 1
      }
    }
  }

  expect early_jobs > 50 and dead_jobs > 50 and broken_links > 50 and mended_links > 5
  expect tangles <= 2
}

test "a low limit or a locked folder can turn a fault into a gap, but never makes one up" {
  set_time_limit(120s)
  var rng = random.new(each(1..5))
  for _ in 0..250 {
    world = random_world(edit rng)
    made = world.run_jobs()
    locked = world.folders.keys()[1 + rng.below(world.folders.size - 1)]
    for found in [world.survey(limit: 1 + rng.below(4)), world.survey(locked: [locked])] {
      for job in world.jobs {
        faults = world.faults(made, job)
        owner = "job {job.name}:"
        listed = found.idle.filter(line => line.starts_with(owner) and not line.ends_with("itself"))

        // If one link is unsettled, a later one may be named, so this leaves out the paths.
        expect listed.all(line => faults.any(fault => fault.cut('/').0 == line.cut('/').0))
        expect listed == faults or found.gaps.any(gap => gap.starts_with(owner))
      }
    }
  }
}
