// Compares whole surveys with the model in world.tests.
import random
import ./survey { Survey }
import ./world { Copier, World, WorldJob, random_world }

// A world with its survey, and the folders that the model's jobs make in it.
data Trial { world: World, copiers: List<Copier>, made: Set<Text>, found: Survey }

// Returns none if a link leads back into a folder above it.
fn random_trial(edit rng: random.Rng) -> Trial? {
  world = random_world(edit rng)
  copiers = world.copiers()
  found = world.survey()
  if copiers.any(copier => copier.has_circle()) {
    // The survey may go around once more by the other mount, and be stopped there by an exclusion.
    expect found.gaps.any(gap => gap.contains("leads back into")) or not world.mounts.is_empty()
    return none
  }

  made = world.run_jobs(copiers)
  Trial { world, copiers, made, found }
}

fn Trial.faults(self, job: WorldJob) -> List<Text> {
  var lines = List<Text>()
  source = @world.real(job.source)
  if not @made.has(source) {
    lines.push("job {job.name}: its source {source} doesn't exist")
  }

  if @world.broken_link(@made, job) is some(link) {
    lines.push("job {job.name}: its destination is behind the broken link {link}")
  }

  lines
}

// A line of the survey, with each path as the model spells it.
fn World.respell(self, line: Str) -> Text {
  line.words()
    .map(word => if word.starts_with("/") { @as_folder(word) } else { Text(word) })
    .join(" ")
}

fn Trial.check_idle(self) {
  listed =
    @found.idle.filter(line => not line.ends_with("itself")).map(line => @world.respell(line))
  faults = @world.jobs.flat_map(job => @faults(job))
  expect listed == faults.filter(line => listed.has(line))

  // Only a loop can take the search to its limit, and each fault that it hides is then a gap.
  expect @found.gaps.all(gap => gap.contains("isn't settled") and @found.loops.size > 0)
  expect Set.of(@found.gaps.map(gap => gap.cut(':').0))
    == Set.of(faults.filter(line => not listed.has(line)).map(line => line.cut(':').0))
}

// How many sources are made, or aren't, only because some job follows links.
fn Trial.sources_that_links_decide(self) -> Int {
  var plain = copy @world
  for edit job in plain.jobs {
    (job.follows_source_links, job.follows_destination_links) = (false, false)
  }

  made = plain.run_jobs(plain.copiers())
  @copiers.count(copier => made.has(copier.source.top) != @made.has(copier.source.top))
}

test "exactly the jobs that can't work are listed, when jobs follow links" {
  set_time_limit(120s)
  var rng = random.new(each(1..5)), decided_by_links = 0, broken_links = 0, tangles = 0
  for _ in 0..500 {
    trial = random_trial(edit rng) else continue
    trial.check_idle()
    decided_by_links += trial.sources_that_links_decide()
    broken_links += trial.world.jobs.count(
      job => trial.world.broken_link(trial.made, job) is not none
    )
    if not trial.found.gaps.is_empty() { tangles += 1 }
  }

  expect decided_by_links > 20 and broken_links > 10 and tangles <= 8
}
