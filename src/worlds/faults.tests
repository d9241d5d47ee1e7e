// Compares the jobs that are said not to work with the model's.
import random
import ./trial { Trial, random_trial }
import ./world { WorldJob }

fn Trial.faults(self, job: WorldJob) -> List<Text> {
  var lines = List<Text>()
  source = @world.real(job.source)
  if not @made.has(source) and not @world.is_away(job) {
    lines.push("job {job.name}: its source {source} doesn't exist")
  }

  if @world.broken_link(@made, job) is some(link) {
    lines.push("job {job.name}: its destination is behind the broken link {link}")
  }

  lines
}

pub fn check_idle(trial: Trial) {
  listed = trial.found.idle
    .filter(line => not line.ends_with("itself"))
    .map(line => trial.world.respell(line))
  faults = trial.world.jobs.flat_map(job => trial.faults(job))
  expect listed == faults.filter(line => listed.has(line))

  // Only a loop can take the search to its limit, and each fault that it hides is then a gap.
  expect trial.other_gaps().all(gap => gap.contains("isn't settled") and trial.found.loops.size > 0)
  expect Set.of(trial.other_gaps().map(gap => gap.cut(':').0))
    == Set.of(faults.filter(line => not listed.has(line)).map(line => line.cut(':').0))
}

// How many sources are made, or aren't, only because some job follows links.
fn Trial.sources_that_links_decide(self) -> Int {
  var plain = copy @world
  for edit job in plain.jobs {
    (job.follows_source_links, job.follows_destination_links) = (false, false)
  }

  made = plain.run_jobs(plain.copiers())
  @copiers.count(copier => made.has(copier.source.top) != @made.has(copier.source.top))
}

test "exactly the jobs that can't work are listed, when jobs follow links" {
  set_time_limit(120s)
  var rng = random.new(each(1..5)), decided_by_links = 0, broken_links = 0, tangles = 0
  for _ in 0..500 {
    trial = random_trial(edit rng) else continue
    check_idle(trial)
    decided_by_links += trial.sources_that_links_decide()
    broken_links += trial.world.jobs.count(
      job => trial.world.broken_link(trial.made, job) is not none
    )
    if not trial.is_settled() { tangles += 1 }
  }

  expect decided_by_links > 20 and broken_links > 10 and tangles <= 8
}
