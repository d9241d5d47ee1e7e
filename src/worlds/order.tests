// Surveys each world again with its jobs shuffled.
import random
import ./trial { Trial, trial_of }
import ./world { World, plain_job, random_world }

// The job of each copy that's made of a file in the folder, or none if there's no telling.
fn Trial.copying_jobs(self, folder: Str) -> List<Text>? {
  region = @region_of(folder).0
  if region.is_endless or region.is_cut_short { return none }
  jobs = region.copies.filter(made => made.outcome is not :back).map(made => made.job)
  expect jobs.size == region.copy_count
  jobs.sorted()
}

test "the order of the jobs never changes how often a file is copied, or by which jobs" {
  set_time_limit(120s)
  var rng = random.new(each(1..5)), repeated = 0
  for _ in 0..100 {
    var world = World { ..random_world(edit rng), expected: ["/"] }
    world.jobs.truncate(1)
    ends = [world.jobs[0].source, world.jobs[0].destination, "/c/", "/d/", "/e/"]
    for id in 1..9 {
      world.jobs.push(plain_job("{id}", ends[rng.below(5)], ends[rng.below(5)]))
    }

    one = trial_of(world) else continue
    rng.shuffle(edit world.jobs)
    other = trial_of(world) else continue
    for folder in world.folders {
      jobs = one.copying_jobs(folder)
      expect jobs == other.copying_jobs(folder)
      if (jobs?.size else 0) > 3 { repeated += 1 }
    }
  }

  expect repeated > 20
}
