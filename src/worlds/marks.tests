// Worlds in which some jobs are marked as having a removable source.
import random
import ../report { Report }
import ./everything { check_everything }
import ./trial { trial_of }
import ./world { World, WorldJob, random_world }

// The same world, with marks left only on the jobs that are chosen.
fn World.keeping_marks(self, is_kept: fn(WorldJob) -> Bool) -> World {
  World {
    ..self,
    jobs: @jobs.map(job => WorldJob { ..job, is_marked: job.is_marked and is_kept(job) }),
  }
}

test "the survey agrees with the model when jobs are marked as removable" {
  set_time_limit(120s)
  var rng = random.new(each(1..5)), away = 0, helped = 0, behind_links = 0
  for _ in 0..300 {
    trial = trial_of(random_world(edit rng).marked(edit rng)) else continue
    world = trial.world
    expect trial.report.jobs.map(job => job.is_away) == world.jobs.map(job => world.is_away(job))
    check_everything(trial)
    if not trial.is_settled() { continue }

    plain = world.keeping_marks(_ => false)
    made = plain.run_jobs(plain.copiers())
    for job in world.jobs {
      source = world.real(job.source)
      if world.is_away(job) {
        away += 1
        if world.broken_link(trial.made, job) is not none { behind_links += 1 }
      } else if trial.made.has(source) and not made.has(source) {
        helped += 1
      }
    }
  }

  expect away > 50 and helped > 10 and behind_links > 0
}

test "marking a job as removable changes nothing in the report while its source is there" {
  set_time_limit(120s)
  var rng = random.new(each(1..5)), plugged_in = 0
  for _ in 0..200 {
    world = random_world(edit rng).marked(edit rng)
    plain = world.keeping_marks(job => world.is_away(job))
    limit = if rng.below(4) == 0 { 3 } else { 100 }
    expect Report.of(world.list().jobs, world.survey(limit))
      == Report.of(plain.list().jobs, plain.survey(limit))
    plugged_in += world.jobs.count(job => job.is_marked and not world.is_away(job))
  }

  expect plugged_in > 50
}
