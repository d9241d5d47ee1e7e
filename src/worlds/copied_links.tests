// Worlds in which the jobs have already copied their links.
import random
import ./everything { check_everything }
import ./trial { trial_of }
import ./world { random_world }

test "the survey agrees with the model once the jobs have copied their links" {
  set_time_limit(120s)
  var rng = random.new(each(1..5)), unused = 0, replaced = 0
  for _ in 0..400 {
    trial = trial_of(random_world(edit rng).backed_up(edit rng)) else continue
    check_everything(trial)
    if not trial.is_settled() { continue }

    for id, copier in trial.world.copiers(lasting: trial.world.links.keys()) {
      kept = trial.copiers[id].destination.unused
      unused += kept.size
      replaced += copier.destination.unused.count(path => not kept.has(path))
    }
  }

  expect unused > 100 and replaced > 5
}
