// Every comparison with the model, for a kind of world that could upset any of them.
import ./cover { check_journeys_and_cover }
import ./faults { check_idle }
import ./loops_and_writers { check_loops, check_writers, check_written_by }
import ./replacements { check_replacements, model_replacements }
import ./trial { Trial }

pub fn check_everything(trial: Trial) {
  check_idle(trial)
  _ = check_replacements(trial, model_replacements(trial))
  if not trial.is_settled() { return }
  check_loops(trial)
  check_writers(trial)
  check_written_by(trial)
  check_journeys_and_cover(trial)
}
