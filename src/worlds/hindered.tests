// Surveys each world again with one name unreadable, or with a low limit.
import random
import ../report { Report }
import ../survey { Survey }
import ./trial { is_about_replacing }
import ./world { World, random_world }

// All that a report has found, without its counts of files.
fn findings(report: Report) -> List<Text> {
  uncovered = report.regions.filter(region => region.is_uncovered).map(region => copy region.folder)
  repeated = report.regions.filter(region => region.is_repeated()).map(region => copy region.folder)
  left_out = report.regions.flat_map(region => region.left_out)
  no_original = report.regions.flat_map(region => region.no_original)
  [
    "{report.loops}",
    "{report.shared_destinations}",
    "{report.idle}",
    "{uncovered}",
    "{repeated}",
    "{left_out}",
    "{no_original}",
  ]
}

// One survey for each name that might be unreadable, and some with low limits.
fn World.hindered_surveys(self) -> List<Survey> {
  folders = @folders.keys()[1..]
  faults = folders.map(folder => "{folder} locked")
    + (folders + @files.keys() + @links.keys()).map(path => "{path} broken")
  faults.map(fault => @survey(faults: [fault])) + [1, 2, 4].map(limit => @survey(limit))
}

// Returns how many jobs were rightly said to lack a source.
fn World.check_hindered_idle(self) -> Int {
  var listed = 0
  made = @run_jobs(@copiers())
  for found in @hindered_surveys() {
    for job in @jobs {
      if found.idle.any(line => line.starts_with("job {job.name}: its source")) {
        expect not made.has(@real(job.source)) and not @is_away(job)
        listed += 1
      }

      if found.idle.any(line => line.starts_with("job {job.name}: its destination")) {
        expect @broken_link(made, job) is not none
      }
    }
  }

  listed
}

test "whatever can't be read or followed, no job that can work is listed as one that can't" {
  set_time_limit(120s)
  var rng = random.new(each(1..5)), listed = 0
  for _ in 0..150 { listed += random_world(edit rng).check_hindered_idle() }
  expect listed > 500
}

test "whatever can't be read or followed, a survey with no gap has all its findings" {
  set_time_limit(120s)
  var rng = random.new(each(1..5)), noticed = 0, harmless = 0
  for _ in 0..100 {
    world = random_world(edit rng)
    whole = Report.of(world.list().jobs, world.survey())
    if not whole.gaps.all(gap => is_about_replacing(gap)) { continue }

    for found in world.hindered_surveys() {
      report = Report.of(world.list().jobs, found)
      if report.verdict() is :incomplete {
        noticed += 1
      } else {
        expect findings(report) == findings(whole) and whole.gaps.is_empty()
        harmless += 1
      }
    }
  }

  expect noticed > 500 and harmless > 100
}

test "whatever can't be read or followed, no job is listed that reads through a replaced link" {
  set_time_limit(120s)
  var rng = random.new(each(1..5)), listed = 0
  for _ in 0..50 {
    listed += random_world(edit rng).backed_up(edit rng).check_hindered_idle()
  }

  expect listed > 100
}

test "whatever can't be read or followed, no job is listed that's away or reads what one makes" {
  set_time_limit(120s)
  var rng = random.new(each(1..5)), listed = 0
  for _ in 0..50 {
    listed += random_world(edit rng).marked(edit rng).check_hindered_idle()
  }

  expect listed > 100
}
