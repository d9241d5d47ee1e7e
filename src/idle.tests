// Compares the jobs that are said to copy nothing with a model that runs the jobs on a set of
// folders until nothing changes. It leaves the exclusions to the library's gitignore rules.
import glob
import random
import ./fake_ground { FakeGround }
import ./ground { Ground }
import ./helpers { job_of }
import ./jobs { JobList }
import ./survey { Survey }

// Each path begins and ends with a slash.
data ModelJob { name: Text, source: Text, destination: Text, exclude: List<Text> }

data World { folders: Set<Text>, jobs: List<ModelJob> }

// Loops nest folders without end, so the model stops at twice the depth of any path in the list.
const deepest = 6

const exclusions: List<Text> = ["a", "b/", "/a", "/b", "/c/", "/*/a", "/a/*", "/b/**/a"]

fn random_folder(edit rng: random.Rng) -> Text {
  depth = 1 + rng.below(3)
  "/" + List.filled_by(depth, _ => Text(["a/", "b/", "c/"][rng.below(3)])).join("")
}

fn make_folders(edit folders: Set<Text>, path: Str) {
  for at, byte in path.bytes {
    if byte == '/' { folders.add(path[..at + 1]) }
  }
}

fn random_world(edit rng: random.Rng) -> World {
  var world = World { folders: Set(), jobs: [] }
  for _ in 0..4 { make_folders(edit world.folders, random_folder(edit rng)) }
  for number in 0..1 + rng.below(7) {
    source = random_folder(edit rng)
    destination = random_folder(edit rng)
    exclude = List.filled_by(rng.below(2), _ => exclusions[rng.below(exclusions.size)])
    world.jobs.push(ModelJob { name: "{number}", source, destination, exclude })
  }

  world
}

// The folders that there are once the jobs have made all that they can.
fn World.run_jobs(self) -> Set<Text> {
  var folders = copy @folders
  loop {
    count = folders.size
    for job in @jobs {
      if not folders.has(job.source) { continue }
      make_folders(edit folders, job.destination)
      rules = glob.parse_gitignore(job.exclude.join("\n"))
      for folder in folders.keys() {
        rest = folder.strip_prefix(job.source) else continue
        landing = job.destination + rest
        if landing.count("/") <= deepest + 1 and not rules.ignores(rest, true) {
          folders.add(landing)
        }
      }
    }

    if folders.size == count { return folders }
  }
}

fn World.survey(self) -> Survey {
  jobs = @jobs.map(job => job_of(job.name, job.source, job.destination, job.exclude.join(" ")))
  with Ground = FakeGround.new(@folders.keys().map(folder => folder[..])) {
    Survey.of(JobList { jobs }, "", 10_000)
  }
}

fn ModelJob.is_unsettled_in(self, found: Survey) -> Bool {
  found.gaps.any(gap => gap.starts_with("job {@name}: it isn't settled"))
}

test "exactly the jobs that can't work are listed, in small worlds" {
  set_time_limit(120s)
  var rng = random.new(each(1..5)), early_jobs = 0, dead_jobs = 0, tangles = 0
  for _ in 0..250 {
    world = random_world(edit rng)
    made = world.run_jobs()
    dead = world.jobs.filter(job => not made.has(job.source))
    found = world.survey()

    // Only a loop can take the search to its limit, and the dead job is then a gap.
    settled = dead.filter(job => found.loops.is_empty() or not job.is_unsettled_in(found))
    expect found.gaps.size == dead.size - settled.size
    expect found.idle.filter(line => not line.ends_with("onto itself")) == settled.map(
      job => "job {job.name}: its source {job.source.trim_suffix("/")} doesn't exist"
    )
    if not found.gaps.is_empty() { tangles += 1 }
    dead_jobs += dead.size
    early_jobs += world.jobs.count(job => not world.folders.has(job.source)) - dead.size
  }

  expect early_jobs > 50 and dead_jobs > 50 and tangles <= 2
}
