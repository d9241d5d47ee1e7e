// Compares the searches with a model that knows none of their shortcuts. It tries every short path,
// and copies until nothing changes.
import glob
import random
import ../helpers { leg_of, path_of, place }
import ../journey { find_loops, follow }
import ../network { Network }
import ../writers { find_pairs }
import ./drawing { endless_depth, pick, random_folder, random_pattern, rules_of }

// Each folder ends with a slash.
data ModelJob { source: Text, destination: Text, exclude: List<Text>, rules: glob.Gitignore }

fn random_job(edit rng: random.Rng) -> ModelJob {
  source = random_folder(edit rng, ["a", "b"]).trim_prefix("/")
  destination = random_folder(edit rng, ["a", "b"]).trim_prefix("/")
  exclude = List.filled_by(rng.below(3), _ => random_pattern(edit rng, ["a", "a", "b", "b", "*"]))
  ModelJob { source, destination, exclude, rules: rules_of(exclude) }
}

fn ModelJob.copy_of(self, file: Str) -> Text? {
  rest = try file.strip_prefix(@source)
  if @rules.ignores(rest, false) { none } else { @destination + rest }
}

// Every place that the file gets to, or none if there's no end to them.
fn model_reach(jobs: [ModelJob], file: Str) -> Set<Text>? {
  var reached = Set<Text>(), waiting: List<Text> = [file]
  reached.add(file)
  while waiting.pop() is some(next) {
    if next.count("/") > endless_depth { return none }
    for job in jobs {
      landing = job.copy_of(next) else continue
      if reached.has(landing) { continue }
      reached.add(landing)
      waiting.push(landing)
    }
  }

  reached
}

fn short_files(source: Str) -> List<Text> {
  var files = List<Text>(), folders: List<Text> = [source]
  for _ in 0..3 {
    for folder in folders { files.extend([folder + "a", folder + "b", folder + "f"]) }
    folders = folders.flat_map(folder => [folder + "a/", folder + "b/"])
  }

  files
}

fn check_loops(jobs: [ModelJob], network: Network) -> Bool {
  search = find_loops(network, 100_000)
  expect search.unfinished.is_empty()
  is_endless = jobs.any(job => short_files(job.source).any(file => model_reach(jobs, file) is none))
  expect is_endless == not search.loops.is_empty()

  for found in search.loops {
    var file = path_of(found.stops[0])
    for _ in 0..endless_depth {
      for leg in found.legs {
        file = jobs[leg.job].copy_of(file) else panic("the sample is dropped")
      }
    }

    expect file.count("/") > endless_depth
  }

  is_endless
}

fn check_journeys(jobs: [ModelJob], network: Network) {
  for file in short_files(jobs[0].source) {
    journey = follow(network, place(file), 100_000)
    reached = model_reach(jobs, file)
    expect (reached is none) == not journey.loops.is_empty()
    if reached is some(places) {
      expect places == Set.of([file] + journey.hops.map(hop => path_of(hop.landing)))
    }
  }
}

fn check_writers(jobs: [ModelJob], network: Network) {
  written = jobs.map(job => Set.of(short_files(job.source).filter_map(file => job.copy_of(file))))
  clashes = find_pairs(network)
  for second in 0..jobs.size {
    for first in 0..second {
      reported = clashes.count(clash => {
        [clash.outer.job, clash.inner.job].sorted() == [first, second]
      })

      expect reported == if written[first].has_any(written[second]) { 1 } else { 0 }
    }
  }
}

// How many copies it takes to get the file from here to each place.
fn model_distances(jobs: [ModelJob], file: Str) -> Map<Text, Int> {
  var distances = Map<Text, Int>(), latest: List<Text> = [file], distance = 0
  while not latest.is_empty() {
    for reached in latest { distances[reached] = distance }
    landings = latest.flat_map(reached => jobs.filter_map(job => job.copy_of(reached)))
    latest = Set.of(landings).keys().filter(landing => not distances.has(landing))
    distance += 1
  }

  distances
}

const machines: List<Text> = ["a/", "b/", "c/", "d/", "e/", "f/", "b/a/"]

// Most of these jobs copy one whole machine to another, so there are many routes to each.
fn random_sync(edit rng: random.Rng) -> ModelJob {
  source = pick(edit rng, machines)
  destination = pick(edit rng, machines)
  ModelJob { source, destination, exclude: [], rules: rules_of([]) }
}

// A place is on a shortest route if going by way of it is no longer.
test "a trip back is a copy onto any shortest route to the copy that it reads" {
  set_time_limit(120s)
  var rng = random.new(each(1..5)), back = 0, again = 0
  for _ in 0..500 {
    jobs = List.filled_by(4 + rng.below(10), _ => random_sync(edit rng))
    legs = List.filled_by(jobs.size, id => leg_of(id, jobs[id].source, jobs[id].destination))
    file = jobs[0].source + "file"
    if model_reach(jobs, file) is none { continue }

    journey = follow(Network.new(legs, "file"), place(file), 100_000)
    distances = model_distances(jobs, file)
    for hop in journey.hops {
      (from, to) = (path_of(journey.place_after(hop.after)), path_of(hop.landing))
      is_back = model_distances(jobs, to).get(from) == distances[from] - distances[to]
      expect (hop.outcome is :back) == is_back
    }

    back += journey.hops.count(hop => hop.outcome is :back)
    again += journey.hops.count(hop => hop.outcome is :again)
  }

  expect back > 200 and again > 200
}

test "loops, journeys and writers agree with the model in small worlds" {
  set_time_limit(120s)
  var rng = random.new(each(1..5)), endless_worlds = 0
  for _ in 0..500 {
    jobs = List.filled_by(1 + rng.below(5), _ => random_job(edit rng))
    legs = List.filled_by(jobs.size, id => {
      leg_of(id, jobs[id].source, jobs[id].destination, jobs[id].exclude.join(" "))
    })

    network = Network.new(legs, "f")
    if check_loops(jobs, network) { endless_worlds += 1 }
    check_journeys(jobs, network)
    check_writers(jobs, network)
  }

  expect 50 < endless_worlds < 450
}
