import ./helpers { leg_of, path_of, place }
import ./leg { Leg }

fn hops_of(legs: [Leg], file: Str) -> List<Text> {
  journey = follow(Network.new(legs, "f"), place(file), 1000)
  journey.hops.map(hop => {
    "{path_of(journey.place_after(hop.after))} > {path_of(hop.landing)} {hop.outcome.name}"
  })
}

fn loops_of(legs: [Leg]) -> List<Text> {
  search = find_loops(Network.new(legs, "f"), 1000)
  expect search.unfinished.is_empty()
  search.loops.map(found => found.stops.map(stop => path_of(stop)).join(" > "))
}

test "copies of copies are followed, and a second route to one place is noticed" {
  legs = [leg_of(0, "a", "b"), leg_of(1, "b", "c"), leg_of(2, "a/x", "c/x")]
  expect hops_of(legs, "a/f") == ["a/f > b/f fresh", "b/f > c/f fresh"]
  expect hops_of(legs, "a/x/f")
    == ["a/x/f > b/x/f fresh", "a/x/f > c/x/f fresh", "b/x/f > c/x/f again"]
}

test "a two-way sync makes one copy and no loop" {
  legs = [leg_of(0, "a", "b"), leg_of(1, "b", "a")]
  expect hops_of(legs, "a/f") == ["a/f > b/f fresh", "b/f > a/f back"]
  expect follow(Network.new(legs, "f"), place("a/f"), 9).copy_count() == 1
  expect loops_of(legs) == []
}

test "a file that runs into a loop is followed once around" {
  expect hops_of([leg_of(0, "in", "a"), leg_of(1, "a", "a/b")], "in/f")
    == ["in/f > a/f fresh", "a/f > a/b/f fresh", "a/b/f > a/b/b/f looping"]
}

test "a loop is found when it passes through only a corner of a source" {
  expect loops_of([leg_of(0, "a", "b"), leg_of(1, "b/x", "a/x/y")]) == ["b/x/f > a/x/y/f > b/x/y/f"]
}

test "jobs that form a circle needn't form a loop" {
  expect loops_of([leg_of(0, "a", "b"), leg_of(1, "b/x", "a/y/z")]) == []
  expect loops_of([leg_of(0, "a", "b/a", exclude: "/b"), leg_of(1, "b", "a/b", exclude: "/a")])
    == []
}

test "loops that share a job are each reported, once" {
  expect loops_of([leg_of(0, "a", "b"), leg_of(1, "b", "a/x"), leg_of(2, "b", "a/y")])
    == ["a/f > b/f > a/x/f", "a/f > b/f > a/y/f"]
}

test "a loop may need one job twice" {
  legs = [leg_of(0, "a", "a/x", exclude: "/x/x"), leg_of(1, "a/x/x", "a/y")]
  expect loops_of(legs) == ["a/f > a/x/f > a/x/x/f > a/y/f"]
}

test "eight machines that all back each other up show every job on a loop, within the limit" {
  var legs = List<Leg>()
  for from in 0..8 {
    for to in 0..8 {
      if from != to { legs.push(leg_of(legs.size, "{from}", "{to}/from-{from}")) }
    }
  }

  expect loops_of(legs).size == 28
}

test "a journey is cut short only if it has more hops than the limit" {
  network = Network.new([leg_of(0, "a", "b"), leg_of(1, "b", "c")], "f")
  expect not follow(network, place("a/f"), 2).is_cut_short
  expect follow(network, place("a/f"), 1).is_cut_short
  expect find_loops(network, 1).unfinished == [place("a")]
}
