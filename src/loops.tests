import ./helpers { leg_of, path_of, place }

fn loop_of(route: [Leg]) -> Loop? { Loop.find(route.map(leg => Frozen.of(leg)), "f") }

fn stops_of(route: [Leg]) -> List<Text>? { (try loop_of(route)).stops.map(stop => path_of(stop)) }

test "a destination inside its own source nests, unless it's excluded" {
  expect stops_of([leg_of(0, "a", "a/bak")]) == ["a/f", "a/bak/f"]
  expect stops_of([leg_of(0, "a", "a/bak", exclude: each("/bak", "bak/", "b*", "/*/"))]) is none
  expect stops_of([leg_of(0, "a", "a/x/bak", exclude: "/bak")]) == ["a/f", "a/x/bak/f"]
}

test "a route that comes back no deeper, or not at all, isn't a loop" {
  expect stops_of([leg_of(0, "a", "b"), leg_of(1, "b", "a")]) is none
  expect stops_of([leg_of(0, "a", "b/x"), leg_of(1, "b/x", "a")]) is none
  expect stops_of([leg_of(0, "a/x", "a")]) is none
  expect stops_of([leg_of(0, "a", "b/x/y")]) is none
  expect stops_of([]) is none
}

test "any job on the way can break a loop" {
  out = leg_of(0, "a", "b/x")
  expect stops_of([out, leg_of(1, "b", "a/y")]) == ["a/f", "b/x/f", "a/y/x/f"]
  expect stops_of([out, leg_of(1, "b", "a/y", exclude: each("x", "y", "/x/y"))]) is none
}

test "an exclusion or a hole that only bites after many laps still ends the nesting" {
  deep = "/b".repeat(each(1..12))
  expect stops_of([leg_of(0, "a", "a/b", exclude: deep)]) is none
  expect stops_of([leg_of(0, "a", "a/b", exclude: deep.replace("/", "/**/"))]) is none
  expect stops_of([Leg { ..leg_of(0, "a", "a/b"), holes: Set.of([place(deep)]) }]) is none
}

test "a loop traps only the files that its exclusions let through" {
  found = loop_of([leg_of(0, "a", "a/b", exclude: "b/b/old")]) else panic("no loop")
  expect found.traps(place("a/new/f")) and not found.traps(place("a/old/f"))
}
