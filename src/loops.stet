// Loops that nest copies ever deeper.
import ./leg { Leg, Place, is_inside }

// `stops` has the sample file, and then its copy after each leg.
pub type Loop { pub readonly legs: List<Frozen<Leg>>, pub readonly stops: List<Place> }
  claim @legs.size > 0 and @stops.size == @legs.size + 1
  // The sample survives each job's exclusions all the way around.
  claim every at in 0..@legs.size { @legs[at].copies(@stops[at], @stops[at + 1]) }
  // It comes back deeper than it left, inside the source that it left from.
  claim @stops[@legs.size].size > @stops[0].size and is_inside(@stops[@legs.size], @legs[0].from)

// Returns the file and its copy after each leg, or none if some leg doesn't take it.
fn go_along(route: [Frozen<Leg>], file: [Text]) -> List<Place>? {
  claim if result is some(stops) {
    stops.size == route.size + 1
      and stops[0] == file
      and every at in 0..route.size { route[at].copies(stops[at], stops[at + 1]) }
  }

  var stops: List<Place> = [file]
  for done, leg in route { stops.push(try leg.carry(stops[done])) }

  stops
}

// Each lap puts the same names into the path once more. A pattern with n parts can look at no more
// than n of those repeats, so if it matches after some later lap, it matched after an earlier one.
// The same goes for a hole.
fn laps_that_decide(route: [Frozen<Leg>]) -> Int {
  var longest = 0
  for leg in route {
    for pattern in leg.exclusions { longest = max(longest, pattern.parts.size) }
    for hole in leg.holes { longest = max(longest, hole.size) }
  }

  longest + 1
}

fn survives_every_lap(route: [Frozen<Leg>], file: [Text]) -> Bool {
  var current = copy file
  for _ in 0..laps_that_decide(route) {
    var stops = go_along(route, current) else return false
    current = stops.pop() else panic("the stops begin with the file")
  }

  true
}

// Returns the loop, if going along `route` again and again would nest a file without end.
//
// The sample starts directly in the first leg's source. No leg can use up a file's own name, so if
// it comes back, the route works the same whatever lies below that source.
pub fn Loop.find(route: [Frozen<Leg>], sample_name: Str) -> Loop? {
  claim if result is some(found) { found.legs == route }

  first = try route.first()
  sample = first.from + [Text(sample_name)]
  stops = try go_along(route, sample)
  back = stops[route.size]
  if back.size <= sample.size or not back.starts_with(first.from) { return none }
  if not survives_every_lap(route, sample) { return none }
  Loop { legs: route, stops }
}

// Whether a file in the first leg's source goes around without end, as the sample does.
pub fn Loop.traps(self, file: [Text]) -> Bool { survives_every_lap(@legs, file) }
