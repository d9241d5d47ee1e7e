// Follows one file through every job that would copy it, and through those that copy its copies.
import ./leg { Place }
import ./loops { Loop }
import ./network { Network }

pub type Outcome =
  | fresh    // The file hadn't been there, so it's followed on from there.
  | again    // Another route has already put it there.
  | back     // A shortest route has passed there on its way, as in a two-way sync.
  | looping  // The leg has been seen to nest this file, so it's followed no further.
  | skipped  // The file is known to nest, and another of its copies was followed along this leg.

// `after` is the hop that made the copy that this one reads, or none if it reads the original.
pub data Hop { after: Size?, leg: Size, landing: Place, outcome: Outcome }

// `route` has the ids of the loop's legs.
pub data FoundLoop { route: List<Size>, evidence: Loop }

// Hops are in the order of their distance from the start. A journey is cut short at a limit on
// them, since a few dozen jobs can make more copies of one file than any memory holds.
pub data Journey {
  start: Place,
  hops: List<Hop> = [],
  loops: List<FoundLoop> = [],
  is_cut_short: Bool = false,
}

// Where the file is after a hop, or at the start.
pub fn Journey.place_after(self, hop: Size?) -> [Text] {
  if hop is some(at) { @hops[at].landing } else { @start }
}

spec fn Journey.is_fresh_or_start(self, hop: Size?) -> Bool {
  if hop is some(at) { at < @hops.size and @hops[at].outcome is :fresh }
}

// Whether the file is followed on from this place.
spec fn Journey.goes_on_from(self, place: [Text]) -> Bool {
  place == @start or any hop in @hops { hop.outcome is :fresh and hop.landing == place }
}

// The hops that led to this one, from the first, and then this one.
fn Journey.way_to(self, hop: Size?) -> List<Size> {
  proved require @is_fresh_or_start(hop) and every made in @hops { @is_fresh_or_start(made.after) }
  claim every at in result { @is_fresh_or_start(at) }

  var way = List<Size>(), next = hop
  while next is some(at) {
    way.push(at)
    next = @hops[at].after
  }

  way.reversed()
}

// How many copies the jobs would write. A file that comes back to where it was isn't written again.
pub fn Journey.copy_count(self) -> Int { @hops.count(hop => hop.outcome is not :back) }

// Each hop copies the original or an earlier copy, by a leg that doesn't exclude it.
pub spec fn Journey.is_possible(self, network: Network) -> Bool {
  every at, hop in @hops {
    hop.leg < network.legs.size and match hop.after {
      some(earlier) =>
        earlier < at and network.legs[hop.leg].copies(@hops[earlier].landing, hop.landing)
      none => network.legs[hop.leg].copies(@start, hop.landing)
    }
  }
}

// Every leg that would copy the file from where `after` left it has a hop.
spec fn Journey.has_spread(self, network: Network, after: Size?) -> Bool {
  every id, leg in network.legs {
    if leg.takes(@file_after(after)) {
      any hop in @hops { hop.after == after and hop.leg == id }
    }
  }
}

// Short of the limit, no copy of the original or of a fresh copy is missed.
pub spec fn Journey.is_whole(self, network: Network, max_hops: Int) -> Bool {
  if @is_cut_short { return @hops.size >= max_hops }
  @has_spread(network, none) and every at, hop in @hops {
    if hop.outcome is :fresh { @has_spread(network, at) }
  }
}

spec fn Journey.file_after(self, hop: Size?) -> [Text] {
  if hop is some(at) and at < @hops.size { @hops[at].landing } else { @start }
}

spec fn Journey.has_loops_in(self, network: Network) -> Bool {
  every found in @loops { network.has_all(found.evidence.legs) }
}

// The fewest hops that get the file to a place, and the `after` of each hop that ends such a route.
data Stop { distance: Size, after: List<Size?> = [], is_followed: Bool = false }

type Search {
  journey: Journey,
  stops: Map<Place, Stop>,
  nesting_legs: Set<Size> = Set(),  // those that the file has come back to by a loop
  legs_on_loops: Set<Size> = Set(),
  followed_legs: Set<Size> = Set(),
}

spec fn Search.is_sound(self) -> Bool {
  (every hop in @journey.hops { @journey.is_fresh_or_start(hop.after) })
    and (every place, stop in @stops {
      if stop.is_followed { @journey.goes_on_from(place) }
    })
    and if @journey.loops.size == 0 {
      @nesting_legs.size == 0
        and @legs_on_loops.size == 0
        and every hop in @journey.hops { @journey.goes_on_from(hop.landing) }
    }
}

// The file has come along `way` to `here`, where `leg` is about to copy it. If that leg is on the
// way already, what lies between may be a loop.
fn Search.look_for_loop(edit self, network: Network, way: [Size], here: [Text], leg: Size) {
  claim @journey.hops == old @journey.hops and @journey.start == old @journey.start
  claim @journey.is_cut_short == old @journey.is_cut_short and identical(@stops, old @stops)
  claim @journey.loops.size >= old @journey.loops.size
  claim if (old @journey).has_loops_in(network) { @journey.has_loops_in(network) }
  claim if @journey.loops.size == 0 and old @legs_on_loops.size == 0 {
    @legs_on_loops.size == 0 and @nesting_legs.size == old @nesting_legs.size
  }

  for at, hop in reverse way {
    if @journey.hops[hop].leg != leg { continue }
    earlier = @journey.place_after(@journey.hops[hop].after)
    if earlier.size >= here.size { continue }

    route = way[at..].map(step => @journey.hops[step].leg)
    is_news = route.any(id => not @legs_on_loops.has(id))
    if not is_news and @nesting_legs.has(leg) { continue }

    found = Loop.find(route.map(id => network.legs[id]), network.sample_name) else continue
    if not found.traps(earlier) { continue }

    @nesting_legs.add(leg)
    @legs_on_loops.extend(route)
    if is_news { @journey.loops.push(FoundLoop { route, evidence: found }) }
    return
  }
}

// Whether `landing` is on any shortest route to where `after` left the file. Hops are made in the
// order of their distance, so all those routes are known by now, whatever the order of the legs.
fn Search.has_passed(self, after: Size?, landing: [Text]) -> Bool {
  if landing == @journey.start { return true }
  goal = @stops.get(landing) else return false
  var latest: List<Size?> = [after]
  for _ in goal.distance..@stop_after(after).distance {
    latest = Set.of(latest.flat_map(hop => @stop_after(hop).after)).keys()
  }

  latest.any(hop => @journey.place_after(hop) == landing)
}

fn Search.stop_after(self, hop: Size?) -> read Stop { @stops[@journey.place_after(hop)] }

// Adds a hop for each leg that copies the file from where `after` left it.
fn Search.spread(edit self, network: Network, after: Size?, max_hops: Int) {
  proved require @journey.is_possible(network)
  proved require @is_sound() and @journey.is_fresh_or_start(after)
  claim @is_sound()
  claim if (old @journey).has_loops_in(network) { @journey.has_loops_in(network) }
  claim @journey.is_possible(network) and @journey.start == old @journey.start
  claim (old @journey.hops).is_prefix_of(@journey.hops)
  claim if @journey.is_cut_short {
    old @journey.is_cut_short or @journey.hops.size >= max_hops
  } else {
    not old @journey.is_cut_short and @journey.has_spread(network, after)
  }

  here = copy @journey.place_after(after)
  way = @journey.way_to(after)
  distance = @stop_after(after).distance + 1
  for leg in network.legs_from(here) {
    landing = network.legs[leg].carry(here) else continue
    if @journey.hops.size >= max_hops {
      @journey.is_cut_short = true
      return
    }

    @look_for_loop(network, way, here, leg)
    has_passed = @has_passed(after, landing)
    edit stop = @stops.get_or_insert(landing, Stop { distance })
    if stop.distance == distance { stop.after.push(after) }
    outcome: Outcome = if has_passed {
      :back
    } else if stop.is_followed {
      :again
    } else if @nesting_legs.has(leg) {
      :looping
    } else if not @journey.loops.is_empty() and @followed_legs.has(leg) {
      :skipped
    } else {
      stop.is_followed = true
      @followed_legs.add(leg)
      :fresh
    }

    @journey.hops.push(Hop { after, leg, landing, outcome })
  }
}

// This ends even without the limit. A file that could reach endlessly many places has a route that
// repeats a loop, and once a loop is found, no leg is followed that has been followed before.
pub fn follow(network: Network, file: [Text], max_hops: Int) -> Journey {
  claim result.start == file and result.is_possible(network)
  claim result.is_whole(network, max_hops) and result.has_loops_in(network)

  // Unless the file is seen to nest, it's followed on from every place that it gets to.
  claim if result.loops.size == 0 {
    every hop in result.hops { result.goes_on_from(hop.landing) }
  }

  var search = Search { journey: Journey { start: file }, stops: Map() }
  search.stops[file.list()] = Stop { distance: 0 }
  search.spread(network, none, max_hops)

  var next: Size = 0
  while next < search.journey.hops.size and not search.journey.is_cut_short {
    invariant if not search.journey.is_cut_short {
      search.journey.has_spread(network, none) and every at in 0..next {
        if search.journey.hops[at].outcome is :fresh { search.journey.has_spread(network, at) }
      }
    }

    if search.journey.hops[next].outcome is :fresh { search.spread(network, next, max_hops) }
    next += 1
  }

  search.journey
}

// `unfinished` has the folders whose sample made too many copies to follow.
pub data LoopSearch { loops: List<Loop>, unfinished: List<Place> }

// If any file can nest without end, so can a sample that's directly in some leg's source. Tangled
// jobs have countless loops, so a longer one is only kept if it shows a leg that no other does.
pub fn find_loops(network: Network, max_hops: Int) -> LoopSearch {
  claim every shown_loop in result.loops { network.has_all(shown_loop.legs) }

  var found = List<FoundLoop>(), unfinished = List<Place>()
  for source in Set.of(network.legs.map(leg => leg.from)) {
    invariant every candidate in found { network.has_all(candidate.evidence.legs) }

    journey = follow(network, network.sample_in(source), max_hops)
    found.extend(journey.loops)
    if journey.is_cut_short { unfinished.push(source) }
  }

  found.sort_by(candidate => (candidate.route.size, candidate.route[..]))
  var loops = List<Loop>(), shown = Set<Size>()
  for candidate in found {
    if candidate.route.all(id => shown.has(id)) { continue }
    shown.extend(candidate.route)
    loops.push(candidate.evidence)
  }

  LoopSearch { loops, unfinished }
}
