// Works out whether a missing folder is going to be made. Only a job that can work makes any, so
// the search goes back from the folder, through all that its makers need, to folders that exist or
// to a job that's away.
part proofs/forecast

import ./atlas { Atlas }
import ./leg { Entrance, Leg, Place }
import ./network { Network }

// `assured` means that the folder exists or is going to be made.
pub type Prospect = assured | hopeless | unsettled(why: Text)

// The job may make folders in this place that the survey knows nothing of. `only_if` is a folder
// without which it can't.
pub data BlindSpot {
  job: Size,
  place: Place,
  only_if: Place? = none,
  why: Text = "some job copies what the survey couldn't see",
}

pub type Forecast {
  pub readonly network: Network,
  pub readonly needs: List<List<Place>>,  // for each job, the folders that it can't work without
  pub readonly is_away: List<Bool>,  // for each job
  legs_below: Map<Place, List<Size>>,  // for each folder, the legs whose destination is inside it
  blind_spots: List<BlindSpot>,
  limit: Int,
  link_targets: Map<Place, Prospect> = Map(),  // for the folder behind each leg's entrance
}
  claim every folder, ids in @legs_below {
    every id in ids {
      id < @network.legs.size and folder.is_prefix_of(@network.legs[id].to)
    }
  }

// Whether a leg makes `folder` by copying `original`, which lands there or below.
spec fn makes(leg: Leg, original: [Text], folder: [Text]) -> Bool {
  if leg.writes_folder(folder) and original == leg.from + folder[leg.to.size..] { return true }
  folder.is_prefix_of(leg.to) and original == leg.from
}

// Whether the folder is the destination of an away job, or above it. Nothing is known of what's on
// the tablet, so that leaves out the job's legs for folders further down.
spec fn Forecast.vouches_for(self, leg: Leg, folder: [Text]) -> Bool {
  @is_away.get(leg.job) == true and leg.under.size == 0 and folder.is_prefix_of(leg.to)
}

// Whether a folder exists, or is made in so many rounds by jobs that have all they need by then.
// Nothing is made through a link until the folder that it leads to is there.
spec fn Forecast.has_after(self, atlas: Atlas, folder: [Text], rounds: Int) -> Bool {
  decreases rounds

  if atlas.has_seen(folder) { return true }
  rounds > 0 and any leg in @network.legs {
    leg.job < @needs.size
      and (every need in @needs[leg.job] { @has_after(atlas, need, rounds - 1) })
      and (if leg.entrance is some(link) { @has_after(atlas, link.folder, rounds - 1) })
      and (@vouches_for(leg, folder) or any original: Place {
        makes(leg, original, folder) and @has_after(atlas, original, rounds - 1)
      })
  }
}

// Whether a folder exists, or a chain of working jobs makes it, starting from folders that exist or
// from jobs that are away.
pub spec fn Forecast.will_have(self, atlas: Atlas, folder: [Text]) -> Bool {
  any rounds: Int { @has_after(atlas, folder, rounds) }
}

// The forecast for these very legs, with every link left as it is.
fn Forecast.as_linked(
  network: Network,
  needs: [List<Place>],
  is_away: [Bool],
  blind_spots: [BlindSpot],
  limit: Int,
) -> Forecast {
  claim identical(result.network, network) and result.needs == needs and result.is_away == is_away

  var legs_below = Map<Place, List<Size>>()
  for id, leg in network.legs {
    for depth in 0..leg.to.size {
      legs_below.get_or_insert(leg.to[..depth].list(), []).push(id)
    }
  }

  Forecast { network, needs, is_away, legs_below, blind_spots, limit }
}

// A link below a destination is broken if its folder is hopeless. A job then puts its own folder in
// the link's place, and other jobs can copy that on. This comes too late to mend any link, so the
// links are all settled first, as they are now.
pub fn Forecast.new(
  atlas: Atlas,
  network: Network,
  needs: [List<Place>],
  is_away: [Bool],
  blind_spots: [BlindSpot],
  limit: Int,
) -> Forecast {
  claim result.needs == needs and result.is_away == is_away

  as_linked = Forecast.as_linked(network, needs, is_away, blind_spots, limit)
  as_linked.with_broken_links_replaced(as_linked.settle_links(atlas))
}

// Whether the entrance of one of the legs that the forecast was made from is a broken link.
pub fn Forecast.is_broken(self, link: Entrance) -> Bool { @link_targets[link.folder] is :hopeless }

// What a job would copy to a folder or below it, or in a blind spot, why that isn't known. `away`
// is a whole source that's unplugged, which needn't be there.
type Material = original(Place) | away | unknown(why: Text)

// A job makes a folder if it can work, and if `only_if` and the original are there.
data Maker { job: Size, material: Material, only_if: Place? }

fn Forecast.maker(self, leg: Leg, original: [Text]) -> Maker {
  is_whole_source = leg.under.is_empty() and original == leg.from
  Maker {
    job: leg.job,
    material: if is_whole_source and @is_away[leg.job] { :away } else { :original(original) },
    only_if: leg.entrance?.folder,
  }
}

fn Forecast.makers_of(self, folder: [Text]) -> List<Maker> {
  claim every maker in result {
    if maker.material is :original(original) {
      any leg in @network.legs {
        leg.job == maker.job
          and makes(leg, original, folder)
          and if leg.entrance is some(link) { maker.only_if == link.folder }
      }
    }
  }

  claim every maker in result {
    if maker.material is :away {
      any leg in @network.legs {
        leg.job == maker.job
          and @vouches_for(leg, folder)
          and if leg.entrance is some(link) { maker.only_if == link.folder }
      }
    }
  }

  var makers = List<Maker>()
  for id in @network.legs_to(@network.sample_in(folder)) {
    leg = @network.legs[id]
    original = leg.origin_of_folder(folder) else continue
    makers.push(@maker(leg, original))
  }

  for id in @legs_below.get(folder) else [] {
    leg = @network.legs[id]
    makers.push(@maker(leg, leg.from))
  }

  for spot in @blind_spots {
    if folder.starts_with(spot.place) or spot.place.starts_with(folder) {
      makers.push(Maker { job: spot.job, material: :unknown(spot.why), only_if: spot.only_if })
    }
  }

  makers
}

type Search {
  made: Set<Place> = Set(),
  wanted: Map<Place, Set<Place>> = Map(),  // each with the folders that wait for it
  queue: Deque<Place> = Deque(),           // the wanted folders to look at, or to look at again
  names_left: Int,                         // how many more missing names the limit allows
  doubt: Text? = none,                     // why the search may have missed a way to make the goal
}

fn Search.has(self, atlas: Atlas, folder: [Text]) -> Bool {
  atlas.has_folder(folder) or @made.has(folder)
}

// Returns what to wait for, if a missing `original` is to be copied to `folder`.
fn Search.step_toward(self, atlas: Atlas, original: [Text], folder: [Text]) -> Place {
  // A job that copies a/b to a would send the search from a/x to a/b/x, a/b/b/x and on without end.
  // So it only goes deeper by way of folders that are known to be there.
  if original.size > folder.size {
    for depth in atlas.depth_seen(original) + 1..original.size {
      if not @made.has(original[..depth]) { return original[..depth] }
    }
  }

  original
}

// A folder counts toward the limit once for each missing name, or a loop's ever longer paths would
// fill the memory first.
fn Search.wait_for(edit self, atlas: Atlas, obstacle: [Text], folder: [Text]) {
  claim identical(@made, old @made)

  if not @wanted.has(obstacle) {
    @names_left -= obstacle.size - atlas.depth_seen(obstacle)
    if @names_left < 0 {
      @doubt = "the search is too long (see --limit)"
      return
    }

    @queue.push_back(obstacle)
  }

  @wanted.get_or_insert(obstacle.list(), Set()).add(folder.list())
}

// Returns whether some job can make the folder from what's known so far. If none can, the folder
// waits for one thing that each of them lacks.
fn Search.can_make(edit self, forecast: Forecast, atlas: Atlas, folder: [Text]) -> Bool {
  proved require every known in @made { forecast.has_after(atlas, known, @made.size) }
  claim identical(@made, old @made)
  claim if result { forecast.has_after(atlas, folder, @made.size + 1) }

  var obstacles = List<Place>()
  for maker in forecast.makers_of(folder) {
    if forecast.needs[maker.job].first_where(need => not @has(atlas, need)) is some(need) {
      obstacles.push(need)
    } else if maker.only_if is some(needed) and not @has(atlas, needed) {
      obstacles.push(needed)
    } else {
      match maker.material {
        :original(original) => {
          if @has(atlas, original) { return true }
          obstacles.push(@step_toward(atlas, original, folder))
        }
        :away => return true
        :unknown(why) => @doubt = why
      }
    }
  }

  for obstacle in obstacles { @wait_for(atlas, obstacle, folder) }
  false
}

// Jobs that both nest folders and take them out again give the search no end. But a copy keeps its
// name, so a folder that was renamed can still be ruled out, if no other is called that.
fn Forecast.is_name_unused(self, atlas: Atlas, name: Text) -> Bool {
  @blind_spots.is_empty()
    and not @network.legs.any(leg => leg.to.has(name))
    and not atlas.folders.any(folder => folder.exists and folder.name == name)
}

pub fn Forecast.prospect_of(self, atlas: Atlas, goal: [Text]) -> Prospect {
  claim if result is :assured { @will_have(atlas, goal) }

  if atlas.has_folder(goal) { return :assured }

  var search = Search { names_left: @limit }
  search.wanted[goal.list()] = Set()
  search.queue.push_back(goal)
  while search.queue.pop_front() is some(folder) {
    invariant every known in search.made { @has_after(atlas, known, search.made.size) }

    if search.made.has(folder) or not search.can_make(self, atlas, folder) { continue }
    if folder == goal { return :assured }
    for waiting in search.wanted[folder] { search.queue.push_back(waiting) }
    prove every known in search.made { @has_after(atlas, known, search.made.size + 1) } by {
      @stays_made(atlas, known, search.made.size)
    }

    search.made.add(folder)
  }

  why = search.doubt else return :hopeless
  if @is_name_unused(atlas, goal[goal.size - 1]) { :hopeless } else { :unsettled(why) }
}

// The prospect of each folder that a link or a mount below a destination leads to.
fn Forecast.settle_links(self, atlas: Atlas) -> Map<Place, Prospect> {
  folders = Set.of(@network.legs.filter_map(leg => leg.entrance?.folder))
  Map.of(folders.keys(), folder => (folder, @prospect_of(atlas, folder)))
}

fn Forecast.with_broken_links_replaced(self, take targets: Map<Place, Prospect>) -> Forecast {
  claim result.needs == @needs and result.is_away == @is_away

  // A leg still waits for its link's folder, unless that's hopeless and it no longer goes there.
  claim result.network.legs.size == @network.legs.size and every id, leg in @network.legs {
    after = result.network.legs[id]
    if leg.entrance is some(link) and targets.get(link.folder) is some(:hopeless) {
      after.to.starts_with(link.at)
    } else {
      after == leg
    }
  }

  var legs = List<Leg>(), blind_spots = copy @blind_spots
  for leg in @network.legs {
    link = leg.entrance else {
      legs.push(leg.value)
      continue
    }

    prospect = targets[link.folder]
    legs.push(if prospect is :hopeless { leg.with_entrance_replaced() } else { leg.value })
    if prospect is :unsettled(why) {
      blind_spots.push(BlindSpot { job: leg.job, place: link.at, only_if: leg.from, why })
    }
  }

  network = Network.new(legs, @network.sample_name)
  var forecast = Forecast.as_linked(network, @needs, @is_away, blind_spots, @limit)
  forecast.link_targets = targets
  forecast
}
