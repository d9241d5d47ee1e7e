// Works out whether a missing folder is going to be made. Only a job that can work makes any, so
// the search goes back from the folder, through all that its makers need, to folders that exist.
import ./atlas { Atlas }
import ./leg { Leg, Place }
import ./network { Network }

// `assured` means that the folder exists or is going to be made.
pub type Prospect = assured | hopeless | unsettled

pub type Forecast {
  network: Network,
  needs: List<List<Place>>,            // for each job, the folders that it can't work without
  legs_below: Map<Place, List<Size>>,  // for each folder, the legs whose destination is inside it
  limit: Int,
}

pub fn Forecast.new(network: Network, needs: [List<Place>], limit: Int) -> Forecast {
  var legs_below = Map<Place, List<Size>>()
  for id, leg in network.legs {
    for depth in 0..leg.to.size {
      legs_below.get_or_insert(leg.to[..depth].list(), []).push(id)
    }
  }

  Forecast { network, needs, legs_below, limit }
}

// A job makes a folder if it can work, and has `original` to copy there or below.
data Maker { job: Size, original: Place }

fn Forecast.makers_of(self, folder: [Text]) -> List<Maker> {
  var makers = List<Maker>()
  for id in @network.legs_to(@network.sample_in(folder)) {
    leg = @network.legs[id]
    if leg.original_of(folder) is some(original) { makers.push(Maker { job: leg.job, original }) }
  }

  for id in @legs_below.get(folder) else [] {
    makers.push(Maker { job: @network.legs[id].job, original: @network.legs[id].from })
  }

  makers
}

type Search {
  made: Set<Place> = Set(),
  wanted: Map<Place, Set<Place>> = Map(),  // each with the folders that wait for it
  queue: Deque<Place> = Deque(),           // the wanted folders to look at, or to look at again
  allowance: Int,
  is_cut_short: Bool = false,
}

fn Search.has(self, atlas: Atlas, folder: [Text]) -> Bool {
  atlas.has_folder(folder) or @made.has(folder)
}

// Returns a folder that the maker has to wait for, or none if it can make `folder` now.
fn Search.obstacle(self, atlas: Atlas, needs: [Place], original: [Text], folder: [Text]) -> Place? {
  if needs.first_where(need => not @has(atlas, need)) is some(need) { return need }
  if @has(atlas, original) { return none }

  // A job that copies a/b to a would send the search from a/x to a/b/x, a/b/b/x and on without end.
  // So it only goes deeper by way of folders that are known to be there.
  if original.size > folder.size {
    for depth in atlas.depth_seen(original) + 1..original.size {
      if not @made.has(original[..depth]) { return original[..depth] }
    }
  }

  original
}

// A folder counts toward the limit once for each missing name, or a loop's ever longer paths would
// fill the memory first.
fn Search.wait_for(edit self, atlas: Atlas, obstacle: [Text], folder: [Text]) {
  if not @wanted.has(obstacle) {
    @allowance -= obstacle.size - atlas.depth_seen(obstacle)
    if @allowance < 0 {
      @is_cut_short = true
      return
    }

    @queue.push_back(obstacle)
  }

  @wanted.get_or_insert(obstacle.list(), Set()).add(folder.list())
}

// Jobs that both nest folders and take them out again give the search no end. But a copy keeps its
// name, so a folder that was renamed can still be ruled out, if no other is called that.
fn Forecast.is_name_in_use(self, atlas: Atlas, name: Text) -> Bool {
  @network.legs.any(leg => leg.to.has(name))
    or atlas.folders.any(folder => folder.exists and folder.name == name)
}

pub fn Forecast.prospect_of(self, atlas: Atlas, goal: [Text]) -> Prospect {
  if atlas.has_folder(goal) { return :assured }
  if not @is_name_in_use(atlas, goal[goal.size - 1]) { return :hopeless }

  var search = Search { allowance: @limit }
  search.wanted[goal.list()] = Set()
  search.queue.push_back(goal)
  while search.queue.pop_front() is some(folder) {
    if search.made.has(folder) { continue }
    makers = @makers_of(folder)
    obstacles =
      makers.filter_map(maker => search.obstacle(atlas, @needs[maker.job], maker.original, folder))
    if obstacles.size == makers.size {
      for obstacle in obstacles { search.wait_for(atlas, obstacle, folder) }
      continue
    }

    if folder == goal { return :assured }
    for waiting in search.wanted[folder] { search.queue.push_back(waiting) }
    search.made.add(folder)
  }

  if search.is_cut_short { :unsettled } else { :hopeless }
}
