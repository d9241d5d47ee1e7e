// What a job sees below its source or its destination, and the legs that this makes of it.
part proofs/view

import ./atlas { Atlas, FolderId, max_links, shown }
import ./copied_links { CopiedLinks }
import ./leg { Entrance, Leg, Place }
import ./pattern { Pattern, excludes_folder }

// A path below the top that's really somewhere else, because of a link or a mount.
pub type Window =
  | open(Place)    // the folder that it leads to
  | left_out       // The job follows this link, and the survey couldn't.
  | unused(Place)  // the link in the job's source that leaves it nothing to send through this one

pub data View {
  windows: Map<List<Text>, Window> = Map(),  // The top is a window too, with the empty path.
  seen: Set<FolderId> = Set(),  // the real folders that were met, even those that are excluded
  links: Set<Place> = Set(),  // those that were followed, with any in their targets
  gaps: List<Text> = [],  // the links that were left out, and why
  unreadable: List<Text> = [],
  unseen: List<List<Text>> = [],  // the paths below the top whose contents aren't known
}

pub spec fn View.sees_real_folders(self, atlas: Atlas) -> Bool {
  every id in @seen { atlas.is_real(id) }
}

// Which links a walk follows. copied_links.stet explains the last case, which is for a destination.
pub type LinkRule = ignore | follow | follow_unless_copied(CopiedLinks)

// Links that cross can give countless paths to one folder, so `max_windows` limits them.
pub data Outlook { exclusions: List<Pattern> = [], links: LinkRule = :ignore, max_windows: Int }

type Walk {
  outlook: Outlook,
  view: View = View {},
  path: List<Text> = [],
  links_on_path: Int = 0,
  counted_windows: Int = 0,  // An unused one costs nothing, so it doesn't count toward the limit.
  open_folders: Set<FolderId> = Set(),
}

// The view of a path that couldn't be followed to its end.
pub fn View.hidden() -> View {
  var view = View { unseen: [[]] }
  view.windows[[]] = :left_out
  view
}

// Walks everything below `top` that the exclusions leave in.
pub fn View.of(edit atlas: Atlas, top: FolderId, outlook: Outlook) -> View {
  claim atlas.extends(old atlas) and result.sees_real_folders(atlas)
  claim top < atlas.folders.size and result.seen.has(atlas.folders[top].real)
  claim if atlas.has_unlisted_folder() {
    (old atlas).has_unlisted_folder() or result.unreadable.size > 0
  }

  var walk = Walk { outlook }
  walk.enter(edit atlas, top, is_elsewhere: true)
  walk.view
}

fn Walk.enter(edit self, edit atlas: Atlas, id: FolderId, is_elsewhere: Bool) {
  claim goes_on(@view, atlas, old @view, old atlas)
  claim (old @open_folders).has(id)
    or (id < atlas.folders.size and @view.seen.has(atlas.folders[id].real))

  if @open_folders.has(id) {
    return @leave_out("a link leads back into {shown(atlas.place(id))}, to be copied inside itself")
  }

  if is_elsewhere { @add_window(:open(atlas.place(id))) }
  @view.seen.add(atlas.folders[id].real)
  @open_folders.add(id)

  entries = atlas.entries(id)
  if entries.failure is some(why) { @cannot_read(atlas.names_to(id), why) }
  for (name, why) in entries.unknown {
    @path.push(name)
    if not @is_excluded() { @cannot_read(atlas.names_to(id) + [name], why) }
    _ = @path.pop()
  }

  for child in entries.folders {
    @view.seen.add(atlas.folders[child].real)
    @path.push(atlas.folders[child].name)
    if not @is_excluded() {
      @enter(edit atlas, child, is_mounted_from_elsewhere(atlas, child))
    }

    _ = @path.pop()
  }

  if @outlook.links is not :ignore {
    for name in entries.links {
      @path.push(name)
      if not @is_excluded() { @follow(edit atlas, id, name) }
      _ = @path.pop()
    }
  }

  _ = @open_folders.swap_remove(id)
}

fn Walk.is_excluded(self) -> Bool { excludes_folder(@outlook.exclusions, @path) }

// Whether the folder's place is anything but its own name below its parent's place.
fn is_mounted_from_elsewhere(atlas: Atlas, id: FolderId) -> Bool {
  folder = atlas.folders[id]
  real = atlas.folders[folder.real]
  real.parent != atlas.folders[folder.parent].real or real.name != folder.name
}

fn Walk.follow(edit self, edit atlas: Atlas, folder: FolderId, name: Str) {
  claim goes_on(@view, atlas, old @view, old atlas)

  location = atlas.locate(folder, name) catch lost {
    // In the other cases the job finds no folder there either.
    :unreadable(why) = lost else return
    if @copied_link(atlas) is some(link) { return @add_window(:unused(link)) }
    return @leave_out("the link can't be followed: {why}")
  }

  if @copied_link(atlas) is some(link) { return @add_window(:unused(link)) }
  if @links_on_path + location.links.size > max_links {
    return @leave_out("the way has more than {max_links} links")
  }

  if @counted_windows >= @outlook.max_windows {
    return @leave_out("there are too many links to follow (see --limit)")
  }

  for link in location.links { @view.links.add(link.place) }
  @links_on_path += location.links.size
  @enter(edit atlas, location.folder, is_elsewhere: true)
  @links_on_path -= location.links.size
}

// The link in the job's source that leaves it nothing to send to the walk's path.
fn Walk.copied_link(self, atlas: Atlas) -> Place? {
  :follow_unless_copied(copied) = @outlook.links else return none
  copied.on_way_to(atlas, @path)
}

fn Walk.add_window(edit self, take window: Window) {
  if window is not :unused(_) { @counted_windows += 1 }
  @view.windows[@path] = window
}

pub fn unreadable_line(place: [Text], why: Str) -> Text { "{shown(place)} can't be read: {why}" }

fn Walk.cannot_read(edit self, place: [Text], why: Str) {
  @view.unseen.push(@path)
  @view.unreadable.push(unreadable_line(place, why))
}

fn Walk.leave_out(edit self, why: Str) {
  @view.unseen.push(@path)
  @add_window(:left_out)
  @view.gaps.push("at {shown(@path)[1..]}, {why}")
}

// How far along a path its deepest window is.
spec fn View.last_window(self, path: [Text]) -> Int {
  claim 0 <= result <= path.size and (result == 0 or @windows.has(path[..result]))
  claim every deeper in result + 1..path.size + 1 { not @windows.has(path[..deeper]) }

  if path.size == 0 or @windows.has(path) { path.size } else { @last_window(path[..path.size - 1]) }
}

// Whether a path below the top is really at this place.
pub spec fn View.leads_to(self, path: [Text], place: [Text]) -> Bool {
  depth = @last_window(path)
  @windows.get(path[..depth]) is some(:open(folder)) and place == folder + path[depth..]
}

// Whether the path isn't behind a link that was left out or is unused.
pub spec fn View.knows(self, path: [Text]) -> Bool {
  @windows.get(path[..@last_window(path)]) is some(:open(_))
}

// Where a path below the top really is.
pub fn View.place_of(self, path: [Text]) -> Place? {
  claim if result is some(place) { @leads_to(path, place) }
  claim (result is not none) == @knows(path)

  for depth in reverse 0..path.size + 1 {
    invariant @last_window(path) < depth or depth == 0

    window = @windows.get(path[..depth]) else continue
    :open(folder) = window else return none
    return folder + path[depth..]
  }

  panic("the top is a window")
}

// Whether this has the folder that the last link or mount on a path leads to, if it has any.
spec fn View.is_entered_by(self, path: [Text], entrance: Entrance?) -> Bool {
  depth = @last_window(path)
  if depth > 0 and @windows.get(path[..depth]) is some(:open(folder)) {
    entrance is some(link) and link.folder == folder
  } else {
    entrance is none
  }
}

// The last link or mount on a path below the top, unless it was left out.
pub fn View.entrance_to(self, path: [Text]) -> Entrance? {
  claim @is_entered_by(path, result)

  for depth in reverse 1..path.size + 1 {
    invariant @last_window(path) < depth

    window = @windows.get(path[..depth]) else continue
    :open(folder) = window else return none
    parent = @place_of(path[..depth - 1]) else panic("the walk came through its parent")
    return Entrance { at: parent + [path[depth - 1]], folder }
  }

  none
}

// The copied links that the walk took to last, in leaving windows unused.
pub fn View.links_taken_to_last(self) -> List<Place> {
  @windows.filter_map((_, window) => if window is :unused(link) { link } else { none })
}

// A path, and each below it that's really somewhere else.
pub fn View.paths_from(self, path: [Text]) -> List<List<Text>> {
  var paths = @windows.filter_map((at, _) => if at.starts_with(path) { at.list() } else { none })
  paths.push_unique(path.list())
  paths
}

type Holes = Map<List<Text>, List<List<Text>>>

// For each start, `holes` has the way to each of the next ones below it.
spec fn divides(holes: Holes, starts: Set<List<Text>>) -> Bool {
  (every under, below in holes {
    every hole in below { hole.size > 0 and starts.has(under + hole) }
  })
    and every start in starts {
      every depth in 0..start.size {
        if starts.has(start[..depth])
            and every between in depth + 1..start.size { not starts.has(start[..between]) } {
          holes.get(start[..depth]) is some(below) and below.has(start[depth..])
        }
      }
    }
}

fn holes_among(starts: Set<List<Text>>) -> Holes {
  claim divides(result, starts)

  var holes: Holes = Map()
  for start in starts {
    for depth in reverse 0..start.size {
      if not starts.has(start[..depth]) { continue }
      holes.get_or_insert(start[..depth].list(), []).push(start[depth..])
      break
    }
  }

  holes
}

// A job has a leg for each window on either side, which leaves the windows below it to their own.
pub fn legs_between(
  job: Size,
  source: View,
  destination: View,
  exclusions: [Pattern],
  follows_links: Bool,
) -> List<Leg> {
  claim every leg in result {
    leg.job == job and leg.exclusions == exclusions and leg.follows_links == follows_links
  }

  // A leg's ends are where the job really reads and writes, for every folder that's left to it.
  claim every leg in result {
    every rest: List<Text> {
      if leg.keeps(rest) {
        source.leads_to(leg.under + rest, leg.from + rest)
          and destination.leads_to(leg.under + rest, leg.to + rest)
      }
    }
  }

  // A leg that writes through a link has that link's folder, which the forecast waits for.
  claim every leg in result { destination.is_entered_by(leg.under, leg.entrance) }

  // Every folder of the job is left to some leg, unless it's behind a link that was left out or is
  // unused.
  claim every path: List<Text> {
    if source.knows(path) and destination.knows(path) {
      any leg in result {
        path.starts_with(leg.under) and leg.keeps(path[leg.under.size..])
      }
    }
  }

  starts = Set.of(source.windows.keys() + destination.windows.keys())
  holes = holes_among(starts)
  var legs = List<Leg>()
  for under in starts {
    from = source.place_of(under) else continue
    to = destination.place_of(under) else continue
    entrance = destination.entrance_to(under)
    legs.push(Leg {
      job,
      from,
      to,
      under,
      holes: Set.of(holes.get(under) else []),
      exclusions,
      follows_links,
      entrance,
    })
  }

  prove opens_only_at(source, starts) and opens_only_at(destination, starts)
  prove every leg in legs {
    is_cut_by(leg, holes, starts)
      and source.leads_to(leg.under, leg.from)
      and destination.leads_to(leg.under, leg.to)
  }

  prove every leg in legs {
    every rest: List<Text> {
      if leg.keeps(rest) {
        source.leads_to(leg.under + rest, leg.from + rest)
          and destination.leads_to(leg.under + rest, leg.to + rest)
      }
    }
  } by {
    leg_leads_on(source, leg, leg.from, holes, starts)
    leg_leads_on(destination, leg, leg.to, holes, starts)
  }

  proof some_leg_keeps(source, destination, legs, holes, starts)

  legs
}
