// Why a job's legs share out its folders between them.
part of view

spec fn opens_only_at(view: View, starts: Set<List<Text>>) -> Bool {
  every path, _ in view.windows { starts.has(path) }
}

spec fn is_cut_by(leg: Leg, holes: Holes, starts: Set<List<Text>>) -> Bool {
  starts.has(leg.under)
    and if holes.get(leg.under) is some(below) {
      (every hole in below { leg.holes.has(hole) }) and every hole in leg.holes { below.has(hole) }
    } else {
      leg.holes.size == 0
    }
}

proof fn no_start_on_the_way(leg: Leg, rest: [Text], holes: Holes, starts: Set<List<Text>>) {
  require divides(holes, starts), is_cut_by(leg, holes, starts), leg.keeps(rest)
  claim every depth in leg.under.size + 1..leg.under.size + rest.size + 1 {
    not starts.has((leg.under + rest)[..depth])
  }

  if rest.size > 0 {
    shorter = rest[..rest.size - 1]
    path = leg.under + rest
    no_start_on_the_way(leg, shorter, holes, starts)

    prove path[..leg.under.size] == leg.under and path[leg.under.size..] == rest
    prove not starts.has(path)
  }
}

// With no window further on, a path has the last window of its beginning.
proof fn same_window(view: View, path: [Text], depth: Int) {
  require 0 <= depth <= path.size
  require every deeper in depth + 1..path.size + 1 { not view.windows.has(path[..deeper]) }
  claim view.last_window(path) == view.last_window(path[..depth])
  claim view.knows(path) == view.knows(path[..depth])

  if depth < path.size { same_window(view, path[..path.size - 1], depth) }
}

proof fn leg_leads_on(view: View, leg: Leg, end: [Text], holes: Holes, starts: Set<List<Text>>) {
  require divides(holes, starts), is_cut_by(leg, holes, starts), opens_only_at(view, starts)
  require view.leads_to(leg.under, end)
  claim every rest: List<Text> {
    if leg.keeps(rest) { view.leads_to(leg.under + rest, end + rest) }
  } by {
    no_start_on_the_way(leg, rest, holes, starts)
    same_window(view, leg.under + rest, leg.under.size)
  }
}

proof fn last_start_keeps(leg: Leg, path: [Text], holes: Holes, starts: Set<List<Text>>) {
  require divides(holes, starts), is_cut_by(leg, holes, starts), leg.under.is_prefix_of(path)
  require every deeper in leg.under.size + 1..path.size + 1 { not starts.has(path[..deeper]) }
  claim leg.keeps(path[leg.under.size..])
}

proof fn some_leg_keeps(
  source: View,
  destination: View,
  legs: [Leg],
  holes: Holes,
  starts: Set<List<Text>>,
) {
  require divides(holes, starts), every leg in legs { is_cut_by(leg, holes, starts) }
  require every start in starts { source.windows.has(start) or destination.windows.has(start) }
  require opens_only_at(source, starts), opens_only_at(destination, starts)
  require every under in starts {
    if source.knows(under) and destination.knows(under) {
      any leg in legs { leg.under == under }
    }
  }

  claim every path: List<Text> {
    if source.knows(path) and destination.knows(path) {
      any leg in legs {
        path.starts_with(leg.under) and leg.keeps(path[leg.under.size..])
      }
    }
  } by {
    depth = max(source.last_window(path), destination.last_window(path))
    same_window(source, path, depth)
    same_window(destination, path, depth)
    prove starts.has(path[..depth])
    prove every leg in legs {
      if leg.under == path[..depth] { leg.keeps(path[depth..]) }
    } by {
      last_start_keeps(leg, path, holes, starts)
    }
  }
}

// What each part of a walk keeps: nothing is forgotten, and a folder that can't be listed is noted.
spec fn goes_on(view: View, atlas: Atlas, old_view: View, old_atlas: Atlas) -> Bool {
  atlas.extends(old_atlas)
    and (if old_view.sees_real_folders(old_atlas) { view.sees_real_folders(atlas) })
    and (every id in old_view.seen { view.seen.has(id) })
    and view.unreadable.size >= old_view.unreadable.size
    and if atlas.has_unlisted_folder() {
      old_atlas.has_unlisted_folder() or view.unreadable.size > 0
    }
}
