// Destinations that two jobs write, or that one job writes from two folders.
part proofs/writers

import ./atlas { Atlas }
import ./leg { Leg, Place }
import ./network { Network }
import ./pattern { is_unnamed }

// One leg copies `outer_origin` to `sample`, and another copies `inner_origin` to the same file.
// The inner leg's destination is the folder that they share. A clash is a *pair* if the legs are of
// two jobs, and an *overwrite* if one job would overwrite its own copies.
pub type Clash {
  pub readonly outer: Frozen<Leg>,
  pub readonly inner: Frozen<Leg>,
  pub readonly outer_origin: Place,
  pub readonly inner_origin: Place,
  pub readonly sample: Place,
}
  claim @outer.job != @inner.job or @outer_origin != @inner_origin
  claim @outer.copies(@outer_origin, @sample) and @inner.copies(@inner_origin, @sample)

pub spec fn Clash.is_pair(self) -> Bool { @outer.job != @inner.job }

spec fn Clash.is_overwrite_by(self, job: Size) -> Bool { @outer.job == job and @inner.job == job }

pub fn Clash.is_overwrite(self) -> Bool {
  claim result == not @is_pair()

  @outer.job == @inner.job
}

pub spec fn Clash.is_between(self, one: Size, other: Size) -> Bool {
  (@outer.job == one and @inner.job == other) or (@outer.job == other and @inner.job == one)
}

// Whether any two jobs that could both write this file are reported.
pub spec fn shows_writers_of(clashes: [Clash], network: Network, file: [Text]) -> Bool {
  every one in network.legs {
    every other in network.legs {
      if one.job != other.job and one.writes(file) and other.writes(file) {
        any clash in clashes { clash.is_between(one.job, other.job) }
      }
    }
  }
}

// Whether the system has shown a folder at each step of the way to a file.
spec fn is_in_seen_folder(atlas: Atlas, file: [Text]) -> Bool {
  every depth in 0..file.size { atlas.has_seen(file[..depth]) }
}

// Whether two legs copy different files onto this one, from folders that exist.
spec fn collide(atlas: Atlas, one: Leg, other: Leg, file: [Text]) -> Bool {
  if not one.writes(file) or not other.writes(file) { return false }
  (origin, other_origin) = (one.from + file[one.to.size..], other.from + file[other.to.size..])
  origin != other_origin
    and is_in_seen_folder(atlas, origin)
    and is_in_seen_folder(atlas, other_origin)
}

// Whether any job that would copy two different files onto this one is reported.
pub spec fn shows_overwrites_of(
  clashes: [Clash],
  atlas: Atlas,
  network: Network,
  file: [Text],
) -> Bool {
  every one in network.legs {
    every other in network.legs {
      if one.job == other.job and collide(atlas, one, other, file) {
        any clash in clashes { clash.is_overwrite_by(one.job) }
      }
    }
  }
}

fn pair_at(sample: [Text], outer: Frozen<Leg>, inner: Frozen<Leg>) -> Clash? {
  claim (result is not none)
    == (outer.job != inner.job and outer.writes(sample) and inner.writes(sample))
  claim if result is some(clash) { clash.outer == outer and clash.inner == inner }

  if outer.job == inner.job { return none }
  outer_origin = try outer.origin_of(sample)
  inner_origin = try inner.origin_of(sample)
  Clash { outer, inner, outer_origin, inner_origin, sample }
}

// If two legs can write any one file, they can both write a sample that's directly in the deeper
// destination. A pair of jobs isn't reported again for a folder inside one that they share.
pub fn find_pairs(network: Network) -> List<Clash> {
  claim every clash in result {
    network.legs.has(clash.outer) and network.legs.has(clash.inner)
  }

  claim if network.has_ordinary_sample() {
    every file: Place { shows_writers_of(result, network, file) }
  }

  var clashes = List<Clash>(), reported = Set<((Size, Size), Place)>()
  shallow_first = network.legs.sorted_by(leg => leg.to.size)
  for at, inner in shallow_first {
    invariant every ((low, high), _) in reported {
      any clash in clashes { clash.is_between(low, high) }
    }

    invariant every earlier in shallow_first[..at] { is_done(network, clashes, earlier) }

    sample = network.sample_in(inner.to)
    spec before = clashes
    above = network.legs_to(sample)
    for done, id in above {
      invariant before.is_prefix_of(clashes)
      invariant every ((low, high), _) in reported {
        any clash in clashes { clash.is_between(low, high) }
      }

      invariant every earlier in above[..done] {
        if network.legs[earlier].job != inner.job
            and network.legs[earlier].writes(sample)
            and inner.writes(sample) {
          any clash in clashes { clash.is_between(network.legs[earlier].job, inner.job) }
        }
      }

      outer = network.legs[id]
      (low, high) = (min(outer.job, inner.job), max(outer.job, inner.job))
      if low == high or is_reported(reported, (low, high), inner.to) { continue }
      clashes.push(pair_at(sample, outer, inner) else continue)
      reported.add(((low, high), inner.to))
    }
  }

  in_order = clashes.sorted_by(clash => clash.sample[..])
  proof samples_show_all(network, in_order)
  in_order
}

// The leg's original of a file, if the folder for that exists now.
fn existing_origin(atlas: Atlas, leg: Leg, file: [Text]) -> Place? {
  claim if result is some(origin) { leg.copies(origin, file) }
  claim if leg.writes(file) and is_in_seen_folder(atlas, leg.from + file[leg.to.size..]) {
    result == leg.from + file[leg.to.size..]
  }

  origin = try leg.origin_of(file)
  if atlas.has_folder(origin[..origin.size - 1]) { origin } else { none }
}

// The first two samples that a job copies into a folder from different ones that exist.
fn overwrite_in(atlas: Atlas, network: Network, job: Size, folder: [Text]) -> Clash? {
  claim if result is some(clash) {
    clash.is_overwrite_by(job) and network.legs.has(clash.outer) and network.legs.has(clash.inner)
  } else {
    is_clear(atlas, network, job, folder)
  }

  sample = network.sample_in(folder)
  copies = network.legs_to(sample)
    .filter(id => network.legs[id].job == job)
    .filter_map(id => (try existing_origin(atlas, network.legs[id], sample), network.legs[id]))
  first = try copies.min_by(it => it.0[..])
  second = try copies.filter(it => it.0 != first.0).min_by(it => it.0[..])
  (outer, inner) = if first.1.to.size <= second.1.to.size {
    (first, second)
  } else {
    (second, first)
  }

  Clash { outer: outer.1, inner: inner.1, outer_origin: outer.0, inner_origin: inner.0, sample }
}

// A link or a mount in a destination can send two of a job's folders to one place. As with a pair
// of jobs, that shows at the deeper leg's destination, and isn't reported again inside it.
fn find_overwrites(atlas: Atlas, network: Network) -> List<Clash> {
  claim every clash in result {
    network.legs.has(clash.outer) and network.legs.has(clash.inner)
  }

  claim every leg in network.legs {
    is_clear(atlas, network, leg.job, leg.to)
      or any clash in result { clash.is_overwrite_by(leg.job) }
  }

  var clashes = List<Clash>(), reported = Set<(Size, Place)>()
  ends = Set.of(network.legs.map(leg => (leg.job, leg.to))).keys().sorted_by(end => end.1.size)
  for at, (job, folder) in ends {
    invariant every (listed, _) in reported {
      any clash in clashes { clash.is_overwrite_by(listed) }
    }

    invariant every end in ends[..at] {
      is_clear(atlas, network, end.0, end.1)
        or any clash in clashes { clash.is_overwrite_by(end.0) }
    }

    if is_reported(reported, job, folder) { continue }
    clashes.push(overwrite_in(atlas, network, job, folder) else continue)
    reported.add((job, folder))
  }

  clashes
}

// Finds every clash, of both kinds.
pub fn find_shared_destinations(atlas: Atlas, network: Network) -> List<Clash> {
  claim every clash in result {
    network.legs.has(clash.outer) and network.legs.has(clash.inner)
  }

  claim if network.has_ordinary_sample() {
    every file: Place { shows_writers_of(result, network, file) }
  }

  claim if network.has_ordinary_sample() {
    every file: Place { shows_overwrites_of(result, atlas, network, file) }
  }

  clashes = find_pairs(network) + find_overwrites(atlas, network)
  in_order = clashes.sorted_by(clash => clash.sample[..])
  proof samples_show_overwrites(atlas, network, in_order)
  in_order
}

// Whether these writers, one job or two, have been reported for the folder or for one above it.
fn is_reported<W: Key + Plain>(reported: Set<(W, Place)>, writers: W, folder: [Text]) -> Bool {
  for depth in 0..=folder.size {
    if reported.has((writers, folder[..depth].list())) { return true }
  }

  false
}
