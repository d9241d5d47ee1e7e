// Destinations that two jobs write.
part proofs/writers

import ./leg { Leg, Place }
import ./network { Network }
import ./pattern { is_unnamed }

// One job copies `outer_origin` to `sample`, and another copies `inner_origin` to the same file.
// The inner leg's destination is the folder that they share.
pub type Clash {
  pub readonly outer: Frozen<Leg>,
  pub readonly inner: Frozen<Leg>,
  pub readonly outer_origin: Place,
  pub readonly inner_origin: Place,
  pub readonly sample: Place,
}
  claim @outer.job != @inner.job
  claim @outer.copies(@outer_origin, @sample) and @inner.copies(@inner_origin, @sample)

pub spec fn Clash.is_between(self, one: Size, other: Size) -> Bool {
  (@outer.job == one and @inner.job == other) or (@outer.job == other and @inner.job == one)
}

// Whether any two jobs that could both write this file are reported.
pub spec fn shows_writers_of(clashes: [Clash], network: Network, file: [Text]) -> Bool {
  every one in network.legs {
    every other in network.legs {
      if one.job != other.job and one.writes(file) and other.writes(file) {
        any clash in clashes { clash.is_between(one.job, other.job) }
      }
    }
  }
}

fn clash_at(sample: [Text], outer: Frozen<Leg>, inner: Frozen<Leg>) -> Clash? {
  claim (result is not none)
    == (outer.job != inner.job and outer.writes(sample) and inner.writes(sample))
  claim if result is some(clash) { clash.outer == outer and clash.inner == inner }

  if outer.job == inner.job { return none }
  outer_origin = try outer.origin_of(sample)
  inner_origin = try inner.origin_of(sample)
  Clash { outer, inner, outer_origin, inner_origin, sample }
}

// If two legs can write any one file, they can both write a sample that's directly in the deeper
// destination. A pair of jobs isn't reported again for a folder inside one that they share.
pub fn find_clashes(network: Network) -> List<Clash> {
  claim every clash in result {
    network.legs.has(clash.outer) and network.legs.has(clash.inner)
  }

  claim if network.has_ordinary_sample() {
    every file: Place { shows_writers_of(result, network, file) }
  }

  var clashes = List<Clash>(), shared = Set<(Size, Size, Place)>()
  shallow_first = network.legs.sorted_by(leg => leg.to.size)
  for at, inner in shallow_first {
    invariant every (low, high, _) in shared {
      any clash in clashes { clash.is_between(low, high) }
    }

    invariant every earlier in shallow_first[..at] { is_done(network, clashes, earlier) }

    sample = network.sample_in(inner.to)
    spec before = clashes
    above = network.legs_to(sample)
    for done, id in above {
      invariant before.is_prefix_of(clashes)
      invariant every (low, high, _) in shared {
        any clash in clashes { clash.is_between(low, high) }
      }

      invariant every earlier in above[..done] {
        if network.legs[earlier].job != inner.job
            and network.legs[earlier].writes(sample)
            and inner.writes(sample) {
          any clash in clashes { clash.is_between(network.legs[earlier].job, inner.job) }
        }
      }

      outer = network.legs[id]
      (low, high) = (min(outer.job, inner.job), max(outer.job, inner.job))
      if low == high or is_reported(shared, low, high, inner.to) { continue }
      clashes.push(clash_at(sample, outer, inner) else continue)
      shared.add((low, high, inner.to))
    }
  }

  in_order = clashes.sorted_by(clash => clash.sample[..])
  proof samples_show_all(network, in_order)
  in_order
}

fn is_reported(shared: Set<(Size, Size, Place)>, low: Size, high: Size, folder: [Text]) -> Bool {
  for depth in 0..=folder.size {
    if shared.has((low, high, folder[..depth].list())) { return true }
  }

  false
}
