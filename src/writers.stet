// Destinations that two jobs write.
import ./leg { Leg, Place }
import ./network { Network }

// One job copies `outer_origin` to `sample`, and another copies `inner_origin` to the same file.
// The inner leg's destination is the folder that they share.
pub type Clash {
  pub readonly outer: Frozen<Leg>,
  pub readonly inner: Frozen<Leg>,
  pub readonly outer_origin: Place,
  pub readonly inner_origin: Place,
  pub readonly sample: Place,
}
  claim @outer.job != @inner.job
  claim @outer.copies(@outer_origin, @sample) and @inner.copies(@inner_origin, @sample)

fn clash_at(sample: [Text], outer: Frozen<Leg>, inner: Frozen<Leg>) -> Clash? {
  if outer.job == inner.job { return none }
  outer_origin = try outer.origin_of(sample)
  inner_origin = try inner.origin_of(sample)
  Clash { outer, inner, outer_origin, inner_origin, sample }
}

// If two legs can write any one file, they can both write a sample that's directly in the deeper
// destination. A pair of jobs isn't reported again for a folder inside one that they share.
pub fn find_clashes(network: Network) -> List<Clash> {
  var clashes = List<Clash>(), shared = Set<(Size, Size, Place)>()
  for inner in network.legs.sorted_by(leg => leg.to.size) {
    sample = network.sample_in(inner.to)
    for id in network.legs_to(sample) {
      outer = network.legs[id]
      (low, high) = (min(outer.job, inner.job), max(outer.job, inner.job))
      if low == high or is_reported(shared, low, high, inner.to) { continue }
      clashes.push(clash_at(sample, outer, inner) else continue)
      shared.add((low, high, inner.to))
    }
  }

  clashes.sorted_by(clash => clash.sample[..])
}

fn is_reported(shared: Set<(Size, Size, Place)>, low: Size, high: Size, folder: [Text]) -> Bool {
  for depth in 0..=folder.size {
    if shared.has((low, high, folder[..depth].list())) { return true }
  }

  false
}
