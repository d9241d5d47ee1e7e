// All the legs of all the jobs, found by the places that they read and write.
import ./leg { Leg, Place }

pub type Network {
  pub readonly legs: List<Frozen<Leg>>,
  pub readonly sample_name: Text,
  by_source: Map<Place, List<Size>>,
  by_destination: Map<Place, List<Size>>,
  deepest_end: Size,
}

pub fn Network.new(legs: [Leg], sample_name: Str) -> Network {
  var network = Network {
    legs: [],
    sample_name,
    by_source: Map(),
    by_destination: Map(),
    deepest_end: 0,
  }

  for id, leg in legs {
    network.legs.push(Frozen.of(leg))
    network.by_source.get_or_insert(leg.from, []).push(id)
    network.by_destination.get_or_insert(leg.to, []).push(id)
    network.deepest_end = max(network.deepest_end, max(leg.from.size, leg.to.size))
  }

  network
}

// The file that stands for any file placed in the folder.
pub fn Network.sample_in(self, folder: [Text]) -> Place { folder + [@sample_name] }

fn Network.legs_above(self, index: Map<Place, List<Size>>, file: [Text]) -> List<Size> {
  var found = List<Size>()
  for depth in 0..min(file.size, @deepest_end + 1) {
    if index.get(file[..depth]) is some(ids) { found.extend(ids) }
  }

  found.sort()
  found
}

// The legs whose source holds the file, whether or not they exclude it.
pub fn Network.legs_from(self, file: [Text]) -> List<Size> { @legs_above(@by_source, file) }

// The legs whose destination holds the file, whether or not they exclude it.
pub fn Network.legs_to(self, file: [Text]) -> List<Size> { @legs_above(@by_destination, file) }
