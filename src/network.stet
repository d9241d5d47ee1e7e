// All the legs of all the jobs, found by the places that they read and write.
import ./leg { Leg, Place, is_inside }
import ./pattern { is_unnamed }

pub type Network {
  pub readonly legs: List<Frozen<Leg>>,
  pub readonly sample_name: Text,
  by_source: Map<Place, List<Size>>,
  by_destination: Map<Place, List<Size>>,
  deepest_end: Size,
}
  // Each index lists every leg under its own end, and under no other place.
  claim every id, leg in @legs {
    lists(@by_source, leg.from, id)
      and lists(@by_destination, leg.to, id)
      and max(leg.from.size, leg.to.size) <= @deepest_end
  }
  claim every place, ids in @by_source {
    every id in ids { id < @legs.size and @legs[id].from == place }
  }
  claim every place, ids in @by_destination {
    every id in ids { id < @legs.size and @legs[id].to == place }
  }

spec fn lists(index: Map<Place, List<Size>>, place: [Text], id: Size) -> Bool {
  index.get(place) is some(ids) and ids.has(id)
}

pub fn Network.new(take legs: List<Leg>, sample_name: Str) -> Network {
  claim result.sample_name == sample_name and result.legs.size == (old legs).size
  claim every id, leg in old legs { result.legs[id] == leg }

  var network = Network {
    legs: [],
    sample_name,
    by_source: Map(),
    by_destination: Map(),
    deepest_end: 0,
  }

  for id, leg in take legs {
    network.by_source.get_or_insert(leg.from, []).push(id)
    network.by_destination.get_or_insert(leg.to, []).push(id)
    network.deepest_end = max(network.deepest_end, max(leg.from.size, leg.to.size))
    network.legs.push(Frozen.of(leg))
  }

  network
}

pub spec fn Network.has_all(self, legs: [Frozen<Leg>]) -> Bool {
  every leg in legs { @legs.has(leg) }
}

// Whether no leg's exclusions single out the sample.
pub spec fn Network.has_ordinary_sample(self) -> Bool {
  every leg in @legs { is_unnamed(leg.exclusions, @sample_name) }
}

// The file that stands for any file placed in the folder.
pub fn Network.sample_in(self, folder: [Text]) -> Place { folder + [@sample_name] }

fn Network.legs_above(self, index: Map<Place, List<Size>>, file: [Text]) -> List<Size> {
  claim every id: Size {
    result.has(id)
      == any depth in 0..min(file.size, @deepest_end + 1) { lists(index, file[..depth], id) }
  }

  var found = List<Size>()
  for depth in 0..min(file.size, @deepest_end + 1) {
    if index.get(file[..depth]) is some(ids) { found.extend(ids) }
  }

  found.sort()
  found
}

// The legs whose source holds the file, whether or not they exclude it.
pub fn Network.legs_from(self, file: [Text]) -> List<Size> {
  claim every id in result { id < @legs.size and is_inside(file, @legs[id].from) }
  claim every id, leg in @legs {
    if is_inside(file, leg.from) { result.has(id) }
  }

  @legs_above(@by_source, file)
}

// The legs whose destination holds the file, whether or not they exclude it.
pub fn Network.legs_to(self, file: [Text]) -> List<Size> {
  claim every id in result { id < @legs.size and is_inside(file, @legs[id].to) }
  claim every id, leg in @legs {
    if is_inside(file, leg.to) { result.has(id) }
  }

  @legs_above(@by_destination, file)
}
