// Why folders with one outline have one journey.
part of habits

spec fn is_blank_in(network: Network, name: Text) -> Bool {
  every leg in network.legs { leg.ignores(name) }
}

spec fn is_like(network: Network, name: Text, other: Text) -> Bool {
  name == other or (is_blank_in(network, name) and is_blank_in(network, other))
}

spec fn are_alike(network: Network, path: [Text], other: [Text]) -> Bool {
  path.size == other.size and every at, name in path { is_like(network, name, other[at]) }
}

// Folders with one number have like names, and their parents have one number.
spec fn are_outlines(numbers: [Size], atlas: Atlas, network: Network) -> Bool {
  numbers.size == atlas.folders.size and every id, folder in atlas.folders {
    every other_id, other in atlas.folders {
      if numbers[id] == numbers[other_id] and id != root {
        other_id != root
          and numbers[folder.parent] == numbers[other.parent]
          and is_like(network, folder.name, other.name)
      }
    }
  }
}

proof fn follows_journey(habit: Habit, journey: Journey, network: Network, max_hops: Int) {
  require journey.is_possible(network), journey.is_whole(network, max_hops)
  require habit.hops.size == journey.hops.size, habit.is_cut_short == journey.is_cut_short
  require every i, hop in journey.hops { habit.hops[i] == (hop.after, hop.leg, hop.outcome) }
  claim habit.is_journey_of(network, journey.start, max_hops)

  prove every at, hop in journey.hops {
    habit.file_after(network, journey.start, at) == hop.landing
  }
}

proof fn stay_alike(habit: Habit, network: Network, file: [Text], other: [Text], hop: Size?) {
  require are_alike(network, file, other)
  claim are_alike(
    network,
    habit.file_after(network, file, hop),
    habit.file_after(network, other, hop),
  )
  decreases if hop is some(at) { at + 1 } else { 0 }

  if hop is some(at) and habit.hops.get(at) is some((after, _, _)) and (after else -1) < at {
    stay_alike(habit, network, file, other, after)
  }
}

proof fn taken_alike(habit: Habit, network: Network, file: [Text], other: [Text], hop: Size?) {
  require are_alike(network, file, other)
  claim every leg in network.legs {
    leg.takes(habit.file_after(network, file, hop))
      == leg.takes(habit.file_after(network, other, hop))
  } by {
    stay_alike(habit, network, file, other, hop)
    (one, two) = (habit.file_after(network, file, hop), habit.file_after(network, other, hop))
    if leg.takes(one) { leg.takes_alike(one, two) }
    if leg.takes(two) { leg.takes_alike(two, one) }
  }
}

proof fn travel_alike(habit: Habit, network: Network, file: [Text], other: [Text], max_hops: Int) {
  require are_alike(network, file, other), habit.is_journey_of(network, file, max_hops)
  claim habit.is_journey_of(network, other, max_hops)

  prove every hop: Size? {
    every leg in network.legs {
      leg.takes(habit.file_after(network, file, hop))
        == leg.takes(habit.file_after(network, other, hop))
    }
  } by {
    taken_alike(habit, network, file, other, hop)
  }
}

proof fn ways_are_alike(atlas: Atlas, network: Network, numbers: [Size], id: Size, other: Size) {
  require are_outlines(numbers, atlas, network), id < numbers.size, other < numbers.size
  require numbers[id] == numbers[other]
  claim are_alike(network, way_to(atlas.folders, id), way_to(atlas.folders, other))
  decreases id

  if id != root {
    ways_are_alike(atlas, network, numbers, atlas.folders[id].parent, atlas.folders[other].parent)
  }
}

proof fn outline_decides(
  habit: Habit,
  atlas: Atlas,
  network: Network,
  numbers: [Size],
  id: Size,
  max_hops: Int,
) {
  require are_outlines(numbers, atlas, network), id < numbers.size
  claim every first in 0..numbers.size {
    if numbers[first] == numbers[id]
        and habit.is_journey_of(
          network,
          way_to(atlas.folders, first) + [network.sample_name],
          max_hops,
        ) {
      habit.is_journey_of(network, way_to(atlas.folders, id) + [network.sample_name], max_hops)
    }
  } by {
    ways_are_alike(atlas, network, numbers, first, id)
    travel_alike(
      habit,
      network,
      way_to(atlas.folders, first) + [network.sample_name],
      way_to(atlas.folders, id) + [network.sample_name],
      max_hops,
    )
  }
}
