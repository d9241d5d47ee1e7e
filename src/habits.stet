// Sorts folders by what the jobs do with a file that's placed in them.
part proofs/habits

import ./atlas { Atlas, FolderId, root, way_to }
import ./journey { Journey, Outcome, follow }
import ./network { Network }
import ./pattern { Wildcard, has_wildcards_of, is_ordinary }

// A journey without its paths, and the legs that write to the folder.
pub data Habit { hops: List<(Size?, Size, Outcome)>, is_cut_short: Bool, writers: List<Size> }

// Where a file would be after a hop, if it were copied as the habit says.
spec fn Habit.file_after(self, network: Network, file: [Text], hop: Size?) -> [Text] {
  decreases if hop is some(at) { at + 1 } else { 0 }

  at = hop else return file
  (after, id, _) = @hops.get(at) else return file
  leg = network.legs.get(id) else return file
  if after is some(earlier) and earlier >= at { return file }
  before = @file_after(network, file, after)
  leg.to + before[min(leg.from.size, before.size)..]
}

spec fn Habit.has_spread(self, network: Network, file: [Text], hop: Size?) -> Bool {
  every id, leg in network.legs {
    if leg.takes(@file_after(network, file, hop)) {
      any next in @hops { next.0 == hop and next.1 == id }
    }
  }
}

// Whether the jobs would make each of these hops with this very file, and no others.
pub spec fn Habit.is_journey_of(self, network: Network, file: [Text], max_hops: Int) -> Bool {
  (every at, hop in @hops {
    hop.1 < network.legs.size
      and (if hop.0 is some(earlier) { earlier < at })
      and network.legs[hop.1].takes(@file_after(network, file, hop.0))
  })
    and if @is_cut_short {
      @hops.size >= max_hops
    } else {
      @has_spread(network, file, none) and every at, hop in @hops {
        if hop.2 is :fresh { @has_spread(network, file, at) }
      }
    }
}

// Two folders have the same habit if they have the same id.
pub data Habits { all: List<Habit> = [], of_folder: Map<FolderId, Size> = Map() }

// Whether each folder's habit is the journey of its own sample.
pub spec fn Habits.are_true(self, atlas: Atlas, network: Network, max_hops: Int) -> Bool {
  every id, habit in @of_folder {
    atlas.is_real(id)
      and habit < @all.size
      and @all[habit].is_journey_of(
        network,
        way_to(atlas.folders, id) + [network.sample_name],
        max_hops,
      )
  }
}

fn habit_at(network: Network, folder: [Text], max_hops: Int) -> Habit {
  claim result.is_journey_of(network, folder + [network.sample_name], max_hops)

  sample = network.sample_in(folder)
  journey = follow(network, sample, max_hops)
  habit = Habit {
    hops: journey.hops.map(hop => (hop.after, hop.leg, hop.outcome)),
    is_cut_short: journey.is_cut_short,
    writers: network.legs_to(sample).filter(id => network.legs[id].origin_of(sample) is not none),
  }

  proof follows_journey(habit, journey, network, max_hops)
  habit
}

// Gives each folder a number for its path, with every name that no leg and no wildcard mentions
// left blank. The jobs can't tell such paths apart.
fn outlines(atlas: Atlas, network: Network, wildcards: [Wildcard]) -> List<Size> {
  proved require every leg in network.legs { has_wildcards_of(wildcards, leg.exclusions) }
  claim result.size == atlas.folders.size and are_outlines(result, atlas, network)

  var landmarks = Set<Text>()
  for leg in network.legs {
    landmarks.extend(leg.from + leg.to + leg.holes.keys().flatten())
  }

  prove every leg in network.legs {
    (every name in leg.from { landmarks.has(name) })
      and (every name in leg.to { landmarks.has(name) })
      and every hole in leg.holes {
        every name in hole { landmarks.has(name) }
      }
  }

  var numbers = Map<(Size, Text?), Size>(), of_folder: List<Size> = [0]
  for done, folder in atlas.folders[root + 1..] {
    invariant of_folder.size == done + 1 and of_folder[0] == 0
    invariant every _, number in numbers { 1 <= number <= numbers.size }
    invariant every one, number in numbers {
      every other, again in numbers {
        if number == again { one == other }
      }
    }

    invariant every id in 1..of_folder.size {
      any outline, number in numbers {
        number == of_folder[id]
          and outline.0 == of_folder[atlas.folders[id].parent]
          and if outline.1 is some(name) {
            name == atlas.folders[id].name
          } else {
            is_blank_in(network, atlas.folders[id].name)
          }
      }
    }

    is_blank = not landmarks.has(folder.name) and is_ordinary(wildcards, folder.name)
    prove if is_blank { is_blank_in(network, folder.name) }
    outline: (Size, Text?) = (of_folder[folder.parent], if is_blank { none } else { folder.name })
    of_folder.push(numbers.get_or_insert(outline, numbers.size + 1))
  }

  of_folder
}

// Only one sample is followed for each outline, so a million folders take few journeys.
pub fn Habits.of(
  atlas: Atlas,
  network: Network,
  wildcards: [Wildcard],
  folders: Set<FolderId>,
  max_hops: Int,
) -> Habits {
  proved require every leg in network.legs { has_wildcards_of(wildcards, leg.exclusions) }
  proved require every id in folders { atlas.is_real(id) }
  claim every id in folders { result.of_folder.has(id) }
  claim result.are_true(atlas, network, max_hops)

  outline_of = outlines(atlas, network, wildcards)
  var ids = Map<Habit, Size>(), by_outline = Map<Size, Size>(), of_folder = Map<FolderId, Size>()
  for folder in folders {
    invariant every at, habit in ids.keys() { ids[habit] == at }
    invariant every outline, id in by_outline {
      id < ids.size and any first in 0..atlas.folders.size {
        outline_of[first] == outline
          and ids.keys()[id]
            .is_journey_of(network, way_to(atlas.folders, first) + [network.sample_name], max_hops)
      }
    }

    invariant every known, id in of_folder {
      folders.has(known) and by_outline.get(outline_of[known]) == id
    }

    of_folder[folder] = by_outline.get_or_insert_by(outline_of[folder], () => {
      ids.get_or_insert(habit_at(network, atlas.place(folder), max_hops), ids.size)
    })
  }

  all = ids.keys()
  prove every id, habit in of_folder {
    all[habit].is_journey_of(network, way_to(atlas.folders, id) + [network.sample_name], max_hops)
  } by {
    outline_decides(all[habit], atlas, network, outline_of, id, max_hops)
  }

  Habits { all, of_folder }
}
