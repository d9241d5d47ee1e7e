// Sorts folders by what the jobs do with a file that's placed in them.
import ./atlas { Atlas, FolderId, root }
import ./journey { Outcome, follow }
import ./network { Network }
import ./pattern { Wildcard, is_ordinary }

// A journey without its paths, and the legs that write to the folder.
pub data Habit { hops: List<(Size?, Size, Outcome)>, is_cut_short: Bool, writers: List<Size> }

// Two folders have the same habit if they have the same id.
pub data Habits { all: List<Habit> = [], of_folder: Map<FolderId, Size> = Map() }

fn habit_at(network: Network, folder: [Text], max_hops: Int) -> Habit {
  sample = network.sample_in(folder)
  journey = follow(network, sample, max_hops)
  Habit {
    hops: journey.hops.map(hop => (hop.after, hop.leg, hop.outcome)),
    is_cut_short: journey.is_cut_short,
    writers: network.legs_to(sample).filter(id => network.legs[id].origin_of(sample) is not none),
  }
}

// Gives each folder a number for its path, with every name that no leg and no wildcard mentions
// left blank. The jobs can't tell such paths apart.
fn outlines(atlas: Atlas, network: Network, wildcards: [Wildcard]) -> List<Size> {
  var landmarks = Set<Text>()
  for leg in network.legs { landmarks.extend(leg.from + leg.to + leg.holes.flatten()) }

  var numbers = Map<(Size, Text), Size>(), of_folder: List<Size> = [0]
  for folder in atlas.folders[root + 1..] {
    is_blank = not landmarks.has(folder.name) and is_ordinary(wildcards, folder.name)
    outline = (of_folder[folder.parent], if is_blank { Text("") } else { folder.name })
    of_folder.push(numbers.get_or_insert(outline, numbers.size + 1))
  }

  of_folder
}

// Only one sample is followed for each outline, so a million folders take few journeys.
pub fn Habits.of(
  atlas: Atlas,
  network: Network,
  wildcards: [Wildcard],
  folders: Set<FolderId>,
  max_hops: Int,
) -> Habits {
  outline_of = outlines(atlas, network, wildcards)
  var ids = Map<Habit, Size>(), by_outline = Map<Size, Size>(), of_folder = Map<FolderId, Size>()
  for folder in folders {
    of_folder[folder] = by_outline.get_or_insert_by(outline_of[folder], () => {
      ids.get_or_insert(habit_at(network, atlas.place(folder), max_hops), ids.size)
    })
  }

  Habits { all: ids.keys(), of_folder }
}
