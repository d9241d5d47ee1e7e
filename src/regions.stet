// Divides the folders into regions. A region is a folder, and those below it whose files travel in
// the same way.
import ./atlas { Atlas, FolderId, root }
import ./habits { Habits }
import ./journey { Journey, follow }
import ./leg { Place }
import ./network { Network }

pub data Region {
  folder: Place,
  exists: Bool,
  journey: Journey,
  writers: List<Size>,      // the jobs that write here
  excluded_by: List<Size>,  // the jobs that would copy it but for their exclusions
  is_uncovered: Bool,
  is_one_folder: Bool,  // its subfolders are all regions of their own
  folder_count: Size = 0,
  file_count: Size = 0,
  is_fully_counted: Bool = true,
  left_out: List<Place> = [],  // the files that no job covers, in a region that's covered otherwise
}

// A folder that only holds other regions has nothing to lose.
pub fn Region.is_at_risk(self) -> Bool {
  @is_uncovered and not (@is_one_folder and @file_count == 0)
}

// What folders of one region have in common.
data Kind { habit: Size, is_uncovered: Bool }

// Whether a file in this place is some job's copy of a folder that's still there. A folder that's
// left in a destination after its original was renamed isn't, and nor is one that was made there.
fn is_a_copy(atlas: Atlas, network: Network, file: [Text]) -> Bool {
  network.legs_to(file).any(id => {
    network.legs[id].origin_of(file) is some(origin) and atlas.has_folder(origin[..origin.size - 1])
  })
}

fn is_covered(atlas: Atlas, network: Network, file: [Text]) -> Bool {
  network.legs_from(file).any(id => network.legs[id].carry(file) is not none)
    or is_a_copy(atlas, network, file)
}

// A folder that needn't be covered and that no job writes is in no region.
fn kinds_of(
  atlas: Atlas,
  network: Network,
  habits: Habits,
  expected: Set<FolderId>,
) -> List<Kind?> {
  var kinds = List<Kind?>.filled(atlas.folders.size, none)
  for id, habit in habits.of_folder {
    if not expected.has(id) and habits.all[habit].writers.is_empty() { continue }
    is_uncovered = expected.has(id)
      and atlas.folders[id].exists
      and habits.all[habit].hops.is_empty()
      and not is_a_copy(atlas, network, network.sample_in(atlas.place(id)))
    kinds[id] = Kind { habit, is_uncovered }
  }

  kinds
}

// For each folder, whether anything below it is of another kind, or goes by another place.
fn mixed_folders(atlas: Atlas, kinds: [Kind?]) -> List<Bool> {
  var is_mixed = List.filled(kinds.size, false)
  for id in reverse root + 1..kinds.size {
    folder = atlas.folders[id]
    differs = folder.real != id or (kinds[id] is not none and kinds[id] != kinds[folder.parent])
    if differs or is_mixed[id] { is_mixed[folder.parent] = true }
  }

  is_mixed
}

fn jobs_of(network: Network, legs: [Size]) -> List<Size> {
  Set.of(legs.map(id => network.legs[id].job)).keys()
}

fn Region.add_folder(edit self, atlas: Atlas, network: Network, id: FolderId, is_expected: Bool) {
  if not atlas.folders[id].exists { return }
  @folder_count += 1
  files = atlas.folders[id].files else {
    @is_fully_counted = false
    return
  }

  @file_count += files.count
  if not is_expected or @is_uncovered { return }
  for name in files.odd_names {
    file = atlas.place(id) + [name]
    if not is_covered(atlas, network, file) { @left_out.push(file) }
  }
}

// `expected` has the folders that ought to be covered. An uncovered folder with something else
// below it is divided further, so that the report names the subfolders that are at risk.
pub fn find_regions(
  atlas: Atlas,
  network: Network,
  habits: Habits,
  expected: Set<FolderId>,
  max_hops: Int,
) -> List<Region> {
  kinds = kinds_of(atlas, network, habits, expected)
  is_mixed = mixed_folders(atlas, kinds)
  var regions = List<Region>(), region_of = Map<FolderId, Size>()
  for id, folder in atlas.folders {
    kind = kinds[id] else continue
    if id != root
        and kinds[folder.parent] == kind
        and not regions[region_of[folder.parent]].is_one_folder {
      region_of[id] = region_of[folder.parent]
    } else {
      sample = network.sample_in(atlas.place(id))
      excluding = network.legs_from(sample).filter(leg => network.legs[leg].excludes(sample))
      region_of[id] = regions.size
      regions.push(Region {
        folder: atlas.place(id),
        exists: folder.exists,
        journey: follow(network, sample, max_hops),
        writers: jobs_of(network, habits.all[kind.habit].writers),
        excluded_by: jobs_of(network, excluding),
        is_uncovered: kind.is_uncovered,
        is_one_folder: kind.is_uncovered and is_mixed[id] and folder.files is not none,
      })
    }

    regions[region_of[id]].add_folder(atlas, network, id, expected.has(id))
  }

  regions.sort_by(region => region.folder[..])
  regions
}
