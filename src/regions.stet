// Divides the folders into regions. A region is a folder, and those below it whose files travel in
// the same way.
part proofs/regions

import ./atlas { Atlas, Folder, FolderId, root, way_to }
import ./habits { Habit, Habits }
import ./journey { Journey, follow }
import ./leg { Place }
import ./network { Network }
import ./originals { has_original, find_original }
import ./pattern { Wildcard, has_wildcards_of, is_ordinary, matches_none }

pub data Region {
  folder: Place,
  exists: Bool,
  journey: Journey,
  writers: List<Size>,      // the jobs that write here
  excluded_by: List<Size>,  // the jobs that would copy it but for their exclusions
  is_uncovered: Bool,
  is_one_folder: Bool,  // its subfolders are all regions of their own
  folder_count: Size = 0,
  file_count: Size = 0,
  is_fully_counted: Bool = true,

  // The files that no job copies, in a region that's covered otherwise.
  left_out: List<Place> = [],     // No job writes these either, from a folder that's there.
  no_original: List<Place> = [],  // Some job does, but that folder has no such file.
  hidden: Set<Place> = Set(),     // where the originals of others couldn't be looked for
}

// A folder that only holds other regions has nothing to lose.
pub fn Region.is_at_risk(self) -> Bool {
  @is_uncovered and not (@is_one_folder and @file_count == 0)
}

// No region is both uncovered and copied repeatedly, so accepting one can't hide the other.
pub spec fn Region.stays_if_uncovered(self) -> Bool {
  if @is_uncovered { @journey.hops.size == 0 }
}

pub spec fn is_copied(network: Network, file: [Text]) -> Bool {
  any leg in network.legs { leg.takes(file) }
}

// Whether some job writes the file from a folder that's there.
pub spec fn is_written(atlas: Atlas, network: Network, file: [Text]) -> Bool {
  any leg in network.legs {
    leg.writes(file) and atlas.has_seen(leg.from + file[leg.to.size..file.size - 1])
  }
}

pub spec fn has_cover(atlas: Atlas, network: Network, file: [Text]) -> Bool {
  is_copied(network, file) or is_written(atlas, network, file)
}

// Whether this is the deepest of the regions at or above a folder, which a reader would go by.
pub spec fn Region.is_nearest(self, regions: [Region], folder: [Text]) -> Bool {
  @folder.is_prefix_of(folder) and every other in regions {
    if other.folder.is_prefix_of(folder) { other.folder.size <= @folder.size }
  }
}

// Whether an existing file is reported, is copied or has an original, unless that may be hidden.
spec fn Region.accounts_for(self, atlas: Atlas, network: Network, file: [Text]) -> Bool {
  if @is_uncovered or @left_out.has(file) or is_copied(network, file) { return true }
  is_written(atlas, network, file)
    and (@no_original.has(file) or has_original(atlas, network, file) or @hidden.size > 0)
}

// Whether the region tells the truth about the cover of one of its folders, and of the files there.
pub spec fn Region.speaks_for(self, atlas: Atlas, network: Network, id: FolderId) -> Bool {
  place = way_to(atlas.folders, id)
  sample = place + [network.sample_name]
  files = atlas.folders.get(id)?.files
  (if @is_uncovered { not is_copied(network, sample) } else { has_cover(atlas, network, sample) })
    and (if @is_one_folder { @folder == place and files is not none })
    and if files is some(listed) {
      listed.count <= @file_count and every name, kind in listed.names {
        if kind is :file { @accounts_for(atlas, network, place + [name]) }
      }
    }
}

pub spec fn shows_cover_of(
  regions: [Region],
  atlas: Atlas,
  network: Network,
  id: FolderId,
) -> Bool {
  if id < atlas.folders.size and atlas.folders[id].exists {
    any region in regions {
      region.is_nearest(regions, way_to(atlas.folders, id))
        and region.speaks_for(atlas, network, id)
    }
  }
}

// What folders of one region have in common.
data FolderKind { habit: Size, is_copied: Bool, is_uncovered: Bool }

// Whether a file in this place is some job's copy of a folder that's still there. A folder that's
// left in a destination after its original was renamed isn't, and nor is one that was made there.
fn is_a_copy(atlas: Atlas, network: Network, file: [Text]) -> Bool {
  claim if result { is_written(atlas, network, file) }

  network.legs_to(file).any(id => {
    network.legs[id].origin_of(file) is some(origin) and atlas.has_folder(origin[..origin.size - 1])
  })
}

// A folder that needn't be covered and that no job writes is in no region.
fn kinds_of(
  atlas: Atlas,
  network: Network,
  habits: Habits,
  expected: Set<FolderId>,
  max_hops: ProofOnly<Int>,
) -> List<FolderKind?> {
  proved require habits.are_true(atlas, network, max_hops) and max_hops > 0
  proved require every id in expected { habits.of_folder.has(id) }
  claim result.size == atlas.folders.size
  claim every id, kind in result {
    if kind is not none { atlas.is_real(id) }
  }

  claim every id, kind in result {
    if kind?.is_uncovered == true { expected.has(id) and atlas.folders[id].exists }
  }

  claim every id in expected {
    id < result.size
      and result[id] is some(kind)
      and if atlas.folders[id].exists { kind.is_true_of(atlas, network, id) }
  }

  var kinds = List<FolderKind?>.filled(atlas.folders.size, none)
  for id, habit in habits.of_folder {
    invariant every done in expected {
      if not _rest.has(done) {
        done < kinds.size
          and kinds[done] is some(kind)
          and if atlas.folders[done].exists { kind.is_true_of(atlas, network, done) }
      }
    }

    if not expected.has(id) and habits.all[habit].writers.is_empty() { continue }
    has_hops = not habits.all[habit].hops.is_empty()
    is_uncovered = expected.has(id)
      and atlas.folders[id].exists
      and not has_hops
      and not is_a_copy(atlas, network, network.sample_in(atlas.place(id)))
    kind = FolderKind { habit, is_copied: has_hops, is_uncovered }
    proof first_hop_decides(
      habits.all[habit],
      network,
      way_to(atlas.folders, id) + [network.sample_name],
      max_hops,
    )
    prove if expected.has(id) and atlas.folders[id].exists { kind.is_true_of(atlas, network, id) }

    kinds[id] = kind
  }

  kinds
}

// For each folder, whether anything below it is of another kind, or goes by another place.
fn mixed_folders(atlas: Atlas, kinds: [FolderKind?]) -> List<Bool> {
  var is_mixed = List.filled(kinds.size, false)
  for id in reverse root + 1..kinds.size {
    folder = atlas.folders[id]
    differs = folder.real != id or (kinds[id] is not none and kinds[id] != kinds[folder.parent])
    if differs or is_mixed[id] { is_mixed[folder.parent] = true }
  }

  is_mixed
}

fn jobs_of(network: Network, legs: [Size]) -> List<Size> {
  Set.of(legs.map(id => network.legs[id].job)).keys()
}

fn Region.add_folder(edit self, folder: Folder) {
  claim @grows_from(old self)
  claim if folder.exists and folder.files is some(files) { files.count <= @file_count }

  if not folder.exists { return }
  @folder_count += 1
  files = folder.files else {
    @is_fully_counted = false
    return
  }

  @file_count += files.count
}

fn Region.check_file(edit self, atlas: Atlas, edit scratch: Atlas, network: Network, file: [Text]) {
  claim @grows_from(old self) and @accounts_for(atlas, network, file)

  if network.legs_from(file).any(id => network.legs[id].carry(file) is not none) { return }
  if not is_a_copy(atlas, network, file) { return @left_out.push(file) }
  match find_original(atlas, edit scratch, network, file) {
    :found => {}
    :absent => @no_original.push(file)
    :hidden(place) => @hidden.add(place)
  }
}

// Lists the files that lack cover, in a folder that ought to have it.
fn Region.check_files(
  edit self,
  atlas: Atlas,
  edit scratch: Atlas,
  network: Network,
  wildcards: [Wildcard],
  id: FolderId,
  kind: FolderKind,
) {
  proved require every leg in network.legs { has_wildcards_of(wildcards, leg.exclusions) }
  proved require atlas.is_real(id) and kind.is_true_of(atlas, network, id)
  claim @grows_from(old self)
  claim if atlas.folders[id].files is some(files) {
    every name, name_kind in files.names {
      if name_kind is :file {
        @accounts_for(atlas, network, way_to(atlas.folders, id) + [name])
      }
    }
  }

  if @is_uncovered { return }
  files = atlas.folders[id].files else return
  for name, name_kind in files.names {
    if name_kind is not :file { continue }
    if kind.is_copied and is_ordinary(wildcards, name) {
      proof copied_as_sample_is(network, wildcards, way_to(atlas.folders, id), name)
      continue
    }

    @check_file(atlas, edit scratch, network, atlas.place(id) + [name])
  }
}

// `expected` has the folders that ought to be covered. An uncovered folder with something else
// below it is divided further, so that the report names the subfolders that are at risk.
pub fn find_regions(
  atlas: Atlas,
  network: Network,
  wildcards: [Wildcard],
  habits: Habits,
  expected: Set<FolderId>,
  max_hops: Int,
) -> List<Region> {
  proved require every leg in network.legs { has_wildcards_of(wildcards, leg.exclusions) }
  proved require habits.are_true(atlas, network, max_hops) and max_hops > 0
  proved require every id in expected { habits.of_folder.has(id) }
  claim every id in expected { shows_cover_of(result, atlas, network, id) }
  claim every region in result { region.stays_if_uncovered() }
  claim every region in result {
    region.journey.start == region.folder + [network.sample_name]
      and region.journey.is_possible(network)
      and region.journey.is_whole(network, max_hops)
  }

  kinds = kinds_of(atlas, network, habits, expected, proof_only(max_hops))
  is_mixed = mixed_folders(atlas, kinds)
  var regions = List<Region>(), region_of = Map<FolderId, Size>(), scratch = Atlas.new()
  spec var tops = List<FolderId>()  // for each region, the folder that it begins at
  for id, folder in atlas.folders {
    invariant every region in regions {
      region.journey.start == region.folder + [network.sample_name]
        and region.journey.is_possible(network)
        and region.journey.is_whole(network, max_hops)
    }

    invariant every region in regions { region.stays_if_uncovered() }
    invariant tops.size == regions.size and every at, top in tops {
      top < id and regions[at].folder == way_to(atlas.folders, top)
    }

    invariant every done in 0..id {
      if kinds[done] is some(kind) {
        region_of.get(done) is some(at)
          and at < regions.size
          and regions[at].is_uncovered == kind.is_uncovered
          and regions[at].is_nearest(regions, way_to(atlas.folders, done))
      }
    }

    invariant every done in 0..id {
      if expected.has(done) and atlas.folders[done].exists {
        regions[region_of[done]].speaks_for(atlas, network, done)
      }
    }

    // A parent comes before its children, so no earlier folder is below this one's region.
    prove every top in tops {
      if way_to(atlas.folders, top).is_prefix_of(way_to(atlas.folders, id)) {
        way_to(atlas.folders, top).is_prefix_of(way_to(atlas.folders, folder.parent))
      }
    } by {
      atlas.above_comes_first(top, id)
    }

    prove every done in 0..id {
      not way_to(atlas.folders, id).is_prefix_of(way_to(atlas.folders, done))
    } by {
      atlas.above_comes_first(id, done)
    }

    kind = kinds[id] else continue
    if id != root
        and kinds[folder.parent] == kind
        and not regions[region_of[folder.parent]].is_one_folder {
      region_of[id] = region_of[folder.parent]
    } else {
      sample = network.sample_in(atlas.place(id))
      excluding = network.legs_from(sample).filter(leg => network.legs[leg].excludes(sample))
      journey = follow(network, sample, max_hops)
      prove if kind.is_uncovered { journey.hops.size == 0 } by {
        prove kind.is_true_of(atlas, network, id)
        uncopied_file_stays(journey, network)
      }

      region_of[id] = regions.size
      spec tops = tops + [id]
      regions.push(Region {
        folder: atlas.place(id),
        exists: folder.exists,
        journey,
        writers: jobs_of(network, habits.all[kind.habit].writers),
        excluded_by: jobs_of(network, excluding),
        is_uncovered: kind.is_uncovered,
        is_one_folder: kind.is_uncovered and is_mixed[id] and folder.files is not none,
      })
    }

    edit region = regions[region_of[id]]
    region.add_folder(folder)
    if expected.has(id) and folder.exists {
      region.check_files(atlas, edit scratch, network, wildcards, id, kind)
    }
  }

  prove every id in expected { shows_cover_of(regions, atlas, network, id) } by {
    prove kinds[id] is not none
    if atlas.folders[id].exists { prove regions[region_of[id]].speaks_for(atlas, network, id) }
  }

  spec unsorted = regions
  regions.sort_by(region => region.folder[..])
  prove every id in expected { shows_cover_of(regions, atlas, network, id) } by {
    order_is_ignored(unsorted, regions, atlas, network, id)
  }

  regions
}
