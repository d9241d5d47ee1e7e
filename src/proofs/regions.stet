// Why a folder's region tells the truth about its cover.
part of regions

spec fn FolderKind.is_true_of(self, atlas: Atlas, network: Network, id: FolderId) -> Bool {
  sample = way_to(atlas.folders, id) + [network.sample_name]
  @is_copied == is_copied(network, sample)
    and if @is_uncovered { not @is_copied } else { has_cover(atlas, network, sample) }
}

spec fn Region.grows_from(self, earlier: Region) -> Bool {
  @folder == earlier.folder
    and identical(@journey, earlier.journey)
    and @is_uncovered == earlier.is_uncovered
    and @is_one_folder == earlier.is_one_folder
    and @file_count >= earlier.file_count
    and earlier.left_out.is_prefix_of(@left_out)
    and earlier.no_original.is_prefix_of(@no_original)
    and @hidden.size >= earlier.hidden.size
}

proof fn first_hop_decides(habit: Habit, network: Network, file: [Text], max_hops: Int) {
  require habit.is_journey_of(network, file, max_hops), max_hops > 0
  claim (habit.hops.size > 0) == is_copied(network, file)
}

proof fn uncopied_file_stays(journey: Journey, network: Network) {
  require journey.is_possible(network), not is_copied(network, journey.start)
  claim journey.hops.size == 0
}

proof fn copied_as_sample_is(network: Network, wildcards: [Wildcard], folder: [Text], name: Text) {
  require every leg in network.legs { has_wildcards_of(wildcards, leg.exclusions) }
  require matches_none(wildcards, name), is_copied(network, folder + [network.sample_name])
  claim is_copied(network, folder + [name])

  prove every leg in network.legs {
    if leg.takes(folder + [network.sample_name]) { leg.takes(folder + [name]) }
  } by {
    leg.lets_ordinary_files_through(folder, network.sample_name, name)
  }
}

proof fn order_is_ignored(
  regions: [Region],
  sorted: [Region],
  atlas: Atlas,
  network: Network,
  id: FolderId,
) {
  require every region in regions {
    any other in sorted { identical(region, other) }
  }

  require every region in sorted {
    any other in regions { identical(region, other) }
  }

  require shows_cover_of(regions, atlas, network, id)
  claim shows_cover_of(sorted, atlas, network, id)
}
