// Why the folders form a tree.
part of atlas

pub proof fn Atlas.ways_differ(self, id: FolderId, other: FolderId) {
  require id < @folders.size, other < @folders.size
  claim if way_to(@folders, id) == way_to(@folders, other) { id == other }
  decreases id

  if id != root and other != root { @ways_differ(@folders[id].parent, @folders[other].parent) }
}

// A folder that's above another is its parent or above that, and so was met first.
pub proof fn Atlas.above_comes_first(self, above: FolderId, id: FolderId) {
  require above < @folders.size, id < @folders.size, above != id
  claim if way_to(@folders, above).is_prefix_of(way_to(@folders, id)) {
    above < id and way_to(@folders, above).is_prefix_of(way_to(@folders, @folders[id].parent))
  }

  decreases id

  @ways_differ(above, id)
  if id != root and above != @folders[id].parent { @above_comes_first(above, @folders[id].parent) }
}
