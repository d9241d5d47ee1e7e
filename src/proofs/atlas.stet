// Why the folders form a tree.
part of atlas

pub proof fn Atlas.ways_differ(self, id: FolderId, other: FolderId) {
  require id < @folders.size, other < @folders.size
  claim if way_to(@folders, id) == way_to(@folders, other) { id == other }
  decreases id

  if id != root and other != root { @ways_differ(@folders[id].parent, @folders[other].parent) }
}

// A folder that's above another is its parent or above that, and so was met first.
pub proof fn Atlas.above_comes_first(self, above: FolderId, id: FolderId) {
  require above < @folders.size, id < @folders.size, above != id
  claim if way_to(@folders, above).is_prefix_of(way_to(@folders, id)) {
    above < id and way_to(@folders, above).is_prefix_of(way_to(@folders, @folders[id].parent))
  }

  decreases id

  @ways_differ(above, id)
  if id != root and above != @folders[id].parent { @above_comes_first(above, @folders[id].parent) }
}

// A folder that's one name further than another is that one's child.
proof fn Atlas.only_way_on(self, parent: FolderId, name: Text) {
  require parent < @folders.size
  claim every id, folder in @folders {
    if way_to(@folders, id) == way_to(@folders, parent) + [name] {
      @folders[parent].children.get(name) == id
    }
  } by {
    @ways_differ(folder.parent, parent)
  }
}
