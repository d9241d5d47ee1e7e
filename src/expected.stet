// A folder ought to be covered if it's in a source or a survey folder, even if it's excluded.
import ./atlas { Atlas, Folder, FolderId }
import ./view { unreadable_line }

// Whether `ids` has each folder that's been met in one of its own.
pub spec fn has_subfolders(atlas: Atlas, ids: Set<FolderId>) -> Bool {
  every folder in atlas.folders {
    if folder.exists and atlas.folders.get(folder.parent) is some(parent) and ids.has(parent.real) {
      ids.has(folder.real)
    }
  }
}

// Whether a folder is in one that ought to be covered, and isn't yet counted as such itself.
fn is_overlooked(atlas: Atlas, expected: Set<FolderId>, folder: Folder) -> Bool {
  folder.exists
    and expected.has(atlas.folders[folder.parent].real)
    and not expected.has(folder.real)
}

// A job's walk stops at a folder that it excludes, but other walks and paths may have gone further.
// Returns the folders that this adds.
pub fn expect_subfolders(atlas: Atlas, edit expected: Set<FolderId>) -> List<FolderId> {
  claim has_subfolders(atlas, expected)
  claim every id in old expected { expected.has(id) }
  claim every id in expected { (old expected).has(id) or result.has(id) }
  claim every id in result { atlas.is_real(id) }

  var added = List<FolderId>()

  // Parents come first, so only a second mount can call for another pass.
  while atlas.folders.any(folder => is_overlooked(atlas, expected, folder)) {
    for folder in atlas.folders {
      if not is_overlooked(atlas, expected, folder) { continue }
      expected.add(folder.real)
      added.push(folder.real)
    }
  }

  added
}

// Whether the survey could look at each name that it met in a folder that ought to be covered.
pub spec fn knows_every_name(atlas: Atlas, expected: Set<FolderId>) -> Bool {
  every folder in atlas.folders {
    if expected.has(folder.real) and folder.entries is some(entries) { entries.unknown.size == 0 }
  }
}

// A walk passes over a name that its job excludes. But if nothing could be learned of that name, it
// may be a file or a folder that lacks cover.
pub fn unknown_name_gaps(atlas: Atlas, expected: Set<FolderId>) -> List<Text> {
  claim knows_every_name(atlas, expected) or result.size > 0

  var gaps = List<Text>()
  for id, folder in atlas.folders {
    entries = folder.entries else continue
    if not expected.has(folder.real) { continue }
    gaps.extend(
      entries.unknown.map(((name, why)) => unreadable_line(atlas.names_to(id) + [name], why))
    )
  }

  gaps
}
