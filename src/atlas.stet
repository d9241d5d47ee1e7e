// The real folders that the survey has met, and which of them are the same folder.
part proofs/atlas

import ./ground { Ground, Identity }
import ./leg { Place }
import ./printable { printable }

pub type FolderId = Size

pub const root: FolderId = 0

// Linux gives up on a path after this many links.
pub const max_links = 40

// There's a Folder for each path that has no link in it, so a folder that's mounted twice has two.
// The `real` of both is the one that was met first. A parent's id is below its children's.
pub type Folder {
  pub readonly parent: FolderId,
  pub readonly name: Text,
  pub readonly real: FolderId,
  pub readonly exists: Bool,
  pub readonly identity: ProofOnly<Identity?>,
  pub readonly files: Files? = none,  // kept on the real Folder, once any mount of it is listed
  pub readonly entries: Entries? = none,
  children: Map<Text, FolderId> = Map(),
}

// `unknown` is for a name that couldn't be looked at.
pub type NameKind = file | link | unknown

// `names` has all that's in a folder but its subfolders, and `count` is of the files among them.
pub data Files { count: Size = 0, names: Map<Text, NameKind> = Map() }

pub data Entries {
  folders: List<FolderId> = [],
  links: List<Text> = [],
  unknown: List<(Text, Text)> = [],  // the names that couldn't be looked at, and why
  failure: Text? = none,             // why the folder couldn't be listed
}

pub type Atlas {
  pub readonly folders: List<Folder>,
  by_identity: Map<Identity, FolderId> = Map(),
  spellings: Map<FolderId, Set<Text>> = Map(),
}
  claim @folders.size > 0 and every id, folder in @folders {
    (id == root or folder.parent < id)
      and folder.real <= id
      and @folders[folder.real].real == folder.real
  }
  claim every id, folder in @folders {
    folder.exists == (id == root or folder.identity is not none)
      and every name, child in folder.children {
        id < child < @folders.size and @folders[child].parent == id and @folders[child].name == name
      }
  }
  claim every id, folder in @folders {
    id == root or @folders[folder.parent].children.get(folder.name) == id
  }
  claim every method { @extends(old self) }
  claim every method except [entries] {
    if @has_unlisted_folder() { (old self).has_unlisted_folder() }
  }
  // Two paths are one folder exactly when the system gave them the same identity.
  claim every id, folder in @folders {
    every other in @folders[..id] {
      (folder.real == other.real)
        == (folder.identity is not none and folder.identity == other.identity)
    }
  }
  claim every folder in @folders {
    if folder.identity is some(identity) { @by_identity.get(identity) == folder.real }
  }
  claim every identity, id in @by_identity {
    id < @folders.size and @folders[id].real == id and @folders[id].identity == identity
  }

// Whether a folder is the one that its mounts go by.
pub spec fn Atlas.is_real(self, id: FolderId) -> Bool {
  id < @folders.size and @folders[id].real == id
}

// Whether the atlas still has all that an earlier one had.
pub spec fn Atlas.extends(self, earlier: Atlas) -> Bool {
  earlier.folders.size <= @folders.size
    and every id, folder in earlier.folders { @folders[id].real == folder.real }
}

// Whether the survey has asked what's in some folder, and wasn't told.
pub spec fn Atlas.has_unlisted_folder(self) -> Bool {
  any folder in @folders {
    folder.entries is some(entries) and entries.failure is not none
  }
}

// The names that lead to a Folder itself.
pub spec fn way_to(folders: [Folder], id: Int) -> [Text] {
  decreases id

  if id <= root or id >= folders.size or folders[id].parent >= id { return [] }
  way_to(folders, folders[id].parent) + [folders[id].name]
}

// `at` is the link's path on the mount where it was met, and `place` is the one that it goes by.
// `folder` is where it leads in the end, after any links in its target.
pub data Link { at: Place, place: Place, target: Text, folder: FolderId }

// Where a path leads, and the links that it passes on the way.
pub data Location { folder: FolderId, links: List<Link> = [] }

// Why a path leads to no folder, not even one that a job could make.
pub type Lost = not_folder | link_circle | above_missing | unreadable(why: Text)

pub fn Lost.message(self) -> Text {
  match self {
    :not_folder => "it isn't a folder"
    :link_circle => "its links go around in a circle"
    :above_missing => "it has .. after a folder that doesn't exist"
    :unreadable(why) => why
  }
}

fn path_of(place: [Text]) -> Text { "/" + place.join("/") }

fn path_in(folder: Str, name: Str) -> Text { "{folder.trim_suffix("/")}/{name}" }

pub fn shown(place: [Text]) -> Text { printable(path_of(place)) }

pub fn Atlas.new() -> Atlas {
  claim not result.has_unlisted_folder()

  identity: Identity? = if Ground.look("/") is :folder(found) { found } else { none }
  top = Folder { parent: root, name: "", real: root, exists: true, identity: proof_only(identity) }
  var by_identity = Map<Identity, FolderId>()
  if identity is some(found) { by_identity[found] = root }
  Atlas { folders: [top], by_identity }
}

// The names that lead to this Folder itself.
pub fn Atlas.names_to(self, id: FolderId) -> List<Text> {
  claim result == way_to(@folders, id)

  var names = List<Text>(), at = id
  while at != root {
    invariant way_to(@folders, id) == way_to(@folders, at) + names.reversed()

    names.push(@folders[at].name)
    at = @folders[at].parent
  }

  names.reverse()
  names
}

// The one place that a folder goes by, on whichever mount it was reached.
pub fn Atlas.place(self, id: FolderId) -> Place { @names_to(@folders[id].real) }

// A folder with no identity doesn't exist yet.
fn Atlas.add(edit self, parent: FolderId, name: Str, identity: Identity?) -> FolderId {
  if @folders[parent].children.get(name) is some(known) { return known }
  id = @folders.size
  real = if identity is some(found) { @by_identity.get_or_insert(found, id) } else { id }
  @folders.push(Folder {
    parent,
    name,
    real,
    exists: identity is not none,
    identity: proof_only(identity),
  })

  @folders[parent].children[name] = id
  id
}

// A disk that ignores case finds a folder under names that it doesn't list. This returns the listed
// one, or else `name`, as when the parent may be entered but not read.
fn Atlas.listed_name(edit self, parent: FolderId, name: Str, identity: Identity) -> Text {
  path = path_of(@names_to(parent))
  listed = @spellings.get_or_insert_by(parent, () => {
    if Ground.names(path) is :listed(names) { Set.of(names) } else { Set() }
  })

  if listed.has(name) { return name }
  for other in listed {
    if Ground.look(path_in(path, other)) == :folder(identity) { return other }
  }

  name
}

// Follows a path as the system would. Unlike the system, it goes on where folders are missing,
// even behind a link, since a job may be going to make them.
pub fn Atlas.locate(edit self, start: FolderId, path: Str) -> Location {
  var location = Location { folder: start }
  if @descend(edit location, path) is not none { fail Lost.not_folder }
  location
}

// The way to a path's folder on each mount of it that's been met, beginning with its place. The
// path is followed in `scratch`, so that nothing on its way joins this atlas.
pub fn Atlas.ways_to(self, edit scratch: Atlas, path: Str) -> List<Place> {
  way = scratch.names_to(scratch.locate(root, path).folder)
  depth = scratch.depth_seen(way)
  :folder(identity) = Ground.look(path_of(way[..depth])) else return [way]
  real = @by_identity.get(identity) else return [way]

  var ways = List<Place>()
  for id, folder in @folders {
    if folder.real == real { ways.push(@names_to(id) + way[depth..]) }
  }

  ways
}

// The file that's at a place, or that a link there leads to. It's none for a folder, even a missing
// one.
pub fn Atlas.file_at(edit self, place: [Text]) -> Place? {
  var location = Location { folder: root }
  name = try @descend(edit location, path_of(place))
  @place(location.folder) + [name]
}

// If the path ends at a file, this stops in its folder and returns its name.
fn Atlas.descend(edit self, edit location: Location, path: Str) -> Text? fails Lost {
  if path.starts_with("/") { location.folder = root }
  var file: Text? = none
  for name in path.split('/') {
    if file is not none { fail Lost.not_folder }
    if name == "" or name == "." { continue }
    here = location.folder
    if name == ".." {
      if not @folders[here].exists { fail Lost.above_missing }
      location.folder = @folders[here].parent
      continue
    }

    if @folders[here].children.get(name) is some(known) {
      location.folder = known
      continue
    }

    at = @names_to(here) + [Text(name)]
    match Ground.look(path_of(at)) {
      :folder(identity) => {
        listed = @listed_name(here, name, identity)
        location.folder = @add(here, listed, identity)
      }
      :missing => location.folder = @add(@folders[here].real, name, none)
      :link(target) => {
        if location.links.size >= max_links { fail Lost.link_circle }
        position = location.links.size
        location.links.push(Link { at, place: @place(here) + [Text(name)], target, folder: here })
        file = @descend(edit location, target)
        location.links[position].folder = location.folder
      }
      :file => file = name
      :failed(why) => fail Lost.unreadable(why)
    }
  }

  file
}

// The subfolders and links in a folder. The disk is only asked once, however many jobs pass by.
pub fn Atlas.entries(edit self, id: FolderId) -> Entries {
  claim if @has_unlisted_folder() {
    (old self).has_unlisted_folder() or result.failure is not none
  }

  claim if any Ground.names(_) returned answer { answer is not :listed(_) } {
    @has_unlisted_folder()
  }

  if @folders[id].entries is some(known) { return known }
  entries = if @folders[id].exists { @read_entries(id) } else { Entries {} }
  @folders[id].entries = entries
  entries
}

fn Atlas.read_entries(edit self, id: FolderId) -> Entries {
  path = path_of(@names_to(id))
  names = match Ground.names(path) {
    :listed(listed) => listed
    :failed(why) => return Entries { failure: why }
    :timed_out | :canceled | :malformed => return Entries { failure: "the disk didn't answer" }
  }

  var entries = Entries {}, files = Files {}
  for name in names {
    match Ground.look(path_in(path, name)) {
      :folder(identity) => entries.folders.push(@add(id, name, identity))
      :link(_) => {
        entries.links.push(name)
        files.names[name] = :link
      }
      :file => {
        files.count += 1
        files.names[name] = :file
      }
      :missing => {}  // It was removed just now.
      :failed(why) => {
        entries.unknown.push((name, why))
        files.names[name] = :unknown
      }
    }
  }

  files.names.shrink_to_fit()
  @folders[@folders[id].real].files = files
  entries
}

// Whether the system has shown a folder at this place.
pub spec fn Atlas.has_seen(self, place: [Text]) -> Bool {
  any id, folder in @folders { folder.exists and way_to(@folders, id) == place }
}

// How many of the place's names, from the first, lead through folders that have been seen.
pub fn Atlas.depth_seen(self, place: [Text]) -> Size {
  claim result <= place.size and @has_seen(place[..result])
  claim if result < place.size { not @has_seen(place[..result + 1]) }

  var at = root
  for depth, name in place {
    invariant at < @folders.size and @folders[at].exists and way_to(@folders, at) == place[..depth]

    proof @only_way_on(at, name)
    prove place[..depth + 1] == place[..depth] + [name]
    at = @folders[at].children.get(name) else return depth
    if not @folders[at].exists { return depth }
  }

  place.size
}

// Whether a folder has been seen at this place.
pub fn Atlas.has_folder(self, place: [Text]) -> Bool {
  claim if result { @has_seen(place) }
  claim result or any depth in 0..place.size + 1 { not @has_seen(place[..depth]) }

  @depth_seen(place) == place.size
}

// Whether the listing of a folder has shown this kind of name at this place.
pub spec fn Atlas.has_listed(self, place: [Text], kind: NameKind) -> Bool {
  place.size > 0 and any id, folder in @folders {
    way_to(@folders, id) == place[..place.size - 1]
      and folder.files is some(files)
      and files.names.get(place[place.size - 1]) == kind
  }
}

// `hidden` has how many of a place's names lead to something that wasn't read.
pub type Listing = file | link | neither | hidden(depth: Size)

// What the listings so far have shown at a place.
pub fn Atlas.listing_of(self, place: [Text]) -> Listing {
  claim if result is :file { @has_listed(place, :file) }
  claim if result is :link { @has_listed(place, :link) }

  var at = root
  for depth, name in place {
    invariant at < @folders.size and way_to(@folders, at) == place[..depth]

    if @folders[at].children.get(name) is some(child) {
      if not @folders[child].exists { return :neither }
      at = child
      continue
    }

    files = @folders[at].files else return :hidden(depth)
    return match files.names.get(name) {
      some(:unknown) => :hidden(depth + 1)
      some(:file) if depth + 1 == place.size => :file
      some(:link) if depth + 1 == place.size => :link
      else => :neither
    }
  }

  :neither
}

// The link that the listings have shown at a place, or on the way to it.
pub fn Atlas.link_on_way(self, place: [Text]) -> Place? {
  depth = @depth_seen(place)
  if depth == place.size { return none }
  if @listing_of(place[..depth + 1]) is :link { place[..depth + 1] } else { none }
}
