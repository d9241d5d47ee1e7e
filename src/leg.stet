// How a job moves files from one real folder to another.
part proofs/leg

import ./pattern {
  Pattern, excludes_file, excludes_folder, is_excluded, is_folder_excluded, is_unnamed,
  sample_excluded, still_excluded,
}

// The names that lead from / to a file or a folder. There's no link among them, and a folder that's
// mounted twice goes by only one of its paths, so two places are the same if they're equal.
pub type Place = List<Text>

// A link or a mount below the top of a destination, and the folder that it leads to.
pub data Entrance { at: Place, folder: Place }

// Most jobs are one leg. A job has another for each link that it follows, and for each folder
// inside its source or destination that's really somewhere else.
pub data Leg {
  job: Size,
  from: Place,
  to: Place,
  under: List<Text> = [],          // the path of `from` inside the source, as the exclusions see it
  holes: Set<List<Text>> = Set(),  // the folders below `from` that are left to other legs
  exclusions: List<Pattern> = [],
  follows_links: Bool = false,  // whether it copies what a link in its source leads to
  entrance: Entrance? = none,   // the last one on the way to `to`

  // The links in its source that it has nothing to copy from behind, as far as they matter to other
  // writers (see copied_links.stet). A journey only gets behind one by replacing it with a folder.
  copied_links: List<Place> = [],
}

// The leg as it would be with a folder in place of its entrance.
pub fn Leg.with_entrance_replaced(self) -> Leg {
  link = @entrance else return self
  Leg { ..self, to: link.at + @to[link.folder.size..], entrance: none }
}

pub spec fn is_inside(file: [Text], folder: [Text]) -> Bool {
  file.size > folder.size and file[..folder.size] == folder
}

// Whether the folder at `rest` below the leg's source is its own, and not left to another leg.
pub spec fn Leg.keeps(self, rest: [Text]) -> Bool {
  every hole in @holes { not hole.is_prefix_of(rest) }
}

// Whether the leg copies a file that's at `rest` below its source.
pub spec fn Leg.lets_through(self, rest: [Text]) -> Bool {
  not is_excluded(@exclusions, @under + rest) and every hole in @holes { not is_inside(rest, hole) }
}

pub spec fn Leg.takes(self, file: [Text]) -> Bool {
  is_inside(file, @from) and @lets_through(file[@from.size..])
}

pub spec fn Leg.writes(self, landing: [Text]) -> Bool {
  is_inside(landing, @to)
    and @lets_through(landing[@to.size..])
    and every link in @copied_links { not is_inside(@from + landing[@to.size..], link) }
}

pub spec fn Leg.copies(self, file: [Text], landing: [Text]) -> Bool {
  is_inside(file, @from)
    and landing == @to + file[@from.size..]
    and @lets_through(file[@from.size..])
}

fn path_below(file: [Text], folder: [Text]) -> [Text]? {
  claim (result is not none) == is_inside(file, folder)
  claim if result is some(rest) { rest == file[folder.size..] }

  if file.size > folder.size and file.starts_with(folder) { file[folder.size..] } else { none }
}

// A leg may have a hole for each of very many links, or a few holes and a very deep folder.
fn Leg.is_in_hole(self, folder: [Text]) -> Bool {
  claim result == not @keeps(folder)

  if @holes.size <= folder.size { return @holes.any(hole => folder.starts_with(hole)) }
  for depth in 0..folder.size + 1 {
    invariant every hole in @holes { hole.size >= depth or not hole.is_prefix_of(folder) }

    if @holes.has(folder[..depth]) { return true }
  }

  false
}

fn Leg.passes(self, rest: [Text]) -> Bool {
  claim result == @lets_through(rest)

  if rest.size > 0 and @is_in_hole(rest[..rest.size - 1]) { return false }
  not excludes_file(@exclusions, @under + rest)
}

// Returns where the leg copies a file, or none if it doesn't.
pub fn Leg.carry(self, file: [Text]) -> Place? {
  claim (result is not none) == @takes(file)
  claim if result is some(landing) { @copies(file, landing) }

  rest = try path_below(file, @from)
  if @passes(rest) { @to + rest } else { none }
}

// Returns the file that the leg would copy to `landing`, or none if it never writes there.
pub fn Leg.origin_of(self, landing: [Text]) -> Place? {
  claim (result is not none) == @writes(landing)
  claim if result is some(file) { @copies(file, landing) }

  rest = try path_below(landing, @to)
  if not @passes(rest) { return none }
  file = @from + rest
  if @copied_links.any(link => path_below(file, link) is not none) { none } else { file }
}

// A folder is copied even if all that's in it is excluded.
pub spec fn Leg.writes_folder(self, folder: [Text]) -> Bool {
  @to.is_prefix_of(folder)
    and @keeps(folder[@to.size..])
    and not is_folder_excluded(@exclusions, @under + folder[@to.size..])
}

// Returns the folder that the leg would copy to this one, or none if there can't be any.
pub fn Leg.origin_of_folder(self, folder: [Text]) -> Place? {
  claim (result is not none) == @writes_folder(folder)
  claim if result is some(original) { original == @from + folder[@to.size..] }

  if not folder.starts_with(@to) { return none }
  rest = folder[@to.size..]
  if @is_in_hole(rest) { return none }
  path = @under + rest
  for depth in 1..=path.size {
    if excludes_folder(@exclusions, path[..depth]) { return none }
  }

  @from + rest
}

// Whether the file is in the leg's source, and an exclusion keeps it from being copied.
pub fn Leg.excludes(self, file: [Text]) -> Bool {
  path_below(file, @from) is some(rest) and excludes_file(@exclusions, @under + rest)
}
