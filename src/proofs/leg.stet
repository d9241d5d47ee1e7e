// Why one sample can stand for other files.
part of leg

proof fn Leg.lets_sample_through(self, folder: [Text], name: Text, rest: [Text]) {
  require is_unnamed(@exclusions, name), rest.size > 0, @lets_through(folder + rest)
  claim @lets_through(folder + [name])

  sample_excluded(@exclusions, @under + folder, name, rest)
}

// A leg that writes any file in or below a folder of its destination writes the sample there.
pub proof fn Leg.writes_sample(self, folder: [Text], name: Text, rest: [Text]) {
  require is_unnamed(@exclusions, name), rest.size > 0, @to.size <= folder.size
  require @writes(folder + rest)
  claim @writes(folder + [name])

  @lets_sample_through(folder[@to.size..], name, rest)
}

// Whether nothing in the leg can tell this name from another such.
pub spec fn Leg.ignores(self, name: Text) -> Bool {
  not @from.has(name)
    and not @to.has(name)
    and (every hole in @holes { not hole.has(name) })
    and is_unnamed(@exclusions, name)
}

pub proof fn Leg.takes_alike(self, file: [Text], other: [Text]) {
  require file.size == other.size, @takes(file)
  require every at, name in file {
    name == other[at] or (@ignores(name) and @ignores(other[at]))
  }

  claim @takes(other)

  (rest, other_rest) = (file[@from.size..], other[@from.size..])
  still_excluded(@exclusions, @under + other_rest, @under + rest)
}

// What's proved of the sample holds for every file beside it that no exclusion singles out.
pub proof fn Leg.lets_ordinary_files_through(self, folder: [Text], sample: Text, name: Text) {
  require is_unnamed(@exclusions, name)
  claim if @takes(folder + [sample]) { @takes(folder + [name]) }
  claim if @writes(folder + [sample]) { @writes(folder + [name]) }

  if @takes(folder + [sample]) { @lets_sample_through(folder[@from.size..], name, [sample]) }
}
