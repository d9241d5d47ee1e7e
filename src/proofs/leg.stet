// Why one sample can stand for other files.
part of leg

proof fn Leg.lets_sample_through(self, folder: [Text], name: Text, rest: [Text]) {
  require is_unnamed(@exclusions, name), rest.size > 0, @lets_through(folder + rest)
  claim @lets_through(folder + [name])

  sample_excluded(@exclusions, @under + folder, name, rest)
  prove (@under + folder) + rest == @under + (folder + rest)
  prove (@under + folder) + [name] == @under + (folder + [name])
  prove every hole in @holes {
    if hole.size <= folder.size {
      (folder + [name])[..hole.size] == (folder + rest)[..hole.size]
    }
  }
}

// A leg that writes any file in or below a folder of its destination writes the sample there.
pub proof fn Leg.writes_sample(self, folder: [Text], name: Text, rest: [Text]) {
  require is_unnamed(@exclusions, name), rest.size > 0, @to.size <= folder.size
  require @writes(folder + rest)
  claim @writes(folder + [name])

  prove (folder + rest)[@to.size..] == folder[@to.size..] + rest
  prove (folder + [name])[@to.size..] == folder[@to.size..] + [name]

  @lets_sample_through(folder[@to.size..], name, rest)
}
