import ./fake_ground { FakeGround }
import ./ground { Ground }
import ./helpers { leg_of }
import ./pattern { wildcards_in }
import ./view { Outlook, View }

test "each folder gets the habit that its own sample shows" {
  var lines = List<Text>()
  for first in ["p", "q", "x", "n.tmp"] {
    for second in ["p", "x", "y", "n.tmp"] { lines.push("/a/{first}/{second}/p/") }
  }

  legs = [
    leg_of(0, "a", "b", exclude: each("", "*.tmp", "/*/*/", "/*/y", "/q/**/p")),
    leg_of(1, "b/x", each("c", "a/q", "a/x/y")),
  ]
  wildcards = wildcards_in(legs[0].exclusions)
  network = Network.new(legs, "f")
  with Ground = FakeGround.new(lines.map(line => line[..])) {
    var atlas = Atlas.new()
    folders = View.of(edit atlas, root, Outlook { max_windows: 1 }).seen
    habits = Habits.of(atlas, network, wildcards, folders, 100)
    for folder in folders {
      expect habits.all[habits.of_folder[folder]] == habit_at(network, atlas.place(folder), 100)
    }
  }
}
