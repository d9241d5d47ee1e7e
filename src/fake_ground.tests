// A file system for tests. Unlike std's FakeDisk, it can mount one folder in a second place.
import ./ground { Ground, Identity, Sighting }

pub shared type FakeGround { entries: Map<Text, Sighting> = Map(), locked: Set<Text> = Set() }

// Each line is a folder (`/a/b/`), a file (`/a/f`), a link (`/a/l -> ../b`), a second mount of the
// folders and files so far (`/mnt/a = /a`), a folder that can't be listed (`/a/b locked`), or a
// name that can't be looked at (`/a/b broken`).
pub fn FakeGround.new(lines: [Str]) -> FakeGround {
  var entries = Map<Text, Sighting>(), locked = Set<Text>()
  for line in lines {
    words = line.words().list()
    path = words[0].trim_suffix("/")
    add_folder(edit entries, path.cut_last('/').0)
    match words {
      [_, "->", target] => entries[path] = :link(target)
      [_, "=", original] => for other, sighting in copy entries {
        if "{other}/".starts_with("{original}/") {
          entries[path + other[original.size..]] = sighting
        }
      }
      [_, "broken"] => entries[path] = :failed("no answer")
      [_, "locked"] => {
        add_folder(edit entries, path)
        locked.add(path)
      }
      else => if line.ends_with("/") {
        add_folder(edit entries, path)
      } else {
        entries[path] = :file
      }
    }
  }

  FakeGround { entries, locked }
}

// The root's key is empty.
fn add_folder(edit entries: Map<Text, Sighting>, path: Str) {
  if entries.has(path) { return }
  entries[path] = :folder(Identity { device: 1, inode: entries.size })
  add_folder(edit entries, path.cut_last('/').0)
}

pub FakeGround is Ground {
  fn look(self, path: Str) -> Sighting {
    if @locked.has(path.cut_last('/').0) { return :failed("permission denied") }
    @entries.get(path.trim_suffix("/")) else :missing
  }

  fn names(self, folder: Str) -> Ground.names {
    if @locked.has(folder) { return :failed("permission denied") }
    var names = List<Text>()
    for path, _ in @entries {
      if path.cut_last('/') is (parent, some(name)) and parent == folder.trim_suffix("/") {
        names.push(name)
      }
    }

    :listed(names.sorted())
  }
}
