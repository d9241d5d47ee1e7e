import io
import system { FakeDisk }
import ./fake_ground { FakeGround }
import ./ground { RealGround }

fn Atlas.where_is(edit self, path: Str) -> Text { shown(@place(@locate(root, path).folder)) }

test "every spelling of a folder leads to one place"
    with Ground =
      FakeGround.new(["/srv/maps/old/", "/srv/charts -> maps", "/home/m -> /srv/charts/old"]) {
  var atlas = Atlas.new()
  expect atlas.where_is(each("/srv/maps", "//srv/./maps/", "/../srv/charts", "/home/m/.."))
    == "/srv/maps"
  expect atlas.locate(root, "/home/m").links.map(link => (shown(link.at), link.target))
    == [("/home/m", "/srv/charts/old"), ("/srv/charts", "maps")]
}

test "a folder that's mounted twice is one place, with all that's in it or will be"
    with Ground = FakeGround.new([
      "/srv/maps/old/",
      "/mnt/m = /srv/maps",
    ]) {
  var atlas = Atlas.new()
  expect atlas.where_is("/srv/maps/old") == atlas.where_is("/mnt/m/old")
  expect atlas.where_is("/mnt/m/new/er") == "/srv/maps/new/er"
  expect atlas.where_is("/mnt/m/..") == "/mnt"
}

test "a link can lead to a folder that doesn't exist yet"
    with Ground = FakeGround.new(["/srv/backup -> ../nas/new"]) {
  var atlas = Atlas.new()
  expect atlas.where_is("/srv/backup/maps") == "/nas/new/maps"
  expect not atlas.folders[atlas.locate(root, "/nas").folder].exists
}

test "a path that can't lead to a folder says why"
    with Ground = FakeGround.new([
      "/file",
      "/a -> b",
      "/b -> a",
      "/private locked",
    ]) {
  var atlas = Atlas.new()
  expect atlas.locate(root, each("/file", "/file/x")) fails Lost.not_folder
  expect atlas.locate(root, "/a") fails Lost.link_circle
  expect atlas.locate(root, "/gone/../private") fails Lost.above_missing
  expect atlas.locate(root, "/private/x") fails Lost.unreadable("permission denied")
}

test "case matters only where the disk says so"
    with Fs, Disk, FileInfo, FileControl = FakeDisk.new() {
  Fs.ignores_case = each(false, true)
  io.make_folders("/srv/Maps")
  with Ground = RealGround {} {
    var atlas = Atlas.new()
    expect atlas.where_is("/srv/MAPS") == if Fs.ignores_case { "/srv/Maps" } else { "/srv/MAPS" }
  }
}
