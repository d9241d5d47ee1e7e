import ./fake_ground { FakeGround }
import ./ground { Ground }
import ./helpers { job_of, survey_of, uncovered }

pub fn renamed_nas() -> FakeGround {
  FakeGround.new([
    "/srv/office/permits/f",
    "/srv/maps/f",
    "/srv/nas/daily/",
    "/srv/backup -> nas/nightly",
  ])
}

test "a source that's gone, or is its own destination, copies nothing" {
  with Ground = FakeGround.new(["/srv/maps/", "/srv/charts -> maps"]) {
    expect survey_of([job_of("a", "gone", "x"), job_of("b", "charts", "maps")]).idle
      == ["job b: it copies /srv/maps onto itself", "job a: its source /srv/gone doesn't exist"]
  }
}

test "a job behind a broken link copies nothing and covers nothing" with Ground = renamed_nas() {
  found = survey_of([job_of("permits", "office/permits", each("backup/permits", "backup"))])
  expect found.idle == ["job permits: its destination is behind the broken link /srv/backup"]
  expect uncovered(found) == ["/srv/office/permits"]
  expect found.regions.map(region => region.journey.hops.size) == [0]
}

test "a link isn't broken if another job will make its folder" with Ground = renamed_nas() {
  permits = job_of("permits", "office/permits", "backup/permits")
  maps = job_of("maps", "maps", "nas/nightly/maps")
  found = survey_of(each([permits, maps], [maps, permits]))
  expect found.idle == [] and uncovered(found) == [] and found.gaps == []
}

test "two jobs behind one broken link don't help each other" with Ground = renamed_nas() {
  found = survey_of([
    job_of("permits", "office/permits", "backup/permits"),
    job_of("maps", "maps", each("backup/maps", "backup/permits")),
  ])
  expect found.idle == [
    "job permits: its destination is behind the broken link /srv/backup",
    "job maps: its destination is behind the broken link /srv/backup",
  ]
  expect uncovered(found) == ["/srv/maps", "/srv/office/permits"] and found.clashes.size == 0
}

test "a job with no source and a broken link gets a line for each" with Ground = renamed_nas() {
  found = survey_of([job_of("a", "nas/nightly", "backup/in"), job_of("b", "maps", "maps")])
  expect found.idle == [
    "job b: it copies /srv/maps onto itself",
    "job a: its source /srv/nas/nightly doesn't exist",
    "job a: its destination is behind the broken link /srv/backup",
  ]
  expect found.loops.size == 0
}

test "the first link that leads to no folder is the one that's named" {
  with Ground = FakeGround.new(["/srv/a/", "/srv/nas -> /nas", "/nas/b -> c/x", "/nas/c -> gone"]) {
    expect survey_of([job_of("a", "a", "nas/b/new"), job_of("b", "a", "nas/new/er")]).idle
      == ["job a: its destination is behind the broken link /nas/b"]
  }
}
