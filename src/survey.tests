import ./fake_ground { FakeGround }
import ./ground { Ground }
import ./helpers { job_of, survey_of }
import ./jobs { Job }

fn Survey.samples(self) -> List<Text> {
  @loops.map(found => found.stops.map(stop => shown(stop)).join(" > "))
}

test "a link or a mount can hide a destination inside its source" {
  with Ground =
      FakeGround.new(["/srv/maps/old/", each("/nas -> srv/maps/old", "/nas = /srv/maps/old")]) {
    found = survey_of([job_of("a", "maps", "/nas/new")])
    expect found.loops.size == 1 and found.gaps == []
    expect survey_of([job_of("a", "maps", "/nas/new", exclude: "/old")]).loops.size == 0
  }
}

test "a path that only looks as if it's inside the source makes no loop" {
  with Ground = FakeGround.new(["/srv/maps/bak -> /nas", "/nas/"]) {
    job = job_of("a", "maps", "maps/bak")
    expect survey_of([job]).samples() == []
    expect survey_of([Job { ..job, follows_source_links: true }]).samples()
      == ["/nas/sample.txt > /nas/bak/sample.txt"]
  }
}

test "two names for one destination are two writers" {
  with Ground = FakeGround.new(["/srv/a/", "/srv/b/", "/nas/x/", "/usb = /nas"]) {
    found = survey_of([job_of("a", "a", "/nas/x/new"), job_of("b", "b", "/usb/x/new")])
    expect found.clashes.map(clash => shown(clash.sample)) == ["/nas/x/new/sample.txt"]
  }
}

fn Survey.overwritten(self) -> List<(Text, List<Text>)> {
  @clashes.map(clash => {
    (shown(clash.inner.to), [shown(clash.outer_origin), shown(clash.inner_origin)].sorted())
  })
}

test "of three folders that a job merges, the first two are shown, and none inside again" {
  with Ground = FakeGround.new([
    "/a/x/",
    "/a/y/",
    "/a/z/in/",
    "/a/more/",
    "/b/z/in/",
    "/b/y -> z",
    each("/b/x -> z", "/b/x = /b/z"),
    "/b/more -> z/in",
  ]) {
    found = survey_of([following_job("night", "/a", "/b")]).overwritten()
    expect found.map(it => it.1) == [["/a/x/sample.txt", "/a/y/sample.txt"]]
  }
}

test "one folder that a job reaches by two ways overwrites nothing" {
  with Ground = FakeGround.new(["/a/new/", "/a/old -> new", "/b/new/", "/b/old -> new"]) {
    job = Job { ..following_job("night", "/a", "/b"), follows_source_links: true }
    expect survey_of([job]).overwritten() == []
  }
}

test "a source that's gone, or is its own destination, copies nothing" {
  with Ground = FakeGround.new(["/srv/maps/", "/srv/charts -> maps"]) {
    expect survey_of([job_of("a", "gone", "x"), job_of("b", "charts", "maps")]).idle
      == ["job b: it copies /srv/maps onto itself", "job a: its source /srv/gone doesn't exist"]
  }
}

test "a source that another job will make isn't gone" {
  with Ground = FakeGround.new(["/srv/maps/x/"]) {
    first = job_of("a", "maps", "/nas/m")
    expect survey_of([first, job_of("b", each("/nas", "/nas/m", "/nas/m/x"), "/usb")]).idle == []
    expect survey_of([first, job_of("b", "/nas/m/y", "/usb")]).idle.size == 1
  }
}

test "a source can be made through a chain of folders that don't exist yet" {
  with Ground = FakeGround.new(["/srv/office/permits/f"]) {
    (first, last) = (job_of("a", "office", "B"), job_of("c", "C/permits", "D"))
    expect survey_of([first, job_of("b", "B", "C"), last]).idle == []
    expect survey_of([first, job_of("b", "B", "C", exclude: "permits/"), last]).idle
      == ["job c: its source /srv/C/permits doesn't exist"]
  }
}

test "a folder is made even if all that's in it is excluded" {
  with Ground = FakeGround.new(["/srv/office/permits/f"]) {
    first = job_of("a", "office", "B", exclude: "/permits/*")
    expect survey_of([first, job_of("b", "B/permits", "C")]).idle == []
  }
}

test "a followed link's copy is made only if the link leads to a folder" {
  with Ground = FakeGround.new(["/srv/a/in -> /far", "/srv/a/lost -> /gone", "/far/x/"]) {
    first = Job { ..job_of("a", "a", "B"), follows_source_links: true }
    expect survey_of([first, job_of("b", "B/in/x", "C")]).idle == []
    expect survey_of([first, job_of("b", "B/lost", "C")]).idle.size == 1
    expect survey_of([first, job_of("b", "B/lost", "C"), job_of("c", "/far", "/gone")]).idle == []
  }
}

test "a job that empties a folder into its parent doesn't keep the search going" {
  with Ground = FakeGround.new(["/srv/a/in/in/x/", "/srv/a/p/y/"]) {
    first = job_of("a", "a/in", "a")
    expect survey_of([first, job_of("b", "a/x", "B")]).idle == []
    found = survey_of([first, job_of("b", "a/y", "B")])
    expect found.idle == ["job b: its source /srv/a/y doesn't exist"] and found.gaps == []
  }
}

test "a source that the limit leaves unsettled is a gap, and isn't called gone" {
  with Ground = FakeGround.new(["/srv/a/p/y/"]) {
    tangle = [job_of("down", "a", "a/in"), job_of("up", "a/in", "a")]
    found = survey_of(tangle + [job_of("b", "a/y", "B"), job_of("c", "a/gone", "C")])
    expect found.idle == ["job c: its source /srv/a/gone doesn't exist"]
    expect found.gaps == [
      "job b: it isn't settled whether its source /srv/a/y will be made: the search is too long (see --limit)",
    ]
  }
}

fn renamed_nas() -> FakeGround {
  FakeGround.new([
    "/srv/office/permits/f",
    "/srv/maps/f",
    "/srv/nas/daily/",
    "/srv/backup -> nas/nightly",
  ])
}

fn Survey.uncovered(self) -> List<Text> {
  @regions.filter(region => region.is_at_risk()).map(region => shown(region.folder))
}

test "a job behind a broken link copies nothing and covers nothing" with Ground = renamed_nas() {
  found = survey_of([job_of("permits", "office/permits", each("backup/permits", "backup"))])
  expect found.idle == ["job permits: its destination is behind the broken link /srv/backup"]
  expect found.uncovered() == ["/srv/office/permits"]
  expect found.regions.map(region => region.journey.hops.size) == [0]
}

test "a link isn't broken if another job will make its folder" with Ground = renamed_nas() {
  permits = job_of("permits", "office/permits", "backup/permits")
  maps = job_of("maps", "maps", "nas/nightly/maps")
  found = survey_of(each([permits, maps], [maps, permits]))
  expect found.idle == [] and found.uncovered() == [] and found.gaps == []
}

test "two jobs behind one broken link don't help each other" with Ground = renamed_nas() {
  found = survey_of([
    job_of("permits", "office/permits", "backup/permits"),
    job_of("maps", "maps", each("backup/maps", "backup/permits")),
  ])
  expect found.idle == [
    "job permits: its destination is behind the broken link /srv/backup",
    "job maps: its destination is behind the broken link /srv/backup",
  ]
  expect found.uncovered() == ["/srv/maps", "/srv/office/permits"] and found.clashes.size == 0
}

test "a job with both faults gets both lines" with Ground = renamed_nas() {
  found = survey_of([job_of("a", "nas/nightly", "backup/in"), job_of("b", "maps", "maps")])
  expect found.idle == [
    "job b: it copies /srv/maps onto itself",
    "job a: its source /srv/nas/nightly doesn't exist",
    "job a: its destination is behind the broken link /srv/backup",
  ]
  expect found.loops.size == 0
}

test "the first link that leads to no folder is the one that's named" {
  with Ground = FakeGround.new(["/srv/a/", "/srv/nas -> /nas", "/nas/b -> c/x", "/nas/c -> gone"]) {
    expect survey_of([job_of("a", "a", "nas/b/new"), job_of("b", "a", "nas/new/er")]).idle
      == ["job a: its destination is behind the broken link /nas/b"]
  }
}

test "a link that one job follows and another would replace is a gap" {
  with Ground = FakeGround.new(["/srv/a/", "/srv/b/x -> /far", "/far/", "/srv/c/x/"]) {
    gap = "job next: it follows the link /srv/b/x, which a job would replace with a folder"

    // Once b/x is a folder, both jobs write there.
    expect survey_of([job_of("first", "c", "b"), job_of("next", "a", "b/x")]).gaps == [gap]
    expect survey_of([job_of("first", "c", "b", exclude: "x"), job_of("next", "a", "b/x")]).gaps
      == []

    // These nest without end, from the time that the second has made a/x.
    back = Job { ..job_of("next", "b", "a/x"), follows_source_links: true }
    expect survey_of([job_of("first", "a", "b"), back]).gaps == [gap]
  }
}

fn unplugged_usb(more: [Str] = []) -> FakeGround {
  FakeGround.new(["/srv/office/plots/f", "/srv/scans/f", "/srv/nas/maps -> ../usb/maps"] + more)
}

fn following_job(name: Str, source: Str, destination: Str, exclude: Str = "") -> Job {
  Job { ..job_of(name, source, destination, exclude), follows_destination_links: true }
}

fn night(exclude: Str = "") -> Job { following_job("night", "office", "nas", exclude) }

fn week() -> Job { job_of("week", "usb/maps", "vault") }

const night_replaces = "job night: it would replace the broken link /srv/nas/maps with a folder"
const week_is_dead = "job week: its source /srv/usb/maps doesn't exist"

test "no folder is made through a broken link below a destination" {
  with Ground = unplugged_usb(["/srv/office/maps/x/"]) {
    found = survey_of(each([night(), week()], [week(), night()]))
    expect found.gaps == [night_replaces] and found.idle == [week_is_dead]
    expect survey_of([night(), job_of("next", each("usb", "usb/maps/x"), "vault")]).idle.size == 1

    // The job still works for its other folders, and the link is shown as it is now.
    expect survey_of([night(), job_of("next", "nas/plots", "vault")]).idle == []
    region = found.regions.first_where(it => shown(it.folder) == "/srv/office/maps")
    expect region?.journey.hops.map(hop => shown(hop.landing))
      == ["/srv/usb/maps/sample.txt", "/srv/vault/sample.txt"]
    expect found.uncovered() == []
  }
}

test "a broken link with no folder to copy onto it is no gap" {
  (office_maps, exclude) = each(
    ("/srv/office/maps/", "maps"),
    ("/srv/office/", ""),
    ("/srv/office/maps", ""),
    ("/srv/office/maps -> plots", ""),
  )

  with Ground = unplugged_usb([office_maps]) {
    found = survey_of([night(exclude), week()])
    expect found.gaps == [] and found.idle == [week_is_dead]
  }
}

test "a folder that's going to be made would replace a broken link too" {
  with Ground = unplugged_usb() {
    expect survey_of([night(), job_of("scan", "scans", "office/maps")]).gaps == [night_replaces]
    expect survey_of([night(), job_of("scan", "gone", "office/maps")]).gaps == []
  }
}

test "a link below a destination isn't broken if a job will make its folder" {
  with Ground = unplugged_usb(["/srv/office/maps/x/"]) {
    scan = job_of("scan", "scans", "usb/maps")
    found = survey_of([night(), week(), scan, job_of("next", "usb/maps/x", "x")])
    expect found.gaps == [] and found.idle == []
    expect found.clashes.map(clash => (shown(clash.inner.to), clash.outer.job + clash.inner.job))
      == [("/srv/usb/maps", 2)]
  }
}

test "two broken links to one folder don't mend each other" {
  with Ground = unplugged_usb(["/srv/office/maps/", "/srv/nas2/maps -> ../usb/maps"]) {
    found = survey_of([night(), week(), following_job("noon", "office", "nas2")])
    expect found.idle == [week_is_dead]
    expect found.gaps
      == [night_replaces, "job noon: it would replace the broken link /srv/nas2/maps with a folder"]
  }
}

test "any other job that follows a broken link is told that it would be replaced" {
  other = each(
    job_of("other", "nas/maps", "vault"),
    job_of("other", "scans", "nas/maps/scans"),
    following_job("other", "scans", "nas"),
    Job { ..job_of("other", "nas", "vault"), follows_source_links: true },
  )

  with Ground = unplugged_usb(["/srv/office/maps/"]) {
    expect survey_of([night(), other]).gaps == [
      night_replaces,
      "job other: it follows the link /srv/nas/maps, which a job would replace with a folder",
    ]
  }
}

test "the folder that takes a broken link's place can be copied on, but doesn't mend the link" {
  with Ground = unplugged_usb(["/srv/office/maps/"]) {
    top = each("vault", "usb")
    found = survey_of([night(), job_of("all", "nas", top), job_of("next", "{top}/maps", "x")])
    expect found.gaps == [night_replaces] and found.idle == []
  }
}

test "nothing that's hidden in a source can get through a broken link either" {
  with Ground = unplugged_usb([each("/srv/office/maps locked", "/srv/office/maps/x locked")]) {
    found = survey_of([night(), week()])
    expect found.gaps.has(night_replaces) and found.idle == [week_is_dead]
  }
}

fn copied_maps(more: [Str] = []) -> FakeGround {
  links = ["/srv/office/maps -> /maps", "/srv/nas/maps -> /maps", "/srv/vault/maps -> /vault-maps"]
  FakeGround.new(["/maps/", "/vault-maps/", "/srv/scans/", "/srv/tablet/"] + links + more)
}

fn Survey.writers_of(self, folder: Str) -> List<Size> {
  @regions.filter(region => shown(region.folder) == folder).flat_map(region => region.writers)
}

test "a link at or below a copied link is no gap, wherever it leads" {
  link = each("maps -> ..", "maps/in -> ../..", "maps -> /locked", "maps -> /locked/in")
  with Ground = FakeGround.new(["/srv/office/maps -> /gone", "/locked locked", "/srv/nas/{link}"]) {
    found = survey_of([night()], limit: 1)
    expect found.gaps == [] and found.network.legs.size == 1
  }
}

test "unused links don't count toward the limit" {
  with Ground = copied_maps(["/srv/office/z/", "/srv/nas/z -> /vault-maps"]) {
    found = survey_of([night()], limit: 2)
    expect found.gaps == [] and found.writers_of("/vault-maps") == [0]
  }
}

test "an unused link may be replaced without a gap"
    with Ground = copied_maps(["/srv/scans/maps/"]) {
  expect survey_of([night(), job_of("scan", "scans", "nas")]).gaps == []
}

test "a job does write through a link once another puts a folder in place of its source's" {
  with Ground = copied_maps(["/srv/tablet/maps/north/"]) {
    upload = job_of("upload", "tablet", "office")
    next = job_of("next", "/maps/north", "/usb")
    week = following_job("week", "nas", "vault")
    found = survey_of(each([night(), upload, next, week], [night(), week, next, upload]))
    expect found.writers_of("/maps") == [0] and found.idle == [] and found.gaps == []

    // The link in nas stays, since night follows it.
    expect found.writers_of("/vault-maps") == []
  }
}

test "but not if that job has no such folder, or can't work" with Ground = copied_maps() {
  upload = each(job_of("upload", "tablet", "office"), following_job("back", "nas", "office"))
  expect survey_of([night(), upload, job_of("dead", "gone", "tablet/maps")]).writers_of("/maps")
    == []
}

test "a link that may be replaced gives no writer, and no job that needs it is called dead" {
  with Ground = copied_maps(["/srv/tablet locked"]) {
    next = job_of("next", "/maps/north", "/usb")
    found = survey_of([night(), job_of("upload", "tablet", "office"), next])
    expect found.writers_of("/maps") == [] and found.idle == [] and found.is_unsure_of("next")
  }
}

test "it's a gap if the limit leaves that unsettled" {
  with Ground = copied_maps(["/srv/scans/p/maps/"]) {
    tangle = [job_of("down", "scans", "scans/in"), job_of("up", "scans/in", "scans")]
    others: [Job] =
      each([night()], [job_of("night", "office", "/usb"), job_of("scan", "tablet", "/usb/maps")])

    expect survey_of(tangle + [job_of("upload", "scans", "office")] + others).gaps == [
      "job night: it isn't settled whether a job would replace /srv/office/maps: the search is too long (see --limit)",
    ]
  }
}

fn Survey.is_unsure_of(self, job: Str) -> Bool {
  @gaps.any(gap => gap.starts_with("job {job}: it isn't settled"))
}

test "a source isn't called gone because a link was past the limit" {
  with Ground = FakeGround.new(["/srv/a/in/x/", "/srv/b/in -> /far", "/far/y/"]) {
    (first, source) = each(
      (Job { ..job_of("first", "b", "new"), follows_source_links: true }, "new/in/y"),
      (Job { ..job_of("first", "a", "b"), follows_destination_links: true }, "/far/x"),
    )
    jobs = [first, job_of("next", source, "/usb")]
    expect survey_of(jobs).idle == [] and survey_of(jobs).gaps == []
    expect survey_of(jobs, limit: 1).idle == [] and survey_of(jobs, limit: 1).is_unsure_of("next")
  }
}

test "nor because its original couldn't be read, and the job behind a link to it covers nothing" {
  with Ground = FakeGround.new(["/srv/a/hr locked", "/srv/maps/f", "/srv/pay -> B/hr/pay"]) {
    first = each(job_of("first", "a", "B"), job_of("first", "a/hr/pay", "B/hr/pay/2026"))
    found = survey_of([
      first,
      job_of("next", "B/hr/pay", "C"),
      job_of("linked", "maps", "pay"),
      job_of("dead", "B/gone", "D"),
    ])
    expect found.idle == ["job dead: its source /srv/B/gone doesn't exist"]
    expect found.is_unsure_of("next") and found.is_unsure_of("linked")
    expect found.uncovered() == ["/srv/maps"]
  }
}

test "nor because a link on the way to it was hidden or left out" {
  (fault, source, destination, wanted) = each(
    ("/b/hr locked", "/a", "/b", "/far/x"),
    ("/b/hr locked", "/a/hr/in", "/b/hr/in", "/far/x"),
    ("/a/hr locked", "/a", "/b", "/far/x"),
    ("/a locked", "/a/hr", "/b/hr", "/far/x"),
    ("/a/hr/up -> ..", "/a", "/new", "/new/hr/up/hr"),
  )

  with Ground = FakeGround.new(["/a/hr/in/x/", "/b/hr/in -> /far", "/far/", fault]) {
    first = Job {
      ..job_of("first", source, destination),
      follows_source_links: true,
      follows_destination_links: true,
    }

    found = survey_of([first, job_of("next", wanted, "/usb")])
    expect found.idle == [] and found.is_unsure_of("next")
  }
}

test "a locked folder in a destination may hide a mount, if the job has anything to put there" {
  with Ground = FakeGround.new(["/a/hr/in/x/", "/far/", "/b/hr/in = /far", "/b/hr locked"]) {
    next = job_of("next", "/far/x", "/usb")
    expect survey_of([job_of("first", "/a", "/b"), next]).is_unsure_of("next")
    expect survey_of([job_of("first", "/a/hr", "/b"), next]).idle
      == ["job next: its source /far/x doesn't exist"]
  }
}

test "whatever the survey can't see or follow is a gap" {
  with Ground = FakeGround.new(["/srv/a/", "/srv/b/x locked", "/srv/file"]) {
    expect survey_of([job_of("a", "a", "file")]).gaps
      == ["job a: destination file was left out: it isn't a folder"]
    expect survey_of([job_of("a", "b", "y"), job_of("b", "b", "z")]).gaps
      == ["/srv/b/x can't be read: permission denied"]
    expect survey_of([job_of("a", "a", "y"), job_of("b", "a", "z")], limit: 1).gaps
      == ["a file in /srv/a has too many copies to follow (see --limit)"]
    expect survey_of([job_of("a", "a", "y", exclude: "[a-m]* [!a-m]*")]).gaps.size == 1
  }
}

test "an excluded name that can't be looked at is a gap, since it may be a folder with no cover" {
  with Ground = FakeGround.new(["/srv/a/stale broken", "/srv/b/"]) {
    expect survey_of([job_of("a", "a", "b", exclude: each("stale", "stale/"))]).gaps
      == ["/srv/a/stale can't be read: no answer"]

    // A destination needs no cover, unless it's in a source too.
    expect survey_of([job_of("a", "b", "a", exclude: "stale")]).gaps == []
    expect survey_of([job_of("a", ".", "a", exclude: "/a stale")]).gaps
      == ["/srv/a/stale can't be read: no answer"]
  }
}

test "a path that leads to no folder is a gap, whatever it's for" {
  with Ground = FakeGround.new(["/srv/a/", "/srv/ring -> ring"]) {
    (path, why) = each(
      ("ring", "its links go around in a circle"),
      ("gone/../a", "it has .. after a folder that doesn't exist"),
    )
    expect survey_of([job_of("a", path, "b")]).gaps == ["job a: source {path} was left out: {why}"]
    expect survey_of([job_of("a", "a", path)]).gaps
      == ["job a: destination {path} was left out: {why}"]
    expect survey_of([], expected: [path]).gaps == ["survey folder {path} was left out: {why}"]
  }
}

test "a disk that doesn't answer is a gap" with Ground = FakeGround.new(["/a/"]) {
  Ground.names.answer_next(:listed(["a"]))
  Ground.names.answer_next(each(:timed_out, :canceled, :malformed))
  expect survey_of([job_of("a", "/a", "/b")]).gaps == ["/a can't be read: the disk didn't answer"]
}

fn removable_job(name: Str, source: Str, destination: Str) -> Job {
  Job { ..job_of(name, source, destination), has_removable_source: true }
}

test "an away job is still listed if it couldn't work with its tablet plugged in"
    with Ground = renamed_nas() {
  expect survey_of([removable_job("up", "tablet", "backup/in")]).idle
    == ["job up: its destination is behind the broken link /srv/backup"]
  expect survey_of([removable_job("up", "tablet", "tablet")]).idle
    == ["job up: it copies /srv/tablet onto itself"]
}

test "it needn't be settled whether an away job's source will be made" {
  with Ground = FakeGround.new(["/srv/a/p/y/"]) {
    tangle = [job_of("down", "a", "a/in"), job_of("up", "a/in", "a")]
    found = survey_of(tangle + [removable_job("b", "a/y", "B")])
    expect found.idle == [] and found.gaps == []
  }
}

test "a marked source that leads to no folder is a gap, and isn't away" {
  with Ground = FakeGround.new(["/srv/file", "/srv/media locked"]) {
    job = removable_job("up", each("file", "media/tablet", "gone/../tablet"), "inbox")
    found = survey_of([job])
    expect found.gaps.size == 1 and not found.ends[0].is_away(job, found.atlas)
  }
}

test "an away job covers nothing in its destination" with Ground = FakeGround.new(["/inbox/f"]) {
  found = survey_of([removable_job("up", "/tablet", "/inbox")], expected: ["/inbox"])
  expect found.uncovered() == ["/inbox"]
}

test "an away job's destination is copied on, and mends a link" with Ground = renamed_nas() {
  up = removable_job("up", "tablet", "nas/nightly")
  others = [job_of("week", "nas", "vault"), job_of("last", "vault/nightly", "backup/old")]
  found = survey_of(each([up] + others, others.reversed() + [up]))
  expect found.idle == [] and found.gaps == []
}

test "an away job that couldn't work makes no folder" with Ground = renamed_nas() {
  (destination, wanted) = each(("backup/in", "nas/nightly"), ("tablet", "tablet"))
  found = survey_of([removable_job("up", "tablet", destination), job_of("next", wanted, "vault")])
  expect found.idle.has("job next: its source /srv/{wanted} doesn't exist")
}

test "an away job still copies what another job is going to make in its source" {
  with Ground = FakeGround.new(["/srv/maps/north/"]) {
    jobs = [job_of("out", "maps", "tablet/maps"), removable_job("up", "tablet", "inbox")]
    expect survey_of(jobs + [job_of("next", "inbox/maps/north", "vault")]).idle == []
    expect survey_of(jobs + [job_of("next", "inbox/maps/south", "vault")]).idle.size == 1
  }
}

test "an away job's source counts as made if its own destination is inside it" {
  with Ground = FakeGround.new(["/srv/"]) {
    up = removable_job("up", "tablet", "tablet/old")
    expect survey_of([up, job_of("next", "tablet", "vault")]).idle == []
  }
}

test "an away job makes nothing through a link below its destination, and doesn't replace it" {
  with Ground = unplugged_usb() {
    up = Job {
      ..removable_job("up", "tablet", "nas"),
      follows_destination_links: each(true, false),
    }

    found = survey_of([up, job_of("week", "nas/maps", "vault")])
    expect found.idle == [week_is_dead] and found.gaps == []
  }
}

test "what's unseen of an away job's destination matters only if it's on the way there" {
  with Ground = FakeGround.new(["/nas/hr locked"]) {
    next = job_of("next", "/far/in", "/vault")
    above = Job { ..removable_job("up", "/tablet", "/nas"), follows_destination_links: true }
    expect survey_of([above, next]).idle == ["job next: its source /far/in doesn't exist"]

    // /nas/hr/in may be a link to /far.
    found = survey_of([removable_job("up", "/tablet", "/nas/hr/in/in"), next])
    expect found.idle == [] and found.is_unsure_of("next")
  }
}
