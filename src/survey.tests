// Whole surveys of a fake disk: that they go by real folders, and say what they couldn't see.
import ./fake_ground { FakeGround }
import ./ground { Ground }
import ./helpers { job_of, survey_of }
import ./jobs { Job }

fn Survey.samples(self) -> List<Text> {
  @loops.map(found => found.stops.map(stop => shown(stop)).join(" > "))
}

test "a link or a mount can hide a destination inside its source" {
  with Ground =
      FakeGround.new(["/srv/maps/old/", each("/nas -> srv/maps/old", "/nas = /srv/maps/old")]) {
    found = survey_of([job_of("a", "maps", "/nas/new")])
    expect found.loops.size == 1 and found.gaps == []
    expect survey_of([job_of("a", "maps", "/nas/new", exclude: "/old")]).loops.size == 0
  }
}

test "a path that only looks as if it's inside the source makes no loop" {
  with Ground = FakeGround.new(["/srv/maps/bak -> /nas", "/nas/"]) {
    job = job_of("a", "maps", "maps/bak")
    expect survey_of([job]).samples() == []
    expect survey_of([Job { ..job, follows_source_links: true }]).samples()
      == ["/nas/sample.txt > /nas/bak/sample.txt"]
  }
}

test "two names for one destination are two writers" {
  with Ground = FakeGround.new(["/srv/a/", "/srv/b/", "/nas/x/", "/usb = /nas"]) {
    found = survey_of([job_of("a", "a", "/nas/x/new"), job_of("b", "b", "/usb/x/new")])
    expect found.clashes.map(clash => shown(clash.sample)) == ["/nas/x/new/sample.txt"]
  }
}

test "whatever the survey can't see or follow is a gap" {
  with Ground = FakeGround.new(["/srv/a/", "/srv/b/x locked", "/srv/file"]) {
    expect survey_of([job_of("a", "a", "file")]).gaps
      == ["job a: destination file was left out: it isn't a folder"]
    expect survey_of([job_of("a", "b", "y"), job_of("b", "b", "z")]).gaps
      == ["/srv/b/x can't be read: permission denied"]
    expect survey_of([job_of("a", "a", "y"), job_of("b", "a", "z")], limit: 1).gaps
      == ["a file in /srv/a has too many copies to follow (see --limit)"]
    expect survey_of([job_of("a", "a", "y", exclude: "[a-m]* [!a-m]*")]).gaps.size == 1
  }
}

test "an excluded name that can't be looked at is a gap, since it may be a folder with no cover" {
  with Ground = FakeGround.new(["/srv/a/stale broken", "/srv/b/"]) {
    expect survey_of([job_of("a", "a", "b", exclude: each("stale", "stale/"))]).gaps
      == ["/srv/a/stale can't be read: no answer"]

    // A destination needs no cover, unless it's in a source too.
    expect survey_of([job_of("a", "b", "a", exclude: "stale")]).gaps == []
    expect survey_of([job_of("a", ".", "a", exclude: "/a stale")]).gaps
      == ["/srv/a/stale can't be read: no answer"]
  }
}

test "a path that leads to no folder is a gap, whatever it's for" {
  with Ground = FakeGround.new(["/srv/a/", "/srv/ring -> ring"]) {
    (path, why) = each(
      ("ring", "its links go around in a circle"),
      ("gone/../a", "it has .. after a folder that doesn't exist"),
    )
    expect survey_of([job_of("a", path, "b")]).gaps == ["job a: source {path} was left out: {why}"]
    expect survey_of([job_of("a", "a", path)]).gaps
      == ["job a: destination {path} was left out: {why}"]
    expect survey_of([], expected: [path]).gaps == ["survey folder {path} was left out: {why}"]
  }
}

test "a disk that doesn't answer is a gap" with Ground = FakeGround.new(["/a/"]) {
  Ground.names.answer_next(:listed(["a"]))
  Ground.names.answer_next(each(:timed_out, :canceled, :malformed))
  expect survey_of([job_of("a", "/a", "/b")]).gaps == ["/a can't be read: the disk didn't answer"]
}
