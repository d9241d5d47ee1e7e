import ./atlas { shown }
import ./fake_ground { FakeGround }
import ./ground { Ground }
import ./helpers { job_of, survey_of }
import ./jobs { Job }

fn regions_of(jobs: [Job], expected: [Text] = []) -> List<Region> {
  found = survey_of(jobs, expected, base: "")
  expect found.gaps == []
  found.regions
}

fn at_risk(regions: [Region]) -> List<(Text, Size)> {
  regions
    .filter(region => region.is_at_risk())
    .map(region => (shown(region.folder), region.file_count))
}

test "a region begins wherever files start to travel differently" {
  with Ground = FakeGround.new(["/a/f", "/a/p/q/f", "/a/x/p/f", "/b/x/"]) {
    regions = regions_of([job_of("one", "a", "b"), job_of("two", "b/x", "c")])
    expect regions.map(
      region => (shown(region.folder), region.journey.copy_count(), region.writers)
    ) == [("/a", 1, []), ("/a/x", 2, []), ("/b", 0, [0]), ("/b/x", 1, [0]), ("/c", 0, [1])]
    expect (regions[0].folder_count, regions[0].file_count) == (3, 2)
  }
}

test "the folders that no job covers are named one by one" {
  with Ground =
      FakeGround.new(["/srv/maps/f", "/srv/new/x/f", "/srv/new/g", "/srv/hr/pay/f", "/srv/hr/f"]) {
    jobs = [job_of("maps", "srv/maps", "nas/m"), job_of("pay", "srv/hr/pay", "nas/p")]
    expect at_risk(regions_of(jobs, ["srv"])) == [("/srv/hr", 1), ("/srv/new", 2)]
    expect at_risk(regions_of(jobs)) == []
  }
}

test "an excluded folder is uncovered, unless another job takes it" {
  with Ground = FakeGround.new(["/a/raw/f", "/a/raw/best/f"]) {
    main_job = job_of("all", "a", "b", exclude: "raw/")
    regions = regions_of([main_job, job_of("best", "a/raw/best", "c")])
    expect regions.filter(region => region.is_at_risk())
      is [Region { folder: ["a", "raw"], excluded_by: [0], is_fully_counted: false, .. }]
    expect at_risk(regions_of([main_job, job_of("raw", "a/raw", "c")])) == []
  }
}

test "what's below an excluded folder needs cover, even if another job writes there" {
  with Ground = FakeGround.new(["/a/raw/2026/f", "/b/"]) {
    outward = job_of("out", "a", "b", exclude: "raw")
    expect at_risk(regions_of([outward, job_of("in", "b", "a")])) == [("/a/raw", 1)]
    expect at_risk(regions_of([outward, job_of("in", "b", "a/raw")])) == [("/a/raw/2026", 1)]
  }
}

test "a folder is covered if a job reaches it by another name" {
  with Ground = FakeGround.new(["/srv/maps/f", each("/m = /srv/maps", "/m -> srv/maps")]) {
    expect at_risk(regions_of([job_of("maps", "m", "nas")], ["srv"])) == []
  }
}

test "a link that isn't followed covers nothing" {
  with Ground = FakeGround.new(["/srv/a/maps -> ../maps", "/srv/maps/f"]) {
    job = job_of("a", "srv/a", "nas")
    expect at_risk(regions_of([job], ["srv"])) == [("/srv/maps", 1)]
    expect at_risk(regions_of([Job { ..job, follows_source_links: true }], ["srv"])) == []
  }
}

test "a copy needs no cover, but a stray folder in a destination does" {
  with Ground = FakeGround.new(["/srv/a/new/f", "/srv/b/new/f", "/srv/b/old/f"]) {
    expect at_risk(regions_of([job_of("a", "srv/a", "srv/b")], ["srv"])) == [("/srv/b/old", 1)]
  }
}

test "a job that copies a folder onto itself doesn't cover it" {
  with Ground = FakeGround.new(["/a/f", "/b -> a"]) {
    expect at_risk(regions_of([job_of("a", "a", "b")])) == [("/a", 1)]
  }
}

test "files that every job excludes by name are left out" {
  with Ground = FakeGround.new(["/a/f", "/a/x/1.laz", "/a/y/2.laz"]) {
    regions = regions_of([job_of("all", "a", "b", exclude: "*.laz"), job_of("y", "a/y", "c")])
    expect regions.flat_map(region => region.left_out).map(file => shown(file)) == ["/a/x/1.laz"]
  }
}

test "a survey folder that's missing is a gap" {
  with Ground = FakeGround.new([]) {
    expect survey_of([], expected: ["srv"], base: "").gaps
      == ["survey folder srv was left out: it doesn't exist"]
  }
}
