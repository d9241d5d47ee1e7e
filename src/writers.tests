import ./atlas { shown }
import ./fake_ground { FakeGround }
import ./ground { Ground }
import ./helpers { following_job, leg_of, path_of, survey_of }
import ./jobs { Job }
import ./survey { Survey }

fn pairs_of(legs: [Leg]) -> List<Text> {
  find_pairs(Network.new(legs, "f")).map(clash => {
    "{path_of(clash.outer_origin)} and {path_of(clash.inner_origin)} > {path_of(clash.sample)}"
  })
}

fn Survey.overwritten(self) -> List<(Text, List<Text>)> {
  @clashes.map(clash => {
    (shown(clash.inner.to), [shown(clash.outer_origin), shown(clash.inner_origin)].sorted())
  })
}

test "two jobs with one destination are reported once" {
  expect pairs_of([leg_of(0, "a", "nas"), leg_of(1, "b", "nas")]) == ["b/f and a/f > nas/f"]
}

test "a destination inside another is shared, unless the outer job keeps out of it" {
  inner = leg_of(1, "b", "nas/b")
  expect pairs_of([leg_of(0, "a", "nas"), inner]) == ["a/b/f and b/f > nas/b/f"]
  expect pairs_of([leg_of(0, "a", "nas", exclude: each("/b", "b/", "/*/", "b/*")), inner]) == []
  expect pairs_of([leg_of(0, "a", "nas/b2"), inner]) == []
}

test "the search for pairs passes over two legs of one job, which can only be an overwrite" {
  expect pairs_of([leg_of(0, "a", "nas"), leg_of(0, "b", "nas/b")]) == []
}

test "a pair is reported for each separate folder that it shares" {
  legs = [
    leg_of(0, "a", "x"),
    leg_of(1, "b", "x/1"),
    leg_of(1, "c", "x/1/2"),
    leg_of(1, "d", "x/3"),
  ]
  expect pairs_of(legs) == ["a/1/f and b/f > x/1/f", "a/3/f and d/f > x/3/f"]
}

test "of three folders that a job merges, the first two are shown, and none inside again" {
  with Ground = FakeGround.new([
    "/a/x/",
    "/a/y/",
    "/a/z/in/",
    "/a/more/",
    "/b/z/in/",
    "/b/y -> z",
    each("/b/x -> z", "/b/x = /b/z"),
    "/b/more -> z/in",
  ]) {
    found = survey_of([following_job("night", "/a", "/b")]).overwritten()
    expect found.map(it => it.1) == [["/a/x/sample.txt", "/a/y/sample.txt"]]
  }
}

test "one folder that a job reaches by two ways overwrites nothing" {
  with Ground = FakeGround.new(["/a/new/", "/a/old -> new", "/b/new/", "/b/old -> new"]) {
    job = Job { ..following_job("night", "/a", "/b"), follows_source_links: true }
    expect survey_of([job]).overwritten() == []
  }
}
