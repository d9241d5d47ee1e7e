import ./atlas { root }
import ./fake_ground { FakeGround }
import ./ground { Ground }
import ./helpers { place }

data Copier { legs: List<Leg>, gaps: List<Text> }

// A job that copies /src to /dst.
fn copier(follows_links: Bool, exclude: Str = "", max_windows: Int = 100) -> Copier {
  exclusions = exclude.words().map(text => Pattern.parse(text))
  outlook = Outlook {
    exclusions,
    links: if follows_links { :follow } else { :ignore },
    max_windows,
  }

  var atlas = Atlas.new()
  from = atlas.locate(root, "/src").folder
  source = View.of(edit atlas, from, outlook)
  to = atlas.locate(root, "/dst").folder
  destination = View.of(edit atlas, to, outlook)
  Copier {
    legs: legs_between(0, source, destination, exclusions, follows_links),
    gaps: source.gaps + destination.gaps + source.unreadable,
  }
}

fn Copier.copies_of(self, file: Str) -> List<Text> {
  @legs.filter_map(leg => leg.carry(place(file))).map(landing => shown(landing))
}

test "links are followed on both sides, but only if the job says so" {
  with Ground = FakeGround.new(["/src/in -> ../far", "/far/out/", "/dst/in/out -> /nas"]) {
    expect copier(false).copies_of("/far/f") == []
    expect copier(true).copies_of("/far/f") == ["/dst/in/f"]
    expect copier(true).copies_of("/far/out/f") == ["/nas/f"]
    expect copier(true).copies_of("/src/f") == ["/dst/f"]
    expect copier(true, exclude: "/in/out").copies_of("/far/out/f") == []
    expect copier(true, exclude: "far").copies_of("/far/f") == ["/dst/in/f"]
  }
}

test "a folder that's mounted twice in a source is copied twice" {
  with Ground = FakeGround.new(["/src/a/x/", "/src/b = /src/a"]) {
    expect copier(false).copies_of("/src/a/x/f") == ["/dst/a/x/f", "/dst/b/x/f"]
    expect copier(false).legs.size == 2
  }
}

test "a mount in the destination takes the copies elsewhere" {
  with Ground = FakeGround.new(["/src/a/", "/dst/b = /src/a"]) {
    expect copier(false).copies_of("/src/b/f") == ["/src/a/f"]
  }
}

test "a link back into the tree is a gap, unless it's excluded or not followed" {
  with Ground = FakeGround.new(["/src/a/up -> ..", "/src/file", "/src/note -> file"]) {
    expect copier(true).gaps == ["at a/up, a link leads back into /src, to be copied inside itself"]
    expect copier(true).copies_of("/src/f") == ["/dst/f"]
    expect copier(true, exclude: "up").gaps == [] and copier(false).gaps == []
  }
}

test "what can't be read is a gap, unless it's excluded" {
  with Ground = FakeGround.new(["/src/a locked", "/src/l -> a/x", "/src/stale broken"]) {
    expect copier(true).gaps == [
      "at l, the link can't be followed: permission denied",
      "/src/stale can't be read: no answer",
      "/src/a can't be read: permission denied",
    ]
    expect copier(false, exclude: "/a /stale").gaps == []
  }
}

test "links past the limit are a gap" {
  with Ground = FakeGround.new(["/src/a -> /x", "/src/b -> /x", "/x/"]) {
    expect copier(true, max_windows: 3).gaps == []
    expect copier(true, max_windows: 2).gaps
      == ["at b, there are too many links to follow (see --limit)"]
  }
}

test "a folder that's behind more than 40 links is a gap, and isn't copied" {
  lines = List.filled_by(50, n => "/{n}/next -> /{n + 1}") + [Text("/src/next -> /0")]
  with Ground = FakeGround.new(lines.map(line => line[..])) {
    job = copier(true)
    expect job.copies_of("/39/f") == ["/dst/{"next/".repeat(40)}f"]
    expect job.copies_of("/40/f") == []
    expect job.gaps == ["at {"next/".repeat(40)}next, the way has more than 40 links"]
  }
}
