import ./fake_ground { FakeGround }
import ./ground { Ground }
import ./helpers { job_of, survey_of }
import ./pattern { Pattern }
import ./report { Report }

fn anything_uncovered(folder: Str) -> Entry {
  Entry { folder, terms: :uncovered(none), why: "meant" }
}

// Where an entry is shown, and its ways, beside a job that copies /srv/office.
fn placed(folder: Str) -> (Text, List<Text>) {
  jobs = [job_of("night", "office", "/nas")]
  (found, plain) = (survey_of(jobs, entries: [anything_uncovered(folder)]), survey_of(jobs))
  expect found.gaps == plain.gaps and found.atlas.folders.size == plain.atlas.folders.size
  (found.allowances[0].shown_folder(), found.allowances[0].ways.map(way => shown(way)))
}

test "an entry's folder is the real one, however it's spelled" {
  with Ground =
      FakeGround.new(["/srv/office/maps/", "/srv/alias -> office", "/mnt = /srv/office"]) {
    spelling = each("office", "/srv//office/", "alias", "office/maps/..", "/mnt")
    expect placed(spelling) == ("/srv/office", ["/srv/office"])
    expect placed("{spelling}/maps").0 == "/srv/office/maps"
    expect placed("{spelling}/new/er").0 == "/srv/office/new/er"
  }
}

test "an entry's folder needn't exist, or be one that the survey met" {
  with Ground = FakeGround.new(["/srv/office/", "/srv/far/", "/srv/usb -> /media/usb"]) {
    expect placed("far") == ("/srv/far", ["/srv/far"])
    expect placed("far/new") == ("/srv/far/new", ["/srv/far/new"])
    expect placed("usb/maps") == ("/media/usb/maps", ["/media/usb/maps"])
  }
}

test "an entry has a way for each mount of its folder that the survey met" {
  with Ground = FakeGround.new(["/srv/office/maps/", "/nas/", "/nas/maps = /srv/office/maps"]) {
    expect placed(each("office/maps", "/nas/maps"))
      == ("/srv/office/maps", ["/srv/office/maps", "/nas/maps"])
  }
}

test "a disk that's mounted over one of two mounts isn't taken for the folder that it hides" {
  with Ground =
      FakeGround.new(["/usb/", "/srv/office/maps/", "/mnt = /srv/office", "/mnt/maps = /usb"]) {
    expect placed("/mnt/maps") == ("/mnt/maps", ["/mnt/maps"])
  }
}

test "an entry whose path leads to no folder is shown as written, and is no gap" {
  with Ground = FakeGround.new(["/srv/office/f", "/srv/round -> round", "/srv/hr locked"]) {
    path = each("office/f", "office/f/x", "round", "gone/../office", "hr/pay")
    expect placed(path) == (path, [])
    expect placed("round/a\nb").0 == `round/a\x0ab`
  }
}

fn report_of(jobs: [Job], entries: [Entry], limit: Int = 100) -> Report {
  Report.of(jobs, survey_of(jobs, entries: entries, limit: limit))
}

fn copied(folder: Str, times: Int) -> Entry {
  Entry { folder, terms: :repeated(times, none), why: "meant" }
}

fn two_backups(source: Str, exclude: Str = "") -> List<Job> {
  [job_of("night", source, "/nas", exclude), job_of("week", "/nas", "/vault")]
}

test "an entry reaches a region at or below its folder, and splits none" {
  (folder, is_accepted) = each(
    ("/", true),
    ("/srv", true),
    ("office", true),
    ("office/maps", false),
    ("off", false),
    ("/nas", false),
  )

  with Ground = FakeGround.new(["/srv/office/maps/"]) {
    report = report_of(two_backups("office"), [copied(folder, 2)])
    expect report.accepted[0].regions == if is_accepted { ["/srv/office"] } else { [] }
    expect (report.verdict() is :clean) == is_accepted
  }
}

test "an entry reaches a region that the report puts below another mount of its folder" {
  with Ground = FakeGround.new(["/srv/office/maps/", "/srv/office/plots/", "/mnt = /srv/office"]) {
    jobs = [job_of("plots", "office/plots", "/usb")] + two_backups("/mnt/maps")
    entry = report_of(jobs, [copied(each("office", "/mnt"), 2)]).accepted[0]
    expect entry.folder == "/srv/office" and entry.regions == ["/mnt/maps"]
  }
}

test "a journey that's cut short is never accepted" with Ground = FakeGround.new(["/srv/office/"]) {
  jobs = two_backups("office") + [job_of("year", "/vault", "/tape")]
  expect report_of(jobs, [copied("office", 9)], limit: 3).accepted[0].regions == ["/srv/office"]
  expect report_of(jobs, [copied("office", 9)], limit: 2).accepted[0].regions == []
}

test "an entry for repeated copies is a finding once there's only one" {
  with Ground = FakeGround.new(["/srv/office/"]) {
    report = report_of([job_of("night", "office", "/nas")], [copied("office", 2)])
    expect report.accepted[0].accepts_nothing() and report.verdict() is :has_findings
  }
}

fn shared_by(folder: Str, jobs: [Size]) -> Entry {
  Entry { folder, terms: :shared(jobs), why: "meant" }
}

test "a pair is accepted only in the entry's folder, though the same jobs meet elsewhere" {
  with Ground = FakeGround.new([
    "/srv/a/",
    "/srv/b/maps/",
    "/nas/inbox/",
    "/nas/maps/",
    "/nas/inbox/maps -> ../maps",
  ]) {
    jobs = [
      job_of("a", "a", "/nas"),
      Job { ..job_of("b", "b", "/nas/inbox"), follows_destination_links: true },
    ]

    report = report_of(jobs, [shared_by("/nas/inbox", [0, 1])])
    expect report.accepted[0].pairs.map(pair => pair.folder) == ["/nas/inbox"]
    expect report.shared_destinations.map(pair => pair.folder) == ["/nas/maps"]
    expect report_of(jobs, [shared_by("/nas", [0, 1])]).verdict() is :clean
  }
}

test "two entries that each name one of the writers don't add up" {
  with Ground = FakeGround.new(["/srv/a/", "/srv/b/", "/srv/c/"]) {
    jobs = ["a", "b", "c"].map(name => job_of(name, name, "/inbox"))
    report = report_of(jobs, [shared_by("/inbox", [0, 1]), shared_by("/inbox", [1, 2])])
    expect report.shared_destinations.map(pair => pair.writers.map(it => it.job)) == [["a", "c"]]

    everyone = report_of(jobs, [shared_by("/inbox", [0, 1, 2])])
    expect everyone.accepted[0].pairs.size == 3 and everyone.verdict() is :clean
  }
}

fn scratch(folder: Str, pattern: Str) -> Entry {
  Entry { folder, terms: :uncovered([Pattern.parse(pattern)]), why: "meant" }
}

test "patterns start at the entry's folder, and have to leave out a region's own folder" {
  (folder, pattern, is_accepted) = each(
    ("office", "cache/", true),
    ("office", "/maps/cache", true),
    ("office", "maps/", true),
    ("office/maps", "/cache", true),
    ("office", "/cache", false),
    ("office", "office", false),
    ("office", "cache/*", false),
    ("office", "*.png", false),
    ("office/maps/cache", "*", false),
  )

  with Ground = FakeGround.new(["/srv/office/maps/cache/tile.png"]) {
    report = report_of([job_of("night", "office", "/nas", "cache/")], [scratch(folder, pattern)])
    expect report.accepted[0].regions == if is_accepted { ["/srv/office/maps/cache"] } else { [] }
    expect (report.verdict() is :clean) == is_accepted
  }
}

test "a listed file goes by its own path, though its region begins above the entry" {
  with Ground = FakeGround.new(["/srv/office/a.tmp", "/srv/office/maps/b.tmp"]) {
    jobs = [job_of("night", "office", "/nas", "*.tmp")]
    entry = each(
      anything_uncovered("office/maps"),
      scratch("office", "maps/"),
      scratch("office/maps", "/b.tmp"),
    )
    report = report_of(jobs, [entry, scratch("office", "a.tmp/")])
    expect report.accepted.map(it => it.files) == [["/srv/office/maps/b.tmp"], []]
    expect report.regions.flat_map(region => region.left_out) == ["/srv/office/a.tmp"]
  }
}

test "accepting a region's files doesn't accept its repeating, nor the other way around" {
  with Ground = FakeGround.new(["/srv/office/a.tmp"]) {
    jobs = two_backups("office", exclude: "*.tmp")
    expect report_of(jobs, [anything_uncovered("/")]).regions.any(region => region.is_repeated())
    expect report_of(jobs, [copied("/", 9)]).regions.any(region => region.lacks_cover())
  }
}

test "a gap can't be accepted" with Ground = FakeGround.new(["/srv/office/private locked"]) {
  report = report_of(two_backups("office"), [copied("office", 2), anything_uncovered("office")])
  expect report.gaps == ["/srv/office/private can't be read: permission denied"]
  expect report.verdict() is :incomplete
}
