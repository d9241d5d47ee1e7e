import ./atlas { shown }
import ./fake_ground { FakeGround }
import ./ground { Ground }
import ./helpers { job_of, survey_of }
import ./jobs { Job }
import ./survey { Survey }

fn office(more: [Str]) -> FakeGround { FakeGround.new(["/office/permit", "/tablets/"] + more) }

fn upload(follows_source_links: Bool = false, exclude: Str = "") -> Job {
  Job { ..job_of("upload", "/tablets", "/office", exclude), follows_source_links }
}

fn Survey.no_original(self) -> List<Text> {
  @regions.flat_map(region => region.no_original).map(file => shown(file))
}

fn listed(jobs: [Job]) -> List<Text> {
  found = survey_of(jobs, expected: ["/office"])
  expect found.gaps == []
  found.no_original()
}

test "a link to a file is an original only for a job that follows links" {
  target = each("/far/scan", "../far/alias", "../shortcut/scan")
  with Ground = office([
    "/far/scan",
    "/far/alias -> scan",
    "/shortcut -> far",
    "/tablets/permit -> {target}",
  ]) {
    expect listed([upload()]) == ["/office/permit"]
    expect listed([upload(true)]) == []

    // A pattern for folders doesn't exclude it.
    expect listed([upload(true, exclude: each("permit/", "*/"))]) == []
  }
}

test "no other namesake of a file is its original, not even a link to the file itself" {
  namesake = each(
    "/tablets/permit/",
    "/tablets/Permit",
    "/tablets/permit -> /far",
    "/tablets/permit -> /gone",
    "/tablets/permit -> permit",
    "/tablets/permit -> /far/scan/",
    "/tablets/permit -> /far/scan/page",
    "/tablets/permit -> ../office/permit",
    "/tablets/permit -> /mounted/permit",
  )

  with Ground = office(["/far/scan", "/mounted = /office", namesake]) {
    expect listed([upload(each(false, true))]) == ["/office/permit"]
  }
}

test "any job can give the original, unless it excludes it"
    with Ground = office(["/scans/permit"]) {
  expect listed([upload(), job_of("scan", "/scans", "/office")]) == []
  expect listed([upload(), job_of("scan", "/scans", "/office", exclude: "p*")])
    == ["/office/permit"]
  expect listed([upload(), job_of("scan", "/gone", "/office")]) == ["/office/permit"]
}

test "a file that its backup excludes still needs an original"
    with Ground = office(["/office/map"]) {
  expect listed([upload(), job_of("backup", "/office", "/nas", exclude: "p*")])
    == ["/office/permit"]
}

test "a backup whose original was deleted is the only copy" {
  with Ground = FakeGround.new(["/a/x/kept", "/office/x/kept", "/office/x/old", "/office/y/old"]) {
    found = survey_of([job_of("backup", "/a", "/office")], expected: ["/office"])
    expect found.no_original() == ["/office/x/old"]

    // The other is in an uncovered region, and isn't listed twice.
    expect found.regions.filter(it => it.is_at_risk()).map(it => shown(it.folder)) == ["/office/y"]
  }
}

test "an original that can't be looked for is a gap, and isn't called missing" {
  (fault, hidden) = each(
    ("/tablets locked", "/tablets"),
    ("/tablets/permit broken", "/tablets/permit"),
    ("/tablets/permit -> /private/scan", "/tablets/permit"),
  )

  with Ground = office(["/private locked", "/scans/permit", fault]) {
    job = upload(true, exclude: each("", "*/"))
    gap = "no original can be looked for at {hidden}, since it can't be read"
    found = survey_of([job], expected: ["/office"])
    expect found.gaps.has(gap) and found.no_original() == []
    scan = job_of("scan", "/scans", "/office")
    expect not survey_of([job, scan], expected: ["/office"]).gaps.has(gap)
  }
}
