import ./fake_ground { FakeGround }
import ./ground { Ground }
import ./helpers { job_of }
import ./jobs { Job, JobList }
import ./survey { Survey }

fn survey_of(jobs: [Job], entries: [Entry], limit: Int = 100) -> Survey {
  Survey.of(JobList { jobs, entries }, "/srv", limit)
}

fn anything_uncovered(folder: Str) -> Entry {
  Entry { folder, terms: :uncovered(none), why: "meant" }
}

// Where an entry is shown, and its ways, beside a job that copies /srv/office.
fn placed(folder: Str) -> (Text, List<Text>) {
  jobs = [job_of("night", "office", "/nas")]
  (found, plain) = (survey_of(jobs, [anything_uncovered(folder)]), survey_of(jobs, []))
  expect found.gaps == plain.gaps and found.atlas.folders.size == plain.atlas.folders.size
  (found.allowances[0].shown_folder(), found.allowances[0].ways.map(way => shown(way)))
}

test "an entry's folder is the real one, however it's spelled" {
  with Ground =
      FakeGround.new(["/srv/office/maps/", "/srv/alias -> office", "/mnt = /srv/office"]) {
    spelling = each("office", "/srv//office/", "alias", "office/maps/..", "/mnt")
    expect placed(spelling) == ("/srv/office", ["/srv/office"])
    expect placed("{spelling}/maps").0 == "/srv/office/maps"
    expect placed("{spelling}/new/er").0 == "/srv/office/new/er"
  }
}

test "an entry's folder needn't exist, or be one that the survey met" {
  with Ground = FakeGround.new(["/srv/office/", "/srv/far/", "/srv/usb -> /media/usb"]) {
    expect placed("far") == ("/srv/far", ["/srv/far"])
    expect placed("far/new") == ("/srv/far/new", ["/srv/far/new"])
    expect placed("usb/maps") == ("/media/usb/maps", ["/media/usb/maps"])
  }
}

test "an entry has a way for each mount of its folder that the survey met" {
  with Ground = FakeGround.new(["/srv/office/maps/", "/nas/", "/nas/maps = /srv/office/maps"]) {
    expect placed(each("office/maps", "/nas/maps"))
      == ("/srv/office/maps", ["/srv/office/maps", "/nas/maps"])
  }
}

test "a disk that's mounted over one of two mounts isn't taken for the folder that it hides" {
  with Ground =
      FakeGround.new(["/usb/", "/srv/office/maps/", "/mnt = /srv/office", "/mnt/maps = /usb"]) {
    expect placed("/mnt/maps") == ("/mnt/maps", ["/mnt/maps"])
  }
}

test "an entry whose path leads to no folder is shown as written, and is no gap" {
  with Ground = FakeGround.new(["/srv/office/f", "/srv/round -> round", "/srv/hr locked"]) {
    path = each("office/f", "office/f/x", "round", "gone/../office", "hr/pay")
    expect placed(path) == (path, [])
    expect placed("round/a\nb").0 == `round/a\x0ab`
  }
}
