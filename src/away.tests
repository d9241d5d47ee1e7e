// Surveys of jobs whose sources are unplugged.
import ./fake_ground { FakeGround }
import ./faults { renamed_nas }
import ./ground { Ground }
import ./helpers { is_unsure_of, job_of, survey_of, uncovered }
import ./jobs { Job }
import ./replacements { unplugged_usb, week_is_dead }

fn removable_job(name: Str, source: Str, destination: Str) -> Job {
  Job { ..job_of(name, source, destination), has_removable_source: true }
}

test "an away job is still listed if it couldn't work with its tablet plugged in"
    with Ground = renamed_nas() {
  expect survey_of([removable_job("up", "tablet", "backup/in")]).idle
    == ["job up: its destination is behind the broken link /srv/backup"]
  expect survey_of([removable_job("up", "tablet", "tablet")]).idle
    == ["job up: it copies /srv/tablet onto itself"]
}

test "it needn't be settled whether an away job's source will be made" {
  with Ground = FakeGround.new(["/srv/a/p/y/"]) {
    tangle = [job_of("down", "a", "a/in"), job_of("up", "a/in", "a")]
    found = survey_of(tangle + [removable_job("b", "a/y", "B")])
    expect found.idle == [] and found.gaps == []
  }
}

test "a marked source that leads to no folder is a gap, and isn't away" {
  with Ground = FakeGround.new(["/srv/file", "/srv/media locked"]) {
    job = removable_job("up", each("file", "media/tablet", "gone/../tablet"), "inbox")
    found = survey_of([job])
    expect found.gaps.size == 1 and not found.ends[0].is_away(job, found.atlas)
  }
}

test "an away job covers nothing in its destination" with Ground = FakeGround.new(["/inbox/f"]) {
  found = survey_of([removable_job("up", "/tablet", "/inbox")], expected: ["/inbox"])
  expect uncovered(found) == ["/inbox"]
}

test "an away job's destination is copied on, and mends a link" with Ground = renamed_nas() {
  up = removable_job("up", "tablet", "nas/nightly")
  others = [job_of("week", "nas", "vault"), job_of("last", "vault/nightly", "backup/old")]
  found = survey_of(each([up] + others, others.reversed() + [up]))
  expect found.idle == [] and found.gaps == []
}

test "an away job that couldn't work makes no folder" with Ground = renamed_nas() {
  (destination, wanted) = each(("backup/in", "nas/nightly"), ("tablet", "tablet"))
  found = survey_of([removable_job("up", "tablet", destination), job_of("next", wanted, "vault")])
  expect found.idle.has("job next: its source /srv/{wanted} doesn't exist")
}

test "an away job still copies what another job is going to make in its source" {
  with Ground = FakeGround.new(["/srv/maps/north/"]) {
    jobs = [job_of("out", "maps", "tablet/maps"), removable_job("up", "tablet", "inbox")]
    expect survey_of(jobs + [job_of("next", "inbox/maps/north", "vault")]).idle == []
    expect survey_of(jobs + [job_of("next", "inbox/maps/south", "vault")]).idle.size == 1
  }
}

test "an away job's source counts as made if its own destination is inside it" {
  with Ground = FakeGround.new(["/srv/"]) {
    up = removable_job("up", "tablet", "tablet/old")
    expect survey_of([up, job_of("next", "tablet", "vault")]).idle == []
  }
}

test "an away job makes nothing through a link below its destination, and doesn't replace it" {
  with Ground = unplugged_usb() {
    up = Job {
      ..removable_job("up", "tablet", "nas"),
      follows_destination_links: each(true, false),
    }

    found = survey_of([up, job_of("week", "nas/maps", "vault")])
    expect found.idle == [week_is_dead] and found.gaps == []
  }
}

test "what's unseen of an away job's destination matters only if it's on the way there" {
  with Ground = FakeGround.new(["/nas/hr locked"]) {
    next = job_of("next", "/far/in", "/vault")
    above = Job { ..removable_job("up", "/tablet", "/nas"), follows_destination_links: true }
    expect survey_of([above, next]).idle == ["job next: its source /far/in doesn't exist"]

    // /nas/hr/in may be a link to /far.
    found = survey_of([removable_job("up", "/tablet", "/nas/hr/in/in"), next])
    expect found.idle == [] and is_unsure_of(found, "next")
  }
}
