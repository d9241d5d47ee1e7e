import ./fake_ground { FakeGround }
import ./ground { Ground }
import ./helpers { is_unsure_of, job_of, survey_of, uncovered }
import ./jobs { Job }

test "a source that another job will make isn't gone" {
  with Ground = FakeGround.new(["/srv/maps/x/"]) {
    first = job_of("a", "maps", "/nas/m")
    expect survey_of([first, job_of("b", each("/nas", "/nas/m", "/nas/m/x"), "/usb")]).idle == []
    expect survey_of([first, job_of("b", "/nas/m/y", "/usb")]).idle.size == 1
  }
}

test "a source can be made through a chain of folders that don't exist yet" {
  with Ground = FakeGround.new(["/srv/office/permits/f"]) {
    (first, last) = (job_of("a", "office", "B"), job_of("c", "C/permits", "D"))
    expect survey_of([first, job_of("b", "B", "C"), last]).idle == []
    expect survey_of([first, job_of("b", "B", "C", exclude: "permits/"), last]).idle
      == ["job c: its source /srv/C/permits doesn't exist"]
  }
}

test "a folder is made even if all that's in it is excluded" {
  with Ground = FakeGround.new(["/srv/office/permits/f"]) {
    first = job_of("a", "office", "B", exclude: "/permits/*")
    expect survey_of([first, job_of("b", "B/permits", "C")]).idle == []
  }
}

test "a followed link's copy is made only if the link leads to a folder" {
  with Ground = FakeGround.new(["/srv/a/in -> /far", "/srv/a/lost -> /gone", "/far/x/"]) {
    first = Job { ..job_of("a", "a", "B"), follows_source_links: true }
    expect survey_of([first, job_of("b", "B/in/x", "C")]).idle == []
    expect survey_of([first, job_of("b", "B/lost", "C")]).idle.size == 1
    expect survey_of([first, job_of("b", "B/lost", "C"), job_of("c", "/far", "/gone")]).idle == []
  }
}

test "a job that empties a folder into its parent doesn't keep the search going" {
  with Ground = FakeGround.new(["/srv/a/in/in/x/", "/srv/a/p/y/"]) {
    first = job_of("a", "a/in", "a")
    expect survey_of([first, job_of("b", "a/x", "B")]).idle == []
    found = survey_of([first, job_of("b", "a/y", "B")])
    expect found.idle == ["job b: its source /srv/a/y doesn't exist"] and found.gaps == []
  }
}

test "a source that the limit leaves unsettled is a gap, and isn't called gone" {
  with Ground = FakeGround.new(["/srv/a/p/y/"]) {
    tangle = [job_of("down", "a", "a/in"), job_of("up", "a/in", "a")]
    found = survey_of(tangle + [job_of("b", "a/y", "B"), job_of("c", "a/gone", "C")])
    expect found.idle == ["job c: its source /srv/a/gone doesn't exist"]
    expect found.gaps == [
      "job b: it isn't settled whether its source /srv/a/y will be made: the search is too long (see --limit)",
    ]
  }
}

test "a source isn't called gone because a link was past the limit" {
  with Ground = FakeGround.new(["/srv/a/in/x/", "/srv/b/in -> /far", "/far/y/"]) {
    (first, source) = each(
      (Job { ..job_of("first", "b", "new"), follows_source_links: true }, "new/in/y"),
      (Job { ..job_of("first", "a", "b"), follows_destination_links: true }, "/far/x"),
    )
    jobs = [first, job_of("next", source, "/usb")]
    expect survey_of(jobs).idle == [] and survey_of(jobs).gaps == []
    expect survey_of(jobs, limit: 1).idle == [] and is_unsure_of(survey_of(jobs, limit: 1), "next")
  }
}

test "a source isn't called gone because its origin can't be read, and a link to it gives no cover" {
  with Ground = FakeGround.new(["/srv/a/hr locked", "/srv/maps/f", "/srv/pay -> B/hr/pay"]) {
    first = each(job_of("first", "a", "B"), job_of("first", "a/hr/pay", "B/hr/pay/2026"))
    found = survey_of([
      first,
      job_of("next", "B/hr/pay", "C"),
      job_of("linked", "maps", "pay"),
      job_of("dead", "B/gone", "D"),
    ])
    expect found.idle == ["job dead: its source /srv/B/gone doesn't exist"]
    expect is_unsure_of(found, "next") and is_unsure_of(found, "linked")
    expect uncovered(found) == ["/srv/maps"]
  }
}

test "a source isn't called gone because a link on the way to it was hidden or left out" {
  (fault, source, destination, wanted) = each(
    ("/b/hr locked", "/a", "/b", "/far/x"),
    ("/b/hr locked", "/a/hr/in", "/b/hr/in", "/far/x"),
    ("/a/hr locked", "/a", "/b", "/far/x"),
    ("/a locked", "/a/hr", "/b/hr", "/far/x"),
    ("/a/hr/up -> ..", "/a", "/new", "/new/hr/up/hr"),
  )

  with Ground = FakeGround.new(["/a/hr/in/x/", "/b/hr/in -> /far", "/far/", fault]) {
    first = Job {
      ..job_of("first", source, destination),
      follows_source_links: true,
      follows_destination_links: true,
    }

    found = survey_of([first, job_of("next", wanted, "/usb")])
    expect found.idle == [] and is_unsure_of(found, "next")
  }
}

test "a locked folder in a destination may hide a mount, if the job has anything to put there" {
  with Ground = FakeGround.new(["/a/hr/in/x/", "/far/", "/b/hr/in = /far", "/b/hr locked"]) {
    next = job_of("next", "/far/x", "/usb")
    expect is_unsure_of(survey_of([job_of("first", "/a", "/b"), next]), "next")
    expect survey_of([job_of("first", "/a/hr", "/b"), next]).idle
      == ["job next: its source /far/x doesn't exist"]
  }
}
