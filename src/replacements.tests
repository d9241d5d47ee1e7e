import ./fake_ground { FakeGround }
import ./ground { Ground }
import ./helpers { following_job, job_of, survey_of, uncovered }

pub fn unplugged_usb(more: [Str] = []) -> FakeGround {
  FakeGround.new(["/srv/office/plots/f", "/srv/scans/f", "/srv/nas/maps -> ../usb/maps"] + more)
}

fn night(exclude: Str = "") -> Job { following_job("night", "office", "nas", exclude) }

fn week() -> Job { job_of("week", "usb/maps", "vault") }

const night_replaces = "job night: it would replace the broken link /srv/nas/maps with a folder"
pub const week_is_dead = "job week: its source /srv/usb/maps doesn't exist"

test "a link that one job follows and another would replace is a gap" {
  with Ground = FakeGround.new(["/srv/a/", "/srv/b/x -> /far", "/far/", "/srv/c/x/"]) {
    gap = "job next: it follows the link /srv/b/x, which a job would replace with a folder"

    // Once b/x is a folder, both jobs write there.
    expect survey_of([job_of("first", "c", "b"), job_of("next", "a", "b/x")]).gaps == [gap]
    expect survey_of([job_of("first", "c", "b", exclude: "x"), job_of("next", "a", "b/x")]).gaps
      == []

    // These nest without end, from the time that the second has made a/x.
    back = Job { ..job_of("next", "b", "a/x"), follows_source_links: true }
    expect survey_of([job_of("first", "a", "b"), back]).gaps == [gap]
  }
}

test "no folder is made through a broken link below a destination" {
  with Ground = unplugged_usb(["/srv/office/maps/x/"]) {
    found = survey_of(each([night(), week()], [week(), night()]))
    expect found.gaps == [night_replaces] and found.idle == [week_is_dead]
    expect survey_of([night(), job_of("next", each("usb", "usb/maps/x"), "vault")]).idle.size == 1

    // The job still works for its other folders, and the link is shown as it is now.
    expect survey_of([night(), job_of("next", "nas/plots", "vault")]).idle == []
    region = found.regions.first_where(it => shown(it.folder) == "/srv/office/maps")
    expect region?.journey.hops.map(hop => shown(hop.landing))
      == ["/srv/usb/maps/sample.txt", "/srv/vault/sample.txt"]
    expect uncovered(found) == []
  }
}

test "a broken link with no folder to copy onto it is no gap" {
  (office_maps, exclude) = each(
    ("/srv/office/maps/", "maps"),
    ("/srv/office/", ""),
    ("/srv/office/maps", ""),
    ("/srv/office/maps -> plots", ""),
  )

  with Ground = unplugged_usb([office_maps]) {
    found = survey_of([night(exclude), week()])
    expect found.gaps == [] and found.idle == [week_is_dead]
  }
}

test "a folder that's only going to be made would still replace a broken link" {
  with Ground = unplugged_usb() {
    expect survey_of([night(), job_of("scan", "scans", "office/maps")]).gaps == [night_replaces]
    expect survey_of([night(), job_of("scan", "gone", "office/maps")]).gaps == []
  }
}

test "a link below a destination isn't broken if a job will make its folder" {
  with Ground = unplugged_usb(["/srv/office/maps/x/"]) {
    scan = job_of("scan", "scans", "usb/maps")
    found = survey_of([night(), week(), scan, job_of("next", "usb/maps/x", "x")])
    expect found.gaps == [] and found.idle == []
    expect found.clashes.map(clash => (shown(clash.inner.to), clash.outer.job + clash.inner.job))
      == [("/srv/usb/maps", 2)]
  }
}

test "two broken links to one folder don't mend each other" {
  with Ground = unplugged_usb(["/srv/office/maps/", "/srv/nas2/maps -> ../usb/maps"]) {
    found = survey_of([night(), week(), following_job("noon", "office", "nas2")])
    expect found.idle == [week_is_dead]
    expect found.gaps
      == [night_replaces, "job noon: it would replace the broken link /srv/nas2/maps with a folder"]
  }
}

test "each job that follows a broken link is told that another would replace it" {
  other = each(
    job_of("other", "nas/maps", "vault"),
    job_of("other", "scans", "nas/maps/scans"),
    following_job("other", "scans", "nas"),
    Job { ..job_of("other", "nas", "vault"), follows_source_links: true },
  )

  with Ground = unplugged_usb(["/srv/office/maps/"]) {
    expect survey_of([night(), other]).gaps == [
      night_replaces,
      "job other: it follows the link /srv/nas/maps, which a job would replace with a folder",
    ]
  }
}

test "the folder that takes a broken link's place can be copied on, but doesn't mend the link" {
  with Ground = unplugged_usb(["/srv/office/maps/"]) {
    top = each("vault", "usb")
    found = survey_of([night(), job_of("all", "nas", top), job_of("next", "{top}/maps", "x")])
    expect found.gaps == [night_replaces] and found.idle == []
  }
}

test "nothing that's hidden in a source can get through a broken link" {
  with Ground = unplugged_usb([each("/srv/office/maps locked", "/srv/office/maps/x locked")]) {
    found = survey_of([night(), week()])
    expect found.gaps.has(night_replaces) and found.idle == [week_is_dead]
  }
}
