import ./atlas { shown }
import ./fake_ground { FakeGround }
import ./ground { Ground }
import ./helpers { following_job, is_unsure_of, job_of, survey_of }
import ./jobs { Job }
import ./survey { Survey }

fn copied_maps(more: [Str] = []) -> FakeGround {
  links = ["/srv/office/maps -> /maps", "/srv/nas/maps -> /maps", "/srv/vault/maps -> /vault-maps"]
  FakeGround.new(["/maps/", "/vault-maps/", "/srv/scans/", "/srv/tablet/"] + links + more)
}

fn night() -> Job { following_job("night", "office", "nas") }

fn Survey.writers_of(self, folder: Str) -> List<Size> {
  @regions.filter(region => shown(region.folder) == folder).flat_map(region => region.writers)
}

test "a link at or below a copied link is no gap, wherever it leads" {
  link = each("maps -> ..", "maps/in -> ../..", "maps -> /locked", "maps -> /locked/in")
  with Ground = FakeGround.new(["/srv/office/maps -> /gone", "/locked locked", "/srv/nas/{link}"]) {
    found = survey_of([night()], limit: 1)
    expect found.gaps == [] and found.network.legs.size == 1
  }
}

test "links that a job has nothing to send through don't count toward the limit" {
  with Ground = copied_maps(["/srv/office/z/", "/srv/nas/z -> /vault-maps"]) {
    found = survey_of([night()], limit: 2)
    expect found.gaps == [] and found.writers_of("/vault-maps") == [0]
  }
}

test "a link that a job has nothing to send through may be replaced without a gap"
    with Ground = copied_maps(["/srv/scans/maps/"]) {
  expect survey_of([night(), job_of("scan", "scans", "nas")]).gaps == []
}

test "a job does write through a link once another puts a folder in place of its source's" {
  with Ground = copied_maps(["/srv/tablet/maps/north/"]) {
    upload = job_of("upload", "tablet", "office")
    next = job_of("next", "/maps/north", "/usb")
    week = following_job("week", "nas", "vault")
    found = survey_of(each([night(), upload, next, week], [night(), week, next, upload]))
    expect found.writers_of("/maps") == [0] and found.idle == [] and found.gaps == []

    // The link in nas stays, since night follows it.
    expect found.writers_of("/vault-maps") == []
  }
}

test "a copied link lasts if the job that would replace it has no such folder, or can't work"
    with Ground = copied_maps() {
  upload = each(job_of("upload", "tablet", "office"), following_job("back", "nas", "office"))
  expect survey_of([night(), upload, job_of("dead", "gone", "tablet/maps")]).writers_of("/maps")
    == []
}

test "a copied link that may be replaced gives no writer, and no job that needs it is called dead" {
  with Ground = copied_maps(["/srv/tablet locked"]) {
    next = job_of("next", "/maps/north", "/usb")
    found = survey_of([night(), job_of("upload", "tablet", "office"), next])
    expect found.writers_of("/maps") == [] and found.idle == [] and is_unsure_of(found, "next")
  }
}

test "it's a gap if the limit leaves it unsettled whether a copied link will be replaced" {
  with Ground = copied_maps(["/srv/scans/p/maps/"]) {
    tangle = [job_of("down", "scans", "scans/in"), job_of("up", "scans/in", "scans")]
    others: [Job] =
      each([night()], [job_of("night", "office", "/usb"), job_of("scan", "tablet", "/usb/maps")])

    expect survey_of(tangle + [job_of("upload", "scans", "office")] + others).gaps == [
      "job night: it isn't settled whether a job would replace /srv/office/maps: the search is too long (see --limit)",
    ]
  }
}
