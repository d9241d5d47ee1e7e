// When an unplugged source excuses an entry that accepts nothing.
import server/scenarios { run_command }
import ../main { expect_ending, expect_report, list_of, with_disk }

const tablet_upload =
  `{"name": "upload", "source": "tablet", "destination": "inbox", "removable_source": true}`

const photos = `{"name": "photos", "source": "inbox/photos", "destination": "archive"}`

const archived = `{"kind": "repeated", "folder": "tablet/photos", "times": 2, "why": "archived"}`
const photo_in_inbox: List<Str> = ["inbox/photos/a.jpg"]
const photo_on_both: List<Str> = ["inbox/photos/a.jpg", "tablet/photos/a.jpg"]

test "an entry for what's on an unplugged tablet is no finding" with scenarios {
  list = `
    {"jobs": [
      {"name": "upload", "source": "/no-such-office/tablet",
       "destination": "/no-such-office/inbox", "removable_source": true}],
     "accept": [
      {"kind": "repeated", "folder": "/no-such-office/tablet/photos", "times": 2,
       "why": "archived"}]}
    `
  expect_report(list, exit_code: 0, report: """
    JOBS (1)
      upload
        from /no-such-office/tablet (away)
        to   /no-such-office/inbox (doesn't exist yet)

    WHERE A FILE IN EACH REGION WOULD TRAVEL (2)
      /no-such-office/inbox (doesn't exist yet)
        written by upload
        stays here
      /no-such-office/tablet (doesn't exist yet)
        -> /no-such-office/inbox/sample.txt  [upload]

    ACCEPTED (1)
      repeated /no-such-office/tablet/photos: archived
        nothing found while a source is away

    1 job: 0 loops, 0 shared destinations, 0 regions copied repeatedly, 0 not covered.
    Some sources are away.

    """)
}

test "an unplugged tablet excuses an entry at or above it, unless that's for other jobs"
    with scenarios {
  list = `
    {"jobs": [
      {"name": "upload", "source": "/no-such-office/tablet",
       "destination": "/no-such-office/inbox", "removable_source": true},
      {"name": "card", "source": "/no-such-office/card", "destination": "/no-such-office/photos",
       "removable_source": true}],
     "accept": [
      {"kind": "repeated", "folder": "/no-such-office", "times": 2, "why": "above"},
      {"kind": "repeated", "folder": "/no-such-office/tablet", "times": 2, "why": "at",
       "jobs": ["upload"]},
      {"kind": "repeated", "folder": "/no-such-office/tablet", "times": 2, "why": "another job",
       "jobs": ["card"]},
      {"kind": "repeated", "folder": "/no-such-office/tablet-old", "times": 2, "why": "beside"}]}
    `
  expect_report(list, exit_code: 1, report: """
    JOBS (2)
      upload
        from /no-such-office/tablet (away)
        to   /no-such-office/inbox (doesn't exist yet)
      card
        from /no-such-office/card (away)
        to   /no-such-office/photos (doesn't exist yet)

    WHERE A FILE IN EACH REGION WOULD TRAVEL (4)
      /no-such-office/card (doesn't exist yet)
        -> /no-such-office/photos/sample.txt  [card]
      /no-such-office/inbox (doesn't exist yet)
        written by upload
        stays here
      /no-such-office/photos (doesn't exist yet)
        written by card
        stays here
      /no-such-office/tablet (doesn't exist yet)
        -> /no-such-office/inbox/sample.txt  [upload]

    ACCEPTED (4)
      repeated /no-such-office: above
        nothing found while a source is away
      repeated /no-such-office/tablet: at
        nothing found while a source is away
      repeated /no-such-office/tablet: another job
        nothing found
      repeated /no-such-office/tablet-old: beside
        nothing found

    2 jobs: 0 loops, 0 shared destinations, 0 regions copied repeatedly, 0 not covered.
    Some entries accept nothing.
    Some sources are away.

    """)
}

test "an entry for shared writers is a finding even while they're away" with scenarios {
  list = `
    {"jobs": [
      {"name": "upload", "source": "/no-such-office/tablet",
       "destination": "/no-such-office/inbox", "removable_source": true},
      {"name": "card", "source": "/no-such-office/card", "destination": "/no-such-office/photos",
       "removable_source": true}],
     "accept": [
      {"kind": "shared", "folder": "/no-such-office", "jobs": ["upload", "card"],
       "why": "uploads"}]}
    `
  expect_report(list, exit_code: 1, report: """
    JOBS (2)
      upload
        from /no-such-office/tablet (away)
        to   /no-such-office/inbox (doesn't exist yet)
      card
        from /no-such-office/card (away)
        to   /no-such-office/photos (doesn't exist yet)

    WHERE A FILE IN EACH REGION WOULD TRAVEL (4)
      /no-such-office/card (doesn't exist yet)
        -> /no-such-office/photos/sample.txt  [card]
      /no-such-office/inbox (doesn't exist yet)
        written by upload
        stays here
      /no-such-office/photos (doesn't exist yet)
        written by card
        stays here
      /no-such-office/tablet (doesn't exist yet)
        -> /no-such-office/inbox/sample.txt  [upload]

    ACCEPTED (1)
      shared /no-such-office: uploads
        nothing found

    2 jobs: 0 loops, 0 shared destinations, 0 regions copied repeatedly, 0 not covered.
    Some entries accept nothing.
    Some sources are away.

    """)
}

test "an office whose entry is for a folder on its tablet is sound, plugged in or not"
    with scenarios {
  (tree, found, last_line) = each(
    (photo_on_both, "1 region", "Accepted findings aren't counted."),
    (photo_in_inbox, "nothing found while a source is away", "Some sources are away."),
  )

  with_disk(list_of([tablet_upload, photos], accept: [archived]), tree, () => {
    expect_ending(0, """
      ACCEPTED (1)
        repeated /here/tablet/photos: archived
          {found}

      2 jobs: 0 loops, 0 shared destinations, 0 regions copied repeatedly, 0 not covered.
      {last_line}

      """)
  })
}

test "an entry for a folder on a plugged-in tablet warns of a backup that has stopped"
    with scenarios {
  with_disk(list_of([tablet_upload], accept: [archived]), photo_on_both, () => {
    expect_ending(1, """
      ACCEPTED (1)
        repeated /here/tablet/photos: archived
          nothing found

      1 job: 0 loops, 0 shared destinations, 0 regions copied repeatedly, 0 not covered.
      Some entries accept nothing.

      """)
  })
}

test "--json has no field for an entry's source being away" with scenarios {
  with_disk(list_of([tablet_upload, photos], accept: [archived]), photo_in_inbox, () => {
    expect run_command("--json jobs.json").stdout
      .words()
      .list()
      .join("")
      .ends_with(
        `"accepted":[{"kind":"repeated","folder":"/here/tablet/photos","why":"archived",`
          + `"regions":[],"files":[],"pairs":[]}]}`
      )
  })
}
