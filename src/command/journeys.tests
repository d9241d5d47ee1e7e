// How the command shows a file's copies, and counts them.
import json
import server/scenarios { run_command }
import ../main { expect_report, list_of, with_disk }

test "a job that excludes sample.txt is shown with a sample of another name" with scenarios {
  list = `
    {"jobs": [
      {"name": "upload", "source": "/no-such-office/tablet",
       "destination": "/no-such-office/inbox", "exclude": ["*.txt"], "removable_source": true}]}
    `
  expect_report(list, exit_code: 0, report: """
    JOBS (1)
      upload
        from /no-such-office/tablet (away)
        to   /no-such-office/inbox (doesn't exist yet)

    WHERE A FILE IN EACH REGION WOULD TRAVEL (2)
      /no-such-office/inbox (doesn't exist yet)
        written by upload
        stays here
      /no-such-office/tablet (doesn't exist yet)
        -> /no-such-office/inbox/sample  [upload]

    1 job: 0 loops, 0 shared destinations, 0 regions copied repeatedly, 0 not covered.
    Some sources are away.

    """)
}

test "an away job that excludes its destination inside its own source copies once" with scenarios {
  list = `
    {"jobs": [
      {"name": "keep", "source": "/no-such-office/tablet",
       "destination": "/no-such-office/tablet/old", "exclude": ["/old"], "removable_source": true}]}
    `
  expect_report(list, exit_code: 0, report: """
    JOBS (1)
      keep
        from /no-such-office/tablet (away)
        to   /no-such-office/tablet/old (doesn't exist yet)

    WHERE A FILE IN EACH REGION WOULD TRAVEL (2)
      /no-such-office/tablet (doesn't exist yet)
        -> /no-such-office/tablet/old/sample.txt  [keep]
      /no-such-office/tablet/old (doesn't exist yet)
        written by keep
        stays here

    1 job: 0 loops, 0 shared destinations, 0 regions copied repeatedly, 0 not covered.
    Some sources are away.

    """)
}

test "nesting that an exclusion stops is repeated copying, and no loop" with scenarios {
  list = `
    {"jobs": [
      {"name": "keep", "source": "/no-such-office/tablet",
       "destination": "/no-such-office/tablet/old", "exclude": ["/old/old"],
       "removable_source": true}]}
    `
  expect_report(list, exit_code: 1, report: """
    JOBS (1)
      keep
        from /no-such-office/tablet (away)
        to   /no-such-office/tablet/old (doesn't exist yet)

    WHERE A FILE IN EACH REGION WOULD TRAVEL (2)
      /no-such-office/tablet (doesn't exist yet)
        -> /no-such-office/tablet/old/sample.txt  [keep]
           -> /no-such-office/tablet/old/old/sample.txt  [keep]
      /no-such-office/tablet/old (doesn't exist yet)
        written by keep
        -> /no-such-office/tablet/old/old/sample.txt  [keep]

    DATA COPIED REPEATEDLY (1)
      /no-such-office/tablet (doesn't exist yet)
        copied 2 times, by keep

    1 job: 0 loops, 0 shared destinations, 1 region copied repeatedly, 0 not covered.
    Some sources are away.

    """)
}

test "a journey that reaches the limit is a gap, and is shown as far as it got" with scenarios {
  list = `
    {"jobs": [
      {"name": "upload", "source": "/no-such-office/tablet",
       "destination": "/no-such-office/inbox", "removable_source": true},
      {"name": "week", "source": "/no-such-office/inbox", "destination": "/no-such-office/vault"}]}
    `
  expect_report(list, exit_code: 3, options: "--limit 1", report: """
    JOBS (2)
      upload
        from /no-such-office/tablet (away)
        to   /no-such-office/inbox (doesn't exist yet)
      week
        from /no-such-office/inbox (doesn't exist yet)
        to   /no-such-office/vault (doesn't exist yet)

    WHERE A FILE IN EACH REGION WOULD TRAVEL (3)
      /no-such-office/inbox (doesn't exist yet)
        written by upload
        -> /no-such-office/vault/sample.txt  [week]
      /no-such-office/tablet (doesn't exist yet)
        -> /no-such-office/inbox/sample.txt  [upload]
      /no-such-office/vault (doesn't exist yet)
        written by week
        stays here

    NOT SURVEYED (1)
      a file in /no-such-office/tablet has too many copies to follow (see --limit)

    2 jobs: 0 loops, 0 shared destinations, 0 regions copied repeatedly, 0 not covered.
    Some sources are away.
    The survey is incomplete, so there may be more.

    """)
}

test "a trip back is told by the shortest route, though a longer one is listed first"
    with scenarios {
  list = `
    {"jobs": [
      {"name": "pack", "source": "/no-such-office/office",
       "destination": "/no-such-office/laptop", "removable_source": true},
      {"name": "night", "source": "/no-such-office/office", "destination": "/no-such-office/nas",
       "removable_source": true},
      {"name": "unpack", "source": "/no-such-office/laptop",
       "destination": "/no-such-office/field"},
      {"name": "out", "source": "/no-such-office/nas", "destination": "/no-such-office/field"},
      {"name": "in", "source": "/no-such-office/field", "destination": "/no-such-office/nas"}]}
    `
  expect_report(list, exit_code: 1, report: """
    JOBS (5)
      pack
        from /no-such-office/office (away)
        to   /no-such-office/laptop (doesn't exist yet)
      night
        from /no-such-office/office (away)
        to   /no-such-office/nas (doesn't exist yet)
      unpack
        from /no-such-office/laptop (doesn't exist yet)
        to   /no-such-office/field (doesn't exist yet)
      out
        from /no-such-office/nas (doesn't exist yet)
        to   /no-such-office/field (doesn't exist yet)
      in
        from /no-such-office/field (doesn't exist yet)
        to   /no-such-office/nas (doesn't exist yet)

    WHERE A FILE IN EACH REGION WOULD TRAVEL (4)
      /no-such-office/field (doesn't exist yet)
        written by unpack, out
        -> /no-such-office/nas/sample.txt  [in]
           -> /no-such-office/field/sample.txt  [out], back where it was
      /no-such-office/laptop (doesn't exist yet)
        written by pack
        -> /no-such-office/field/sample.txt  [unpack]
           -> /no-such-office/nas/sample.txt  [in]
              -> /no-such-office/field/sample.txt  [out], back where it was
      /no-such-office/nas (doesn't exist yet)
        written by night, in
        -> /no-such-office/field/sample.txt  [out]
           -> /no-such-office/nas/sample.txt  [in], back where it was
      /no-such-office/office (doesn't exist yet)
        -> /no-such-office/laptop/sample.txt  [pack]
           -> /no-such-office/field/sample.txt  [unpack]
              -> /no-such-office/nas/sample.txt  [in], back where it was
        -> /no-such-office/nas/sample.txt  [night]
           -> /no-such-office/field/sample.txt  [out], where another route puts it too

    DATA COPIED REPEATEDLY (2)
      /no-such-office/laptop (doesn't exist yet)
        copied 2 times, by unpack, in
      /no-such-office/office (doesn't exist yet)
        copied 4 times, by pack, unpack, night, out

    DESTINATIONS WITH TWO WRITERS (2)
      /no-such-office/field
        /no-such-office/laptop/sample.txt -> /no-such-office/field/sample.txt  [unpack]
        /no-such-office/nas/sample.txt -> /no-such-office/field/sample.txt  [out]
      /no-such-office/nas
        /no-such-office/office/sample.txt -> /no-such-office/nas/sample.txt  [night]
        /no-such-office/field/sample.txt -> /no-such-office/nas/sample.txt  [in]

    5 jobs: 0 loops, 2 shared destinations, 2 regions copied repeatedly, 0 not covered.
    Some sources are away.

    """)
}

test "an entry for four copies holds, though the longer route to a sync is listed first"
    with scenarios {
  list = `
    {"jobs": [
      {"name": "pack", "source": "/no-such-office/office",
       "destination": "/no-such-office/laptop", "removable_source": true},
      {"name": "night", "source": "/no-such-office/office", "destination": "/no-such-office/nas",
       "removable_source": true},
      {"name": "unpack", "source": "/no-such-office/laptop",
       "destination": "/no-such-office/field"},
      {"name": "out", "source": "/no-such-office/nas", "destination": "/no-such-office/field"},
      {"name": "in", "source": "/no-such-office/field", "destination": "/no-such-office/nas"}],
     "accept": [
      {"kind": "repeated", "folder": "/no-such-office/office", "times": 4, "jobs": ["night",
       "pack", "unpack", "out"], "why": "field copies"},
      {"kind": "repeated", "folder": "/no-such-office/laptop", "times": 2,
       "why": "field copies"},
      {"kind": "shared", "folder": "/no-such-office", "jobs": ["night", "unpack", "out", "in"],
       "why": "two-way sync"}]}
    `
  expect_report(list, exit_code: 0, report: """
    JOBS (5)
      pack
        from /no-such-office/office (away)
        to   /no-such-office/laptop (doesn't exist yet)
      night
        from /no-such-office/office (away)
        to   /no-such-office/nas (doesn't exist yet)
      unpack
        from /no-such-office/laptop (doesn't exist yet)
        to   /no-such-office/field (doesn't exist yet)
      out
        from /no-such-office/nas (doesn't exist yet)
        to   /no-such-office/field (doesn't exist yet)
      in
        from /no-such-office/field (doesn't exist yet)
        to   /no-such-office/nas (doesn't exist yet)

    WHERE A FILE IN EACH REGION WOULD TRAVEL (4)
      /no-such-office/field (doesn't exist yet)
        written by unpack, out
        -> /no-such-office/nas/sample.txt  [in]
           -> /no-such-office/field/sample.txt  [out], back where it was
      /no-such-office/laptop (doesn't exist yet)
        written by pack
        -> /no-such-office/field/sample.txt  [unpack]
           -> /no-such-office/nas/sample.txt  [in]
              -> /no-such-office/field/sample.txt  [out], back where it was
      /no-such-office/nas (doesn't exist yet)
        written by night, in
        -> /no-such-office/field/sample.txt  [out]
           -> /no-such-office/nas/sample.txt  [in], back where it was
      /no-such-office/office (doesn't exist yet)
        -> /no-such-office/laptop/sample.txt  [pack]
           -> /no-such-office/field/sample.txt  [unpack]
              -> /no-such-office/nas/sample.txt  [in], back where it was
        -> /no-such-office/nas/sample.txt  [night]
           -> /no-such-office/field/sample.txt  [out], where another route puts it too

    ACCEPTED (3)
      repeated /no-such-office/office: field copies
        1 region
      repeated /no-such-office/laptop: field copies
        1 region
      shared /no-such-office: two-way sync
        2 pairs

    5 jobs: 0 loops, 0 shared destinations, 0 regions copied repeatedly, 0 not covered.
    Accepted findings aren't counted.
    Some sources are away.

    """)
}

test "two sides of a sync that get the file at once both copy it on" with scenarios {
  list = `
    {"jobs": [
      {"name": "night", "source": "/no-such-office/office", "destination": "/no-such-office/nas",
       "removable_source": true},
      {"name": "pack", "source": "/no-such-office/office",
       "destination": "/no-such-office/field", "removable_source": true},
      {"name": "out", "source": "/no-such-office/nas", "destination": "/no-such-office/field"},
      {"name": "in", "source": "/no-such-office/field", "destination": "/no-such-office/nas"}]}
    `
  expect_report(list, exit_code: 1, report: """
    JOBS (4)
      night
        from /no-such-office/office (away)
        to   /no-such-office/nas (doesn't exist yet)
      pack
        from /no-such-office/office (away)
        to   /no-such-office/field (doesn't exist yet)
      out
        from /no-such-office/nas (doesn't exist yet)
        to   /no-such-office/field (doesn't exist yet)
      in
        from /no-such-office/field (doesn't exist yet)
        to   /no-such-office/nas (doesn't exist yet)

    WHERE A FILE IN EACH REGION WOULD TRAVEL (3)
      /no-such-office/field (doesn't exist yet)
        written by pack, out
        -> /no-such-office/nas/sample.txt  [in]
           -> /no-such-office/field/sample.txt  [out], back where it was
      /no-such-office/nas (doesn't exist yet)
        written by night, in
        -> /no-such-office/field/sample.txt  [out]
           -> /no-such-office/nas/sample.txt  [in], back where it was
      /no-such-office/office (doesn't exist yet)
        -> /no-such-office/nas/sample.txt  [night]
           -> /no-such-office/field/sample.txt  [out], where another route puts it too
        -> /no-such-office/field/sample.txt  [pack]
           -> /no-such-office/nas/sample.txt  [in], where another route puts it too

    DATA COPIED REPEATEDLY (1)
      /no-such-office/office (doesn't exist yet)
        copied 4 times, by night, out, pack, in

    DESTINATIONS WITH TWO WRITERS (2)
      /no-such-office/field
        /no-such-office/office/sample.txt -> /no-such-office/field/sample.txt  [pack]
        /no-such-office/nas/sample.txt -> /no-such-office/field/sample.txt  [out]
      /no-such-office/nas
        /no-such-office/office/sample.txt -> /no-such-office/nas/sample.txt  [night]
        /no-such-office/field/sample.txt -> /no-such-office/nas/sample.txt  [in]

    4 jobs: 0 loops, 2 shared destinations, 1 region copied repeatedly, 0 not covered.
    Some sources are away.

    """)
}

test "an office is copied four times, whichever job comes first" with scenarios {
  ends = [
    ("night", "office", "nas"),
    ("pack", "office", "laptop"),
    ("unpack", "laptop", "field"),
    ("out", "nas", "field"),
    ("in", "field", "nas"),
  ]

  first = each(0..5)
  jobs = (ends[first..] + ends[..first]).map(((name, source, destination)) => {
    json.object().put("name", name).put("source", source).put("destination", destination).finish()
  })

  with_disk(list_of(jobs.map(job => job[..])), ["office/a.csv"], () => {
    found = run_command("jobs.json")
    expect found.stdout.contains("  /here/office (1 file in 1 folder)\n    copied 4 times, by ")
  })
}
