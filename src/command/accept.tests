// What entries of `accept` take out of the report, and what they leave in.
import json
import server/scenarios { run_command }
import ../main { expect_ending, expect_json, expect_report, list_of, with_disk }
import ../report { Report }
import ./cover { upload, uploaded }

const night =
  `{"name": "night", "source": "office", "destination": "nas", "exclude": ["*.tmp", "cache/"]}`

const week = `{"name": "week", "source": "nas", "destination": "vault"}`
const office: List<Str> = ["office/plot.csv", "office/x.tmp", "office/cache/tile.png"]

// A list that accepts a second backup of `folder`, and the scratch files there.
fn office_list(jobs: [Str], folder: Str = "office") -> Text {
  list_of(jobs, accept: [
    `{"kind": "repeated", "folder": "FOLDER", "times": 2, "why": "second backup"}`,
    `{"kind": "uncovered", "folder": "FOLDER", "match": ["*.tmp", "cache/"], "why": "scratch"}`,
  ]).replace("FOLDER", folder)
}

test "a sound office ends with 0, however its entries spell it" with scenarios {
  list = office_list([night, week], folder: each("office", "alias"))
  with_disk(list, office + ["alias -> office"], () => {
    expect_ending(0, """
      ACCEPTED (2)
        repeated /here/office: second backup
          1 region
        uncovered /here/office: scratch
          1 region, 1 file

      2 jobs: 0 loops, 0 shared destinations, 0 regions copied repeatedly, 0 not covered.
      Accepted findings aren't counted.

      """)
  })
}

test "an entry for scratch files is no finding once they're gone" with scenarios {
  with_disk(office_list([night, week]), ["office/plot.csv"], () => {
    expect_ending(0, """
      ACCEPTED (2)
        repeated /here/office: second backup
          1 region
        uncovered /here/office: scratch
          nothing found

      2 jobs: 0 loops, 0 shared destinations, 0 regions copied repeatedly, 0 not covered.
      Accepted findings aren't counted.

      """)
  })
}

test "a second backup that has stopped is a finding" with scenarios {
  with_disk(office_list([night]), office, () => {
    expect_ending(1, """
      ACCEPTED (2)
        repeated /here/office: second backup
          nothing found
        uncovered /here/office: scratch
          1 region, 1 file

      1 job: 0 loops, 0 shared destinations, 0 regions copied repeatedly, 0 not covered.
      Accepted findings aren't counted.
      Some entries accept nothing.

      """)
  })
}

test "a file that an entry doesn't match stays listed, as does a region whose files only happen to"
    with scenarios {
  jobs = [night.replace(`"cache/"`, `"cache/", "*.bak", "old/"`)[..], week]
  with_disk(office_list(jobs), office + ["office/y.bak", "office/old/z.tmp"], () => {
    expect_ending(1, """
      ACCEPTED (2)
        repeated /here/office: second backup
          1 region
        uncovered /here/office: scratch
          1 region, 1 file

      REGIONS THAT NO JOB COVERS (2)
        /here/office, only 1 file excluded by name
          /here/office/y.bak
        /here/office/old (files not counted)
          excluded by night

      2 jobs: 0 loops, 0 shared destinations, 0 regions copied repeatedly, 2 not covered.
      Accepted findings aren't counted.

      """)
  })
}

test "an entry doesn't reach through a link in its folder" with scenarios {
  scans = `{"name": "scans", "source": "scans", "destination": "nas/scans"}`
  jobs = [night.replace(`"cache/"`, `"cache/", "/scans"`)[..], week, scans]
  with_disk(office_list(jobs), office + ["scans/permit.pdf", "office/scanned -> ../scans"], () => {
    expect_ending(1, """
      ACCEPTED (2)
        repeated /here/office: second backup
          1 region
        uncovered /here/office: scratch
          1 region, 1 file

      DATA COPIED REPEATEDLY (1)
        /here/scans (1 file in 1 folder)
          copied 2 times, by scans, week

      3 jobs: 0 loops, 0 shared destinations, 1 region copied repeatedly, 0 not covered.
      Accepted findings aren't counted.

      """)
  })
}

test "a file with no original can be accepted, and a region only from its top" with scenarios {
  list = list_of([upload], survey: ["office"], accept: [
    `{"kind": "uncovered", "folder": "office", "match": ["/permit.pdf"], "why": "on paper"}`,
    `{"kind": "uncovered", "folder": "FOLDER", "why": "archived"}`,
  ])

  (folder, exit_code, ending) = each(
    (
      "office/old/2019",
      u8(1),
      """
            nothing found

        REGIONS THAT NO JOB COVERS (1)
          /here/office/old (1 file in 2 folders)

        1 job: 0 loops, 0 shared destinations, 0 regions copied repeatedly, 1 not covered.
        """,
    ),
    (
      "office/old",
      0,
      """
            1 region

        1 job: 0 loops, 0 shared destinations, 0 regions copied repeatedly, 0 not covered.
        """,
    ),
  )

  tree = uploaded + ["office/permit.pdf", "office/old/2019/a.pdf"]
  with_disk(list.replace("FOLDER", folder), tree, () => {
    expect_ending(exit_code, """
      ACCEPTED (2)
        uncovered /here/office: on paper
          1 file
        uncovered /here/{folder}: archived
      {ending}
      Accepted findings aren't counted.

      """)
  })
}

test "--json moves accepted files to their entries, in the report's order" with scenarios {
  list = list_of([upload], survey: ["office"], accept: [
    `{"kind": "uncovered", "folder": "office", "match": ["a.*", "x.tmp", "old/"], "why": "one\ntwo"}`,
    `{"kind": "uncovered", "folder": "office/a.pdf", "why": "no folder"}`,
  ])

  files = ["office/a.pdf", "office/b.pdf", "office/x.tmp", "office/y.tmp", "office/old/c.pdf"]
  with_disk(list, uploaded + files, () => {
    report = json.decode<Report>(run_command("--json jobs.json").stdout)
    (top, old_files) = (report.regions[0], report.regions[1])
    expect top.left_out == ["/here/office/y.tmp"] and top.no_original == ["/here/office/b.pdf"]
    expect top.file_count == 5 and not top.is_accepted
    expect old_files.is_uncovered and old_files.is_accepted
    expect report.accepted.map(it => (it.folder, it.why, it.regions, it.files)) == [
      (
        "/here/office",
        `one\x0atwo`,
        ["/here/office/old"],
        ["/here/office/x.tmp", "/here/office/a.pdf"],
      ),
      ("office/a.pdf", "no folder", [], []),
    ]
  })
}

test "each entry counts the repeated regions that it accepts, and the others stay listed"
    with scenarios {
  list = `
    {"jobs": [
      {"name": "night", "source": "/no-such-office/plots", "destination": "/no-such-office/nas/plots"},
      {"name": "old", "source": "/no-such-office/plots-old", "destination": "/no-such-office/nas/old"},
      {"name": "week", "source": "/no-such-office/nas", "destination": "/no-such-office/vault"}],
     "accept": [
      {"kind": "repeated", "folder": "/no-such-office/plots", "times": 2, "why": "second backup"},
      {"kind": "repeated", "folder": "/no-such-office", "times": 5, "jobs": ["week", "night"],
       "why": "the usual way"},
      {"kind": "uncovered", "folder": "/no-such-office/plots", "match": ["*.tmp"],
       "why": "scratch"}]}
    `
  expect_report(list, exit_code: 1, report: """
    JOBS (3)
      night
        from /no-such-office/plots (doesn't exist yet)
        to   /no-such-office/nas/plots (doesn't exist yet)
      old
        from /no-such-office/plots-old (doesn't exist yet)
        to   /no-such-office/nas/old (doesn't exist yet)
      week
        from /no-such-office/nas (doesn't exist yet)
        to   /no-such-office/vault (doesn't exist yet)

    WHERE A FILE IN EACH REGION WOULD TRAVEL (6)
      /no-such-office/nas (doesn't exist yet)
        -> /no-such-office/vault/sample.txt  [week]
      /no-such-office/nas/old (doesn't exist yet)
        written by old
        -> /no-such-office/vault/old/sample.txt  [week]
      /no-such-office/nas/plots (doesn't exist yet)
        written by night
        -> /no-such-office/vault/plots/sample.txt  [week]
      /no-such-office/plots (doesn't exist yet)
        -> /no-such-office/nas/plots/sample.txt  [night]
           -> /no-such-office/vault/plots/sample.txt  [week]
      /no-such-office/plots-old (doesn't exist yet)
        -> /no-such-office/nas/old/sample.txt  [old]
           -> /no-such-office/vault/old/sample.txt  [week]
      /no-such-office/vault (doesn't exist yet)
        written by week
        stays here

    ACCEPTED (3)
      repeated /no-such-office/plots: second backup
        1 region
      repeated /no-such-office: the usual way
        1 region
      uncovered /no-such-office/plots: scratch
        nothing found

    DATA COPIED REPEATEDLY (1)
      /no-such-office/plots-old (doesn't exist yet)
        copied 2 times, by old, week

    JOBS THAT COPY NOTHING (3)
      job night: its source /no-such-office/plots doesn't exist
      job old: its source /no-such-office/plots-old doesn't exist
      job week: its source /no-such-office/nas doesn't exist

    3 jobs: 0 loops, 0 shared destinations, 1 region copied repeatedly, 0 not covered.
    Accepted findings aren't counted.
    Some jobs copy nothing.

    """)
}

test "a copy or a job beyond an entry is reported, and entries don't add up" with scenarios {
  list = `
    {"jobs": [
      {"name": "night", "source": "/no-such-office/plots", "destination": "/no-such-office/nas"},
      {"name": "week", "source": "/no-such-office/nas", "destination": "/no-such-office/vault"},
      {"name": "stray", "source": "/no-such-office/plots", "destination": "/no-such-office/usb"}],
     "accept": [
      {"kind": "repeated", "folder": "/no-such-office/plots", "times": 2, "why": "second backup"},
      {"kind": "repeated", "folder": "/no-such-office/plots", "times": 3, "jobs": ["night", "week"],
       "why": "by these two"},
      {"kind": "repeated", "folder": "/no-such-office/plots", "times": 3, "jobs": ["night", "stray"],
       "why": "or these two"}]}
    `
  expect_report(list, exit_code: 1, report: """
    JOBS (3)
      night
        from /no-such-office/plots (doesn't exist yet)
        to   /no-such-office/nas (doesn't exist yet)
      week
        from /no-such-office/nas (doesn't exist yet)
        to   /no-such-office/vault (doesn't exist yet)
      stray
        from /no-such-office/plots (doesn't exist yet)
        to   /no-such-office/usb (doesn't exist yet)

    WHERE A FILE IN EACH REGION WOULD TRAVEL (4)
      /no-such-office/nas (doesn't exist yet)
        written by night
        -> /no-such-office/vault/sample.txt  [week]
      /no-such-office/plots (doesn't exist yet)
        -> /no-such-office/nas/sample.txt  [night]
           -> /no-such-office/vault/sample.txt  [week]
        -> /no-such-office/usb/sample.txt  [stray]
      /no-such-office/usb (doesn't exist yet)
        written by stray
        stays here
      /no-such-office/vault (doesn't exist yet)
        written by week
        stays here

    ACCEPTED (3)
      repeated /no-such-office/plots: second backup
        nothing found
      repeated /no-such-office/plots: by these two
        nothing found
      repeated /no-such-office/plots: or these two
        nothing found

    DATA COPIED REPEATEDLY (1)
      /no-such-office/plots (doesn't exist yet)
        copied 3 times, by night, week, stray

    JOBS THAT COPY NOTHING (3)
      job night: its source /no-such-office/plots doesn't exist
      job week: its source /no-such-office/nas doesn't exist
      job stray: its source /no-such-office/plots doesn't exist

    3 jobs: 0 loops, 0 shared destinations, 1 region copied repeatedly, 0 not covered.
    Some entries accept nothing.
    Some jobs copy nothing.

    """)
}

test "for an entry, a trip back counts neither as a copy nor as a job" with scenarios {
  list = `
    {"jobs": [
      {"name": "out", "source": "/no-such-office/plots", "destination": "/no-such-office/tablets"},
      {"name": "in", "source": "/no-such-office/tablets", "destination": "/no-such-office/plots"},
      {"name": "night", "source": "/no-such-office/plots", "destination": "/no-such-office/nas"}],
     "accept": [
      {"kind": "repeated", "folder": "/no-such-office", "times": 2, "jobs": ["out", "night"],
       "why": "field copy and backup"}]}
    `
  expect_report(list, exit_code: 1, report: """
    JOBS (3)
      out
        from /no-such-office/plots (doesn't exist yet)
        to   /no-such-office/tablets (doesn't exist yet)
      in
        from /no-such-office/tablets (doesn't exist yet)
        to   /no-such-office/plots (doesn't exist yet)
      night
        from /no-such-office/plots (doesn't exist yet)
        to   /no-such-office/nas (doesn't exist yet)

    WHERE A FILE IN EACH REGION WOULD TRAVEL (3)
      /no-such-office/nas (doesn't exist yet)
        written by night
        stays here
      /no-such-office/plots (doesn't exist yet)
        written by in
        -> /no-such-office/tablets/sample.txt  [out]
           -> /no-such-office/plots/sample.txt  [in], back where it was
        -> /no-such-office/nas/sample.txt  [night]
      /no-such-office/tablets (doesn't exist yet)
        written by out
        -> /no-such-office/plots/sample.txt  [in]
           -> /no-such-office/tablets/sample.txt  [out], back where it was
           -> /no-such-office/nas/sample.txt  [night]

    ACCEPTED (1)
      repeated /no-such-office: field copy and backup
        1 region

    DATA COPIED REPEATEDLY (1)
      /no-such-office/tablets (doesn't exist yet)
        copied 2 times, by in, night

    JOBS THAT COPY NOTHING (3)
      job out: its source /no-such-office/plots doesn't exist
      job in: its source /no-such-office/tablets doesn't exist
      job night: its source /no-such-office/plots doesn't exist

    3 jobs: 0 loops, 0 shared destinations, 1 region copied repeatedly, 0 not covered.
    Accepted findings aren't counted.
    Some jobs copy nothing.

    """)
}

test "an endless journey is never accepted" with scenarios {
  list = `
    {"jobs": [
      {"name": "out", "source": "/no-such-office/plots", "destination": "/no-such-office/nas"},
      {"name": "in", "source": "/no-such-office/nas", "destination": "/no-such-office/plots/in"}],
     "accept": [
      {"kind": "repeated", "folder": "/no-such-office", "times": 1000, "why": "anything goes"}]}
    `
  expect_report(list, exit_code: 1, report: """
    JOBS (2)
      out
        from /no-such-office/plots (doesn't exist yet)
        to   /no-such-office/nas (doesn't exist yet)
      in
        from /no-such-office/nas (doesn't exist yet)
        to   /no-such-office/plots/in (doesn't exist yet)

    WHERE A FILE IN EACH REGION WOULD TRAVEL (3)
      /no-such-office/nas (doesn't exist yet)
        written by out
        -> /no-such-office/plots/in/sample.txt  [in]
           -> /no-such-office/nas/in/sample.txt  [out]
              -> /no-such-office/plots/in/in/sample.txt  [in], and on without end
      /no-such-office/plots (doesn't exist yet)
        -> /no-such-office/nas/sample.txt  [out]
           -> /no-such-office/plots/in/sample.txt  [in]
              -> /no-such-office/nas/in/sample.txt  [out], and on without end
      /no-such-office/plots/in (doesn't exist yet)
        written by in
        -> /no-such-office/nas/in/sample.txt  [out]
           -> /no-such-office/plots/in/in/sample.txt  [in]
              -> /no-such-office/nas/in/in/sample.txt  [out], and on without end

    ACCEPTED (1)
      repeated /no-such-office: anything goes
        nothing found

    DATA COPIED REPEATEDLY (3)
      /no-such-office/nas (doesn't exist yet)
        copied without end, by in, out
      /no-such-office/plots (doesn't exist yet)
        copied without end, by out, in
      /no-such-office/plots/in (doesn't exist yet)
        copied without end, by out, in

    JOBS THAT COPY NOTHING (2)
      job out: its source /no-such-office/plots doesn't exist
      job in: its source /no-such-office/nas doesn't exist

    LOOPS THAT NEST COPIES EVER DEEPER (1)
      out, then in
        /no-such-office/plots/sample.txt
        -> /no-such-office/nas/sample.txt  [out]
        -> /no-such-office/plots/in/sample.txt  [in]
        and around again, deeper each time

    2 jobs: 1 loop, 0 shared destinations, 3 regions copied repeatedly, 0 not covered.
    Some entries accept nothing.
    Some jobs copy nothing.

    """)
}

test "a pair of writers is accepted where it's meant, and a third writer isn't" with scenarios {
  list = `
    {"jobs": [
      {"name": "a", "source": "/no-such-office/tablet-a", "destination": "/no-such-office/inbox"},
      {"name": "b", "source": "/no-such-office/tablet-b", "destination": "/no-such-office/inbox"},
      {"name": "c", "source": "/no-such-office/scans", "destination": "/no-such-office/inbox"}],
     "accept": [
      {"kind": "shared", "folder": "/no-such-office/inbox", "jobs": ["b", "a"], "why": "uploads"},
      {"kind": "shared", "folder": "/no-such-office/inbox/pdf", "jobs": ["b", "c"],
       "why": "scanned forms"}]}
    `
  expect_report(list, exit_code: 1, report: """
    JOBS (3)
      a
        from /no-such-office/tablet-a (doesn't exist yet)
        to   /no-such-office/inbox (doesn't exist yet)
      b
        from /no-such-office/tablet-b (doesn't exist yet)
        to   /no-such-office/inbox (doesn't exist yet)
      c
        from /no-such-office/scans (doesn't exist yet)
        to   /no-such-office/inbox (doesn't exist yet)

    WHERE A FILE IN EACH REGION WOULD TRAVEL (4)
      /no-such-office/inbox (doesn't exist yet)
        written by a, b, c
        stays here
      /no-such-office/scans (doesn't exist yet)
        -> /no-such-office/inbox/sample.txt  [c]
      /no-such-office/tablet-a (doesn't exist yet)
        -> /no-such-office/inbox/sample.txt  [a]
      /no-such-office/tablet-b (doesn't exist yet)
        -> /no-such-office/inbox/sample.txt  [b]

    ACCEPTED (2)
      shared /no-such-office/inbox: uploads
        1 pair
      shared /no-such-office/inbox/pdf: scanned forms
        nothing found

    JOBS THAT COPY NOTHING (3)
      job a: its source /no-such-office/tablet-a doesn't exist
      job b: its source /no-such-office/tablet-b doesn't exist
      job c: its source /no-such-office/scans doesn't exist

    DESTINATIONS WITH TWO WRITERS (2)
      /no-such-office/inbox
        /no-such-office/tablet-a/sample.txt -> /no-such-office/inbox/sample.txt  [a]
        /no-such-office/scans/sample.txt -> /no-such-office/inbox/sample.txt  [c]
      /no-such-office/inbox
        /no-such-office/tablet-b/sample.txt -> /no-such-office/inbox/sample.txt  [b]
        /no-such-office/scans/sample.txt -> /no-such-office/inbox/sample.txt  [c]

    3 jobs: 0 loops, 2 shared destinations, 0 regions copied repeatedly, 0 not covered.
    Accepted findings aren't counted.
    Some entries accept nothing.
    Some jobs copy nothing.

    """)
}

test "--json moves an accepted pair to its entry, and marks an accepted region" with scenarios {
  list = `
    {"jobs": [
      {"name": "a", "source": "/no-such-office/plots", "destination": "/no-such-office/nas"},
      {"name": "b", "source": "/no-such-office/plots", "destination": "/no-such-office/nas"}],
     "accept": [
      {"kind": "shared", "folder": "/no-such-office/nas", "jobs": ["a", "b"],
       "why": "noon and night"},
      {"kind": "repeated", "folder": "/no-such-office/plots", "times": 2, "why": "twice a day"}]}
    `
  expect_json(list, exit_code: 1, report: `
    {"jobs": [{"name": "a", "source": {"written": "/no-such-office/plots", "real":
    "/no-such-office/plots", "exists": false, "links": []}, "destination": {"written":
    "/no-such-office/nas", "real": "/no-such-office/nas", "exists": false, "links": []},
    "is_away": false}, {"name": "b", "source": {"written": "/no-such-office/plots", "real":
    "/no-such-office/plots", "exists": false, "links": []}, "destination": {"written":
    "/no-such-office/nas", "real": "/no-such-office/nas", "exists": false, "links": []},
    "is_away": false}],
    "loops": [], "shared_destinations": [], "regions": [{"folder": "/no-such-office/nas",
    "exists": false, "is_one_folder": false, "folder_count": 0, "file_count": 0,
    "is_fully_counted": true, "written_by": ["a", "b"], "excluded_by": [], "is_uncovered":
    false, "is_accepted": false, "left_out": [], "no_original": [], "copy_count": 0,
    "is_endless": false, "is_cut_short": false, "copies": []}, {"folder":
    "/no-such-office/plots", "exists": false, "is_one_folder": false, "folder_count": 0,
    "file_count": 0, "is_fully_counted": true, "written_by": [], "excluded_by": [],
    "is_uncovered": false, "is_accepted": true, "left_out": [], "no_original": [], "copy_count":
    2, "is_endless": false, "is_cut_short": false, "copies": [{"job": "a", "from":
    "/no-such-office/plots/sample.txt", "to": "/no-such-office/nas/sample.txt", "generation": 1,
    "outcome": "fresh"}, {"job": "b", "from": "/no-such-office/plots/sample.txt", "to":
    "/no-such-office/nas/sample.txt", "generation": 1, "outcome": "again"}]}], "idle": ["job a:
    its source /no-such-office/plots doesn't exist", "job b: its source /no-such-office/plots
    doesn't exist"], "gaps": [], "accepted": [{"kind": "shared", "folder":
    "/no-such-office/nas", "why": "noon and night", "regions": [], "files": [], "pairs":
    [{"folder": "/no-such-office/nas", "writers": [{"job": "a", "from":
    "/no-such-office/plots/sample.txt", "to": "/no-such-office/nas/sample.txt"}, {"job": "b",
    "from": "/no-such-office/plots/sample.txt", "to": "/no-such-office/nas/sample.txt"}]}]},
    {"kind": "repeated", "folder": "/no-such-office/plots", "why": "twice a day", "regions":
    ["/no-such-office/plots"], "files": [], "pairs": []}]}
    `)
}
