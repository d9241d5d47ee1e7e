// What the command says of a job whose source is unplugged.
import server/scenarios { run_command, write_file }
import ../main { expect_ending, expect_json, expect_report, with_disk }

const tablet_list = `
  {"survey": ["office"],
   "jobs": [{"name": "night", "source": "office", "destination": "nas"},
            {"name": "upload", "source": "tablet", "removable_source": true,
             "destination": "office/inbox"}],
   "accept": [{"kind": "repeated", "folder": "tablet", "times": 2, "why": "uploads"}]}
  `

const unplugged: List<Str> = [
  "office/plot.csv",
  "office/inbox/a.csv",
  "media/",
  "tablet -> media/TABLET",
]

test "a job that's marked as removable is away if it has no source, and that's no finding"
    with scenarios {
  list = `
    {"jobs": [
      {"name": "upload", "source": "/no-such-office/tablet", "destination": "/no-such-office/nas/inbox",
       "removable_source": true}]}
    `
  expect_report(list, exit_code: 0, report: """
    JOBS (1)
      upload
        from /no-such-office/tablet (away)
        to   /no-such-office/nas/inbox (doesn't exist yet)

    WHERE A FILE IN EACH REGION WOULD TRAVEL (2)
      /no-such-office/nas/inbox (doesn't exist yet)
        written by upload
        stays here
      /no-such-office/tablet (doesn't exist yet)
        -> /no-such-office/nas/inbox/sample.txt  [upload]

    1 job: 0 loops, 0 shared destinations, 0 regions copied repeatedly, 0 not covered.
    Some sources are away.

    """)
}

test "marking a job as removable doesn't make its source for another job" with scenarios {
  list = `
    {"jobs": [
      {"name": "upload", "source": "/no-such-office/tablet", "destination": "/no-such-office/inbox",
       "removable_source": true},
      {"name": "spare", "source": "/no-such-office/tablet", "destination": "/no-such-office/usb",
       "removable_source": false}]}
    `
  expect_report(list, exit_code: 1, report: """
    JOBS (2)
      upload
        from /no-such-office/tablet (away)
        to   /no-such-office/inbox (doesn't exist yet)
      spare
        from /no-such-office/tablet (doesn't exist yet)
        to   /no-such-office/usb (doesn't exist yet)

    WHERE A FILE IN EACH REGION WOULD TRAVEL (3)
      /no-such-office/inbox (doesn't exist yet)
        written by upload
        stays here
      /no-such-office/tablet (doesn't exist yet)
        -> /no-such-office/inbox/sample.txt  [upload]
        -> /no-such-office/usb/sample.txt  [spare]
      /no-such-office/usb (doesn't exist yet)
        written by spare
        stays here

    DATA COPIED REPEATEDLY (1)
      /no-such-office/tablet (doesn't exist yet)
        copied 2 times, by upload, spare

    JOBS THAT COPY NOTHING (1)
      job spare: its source /no-such-office/tablet doesn't exist

    2 jobs: 0 loops, 0 shared destinations, 1 region copied repeatedly, 0 not covered.
    Some sources are away.
    Some jobs copy nothing.

    """)
}

test "two away jobs are still two writers" with scenarios {
  list = `
    {"jobs": [
      {"name": "a", "source": "/no-such-office/tablet-a", "destination": "/no-such-office/inbox",
       "removable_source": true},
      {"name": "b", "source": "/no-such-office/tablet-b", "destination": "/no-such-office/inbox",
       "removable_source": true}]}
    `
  expect_report(list, exit_code: 1, report: """
    JOBS (2)
      a
        from /no-such-office/tablet-a (away)
        to   /no-such-office/inbox (doesn't exist yet)
      b
        from /no-such-office/tablet-b (away)
        to   /no-such-office/inbox (doesn't exist yet)

    WHERE A FILE IN EACH REGION WOULD TRAVEL (3)
      /no-such-office/inbox (doesn't exist yet)
        written by a, b
        stays here
      /no-such-office/tablet-a (doesn't exist yet)
        -> /no-such-office/inbox/sample.txt  [a]
      /no-such-office/tablet-b (doesn't exist yet)
        -> /no-such-office/inbox/sample.txt  [b]

    DESTINATIONS WITH TWO WRITERS (1)
      /no-such-office/inbox
        /no-such-office/tablet-a/sample.txt -> /no-such-office/inbox/sample.txt  [a]
        /no-such-office/tablet-b/sample.txt -> /no-such-office/inbox/sample.txt  [b]

    2 jobs: 0 loops, 1 shared destination, 0 regions copied repeatedly, 0 not covered.
    Some sources are away.

    """)
}

test "an away job makes the folders above its destination" with scenarios {
  list = `
    {"jobs": [
      {"name": "week", "source": "/no-such-office/nas", "destination": "/no-such-office/vault"},
      {"name": "upload", "source": "/no-such-office/tablet", "destination": "/no-such-office/nas/inbox",
       "removable_source": true}],
     "accept": [
      {"kind": "repeated", "folder": "/no-such-office/tablet", "times": 2,
       "why": "second backup"}]}
    `
  expect_report(list, exit_code: 0, report: """
    JOBS (2)
      week
        from /no-such-office/nas (doesn't exist yet)
        to   /no-such-office/vault (doesn't exist yet)
      upload
        from /no-such-office/tablet (away)
        to   /no-such-office/nas/inbox (doesn't exist yet)

    WHERE A FILE IN EACH REGION WOULD TRAVEL (4)
      /no-such-office/nas (doesn't exist yet)
        -> /no-such-office/vault/sample.txt  [week]
      /no-such-office/nas/inbox (doesn't exist yet)
        written by upload
        -> /no-such-office/vault/inbox/sample.txt  [week]
      /no-such-office/tablet (doesn't exist yet)
        -> /no-such-office/nas/inbox/sample.txt  [upload]
           -> /no-such-office/vault/inbox/sample.txt  [week]
      /no-such-office/vault (doesn't exist yet)
        written by week
        stays here

    ACCEPTED (1)
      repeated /no-such-office/tablet: second backup
        1 region

    2 jobs: 0 loops, 0 shared destinations, 0 regions copied repeatedly, 0 not covered.
    Accepted findings aren't counted.
    Some sources are away.

    """)
}

test "an away job makes no folder below its destination" with scenarios {
  list = `
    {"jobs": [
      {"name": "upload", "source": "/no-such-office/tablet", "destination": "/no-such-office/inbox",
       "removable_source": true},
      {"name": "sort", "source": "/no-such-office/inbox/photos", "destination": "/no-such-office/photos"}]}
    `
  expect_report(list, exit_code: 1, report: """
    JOBS (2)
      upload
        from /no-such-office/tablet (away)
        to   /no-such-office/inbox (doesn't exist yet)
      sort
        from /no-such-office/inbox/photos (doesn't exist yet)
        to   /no-such-office/photos (doesn't exist yet)

    WHERE A FILE IN EACH REGION WOULD TRAVEL (4)
      /no-such-office/inbox (doesn't exist yet)
        written by upload
        stays here
      /no-such-office/inbox/photos (doesn't exist yet)
        written by upload
        -> /no-such-office/photos/sample.txt  [sort]
      /no-such-office/photos (doesn't exist yet)
        written by sort
        stays here
      /no-such-office/tablet (doesn't exist yet)
        -> /no-such-office/inbox/sample.txt  [upload]

    JOBS THAT COPY NOTHING (1)
      job sort: its source /no-such-office/inbox/photos doesn't exist

    2 jobs: 0 loops, 0 shared destinations, 0 regions copied repeatedly, 0 not covered.
    Some sources are away.
    Some jobs copy nothing.

    """)
}

test "a loop through an away job is still a loop" with scenarios {
  list = `
    {"jobs": [
      {"name": "out", "source": "/no-such-office/plots", "destination": "/no-such-office/tablet"},
      {"name": "in", "source": "/no-such-office/tablet", "destination": "/no-such-office/plots/in",
       "removable_source": true}]}
    `
  expect_report(list, exit_code: 1, report: """
    JOBS (2)
      out
        from /no-such-office/plots (doesn't exist yet)
        to   /no-such-office/tablet (doesn't exist yet)
      in
        from /no-such-office/tablet (away)
        to   /no-such-office/plots/in (doesn't exist yet)

    WHERE A FILE IN EACH REGION WOULD TRAVEL (3)
      /no-such-office/plots (doesn't exist yet)
        -> /no-such-office/tablet/sample.txt  [out]
           -> /no-such-office/plots/in/sample.txt  [in]
              -> /no-such-office/tablet/in/sample.txt  [out], and on without end
      /no-such-office/plots/in (doesn't exist yet)
        written by in
        -> /no-such-office/tablet/in/sample.txt  [out]
           -> /no-such-office/plots/in/in/sample.txt  [in]
              -> /no-such-office/tablet/in/in/sample.txt  [out], and on without end
      /no-such-office/tablet (doesn't exist yet)
        written by out
        -> /no-such-office/plots/in/sample.txt  [in]
           -> /no-such-office/tablet/in/sample.txt  [out]
              -> /no-such-office/plots/in/in/sample.txt  [in], and on without end

    DATA COPIED REPEATEDLY (3)
      /no-such-office/plots (doesn't exist yet)
        copied without end, by out, in
      /no-such-office/plots/in (doesn't exist yet)
        copied without end, by out, in
      /no-such-office/tablet (doesn't exist yet)
        copied without end, by in, out

    LOOPS THAT NEST COPIES EVER DEEPER (1)
      out, then in
        /no-such-office/plots/sample.txt
        -> /no-such-office/tablet/sample.txt  [out]
        -> /no-such-office/plots/in/sample.txt  [in]
        and around again, deeper each time

    2 jobs: 1 loop, 0 shared destinations, 3 regions copied repeatedly, 0 not covered.
    Some sources are away.

    """)
}

test "a sound office ends with 0 while its tablet is unplugged" with scenarios {
  with_disk(tablet_list, unplugged, () => {
    expect run_command("jobs.json").stdout.contains("""
        upload
          from /here/media/TABLET (away)
               written as tablet
               /here/tablet is a link to media/TABLET
          to   /here/office/inbox

      """)
    expect_ending(0, """
      ACCEPTED (1)
        repeated /here/media/TABLET: uploads
          1 region

      2 jobs: 0 loops, 0 shared destinations, 0 regions copied repeatedly, 0 not covered.
      Accepted findings aren't counted.
      Some sources are away.

      """)
  })
}

test "marking a job as removable changes nothing while its tablet is plugged in" with scenarios {
  with_disk(tablet_list, unplugged + ["media/TABLET/a.csv"], () => {
    unmarked = tablet_list.replace(`"removable_source": true,`, "")
    expect unmarked != tablet_list
    write_file("unmarked.json", unmarked)
    option = each("", "--json ")
    found = run_command("{option}jobs.json")
    expect found == run_command("{option}unmarked.json") and found.exit_code == 0
  })
}

test "the summary's line for away jobs comes after the entries', and before the rest"
    with scenarios {
  list = `
    {"survey": ["lost"],
     "jobs": [{"name": "upload", "source": "tablet", "destination": "a", "removable_source": true},
              {"name": "old", "source": "maps", "destination": "b"}],
     "accept": [{"kind": "repeated", "folder": "maps", "times": 2, "why": "second backup"}]}
    `
  with_disk(list, [], () => {
    found = run_command("jobs.json")
    expect found.exit_code == 3 and found.stdout.ends_with("""
      0 not covered.
      Some entries accept nothing.
      Some sources are away.
      Some jobs copy nothing.
      The survey is incomplete, so there may be more.

      """)
  })
}

test "--json says of each job whether it's away" with scenarios {
  list = `
    {"jobs": [
      {"name": "upload", "source": "/no-such-office/tablet", "destination": "/no-such-office/inbox",
       "removable_source": true},
      {"name": "old", "source": "/no-such-office/maps", "destination": "/no-such-office/nas"}]}
    `
  expect_json(list, exit_code: 1, report: `
    {"jobs": [{"name": "upload", "source": {"written": "/no-such-office/tablet", "real":
    "/no-such-office/tablet", "exists": false, "links": []}, "destination": {"written":
    "/no-such-office/inbox", "real": "/no-such-office/inbox", "exists": false, "links": []},
    "is_away": true}, {"name": "old", "source": {"written": "/no-such-office/maps", "real":
    "/no-such-office/maps", "exists": false, "links": []}, "destination": {"written":
    "/no-such-office/nas", "real": "/no-such-office/nas", "exists": false, "links": []},
    "is_away": false}], "loops": [], "shared_destinations": [], "regions": [{"folder":
    "/no-such-office/inbox", "exists": false, "is_one_folder": false, "folder_count": 0,
    "file_count": 0, "is_fully_counted": true, "written_by": ["upload"], "excluded_by": [],
    "is_uncovered": false, "is_accepted": false, "left_out": [], "no_original": [], "copy_count":
    0, "is_endless": false, "is_cut_short": false, "copies": []}, {"folder":
    "/no-such-office/maps", "exists": false, "is_one_folder": false, "folder_count": 0,
    "file_count": 0, "is_fully_counted": true, "written_by": [], "excluded_by": [],
    "is_uncovered": false, "is_accepted": false, "left_out": [], "no_original": [], "copy_count":
    1, "is_endless": false, "is_cut_short": false, "copies": [{"job": "old", "from":
    "/no-such-office/maps/sample.txt", "to": "/no-such-office/nas/sample.txt", "generation": 1,
    "outcome": "fresh"}]}, {"folder": "/no-such-office/nas", "exists": false, "is_one_folder":
    false, "folder_count": 0, "file_count": 0, "is_fully_counted": true, "written_by": ["old"],
    "excluded_by": [], "is_uncovered": false, "is_accepted": false, "left_out": [], "no_original":
    [], "copy_count": 0, "is_endless": false, "is_cut_short": false, "copies": []}, {"folder":
    "/no-such-office/tablet", "exists": false, "is_one_folder": false, "folder_count": 0,
    "file_count": 0, "is_fully_counted": true, "written_by": [], "excluded_by": [],
    "is_uncovered": false, "is_accepted": false, "left_out": [], "no_original": [], "copy_count":
    1, "is_endless": false, "is_cut_short": false, "copies": [{"job": "upload", "from":
    "/no-such-office/tablet/sample.txt", "to": "/no-such-office/inbox/sample.txt", "generation":
    1, "outcome": "fresh"}]}], "idle": ["job old: its source /no-such-office/maps doesn't exist"],
    "gaps": [], "accepted": []}
    `)
}
