// These tests run the real main on a simulated machine.
import file_details
import json
import server/scenarios { CommandResult, main_host, run_command, write_file }

// Runs the scene in /here, beside the list as jobs.json. Each line of the tree is a folder
// (`a/b/`), a file (`a/f`) or a link (`a/l -> b`).
pub fn with_disk(list: Str, tree: [Str], scene: fn()) {
  scenarios.run(main, autostart: false, files: [("jobs.json", list)], () => {
    for line in tree { lay_out(line) }
    scene()
  })
}

fn lay_out(line: Str) {
  (path, target) = line.cut_text(" -> ")
  for at, byte in path.bytes {
    if byte == '/' {
      main_host().edit_disk(disk => { disk.folders[path[..at]] = true })
    }
  }

  if target is some(written) {
    main_host().edit_disk(disk => with Fs, Disk, FileInfo, FileControl = edit disk {
      file_details.make_symlink(system.any_path(written), system.any_path(path))
    })
  } else if not path.ends_with("/") {
    write_file(path, "")
  }
}

// Each job and each entry is a JSON object.
pub fn list_of(jobs: [Str], survey: List<Text> = [], accept: [Str] = []) -> Text {
  `{"jobs": [JOBS], "survey": SURVEY, "accept": [ACCEPT]}`
    .replace("JOBS", jobs.join(", "))
    .replace("SURVEY", json.encode(survey))
    .replace("ACCEPT", accept.join(", "))
}

// The list gives exactly this report, on an empty disk.
pub fn expect_report(list: Str, exit_code: u8, options: Str = "", report: Str) {
  with_disk(list, [], () => {
    expect run_command("{options} jobs.json") == CommandResult { exit_code, stdout: report }
  })
}

// The same with --json, where only the report's spaces and line breaks may differ.
pub fn expect_json(list: Str, exit_code: u8, report: Str) {
  expect_report(list, exit_code, "--json", json.pretty(report.words().list().join(" ")) + "\n")
}

pub fn expect_refusal(list: Str, message: Str, tree: [Str] = []) {
  with_disk(list, tree, () => {
    expect run_command("jobs.json")
      == CommandResult { exit_code: 2, stderr: "folder-survey: {message}\n" }
  })
}

// `ending` is all that comes after the journeys, from ACCEPTED on.
pub fn expect_ending(exit_code: u8, ending: Str) {
  found = run_command("jobs.json")
  expect found.stdout.cut_bytes("\n\nACCEPTED").1 == ending.strip_prefix("ACCEPTED")
  expect found.exit_code == exit_code
}

test "a sound list ends with 0" with scenarios {
  list = `{"jobs": [{"name": "a", "source": "maps", "destination": "/nas"}]}`
  with_disk(list, ["maps/stand.gpkg"], () => {
    expect run_command("jobs.json") == CommandResult {
      stdout: """
        JOBS (1)
          a
            from /here/maps
            to   /nas (doesn't exist yet)

        WHERE A FILE IN EACH REGION WOULD TRAVEL (2)
          /here/maps (1 file in 1 folder)
            -> /nas/sample.txt  [a]
          /nas (doesn't exist yet)
            written by a
            stays here

        1 job: 0 loops, 0 shared destinations, 0 regions copied repeatedly, 0 not covered.

        """,
    }
  })
}

test "findings end with 1, and a gap with 3" with scenarios {
  list = `
    {"jobs": [{"name": "out", "source": "maps", "destination": "/nas"},
              {"name": "in", "source": "/nas", "destination": "maps/in"},
              {"name": "gone", "source": "gone", "destination": "/nas/x"}]}
    `
  with_disk(list, ["maps/stand.gpkg"], () => {
    found = run_command("jobs.json")
    expect found.exit_code == 1
    expect found.stdout.contains("job gone: its source /here/gone doesn't exist\n")
    expect found.stdout.contains("""
      DESTINATIONS WITH TWO WRITERS (1)
        /nas/x
          /here/maps/x/sample.txt -> /nas/x/sample.txt  [out]
          /here/gone/sample.txt -> /nas/x/sample.txt  [gone]

      LOOPS THAT NEST COPIES EVER DEEPER (1)
        out, then in
          /here/maps/sample.txt
          -> /nas/sample.txt  [out]
          -> /here/maps/in/sample.txt  [in]
          and around again, deeper each time
      """)

    cut_short = run_command("jobs.json --limit 1")
    expect cut_short.exit_code == 3 and cut_short.stdout.contains("The survey is incomplete")
  })
}

test "shows each region's copies, and which regions have too many or none" with scenarios {
  list = `
    {"survey": ["srv"],
     "jobs": [{"name": "all", "source": "srv/a", "destination": "/b", "exclude": ["raw/", "*.laz"]},
              {"name": "onward", "source": "/b", "destination": "/c"},
              {"name": "side", "source": "srv/a", "destination": "/d", "exclude": ["raw", "*.laz"]}]}
    `
  scans = ["srv/a/1.laz", "srv/a/2.laz", "srv/a/3.laz", "srv/a/4.laz"]
  with_disk(list, scans[..] + ["srv/a/raw/f", "srv/a/f", "srv/new/f"], () => {
    found = run_command("jobs.json")
    expect found.exit_code == 1
    expect found.stdout.contains("""
        /here/srv/a (5 files in 1 folder)
          -> /b/sample.txt  [all]
             -> /c/sample.txt  [onward]
          -> /d/sample.txt  [side]
      """)
    expect found.stdout.contains("""
      REGIONS THAT NO JOB COVERS (3)
        /here/srv/a, only 4 files excluded by name
          /here/srv/a/1.laz
          /here/srv/a/2.laz
          /here/srv/a/3.laz
          and 1 more
        /here/srv/a/raw (1 file in 1 folder)
          excluded by all, side
        /here/srv/new (1 file in 1 folder)

      DATA COPIED REPEATEDLY (1)
        /here/srv/a (5 files in 1 folder)
          copied 3 times, by all, onward, side
      """)
  })
}

test "--json has every copy, where the prose stops at 30" with scenarios {
  jobs = List.filled_by(
    32,
    n => `{"name": "N", "source": "a", "destination": "/bN"}`.replace("N", "{n}"),
  )
  with_disk(list_of(jobs.map(job => job[..])), ["a/f"], () => {
    expect run_command("jobs.json").stdout.contains("/b29/sample.txt  [29]\n    and 2 more\n")

    printed = run_command("--json jobs.json")
    region = json.decode<Report>(printed.stdout).regions.last() else panic("no regions")
    expect printed.exit_code == 1 and region.folder == "/here/a"
    expect region.copies.map(made => made.to) == List.filled_by(32, n => "/b{n}/sample.txt")
  })
}

test "a list that can't be used ends with 2" with scenarios {
  with_disk(`{"jobs": [], "survey": [""]}`, [], () => {
    expect run_command("jobs.json") == CommandResult {
      exit_code: 2,
      stderr: "folder-survey: survey: \"\": a path can't be empty\n",
    }

    expect run_command("x")
      == CommandResult { exit_code: 2, stderr: "folder-survey: \"x\": no such file or folder\n" }
    expect run_command("").exit_code == 2
  })
}

test "two missing folders that are synced both ways don't vouch for each other" with scenarios {
  list = `
    {"jobs": [
      {"name": "out", "source": "/no-such-office/plots", "destination": "/no-such-office/tablets"},
      {"name": "in", "source": "/no-such-office/tablets", "destination": "/no-such-office/plots"}]}
    `
  expect_report(list, exit_code: 1, report: """
    JOBS (2)
      out
        from /no-such-office/plots (doesn't exist yet)
        to   /no-such-office/tablets (doesn't exist yet)
      in
        from /no-such-office/tablets (doesn't exist yet)
        to   /no-such-office/plots (doesn't exist yet)

    WHERE A FILE IN EACH REGION WOULD TRAVEL (2)
      /no-such-office/plots (doesn't exist yet)
        written by in
        -> /no-such-office/tablets/sample.txt  [out]
           -> /no-such-office/plots/sample.txt  [in], back where it was
      /no-such-office/tablets (doesn't exist yet)
        written by out
        -> /no-such-office/plots/sample.txt  [in]
           -> /no-such-office/tablets/sample.txt  [out], back where it was

    JOBS THAT COPY NOTHING (2)
      job out: its source /no-such-office/plots doesn't exist
      job in: its source /no-such-office/tablets doesn't exist

    2 jobs: 0 loops, 0 shared destinations, 0 regions copied repeatedly, 0 not covered.
    Some jobs copy nothing.

    """)
}

test "a job with no source doesn't make its destination" with scenarios {
  list = `
    {"jobs": [
      {"name": "week", "source": "/no-such-office/nas", "destination": "/no-such-office/vault"},
      {"name": "night", "source": "/no-such-office/plots", "destination": "/no-such-office/nas"}]}
    `
  expect_report(list, exit_code: 1, report: """
    JOBS (2)
      week
        from /no-such-office/nas (doesn't exist yet)
        to   /no-such-office/vault (doesn't exist yet)
      night
        from /no-such-office/plots (doesn't exist yet)
        to   /no-such-office/nas (doesn't exist yet)

    WHERE A FILE IN EACH REGION WOULD TRAVEL (3)
      /no-such-office/nas (doesn't exist yet)
        written by night
        -> /no-such-office/vault/sample.txt  [week]
      /no-such-office/plots (doesn't exist yet)
        -> /no-such-office/nas/sample.txt  [night]
           -> /no-such-office/vault/sample.txt  [week]
      /no-such-office/vault (doesn't exist yet)
        written by week
        stays here

    DATA COPIED REPEATEDLY (1)
      /no-such-office/plots (doesn't exist yet)
        copied 2 times, by night, week

    JOBS THAT COPY NOTHING (2)
      job week: its source /no-such-office/nas doesn't exist
      job night: its source /no-such-office/plots doesn't exist

    2 jobs: 0 loops, 0 shared destinations, 1 region copied repeatedly, 0 not covered.
    Some jobs copy nothing.

    """)
}

test "a job with no source doesn't make the folder above its destination" with scenarios {
  list = `
    {"jobs": [
      {"name": "night", "source": "/no-such-office/plots", "destination": "/no-such-office/nas/plots"},
      {"name": "week", "source": "/no-such-office/nas", "destination": "/no-such-office/vault"}]}
    `
  expect_report(list, exit_code: 1, report: """
    JOBS (2)
      night
        from /no-such-office/plots (doesn't exist yet)
        to   /no-such-office/nas/plots (doesn't exist yet)
      week
        from /no-such-office/nas (doesn't exist yet)
        to   /no-such-office/vault (doesn't exist yet)

    WHERE A FILE IN EACH REGION WOULD TRAVEL (4)
      /no-such-office/nas (doesn't exist yet)
        -> /no-such-office/vault/sample.txt  [week]
      /no-such-office/nas/plots (doesn't exist yet)
        written by night
        -> /no-such-office/vault/plots/sample.txt  [week]
      /no-such-office/plots (doesn't exist yet)
        -> /no-such-office/nas/plots/sample.txt  [night]
           -> /no-such-office/vault/plots/sample.txt  [week]
      /no-such-office/vault (doesn't exist yet)
        written by week
        stays here

    DATA COPIED REPEATEDLY (1)
      /no-such-office/plots (doesn't exist yet)
        copied 2 times, by night, week

    JOBS THAT COPY NOTHING (2)
      job night: its source /no-such-office/plots doesn't exist
      job week: its source /no-such-office/nas doesn't exist

    2 jobs: 0 loops, 0 shared destinations, 1 region copied repeatedly, 0 not covered.
    Some jobs copy nothing.

    """)
}

test "a loop of missing folders is still a loop, and copies nothing" with scenarios {
  list = `
    {"jobs": [
      {"name": "out", "source": "/no-such-office/plots", "destination": "/no-such-office/nas"},
      {"name": "in", "source": "/no-such-office/nas", "destination": "/no-such-office/plots/in"}]}
    `
  expect_report(list, exit_code: 1, report: """
    JOBS (2)
      out
        from /no-such-office/plots (doesn't exist yet)
        to   /no-such-office/nas (doesn't exist yet)
      in
        from /no-such-office/nas (doesn't exist yet)
        to   /no-such-office/plots/in (doesn't exist yet)

    WHERE A FILE IN EACH REGION WOULD TRAVEL (3)
      /no-such-office/nas (doesn't exist yet)
        written by out
        -> /no-such-office/plots/in/sample.txt  [in]
           -> /no-such-office/nas/in/sample.txt  [out]
              -> /no-such-office/plots/in/in/sample.txt  [in], and on without end
      /no-such-office/plots (doesn't exist yet)
        -> /no-such-office/nas/sample.txt  [out]
           -> /no-such-office/plots/in/sample.txt  [in]
              -> /no-such-office/nas/in/sample.txt  [out], and on without end
      /no-such-office/plots/in (doesn't exist yet)
        written by in
        -> /no-such-office/nas/in/sample.txt  [out]
           -> /no-such-office/plots/in/in/sample.txt  [in]
              -> /no-such-office/nas/in/in/sample.txt  [out], and on without end

    DATA COPIED REPEATEDLY (3)
      /no-such-office/nas (doesn't exist yet)
        copied without end, by in, out
      /no-such-office/plots (doesn't exist yet)
        copied without end, by out, in
      /no-such-office/plots/in (doesn't exist yet)
        copied without end, by out, in

    JOBS THAT COPY NOTHING (2)
      job out: its source /no-such-office/plots doesn't exist
      job in: its source /no-such-office/nas doesn't exist

    LOOPS THAT NEST COPIES EVER DEEPER (1)
      out, then in
        /no-such-office/plots/sample.txt
        -> /no-such-office/nas/sample.txt  [out]
        -> /no-such-office/plots/in/sample.txt  [in]
        and around again, deeper each time

    2 jobs: 1 loop, 0 shared destinations, 3 regions copied repeatedly, 0 not covered.
    Some jobs copy nothing.

    """)
}

test "a path with a variable or a wildcard is refused, even if there's such a folder"
    with scenarios {
  job = `{"name": "night", "source": "SOURCE", "destination": "DESTINATION"}`
  (survey, source, destination, culprit) = each(
    ("site", "plots", "$HOME/backup", `job night: "$HOME/backup"`),
    ("site", "plots", "/nas/$(date +%F)", `job night: "/nas/$(date +%F)"`),
    ("site", "plots/*", "/nas", `job night: "plots/*"`),
    ("site", "plots", "/nas/`hostname`", "job night: \"/nas/`hostname`\""),
    (`site-${SITE}`, "plots", "/nas", `survey: "site-${SITE}"`),
  )

  list = list_of([job.replace("SOURCE", source).replace("DESTINATION", destination)], [survey])
  why = "variables and wildcards aren't expanded, so write the whole path"
  expect_refusal(list, "{culprit}: {why}", tree: ["{survey}/f", "{source}/f", "{destination}/f"])
}

test "other odd characters in a path are plain, and so is all of a job's name" with scenarios {
  list = `
    {"jobs": [{"name": "$night*", "source": "/no-such-office/c$/plots",
               "destination": "/no-such-office/nas/$5 [old]?", "exclude": ["*.tmp", "$RECYCLE.BIN"]}]}
    `
  expect_report(list, exit_code: 1, report: """
    JOBS (1)
      $night*
        from /no-such-office/c$/plots (doesn't exist yet)
        to   /no-such-office/nas/$5 [old]? (doesn't exist yet)

    WHERE A FILE IN EACH REGION WOULD TRAVEL (2)
      /no-such-office/c$/plots (doesn't exist yet)
        -> /no-such-office/nas/$5 [old]?/sample.txt  [$night*]
      /no-such-office/nas/$5 [old]? (doesn't exist yet)
        written by $night*
        stays here

    JOBS THAT COPY NOTHING (1)
      job $night*: its source /no-such-office/c$/plots doesn't exist

    1 job: 0 loops, 0 shared destinations, 0 regions copied repeatedly, 0 not covered.
    Some jobs copy nothing.

    """)
}

pub const upload =
  `{"name": "upload", "source": "tablets", "destination": "office", "exclude": ["*.tmp"]}`

pub const uploaded: List<Str> = ["tablets/plot.csv", "office/plot.csv"]

test "a file isn't covered just because a job writes beside it" with scenarios {
  with_disk(list_of([upload], survey: ["office"]), uploaded + ["office/permit.pdf"], () => {
    found = run_command("jobs.json")
    expect found.exit_code == 1
    expect found.stdout.ends_with("""
      REGIONS THAT NO JOB COVERS (1)
        /here/office, only 1 file with no original
          /here/office/permit.pdf

      1 job: 0 loops, 0 shared destinations, 0 regions copied repeatedly, 1 not covered.

      """)
  })
}

test "a file needs no original if it needs no cover, or a job copies it" with scenarios {
  backup = `{"name": "backup", "source": "office", "destination": "nas"}`
  (list, exit_code) = each(
    (list_of([upload]), u8(0)),
    (list_of([upload, backup], survey: ["office"]), 1),  // It's copied twice.
  )

  with_disk(list, uploaded + ["office/permit.pdf"], () => {
    found = run_command("jobs.json")
    expect found.exit_code == exit_code and found.stdout.ends_with(" 0 not covered.\n")
  })
}

test "a region with both kinds of file shows the excluded first, and counts once" with scenarios {
  files = ["office/permit.pdf", "office/x.tmp", "office/c.pdf", "office/b.pdf", "office/a.pdf"]
  with_disk(list_of([upload], survey: ["office"]), uploaded + files, () => {
    expect run_command("jobs.json").stdout.ends_with("""
      REGIONS THAT NO JOB COVERS (1)
        /here/office, only 1 file excluded by name
          /here/office/x.tmp
        /here/office, only 4 files with no original
          /here/office/a.pdf
          /here/office/b.pdf
          /here/office/c.pdf
          and 1 more

      1 job: 0 loops, 0 shared destinations, 0 regions copied repeatedly, 1 not covered.

      """)

    printed = run_command("--json jobs.json").stdout.words().list().join("")
    expect printed.contains(`"left_out":[],"no_original":[],"copy_count":1`)
    expect printed.contains(
      `"left_out":["/here/office/x.tmp"],"no_original":["/here/office/a.pdf","/here/office/b.pdf",`
        + `"/here/office/c.pdf","/here/office/permit.pdf"],"copy_count":0`
    )
  })
}

test "--json gives every field of every region, in order" with scenarios {
  list = `
    {"jobs": [{"name": "night", "source": "/no-such-office/plots", "destination": "/no-such-office/nas"}]}
    `
  report = `
    {"jobs": [{"name": "night", "source": {"written": "/no-such-office/plots", "real":
    "/no-such-office/plots", "exists": false, "links": []}, "destination": {"written":
    "/no-such-office/nas", "real": "/no-such-office/nas", "exists": false, "links": []},
    "is_away": false}],
    "loops": [], "shared_destinations": [], "regions": [{"folder": "/no-such-office/nas",
    "exists": false, "is_one_folder": false, "folder_count": 0, "file_count": 0,
    "is_fully_counted": true, "written_by": ["night"], "excluded_by": [], "is_uncovered": false,
    "is_accepted": false, "left_out": [], "no_original": [], "copy_count": 0, "is_endless":
    false, "is_cut_short": false, "copies": []}, {"folder": "/no-such-office/plots", "exists":
    false, "is_one_folder": false, "folder_count": 0, "file_count": 0, "is_fully_counted": true,
    "written_by": [], "excluded_by": [], "is_uncovered": false, "is_accepted": false,
    "left_out": [], "no_original": [], "copy_count": 1, "is_endless": false, "is_cut_short":
    false, "copies": [{"job": "night", "from": "/no-such-office/plots/sample.txt", "to":
    "/no-such-office/nas/sample.txt", "generation": 1, "outcome": "fresh"}]}], "idle": ["job
    night: its source /no-such-office/plots doesn't exist"], "gaps": [], "accepted": []}
    `
  expect_json(list, exit_code: 1, report)
}

test "each entry counts the repeated regions that it accepts, and the others stay listed"
    with scenarios {
  list = `
    {"jobs": [
      {"name": "night", "source": "/no-such-office/plots", "destination": "/no-such-office/nas/plots"},
      {"name": "old", "source": "/no-such-office/plots-old", "destination": "/no-such-office/nas/old"},
      {"name": "week", "source": "/no-such-office/nas", "destination": "/no-such-office/vault"}],
     "accept": [
      {"kind": "repeated", "folder": "/no-such-office/plots", "times": 2, "why": "second backup"},
      {"kind": "repeated", "folder": "/no-such-office", "times": 5, "jobs": ["week", "night"],
       "why": "the usual way"},
      {"kind": "uncovered", "folder": "/no-such-office/plots", "match": ["*.tmp"],
       "why": "scratch"}]}
    `
  expect_report(list, exit_code: 1, report: """
    JOBS (3)
      night
        from /no-such-office/plots (doesn't exist yet)
        to   /no-such-office/nas/plots (doesn't exist yet)
      old
        from /no-such-office/plots-old (doesn't exist yet)
        to   /no-such-office/nas/old (doesn't exist yet)
      week
        from /no-such-office/nas (doesn't exist yet)
        to   /no-such-office/vault (doesn't exist yet)

    WHERE A FILE IN EACH REGION WOULD TRAVEL (6)
      /no-such-office/nas (doesn't exist yet)
        -> /no-such-office/vault/sample.txt  [week]
      /no-such-office/nas/old (doesn't exist yet)
        written by old
        -> /no-such-office/vault/old/sample.txt  [week]
      /no-such-office/nas/plots (doesn't exist yet)
        written by night
        -> /no-such-office/vault/plots/sample.txt  [week]
      /no-such-office/plots (doesn't exist yet)
        -> /no-such-office/nas/plots/sample.txt  [night]
           -> /no-such-office/vault/plots/sample.txt  [week]
      /no-such-office/plots-old (doesn't exist yet)
        -> /no-such-office/nas/old/sample.txt  [old]
           -> /no-such-office/vault/old/sample.txt  [week]
      /no-such-office/vault (doesn't exist yet)
        written by week
        stays here

    ACCEPTED (3)
      repeated /no-such-office/plots: second backup
        1 region
      repeated /no-such-office: the usual way
        1 region
      uncovered /no-such-office/plots: scratch
        nothing found

    DATA COPIED REPEATEDLY (1)
      /no-such-office/plots-old (doesn't exist yet)
        copied 2 times, by old, week

    JOBS THAT COPY NOTHING (3)
      job night: its source /no-such-office/plots doesn't exist
      job old: its source /no-such-office/plots-old doesn't exist
      job week: its source /no-such-office/nas doesn't exist

    3 jobs: 0 loops, 0 shared destinations, 1 region copied repeatedly, 0 not covered.
    Accepted findings aren't counted.
    Some jobs copy nothing.

    """)
}

test "a further copy or another job is reported, and entries don't add up" with scenarios {
  list = `
    {"jobs": [
      {"name": "night", "source": "/no-such-office/plots", "destination": "/no-such-office/nas"},
      {"name": "week", "source": "/no-such-office/nas", "destination": "/no-such-office/vault"},
      {"name": "stray", "source": "/no-such-office/plots", "destination": "/no-such-office/usb"}],
     "accept": [
      {"kind": "repeated", "folder": "/no-such-office/plots", "times": 2, "why": "second backup"},
      {"kind": "repeated", "folder": "/no-such-office/plots", "times": 3, "jobs": ["night", "week"],
       "why": "by these two"},
      {"kind": "repeated", "folder": "/no-such-office/plots", "times": 3, "jobs": ["night", "stray"],
       "why": "or these two"}]}
    `
  expect_report(list, exit_code: 1, report: """
    JOBS (3)
      night
        from /no-such-office/plots (doesn't exist yet)
        to   /no-such-office/nas (doesn't exist yet)
      week
        from /no-such-office/nas (doesn't exist yet)
        to   /no-such-office/vault (doesn't exist yet)
      stray
        from /no-such-office/plots (doesn't exist yet)
        to   /no-such-office/usb (doesn't exist yet)

    WHERE A FILE IN EACH REGION WOULD TRAVEL (4)
      /no-such-office/nas (doesn't exist yet)
        written by night
        -> /no-such-office/vault/sample.txt  [week]
      /no-such-office/plots (doesn't exist yet)
        -> /no-such-office/nas/sample.txt  [night]
           -> /no-such-office/vault/sample.txt  [week]
        -> /no-such-office/usb/sample.txt  [stray]
      /no-such-office/usb (doesn't exist yet)
        written by stray
        stays here
      /no-such-office/vault (doesn't exist yet)
        written by week
        stays here

    ACCEPTED (3)
      repeated /no-such-office/plots: second backup
        nothing found
      repeated /no-such-office/plots: by these two
        nothing found
      repeated /no-such-office/plots: or these two
        nothing found

    DATA COPIED REPEATEDLY (1)
      /no-such-office/plots (doesn't exist yet)
        copied 3 times, by night, week, stray

    JOBS THAT COPY NOTHING (3)
      job night: its source /no-such-office/plots doesn't exist
      job week: its source /no-such-office/nas doesn't exist
      job stray: its source /no-such-office/plots doesn't exist

    3 jobs: 0 loops, 0 shared destinations, 1 region copied repeatedly, 0 not covered.
    Some entries accept nothing.
    Some jobs copy nothing.

    """)
}

test "a trip back counts neither as a copy nor as a job" with scenarios {
  list = `
    {"jobs": [
      {"name": "out", "source": "/no-such-office/plots", "destination": "/no-such-office/tablets"},
      {"name": "in", "source": "/no-such-office/tablets", "destination": "/no-such-office/plots"},
      {"name": "night", "source": "/no-such-office/plots", "destination": "/no-such-office/nas"}],
     "accept": [
      {"kind": "repeated", "folder": "/no-such-office", "times": 2, "jobs": ["out", "night"],
       "why": "field copy and backup"}]}
    `
  expect_report(list, exit_code: 1, report: """
    JOBS (3)
      out
        from /no-such-office/plots (doesn't exist yet)
        to   /no-such-office/tablets (doesn't exist yet)
      in
        from /no-such-office/tablets (doesn't exist yet)
        to   /no-such-office/plots (doesn't exist yet)
      night
        from /no-such-office/plots (doesn't exist yet)
        to   /no-such-office/nas (doesn't exist yet)

    WHERE A FILE IN EACH REGION WOULD TRAVEL (3)
      /no-such-office/nas (doesn't exist yet)
        written by night
        stays here
      /no-such-office/plots (doesn't exist yet)
        written by in
        -> /no-such-office/tablets/sample.txt  [out]
           -> /no-such-office/plots/sample.txt  [in], back where it was
        -> /no-such-office/nas/sample.txt  [night]
      /no-such-office/tablets (doesn't exist yet)
        written by out
        -> /no-such-office/plots/sample.txt  [in]
           -> /no-such-office/tablets/sample.txt  [out], back where it was
           -> /no-such-office/nas/sample.txt  [night]

    ACCEPTED (1)
      repeated /no-such-office: field copy and backup
        1 region

    DATA COPIED REPEATEDLY (1)
      /no-such-office/tablets (doesn't exist yet)
        copied 2 times, by in, night

    JOBS THAT COPY NOTHING (3)
      job out: its source /no-such-office/plots doesn't exist
      job in: its source /no-such-office/tablets doesn't exist
      job night: its source /no-such-office/plots doesn't exist

    3 jobs: 0 loops, 0 shared destinations, 1 region copied repeatedly, 0 not covered.
    Accepted findings aren't counted.
    Some jobs copy nothing.

    """)
}

test "an endless journey is never accepted" with scenarios {
  list = `
    {"jobs": [
      {"name": "out", "source": "/no-such-office/plots", "destination": "/no-such-office/nas"},
      {"name": "in", "source": "/no-such-office/nas", "destination": "/no-such-office/plots/in"}],
     "accept": [
      {"kind": "repeated", "folder": "/no-such-office", "times": 1000, "why": "anything goes"}]}
    `
  expect_report(list, exit_code: 1, report: """
    JOBS (2)
      out
        from /no-such-office/plots (doesn't exist yet)
        to   /no-such-office/nas (doesn't exist yet)
      in
        from /no-such-office/nas (doesn't exist yet)
        to   /no-such-office/plots/in (doesn't exist yet)

    WHERE A FILE IN EACH REGION WOULD TRAVEL (3)
      /no-such-office/nas (doesn't exist yet)
        written by out
        -> /no-such-office/plots/in/sample.txt  [in]
           -> /no-such-office/nas/in/sample.txt  [out]
              -> /no-such-office/plots/in/in/sample.txt  [in], and on without end
      /no-such-office/plots (doesn't exist yet)
        -> /no-such-office/nas/sample.txt  [out]
           -> /no-such-office/plots/in/sample.txt  [in]
              -> /no-such-office/nas/in/sample.txt  [out], and on without end
      /no-such-office/plots/in (doesn't exist yet)
        written by in
        -> /no-such-office/nas/in/sample.txt  [out]
           -> /no-such-office/plots/in/in/sample.txt  [in]
              -> /no-such-office/nas/in/in/sample.txt  [out], and on without end

    ACCEPTED (1)
      repeated /no-such-office: anything goes
        nothing found

    DATA COPIED REPEATEDLY (3)
      /no-such-office/nas (doesn't exist yet)
        copied without end, by in, out
      /no-such-office/plots (doesn't exist yet)
        copied without end, by out, in
      /no-such-office/plots/in (doesn't exist yet)
        copied without end, by out, in

    JOBS THAT COPY NOTHING (2)
      job out: its source /no-such-office/plots doesn't exist
      job in: its source /no-such-office/nas doesn't exist

    LOOPS THAT NEST COPIES EVER DEEPER (1)
      out, then in
        /no-such-office/plots/sample.txt
        -> /no-such-office/nas/sample.txt  [out]
        -> /no-such-office/plots/in/sample.txt  [in]
        and around again, deeper each time

    2 jobs: 1 loop, 0 shared destinations, 3 regions copied repeatedly, 0 not covered.
    Some entries accept nothing.
    Some jobs copy nothing.

    """)
}

test "a faulty entry ends with 2" with scenarios {
  list = `
    {"jobs": [
      {"name": "night", "source": "/no-such-office/plots", "destination": "/no-such-office/nas"},
      {"name": "week", "source": "/no-such-office/nas", "destination": "/no-such-office/vault"}],
     "accept": [{"folder": "/no-such-office/plots", "times": 2, "why": "meant", FIELDS}]}
    `
  (fields, message) = each(
    (`"kind": "repeated", "jobs": ["night", "weekly"]`, `jobs: no job is named "weekly"`),
    (`"kind": "uncovered"`, `the kind uncovered has no field "times"`),
  )

  expect_refusal(list.replace("FIELDS", fields), "accept entry 1: {message}")
}

test "a pair of writers is accepted where it's meant, and a third writer isn't" with scenarios {
  list = `
    {"jobs": [
      {"name": "a", "source": "/no-such-office/tablet-a", "destination": "/no-such-office/inbox"},
      {"name": "b", "source": "/no-such-office/tablet-b", "destination": "/no-such-office/inbox"},
      {"name": "c", "source": "/no-such-office/scans", "destination": "/no-such-office/inbox"}],
     "accept": [
      {"kind": "shared", "folder": "/no-such-office/inbox", "jobs": ["b", "a"], "why": "uploads"},
      {"kind": "shared", "folder": "/no-such-office/inbox/pdf", "jobs": ["b", "c"],
       "why": "scanned forms"}]}
    `
  expect_report(list, exit_code: 1, report: """
    JOBS (3)
      a
        from /no-such-office/tablet-a (doesn't exist yet)
        to   /no-such-office/inbox (doesn't exist yet)
      b
        from /no-such-office/tablet-b (doesn't exist yet)
        to   /no-such-office/inbox (doesn't exist yet)
      c
        from /no-such-office/scans (doesn't exist yet)
        to   /no-such-office/inbox (doesn't exist yet)

    WHERE A FILE IN EACH REGION WOULD TRAVEL (4)
      /no-such-office/inbox (doesn't exist yet)
        written by a, b, c
        stays here
      /no-such-office/scans (doesn't exist yet)
        -> /no-such-office/inbox/sample.txt  [c]
      /no-such-office/tablet-a (doesn't exist yet)
        -> /no-such-office/inbox/sample.txt  [a]
      /no-such-office/tablet-b (doesn't exist yet)
        -> /no-such-office/inbox/sample.txt  [b]

    ACCEPTED (2)
      shared /no-such-office/inbox: uploads
        1 pair
      shared /no-such-office/inbox/pdf: scanned forms
        nothing found

    JOBS THAT COPY NOTHING (3)
      job a: its source /no-such-office/tablet-a doesn't exist
      job b: its source /no-such-office/tablet-b doesn't exist
      job c: its source /no-such-office/scans doesn't exist

    DESTINATIONS WITH TWO WRITERS (2)
      /no-such-office/inbox
        /no-such-office/tablet-a/sample.txt -> /no-such-office/inbox/sample.txt  [a]
        /no-such-office/scans/sample.txt -> /no-such-office/inbox/sample.txt  [c]
      /no-such-office/inbox
        /no-such-office/tablet-b/sample.txt -> /no-such-office/inbox/sample.txt  [b]
        /no-such-office/scans/sample.txt -> /no-such-office/inbox/sample.txt  [c]

    3 jobs: 0 loops, 2 shared destinations, 0 regions copied repeatedly, 0 not covered.
    Accepted findings aren't counted.
    Some entries accept nothing.
    Some jobs copy nothing.

    """)
}

test "--json moves an accepted pair to its entry, and marks an accepted region" with scenarios {
  list = `
    {"jobs": [
      {"name": "a", "source": "/no-such-office/plots", "destination": "/no-such-office/nas"},
      {"name": "b", "source": "/no-such-office/plots", "destination": "/no-such-office/nas"}],
     "accept": [
      {"kind": "shared", "folder": "/no-such-office/nas", "jobs": ["a", "b"],
       "why": "noon and night"},
      {"kind": "repeated", "folder": "/no-such-office/plots", "times": 2, "why": "twice a day"}]}
    `
  expect_json(list, exit_code: 1, report: `
    {"jobs": [{"name": "a", "source": {"written": "/no-such-office/plots", "real":
    "/no-such-office/plots", "exists": false, "links": []}, "destination": {"written":
    "/no-such-office/nas", "real": "/no-such-office/nas", "exists": false, "links": []},
    "is_away": false}, {"name": "b", "source": {"written": "/no-such-office/plots", "real":
    "/no-such-office/plots", "exists": false, "links": []}, "destination": {"written":
    "/no-such-office/nas", "real": "/no-such-office/nas", "exists": false, "links": []},
    "is_away": false}],
    "loops": [], "shared_destinations": [], "regions": [{"folder": "/no-such-office/nas",
    "exists": false, "is_one_folder": false, "folder_count": 0, "file_count": 0,
    "is_fully_counted": true, "written_by": ["a", "b"], "excluded_by": [], "is_uncovered":
    false, "is_accepted": false, "left_out": [], "no_original": [], "copy_count": 0,
    "is_endless": false, "is_cut_short": false, "copies": []}, {"folder":
    "/no-such-office/plots", "exists": false, "is_one_folder": false, "folder_count": 0,
    "file_count": 0, "is_fully_counted": true, "written_by": [], "excluded_by": [],
    "is_uncovered": false, "is_accepted": true, "left_out": [], "no_original": [], "copy_count":
    2, "is_endless": false, "is_cut_short": false, "copies": [{"job": "a", "from":
    "/no-such-office/plots/sample.txt", "to": "/no-such-office/nas/sample.txt", "generation": 1,
    "outcome": "fresh"}, {"job": "b", "from": "/no-such-office/plots/sample.txt", "to":
    "/no-such-office/nas/sample.txt", "generation": 1, "outcome": "again"}]}], "idle": ["job a:
    its source /no-such-office/plots doesn't exist", "job b: its source /no-such-office/plots
    doesn't exist"], "gaps": [], "accepted": [{"kind": "shared", "folder":
    "/no-such-office/nas", "why": "noon and night", "regions": [], "files": [], "pairs":
    [{"folder": "/no-such-office/nas", "writers": [{"job": "a", "from":
    "/no-such-office/plots/sample.txt", "to": "/no-such-office/nas/sample.txt"}, {"job": "b",
    "from": "/no-such-office/plots/sample.txt", "to": "/no-such-office/nas/sample.txt"}]}]},
    {"kind": "repeated", "folder": "/no-such-office/plots", "why": "twice a day", "regions":
    ["/no-such-office/plots"], "files": [], "pairs": []}]}
    `)
}

pub const night =
  `{"name": "night", "source": "office", "destination": "nas", "exclude": ["*.tmp", "cache/"]}`

const week = `{"name": "week", "source": "nas", "destination": "vault"}`
const office: List<Str> = ["office/plot.csv", "office/x.tmp", "office/cache/tile.png"]

// A list that accepts a second backup of `folder`, and the scratch files there.
fn office_list(jobs: [Str], folder: Str = "office") -> Text {
  list_of(jobs, accept: [
    `{"kind": "repeated", "folder": "FOLDER", "times": 2, "why": "second backup"}`,
    `{"kind": "uncovered", "folder": "FOLDER", "match": ["*.tmp", "cache/"], "why": "scratch"}`,
  ]).replace("FOLDER", folder)
}

test "a sound office ends with 0, however its entries spell it" with scenarios {
  list = office_list([night, week], folder: each("office", "alias"))
  with_disk(list, office + ["alias -> office"], () => {
    expect_ending(0, """
      ACCEPTED (2)
        repeated /here/office: second backup
          1 region
        uncovered /here/office: scratch
          1 region, 1 file

      2 jobs: 0 loops, 0 shared destinations, 0 regions copied repeatedly, 0 not covered.
      Accepted findings aren't counted.

      """)
  })
}

test "scratch files may go" with scenarios {
  with_disk(office_list([night, week]), ["office/plot.csv"], () => {
    expect_ending(0, """
      ACCEPTED (2)
        repeated /here/office: second backup
          1 region
        uncovered /here/office: scratch
          nothing found

      2 jobs: 0 loops, 0 shared destinations, 0 regions copied repeatedly, 0 not covered.
      Accepted findings aren't counted.

      """)
  })
}

test "a second backup that has stopped is a finding" with scenarios {
  with_disk(office_list([night]), office, () => {
    expect_ending(1, """
      ACCEPTED (2)
        repeated /here/office: second backup
          nothing found
        uncovered /here/office: scratch
          1 region, 1 file

      1 job: 0 loops, 0 shared destinations, 0 regions copied repeatedly, 0 not covered.
      Accepted findings aren't counted.
      Some entries accept nothing.

      """)
  })
}

test "other files stay listed, and so does a region whose files only happen to match"
    with scenarios {
  jobs = [night.replace(`"cache/"`, `"cache/", "*.bak", "old/"`)[..], week]
  with_disk(office_list(jobs), office + ["office/y.bak", "office/old/z.tmp"], () => {
    expect_ending(1, """
      ACCEPTED (2)
        repeated /here/office: second backup
          1 region
        uncovered /here/office: scratch
          1 region, 1 file

      REGIONS THAT NO JOB COVERS (2)
        /here/office, only 1 file excluded by name
          /here/office/y.bak
        /here/office/old (files not counted)
          excluded by night

      2 jobs: 0 loops, 0 shared destinations, 0 regions copied repeatedly, 2 not covered.
      Accepted findings aren't counted.

      """)
  })
}

test "a file with no original can be accepted, and a region only from its top" with scenarios {
  list = list_of([upload], survey: ["office"], accept: [
    `{"kind": "uncovered", "folder": "office", "match": ["/permit.pdf"], "why": "on paper"}`,
    `{"kind": "uncovered", "folder": "FOLDER", "why": "archived"}`,
  ])

  (folder, exit_code, ending) = each(
    (
      "office/old/2019",
      u8(1),
      """
            nothing found

        REGIONS THAT NO JOB COVERS (1)
          /here/office/old (1 file in 2 folders)

        1 job: 0 loops, 0 shared destinations, 0 regions copied repeatedly, 1 not covered.
        """,
    ),
    (
      "office/old",
      0,
      """
            1 region

        1 job: 0 loops, 0 shared destinations, 0 regions copied repeatedly, 0 not covered.
        """,
    ),
  )

  tree = uploaded + ["office/permit.pdf", "office/old/2019/a.pdf"]
  with_disk(list.replace("FOLDER", folder), tree, () => {
    expect_ending(exit_code, """
      ACCEPTED (2)
        uncovered /here/office: on paper
          1 file
        uncovered /here/{folder}: archived
      {ending}
      Accepted findings aren't counted.

      """)
  })
}

test "an entry doesn't reach through a link in its folder" with scenarios {
  scans = `{"name": "scans", "source": "scans", "destination": "nas/scans"}`
  jobs = [night.replace(`"cache/"`, `"cache/", "/scans"`)[..], week, scans]
  with_disk(office_list(jobs), office + ["scans/permit.pdf", "office/scanned -> ../scans"], () => {
    expect_ending(1, """
      ACCEPTED (2)
        repeated /here/office: second backup
          1 region
        uncovered /here/office: scratch
          1 region, 1 file

      DATA COPIED REPEATEDLY (1)
        /here/scans (1 file in 1 folder)
          copied 2 times, by scans, week

      3 jobs: 0 loops, 0 shared destinations, 1 region copied repeatedly, 0 not covered.
      Accepted findings aren't counted.

      """)
  })
}

test "--json moves accepted files to their entries, in the report's order" with scenarios {
  list = list_of([upload], survey: ["office"], accept: [
    `{"kind": "uncovered", "folder": "office", "match": ["a.*", "x.tmp", "old/"], "why": "one\ntwo"}`,
    `{"kind": "uncovered", "folder": "office/a.pdf", "why": "no folder"}`,
  ])

  files = ["office/a.pdf", "office/b.pdf", "office/x.tmp", "office/y.tmp", "office/old/c.pdf"]
  with_disk(list, uploaded + files, () => {
    report = json.decode<Report>(run_command("--json jobs.json").stdout)
    (top, old_files) = (report.regions[0], report.regions[1])
    expect top.left_out == ["/here/office/y.tmp"] and top.no_original == ["/here/office/b.pdf"]
    expect top.file_count == 5 and not top.is_accepted
    expect old_files.is_uncovered and old_files.is_accepted
    expect report.accepted.map(it => (it.folder, it.why, it.regions, it.files)) == [
      (
        "/here/office",
        `one\x0atwo`,
        ["/here/office/old"],
        ["/here/office/x.tmp", "/here/office/a.pdf"],
      ),
      ("office/a.pdf", "no folder", [], []),
    ]
  })
}

test "a marked job with no source is away, and that's no finding" with scenarios {
  list = `
    {"jobs": [
      {"name": "upload", "source": "/no-such-office/tablet", "destination": "/no-such-office/nas/inbox",
       "removable_source": true}]}
    `
  expect_report(list, exit_code: 0, report: """
    JOBS (1)
      upload
        from /no-such-office/tablet (away)
        to   /no-such-office/nas/inbox (doesn't exist yet)

    WHERE A FILE IN EACH REGION WOULD TRAVEL (2)
      /no-such-office/nas/inbox (doesn't exist yet)
        written by upload
        stays here
      /no-such-office/tablet (doesn't exist yet)
        -> /no-such-office/nas/inbox/sample.txt  [upload]

    1 job: 0 loops, 0 shared destinations, 0 regions copied repeatedly, 0 not covered.
    Some sources are away.

    """)
}

test "the mark doesn't make the source for another job" with scenarios {
  list = `
    {"jobs": [
      {"name": "upload", "source": "/no-such-office/tablet", "destination": "/no-such-office/inbox",
       "removable_source": true},
      {"name": "spare", "source": "/no-such-office/tablet", "destination": "/no-such-office/usb",
       "removable_source": false}]}
    `
  expect_report(list, exit_code: 1, report: """
    JOBS (2)
      upload
        from /no-such-office/tablet (away)
        to   /no-such-office/inbox (doesn't exist yet)
      spare
        from /no-such-office/tablet (doesn't exist yet)
        to   /no-such-office/usb (doesn't exist yet)

    WHERE A FILE IN EACH REGION WOULD TRAVEL (3)
      /no-such-office/inbox (doesn't exist yet)
        written by upload
        stays here
      /no-such-office/tablet (doesn't exist yet)
        -> /no-such-office/inbox/sample.txt  [upload]
        -> /no-such-office/usb/sample.txt  [spare]
      /no-such-office/usb (doesn't exist yet)
        written by spare
        stays here

    DATA COPIED REPEATEDLY (1)
      /no-such-office/tablet (doesn't exist yet)
        copied 2 times, by upload, spare

    JOBS THAT COPY NOTHING (1)
      job spare: its source /no-such-office/tablet doesn't exist

    2 jobs: 0 loops, 0 shared destinations, 1 region copied repeatedly, 0 not covered.
    Some sources are away.
    Some jobs copy nothing.

    """)
}

test "two away jobs are still two writers" with scenarios {
  list = `
    {"jobs": [
      {"name": "a", "source": "/no-such-office/tablet-a", "destination": "/no-such-office/inbox",
       "removable_source": true},
      {"name": "b", "source": "/no-such-office/tablet-b", "destination": "/no-such-office/inbox",
       "removable_source": true}]}
    `
  expect_report(list, exit_code: 1, report: """
    JOBS (2)
      a
        from /no-such-office/tablet-a (away)
        to   /no-such-office/inbox (doesn't exist yet)
      b
        from /no-such-office/tablet-b (away)
        to   /no-such-office/inbox (doesn't exist yet)

    WHERE A FILE IN EACH REGION WOULD TRAVEL (3)
      /no-such-office/inbox (doesn't exist yet)
        written by a, b
        stays here
      /no-such-office/tablet-a (doesn't exist yet)
        -> /no-such-office/inbox/sample.txt  [a]
      /no-such-office/tablet-b (doesn't exist yet)
        -> /no-such-office/inbox/sample.txt  [b]

    DESTINATIONS WITH TWO WRITERS (1)
      /no-such-office/inbox
        /no-such-office/tablet-a/sample.txt -> /no-such-office/inbox/sample.txt  [a]
        /no-such-office/tablet-b/sample.txt -> /no-such-office/inbox/sample.txt  [b]

    2 jobs: 0 loops, 1 shared destination, 0 regions copied repeatedly, 0 not covered.
    Some sources are away.

    """)
}

test "--json says of each job whether it's away" with scenarios {
  list = `
    {"jobs": [
      {"name": "upload", "source": "/no-such-office/tablet", "destination": "/no-such-office/inbox",
       "removable_source": true},
      {"name": "old", "source": "/no-such-office/maps", "destination": "/no-such-office/nas"}]}
    `
  expect_json(list, exit_code: 1, report: `
    {"jobs": [{"name": "upload", "source": {"written": "/no-such-office/tablet", "real":
    "/no-such-office/tablet", "exists": false, "links": []}, "destination": {"written":
    "/no-such-office/inbox", "real": "/no-such-office/inbox", "exists": false, "links": []},
    "is_away": true}, {"name": "old", "source": {"written": "/no-such-office/maps", "real":
    "/no-such-office/maps", "exists": false, "links": []}, "destination": {"written":
    "/no-such-office/nas", "real": "/no-such-office/nas", "exists": false, "links": []},
    "is_away": false}], "loops": [], "shared_destinations": [], "regions": [{"folder":
    "/no-such-office/inbox", "exists": false, "is_one_folder": false, "folder_count": 0,
    "file_count": 0, "is_fully_counted": true, "written_by": ["upload"], "excluded_by": [],
    "is_uncovered": false, "is_accepted": false, "left_out": [], "no_original": [], "copy_count":
    0, "is_endless": false, "is_cut_short": false, "copies": []}, {"folder":
    "/no-such-office/maps", "exists": false, "is_one_folder": false, "folder_count": 0,
    "file_count": 0, "is_fully_counted": true, "written_by": [], "excluded_by": [],
    "is_uncovered": false, "is_accepted": false, "left_out": [], "no_original": [], "copy_count":
    1, "is_endless": false, "is_cut_short": false, "copies": [{"job": "old", "from":
    "/no-such-office/maps/sample.txt", "to": "/no-such-office/nas/sample.txt", "generation": 1,
    "outcome": "fresh"}]}, {"folder": "/no-such-office/nas", "exists": false, "is_one_folder":
    false, "folder_count": 0, "file_count": 0, "is_fully_counted": true, "written_by": ["old"],
    "excluded_by": [], "is_uncovered": false, "is_accepted": false, "left_out": [], "no_original":
    [], "copy_count": 0, "is_endless": false, "is_cut_short": false, "copies": []}, {"folder":
    "/no-such-office/tablet", "exists": false, "is_one_folder": false, "folder_count": 0,
    "file_count": 0, "is_fully_counted": true, "written_by": [], "excluded_by": [],
    "is_uncovered": false, "is_accepted": false, "left_out": [], "no_original": [], "copy_count":
    1, "is_endless": false, "is_cut_short": false, "copies": [{"job": "upload", "from":
    "/no-such-office/tablet/sample.txt", "to": "/no-such-office/inbox/sample.txt", "generation":
    1, "outcome": "fresh"}]}], "idle": ["job old: its source /no-such-office/maps doesn't exist"],
    "gaps": [], "accepted": []}
    `)
}

test "a mark that's neither true nor false ends with 2" with scenarios {
  list = `
    {"jobs": [
      {"name": "upload", "source": "/no-such-office/tablet", "destination": "/no-such-office/inbox",
       "removable_source": "yes"}]}
    `
  with_disk(list, [], () => {
    found = run_command("jobs.json")
    expect found.exit_code == 2 and found.stdout == "" and found.stderr.contains("removable_source")
  })
}

const tablet_list = `
  {"survey": ["office"],
   "jobs": [{"name": "night", "source": "office", "destination": "nas"},
            {"name": "upload", "source": "tablet", "removable_source": true,
             "destination": "office/inbox"}],
   "accept": [{"kind": "repeated", "folder": "tablet", "times": 2, "why": "uploads"}]}
  `

const unplugged: List<Str> = [
  "office/plot.csv",
  "office/inbox/a.csv",
  "media/",
  "tablet -> media/TABLET",
]

test "a sound office ends with 0 while its tablet is unplugged" with scenarios {
  with_disk(tablet_list, unplugged, () => {
    expect run_command("jobs.json").stdout.contains("""
        upload
          from /here/media/TABLET (away)
               written as tablet
               /here/tablet is a link to media/TABLET
          to   /here/office/inbox

      """)
    expect_ending(0, """
      ACCEPTED (1)
        repeated /here/media/TABLET: uploads
          1 region

      2 jobs: 0 loops, 0 shared destinations, 0 regions copied repeatedly, 0 not covered.
      Accepted findings aren't counted.
      Some sources are away.

      """)
  })
}

test "with its tablet plugged in, the mark changes nothing" with scenarios {
  with_disk(tablet_list, unplugged + ["media/TABLET/a.csv"], () => {
    unmarked = tablet_list.replace(`"removable_source": true,`, "")
    expect unmarked != tablet_list
    write_file("unmarked.json", unmarked)
    option = each("", "--json ")
    found = run_command("{option}jobs.json")
    expect found == run_command("{option}unmarked.json") and found.exit_code == 0
  })
}

test "the summary's line for away jobs comes after the entries', and before the rest"
    with scenarios {
  list = `
    {"survey": ["lost"],
     "jobs": [{"name": "upload", "source": "tablet", "destination": "a", "removable_source": true},
              {"name": "old", "source": "maps", "destination": "b"}],
     "accept": [{"kind": "repeated", "folder": "maps", "times": 2, "why": "second backup"}]}
    `
  with_disk(list, [], () => {
    found = run_command("jobs.json")
    expect found.exit_code == 3 and found.stdout.ends_with("""
      0 not covered.
      Some entries accept nothing.
      Some sources are away.
      Some jobs copy nothing.
      The survey is incomplete, so there may be more.

      """)
  })
}

test "an away job makes the folders above its destination" with scenarios {
  list = `
    {"jobs": [
      {"name": "week", "source": "/no-such-office/nas", "destination": "/no-such-office/vault"},
      {"name": "upload", "source": "/no-such-office/tablet", "destination": "/no-such-office/nas/inbox",
       "removable_source": true}],
     "accept": [
      {"kind": "repeated", "folder": "/no-such-office/tablet", "times": 2,
       "why": "second backup"}]}
    `
  expect_report(list, exit_code: 0, report: """
    JOBS (2)
      week
        from /no-such-office/nas (doesn't exist yet)
        to   /no-such-office/vault (doesn't exist yet)
      upload
        from /no-such-office/tablet (away)
        to   /no-such-office/nas/inbox (doesn't exist yet)

    WHERE A FILE IN EACH REGION WOULD TRAVEL (4)
      /no-such-office/nas (doesn't exist yet)
        -> /no-such-office/vault/sample.txt  [week]
      /no-such-office/nas/inbox (doesn't exist yet)
        written by upload
        -> /no-such-office/vault/inbox/sample.txt  [week]
      /no-such-office/tablet (doesn't exist yet)
        -> /no-such-office/nas/inbox/sample.txt  [upload]
           -> /no-such-office/vault/inbox/sample.txt  [week]
      /no-such-office/vault (doesn't exist yet)
        written by week
        stays here

    ACCEPTED (1)
      repeated /no-such-office/tablet: second backup
        1 region

    2 jobs: 0 loops, 0 shared destinations, 0 regions copied repeatedly, 0 not covered.
    Accepted findings aren't counted.
    Some sources are away.

    """)
}

test "an away job makes no folder below its destination" with scenarios {
  list = `
    {"jobs": [
      {"name": "upload", "source": "/no-such-office/tablet", "destination": "/no-such-office/inbox",
       "removable_source": true},
      {"name": "sort", "source": "/no-such-office/inbox/photos", "destination": "/no-such-office/photos"}]}
    `
  expect_report(list, exit_code: 1, report: """
    JOBS (2)
      upload
        from /no-such-office/tablet (away)
        to   /no-such-office/inbox (doesn't exist yet)
      sort
        from /no-such-office/inbox/photos (doesn't exist yet)
        to   /no-such-office/photos (doesn't exist yet)

    WHERE A FILE IN EACH REGION WOULD TRAVEL (4)
      /no-such-office/inbox (doesn't exist yet)
        written by upload
        stays here
      /no-such-office/inbox/photos (doesn't exist yet)
        written by upload
        -> /no-such-office/photos/sample.txt  [sort]
      /no-such-office/photos (doesn't exist yet)
        written by sort
        stays here
      /no-such-office/tablet (doesn't exist yet)
        -> /no-such-office/inbox/sample.txt  [upload]

    JOBS THAT COPY NOTHING (1)
      job sort: its source /no-such-office/inbox/photos doesn't exist

    2 jobs: 0 loops, 0 shared destinations, 0 regions copied repeatedly, 0 not covered.
    Some sources are away.
    Some jobs copy nothing.

    """)
}

test "a loop through an away job is still a loop" with scenarios {
  list = `
    {"jobs": [
      {"name": "out", "source": "/no-such-office/plots", "destination": "/no-such-office/tablet"},
      {"name": "in", "source": "/no-such-office/tablet", "destination": "/no-such-office/plots/in",
       "removable_source": true}]}
    `
  expect_report(list, exit_code: 1, report: """
    JOBS (2)
      out
        from /no-such-office/plots (doesn't exist yet)
        to   /no-such-office/tablet (doesn't exist yet)
      in
        from /no-such-office/tablet (away)
        to   /no-such-office/plots/in (doesn't exist yet)

    WHERE A FILE IN EACH REGION WOULD TRAVEL (3)
      /no-such-office/plots (doesn't exist yet)
        -> /no-such-office/tablet/sample.txt  [out]
           -> /no-such-office/plots/in/sample.txt  [in]
              -> /no-such-office/tablet/in/sample.txt  [out], and on without end
      /no-such-office/plots/in (doesn't exist yet)
        written by in
        -> /no-such-office/tablet/in/sample.txt  [out]
           -> /no-such-office/plots/in/in/sample.txt  [in]
              -> /no-such-office/tablet/in/in/sample.txt  [out], and on without end
      /no-such-office/tablet (doesn't exist yet)
        written by out
        -> /no-such-office/plots/in/sample.txt  [in]
           -> /no-such-office/tablet/in/sample.txt  [out]
              -> /no-such-office/plots/in/in/sample.txt  [in], and on without end

    DATA COPIED REPEATEDLY (3)
      /no-such-office/plots (doesn't exist yet)
        copied without end, by out, in
      /no-such-office/plots/in (doesn't exist yet)
        copied without end, by out, in
      /no-such-office/tablet (doesn't exist yet)
        copied without end, by in, out

    LOOPS THAT NEST COPIES EVER DEEPER (1)
      out, then in
        /no-such-office/plots/sample.txt
        -> /no-such-office/tablet/sample.txt  [out]
        -> /no-such-office/plots/in/sample.txt  [in]
        and around again, deeper each time

    2 jobs: 1 loop, 0 shared destinations, 3 regions copied repeatedly, 0 not covered.
    Some sources are away.

    """)
}

const following_night =
  `{"name": "night", "source": "office", "destination": "nas", "follow_destination_links": true}`

const merged_nas: List<Str> = [
  "office/new/p.csv", "office/new/sub/q.csv", "nas/new/", "nas/old -> new",
]

test "a job that overwrites its own copies is both writers of one destination" with scenarios {
  with_disk(
    list_of([following_night]),
    merged_nas + ["office/old/p.csv", "office/old/sub/q.csv"],
    () => {
      found = run_command("jobs.json")
      expect found.exit_code == 1 and found.stdout.ends_with("""
        DESTINATIONS WITH TWO WRITERS (1)
          /here/nas/new
            /here/office/new/sample.txt -> /here/nas/new/sample.txt  [night]
            /here/office/old/sample.txt -> /here/nas/new/sample.txt  [night]

        1 job: 0 loops, 1 shared destination, 0 regions copied repeatedly, 0 not covered.

        """)
    },
  )
}

test "with only one folder to copy there, it overwrites nothing" with scenarios {
  with_disk(list_of([following_night]), merged_nas + [each("office/", "office/old -> new")], () => {
    found = run_command("jobs.json")
    expect found.exit_code == 0 and found.stdout.contains(" 0 shared destinations")
  })
}

test "a Windows share is refused, as other remote paths are" with scenarios {
  night_to_share =
    `{"name": "night", "source": "/no-such-office/office", "destination": "\\\\nas\\backup"}`
  local_job = `
    {"name": "upload", "source": "/no-such-office/tablet", "destination": "/no-such-office/inbox",
     "removable_source": true}
    `
  (list, culprit) = each(
    (list_of([night_to_share]), `job night: "\\\\nas\\backup"`),
    (list_of([local_job], survey: [`\\nas\maps`]), `survey: "\\\\nas\\maps"`),
  )

  expect_refusal(list, "{culprit}: only local folders can be surveyed. If it's one, begin with ./")
}

test "a share that's written with slashes is a local folder" with scenarios {
  job = `{"name": "night", "source": "office", "destination": "//nas/backup"}`
  with_disk(list_of([job]), ["office/a.csv"], () => {
    found = run_command("jobs.json")
    expect found.exit_code == 0 and found.stdout.contains("-> /nas/backup/sample.txt  [night]")
  })
}

const scan = `{"name": "scan", "source": "scans", "destination": "data/maps"}`

const linked_nas: List<Str> = [
  "office/a.csv",
  "data/maps/m.tif",
  "scans/m.tif",
  "nas/maps -> /here/data/maps",
]

test "a job that has copied a link writes nothing through it" with scenarios {
  with_disk(
    list_of([following_night, scan]),
    linked_nas + ["office/maps -> /here/data/maps"],
    () => {
      found = run_command("jobs.json")
      expect found.exit_code == 0
      expect found.stdout.contains("  /here/data/maps (1 file in 1 folder)\n    written by scan\n")
    },
  )
}

test "a job that has a folder to copy onto a link does write through it" with scenarios {
  with_disk(list_of([following_night, scan]), linked_nas + ["office/maps/"], () => {
    found = run_command("jobs.json")
    expect found.exit_code == 1 and found.stdout.contains("""
      DESTINATIONS WITH TWO WRITERS (1)
        /here/data/maps
          /here/office/maps/sample.txt -> /here/data/maps/sample.txt  [night]
          /here/scans/sample.txt -> /here/data/maps/sample.txt  [scan]
      """)
  })
}

test "a copied link to an excluded folder makes no second writer" with scenarios {
  jobs = [
    following_night.replace("}", `, "exclude": ["/2027"]}`)[..],
    `{"name": "year", "source": "office/2027", "destination": "nas/2027"}`,
  ]

  tree = ["office/2027/a.csv", "nas/2027/", "office/current -> 2027", "nas/current -> 2027"]
  with_disk(list_of(jobs), tree, () => {
    found = run_command("jobs.json")
    expect found.exit_code == 0 and found.stdout.contains(" 0 shared destinations")
  })
}

test "a copied link that points upward is no gap" with scenarios {
  with_disk(
    list_of([following_night]),
    ["office/p/a.csv", "office/p/up -> ..", "nas/p/up -> .."],
    () => {
      found = run_command("jobs.json")
      expect found.exit_code == 0 and not found.stdout.contains("NOT SURVEYED")
    },
  )
}

test "nor does a job write in the folder that has its link's name" with scenarios {
  list = list_of([night, scan.replace("data", "nas")])
  with_disk(list, ["scans/m.tif", "office/maps -> ../scans"], () => {
    found = run_command("jobs.json")
    expect found.exit_code == 0
    expect found.stdout.contains("  /here/nas/maps (doesn't exist yet)\n    written by scan\n")
  })
}

test "an entry for what's on an unplugged tablet is no finding" with scenarios {
  list = `
    {"jobs": [
      {"name": "upload", "source": "/no-such-office/tablet",
       "destination": "/no-such-office/inbox", "removable_source": true}],
     "accept": [
      {"kind": "repeated", "folder": "/no-such-office/tablet/photos", "times": 2,
       "why": "archived"}]}
    `
  expect_report(list, exit_code: 0, report: """
    JOBS (1)
      upload
        from /no-such-office/tablet (away)
        to   /no-such-office/inbox (doesn't exist yet)

    WHERE A FILE IN EACH REGION WOULD TRAVEL (2)
      /no-such-office/inbox (doesn't exist yet)
        written by upload
        stays here
      /no-such-office/tablet (doesn't exist yet)
        -> /no-such-office/inbox/sample.txt  [upload]

    ACCEPTED (1)
      repeated /no-such-office/tablet/photos: archived
        nothing found while a source is away

    1 job: 0 loops, 0 shared destinations, 0 regions copied repeatedly, 0 not covered.
    Some sources are away.

    """)
}

test "that goes for an entry at or above the tablet, unless it's for other jobs" with scenarios {
  list = `
    {"jobs": [
      {"name": "upload", "source": "/no-such-office/tablet",
       "destination": "/no-such-office/inbox", "removable_source": true},
      {"name": "card", "source": "/no-such-office/card", "destination": "/no-such-office/photos",
       "removable_source": true}],
     "accept": [
      {"kind": "repeated", "folder": "/no-such-office", "times": 2, "why": "above"},
      {"kind": "repeated", "folder": "/no-such-office/tablet", "times": 2, "why": "at",
       "jobs": ["upload"]},
      {"kind": "repeated", "folder": "/no-such-office/tablet", "times": 2, "why": "another job",
       "jobs": ["card"]},
      {"kind": "repeated", "folder": "/no-such-office/tablet-old", "times": 2, "why": "beside"}]}
    `
  expect_report(list, exit_code: 1, report: """
    JOBS (2)
      upload
        from /no-such-office/tablet (away)
        to   /no-such-office/inbox (doesn't exist yet)
      card
        from /no-such-office/card (away)
        to   /no-such-office/photos (doesn't exist yet)

    WHERE A FILE IN EACH REGION WOULD TRAVEL (4)
      /no-such-office/card (doesn't exist yet)
        -> /no-such-office/photos/sample.txt  [card]
      /no-such-office/inbox (doesn't exist yet)
        written by upload
        stays here
      /no-such-office/photos (doesn't exist yet)
        written by card
        stays here
      /no-such-office/tablet (doesn't exist yet)
        -> /no-such-office/inbox/sample.txt  [upload]

    ACCEPTED (4)
      repeated /no-such-office: above
        nothing found while a source is away
      repeated /no-such-office/tablet: at
        nothing found while a source is away
      repeated /no-such-office/tablet: another job
        nothing found
      repeated /no-such-office/tablet-old: beside
        nothing found

    2 jobs: 0 loops, 0 shared destinations, 0 regions copied repeatedly, 0 not covered.
    Some entries accept nothing.
    Some sources are away.

    """)
}

test "an entry for shared writers is a finding even while they're away" with scenarios {
  list = `
    {"jobs": [
      {"name": "upload", "source": "/no-such-office/tablet",
       "destination": "/no-such-office/inbox", "removable_source": true},
      {"name": "card", "source": "/no-such-office/card", "destination": "/no-such-office/photos",
       "removable_source": true}],
     "accept": [
      {"kind": "shared", "folder": "/no-such-office", "jobs": ["upload", "card"],
       "why": "uploads"}]}
    `
  expect_report(list, exit_code: 1, report: """
    JOBS (2)
      upload
        from /no-such-office/tablet (away)
        to   /no-such-office/inbox (doesn't exist yet)
      card
        from /no-such-office/card (away)
        to   /no-such-office/photos (doesn't exist yet)

    WHERE A FILE IN EACH REGION WOULD TRAVEL (4)
      /no-such-office/card (doesn't exist yet)
        -> /no-such-office/photos/sample.txt  [card]
      /no-such-office/inbox (doesn't exist yet)
        written by upload
        stays here
      /no-such-office/photos (doesn't exist yet)
        written by card
        stays here
      /no-such-office/tablet (doesn't exist yet)
        -> /no-such-office/inbox/sample.txt  [upload]

    ACCEPTED (1)
      shared /no-such-office: uploads
        nothing found

    2 jobs: 0 loops, 0 shared destinations, 0 regions copied repeatedly, 0 not covered.
    Some entries accept nothing.
    Some sources are away.

    """)
}

const tablet_upload =
  `{"name": "upload", "source": "tablet", "destination": "inbox", "removable_source": true}`

const photos = `{"name": "photos", "source": "inbox/photos", "destination": "archive"}`

const archived = `{"kind": "repeated", "folder": "tablet/photos", "times": 2, "why": "archived"}`
const photo_in_inbox: List<Str> = ["inbox/photos/a.jpg"]
const photo_on_both: List<Str> = ["inbox/photos/a.jpg", "tablet/photos/a.jpg"]

test "an office whose entry is for a folder on its tablet is sound, plugged in or not"
    with scenarios {
  (tree, found, last_line) = each(
    (photo_on_both, "1 region", "Accepted findings aren't counted."),
    (photo_in_inbox, "nothing found while a source is away", "Some sources are away."),
  )

  with_disk(list_of([tablet_upload, photos], accept: [archived]), tree, () => {
    expect_ending(0, """
      ACCEPTED (1)
        repeated /here/tablet/photos: archived
          {found}

      2 jobs: 0 loops, 0 shared destinations, 0 regions copied repeatedly, 0 not covered.
      {last_line}

      """)
  })
}

test "with the tablet plugged in, that entry warns of a backup that has stopped" with scenarios {
  with_disk(list_of([tablet_upload], accept: [archived]), photo_on_both, () => {
    expect_ending(1, """
      ACCEPTED (1)
        repeated /here/tablet/photos: archived
          nothing found

      1 job: 0 loops, 0 shared destinations, 0 regions copied repeatedly, 0 not covered.
      Some entries accept nothing.

      """)
  })
}

test "--json has no field for an entry's source being away" with scenarios {
  with_disk(list_of([tablet_upload, photos], accept: [archived]), photo_in_inbox, () => {
    expect run_command("--json jobs.json").stdout
      .words()
      .list()
      .join("")
      .ends_with(
        `"accepted":[{"kind":"repeated","folder":"/here/tablet/photos","why":"archived",`
          + `"regions":[],"files":[],"pairs":[]}]}`
      )
  })
}

test "a trip back is told by the shortest route, though a longer one is listed first"
    with scenarios {
  list = `
    {"jobs": [
      {"name": "pack", "source": "/no-such-office/office",
       "destination": "/no-such-office/laptop", "removable_source": true},
      {"name": "night", "source": "/no-such-office/office", "destination": "/no-such-office/nas",
       "removable_source": true},
      {"name": "unpack", "source": "/no-such-office/laptop",
       "destination": "/no-such-office/field"},
      {"name": "out", "source": "/no-such-office/nas", "destination": "/no-such-office/field"},
      {"name": "in", "source": "/no-such-office/field", "destination": "/no-such-office/nas"}]}
    `
  expect_report(list, exit_code: 1, report: """
    JOBS (5)
      pack
        from /no-such-office/office (away)
        to   /no-such-office/laptop (doesn't exist yet)
      night
        from /no-such-office/office (away)
        to   /no-such-office/nas (doesn't exist yet)
      unpack
        from /no-such-office/laptop (doesn't exist yet)
        to   /no-such-office/field (doesn't exist yet)
      out
        from /no-such-office/nas (doesn't exist yet)
        to   /no-such-office/field (doesn't exist yet)
      in
        from /no-such-office/field (doesn't exist yet)
        to   /no-such-office/nas (doesn't exist yet)

    WHERE A FILE IN EACH REGION WOULD TRAVEL (4)
      /no-such-office/field (doesn't exist yet)
        written by unpack, out
        -> /no-such-office/nas/sample.txt  [in]
           -> /no-such-office/field/sample.txt  [out], back where it was
      /no-such-office/laptop (doesn't exist yet)
        written by pack
        -> /no-such-office/field/sample.txt  [unpack]
           -> /no-such-office/nas/sample.txt  [in]
              -> /no-such-office/field/sample.txt  [out], back where it was
      /no-such-office/nas (doesn't exist yet)
        written by night, in
        -> /no-such-office/field/sample.txt  [out]
           -> /no-such-office/nas/sample.txt  [in], back where it was
      /no-such-office/office (doesn't exist yet)
        -> /no-such-office/laptop/sample.txt  [pack]
           -> /no-such-office/field/sample.txt  [unpack]
              -> /no-such-office/nas/sample.txt  [in], back where it was
        -> /no-such-office/nas/sample.txt  [night]
           -> /no-such-office/field/sample.txt  [out], where another route puts it too

    DATA COPIED REPEATEDLY (2)
      /no-such-office/laptop (doesn't exist yet)
        copied 2 times, by unpack, in
      /no-such-office/office (doesn't exist yet)
        copied 4 times, by pack, unpack, night, out

    DESTINATIONS WITH TWO WRITERS (2)
      /no-such-office/field
        /no-such-office/laptop/sample.txt -> /no-such-office/field/sample.txt  [unpack]
        /no-such-office/nas/sample.txt -> /no-such-office/field/sample.txt  [out]
      /no-such-office/nas
        /no-such-office/office/sample.txt -> /no-such-office/nas/sample.txt  [night]
        /no-such-office/field/sample.txt -> /no-such-office/nas/sample.txt  [in]

    5 jobs: 0 loops, 2 shared destinations, 2 regions copied repeatedly, 0 not covered.
    Some sources are away.

    """)
}

test "so an entry for four copies holds in that order too" with scenarios {
  list = `
    {"jobs": [
      {"name": "pack", "source": "/no-such-office/office",
       "destination": "/no-such-office/laptop", "removable_source": true},
      {"name": "night", "source": "/no-such-office/office", "destination": "/no-such-office/nas",
       "removable_source": true},
      {"name": "unpack", "source": "/no-such-office/laptop",
       "destination": "/no-such-office/field"},
      {"name": "out", "source": "/no-such-office/nas", "destination": "/no-such-office/field"},
      {"name": "in", "source": "/no-such-office/field", "destination": "/no-such-office/nas"}],
     "accept": [
      {"kind": "repeated", "folder": "/no-such-office/office", "times": 4, "jobs": ["night",
       "pack", "unpack", "out"], "why": "field copies"},
      {"kind": "repeated", "folder": "/no-such-office/laptop", "times": 2,
       "why": "field copies"},
      {"kind": "shared", "folder": "/no-such-office", "jobs": ["night", "unpack", "out", "in"],
       "why": "two-way sync"}]}
    `
  expect_report(list, exit_code: 0, report: """
    JOBS (5)
      pack
        from /no-such-office/office (away)
        to   /no-such-office/laptop (doesn't exist yet)
      night
        from /no-such-office/office (away)
        to   /no-such-office/nas (doesn't exist yet)
      unpack
        from /no-such-office/laptop (doesn't exist yet)
        to   /no-such-office/field (doesn't exist yet)
      out
        from /no-such-office/nas (doesn't exist yet)
        to   /no-such-office/field (doesn't exist yet)
      in
        from /no-such-office/field (doesn't exist yet)
        to   /no-such-office/nas (doesn't exist yet)

    WHERE A FILE IN EACH REGION WOULD TRAVEL (4)
      /no-such-office/field (doesn't exist yet)
        written by unpack, out
        -> /no-such-office/nas/sample.txt  [in]
           -> /no-such-office/field/sample.txt  [out], back where it was
      /no-such-office/laptop (doesn't exist yet)
        written by pack
        -> /no-such-office/field/sample.txt  [unpack]
           -> /no-such-office/nas/sample.txt  [in]
              -> /no-such-office/field/sample.txt  [out], back where it was
      /no-such-office/nas (doesn't exist yet)
        written by night, in
        -> /no-such-office/field/sample.txt  [out]
           -> /no-such-office/nas/sample.txt  [in], back where it was
      /no-such-office/office (doesn't exist yet)
        -> /no-such-office/laptop/sample.txt  [pack]
           -> /no-such-office/field/sample.txt  [unpack]
              -> /no-such-office/nas/sample.txt  [in], back where it was
        -> /no-such-office/nas/sample.txt  [night]
           -> /no-such-office/field/sample.txt  [out], where another route puts it too

    ACCEPTED (3)
      repeated /no-such-office/office: field copies
        1 region
      repeated /no-such-office/laptop: field copies
        1 region
      shared /no-such-office: two-way sync
        2 pairs

    5 jobs: 0 loops, 0 shared destinations, 0 regions copied repeatedly, 0 not covered.
    Accepted findings aren't counted.
    Some sources are away.

    """)
}

test "two sides of a sync that get the file at once both copy it on" with scenarios {
  list = `
    {"jobs": [
      {"name": "night", "source": "/no-such-office/office", "destination": "/no-such-office/nas",
       "removable_source": true},
      {"name": "pack", "source": "/no-such-office/office",
       "destination": "/no-such-office/field", "removable_source": true},
      {"name": "out", "source": "/no-such-office/nas", "destination": "/no-such-office/field"},
      {"name": "in", "source": "/no-such-office/field", "destination": "/no-such-office/nas"}]}
    `
  expect_report(list, exit_code: 1, report: """
    JOBS (4)
      night
        from /no-such-office/office (away)
        to   /no-such-office/nas (doesn't exist yet)
      pack
        from /no-such-office/office (away)
        to   /no-such-office/field (doesn't exist yet)
      out
        from /no-such-office/nas (doesn't exist yet)
        to   /no-such-office/field (doesn't exist yet)
      in
        from /no-such-office/field (doesn't exist yet)
        to   /no-such-office/nas (doesn't exist yet)

    WHERE A FILE IN EACH REGION WOULD TRAVEL (3)
      /no-such-office/field (doesn't exist yet)
        written by pack, out
        -> /no-such-office/nas/sample.txt  [in]
           -> /no-such-office/field/sample.txt  [out], back where it was
      /no-such-office/nas (doesn't exist yet)
        written by night, in
        -> /no-such-office/field/sample.txt  [out]
           -> /no-such-office/nas/sample.txt  [in], back where it was
      /no-such-office/office (doesn't exist yet)
        -> /no-such-office/nas/sample.txt  [night]
           -> /no-such-office/field/sample.txt  [out], where another route puts it too
        -> /no-such-office/field/sample.txt  [pack]
           -> /no-such-office/nas/sample.txt  [in], where another route puts it too

    DATA COPIED REPEATEDLY (1)
      /no-such-office/office (doesn't exist yet)
        copied 4 times, by night, out, pack, in

    DESTINATIONS WITH TWO WRITERS (2)
      /no-such-office/field
        /no-such-office/office/sample.txt -> /no-such-office/field/sample.txt  [pack]
        /no-such-office/nas/sample.txt -> /no-such-office/field/sample.txt  [out]
      /no-such-office/nas
        /no-such-office/office/sample.txt -> /no-such-office/nas/sample.txt  [night]
        /no-such-office/field/sample.txt -> /no-such-office/nas/sample.txt  [in]

    4 jobs: 0 loops, 2 shared destinations, 1 region copied repeatedly, 0 not covered.
    Some sources are away.

    """)
}

test "an office is copied four times, whichever job comes first" with scenarios {
  ends = [
    ("night", "office", "nas"),
    ("pack", "office", "laptop"),
    ("unpack", "laptop", "field"),
    ("out", "nas", "field"),
    ("in", "field", "nas"),
  ]

  first = each(0..5)
  jobs = (ends[first..] + ends[..first]).map(((name, source, destination)) => {
    json.object().put("name", name).put("source", source).put("destination", destination).finish()
  })

  with_disk(list_of(jobs.map(job => job[..])), ["office/a.csv"], () => {
    found = run_command("jobs.json")
    expect found.stdout.contains("  /here/office (1 file in 1 folder)\n    copied 4 times, by ")
  })
}

test "an away job that excludes its destination inside its own source copies once" with scenarios {
  list = `
    {"jobs": [
      {"name": "keep", "source": "/no-such-office/tablet",
       "destination": "/no-such-office/tablet/old", "exclude": ["/old"], "removable_source": true}]}
    `
  expect_report(list, exit_code: 0, report: """
    JOBS (1)
      keep
        from /no-such-office/tablet (away)
        to   /no-such-office/tablet/old (doesn't exist yet)

    WHERE A FILE IN EACH REGION WOULD TRAVEL (2)
      /no-such-office/tablet (doesn't exist yet)
        -> /no-such-office/tablet/old/sample.txt  [keep]
      /no-such-office/tablet/old (doesn't exist yet)
        written by keep
        stays here

    1 job: 0 loops, 0 shared destinations, 0 regions copied repeatedly, 0 not covered.
    Some sources are away.

    """)
}

test "nesting that an exclusion stops is repeated copying, and no loop" with scenarios {
  list = `
    {"jobs": [
      {"name": "keep", "source": "/no-such-office/tablet",
       "destination": "/no-such-office/tablet/old", "exclude": ["/old/old"],
       "removable_source": true}]}
    `
  expect_report(list, exit_code: 1, report: """
    JOBS (1)
      keep
        from /no-such-office/tablet (away)
        to   /no-such-office/tablet/old (doesn't exist yet)

    WHERE A FILE IN EACH REGION WOULD TRAVEL (2)
      /no-such-office/tablet (doesn't exist yet)
        -> /no-such-office/tablet/old/sample.txt  [keep]
           -> /no-such-office/tablet/old/old/sample.txt  [keep]
      /no-such-office/tablet/old (doesn't exist yet)
        written by keep
        -> /no-such-office/tablet/old/old/sample.txt  [keep]

    DATA COPIED REPEATEDLY (1)
      /no-such-office/tablet (doesn't exist yet)
        copied 2 times, by keep

    1 job: 0 loops, 0 shared destinations, 1 region copied repeatedly, 0 not covered.
    Some sources are away.

    """)
}

test "a job that excludes sample.txt is shown with a sample of another name" with scenarios {
  list = `
    {"jobs": [
      {"name": "upload", "source": "/no-such-office/tablet",
       "destination": "/no-such-office/inbox", "exclude": ["*.txt"], "removable_source": true}]}
    `
  expect_report(list, exit_code: 0, report: """
    JOBS (1)
      upload
        from /no-such-office/tablet (away)
        to   /no-such-office/inbox (doesn't exist yet)

    WHERE A FILE IN EACH REGION WOULD TRAVEL (2)
      /no-such-office/inbox (doesn't exist yet)
        written by upload
        stays here
      /no-such-office/tablet (doesn't exist yet)
        -> /no-such-office/inbox/sample  [upload]

    1 job: 0 loops, 0 shared destinations, 0 regions copied repeatedly, 0 not covered.
    Some sources are away.

    """)
}

test "a journey that reaches the limit is a gap, and is shown as far as it got" with scenarios {
  list = `
    {"jobs": [
      {"name": "upload", "source": "/no-such-office/tablet",
       "destination": "/no-such-office/inbox", "removable_source": true},
      {"name": "week", "source": "/no-such-office/inbox", "destination": "/no-such-office/vault"}]}
    `
  expect_report(list, exit_code: 3, options: "--limit 1", report: """
    JOBS (2)
      upload
        from /no-such-office/tablet (away)
        to   /no-such-office/inbox (doesn't exist yet)
      week
        from /no-such-office/inbox (doesn't exist yet)
        to   /no-such-office/vault (doesn't exist yet)

    WHERE A FILE IN EACH REGION WOULD TRAVEL (3)
      /no-such-office/inbox (doesn't exist yet)
        written by upload
        -> /no-such-office/vault/sample.txt  [week]
      /no-such-office/tablet (doesn't exist yet)
        -> /no-such-office/inbox/sample.txt  [upload]
      /no-such-office/vault (doesn't exist yet)
        written by week
        stays here

    NOT SURVEYED (1)
      a file in /no-such-office/tablet has too many copies to follow (see --limit)

    2 jobs: 0 loops, 0 shared destinations, 0 regions copied repeatedly, 0 not covered.
    Some sources are away.
    The survey is incomplete, so there may be more.

    """)
}

test "a job or a survey folder that's left out is a gap, and ends with 3" with scenarios {
  list = `
    {"survey": ["/no-such-office/maps"],
     "jobs": [
      {"name": "night", "source": "/no-such-office/gone/../plots",
       "destination": "/no-such-office/nas"}]}
    `
  expect_report(list, exit_code: 3, report: """
    JOBS (1)
      night
        from /no-such-office/gone/../plots (left out)
        to   /no-such-office/nas (doesn't exist yet)

    NOT SURVEYED (2)
      job night: source /no-such-office/gone/../plots was left out: it has .. after a folder that doesn't exist
      survey folder /no-such-office/maps was left out: it doesn't exist

    1 job: 0 loops, 0 shared destinations, 0 regions copied repeatedly, 0 not covered.
    The survey is incomplete, so there may be more.

    """)
}

test "an away job that copies onto itself is listed, with its name escaped" with scenarios {
  list = `
    {"jobs": [
      {"name": "a\nb", "source": "/no-such-office/tablet",
       "destination": "/no-such-office/./tablet", "removable_source": true}]}
    `
  expect_report(list, exit_code: 1, report: """
    JOBS (1)
      a\\x0ab
        from /no-such-office/tablet (away)
        to   /no-such-office/tablet (doesn't exist yet)
             written as /no-such-office/./tablet

    WHERE A FILE IN EACH REGION WOULD TRAVEL (1)
      /no-such-office/tablet (doesn't exist yet)
        stays here

    JOBS THAT COPY NOTHING (1)
      job a\\x0ab: it copies /no-such-office/tablet onto itself

    1 job: 0 loops, 0 shared destinations, 0 regions copied repeatedly, 0 not covered.
    Some sources are away.
    Some jobs copy nothing.

    """)
}

test "two jobs with one name end with 2" with scenarios {
  list = `
    {"jobs": [
      {"name": "night", "source": "/no-such-office/plots", "destination": "/no-such-office/nas"},
      {"name": "night", "source": "/no-such-office/maps", "destination": "/no-such-office/usb"}]}
    `
  message = "two jobs are named night"
  expect_refusal(list, message)
}

test "an exclusion that would include files ends with 2" with scenarios {
  list = `
    {"jobs": [
      {"name": "night", "source": "/no-such-office/plots", "destination": "/no-such-office/nas",
       "exclude": ["*.tmp", "!keep.tmp"]}]}
    `
  message = `job night: exclusion "!keep.tmp": rules that begin with !, + or - aren't supported`
  expect_refusal(list, message)
}
