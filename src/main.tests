// These tests run the real main on a simulated machine. They cover the report's shape and the exit
// codes. Those in command/ share their helpers, and have a file for each other subject.
import file_details
import json
import server/scenarios { CommandResult, main_host, run_command, write_file }

// Runs the scene in /here, beside the list as jobs.json. Each line of the tree is a folder
// (`a/b/`), a file (`a/f`) or a link (`a/l -> b`).
pub fn with_disk(list: Str, tree: [Str], scene: fn()) {
  scenarios.run(main, autostart: false, files: [("jobs.json", list)], () => {
    for line in tree { lay_out(line) }
    scene()
  })
}

fn lay_out(line: Str) {
  (path, target) = line.cut_text(" -> ")
  for at, byte in path.bytes {
    if byte == '/' {
      main_host().edit_disk(disk => { disk.folders[path[..at]] = true })
    }
  }

  if target is some(written) {
    main_host().edit_disk(disk => with Fs, Disk, FileInfo, FileControl = edit disk {
      file_details.make_symlink(system.any_path(written), system.any_path(path))
    })
  } else if not path.ends_with("/") {
    write_file(path, "")
  }
}

// Each job and each entry is a JSON object.
pub fn list_of(jobs: [Str], survey: List<Text> = [], accept: [Str] = []) -> Text {
  `{"jobs": [JOBS], "survey": SURVEY, "accept": [ACCEPT]}`
    .replace("JOBS", jobs.join(", "))
    .replace("SURVEY", json.encode(survey))
    .replace("ACCEPT", accept.join(", "))
}

// The list gives exactly this report, on an empty disk.
pub fn expect_report(list: Str, exit_code: u8, options: Str = "", report: Str) {
  with_disk(list, [], () => {
    expect run_command("{options} jobs.json") == CommandResult { exit_code, stdout: report }
  })
}

// The same with --json, where only the report's spaces and line breaks may differ.
pub fn expect_json(list: Str, exit_code: u8, report: Str) {
  expect_report(list, exit_code, "--json", json.pretty(report.words().list().join(" ")) + "\n")
}

pub fn expect_refusal(list: Str, message: Str, tree: [Str] = []) {
  with_disk(list, tree, () => {
    expect run_command("jobs.json")
      == CommandResult { exit_code: 2, stderr: "folder-survey: {message}\n" }
  })
}

// `ending` is all that comes after the journeys, from ACCEPTED on.
pub fn expect_ending(exit_code: u8, ending: Str) {
  found = run_command("jobs.json")
  expect found.stdout.cut_bytes("\n\nACCEPTED").1 == ending.strip_prefix("ACCEPTED")
  expect found.exit_code == exit_code
}

test "a sound list ends with 0" with scenarios {
  list = `{"jobs": [{"name": "a", "source": "maps", "destination": "/nas"}]}`
  with_disk(list, ["maps/stand.gpkg"], () => {
    expect run_command("jobs.json") == CommandResult {
      stdout: """
        JOBS (1)
          a
            from /here/maps
            to   /nas (doesn't exist yet)

        WHERE A FILE IN EACH REGION WOULD TRAVEL (2)
          /here/maps (1 file in 1 folder)
            -> /nas/sample.txt  [a]
          /nas (doesn't exist yet)
            written by a
            stays here

        1 job: 0 loops, 0 shared destinations, 0 regions copied repeatedly, 0 not covered.

        """,
    }
  })
}

test "findings end with 1, and a gap with 3" with scenarios {
  list = `
    {"jobs": [{"name": "out", "source": "maps", "destination": "/nas"},
              {"name": "in", "source": "/nas", "destination": "maps/in"},
              {"name": "gone", "source": "gone", "destination": "/nas/x"}]}
    `
  with_disk(list, ["maps/stand.gpkg"], () => {
    found = run_command("jobs.json")
    expect found.exit_code == 1
    expect found.stdout.contains("job gone: its source /here/gone doesn't exist\n")
    expect found.stdout.contains("""
      DESTINATIONS WITH TWO WRITERS (1)
        /nas/x
          /here/maps/x/sample.txt -> /nas/x/sample.txt  [out]
          /here/gone/sample.txt -> /nas/x/sample.txt  [gone]

      LOOPS THAT NEST COPIES EVER DEEPER (1)
        out, then in
          /here/maps/sample.txt
          -> /nas/sample.txt  [out]
          -> /here/maps/in/sample.txt  [in]
          and around again, deeper each time
      """)

    cut_short = run_command("jobs.json --limit 1")
    expect cut_short.exit_code == 3 and cut_short.stdout.contains("The survey is incomplete")
  })
}

test "a job or a survey folder that's left out is a gap, and ends with 3" with scenarios {
  list = `
    {"survey": ["/no-such-office/maps"],
     "jobs": [
      {"name": "night", "source": "/no-such-office/gone/../plots",
       "destination": "/no-such-office/nas"}]}
    `
  expect_report(list, exit_code: 3, report: """
    JOBS (1)
      night
        from /no-such-office/gone/../plots (left out)
        to   /no-such-office/nas (doesn't exist yet)

    NOT SURVEYED (2)
      job night: source /no-such-office/gone/../plots was left out: it has .. after a folder that doesn't exist
      survey folder /no-such-office/maps was left out: it doesn't exist

    1 job: 0 loops, 0 shared destinations, 0 regions copied repeatedly, 0 not covered.
    The survey is incomplete, so there may be more.

    """)
}

test "the report shows each region's copies, and which regions have too many or none"
    with scenarios {
  list = `
    {"survey": ["srv"],
     "jobs": [{"name": "all", "source": "srv/a", "destination": "/b", "exclude": ["raw/", "*.laz"]},
              {"name": "onward", "source": "/b", "destination": "/c"},
              {"name": "side", "source": "srv/a", "destination": "/d", "exclude": ["raw", "*.laz"]}]}
    `
  scans = ["srv/a/1.laz", "srv/a/2.laz", "srv/a/3.laz", "srv/a/4.laz"]
  with_disk(list, scans[..] + ["srv/a/raw/f", "srv/a/f", "srv/new/f"], () => {
    found = run_command("jobs.json")
    expect found.exit_code == 1
    expect found.stdout.contains("""
        /here/srv/a (5 files in 1 folder)
          -> /b/sample.txt  [all]
             -> /c/sample.txt  [onward]
          -> /d/sample.txt  [side]
      """)
    expect found.stdout.contains("""
      REGIONS THAT NO JOB COVERS (3)
        /here/srv/a, only 4 files excluded by name
          /here/srv/a/1.laz
          /here/srv/a/2.laz
          /here/srv/a/3.laz
          and 1 more
        /here/srv/a/raw (1 file in 1 folder)
          excluded by all, side
        /here/srv/new (1 file in 1 folder)

      DATA COPIED REPEATEDLY (1)
        /here/srv/a (5 files in 1 folder)
          copied 3 times, by all, onward, side
      """)
  })
}

test "--json has every copy, where the prose stops at 30" with scenarios {
  jobs = List.filled_by(
    32,
    n => `{"name": "N", "source": "a", "destination": "/bN"}`.replace("N", "{n}"),
  )
  with_disk(list_of(jobs.map(job => job[..])), ["a/f"], () => {
    expect run_command("jobs.json").stdout.contains("/b29/sample.txt  [29]\n    and 2 more\n")

    printed = run_command("--json jobs.json")
    region = json.decode<Report>(printed.stdout).regions.last() else panic("no regions")
    expect printed.exit_code == 1 and region.folder == "/here/a"
    expect region.copies.map(made => made.to) == List.filled_by(32, n => "/b{n}/sample.txt")
  })
}

test "--json gives every field of every region, in order" with scenarios {
  list = `
    {"jobs": [{"name": "night", "source": "/no-such-office/plots", "destination": "/no-such-office/nas"}]}
    `
  report = `
    {"jobs": [{"name": "night", "source": {"written": "/no-such-office/plots", "real":
    "/no-such-office/plots", "exists": false, "links": []}, "destination": {"written":
    "/no-such-office/nas", "real": "/no-such-office/nas", "exists": false, "links": []},
    "is_away": false}],
    "loops": [], "shared_destinations": [], "regions": [{"folder": "/no-such-office/nas",
    "exists": false, "is_one_folder": false, "folder_count": 0, "file_count": 0,
    "is_fully_counted": true, "written_by": ["night"], "excluded_by": [], "is_uncovered": false,
    "is_accepted": false, "left_out": [], "no_original": [], "copy_count": 0, "is_endless":
    false, "is_cut_short": false, "copies": []}, {"folder": "/no-such-office/plots", "exists":
    false, "is_one_folder": false, "folder_count": 0, "file_count": 0, "is_fully_counted": true,
    "written_by": [], "excluded_by": [], "is_uncovered": false, "is_accepted": false,
    "left_out": [], "no_original": [], "copy_count": 1, "is_endless": false, "is_cut_short":
    false, "copies": [{"job": "night", "from": "/no-such-office/plots/sample.txt", "to":
    "/no-such-office/nas/sample.txt", "generation": 1, "outcome": "fresh"}]}], "idle": ["job
    night: its source /no-such-office/plots doesn't exist"], "gaps": [], "accepted": []}
    `
  expect_json(list, exit_code: 1, report)
}
