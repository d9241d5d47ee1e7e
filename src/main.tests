// These tests run the real main on a simulated machine.
import json
import server/scenarios { CommandResult, run_command, write_file }

fn with_list(list: Str, scene: fn()) {
  scenarios.run(main, autostart: false, files: [("jobs.json", list)], scene)
}

test "a sound list ends with 0" with scenarios {
  with_list(`{"jobs": [{"name": "a", "source": "maps", "destination": "/nas"}]}`, () => {
    write_file("maps/stand.gpkg", "")
    expect run_command("jobs.json") == CommandResult {
      stdout: """
        JOBS (1)
          a
            from /here/maps
            to   /nas (doesn't exist yet)

        WHERE A FILE IN EACH REGION WOULD TRAVEL (2)
          /here/maps (1 file in 1 folder)
            -> /nas/sample.txt  [a]
          /nas (doesn't exist yet)
            written by a
            stays here

        1 job: 0 loops, 0 shared destinations, 0 regions copied repeatedly, 0 not covered.

        """,
    }
  })
}

test "findings end with 1, and a gap with 3" with scenarios {
  list = `
    {"jobs": [{"name": "out", "source": "maps", "destination": "/nas"},
              {"name": "in", "source": "/nas", "destination": "maps/in"},
              {"name": "gone", "source": "gone", "destination": "/nas/x"}]}
    `
  with_list(list, () => {
    write_file("maps/stand.gpkg", "")
    found = run_command("jobs.json")
    expect found.exit_code == 1
    expect found.stdout.contains("job gone: its source /here/gone doesn't exist\n")
    expect found.stdout.contains("""
      DESTINATIONS WITH TWO WRITERS (1)
        /nas/x
          /here/maps/x/sample.txt -> /nas/x/sample.txt  [out]
          /here/gone/sample.txt -> /nas/x/sample.txt  [gone]

      LOOPS THAT NEST COPIES EVER DEEPER (1)
        out, then in
          /here/maps/sample.txt
          -> /nas/sample.txt  [out]
          -> /here/maps/in/sample.txt  [in]
          and around again, deeper each time
      """)

    cut_short = run_command("jobs.json --limit 1")
    expect cut_short.exit_code == 3 and cut_short.stdout.contains("The survey is incomplete")
  })
}

test "shows each region's copies, and which regions have too many or none" with scenarios {
  list = `
    {"survey": ["srv"],
     "jobs": [{"name": "all", "source": "srv/a", "destination": "/b", "exclude": ["raw/", "*.laz"]},
              {"name": "onward", "source": "/b", "destination": "/c"},
              {"name": "side", "source": "srv/a", "destination": "/d", "exclude": ["raw", "*.laz"]}]}
    `
  with_list(list, () => {
    for file in ["a/raw/f", "a/1.laz", "a/2.laz", "a/3.laz", "a/4.laz", "a/f", "new/f"] {
      write_file("srv/{file}", "")
    }

    found = run_command("jobs.json")
    expect found.exit_code == 1
    expect found.stdout.contains("""
        /here/srv/a (5 files in 1 folder)
          -> /b/sample.txt  [all]
             -> /c/sample.txt  [onward]
          -> /d/sample.txt  [side]
      """)
    expect found.stdout.contains("""
      REGIONS THAT NO JOB COVERS (3)
        /here/srv/a, only 4 files excluded by name
          /here/srv/a/1.laz
          /here/srv/a/2.laz
          /here/srv/a/3.laz
          and 1 more
        /here/srv/a/raw (1 file in 1 folder)
          excluded by all, side
        /here/srv/new (1 file in 1 folder)

      DATA COPIED REPEATEDLY (1)
        /here/srv/a (5 files in 1 folder)
          copied 3 times, by all, onward, side
      """)
  })
}

test "--json has every copy, where the prose stops at 30" with scenarios {
  jobs = List.filled_by(
    32,
    n => `{"name": "N", "source": "a", "destination": "/bN"}`.replace("N", "{n}"),
  )
  with_list(`{"jobs": [` + jobs.join(",") + "]}", () => {
    write_file("a/f", "")
    expect run_command("jobs.json").stdout.contains("/b29/sample.txt  [29]\n    and 2 more\n")

    printed = run_command("--json jobs.json")
    region = json.decode<Report>(printed.stdout).regions.last() else panic("no regions")
    expect printed.exit_code == 1 and region.folder == "/here/a"
    expect region.copies.map(made => made.to) == List.filled_by(32, n => "/b{n}/sample.txt")
  })
}

test "a list that can't be used ends with 2" with scenarios {
  with_list(`{"jobs": [], "survey": [""]}`, () => {
    expect run_command("jobs.json") == CommandResult {
      exit_code: 2,
      stderr: "folder-survey: survey: \"\": a path can't be empty\n",
    }

    expect run_command("x")
      == CommandResult { exit_code: 2, stderr: "folder-survey: \"x\": no such file or folder\n" }
    expect run_command("").exit_code == 2
  })
}
