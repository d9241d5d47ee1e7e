// These tests run the real main on a simulated machine.
import server/scenarios { CommandResult, run_command, write_file }

fn with_list(list: Str, scene: fn()) {
  scenarios.run(main, autostart: false, files: [("jobs.json", list)], scene)
}

test "a sound list ends with 0" with scenarios {
  with_list(`{"jobs": [{"name": "a", "source": "maps", "destination": "/nas"}]}`, () => {
    write_file("maps/stand.gpkg", "")
    expect run_command("jobs.json") == CommandResult {
      stdout: """
        JOBS (1)
          a
            from /here/maps
            to   /nas (doesn't exist yet)

        1 job: 0 loops, 0 shared destinations.

        """,
    }
  })
}

test "findings end with 1, and a gap with 3" with scenarios {
  list = `
    {"jobs": [{"name": "out", "source": "maps", "destination": "/nas"},
              {"name": "in", "source": "/nas", "destination": "maps/in"},
              {"name": "gone", "source": "gone", "destination": "/nas/x"}]}
    `
  with_list(list, () => {
    write_file("maps/stand.gpkg", "")
    found = run_command("jobs.json")
    expect found.exit_code == 1
    expect found.stdout.contains("job gone: its source /here/gone doesn't exist\n")
    expect found.stdout.contains("""
      DESTINATIONS WITH TWO WRITERS (1)
        /nas/x
          /here/maps/x/sample.txt -> /nas/x/sample.txt  [out]
          /here/gone/sample.txt -> /nas/x/sample.txt  [gone]

      LOOPS THAT NEST COPIES EVER DEEPER (1)
        out, then in
          /here/maps/sample.txt
          -> /nas/sample.txt  [out]
          -> /here/maps/in/sample.txt  [in]
          and around again, deeper each time
      """)

    cut_short = run_command("jobs.json --limit 1")
    expect cut_short.exit_code == 3 and cut_short.stdout.contains("The survey is incomplete")
  })
}

test "a list that can't be used ends with 2" with scenarios {
  with_list(`{"jobs": [], "survey": [""]}`, () => {
    expect run_command("jobs.json") == CommandResult {
      exit_code: 2,
      stderr: "folder-survey: survey: \"\": a path can't be empty\n",
    }

    expect run_command("x")
      == CommandResult { exit_code: 2, stderr: "folder-survey: \"x\": no such file or folder\n" }
    expect run_command("").exit_code == 2
  })
}
