// These tests run the real main on a simulated machine.
import server/scenarios { CommandResult, run_command }

fn with_list(list: Str, scene: fn()) {
  scenarios.run(main, autostart: false, files: [("jobs.json", list)], scene)
}

test "reads the list" with scenarios {
  with_list(`{"jobs": [{"name": "a", "source": "x", "destination": "y"}]}`, () => {
    expect run_command("jobs.json") == CommandResult { stdout: "1 job\n" }
  })
}

test "a list that can't be used ends with 2" with scenarios {
  with_list(`{"jobs": [], "survey": [""]}`, () => {
    expect run_command("jobs.json") == CommandResult {
      exit_code: 2,
      stderr: "folder-survey: survey: \"\": a path can't be empty\n",
    }

    expect run_command("x")
      == CommandResult { exit_code: 2, stderr: "folder-survey: \"x\": no such file or folder\n" }
    expect run_command("").exit_code == 2
  })
}
