// Which lists the command refuses, and which odd paths it takes.
import server/scenarios { CommandResult, run_command }
import ../main { expect_refusal, expect_report, list_of, with_disk }

test "a list that can't be used ends with 2" with scenarios {
  with_disk(`{"jobs": [], "survey": [""]}`, [], () => {
    expect run_command("jobs.json") == CommandResult {
      exit_code: 2,
      stderr: "folder-survey: survey: \"\": a path can't be empty\n",
    }

    expect run_command("x")
      == CommandResult { exit_code: 2, stderr: "folder-survey: \"x\": no such file or folder\n" }
    expect run_command("").exit_code == 2
  })
}

test "two jobs with one name end with 2" with scenarios {
  list = `
    {"jobs": [
      {"name": "night", "source": "/no-such-office/plots", "destination": "/no-such-office/nas"},
      {"name": "night", "source": "/no-such-office/maps", "destination": "/no-such-office/usb"}]}
    `
  message = "two jobs are named night"
  expect_refusal(list, message)
}

test "an exclusion that would include files ends with 2" with scenarios {
  list = `
    {"jobs": [
      {"name": "night", "source": "/no-such-office/plots", "destination": "/no-such-office/nas",
       "exclude": ["*.tmp", "!keep.tmp"]}]}
    `
  message = `job night: exclusion "!keep.tmp": rules that begin with !, + or - aren't supported`
  expect_refusal(list, message)
}

test "a removable_source that's neither true nor false ends with 2" with scenarios {
  list = `
    {"jobs": [
      {"name": "upload", "source": "/no-such-office/tablet", "destination": "/no-such-office/inbox",
       "removable_source": "yes"}]}
    `
  with_disk(list, [], () => {
    found = run_command("jobs.json")
    expect found.exit_code == 2 and found.stdout == "" and found.stderr.contains("removable_source")
  })
}

test "a faulty entry ends with 2" with scenarios {
  list = `
    {"jobs": [
      {"name": "night", "source": "/no-such-office/plots", "destination": "/no-such-office/nas"},
      {"name": "week", "source": "/no-such-office/nas", "destination": "/no-such-office/vault"}],
     "accept": [{"folder": "/no-such-office/plots", "times": 2, "why": "meant", FIELDS}]}
    `
  (fields, message) = each(
    (`"kind": "repeated", "jobs": ["night", "weekly"]`, `jobs: no job is named "weekly"`),
    (`"kind": "uncovered"`, `the kind uncovered has no field "times"`),
  )

  expect_refusal(list.replace("FIELDS", fields), "accept entry 1: {message}")
}

test "a path with a variable or a wildcard is refused, even if there's such a folder"
    with scenarios {
  job = `{"name": "night", "source": "SOURCE", "destination": "DESTINATION"}`
  (survey, source, destination, culprit) = each(
    ("site", "plots", "$HOME/backup", `job night: "$HOME/backup"`),
    ("site", "plots", "/nas/$(date +%F)", `job night: "/nas/$(date +%F)"`),
    ("site", "plots/*", "/nas", `job night: "plots/*"`),
    ("site", "plots", "/nas/`hostname`", "job night: \"/nas/`hostname`\""),
    (`site-${SITE}`, "plots", "/nas", `survey: "site-${SITE}"`),
  )

  list = list_of([job.replace("SOURCE", source).replace("DESTINATION", destination)], [survey])
  why = "variables and wildcards aren't expanded, so write the whole path"
  expect_refusal(list, "{culprit}: {why}", tree: ["{survey}/f", "{source}/f", "{destination}/f"])
}

test "odd characters that name no variable are plain in a path, and so is all of a job's name"
    with scenarios {
  list = `
    {"jobs": [{"name": "$night*", "source": "/no-such-office/c$/plots",
               "destination": "/no-such-office/nas/$5 [old]?", "exclude": ["*.tmp", "$RECYCLE.BIN"]}]}
    `
  expect_report(list, exit_code: 1, report: """
    JOBS (1)
      $night*
        from /no-such-office/c$/plots (doesn't exist yet)
        to   /no-such-office/nas/$5 [old]? (doesn't exist yet)

    WHERE A FILE IN EACH REGION WOULD TRAVEL (2)
      /no-such-office/c$/plots (doesn't exist yet)
        -> /no-such-office/nas/$5 [old]?/sample.txt  [$night*]
      /no-such-office/nas/$5 [old]? (doesn't exist yet)
        written by $night*
        stays here

    JOBS THAT COPY NOTHING (1)
      job $night*: its source /no-such-office/c$/plots doesn't exist

    1 job: 0 loops, 0 shared destinations, 0 regions copied repeatedly, 0 not covered.
    Some jobs copy nothing.

    """)
}

test "a Windows share is refused, as other remote paths are" with scenarios {
  night_to_share =
    `{"name": "night", "source": "/no-such-office/office", "destination": "\\\\nas\\backup"}`
  local_job = `
    {"name": "upload", "source": "/no-such-office/tablet", "destination": "/no-such-office/inbox",
     "removable_source": true}
    `
  (list, culprit) = each(
    (list_of([night_to_share]), `job night: "\\\\nas\\backup"`),
    (list_of([local_job], survey: [`\\nas\maps`]), `survey: "\\\\nas\\maps"`),
  )

  expect_refusal(list, "{culprit}: only local folders can be surveyed. If it's one, begin with ./")
}

test "a share that's written with slashes is a local folder" with scenarios {
  job = `{"name": "night", "source": "office", "destination": "//nas/backup"}`
  with_disk(list_of([job]), ["office/a.csv"], () => {
    found = run_command("jobs.json")
    expect found.exit_code == 0 and found.stdout.contains("-> /nas/backup/sample.txt  [night]")
  })
}
