// What the command says of files that have no original.
import server/scenarios { run_command }
import ../main { list_of, with_disk }

pub const upload =
  `{"name": "upload", "source": "tablets", "destination": "office", "exclude": ["*.tmp"]}`

pub const uploaded: List<Str> = ["tablets/plot.csv", "office/plot.csv"]

test "a file isn't covered just because a job writes beside it" with scenarios {
  with_disk(list_of([upload], survey: ["office"]), uploaded + ["office/permit.pdf"], () => {
    found = run_command("jobs.json")
    expect found.exit_code == 1
    expect found.stdout.ends_with("""
      REGIONS THAT NO JOB COVERS (1)
        /here/office, only 1 file with no original
          /here/office/permit.pdf

      1 job: 0 loops, 0 shared destinations, 0 regions copied repeatedly, 1 not covered.

      """)
  })
}

test "a file needs no original if it needs no cover, or a job copies it" with scenarios {
  backup = `{"name": "backup", "source": "office", "destination": "nas"}`
  (list, exit_code) = each(
    (list_of([upload]), u8(0)),
    (list_of([upload, backup], survey: ["office"]), 1),  // It's copied twice.
  )

  with_disk(list, uploaded + ["office/permit.pdf"], () => {
    found = run_command("jobs.json")
    expect found.exit_code == exit_code and found.stdout.ends_with(" 0 not covered.\n")
  })
}

test "a region lists its excluded files before those with no original, and counts once"
    with scenarios {
  files = ["office/permit.pdf", "office/x.tmp", "office/c.pdf", "office/b.pdf", "office/a.pdf"]
  with_disk(list_of([upload], survey: ["office"]), uploaded + files, () => {
    expect run_command("jobs.json").stdout.ends_with("""
      REGIONS THAT NO JOB COVERS (1)
        /here/office, only 1 file excluded by name
          /here/office/x.tmp
        /here/office, only 4 files with no original
          /here/office/a.pdf
          /here/office/b.pdf
          /here/office/c.pdf
          and 1 more

      1 job: 0 loops, 0 shared destinations, 0 regions copied repeatedly, 1 not covered.

      """)

    printed = run_command("--json jobs.json").stdout.words().list().join("")
    expect printed.contains(`"left_out":[],"no_original":[],"copy_count":1`)
    expect printed.contains(
      `"left_out":["/here/office/x.tmp"],"no_original":["/here/office/a.pdf","/here/office/b.pdf",`
        + `"/here/office/c.pdf","/here/office/permit.pdf"],"copy_count":0`
    )
  })
}
