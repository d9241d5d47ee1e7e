// What the command says of links that merge folders, and of links that a job has copied.
import server/scenarios { run_command }
import ../main { list_of, with_disk }

const night = `{"name": "night", "source": "office", "destination": "nas"}`

const following_night =
  `{"name": "night", "source": "office", "destination": "nas", "follow_destination_links": true}`

const merged_nas: List<Str> = [
  "office/new/p.csv", "office/new/sub/q.csv", "nas/new/", "nas/old -> new",
]

const scan = `{"name": "scan", "source": "scans", "destination": "data/maps"}`

const linked_nas: List<Str> = [
  "office/a.csv",
  "data/maps/m.tif",
  "scans/m.tif",
  "nas/maps -> /here/data/maps",
]

test "a job that overwrites its own copies is both writers of one destination" with scenarios {
  with_disk(
    list_of([following_night]),
    merged_nas + ["office/old/p.csv", "office/old/sub/q.csv"],
    () => {
      found = run_command("jobs.json")
      expect found.exit_code == 1 and found.stdout.ends_with("""
        DESTINATIONS WITH TWO WRITERS (1)
          /here/nas/new
            /here/office/new/sample.txt -> /here/nas/new/sample.txt  [night]
            /here/office/old/sample.txt -> /here/nas/new/sample.txt  [night]

        1 job: 0 loops, 1 shared destination, 0 regions copied repeatedly, 0 not covered.

        """)
    },
  )
}

test "a job with only one folder to copy where a link merges two overwrites nothing"
    with scenarios {
  with_disk(list_of([following_night]), merged_nas + [each("office/", "office/old -> new")], () => {
    found = run_command("jobs.json")
    expect found.exit_code == 0 and found.stdout.contains(" 0 shared destinations")
  })
}

test "a job that has copied a link writes nothing through it" with scenarios {
  with_disk(
    list_of([following_night, scan]),
    linked_nas + ["office/maps -> /here/data/maps"],
    () => {
      found = run_command("jobs.json")
      expect found.exit_code == 0
      expect found.stdout.contains("  /here/data/maps (1 file in 1 folder)\n    written by scan\n")
    },
  )
}

test "a job that has a folder to copy onto a link does write through it" with scenarios {
  with_disk(list_of([following_night, scan]), linked_nas + ["office/maps/"], () => {
    found = run_command("jobs.json")
    expect found.exit_code == 1 and found.stdout.contains("""
      DESTINATIONS WITH TWO WRITERS (1)
        /here/data/maps
          /here/office/maps/sample.txt -> /here/data/maps/sample.txt  [night]
          /here/scans/sample.txt -> /here/data/maps/sample.txt  [scan]
      """)
  })
}

test "a copied link to an excluded folder makes no second writer" with scenarios {
  jobs = [
    following_night.replace("}", `, "exclude": ["/2027"]}`)[..],
    `{"name": "year", "source": "office/2027", "destination": "nas/2027"}`,
  ]

  tree = ["office/2027/a.csv", "nas/2027/", "office/current -> 2027", "nas/current -> 2027"]
  with_disk(list_of(jobs), tree, () => {
    found = run_command("jobs.json")
    expect found.exit_code == 0 and found.stdout.contains(" 0 shared destinations")
  })
}

test "a copied link that points upward is no gap" with scenarios {
  with_disk(
    list_of([following_night]),
    ["office/p/a.csv", "office/p/up -> ..", "nas/p/up -> .."],
    () => {
      found = run_command("jobs.json")
      expect found.exit_code == 0 and not found.stdout.contains("NOT SURVEYED")
    },
  )
}

test "a job that copies a link doesn't write in a real folder of the link's name" with scenarios {
  list = list_of([night, scan.replace("data", "nas")])
  with_disk(list, ["scans/m.tif", "office/maps -> ../scans"], () => {
    found = run_command("jobs.json")
    expect found.exit_code == 0
    expect found.stdout.contains("  /here/nas/maps (doesn't exist yet)\n    written by scan\n")
  })
}
