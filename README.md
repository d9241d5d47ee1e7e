# folder-survey

Surveys the real folders behind a list of sync and backup jobs, on Linux. It works out where a file
placed in each region would travel, and reports:

- loops that would nest copies ever deeper, each with a sample file that goes all the way around
- destinations with two writers
- data that's copied repeatedly
- regions that no job covers
- jobs that copy nothing, because their source is gone or is their own destination, or their
  destination is behind a broken link

Folders are told apart by device and inode, so links, `..` and bind mounts hide nothing. No job is
run, and no file but the list is opened.

## Try it

    stet build
    example/make-office.sh tmp/office
    tmp/main tmp/office/jobs.json

The report ends like this, with whole paths in place of the dots:

    LOOPS THAT NEST COPIES EVER DEEPER (1)
      plots, then to-tablets
        .../office/plots/sample.txt
        -> .../nas/plots/sample.txt  [plots]
        -> .../office/plots/incoming/sample.txt  [to-tablets]
        and around again, deeper each time

    4 jobs: 1 loop, 1 shared destination, 4 regions copied repeatedly, 2 not covered.

To install it, build with `stet release -o out/folder-survey`, and ship the folder out/.

| Option | |
|-|-|
| `--json` | Prints the whole report as JSON. The prose shortens long lists of copies and files. |
| `--limit N` | Follows at most N copies of one file, about N links for one job, and N missing names in the search for what would make one folder. It's 10,000 by default. |

It exits with 0 if it found nothing, 1 if it found something, and 2 if it couldn't use the list or
print the report. It exits with 3 if it couldn't read a folder, follow a link or stay within the
limit, and lists those gaps under NOT SURVEYED, after what it did find.

## The list of jobs

```json
{
  "survey": ["/srv/office"],
  "jobs": [
    {"name": "maps", "source": "/srv/office/maps", "destination": "/mnt/nas/maps",
     "exclude": ["*.tmp", "/lidar/"], "follow_source_links": true}
  ]
}
```

- A job copies what's inside `source` into `destination`, which needn't exist yet. A relative path
  starts at the folder that really holds the list, or at the current folder if the list is a pipe.
- A missing source is fine if jobs that can work are going to make it. The same goes for the folder
  that a link on the way to a destination leads to. Otherwise that link is broken, and the job
  covers nothing.
- Links on the way to a source or a destination are always followed. Those below them are followed
  only with `follow_source_links` (as by `rsync -L`) or `follow_destination_links` (`rsync -K`).
- `survey` is optional, and names folders that ought to be covered. The sources always ought to be.

| Exclusion | Leaves out |
|-|-|
| `cache`, `maps/old` | that name or path at any depth, and all that's in it |
| `/cache` | only the one at the top of the source |
| `cache/` | only folders |
| `*.tmp`, `plot-??`, `[Tt]humbs.db` | names that match, as in the shell, including hidden ones |
| `/maps/**/old` | `old` at any depth in `maps`, even directly in it |

## What's proved, and what's only tested

Proved, given the real folders and the parsed exclusions:

- A reported loop's sample is copied by each of its jobs in turn, none of which excludes it. It comes
  back deeper than it left, inside the source that it left from. This is checked as each loop is
  made, and no loop can be made without the check.
- Two reported writers are different jobs, and each would copy its sample to the same file.
- Every copy in a file's journey is of the original or of an earlier copy, by a job that doesn't
  exclude it.
- The verdict is "incomplete" exactly when a gap was recorded, and is "clean" only with no findings.

These rest on matching one name against one wildcard, which is only tested. The limits in
package.stet, which the build and the runtime enforce, allow no writing, no other program and no
network.

Only tested:

- That a loop goes on without end, that endless nesting always gives a loop, and that no copy or
  second writer is missed. These are compared with a brute-force model in 2,000 small worlds.
- Finding the real folders. Reports are compared with copies that are really made, in about 500
  random trees with links. Bind mounts and disks that ignore case are tested only on fakes.
- That exactly the jobs that can't work are listed, and that one behind a broken link covers
  nothing. These are compared with a model that runs the jobs, in 2,000 small worlds with links.
- Regions, coverage, noticing each gap, reading the list and printing the report.

78 jobs over a million files in 340,000 folders took 6 s and 250 MB, on a local disk.
