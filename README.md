# folder-survey

An office collects sync and backup jobs over the years, and links and renamed folders come to hide
how they overlap. This Linux command reads a list of those jobs, looks at the real folders behind
them, and works out where a file in each folder would travel. It reports five kinds of *finding*:

- A loop of jobs would nest copies ever deeper.
- Two jobs write the same destination, or one job would overwrite its own copies.
- Some data is copied more than once.
- A folder isn't *covered*, since no job copies it and it's no job's copy. Single files can lack
  cover too.
- A job copies nothing, because its source is gone or is its own destination, or because its
  destination is behind a broken link.

The report goes by *regions*. A region is a folder, together with the folders below it whose files
would travel in the same way. For each region the survey imagines a *sample* file, usually named
sample.txt, and shows its *journey*, which is every copy that the jobs would make of it. Whatever
the survey couldn't see or follow is listed as a *gap*.

Folders are told apart by device and inode, so it doesn't matter how a path is spelled. The survey
runs no job, changes nothing, and opens no file but the list.

## Running a survey

These commands build the program, make a small office in a new folder, and survey its four jobs,
which come from [example/jobs.json](example/jobs.json).

    stet build
    example/make-office.sh /tmp/forestry
    tmp/main /tmp/forestry/jobs.json

The report shows where each job's paths really lead, then each region's journey, and then the
findings. It ends with a loop, which is there because the tablets' folder is a link into the plots.

    LOOPS THAT NEST COPIES EVER DEEPER (1)
      plots, then to-tablets
        /tmp/forestry/office/plots/sample.txt
        -> /tmp/forestry/nas/plots/sample.txt  [plots]
        -> /tmp/forestry/office/plots/incoming/sample.txt  [to-tablets]
        and around again, deeper each time

    4 jobs: 1 loop, 1 shared destination, 4 regions copied repeatedly, 2 not covered.

To survey your own office, write a list as described below, and give its path to the program.

| Option | What it does |
|-|-|
| `--json` | Prints the whole report as JSON. The prose shortens long lists of copies and files. |
| `--limit N` | Follows at most N copies of one file, about N links for one job, and N missing names in the search for what would make one folder. It's 10,000 by default. |

The program exits with 0 if it found nothing but what the list accepts, 1 if it found something
else, and 2 if it couldn't use the list or print the report. It exits with 3 if there's a gap, as
when it couldn't read a folder, follow a link or stay within the limit, or when a job would put a
folder in place of a link that it or another job follows. It lists the gaps under NOT SURVEYED,
after what it did find.

On a local disk, 78 jobs over a million files in 340,000 folders took 6 s and 320 MB. To install the
program, run `stet release -o out/folder-survey`, and ship the folder out/.

## The list of jobs

You write the list yourself, in JSON. No crontab or script is read.

```json
{
  "survey": ["/srv/office"],
  "jobs": [
    {"name": "maps", "source": "/srv/office/maps", "destination": "/mnt/nas/maps",
     "exclude": ["*.tmp", "/lidar/"], "follow_source_links": true}
  ]
}
```

- A job copies what's inside `source` into `destination`, as `rsync -a source/ destination/` does.
  The destination needn't exist yet. Schedules aren't modeled.
- A relative path starts at the folder that really holds the list, or at the current folder if the
  list is a pipe or a here-document.
- Nothing in a path is expanded. So one is refused if it begins with `~`, or has a `*`, a backtick,
  or a `$` before an ASCII letter, `_`, `{` or `(`, even if a folder really has that name. Any other
  `$`, and `?` and `[`, are plain characters.
- A remote path is refused: one with a `:` in its first name, such as `nas:/backup`, or one that
  begins with two backslashes, such as `\\nas\backup`. Give the folder where the share is mounted.
  `//nas/backup` is local, and means `/nas/backup`.
- On a disk that ignores case, `Maps` and `maps` count as two folders until one of them exists.
- A missing source is fine if jobs that can work are going to make it. The same goes for the folder
  that a link on the way to a destination leads to. Otherwise that link is broken, and the job
  covers nothing.
- A link below a destination is broken by the same rule, and nothing is made through it. A job that
  has a folder to copy there would replace it, which is a gap. It still works for its other folders.
- Links on the way to a source or a destination are always followed. Those below them are followed
  only with `follow_source_links` (as by `rsync -L`) or `follow_destination_links` (`rsync -K`).
- A link that a job doesn't follow in its source is copied as a link. So the job writes nothing
  through its destination's links at that place or below it, unless some job would put a folder in
  place of the source's link.
- `survey` is optional, and names folders that ought to be covered. The sources always ought to be.
- A file there that no job copies is covered only if it has an *original*: a file that exists now,
  which a job would copy onto it. So a backup whose original was deleted is listed. Names decide,
  and a link to a file is an original only with `follow_source_links`.

| Exclusion | Leaves out |
|-|-|
| `cache`, `maps/old` | that name or path at any depth, and all that's in it |
| `/cache` | only the one at the top of the source |
| `cache/` | only folders |
| `*.tmp`, `plot-??`, `[Tt]humbs.db` | names that match, as in the shell, including hidden ones |
| `/maps/**/old` | `old` at any depth in `maps`, even directly in it |

## Tablets and memory cards

Give a job `"removable_source": true` if its source is plugged in only now and then. Whenever that
folder doesn't exist, the job is *away*. JOBS and the summary say so, as does `is_away` in the JSON,
and that's no finding by itself. With its source plugged in, the mark changes nothing.

- An away job counts as one that works. Its destination and the folders above that count as going to
  be made, so other jobs may read them. The mark makes no folder below the destination, and doesn't
  make the source for another job.
- It's still listed if it's behind a broken link or copies onto itself.
- It still shows in journeys, loops and pairs of writers. It's no cover for the files that are
  already in its destination, since their originals can't be seen.
- What's on it can't be known. So a `repeated` entry that accepts nothing is no finding if its real
  folder is at, above or below an away job's source, and its `jobs`, if given, names that job. It
  says "nothing found while a source is away". Until the source is back, such an entry can't warn of
  a backup that has stopped.
- Being away can still change other findings. Files in the destination may lose their cover, a job
  that writes to the tablet by a link is behind a broken one, and the links on it aren't seen.
- An empty mount point exists, so it isn't away.

## Accepting what's meant

A second backup or an excluded cache is a finding like any other. To keep a nightly survey quiet
until something changes, add `accept` to the list:

```json
"accept": [
  {"kind": "repeated", "folder": "office", "times": 2, "why": "second backup"},
  {"kind": "uncovered", "folder": "office", "match": ["*.tmp", "cache/"], "why": "scratch"},
  {"kind": "shared", "folder": "nas/inbox", "jobs": ["a", "b"], "why": "uploads"}]
```

| Kind | Accepts, at or below `folder` |
|-|-|
| `repeated` | A region that's copied at most `times` times and, if `jobs` is given, only by those jobs. A two-way sync's trip back counts for neither. Never a journey that's endless or reaches the limit. |
| `shared` | A pair of writers that are both in `jobs`. |
| `uncovered` | Uncovered regions and listed files. If `match` is given, only those that its patterns would leave out as exclusions from `folder`. For a region they have to leave out its own folder. |

- `folder` is read and followed as a job's source is, and needn't exist. It splits no region.
- Entries don't add up: one alone has to accept a finding. Loops, gaps, jobs that copy nothing and
  jobs that overwrite their own copies can't be accepted.
- Accepted findings leave their sections, the summary's counts and the exit code. ACCEPTED counts
  them under each entry, and `--json` lists them there.
- A `repeated` or `shared` entry that accepts nothing is itself a finding, since a backup may have
  stopped. An `uncovered` one isn't, and nor is a `repeated` one for a source that's away, as above.

## Limits that could catch you out

- Deleting isn't modeled.
- A folder counts as covered even if its destination's disk isn't mounted. A file does too, even if
  a folder of its name blocks it in the destination.
- Nothing warns that a folder behind a link goes uncopied, if no job follows that link.
- A loop through a link that a job is going to copy shows only once the link has been copied.
- `times` is only a maximum, so a backup that stops in part can go unnoticed.
- False alarms come from a stale link that a job follows, from exclusions for folders that between
  them match every name, and from an excluded folder that holds only another job's source.
- With a bind mount, what's accepted can depend on the order of the jobs.
- A survey is costly if jobs follow very many stale links, or empty a deep nest into its parent.

## What's proved, and what's only tested

The survey first maps the folders and links on the disk, and where each job reads and writes among
them. It then draws its findings from that map. **That the map is right and complete is mostly only
tested.** Given the map, these things are proved:

- **Folders.** Two folders count as one exactly when they have the same device and inode.
- **Journeys.** No job is taken to copy a file that it excludes. No copy is missed, unless the file
  is seen to nest or reaches the limit.
- **Loops.** A reported loop's sample survives each job's exclusions all the way around, and comes
  back deeper than it left. This is checked on every loop as it's found.
- **Writers.** Reported writers would copy to the same file. If there's no gap, every two jobs that
  could write one file are found, and so is every job that would copy two existing files onto one.
- **Cover.** If there's no gap, every source is checked. A folder that was met in one is called
  covered only if a job copies its sample, or writes it from a folder that exists. Each file that
  was seen in it is copied, has an original, or is found to lack cover.
- **Jobs that can't work.** A job is reported if its source is missing and isn't away, or if a link
  on the way to its destination leads nowhere, unless working jobs are going to make that folder.
- **Accepting.** A finding is accepted only if one entry allows all of it.
- **The exit code.** Unless it's 2, it's 3 exactly when there's a gap. It's 0 only if every finding
  is accepted, and each `repeated` or `shared` entry accepts something or is excused by an away job.

These things are only tested, mostly against slow models in small random offices:

- The list is read rightly, paths and links are followed as the system would, and what can't be read
  hides no finding without making a gap. Bind mounts and disks that ignore case are tested only on
  fake disks.
- Sets such as `[Tt]`, and a few rarer wildcards, match the right names.
- Endless nesting always gives a loop, and a reported loop really has no end.
- A two-way sync's trip back is told from a further copy. Every count of copies rests on this.
- A job writes nothing from behind a link that it copies as a link, and a link counts as an original
  only if it leads to another file.
- Entries and away sources are matched to the right real folders.
- A job that can work is never listed as one that can't, a copy is never called uncovered, and a
  sound office exits with 0.
- The report's wording, its counts and its JSON are right.

`stet prove --list-claims` prints all that's proved, in its exact form. The build and the runtime
also enforce the limits in package.stet, which allow no writing, no other program and no network.

## Changing the program

[AGENTS.md](AGENTS.md) is a guide to the code and its tests. [NOTES.md](NOTES.md) has the rules that
must always hold, and the finer ones that this page leaves out.
