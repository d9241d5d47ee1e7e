# folder-survey

Surveys the real folders behind a list of sync and backup jobs, on Linux. It works out where a file
placed in each region would travel, and reports:

- loops that would nest copies ever deeper, each with a sample file that goes all the way around
- destinations with two writers, or where one job would overwrite its own copies
- data that's copied repeatedly
- regions that no job covers, and single files that have no copy and no original
- jobs that copy nothing, because their source is gone or is their own destination, or their
  destination is behind a broken link

Folders are told apart by device and inode, so links, `..` and bind mounts hide nothing. No job is
run, and no file but the list is opened.

## Try it

    stet build
    example/make-office.sh tmp/office
    tmp/main tmp/office/jobs.json

The report ends like this, with whole paths in place of the dots:

    LOOPS THAT NEST COPIES EVER DEEPER (1)
      plots, then to-tablets
        .../office/plots/sample.txt
        -> .../nas/plots/sample.txt  [plots]
        -> .../office/plots/incoming/sample.txt  [to-tablets]
        and around again, deeper each time

    4 jobs: 1 loop, 1 shared destination, 4 regions copied repeatedly, 2 not covered.

To install it, build with `stet release -o out/folder-survey`, and ship the folder out/.

| Option | |
|-|-|
| `--json` | Prints the whole report as JSON. The prose shortens long lists of copies and files. |
| `--limit N` | Follows at most N copies of one file, about N links for one job, and N missing names in the search for what would make one folder. It's 10,000 by default. |

It exits with 0 if it found nothing but what the list accepts, 1 if it found something else, and 2
if it couldn't use the list or print the report. It exits with 3 if it couldn't read a folder,
follow a link or stay within the limit, or if a job would put a folder in place of a link that it or
another job follows. It lists those gaps under NOT SURVEYED, after what it did find.

## The list of jobs

```json
{
  "survey": ["/srv/office"],
  "jobs": [
    {"name": "maps", "source": "/srv/office/maps", "destination": "/mnt/nas/maps",
     "exclude": ["*.tmp", "/lidar/"], "follow_source_links": true}
  ]
}
```

- A job copies what's inside `source` into `destination`, which needn't exist yet. A relative path
  starts at the folder that really holds the list, or at the current folder if the list is a pipe
  or a here-document.
- Nothing in a path is expanded. So one is refused if it begins with `~`, or has a `*`, a backtick,
  or a `$` before an ASCII letter, `_`, `{` or `(`, even if a folder really has that name. Any other
  `$`, and `?` and `[`, are plain characters.
- A remote path is refused: one with a `:` in its first name, such as `nas:/backup`, or one that
  begins with two backslashes, such as `\\nas\backup`. Give the folder where the share is mounted.
  `//nas/backup` is local, and means `/nas/backup`.
- On a disk that ignores case, `Maps` and `maps` count as two folders until one of them exists.
- A missing source is fine if jobs that can work are going to make it. The same goes for the folder
  that a link on the way to a destination leads to. Otherwise that link is broken, and the job
  covers nothing.
- A link below a destination is broken by the same rule, and nothing is made through it. A job that
  has a folder to copy there would replace it, which is a gap. It still works for its other folders.
- Links on the way to a source or a destination are always followed. Those below them are followed
  only with `follow_source_links` (as by `rsync -L`) or `follow_destination_links` (`rsync -K`).
- A link that a job doesn't follow in its source is copied as a link. So the job writes nothing
  through its destination's links at that place or below it, unless some job would put a folder in
  place of the source's link.
- `survey` is optional, and names folders that ought to be covered. The sources always ought to be.
- A file there that no job copies is covered only if it has an *original*: a file that exists now,
  which a job would copy onto it. So a backup whose original was deleted is listed. Names decide,
  and a link to a file is an original only with `follow_source_links`.

| Exclusion | Leaves out |
|-|-|
| `cache`, `maps/old` | that name or path at any depth, and all that's in it |
| `/cache` | only the one at the top of the source |
| `cache/` | only folders |
| `*.tmp`, `plot-??`, `[Tt]humbs.db` | names that match, as in the shell, including hidden ones |
| `/maps/**/old` | `old` at any depth in `maps`, even directly in it |

## Tablets and memory cards

Give a job `"removable_source": true` if its source is plugged in only now and then. Whenever that
folder doesn't exist, the job is *away*. JOBS and the summary say so, as does `is_away` in the JSON,
and that's no finding by itself. With its source plugged in, the mark changes nothing.

- An away job counts as one that works. Its destination and the folders above that count as going to
  be made, so other jobs may read them. The mark makes no folder below the destination, and doesn't
  make the source for another job.
- It's still listed if it's behind a broken link or copies onto itself.
- It still shows in journeys, loops and pairs of writers. It's no cover for the files that are
  already in its destination, since their originals can't be seen.
- What's on it can't be known. So a `repeated` entry that accepts nothing is no finding if its real
  folder is at, above or below an away job's source, and its `jobs`, if given, names that job. It
  says "nothing found while a source is away". Until the source is back, such an entry can't warn of
  a backup that has stopped.
- Being away can still change other findings. Files in the destination may lose their cover, a job
  that writes to the tablet by a link is behind a broken one, and the links on it aren't seen.
- An empty mount point exists, so it isn't away.

## Accepting what's meant

A second backup or an excluded cache is a finding like any other. To keep a nightly survey quiet
until something changes, add `accept` to the list:

```json
"accept": [
  {"kind": "repeated", "folder": "office", "times": 2, "why": "second backup"},
  {"kind": "uncovered", "folder": "office", "match": ["*.tmp", "cache/"], "why": "scratch"},
  {"kind": "shared", "folder": "nas/inbox", "jobs": ["a", "b"], "why": "uploads"}]
```

| Kind | Accepts, at or below `folder` |
|-|-|
| `repeated` | A region that's copied at most `times` times and, if `jobs` is given, only by those jobs. A trip back counts for neither. Never a journey that's endless or reaches the limit. |
| `shared` | A pair of writers that are both in `jobs`. |
| `uncovered` | Uncovered regions and listed files. If `match` is given, only those that its patterns would leave out as exclusions from `folder`. For a region they have to leave out its own folder. |

- `folder` is read and followed as a job's source is, and needn't exist. It splits no region.
- Entries don't add up: one alone has to accept a finding. Loops, gaps, jobs that copy nothing and
  jobs that overwrite their own copies can't be accepted.
- Accepted findings leave their sections, the summary's counts and the exit code. ACCEPTED counts
  them under each entry, and `--json` lists them there.
- A `repeated` or `shared` entry that accepts nothing is itself a finding, since a backup may have
  stopped. An `uncovered` one isn't, and nor is a `repeated` one for a source that's away, as above.

## What's proved, and what's only tested

The proofs start from the parsed list, and from the folders and links that the survey met on the
disk. They treat a job as *legs*: one for its source, and one for each link or mount that it passes.
A folder's *sample* is an imagined file in it, and a *journey* is all the copies made of one file.

Proved:

- **Paths.** A list is refused if a path has a `*`, a backtick or a variable such as `$HOME`, or is
  remote. That other paths aren't refused is only tested.
- **Identity.** Two folders that the survey has met are one exactly when the system gave them the
  same device and inode.
- **Legs.** Given a job's two ends, and the links and mounts found below them, each leg reads and
  writes where its job really would. Every folder of the job belongs to some leg, unless it's behind
  a link that was left out, or that the job has nothing to send through.
- **Exclusions.** A leg copies a file in its folders exactly when no exclusion matches it or a
  folder above it. A plain name matches only itself, and `*`, `?` and `\` work as in the shell. That
  leaves out sets in brackets, `?` against a name that isn't ASCII, and a wildcard that ends in a
  backslash.
- **Cover.** In a survey with no gap, each source is checked for cover, and so is each folder that
  the survey met inside it, even an excluded one. A folder goes by the nearest region at or above it.
  - It's called covered only if a job copies its sample, or writes it from a folder that exists.
  - It's called uncovered only if no job copies its sample.
  - Each file that the survey saw in it is copied, has an original, is listed, or is in an uncovered
    region. Where the original is a link, that it leads to another file is only tested.
- **Journeys.** Each copy in a journey is of the starting file or an earlier copy, by a job that
  doesn't exclude it. No copy is missed, unless the file is seen to nest or reaches the limit. That
  holds for each folder, even where several share one journey to save time.
- **Loops.** A reported loop's sample is copied by each of its jobs in turn, none of which excludes
  it. It comes back deeper than it left, inside the source that it left from. This is checked as
  each loop is made, and no loop can be made without the check.
- **Writers.** Two reported writers are different jobs, or one job with two different samples, and
  each would copy its sample to the same file. In a survey with no gap, any two jobs whose legs
  could write one file are found as a pair. So is any job whose legs would copy two different files
  onto one, from folders that the survey saw, and that never exits with 0. Finding each shared
  folder where there are several is only tested, and so is that one job is listed alone only for
  folders that exist.
- **Jobs that can't work.** A job is named in a finding or a gap if its source is missing, isn't
  going to be made and isn't away. So is a job with a broken link on the way to its destination,
  which also gives no cover and is in no loop or pair of writers.
- **Folders that are going to be made.** A missing folder counts as one only if a chain of working
  jobs makes it. The chain starts from folders that exist, or from an away job's destination and the
  folders above that. Nothing is made through a link whose own folder is missing and won't be made.
- **Away jobs.** A job is called away exactly when it's marked and its source is missing, and the
  prose then says "(away)". Its missing source isn't listed as a finding or a gap, though that's
  only tested if there's a link on the way to its destination. A `repeated` entry for its source is
  never a finding, and no other job or kind of entry gets that excuse. Finding each such source, and
  the entry's real folder, is only tested.
- **Gaps.** There's a gap if a job's path leads to no folder, a folder that a walk entered can't be
  listed, a name can't be looked at in a folder that ought to be covered, a region's journey reaches
  the limit, or a job's exclusion singles out the sample's name.
- **The report.** The prose has each gap, each job that copies nothing, and each loop with its sample
  and steps. Unless they're accepted, it has each pair of writers, each uncovered region, and the
  region of each listed file. An uncovered folder that holds only other regions is left out. Printing
  the files' names and the repeated regions is only tested.
- **The exit code.** Unless it's 2, it's 3 exactly when there's a gap. It's 0 only if there's no
  loop and no job that copies nothing, every other finding is accepted, and each `repeated` or
  `shared` entry accepts something or is excused by an away job. That a sound office does get 0 is
  only tested.
- **Accepting.** A region, a pair or a file is accepted exactly when one entry allows all of it, by
  the table above. No loop, gap or job that copies nothing is ever left out, and each region keeps
  its count of copies. Finding an entry's real folder is only tested.

The limits in package.stet, which the build and the runtime enforce, allow no writing, no other
program and no network.

Only tested:

- Telling a trip back from a further copy, which is compared with a model in up to 2,000 small
  worlds. In up to 400 more, shuffling the jobs has to change neither a count of copies nor the jobs
  that make them. A journey's other remarks are tested by examples. A trip back isn't counted, so
  each count of copies rests on this, and so does what the rules above say of repeated regions and
  `repeated` entries.
- Following paths, giving each job its own two ends, finding every folder, file and link below them,
  and keeping all the legs of a job that can work. Reports are compared with copies that are really
  made, in about 500 random trees with links, and with how far the system follows a chain of links.
  Bind mounts and disks that ignore case are tested only on fakes.
- That a loop goes on without end, and that endless nesting always gives a loop. These are compared
  with a brute-force model in 2,000 small worlds.
- That a job that can work is never listed as one that can't, that a copy is never called uncovered,
  and that a region's journey stands for all its folders. These, the loops, the writers and the
  cover are compared with a model in about 1,600 worlds with links at any depth, a second mount and
  every kind of wildcard. So are the links that a job would replace, broken or not, that the
  `survey` folders are checked for cover, and that each file in a source with no cover gets a
  warning.
- That a job writes nothing from behind a link that it copies as a link, unless a job would replace
  that link, and which folders and sources are shown for a job that overwrites its own copies. These
  are compared with the model in those worlds, in up to 1,600 more whose links have been copied, and
  in up to 1,200 whose links merge folders.
- That a file is said to have no original only if it has none, and that links to files are followed
  rightly. These are compared with a model in about 900 more worlds, full of files and links to
  them.
- That entries go by real folders, that each lists all that it accepts, and that they change nothing
  else in the report. Surveys of 1,000 more worlds, with and without entries, are compared with a
  model. So are the entries that an away job excuses, in 400 worlds with marked jobs. The section
  ACCEPTED and the summary are tested by examples.
- That an away job's destination always counts as made, and that its journeys, loops, writers and
  cover are those of any job with no source. These are compared with the model in up to 1,200 worlds
  with marked jobs. In 800 more, the report has to be the same without the marks on the sources that
  are plugged in.
- Noticing the other gaps, such as a link that can't be followed. In about 300 of those worlds, each
  name is made unreadable in turn, and a survey with no gap has to keep all its findings. Nor may
  any survey then list a job that can work. A script gives the built program real folders that it
  may not read.
- The wildcards that the proof leaves out, which are compared with a model on all short names over a
  small alphabet, and that matching stays quick on deep paths.
- Reading the list, its exclusions and its entries, the counts of folders and files, listing a whole
  journey, escaping names, writing JSON, and that the exit code is 2 only for a bad list or lost
  output.

78 jobs over a million files in 340,000 folders took 6 s and 320 MB, on a local disk. Looking for an
original of nearly every file took 3 s more, and each entry of `accept` about 10 ms more.
