# Reviews

## 2027-01-09, at 09efe3b

Two bugs, both in the exit code of an office that uses `accept`. Paths are below one new folder,
which also holds the list.

### What was tried
- Tablets plugged in, away and unreadable, together with `accept`, `survey`, links and chains of jobs.
- 20,000 random trees on a real disk, with links, exclusions and marks, each surveyed with its jobs
  in both orders. Nothing panicked or took over 3 s, and the two orders agreed. Bug 2 came by hand.
- Lists that are empty, cut short, piped, behind a link or not UTF-8, repeated keys, odd numbers, and
  the report as its own input. Odd names, a full disk for the output, and a folder that's replaced
  during the survey. All gave a right answer, a gap or a refusal.
- 9,000 followed links, 2,000 exclusions, 20,000 regions under 40 jobs, and a nest 700 deep.
- Not tried: bind mounts and disks that ignore case, since no mount could be made.

### Bug 1: unplugging a tablet makes a sound office exit with 1
The files are `tablet/photos/a.jpg` and `inbox/photos/a.jpg`.

```json
{"jobs": [
  {"name": "upload", "source": "tablet", "destination": "inbox", "removable_source": true},
  {"name": "photos", "source": "inbox/photos", "destination": "archive"}],
 "accept": [{"kind": "repeated", "folder": "tablet/photos", "times": 2, "why": "archived"}]}
```

The survey exits with 0, and the entry says "1 region". Remove `tablet`, and survey again.

- **Right:** exit code 0, with "Some sources are away." No job has changed or stopped. The ticket says
  that "being away doesn't change the exit code", and README.md and rule 15 say that it's no finding.
- **Seen:** exit code 1. The entry says "nothing found", and the summary has "Some entries accept
  nothing."

It's the same with the entry's folder as `tablet` or `.`. Without the entry, the office exits with 1
when the tablet is plugged in, and 0 when it's away. So none of these lists is quiet on both nights.

### Bug 2: the order of the jobs changes the count of copies, and the exit code
The file is `office/a.csv`. `nas` and `field` are a two-way sync, and the office reaches both.

```json
{"jobs": [
  {"name": "night", "source": "office", "destination": "nas"},
  {"name": "pack", "source": "office", "destination": "laptop"},
  {"name": "unpack", "source": "laptop", "destination": "field"},
  {"name": "out", "source": "nas", "destination": "field"},
  {"name": "in", "source": "field", "destination": "nas"}],
 "accept": [
  {"kind": "repeated", "folder": ".", "times": 4, "why": "meant"},
  {"kind": "shared", "folder": ".", "jobs": ["night", "unpack", "out", "in"], "why": "meant"}]}
```

`office` is copied 4 times, and the survey exits with 0. Swap the first two jobs, and survey again.

- **Right:** 4 copies and exit code 0 again. The jobs are the same, schedules aren't modeled, and
  NOTES.md says that a two-way sync's trip back isn't a second copy.
- **Seen:** `office` is "copied 5 times", with both `out` and `in` counted, and the exit code is 1.

### For the owner to decide
Each of these was seen. They follow the written rules, or the rules leave them open.

These exit with 0, though data may be at risk:
1. **A loop through a link that a job is about to copy.** One job copies `office` to `nas`, and
   another, with `follow_source_links`, copies `nas` to `usb`. `office/usb` is a link to the whole
   path of `usb`, and an entry accepts the two copies. The loop is reported only once the link is in
   `nas`, when the nesting can already have begun. Should the survey warn before that?
2. **One job that overwrites its own copies.** `office/old/p.csv` and `office/new/p.csv` exist, and
   `nas/old` is a link to `new`. A job copies `office` to `nas` with `follow_destination_links`. Both
   files land on `nas/new/p.csv`, and both count as covered. Should one job count as two writers?
3. **Cover by a disk that isn't there.** A job that copies `office` to `mnt/nas/office` covers it
   while `mnt` is empty. So does one that copies onto a tablet which the same report calls away.
4. **A share written as on Windows.** The destination `\\nas\backup` isn't refused as remote. It's
   taken for a local folder that doesn't exist yet, and covers its source.
5. **A linked folder that no job follows.** `office` is under `survey` and is copied, and
   `office/maps` is a link to `../data/maps`. Nothing copies the maps, and the report never names them.
6. **A backup that stops in part.** An entry with `"times": 3` is content with two copies. One for
   `office` with `"times": 2` stays content when the second backup begins to exclude `maps`.

These raise an alarm that may not be wanted:

7. **A tablet that's backed up straight into a `survey` folder.** With `survey` as `nas`, a marked job
   from `tablet` to `nas/tablet`, and `a` in both, the exit code is 0 plugged in and 1 away. The
   ticket asks for that cover, but also says that being away doesn't change the exit code.
8. **A stale link in a source with `follow_source_links`.** `office/latest.csv`, a link to the missing
   `gone.csv`, gives the finding "office/gone.csv (doesn't exist yet), copied 2 times". Nothing is
   copied twice, and no job makes that folder. An Emacs lock file does the same.

And one is costly:

9. **A deep nest that a job empties into its parent.** `office/bak/bak/…` has one file at each level.
   One job copies `office/bak` to `office`, and another `office` to `nas`. At 365 levels the survey
   took 2 s and 0.9 GB, and at 700 it took 14 s and 6 GB. With ten backups of `office`, 365 levels
   took 5 GB. While the loop that made the nest is still in the list, it's instant.

## 2027-01-09, at c742b1b

A second look at the same code, where the review above didn't go. Three more bugs: a false pair of
writers, a slow survey and a false gap. Paths are below one new folder, which also holds the list.

### What was tried
- 107,000 random trees on a real disk, with files, links to files, broken links and names that are a
  file in one place and a folder in another. In 71,000 the jobs could be carried out to the end, and
  cover, writers, idle jobs and counts of copies were compared with the result. Where the copies ran
  away, a loop had been reported. Bug 1 showed here. Each other difference that was looked into,
  including all in 16,000 of the trees, was a copied file in the way of a destination (case 1).
- The same office before and after its jobs have run, with the links that they copy.
- 4,000 random wildcards against the C library's `fnmatch`. Only the malformed `[?-` differed on
  ASCII names. Also `?` and sets against other names, and wildcards built to be slow.
- Names that resemble escaped bytes, a list in a folder whose name isn't UTF-8, dates from 1906 to
  2445, a 4 TB sparse file, a named pipe, and a list with no jobs. All were right.
- 200,000 links to files, 3,000 links to one large folder, and a loop that has run for 365 nights
  under 23 jobs, which took 2 s.
- Bind mounts, only on the tests' fake disk. Not tried: disks that ignore case.

### Bug 1: a link that a job has copied makes that job a writer of the link's folder
The files are `office/a.csv`, `data/maps/m.tif` and `scans/m.tif`. `office/maps` is a link to the
whole path of `data/maps`.

```json
{"jobs": [
  {"name": "night", "source": "office", "destination": "nas", "follow_destination_links": true},
  {"name": "scan", "source": "scans", "destination": "data/maps"}]}
```

The survey exits with 0. Do what `night` does, with `cp -a office/. nas/`, which copies the link as a
link. Then survey again.

- **Right:** no shared destination, and exit code 0. `night` doesn't follow links in its source, so
  it has no folder `maps` to copy, and nothing of its own can reach `data/maps`. Rule 5 reports two
  writers "exactly when both could write the same file".
- **Seen:** exit code 1, with `data/maps` "written by night, scan" and listed under DESTINATIONS WITH
  TWO WRITERS. The evidence is `office/maps/sample.txt -> data/maps/sample.txt  [night]`. Those are
  two spellings of one file, against rule 2.

A relative link does it too. Let `office/current` and `nas/current` both be links to `2027`, let
`night` exclude `/2027`, and let another job copy `office/2027` to `nas/2027`. The two are reported
as writers of `nas/2027`.

### Bug 2: links to an unplugged disk take minutes
`office/photos` has 2,000 folders of 100 links each. They lead, by whole paths, to 200,000 files in
`usb/photos`.

```json
{"jobs": [{"name": "night", "source": "office", "destination": "nas", "follow_source_links": true}]}
```

The survey takes 5 s, and exits with 0. Rename `usb`, as if it were unplugged, and survey again.

- **Right:** an answer in seconds. With `--limit 300000` the program follows every one of these links
  in 11 s, so stopping at 10,000 of them shouldn't take longer.
- **Seen:** 122 s, and 126 s on a second run, before it exits with 3. With 40,000 links it took 6 s,
  and with 80,000 it took 31 s.

### Bug 3: exclusions that are only for folders give a gap about files' names
The files are `plots/ash/a.csv` and `plots/oak/a.csv`. Two jobs split the folders between two disks.

```json
{"jobs": [
  {"name": "one", "source": "plots", "destination": "disk1", "exclude": ["/[a-m]*/"]},
  {"name": "two", "source": "plots", "destination": "disk2", "exclude": ["/[!a-m]*/"]}],
 "accept": [{"kind": "repeated", "folder": "plots", "times": 2, "why": "loose files go to both"}]}
```

- **Right:** no gap, and exit code 0. README.md says that a pattern ending in `/` leaves out "only
  folders". So neither matches a file by its name, and any sample stands for all the files.
- **Seen:** exit code 3, with "every name matches some exclusion, so the sample can't stand for all
  files". The same report shows both jobs copying `plots/sample.txt`. No entry can accept a gap, so
  this office is never quiet. With `/[n-z]*/` as the second pattern, it exits with 0.

### For the owner to decide
Each of these was seen. They follow the written rules, or the rules leave them open.

This exits with 0, though data is at risk:
1. **A file and a folder that want one name.** `office/notes` is a file, `nas/notes/old.txt` is left
   from when it was a folder, and a job copies `office` to `nas`. The file counts as covered, but
   `cp -a` refuses to copy it. It's the same if the job excludes `notes/` and a second job's
   destination is `nas/notes`: only one of them can have the name, and no pair is reported.

These raise an alarm that may not be wanted:

2. **An excluded folder that holds only another job's source.** One job copies `office` without
   `/maps`, and another copies `office/maps/2026`, which is all that's in `maps`. `office/maps` is
   listed as not covered, with "files not counted". With `office` under `survey`, the exit code is 0.
   NOTES.md says both that such a folder isn't a finding, and that it isn't looked into.
3. **A two-way sync with a tablet.** `tablet` is a link to `media/T`, the job from it is marked, and
   another job copies `office` back to it. The exit code is 0 plugged in and 1 away, since the second
   job is behind a broken link. Should a destination be removable too?
4. **A copied link that points upward.** `office/p/up` is a link to `..`, and a job follows only its
   destination's links. Once the link is in `nas`, every survey exits with 3, saying that `nas` is
   "to be copied inside itself". The job has no folder to copy there, as in bug 1.
5. **A bind mount makes `accept` depend on the jobs' order.** This was on the fake disk. `office/maps`
   is also mounted at `/export/maps`, one job copies `office`, another `/export/maps`, and a
   `repeated` entry names `office`. The report is clean with the job for `office` first. In the other
   order the region goes by `/export/maps`, and isn't accepted.

And one is costly:

6. **Many copied links to one large folder.** `office/stands/0` to `2999` each have a link to the
   whole path of `data/maps`, and so do their copies in `nas`. It holds the 50,000 folders `0/0` to
   `99/499`. With `follow_destination_links`, one job from `office` to `nas` took 40 s to survey,
   though it copies nothing through those links. Without the flag it's instant.
