# Reviews

## 2027-01-09, at 09efe3b

Two bugs, both in the exit code of an office that uses `accept`. Paths are below one new folder,
which also holds the list.

### What was tried
- Tablets plugged in, away and unreadable, together with `accept`, `survey`, links and chains of jobs.
- 20,000 random trees on a real disk, with links, exclusions and marks, each surveyed with its jobs
  in both orders. Nothing panicked or took over 3 s, and the two orders agreed. Bug 2 came by hand.
- Lists that are empty, cut short, piped, behind a link or not UTF-8, repeated keys, odd numbers, and
  the report as its own input. Odd names, a full disk for the output, and a folder that's replaced
  during the survey. All gave a right answer, a gap or a refusal.
- 9,000 followed links, 2,000 exclusions, 20,000 regions under 40 jobs, and a nest 700 deep.
- Not tried: bind mounts and disks that ignore case, since no mount could be made.

### Bug 1: unplugging a tablet makes a sound office exit with 1
The files are `tablet/photos/a.jpg` and `inbox/photos/a.jpg`.

```json
{"jobs": [
  {"name": "upload", "source": "tablet", "destination": "inbox", "removable_source": true},
  {"name": "photos", "source": "inbox/photos", "destination": "archive"}],
 "accept": [{"kind": "repeated", "folder": "tablet/photos", "times": 2, "why": "archived"}]}
```

The survey exits with 0, and the entry says "1 region". Remove `tablet`, and survey again.

- **Right:** exit code 0, with "Some sources are away." No job has changed or stopped. The ticket says
  that "being away doesn't change the exit code", and README.md and rule 15 say that it's no finding.
- **Seen:** exit code 1. The entry says "nothing found", and the summary has "Some entries accept
  nothing."

It's the same with the entry's folder as `tablet` or `.`. Without the entry, the office exits with 1
when the tablet is plugged in, and 0 when it's away. So none of these lists is quiet on both nights.

### Bug 2: the order of the jobs changes the count of copies, and the exit code
The file is `office/a.csv`. `nas` and `field` are a two-way sync, and the office reaches both.

```json
{"jobs": [
  {"name": "night", "source": "office", "destination": "nas"},
  {"name": "pack", "source": "office", "destination": "laptop"},
  {"name": "unpack", "source": "laptop", "destination": "field"},
  {"name": "out", "source": "nas", "destination": "field"},
  {"name": "in", "source": "field", "destination": "nas"}],
 "accept": [
  {"kind": "repeated", "folder": ".", "times": 4, "why": "meant"},
  {"kind": "shared", "folder": ".", "jobs": ["night", "unpack", "out", "in"], "why": "meant"}]}
```

`office` is copied 4 times, and the survey exits with 0. Swap the first two jobs, and survey again.

- **Right:** 4 copies and exit code 0 again. The jobs are the same, schedules aren't modeled, and
  NOTES.md says that a two-way sync's trip back isn't a second copy.
- **Seen:** `office` is "copied 5 times", with both `out` and `in` counted, and the exit code is 1.

### For the owner to decide
Each of these was seen. They follow the written rules, or the rules leave them open.

These exit with 0, though data may be at risk:
1. **A loop through a link that a job is about to copy.** One job copies `office` to `nas`, and
   another, with `follow_source_links`, copies `nas` to `usb`. `office/usb` is a link to the whole
   path of `usb`, and an entry accepts the two copies. The loop is reported only once the link is in
   `nas`, when the nesting can already have begun. Should the survey warn before that?
2. **One job that overwrites its own copies.** `office/old/p.csv` and `office/new/p.csv` exist, and
   `nas/old` is a link to `new`. A job copies `office` to `nas` with `follow_destination_links`. Both
   files land on `nas/new/p.csv`, and both count as covered. Should one job count as two writers?
3. **Cover by a disk that isn't there.** A job that copies `office` to `mnt/nas/office` covers it
   while `mnt` is empty. So does one that copies onto a tablet which the same report calls away.
4. **A share written as on Windows.** The destination `\\nas\backup` isn't refused as remote. It's
   taken for a local folder that doesn't exist yet, and covers its source.
5. **A linked folder that no job follows.** `office` is under `survey` and is copied, and
   `office/maps` is a link to `../data/maps`. Nothing copies the maps, and the report never names them.
6. **A backup that stops in part.** An entry with `"times": 3` is content with two copies. One for
   `office` with `"times": 2` stays content when the second backup begins to exclude `maps`.

These raise an alarm that may not be wanted:

7. **A tablet that's backed up straight into a `survey` folder.** With `survey` as `nas`, a marked job
   from `tablet` to `nas/tablet`, and `a` in both, the exit code is 0 plugged in and 1 away. The
   ticket asks for that cover, but also says that being away doesn't change the exit code.
8. **A stale link in a source with `follow_source_links`.** `office/latest.csv`, a link to the missing
   `gone.csv`, gives the finding "office/gone.csv (doesn't exist yet), copied 2 times". Nothing is
   copied twice, and no job makes that folder. An Emacs lock file does the same.

And one is costly:

9. **A deep nest that a job empties into its parent.** `office/bak/bak/…` has one file at each level.
   One job copies `office/bak` to `office`, and another `office` to `nas`. At 365 levels the survey
   took 2 s and 0.9 GB, and at 700 it took 14 s and 6 GB. With ten backups of `office`, 365 levels
   took 5 GB. While the loop that made the nest is still in the list, it's instant.
