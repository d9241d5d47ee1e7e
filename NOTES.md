# Notes

## Rules that must always hold
1. No job is ever run, and the survey changes nothing on the disk.
2. Two paths to one real folder are one place, however they're spelled, in a job or in an entry of
   `accept`. Two real folders are never taken for one because their names look alike.
3. If the jobs could nest a file without end, the survey reports a loop. Every reported loop comes
   with a sample path that survives each job's exclusions all the way around, and comes back deeper
   than it left.
4. Two jobs are reported as writers of one destination exactly when both could write the same file.
   A job that would copy two different existing files onto one never passes for clean.
5. A file is never shown going through a job that excludes it, so a region that nothing copies is
   never called covered. Nor is a job shown copying a file from behind a link that it doesn't
   follow, unless a job would put a folder in that link's place.
6. In a survey with no gap, a file that ought to be covered, that no job copies and that has no
   original, is always reported, alone or within its region.
7. A survey that couldn't see everything says so, and never passes for a clean one.
8. Whatever the order of the list, a job that can't work is always reported, and no other job is
   said to lack its source or to be behind a broken link. No folder is called covered on the
   strength of a job that's behind a broken link, and no job passes as working on the strength of a
   folder that would only be made through one.
9. A finding is left out of its section only if one entry accepts all of it, and it's then reported
   under that entry. A further copy, another writer or a file beyond the entry is always reported.
   `accept` never changes or hides a journey, a loop, a job that copies nothing or a gap.
10. A job with `removable_source` is always shown as away while its source is missing, and that's no
    finding by itself. With its source plugged in, it's surveyed exactly as an unmarked job is.
11. Short of loops and the limit, the jobs' order never changes how often a file is copied, or by
    which jobs.

## Other rules
These are the rules that neither SPEC.md nor README.md gives.

### The list
- Each job needs a name of its own. An unknown field is refused, and so is an exclusion that would
  include files, such as `!keep.tmp`.
- A path with a variable or a wildcard is refused for that, even if it also looks remote or begins
  with `~`.
- An entry is refused, by its number from 1, for an unknown kind, job or field, a blank `why`, a
  missing field or another kind's, a null, `times` below 2, an empty `jobs` or `match`, a `shared`
  without two different jobs, or a path or a pattern that a job couldn't have.

### Names and paths
- Names are compared exactly, apart from finding a job's existing folders on a disk that ignores
  case. A class such as `[[:alpha:]]` matches only ASCII.
- A folder that's mounted twice goes by the path at which the survey first met it. Two mounts that
  the system gives different devices, as an overlay or a share mounted twice can, count as two.
- A path *leads to no folder* if it leads to a file, around a circle of links, or by `..` out of a
  missing folder. A job with such a path is left out as a gap, and makes no folders. An entry with
  one, or with a path that can't be read, accepts nothing and is shown as written, which is no gap.
  A link below a destination that leads to no folder isn't followed, and is no gap. The job's folder
  is shown in its place.
- A followed link that leads back into a folder above it is a gap, and so is a path of more than
  4,095 bytes, or with more than 40 links below a job's end. So is a missing `survey` folder, even
  on a tablet that's away.
- In the report, even as JSON, a backslash is doubled, and a control character or a byte that isn't
  UTF-8 is written as `\xNN`.

### Cover
- A sample's name matches no exclusion. If the survey finds no such name, that's a gap.
- A folder is covered if a job copies it, or if a job writes it from a folder that still exists.
- An uncovered folder that holds only other regions, and no files, isn't a finding. Links don't
  count as files.
- A folder that every job excludes isn't looked into, unless it's in a `survey` folder or a job
  writes there. Whatever the survey meets inside it, on any of its mounts, ought to be covered too.
- A name that can't be looked at is a gap even if it's excluded, if its folder needs cover.
- In a covered folder, existing files that every job excludes by name are listed as not covered.
  After them come those with no original. A region with both counts once, and no file is listed
  twice, or at all if its whole region is uncovered.
- A file whose original may be in something that can't be read isn't listed, and that's a gap. But a
  source or a linked folder that's left out as a gap gives no originals.
- A followed link to a file gives that file no cover, and is neither a copy of it nor its original.
  A hard link counts as a file of its own.

### Copies, loops and writers
- A copy is a *trip back* if it lands where the file started, or anywhere on any shortest route to
  the copy that it reads. It isn't a second copy, and a two-way sync isn't a loop.
- Nesting that an exclusion stops at some depth isn't a loop, but is reported as repeated copying.
- Not every loop is listed. A longer one is left out if shorter ones show all its jobs, and one can
  hide behind another, so survey again after a mend.
- Two writers are reported even if the files that would collide don't exist yet.
- A job is both writers of a destination if it would copy the samples of two different real folders,
  both existing now, onto one file. The first two are shown, by their samples' paths compared a name
  at a time. That's one shared destination, and the job isn't listed again for a folder inside it.

### Jobs that can work, and jobs that are away
- A job can work if its source, and the folder that each link on the way to its destination leads
  to, exist or are going to be made. That includes a destination that is itself a link. An away job
  needs only the links' folders. A marked job is away if its source doesn't exist now, even if a job
  is going to make it, but not if its source is left out as a gap.
- Only a job that can work makes folders, and none where it copies onto itself. It makes its
  destination, its copies of the folders that it doesn't exclude and that exist or are going to be
  made, and the folders above those. That goes for an away job too, so it can mend a link, it makes
  its own source if its destination is inside that, and it copies on what other jobs are going to
  make in its source. A chain of such jobs may have any length, but starts from folders that exist
  or from an away job's destination.
- Jobs that can't work are listed in the list's order, after those that copy onto themselves. Each
  has a line for a missing source, unless it's away, and then one for the first broken link. One
  that only lacks its source shows in journeys, loops and pairs of writers. One behind a broken or
  unsettled link doesn't, though its source ought to be covered.
- If `--limit`, a folder that can't be read or a link that was left out leaves it unsettled whether
  a folder will be made, the job that needs it is listed as a gap, and not as copying nothing.
  What's unseen in a destination could lead anywhere. Jobs that both nest a folder and empty it into
  its parent can leave it unsettled at any limit.

### Links that are replaced or copied
- The survey sees only the links that exist now.
- A job replaces a link in its destination that's broken, or that it doesn't follow, if it has a
  folder to copy there, now or going to be made. That's one gap for each job that follows the link.
  The new folder counts as made, so a job that reads a copy of it can work, but what's made only
  because a followed link is broken mends no link below a destination. Journeys, loops, writers and
  cover show the link as it is now, so a sample goes where even a broken link points.
- Where a job copies a link as a link, its destination's links at or below that place aren't looked
  into, and don't count toward `--limit`. Nor is the job one of two writers of a real folder there.
  Both end once a job would replace the source's link. If that's unsettled, the survey has a gap,
  and the destination's links there are looked into, but give no pair and no "written by". A sample
  from a folder that no job is going to make may be shown taking the place of the source's link. It
  travels on from there, but not through a destination's link that isn't looked into.

### Entries of `accept`
- An entry reaches the findings that the report puts at or below its real folder, on any mount of
  that folder. A listed file goes by its own path, and a region by the folder that it begins at.
- An entry is above an away job's source if it's above it on any mount that the survey met. That
  excuses a `repeated` entry even if the job has another fault.
- An entry counts all that it accepts, even if another does too. It counts only findings, so not a
  region that's copied once, or an uncovered folder that holds only other regions.
- In JSON, accepted pairs and files move from their lists to `accepted`. An accepted region only
  gains `is_accepted`. That's for its repeating, or for being uncovered as a whole, and not for
  having all its listed files accepted.
