# Notes

## Open questions
SPEC.md is a short brief, so these were decided without the owner.

- **What does the list of jobs look like?** It's a JSON file of our own. No crontab or script is read.
- **What does a job do?** It copies what's inside its source into its destination, as
  `rsync -a source/ destination/` does. Deleting, schedules and remote machines aren't modeled.
- **Which folders ought to be covered?** The list can name them. Otherwise only the sources are.
- **Is a second backup a fault?** The survey can't know what was meant, so it reports every region
  whose files are copied more than once.

## Rules that must always hold
1. No job is ever run, and the survey changes nothing on the disk.
2. Two paths to one real folder are one place, however they're spelled. Two real folders are never
   taken for one because their names look alike.
3. Every reported loop comes with a sample path that survives each job's exclusions all the way
   around, and comes back deeper than it left.
4. If the jobs could nest a file without end, the survey reports a loop.
5. Two jobs are reported as writers of one destination exactly when both could write the same file.
6. A file is never shown going through a job that excludes it, so a region that nothing copies is
   never called covered.
7. A survey that couldn't see everything says so, and never passes for a clean one.
