// The report as people read it.
part proofs/prose

import ./journey { Outcome }
import ./report {
  EndReport, EntryReport, JobReport, LoopReport, RegionReport, Report, SharedDestination,
}

const max_copies_shown = 30
const max_files_shown = 3

const jobs_title = "JOBS"
const uncovered_title = "REGIONS THAT NO JOB COVERS"
const idle_title = "JOBS THAT COPY NOTHING"
const shared_title = "DESTINATIONS WITH TWO WRITERS"
const loops_title = "LOOPS THAT NEST COPIES EVER DEEPER"
const gaps_title = "NOT SURVEYED"

// Whether the prose has a section with this title, and the entry comes after that.
spec fn has_under(prose: [u8], title: [u8], entry: [u8]) -> Bool {
  any at in 0..prose.size + 1 { appears_at(prose, title, at) and has_from(prose, at, entry) }
}

spec fn has_from(prose: [u8], start: Int, part: [u8]) -> Bool {
  any at in start..prose.size + 1 { appears_at(prose, part, at) }
}

fn section(title: Str, entries: [Text]) -> Text {
  claim every entry in entries { has_under(result, title, entry) }

  if entries.is_empty() { return "" }
  (top, body) = ("{title} ({entries.size})\n", entries.join(""))
  prove every at, entry in entries { has_under(top + body + "\n", title, entry) } by {
    joined_has(entries, at)
    heading_comes_first(top, body, title, entry)
  }

  top + body + "\n"
}

fn end_lines(label: Str, end: EndReport, is_away: Bool = false) -> Text {
  real = end.real else return "    {label} {end.written} (left out)\n"
  state = if is_away { " (away)" } else if end.exists { "" } else { " (doesn't exist yet)" }
  var lines = "    {label} {real}{state}\n"
  if end.links.size > 0 or not real.ends_with(end.written.trim_prefix(".").trim_suffix("/")) {
    lines.add("         written as {end.written}\n")
  }

  for link in end.links {
    lines.add("         {link.link} is a link to {link.target}\n")
  }

  lines
}

fn job_entry(job: JobReport) -> Text {
  claim if job.is_away and job.source.real is some(real) {
    result.starts_with("  {job.name}\n    from {real} (away)\n")
  }

  "  {job.name}\n{end_lines("from", job.source, job.is_away)}{end_lines("to  ", job.destination)}"
}

fn loop_entry(found: LoopReport) -> Text {
  claim result.ends_with(
    "\n    {found.sample}\n".bytes
      + found.steps.flat_map(step => "    -> {step.to}  [{step.job}]\n".bytes)
      + "    and around again, deeper each time\n".bytes
  )

  var lines = "  {found.steps.map(step => step.job).join(", then ")}\n    {found.sample}\n"
  spec start = lines
  for at, step in found.steps {
    invariant lines
      == start.bytes + found.steps[..at].flat_map(done => "    -> {done.to}  [{done.job}]\n".bytes)

    lines.add("    -> {step.to}  [{step.job}]\n")
  }

  lines + "    and around again, deeper each time\n"
}

fn shared_entry(shared: SharedDestination) -> Text {
  claim result
    == "  {shared.folder}\n".bytes
      + shared.writers.flat_map(step => "    {step.from} -> {step.to}  [{step.job}]\n".bytes)

  var lines = "  {shared.folder}\n"
  for step in shared.writers { lines.add("    {step.from} -> {step.to}  [{step.job}]\n") }
  lines
}

table remark(outcome: Outcome) -> Str {
  :fresh   => ""
  :again   => ", where another route puts it too"
  :back    => ", back where it was"
  :looping => ", and on without end"
  :skipped => ", not followed further"
}

fn and_more(count: Int) -> Text {
  if count > 0 { "    and {count.with_commas()} more\n" } else { "" }
}

fn contents(region: RegionReport) -> Text {
  if not region.exists { return "doesn't exist yet" }
  files = region.file_count.with_noun("file", "files")
  if region.is_one_folder { return "{files} directly in it" }
  if region.file_count == 0 and not region.is_fully_counted { return "files not counted" }
  at_least = if region.is_fully_counted { "" } else { "at least " }
  "{at_least}{files} in {region.folder_count.with_noun("folder", "folders")}"
}

fn heading(region: RegionReport) -> Text { "  {region.folder} ({contents(region)})\n" }

fn travel_entry(region: RegionReport) -> Text {
  var lines = heading(region)
  if not region.written_by.is_empty() {
    lines.add("    written by {region.written_by.join(", ")}\n")
  }

  if region.copies.is_empty() { lines.add("    stays here\n") }
  for made in region.copies.first_items(max_copies_shown) {
    indent = "   ".repeat(made.generation - 1)
    lines.add("    {indent}-> {made.to}  [{made.job}]{remark(made.outcome)}\n")
  }

  lines + and_more(region.copies.size - max_copies_shown)
}

fn repeated_entry(region: RegionReport) -> Text {
  jobs = Set.of(region.copies.filter(made => made.outcome is not :back).map(made => made.job))
  at_least = if region.is_cut_short { "at least " } else { "" }
  times = if region.is_endless {
    Text("without end")
  } else {
    "{at_least}{region.copy_count.with_commas()} times"
  }

  "{heading(region)}    copied {times}, by {jobs.keys().join(", ")}\n"
}

fn file_lines(folder: Str, files: [Text], fault: Str) -> Text {
  claim if files.size > 0 { result.starts_with("  {folder}") } else { result == "" }

  if files.is_empty() { return "" }
  var lines = "  {folder}, only {files.size.with_noun("file", "files")} {fault}\n"
  for file in files.first_items(max_files_shown) { lines.add("    {file}\n") }
  lines + and_more(files.size - max_files_shown)
}

fn uncovered_entry(region: RegionReport) -> Text {
  claim if region.lacks_cover() { result.starts_with("  {region.folder}") }

  if region.is_uncovered {
    if region.excluded_by.is_empty() { return heading(region) }
    return "{heading(region)}    excluded by {region.excluded_by.join(", ")}\n"
  }

  file_lines(region.folder, region.left_out, "excluded by name")
    + file_lines(region.folder, region.no_original, "with no original")
}

fn accepted_entry(entry: EntryReport) -> Text {
  counts = [
    (entry.regions.size, "region"),
    (entry.files.size, "file"),
    (entry.pairs.size, "pair"),
  ].filter_map(((count, noun)) => if count > 0 { count.with_noun(noun) } else { none })
  nothing = if entry.is_excused { "nothing found while a source is away" } else { "nothing found" }

  found = if entry.accepts_nothing() { Text(nothing) } else { counts.join(", ") }
  "  {entry.kind.name} {entry.folder}: {entry.why}\n    {found}\n"
}

fn summary(report: Report) -> Text {
  counts = [
    report.loops.size.with_noun("loop", "loops"),
    report.shared_destinations.size.with_noun("shared destination", "shared destinations"),
    "{report.regions.count(region => region.is_repeated()).with_noun("region", "regions")} copied repeatedly",
    "{report.regions.count(region => region.lacks_cover())} not covered",
  ]
  var line = "{report.jobs.size.with_noun("job", "jobs")}: {counts.join(", ")}.\n"
  if report.accepted.any(entry => not entry.accepts_nothing()) {
    line.add("Accepted findings aren't counted.\n")
  }

  if report.accepted.any(entry => entry.is_finding()) { line.add("Some entries accept nothing.\n") }
  if report.jobs.any(job => job.is_away) { line.add("Some sources are away.\n") }
  if not report.idle.is_empty() { line.add("Some jobs copy nothing.\n") }
  if report.verdict() is :incomplete {
    line.add("The survey is incomplete, so there may be more.\n")
  }

  line
}

pub fn as_prose(report: Report) -> Text {
  claim every job in report.jobs { has_under(result, jobs_title, job_entry(job)) }
  claim every gap in report.gaps { has_under(result, gaps_title, "  {gap}\n") }
  claim every line in report.idle { has_under(result, idle_title, "  {line}\n") }
  claim every found in report.loops { has_under(result, loops_title, loop_entry(found)) }
  claim every shared in report.shared_destinations {
    has_under(result, shared_title, shared_entry(shared))
  }

  claim every region in report.regions {
    if (region.is_uncovered and not region.is_accepted)
        or region.left_out.size > 0
        or region.no_original.size > 0 {
      has_under(result, uncovered_title, uncovered_entry(region))
    }
  }

  repeated = report.regions.filter(region => region.is_repeated())
  uncovered = report.regions.filter(region => region.lacks_cover())
  sections = [
    section(jobs_title, report.jobs.map(job => job_entry(job))),
    section(
      "WHERE A FILE IN EACH REGION WOULD TRAVEL",
      report.regions.map(region => travel_entry(region)),
    ),
    section("ACCEPTED", report.accepted.map(entry => accepted_entry(entry))),
    section(uncovered_title, uncovered.map(region => uncovered_entry(region))),
    section("DATA COPIED REPEATEDLY", repeated.map(region => repeated_entry(region))),
    section(idle_title, report.idle.map(line => "  {line}\n")),
    section(shared_title, report.shared_destinations.map(it => shared_entry(it))),
    section(loops_title, report.loops.map(found => loop_entry(found))),
    section(gaps_title, report.gaps.map(line => "  {line}\n")),
    summary(report),
  ]

  proof joining_keeps_sections(sections)
  sections.join("")
}
