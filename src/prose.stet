// The report as people read it.
import ./report { EndReport, JobReport, LoopReport, Report, SharedDestination }

fn section(title: Str, entries: [Text]) -> Text {
  if entries.is_empty() { return "" }
  "{title} ({entries.size})\n{entries.join("")}\n"
}

fn end_lines(label: Str, end: EndReport) -> Text {
  real = end.real else return "    {label} {end.written} (left out)\n"
  var lines = "    {label} {real}{if end.exists { "" } else { " (doesn't exist yet)" }}\n"
  if end.links.size > 0 or not real.ends_with(end.written.trim_prefix(".").trim_suffix("/")) {
    lines.add("         written as {end.written}\n")
  }

  for link in end.links {
    lines.add("         {link.link} is a link to {link.target}\n")
  }

  lines
}

fn job_entry(job: JobReport) -> Text {
  "  {job.name}\n{end_lines("from", job.source)}{end_lines("to  ", job.destination)}"
}

fn loop_entry(found: LoopReport) -> Text {
  var lines = "  {found.steps.map(step => step.job).join(", then ")}\n    {found.sample}\n"
  for step in found.steps { lines.add("    -> {step.to}  [{step.job}]\n") }
  lines + "    and around again, deeper each time\n"
}

fn shared_entry(shared: SharedDestination) -> Text {
  var lines = "  {shared.folder}\n"
  for step in shared.writers { lines.add("    {step.from} -> {step.to}  [{step.job}]\n") }
  lines
}

fn summary(report: Report) -> Text {
  counts = [
    report.loops.size.with_noun("loop", "loops"),
    report.shared_destinations.size.with_noun("shared destination", "shared destinations"),
  ]
  var line = "{report.jobs.size.with_noun("job", "jobs")}: {counts.join(", ")}.\n"
  if report.verdict() is :incomplete {
    line.add("The survey is incomplete, so there may be more.\n")
  }

  line
}

pub fn as_prose(report: Report) -> Text {
  [
    section("JOBS", report.jobs.map(job => job_entry(job))),
    section("JOBS THAT COPY NOTHING", report.idle.map(line => "  {line}\n")),
    section(
      "DESTINATIONS WITH TWO WRITERS",
      report.shared_destinations.map(it => shared_entry(it)),
    ),
    section("LOOPS THAT NEST COPIES EVER DEEPER", report.loops.map(found => loop_entry(found))),
    section("NOT SURVEYED", report.gaps.map(line => "  {line}\n")),
    summary(report),
  ].join("")
}
