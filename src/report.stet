// What a survey found, with jobs by their names and places by their paths. Every text in it is safe
// to print.
import ./atlas { Atlas, Location, shown }
import ./jobs { Job }
import ./loops { Loop }
import ./printable { printable }
import ./survey { Survey }
import ./writers { Clash }

pub data LinkReport { link: Text, target: Text }

// `real` is none if the path leads to no folder.
pub data EndReport { written: Text, real: Text?, exists: Bool, links: List<LinkReport> }

pub data JobReport { name: Text, source: EndReport, destination: EndReport }

// One job copies one file.
pub data Step { job: Text, from: Text, to: Text }

pub data LoopReport { sample: Text, steps: List<Step> }

pub data SharedDestination { folder: Text, writers: List<Step> }

pub data Report {
  jobs: List<JobReport>,
  loops: List<LoopReport>,
  shared_destinations: List<SharedDestination>,
  idle: List<Text>,
  gaps: List<Text>,
}

pub table Verdict | exit_code: u8 {
  clean           | 0
  has_findings    | 1
  incomplete      | 3
}

fn end_report(atlas: Atlas, written: Str, location: Location?) -> EndReport {
  found = location
    else return EndReport { written: printable(written), real: none, exists: false, links: [] }
  EndReport {
    written: printable(written),
    real: shown(atlas.place(found.folder)),
    exists: atlas.folders[found.folder].exists,
    links: found.links.map(link => LinkReport {
      link: shown(link.at),
      target: printable(link.target),
    }),
  }
}

fn step(job: Job, from: [Text], to: [Text]) -> Step {
  Step { job: printable(job.name), from: shown(from), to: shown(to) }
}

fn loop_report(jobs: [Job], found: Loop) -> LoopReport {
  steps = List.filled_by(found.legs.size, at => {
    step(jobs[found.legs[at].job], found.stops[at], found.stops[at + 1])
  })

  LoopReport { sample: shown(found.stops[0]), steps }
}

fn shared_destination(jobs: [Job], clash: Clash) -> SharedDestination {
  outer = step(jobs[clash.outer.job], clash.outer_origin, clash.sample)
  inner = step(jobs[clash.inner.job], clash.inner_origin, clash.sample)
  SharedDestination {
    folder: shown(clash.inner.to),
    writers: if clash.outer.job < clash.inner.job { [outer, inner] } else { [inner, outer] },
  }
}

pub fn Report.of(jobs: [Job], survey: Survey) -> Report {
  Report {
    jobs: List.filled_by(jobs.size, id => JobReport {
      name: printable(jobs[id].name),
      source: end_report(survey.atlas, jobs[id].source, survey.ends[id].source),
      destination: end_report(survey.atlas, jobs[id].destination, survey.ends[id].destination),
    }),
    loops: survey.loops.map(found => loop_report(jobs, found)),
    shared_destinations: survey.clashes.map(clash => shared_destination(jobs, clash)),
    idle: survey.idle,
    gaps: survey.gaps,
  }
}

pub fn Report.verdict(self) -> Verdict {
  // A survey that couldn't see everything never passes for a clean or a complete one.
  claim (result is :incomplete) == (@gaps.size > 0)

  if not @gaps.is_empty() { return :incomplete }
  is_clean = @loops.is_empty() and @shared_destinations.is_empty() and @idle.is_empty()
  if is_clean { :clean } else { :has_findings }
}
