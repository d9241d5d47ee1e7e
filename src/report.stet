// What a survey found, with jobs by their names and places by their paths. Every text in it is safe
// to print.
import json { Json }
import ./allowance { Allowance }
import ./atlas { Atlas, Location, shown }
import ./jobs { Job, EntryKind }
import ./journey { Journey, Outcome }
import ./leg { Place }
import ./loops { Loop }
import ./printable { printable }
import ./network { Network }
import ./regions { Region }
import ./survey { Survey }
import ./writers { Clash }

pub data LinkReport { link: Text, target: Text }

// `real` is none if the path leads to no folder.
pub data EndReport { written: Text, real: Text?, exists: Bool, links: List<LinkReport> }

pub data JobReport { name: Text, source: EndReport, destination: EndReport, is_away: Bool }

// One job copies one file.
pub data Step { job: Text, from: Text, to: Text }

pub data LoopReport { sample: Text, steps: List<Step> }

pub data SharedDestination { folder: Text, writers: List<Step> }

// A copy of the original is of generation 1, a copy of that is of generation 2, and so on.
pub data CopyReport { job: Text, from: Text, to: Text, generation: Size, outcome: Outcome }

pub data RegionReport {
  folder: Text,
  exists: Bool,
  is_one_folder: Bool,
  folder_count: Size,
  file_count: Size,
  is_fully_counted: Bool,
  written_by: List<Text>,
  excluded_by: List<Text>,
  is_uncovered: Bool,
  is_accepted: Bool,  // an entry accepts its repeating, or that all of it is uncovered
  left_out: List<Text>,
  no_original: List<Text>,
  copy_count: Int,
  is_endless: Bool,
  is_cut_short: Bool,
  copies: List<CopyReport>,  // each is followed by the copies that are made of it
}

pub fn RegionReport.is_repeated(self) -> Bool { @copy_count > 1 and not @is_accepted }

pub fn RegionReport.lacks_cover(self) -> Bool {
  (@is_uncovered and not @is_accepted) or not @left_out.is_empty() or not @no_original.is_empty()
}

// An entry of `accept`, with all that it accepts.
pub data EntryReport {
  kind: EntryKind,
  folder: Text,
  why: Text,
  regions: List<Text>,
  files: List<Text>,
  pairs: List<SharedDestination>,
  is_excused: Bool = false,  // by a source that's away, whose copies can't be seen
}

EntryReport is Json { skip is_excused }

pub fn EntryReport.accepts_nothing(self) -> Bool {
  @regions.is_empty() and @files.is_empty() and @pairs.is_empty()
}

// Scratch files come and go, but a copy that's no longer made may be a backup that has stopped.
pub fn EntryReport.is_finding(self) -> Bool {
  @accepts_nothing() and @kind is not :uncovered and not @is_excused
}

pub data Report {
  jobs: List<JobReport>,
  loops: List<LoopReport>,
  shared_destinations: List<SharedDestination>,
  regions: List<RegionReport>,
  idle: List<Text>,
  gaps: List<Text>,
  accepted: List<EntryReport>,
}

pub Report is Json

pub table Verdict | exit_code: u8 {
  clean           | 0
  has_findings    | 1
  incomplete      | 3
}

fn end_report(atlas: Atlas, written: Str, location: Location?) -> EndReport {
  found = location
    else return EndReport { written: printable(written), real: none, exists: false, links: [] }
  EndReport {
    written: printable(written),
    real: shown(atlas.place(found.folder)),
    exists: atlas.folders[found.folder].exists,
    links: found.links.map(link => LinkReport {
      link: shown(link.at),
      target: printable(link.target),
    }),
  }
}

fn step(job: Job, from: [Text], to: [Text]) -> Step {
  Step { job: printable(job.name), from: shown(from), to: shown(to) }
}

fn loop_report(jobs: [Job], found: Loop) -> LoopReport {
  steps = List.filled_by(found.legs.size, at => {
    step(jobs[found.legs[at].job], found.stops[at], found.stops[at + 1])
  })

  LoopReport { sample: shown(found.stops[0]), steps }
}

fn shared_destination(jobs: [Job], clash: Clash) -> SharedDestination {
  outer = step(jobs[clash.outer.job], clash.outer_origin, clash.sample)
  inner = step(jobs[clash.inner.job], clash.inner_origin, clash.sample)
  is_outer_first = (clash.outer.job, clash.outer_origin) < (clash.inner.job, clash.inner_origin)
  SharedDestination {
    folder: shown(clash.inner.to),
    writers: if is_outer_first { [outer, inner] } else { [inner, outer] },
  }
}

fn copy_reports(jobs: [Job], network: Network, journey: Journey) -> List<CopyReport> {
  claim every made in result {
    any hop in journey.hops {
      hop.leg < network.legs.size
        and network.legs[hop.leg].job < jobs.size
        and (hop.after else -1) < journey.hops.size
        and made.job == printable(jobs[network.legs[hop.leg].job].name)
        and made.from == shown(journey.place_after(hop.after))
        and made.to == shown(hop.landing)
    }
  }

  var onward = List.filled(journey.hops.size, List<Size>()), waiting = List<(Size, Size)>()
  for at, hop in reverse journey.hops {
    if hop.after is some(earlier) { onward[earlier].push(at) } else { waiting.push((at, 1)) }
  }

  var copies = List<CopyReport>()
  while waiting.pop() is some((at, generation)) {
    hop = journey.hops[at]
    copies.push(CopyReport {
      job: printable(jobs[network.legs[hop.leg].job].name),
      from: shown(journey.place_after(hop.after)),
      to: shown(hop.landing),
      generation,
      outcome: hop.outcome,
    })

    for next in onward[at] { waiting.push((next, generation + 1)) }
  }

  copies
}

fn unaccepted_files(allowances: [Allowance], files: [Place]) -> List<Text> {
  claim result
    == files.filter(file => not allowances.any(it => it.allows_file(file))).map(file => shown(file))

  files.filter_map(file => {
    if allowances.any(it => it.accepts_file(file)) { none } else { shown(file) }
  })
}

fn accepted_files(allowance: Allowance, files: [Place]) -> List<Text> {
  files.filter_map(file => if allowance.accepts_file(file) { shown(file) } else { none })
}

fn region_report(jobs: [Job], survey: Survey, region: Region) -> RegionReport {
  RegionReport {
    folder: shown(region.folder),
    exists: region.exists,
    is_one_folder: region.is_one_folder,
    folder_count: region.folder_count,
    file_count: region.file_count,
    is_fully_counted: region.is_fully_counted,
    written_by: region.writers.map(id => printable(jobs[id].name)),
    excluded_by: region.excluded_by.map(id => printable(jobs[id].name)),
    is_uncovered: region.is_at_risk(),
    is_accepted: survey.allowances.any(it => it.accepts_region(survey.network, region)),
    left_out: unaccepted_files(survey.allowances, region.left_out),
    no_original: unaccepted_files(survey.allowances, region.no_original),
    copy_count: region.journey.copy_count(),
    is_endless: not region.journey.loops.is_empty(),
    is_cut_short: region.journey.is_cut_short,
    copies: copy_reports(jobs, survey.network, region.journey),
  }
}

fn entry_report(jobs: [Job], survey: Survey, allowance: Allowance) -> EntryReport {
  claim result.kind == allowance.entry.terms.kind()
  claim (result.regions.size > 0)
    == any region in survey.regions { allowance.accepts_region(survey.network, region) }
  claim (result.pairs.size > 0) == any clash in survey.clashes { allowance.allows_writers(clash) }
  claim if result.files.size > 0 { result.kind is :uncovered }
  claim result.is_excused == survey.excuses(allowance)

  EntryReport {
    kind: allowance.entry.terms.kind(),
    folder: allowance.shown_folder(),
    why: printable(allowance.entry.why),
    regions: survey.regions.filter_map(region => {
      if allowance.accepts_region(survey.network, region) { shown(region.folder) } else { none }
    }),
    files: survey.regions.flat_map(region => {
      accepted_files(allowance, region.left_out) + accepted_files(allowance, region.no_original)
    }),
    pairs: survey.clashes.filter_map(clash => {
      if allowance.accepts_pair(clash) { shared_destination(jobs, clash) } else { none }
    }),
    is_excused: survey.away_sources.any(source => allowance.is_excused_by(source)),
  }
}

fn unaccepted_clashes(survey: Survey) -> List<Clash> {
  claim every clash in survey.clashes {
    result.has(clash) or any allowance in survey.allowances { allowance.allows_writers(clash) }
  }

  claim every clash in result {
    survey.clashes.has(clash)
      and every allowance in survey.allowances { not allowance.allows_writers(clash) }
  }

  survey.clashes.filter(clash => not survey.allowances.any(it => it.accepts_pair(clash)))
}

pub fn Report.of(jobs: [Job], survey: Survey) -> Report {
  claim result.gaps == survey.gaps and result.idle == survey.idle

  // A job is called away exactly when it's marked, and its source is shown as missing.
  claim result.jobs.size == jobs.size and every id, told in result.jobs {
    told.is_away
      == (jobs[id].has_removable_source and told.source.real is not none and not told.source.exists)
  }

  // Each loop is shown with its own sample, jobs and copies.
  claim result.loops.size == survey.loops.size and every at, found in survey.loops {
    told = result.loops[at]
    told.sample == shown(found.stops[0])
      and told.steps.size == found.legs.size
      and every i, leg in found.legs {
        told.steps[i].job == printable(jobs[leg.job].name)
          and told.steps[i].from == shown(found.stops[i])
          and told.steps[i].to == shown(found.stops[i + 1])
      }
  }

  // So is each clash that no entry accepts.
  claim result.shared_destinations.size == unaccepted_clashes(survey).size
    and every at, clash in unaccepted_clashes(survey) {
      writers = result.shared_destinations[at].writers
      writers.size == 2
        and (every writer in writers { writer.to == shown(clash.sample) })
        and (any writer in writers {
          writer.job == printable(jobs[clash.outer.job].name)
            and writer.from == shown(clash.outer_origin)
        })
        and any writer in writers {
          writer.job == printable(jobs[clash.inner.job].name)
            and writer.from == shown(clash.inner_origin)
        }
    }

  // An uncovered region is called so unless it's one folder with no files, and no other region is.
  claim result.regions.size == survey.regions.size and every at, region in survey.regions {
    told = result.regions[at]
    told.folder == shown(region.folder)
      and told.is_uncovered
        == (region.is_uncovered and (region.file_count > 0 or not region.is_one_folder))
      and told.left_out == unaccepted_files(survey.allowances, region.left_out)
      and told.no_original == unaccepted_files(survey.allowances, region.no_original)
  }

  // Each region has its own journey's count of copies.
  claim every at, region in survey.regions {
    result.regions[at].copy_count == region.journey.copy_count()
  }

  // A region is called accepted exactly when some one entry accepts it.
  claim every at, region in survey.regions {
    result.regions[at].is_accepted
      == any allowance in survey.allowances { allowance.accepts_region(survey.network, region) }
  }

  // An entry for repeated copies or shared writers is a finding if it accepts none, unless those
  // copies may be of a source that's away. Then it never is.
  claim result.accepted.size == survey.allowances.size
    and every at, allowance in survey.allowances {
      if survey.excuses(allowance) {
        not result.accepted[at].is_finding()
      } else {
        result.accepted[at].is_finding() or survey.bears_out(allowance)
      }
    }

  Report {
    jobs: List.filled_by(jobs.size, id => JobReport {
      name: printable(jobs[id].name),
      source: end_report(survey.atlas, jobs[id].source, survey.ends[id].source),
      destination: end_report(survey.atlas, jobs[id].destination, survey.ends[id].destination),
      is_away: survey.ends[id].is_away(jobs[id], survey.atlas),
    }),
    loops: survey.loops.map(found => loop_report(jobs, found)),
    shared_destinations: unaccepted_clashes(survey).map(clash => shared_destination(jobs, clash)),
    regions: survey.regions.map(region => region_report(jobs, survey, region)),
    idle: survey.idle,
    gaps: survey.gaps,
    accepted: survey.allowances.map(allowance => entry_report(jobs, survey, allowance)),
  }
}

pub fn Report.verdict(self) -> Verdict {
  // A survey that couldn't see everything never passes for a clean or a complete one.
  claim (result is :incomplete) == (@gaps.size > 0)
  claim if result is :clean {
    @loops.size == 0
      and @shared_destinations.size == 0
      and @idle.size == 0
      and (every entry in @accepted { not entry.is_finding() })
      and every region in @regions {
        (region.is_accepted or (region.copy_count <= 1 and not region.is_uncovered))
          and region.left_out.size + region.no_original.size == 0
      }
  }

  if not @gaps.is_empty() { return :incomplete }
  is_clean = @loops.is_empty()
    and @shared_destinations.is_empty()
    and @idle.is_empty()
    and not @regions.any(region => region.is_repeated() or region.lacks_cover())
    and not @accepted.any(entry => entry.is_finding())
  if is_clean { :clean } else { :has_findings }
}
