// Judges which jobs can work. One that can't lacks its source, or is behind a broken link.
import ./atlas { Atlas, Link, Location, shown }
import ./ends { Ends, real_place }
import ./forecast { Forecast }
import ./jobs { Job }

pub data Faults {
  idle: List<Text> = [],       // the faults that are certain
  gaps: List<Text> = [],       // those that the forecast leaves unsettled
  blocked: Set<Size> = Set(),  // the jobs with a link on their way that is or may be broken
}

// Whether the job's source is there, is coming or is away.
pub spec fn has_source(ends: Ends, job: Job, forecast: Forecast, atlas: Atlas) -> Bool {
  if ends.source is some(source) {
    ends.is_marked_and_missing(job, atlas)
      or forecast.will_have(atlas, real_place(atlas, source.folder))
  }
}

pub spec fn has_no_broken_link(ends: Ends, forecast: Forecast, atlas: Atlas) -> Bool {
  if ends.destination is some(end) { are_sound(end.links, forecast, atlas) }
}

spec fn are_sound(links: [Link], forecast: Forecast, atlas: Atlas) -> Bool {
  every link in links { forecast.will_have(atlas, real_place(atlas, link.folder)) }
}

spec fn is_about(line: Str, owner: Str) -> Bool {
  opaque
  line.starts_with("{owner}: ")
}

pub spec fn mentions(lines: [Text], owner: Str) -> Bool {
  any line in lines { is_about(line, owner) }
}

pub spec fn Faults.reports(self, owner: Str) -> Bool {
  mentions(@idle, owner) or mentions(@gaps, owner)
}

// Whether all that has changed is that there may be more lines about this job.
spec fn Faults.adds_lines_to(self, earlier: Faults, owner: Str) -> Bool {
  identical(@blocked, earlier.blocked)
    and (every line in earlier.idle { @idle.has(line) })
    and (every gap in earlier.gaps { @gaps.has(gap) })
    and (every line in @idle { earlier.idle.has(line) or is_about(line, owner) })
    and every gap in @gaps { earlier.gaps.has(gap) or is_about(gap, owner) }
}

// A source that's going to be made is only early. Any other has been renamed or removed.
fn Faults.check_source(edit self, atlas: Atlas, forecast: Forecast, owner: Str, source: Location) {
  claim @adds_lines_to(old self, owner)
  claim forecast.will_have(atlas, real_place(atlas, source.folder)) or @reports(owner)

  place = atlas.place(source.folder)
  match forecast.prospect_of(atlas, place) {
    :assured => {}
    :hopeless => @idle.push("{owner}: its source {shown(place)} doesn't exist")
    :unsettled(why) =>
      @gaps.push("{owner}: it isn't settled whether its source {shown(place)} will be made: {why}")
  }
}

// Returns whether each link on the way to a destination is sure to lead to a folder.
fn Faults.check_links(
  edit self,
  atlas: Atlas,
  forecast: Forecast,
  owner: Str,
  links: [Link],
) -> Bool {
  claim @adds_lines_to(old self, owner)
  claim if links.size == 0 { identical(self, old self) }
  claim if result { are_sound(links, forecast, atlas) } else { @reports(owner) }

  var is_open = true
  for link in links {
    match forecast.prospect_of(atlas, atlas.place(link.folder)) {
      :assured => {}
      :hopeless => {
        @idle.push("{owner}: its destination is behind the broken link {shown(link.at)}")
        return false
      }
      :unsettled(why) => {
        @gaps.push("{owner}: it isn't settled whether {shown(link.at)} is broken: {why}")
        is_open = false
      }
    }
  }

  is_open
}

// Whether the line is about a job that isn't away, or that has a link on the way to its
// destination.
spec fn is_not_about_being_away(line: Str, jobs: [Job], ends: [Ends], atlas: Atlas) -> Bool {
  any id, job in jobs {
    is_about(line, job.title())
      and id < ends.size
      and (not ends[id].is_marked_and_missing(job, atlas)
        or (ends[id].destination is some(end) and end.links.size > 0))
  }
}

pub fn find_faults(atlas: Atlas, forecast: Forecast, jobs: [Job], ends: [Ends]) -> Faults {
  proved require ends.size == jobs.size
  claim every id, pair in ends {
    result.blocked.has(id) or has_no_broken_link(pair, forecast, atlas)
  }

  claim every id, job in jobs {
    (has_source(ends[id], job, forecast, atlas) and has_no_broken_link(ends[id], forecast, atlas))
      or result.reports(job.title())
  }

  // Being away is never a finding, or a gap.
  claim every line in result.idle { is_not_about_being_away(line, jobs, ends, atlas) }
  claim every gap in result.gaps { is_not_about_being_away(gap, jobs, ends, atlas) }

  var faults = Faults {}
  for id, job in jobs {
    invariant every line in faults.idle { is_not_about_being_away(line, jobs, ends, atlas) }

    invariant every done in 0..id {
      (has_source(ends[done], jobs[done], forecast, atlas)
          and has_no_broken_link(ends[done], forecast, atlas))
        or faults.reports(jobs[done].title())
    }

    if ends[id].source is some(source) and not ends[id].is_away(job, atlas) {
      faults.check_source(atlas, forecast, job.title(), source)
    }

    destination = ends[id].destination else continue
    is_open = faults.check_links(atlas, forecast, job.title(), destination.links)
    if not is_open { faults.blocked.add(id) }
  }

  faults
}
