// Finds the real folder of each entry of `accept`, and decides which findings it accepts.
import ./atlas { Atlas, shown }
import ./ends { Ends }
import ./jobs { Entry, Job, whole_path }
import ./leg { Place, is_inside }
import ./network { Network }
import ./pattern { excludes_file, excludes_way_to, is_excluded, is_folder_excluded }
import ./printable { printable }
import ./regions { Region }
import ./writers { Clash }

// An entry, with the way to its real folder on each mount that the survey met. The report may put a
// finding below any of them. There are none if the entry's path leads to no folder.
pub data Allowance { entry: Entry, ways: List<Place> }

// An away job, and one of the ways to its missing source.
pub data AwaySource { job: Size, way: Place }

// An entry adds nothing to the survey, not even a gap if its path can't be followed.
pub fn place_entries(atlas: Atlas, base: Str, entries: [Entry]) -> List<Allowance> {
  claim result.size == entries.size and every at, entry in entries { result[at].entry == entry }

  var allowances = List<Allowance>(), scratch = Atlas.new()
  for entry in entries {
    ways = atlas.ways_to(edit scratch, whole_path(base, entry.folder)) catch _ { [] }
    allowances.push(Allowance { entry, ways })
  }

  allowances
}

pub fn place_away_sources(atlas: Atlas, base: Str, jobs: [Job], ends: [Ends]) -> List<AwaySource> {
  claim every source in result {
    source.job < min(jobs.size, ends.size)
      and ends[source.job].is_marked_and_missing(jobs[source.job], atlas)
  }

  var sources = List<AwaySource>(), scratch = Atlas.new()
  for id, job in jobs {
    if not ends[id].is_away(job, atlas) { continue }
    ways = atlas.ways_to(edit scratch, whole_path(base, job.source)) catch _ { [] }
    sources.extend(ways.map(way => AwaySource { job: id, way }))
  }

  sources
}

pub fn Allowance.shown_folder(self) -> Text {
  if @ways.first() is some(place) { shown(place) } else { printable(@entry.folder) }
}

spec fn Allowance.reaches(self, folder: [Text]) -> Bool {
  any way in @ways { way.is_prefix_of(folder) }
}

// Whether the entry is for repeated copies, and allows each one that the region's files would get.
pub spec fn Allowance.allows_copies(self, network: Network, region: Region) -> Bool {
  journey = region.journey
  @entry.terms is :repeated(times, jobs)
    and @reaches(region.folder)
    and journey.loops.size == 0
    and not journey.is_cut_short
    and journey.hops.count(hop => hop.outcome is not :back) <= times
    and if jobs is some(named) {
      every hop in journey.hops {
        hop.outcome is :back or (network.legs.get(hop.leg) is some(leg) and named.has(leg.job))
      }
    }
}

// An unplugged source excuses an entry for accepting nothing, if the entry is for repeated copies
// that may be of what's on it.
pub spec fn AwaySource.excuses(self, allowance: Allowance) -> Bool {
  allowance.entry.terms is :repeated(_, jobs)
    and (allowance.reaches(@way) or any way in allowance.ways { @way.is_prefix_of(way) })
    and if jobs is some(named) { named.has(@job) }
}

pub fn Allowance.is_excused_by(self, source: AwaySource) -> Bool {
  claim result == source.excuses(self)

  :repeated(_, jobs) = @entry.terms else return false
  if jobs is some(named) and not named.has(source.job) { return false }
  @ways.any(way => source.way.starts_with(way) or way.starts_with(source.way))
}

// Whether the entry is for lack of cover, and takes in this folder and so all that's below it.
pub spec fn Allowance.allows_folder(self, folder: [Text]) -> Bool {
  @entry.terms is :uncovered(narrowing) and any way in @ways {
    way.is_prefix_of(folder)
      and if narrowing is some(patterns) { is_folder_excluded(patterns, folder[way.size..]) }
  }
}

fn Allowance.accepts_copies(self, network: Network, region: Region) -> Bool {
  claim result == @allows_copies(network, region)

  :repeated(times, jobs) = @entry.terms else return false
  journey = region.journey
  if not @ways.any(way => region.folder.starts_with(way)) { return false }
  if not journey.loops.is_empty() or journey.is_cut_short { return false }
  if journey.copy_count() > times { return false }
  named = jobs else return true
  journey.hops.all(hop => hop.outcome is :back or named.has(network.legs[hop.leg].job))
}

fn Allowance.accepts_folder(self, folder: [Text]) -> Bool {
  claim result == @allows_folder(folder)

  :uncovered(narrowing) = @entry.terms else return false
  @ways.any(way => {
    if not folder.starts_with(way) { return false }
    patterns = narrowing else return true
    excludes_way_to(patterns, folder[way.size..])
  })
}

// A region that's no finding has nothing to accept.
pub fn Allowance.accepts_region(self, network: Network, region: Region) -> Bool {
  claim if region.stays_if_uncovered() {
    result
      == ((region.is_at_risk() and @allows_folder(region.folder))
        or (region.journey.copy_count() > 1 and @allows_copies(network, region)))
  }

  if region.is_at_risk() { return @accepts_folder(region.folder) }
  region.journey.copy_count() > 1 and @accepts_copies(network, region)
}

// Whether the entry is for a shared destination at or above this one, and names both its writers.
// A job that overwrites its own copies is never allowed to.
pub spec fn Allowance.allows_writers(self, clash: Clash) -> Bool {
  @entry.terms is :shared(jobs)
    and clash.is_pair()
    and @reaches(clash.inner.to)
    and jobs.has(clash.outer.job)
    and jobs.has(clash.inner.job)
}

pub fn Allowance.accepts_pair(self, clash: Clash) -> Bool {
  claim result == @allows_writers(clash)

  :shared(jobs) = @entry.terms else return false
  not clash.is_overwrite()
    and jobs.has(clash.outer.job)
    and jobs.has(clash.inner.job)
    and @ways.any(way => clash.inner.to.starts_with(way))
}

// Whether the entry is for lack of cover, and takes in this file.
pub spec fn Allowance.allows_file(self, file: [Text]) -> Bool {
  @entry.terms is :uncovered(narrowing) and any way in @ways {
    is_inside(file, way)
      and if narrowing is some(patterns) { is_excluded(patterns, file[way.size..]) }
  }
}

pub fn Allowance.accepts_file(self, file: [Text]) -> Bool {
  claim result == @allows_file(file)

  :uncovered(narrowing) = @entry.terms else return false
  @ways.any(way => {
    if file.size <= way.size or not file.starts_with(way) { return false }
    patterns = narrowing else return true
    excludes_file(patterns, file[way.size..])
  })
}
