// Looks at the real folders behind a list of jobs, and gathers what the searches find.
import ./allowance { Allowance, AwaySource, place_away_sources, place_entries }
import ./atlas { Atlas, Folder, FolderId, Link, Location, root, shown, way_to }
import ./copied_links { CopiedLinks, note_copied_links, replaceable_among }
import ./ends { Ends }
import ./expected { expect_subfolders, has_subfolders, knows_every_name, unknown_name_gaps }
import ./faults { find_faults, has_no_broken_link, has_source, mentions }
import ./forecast { BlindSpot, Forecast }
import ./habits { Habits }
import ./jobs { Job, JobList, whole_path }
import ./journey { find_loops }
import ./leg { Leg, Place }
import ./loops { Loop }
import ./network { Network }
import ./pattern { has_wildcards_of, ordinary_name, usual_sample_name, wildcards_in }
import ./printable { printable }
import ./regions { Region, find_regions, shows_cover_of }
import ./view { LinkRule, Outlook, View, legs_between, unreadable_line }
import ./writers { Clash, find_shared_destinations, shows_overwrites_of, shows_writers_of }

pub data Survey {
  atlas: Atlas,
  ends: List<Ends>,  // for each job
  loops: List<Loop>,
  clashes: List<Clash>,
  network: Network,
  regions: List<Region>,
  allowances: List<Allowance>,  // for each entry of `accept`
  away_sources: List<AwaySource>,
  idle: List<Text>,                    // the jobs, or parts of them, that copy nothing
  gaps: List<Text>,                    // whatever the survey couldn't see or follow
  forecast: ProofOnly<Forecast>,       // which folders the jobs are going to make
  expected: ProofOnly<Set<FolderId>>,  // the folders that ought to be covered
}

// Whether the copies or the writers that an entry expects are still there.
pub spec fn Survey.bears_out(self, allowance: Allowance) -> Bool {
  match allowance.entry.terms {
    :repeated(_, _) => any region in @regions {
      region.journey.copy_count() > 1 and allowance.allows_copies(@network, region)
    }
    :shared(_) => any clash in @clashes { allowance.allows_writers(clash) }
    :uncovered(_) => true
  }
}

// Whether the copies that an entry expects may be of a source that's away, and so can't be seen.
pub spec fn Survey.excuses(self, allowance: Allowance) -> Bool {
  any source in @away_sources { allowance.may_be_for(source) }
}

// What's been learned from the disk so far.
type Fieldwork {
  base: Text,
  limit: Int,
  atlas: Atlas,
  legs: List<Leg> = [],
  seen: Set<FolderId> = Set(),
  expected: Set<FolderId> = Set(),  // the folders that ought to be covered
  idle: List<Text> = [],
  gaps: Set<Text> = Set(),
  unreadable_paths: Set<Text> = Set(),  // as the list spells them
  blind_spots: List<BlindSpot> = [],
  followed_links: Set<(Text, Place)> = Set(),  // each with the title of a job that follows it
  links_taken_to_last: Set<Place> = Set(),     // see copied_links.stet
}
  claim every id in @seen { @atlas.is_real(id) }
  claim every id in @expected { @seen.has(id) }
  claim if @atlas.has_unlisted_folder() { @gaps.size > 0 }
  claim every method {
    @atlas.extends(old @atlas)
      and @gaps.size >= old @gaps.size
      and every id in old @expected { @expected.has(id) }
  }

spec fn has_rules_of(leg: Leg, job: Job) -> Bool {
  leg.exclusions == job.exclusions and leg.follows_links == job.follows_source_links
}

fn Fieldwork.locate(edit self, owner: Str, path: Str) -> Location? {
  claim if result is none { @gaps.size > 0 }

  @atlas.locate(root, whole_path(@base, path)) catch lost {
    @gaps.add("{owner} {printable(path)} was left out: {lost.message()}")
    if lost is :unreadable(_) { @unreadable_paths.add(path) }
    none
  }
}

fn Fieldwork.look_below(edit self, owner: Str, top: FolderId, outlook: Outlook) -> View {
  claim @seen.has_all(result.seen) and @seen.has_all(old @seen)
  claim top < @atlas.folders.size and result.seen.has(@atlas.folders[top].real)
  claim if result.gaps.size > 0 or result.unreadable.size > 0 { @gaps.size > 0 }

  view = View.of(edit @atlas, top, outlook)
  @seen.add_all(view.seen)
  @gaps.extend(view.unreadable)
  for gap in view.gaps { @gaps.add("{owner}: {gap}") }
  view
}

// What the survey couldn't see of a destination may be a link or a mount that leads to any folder.
const anywhere: Place = []

fn blind_spots_of(
  atlas: Atlas,
  id: Size,
  job: Job,
  source: View,
  destination: View,
) -> List<BlindSpot> {
  if job.follows_destination_links and not destination.unseen.is_empty() {
    return [BlindSpot { job: id, place: anywhere, only_if: source.place_of([]) }]
  }

  var spots = List<BlindSpot>()
  for path in source.unseen.flat_map(top => destination.paths_from(top)) {
    place = destination.place_of(path) else continue
    entrance = destination.entrance_to(path)
    spots.push(BlindSpot { job: id, place, only_if: entrance?.folder })

    // If the link turns out to be broken, what's unseen takes its place.
    if entrance is some(link) and not atlas.has_folder(link.folder) {
      spots.push(BlindSpot { job: id, place: link.at })
    }
  }

  // A locked folder such as lost+found only matters if the job may have a folder to copy there.
  for path in destination.unseen {
    is_known = not source.unseen.any(top => path.starts_with(top))
    original = if is_known { source.place_of(path) } else { none }
    spots.push(BlindSpot { job: id, place: anywhere, only_if: original })
  }

  spots
}

fn destination_rule(job: Job, source: View, replaceable: Set<Place>) -> LinkRule {
  if not job.follows_destination_links { return :ignore }
  if job.follows_source_links { return :follow }
  :follow_unless_copied(CopiedLinks { source, replaceable })
}

fn Fieldwork.add_job(edit self, id: Size, job: Job, replaceable: Set<Place>) -> Ends {
  claim result.are_surveyed(@atlas, @expected) or @gaps.size > 0
  claim every leg in @legs {
    (old @legs).has(leg) or (leg.job == id and has_rules_of(leg, job))
  }

  owner = job.title()
  ends = Ends {
    source: @locate("{owner}: source", job.source),
    destination: @locate("{owner}: destination", job.destination),
  }

  if ends.source is none and not @unreadable_paths.has(job.source) { return ends }
  if @unreadable_paths.has(job.destination) {
    @blind_spots.push(BlindSpot { job: id, place: anywhere })
  }

  to = ends.destination?.folder else return ends
  reading = Outlook {
    exclusions: job.exclusions,
    links: if job.follows_source_links { :follow } else { :ignore },
    max_windows: @limit,
  }

  source = match ends.source {
    some(from) => @look_below("{owner}: source", from.folder, reading)
    none => View.hidden()
  }

  writing = Outlook { ..reading, links: destination_rule(job, source, replaceable) }
  destination = @look_below("{owner}: destination", to, writing)
  @links_taken_to_last.extend(destination.links_taken_to_last())
  @expected.add_all(source.seen)
  for link in ends.links() + source.links.keys() + destination.links.keys() {
    @followed_links.add((owner, link))
  }

  @blind_spots.extend(blind_spots_of(@atlas, id, job, source, destination))
  for leg in legs_between(id, source, destination, job.exclusions, job.follows_source_links) {
    if leg.from == leg.to {
      @idle.push("{owner}: it copies {shown(leg.from)} onto itself")
    } else {
      @legs.push(leg)
    }
  }

  ends
}

fn Fieldwork.add_jobs(edit self, jobs: [Job], replaceable: Set<Place>) -> List<Ends> {
  proved require @legs.size == 0
  claim result.size == jobs.size
  claim @gaps.size > 0 or every pair in result { pair.are_surveyed(@atlas, @expected) }
  claim every leg in @legs { leg.job < jobs.size and has_rules_of(leg, jobs[leg.job]) }

  var ends = List<Ends>()
  for id, job in jobs { ends.push(@add_job(id, job, replaceable)) }

  ends
}

fn Fieldwork.expect_covered(edit self, path: Str) {
  top = @locate("survey folder", path)?.folder else return
  if not @atlas.folders[top].exists {
    @gaps.add("survey folder {printable(path)} was left out: it doesn't exist")
    return
  }

  view = @look_below("survey folder", top, Outlook { max_windows: @limit })
  @expected.add_all(view.seen)
}

fn Fieldwork.forecast(self, jobs: [Job], ends: [Ends]) -> Forecast {
  proved require ends.size == jobs.size
  claim result.needs.size == jobs.size and result.is_away.size == jobs.size
  claim every id, pair in ends {
    result.is_away[id] == pair.is_marked_and_missing(jobs[id], @atlas)
      and pair.are_needed(@atlas, result.is_away[id], result.needs[id])
  }

  is_away = List.filled_by(ends.size, id => ends[id].is_away(jobs[id], @atlas))
  needs = List.filled_by(ends.size, id => ends[id].needs(@atlas, is_away[id]))
  network = Network.new(@legs, usual_sample_name)
  Forecast.new(@atlas, network, needs, is_away, @blind_spots, @limit)
}

// Whether all that has changed is that there may be more to report.
spec fn Fieldwork.adds_lines_to(self, earlier: Fieldwork) -> Bool {
  identical(self, Fieldwork { ..earlier, idle: @idle, gaps: @gaps })
    and (every line in earlier.idle { @idle.has(line) })
    and every gap in earlier.gaps { @gaps.has(gap) }
}

// If a link in a job's destination is broken, or the job doesn't follow it, the job puts a folder
// in its place, if it has one to copy there. From then on, the jobs that follow the link go
// somewhere that wasn't surveyed.
fn Fieldwork.report_replaced_links(edit self, forecast: Forecast, jobs: [Job]) {
  claim @adds_lines_to(old self)

  var replacing = Set<(Text, Place)>()
  for leg in @legs {
    link = leg.entrance else continue
    if forecast.is_broken(link) and forecast.prospect_of(@atlas, leg.from) is :assured {
      replacing.add((jobs[leg.job].title(), copy link.at))
    }
  }

  var lines = List<Text>()
  for (owner, link) in @followed_links {
    if replacing.has((owner, link)) {
      lines.push("{owner}: it would replace the broken link {shown(link)} with a folder")
      continue
    }

    match forecast.prospect_of(@atlas, link) {
      :hopeless => {}
      :assured => lines.push(
        "{owner}: it follows the link {shown(link)}, which a job would replace with a folder"
      )
      :unsettled(why) => lines.extend(@unsettled_link_lines(owner, link, why))
    }
  }

  @gaps.extend(lines)
}

// A blind spot is a gap already, and can leave every link unsettled.
fn Fieldwork.unsettled_link_lines(self, owner: Str, link: [Text], why: Str) -> List<Text> {
  if not @blind_spots.is_empty() { return [] }
  ["{owner}: it isn't settled whether a job would replace {shown(link)}: {why}"]
}

// The copied links that were taken to last, and that a job may replace after all.
fn Fieldwork.newly_replaceable_links(self, jobs: [Job], ends: [Ends]) -> List<Place> {
  proved require ends.size == jobs.size

  if @links_taken_to_last.is_empty() { return [] }
  replaceable_among(@links_taken_to_last, @atlas, @forecast(jobs, ends))
}

// Starts afresh whenever another copied link turns out not to last (see copied_links.stet).
fn walk_jobs(jobs: [Job], base: Str, limit: Int) -> (Fieldwork, List<Ends>) {
  claim result.1.size == jobs.size
  claim result.0.gaps.size > 0
    or every pair in result.1 { pair.are_surveyed(result.0.atlas, result.0.expected) }
  claim every leg in result.0.legs { leg.job < jobs.size and has_rules_of(leg, jobs[leg.job]) }

  var replaceable = Set<Place>()
  loop {
    var work = Fieldwork { base, limit, atlas: Atlas.new() }
    ends = work.add_jobs(jobs, replaceable)
    more = work.newly_replaceable_links(jobs, ends)
    if more.is_empty() { return (work, ends) }
    replaceable.extend(more)
  }
}

// `sources` are the folders at which the search for loops was cut short.
fn Fieldwork.report_unfinished(edit self, sources: [Place], regions: [Region]) {
  claim @adds_lines_to(old self) and if sources.size > 0 { @gaps.size > 0 }
  claim @gaps.size > 0
    or every region in regions { region.hidden.size == 0 and not region.journey.is_cut_short }

  cut_short =
    regions.filter(region => region.journey.is_cut_short).map(region => copy region.folder)
  for folder in sources + cut_short {
    @gaps.add("a file in {shown(folder)} has too many copies to follow (see --limit)")
  }

  for place in regions.flat_map(region => region.hidden.keys()) {
    @gaps.add("no original can be looked for at {shown(place)}, since it can't be read")
  }
}

// Relative paths start at `base`. `limit` bounds the copies that are followed for one file, the
// links that are followed for one job, and the search for what would make one missing folder.
pub fn Survey.of(list: JobList, base: Str, limit: Int) -> Survey {
  require limit > 0
  claim result.ends.size == list.jobs.size and result.forecast.needs.size == list.jobs.size
  claim result.forecast.is_away.size == list.jobs.size and every id, pair in result.ends {
    is_away = pair.is_marked_and_missing(list.jobs[id], result.atlas)
    result.forecast.is_away[id] == is_away
      and pair.are_needed(result.atlas, is_away, result.forecast.needs[id])
  }

  // A job that can't work is always reported.
  claim every id, pair in result.ends {
    (has_source(pair, list.jobs[id], result.forecast, result.atlas)
        and has_no_broken_link(pair, result.forecast, result.atlas))
      or mentions(result.idle, list.jobs[id].title())
      or mentions(result.gaps, list.jobs[id].title())
  }

  // Cover is judged only by jobs that aren't behind a broken link, with their own rules.
  claim every leg in result.network.legs {
    leg.job < list.jobs.size
      and has_rules_of(leg, list.jobs[leg.job])
      and has_no_broken_link(result.ends[leg.job], result.forecast, result.atlas)
  }

  // Loops and pairs of writers are made of those same legs.
  claim every found in result.loops { result.network.has_all(found.legs) }
  claim every clash in result.clashes {
    result.network.legs.has(clash.outer) and result.network.legs.has(clash.inner)
  }

  // Whatever was met inside a folder that ought to be covered ought to be too, excluded or not.
  claim has_subfolders(result.atlas, result.expected)

  // No folder that ought to be covered is wrongly called so.
  claim every id in result.expected {
    shows_cover_of(result.regions, result.atlas, result.network, id)
  }

  claim every region in result.regions { region.stays_if_uncovered() }

  // Findings are accepted on the list's own terms, and no others.
  claim result.allowances.size == list.entries.size
    and every at, entry in list.entries { result.allowances[at].entry == entry }

  // Only a job that's away can excuse an entry.
  claim every source in result.away_sources {
    source.job < list.jobs.size
      and result.ends[source.job].is_marked_and_missing(list.jobs[source.job], result.atlas)
  }

  // With no gap, each job was surveyed, each folder that was opened was listed, each name that may
  // need cover was looked at, each original was looked for, no region's journey was cut short, and
  // no two writers are missed, nor a job that would overwrite its own copies.
  claim if result.gaps.size == 0 {
    (every pair in result.ends { pair.are_surveyed(result.atlas, result.expected) })
      and not result.atlas.has_unlisted_folder()
      and knows_every_name(result.atlas, result.expected)
      and (every region in result.regions {
        region.hidden.size == 0 and not region.journey.is_cut_short
      })
      and result.network.has_ordinary_sample()
      and (every file: Place { shows_writers_of(result.clashes, result.network, file) })
      and every file: Place {
        shows_overwrites_of(result.clashes, result.atlas, result.network, file)
      }
  }

  wildcards = wildcards_in(list.jobs.flat_map(job => job.exclusions))
  var (work, ends) = walk_jobs(list.jobs, base, limit)
  for path in list.expected {
    invariant work.gaps.size > 0
      or every pair in ends { pair.are_surveyed(work.atlas, work.expected) }

    work.expect_covered(path)
  }

  work.seen.extend(expect_subfolders(work.atlas, edit work.expected))
  work.gaps.extend(unknown_name_gaps(work.atlas, work.expected))
  sample_name = ordinary_name(wildcards)
  if sample_name is none {
    work.gaps.add("every name matches some exclusion, so the sample can't stand for all files")
  }

  forecast = work.forecast(list.jobs, ends)
  faults = find_faults(work.atlas, forecast, list.jobs, ends)
  work.idle.extend(faults.idle)
  work.gaps.extend(faults.gaps)
  work.legs.retain(leg => not faults.blocked.has(leg.job))
  work.report_replaced_links(forecast, list.jobs)
  for it in note_copied_links(edit work.legs, work.atlas, forecast) {
    work.gaps.extend(work.unsettled_link_lines(list.jobs[it.job].title(), it.link, it.why))
  }

  network = Network.new(work.legs, sample_name else usual_sample_name)
  prove every job in list.jobs { has_wildcards_of(wildcards, job.exclusions) }
  prove every leg in network.legs {
    leg.job < list.jobs.size and has_rules_of(leg, list.jobs[leg.job])
  }

  prove work.gaps.size > 0 or network.has_ordinary_sample()

  search = find_loops(network, limit)
  habits = Habits.of(work.atlas, network, wildcards, work.seen, limit)
  regions = find_regions(work.atlas, network, wildcards, habits, work.expected, limit)
  work.report_unfinished(search.unfinished, regions)
  allowances = place_entries(work.atlas, base, list.entries)
  away_sources = place_away_sources(work.atlas, base, list.jobs, ends)
  prove every gap in work.gaps { work.gaps.keys().has(gap) }

  Survey {
    atlas: work.atlas,
    ends,
    loops: search.loops,
    clashes: find_shared_destinations(work.atlas, network),
    network,
    regions,
    allowances,
    away_sources,
    idle: work.idle,
    gaps: work.gaps.keys(),
    forecast: proof_only(forecast),
    expected: proof_only(work.expected),
  }
}
