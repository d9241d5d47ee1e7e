// Walks the real folders behind a list of jobs, and records what it sees.
import ./atlas { Atlas, FolderId, Location, root, shown }
import ./copied_links { CopiedLinks, replaceable_among }
import ./ends { Ends }
import ./expected { expect_subfolders, has_subfolders }
import ./forecast { BlindSpot, Forecast }
import ./jobs { Job, JobList, whole_path }
import ./leg { Leg, Place }
import ./network { Network }
import ./pattern { usual_sample_name }
import ./printable { printable }
import ./view { LinkRule, Outlook, View, legs_between }

// What's been learned from the disk so far.
pub type Fieldwork {
  base: Text,
  limit: Int,
  pub readonly atlas: Atlas,
  pub readonly ends: List<Ends> = [],  // for each job
  pub readonly legs: List<Leg> = [],   // those of every job, even one that can't work
  pub readonly seen: Set<FolderId> = Set(),
  pub readonly expected: Set<FolderId> = Set(),  // the folders that ought to be covered
  pub readonly idle: List<Text> = [],            // the legs that copy a folder onto itself
  pub readonly gaps: Set<Text> = Set(),
  pub readonly blind_spots: List<BlindSpot> = [],
  pub readonly followed_links: Set<(Text, Place)> = Set(),  // each with its job's title
  unreadable_paths: Set<Text> = Set(),                      // as the list spells them
  links_taken_to_last: Set<Place> = Set(),                  // see copied_links.stet
}
  claim every id in @seen { @atlas.is_real(id) }
  claim every id in @expected { @seen.has(id) }
  claim if @atlas.has_unlisted_folder() { @gaps.size > 0 }
  claim every method {
    @atlas.extends(old @atlas)
      and @gaps.size >= old @gaps.size
      and every id in old @expected { @expected.has(id) }
  }

pub spec fn has_rules_of(leg: Leg, job: Job) -> Bool {
  leg.exclusions == job.exclusions and leg.follows_links == job.follows_source_links
}

// Whether each job was surveyed, unless there's a gap, and each leg has its own job's rules.
pub spec fn Fieldwork.has_walked(self, jobs: [Job]) -> Bool {
  @ends.size == jobs.size
    and (@gaps.size > 0 or every pair in @ends { pair.are_surveyed(@atlas, @expected) })
    and every leg in @legs { leg.job < jobs.size and has_rules_of(leg, jobs[leg.job]) }
}

fn Fieldwork.locate(edit self, owner: Str, path: Str) -> Location? {
  claim if result is none { @gaps.size > 0 }

  @atlas.locate(root, whole_path(@base, path)) catch lost {
    @gaps.add("{owner} {printable(path)} was left out: {lost.message()}")
    if lost is :unreadable(_) { @unreadable_paths.add(path) }
    none
  }
}

fn Fieldwork.look_below(edit self, owner: Str, top: FolderId, outlook: Outlook) -> View {
  claim @seen.has_all(result.seen) and @seen.has_all(old @seen)
  claim top < @atlas.folders.size and result.seen.has(@atlas.folders[top].real)
  claim if result.gaps.size > 0 or result.unreadable.size > 0 { @gaps.size > 0 }

  view = View.of(edit @atlas, top, outlook)
  @seen.add_all(view.seen)
  @gaps.extend(view.unreadable)
  for gap in view.gaps { @gaps.add("{owner}: {gap}") }
  view
}

// What the survey couldn't see of a destination may be a link or a mount that leads to any folder.
const anywhere: Place = []

fn blind_spots_of(
  atlas: Atlas,
  id: Size,
  job: Job,
  source: View,
  destination: View,
) -> List<BlindSpot> {
  if job.follows_destination_links and not destination.unseen.is_empty() {
    return [BlindSpot { job: id, place: anywhere, only_if: source.place_of([]) }]
  }

  var spots = List<BlindSpot>()
  for path in source.unseen.flat_map(top => destination.paths_from(top)) {
    place = destination.place_of(path) else continue
    entrance = destination.entrance_to(path)
    spots.push(BlindSpot { job: id, place, only_if: entrance?.folder })

    // If the link turns out to be broken, what's unseen takes its place.
    if entrance is some(link) and not atlas.has_folder(link.folder) {
      spots.push(BlindSpot { job: id, place: link.at })
    }
  }

  // A locked folder such as lost+found only matters if the job may have a folder to copy there.
  for path in destination.unseen {
    is_known = not source.unseen.any(top => path.starts_with(top))
    origin = if is_known { source.place_of(path) } else { none }
    spots.push(BlindSpot { job: id, place: anywhere, only_if: origin })
  }

  spots
}

fn destination_rule(job: Job, source: View, replaceable: Set<Place>) -> LinkRule {
  if not job.follows_destination_links { return :ignore }
  if job.follows_source_links { return :follow }
  :follow_unless_copied(CopiedLinks { source, replaceable })
}

fn Fieldwork.add_job(edit self, id: Size, job: Job, replaceable: Set<Place>) -> Ends {
  claim result.are_surveyed(@atlas, @expected) or @gaps.size > 0
  claim every leg in @legs {
    (old @legs).has(leg) or (leg.job == id and has_rules_of(leg, job))
  }

  owner = job.title()
  ends = Ends {
    source: @locate("{owner}: source", job.source),
    destination: @locate("{owner}: destination", job.destination),
  }

  if ends.source is none and not @unreadable_paths.has(job.source) { return ends }
  if @unreadable_paths.has(job.destination) {
    @blind_spots.push(BlindSpot { job: id, place: anywhere })
  }

  to = ends.destination?.folder else return ends
  reading = Outlook {
    exclusions: job.exclusions,
    links: if job.follows_source_links { :follow } else { :ignore },
    max_windows: @limit,
  }

  source = match ends.source {
    some(from) => @look_below("{owner}: source", from.folder, reading)
    none => View.hidden()
  }

  writing = Outlook { ..reading, links: destination_rule(job, source, replaceable) }
  destination = @look_below("{owner}: destination", to, writing)
  for link in take destination.links_taken_to_last() { @links_taken_to_last.add(link) }
  @expected.add_all(source.seen)
  for link in ends.links() + source.links.keys() + destination.links.keys() {
    @followed_links.add((owner, link))
  }

  @blind_spots.extend(blind_spots_of(@atlas, id, job, source, destination))
  for leg in legs_between(id, source, destination, job.exclusions, job.follows_source_links) {
    if leg.from == leg.to {
      @idle.push("{owner}: it copies {shown(leg.from)} onto itself")
    } else {
      @legs.push(leg)
    }
  }

  ends
}

fn Fieldwork.add_jobs(edit self, jobs: [Job], replaceable: Set<Place>) {
  proved require @legs.size == 0
  claim @has_walked(jobs)

  var ends = List<Ends>()
  for id, job in jobs { ends.push(@add_job(id, job, replaceable)) }
  @ends = ends
}

fn Fieldwork.add_survey_folder(edit self, path: Str) {
  top = @locate("survey folder", path)?.folder else return
  if not @atlas.folders[top].exists {
    @gaps.add("survey folder {printable(path)} was left out: it doesn't exist")
    return
  }

  view = @look_below("survey folder", top, Outlook { max_windows: @limit })
  @expected.add_all(view.seen)
}

// Which folders the jobs are going to make, as far as the walks so far can tell.
pub fn Fieldwork.forecast(self, jobs: [Job]) -> Forecast {
  proved require @ends.size == jobs.size
  claim result.needs.size == jobs.size and result.is_away.size == jobs.size
  claim every id, pair in @ends {
    result.is_away[id] == pair.is_marked_and_missing(jobs[id], @atlas)
      and pair.are_needed(@atlas, result.is_away[id], result.needs[id])
  }

  is_away = List.filled_by(jobs.size, id => @ends[id].is_away(jobs[id], @atlas))
  needs = List.filled_by(jobs.size, id => @ends[id].needs(@atlas, is_away[id]))
  network = Network.new(@legs, usual_sample_name)
  Forecast.new(@atlas, network, needs, is_away, @blind_spots, @limit)
}

// The copied links that were taken to last, and that a job may replace after all.
fn Fieldwork.newly_replaceable_links(self, jobs: [Job]) -> List<Place> {
  proved require @ends.size == jobs.size

  if @links_taken_to_last.is_empty() { return [] }
  replaceable_among(@links_taken_to_last, @atlas, @forecast(jobs))
}

// Starts afresh whenever another copied link turns out not to last (see copied_links.stet).
fn walk_jobs(jobs: [Job], base: Str, limit: Int) -> Fieldwork {
  claim result.has_walked(jobs)

  var replaceable = Set<Place>()
  loop {
    var work = Fieldwork { base, limit, atlas: Atlas.new() }
    work.add_jobs(jobs, replaceable)
    more = work.newly_replaceable_links(jobs)
    if more.is_empty() { return work }
    replaceable.extend(more)
  }
}

pub fn Fieldwork.of(list: JobList, base: Str, limit: Int) -> Fieldwork {
  claim result.has_walked(list.jobs) and has_subfolders(result.atlas, result.expected)

  // The jobs come first, since a folder that's mounted twice goes by the path that meets it first.
  var work = walk_jobs(list.jobs, base, limit)
  for path in list.expected {
    invariant work.has_walked(list.jobs)

    work.add_survey_folder(path)
  }

  // This comes last, since any walk may have gone into a folder that another excludes.
  work.seen.extend(expect_subfolders(work.atlas, edit work.expected))
  work
}
