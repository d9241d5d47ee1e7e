// Takes the steps of a survey in their order, and gathers what they find.
import ./allowance { Allowance, AwaySource, place_away_sources, place_entries }
import ./atlas { Atlas, FolderId, shown }
import ./copied_links { note_copied_links }
import ./ends { Ends }
import ./expected { has_subfolders, knows_every_name, unknown_name_gaps }
import ./faults { find_faults, has_no_broken_link, has_source, mentions }
import ./fieldwork { Fieldwork, has_rules_of }
import ./forecast { Forecast }
import ./habits { Habits }
import ./jobs { JobList }
import ./journey { find_loops }
import ./leg { Place }
import ./loops { Loop }
import ./network { Network }
import ./pattern { has_wildcards_of, ordinary_name, usual_sample_name, wildcards_in }
import ./regions { Region, find_regions, shows_cover_of }
import ./replacements { copied_link_gaps, followed_link_gaps }
import ./writers { Clash, find_shared_destinations, shows_overwrites_of, shows_writers_of }

pub data Survey {
  atlas: Atlas,
  ends: List<Ends>,  // for each job
  loops: List<Loop>,
  clashes: List<Clash>,
  network: Network,
  regions: List<Region>,
  allowances: List<Allowance>,  // for each entry of `accept`
  away_sources: List<AwaySource>,
  idle: List<Text>,                    // the jobs, or parts of them, that copy nothing
  gaps: List<Text>,                    // whatever the survey couldn't see or follow
  forecast: ProofOnly<Forecast>,       // which folders the jobs are going to make
  expected: ProofOnly<Set<FolderId>>,  // the folders that ought to be covered
}

// Whether the copies or the writers that an entry expects are still there.
pub spec fn Survey.bears_out(self, allowance: Allowance) -> Bool {
  match allowance.entry.terms {
    :repeated(_, _) => any region in @regions {
      region.journey.copy_count() > 1 and allowance.allows_copies(@network, region)
    }
    :shared(_) => any clash in @clashes { allowance.allows_writers(clash) }
    :uncovered(_) => true
  }
}

// Whether the copies that an entry expects may be of a source that's away, and so can't be seen.
pub spec fn Survey.excuses(self, allowance: Allowance) -> Bool {
  any source in @away_sources { source.excuses(allowance) }
}

const no_sample_gap = "every name matches some exclusion, so the sample can't stand for all files"

// Joins the lists, and keeps only the first of any lines that are the same.
fn once_each(lists: [List<Text>]) -> List<Text> {
  claim every lines in lists { lines.size == 0 or result.size > 0 }
  claim every lines in lists {
    every line in lines { result.has(line) }
  }

  var joined = Set<Text>()
  for lines in lists { joined.extend(lines) }
  joined.keys()
}

// `sources` are the folders at which the search for loops was cut short.
fn unfinished_gaps(sources: [Place], regions: [Region]) -> List<Text> {
  claim if sources.size > 0 { result.size > 0 }
  claim result.size > 0
    or every region in regions { region.hidden.size == 0 and not region.journey.is_cut_short }

  var gaps = List<Text>()
  cut_short =
    regions.filter(region => region.journey.is_cut_short).map(region => copy region.folder)
  for folder in sources + cut_short {
    gaps.push("a file in {shown(folder)} has too many copies to follow (see --limit)")
  }

  for place in regions.flat_map(region => region.hidden.keys()) {
    gaps.push("no original can be looked for at {shown(place)}, since it can't be read")
  }

  gaps
}

// Relative paths start at `base`. `limit` bounds the copies that are followed for one file, the
// links that are followed for one job, and the search for what would make one missing folder.
pub fn Survey.of(list: JobList, base: Str, limit: Int) -> Survey {
  require limit > 0
  claim result.ends.size == list.jobs.size and result.forecast.needs.size == list.jobs.size
  claim result.forecast.is_away.size == list.jobs.size and every id, pair in result.ends {
    is_away = pair.is_marked_and_missing(list.jobs[id], result.atlas)
    result.forecast.is_away[id] == is_away
      and pair.are_needed(result.atlas, is_away, result.forecast.needs[id])
  }

  // A job that can't work is always reported.
  claim every id, pair in result.ends {
    (has_source(pair, list.jobs[id], result.forecast, result.atlas)
        and has_no_broken_link(pair, result.forecast, result.atlas))
      or mentions(result.idle, list.jobs[id].title())
      or mentions(result.gaps, list.jobs[id].title())
  }

  // Cover is judged only by jobs that aren't behind a broken link, with their own rules.
  claim every leg in result.network.legs {
    leg.job < list.jobs.size
      and has_rules_of(leg, list.jobs[leg.job])
      and has_no_broken_link(result.ends[leg.job], result.forecast, result.atlas)
  }

  // Loops and pairs of writers are made of those same legs.
  claim every found in result.loops { result.network.has_all(found.legs) }
  claim every clash in result.clashes {
    result.network.legs.has(clash.outer) and result.network.legs.has(clash.inner)
  }

  // Whatever was met inside a folder that ought to be covered ought to be too, excluded or not.
  claim has_subfolders(result.atlas, result.expected)

  // No folder that ought to be covered is wrongly called so.
  claim every id in result.expected {
    shows_cover_of(result.regions, result.atlas, result.network, id)
  }

  claim every region in result.regions { region.stays_if_uncovered() }

  // Findings are accepted on the list's own terms, and no others.
  claim result.allowances.size == list.entries.size
    and every at, entry in list.entries { result.allowances[at].entry == entry }

  // Only a job that's away can excuse an entry.
  claim every source in result.away_sources {
    source.job < list.jobs.size
      and result.ends[source.job].is_marked_and_missing(list.jobs[source.job], result.atlas)
  }

  // With no gap, each job was surveyed, each folder that was opened was listed, each name that may
  // need cover was looked at, each original was looked for, no region's journey was cut short, and
  // no two writers are missed, nor a job that would overwrite its own copies.
  claim if result.gaps.size == 0 {
    (every pair in result.ends { pair.are_surveyed(result.atlas, result.expected) })
      and not result.atlas.has_unlisted_folder()
      and knows_every_name(result.atlas, result.expected)
      and (every region in result.regions {
        region.hidden.size == 0 and not region.journey.is_cut_short
      })
      and result.network.has_ordinary_sample()
      and (every file: Place { shows_writers_of(result.clashes, result.network, file) })
      and every file: Place {
        shows_overwrites_of(result.clashes, result.atlas, result.network, file)
      }
  }

  // Every walk comes first, since the later steps know only of the folders in the atlas.
  work = Fieldwork.of(list, base, limit)

  // The forecast needs the legs of every job, since it's what tells which of them can work. A job
  // that's behind a broken link moves no file, so all the steps after this go without its legs.
  forecast = work.forecast(list.jobs)
  faults = find_faults(work.atlas, forecast, list.jobs, work.ends)
  var legs = work.legs.filter(leg => not faults.blocked.has(leg.job))

  // The legs have to know of their copied links before any search asks where they write.
  unsettled = note_copied_links(edit legs, work.atlas, forecast)
  link_gaps = followed_link_gaps(work, forecast, list.jobs, legs)
    + copied_link_gaps(work, list.jobs, unsettled)

  wildcards = wildcards_in(list.jobs.flat_map(job => job.exclusions))
  sample_name = ordinary_name(wildcards)
  network = Network.new(legs, sample_name else usual_sample_name)
  prove every job in list.jobs { has_wildcards_of(wildcards, job.exclusions) }
  prove every leg in network.legs {
    leg.job < list.jobs.size and has_rules_of(leg, list.jobs[leg.job])
  }

  prove sample_name is none or network.has_ordinary_sample()

  search = find_loops(network, limit)
  habits = Habits.of(work.atlas, network, wildcards, work.seen, limit)
  regions = find_regions(work.atlas, network, wildcards, habits, work.expected, limit)
  clashes = find_shared_destinations(work.atlas, network)

  // The report lists the gaps in this order.
  gaps = once_each([
    work.gaps.keys(),
    unknown_name_gaps(work.atlas, work.expected),
    if sample_name is none { [no_sample_gap] } else { [] },
    faults.gaps,
    link_gaps,
    unfinished_gaps(search.unfinished, regions),
  ])

  // The entries come last, so that nothing that was found can depend on them.
  allowances = place_entries(work.atlas, base, list.entries)
  away_sources = place_away_sources(work.atlas, base, list.jobs, work.ends)
  spec needing_cover = work.expected
  Survey {
    atlas: work.atlas,
    ends: work.ends,
    loops: search.loops,
    clashes,
    network,
    regions,
    allowances,
    away_sources,
    idle: work.idle + faults.idle,
    gaps,
    forecast: proof_only(forecast),
    expected: proof_only(needing_cover),
  }
}
