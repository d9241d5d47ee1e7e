// If a link in a job's destination is broken, or the job doesn't follow it, the job puts a folder
// in its place, if it has one to copy there. From then on, the jobs that follow the link go
// somewhere that wasn't surveyed, which is a gap.
import ./atlas { shown }
import ./copied_links { UnsettledLink }
import ./fieldwork { Fieldwork }
import ./forecast { Forecast }
import ./jobs { Job }
import ./leg { Leg, Place }

// A blind spot is a gap already, and can leave every link unsettled.
fn unsettled_gaps(work: Fieldwork, owner: Str, link: [Text], why: Str) -> List<Text> {
  if not work.blind_spots.is_empty() { return [] }
  ["{owner}: it isn't settled whether a job would replace {shown(link)}: {why}"]
}

// `legs` leaves out the jobs that can't reach their destinations, and so replace nothing.
pub fn followed_link_gaps(
  work: Fieldwork,
  forecast: Forecast,
  jobs: [Job],
  legs: [Leg],
) -> List<Text> {
  var replacing = Set<(Text, Place)>()
  for leg in legs {
    link = leg.entrance else continue
    if forecast.is_broken(link) and forecast.prospect_of(work.atlas, leg.from) is :assured {
      replacing.add((jobs[leg.job].title(), copy link.at))
    }
  }

  var gaps = List<Text>()
  for (owner, link) in work.followed_links {
    if replacing.has((owner, link)) {
      gaps.push("{owner}: it would replace the broken link {shown(link)} with a folder")
      continue
    }

    match forecast.prospect_of(work.atlas, link) {
      :hopeless => {}
      :assured => gaps.push(
        "{owner}: it follows the link {shown(link)}, which a job would replace with a folder"
      )
      :unsettled(why) => gaps.extend(unsettled_gaps(work, owner, link, why))
    }
  }

  gaps
}

// The survey allows for a copied link that's replaced, so that's a gap only if it's unsettled.
pub fn copied_link_gaps(work: Fieldwork, jobs: [Job], unsettled: [UnsettledLink]) -> List<Text> {
  unsettled.flat_map(it => unsettled_gaps(work, jobs[it.job].title(), it.link, it.why))
}
