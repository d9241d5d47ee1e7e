// A job that doesn't follow the links in its source copies them as links. So it has no folder to
// copy at such a link's place or below it, unless some job puts a folder in place of the link. The
// survey allows for that in three steps.
//
// 1. The walk of the job's destination follows no link at or below a copied one, and notes it as an
//    unused window. `CopiedLinks` tells it which those are.
// 2. That takes the copied link to last. Whether it does depends on the jobs' legs, which depend on
//    the walks in turn. So the jobs are walked again until `replaceable_among` finds no more.
// 3. The destination may have a real folder there instead, which the job doesn't write either.
//    `note_copied_links` tells the job's legs so.
import ./atlas { Atlas }
import ./forecast { Forecast }
import ./leg { Leg, Place }
import ./network { Network }
import ./pattern { usual_sample_name }
import ./view { View }

// The links in one job's source, apart from those that a job may put a folder in place of.
pub data CopiedLinks { source: read View, replaceable: read Set<Place> }

// The copied link that's at a path below the source, or on the way to it.
pub fn CopiedLinks.on_way_to(self, atlas: Atlas, path: [Text]) -> Place? {
  link = try atlas.link_on_way(try @source.place_of(path))
  if @replaceable.has(link) { none } else { link }
}

// The links that a job may put a folder in place of, even if that's unsettled.
pub fn replaceable_among(links: Set<Place>, atlas: Atlas, forecast: Forecast) -> List<Place> {
  links.keys().filter(link => forecast.prospect_of(atlas, link) is not :hopeless)
}

// It isn't settled whether a link that this job copies will be replaced.
pub data UnsettledLink { job: Size, link: Place, why: Text }

// Gives each leg the copied links that keep it from writing in some leg's destination. Writers only
// meet there, and a source may have very many links, so the rest aren't looked for.
pub fn note_copied_links(
  edit legs: List<Leg>,
  atlas: Atlas,
  forecast: Forecast,
) -> List<UnsettledLink> {
  claim every leg in legs {
    any earlier in old legs { leg == Leg { ..earlier, copied_links: leg.copied_links } }
  }

  var unsettled = List<UnsettledLink>()
  network = Network.new(legs, usual_sample_name)
  for folder in Set.of(network.legs.map(leg => leg.to)) {
    for id in network.legs_to(network.sample_in(folder)) {
      leg = network.legs[id]
      if leg.follows_links { continue }
      origin = leg.origin_of_folder(folder) else continue
      link = atlas.link_on_way(origin) else continue
      prospect = forecast.prospect_of(atlas, link)
      if prospect is :unsettled(why) { unsettled.push(UnsettledLink { job: leg.job, link, why }) }
      if prospect is not :assured { legs[id].copied_links.push_unique(link) }
    }
  }

  unsettled
}
