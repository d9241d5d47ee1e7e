// Looks for the file that a job would copy onto another. Names decide, and no file is opened.
import ./atlas { Atlas }
import ./leg { Place }
import ./network { Network }

// `hidden` has a folder or a name that can't be read, where the original may be.
pub type Original = found | absent | hidden(Place)

// Whether some job would copy a file that's there onto this one, or a link that it follows.
pub spec fn has_original(atlas: Atlas, network: Network, file: [Text]) -> Bool {
  any leg in network.legs {
    origin = leg.from + file[min(leg.to.size, file.size)..]
    leg.writes(file)
      and (atlas.has_listed(origin, :file)
        or (leg.follows_links and atlas.has_listed(origin, :link)))
  }
}

// A link back to the file itself is no original, since there's still just one copy.
fn follow_to_original(edit scratch: Atlas, link: [Text], file: [Text]) -> Original {
  (target, own_place) = (scratch.file_at(link), scratch.file_at(file)) catch lost {
    return if lost is :unreadable(_) { :hidden(link) } else { :absent }
  }

  if target is none or target == own_place { :absent } else { :found }
}

// Links are followed in `scratch`, so that the folders on their way don't join the survey.
pub fn find_original(
  atlas: Atlas,
  edit scratch: Atlas,
  network: Network,
  file: [Text],
) -> Original {
  claim if result is :found { has_original(atlas, network, file) }

  var outcome: Original = :absent
  for id in network.legs_to(file) {
    leg = network.legs[id]
    origin = leg.origin_of(file) else continue
    original: Original = match atlas.listing_of(origin) {
      :file => :found
      :link if leg.follows_links => follow_to_original(edit scratch, origin, file)
      :link | :neither => :absent
      :hidden(depth) => :hidden(origin[..depth])
    }

    if original is :found { return :found }
    if original is :hidden(_) { outcome = original }
  }

  outcome
}
