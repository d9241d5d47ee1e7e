// Where a job's source and destination lead.
import ./atlas { Atlas, FolderId, Location, root, way_to }
import ./jobs { Job }
import ./leg { Place }

// An end is none if its path leads to no folder. The job is then left out, and there's a gap.
pub data Ends { source: Location?, destination: Location? }

pub spec fn Ends.is_marked_and_missing(self, job: Job, atlas: Atlas) -> Bool {
  if not job.has_removable_source { return false }
  @source is some(source) and atlas.folders.get(source.folder)?.exists == false
}

// Whether the job's source is a tablet or a card that's unplugged.
pub fn Ends.is_away(self, job: Job, atlas: Atlas) -> Bool {
  claim result == @is_marked_and_missing(job, atlas)

  job.has_removable_source and @source is some(source) and not atlas.folders[source.folder].exists
}

pub spec fn real_place(atlas: Atlas, id: FolderId) -> [Text] {
  way_to(atlas.folders, atlas.folders.get(id)?.real else root)
}

// Whether the forecast knows that the job can't work with a broken link, or without its source
// unless it's away.
pub spec fn Ends.are_needed(self, atlas: Atlas, is_away: Bool, needs: [Place]) -> Bool {
  (if @source is some(source) and not is_away { needs.has(real_place(atlas, source.folder)) })
    and if @destination is some(end) {
      every link in end.links { needs.has(real_place(atlas, link.folder)) }
    }
}

// Whether both ends were found, and the source ought to be covered.
pub spec fn Ends.are_surveyed(self, atlas: Atlas, expected: Set<FolderId>) -> Bool {
  @destination is not none
    and @source is some(source)
    and source.folder < atlas.folders.size
    and expected.has(atlas.folders[source.folder].real)
}

// The folders that a job can't work without. It makes the rest of the way to its destination, but
// nothing can be made through a link that leads nowhere.
pub fn Ends.needs(self, atlas: Atlas, is_away: Bool) -> List<Place> {
  claim @are_needed(atlas, is_away, result)

  var needs = List<Place>()
  if @source is some(source) and not is_away { needs.push(atlas.place(source.folder)) }
  if @destination is some(end) {
    needs.extend(end.links.map(link => atlas.place(link.folder)))
  }

  needs
}

// The links on the way to either end.
pub fn Ends.links(self) -> List<Place> {
  ((@source?.links else []) + (@destination?.links else [])).map(link => copy link.place)
}
