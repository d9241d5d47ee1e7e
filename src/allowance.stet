// Decides which findings an entry of `accept` accepts.
import ./atlas { shown }
import ./jobs { Entry }
import ./leg { Place }
import ./printable { printable }

// An entry, with the way to its real folder on each mount that the survey met. The report may put a
// finding below any of them. There are none if the entry's path leads to no folder.
pub data Allowance { entry: Entry, ways: List<Place> }

pub fn Allowance.shown_folder(self) -> Text {
  if @ways.first() is some(place) { shown(place) } else { printable(@entry.folder) }
}
