// Surveys a world from world.tests, so that the two can be compared.
import random
import ../atlas { shown }
import ../report { RegionReport, Report }
import ../survey { Survey }
import ./world { Copier, World, random_world }

// A world with its survey, and the folders that the model's jobs make in it.
pub data Trial {
  world: World,
  copiers: List<Copier>,
  made: Set<Text>,
  found: Survey,
  report: Report,
}

pub fn random_trial(edit rng: random.Rng) -> Trial? { trial_of(random_world(edit rng)) }

// Returns none if a link leads back into a folder above it.
pub fn trial_of(take world: World) -> Trial? {
  made = world.run_jobs(world.copiers())
  copiers = world.copiers(lasting: world.links.keys().filter(at => not made.has(at)))
  found = world.survey()
  if copiers.any(copier => copier.has_circle()) {
    // The survey may go around once more by the other mount, and be stopped there by an exclusion.
    expect found.gaps.any(gap => gap.contains("leads back into")) or not world.mounts.is_empty()
    return none
  }

  Trial { world, copiers, made, found, report: Report.of(world.list().jobs, found) }
}

// Whether a gap says that a link would be replaced. The rest of such a survey is still right about
// the links as they are now.
pub fn is_about_replacing(gap: Str) -> Bool { gap.contains("would replace") }

pub fn Trial.other_gaps(self) -> List<Text> {
  @found.gaps.filter(gap => not is_about_replacing(gap))
}

// Whether the survey's loops, writers and cover can be compared with the model's.
pub fn Trial.is_settled(self) -> Bool { @other_gaps().is_empty() }

// No wildcard matches this name.
pub const plain_file = "file"

// The jobs that aren't behind a broken link.
pub fn Trial.open_copiers(self) -> List<Copier> {
  @copiers.filter(copier => @world.broken_link(@made, copier.job) is none)
}

pub fn Trial.copies(self, job: Str, from: Str, to: Str) -> Bool {
  ((folder, name), (landing, landing_name)) = (@world.as_file(from), @world.as_file(to))
  name == landing_name and @open_copiers().any(copier => {
    copier.job.name == job and @world.landings(copier, folder, name).has(landing)
  })
}

// What the survey calls a folder, or none if it never met it.
pub fn Trial.path_to(self, folder: Str) -> Text? {
  atlas = @found.atlas
  paths = List.filled_by(atlas.folders.size, id => shown(atlas.place(id)).trim_suffix("/") + "/")
  paths.first_where(it => @world.as_folder(it) == folder)
}

// The deepest region that's at or above a folder, and the rest of the way to that folder.
pub fn Trial.region_of(self, folder: Str) -> (RegionReport, Text) {
  path = @path_to(folder) else panic("{folder} wasn't seen")
  for region in reverse @report.regions {
    rest = path.strip_prefix(region.folder.trim_suffix("/") + "/") else continue
    return (region, rest)
  }

  panic("{folder} is in no region")
}
