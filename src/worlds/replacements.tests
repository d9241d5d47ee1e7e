// Compares the gaps for replaced links with the model's.
import random
import ./trial { Trial, is_about_replacing, random_trial }
import ./world { Copier, World, plain_job }

// Each link on the way to a job's ends, and each that it follows below them.
fn World.links_of(self, copier: Copier) -> List<Text> {
  below = [copier.source, copier.destination].flat_map(end => {
    if end.follows_links { end.entrances.keys().flat_map(it => @links_on(end.top, it)) } else { [] }
  })

  @links_on("/", copier.job.source) + @links_on("/", copier.job.destination) + below
}

// The broken links below a job's destination that it has a folder to copy onto.
fn Trial.links_replaced_by(self, copier: Copier, broken: Set<Text>) -> List<Text> {
  copier.destination.entrances.keys().filter_map(path => {
    at = try @world.links_on(copier.destination.top, path).first_where(link => broken.has(link))
    has_folder = path != "" and @made.has(@world.below(copier.source, path))
    if has_folder and not @world.is_onto_itself(copier, path) { at } else { none }
  })
}

fn following_line(owner: Str, link: Str) -> Text {
  "{owner} it follows the link {link} which a job would replace with a folder"
}

// The gap for each job and link that would be replaced, without its comma.
pub fn model_replacements(trial: Trial) -> Map<(Text, Text), Text> {
  var lines = Map<(Text, Text), Text>()
  broken = trial.world.broken_links(trial.copiers)
  for copier in trial.copiers {
    owner = "job {copier.job.name}:"
    for link in trial.world.links_of(copier).filter(at => trial.made.has(at)) {
      lines[(owner, link)] = following_line(owner, link)
    }

    for link in trial.links_replaced_by(copier, broken) {
      lines[(owner, link)] = "{owner} it would replace the broken link {link} with a folder"
    }
  }

  lines
}

fn Trial.leaves_unsettled(self, owner: Str, link: Str) -> Bool {
  @found.gaps.any(gap => {
    rest =
      gap.strip_prefix("{owner} it isn't settled whether a job would replace ") else return false
    @world.as_folder(rest.cut(':').0) == link
  })
}

// Whether the limit leaves it unsettled that a link is broken, as a job that reads through it
// shows.
fn Trial.doubts_folder_of(self, link: Str) -> Bool {
  probe = plain_job("probe", link, "/probe/")
  found = World { ..@world, jobs: @world.jobs + [probe] }.survey()
  found.gaps.any(gap => gap.starts_with("job probe: it isn't settled whether its source"))
}

// Returns the gaps for replaced links that the survey was able to settle.
pub fn check_replacements(trial: Trial, lines: Map<(Text, Text), Text>) -> List<Text> {
  gaps = trial.found.gaps.filter(gap => is_about_replacing(gap))
  sure = gaps.filter(gap => not gap.contains("isn't settled"))
  told = Set.of(sure.map(gap => trial.world.respell(gap.replace(",", ""))))
  settled = lines.filter_map(((owner, link), line) => {
    if trial.leaves_unsettled(owner, link) { return none }
    is_unsure = not told.has(line) and trial.doubts_folder_of(link)
    if is_unsure { following_line(owner, link) } else { line }
  })

  // Only a loop can take the search to its limit.
  expect told == Set.of(settled)
  expect sure == gaps or trial.found.loops.size > 0
  settled
}

test "there's a gap exactly where a job follows a link that the jobs would make a folder of" {
  set_time_limit(120s)
  var rng = random.new(each(1..5)), replaced = 0, harmless = 0, broken = 0, tangles = 0
  for _ in 0..500 {
    trial = random_trial(edit rng) else continue
    lines = model_replacements(trial)
    settled = check_replacements(trial, lines)
    broken += settled.count(line => line.contains("broken"))
    if settled.size < lines.size { tangles += 1 }
    if not lines.is_empty() {
      replaced += 1
    } else if trial.world.links.any((at, _) => trial.made.has(at)) {
      harmless += 1
    }
  }

  expect replaced > 10 and harmless > 2 and broken > 5 and tangles <= 3
}
