// What the tests in this folder share. Each draws small worlds from fixed seeds, and compares what
// the program says of them with a slow model, which has to stay apart from the code it checks.
import glob
import random

// No world this small can get a file this deep and then stop.
pub const endless_depth = 30

// Loops nest folders without end, so the models in chains.tests and world.tests make none that's
// deeper than these. Either limit can fail a right program on other seeds, since a rare world has a
// source or a link that's only reached by way of a deeper folder. In world.tests that's about one
// in 10,000. So if a new seed fails, first try it with a greater limit.
pub const deepest_in_chains = 6
pub const deepest_in_world = 8

pub fn pick(edit rng: random.Rng, choices: [Text]) -> Text { choices[rng.below(choices.size)] }

// The path begins and ends with a slash.
pub fn random_folder(edit rng: random.Rng, names: [Text]) -> Text {
  depth = 1 + rng.below(3)
  "/" + List.filled_by(depth, _ => pick(edit rng, names) + "/").join("")
}

pub fn random_pattern(edit rng: random.Rng, pieces: [Text]) -> Text {
  length = 1 + rng.below(3)
  var parts = List.filled_by(length, _ => pick(edit rng, pieces))
  if length > 1 and rng.below(4) == 0 { parts.insert(1, "**") }
  "{["", "/"][rng.below(2)]}{parts.join("/")}{["", "/"][rng.below(2)]}"
}

// As `mkdir -p` does, for all of the path up to its last slash.
pub fn make_folders(edit folders: Set<Text>, path: Str) {
  for at, byte in path.bytes {
    if byte == '/' { folders.add(path[..at + 1]) }
  }
}

// The models leave exclusions to the library's gitignore rules.
pub fn rules_of(patterns: [Text]) -> glob.Gitignore {
  lines = patterns.map(rule => if rule.starts_with("/") { rule } else { "**/{rule}" })
  glob.parse_gitignore(lines.join("\n"))
}
