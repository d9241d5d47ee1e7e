// Exclusion patterns, such as `*.tmp`, `cache/` and `/maps/**/drafts`.
//
// A path here is a list of names, relative to a job's source. Patterns can only exclude, and one
// that matches a folder excludes all that's in it. The search for loops depends on both.
part proofs/pattern

import glob

// What one name in a path has to look like.
pub type Wildcard { text: Text, is_literal: Bool }
  claim @is_literal == is_plain(@text)
  claim @is_literal or glob.fnmatch(@text, "", glob.Options {}) succeeds

// `any_depth` is `**`, which stands for any number of names, and `any_name` is `*`.
pub type Part = any_depth | any_name | name(Wildcard)

// The parts match a whole path, so a pattern that isn't anchored begins with `any_depth`.
pub type Pattern { pub readonly parts: List<Part>, pub readonly is_for_folders: Bool }

pub table Mistake | message: Str {
  empty           | "it names nothing"
  rule_prefix     | "rules that begin with !, + or - aren't supported"
  odd_name        | "it has an empty name, . or .. in it"
  misplaced_stars | "** has to stand alone between slashes"
  bad_wildcard    | "it isn't a valid wildcard"
}

spec fn is_plain(text: [u8]) -> Bool {
  every byte in text { byte is not '*' | '?' | '[' | '\\' }
}

proof fn plain_text_matches_itself(text: [u8], name: [u8]) {
  require is_plain(text)
  claim glob.matches_bytewise(text, name) == (name == text)

  if text.size > 0 and name.size > 0 { plain_text_matches_itself(text[1..], name[1..]) }
}

pub fn Wildcard.matches(self, name: Str) -> Bool {
  claim never panics
  claim terminates
  claim if @is_literal { result == (name == @text) }

  // This leaves out sets in brackets, and `?` against a name that isn't ASCII.
  claim if not @text.has('[')
      and not @text.ends_with(`\`)
      and (not @text.has('?') or name.bytes.is_ascii()) {
    result == glob.matches_bytewise(@text, name)
  }

  if @is_literal {
    proof plain_text_matches_itself(@text, name)
    return @text == name
  }

  glob.fnmatch(@text, name, glob.Options {}) catch _ { panic("parse_part checked this wildcard") }
}

fn parse_part(text: Str) -> Part {
  if text == "**" { return :any_depth }
  if text == "*" { return :any_name }
  if text == "" or text == "." or text == ".." { fail Mistake.odd_name }
  if text.contains("**") { fail Mistake.misplaced_stars }

  is_literal = not text.bytes.any(byte => byte is '*' | '?' | '[' | '\\')
  if not is_literal {
    _ = glob.fnmatch(text, "", glob.Options {}) catch _ { fail Mistake.bad_wildcard }
  }

  :name(Wildcard { text, is_literal })
}

pub fn Pattern.parse(text: Str) -> Pattern {
  if text.starts_with("!") or text.starts_with("+ ") or text.starts_with("- ") {
    fail Mistake.rule_prefix
  }

  body = text.trim_prefix("/").trim_suffix("/")
  if body.is_empty() { fail Mistake.empty }

  var parts: List<Part> = if text.starts_with("/") { [] } else { [:any_depth] }
  for piece in body.split('/') { parts.push(parse_part(piece)) }

  // `logs/**` is what's inside logs, and not logs itself.
  if parts.last() is some(:any_depth) { parts[parts.size - 1] = :any_name }
  Pattern { parts, is_for_folders: text.ends_with("/") }
}

// Only a proof can have a name that's longer than this.
spec fn Wildcard.fits(self, name: Text) -> Bool { name.size <= Size.max_items() and @matches(name) }

// What it means for parts to match a whole path.
spec fn fits(parts: [Part], path: [Text]) -> Bool {
  if parts.size == 0 { return path.size == 0 }
  earlier = parts[..parts.size - 1]
  match parts[parts.size - 1] {
    :any_depth => any cut in 0..path.size + 1 { fits(earlier, path[..cut]) }
    :any_name => path.size > 0 and fits(earlier, path[..path.size - 1])
    :name(wildcard) =>
      path.size > 0 and wildcard.fits(path[path.size - 1]) and fits(earlier, path[..path.size - 1])
  }
}

// `hopeless` means that no beginning of the path fits either. Stopping there keeps each `**` from
// multiplying the time by the path's depth.
type Fit = yes | no | hopeless

// This works from the end, where most paths fail at once.
fn fit_of(parts: [Part], path: [Text]) -> Fit {
  claim (result is :yes) == fits(parts, path)
  claim if result is :hopeless {
    every cut in 0..path.size + 1 { not fits(parts, path[..cut]) }
  }

  last = parts.last() else return if path.is_empty() { :yes } else { :no }
  earlier = parts[..parts.size - 1]
  if last is :any_depth {
    return if fits_beginning(earlier, path, 0) { :yes } else { :hopeless }
  }

  name = path.last() else return :no
  if last is :name(wildcard) and not wildcard.matches(name) { return :no }
  fit_of(earlier, path[..path.size - 1])
}

// Whether the parts match some beginning of the path, of at least `shortest` names.
fn fits_beginning(parts: [Part], path: [Text], shortest: Size) -> Bool {
  claim result == any cut in shortest..path.size + 1 { fits(parts, path[..cut]) }

  for cut in reverse shortest..path.size + 1 {
    fit = fit_of(parts, path[..cut])
    if fit is not :no { return fit is :yes }
  }

  false
}

// Whether a pattern matches this folder itself, whatever the folders above it match.
pub fn excludes_folder(patterns: [Pattern], folder: [Text]) -> Bool {
  claim result == any pattern in patterns { fits(pattern.parts, folder) }

  patterns.any(pattern => fit_of(pattern.parts, folder) is :yes)
}

// Whether a pattern matches this folder, or one on the way to it.
pub spec fn is_folder_excluded(patterns: [Pattern], folder: [Text]) -> Bool {
  any pattern in patterns {
    any depth in 1..folder.size + 1 { fits(pattern.parts, folder[..depth]) }
  }
}

pub fn excludes_way_to(patterns: [Pattern], folder: [Text]) -> Bool {
  claim result == is_folder_excluded(patterns, folder)

  patterns.any(pattern => fits_beginning(pattern.parts, folder, 1))
}

// A file is excluded if a pattern matches a folder on the way to it, or if one that isn't only for
// folders matches the file.
pub spec fn is_excluded(patterns: [Pattern], file: [Text]) -> Bool {
  any pattern in patterns {
    (any depth in 1..file.size { fits(pattern.parts, file[..depth]) })
      or (not pattern.is_for_folders and fits(pattern.parts, file))
  }
}

pub fn excludes_file(patterns: [Pattern], file: [Text]) -> Bool {
  claim result == is_excluded(patterns, file)

  for pattern in patterns {
    if file.size > 0 and fits_beginning(pattern.parts, file[..file.size - 1], 1) { return true }
    if not pattern.is_for_folders and fit_of(pattern.parts, file) is :yes { return true }
  }

  false
}

// Whether the patterns can match this name only by `*` or `**`, as they can any name.
pub spec fn is_unnamed(patterns: [Pattern], name: Text) -> Bool {
  every pattern in patterns { is_unnamed_in(pattern.parts, name) }
}

spec fn is_unnamed_in(parts: [Part], name: Text) -> Bool {
  every part in parts {
    if part is :name(wildcard) { not wildcard.fits(name) }
  }
}

pub spec fn has_wildcards_of(wildcards: [Wildcard], patterns: [Pattern]) -> Bool {
  every pattern in patterns {
    every part in pattern.parts {
      if part is :name(wildcard) { wildcards.has(wildcard) }
    }
  }
}

pub spec fn matches_none(wildcards: [Wildcard], name: Str) -> Bool {
  every wildcard in wildcards { not wildcard.matches(name) }
}

// The wildcards that can tell one name from another, each listed once.
pub fn wildcards_in(patterns: [Pattern]) -> List<Wildcard> {
  claim has_wildcards_of(result, patterns)

  var wildcards = List<Wildcard>()
  for pattern in patterns {
    for part in pattern.parts {
      if part is :name(wildcard) { wildcards.push_unique(wildcard) }
    }
  }

  wildcards
}

// An ordinary name matches no wildcard. A file with such a name gets wherever any file in or below
// its folder could, so one sample can stand for them all.
pub fn is_ordinary(wildcards: [Wildcard], name: Str) -> Bool {
  claim result == matches_none(wildcards, name)

  not wildcards.any(wildcard => wildcard.matches(name))
}

pub const usual_sample_name = "sample.txt"

// Returns none if the wildcards leave nothing over, as `[a-m]*` and `[!a-m]*` do between them.
pub fn ordinary_name(wildcards: [Wildcard]) -> Text? {
  claim if result is some(name) { matches_none(wildcards, name) }

  var candidates: List<Text> = [usual_sample_name, "sample", "example", "SAMPLE"]
  for length in 1..=16 {
    for char in "x0_@é".chars { candidates.push("{char}".repeat(length)) }
  }

  candidates.first_where(name => is_ordinary(wildcards, name))
}
