// Why a name that matches no wildcard can stand for other names.
part of pattern

proof fn still_fits(parts: [Part], path: [Text], other: [Text]) {
  require path.size == other.size, fits(parts, path)
  require every at, name in path { name == other[at] or is_unnamed_in(parts, name) }
  claim fits(parts, other)

  if parts.size > 0 {
    earlier = parts[..parts.size - 1]
    if parts[parts.size - 1] is :any_depth {
      prove every cut in 0..path.size + 1 {
        if fits(earlier, path[..cut]) { fits(earlier, other[..cut]) }
      } by {
        still_fits(earlier, path[..cut], other[..cut])
      }
    } else {
      still_fits(earlier, path[..path.size - 1], other[..other.size - 1])
    }
  }
}

// An excluded file stays so, whatever is put in place of its ordinary names.
pub proof fn still_excluded(patterns: [Pattern], file: [Text], other: [Text]) {
  require file.size == other.size
  require every at, name in file { name == other[at] or is_unnamed(patterns, name) }
  claim if is_excluded(patterns, file) { is_excluded(patterns, other) }

  prove every pattern in patterns {
    every depth in 0..file.size + 1 {
      if fits(pattern.parts, file[..depth]) { fits(pattern.parts, other[..depth]) }
    }
  } by {
    still_fits(pattern.parts, file[..depth], other[..depth])
  }
}

// If a sample with an ordinary name is excluded, so is every file in or below its folder.
pub proof fn sample_excluded(patterns: [Pattern], folder: [Text], name: Text, rest: [Text]) {
  require is_unnamed(patterns, name), rest.size > 0
  claim if is_excluded(patterns, folder + [name]) { is_excluded(patterns, folder + rest) }

  first = folder + [rest[0]]
  still_excluded(patterns, folder + [name], first)
}
