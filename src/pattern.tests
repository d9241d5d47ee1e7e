import glob

fn drops(pattern: Str, file: Str) -> Bool {
  excludes_file([Pattern.parse(pattern)], file.split('/').map(name => Text(name)))
}

test "a bare name matches at any depth, and takes a folder's contents with it" {
  expect drops("cache", each("cache", "a/cache", "a/cache/b/c"))
  expect not drops("cache", each("cached", "a/my-cache/b", "Cache"))
}

test "a leading slash anchors a pattern at the source" {
  expect drops("/cache", "cache/a") and not drops("/cache", "a/cache/b")
  expect drops("maps/old", "x/maps/old/a") and not drops("/maps/old", "x/maps/old/a")
}

test "a trailing slash matches only folders" {
  expect drops("cache/", "cache/a") and not drops("cache/", "a/cache")
  expect drops("/*/", "a/b") and not drops("/*/", "a")
}

test "wildcards stay inside one name" {
  expect drops("*.tmp", each("a.tmp", "x/.tmp", "x.tmp/a")) and not drops("/a*b", "a/b")
  expect drops("[Tt]humbs.d?", "x/thumbs.db") and drops(`a\*`, "a*") and not drops(`a\*`, "ab")
}

test "two stars match any number of folders" {
  expect drops("/a/**/z", each("a/z", "a/b/z", "a/b/c/z/f")) and not drops("/a/**/z", "b/a/z")
  expect drops("logs/**", each("logs/a", "x/logs/a/b")) and not drops("logs/**", "logs")
}

test "a pattern that could be misread is refused" {
  expect Pattern.parse(each("", "/", "//")) fails Mistake.empty
  expect Pattern.parse(each("!keep", "+ keep", "- drop")) fails Mistake.rule_prefix
  expect Pattern.parse(each("a//b", "./a", "a/..")) fails Mistake.odd_name
  expect Pattern.parse(each("a**", "a/***")) fails Mistake.misplaced_stars
  expect Pattern.parse(each(`a\`, "x[[:tree:]]")) fails Mistake.bad_wildcard
}

test "a pattern that was accepted can be tried on any name" (text: Text, name: Text) {
  pattern = Pattern.parse(text) catch _ { return }
  _ = excludes_file([pattern], [name])
}

// An anchored pattern means the same here as in a gitignore file.
test "agrees with the library's gitignore rules" {
  pieces: List<Text> = ["a", "b*", "*", "**"]
  names: List<Text> = ["a", "b", "c"]
  rule = "/{pieces[each(0..4)]}/{pieces[each(0..4)]}/{pieces[each(0..3)]}{each("", "/")}"
  rules = glob.parse_gitignore(rule)
  var files = names
  for _ in 0..4 {
    for file in files { expect drops(rule, file) == rules.ignores(file, false) }
    files = files.flat_map(file => names.map(name => "{file}/{name}"))
  }
}

fn name_despite(patterns: Str) -> Text? {
  ordinary_name(wildcards_in(patterns.words().map(text => Pattern.parse(text))))
}

test "the sample's name steers clear of every wildcard" {
  expect name_despite("*.tmp cache/* **/old") == "sample.txt"
  expect name_despite("*.txt") == "sample"
  expect name_despite("*.* [a-zA-Z]* ? ??") == "000"
  expect name_despite("[a-m]* [!a-m]*") is none
}
