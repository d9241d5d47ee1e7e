import glob
import random
import system

fn drops(pattern: Str, file: Str) -> Bool {
  excludes_file([Pattern.parse(pattern)], file.split('/').map(name => Text(name)))
}

test "a bare name matches at any depth, and takes a folder's contents with it" {
  expect drops("cache", each("cache", "a/cache", "a/cache/b/c"))
  expect not drops("cache", each("cached", "a/my-cache/b", "Cache"))
}

test "a leading slash anchors a pattern at the source" {
  expect drops("/cache", "cache/a") and not drops("/cache", "a/cache/b")
  expect drops("maps/old", "x/maps/old/a") and not drops("/maps/old", "x/maps/old/a")
}

test "a trailing slash matches only folders" {
  expect drops("cache/", "cache/a") and not drops("cache/", "a/cache")
  expect drops("/*/", "a/b") and not drops("/*/", "a")
}

test "wildcards stay inside one name" {
  expect drops("*.tmp", each("a.tmp", "x/.tmp", "x.tmp/a")) and not drops("/a*b", "a/b")
  expect drops("[Tt]humbs.d?", "x/thumbs.db") and drops(`a\*`, "a*") and not drops(`a\*`, "ab")
}

test "two stars match any number of folders" {
  expect drops("/a/**/z", each("a/z", "a/b/z", "a/b/c/z/f")) and not drops("/a/**/z", "b/a/z")
  expect drops("logs/**", each("logs/a", "x/logs/a/b")) and not drops("logs/**", "logs")
}

test "a pattern with many stars gives up quickly on a folder that a loop has nested" {
  expect not drops("old/**/in/**/in/**/in/**/in", "in/".repeat(300) + "f")
}

test "a pattern that could be misread is refused" {
  expect Pattern.parse(each("", "/", "//")) fails Mistake.empty
  expect Pattern.parse(each("!keep", "+ keep", "- drop")) fails Mistake.rule_prefix
  expect Pattern.parse(each("a//b", "./a", "a/..")) fails Mistake.odd_name
  expect Pattern.parse(each("a**", "a/***")) fails Mistake.misplaced_stars
  expect Pattern.parse(each(`a\`, "x[[:tree:]]")) fails Mistake.bad_wildcard
}

test "a pattern that was accepted can be tried on any name" (text: Text, name: Text) {
  pattern = Pattern.parse(text) catch _ { return }
  _ = excludes_file([pattern], [name])
}

// An anchored pattern means the same here as in a gitignore file.
test "agrees with the library's gitignore rules" {
  pieces: List<Text> = ["a", "b*", "*", "**"]
  names: List<Text> = ["a", "b", "c"]
  rule = "/{pieces[each(0..4)]}/{pieces[each(0..4)]}/{pieces[each(0..3)]}{each("", "/")}"
  rules = glob.parse_gitignore(rule)
  var files = names
  for _ in 0..4 {
    for file in files { expect drops(rule, file) == rules.ignores(file, false) }
    files = files.flat_map(file => names.map(name => "{file}/{name}"))
  }
}

// Trying every way to share out such a path among the stars would never finish.
test "long patterns agree with the library's gitignore rules on deep paths, and in good time" {
  pieces: List<Text> = ["a", "a", "b", "c", "*", "**", "**", "**"]
  var rng = random.new(1), dropped = 0
  for _ in 0..200 {
    rule =
      "/" + List.filled_by(rng.below(20), _ => pieces[rng.below(pieces.size)] + "/").join("") + "a"
    file = List.filled_by(100, _ => Text(if rng.below(10) == 0 { "b" } else { "a" })).join("/")
    is_dropped = drops(rule, file)
    expect is_dropped == glob.parse_gitignore(rule).ignores(file, false)
    if is_dropped { dropped += 1 }
  }

  expect 20 < dropped < 180
}

// A piece of a wildcard, and the characters below that it matches. It's none for a star.
data Piece { text: Text, accepts: List<Text>? }

fn model_matches(pieces: [Piece], name: [Text]) -> Bool {
  first = pieces.first() else return name.is_empty()
  accepts = first.accepts
    else return model_matches(pieces[1..], name)
      or (name.size > 0 and model_matches(pieces, name[1..]))

  name.size > 0 and accepts.has(name[0]) and model_matches(pieces[1..], name[1..])
}

fn sequences_up_to<T: Copy>(length: Int, items: [T]) -> List<List<T>> {
  if length == 0 { return [[]] }
  longer = sequences_up_to(length - 1, items).flat_map(start => items.map(item => start + [item]))
  longer + [List<T>()]
}

test "sets and ? take one character, even one that isn't ASCII or isn't UTF-8" {
  set_time_limit(120s)
  latin = system.decode_file_name([0xea])
  characters: List<Text> = ["a", "B", ".", "]", "é", "森", latin]
  pieces = [
    Piece { text: "*", accepts: none },
    Piece { text: "?", accepts: characters },
    Piece { text: "a", accepts: ["a"] },
    Piece { text: "é", accepts: ["é"] },
    Piece { text: `\]`, accepts: ["]"] },
    Piece { text: "[a-z]", accepts: ["a"] },
    Piece { text: "[].é]", accepts: ["]", ".", "é"] },
    Piece { text: "[!aé]", accepts: ["B", ".", "]", "森", latin] },
    Piece { text: "[^[:upper:]]", accepts: ["a", ".", "]", "é", "森", latin] },
  ]

  names = sequences_up_to(3, characters).filter(name => not name.is_empty())
  for wildcard in sequences_up_to(3, pieces) {
    text = wildcard.map(piece => piece.text).join("")
    if text == "" or text.contains("**") { continue }
    pattern = Pattern.parse(text)
    for name in names {
      expect excludes_file([pattern], [name.join("")]) == model_matches(wildcard, name)
    }
  }
}

fn name_despite(patterns: Str) -> Text? {
  ordinary_name(wildcards_in(patterns.words().map(text => Pattern.parse(text))))
}

test "the sample's name steers clear of every wildcard" {
  expect name_despite("*.tmp cache/* **/old") == "sample.txt"
  expect name_despite("*.txt") == "sample"
  expect name_despite("*.* [a-zA-Z]* ? ??") == "000"
  expect name_despite("[a-m]* [!a-m]*") is none
}
