// Why joining the parts of the prose loses none.
part of prose

proof fn appears_within(whole: [u8], middle: [u8], start: Int, part: [u8], at: Int) {
  require appears_at(whole, middle, start), appears_at(middle, part, at)
  claim appears_at(whole, part, start + at)
}

proof fn joined_has(parts: [Text], at: Size) {
  require at < parts.size
  claim has_from(parts.join(""), 0, parts[at])
  decreases parts.size

  earlier = parts[..parts.size - 1]
  if at < earlier.size {
    joined_has(earlier, at)
  } else {
    prove appears_at(parts.join(""), parts[at], earlier.join("").size)
  }
}

proof fn heading_comes_first(top: [u8], body: [u8], title: [u8], entry: [u8]) {
  require top.starts_with(title), has_from(body, 0, entry)
  claim has_under(top + body + "\n", title, entry)
}

proof fn has_under_within(whole: [u8], middle: [u8], title: [u8], entry: [u8]) {
  require has_from(whole, 0, middle), has_under(middle, title, entry)
  claim has_under(whole, title, entry)

  prove every start in 0..whole.size + 1 {
    every at in 0..middle.size + 1 {
      if appears_at(whole, middle, start)
          and appears_at(middle, title, at)
          and has_from(middle, at, entry) {
        appears_at(whole, title, start + at) and has_from(whole, start + at, entry)
      }
    }
  } by {
    appears_within(whole, middle, start, title, at)
  }
}

proof fn joining_keeps_sections(sections: [Text]) {
  claim every at, text in sections {
    every title: Text {
      every entry: Text {
        if has_under(text, title, entry) { has_under(sections.join(""), title, entry) }
      }
    }
  } by {
    joined_has(sections, at)
    has_under_within(sections.join(""), text, title, entry)
  }
}
