import system

// Anyone can name a folder, so a name mustn't be able to add a line to the report or move the
// cursor. Such bytes, and those that aren't UTF-8, are written as \xNN.
pub fn printable(text: Str) -> Text {
  var shown = ""
  for char in text.chars {
    if char == '\\' {
      shown.add(`\\`)
    } else if char.is_unsafe_to_print() {
      for byte in system.raw_name_bytes("{char}") { shown.add("\\x{Int(byte).hex(2)}") }
    } else {
      shown.push_char(char)
    }
  }

  shown
}

expect printable("Forêt 2026") == "Forêt 2026"
expect printable("a\nb\\x0a") == `a\x0ab\\x0a`
expect printable(system.decode_file_name(['F', 0xea, 't'])) == `F\xeat`
