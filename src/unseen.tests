// The characters that can't be seen, by Unicode's own lists. Names and titles are tried with these.

// The characters that Unicode gives this property.
pub fn chars_with(property: Str) -> List<Char> {
  ranges = unicode.property_ranges(property) else panic("no such property")
  var chars = List<Char>()
  for i in 0..ranges.size by 2 {
    for code in ranges[i]..=ranges[i + 1] { chars.push(Char(code)) }
  }

  chars
}

// Besides whitespace, the Braille blank and the Hangul fillers are drawn as a gap.
pub fn blanks() -> List<Char> {
  chars_with("White_Space") + ['\u{2800}', '\u{115f}', '\u{1160}', '\u{3164}', '\u{ffa0}']
}

// Chromium draws nothing for the last four either.
pub fn invisibles() -> List<Char> {
  all = chars_with("Default_Ignorable_Code_Point")
    + chars_with("Cc")
    + ['\u{fff9}', '\u{fffa}', '\u{fffb}', '\u{fffc}']
  gaps = blanks()
  all.filter(char => not gaps.has(char))
}
