// The characters that a reader can't see, in a name or a title.
import unicode

// The text as it looks, with one space for each run of blanks and none at either end, and with no
// other invisible character.
pub fn as_seen(text: Str) -> Text {
  var seen = ""
  for char in text.chars {
    if is_blank(char) { seen.push(' ') } else if not is_invisible(char) { seen.push_char(char) }
  }

  unicode.words(seen).join(" ")
}

// The Braille blank and the Hangul fillers aren't whitespace, but are drawn as a gap.
fn is_blank(char: Char) -> Bool {
  char.is_space() or char is '\u{2800}' | '\u{115f}' | '\u{1160}' | '\u{3164}' | '\u{ffa0}'
}

// The ranges are the control characters, and the marks for an annotation or an embedded object.
fn is_invisible(char: Char) -> Bool {
  unicode.is_default_ignorable(char)
    or char is '\u{0}'..='\u{1f}' | '\u{7f}'..='\u{9f}' | '\u{fff9}'..='\u{fffc}'
}

// Hebrew and Arabic don't need these, since their letters have a direction of their own.
pub fn without_direction_marks(text: Str) -> Text {
  var kept = ""
  for char in text.chars {
    if not is_direction_mark(char) { kept.push_char(char) }
  }

  kept
}

// These are what Unicode calls Bidi_Control.
fn is_direction_mark(char: Char) -> Bool {
  char is '\u{61c}' | '\u{200e}' | '\u{200f}' | '\u{202a}'..='\u{202e}' | '\u{2066}'..='\u{2069}'
}
