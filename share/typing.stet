// Text from a web page, a PDF or a phone has characters that only look like what a keyboard types.
import unicode

// Gives the text as someone would type it, with one space between its words.
pub fn tidy(pasted: Str) -> Text {
  var typed = ""
  for char in pasted.chars {
    if typed_for(char) is some(text) { typed.add(text) } else { typed.push_char(char) }
  }

  unicode.nfc(unicode.words(typed).join(" "))
}

// Two texts have the same key if they look alike, apart from their capitals.
pub fn key(pasted: Str) -> Text {
  // An overview takes the keys of a million words, and tidying is slow.
  if is_plain(pasted) { unicode.name_key(pasted) } else { unicode.name_key(tidy(pasted)) }
}

// Whether the text has nothing to tidy, apart from what `unicode.name_key` ignores.
pub fn is_plain(text: Str) -> Bool {
  if text.bytes.skip(0, visible_ascii) == text.size { return true }
  not text.contains("  ")
    and text.chars.all(char => char == ' ' or (not char.is_space() and typed_for(char) is none))
}

const visible_ascii = ascii_set_where(c => c is '!'..='~')

// What someone would type in place of this character, if that differs.
fn typed_for(char: Char) -> Text? {
  match char {
    '‘' | '’' => "'"
    '\u{2010}' | '\u{2011}' => "-"
    '\u{fb00}'..='\u{fb06}' => unicode.nfkc("{char}")  // ligatures, such as fi
    else => if is_invisible(char) { "" } else { none }
  }
}

// These say where a line may break, or which way it runs. The joiners U+200C and U+200D aren't
// here, since they're part of a spelling in Persian and other languages.
fn is_invisible(char: Char) -> Bool {
  char is '\u{ad}' | '\u{200b}' | '\u{2060}' | '\u{feff}'
    or char is '\u{200e}' | '\u{200f}' | '\u{202a}'..='\u{202e}' | '\u{2066}'..='\u{2069}'
}

expect tidy("Maße, H₂O, résumé") == "Maße, H₂O, résumé"
expect tidy("a\u{200c}b") == "a\u{200c}b"
