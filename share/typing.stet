// Text from a web page, a PDF or a phone has characters that only look like what a keyboard types.
import unicode

// Gives the text as someone would type it, with one space between its words.
pub fn tidy(pasted: Str) -> Text {
  var typed = ""
  for char in pasted.chars {
    match char {
      '‘' | '’' => typed.add("'")
      '\u{2010}' | '\u{2011}' => typed.add("-")
      '\u{fb00}'..='\u{fb06}' => typed.add(unicode.nfkc("{char}"))  // ligatures, such as fi
      else => if not is_invisible(char) { typed.push_char(char) }
    }
  }

  unicode.nfc(unicode.words(typed).join(" "))
}

// Two texts have the same key if they look alike, apart from their capitals.
pub fn key(pasted: Str) -> Text { unicode.name_key(tidy(pasted)) }

// These say where a line may break, or which way it runs. The joiners U+200C and U+200D aren't
// here, since they're part of a spelling in Persian and other languages.
fn is_invisible(char: Char) -> Bool {
  char is '\u{ad}' | '\u{200b}' | '\u{2060}' | '\u{feff}'
    or char is '\u{200e}' | '\u{200f}' | '\u{202a}'..='\u{202e}' | '\u{2066}'..='\u{2069}'
}

expect tidy("Maße, H₂O, résumé") == "Maße, H₂O, résumé"
expect tidy("a\u{200c}b") == "a\u{200c}b"
