// Reads the words that a teacher types or pastes.
import calls
import unicode
import ../share/typing { tidy }
import ./spelling { Sentence, Spelling, Word }

const dividers = ascii_set(":\t")

// A line has one word, or several with commas between them. A sentence may follow after a colon, or
// after a tab, which is how a spreadsheet's second column is pasted.
pub fn read_words(text: Str) -> List<Word> {
  var words = List<Word>()
  for index, line in text.lines() {
    (spellings, rest) = without_marker(unicode.trim(line)).cut_in(dividers)
    typed_words = spellings.split(',').list().filter(typed => not tidy(typed).is_blank())
    if typed_words.is_empty() and rest is not none { fail no_word(index + 1) }

    // A line may have many words, so any padding in their sentence is dropped just once.
    sentence = tidy(rest else "")
    for typed in typed_words {
      word = tidy_word(typed, sentence) else fail too_long(index + 1)
      words.push(word)
    }
  }

  words
}

// A numbered or bulleted list has a marker at the start of each line, and then a gap.
fn without_marker(line: Str) -> Str {
  first = unicode.words(line).first() else return line
  if is_marker(tidy(first)) { unicode.trim(line[first.size..]) } else { line }
}

fn is_marker(text: Str) -> Bool {
  number = text.strip_suffix(".") else text.strip_suffix(")") else return text is "•" | "-" | "*"
  not number.is_empty() and number.bytes.all(byte => byte.is_digit())
}

pub fn read_some_words(text: Str) -> List<Word> {
  words = read_words(text)
  if words.is_empty() {
    fail calls.invalid("Enter at least one word.", field: "text")
  }

  words
}

// Returns none if the spelling is blank, or if either part is too long.
pub fn tidy_word(typed: Str, sentence: Str) -> Word? {
  Word { spelling: try Spelling.of(tidy(typed)), sentence: try Sentence.of(tidy(sentence)) }
}

fn no_word(line_number: Int) -> calls.CallError {
  calls.invalid("Line {line_number} has no word before its sentence.", field: "text")
}

fn too_long(line_number: Int) -> calls.CallError {
  calls.invalid(
    "Line {line_number} is too long. A word can have 40 letters, and its sentence 200.",
    field: "text",
  )
}
