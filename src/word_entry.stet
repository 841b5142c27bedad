// Reads the words that a teacher types or pastes.
import calls
import ../share/typing { tidy }
import ./spelling { Sentence, Spelling, Word }

// A line has one word, or several with commas between them. A sentence may follow after a colon, or
// after a tab, which is how a spreadsheet's second column is pasted.
pub fn read_words(text: Str) -> List<Word> {
  var words = List<Word>()
  for index, line in text.lines() {
    (spellings, sentence) = line.cut(if line.has('\t') { '\t' } else { ':' })
    for typed in spellings.split(',') {
      if tidy(typed).is_blank() { continue }
      word = tidy_word(typed, sentence else "") else fail too_long(index + 1)
      words.push(word)
    }
  }

  words
}

// Returns none if the spelling is blank, or if either part is too long.
pub fn tidy_word(typed: Str, sentence: Str) -> Word? {
  Word { spelling: try Spelling.of(tidy(typed)), sentence: try Sentence.of(tidy(sentence)) }
}

fn too_long(line_number: Int) -> calls.CallError {
  calls.invalid(
    "Line {line_number} is too long. A word can have 40 letters, and its sentence 200.",
    field: "text",
  )
}
