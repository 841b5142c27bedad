// A spelling word, and what makes two of them the same.
import unicode

pub type Spelling = Text
  where not it.is_blank() and it.char_count() <= 40, "Enter a word of up to 40 letters."

pub type Sentence = Text where it.char_count() <= 200, "Keep the sentence to 200 characters."

// The sentence is read out too, so that a child can tell "their" from "there". It may be empty.
pub data Word { spelling: Spelling, sentence: Sentence = "" }

// Two words are the same if they differ only in their capitals. A child's progress goes by this and
// not by an id, so it's always about the spelling that they were really tested on.
pub fn Word.key(self) -> Text { unicode.name_key(@spelling) }

pub fn keys_of(words: [Word]) -> Set<Text> {
  claim every key: Text {
    result.has(key) == any word in words { word.key() == key }
  }

  Set.of(words.map(word => word.key()))
}

pub fn has_no_repeats(words: [Word]) -> Bool {
  claim result == words.all_distinct(word => word.key())

  var seen = Set<Text>()
  for at, word in words {
    invariant every key: Text {
      seen.has(key) == (any i in 0..at { words[i].key() == key })
    }

    if not seen.add(word.key()) { return false }
  }

  true
}
