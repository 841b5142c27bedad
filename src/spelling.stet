// A spelling word, and what makes two of them the same.
import ../share/typing

pub type Spelling = Text
  where not it.is_blank() and it.char_count() <= 40, "Enter a word of up to 40 letters."

pub type Sentence = Text where it.char_count() <= 200, "Keep the sentence to 200 characters."

// The sentence is read out too, so that a child can tell "their" from "there". It may be empty.
pub data Word { spelling: Spelling, sentence: Sentence = "" }

// Two words are the same if they look alike, apart from their capitals. A child's progress goes by
// this and not by an id, so it's always about the spelling that they were really tested on.
pub fn Word.key(self) -> Text { typing.key(@spelling) }

// This is `key` for claims and specs, and code has no use for it. A proof can't rule out that `key`
// runs out of memory. It takes that for none, and can then speak of any word, even one that the
// code never looks at.
pub fn spec_key(word: Word) -> Text? { word.key() }

pub fn keys_of(words: [Word]) -> Set<Text> {
  claim every key: Text {
    result.has(key) == any word in words { word.key() == key }
  }

  Set.of(words.map(word => word.key()))
}

pub fn has_no_repeats(words: [Word]) -> Bool {
  claim result == words.all_distinct(word => word.key())

  all_differ(words, word => word.key())
}

pub fn all_differ(words: [Word], text_of: fn(Word) -> Text) -> Bool {
  claim result == words.all_distinct(word => text_of(word))

  var seen = Set<Text>()
  for at, word in words {
    invariant every text: Text {
      seen.has(text) == (any i in 0..at { text_of(words[i]) == text })
    }

    if not seen.add(text_of(word)) { return false }
  }

  true
}
