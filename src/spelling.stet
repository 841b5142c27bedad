// A spelling word, and what makes two of them the same.
import unicode
import ../share/typing
import ./history { key_of }

pub type Spelling = Text
  where not it.is_blank() and it.char_count() <= 40, "Enter a word of up to 40 letters."

pub type Sentence = Text where it.char_count() <= 200, "Keep the sentence to 200 characters."

// The sentence is read out too, so that a child can tell "their" from "there". It may be empty.
pub data Word { spelling: Spelling, sentence: Sentence = "" }

// Two words are the same if they look alike, apart from their capitals. A child's progress goes by
// this and not by an id, so it's always about the spelling that they were really tested on.
pub fn Word.key(self) -> Text { typing.key(@spelling) }

pub fn keys_of(words: [Word]) -> Set<Text> {
  claim every key: Text {
    result.has(key) == any word in words { word.key() == key }
  }

  Set.of(words.map(word => word.key()))
}

pub fn has_no_repeats(words: [Word]) -> Bool {
  claim result == words.all_distinct(word => word.key())

  var seen = Set<Text>()
  for at, word in words {
    invariant every key: Text {
      seen.has(key) == (any i in 0..at { words[i].key() == key })
    }

    if not seen.add(word.key()) { return false }
  }

  true
}

// ## Words from the first release

// The first release took two forms of a word, such as with and without a soft hyphen, for two
// words. So this is all that can be asked of a saved class.
pub fn has_no_repeated_form(words: [Word]) -> Bool {
  claim result == words.all_distinct(word => word.form())

  var seen = Set<Text>()
  for at, word in words {
    invariant every form: Text {
      seen.has(form) == (any i in 0..at { words[i].form() == form })
    }

    if not seen.add(word.form()) { return false }
  }

  true
}

pub fn Word.form(self) -> Text { unicode.name_key(@spelling) }

pub fn first_of_each(words: [Word]) -> List<Word> {
  claim result == without_repeats(words)
  claim result.size <= words.size and result.all_distinct(word => word.key())

  var seen = Set<Text>(), firsts = List<Word>()
  for at, word in words {
    invariant firsts == without_repeats(words[..at])
    invariant every key: Text {
      seen.has(key) == (any i in 0..at { key_of(words[i]) == key })
    }

    prove words[..at + 1][..at] == words[..at] and words[..at + 1].last() == word
    if seen.add(word.key()) { firsts.push(word) }
  }

  firsts
}

pub spec fn without_repeats(words: [Word]) -> [Word] {
  claim result.all_distinct(word => key_of(word))
  claim every word in result { words.has(word) }
  claim every word in words {
    any first in result { key_of(first) == key_of(word) }
  }

  claim if words.all_distinct(word => key_of(word)) { result == words }
  claim result.size <= words.size

  last = words.last() else return []
  earlier = words[..words.size - 1]
  is_repeat = any word in earlier { key_of(word) == key_of(last) }
  if is_repeat { without_repeats(earlier) } else { without_repeats(earlier) + [last] }
}
