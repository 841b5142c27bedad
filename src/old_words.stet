// The first release saved a word as it was pasted, and took two forms of it, such as with and
// without a soft hyphen, for two words. So a saved class may have several words with one key.
import unicode
import ./spelling { Word, all_differ, spec_key }

// This is all that can be asked of a saved class. Leave it alone, or one may not load.
pub fn has_no_repeated_form(words: [Word]) -> Bool {
  claim result == words.all_distinct(word => first_release_key(word))

  all_differ(words, word => first_release_key(word))
}

fn first_release_key(word: Word) -> Text { unicode.name_key(word.spelling) }

// Keeps the first form of each word.
pub fn first_of_each(words: [Word]) -> List<Word> {
  claim result == without_repeats(words)
  claim result.size <= words.size and result.all_distinct(word => word.key())

  var seen = Set<Text>(), firsts = List<Word>()
  for at, word in words {
    invariant firsts == without_repeats(words[..at])
    invariant every key: Text {
      seen.has(key) == (any i in 0..at { spec_key(words[i]) == key })
    }

    prove words[..at + 1][..at] == words[..at] and words[..at + 1].last() == word
    if seen.add(word.key()) { firsts.push(word) }
  }

  firsts
}

pub spec fn without_repeats(words: [Word]) -> [Word] {
  claim result.all_distinct(word => spec_key(word))
  claim every word in result { words.has(word) }
  claim every word in words {
    any first in result { spec_key(first) == spec_key(word) }
  }

  claim if words.all_distinct(word => spec_key(word)) { result == words }
  claim result.size <= words.size

  last = words.last() else return []
  earlier = words[..words.size - 1]
  is_repeat = any word in earlier { spec_key(word) == spec_key(last) }
  if is_repeat { without_repeats(earlier) } else { without_repeats(earlier) + [last] }
}
