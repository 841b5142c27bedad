// Chooses the words of a child's next list.
import ./progress { Progress, Reason }
import ./spelling { Word }

pub data Entry { word: Word, reason: Reason }

// `words` is the year's words, in the teacher's order.
pub fn next_list(words: [Word], so_far: Progress, length: Size, check_gap: Size) -> List<Entry> {
  claim result.size <= length
  claim if words.all_distinct(word => word.key()) { result.all_distinct(entry => entry.word.key()) }
  claim every entry in result {
    words.has(entry.word) and so_far.standing(entry.word) != :mastered
  }

  // A missed word is only left out of a list that's full of other missed words.
  claim every word in words {
    if so_far.standing(word) is :missed and not is_listed(result, word) {
      result.size == length and every entry in result { so_far.standing(entry.word) is :missed }
    }
  }

  // A check that's due is only left out of a full list that has no new words.
  claim every word in words {
    if so_far.standing(word) is :learned(number)
        and number + check_gap <= so_far.lists_marked + 1
        and not is_listed(result, word) {
      result.size == length and every entry in result { so_far.standing(entry.word) != :untried }
    }
  }

  // A child is never left without a list while they have a word to master.
  claim if length > 0 and result.is_empty() {
    every word in words { so_far.standing(word) is :mastered }
  }

  list = fill(words, so_far, length, learned_by: so_far.next_number() - check_gap)
  if not list.is_empty() { return list }

  // There's nothing to do while the last checks wait, so they're brought forward.
  fill(words, so_far, length, learned_by: Int.max_value())
}

// A check is due for each word that was learned in the list `learned_by` or an earlier one.
fn fill(words: [Word], so_far: Progress, length: Size, learned_by: Int) -> List<Entry> {
  claim if length > 0 and result.is_empty() {
    every word in words { reason_for(word, so_far, learned_by) is none }
  }

  var list = List<Entry>()
  top_up(edit list, :missed, words, so_far, length, learned_by)
  top_up(edit list, :check, words, so_far, length, learned_by)
  top_up(edit list, :new, words, so_far, length, learned_by)
  list
}

// Gives the free places to the words that are waiting for this reason.
fn top_up(
  edit list: List<Entry>,
  reason: Reason,
  words: [Word],
  so_far: Progress,
  length: Size,
  learned_by: Int,
) {
  proved require list.size <= length
  proved require every entry in list {
    entry.reason != reason and reason_for(entry.word, so_far, learned_by) == entry.reason
  }

  spec kept = old list
  claim kept.size <= list.size <= length
  claim every i in 0..kept.size { list[i] == kept[i] }
  claim every i in kept.size..list.size { list[i].reason == reason and words.has(list[i].word) }
  claim every entry in list { reason_for(entry.word, so_far, learned_by) == entry.reason }
  claim if words.all_distinct(word => word.key()) and kept.all_distinct(entry => entry.word.key()) {
    list.all_distinct(entry => entry.word.key())
  }

  claim list.size == length or every word in words {
    if reason_for(word, so_far, learned_by) == reason { is_listed(list, word) }
  }

  for at, word in words {
    invariant every i in kept.size..list.size {
      any j in 0..at { list[i].word == words[j] }
    }

    if list.size == length { return }
    if reason_for(word, so_far, learned_by) == reason { list.push(Entry { word, reason }) }
  }
}

fn reason_for(word: Word, so_far: Progress, learned_by: Int) -> Reason? {
  match so_far.standing(word) {
    :missed => :missed
    :learned(number) if number <= learned_by => :check
    :untried => :new
    :learned(_) | :mastered => none
  }
}

spec fn is_listed(list: [Entry], word: Word) -> Bool {
  any entry in list { entry.word == word }
}
