// Chooses which words a child has, and which of those are on their next list.
import ./choosing_spec {
  has_more_to_learn, is_due, is_passed_over, is_waiting, labeled, list_called_for, places_kept,
  suits, words_called_for,
}
import ./history { standing_in }
import ./progress { Progress, Reason, Standing }
import ./spelling { Word, keys_of }
import ./state { Plan }

pub data Entry { word: Word, reason: Reason }

// `words` is those that the child has, with their own first.
pub data Division { words: List<Word>, passed_over: List<Word> }

pub fn divide(take class_words: List<Word>, plan: Plan, so_far: Progress) -> Division {
  spec all = old class_words
  claim result.words == words_called_for(so_far.history, all, plan)
  claim if all.all_distinct(word => word.key()) { result.words.all_distinct(word => word.key()) }
  claim result.passed_over == all.filter(word => is_passed_over(so_far.history, plan, word))

  (own, before_start) = (keys_of(plan.own_words), Set.of(plan.before_start))
  var words = copy plan.own_words, passed_over = List<Word>()
  for at, word in take class_words {
    invariant words == words_called_for(so_far.history, all[..at], plan)
    invariant passed_over == all[..at].filter(it => is_passed_over(so_far.history, plan, it))

    key = word.key()
    if own.has(key) { continue }
    if before_start.has(key) and so_far.standing(word) is :untried {
      passed_over.push(word)
    } else {
      words.push(word)
    }
  }

  Division { words, passed_over }
}

// Whether `divide` would give them a word that they haven't mastered. A change to the class's words
// may ask this for every child, so it copies none.
pub fn has_words_left(class_words: [Word], plan: Plan, so_far: Progress) -> Bool {
  claim result == has_more_to_learn(so_far.history, class_words, plan)

  (own, before_start) = (keys_of(plan.own_words), Set.of(plan.before_start))
  not so_far.has_mastered(plan.own_words) or class_words.any(word => {
    (key, standing) = (word.key(), so_far.standing(word))
    standing != :mastered
      and not own.has(key)
      and not (standing is :untried and before_start.has(key))
  })
}

// `words` is the child's words, with their own first. Each kind takes its places in that order.
pub fn next_list(
  words: [Word],
  so_far: Progress,
  length: Size,
  check_gap: Size,
  kept_places: Size,
) -> List<Entry> {
  spec history = so_far.history
  spec kept = places_kept(history, words, length, kept_places)
  claim result.size <= length
  claim if words.all_distinct(word => word.key()) { result.all_distinct(entry => entry.word.key()) }
  claim every entry in result {
    words.has(entry.word) and standing_in(history, entry.word) != :mastered
  }

  // A missed word is only left out of a list that's full of other missed words.
  claim every word in words {
    if standing_in(history, word) is :missed and not is_listed(result, word) {
      result.size == length
        and every entry in result { standing_in(history, entry.word) is :missed }
    }
  }

  // A check that's due is only left out of a full list that has no new words but in kept places.
  claim every word in words {
    if is_due(history, word, check_gap) and not is_listed(result, word) {
      result.size == length
        and every i in 0..length - kept { standing_in(history, result[i].word) != :untried }
    }
  }

  // No check has a kept place.
  claim every i in length - kept..result.size { result[i].reason != :check }

  // A child is never left without a list while they have a word to master.
  claim if length > 0 and result.is_empty() {
    every word in words { standing_in(history, word) is :mastered }
  }

  // Each word is listed for its true reason, so only one that has been learned can be a check.
  claim every entry in result { suits(entry.reason, standing_in(history, entry.word)) }

  // A check only comes early if the child has nothing else to do.
  claim if any word in words { is_waiting(history, word, check_gap) } {
    every entry in result { is_waiting(history, entry.word, check_gap) }
  }

  // No place is left free while a word waits.
  claim result.size == length or every word in words {
    if is_waiting(history, word, check_gap) { is_listed(result, word) }
  }

  // Missed words are read out first and new ones last, and each kind is in the order of `words`.
  claim result == list_called_for(history, words, length, check_gap, kept_places)

  proof candidates_match(words, so_far, check_gap)
  list = fill(words, so_far, length, kept_places, learned_by: so_far.next_number() - check_gap)
  if not list.is_empty() { return list }

  // There's nothing to do while the last checks wait, so they're brought forward.
  fill(words, so_far, length, kept_places, learned_by: Int.max_value())
}

// A check is due for each word that was learned in the list `learned_by` or an earlier one.
fn fill(
  words: [Word],
  so_far: Progress,
  length: Size,
  kept_places: Size,
  learned_by: Int,
) -> List<Entry> {
  claim if length > 0 and result.is_empty() {
    every word in words {
      standing_in(so_far.history, word) is :mastered
        or (standing_in(so_far.history, word) is :learned(number) and number > learned_by)
    }
  }

  spec missed = candidates(:missed, words, so_far, learned_by)
  spec checks = candidates(:check, words, so_far, learned_by)
  spec untried = candidates(:new, words, so_far, learned_by)
  spec room = max(0, length - missed.size - min(kept_places, min(length / 2, untried.size)))
  claim result == (missed + checks.first_items(room) + untried).first_items(length)

  // A place is only kept if there's a new word to take it.
  var first_new = List<Entry>()
  top_up(edit first_new, :new, words, so_far, min(kept_places, length / 2), learned_by)

  // Checks make room for those, and missed words don't.
  var list = List<Entry>()
  top_up(edit list, :missed, words, so_far, length, learned_by)
  top_up(edit list, :check, words, so_far, max(list.size, length - first_new.size), learned_by)
  top_up(edit list, :new, words, so_far, length, learned_by)
  list
}

// Gives the free places to the words that are waiting for this reason.
fn top_up(
  edit list: List<Entry>,
  reason: Reason,
  words: [Word],
  so_far: Progress,
  length: Size,
  learned_by: Int,
) {
  proved require list.size <= length
  proved require every entry in list {
    entry.reason != reason and reason_for(entry.word, so_far, learned_by) == entry.reason
  }

  spec placed = old list
  claim placed.size <= list.size <= length
  claim every i in 0..placed.size { list[i] == placed[i] }
  claim every i in placed.size..list.size { list[i].reason == reason and words.has(list[i].word) }
  claim every entry in list { reason_for(entry.word, so_far, learned_by) == entry.reason }
  claim if words.all_distinct(word => word.key())
      and placed.all_distinct(entry => entry.word.key()) {
    list.all_distinct(entry => entry.word.key())
  }

  claim list == (placed + candidates(reason, words, so_far, learned_by)).first_items(length)

  claim list.size == length or every word in words {
    if reason_for(word, so_far, learned_by) == reason { is_listed(list, word) }
  }

  for at, word in words {
    invariant every i in placed.size..list.size {
      any j in 0..at { list[i].word == words[j] }
    }

    invariant list == placed + candidates(reason, words[..at], so_far, learned_by)

    if list.size == length { return }
    if reason_for(word, so_far, learned_by) == reason { list.push(Entry { word, reason }) }
  }
}

fn reason_for(word: Word, so_far: Progress, learned_by: Int) -> Reason? {
  match so_far.standing(word) {
    :missed => :missed
    :learned(number) if number <= learned_by => :check
    :untried => :new
    :learned(_) | :mastered => none
  }
}

spec fn is_listed(list: [Entry], word: Word) -> Bool {
  any entry in list { entry.word == word }
}

// All the words that are waiting for this reason, however few places there are.
spec fn candidates(reason: Reason, words: [Word], so_far: Progress, learned_by: Int) -> [Entry] {
  labeled(
    words.filter(word => is_for(reason, standing_in(so_far.history, word), learned_by)),
    reason,
  )
}

spec fn is_for(reason: Reason, standing: Standing, learned_by: Int) -> Bool {
  suits(reason, standing) and not (standing is :learned(number) and number > learned_by)
}

// The candidates of each `fill` are the words that `list_called_for` takes.
proof fn candidates_match(words: [Word], so_far: Progress, check_gap: Size) {
  spec history = so_far.history
  spec on_time = so_far.lists_marked + 1 - check_gap
  spec missed = labeled(words.filter(word => standing_in(history, word) is :missed), :missed)
  spec untried = labeled(words.filter(word => standing_in(history, word) is :untried), :new)
  claim candidates(:missed, words, so_far, on_time) == missed
  claim candidates(:new, words, so_far, on_time) == untried
  claim candidates(:check, words, so_far, on_time)
    == labeled(words.filter(word => is_due(history, word, check_gap)), :check)

  claim candidates(:missed, words, so_far, Int.max_value()) == missed
  claim candidates(:new, words, so_far, Int.max_value()) == untried
  claim candidates(:check, words, so_far, Int.max_value())
    == labeled(words.filter(word => standing_in(history, word) is :learned(_)), :check)
}
