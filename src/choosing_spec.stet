// Which list a child should get, said plainly. This is for claims, and none of it runs.
// A `history` has the marks of each of the child's lists, from the first on.
import ./choosing { Entry }
import ./history { standing_in }
import ./progress { Mark, Reason, Standing }
import ./spelling { Word, spec_key }
import ./state { Plan }

// The words that a child has, in the order in which they take places within each kind.
pub spec fn words_called_for(history: [List<Mark>], class_words: [Word], plan: Plan) -> [Word] {
  plan.own_words
    + class_words.filter(word => not is_own(plan, word) and not is_passed_over(history, plan, word))
}

pub spec fn is_passed_over(history: [List<Mark>], plan: Plan, word: Word) -> Bool {
  is_before_start(plan, word) and standing_in(history, word) is :untried and not is_own(plan, word)
}

// Whether the class's words before this position are passed over if they're untested and aren't the
// child's own, and no others are.
pub spec fn starts_at(history: [List<Mark>], class_words: [Word], plan: Plan, start: Int) -> Bool {
  opaque

  every at, word in class_words {
    is_passed_over(history, plan, word)
      == (at < start and standing_in(history, word) is :untried and not is_own(plan, word))
  }
}

spec fn is_before_start(plan: Plan, word: Word) -> Bool {
  spec_key(word) is some(key) and plan.before_start.has(key)
}

pub spec fn has_more_to_learn(history: [List<Mark>], class_words: [Word], plan: Plan) -> Bool {
  any word in words_called_for(history, class_words, plan) {
    standing_in(history, word) != :mastered
  }
}

pub spec fn is_own(plan: Plan, word: Word) -> Bool {
  any own in plan.own_words { spec_key(own) == spec_key(word) }
}

pub spec fn list_called_for(
  history: [List<Mark>],
  words: [Word],
  length: Size,
  check_gap: Int,
  kept_places: Size,
) -> [Entry] {
  missed = words.filter(word => standing_in(history, word) is :missed)
  due = words.filter(word => is_due(history, word, check_gap))
  untried = words.filter(word => standing_in(history, word) is :untried)
  room = max(0, length - missed.size - places_kept(history, words, length, kept_places))
  waiting =
    labeled(missed, :missed) + labeled(due, :check).first_items(room) + labeled(untried, :new)
  if not waiting.is_empty() { return waiting.first_items(length) }

  learned = words.filter(word => standing_in(history, word) is :learned(_))
  labeled(learned, :check).first_items(length)
}

// How many places this child's list keeps for new words, if their class keeps `kept_places`.
pub spec fn places_kept(
  history: [List<Mark>],
  words: [Word],
  length: Size,
  kept_places: Size,
) -> Int {
  untried = words.filter(word => standing_in(history, word) is :untried)
  min(kept_places, min(length / 2, untried.size))
}

// This spells out the rule as it was before a class could keep places.
pub proof fn keeping_no_places_changes_nothing(
  history: [List<Mark>],
  words: [Word],
  length: Size,
  check_gap: Int,
) {
  spec missed = labeled(words.filter(word => standing_in(history, word) is :missed), :missed)
  spec due = labeled(words.filter(word => is_due(history, word, check_gap)), :check)
  spec untried = labeled(words.filter(word => standing_in(history, word) is :untried), :new)
  spec learned = labeled(words.filter(word => standing_in(history, word) is :learned(_)), :check)
  spec waiting = missed + due + untried
  claim list_called_for(history, words, length, check_gap, 0)
    == (if waiting.is_empty() { learned } else { waiting }).first_items(length)
}

// A child gets as many words as they would have, and only checks give up their places.
pub proof fn keeping_places_only_puts_off_checks(
  history: [List<Mark>],
  words: [Word],
  length: Size,
  check_gap: Int,
  kept_places: Size,
) {
  spec usual = list_called_for(history, words, length, check_gap, 0)
  spec list = list_called_for(history, words, length, check_gap, kept_places)
  claim list.size == usual.size
  claim every entry in usual { entry.reason is :check or list.has(entry) }

  // No check gives up a place in the first half, however many places the class keeps.
  claim every i in 0..list.size { 2 * i >= length or list[i] == usual[i] }
}

pub spec fn labeled(words: [Word], reason: Reason) -> [Entry] {
  words.map(word => Entry { word, reason })
}

pub spec fn is_due(history: [List<Mark>], word: Word, check_gap: Int) -> Bool {
  standing_in(history, word) is :learned(number) and number + check_gap <= history.size + 1
}

pub spec fn is_waiting(history: [List<Mark>], word: Word, check_gap: Int) -> Bool {
  standing_in(history, word) is :missed | :untried or is_due(history, word, check_gap)
}

pub spec fn suits(reason: Reason, standing: Standing) -> Bool {
  (reason, standing) is (:missed, :missed) | (:check, :learned(_)) | (:new, :untried)
}

pub spec fn entries_of(marks: [Mark]) -> [Entry] {
  marks.map(mark => Entry { word: mark.word, reason: mark.reason })
}
