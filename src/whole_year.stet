// Proofs about all of a child's lists together, whatever was ticked, and however the teacher
// changed the words and the settings between them. None of this runs.
import ./choosing_spec {
  entries_of, is_due, is_passed_over, labeled, list_called_for, suits, words_called_for,
}
import ./history { standing_goes_by_key, standing_in }
import ./progress { Mark }
import ./spelling { Word, spec_key }
import ./state { Plan }

// The words and settings that the child had when a list was marked.
pub data Setup { words: List<Word>, length: Size, check_gap: Size, kept_places: Size }

// `State.rules` asks this of each list as it's saved.
spec fn each_list_was_set(history: [List<Mark>], setups: [Setup]) -> Bool {
  setups.size == history.size and every n, setup in setups {
    setup.words.all_distinct(word => spec_key(word))
      and entries_of(history[n]) == list_called_for(
        history[..n],
        setup.words,
        setup.length,
        setup.check_gap,
        setup.kept_places,
      )
  }
}

pub proof fn a_passed_check_never_comes_back(
  history: [List<Mark>],
  setups: [Setup],
  earlier: Int,
  later: Int,
) {
  require each_list_was_set(history, setups), 0 <= earlier < later < history.size
  claim every passed in history[earlier] {
    if passed.is_right and passed.reason is :check {
      every mark in history[later] { spec_key(mark.word) != spec_key(passed.word) }
    }
  }

  every_list_is_sound(history, setups)
  prove every passed in history[earlier] {
    if passed.is_right and passed.reason is :check {
      standing_in(history[..later], passed.word) is :mastered
    }
  } by {
    stays_mastered(history, earlier, later, passed)
  }
}

// This doesn't trust the reason that a word was listed for.
pub proof fn a_mastered_word_was_right_in_two_lists(
  history: [List<Mark>],
  setups: [Setup],
  word: Word,
) {
  require each_list_was_set(history, setups)
  claim if standing_in(history, word) is :mastered { times_right(history, word) >= 2 }

  every_list_is_sound(history, setups)
  standing_was_earned(history, history.size, word)
}

pub proof fn a_mastered_word_was_right_at_a_check(history: [List<Mark>], word: Word) {
  claim if standing_in(history, word) is :mastered { checks_passed(history, word) >= 1 }

  if history.size > 0 {
    a_mastered_word_was_right_at_a_check(history[..history.size - 1], word)
  }
}

// However many lists go by without it, a check that was put off is still due.
pub proof fn a_put_off_check_is_still_due(
  history: [List<Mark>],
  since: Int,
  check_gap: Size,
  word: Word,
) {
  require 0 <= since <= history.size, is_due(history[..since], word, check_gap)
  require every n in since..history.size {
    every mark in history[n] { spec_key(mark.word) != spec_key(word) }
  }

  claim is_due(history, word, check_gap)

  if since < history.size {
    a_put_off_check_is_still_due(history, since + 1, check_gap, word)
  }
}

// This holds whatever is in the plan.
pub proof fn a_passed_over_word_is_on_no_list(
  history: [List<Mark>],
  class_words: [Word],
  plan: Plan,
  length: Size,
  check_gap: Size,
  kept_places: Size,
  word: Word,
) {
  require is_passed_over(history, plan, word)

  spec open = list_called_for(
    history,
    words_called_for(history, class_words, plan),
    length,
    check_gap,
    kept_places,
  )
  claim every entry in open { spec_key(entry.word) != spec_key(word) }
  claim every marks in history {
    every mark in marks { spec_key(mark.word) != spec_key(word) }
  }

  untried_has_no_mark(history, word)
  prove every other in words_called_for(history, class_words, plan) {
    spec_key(other) != spec_key(word)
  } by {
    standing_goes_by_key(history, other, word)
  }
}

spec fn times_right(history: [List<Mark>], word: Word) -> Int {
  history.count(marks => marks.any(mark => mark.is_right and spec_key(mark.word) == spec_key(word)))
}

spec fn checks_passed(history: [List<Mark>], word: Word) -> Int {
  history.count(
    marks => marks.any(
      mark => mark.is_right and mark.reason is :check and spec_key(mark.word) == spec_key(word)
    )
  )
}

// ## Lemmas

spec fn is_sound(earlier: [List<Mark>], marks: [Mark]) -> Bool {
  marks.all_distinct(mark => spec_key(mark.word))
    and every mark in marks { suits(mark.reason, standing_in(earlier, mark.word)) }
}

spec fn are_sound(history: [List<Mark>]) -> Bool {
  every n in 0..history.size { is_sound(history[..n], history[n]) }
}

proof fn a_set_list_is_sound(earlier: [List<Mark>], marks: [Mark], setup: Setup) {
  require setup.words.all_distinct(word => spec_key(word))
  require entries_of(marks)
    == list_called_for(earlier, setup.words, setup.length, setup.check_gap, setup.kept_places)
  claim is_sound(earlier, marks)

  no_word_is_called_for_twice(
    earlier, setup.words, setup.length, setup.check_gap, setup.kept_places,
  )
  prove every i in 0..marks.size { entries_of(marks)[i].word == marks[i].word }
}

proof fn no_word_is_called_for_twice(
  history: [List<Mark>],
  words: [Word],
  length: Size,
  check_gap: Size,
  kept_places: Size,
) {
  require words.all_distinct(word => spec_key(word))
  claim list_called_for(history, words, length, check_gap, kept_places)
    .all_distinct(entry => spec_key(entry.word))

  spec missed = labeled(words.filter(word => standing_in(history, word) is :missed), :missed)
  spec due = labeled(words.filter(word => is_due(history, word, check_gap)), :check)
  spec untried = labeled(words.filter(word => standing_in(history, word) is :untried), :new)
  spec learned = labeled(words.filter(word => standing_in(history, word) is :learned(_)), :check)
  prove every a: Word {
    every b: Word {
      if spec_key(a) == spec_key(b) { standing_in(history, a) == standing_in(history, b) }
    }
  } by {
    standing_goes_by_key(history, a, b)
  }

  prove missed.all_distinct(entry => spec_key(entry.word))
  prove due.all_distinct(entry => spec_key(entry.word))
  prove untried.all_distinct(entry => spec_key(entry.word))
  prove learned.all_distinct(entry => spec_key(entry.word))
  prove (missed + due).all_distinct(entry => spec_key(entry.word))
  prove (missed + due + untried).all_distinct(entry => spec_key(entry.word))
}

proof fn every_list_is_sound(history: [List<Mark>], setups: [Setup]) {
  require each_list_was_set(history, setups)
  claim are_sound(history)

  prove every n in 0..history.size { is_sound(history[..n], history[n]) } by {
    a_set_list_is_sound(history[..n], history[n], setups[n])
  }
}

proof fn stays_mastered(history: [List<Mark>], earlier: Int, later: Int, passed: Mark) {
  require are_sound(history), 0 <= earlier < later <= history.size
  require history[earlier].has(passed), passed.is_right, passed.reason is :check
  claim standing_in(history[..later], passed.word) is :mastered

  if later > earlier + 1 { stays_mastered(history, earlier, later - 1, passed) }
}

proof fn standing_was_earned(history: [List<Mark>], n: Int, word: Word) {
  require are_sound(history), 0 <= n <= history.size
  claim if standing_in(history[..n], word) is :learned(_) { times_right(history[..n], word) >= 1 }
  claim if standing_in(history[..n], word) is :mastered { times_right(history[..n], word) >= 2 }

  if n > 0 { standing_was_earned(history, n - 1, word) }
}

proof fn untried_has_no_mark(history: [List<Mark>], word: Word) {
  require standing_in(history, word) is :untried
  claim every marks in history {
    every mark in marks { spec_key(mark.word) != spec_key(word) }
  }

  if history.size > 0 { untried_has_no_mark(history[..history.size - 1], word) }
}
