// Works out a child's list again, for `State.rules`. It calls nothing in choosing.stet or
// progress.stet, so a slip there can't get a wrong list saved.
import ./choosing { Entry }
import ./choosing_spec {
  is_due, is_own, is_passed_over, labeled, list_called_for, words_called_for,
}
import ./history { standing_in, standing_with }
import ./progress { Mark, Standing }
import ./spelling { Word, keys_of, spec_key }
import ./state { Plan }

pub fn expected_words(earlier: [List<Mark>], class_words: [Word], plan: Plan) -> List<Word> {
  claim result == words_called_for(earlier, class_words, plan)

  if plan.own_words.is_empty() and plan.before_start.is_empty() { return class_words.list() }
  (tries, own, before_start) =
    (last_tries(earlier), keys_of(plan.own_words), Set.of(plan.before_start))
  var shared_words = List<Word>()
  for at, word in class_words {
    invariant shared_words == class_words[..at].filter(
      it => not is_own(plan, it) and not is_passed_over(earlier, plan, it)
    )

    key = word.key()
    if not own.has(key) and (tries.has(key) or not before_start.has(key)) {
      shared_words.push(word)
    }
  }

  plan.own_words + shared_words
}

pub fn expected_list(
  earlier: [List<Mark>],
  words: [Word],
  length: Size,
  check_gap: Size,
  kept_places: Size,
) -> List<Entry> {
  claim result == list_called_for(earlier, words, length, check_gap, kept_places)

  tries = last_tries(earlier)
  var missed = List<Entry>(), due = List<Entry>(), untried = List<Entry>(), learned = List<Entry>()
  for at, word in words {
    spec done = words[..at]

    invariant missed == labeled(done.filter(it => standing_in(earlier, it) is :missed), :missed)
    invariant due == labeled(done.filter(it => is_due(earlier, it, check_gap)), :check)
    invariant untried == labeled(done.filter(it => standing_in(earlier, it) is :untried), :new)
    invariant learned == labeled(done.filter(it => standing_in(earlier, it) is :learned(_)), :check)

    match tries.get(word.key()) {
      none => untried.push(Entry { word, reason: :new })
      some(last) if not last.is_right => missed.push(Entry { word, reason: :missed })
      some(last) if last.was_check => {}
      some(last) => {
        learned.push(Entry { word, reason: :check })
        if earlier.size + 1 - last.number >= check_gap { due.push(Entry { word, reason: :check }) }
      }
    }
  }

  kept = min(min(kept_places, untried.size), length / 2)
  due.truncate(max(0, length - kept - missed.size))
  var list = missed + due + untried
  if list.is_empty() { list = learned }
  list.truncate(length)
  list
}

data Try { number: Int, is_right: Bool, was_check: Bool }

// By the word's key. No try counts after a check that was passed.
fn last_tries(lists: [List<Mark>]) -> Map<Text, Try> {
  claim every word: Word {
    if spec_key(word) is some(key) { standing_after(result.get(key)) == standing_in(lists, word) }
  }

  var tries = Map<Text, Try>()
  for index, marks in lists {
    invariant every word: Word {
      if spec_key(word) is some(key) {
        standing_after(tries.get(key)) == standing_in(lists[..index], word)
      }
    }

    for at, mark in marks {
      invariant every word: Word {
        if spec_key(word) is some(key) {
          standing_after(tries.get(key))
            == standing_with(standing_in(lists[..index], word), marks[..at], index + 1, key)
        }
      }

      tested = mark.word.key()
      prove spec_key(mark.word) == tested
      prove marks[..at + 1][..at] == marks[..at]
      if tries.get(tested) is some(Try { is_right: true, was_check: true, .. }) { continue }
      tries[tested] = Try {
        number: index + 1,
        is_right: mark.is_right,
        was_check: mark.reason is :check,
      }
    }

    prove lists[..index + 1][..index] == lists[..index] and marks[..marks.size] == marks
  }

  tries
}

spec fn standing_after(last: Try?) -> Standing {
  match last {
    none => :untried
    some(Try { is_right: false, .. }) => :missed
    some(Try { was_check: true, .. }) => :mastered
    some(Try { number, .. }) => :learned(number)
  }
}
