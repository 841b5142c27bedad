// Keeps up which words a plan passes over. That's settled when a start is picked, and then carried
// over each time that the class's words change. Nothing else sets a plan's `before_start`.
import ./choosing_spec { is_own, starts_at }
import ./history { standing_in }
import ./progress { Progress }
import ./spelling { Word, keys_of }
import ./state { Plan }
import ./workbook { Workbook }

// An own word isn't passed over. One that was before they were given it stays noted, for if it's
// removed from their own.
pub fn starting_at(start: Int, class_words: [Word], plan: Plan, so_far: Progress) -> Plan {
  proved require 0 <= start < class_words.size and class_words.all_distinct(word => word.key())
  claim starts_at(so_far.history, class_words, result, start)

  (own, noted) = (keys_of(plan.own_words), Set.of(plan.before_start))
  var before_start = List<Text>()
  for at, word in class_words[..start] {
    invariant every key in before_start {
      any i in 0..at { class_words[i].key() == key }
    }

    invariant every i in 0..at {
      if standing_in(so_far.history, class_words[i]) is :untried
          and not is_own(plan, class_words[i]) {
        before_start.has(class_words[i].key())
      }
    }

    key = word.key()
    if so_far.standing(word) is :untried and (not own.has(key) or noted.has(key)) {
      before_start.push(key)
    }
  }

  Plan { ..plan, before_start }
}

// A change to a class's words.
pub data Revision {
  words: List<Word>,  // as the children will get them
  known: Set<Text>,   // the keys of the words that they replace
  correction: Correction?,
}

pub data Correction { was: Word, now: Word }

// A word that's new to the class isn't passed over, even if it was before it was removed. A
// correction takes the place of a word that was, unless it's one of the child's own.
pub fn carried_over(plan: Plan, book: Workbook, revision: Revision) -> Plan {
  claim identical(result, Plan { ..plan, before_start: result.before_start })

  // No change to the class's words leaves an own word to be passed over that wasn't already.
  claim every word in plan.own_words {
    if result.before_start.has(word.key()) {
      plan.before_start.has(word.key()) and revision.known.has(word.key())
    }
  }

  var before_start = plan.before_start.filter(key => revision.known.has(key))
  if revision.correction is some(Correction { was, now })
      and before_start.has(was.key())
      and book.so_far().standing(was) is :untried
      and not keys_of(plan.own_words).has(now.key()) {
    before_start.push(now.key())
  }

  Plan { ..plan, before_start }
}
