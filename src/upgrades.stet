// The rows that earlier releases saved, and how each becomes one of today's.
part of state

pub Plan is store.Row {
  version = 2

  // No release gave a child two forms of one word, so they keep all of their own.
  fn upgrade(take old: PlanV1) -> Plan {
    Plan {
      list_length: old.list_length,
      own_words: first_of_each(old.own_words),
      before_start: old.before_start.map(form => typing.key(form)),
    }
  }
}

// Its `before_start` has each word's key as the first release worked it out.
data PlanV1 {
  list_length: ListLength? = none,
  own_words: List<Word> = [],
  before_start: List<Text> = [],
} where own_words.size <= max_own_words and has_no_repeated_form(own_words)

pub PlanV1 is store.Row
