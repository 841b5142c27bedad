// What it takes to prove that a change to the words starts a week for just the right children.
part of words

spec fn gains_list(db: State, child_id: Id, class_id: Str, words: [Word]) -> Bool {
  count = lists_marked(db, child_id)
  db.children.row(child_id)?.owner == class_id
    and not has_list(db, child_id)
    and count <= Size.max_items()
    and plan_of(db, child_id) is some(plan)
    and has_more_to_learn(history_of(db, child_id, count), words, plan)
}

spec fn is_ready(before: State, after: State, child_id: Id, words: [Word], now: Moment) -> Bool {
  record_of(after, child_id) is some(child) and has_right_week(before, child_id, child, words, now)
}

proof fn known_words_give_no_list(db: State, class_id: Str, known: [Word], words: [Word]) {
  require known == words_of(db, class_id)
  require every word in words {
    any other in known { spec_key(other) == spec_key(word) }
  }

  claim every id: Id { not gains_list(db, id, class_id, words) } by {
    if lists_marked(db, id) <= Size.max_items() {
      history = history_of(db, id, lists_marked(db, id))
      prove every word in words {
        every other in known {
          if spec_key(other) == spec_key(word) {
            standing_in(history, other) == standing_in(history, word)
          }
        }
      } by {
        standing_goes_by_key(history, other, word)
      }
    }
  }
}
