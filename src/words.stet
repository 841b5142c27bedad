// The year's words of a class, in the order in which children meet them.
part words_proofs

import calls { Edit }
import server/backend { Tx, User }
import server/private_rows { Private }
import ./access
import ./choosing_spec { has_more_to_learn }
import ./history { standing_goes_by_key, standing_in }
import ./old_words { has_no_repeated_form }
import ./passing_over { Correction, Revision, carried_over }
import ./spelling { keys_of, spec_key }
import ./state { Child, State, YearWords, max_words }
import ./state_spec {
  Id, has_list, has_right_week, record_of, right_weeks_follow_lists, same_lists_same_history,
  history_of, lists_marked, plan_of, runs_class, weeks_follow_lists, words_of,
}
import ./word_entry
import ./workbook

pub type Word = spelling.Word

// `skipped` has the words that the class already had.
pub data Addition { added: List<Text> = [], skipped: List<Text> = [] }

export query list(user: User, db: State, class_id: Text) -> List<Word> {
  claim succeeds == runs_class(db, user, class_id)

  access.words(db, user, class_id).in_order
}

export mutation add(
  user: User,
  edit db: State,
  edit tx: Tx,
  class_id: Text,
  text: Text,
) -> Addition {
  claim if succeeds { weeks_follow_lists(old db, db, tx.now) }

  var words = access.words(db, user, class_id).in_order
  addition = add_new(edit words, word_entry.read_some_words(text))
  save(edit db, user, class_id, checked(words), tx.now)
  addition
}

fn add_new(edit words: List<Word>, typed: [Word]) -> Addition {
  var keys = keys_of(words), addition = Addition {}
  for word in typed {
    if keys.add(word.key()) {
      addition.added.push(word.spelling)
      words.push(word)
    } else {
      addition.skipped.push(word.spelling)
    }
  }

  addition
}

export mutation update(
  user: User,
  edit db: State,
  edit tx: Tx,
  class_id: Text,
  old_spelling: Text,
  change: Edit<Word>,
) -> Word {
  claim if succeeds { weeks_follow_lists(old db, db, tx.now) }

  var words = access.words(db, user, class_id).in_order
  at = position(words, old_spelling)
  word = after_edit(words[at], change.over(words[at]))
  if word.key() != words[at].key() and keys_of(words).has(word.key()) { fail repeated() }
  correction = Correction { was: words[at], now: word }
  words[at] = word
  save(edit db, user, class_id, checked(words), tx.now, correction: correction)
  word
}

fn after_edit(saved: Word, typed: Word) -> Word {
  word =
    word_entry.tidy_word(typed.spelling, typed.sentence) else fail calls.invalid("Enter a word.")

  // Tidying a spelling that the teacher left alone could make it a repeat of its other form.
  if typed.spelling == saved.spelling { Word { ..word, spelling: saved.spelling } } else { word }
}

// With no `before`, the word goes to the end.
export mutation move(
  user: User,
  edit db: State,
  edit tx: Tx,
  class_id: Text,
  moved: Text,
  before: Text?,
) {
  claim if succeeds { weeks_follow_lists(old db, db, tx.now) }

  var words = access.words(db, user, class_id).in_order
  if before == moved { return }
  word = words.remove(position(words, moved))
  words.insert(if before is some(next) { position(words, next) } else { words.size }, word)
  save(edit db, user, class_id, checked(words), tx.now)
}

export mutation remove(
  user: User,
  edit db: State,
  edit tx: Tx,
  class_id: Text,
  spellings: List<Text>,
) {
  claim if succeeds { weeks_follow_lists(old db, db, tx.now) }

  var words = access.words(db, user, class_id).in_order
  unwanted = Set.of(spellings)
  words.retain(word => not unwanted.has(word.spelling))
  save(edit db, user, class_id, checked(words), tx.now)
}

fn save(
  edit db: State,
  user: User,
  class_id: Str,
  take year: YearWords,
  now: Moment,
  correction: Correction? = none,
) {
  claim if succeeds { weeks_follow_lists(old db, db, now) }

  // Only a new word can give a child a list or alter their plan, so other changes needn't read the
  // class's marks.
  saved = access.words(db, user, class_id).for_children()
  revision = Revision { words: (copy year).for_children(), known: keys_of(saved), correction }
  has_new_word = not revision.words.all(word => revision.known.has(word.key()))
  if has_new_word {
    replan_children(edit db, user, class_id, revision, now)
  } else {
    proof known_words_give_no_list(db, class_id, saved, revision.words)
  }

  db.words.put(class_id, year)
  proof same_lists_same_history(old db, db)
  proof if has_new_word { right_weeks_follow_lists(old db, db, now) }
}

// Carries each child's plan over to the new words, and starts a week for those who gain a list.
fn replan_children(edit db: State, user: User, class_id: Str, revision: Revision, now: Moment) {
  spec words = revision.words
  claim identical(db, State { ..old db, children: db.children })
  claim every id: Id {
    db.children.row(id)?.owner == (old db).children.row(id)?.owner
  }

  claim if succeeds {
    every id: Id {
      if (old db).children.row(id)?.owner == class_id {
        is_ready(old db, db, id, words, now)
      } else {
        identical(db.children.row(id), (old db).children.row(id))
      }
    }
  }

  // The new records are made one at a time, since the largest plans wouldn't all fit in a request's
  // memory again.
  (original, pupils) = (copy db, access.pupils_in(db, user, class_id))
  for at, pupil in pupils {
    invariant every id: Id {
      db.children.row(id)?.owner == (old db).children.row(id)?.owner
    }

    invariant every done in 0..at { is_ready(old db, db, pupils[done].id, words, now) }
    invariant every id: Id {
      identical(db.children.row(id), (old db).children.row(id))
        or ((old db).children.row(id)?.owner == class_id and is_ready(old db, db, id, words, now))
    }

    spec before = db
    child = replanned(original, pupil, revision, now)
    prove has_right_week(old db, pupil.id, child, words, now)
    if child != pupil.child { db.children.put(pupil.id, Private(class_id, child)) }
    prove is_ready(old db, db, pupil.id, words, now)
    prove every id: Id {
      id == pupil.id or identical(record_of(db, id), record_of(before, id))
    }
  }
}

fn replanned(db: State, pupil: access.Pupil, revision: Revision, now: Moment) -> Child {
  claim if pupil.is_saved_in(db) { has_right_week(db, pupil.id, result, revision.words, now) }

  book = access.workbook_of(db, pupil)
  book.replan(pupil.child, carried_over(pupil.child.plan, book, revision), revision.words, now)
}

pub fn position(words: [Word], wanted: Str) -> Int {
  words.find_where(word => word.spelling == wanted)
    else fail calls.invalid("That word has just been changed or removed.")
}

fn checked(take words: List<Word>) -> YearWords {
  if words.size > max_words {
    fail calls.invalid("A class can have up to {max_words.with_commas()} words.")
  }

  if not has_no_repeated_form(words) { fail repeated() }
  YearWords { in_order: words }
}

fn repeated() -> calls.CallError { calls.invalid("The class already has that word.") }
