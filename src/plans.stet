// A child's own plan, which their teacher sets.
import calls { Edit }
import server/backend { Tx, User }
import server/private_rows { Private }
import ./access
import ./choosing
import ./choosing_spec
import ./history
import ./passing_over
import ./progress { Progress }
import ./spelling { keys_of }
import ./state { Plan, State, max_own_words }
import ./state_spec {
  class_words_for, history_of, lists_marked, is_passed_over_for, is_started_at, only_changes_record,
  plan_of, right_weeks_follow_lists, runs_class_of, same_lists_same_history, weeks_follow_lists,
}
import ./word_entry
import ./words

pub type ListLength = state.ListLength
pub type Word = spelling.Word

pub data PlanDetails {
  class_length: ListLength,
  own_length: ListLength?,
  class_words: List<Text>,
  passed_over: List<Text>,
  own_words: List<Word>,
}

// What became of the words in a paste.
pub data OwnAddition {
  added: List<Text> = [],
  already_own: List<Text> = [],
  mastered: List<Text> = [],
}

export query of_child(user: User, db: State, child_id: Text) -> PlanDetails {
  claim succeeds == runs_class_of(db, user, child_id)
  claim if succeeds {
    result.passed_over
      == class_words_for(db, child_id)
        .filter(word => is_passed_over_for(db, child_id, word))
        .map(word => Text(word.spelling))
  }

  pupil = access.pupil_to_manage(db, user, child_id)
  (plan, class_words) = (pupil.child.plan, access.words(db, user, pupil.class_id).for_children())
  passed_over = access.workbook_of(db, pupil).passed_over
  PlanDetails {
    class_length: access.class(db, user, pupil.class_id).settings.list_length,
    own_length: plan.list_length,
    class_words: class_words.map(word => Text(word.spelling)),
    passed_over: passed_over.map(word => Text(word.spelling)),
    own_words: plan.own_words,
  }
}

// With none, the child goes back to the class's length.
export mutation set_length(
  user: User,
  edit db: State,
  edit tx: Tx,
  child_id: Text,
  change: Edit<ListLength?>,
) -> ListLength? {
  claim only_changes_record(old db, db, child_id)
  claim if succeeds {
    runs_class_of(old db, user, child_id) and weeks_follow_lists(old db, db, tx.now)
  }

  claim if succeeds { plan_of(db, child_id)?.list_length == result }

  pupil = access.pupil_to_manage(db, user, child_id)
  list_length = change.over(pupil.child.plan.list_length)
  save(edit db, user, pupil, Plan { ..pupil.child.plan, list_length }, tx.now)
  list_length
}

export mutation start_at(user: User, edit db: State, edit tx: Tx, child_id: Text, first: Text) {
  claim only_changes_record(old db, db, child_id)
  claim if succeeds {
    runs_class_of(old db, user, child_id) and weeks_follow_lists(old db, db, tx.now)
  }

  claim if succeeds {
    any at, word in class_words_for(db, child_id) {
      word.spelling == first and is_started_at(db, child_id, at)
    }
  }

  pupil = access.pupil_to_manage(db, user, child_id)
  class_words = access.words(db, user, pupil.class_id).for_children()
  start = words.position(class_words, first)
  so_far = access.workbook_of(db, pupil).so_far()
  plan = passing_over.starting_at(start, class_words, pupil.child.plan, so_far)
  save(edit db, user, pupil, plan, tx.now)
  proof same_lists_same_history(old db, db)
  prove class_words_for(db, child_id) == class_words
  prove plan_of(db, child_id) == plan
  prove lists_marked(db, child_id) == so_far.lists_marked
  prove history_of(db, child_id, so_far.lists_marked) == so_far.history
  prove is_started_at(db, child_id, start)
}

export mutation add_words(
  user: User,
  edit db: State,
  edit tx: Tx,
  child_id: Text,
  text: Text,
) -> OwnAddition {
  claim only_changes_record(old db, db, child_id)
  claim if succeeds {
    runs_class_of(old db, user, child_id) and weeks_follow_lists(old db, db, tx.now)
  }

  pupil = access.pupil_to_manage(db, user, child_id)
  typed = word_entry.read_some_words(text)
  var own_words = copy pupil.child.plan.own_words
  addition = add_new(edit own_words, typed, access.workbook_of(db, pupil).so_far())
  if own_words.size > max_own_words {
    fail calls.invalid("A child can have up to {max_own_words} words of their own.", field: "text")
  }

  // allow(slow-guard): it looks for repeats among at most 100 words
  save(edit db, user, pupil, Plan { ..pupil.child.plan, own_words }, tx.now)
  addition
}

fn add_new(edit own_words: List<Word>, typed: [Word], so_far: Progress) -> OwnAddition {
  var keys = keys_of(own_words), addition = OwnAddition {}
  for word in typed {
    key = word.key()
    if keys.has(key) {
      addition.already_own.push(word.spelling)
    } else if so_far.standing(word) is :mastered {
      addition.mastered.push(word.spelling)
    } else {
      _ = keys.add(key)
      addition.added.push(word.spelling)
      own_words.push(word)
    }
  }

  addition
}

export mutation remove_word(
  user: User,
  edit db: State,
  edit tx: Tx,
  child_id: Text,
  unwanted: Text,
) {
  claim only_changes_record(old db, db, child_id)
  claim if succeeds {
    runs_class_of(old db, user, child_id) and weeks_follow_lists(old db, db, tx.now)
  }

  pupil = access.pupil_to_manage(db, user, child_id)
  own_words = pupil.child.plan.own_words.filter(word => word.spelling != unwanted)

  // allow(slow-guard): it looks for repeats among at most 100 words
  save(edit db, user, pupil, Plan { ..pupil.child.plan, own_words }, tx.now)
}

fn save(edit db: State, user: User, pupil: access.Pupil, plan: Plan, now: Moment) {
  proved require pupil.is_saved_in(db)
  claim only_changes_record(old db, db, pupil.id)
  claim if succeeds {
    plan_of(db, pupil.id) == plan and weeks_follow_lists(old db, db, now)
  }

  class_words = access.words(db, user, pupil.class_id).for_children()
  child = access.workbook_of(db, pupil).replan(pupil.child, plan, class_words, now)
  db.children.put(pupil.id, Private(pupil.class_id, child))
  proof right_weeks_follow_lists(old db, db, now)
}
