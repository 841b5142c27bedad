// A made-up class, some weeks into its year, for a teacher to try things on.
part sample_proofs

import random
import server/backend { Staff, Tx }
import server/private_rows { Private }
import ./choosing { Entry }
import ./choosing_spec { entries_of, list_called_for }
import ./old_words { first_of_each }
import ./progress { Mark }
import ./spelling { Word }
import ./state { Child, ChildName, Class, MarkedList, Plan, Settings, State, YearWords }
import ./state_spec {
  class_words_for, history_of, marked_list, plan_of, settings_for, was_set, words_for,
}
import ./word_entry
import ./workbook { Workbook }

const words_text: Str = embed "sample_words.txt"
const settings = Settings { name: "Sample class", list_length: 10 }
const day = 24h

// `skill` is the chance, in percent, that they spell a short new word correctly.
table SampleChild | full_name: ChildName | skill: Int | lists: Int | days_since_test: Int {
  amara           | "Amara Okafor"       | 98         | 8          | 2
  ben             | "Ben Carter"         | 74         | 8          | 3
  chloe           | "Chloe Martin"       | 88         | 7          | 8
  dev             | "Dev Patel"          | 93         | 8          | 1
  elsa            | "Elsa Lindqvist"     | 80         | 6          | 16
  finn            | "Finn Murphy"        | 66         | 8          | 2
  hana            | "Hana Sato"          | 95         | 8          | 4
  mateo           | "Mateo Ruiz"         | 84         | 7          | 7
}

// Returns the new class's id.
export mutation load(_: Staff, edit db: State, edit tx: Tx) -> Text {
  (class_id, words) = (tx.new_id(), first_of_each(word_entry.read_words(words_text)))
  db.classes.insert(class_id, Class { teacher_id: tx.user_id, settings })
  db.words.put(class_id, YearWords { in_order: words })
  for sample in SampleChild.all {
    invariant adds_only_set_lists(old db, db)

    spec before = db
    (id, book) = (tx.new_id(), play_weeks(sample, words, tx.user_id, tx.now))
    db.children.insert(id, Private(class_id, Child {
      name: sample.full_name,
      added_at: book.started_at,
    }))

    proof set_lists_stay_set(before, db)
    save_lists(edit db, id, book)
  }

  class_id
}

fn save_lists(edit db: State, id: Str, book: Workbook) {
  proved require settings_for(db, id) == book.settings and class_words_for(db, id) == book.words
  proved require plan_of(db, id) == Plan {}
  proved require has_the_lists_called_for(book)
  claim only_adds_lists(old db, db) and adds_only_set_lists(old db, db)
  claim every key: (Text, Int) {
    key.0 == id or identical(db.lists.row(key), (old db).lists.row(key))
  }

  claim every key: (Text, Int) {
    if was_set(old db, key.0, key.1) { was_set(db, key.0, key.1) }
  }

  for index, list in book.lists {
    invariant only_adds_lists(old db, db)
    invariant every done in 0..index { marked_list(db, id, done + 1) == book.lists[done] }
    invariant every key: (Text, Int) {
      (key.0 == id and 1 <= key.1 <= index) or identical(db.lists.row(key), (old db).lists.row(key))
    }

    db.lists.insert((id, index + 1), Private(id, list))
  }

  proof set_lists_stay_set(old db, db)
  prove every number in 1..=book.lists.size { was_set(db, id, number) } by {
    prove every past in 1..=number { marked_list(db, id, past) == book.lists[past - 1] }
    prove history_of(db, id, number - 1) == book.history()[..number - 1]
    prove words_for(db, id, number - 1) == book.words
  }
}

fn play_weeks(sample: SampleChild, words: [Word], teacher_id: Str, now: Moment) -> Workbook {
  claim result.settings == settings and result.words == words and has_the_lists_called_for(result)

  started_at = now - day * (sample.lists * 7 + sample.days_since_test)
  var book = Workbook { settings, words: words.list(), lists: [], started_at }
  var luck = random.new(sample.skill)
  for week in 1..=sample.lists {
    invariant book.settings == settings and book.words == words and has_the_lists_called_for(book)

    spec before = book
    marks = book.open_list().map(entry => Mark {
      word: entry.word,
      reason: entry.reason,
      is_right: luck.below(100) < chance(sample.skill, entry),
    })

    if marks.is_empty() { panic("the sample has enough words") }
    book.lists.push(MarkedList {
      marks,
      marked_by: teacher_id,
      marked_at: started_at + day * (week * 7),
    })

    prove every n in 0..book.lists.size { book.history()[..n] == before.history()[..n] }
  }

  book
}

// Long words are harder, and one that has been learned is easier.
fn chance(skill: Int, entry: Entry) -> Int {
  skill - 7 * max(0, entry.word.spelling.size - 6) + (if entry.reason is :check { 12 } else { 0 })
}
