// A made-up class, some weeks into its year, for a teacher to try things on.
import random
import server/backend { Staff, Tx }
import server/private_rows { Private }
import ./planning { Entry }
import ./progress { Mark }
import ./spelling { Word }
import ./state { Child, ChildName, Class, MarkedList, Settings, State, YearWords }
import ./word_entry
import ./workbook { Workbook }

const words_text: Str = embed "sample_words.txt"
const settings = Settings { name: "Sample class", list_length: 10 }
const day = 24h

// `skill` is the chance, in percent, that they spell a short new word correctly.
table SampleChild | full_name: ChildName | skill: Int | lists: Int | days_since_test: Int {
  amara           | "Amara Okafor"       | 98         | 8          | 2
  ben             | "Ben Carter"         | 74         | 8          | 3
  chloe           | "Chloe Martin"       | 88         | 7          | 8
  dev             | "Dev Patel"          | 93         | 8          | 1
  elsa            | "Elsa Lindqvist"     | 80         | 6          | 16
  finn            | "Finn Murphy"        | 66         | 8          | 2
  hana            | "Hana Sato"          | 95         | 8          | 4
  mateo           | "Mateo Ruiz"         | 84         | 7          | 7
}

// Returns the new class's id.
export mutation load(_: Staff, edit db: State, edit tx: Tx) -> Text {
  (class_id, words) = (tx.new_id(), word_entry.read_words(words_text))
  db.classes.insert(class_id, Class { teacher_id: tx.user_id, settings })
  db.words.put(class_id, YearWords { in_order: words })
  for sample in SampleChild.all {
    (id, book) = (tx.new_id(), play_weeks(sample, words, tx.user_id, tx.now))
    db.children.insert(id, Private(class_id, Child {
      name: sample.full_name,
      added_at: book.started_at,
    }))

    for index, list in book.lists { db.lists.insert((id, index + 1), Private(id, list)) }
  }

  class_id
}

fn play_weeks(sample: SampleChild, words: [Word], teacher_id: Str, now: Moment) -> Workbook {
  started_at = now - day * (sample.lists * 7 + sample.days_since_test)
  var book = Workbook { settings, words: words.list(), lists: [], started_at }
  var luck = random.new(sample.skill)
  for week in 1..=sample.lists {
    marks = book.open_list().map(entry => Mark {
      word: entry.word,
      reason: entry.reason,
      is_right: luck.below(100) < chance(sample.skill, entry),
    })

    book.lists.push(MarkedList {
      marks,
      marked_by: teacher_id,
      marked_at: started_at + day * (week * 7),
    })
  }

  book
}

// Long words are harder, and one that has been learned is easier.
fn chance(skill: Int, entry: Entry) -> Int {
  skill - 7 * max(0, entry.word.spelling.size - 6) + (if entry.reason is :check { 12 } else { 0 })
}
