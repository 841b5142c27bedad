import calls { Edit }
import test_tabs { css }
import server/backend
import server/private_rows { Private }
import server/scenarios { TestClient }
import ../share/typing { tidy }
import ./access
import ./helpers {
  Form, enroll, give_words, listed_words, mark_week, oaks_settings, seen_list, tess_with_old_class,
  written,
}
import ./lists
import ./main { play }
import ./overview
import ./plans
import ./progress { Mark, Reason }
import ./reports { Tally }
import ./spelling { Spelling }
import ./state { Child, Class, MarkedList, Plan, State, YearWords }
import ./words

const hyphenated: Spelling = "neces\u{ad}sary"

fn saved_words(teacher: TestClient, class_id: Str) -> List<Text> {
  teacher.send(Server.words.list(class_id)).map(word => Text(word.spelling))
}

fn tidied_list(reader: TestClient, child_id: Str) -> Text {
  tidy(listed_words(reader, child_id).join(", "))
}

test "a word isn't corrected to one that was saved with a soft hyphen" with scenarios {
  play(() => {
    (tess, oaks) = tess_with_old_class([hyphenated, "neccessary", "bee"])
    change = Edit.of(Word { spelling: "neccessary" }, Word { spelling: "necessary" })
    expect tess.send(Server.words.update(oaks, "neccessary", change)) fails e
      and e.message == "The class already has that word."
    expect saved_words(tess, oaks) == [hyphenated, "neccessary", "bee"]
  })
}

test "a word that was saved with a soft hyphen keeps its history when it's pasted again"
    with scenarios {
  pasted: Spelling = each(hyphenated, "necessary")
  play(() => {
    (tess, oaks) = tess_with_old_class([hyphenated, "ant", "bee"])
    (mia, leo) = (enroll(tess, oaks, "Mia"), enroll(tess, oaks, "Leo"))
    for _ in 0..2 { mark_week(tess, mia, missed: []) }
    past = tess.send(Server.lists.past(mia))
    give_words(tess, leo, "necessary")
    tess.send(Server.words.remove(oaks, [hyphenated]))
    _ = tess.send(Server.words.add(oaks, pasted))

    expect tess.send(Server.reports.of_child(mia)).tally
      == Tally { mastered: 3, learned: 0, missed: 0, untried: 0 }
    expect tidied_list(tess, mia) == "" and tess.send(Server.lists.past(mia)) == past
    expect tess.send(Server.reports.of_child(leo)).tally.untried == 3
    expect tidied_list(tess, leo) == "necessary, ant, bee"
  })
}

test "a class that has both forms of a word works, and lists it once" with scenarios, test_tabs {
  removed: Spelling = each(hyphenated, "necessary")
  play(() => {
    (tess, oaks) = tess_with_old_class([hyphenated, "ant", "necessary", "bee"])
    (mia, leo) = (enroll(tess, oaks, "Mia"), enroll(tess, oaks, "Leo"))
    expect tidied_list(tess, mia) == "necessary, ant, bee"
    for _ in 0..2 { mark_week(tess, mia, missed: []) }
    expect not tess.send(Server.overview.of_class(oaks)).children.any(child => child.has_own_plan)
    tess.send(Server.plans.start_at(leo, "ant"))

    change = Edit.of(Word { spelling: removed }, Word { spelling: removed, sentence: "It is." })
    _ = tess.send(Server.words.update(oaks, removed, change))
    expect tess.send(Server.words.add(oaks, "Necessary, cat")).added == ["cat"]
    tess.send(Server.words.move(oaks, "cat", "bee"))
    tab = tess.open_tab("/classes/{oaks}?tab=words")
    expect tab.count(css(".word-group .spelling")) == 5
    expect tidied_list(tess, mia) == "cat" and tidied_list(tess, leo) == "ant, cat, bee"

    tess.send(Server.words.remove(oaks, [removed]))
    expect saved_words(tess, oaks).count(word => tidy(word) == "necessary") == 1
    expect tidied_list(tess, mia) == "cat" and tidied_list(tess, leo) == "ant, cat, bee"
  })
}

test "a word that was saved untidy isn't added again, and a new sentence leaves its spelling"
    with scenarios {
  play(() => {
    (tess, oaks) = tess_with_old_class([hyphenated])
    saved = Word { spelling: hyphenated }
    expect tess.send(Server.words.add(oaks, "necessary")).added.is_empty()
    expect tess.send(Server.words.list(oaks)) == [saved]

    with_sentence = Word { ..saved, sentence: "It is." }
    _ = tess.send(Server.words.update(oaks, hyphenated, Edit.of(saved, with_sentence)))
    expect tess.send(Server.words.list(oaks)) == [with_sentence]
  })
}

test "an own word is one with a class word that was saved untidy" with scenarios {
  play(() => {
    (tess, oaks) = tess_with_old_class([hyphenated, "bee"])
    (mia, leo, pasted) =
      (enroll(tess, oaks, "Mia"), enroll(tess, oaks, "Leo"), "necessary\nBee: Buzz.")
    give_words(tess, mia, pasted)
    expect seen_list(tess, mia).value.entries.map(entry => entry.word)
      == [Word { spelling: "necessary" }, Word { spelling: "Bee", sentence: "Buzz." }]

    // Leo masters just the untidy word.
    for _ in 0..3 { mark_week(tess, leo, missed: ["bee"]) }
    expect tess.send(Server.plans.add_words(leo, pasted)).added == ["Bee"]
  })
}

// ## Whatever an earlier release may have saved

type Name = ant | bee
data Saved { name: Name, form: Form }

fn Saved.word(self) -> Word { Word { spelling: written(@name.name, @form) } }

// Each form had a history of its own, so any of them may have any marks.
test "no word is listed twice, or once it has passed a check in any form" (
  year: Set<Saved>,
  own: Saved?,
  history: List<List<(Saved, Reason, Bool)>>,
) {
  var db = State {}
  db.classes.insert("oaks", Class { teacher_id: "tess", settings: oaks_settings })
  db.words.insert("oaks", YearWords { in_order: year.keys().map(saved => saved.word()) })
  plan = Plan { own_words: if own is some(saved) { [saved.word()] } else { [] } }
  mia = Child { name: "Mia", parent_ids: ["ann"], added_at: Moment.epoch(), plan }
  db.children.insert("mia", Private("oaks", mia))
  for index, list in history {
    marks = list.map(((saved, reason, is_right)) => Mark { word: saved.word(), reason, is_right })
    marked = MarkedList { marks, marked_by: "ann", marked_at: Moment.epoch() }
    db.lists.insert(("mia", index + 1), Private("mia", marked))
  }

  book = access.workbook_of(db, access.pupil(db, backend.fake_user("ann"), "mia"))
  listed = book.open_list().map(entry => tidy(entry.word.spelling))
  passed = history.flatten().filter(((_, reason, is_right)) => is_right and reason is :check)
  for name in Name.all {
    expect listed.count(word => word == name.name)
      <= if passed.any(it => it.0.name == name) { 0 } else { 1 }
  }
}
