// When a child's test falls due. Days are counted from the scene's first, which is Monday, March 1.
import calls
import tasks
import test_tabs { css }
import server/scenarios { TestClient, kill, start }
import ./helpers {
  School, change_settings, day_number, days_later, enroll, give_length, give_words,
  list_changed_message, listed_words, mark_week, parent_of, race, respell, school, seen_list,
  signed_in, tess_with_class,
}
import ./lists
import ./main { play }
import ./overview
import ./plans
import ./steps { Animal, Step, take_step }
import ./words

// These are in the order in which the children were added.
fn test_days(teacher: TestClient, class_id: Str) -> List<Int> {
  teacher.send(Server.overview.of_class(class_id)).children.map(child => {
    week = teacher.send(Server.lists.this_week(child.id))
    expect (week.test_day, week.timing) == (child.test_day, child.timing)
    day_number(child.test_day)
  })
}

fn tests_overdue(teacher: TestClient, class_id: Str) -> Text {
  tab = teacher.open_tab("/classes/{class_id}")
  expect tab.texts(css(".stats dt"))[2] == "Tests overdue"
  figure = copy tab.texts(css(".stats dd"))[2]
  tab.close()
  figure
}

// On day 0, Mia masters every word, and Leo isn't tested. Returns the class's id, and Mia's.
fn class_where_mia_has_finished() -> (Text, Text) {
  (tess, oaks) = tess_with_class("ant, bee, cat")
  (mia, _) = (enroll(tess, oaks, "Mia"), enroll(tess, oaks, "Leo"))
  for _ in 0..2 { mark_week(tess, mia, missed: []) }
  expect listed_words(tess, mia).is_empty()
  (oaks, mia)
}

test "a first list has its full week, however late the words come" with scenarios, test_tabs {
  play(() => {
    (tess, oaks) = tess_with_class("")
    mia = enroll(tess, oaks, "Mia")
    _ = parent_of(tess, mia, "ann")
    _ = days_later(21).send(Server.words.add(oaks, "ant, bee, cat"))

    var today = 21
    for (next_day, status, overdue) in [
      (21, "Test on Mon, Mar 29", "0"),
      (26, "Test on Mon, Mar 29", "0"),
      (28, "Ready to test", "0"),
      (30, "Ready to test", "0"),
      (32, "Was due Mon, Mar 29", "1"),
    ] {
      teacher = days_later(next_day - today)
      today = next_day
      expect test_days(teacher, oaks) == [28]
      expect tests_overdue(teacher, oaks) == overdue

      tab = signed_in("ann").open_tab("/")
      expect tab.texts(css(".status")) == [status]
      tab.click("Open Mia's list")
      expect tab.texts(css(".status")) == [status]
      tab.close()
    }
  })
}

test "a new word starts a week for just the child who had finished, and later changes don't"
    with scenarios, test_tabs {
  play(() => {
    (oaks, mia) = class_where_mia_has_finished()
    var tess = days_later(14)
    _ = tess.send(Server.words.add(oaks, "dog"))
    expect listed_words(tess, mia) == ["dog"]
    expect test_days(tess, oaks) == [21, 7]
    expect tests_overdue(tess, oaks) == "1"

    tess = days_later(4)
    _ = tess.send(Server.words.add(oaks, "eel"))
    change_settings(tess, oaks, it => it.list_length = 2)
    kill()
    start([])
    expect listed_words(tess, mia) == ["dog", "eel"]
    expect test_days(tess, oaks) == [21, 7]
  })
}

test "a corrected spelling starts a week for a child who had finished" with scenarios {
  play(() => {
    (oaks, mia) = class_where_mia_has_finished()
    tess = days_later(14)
    respell(tess, oaks, Word { spelling: "cat" }, "cart")
    expect listed_words(tess, mia) == ["cart"]
    expect test_days(tess, oaks) == [21, 7]
  })
}

test "a child whose list was taken away has a full week for their next" with scenarios {
  play(() => {
    (oaks, mia) = class_where_mia_has_finished()
    _ = days_later(14).send(Server.words.add(oaks, "dog"))
    var tess = days_later(1)
    tess.send(Server.words.remove(oaks, ["dog"]))
    expect listed_words(tess, mia).is_empty()

    tess = days_later(15)
    _ = tess.send(Server.words.add(oaks, "eel"))
    expect test_days(tess, oaks) == [37, 7]
  })
}

test "a plan that gives a child a list starts their week, and later changes to it don't"
    with scenarios {
  play(() => {
    School { tess: teacher, ann, oaks, mia } = school()
    _ = enroll(teacher, oaks, "Leo")
    teacher.send(Server.plans.start_at(mia, "hen"))
    for _ in 0..2 { mark_week(ann, mia, missed: []) }
    expect listed_words(ann, mia).is_empty()

    var tess = days_later(14)
    give_words(tess, mia, "said")
    expect listed_words(tess, mia) == ["said"] and test_days(tess, oaks) == [21, 7]

    tess = days_later(4)
    tess.send(Server.plans.start_at(mia, "ant"))
    give_length(tess, mia, 2)
    expect listed_words(tess, mia) == ["said", "ant"] and test_days(tess, oaks) == [21, 7]
  })
}

test "a list that was given while the clock was fast doesn't hold back the next" with scenarios {
  play(() => {
    (oaks, mia) = class_where_mia_has_finished()
    _ = days_later(400).send(Server.words.add(oaks, "dog"))
    tess = days_later(-390)
    mark_week(tess, mia, missed: ["dog"])
    expect test_days(tess, oaks) == [17, 7]
  })
}

test "if a word is added as a child's last list is marked, their test day follows whichever won"
    with scenarios {
  set_time_limit(5m)
  (first, gap) = (each(0, 1), each(0ms, 4ms))
  play(() => {
    (teacher, oaks) = tess_with_class("ant")
    mia = enroll(teacher, oaks, "Mia")
    mark_week(parent_of(teacher, mia, "ann"), mia, missed: [])
    (tess, ann) = (days_later(14), signed_in("ann"))
    saves = [
      ann.new_call(Server.lists.mark(seen_list(ann, mia), ["ant"])),
      tess.new_call(Server.words.add(oaks, "dog")),
    ]
    replies = race(saves, first, gap)

    was_marked = replies[0].status() == 200
    expect was_marked or replies[0].contains(list_changed_message)
    expect listed_words(ann, mia) == ["dog"]
    expect test_days(tess, oaks) == [if was_marked { 21 } else { 7 }]
  })
}

// ## Drawn terms

// With just three words and no plans, a child often runs out of words, and is then given another.
fn simplified(step: Step) -> Step? {
  match step {
    :add(word) => :add(one_of_three(word))
    :remove(word) => :remove(one_of_three(word))
    :correct(was, now) => :correct(one_of_three(was), one_of_three(now))
    :capitalize(word) => :capitalize(one_of_three(word))
    :move_to_end(word) => :move_to_end(one_of_three(word))
    :own_length(_, _) | :start(_, _) | :give(_, _) | :take_back(_, _) => none
    else => step
  }
}

fn one_of_three(word: Animal) -> Animal { Animal.all[Int(word) % 3] }

type Gap = Int where 0 <= it <= 12  // in days

// Drawn lists tend to be short. A shorter term is the start of one of these.
type Term = List<(Gap, Step)> where 10 <= it.size <= 20

// What a family would write down, if they looked at their child's list after every change.
data Diary { list_number: Int, has_list: Bool, test_day: Int }

test "whatever happens, a test is a week after the child was added, marked or given a list" (
  has_finished: Bool,
  term: Term,
) with scenarios {
  set_time_limit(5m)
  play(() => {
    (_, oaks) = tess_with_class("")
    var steps: List<(Gap, Step)> = [(0, :add_child)]
    if has_finished {
      steps.extend([(0, :add(:ant)), (0, :master_all(:first_child))])
    }

    var today = 0, diaries = Map<Text, Diary>()
    for (gap, drawn) in steps + term {
      step = simplified(drawn) else continue
      tess = days_later(gap)
      today += gap
      take_step(tess, oaks, step)
      for child in tess.send(Server.overview.of_class(oaks)).children {
        list = tess.send(Server.lists.this_week(child.id)).list
        has_list = not list.entries.is_empty()
        test_day = match diaries.get(child.id) {
          none => today + 7
          some(last) if list.number > last.list_number => today + 7
          some(last) if has_list and not last.has_list => today + 7
          some(last) => last.test_day
        }

        expect (child.timing is :overdue) == (has_list and today >= test_day + 3)
        diaries[child.id] = Diary { list_number: list.number, has_list, test_day }
      }

      expect test_days(tess, oaks) == diaries.map((_, diary) => diary.test_day)
    }
  })
}
