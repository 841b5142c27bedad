// When a child's test falls due. Days are counted from the scene's first, which is Monday, March 1.
import calls { Edit }
import test_tabs { css }
import time
import server/scenarios { TestClient, kill, move_clock, start }
import ./account { signed_in }
import ./children { enroll }
import ./classes { tess_with_class }
import ./lists { listed_words, mark_week }
import ./main { play }
import ./overview
import ./parents { parent_of }
import ./words

// Returns Tess, who signs in again since her session may have ended.
fn days_later(days: Int) -> TestClient {
  move_clock(24h * days)
  signed_in("tess")
}

fn day_number(moment: Moment) -> Int {
  first_day = time.parse("2027-03-01T00:00:00Z") else panic("that's a time")
  (moment - first_day).ms().floor_div(24h.ms())
}

// These are in the order in which the children were added.
fn test_days(teacher: TestClient, class_id: Str) -> List<Int> {
  teacher.send(Server.overview.of_class(class_id)).children.map(child => {
    week = teacher.send(Server.lists.this_week(child.id))
    expect (week.test_day, week.timing) == (child.test_day, child.timing)
    day_number(child.test_day)
  })
}

fn tests_overdue(teacher: TestClient, class_id: Str) -> Text {
  tab = teacher.open_tab("/classes/{class_id}")
  expect tab.texts(css(".stats dt"))[2] == "Tests overdue"
  figure = copy tab.texts(css(".stats dd"))[2]
  tab.close()
  figure
}

// On day 0, Mia masters every word, and Leo isn't tested. Returns the class's id, and Mia's.
fn class_where_mia_has_finished() -> (Text, Text) {
  (tess, oaks) = tess_with_class("ant, bee, cat")
  (mia, _) = (enroll(tess, oaks, "Mia"), enroll(tess, oaks, "Leo"))
  for _ in 0..2 { mark_week(tess, mia, missed: []) }
  expect listed_words(tess, mia).is_empty()
  (oaks, mia)
}

test "a first list has its full week, however late the words come" with scenarios, test_tabs {
  play(() => {
    (tess, oaks) = tess_with_class("")
    mia = enroll(tess, oaks, "Mia")
    _ = parent_of(tess, mia, "ann")
    _ = days_later(21).send(Server.words.add(oaks, "ant, bee, cat"))

    var today = 21
    for (next_day, status, overdue) in [
      (21, "Test on Mon, Mar 29", "0"),
      (26, "Test on Mon, Mar 29", "0"),
      (28, "Ready to test", "0"),
      (30, "Ready to test", "0"),
      (32, "Was due Mon, Mar 29", "1"),
    ] {
      teacher = days_later(next_day - today)
      today = next_day
      expect test_days(teacher, oaks) == [28]
      expect tests_overdue(teacher, oaks) == overdue

      tab = signed_in("ann").open_tab("/")
      expect tab.texts(css(".status")) == [status]
      tab.click("Open Mia's list")
      expect tab.texts(css(".status")) == [status]
      tab.close()
    }
  })
}

test "a new word starts a week for just the child who had finished, and later changes don't"
    with scenarios, test_tabs {
  play(() => {
    (oaks, mia) = class_where_mia_has_finished()
    var tess = days_later(14)
    _ = tess.send(Server.words.add(oaks, "dog"))
    expect listed_words(tess, mia) == ["dog"]
    expect test_days(tess, oaks) == [21, 7]
    expect tests_overdue(tess, oaks) == "1"

    tess = days_later(4)
    _ = tess.send(Server.words.add(oaks, "eel"))
    shorter = Edit.of(classes.oaks, Settings { ..classes.oaks, list_length: 2 })
    _ = tess.send(Server.classes.update(oaks, shorter))
    kill()
    start([])
    expect listed_words(tess, mia) == ["dog", "eel"]
    expect test_days(tess, oaks) == [21, 7]
  })
}

test "a corrected spelling starts a week for a child who had finished" with scenarios {
  play(() => {
    (oaks, mia) = class_where_mia_has_finished()
    tess = days_later(14)
    corrected = Edit.of(Word { spelling: "cat" }, Word { spelling: "cart" })
    _ = tess.send(Server.words.update(oaks, "cat", corrected))
    expect listed_words(tess, mia) == ["cart"]
    expect test_days(tess, oaks) == [21, 7]
  })
}

test "a child whose list was taken away has a full week for their next" with scenarios {
  play(() => {
    (oaks, mia) = class_where_mia_has_finished()
    _ = days_later(14).send(Server.words.add(oaks, "dog"))
    var tess = days_later(1)
    tess.send(Server.words.remove(oaks, ["dog"]))
    expect listed_words(tess, mia).is_empty()

    tess = days_later(15)
    _ = tess.send(Server.words.add(oaks, "eel"))
    expect test_days(tess, oaks) == [37, 7]
  })
}
