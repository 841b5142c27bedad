// The first release saved a word as it was pasted, with any characters that don't show.
import calls { Edit }
import server/http
import server/saved_state
import server/scenarios { TestClient, kill, main_host, start }
import ../share/typing { tidy }
import ./children { enroll }
import ./classes { tess_with_class }
import ./lists { listed_words, mark_week }
import ./main { play }
import ./plans { give_words }
import ./reports { Tally }
import ./roles { Role }
import ./spelling { Spelling, Word }
import ./state { YearWords, database }
import ./words

const hyphenated: Spelling = "neces\u{ad}sary"

// Returns a teacher, and the id of a class of hers whose words were saved just like this.
pub fn tess_with_old_class(spellings: [Spelling]) -> (TestClient, Text) {
  (tess, oaks) = tess_with_class("")
  year = YearWords { in_order: spellings.map(text => Word { spelling: text }) }
  kill()
  main_host().run_function(() => {
    with saved_state.Store = database.open_in("data", state.store_options) {
      http.as_staff(Role.admin.rank(), admin => {
        database.change(admin, (db, _) => db.words.put(oaks, year))
      })
    }
  })

  start([])
  (tess, oaks)
}

fn saved_words(teacher: TestClient, class_id: Str) -> List<Text> {
  teacher.send(Server.words.list(class_id)).map(word => Text(word.spelling))
}

fn shown_list(reader: TestClient, child_id: Str) -> Text {
  tidy(listed_words(reader, child_id).join(", "))
}

test "a word isn't corrected to one that was saved with a soft hyphen" with scenarios {
  play(() => {
    (tess, oaks) = tess_with_old_class([hyphenated, "neccessary", "bee"])
    change = Edit.of(Word { spelling: "neccessary" }, Word { spelling: "necessary" })
    expect tess.send(Server.words.update(oaks, "neccessary", change)) fails e
      and e.message == "The class already has that word."
    expect saved_words(tess, oaks) == [hyphenated, "neccessary", "bee"]
  })
}

test "a word that was saved with a soft hyphen keeps its history when it's pasted again"
    with scenarios {
  pasted: Spelling = each(hyphenated, "necessary")
  play(() => {
    (tess, oaks) = tess_with_old_class([hyphenated, "ant", "bee"])
    (mia, leo) = (enroll(tess, oaks, "Mia"), enroll(tess, oaks, "Leo"))
    for _ in 0..2 { mark_week(tess, mia, missed: []) }
    past = tess.send(Server.lists.past(mia))
    give_words(tess, leo, "necessary")
    tess.send(Server.words.remove(oaks, [hyphenated]))
    _ = tess.send(Server.words.add(oaks, pasted))

    expect tess.send(Server.reports.of_child(mia)).tally
      == Tally { mastered: 3, learned: 0, missed: 0, untried: 0 }
    expect shown_list(tess, mia) == "" and tess.send(Server.lists.past(mia)) == past
    expect tess.send(Server.reports.of_child(leo)).tally.untried == 3
    expect shown_list(tess, leo) == "necessary, ant, bee"
  })
}
