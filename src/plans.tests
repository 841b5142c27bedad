import test_tabs { BrowserTab, css }
import server/scenarios { TestClient, anonymous }
import ./account { signed_in }
import ./children { enroll }
import ./classes { Settings }
import ./lists { School, listed_words, school }
import ./main { play }
import ./parents { parent_of }
import ./people { invited }

pub fn give_length(teacher: TestClient, child_id: Str, length: ListLength?) {
  saved = teacher.send(Server.plans.of_child(child_id)).own_length
  _ = teacher.send(Server.plans.set_length(child_id, Edit.of(saved, length)))
}

// The names of the children whom the overview marks.
fn with_own_plan(teacher: TestClient, class_id: Str) -> List<Text> {
  tab = teacher.open_tab("/classes/{class_id}")
  cells = tab.texts(css(".each-child tbody tr > :first-child"))
  tab.close()
  cells.filter_map(cell => cell.strip_suffix(" Own plan").map(name => Text(name)))
}

fn shown_list(tab: BrowserTab) -> Text { tab.texts(css(".paper .spelling")).join(", ") }

test "a child's own length outlasts a change to the class's, until it's cleared"
    with scenarios, test_tabs {
  play(() => {
    School { tess, ann, oaks, mia } = school()
    leo = enroll(tess, oaks, "Leo")
    tab = tess.open_tab("/children/{mia}")
    tab.click("Plan")
    tab.type("Words in this child's list", "2")
    tab.click("Save length")
    expect shown_list(tab) == "ant, bee" and with_own_plan(tess, oaks) == ["Mia"]

    longer = Settings { ..classes.oaks, list_length: 4 }
    _ = tess.send(Server.classes.update(oaks, Edit.of(classes.oaks, longer)))
    expect listed_words(tess, leo) == ["ant", "bee", "cat", "dog"]
    for refused in ["0", "31"] {
      tab.type("Words in this child's list", refused)
      tab.click("Save length")
      expect tab.is_visible("Choose from 1 to 30 words.")
      expect listed_words(ann, mia) == ["ant", "bee"]
    }

    tab.type("Words in this child's list", "")
    tab.click("Save length")
    expect tab.is_visible("Leave this empty to follow the class, which has 4 words a week.")
    expect shown_list(tab) == "ant, bee, cat, dog" and with_own_plan(tess, oaks).is_empty()
  })
}

test "a parent has no Plan tab, even at its address" with scenarios, test_tabs {
  play(() => {
    School { ann, mia, .. } = school()
    tab = ann.open_tab("/children/{mia}?tab=plan")
    expect tab.texts(css("[role=tab]")) == ["This week", "Progress", "Past lists"]
    expect tab.is_visible("Start the test")
  })
}

test "only their teacher or an admin can read or change a child's plan" with scenarios {
  play(() => {
    School { tess, ann, oaks, mia } = school()
    give_length(signed_in("admin"), mia, 2)
    saved = tess.send(Server.plans.of_child(mia))
    outsiders: [(TestClient, Int)] = [
      (ann, 403),
      (parent_of(tess, enroll(tess, oaks, "Leo"), "bo"), 404),
      (invited("tom", :teacher).0, 404),
      (anonymous(), 401),
    ]
    for (other, status) in outsiders {
      replies = [
        other.post_call(Server.plans.of_child(mia)),
        other.post_call(Server.plans.set_length(mia, Edit.of(2, 1))),
      ]
      expect replies.all(reply => reply.status() == status)
    }

    expect saved.own_length == 2 and tess.send(Server.plans.of_child(mia)) == saved
  })
}
