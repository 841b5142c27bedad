import test_tabs { css }
import server/scenarios { TestClient, anonymous }
import ./account { signed_in }
import ./main { play }
import ./people { invited }
import ./words

pub const oaks: Settings = Settings { name: "Oaks", list_length: 3, check_gap: 2 }

// Returns a teacher, and the id of a class of hers that has these words.
pub fn tess_with_class(text: Str) -> (TestClient, Text) {
  (tess, _) = invited("tess", :teacher)
  class_id = tess.send(Server.classes.add(oaks))
  if not text.is_empty() { _ = tess.send(Server.words.add(class_id, text)) }
  (tess, class_id)
}

test "a teacher makes a class, but not one whose lists are empty" with scenarios, test_tabs {
  play(() => {
    tab = invited("tess", :teacher).0.open_tab("/")
    tab.click("New class")
    tab.type("Class name", "Oaks")
    tab.type("Words in a weekly list", "0")
    tab.click("Make class")
    expect tab.is_visible("Choose from 1 to 30 words.")
    tab.type("Words in a weekly list", "8")
    tab.click("Make class")
    tab.visit("/")
    expect tab.texts(css(".card h2")) == ["Oaks"] and tab.is_visible("8 a week")
  })
}

test "only its teacher and the admins see a class" with scenarios {
  play(() => {
    ((tess, tess_id), (tom, _)) = (invited("tess", :teacher), invited("tom", :teacher))
    admin = signed_in("admin")
    _ = tess.send(Server.classes.add(oaks))
    expect tess.send(Server.classes.mine()).size == 1
    expect admin.send(Server.classes.mine()).size == 1
    expect tom.send(Server.classes.mine()).is_empty()

    admin.send(Server.people.set_role(tess_id, :parent))
    expect tess.send(Server.classes.mine()).is_empty()
  })
}

test "neither a parent nor a visitor can make a class" with scenarios {
  play(() => {
    expect invited("ann").0.send(Server.classes.add(oaks)) fails e and e.kind is :forbidden
    expect anonymous().send(Server.classes.add(oaks)) fails e and e.kind is :signed_out
  })
}
