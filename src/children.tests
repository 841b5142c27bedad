import test_tabs { css }
import server/scenarios { TestClient }
import ./helpers { enroll, invited, parent_of, tess_with_class }
import ./main { play }

fn names_in(teacher: TestClient, class_id: Str) -> List<Text> {
  teacher.send(Server.children.families(class_id)).map(family => Text(family.child.name))
}

test "no two children in a class have the same name" with scenarios {
  play(() => {
    (tess, oaks) = tess_with_class("")
    mia = enroll(tess, oaks, "Mia")
    tess.send(Server.children.add(oaks, " Leo \n\nZoë"))
    expect tess.send(Server.children.add(oaks, "Sam\nZOË")) fails e
      and e.message.starts_with("Two children would be called ZOË.")
    expect tess.send(Server.children.rename(mia, Edit.of("Mia", "leo"))) fails e
      and e.message.starts_with("Two children would be called leo.")
    expect names_in(tess, oaks) == ["Mia", "Leo", "Zoë"]
  })
}

test "two names aren't told apart by spacing that the page doesn't show" with scenarios {
  play(() => {
    (tess, oaks) = tess_with_class("")
    _ = enroll(tess, oaks, "Mia Lee")
    expect tess.send(Server.children.add(oaks, "Mia\tLee")) fails e
      and e.message.starts_with("Two children would be called")
  })
}

test "one paste can't make a class too large to open" with scenarios {
  play(() => {
    (tess, oaks) = tess_with_class("")
    expect tess.send(
      Server.children.add(oaks, List.filled_by(2_000, i => "{i}").join("\n"))
    ) fails e and e.message == "A class can have up to 300 children."
  })
}

test "neither a parent nor another teacher can see or change the register" with scenarios {
  play(() => {
    (tess, oaks) = tess_with_class("")
    mia = enroll(tess, oaks, "Mia")
    seen = Seen.of(NamedChild { id: mia, name: "Mia" })
    for (other, refusal) in [
      (parent_of(tess, mia, "ann"), "Only their teacher can change that."),
      (invited("tom", :teacher).0, "That child isn't one of yours, or has left the class."),
    ] {
      expect other.send(Server.children.families(oaks)) fails e and e.kind is :not_found
      expect other.send(Server.children.add(oaks, "Sam")) fails e and e.kind is :not_found
      expect other.send(Server.children.rename(mia, Edit.of("Mia", "Mo"))) fails e
        and e.message == refusal
      expect other.send(Server.children.remove(seen)) fails e and e.message == refusal
      expect other.send(Server.parents.remove(mia, "anyone")) fails e and e.message == refusal
    }
  })
}

test "a teacher adds, renames and removes children" with scenarios, test_tabs {
  play(() => {
    (tess, oaks) = tess_with_class("")
    tab = tess.open_tab("/classes/{oaks}?tab=families")
    tab.click("Add children")
    tab.type("Names, one on each line", "Mia\nLeo\nSam")
    tab.click("Add to class")
    expect tab.texts(css("tbody strong")) == ["Leo", "Mia", "Sam"]
    tab.click("More for Leo")
    tab.click("Rename")
    tab.type("Name", "Theo")
    tab.click("Save")
    tab.click("More for Sam")
    tab.click("Remove from class")
    tab.click("Remove")
    expect tab.texts(css("tbody strong")) == ["Mia", "Theo"]
  })
}
