import test_tabs { css }
import server/scenarios { anonymous }
import ./helpers {
  School, id_of, invited, listed_words, mark_week, oaks_settings, school, signed_in,
  tess_with_class,
}
import ./lists
import ./main { play }
import ./people

test "a teacher makes a class, but not one whose lists are empty" with scenarios, test_tabs {
  play(() => {
    tab = invited("tess", :teacher).0.open_tab("/")
    tab.click("New class")
    tab.type("Class name", "Oaks")
    tab.type("Words in a weekly list", "0")
    tab.click("Make class")
    expect tab.is_visible("Choose from 1 to 30 words.")
    tab.type("Words in a weekly list", "8")
    tab.click("Make class")
    tab.click("Settings")
    expect tab.value("Places kept for new words") == "0"
    tab.visit("/")
    expect tab.texts(css(".card h2")) == ["Oaks"] and tab.is_visible("8 a week")
  })
}

test "only its teacher and the admins see a class" with scenarios {
  play(() => {
    ((tess, tess_id), (tom, _)) = (invited("tess", :teacher), invited("tom", :teacher))
    admin = signed_in("admin")
    _ = tess.send(Server.classes.add(oaks_settings))
    expect tess.send(Server.classes.mine()).size == 1
    expect admin.send(Server.classes.mine()).size == 1
    expect tom.send(Server.classes.mine()).is_empty()

    admin.send(Server.people.set_role(tess_id, :parent))
    expect tess.send(Server.classes.mine()).is_empty()
  })
}

test "neither a parent nor a visitor can make a class" with scenarios {
  play(() => {
    expect invited("ann").0.send(Server.classes.add(oaks_settings)) fails e and e.kind is :forbidden
    expect anonymous().send(Server.classes.add(oaks_settings)) fails e and e.kind is :signed_out
  })
}

test "a shorter length applies to the open list, and not to marked ones" with scenarios, test_tabs {
  play(() => {
    School { tess, ann, mia, oaks } = school()
    mark_week(ann, mia, missed: ["bee", "cat"])
    tab = tess.open_tab("/classes/{oaks}?tab=settings")
    expect not tab.is_visible("Hand over")
    tab.type("Words in a weekly list", "1")
    tab.click("Save settings")
    expect tab.is_visible("tess · 1 word a week")
    expect listed_words(ann, mia) == ["bee"]
    expect ann.send(Server.lists.past(mia))[0].marks.size == 3
  })
}

test "the gap before a check is from 2 to 12 lists" with scenarios, test_tabs {
  play(() => {
    (tess, oaks) = tess_with_class("ant, bee, cat, dog, eel")
    tab = tess.open_tab("/classes/{oaks}?tab=settings")
    for typed in ["1", "13", "12"] {
      expect tess.send(Server.classes.one(oaks)).settings == oaks_settings
      tab.type("Lists until a learned word is checked", typed)
      tab.click("Save settings")
      expect tab.is_visible("Choose from 2 to 12 lists.") == (typed != "12")
    }

    expect tess.send(Server.classes.one(oaks)).settings.check_gap == 12
    expect tab.is_visible("A word that's learned in list 1 is due for its check in list 13.")
  })
}

test "neither a parent nor another teacher can change or delete a class" with scenarios {
  play(() => {
    School { tess, ann, oaks, .. } = school()
    seen = Seen.of(tess.send(Server.classes.one(oaks)))
    change = Edit.of(oaks_settings, Settings { ..oaks_settings, list_length: 1 })
    for other in [ann, invited("tom", :teacher).0] {
      expect other.send(Server.classes.update(oaks, change)) fails e and e.kind is :not_found
      expect other.send(Server.classes.delete(seen)) fails e and e.kind is :not_found
    }
  })
}

test "only an admin hands a class over, and only to a teacher" with scenarios, test_tabs {
  play(() => {
    School { tess, mia, oaks, .. } = school()
    ((tom, tom_id), (_, bo_id), admin) =
      (invited("tom", :teacher), invited("bo"), signed_in("admin"))
    expect tess.send(Server.classes.hand_over(oaks, tom_id)) fails e and e.kind is :forbidden
    expect admin.send(Server.classes.hand_over(oaks, bo_id)) fails e
      and e.message == "That person isn't a teacher here."

    tab = admin.open_tab("/classes/{oaks}?tab=settings")
    tab.type("New teacher", tom_id)
    tab.click("Hand over")
    expect listed_words(tom, mia) == ["ant", "bee", "cat"]
    expect listed_words(tess, mia) fails e and e.kind is :not_found
  })
}

test "a class whose new teacher's invitation is withdrawn goes on, until it's handed back"
    with scenarios {
  play(() => {
    (School { tess, ann, oaks, mia }, admin) =
      (school("ant, bee, cat, dog, eel"), signed_in("admin"))
    admin.send(Server.people.invite("Tom", "tom@example.com", :teacher))
    tom_id = id_of(admin, "tom")
    admin.send(Server.people.set_disabled(tom_id, true))
    expect admin.send(Server.classes.hand_over(oaks, tom_id)) fails e
      and e.message == "That person isn't a teacher here."

    admin.send(Server.people.set_disabled(tom_id, false))
    admin.send(Server.classes.hand_over(oaks, tom_id))
    admin.send(Server.people.withdraw(tom_id))
    expect admin.send(Server.classes.one(oaks)).teacher == ""
    expect tess.send(Server.classes.one(oaks)) fails e and e.kind is :not_found
    mark_week(ann, mia, missed: ["bee"])

    admin.send(Server.classes.hand_over(oaks, id_of(admin, "tess")))
    expect listed_words(tess, mia) == ["bee", "dog", "eel"]
  })
}

test "an admin can tell two teachers of one name apart" with scenarios, test_tabs {
  play(() => {
    ((_, oaks), admin) = (tess_with_class(""), signed_in("admin"))
    admin.send(Server.people.invite("tess", "tess.b@example.com", :teacher))
    choices = admin.open_tab("/classes/{oaks}?tab=settings").texts(css("option"))
    expect choices.size == 4 and Set.of(choices).size == 4
  })
}

test "deleting a class deletes its children" with scenarios, test_tabs {
  play(() => {
    School { tess, ann, mia, oaks } = school()
    mark_week(ann, mia, missed: [])
    tab = tess.open_tab("/classes/{oaks}?tab=settings")
    tab.click("Delete this class")
    tab.click("Delete")
    expect tab.address() == "/" and tab.is_visible("Try a sample class")
    expect ann.open_tab("/").has_text(css(".empty"), "No child is linked to your account.")
  })
}

test "a class's card counts its own children and words" with scenarios, test_tabs {
  play(() => {
    School { tess, .. } = school()
    _ = tess.send(Server.classes.add(Settings { name: "Elms", list_length: 5 }))
    expect tess.open_tab("/").texts(css(".badge"))
      == ["1 child", "8 words", "3 a week", "0 children", "0 words", "5 a week"]
  })
}
