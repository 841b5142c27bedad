// The class setting "Places kept for new words".
import calls { Edit }
import tasks
import test_tabs { BrowserTab, css }
import server/scenarios { TestClient, kill, move_clock, start }
import ./classes { Settings }
import ./helpers {
  School, enroll, give_length, give_words, invited, keep_places, list_changed_message, listed_words,
  mark_week, parent_of, race, seen_list, signed, signed_in,
}
import ./lists
import ./main { play }
import ./plans
import ./reports { Tally }
import ./words

const label = "Places kept for new words"
const at_first = Settings { name: "Oaks", list_length: 4, check_gap: 2 }

// Mia has had "ant, bee, cat, dog" and "eel, fox, gnu, hen", and only missed these of the second.
fn after_two_lists(missed: [Text] = []) -> School {
  (tess, _) = invited("tess", :teacher)
  oaks = tess.send(Server.classes.add(at_first))
  year = "ant, bee, cat, dog, eel, fox, gnu, hen, ibis, jay, kid, lark, mole, newt"
  _ = tess.send(Server.words.add(oaks, year))
  mia = enroll(tess, oaks, "Mia")
  ann = parent_of(tess, mia, "ann")
  mark_week(ann, mia, missed: [])
  mark_week(ann, mia, missed)
  School { tess, ann, oaks, mia }
}

fn signed_list(reader: TestClient, child_id: Str) -> Text {
  signed(seen_list(reader, child_id).value.entries)
}

fn save_places(tab: BrowserTab, typed: Str) {
  tab.type(label, typed)
  tab.click("Save settings")
}

// ## The list

test "the setting changes the open list at once, and not its test day" with scenarios, test_tabs {
  play(() => {
    School { tess, ann, oaks, mia } = after_two_lists()
    test_day = ann.send(Server.lists.this_week(mia)).test_day
    move_clock(48h)
    (settings, week) =
      (tess.open_tab("/classes/{oaks}?tab=settings"), ann.open_tab("/children/{mia}"))
    expect settings.value(label) == "0" and signed_list(ann, mia) == "ant? bee? cat? dog?"
    expect settings.has_text(css("form"), "Checks wait for a later list to make room")
    for (typed, shown) in [
      ("2", "ant Check, bee Check, ibis New, jay New"),
      ("1", "ant Check, bee Check, cat Check, ibis New"),
      ("0", "ant Check, bee Check, cat Check, dog Check"),
    ] {
      save_places(settings, typed)
      test_tabs.wait(5s)
      expect week.texts(css(".paper li > span")).chunks(2).map(row => row.join(" ")).join(", ")
        == shown
      expect ann.send(Server.lists.this_week(mia)).test_day == test_day
    }
  })
}

test "checks that are put off stay learned, and all come up in the end" with scenarios, test_tabs {
  play(() => {
    School { tess, ann, oaks, mia } = after_two_lists()
    keep_places(tess, oaks, 2)
    expect signed_list(ann, mia) == "ant? bee? ibis jay"
    mark_week(ann, mia, missed: [])
    tab = ann.open_tab("/children/{mia}?tab=progress")
    expect tab.texts(css(".stats dd:nth-of-type(1)")) == ["2", "8", "0", "4"]
    expect tab.texts(css("li.learned")).join(" ") == "cat dog eel fox gnu hen ibis jay"
    expect ann.send(Server.lists.this_week(mia)).timing is :practicing

    for list in [
      "cat? dog? kid lark",
      "eel? fox? mole newt",
      "gnu? hen? ibis? jay?",
      "kid? lark? mole? newt?",
    ] {
      expect signed_list(ann, mia) == list
      mark_week(ann, mia, missed: [])
    }

    expect ann.send(Server.reports.of_child(mia)).tally
      == Tally { mastered: 14, learned: 0, missed: 0, untried: 0 }
    expect listed_words(ann, mia).is_empty()
  })
}

test "a missed word takes a check's place, and not a kept one" with scenarios {
  play(() => {
    School { tess, ann, oaks, mia } = after_two_lists(missed: ["eel"])
    keep_places(tess, oaks, 2)
    expect signed_list(ann, mia) == "eel! ant? ibis jay"
  })
}

test "places are kept for own words, and not for passed-over ones" with scenarios {
  play(() => {
    School { tess, ann, oaks, mia } = after_two_lists()
    keep_places(tess, oaks, 2)
    tess.send(Server.plans.start_at(mia, "newt"))
    expect signed_list(ann, mia) == "ant? bee? cat? newt"
    give_words(tess, mia, "said")
    expect signed_list(ann, mia) == "ant? bee? said newt"
    mark_week(ann, mia, missed: [])
    expect signed_list(ann, mia) == "cat? dog? eel? fox?"
  })
}

test "no more than half of the child's own length is kept" with scenarios {
  play(() => {
    School { tess, ann, oaks, mia } = after_two_lists()
    keep_places(tess, oaks, 15)
    expect signed_list(ann, mia) == "ant? bee? ibis jay"
    give_length(tess, mia, 5)
    expect signed_list(ann, mia) == "ant? bee? cat? ibis jay"
    give_length(tess, mia, 3)
    expect signed_list(ann, mia) == "ant? bee? ibis"
    give_length(tess, mia, 1)
    expect signed_list(ann, mia) == "ant?"
  })
}

// ## Changing the setting

test "ticks for a list that the setting has changed are refused, and it outlasts a restart"
    with scenarios, test_tabs {
  play(() => {
    School { tess, ann, oaks, mia } = after_two_lists()
    (past, seen) = (ann.send(Server.lists.past(mia)), seen_list(ann, mia))
    tab = ann.open_tab("/children/{mia}/lists/3")
    for target in ["ant is right", "Finish the test"] { tab.click(target) }
    keep_places(tess, oaks, 2)
    tab.click("Save marks")
    expect tab.has_text(css("body"), list_changed_message)
    expect ann.send(Server.lists.mark(seen, ["ant"])) fails e and e.message == list_changed_message

    kill()
    start([])
    expect tess.open_tab("/classes/{oaks}?tab=settings").value(label) == "2"
    expect signed_list(ann, mia) == "ant? bee? ibis jay"
    expect past.size == 2 and ann.send(Server.lists.past(mia)) == past
  })
}

test "ticks are saved if the setting has left their list as it was" with scenarios {
  play(() => {
    School { tess, ann, oaks, mia } = after_two_lists()
    keep_places(tess, oaks, 2)
    seen = seen_list(ann, mia)
    keep_places(tess, oaks, 3)
    ann.send(Server.lists.mark(seen, ["ant"]))
    expect signed_list(ann, mia) == "bee! ibis! jay! kid"
  })
}

test "a marking that races the setting saves the list that was seen, or nothing" with scenarios {
  set_time_limit(5m)
  (first, gap) = (each(0, 1), each(0ms, 4ms))
  play(() => {
    School { tess, ann, oaks, mia } = after_two_lists()
    change = Edit.of(at_first, Settings { ..at_first, kept_places: 2 })
    saves = [
      ann.new_call(Server.lists.mark(seen_list(ann, mia), ["ant", "bee", "cat", "dog"])),
      tess.new_call(Server.classes.update(oaks, change)),
    ]
    replies = race(saves, first, gap)

    was_marked = replies[0].status() == 200
    expect (was_marked or replies[0].contains(list_changed_message)) and replies[1].status() == 200
    expect signed_list(ann, mia)
      == if was_marked { "eel? fox? ibis jay" } else { "ant? bee? ibis jay" }
  })
}

test "anything but 0 to 15 places is refused" with scenarios, test_tabs {
  play(() => {
    School { tess, oaks, .. } = after_two_lists()
    tab = tess.open_tab("/classes/{oaks}?tab=settings")
    for typed in ["-1", "16", "1.5", ""] {
      save_places(tab, typed)
      expect tab.texts(css(".field-error")) == ["Choose from 0 to 15 places."]
    }

    // The page never sends these.
    for places in [-1, 16] {
      rest = `"name": "Oaks", "list_length": 4, "check_gap": 2`
      change = "\{\"was\": \{{rest}}, \"now\": \{{rest}, \"kept_places\": {places}}}"
      reply = tess.post("/_calls/classes/update", "\{\"id\": \"{oaks}\", \"change\": {change}}")
      expect reply.status() == 400 and reply.contains("Choose from 0 to 15 places.")
    }

    expect tess.send(Server.classes.one(oaks)).settings == at_first
    save_places(tab, "15")
    expect tess.send(Server.classes.one(oaks)).settings.kept_places == 15
  })
}

test "only the class's teacher or an admin can change the setting" with scenarios {
  play(() => {
    School { tess, ann, oaks, mia } = after_two_lists()
    change = Edit.of(at_first, Settings { ..at_first, kept_places: 2 })
    for other in [ann, invited("tom", :teacher).0] {
      expect other.send(Server.classes.update(oaks, change)) fails e and e.kind is :not_found
    }

    expect tess.send(Server.classes.one(oaks)).settings == at_first
    _ = signed_in("admin").send(Server.classes.update(oaks, change))
    expect signed_list(ann, mia) == "ant? bee? ibis jay"
  })
}
