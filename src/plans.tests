import calls { Seen }
import tasks
import test_tabs { BrowserTab, css, wait }
import server/scenarios { TestClient, anonymous, kill, start }
import ./children { NamedChild }
import ./helpers {
  School, change_settings, enroll, give_length, give_words, invited, list_changed_message,
  listed_words, mark_week, parent_of, race, respell, school, seen_list, signed_in, tess_with_class,
}
import ./lists
import ./main { play }
import ./reports { Tally }

// The names of the children whom the overview marks.
fn with_own_plan(teacher: TestClient, class_id: Str) -> List<Text> {
  tab = teacher.open_tab("/classes/{class_id}")
  cells = tab.texts(css(".each-child tbody tr > :first-child"))
  tab.close()
  cells.filter_map(cell => cell.strip_suffix(" Own plan").map(name => Text(name)))
}

fn shown_list(tab: BrowserTab) -> Text { tab.texts(css(".paper .spelling")).join(", ") }

// ## Length

test "a child's own length outlasts a change to the class's, until it's cleared"
    with scenarios, test_tabs {
  play(() => {
    School { tess, ann, oaks, mia } = school()
    leo = enroll(tess, oaks, "Leo")
    tab = tess.open_tab("/children/{mia}")
    tab.click("Plan")
    tab.type("Words in this child's list", "2")
    tab.click("Save length")
    expect shown_list(tab) == "ant, bee" and with_own_plan(tess, oaks) == ["Mia"]

    change_settings(tess, oaks, it => it.list_length = 4)
    expect listed_words(tess, leo) == ["ant", "bee", "cat", "dog"]
    for refused in ["0", "31"] {
      tab.type("Words in this child's list", refused)
      tab.click("Save length")
      expect tab.is_visible("Choose from 1 to 30 words.")
      expect listed_words(ann, mia) == ["ant", "bee"]
    }

    tab.type("Words in this child's list", "")
    tab.click("Save length")
    expect tab.is_visible("Leave this empty to follow the class, which has 4 words a week.")
    expect shown_list(tab) == "ant, bee, cat, dog" and with_own_plan(tess, oaks).is_empty()
  })
}

// ## Own words

test "own words come first, and one that the class has keeps their spelling and sentence"
    with scenarios, test_tabs {
  play(() => {
    School { tess, ann, oaks, mia } = school()
    leo = enroll(tess, oaks, "Leo")
    tab = tess.open_tab("/children/{mia}?tab=plan")
    tab.type("Words to add", "said\nBee: A Bee stung me.")
    tab.click("Add words")
    expect tab.texts(css(".own-words .spelling")) == ["said", "Bee"]
    expect shown_list(tab) == "said, Bee, ant" and with_own_plan(tess, oaks) == ["Mia"]
    expect seen_list(ann, mia).value.entries[1].word.sentence == "A Bee stung me."
    expect listed_words(tess, leo) == ["ant", "bee", "cat"]

    mark_week(ann, mia, missed: ["Bee"])
    for target in ["Remove said", "Remove Bee"] { tab.click(target) }
    expect shown_list(tab) == "bee, cat, dog" and with_own_plan(tess, oaks).is_empty()
    expect seen_list(ann, mia).value.entries[0].word.sentence == "The bee buzzed."
    expect ann.send(Server.lists.past(mia))[0].marks.map(mark => Text(mark.word.spelling))
      == ["said", "Bee", "ant"]
  })
}

test "a class with no words can still test a child on their own" with scenarios {
  play(() => {
    (tess, oaks) = tess_with_class("")
    mia = enroll(tess, oaks, "Mia")
    give_words(tess, mia, "said")
    for _ in 0..2 { mark_week(tess, mia, missed: []) }
    expect tess.send(Server.reports.of_child(mia)).tally.mastered == 1
  })
}

test "a word keeps coming back for just the children who have it now" with scenarios, test_tabs {
  play(() => {
    School { tess, oaks, mia, .. } = school()
    leo = enroll(tess, oaks, "Leo")
    for child in [mia, leo] {
      give_words(tess, child, "said")
      expect listed_words(tess, child) == ["said", "ant", "bee"]
      mark_week(tess, child, missed: ["said"])
    }

    tab = tess.open_tab("/classes/{oaks}")
    cells = css(".tricky :is(.spelling, li, td:last-child)")
    expect tab.texts(cells) == ["said", "Mia", "Leo", "2"]

    tess.send(Server.plans.remove_word(leo, "said"))
    wait(5s)
    expect tab.is_visible("None at the moment.")
    expect listed_words(tess, leo) == ["cat", "dog", "eel"]

    _ = tess.send(Server.words.add(oaks, "said"))
    wait(5s)
    expect tab.texts(cells) == ["said", "Mia", "Leo", "2"]
    for child in [mia, leo] {
      expect listed_words(tess, child) == ["said", "cat", "dog"]
      expect seen_list(tess, child).value.entries[0].reason is :missed
    }
  })
}

test "ticks from before a paste are refused, and its later words are only a number to a parent"
    with scenarios, test_tabs {
  play(() => {
    School { tess, ann, mia, .. } = school()
    (tab, seen) = (ann.open_tab("/children/{mia}/lists/1"), seen_list(ann, mia))
    for target in ["ant is right", "Finish the test"] { tab.click(target) }
    give_words(tess, mia, "said, were, they, come")
    tab.click("Save marks")
    expect tab.has_text(css("body"), list_changed_message)
    expect ann.send(Server.lists.mark(seen, ["ant"])) fails e and e.message == list_changed_message
    expect shown_list(tab) == "said, were, they" and ann.send(Server.lists.past(mia)).is_empty()

    tab.set_allowed(:dialogs, true)
    for target in ["Home", "Open Mia's list", "Progress"] { tab.click(target) }
    expect tab.texts(css(".stats dd:nth-of-type(1)")) == ["0", "0", "0", "12"]
    expect tab.received_text().contains("they") and not tab.received_text().contains("come")
  })
}

test "a paste that would leave more than 100 own words is refused whole" with scenarios, test_tabs {
  play(() => {
    School { tess, mia, .. } = school()
    give_words(tess, mia, List.filled_by(99, i => "w{i}").join(","))
    tab = tess.open_tab("/children/{mia}?tab=plan")
    tab.type("Words to add", "said, were")
    tab.click("Add words")
    expect tab.is_visible("A child can have up to 100 words of their own.")
    expect tab.count(css(".own-words li")) == 99

    tab.type("Words to add", "said, W7")
    tab.click("Add words")
    expect tab.is_visible("Left out, as already Mia's own: W7.")
    expect tab.count(css(".own-words li")) == 100
  })
}

// ## Start

fn passed_over(teacher: TestClient, child_id: Str) -> Text {
  teacher.send(Server.plans.of_child(child_id)).passed_over.join(", ")
}

fn tally(reader: TestClient, child_id: Str) -> Tally {
  reader.send(Server.reports.of_child(child_id)).tally
}

fn pick_start(tab: BrowserTab, word: Str) {
  tab.click("Class word to start at")
  expect tab.count(css("[role=option]")) == 8
  tab.type("Class word to start at", word[..2])
  expect tab.texts(css("[role=option]")) == [word]
  tab.click(css("[role=option]", text: word))
  tab.click("Start here")
}

test "a start passes over the earlier words that are untested, until another replaces it"
    with scenarios, test_tabs {
  play(() => {
    School { tess, ann, oaks, mia } = school()
    mark_week(ann, mia, missed: ["bee"])
    tab = tess.open_tab("/children/{mia}?tab=plan")
    pick_start(tab, "fox")
    expect tab.texts(css(".passed-over li")) == ["dog", "eel"]
    expect tally(ann, mia) == Tally { mastered: 0, learned: 2, missed: 1, untried: 3 }
    expect shown_list(tab) == "bee, fox, gnu" and with_own_plan(tess, oaks) == ["Mia"]

    mark_week(ann, mia, missed: [])
    expect listed_words(ann, mia) == ["ant", "cat", "hen"]
    expect seen_list(ann, mia).value.entries.map(it => it.reason) == [:check, :check, :new]

    pick_start(tab, "ant")
    expect tab.is_visible("No words are passed over.")
    expect shown_list(tab) == "ant, cat, dog" and with_own_plan(tess, oaks).is_empty()
    expect tess.send(Server.plans.start_at(mia, "owl")) fails e
      and e.message == "That word has just been changed or removed."
  })
}

test "an own word isn't passed over, and keeps its history when it's removed"
    with scenarios, test_tabs {
  play(() => {
    School { tess, ann, oaks, mia } = school()
    leo = enroll(tess, oaks, "Leo")
    tess.send(Server.plans.start_at(mia, "dog"))
    give_words(tess, mia, "said, Bee, eel")
    expect passed_over(tess, mia) == "ant, cat" and tally(ann, mia).untried == 7
    for (list, missed) in [
      ("said, Bee, eel", "eel"), ("eel, dog, fox", "fox"), ("fox, said, Bee", ""),
    ] {
      expect listed_words(ann, mia).join(", ") == list
      mark_week(ann, mia, missed: [missed])
      expect listed_words(tess, leo) == ["ant", "bee", "cat"]
    }

    expect tally(ann, mia).mastered == 2
    tab = tess.open_tab("/children/{mia}?tab=plan")
    for target in ["Remove said", "Remove Bee", "Progress"] { tab.click(target) }
    expect tab.texts(css("li.mastered")) == ["bee"] and tally(ann, mia).mastered == 1

    tab.click("Plan")
    tab.type("Words to add", "said, eel, were")
    tab.click("Add words")
    expect tab.texts(css(".own-words .alert"))
      == ["Left out, as already Mia's own: eel.", "Left out, as already mastered: said."]
    expect tab.texts(css(".own-words .spelling")) == ["eel", "were"]
    expect shown_list(tab) == "eel, dog, were" and listed_words(tess, leo) == ["ant", "bee", "cat"]
  })
}

test "an untested own word that's removed is passed over only if it was before" with scenarios {
  play(() => {
    School { tess, mia, .. } = school()
    give_words(tess, mia, "ant")
    tess.send(Server.plans.start_at(mia, "dog"))
    give_words(tess, mia, "bee")
    tess.send(Server.plans.start_at(mia, "eel"))
    expect passed_over(tess, mia) == "cat, dog"
    for word in ["ant", "bee"] { tess.send(Server.plans.remove_word(mia, word)) }
    expect passed_over(tess, mia) == "bee, cat, dog"
    expect listed_words(tess, mia) == ["ant", "eel", "fox"]
  })
}

test "what's passed over is settled by the pick, however the class's words change" with scenarios {
  play(() => {
    School { tess, ann, oaks, mia } = school()
    leo = enroll(tess, oaks, "Leo")
    tess.send(Server.plans.start_at(mia, "dog"))
    tess.send(Server.words.move(oaks, "hen", "ant"))
    tess.send(Server.words.move(oaks, "ant", none))
    respell(tess, oaks, Word { spelling: "bee", sentence: "The bee buzzed." }, "bear")
    tess.send(Server.words.remove(oaks, ["dog"]))
    _ = tess.send(Server.words.add(oaks, "ibis"))
    kill()
    start([])
    expect passed_over(tess, mia) == "bear, cat, ant" and tally(ann, mia).untried == 5
    expect listed_words(ann, mia) == ["hen", "eel", "fox"]
    expect listed_words(tess, leo) == ["hen", "bear", "cat"]
  })
}

test "a passed-over word that's removed isn't passed over when it comes back"
    with scenarios, test_tabs {
  is_pasted = each(true, false)
  play(() => {
    School { tess, oaks, mia, .. } = school()
    tess.send(Server.plans.start_at(mia, "bee"))
    tess.send(Server.words.remove(oaks, ["ant"]))
    expect with_own_plan(tess, oaks).is_empty()
    if is_pasted {
      _ = tess.send(Server.words.add(oaks, "ant"))
    } else {
      respell(tess, oaks, Word { spelling: "hen" }, "ant")
    }

    expect passed_over(tess, mia) == ""
      and tally(tess, mia).untried == if is_pasted { 8 } else { 7 }
  })
}

test "a word that has been tested isn't passed over, whichever way it's corrected" with scenarios {
  play(() => {
    School { tess, oaks, mia, .. } = school()
    tess.send(Server.plans.start_at(mia, "dog"))
    give_words(tess, mia, "said, cat")
    mark_week(tess, mia, missed: ["said"])
    for word in ["said", "cat"] { tess.send(Server.plans.remove_word(mia, word)) }
    respell(tess, oaks, Word { spelling: "ant" }, "said")
    respell(tess, oaks, Word { spelling: "cat" }, "cart")
    expect passed_over(tess, mia) == "bee" and listed_words(tess, mia) == ["said", "cart", "eel"]
  })
}

test "a word that's corrected to one of the child's own stops being passed over, for good"
    with scenarios {
  (is_given_first, is_still_own) = (each(true, false), each(true, false))
  play(() => {
    (tess, oaks) = tess_with_class("siad, bee, cat, dog, eel")
    mia = enroll(tess, oaks, "Mia")
    if is_given_first { give_words(tess, mia, "said") }
    tess.send(Server.plans.start_at(mia, "cat"))
    if not is_given_first { give_words(tess, mia, "said") }
    if not is_still_own { tess.send(Server.plans.remove_word(mia, "said")) }
    respell(tess, oaks, Word { spelling: "siad" }, "said")
    if is_still_own { tess.send(Server.plans.remove_word(mia, "said")) }

    shown = (passed_over(tess, mia), listed_words(tess, mia).join(", "), tally(tess, mia).untried)
    expect shown
      == if is_still_own { ("bee", "said, cat, dog", 4) } else { ("said, bee", "cat, dog, eel", 3) }
  })
}

test "new capitals leave a word passed over, even while it's the child's own" with scenarios {
  play(() => {
    School { tess, oaks, mia, .. } = school("ant, bee, cat, dog, eel")
    tess.send(Server.plans.start_at(mia, "cat"))
    give_words(tess, mia, "ant")
    respell(tess, oaks, Word { spelling: "ant" }, "Ant")
    respell(tess, oaks, Word { spelling: "bee" }, "Bee")
    expect passed_over(tess, mia) == "Bee" and listed_words(tess, mia) == ["ant", "cat", "dog"]
    tess.send(Server.plans.remove_word(mia, "ant"))
    expect passed_over(tess, mia) == "Ant, Bee" and listed_words(tess, mia) == ["cat", "dog", "eel"]
  })
}

test "the Plan tab fits a phone, with the longest words" with scenarios, test_tabs {
  play(() => {
    (tess, oaks) = tess_with_class("{"m".repeat(40)}, ant")
    (mia, longest) = (enroll(tess, oaks, "Mia"), "{"w".repeat(40)}: {"s".repeat(200)}")
    tess.send(Server.plans.start_at(mia, "ant"))
    tab = tess.open_tab("/children/{mia}?tab=plan")
    tab.resize(360, 740)
    tab.type("Words to add", "{longest}\n{longest}")
    tab.click("Add words")
    expect tab.count(css(".own-words .alert")) == 1
    for part in ["html", ".start", ".own-words", ".paper"] {
      expect not tab.overflows_horizontally(css(part))
    }
  })
}

// ## Several people at once

test "changes to a plan and the class all count when they race, and so do marks that are in time"
    with scenarios {
  set_time_limit(5m)
  (first, gap) = (each(0..4), each(0ms, 4ms))
  play(() => {
    School { tess, ann, oaks, mia } = school()
    tess.send(Server.plans.start_at(mia, "bee"))
    correction = Edit.of(Word { spelling: "ant" }, Word { spelling: "asp" })
    saves = [
      ann.new_call(Server.lists.mark(seen_list(ann, mia), ["bee", "dog"])),
      tess.new_call(Server.plans.add_words(mia, "said")),
      tess.new_call(Server.words.update(oaks, "ant", correction)),
      signed_in("admin").new_call(Server.plans.set_length(mia, Edit.of(none, 2))),
    ]
    replies = race(saves, first, gap)

    was_marked = replies[0].status() == 200
    expect was_marked or replies[0].contains(list_changed_message)
    expect replies[1..].all(reply => reply.status() == 200) and passed_over(tess, mia) == "asp"
    expect listed_words(ann, mia).join(", ") == if was_marked { "cat, said" } else { "said, bee" }
  })
}

// ## Who may

test "a parent has no Plan tab, even at its address" with scenarios, test_tabs {
  play(() => {
    School { ann, mia, .. } = school()
    tab = ann.open_tab("/children/{mia}?tab=plan")
    expect tab.texts(css("[role=tab]")) == ["This week", "Progress", "Past lists"]
    expect tab.is_visible("Start the test")
  })
}

test "only their teacher or an admin can read or change a child's plan" with scenarios {
  play(() => {
    School { tess, ann, oaks, mia } = school()
    give_length(signed_in("admin"), mia, 2)
    give_words(tess, mia, "said")
    saved = tess.send(Server.plans.of_child(mia))
    outsiders: [(TestClient, Int)] = [
      (ann, 403),
      (parent_of(tess, enroll(tess, oaks, "Leo"), "bo"), 404),
      (invited("tom", :teacher).0, 404),
      (anonymous(), 401),
    ]
    for (other, status) in outsiders {
      replies = [
        other.post_call(Server.plans.of_child(mia)),
        other.post_call(Server.plans.set_length(mia, Edit.of(2, 1))),
        other.post_call(Server.plans.start_at(mia, "dog")),
        other.post_call(Server.plans.add_words(mia, "were")),
        other.post_call(Server.plans.remove_word(mia, "said")),
      ]
      expect replies.all(reply => reply.status() == status)
    }

    expect saved.own_length == 2 and tess.send(Server.plans.of_child(mia)) == saved
  })
}

test "a child who is removed takes their plan with them" with scenarios, test_tabs {
  play(() => {
    School { tess, oaks, mia, .. } = school()
    give_words(tess, mia, "said")
    tab = tess.open_tab("/children/{mia}?tab=plan")
    tess.send(Server.children.remove(Seen.of(NamedChild { id: mia, name: "Mia" })))
    wait(5s)
    expect tab.is_visible("That child isn't one of yours, or has left the class.")
    expect tess.send(Server.plans.of_child(mia)) fails e and e.kind is :not_found
    expect listed_words(tess, enroll(tess, oaks, "Mia")) == ["ant", "bee", "cat"]
  })
}
