import test_tabs { css }
import server/scenarios { wait }
import ./helpers { School, enroll, listed_words, mark_week, parent_of, school }
import ./lists
import ./main { play }
import ./words

test "a parent reads a list aloud, ticks it, and gets the next" with scenarios, test_tabs {
  play(() => {
    School { ann, .. } = school()
    tab = ann.open_tab("/")
    expect tab.texts(css(".spelling")) == ["ant", "bee", "cat"]
    tab.click("Open Mia's list")
    tab.click("Start the test")
    expect tab.is_visible("The bee buzzed.")
    for word in ["ant", "bee", "cat", "bee"] { tab.click("{word} is right") }
    expect tab.is_visible("2 of 3 ticked")
    tab.click("Finish the test")
    expect tab.is_visible("Save 2 out of 3?") and tab.has_text(css("dialog"), "To try again: bee.")
    tab.set_network(:lost_reply(1))
    tab.click("Save marks")
    wait(10s)
    expect tab.is_visible("2 out of 3") and tab.count(css(".alert")) == 0
    expect tab.texts(css(".paper .badge")) == ["Learned", "Missed", "Learned"]
    tab.click("See this week's list")
    expect tab.texts(css(".paper .spelling")) == ["bee", "dog", "eel"]
    expect tab.texts(css(".explanation p")) == ["1 word missed last time", "2 words not yet tried"]
    expect tab.is_visible("Test on Mon, Mar 8")
  })
}

test "an early test gets a reminder, and a check that's passed is mastered"
    with scenarios, test_tabs {
  play(() => {
    School { ann, mia, .. } = school()
    mark_week(ann, mia, missed: ["bee", "cat"])
    mark_week(ann, mia, missed: ["dog"])
    tab = ann.open_tab("/children/{mia}/lists/3")
    expect tab.has_text(css(".alert"), "This test isn't due until Mon, Mar 8.")
    expect tab.texts(css(".paper .badge")) == ["Try again", "Check", "New"]
    for target in ["dog is right", "ant is right", "Finish the test", "Save marks"] {
      tab.click(target)
    }

    expect tab.texts(css(".paper .badge")) == ["Learned", "Mastered", "Missed"]
    tab.visit("/children/{mia}/lists/5")
    expect tab.is_visible("There's no list 5 yet.")
  })
}

test "a parent is told if the other has marked the list first" with scenarios, test_tabs {
  play(() => {
    School { tess, ann, mia, .. } = school()
    tab = parent_of(tess, mia, "bo").open_tab("/children/{mia}/lists/1")
    tab.click("ant is right")
    tab.click("Finish the test")
    tab.set_network(:late_request(5s))
    tab.click("Save marks")
    mark_week(ann, mia, missed: ["ant"])
    tab.set_network(:ok)
    wait(20s)
    expect tab.is_visible(
      "ann marked this list first, so the ticks that you made here weren't saved."
    )
    expect tab.is_visible("2 out of 3") and tab.is_visible("List 1, marked by ann on Mon, Mar 1")
    expect listed_words(ann, mia) == ["ant", "dog", "eel"]
  })
}

test "a word that the teacher swaps in during a test isn't missed unseen"
    with scenarios, test_tabs {
  play(() => {
    School { tess, ann, oaks, mia } = school()
    tab = ann.open_tab("/children/{mia}/lists/1")
    for target in ["ant is right", "bee is right", "cat is right", "Finish the test"] {
      tab.click(target)
    }

    tess.send(Server.words.remove(oaks, ["bee"]))
    wait(5s)
    tab.click("Save marks")
    expect tab.has_text(css("body"), "changed") and ann.send(Server.lists.past(mia)).is_empty()
    for target in ["dog is right", "Finish the test", "Save marks"] { tab.click(target) }
    expect tab.is_visible("3 out of 3")
  })
}

test "the address of someone else's child shows nothing of them" with scenarios, test_tabs {
  play(() => {
    School { tess, ann, oaks, .. } = school()
    tab = ann.open_tab("/children/{enroll(tess, oaks, "Leo")}")
    expect tab.is_visible("That child isn't one of yours, or has left the class.")
    expect not tab.received_text().contains("Leo")
  })
}

test "a question that's left open doesn't mark the next list" with scenarios, test_tabs {
  play(() => {
    School { tess, ann, mia, .. } = school()
    tab = parent_of(tess, mia, "bo").open_tab("/children/{mia}/lists/1")
    tab.click("ant is right")
    tab.click("Finish the test")
    mark_week(ann, mia, missed: ["ant"])
    wait(20s)
    if tab.is_visible("Save marks") { tab.click("Save marks") }
    expect tab.has_text(css(".alert"), "ann marked this list first")
    expect ann.send(Server.lists.past(mia)).size == 1
  })
}

test "a parent is asked before they leave ticks unsaved" with scenarios, test_tabs {
  play(() => {
    School { ann, mia, .. } = school()
    tab = ann.open_tab("/children/{mia}/lists/1")
    tab.click("ant is right")
    tab.click("Home")  // A test's tab answers no.
    expect tab.is_checked("ant is right")

    tab.set_allowed(:dialogs, true)
    for target in ["Home", "Open Mia's list", "Start the test"] { tab.click(target) }
    expect tab.is_visible("0 of 3 ticked")
  })
}

test "ticks outlast a reload, and stay with their own list" with scenarios, test_tabs {
  play(() => {
    School { tess, oaks, mia, .. } = school()
    tab = tess.open_tab("/children/{mia}/lists/1")
    tab.set_allowed(:dialogs, true)  // A phone doesn't ask before it discards a tab.
    for word in ["ant", "cat"] { tab.click("{word} is right") }
    tab.reload()
    expect tab.is_visible("2 of 3 ticked")
    for target in ["Finish the test", "Save marks"] { tab.click(target) }
    expect tab.texts(css(".paper .badge")) == ["Learned", "Missed", "Learned"]

    tab.visit("/children/{enroll(tess, oaks, "Leo")}/lists/1")
    expect tab.is_visible("0 of 3 ticked")
  })
}

test "a list can be marked in a browser that can't store its ticks" with scenarios, test_tabs {
  play(() => {
    School { ann, mia, .. } = school()
    tab = ann.open_tab("/children/{mia}/lists/1")
    tab.set_storage_full(true)
    for target in ["ant is right", "cat is right", "Finish the test", "Save marks"] {
      tab.click(target)
    }

    expect tab.is_visible("2 out of 3")
  })
}
