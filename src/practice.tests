import test_tabs { css }
import server/scenarios
import ./helpers { School, enroll, mark_week, school, tess_with_class }
import ./lists
import ./main { play }

test "a child practices each word until it's right, and nothing is marked"
    with scenarios, test_tabs {
  play(() => {
    School { ann, mia, .. } = school()
    tab = ann.open_tab("/children/{mia}")
    tab.click("Practice")
    for at, word in ["ant", "bee", "cat"] {
      expect tab.is_visible("Word {at + 1} of 3") and tab.is_visible(word)
      tab.click("Cover it")
      expect not tab.has_text(css(".flashcard"), word)
      tab.type("Write the word", "{word}t")
      tab.click("Check it")
      expect tab.is_visible("You wrote “{word}t”. Can you spot the difference?")
      tab.click("Cover it again")
      tab.type("Write the word", "{word} ")
      tab.click("Check it")
      tab.click("Next")
    }

    expect tab.is_visible("You've practiced every word!")
    expect ann.send(Server.lists.past(mia)).is_empty()
  })
}

test "a child can get a word right that was pasted from a PDF" with scenarios, test_tabs {
  play(() => {
    (tess, oaks) = tess_with_class("\u{fb01}sh")
    tab = tess.open_tab("/children/{enroll(tess, oaks, "Mia")}/practice")
    tab.click("Cover it")
    tab.type("Write the word", "fish")
    tab.click("Check it")
    expect tab.is_visible("That's right!")
  })
}

test "capitals count in practice" with scenarios, test_tabs {
  play(() => {
    School { ann, mia, .. } = school("Monday")
    tab = ann.open_tab("/children/{mia}/practice")
    for (cover, attempt, verdict) in [
      ("Cover it", "monday", "You wrote “monday”. Can you spot the difference?"),
      ("Cover it again", "Monday", "That's right!"),
    ] {
      tab.click(cover)
      tab.type("Write the word", attempt)
      tab.click("Check it")
      expect tab.is_visible(verdict)
    }
  })
}

test "the worksheet has this week's words" with scenarios, test_tabs {
  play(() => {
    School { ann, mia, .. } = school()
    mark_week(ann, mia, missed: ["cat"])
    tab = ann.open_tab("/children/{mia}")
    tab.click("Worksheet")
    expect tab.is_visible("Mia's list 2") and tab.texts(css(".spelling")) == ["cat", "dog", "eel"]
  })
}
