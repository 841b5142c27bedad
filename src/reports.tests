import test_tabs { css }
import server/scenarios
import ./helpers { School, mark_week, school }
import ./main { play }
import ./words

const figures = ".stats dd:nth-of-type(1)"

test "a parent sees where their child stands, and each list's score" with scenarios, test_tabs {
  play(() => {
    School { tess, ann, oaks, mia } = school()
    _ = tess.send(Server.words.add(oaks, "jay, koi"))
    mark_week(ann, mia, missed: ["bee"])                // ant, bee, cat
    mark_week(ann, mia, missed: ["bee"])                // bee, dog, eel
    mark_week(ann, mia, missed: ["bee", "cat"])         // bee, ant, cat
    mark_week(ann, mia, missed: ["bee", "cat", "dog"])  // bee, cat, dog
    mark_week(ann, mia, missed: ["bee", "cat"])         // bee, cat, dog
    mark_week(ann, mia, missed: ["bee"])                // bee, cat, eel
    mark_week(ann, mia, missed: ["bee"])                // bee, dog, fox

    tab = ann.open_tab("/children/{mia}?tab=progress")
    expect tab.texts(css(figures)) == ["3", "2", "1", "4"]
    for (stage, count) in [("mastered", 3), ("learned", 2), ("missed", 1), ("untried", 4)] {
      expect tab.attribute(css(".tally-bar .{stage}"), "style")?.contains("flex-grow: {count}")
        == true
    }

    expect tab.texts(css("li.mastered")) == ["ant", "dog", "eel"]
    expect tab.texts(css("li.learned")) == ["cat", "fox"]
    expect tab.texts(css("li.missed")) == ["bee · missed 7 times"]
    expect tab.texts(css(".towers strong")) == ["2/3", "2/3", "1/3", "0/3", "1/3", "2/3", "2/3"]
    expect tab.count(css(".brick")) == 21 and tab.count(css(".brick.right")) == 10
  })
}

test "a removed word leaves the totals, and stays in the past lists" with scenarios, test_tabs {
  play(() => {
    School { tess, ann, oaks, mia } = school()
    mark_week(ann, mia, missed: ["ant", "bee"])
    tess.send(Server.words.remove(oaks, ["bee"]))
    mark_week(ann, mia, missed: [])  // ant, dog, eel

    tab = ann.open_tab("/children/{mia}?tab=progress")
    expect tab.texts(css(figures)) == ["0", "4", "0", "3"]
    tab.click("Past lists")
    expect tab.texts(css(".list a")) == ["List 2 · Mon, Mar 1", "List 1 · Mon, Mar 1"]
    expect tab.texts(css(".list small")) == ["Every word was right", "Missed ant and bee"]
    expect tab.texts(css(".list strong")) == ["3 out of 3", "1 out of 3"]
  })
}

test "a child who has just begun has every word to come" with scenarios, test_tabs {
  play(() => {
    School { ann, mia, .. } = school()
    tab = ann.open_tab("/children/{mia}?tab=progress")
    expect tab.texts(css(figures)) == ["0", "0", "0", "8"]
    tab.click("Past lists")
    expect tab.is_visible("No list has been marked yet.")
  })
}

test "a parent isn't sent the words that are still to come" with scenarios, test_tabs {
  play(() => {
    School { tess, ann, oaks, mia } = school()
    _ = tess.send(Server.words.add(oaks, "walrus"))
    mark_week(ann, mia, missed: ["bee"])
    tab = ann.open_tab("/children/{mia}?tab=progress")
    expect tab.texts(css(figures)) == ["0", "2", "1", "6"]
    expect tab.received_text().contains("bee") and not tab.received_text().contains("walrus")
  })
}
