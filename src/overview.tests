import test_tabs { css, wait }
import server/scenarios { move_clock }
import ./helpers { School, enroll, invited, mark_week, school, signed_in, tess_with_class }
import ./main { play }

test "the teacher sees the words that keep coming back, and each child" with scenarios, test_tabs {
  play(() => {
    School { tess, oaks, mia, .. } = school()
    (leo, _) = (enroll(tess, oaks, "Leo"), enroll(tess, oaks, "Sam"))
    mark_week(tess, leo, missed: ["ant", "bee"])
    move_clock(24h * 11)
    teacher = signed_in("tess")
    mark_week(teacher, mia, missed: ["ant", "bee", "cat"])
    mark_week(teacher, mia, missed: ["bee", "cat"])
    mark_week(teacher, mia, missed: ["bee", "dog"])

    // Mia has learned "cat" by now, and "dog" has only been missed once.
    tab = teacher.open_tab("/classes/{oaks}")
    expect tab.texts(css(".tricky .spelling")) == ["bee", "ant"]
    expect tab.texts(css(".tricky li")) == ["Mia ×3", "Leo", "Leo"]
    expect tab.texts(css(".tricky td:last-child")) == ["4", "2"]
    expect tab.texts(css(".stats dd")) == ["3", "4", "2", "2"]
    expect tab.texts(css(".each-child tbody tr > *"))
        .chunks(5)
        .list()
        .map(cells => cells.join(" | "))
      == [
        "Leo | 1 | 2 | 1/3 | Was due Mon, Mar 8",
        "Mia | 2 | 2 | 1/3 | Test on Fri, Mar 19",
        "Sam | 0 | 0 | – | Was due Mon, Mar 8",
      ]
  })
}

test "the overview follows a parent's marks as they're saved" with scenarios, test_tabs {
  play(() => {
    School { tess, ann, oaks, mia } = school()
    tab = tess.open_tab("/classes/{oaks}")
    expect tab.is_visible("None at the moment.")
    for _ in 0..3 { mark_week(ann, mia, missed: ["cat"]) }
    wait(5s)
    expect tab.texts(css(".tricky .spelling")) == ["cat"]
    expect tab.texts(css(".known > span")) == ["4"]  // Two are mastered, and two learned.
  })
}

test "a test is overdue ten days after the latest one, and no sooner" with scenarios, test_tabs {
  play(() => {
    School { tess, oaks, mia, .. } = school()
    for child in [copy mia, enroll(tess, oaks, "Leo")] { mark_week(tess, child, missed: []) }
    move_clock(24h * 7)
    mark_week(signed_in("ann"), mia, missed: [])
    move_clock(24h * 7)

    tab = signed_in("tess").open_tab("/classes/{oaks}")
    expect tab.texts(css(".each-child .status")) == ["Was due Mon, Mar 8", "Ready to test"]
    expect tab.texts(css(".stats dd")) == ["2", "3", "1", "0"]
  })
}

test "a child's page links to the class for a teacher, but not a parent" with scenarios, test_tabs {
  play(() => {
    School { tess, ann, oaks, mia } = school()
    expect ann.open_tab("/children/{mia}").count(css("a", text: "Oaks")) == 0
    tab = tess.open_tab("/classes/{oaks}")
    tab.click("Mia")
    tab.click("Oaks")
    expect tab.address() == "/classes/{oaks}"
  })
}

test "a class with no children says what to do next" with scenarios, test_tabs {
  play(() => {
    (tess, oaks) = tess_with_class("")
    tab = tess.open_tab("/classes/{oaks}")
    tab.click("Add the children")
    expect tab.is_visible("There are no children yet.")
  })
}

test "neither a parent nor another teacher sees the overview" with scenarios {
  play(() => {
    School { ann, oaks, .. } = school()
    for other in [ann, invited("tom", :teacher).0] {
      expect other.send(Server.overview.of_class(oaks)) fails e and e.kind is :not_found
    }
  })
}
