// A list that the teacher changes while a parent is ticking it.
import test_tabs { BrowserTab, css }
import server/scenarios
import ./children { enroll }
import ./classes { tess_with_class }
import ./lists { School }
import ./main { play }
import ./parents { parent_of }
import ./plans { give_words }
import ./words

const refusal = "The teacher has just changed this list. Check it, and save again."

// Ann has Mia's first list open, which is "ant, bee, cat", and has ticked these.
fn begin_test(ticked: [Str]) -> (School, BrowserTab) {
  (tess, oaks) = tess_with_class("ant, bee, cat, dog, eel")
  mia = enroll(tess, oaks, "Mia")
  ann = parent_of(tess, mia, "ann")
  tab = ann.open_tab("/children/{mia}/lists/1")
  tab.set_allowed(:dialogs, true)  // A phone doesn't ask before it discards a tab.
  for word in ticked { tab.click("{word} is right") }
  (School { tess, ann, oaks, mia }, tab)
}

// A ticked word has a "+" after it.
fn shown_ticks(tab: BrowserTab) -> Text {
  tab.texts(css(".paper .spelling"))
    .map(word => if tab.is_checked("{word} is right") { "{word}+" } else { word })
    .join(" ")
}

fn save(tab: BrowserTab) {
  for target in ["Finish the test", "Save marks"] { tab.click(target) }
}

fn was_refused(here: School, tab: BrowserTab) -> Bool {
  tab.has_text(css("body"), refusal) and here.ann.send(Server.lists.past(here.mia)).is_empty()
}

test "ticks for a list that has changed are refused once, even after reloads"
    with scenarios, test_tabs {
  play(() => {
    (here, tab) = begin_test(["ant", "bee", "cat"])
    here.tess.send(Server.words.remove(here.oaks, ["bee"]))
    for _ in 0..2 { tab.reload() }
    save(tab)
    expect was_refused(here, tab) and shown_ticks(tab) == "ant+ cat+ dog"
    tab.click("dog is right")
    save(tab)
    expect tab.is_visible("3 out of 3")
  })
}

test "ticks are saved after a reload if the change left their list alone"
    with scenarios, test_tabs {
  play(() => {
    (here, tab) = begin_test(["ant", "cat"])
    here.tess.send(Server.words.remove(here.oaks, ["eel"]))
    tab.reload()
    save(tab)
    expect tab.is_visible("2 out of 3")
  })
}

test "ticks are refused after a reload if an own word has changed their list"
    with scenarios, test_tabs {
  play(() => {
    (here, tab) = begin_test(["ant", "cat"])
    give_words(here.tess, here.mia, "said")
    tab.reload()
    save(tab)
    expect was_refused(here, tab) and shown_ticks(tab) == "said ant+ bee"
  })
}

test "with nothing ticked, a reload starts afresh" with scenarios, test_tabs {
  play(() => {
    (here, tab) = begin_test(["ant", "ant"])
    here.tess.send(Server.words.remove(here.oaks, ["bee"]))
    tab.reload()
    tab.click("dog is right")
    save(tab)
    expect tab.is_visible("1 out of 3")
  })
}
