// A list that the teacher changes while a parent is ticking it.
import calls { Edit }
import test_tabs { BrowserTab, css }
import server/scenarios { wait }
import ./helpers {
  School, give_words, list_changed_message, listed_words, mark_week, respell, school, seen_list,
}
import ./lists
import ./main { play }
import ./steps { Step, take_step }
import ./words { Word }

// Ann has Mia's first list open, which is "ant, bee, cat", and has ticked these.
fn begin_test(ticked: [Str]) -> (School, BrowserTab) {
  here = school("ant, bee, cat, dog, eel")
  tab = here.ann.open_tab("/children/{here.mia}/lists/1")
  tab.set_allowed(:dialogs, true)  // A phone doesn't ask before it discards a tab.
  for word in ticked { tab.click("{word} is right") }
  (here, tab)
}

// A ticked word has a "+" after it.
fn shown_ticks(tab: BrowserTab) -> Text {
  tab.texts(css(".paper .spelling"))
    .map(word => if tab.is_checked("{word} is right") { "{word}+" } else { word })
    .join(" ")
}

fn save(tab: BrowserTab) {
  for target in ["Finish the test", "Save marks"] { tab.click(target) }
}

fn was_refused(here: School, tab: BrowserTab) -> Bool {
  tab.has_text(css("body"), list_changed_message)
    and here.ann.send(Server.lists.past(here.mia)).is_empty()
}

test "ticks for a list that has changed are refused once, even after reloads"
    with scenarios, test_tabs {
  play(() => {
    (here, tab) = begin_test(["ant", "bee", "cat"])
    here.tess.send(Server.words.remove(here.oaks, ["bee"]))
    for _ in 0..2 { tab.reload() }
    save(tab)
    expect was_refused(here, tab) and shown_ticks(tab) == "ant+ cat+ dog"
    tab.click("dog is right")
    save(tab)
    expect tab.is_visible("3 out of 3")
  })
}

test "a new sentence is a change too, and the ticks stay" with scenarios, test_tabs {
  is_reloaded = each(false, true)
  play(() => {
    (here, tab) = begin_test(["ant", "bee"])
    bee = Word { spelling: "bee" }
    change = Edit.of(bee, Word { ..bee, sentence: "A bee stings." })
    _ = here.tess.send(Server.words.update(here.oaks, "bee", change))
    if is_reloaded { tab.reload() }
    save(tab)
    expect was_refused(here, tab) and shown_ticks(tab) == "ant+ bee+ cat"
    expect tab.is_visible("A bee stings.")
    save(tab)
    expect tab.is_visible("2 out of 3")
  })
}

test "unsaved ticks only get a warning if they differ from someone else's marks"
    with scenarios, test_tabs {
  missed = each("cat", "bee")
  play(() => {
    (here, tab) = begin_test(["ant", "bee"])
    respell(here.tess, here.oaks, Word { spelling: "ant" }, "Ant")
    mark_week(here.tess, here.mia, missed: [missed])
    wait(5s)
    warning: Text = "tess marked this list first, so the ticks that you made here weren't saved."
    expect tab.is_visible("2 out of 3")
    expect tab.texts(css(".alert")) == if missed == "cat" { [] } else { [warning] }
  })
}

test "ticks are saved after a reload if the change left their list alone"
    with scenarios, test_tabs {
  play(() => {
    (here, tab) = begin_test(["ant", "cat"])
    here.tess.send(Server.words.remove(here.oaks, ["eel"]))
    tab.reload()
    save(tab)
    expect tab.is_visible("2 out of 3")
  })
}

test "ticks are refused after a reload if an own word has changed their list"
    with scenarios, test_tabs {
  play(() => {
    (here, tab) = begin_test(["ant", "cat"])
    give_words(here.tess, here.mia, "said")
    tab.reload()
    save(tab)
    expect was_refused(here, tab) and shown_ticks(tab) == "said ant+ bee"
  })
}

test "with nothing ticked, a reload starts afresh" with scenarios, test_tabs {
  play(() => {
    (here, tab) = begin_test(["ant", "ant"])
    here.tess.send(Server.words.remove(here.oaks, ["bee"]))
    tab.reload()
    tab.click("dog is right")
    save(tab)
    expect tab.is_visible("1 out of 3")
  })
}

test "a change during the last question is refused once, whether or not the page has heard of it"
    with scenarios, test_tabs {
  (delay, is_reloaded) = (each(0s, 20s), each(false, true))
  play(() => {
    (here, tab) = begin_test(["ant", "bee", "cat"])
    tab.click("Finish the test")
    here.tess.send(Server.words.remove(here.oaks, ["bee"]))
    wait(delay)
    tab.click("Save marks")
    expect was_refused(here, tab) and shown_ticks(tab) == "ant+ cat+ dog"
    if is_reloaded { tab.reload() }
    save(tab)
    expect tab.is_visible("2 out of 3")
  })
}

test "a save that a change overtakes is refused once" with scenarios, test_tabs {
  play(() => {
    (here, tab) = begin_test(["ant", "bee", "cat"])
    tab.set_network(:late_request(5s))
    save(tab)
    here.tess.send(Server.words.remove(here.oaks, ["bee"]))
    tab.set_network(:ok)
    wait(6s)
    expect was_refused(here, tab)
    tab.reload()
    save(tab)
    expect tab.is_visible("2 out of 3")
  })
}

test "a save that fails for another reason doesn't count as being told" with scenarios, test_tabs {
  play(() => {
    (here, tab) = begin_test(["ant", "bee", "cat"])
    tab.set_network(:offline)
    save(tab)
    wait(1m)
    here.tess.send(Server.words.remove(here.oaks, ["bee"]))
    tab.set_network(:ok)
    wait(1m)
    save(tab)
    expect was_refused(here, tab)
  })
}

test "ticks that an earlier release stored without their list are kept, and refused once"
    with scenarios, test_tabs {
  play(() => {
    (here, tab) = begin_test(["ant"])
    [key] = tab.stored_keys(:session).filter(it => it.contains("ticks")) else panic("it has one")
    tab.store(:session, key, `{"words": ["ant", "dog"]}`, is_heard: false)
    tab.reload()
    save(tab)
    expect was_refused(here, tab) and shown_ticks(tab) == "ant+ bee cat"
    save(tab)
    expect tab.is_visible("1 out of 3")
  })
}

// ## Drawn tests, with every kind of change

type Place = Int where 0 <= it <= 3
type Event = tick(Place) | change(Step) | reload | save
type Events = List<Event> where it.size <= 8

test "a save is refused just if the list has changed since the parent was last told" (
  first: Place,
  change: Step,
  events: (Events, Events),
) with scenarios, test_tabs {
  set_time_limit(5m)
  play_test([Event.tick(first), :change(change)] + events.0 + [:reload] + events.1)
}

test "a change is told of even if it's undone, or if a tick comes after it"
    with scenarios, test_tabs {
  (middle, end) = (each(Event.tick(0), :reload, :save), each(Event.tick(1), :reload, :save))
  (change, undoing) = (Step.give(:first_child, :cat), Step.take_back(:first_child, :cat))
  play_test([:tick(0), :change(change), middle, :change(undoing), end])
}

test "a change to the family is no change to the list" with scenarios, test_tabs {
  play_test([:tick(0), :change(:edit_family)])
}

// It ends with as many saves as it should take.
fn play_test(events: [Event]) {
  play(() => {
    (here, tab) = begin_test([])
    var ticked = Set<Text>(), has_changed = false
    for event in events + [Event.save, :save] {
      (list, listed) = (seen_list(here.ann, here.mia).value, listed_words(here.ann, here.mia))
      if listed.is_empty() { return }
      right = listed.map(word => ticked.has(word.lower_ascii()))
      expect listed.map(word => tab.is_checked("{word} is right")) == right

      match event {
        :tick(place) => {
          word = listed[place % listed.size]
          tab.click("{word} is right")
          if not ticked.add(word.lower_ascii()) { _ = ticked.swap_remove(word.lower_ascii()) }
        }
        :change(:add_child | :mark(_, _) | :miss_all(_) | :master_all(_) | :restart) => {}
        :change(step) => {
          take_step(here.tess, here.oaks, step)
          wait(5s)
          if seen_list(here.ann, here.mia).value != list { has_changed = true }
        }
        :reload => {
          tab.reload()
          if ticked.is_empty() { has_changed = false }
        }
        :save if has_changed => {
          save(tab)
          expect was_refused(here, tab)
          has_changed = false
        }
        :save => {
          save(tab)
          saved = here.ann.send(Server.lists.past(here.mia))
          expect saved.map(it => it.marks.map(mark => mark.is_right)) == [right]
          return
        }
      }
    }
  })
}
