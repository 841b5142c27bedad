// What someone has entered on a screen, and has yet to save, has to outlast an interruption.
import test_tabs { BrowserTab }
import server/scenarios { wait }
import ./helpers { School, school }
import ./main { play }
import ./words

type Work = ticks | new_words | settings
type Interruption = reload | outage | someone_elses_change

const typed_words: Text = List.filled_by(10, i => "word{i}: Its sentence.").join("\n")

test "unsaved work is still there after an interruption" with scenarios, test_tabs {
  (work, interruption) = (each(Work.all), each(Interruption.all))
  play(() => {
    here = school()
    tab = begin(work, here)
    tab.set_allowed(:dialogs, true)
    match interruption {
      :reload => tab.reload()
      :outage => {
        scenarios.kill()
        wait(1m)
        scenarios.start([])
      }
      :someone_elses_change => here.tess.send(Server.words.move(here.oaks, "ant", none))
    }

    wait(1m)
    expect is_kept(work, tab)
  })
}

test "words that are half entered can be copied back after a look at another tab"
    with scenarios, test_tabs {
  play(() => {
    tab = begin(:new_words, school())
    for target in ["Settings", "Words"] { tab.click(target) }
    expect typed_words.lines().all(line => tab.screen().contains(line))
  })
}

fn begin(work: Work, here: School) -> BrowserTab {
  tab = here.tess.open_tab(match work {
    :ticks => "/children/{here.mia}/lists/1"
    :new_words => "/classes/{here.oaks}?tab=words"
    :settings => "/classes/{here.oaks}?tab=settings"
  })

  match work {
    :ticks => tab.click("bee is right")
    :new_words => tab.type("Words to add", typed_words)
    :settings => tab.type("Class name", "Elms")
  }

  tab
}

fn is_kept(work: Work, tab: BrowserTab) -> Bool {
  match work {
    :ticks => tab.is_checked("bee is right") and tab.is_visible("1 of 3 ticked")
    :new_words => tab.value("Words to add") == typed_words
    :settings => tab.value("Class name") == "Elms"
  }
}
