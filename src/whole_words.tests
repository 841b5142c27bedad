// A child copies each word as it's shown, so it mustn't be split while a line could hold it.
import test_tabs { BoundingBox, BrowserTab, css }
import server/scenarios { TestClient }
import ./helpers { enroll, give_length, mark_week, parent_of, signed_in, tess_with_class }
import ./main { play }
import ./word_entry

const phone = 360
const a4 = 718  // inside Chromium's usual margins

// Mia missed all these words in list 1, so they're her list 2. Returns her parent, and her
// id.
fn after_missing(text: Str) -> (TestClient, Text) {
  (tess, oaks) = tess_with_class(text)
  mia = enroll(tess, oaks, "Mia")
  ann = parent_of(tess, mia, "ann")
  missed = word_entry.read_words(text).map(word => Text(word.spelling))
  give_length(tess, mia, missed.size)
  mark_week(ann, mia, missed)
  (ann, mia)
}

fn is_one_line(word: BoundingBox) -> Bool { word.height < 48.0 }

fn are_whole(tab: BrowserTab) -> Bool {
  tab.bounding_boxes(css(".paper .spelling")).all(is_one_line)
}

test "long words are whole on the worksheet, on the screen and on paper" with scenarios, test_tabs {
  is_printed = each(false, true)
  play(() => {
    (ann, mia) = after_missing("accommodation, pronunciation, misunderstanding")
    tab = ann.open_tab("/children/{mia}/worksheet")
    if is_printed { tab.resize(a4, 1_000) }
    tab.set_printing(is_printed)
    expect are_whole(tab) and tab.count(css(".blank")) == 9
  })
}

test "long words are whole on a phone" with scenarios, test_tabs {
  play(() => {
    (ann, mia) = after_missing("accommodation, pronunciation, misunderstanding")
    tab = ann.open_tab("/")
    tab.resize(phone, 740)
    for screen in ["", "/lists/2", "/lists/1", "/worksheet"] {
      tab.visit("/children/{mia}{screen}")
      expect tab.count(css(".paper .spelling")) == 3 and are_whole(tab)
    }
  })
}

test "a word is whole on the card for practice" with scenarios, test_tabs {
  play(() => {
    (ann, mia) = after_missing("misunderstanding")
    tab = ann.open_tab("/children/{mia}/practice")
    tab.resize(phone, 740)
    expect is_one_line(tab.bounding_box(css(".spelling")))
  })
}

// ## Every length, on every screen

// These have 11 to 40 letters. Some have a space or a hyphen, where a browser would rather break.
const every_length: Text =
  List.filled_by(30, i => "nn{["n", " ", "-"][i % 3]}{"m".repeat(i + 8)}").join(",")

// What a line of the paper has before and after its word.
const margins = 80.0

test "a word is only split if it fills a line, and nothing is cut off" with scenarios, test_tabs {
  set_time_limit(2m)
  (width, is_printed) = each((320, false), (phone, false), (a4, true), (1_200, false))
  play(() => {
    (_, mia) = after_missing(every_length)
    tab = signed_in("tess").open_tab("/")
    tab.resize(width, 800)
    tab.set_printing(is_printed)
    for screen in ["", "?tab=plan", "/lists/1", "/lists/2", "/worksheet"] {
      tab.visit("/children/{mia}{screen}")
      line = tab.bounding_box(css(".paper")).width - margins
      words = tab.bounding_boxes(css(".paper .spelling"))
      expect words.size == 30 and words.all(word => is_one_line(word) or word.width >= line)
      expect not tab.overflows_horizontally(css("html, .paper, .paper li, .paper .spelling"))
    }

    spaces = tab.bounding_boxes(css(".blank"))
    expect spaces.size == 3 * 30 and spaces.all(space => space.width >= 60.0)
  })
}

test "the longest words aren't cut off where they're only named" with scenarios, test_tabs {
  play(() => {
    (ann, mia) = after_missing(every_length)
    tab = ann.open_tab("/")
    tab.resize(phone, 740)
    expect not tab.overflows_horizontally(css("html, .chips"))
    for screen in ["?tab=progress", "?tab=history", "/lists/2"] {
      tab.visit("/children/{mia}{screen}")
      expect not tab.overflows_horizontally(css("html, .chips, small"))
    }

    tab.click("Finish the test")
    expect not tab.overflows_horizontally(css("dialog"))
  })
}
