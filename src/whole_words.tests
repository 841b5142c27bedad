// A child copies each word as it's shown, so it mustn't be split while a line could hold it.
import test_tabs { BrowserTab, css }
import server/scenarios { TestClient }
import ./children { enroll }
import ./classes { tess_with_class }
import ./lists { mark_week }
import ./main { play }
import ./parents { parent_of }
import ./word_entry

const phone = 360
const a4 = 718  // inside Chromium's usual margins

// Mia missed the first three words in list 1, so they're her list 2. Returns her parent, and her
// id.
fn after_missing(text: Str) -> (TestClient, Text) {
  (tess, oaks) = tess_with_class(text)
  mia = enroll(tess, oaks, "Mia")
  ann = parent_of(tess, mia, "ann")
  mark_week(ann, mia, missed: word_entry.read_words(text).map(word => Text(word.spelling)))
  (ann, mia)
}

// A word on two lines is taller than any one line.
fn are_whole(tab: BrowserTab) -> Bool {
  tab.bounding_boxes(css(".paper .spelling")).all(box => box.height < 48.0)
}

test "long words are whole on the worksheet, on the screen and on paper" with scenarios, test_tabs {
  is_printed = each(false, true)
  play(() => {
    (ann, mia) = after_missing("accommodation, pronunciation, misunderstanding")
    tab = ann.open_tab("/children/{mia}/worksheet")
    if is_printed { tab.resize(a4, 1_000) }
    tab.set_printing(is_printed)
    expect are_whole(tab) and tab.count(css(".blank")) == 9
  })
}

test "long words are whole on a phone" with scenarios, test_tabs {
  play(() => {
    (ann, mia) = after_missing("accommodation, pronunciation, misunderstanding")
    tab = ann.open_tab("/")
    tab.resize(phone, 740)
    for screen in ["", "/lists/2", "/lists/1", "/worksheet"] {
      tab.visit("/children/{mia}{screen}")
      expect tab.count(css(".paper .spelling")) == 3 and are_whole(tab)
    }
  })
}
