import test_tabs { css }
import server/scenarios { TestClient }
import ./helpers { invited, respell, tess_with_class }
import ./main { play }

fn in_order(teacher: TestClient, class_id: Str) -> Text {
  teacher.send(Server.words.list(class_id)).map(word => Text(word.spelling)).join(" ")
}

test "words are added in order, and repeats are skipped" with scenarios {
  play(() => {
    (tess, oaks) = tess_with_class("owl, ant")
    expect tess.send(Server.words.add(oaks, "OWL, cat, Cat, bee"))
      == Addition { added: ["cat", "bee"], skipped: ["OWL", "Cat"] }
    expect in_order(tess, oaks) == "owl ant cat bee"
    expect tess.send(Server.words.add(oaks, " , ")) fails e
      and e.message == "Enter at least one word."
  })
}

test "a word that's pasted from a web page or a PDF repeats the one that was typed" with scenarios {
  play(() => {
    (tess, oaks) = tess_with_class("because, ice cream, 'tis, co-op")
    pasted = "be\u{ad}cause, because\u{200b}, ice\u{a0}cream, ‘tis, co\u{2011}op"
    expect tess.send(Server.words.add(oaks, pasted)).added.is_empty()
  })
}

test "a heading or a spreadsheet's row is pasted as one word and its sentence" with scenarios {
  play(() => {
    (tess, oaks) = tess_with_class("Week 1: ant, bee\ncat\tdog\teel")
    expect tess.send(Server.words.list(oaks)) == [
      Word { spelling: "Week 1", sentence: "ant, bee" },
      Word { spelling: "cat", sentence: "dog eel" },
    ]
  })
}

test "a correction keeps its number, and is refused if nothing of it would show" with scenarios {
  play(() => {
    (tess, oaks) = tess_with_class("ant, bee, cat, dog, eel")
    respell(tess, oaks, Word { spelling: "ant" }, "1. ant")
    expect respell(tess, oaks, Word { spelling: "bee" }, "\u{ad}") fails e
      and e.message == "Enter a word."
    expect in_order(tess, oaks) == "1. ant bee cat dog eel"
  })
}

test "a word is moved, but not to before one that has gone" with scenarios {
  play(() => {
    (tess, oaks) = tess_with_class("ant, bee, cat, dog")
    tess.send(Server.words.move(oaks, "ant", "dog"))
    expect in_order(tess, oaks) == "bee cat ant dog"
    tess.send(Server.words.move(oaks, "bee", none))
    tess.send(Server.words.remove(oaks, ["cat"]))
    expect tess.send(Server.words.move(oaks, "dog", "cat")) fails e
      and e.message == "That word has just been changed or removed."
    expect in_order(tess, oaks) == "ant dog bee"
  })
}

test "a full class takes no more words" with scenarios {
  play(() => {
    (tess, oaks) = tess_with_class(List.filled_by(max_words, i => "w{i}").join(","))
    expect tess.send(Server.words.add(oaks, "owl")) fails e
      and e.message == "A class can have up to 1,600 words."
  })
}

test "nobody else can read or change a teacher's words" with scenarios {
  play(() => {
    (_, oaks) = tess_with_class("ant, bee")
    change = Edit.of(Word { spelling: "ant" }, Word { spelling: "owl" })
    for other in [invited("tom", :teacher).0, invited("ann").0] {
      expect other.send(Server.words.list(oaks)) fails e and e.kind is :not_found
      expect other.send(Server.words.add(oaks, "owl")) fails e and e.kind is :not_found
      expect other.send(Server.words.update(oaks, "ant", change)) fails e and e.kind is :not_found
      expect other.send(Server.words.move(oaks, "ant", none)) fails e and e.kind is :not_found
      expect other.send(Server.words.remove(oaks, ["ant"])) fails e and e.kind is :not_found
    }
  })
}

// ## Through the page

test "pasted words are shown a list at a time, and can be undone" with scenarios, test_tabs {
  play(() => {
    (tess, oaks) = tess_with_class("owl, ant")
    tab = tess.open_tab("/classes/{oaks}?tab=words")
    tab.type("Words to add", "cat\nAnt\nbee: The bee buzzed.")
    tab.click("Add words")
    expect tab.texts(css(".word-group h3")) == ["Words 1 to 3", "Word 4"]
    expect tab.texts(css(".word-group .spelling")) == ["owl", "ant", "cat", "bee"]
    expect tab.is_visible("Each is tested and later checked, so they fill at least 3 lists.")
    expect tab.is_visible("Added 2 words. Skipped 1 that the class already has.")
    tab.click("Undo")
    expect tab.texts(css(".word-group .spelling")) == ["owl", "ant"]
  })
}

test "a word is corrected, but not into another, and then removed" with scenarios, test_tabs {
  play(() => {
    (tess, oaks) = tess_with_class("owl, recieve")
    tab = tess.open_tab("/classes/{oaks}?tab=words")
    tab.click("Edit recieve")
    tab.type("Word", "Owl")
    tab.click("Save")
    expect tab.is_visible("The class already has that word.")
    tab.type("Word", "receive")
    tab.click("Save")
    expect in_order(tess, oaks) == "owl receive"
    tab.click("Edit owl")
    tab.click("Remove word")
    expect tab.texts(css(".word-group .spelling")) == ["receive"]
  })
}

test "a word that's moved to the end of its group stays before the next" with scenarios, test_tabs {
  play(() => {
    (tess, oaks) = tess_with_class("ant, bee, cat, dog")
    tab = tess.open_tab("/classes/{oaks}?tab=words")
    tab.click("Move ant")
    for key in ["down", "down", "enter"] { tab.press(key) }
    expect in_order(tess, oaks) == "bee cat ant dog"
  })
}
