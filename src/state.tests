// These tests break each rule in `State.rules` on purpose. The mutations never do, so nothing else
// would notice if a rule were weakened or removed.

const oaks = Class { teacher_id: "tess", settings: Settings { name: "Oaks", list_length: 2 } }

fn mia() -> Child {
  Child { name: "Mia", parent_ids: ["ann"], added_at: Moment.epoch() }
}

fn mias_list(marks: [(spelling.Spelling, progress.Reason, Bool)]) -> Private<MarkedList> {
  Private("mia", MarkedList {
    marks: marks.map(((text, reason, is_right)) => Mark {
      word: Word { spelling: text },
      reason,
      is_right,
    }),
    marked_by: "ann",
    marked_at: Moment.epoch(),
  })
}

// Tess teaches the Oaks. Ann's daughter Mia is one of them, and missed "bee" in her first list.
fn school() -> State {
  var db = State {}
  db.classes.insert("oaks", oaks)
  db.children.insert("mia", Private("oaks", mia()))
  db.words.insert("oaks", YearWords {
    in_order: [
      Word { spelling: "ant" },
      Word { spelling: "bee" },
      Word { spelling: "cat" },
      Word { spelling: "dog" },
    ],
  })

  db.lists.insert(("mia", 1), mias_list([("ant", :new, true), ("bee", :new, false)]))
  db
}

fn is_allowed(user_id: Str, role: Role, make_edit: fn(edit State)) -> Bool {
  before = school()
  var after = copy before, tx = saved_state.fake_tx(user_id, Moment.epoch(), role.rank())
  make_edit(edit after)
  saved_state.run_rules(before, after, edit tx)
  tx.broken_rule is none
}

test "only a teacher can set someone else's name" {
  expect is_allowed("ann", :parent, db => db.names.put("ann", "Ann"))
  expect not is_allowed("bo", :parent, db => db.names.put("ann", "Ann"))
  expect is_allowed("tess", :teacher, db => db.names.put("ann", "Ann"))
}

test "only its teacher or an admin changes a class" {
  toms = Class { ..oaks, teacher_id: "tom" }
  expect is_allowed("tess", :teacher, db => db.classes.put("elms", oaks))
  expect is_allowed("head", :admin, db => db.classes.put("oaks", toms))
  expect not is_allowed(each("tess", "tom"), :teacher, db => db.classes.put("oaks", toms))
  expect not is_allowed("tess", :parent, db => db.classes.put("elms", oaks))
}

test "only its teacher or an admin changes a class's words" {
  year = YearWords { in_order: [Word { spelling: "owl" }] }
  expect is_allowed("tess", :teacher, db => db.words.put("oaks", year))
  expect not is_allowed("tom", :teacher, db => db.words.put("oaks", year))
}

test "only their teacher or an admin changes a child, or who their parents are" {
  changed = Private("oaks", Child { ..mia(), parent_ids: ["ann", "tom"] })
  expect is_allowed("tess", :teacher, db => db.children.put("mia", changed))
  expect not is_allowed("tom", :teacher, db => db.children.put(each("mia", "leo"), changed))
  expect not is_allowed("ann", :parent, db => db.children.put("mia", changed))
}

test "a child only joins a class that has room" {
  newcomers = each(299, 300)  // Mia is there already.
  expect (newcomers == 299) == is_allowed("tess", :teacher, db => {
    for i in 0..newcomers { db.children.put("{i}", Private("oaks", mia())) }
  })
}

test "a list is marked once, and only goes when its child does" {
  improved = mias_list([("ant", :new, true), ("bee", :new, true)])
  expect not is_allowed("tess", :teacher, db => db.lists.put(("mia", 1), improved))
  expect not is_allowed("tess", :teacher, db => db.lists.remove(("mia", 1)))
  expect not is_allowed("tess", :teacher, db => db.children.remove("mia"))
  expect is_allowed("tess", :teacher, db => {
    db.lists.remove(("mia", 1))
    db.children.remove("mia")
  })
}

test "only a child's parent or teacher marks their list" {
  second = mias_list([("bee", :missed, true), ("cat", :new, true)])
  expect is_allowed("ann", :parent, db => db.lists.put(("mia", 2), second))
  expect is_allowed("tess", :teacher, db => db.lists.put(("mia", 2), second))
  expect not is_allowed("tom", each(:parent, :teacher), db => db.lists.put(("mia", 2), second))
}

test "a marked list is the one that the child was set" {
  for (number, wrong) in [
    (2, mias_list([("bee", :missed, true), ("bee", :missed, true)])),
    (2, mias_list([("bee", :missed, true), ("cat", :new, true), ("dog", :new, true)])),
    (2, mias_list([("cat", :new, true), ("dog", :new, true)])),
    (2, mias_list([("bee", :check, true), ("cat", :new, true)])),
    (2, mias_list([("bee", :missed, true), ("cat", :check, true)])),
    (2, mias_list([("bee", :missed, true), ("ant", :check, true)])),
    (2, mias_list([("cat", :new, true), ("bee", :missed, true)])),
    (2, mias_list([("bee", :missed, true), ("dog", :new, true)])),
    (2, mias_list([("bee", :missed, true)])),
    (2, mias_list([])),
    (3, mias_list([("bee", :missed, true), ("cat", :new, true)])),
    (0, mias_list([("ant", :new, true), ("bee", :new, true)])),
  ] {
    expect not is_allowed("ann", :parent, db => db.lists.put(("mia", number), wrong))
  }
}

test "a marked list has the child's own length" {
  length: ListLength = each(1, 2, 3)
  expect (length == 1) == is_allowed("tess", :teacher, db => {
    db.children.put("mia", Private("oaks", Child { ..mia(), plan: Plan { list_length: length } }))
    db.lists.put(("mia", 2), mias_list([("bee", :missed, true)]))
  })
}

test "a marked list has the child's own words, and none that's passed over" {
  plan = Plan {
    own_words: [Word { spelling: "said" }],
    before_start: ["bee", "cat"],
    list_length: 3,
  }

  for (is_right, list) in [
    (true, mias_list([("bee", :missed, true), ("said", :new, true), ("dog", :new, true)])),
    (false, mias_list([("bee", :missed, true), ("said", :new, true), ("cat", :new, true)])),
    (false, mias_list([("bee", :missed, true), ("dog", :new, true), ("said", :new, true)])),
    (false, mias_list([("bee", :missed, true), ("dog", :new, true)])),
    (false, mias_list([("said", :new, true), ("dog", :new, true)])),
  ] {
    expect is_right == is_allowed("tess", :teacher, db => {
      db.children.put("mia", Private("oaks", Child { ..mia(), plan }))
      db.lists.put(("mia", 2), list)
    })
  }
}

test "a marked list has a new word in each kept place that no missed word needs" {
  kept_places: KeptPlaces = each(0, 1, 15)
  for (is_right, third) in [
    (kept_places == 0, mias_list([("bee", :missed, true), ("ant", :check, true)])),
    (kept_places > 0, mias_list([("bee", :missed, true), ("dog", :new, true)])),
    (false, mias_list([("ant", :check, true), ("dog", :new, true)])),
    (false, mias_list([("bee", :missed, true)])),
  ] {
    expect is_right == is_allowed("tess", :teacher, db => {
      settings = Settings { ..oaks.settings, check_gap: 2, kept_places }
      db.classes.put("oaks", Class { ..oaks, settings })
      db.lists.put(("mia", 2), mias_list([("bee", :missed, false), ("cat", :new, true)]))
      db.lists.put(("mia", 3), third)
    })
  }
}

test "a word can only be saved again after its check if it was missed there" {
  (passed, reason) = (each(true, false), each(progress.Reason.all))
  expect (not passed and reason is :missed) == is_allowed("ann", :parent, db => {
    db.lists.put(("mia", 2), mias_list([("bee", :missed, true), ("cat", :new, true)]))
    db.lists.put(("mia", 3), mias_list([("dog", :new, true)]))
    db.lists.put(("mia", 4), mias_list([("ant", :check, passed)]))
    db.lists.put(("mia", 5), mias_list([("ant", reason, true), ("bee", :check, true)]))
  })
}

test "a class's words and children are deleted with it" {
  (removes_words, removes_mia) = (each(true, false), each(true, false))
  expect (removes_words and removes_mia) == is_allowed("tess", :teacher, db => {
    db.classes.remove("oaks")
    if removes_words { db.words.remove("oaks") }
    if removes_mia {
      db.lists.remove(("mia", 1))
      db.children.remove("mia")
    }
  })
}
