// These tests break each rule in `State.rules` on purpose. The mutations never do, so nothing else
// would notice if a rule were weakened or removed.

const oaks = Class { teacher_id: "tess", settings: Settings { name: "Oaks", list_length: 2 } }

const mia = Child { name: "Mia", parent_ids: ["ann"], added_at: Moment.epoch() }

// Tess teaches the Oaks, and Ann's daughter Mia is one of them.
fn school() -> State {
  var db = State {}
  db.classes.insert("oaks", oaks)
  db.children.insert("mia", Private("oaks", mia))
  db
}

fn is_allowed(user_id: Str, role: Role, make_edit: fn(edit State)) -> Bool {
  before = school()
  var after = copy before, tx = saved_state.fake_tx(user_id, Moment.epoch(), role.rank())
  make_edit(edit after)
  saved_state.run_rules(before, after, edit tx)
  tx.broken_rule is none
}

test "only a teacher can set someone else's name" {
  expect is_allowed("ann", :parent, db => db.names.put("ann", "Ann"))
  expect not is_allowed("bo", :parent, db => db.names.put("ann", "Ann"))
  expect is_allowed("tess", :teacher, db => db.names.put("ann", "Ann"))
}

test "only its teacher or an admin changes a class" {
  toms = Class { ..oaks, teacher_id: "tom" }
  expect is_allowed("tess", :teacher, db => db.classes.put("elms", oaks))
  expect is_allowed("head", :admin, db => db.classes.put("oaks", toms))
  expect not is_allowed(each("tess", "tom"), :teacher, db => db.classes.put("oaks", toms))
  expect not is_allowed("tess", :parent, db => db.classes.put("elms", oaks))
}

test "only its teacher or an admin changes a class's words" {
  year = YearWords { in_order: [Word { spelling: "owl" }] }
  expect is_allowed("tess", :teacher, db => db.words.put("oaks", year))
  expect not is_allowed("tom", :teacher, db => db.words.put("oaks", year))
}

test "only their teacher or an admin changes a child, or who their parents are" {
  changed = Private("oaks", Child { ..mia, parent_ids: ["ann", "tom"] })
  expect is_allowed("tess", :teacher, db => db.children.put("mia", changed))
  expect not is_allowed("tom", :teacher, db => db.children.put(each("mia", "leo"), changed))
  expect not is_allowed("ann", :parent, db => db.children.put("mia", changed))
}
