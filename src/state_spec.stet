// What the saved rows say about a child. This is for claims, and none of it runs.
import server/private_rows
import ./planning { Entry }
import ./planning_spec { list_called_for }
import ./progress { Mark }
import ./spelling { Word }
import ./state { Settings, State }

// A proof's texts and numbers have no limits, so these give them the code's.
pub type Id = Text where it.size <= Size.max_items()
pub type Count = Int where 0 <= it <= Size.max_items()

pub spec fn lists_marked(db: State, child_id: Id) -> Int { db.lists.count_under(child_id) }

pub spec fn settings_for(db: State, child_id: Id) -> Settings? {
  db.classes.row(try db.children.row(child_id)?.owner)?.settings
}

pub spec fn words_for(db: State, child_id: Id) -> [Word] {
  class_id = db.children.row(child_id)?.owner else return []
  db.words.row(class_id)?.in_order else []
}

pub spec fn marks_in(db: State, child_id: Id, number: Count) -> [Mark] {
  db.lists.row((child_id, number))?.read(private_rows.read_as(child_id))?.marks else []
}

// The marks of their first `count` lists.
pub spec fn history_of(db: State, child_id: Id, count: Count) -> [List<Mark>] {
  range_list(0, count).map(index => marks_in(db, child_id, index + 1))
}

// The list that should follow their first `count`.
pub spec fn list_after(db: State, child_id: Id, count: Count) -> [Entry] {
  settings = settings_for(db, child_id) else return []
  list_called_for(
    history_of(db, child_id, count),
    words_for(db, child_id),
    settings.list_length,
    settings.check_gap,
  )
}
