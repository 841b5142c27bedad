// A teacher's classes, and their settings.
import calls { Edit, Seen }
import server/backend { Staff, Tx, User }
import ./access
import ./account
import ./children
import ./roles { Role }
import ./state { Class, State }
import ./state_spec { Id, child_is_unchanged, runs_class, weeks_are_unchanged }

pub type Settings = state.Settings

pub data ClassSummary {
  key id: Text,
  settings: Settings,
  teacher: Text,
  child_count: Int,
  word_count: Int,
}

fn summary(db: State, id: Str, class: Class) -> ClassSummary {
  ClassSummary {
    id,
    settings: class.settings,
    teacher: account.name_of(db, class.teacher_id),
    child_count: db.children.count_by(it => it.class, id),
    word_count: db.words.read(id, year => year.in_order.size) else 0,
  }
}

export query mine(user: User, db: State) -> List<ClassSummary> {
  claim succeeds and every class in result { runs_class(db, user, class.id) }

  access.classes(db, user).map(((id, class)) => summary(db, id, class))
}

export query one(user: User, db: State, id: Text) -> ClassSummary {
  claim succeeds == runs_class(db, user, id)

  summary(db, id, access.class(db, user, id))
}

export mutation add(_: Staff, edit db: State, edit tx: Tx, settings: Settings) -> Text {
  id = tx.new_id()
  db.classes.insert(id, Class { teacher_id: tx.user_id, settings })
  id
}

export mutation update(user: User, edit db: State, id: Text, change: Edit<Settings>) -> Settings {
  claim weeks_are_unchanged(old db, db)

  var class = access.class(db, user, id)
  class.settings = change.over(class.settings)
  db.classes.put(id, class)
  class.settings
}

export mutation hand_over(user: User, edit db: State, edit tx: Tx, id: Text, teacher_id: Text) {
  claim if succeeds { user.role >= Role.admin.rank() }
  claim if succeeds { db.classes.row(id)?.teacher_id == teacher_id }

  roles.check_at_least(user.role, :admin)
  class = access.class(db, user, id)
  can_teach = tx.members.get(teacher_id) is some(member)
    and member.role >= Role.teacher.rank()
    and not member.disabled
  if not can_teach { fail calls.invalid("That person isn't a teacher here.") }
  db.classes.put(id, Class { ..class, teacher_id })
}

export mutation delete(user: User, edit db: State, seen: Seen<ClassSummary>) {
  spec deleted = seen.value.id
  claim if succeeds { db.classes.row(deleted) is none }

  // Every other class keeps its settings, its words, its children and their lists.
  claim db.classes.differs_only_at((old db).classes, deleted)
  claim db.words.differs_only_at((old db).words, deleted)
  claim every child: Id {
    (old db).children.row(child)?.owner == deleted or child_is_unchanged(old db, db, child)
  }

  id = seen.value.id
  seen.check_unchanged(summary(db, id, access.class(db, user, id)))
  for child_id in db.children.all().keys() {
    invariant every key: (Text, Int) {
      db.lists.row(key) is none or identical(db.lists.row(key), (old db).lists.row(key))
    }

    if db.children.get(child_id)?.owner == id { children.erase(edit db, child_id) }
  }

  db.words.remove(id)
  db.classes.remove(id)
}
