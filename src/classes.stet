// A teacher's classes, and their settings.
import server/backend { Staff, Tx, User }
import ./access
import ./account
import ./state { Class, State }

pub type Settings = state.Settings

pub data ClassSummary { key id: Text, settings: Settings, teacher: Text }

fn summary(db: State, id: Str, class: Class) -> ClassSummary {
  ClassSummary { id, settings: class.settings, teacher: account.name_of(db, class.teacher_id) }
}

export query mine(user: User, db: State) -> List<ClassSummary> {
  access.classes(db, user).map(((id, class)) => summary(db, id, class))
}

export query one(user: User, db: State, id: Text) -> ClassSummary {
  summary(db, id, access.class(db, user, id))
}

export mutation add(_: Staff, edit db: State, edit tx: Tx, settings: Settings) -> Text {
  id = tx.new_id()
  db.classes.insert(id, Class { teacher_id: tx.user_id, settings })
  id
}
