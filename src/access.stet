// Who may see and do what. Queries and mutations get their rows from these functions, and don't
// test the user themselves. A row that's someone else's is refused just as a missing one is.
import calls
import server/backend { User }
import ./roles { Role }
import ./spelling { Word }
import ./state { Class, State }

fn teaches(user: User, taught: Class) -> Bool {
  if user.role >= Role.admin.rank() { return true }
  user.role >= Role.teacher.rank() and taught.teacher_id == user.id
}

pub fn class(db: State, user: User, id: Str) -> Class {
  if db.classes.get(id) is some(found) and teaches(user, found) { return found }
  fail calls.not_found("That class isn't one of yours, or has been deleted.")
}

pub fn classes(db: State, user: User) -> List<(Text, Class)> {
  db.classes.all().to_list().filter(((_, found)) => teaches(user, found))
}

pub fn words(db: State, user: User, class_id: Str) -> List<Word> {
  _ = class(db, user, class_id)
  db.words.get(class_id)?.in_order else []
}
