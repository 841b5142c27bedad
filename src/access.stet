// Who may see and do what. Queries and mutations get their rows from these functions, and don't
// test the user themselves. A row that's someone else's is refused just as a missing one is.
import calls
import server/backend { User }
import server/private_rows { Private }
import ./choosing_spec { is_passed_over, words_called_for }
import ./roles { Role }
import ./state { Child, Class, MarkedList, State, YearWords }
import ./state_spec {
  Id, history_of, lists_marked, may_see, runs_class, runs_class_of, settings_with, words_of,
}
import ./workbook { Workbook }

// ## Classes

fn teaches(user: User, taught: Class) -> Bool {
  if user.role >= Role.admin.rank() { return true }
  user.role >= Role.teacher.rank() and taught.teacher_id == user.id
}

pub fn class(db: State, user: User, id: Str) -> Class {
  claim succeeds == runs_class(db, user, id)

  if db.classes.get(id) is some(found) and teaches(user, found) { return found }
  fail calls.not_found("That class isn't one of yours, or has been deleted.")
}

pub fn classes(db: State, user: User) -> List<(Text, Class)> {
  claim every entry in result { runs_class(db, user, entry.0) }

  db.classes.all().to_list().filter(((_, found)) => teaches(user, found))
}

pub fn words(db: State, user: User, class_id: Str) -> YearWords {
  _ = class(db, user, class_id)
  year_of(db, class_id)
}

fn year_of(db: State, class_id: Str) -> YearWords {
  db.words.get(class_id) else YearWords { in_order: [] }
}

// ## Children

// A child whom the user may see. Only this module can make one.
pub check Pupil { pub readonly id: Text, pub readonly class_id: Text, pub readonly child: Child }

pub spec fn Pupil.is_saved_in(self, db: State) -> Bool {
  db.children.row(@id) == Private(@class_id, @child)
}

pub fn find_pupil(db: State, user: User, id: Str) -> Pupil? {
  claim (result is not none) == may_see(db, user, id)

  // A child is shown to their parents, their own teacher and the admins, and to nobody else.
  claim if result is some(found) {
    found.id == id
      and db.children.get(id) == Private(found.class_id, found.child)
      and (found.child.parent_ids.has(user.id)
        or user.role >= Role.admin.rank()
        or (user.role >= Role.teacher.rank()
          and db.classes.get(found.class_id)?.teacher_id == user.id))
  }

  stored = try db.children.get(id)
  child = try stored.read(private_rows.read_as(stored.owner))
  is_teacher = db.classes.get(stored.owner) is some(taught) and teaches(user, taught)
  if not is_teacher and not child.parent_ids.has(user.id) { return none }
  Pupil { id, class_id: stored.owner, child }
}

pub fn pupil(db: State, user: User, id: Str) -> Pupil {
  find_pupil(db, user, id)
    else fail calls.not_found("That child isn't one of yours, or has left the class.")
}

// For a child's plan, or changing their name or their parents, none of which is open to a parent.
pub fn pupil_to_manage(db: State, user: User, id: Str) -> Pupil {
  claim succeeds == runs_class_of(db, user, id)

  found = pupil(db, user, id)
  if not manages(db, user, found) { fail calls.forbidden("Only their teacher can change that.") }
  found
}

pub fn manages(db: State, user: User, found: Pupil) -> Bool {
  db.classes.get(found.class_id) is some(taught) and teaches(user, taught)
}

pub fn pupils_in(db: State, user: User, class_id: Str) -> List<Pupil> {
  claim succeeds == runs_class(db, user, class_id)
  claim if succeeds {
    every found in result {
      db.children.row(found.id)?.owner == class_id and found.is_saved_in(db)
    }
  }

  claim if succeeds {
    every id: Id {
      if db.children.row(id)?.owner == class_id {
        any found in result { found.id == id }
      }
    }
  }

  _ = class(db, user, class_id)
  db.children
    .all_with_key(it => it.class, class_id)
    .keys()
    .filter_map(id => find_pupil(db, user, id))
}

pub fn own_children(db: State, user: User) -> List<Pupil> {
  claim every found in result { may_see(db, user, found.id) and found.is_saved_in(db) }

  db.children
    .all_with_key(it => it.parent, user.id)
    .keys()
    .filter_map(id => find_pupil(db, user, id))
}

// ## Lists

pub fn workbook_of(db: State, found: Pupil) -> Workbook {
  // It has their own class's settings and words as their plan has them, and all of their own lists,
  // in order.
  claim db.classes.row(found.class_id) is some(taught)
    and result.settings == settings_with(found.child.plan, taught.settings)

  claim result.words
    == words_called_for(result.history(), words_of(db, found.class_id), found.child.plan)
  claim result.passed_over == words_of(db, found.class_id)
    .filter(word => is_passed_over(result.history(), found.child.plan, word))
  claim result.started_at == found.child.added_at and result.late_list == found.child.late_list
  claim result.words.all_distinct(word => word.key())
  claim result.lists.size == lists_marked(db, found.id)
  claim every index, list in result.lists {
    state_spec.marked_list(db, found.id, index + 1) == list
  }

  claim result.history() == history_of(db, found.id, result.lists.size)

  settings = db.classes.get(found.class_id)?.settings else panic("a child's class exists")
  lists = List.filled_by(db.lists.count_under(found.id), index => {
    marked_list(found, db.lists.get((found.id, index + 1)) else panic("no list is skipped"))
  })

  Workbook.of(found.child, settings, year_of(db, found.class_id).for_children(), lists)
}

pub fn marked_list(found: Pupil, stored: Private<MarkedList>) -> MarkedList {
  claim stored.owner == found.id
  claim stored == Private(found.id, result)

  copy (stored.read(private_rows.read_as(found.id)) else panic("a list's owner is its child"))
}
