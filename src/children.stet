// The children in a class, whom their teacher adds, renames and removes.
import calls { Edit, Seen }
import unicode
import server/backend { Tx, User }
import server/private_rows { Private }
import ../share/typing
import ./access
import ./parents { Parent }
import ./state { Child, State, database, max_children }
import ./state_spec { Id, child_is_unchanged }

pub type ChildName = state.ChildName

pub data NamedChild { key id: Text, name: ChildName }
pub data Family { child: NamedChild, parents: List<Parent> }

export query families(user: User, class_id: Text) -> List<Family> {
  db = database.state()  // A query that takes `db` couldn't also read the accounts.
  access.pupils_in(db, user, class_id).map(pupil => Family {
    child: NamedChild { id: pupil.id, name: pupil.child.name },
    parents: parents.of_child(db, pupil.child),
  })
}

// `names` has one name on each line.
export mutation add(user: User, edit db: State, edit tx: Tx, class_id: Text, names: Text) {
  var taken =
    Set.of(access.pupils_in(db, user, class_id).map(pupil => typing.key(pupil.child.name)))
  for name in read_names(names) {
    if not taken.add(typing.key(name)) { fail name_is_taken(name) }
    if db.children.count_by(it => it.class, class_id) >= max_children {
      fail calls.invalid("A class can have up to {max_children} children.")
    }

    db.children.insert(tx.new_id(), Private(class_id, Child { name, added_at: tx.now }))
  }
}

fn read_names(text: Str) -> List<ChildName> {
  typed = text.lines().map(line => Text(unicode.trim(line))).filter(line => not line.is_blank())
  if typed.is_empty() {
    fail calls.invalid("Enter at least one name.", field: "names")
  }

  typed.map(line => {
    ChildName.of(line) else fail calls.invalid(
      "Put each name on its own line, in up to 60 characters.",
      field: "names",
    )
  })
}

fn name_is_taken(name: Str) -> calls.CallError {
  calls.invalid("Two children would be called {name}. Add an initial to tell them apart.")
}

export mutation rename(user: User, edit db: State, id: Text, change: Edit<ChildName>) -> ChildName {
  pupil = access.pupil_to_manage(db, user, id)
  name = change.over(pupil.child.name)
  is_taken = access.pupils_in(db, user, pupil.class_id).any(other => {
    other.id != id and typing.key(other.child.name) == typing.key(name)
  })

  if is_taken { fail name_is_taken(name) }
  db.children.put(id, Private(pupil.class_id, Child { ..pupil.child, name }))
  name
}

export mutation remove(user: User, edit db: State, seen: Seen<NamedChild>) {
  claim if succeeds { db.children.row(seen.value.id) is none }
  claim every other: Id {
    other == seen.value.id or child_is_unchanged(old db, db, other)
  }

  pupil = access.pupil_to_manage(db, user, seen.value.id)
  seen.check_unchanged(NamedChild { id: pupil.id, name: pupil.child.name })
  erase(edit db, pupil.id)
}

pub fn erase(edit db: State, child_id: Str) {
  _ = db.lists.remove_range(:under(child_id))
  db.children.remove(child_id)
}
