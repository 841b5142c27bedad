// A teacher says who a child's parents are, and invites those who have no account.
import calls
import server/backend { After, Staff, Tx, User }
import server/members
import server/private_rows { Private }
import ./access
import ./account { UserName }
import ./account_mail
import ./invitations
import ./roles { Role }
import ./state { Child, State, database }
import ./state_spec { Id, is_parent_of, runs_class_of }

pub data Parent { key id: Text, name: UserName, email: Text, is_invited: Bool, is_disabled: Bool }

// Leaves out anyone whose invitation has been withdrawn, since their account is gone.
pub fn of_child(db: State, child: Child) -> List<Parent> {
  child.parent_ids.filter_map(id => {
    member = try database.members().get(id)
    Parent {
      id,
      name: try db.names.get(id),
      email: member.name,
      is_invited: member.invited,
      is_disabled: member.disabled,
    }
  })
}

export mutation add(_: Staff, child_id: Text, name: UserName, email: Text) -> After<NewParent, ()> {
  account_mail.check_can_send()
  After(NewParent { child_id, name, email: email.trim() })
}

data NewParent { child_id: Text, name: UserName, email: Text }

NewParent is backend.Change {
  fn save(self, teacher: Staff, edit db: State, edit tx: Tx) {
    // The rules' proofs know this of a User that the server supplies, but not of a Staff.
    user = User.of_staff(teacher)
    if (user.id, user.role) != (tx.user_id, tx.role) { panic("a change is made for its caller") }

    pupil = access.pupil_to_manage(db, user, @child_id)
    var child = copy pupil.child
    parent = match tx.members.by_name(@email) {
      some(known) if not needs_invitation(db, known, tx.now) => known
      else => invitations.send(edit db, edit tx, teacher, @email)
    }

    if not db.names.has(parent.id) { db.names.insert(parent.id, @name) }
    if not child.parent_ids.has(parent.id) { child.parent_ids.push(parent.id) }
    db.children.put(pupil.id, Private(pupil.class_id, child))
  }
}

// The invitation of a teacher or an admin is left as the admin sent it, even once it has expired.
fn needs_invitation(db: State, known: members.Member, now: Moment) -> Bool {
  known.invited
    and not known.disabled
    and known.role == Role.parent.rank()
    and invitations.has_expired(db, known.id, now)
}

export mutation invite_again(_: Staff, child_id: Text, parent_id: Text) -> After<Reminder, ()> {
  account_mail.check_can_send()
  After(Reminder { child_id, parent_id })
}

data Reminder { child_id: Text, parent_id: Text }

Reminder is backend.Change {
  fn save(self, teacher: Staff, edit db: State, edit tx: Tx) {
    claim identical(db.children, (old db).children)
    claim if succeeds { is_parent_of(db, @parent_id, @child_id) }
    claim if (old tx).members.get(@parent_id)?.disabled == true { fails }

    pupil = access.pupil_to_manage(db, User.of_staff(teacher), @child_id)
    match tx.members.get(@parent_id) {
      some(parent) if pupil.child.parent_ids.has(@parent_id) => {
        if parent.disabled {
          fail calls.invalid("That account is disabled. An admin can enable it.")
        }

        _ = invitations.send(edit db, edit tx, teacher, parent.name)
      }
      else => fail calls.invalid("That parent has just been removed.")
    }
  }
}

// They keep their account, and any other children.
export mutation remove(user: User, edit db: State, child_id: Text, parent_id: Text) {
  claim succeeds == runs_class_of(old db, user, child_id)
  claim if succeeds { not is_parent_of(db, parent_id, child_id) }

  // Nobody else loses a child, or gains one.
  claim every person: Id {
    every child: Id {
      (person == parent_id and child == child_id)
        or is_parent_of(db, person, child) == is_parent_of(old db, person, child)
    }
  }

  pupil = access.pupil_to_manage(db, user, child_id)
  parent_ids = pupil.child.parent_ids.filter(id => id != parent_id)
  db.children.put(pupil.id, Private(pupil.class_id, Child { ..pupil.child, parent_ids }))
}
