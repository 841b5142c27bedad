// Proves that a child's marks make no difference to what an outsider is told about any child.
// Nothing calls this.
import server/backend { Now, User }
import server/private_rows { Private }
import ./access
import ./lists
import ./reports
import ./state { MarkedList, State }
import ./state_spec { lists_marked, may_see }

type Outcome<T, E> = replied(T) | refused(E)

fn outcome<T, E>(ask: fn() -> T fails E) -> Outcome<T, E> {
  :replied(ask() catch failure { return :refused(failure) })
}

// Any marked list at all, to be put among a child's or in place of one.
pub data Secret { child_id: Text, number: Int, list: Private<MarkedList> }

fn with_secret(db: State, secret: Secret) -> State {
  claim differ_by(secret, db, result)

  var changed = copy db
  changed.lists.put((secret.child_id, secret.number), secret.list)
  changed
}

pub fn this_week_hides(
  db: State,
  secret: Secret,
  user: User,
  now: Now,
  asked_id: Text,
) -> ProofOnly<Bool> fails nothing {
  claim result

  changed = with_secret(db, secret)
  before = outcome(() => lists.this_week(user, db, now, asked_id))
  after = outcome(() => lists.this_week(user, changed, now, asked_id))
  proof same_workbook(db, changed, secret, user, asked_id)
  proof_only(may_see(db, user, secret.child_id) or identical(before, after))
}

pub fn past_hides(db: State, secret: Secret, user: User, asked_id: Text) -> ProofOnly<Bool>
    fails nothing {
  claim result

  changed = with_secret(db, secret)
  before = outcome(() => lists.past(user, db, asked_id))
  after = outcome(() => lists.past(user, changed, asked_id))
  proof same_workbook(db, changed, secret, user, asked_id)
  proof_only(may_see(db, user, secret.child_id) or identical(before, after))
}

pub fn report_hides(db: State, secret: Secret, user: User, asked_id: Text) -> ProofOnly<Bool>
    fails nothing {
  claim result

  changed = with_secret(db, secret)
  before = outcome(() => reports.of_child(user, db, asked_id))
  after = outcome(() => reports.of_child(user, changed, asked_id))
  proof same_workbook(db, changed, secret, user, asked_id)
  proof_only(may_see(db, user, secret.child_id) or identical(before, after))
}

spec fn differ_by(secret: Secret, a: State, b: State) -> Bool {
  identical(b, State { ..a, lists: b.lists })
    and b.lists.differs_only_at(a.lists, (secret.child_id, secret.number))
}

proof fn same_workbook(a: State, b: State, secret: Secret, user: User, id: Text) {
  require differ_by(secret, a, b)
  claim identical(access.find_pupil(a, user, id), access.find_pupil(b, user, id))
  claim if id != secret.child_id { lists_marked(a, id) == lists_marked(b, id) }
  claim if id != secret.child_id
      and access.find_pupil(a, user, id) is some(pupil)
      and access.workbook_of(a, pupil) returns first
      and access.workbook_of(b, pupil) returns second {
    identical(first, second)
  }
}
