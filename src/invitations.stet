// Sends invitations, and saves when each was sent, which Stet's accounts don't tell us.
import server/backend { Staff, Tx }
import server/members { Member }
import server/password_reset
import ./state { State, database }

pub const lifetime: Duration = 24h * 7

// This ends any link that they already have.
pub fn send(edit db: State, edit tx: Tx, staff: Staff, email: Str) -> Member {
  member = password_reset.invite(edit tx, email, members.as_staff(staff), database)
  db.invited_at.put(member.id, tx.now)
  member
}

pub fn has_expired(db: State, member_id: Str, now: Moment) -> Bool {
  // There's no time if an earlier release invited them, or they've been disabled and enabled since.
  sent = db.invited_at.get(member_id) else return true
  now >= sent + lifetime
}
