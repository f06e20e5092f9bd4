// An invitation, from its sending to its end. people.stet and reset.stet have the exports.
//
// It's an account that has no password yet, with a row in `senders`. It's either accepted, or
// deleted by staff, or it *lapses* because its sender could no longer send it. Without that,
// someone who had invited a second address of their own would have a way back in.
import error
import server/backend { Staff, Tx }
import server/members { Members }
import server/password_reset
import ./account { UserName }
import ./roles { Role }
import ./state { database, State }

// ## Sending

// Adds a member, and mails them a link. Until they've used it, inviting them again sends a new one.
pub fn send(staff: Staff, edit db: State, edit tx: Tx, name: UserName, email: Text, role: Role) {
  roles.check_at_least(staff.role, role.least_inviter())
  member = password_reset.invite(edit tx, email, members.as_staff(staff), database)
  members.set_role(edit tx, member.id, role.rank(), members.as_staff(staff), database)
  account.give_name(edit db, member.id, name)
  db.senders.put(member.id, staff.id)
}

// Whoever sets an invitee's role becomes their sender, as if they'd sent the invitation again.
pub fn take_over(staff: Staff, edit db: State, id: Text) { db.senders.put(id, staff.id) }

// ## Accepting

// This is false once they've accepted, and for an invitation from before senders were recorded,
// which can't lapse.
pub fn has_sender(db: State, id: Text) -> Bool { db.senders.has(id) }

// From now on, nothing that happens to the sender affects them.
pub fn accept(edit db: State, accounts: Members, id: Text) {
  if has_lapsed(db, accounts, id) { fail error.forbidden("That invitation has ended.") }
  db.senders.remove(id)
}

// ## Deleting

// Removes someone who hasn't accepted, which ends their link and frees their name and address.
pub fn delete(staff: Staff, edit db: State, edit tx: Tx, id: Text) {
  members.withdraw_invitation(edit tx, id, members.as_staff(staff), database)
  db.names.remove(id)
  db.senders.remove(id)
}

// ## Lapsing

fn has_lapsed(db: State, accounts: Members, id: Text) -> Bool {
  sender_id = db.senders.get(id) else panic("no sender")
  sender = accounts.get(sender_id) else panic("no such account")
  invitee = accounts.get(id) else panic("no such account")
  sender.disabled or sender.role < roles.with_rank(invitee.role).least_inviter().rank()
}

const max_deleted_at_once = 20_000

// Makes a `change` to what someone may do, and deletes their lapsed invitations on the right side
// of it. Every change of role, disabling and enabling has to go through this.
pub fn change_powers<E>(
  staff: Staff,
  edit db: State,
  edit tx: Tx,
  sender_id: Text,
  is_gain: Bool,
  change: fn(edit Tx) fails E,
) {
  if is_gain {
    // Any that an earlier loss left behind must all go first, or the gain would revive them.
    delete_lapsed(staff, edit db, edit tx, sender_id, at_most: none)
    change(edit tx)
  } else {
    // A transaction has only so much memory. If a loss had to delete them all, anyone could prevent
    // theirs by sending enough. So some may be left behind, and `accept` refuses those.
    change(edit tx)
    delete_lapsed(staff, edit db, edit tx, sender_id, at_most: max_deleted_at_once)
  }
}

fn delete_lapsed(staff: Staff, edit db: State, edit tx: Tx, sender_id: Text, at_most: Int?) {
  var count = 0
  for id in db.senders.all_with_key(it => it.sender, sender_id).reversed().keys() {
    if count == at_most { return }
    if not has_lapsed(db, tx.members, id) { continue }
    delete(staff, edit db, edit tx, id)
    count += 1
  }
}
