// What staff and admins do to other people's accounts. Each can change those of a lower rank, and
// admins can also demote or disable each other. Nobody can change their own, so an admin is always
// left.
//
// Nothing here sets a password or an address, since whoever can do that can sign in as anyone, and
// read what's private to them. People choose their own passwords, by a link that's mailed to them.
import error
import server/backend { After, Staff, Tx }
import server/members
import server/members { Members }
import server/password_reset
import ./account
import ./account { UserName }
import ./account_mail
import ./roles
import ./roles { Role }
import ./state { database, State }

// If the role went to whoever joined first, a stranger could take over a new server. If no admin
// can sign in, a new ADMIN_EMAIL adds another, who can then disable the old ones.
pub fn add_first_admin() {
  members.add_admin_from_env_with(
    "ADMIN_EMAIL",
    "ADMIN_PASSWORD",
    database,
    Role.admin.rank(),
    (draft, admin) => {
      draft.state.names.insert(admin.id, account.free_admin_name(draft.state))
    },
  )
}

pub data Person {
  key id: Text,
  name: Text,
  email: Text,
  role: Role,
  is_invited: Bool,
  is_disabled: Bool,
  may_change: Bool,
}

export query list(staff: Staff) -> List<Person> {
  database.members().list().items.map(member => Person {
    id: member.id,
    name: account.name_of(database.state(), member.id),
    email: member.name,
    role: roles.with_rank(member.role),
    is_invited: member.invited,
    is_disabled: member.disabled,
    may_change: member.role < staff.role
      or (member.role == staff.role and staff.role >= Role.admin.rank() and member.id != staff.id),
  })
}

// Adds a member, and mails them a link. Until they've used it, inviting them again sends a new one.
// Checking the mail settings needs a port, which a transaction can't use. So this returns `After`,
// and Invitation's `save` is the transaction.
export mutation invite(_: Staff, name: UserName, email: Text, role: Role) -> After<Invitation, ()> {
  account_mail.check_can_send()
  After(Invitation { name, email, role })
}

data Invitation { name: UserName, email: Text, role: Role }

Invitation is backend.Change {
  fn save(self, staff: Staff, edit db: State, edit tx: Tx) {
    roles.check_at_least(staff.role, @role.least_inviter())
    member = password_reset.invite(edit tx, @email, members.as_staff(staff), database)
    members.set_role(edit tx, member.id, @role.rank(), members.as_staff(staff), database)
    account.give_name(edit db, member.id, @name)
    db.senders.put(member.id, staff.id)
  }
}

export mutation withdraw(staff: Staff, edit db: State, edit tx: Tx, id: Text) {
  end_invitation(staff, edit db, edit tx, id)
}

export mutation set_role(staff: Staff, edit db: State, edit tx: Tx, id: Text, role: Role) {
  roles.check_at_least(staff.role, :admin)
  is_promotion = tx.members.get(id) is some(member) and member.role < role.rank()
  if is_promotion { end_lapsed(staff, edit db, edit tx, id) }
  members.set_role(edit tx, id, role.rank(), members.as_staff(staff), database)
  if tx.members.get(id)?.invited == true { db.senders.put(id, staff.id) }
  end_lapsed(staff, edit db, edit tx, id, at_most: ended_at_once)
}

// For someone who has left. They're signed out and can't sign in, and their rows stay.
export mutation set_disabled(
  staff: Staff,
  edit db: State,
  edit tx: Tx,
  id: Text,
  is_disabled: Bool,
) {
  if is_disabled {
    members.disable(edit tx, id, members.as_staff(staff), database)
    end_lapsed(staff, edit db, edit tx, id, at_most: ended_at_once)
  } else {
    end_lapsed(staff, edit db, edit tx, id)
    members.enable(edit tx, id, members.as_staff(staff), database)
  }
}

// ## Invitations that have lapsed
// One lapses once its sender couldn't send it. Otherwise someone who had invited a second address
// of their own would have a way back in.

fn has_lapsed(db: State, accounts: Members, id: Text) -> Bool {
  sender = accounts.get(db.senders.get(id) else return false) else panic("no such account")
  invitee = accounts.get(id) else panic("no such account")
  sender.disabled or sender.role < roles.with_rank(invitee.role).least_inviter().rank()
}

// A change has only so much memory. If a disabling or a demotion had to end them all, anyone could
// prevent theirs by sending enough. So `accept_invitation` refuses any that are left, and they're
// all ended before their sender gets any powers back.
const ended_at_once = 20_000

fn end_lapsed(staff: Staff, edit db: State, edit tx: Tx, sender_id: Text, at_most: Int? = none) {
  var count = 0
  for id in db.senders.all_with_key(it => it.sender, sender_id).reversed().keys() {
    if count == at_most { return }
    if not has_lapsed(db, tx.members, id) { continue }
    end_invitation(staff, edit db, edit tx, id)
    count += 1
  }
}

// Call this whenever someone chooses a password by a link.
pub fn accept_invitation(edit db: State, accounts: Members, id: Text) {
  if has_lapsed(db, accounts, id) { fail error.forbidden("That invitation has ended.") }
  db.senders.remove(id)
}

// Removes someone who hasn't accepted, which ends their link and frees their name and address.
fn end_invitation(staff: Staff, edit db: State, edit tx: Tx, id: Text) {
  members.withdraw_invitation(edit tx, id, members.as_staff(staff), database)
  db.names.remove(id)
  db.senders.remove(id)
}
