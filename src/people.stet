// What supervisors do to other people's accounts, including each other's. Nobody can change their
// own, so a supervisor is always left.
//
// Nothing here sets a password or an address, since whoever can do that can sign in as anyone, and
// read what's private to them. People choose their own passwords, by a link that's mailed to them.
import server/backend { After, Staff, Tx }
import server/members
import server/password_reset
import ../share/press { Press }
import ./account
import ./account { UserName }
import ./account_mail
import ./lost_replies
import ./roles
import ./roles { Role }
import ./state { database, Sending, State }

// If the role went to whoever joined first, a stranger could take over a new server. If no
// supervisor can sign in, a new ADMIN_EMAIL adds another, who can then disable the old ones.
pub fn add_first_admin() {
  members.add_admin_from_env_with(
    "ADMIN_EMAIL",
    "ADMIN_PASSWORD",
    database,
    Role.supervisor.rank(),
    (draft, admin) => { draft.state.names.insert(admin.id, "Supervisor") },
  )
}

pub data Person {
  key id: Text,
  name: Text,
  email: Text,
  role: Role,
  is_invited: Bool,
  is_disabled: Bool,
  may_change: Bool,
  has_invited: List<Text>,  // The addresses whose invitations would end with this person's role.
}

export query list(staff: Staff) -> List<Person> {
  database.members().list().items.map(member => Person {
    id: member.id,
    name: account.name_of(database.state(), member.id),
    email: member.name,
    role: roles.with_rank(member.role),
    is_invited: member.invited,
    is_disabled: member.disabled,
    may_change: member.id != staff.id,
    has_invited: open_invitations(database.state(), database.members(), member.id)
      .map(it => it.name),
  })
}

// Those whom `sender_id` was the last to invite, and who haven't accepted.
fn open_invitations(db: State, everyone: members.Members, sender_id: Str) -> List<members.Member> {
  sent = db.inviters.all_with_key(it => it.sender, sender_id).keys()
  sent.filter_map(id => everyone.get(id)).filter(it => it.invited)
}

// Adds a member, and mails them a link. Until they've used it, inviting them again sends a new one.
// Checking the mail settings needs a port, which a transaction can't use. So this returns `After`,
// and Invitation's `save` is the transaction.
export mutation invite(
  _: Staff,
  name: UserName,
  email: Text,
  role: Role,
  press: Press? = none,
) -> After<Invitation, ()> {
  account_mail.check_can_send()
  After(Invitation { name, email, role, press })
}

data Invitation { name: UserName, email: Text, role: Role, press: Press? }

Invitation is backend.Change {
  fn save(self, staff: Staff, edit db: State, edit tx: Tx) {
    if tx.members.by_name(@email) is some(invitee)
        and lost_replies.was_mailed_by(db, invitee.id, @press, tx.now) {
      return
    }

    member = password_reset.invite(edit tx, @email, members.as_staff(staff), database)
    members.set_role(edit tx, member.id, @role.rank(), members.as_staff(staff), database)
    db.names.put(member.id, @name)
    db.inviters.put(member.id, tx.user_id)
    if @press is some(press) { db.sendings.put(member.id, Sending { press, at: tx.now }) }
  }
}

// The page asks this after a lost reply.
export query is_my_invitee(staff: Staff, name: UserName, email: Text, role: Role) -> Bool {
  invitee = database.members().by_name(email) else return false
  lost_replies.invitation_stands(database.state(), staff.id, invitee, name, role)
}

export mutation withdraw(staff: Staff, edit db: State, edit tx: Tx, id: Text) {
  end_invitation(staff, edit db, edit tx, id)
}

// Removes someone who hasn't accepted, which ends their link and frees their address.
fn end_invitation(staff: Staff, edit db: State, edit tx: Tx, id: Str) {
  members.withdraw_invitation(edit tx, id, members.as_staff(staff), database)
  db.names.remove(id)
  db.inviters.remove(id)
  db.sendings.remove(id)
}

// Otherwise a supervisor who has been removed could come back by inviting an address of their own.
fn end_invitations_from(staff: Staff, edit db: State, edit tx: Tx, sender_id: Str) {
  for invitee in open_invitations(db, tx.members, sender_id) {
    end_invitation(staff, edit db, edit tx, invitee.id)
  }
}

export mutation set_role(
  staff: Staff,
  edit db: State,
  edit tx: Tx,
  id: Text,
  role: Role,
  _press: Press = 0,
) {
  members.set_role(edit tx, id, role.rank(), members.as_staff(staff), database)
  if role is not :supervisor { end_invitations_from(staff, edit db, edit tx, id) }
}

// For someone who has left. They're signed out and can't sign in, and their rows stay.
export mutation set_disabled(
  staff: Staff,
  edit db: State,
  edit tx: Tx,
  id: Text,
  is_disabled: Bool,
  _press: Press = 0,
) {
  if is_disabled {
    members.disable(edit tx, id, members.as_staff(staff), database)
    end_invitations_from(staff, edit db, edit tx, id)
  } else {
    members.enable(edit tx, id, members.as_staff(staff), database)
  }
}
