// What guardians and animators do to other people's accounts. Each can change those of a lower
// rank, and animators can also demote or disable each other. Nobody can change their own, so an
// animator is always left.
//
// Nothing here sets a password or an address, since whoever can do that can sign in as anyone, and
// read what's private to them. People choose their own passwords, by a link that's mailed to them.
import server/backend { After, Staff, Tx }
import server/members
import server/password_reset
import ./account
import ./account { UserName }
import ./account_mail
import ./notices
import ./roles
import ./roles { Role }
import ./state { database, State }

// If the role went to whoever joined first, a stranger could take over a new server. An ADMIN_EMAIL
// that has no account yet always adds an animator, who can then disable any earlier ones.
pub fn add_animator_from_settings() {
  members.add_admin_from_env_with(
    "ADMIN_EMAIL",
    "ADMIN_PASSWORD",
    database,
    Role.animator.rank(),
    (draft, animator) => { draft.state.names.insert(animator.id, "Animator") },
  )
}

pub data Person {
  key id: Text,
  name: Text,
  email: Text,
  role: Role,
  is_invited: Bool,
  is_disabled: Bool,
  may_change: Bool,
}

export query list(staff: Staff) -> List<Person> {
  database.members().list().items.map(member => Person {
    id: member.id,
    name: account.name_of(database.state(), member.id),
    email: member.name,
    role: roles.with_rank(member.role),
    is_invited: member.invited,
    is_disabled: member.disabled,
    may_change: member.role < staff.role
      or (member.role == staff.role
        and staff.role >= Role.animator.rank()
        and member.id != staff.id),
  })
}

// Adds a member, and mails them a link. Until they've used it, inviting them again sends a new one.
// Checking the mail settings needs a port, which a transaction can't use. So this returns `After`,
// and Invitation's `save` is the transaction.
export mutation invite(_: Staff, name: UserName, email: Text, role: Role) -> After<Invitation, ()> {
  account_mail.check_can_send()
  After(Invitation { name, email, role })
}

data Invitation { name: UserName, email: Text, role: Role }

Invitation is backend.Change {
  fn save(self, staff: Staff, edit db: State, edit tx: Tx) {
    if @role is not :client { roles.check_at_least(staff.role, :animator) }
    member = password_reset.invite(edit tx, @email, members.as_staff(staff), database)
    members.set_role(edit tx, member.id, @role.rank(), members.as_staff(staff), database)
    db.names.put(member.id, @name)
  }
}

// Removes someone who hasn't accepted, which ends their link and frees their address.
export mutation withdraw(staff: Staff, edit db: State, edit tx: Tx, id: Text) {
  end_invitation(staff, edit db, edit tx, id)
}

fn end_invitation(staff: Staff, edit db: State, edit tx: Tx, id: Str) {
  members.withdraw_invitation(edit tx, id, members.as_staff(staff), database)
  db.names.remove(id)
}

fn is_active_animator(tx: Tx, id: Str) -> Bool {
  member = tx.members.get(id) else return false
  member.role >= Role.animator.rank() and not member.invited and not member.disabled
}

// Makes a change to an account. If that removes an animator, it ends every invitation for a
// guardian or an animator, since they could come back by any of those. They may have sent one again
// or raised its role, so it doesn't matter who sent it first.
fn alter_account<E>(
  staff: Staff,
  edit db: State,
  edit tx: Tx,
  id: Str,
  alter: fn(edit Tx) fails E,
) {
  was_animator = is_active_animator(tx, id)
  alter(edit tx)
  if not was_animator or is_active_animator(tx, id) { return }

  waiting = tx.members.list().items.filter(it => it.invited and it.role >= Role.guardian.rank())
  for member in waiting { end_invitation(staff, edit db, edit tx, member.id) }
}

export mutation set_role(staff: Staff, edit db: State, edit tx: Tx, id: Text, role: Role) {
  roles.check_at_least(staff.role, :animator)
  if role is :client { notices.tell_if_staff(edit tx, id, :made_a_client) }
  alter_account(staff, edit db, edit tx, id, change => {
    members.set_role(edit change, id, role.rank(), members.as_staff(staff), database)
  })
}

// For someone who has left. They're signed out and can't sign in, and their rows stay.
export mutation set_disabled(
  staff: Staff,
  edit db: State,
  edit tx: Tx,
  id: Text,
  is_disabled: Bool,
) {
  if is_disabled {
    notices.tell_if_staff(edit tx, id, :disabled)
    alter_account(staff, edit db, edit tx, id, change => {
      members.disable(edit change, id, members.as_staff(staff), database)
    })
  } else {
    members.enable(edit tx, id, members.as_staff(staff), database)
  }
}
