// What coordinators do to other people's accounts. They can demote or disable each other, but
// nobody can change their own, so a coordinator is always left.
//
// Nothing here sets a password or an address, since whoever can do that can sign in as anyone, and
// read what's private to them. People choose their own passwords, by a link that's mailed to them.
import calls
import fields
import server/backend { After, Staff, Tx }
import server/members
import server/password_reset
import ./account
import ./account { Side, UserName }
import ./account_mail
import ./roles
import ./roles { Role }
import ./state { database, Participant, State }

// If the role went to whoever joined first, a stranger could take over a new server. If no
// coordinator can sign in, a new ADMIN_EMAIL adds another, who can then disable the old ones.
pub fn add_first_admin() {
  members.add_admin_from_env_with(
    "ADMIN_EMAIL",
    "ADMIN_PASSWORD",
    database,
    Role.coordinator.rank(),
    (draft, admin) => { draft.state.names.insert(admin.id, "Coordinator") },
  )
}

pub data Person {
  key id: Text,
  name: Text,
  email: Text,
  side: Side?,
  role: Role,
  is_invited: Bool,
  is_disabled: Bool,
  is_me: Bool,
}

pub Person is fields.Fields

export query list(staff: Staff) -> List<Person> {
  database.members().list().items.map(member => Person {
    id: member.id,
    name: account.name_of(database.state(), member.id),
    email: member.name,
    side: database.state().side_of(member.id),
    role: roles.with_rank(member.role),
    is_invited: member.invited,
    is_disabled: member.disabled,
    is_me: member.id == staff.id,
  })
}

pub data Invitee { name: UserName, email: Text }

// Adds all of these people or none, and mails each a link. Until they've used it, inviting them
// again sends a new one. Checking the mail settings needs a port, which a transaction can't use. So
// this returns `After`, and Invitations' `save` is the transaction.
export mutation invite(_: Staff, invitees: List<Invitee>, side: Side?) -> After<Invitations, ()> {
  account_mail.check_can_send()
  After(Invitations { invitees, side })
}

data Invitations { invitees: List<Invitee>, side: Side? }

Invitations is backend.Change {
  fn save(self, staff: Staff, edit db: State, edit tx: Tx) {
    var invited_ids = Set<Text>()
    for Invitee { name, email } in @invitees {
      member = password_reset.invite(edit tx, email, members.as_staff(staff), database) catch e {
        fail match e.status {
          409 => calls.invalid("Nobody was invited, since {email} already has an account.")
          400 => calls.invalid("Nobody was invited, since {email} isn't an email address.")
          else => fail e
        }
      }

      // This compares accounts, since an address can be spelled in more than one way.
      if not invited_ids.add(member.id) {
        fail calls.invalid("Nobody was invited, since {email} is on the list twice.")
      }

      db.names.put(member.id, name)
      put_side(edit db, member, @side)
    }
  }
}

// Removes someone who hasn't accepted, which ends their link and frees their address. A closed
// round that they were in goes on naming them.
export mutation withdraw(staff: Staff, edit db: State, edit tx: Tx, id: Text) {
  members.withdraw_invitation(edit tx, id, members.as_staff(staff), database)
  if not db.was_in_closed_round(id) { db.names.remove(id) }
  db.participants.remove(id)
}

// With no side, someone is left out of the round. What they wrote is kept in case they come back.
export mutation set_side(_: Staff, edit db: State, edit tx: Tx, id: Text, side: Side?) {
  member = tx.members.get(id) else fail calls.not_found("That account has been deleted.")
  if member.disabled and side is not none {
    fail calls.invalid("Their account is disabled. Enable it first.")
  }

  put_side(edit db, member, side)
}

fn put_side(edit db: State, member: members.Member, side: Side?) {
  match side {
    some(chosen) => db.participants.put(member.id, Participant { side: chosen, email: member.name })
    none => db.participants.remove(member.id)
  }
}

export mutation set_role(staff: Staff, edit _db: State, edit tx: Tx, id: Text, role: Role) {
  members.set_role(edit tx, id, role.rank(), members.as_staff(staff), database)
}

// For someone who has left. They're signed out and can't sign in, and they no longer take part.
export mutation set_disabled(
  staff: Staff,
  edit db: State,
  edit tx: Tx,
  id: Text,
  is_disabled: Bool,
) {
  if is_disabled {
    members.disable(edit tx, id, members.as_staff(staff), database)
    db.participants.remove(id)
  } else {
    members.enable(edit tx, id, members.as_staff(staff), database)
  }
}
