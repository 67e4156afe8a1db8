// What coordinators and admins do to other people's accounts. Each can change those of a lower
// rank, and admins can also demote or disable each other. Nobody can change their own, so an admin
// is always left.
//
// Nothing here sets a password or an address, since whoever can do that can sign in as anyone, and
// read what's private to them. People choose their own passwords, by a link that's mailed to them.
import calls
import server/backend { After, Staff, Tx }
import server/members
import server/password_reset
import ./account
import ./account { Name }
import ./account_mail
import ./naming
import ./roles
import ./roles { Role }
import ./seat_notices
import ./state { database, Seat, State }

// If the role went to whoever joined first, a stranger could take over a new server. If no admin
// can sign in, a new ADMIN_EMAIL adds another, who can then disable the old ones.
pub fn add_first_admin() {
  members.add_admin_from_env_with(
    "ADMIN_EMAIL",
    "ADMIN_PASSWORD",
    database,
    Role.admin.rank(),
    (draft, admin) => { draft.state.names.insert(admin.id, "Admin") },
  )
}

pub data Person {
  key id: Text,
  name: Text,
  email: Text,
  role: Role,
  partner: Text?,
  is_invited: Bool,
  is_disabled: Bool,
  may_change: Bool,
}

export query list(staff: Staff) -> List<Person> {
  database.members().list().items.map(member => Person {
    id: member.id,
    name: account.name_of(database.state(), member.id),
    email: member.name,
    role: roles.with_rank(member.role),
    partner: spoken_for(database.state(), member.id),
    is_invited: member.invited,
    is_disabled: member.disabled,
    may_change: member.role < staff.role
      or (member.role == staff.role and staff.role >= Role.admin.rank() and member.id != staff.id),
  })
}

// The name of the partner that someone speaks for.
fn spoken_for(db: State, user_id: Str) -> Text? {
  naming.partner_name(db, try db.partner_of(user_id))
}

// Adds a member, and mails them a link. Until they've used it, inviting them again sends a new one.
// Checking the mail settings needs a port, which a transaction can't use. So this returns `After`,
// and Invitation's `save` is the transaction.
export mutation invite(_: Staff, name: Name, email: Text, role: Role) -> After<Invitation, ()> {
  account_mail.check_can_send()
  After(Invitation { name, email, offer: :role(role) })
}

// The same, for someone who will speak for a partner as soon as they accept.
export mutation invite_to_partner(
  _: Staff,
  partner_id: Text,
  name: Name,
  email: Text,
) -> After<Invitation, ()> {
  account_mail.check_can_send()
  After(Invitation { name, email, offer: :seat(partner_id) })
}

// A second invitation leaves alone whichever of these it doesn't offer.
type Offer = role(Role) | seat(partner_id: Text)
data Invitation { name: Name, email: Text, offer: Offer }

Invitation is backend.Change {
  fn save(self, staff: Staff, edit db: State, edit tx: Tx) {
    match @offer {
      :role(role) => {
        if role is not :member { roles.check_at_least(staff.role, :admin) }
        _ = @send(staff, edit db, edit tx, role)
      }
      :seat(partner_id) => {
        if not db.partners.has(partner_id) { fail calls.not_found("There's no such partner.") }

        // An earlier invitation may have been to the wrong partner. They start afresh, since
        // campaigns would remember that account as having spoken for it.
        var role = Role.member
        if tx.members.by_name(@email) is some(earlier)
            and earlier.invited
            and not earlier.disabled {
          role = roles.with_rank(earlier.role)
          if db.partner_of(earlier.id) != partner_id {
            seat_notices.announce(db, edit tx, earlier.id, :removed)
          }

          remove_invitee(staff, edit db, edit tx, earlier.id)
        }

        id = @send(staff, edit db, edit tx, role)
        if id == tx.user_id { panic("someone who is signed in can't be invited") }
        db.seats.insert(id, Seat { partner_id })
        seat_notices.announce(db, edit tx, id, :invited)
      }
    }
  }
}

// Returns the id of the invited account.
fn Invitation.send(self, staff: Staff, edit db: State, edit tx: Tx, role: Role) -> Text {
  member = password_reset.invite(edit tx, @email, members.as_staff(staff), database)
  members.set_role(edit tx, member.id, role.rank(), members.as_staff(staff), database)
  db.names.put(member.id, @name)
  member.id
}

// Removes someone who hasn't accepted, which ends their link and frees their address.
export mutation withdraw(staff: Staff, edit db: State, edit tx: Tx, id: Text) {
  seat_notices.announce(db, edit tx, id, :removed)
  remove_invitee(staff, edit db, edit tx, id)
}

fn remove_invitee(staff: Staff, edit db: State, edit tx: Tx, id: Str) {
  members.withdraw_invitation(edit tx, id, members.as_staff(staff), database)
  db.names.remove(id)
  db.unseat(id)
}

export mutation set_role(staff: Staff, edit _db: State, edit tx: Tx, id: Text, role: Role) {
  roles.check_at_least(staff.role, :admin)
  members.set_role(edit tx, id, role.rank(), members.as_staff(staff), database)
}

// For someone who has left. They're signed out and can't sign in, and their rows stay.
export mutation set_disabled(
  staff: Staff,
  edit _db: State,
  edit tx: Tx,
  id: Text,
  is_disabled: Bool,
) {
  if is_disabled {
    members.disable(edit tx, id, members.as_staff(staff), database)
  } else {
    members.enable(edit tx, id, members.as_staff(staff), database)
  }
}
