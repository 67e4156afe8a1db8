// Who speaks for which partner. Someone asks for a seat, and a coordinator or a colleague decides.
import calls { Seen }
import server/backend { Tx, User }
import ./access
import ./account
import ./partners { PartnerDetails }
import ./seat_notices
import ./state { Request, Seat, State, Wish }

// ## Asking

pub data Choice { id: Text, name: Text }

// `asked_for` is the name of the partner that the user is waiting to be let into.
pub data Application { choices: List<Choice>, asked_for: Text? }

export query application(user: User, db: State) -> Application {
  Application {
    choices: access.partner_choices(db).map(((id, name)) => Choice { id, name }),
    asked_for: access.own_request(db, user).map(request => wished_partner(db, request.wish).name),
  }
}

export mutation ask(user: User, edit db: State, edit tx: Tx, partner_id: Text) {
  if not db.partners.has(partner_id) {
    fail calls.invalid("Choose a partner from the list.", field: "partner_id")
  }

  save_request(edit db, tx, user, :join(partner_id))
}

export mutation propose(user: User, edit db: State, edit tx: Tx, details: PartnerDetails) {
  wish: Wish = :add(partners.vetted(db, "", details))
  save_request(edit db, tx, user, wish)
}

fn save_request(edit db: State, tx: Tx, user: User, wish: Wish) {
  if db.seats.has(user.id) { fail calls.invalid("You already speak for a partner.") }
  email = tx.members.get(user.id)?.name else panic("whoever is signed in has an account")
  db.requests.put(user.id, Request { wish, email })
}

export mutation withdraw(user: User, edit db: State) { db.requests.remove(user.id) }

fn wished_partner(db: State, wish: Wish) -> PartnerDetails {
  match wish {
    :join(id) => db.partners.get(id)?.details else panic("a partner's requests go with it")
    :add(details) => details
  }
}

// ## Deciding

// `id` is the person's. Their address has been confirmed, and their name hasn't.
pub data Applicant {
  key id: Text,
  name: Text,
  email: Text,
  partner: PartnerDetails,
  is_new_partner: Bool,
}

fn Applicant.new(db: State, id: Str, request: Request) -> Applicant {
  Applicant {
    id,
    name: account.name_of(db, id),
    email: request.email,
    partner: wished_partner(db, request.wish),
    is_new_partner: request.wish is :add(_),
  }
}

export query applicants(user: User, db: State) -> List<Applicant> {
  viewer = access.find_viewer(db, user) else return []
  access.requests_to_decide(db, viewer).map(((id, request)) => Applicant(db, id, request))
}

export mutation admit(user: User, edit db: State, edit tx: Tx, seen: Seen<Applicant>) {
  (id, viewer) = (seen.value.id, access.viewer(db, user))
  request = access.request_to_decide(db, viewer, id)
  seen.check_unchanged(Applicant(db, id, request))
  if db.seats.has(id) { fail calls.invalid("They already speak for a partner.") }
  partner_id = match request.wish {
    :join(partner_id) => partner_id
    :add(details) => partners.insert(edit db, edit tx, details)
  }

  db.seats.insert(id, Seat { partner_id })
  db.requests.remove(id)
  if viewer.is_coordinator { seat_notices.announce(db, edit tx, id, :admitted) }
}

export mutation decline(user: User, edit db: State, seen: Seen<Applicant>) {
  id = seen.value.id
  request = access.request_to_decide(db, access.viewer(db, user), id)
  seen.check_unchanged(Applicant(db, id, request))
  db.requests.remove(id)
}

// ## Leaving

// Naming the partner keeps an old screen from removing someone who has since moved to another.
export mutation remove(user: User, edit db: State, edit tx: Tx, partner_id: Text, person_id: Text) {
  if not access.viewer(db, user).may_unseat(person_id) {
    fail calls.forbidden("Only a coordinator can remove someone else.")
  }

  if db.partner_of(person_id) != partner_id { return }
  if person_id != user.id { seat_notices.announce(db, edit tx, person_id, :removed) }
  db.unseat(person_id)
}
