// The libraries, schools and shops that take part. They stay from one campaign to the next.
import calls { Edit, Seen }
import server/backend { Staff, Tx, User }
import ./access
import ./account
import ./partner_names
import ./state { State }

pub type PartnerDetails = state.PartnerDetails

pub data Partner { key id: Text, details: PartnerDetails }

pub data Colleague { key id: Text, name: Text, is_me: Bool, may_remove: Bool }

pub data PartnerPage {
  partner: Partner,
  people: List<Colleague>,
  may_edit: Bool,
  is_coordinator: Bool,
}

export query list(user: User, db: State) -> List<Partner> {
  access.partners(db, access.viewer(db, user)).map(((id, details)) => Partner { id, details })
}

export query one(user: User, db: State, id: Text) -> PartnerPage {
  viewer = access.viewer(db, user)
  PartnerPage {
    partner: Partner { id, details: access.partner(db, viewer, id) },
    people: access.people_at(db, viewer, id).map(person_id => Colleague {
      id: person_id,
      name: account.name_of(db, person_id),
      is_me: person_id == viewer.id,
      may_remove: viewer.may_unseat(person_id),
    }),
    may_edit: viewer.may_manage(id),
    is_coordinator: viewer.is_coordinator,
  }
}

// Returns the new partner's id.
export mutation add(_: Staff, edit db: State, edit tx: Tx, details: PartnerDetails) -> Text {
  insert(edit db, edit tx, details)
}

pub fn insert(edit db: State, edit tx: Tx, details: PartnerDetails) -> Text {
  id = tx.new_id()
  db.partners.insert(id, state.Partner { details: vetted(db, id, details) })
  id
}

export mutation update(
  user: User,
  edit db: State,
  id: Text,
  change: Edit<PartnerDetails>,
) -> PartnerDetails {
  typed = change.over(access.partner_to_manage(db, access.viewer(db, user), id))
  details = vetted(db, id, typed)
  db.partners.put(id, state.Partner { details })
  details
}

export mutation remove(_: Staff, edit db: State, seen: Seen<Partner>) {
  id = seen.value.id
  details = db.partners.get(id)?.details else return
  seen.check_unchanged(Partner { id, details })
  if db.has_taken_part(id) {
    fail calls.invalid("{details.name} has taken part in a campaign, so it has to stay.")
  }

  if db.seats.count_by(it => it.partner, id) > 0 {
    fail calls.invalid("People still speak for {details.name}. Remove them first.")
  }

  _ = db.requests.remove_range_by(it => it.partner, :exactly(id))
  db.partners.remove(id)
}

// Returns the details to save. A name that isn't being changed stays as it is, even if it wouldn't
// be accepted today.
pub fn vetted(db: State, id: Str, typed: PartnerDetails) -> PartnerDetails {
  name = partner_names.as_drawn(typed.name)
  if db.partners.get(id)?.details.name is some(saved) and (saved == typed.name or saved == name) {
    return PartnerDetails { ..typed, name: saved }
  }

  key = partner_names.key_of(name)
  if key == partner_names.campaign_key {
    fail calls.invalid("That's what the campaign itself is called.", field: "name")
  }

  if db.partners.all_with_key(it => it.name, key).keys().any(other_id => other_id != id) {
    fail calls.invalid("There's already a partner with that name.", field: "name")
  }

  PartnerDetails { ..typed, name }
}
