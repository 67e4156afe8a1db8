// Carrying out a settlement. A giver may say that copies are on their way, but only their receiver
// completes a handover.
import calls { Seen }
import server/backend { Tx, User }
import ../share/copies { Edition }
import ../share/label { Label, name_of }
import ./access { Viewer }
import ./checking
import ./history
import ./naming
import ./progress
import ./round_notices
import ./settlement { Settlement }
import ./settling { Handover }
import ./state { Dispatch, NeverArrived, Receipt, State }

// A handover as someone saw it, which the page passes back with a decision. `giver` or
// `receiver` is none if that's the campaign.
pub data ShownHandover {
  campaign_id: Text,
  number: Int,
  edition: Edition,
  giver: Label?,
  receiver: Label?,
  copies: Int,
  received: Int,
}

fn ShownHandover.new(
  db: State,
  viewer: Viewer,
  campaign_id: Str,
  number: Int,
  edition: Edition,
  planned: Handover,
) -> ShownHandover {
  ShownHandover {
    campaign_id,
    number,
    edition,
    giver: naming.party_label(db, viewer, planned.giver()),
    receiver: naming.party_label(db, viewer, planned.receiver),
    copies: planned.copies,
    received: db.received(campaign_id, number),
  }
}

fn ShownHandover.is_complete(self) -> Bool { @received >= @copies }

// `directions` says where to bring the copies. `needs_colleague` says that they're for the user's
// partner, but that the user has spoken for their giver and so can't confirm them.
// `rest_never_arrived` is what their receiver has said.
pub data ListedHandover {
  handover: ShownHandover,
  directions: Text,
  is_sent: Bool,
  rest_never_arrived: Bool,
  is_complete: Bool,
  is_giver: Bool,
  is_receiver: Bool,
  needs_colleague: Bool,
}

// `items` is the latest round's handovers, and is empty until the count is closed.
pub data Listing { items: List<ListedHandover>, is_settled: Bool }

export query list(user: User, db: State, campaign_id: Text) -> Listing {
  claim if succeeds { progress.is_shown_truly(db, campaign_id, result.items) }
  claim if succeeds { result.is_settled == progress.is_settled(db, campaign_id) }

  listing(db, access.viewer(db, user), campaign_id)
}

// Every screen takes what's complete or settled from here, and none works it out for itself.
pub fn listing(db: State, viewer: Viewer, campaign_id: Str) -> Listing {
  claim if succeeds { progress.is_shown_truly(db, campaign_id, result.items) }
  claim if succeeds { result.is_settled == progress.is_settled(db, campaign_id) }

  campaign = access.campaign(db, viewer, campaign_id)
  settled = access.settlement(db, viewer, campaign_id)
    else return Listing { items: [], is_settled: false }
  items = List.filled_by(settled.handover_count(), at => {
    number = settled.first_number + at
    planned = settled.handover(number) else panic("it's one of this round's")
    listed(db, viewer, campaign_id, number, planned, campaign.details.drop_off)
  })

  is_settled = campaign.stage is :closed and items.all(it => it.is_complete)
  Listing { items, is_settled }
}

fn listed(
  db: State,
  viewer: Viewer,
  campaign_id: Str,
  number: Int,
  planned: Handover,
  drop_off: Str,
) -> ListedHandover {
  claim if succeeds {
    progress.is_true_item(db, campaign_id, number, planned, result)
  }

  edition = db.edition_of(campaign_id, number) else panic("it has a settlement")
  handover = ShownHandover(db, viewer, campaign_id, number, edition, planned)
  is_receiver = viewer.may_confirm(db, campaign_id, planned)
  ListedHandover {
    handover,
    directions: match planned.receiver {
      :partner(id) => directions_to(access.partner(db, viewer, id))
      :campaign => drop_off
    },
    is_sent: db.dispatches.has((campaign_id, number)),
    rest_never_arrived: db.never_arrived.has((campaign_id, number)),
    is_complete: handover.is_complete(),
    is_giver: viewer.acts_for(planned.giver()),
    is_receiver,
    needs_colleague: planned.receiver is :partner(id) and viewer.speaks_for(id) and not is_receiver,
  }
}

// What became of a handover. `withdrawn` is the copies that were unconfirmed when its round ended.
pub data Record { handover: ShownHandover, withdrawn: Int, is_complete: Bool }

export query of_round(user: User, db: State, campaign_id: Text, round: Int) -> List<Record> {
  claim if succeeds { progress.is_recorded_truly(db, campaign_id, round, result) }

  viewer = access.viewer(db, user)
  settled = access.round(db, viewer, campaign_id, round)
  records(db, viewer, campaign_id, settled, db.round_of(campaign_id) != round)
}

pub fn records(
  db: State,
  viewer: Viewer,
  campaign_id: Str,
  settled: Settlement,
  has_ended: Bool,
) -> List<Record> {
  List.filled_by(settled.handover_count(), at => {
    number = settled.first_number + at
    planned = settled.handover(number) else panic("it's one of this round's")
    handover = ShownHandover(db, viewer, campaign_id, number, settled.edition_of(number), planned)
    Record {
      withdrawn: if has_ended { handover.copies - handover.received } else { 0 },
      is_complete: handover.is_complete(),
      handover,
    }
  })
}

fn directions_to(partner: state.PartnerDetails) -> Text {
  [partner.address.trim(), partner.contact.trim()].filter(part => not part.is_empty()).join("\n")
}

export mutation set_sent(
  user: User,
  edit db: State,
  edit tx: Tx,
  seen: Seen<ShownHandover>,
  is_sent: Bool,
) {
  spec key = (seen.value.campaign_id, seen.value.number)
  claim if succeeds { (db.dispatches.row(key) is not none) == is_sent }
  claim db.dispatches.differs_only_at(old db.dispatches, key)

  viewer = access.viewer(db, user)
  (campaign_id, number) = (seen.value.campaign_id, seen.value.number)
  planned = access.handover_to_send(db, viewer, campaign_id, number)
  handover = unfinished_as_seen(db, viewer, seen, planned)
  if is_sent == db.dispatches.has((campaign_id, number)) { return }
  if is_sent {
    db.dispatches.put((campaign_id, number), Dispatch {})
  } else {
    db.dispatches.remove((campaign_id, number))
  }

  (copies, status) =
    (handover.edition.describe(handover.copies), if is_sent { "sent" } else { "not sent" })
  deed =
    "marked {copies} from {name_of(handover.giver)} to {name_of(handover.receiver)} as {status}"
  history.record(edit db, edit tx, campaign_id, deed)
}

// `arrived` is how many have come since the last confirmation, which may not be all of them.
export mutation confirm(
  user: User,
  edit db: State,
  edit tx: Tx,
  seen: Seen<ShownHandover>,
  arrived: Int,
) {
  // It adds just what the receiver said, to just that handover.
  spec key = (seen.value.campaign_id, seen.value.number)
  claim if succeeds {
    progress.confirmed(db, key.0, key.1) == progress.confirmed(old db, key.0, key.1) + arrived
  }

  claim db.receipts.differs_only_at(old db.receipts, key)

  viewer = access.viewer(db, user)
  (campaign_id, number) = (seen.value.campaign_id, seen.value.number)
  planned = access.handover_to_confirm(db, viewer, campaign_id, number)
  handover = unfinished_as_seen(db, viewer, seen, planned)
  awaited = handover.copies - handover.received
  if arrived < 1 or arrived > awaited {
    message = "Enter a number from 1 to {awaited}, which is how many are still to come."
    fail calls.invalid(message, field: "arrived")
  }

  db.receipts.put((campaign_id, number), Receipt { copies: handover.received + arrived })
  copies = handover.edition.describe(arrived)
  deed =
    "confirmed that {name_of(handover.receiver)} received {copies} from {name_of(handover.giver)}"
  history.record(edit db, edit tx, campaign_id, deed)
  checking.after_confirming(edit db, edit tx, campaign_id, handover.edition, planned)
}

// The copies can still be confirmed, but a further round no longer waits for them.
export mutation report_never_arrived(
  user: User,
  edit db: State,
  edit tx: Tx,
  seen: Seen<ShownHandover>,
) {
  viewer = access.viewer(db, user)
  (campaign_id, number) = (seen.value.campaign_id, seen.value.number)
  planned = access.handover_to_confirm(db, viewer, campaign_id, number)
  handover = unfinished_as_seen(db, viewer, seen, planned)
  if db.never_arrived.has((campaign_id, number)) { return }
  db.never_arrived.put((campaign_id, number), NeverArrived {})
  rest = handover.edition.describe(handover.copies - handover.received)
  said = "{rest} from {name_of(handover.giver)} never arrived at {name_of(handover.receiver)}"
  history.record(edit db, edit tx, campaign_id, "said that {said}")
  round_notices.announce_never_arrived(db, edit tx, campaign_id, number, planned.giver(), said)
}

// Refuses a decision about a handover that's complete, or has changed since it was seen.
fn unfinished_as_seen(
  db: State,
  viewer: Viewer,
  seen: Seen<ShownHandover>,
  planned: Handover,
) -> ShownHandover {
  (campaign_id, number) = (seen.value.campaign_id, seen.value.number)
  edition = db.edition_of(campaign_id, number) else panic("it has a settlement")
  handover = ShownHandover(db, viewer, campaign_id, number, edition, planned)
  if handover.is_complete() {
    fail calls.invalid("Those copies have already been received.")
  }

  seen.check_unchanged(handover)
  handover
}
