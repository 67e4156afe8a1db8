// A coordinator settles a closed count again, which takes in the corrections that are waiting.
import calls { Seen }
import server/backend { Staff, Tx, User }
import ./access { Viewer }
import ./consistency
import ./corrections { Since }
import ./handovers { Record }
import ./history
import ./naming
import ./next_round { CorrectionToSettle }
import ./roles { Role }
import ./round_fairness
import ./round_notices
import ./settlement { Settlement }
import ./settling { Party }
import ./state { State }
import ./statements { Statement }

// Everything saved that the next round's figures rest on. A confirmation is never taken back, so
// the number of copies that have been `confirmed` tells whether there has been another. The preview
// warns of each correction that's in `to_check`.
pub data Basis {
  since: Since,
  waiting: List<CorrectionToSettle>,
  to_check: List<Warning>,
  confirmed: Int,
}

pub data Warning { party: Party, name: Text }

// `obstacle` says why the round can't be started yet.
pub data Preview {
  basis: Basis,
  spares_trips: Bool,
  statement: Statement,
  withdrawn: List<Record>,
  handovers: List<Record>,
  obstacle: Text?,
}

// Returns none unless the user is a coordinator, and a correction is waiting.
export query preview(user: User, db: State, campaign_id: Text, spares_trips: Bool) -> Preview? {
  viewer = access.viewer(db, user)
  if not viewer.may_preview() or not db.has_corrections(campaign_id) { return none }
  latest = try access.settlement(db, viewer, campaign_id)
  basis = basis_of(db, viewer, campaign_id, latest)
  next = next_round.plan(db, campaign_id, latest, basis.waiting, spares_trips)
  Preview {
    basis,
    spares_trips,
    statement: Statement(db, viewer, campaign_id, next),
    withdrawn: handovers.records(db, viewer, campaign_id, latest, true)
      .filter(it => not it.is_complete),
    handovers: handovers.records(db, viewer, campaign_id, next, false),
    obstacle: obstacle(db, campaign_id, latest),
  }
}

export mutation settle_again(
  staff: Staff,
  edit db: State,
  edit tx: Tx,
  seen: Seen<Basis>,
  spares_trips: Bool,
) {
  // No round takes in a correction that needs checking unless its preview warned of it.
  claim if succeeds and staff.role >= Role.coordinator.rank() {
    warns_truly(old db, seen.value.since.campaign_id, seen.value.to_check)
  }

  (id, viewer) = (seen.value.since.campaign_id, access.viewer(db, User.of_staff(staff)))
  latest = access.settlement(db, viewer, id) else fail calls.invalid("The count isn't closed.")
  if not db.has_corrections(id) or not latest.takes_corrections() {
    fail calls.invalid("No correction is waiting, so there's nothing to settle.")
  }

  basis = basis_of(db, viewer, id, latest)
  seen.check_unchanged(basis)
  if obstacle(db, id, latest) is some(why) { fail calls.invalid(why) }
  next = next_round.plan(db, id, latest, basis.waiting, spares_trips)
  prove if viewer.is_coordinator and round_fairness.is_sound(latest) {
    round_fairness.is_sound(next)
      and round_fairness.is_fair_round(db, id, latest, next)
      and round_fairness.keeps_every_copy(latest, next, :regular)
      and round_fairness.keeps_every_copy(latest, next, :large_print)
  }

  db.earlier_rounds.insert((id, latest.round), latest)
  db.settlements.put(id, next)
  db.clear_corrections(id)
  prove if viewer.is_coordinator and consistency.is_consistent(old db) {
    consistency.is_consistent(db)
  }

  history.record(edit db, edit tx, id, deed_for(next))
  round_notices.announce_round(db, edit tx, id, latest, next)
}

fn deed_for(next: Settlement) -> Text {
  taken = next.corrections.size.with_noun("correction", "corrections")
  deed = "settled again, and round {next.round} took in {taken}"
  spared = next.spared_count()
  if spared == 0 { deed } else { "{deed} and spared {spared.with_noun("trip", "trips")}" }
}

fn basis_of(db: State, viewer: Viewer, campaign_id: Str, latest: Settlement) -> Basis {
  claim if succeeds and viewer.is_coordinator {
    next_round.lists_what_waits(db, campaign_id, result.waiting)
  }

  claim if succeeds and viewer.is_coordinator { warns_truly(db, campaign_id, result.to_check) }

  waiting = access.waiting_corrections(db, viewer, campaign_id)
  Basis {
    since: Since(campaign_id, access.campaign(db, viewer, campaign_id), latest),
    waiting,
    to_check: waiting
      .filter(it => access.needs_checking(db, viewer, campaign_id, it.party))
      .map(it => Warning { party: it.party, name: naming.party_name(db, it.party) }),
    confirmed: db.receipts.all().under(campaign_id).values().sum(receipt => receipt.copies),
  }
}

spec fn warns_truly(db: State, campaign_id: Str, warnings: [Warning]) -> Bool {
  opaque

  every party: Party {
    (any it in warnings { it.party == party })
      == round_fairness.needs_checking(db, campaign_id, party)
  }
}

// A round would count these copies as still with their giver, though they may just have arrived.
fn obstacle(db: State, campaign_id: Str, latest: Settlement) -> Text? {
  numbers = db.on_their_way(campaign_id, latest)
  if numbers.is_empty() { return none }
  names = numbers.map(number => {
    handover = latest.handover(number) else panic("it's one of this round's")
    copies = latest.edition_of(number).describe(handover.copies)
    "{copies} from {naming.party_name(db, handover.giver())} to {naming.party_name(db, handover.receiver)}"
  })

  "The next round has to wait for what's marked as sent: {names.join("; ")}. Its receiver can confirm it, or say that the rest never arrived."
}
