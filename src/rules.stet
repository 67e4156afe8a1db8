// How saved rows may change. Each function judges one change, from the State before it to the State
// after it, and `State.rules` gives each its name.
import time
import server/private_rows
import server/saved_state { Tx }
import ../share/copies { Edition, no_copies }
import ../share/correction { Correction }
import ./fairness
import ./partner_names
import ./roles { Role }
import ./round_fairness
import ./settlement { Entry, Settlement }
import ./settling { Handover, Outcome, Party, Stake }
import ./sparing
import ./state { SavedCorrection, Stage, State, max_deeds_a_day }

fn is_by_coordinator(tx: Tx) -> Bool { tx.role >= Role.coordinator.rank() }

fn is_by_partner(db: State, tx: Tx, partner_id: Str) -> Bool {
  db.partner_of(tx.user_id) == partner_id
}

fn is_by_party(db: State, tx: Tx, party: Party) -> Bool {
  match party {
    :partner(id) => is_by_partner(db, tx, id)
    :campaign => is_by_coordinator(tx)
  }
}

pub fn own_names(before: State, after: State, tx: Tx) -> Bool {
  after.names.all_changes(before.names, (id, _, _) => id == tx.user_id or is_by_coordinator(tx))
}

pub fn coordinators_run_campaigns(before: State, after: State, tx: Tx) -> Bool {
  after.campaigns.all_changes(before.campaigns, (_, _, _) => is_by_coordinator(tx))
}

pub fn partners_are_managed(before: State, after: State, tx: Tx) -> Bool {
  after.partners.all_changes(before.partners, (id, old_partner, new_partner) => {
    is_edit = old_partner is not none and new_partner is not none
    is_by_coordinator(tx) or (is_edit and is_by_partner(before, tx, id))
  })
}

pub fn new_names_differ(before: State, after: State) -> Bool {
  after.partners.all_new_values(
    before.partners,
    partner => partner.details.name,
    name => {
      key = partner_names.key_of(name)
      key != partner_names.campaign_key and after.partners.count_by(it => it.name, key) == 1
    },
  )
}

// Deleting a campaign erases its history and its departures, and a settlement can't be shown
// without its partners.
pub fn what_is_in_use_stays(before: State, after: State) -> Bool {
  after.campaigns.all_changes(before.campaigns, (id, _, campaign) => {
    campaign is not none or before.taking_part(id).is_empty()
  })
    and after.partners.all_changes(before.partners, (id, _, partner) => {
      partner is not none or before.is_unclaimed(id)
    })
}

pub fn seats_are_granted(before: State, after: State, tx: Tx) -> Bool {
  after.seats.all_changes(before.seats, (person_id, old_seat, new_seat) => {
    is_own = person_id == tx.user_id
    seat = new_seat else return is_own or is_by_coordinator(tx)
    if is_own {
      return is_by_coordinator(tx) and may_seat_themselves(before, person_id, seat.partner_id)
    }

    is_by_coordinator(tx) or (old_seat is none and is_by_partner(before, tx, seat.partner_id))
  })
}

// With nobody's help, a coordinator can come to report for one partner, and in nobody else's place.
fn may_seat_themselves(db: State, person_id: Str, partner_id: Str) -> Bool {
  if db.has_left_figures_behind(person_id) { return false }
  not db.partners.has(partner_id)
    or (db.is_unclaimed(partner_id) and not db.has_lost_others(partner_id, person_id))
}

// The other rules judge each change alone, and this one is how they know whose side someone was on.
pub fn departures_are_remembered(before: State, after: State) -> Bool {
  after.seats.all_changes(before.seats, (person_id, old_seat, _) => {
    seat = old_seat else return true
    after.campaigns.all().keys().all(id => after.departures.has((id, seat.partner_id, person_id)))
  })
    and after.departures.all_changes(before.departures, (key, _, departure) => {
      (campaign_id, partner_id, person_id) = key
      if departure is none { return not after.campaigns.has(campaign_id) }
      before.partner_of(person_id) == partner_id
    })
}

pub fn own_requests(before: State, after: State, tx: Tx) -> Bool {
  after.requests.all_changes(
    before.requests,
    (id, _, request) => request is none or id == tx.user_id,
  )
}

pub fn own_loans(before: State, after: State, tx: Tx) -> Bool {
  after.loans.all_changes(before.loans, (key, _, _) => {
    (campaign_id, partner_id) = key
    is_by_partner(before, tx, partner_id) and before.stage_of(campaign_id) is some(:lending)
  })
}

pub fn own_counts(before: State, after: State, tx: Tx) -> Bool {
  after.counts.all_changes(before.counts, (key, _, count) => {
    (campaign_id, partner_id) = key
    is_by_partner(before, tx, partner_id)
      and count?.owner == partner_id
      and before.stage_of(campaign_id) is some(:counting(_))
  })
}

pub fn stages_are_in_order(before: State, after: State, tx: Tx) -> Bool {
  after.campaigns.all_changes(before.campaigns, (_, old_campaign, new_campaign) => {
    (from, to) = (old_campaign?.stage, new_campaign?.stage)
    from == to or may_step(from, to, tx.now)
  })
}

// A stage is none before the campaign is started, and after it's deleted.
table may_step(from: Stage?, to: Stage?, now: Moment) -> Bool {
  none               | some(:lending)                  | _ => true
  some(:lending)     | none                            | _ => true
  some(_)            | some(:counting(deadline))       | _ => deadline > now
  some(:counting(_)) | some(:lending) or some(:closed) | _ => true
  _                  | _                               | _ => false
}

pub fn deadlines_give_notice(before: State, after: State, tx: Tx) -> Bool {
  after.campaigns.all_changes(before.campaigns, (_, old_campaign, new_campaign) => {
    some(:counting(deadline)) = new_campaign?.stage else return true
    needs_notice = match old_campaign?.stage {
      none | some(:lending) => true
      some(:counting(earlier)) => deadline < earlier
      some(:closed) => false
    }

    not needs_notice or deadline - tx.now >= 48h
  })
}

pub fn closing_settles(before: State, after: State) -> Bool {
  after.campaigns.all_changes(before.campaigns, (id, old_campaign, new_campaign) => {
    is_closed = new_campaign?.stage is some(:closed)
    is_closed == (old_campaign?.stage is some(:closed)) or is_closed == after.settlements.has(id)
  })
    and after.settlements.all_changes(before.settlements, (id, earlier, settled) => {
      if earlier is some(last) and settled is some(next) {
        return next.round == last.round + 1
          and next.first_number == last.first_number + last.handover_count()
          and after.earlier_rounds.get((id, last.round)) == last
      }

      is_closed = after.stage_of(id) is some(:closed)
      is_closed == (settled is not none) and is_closed != (before.stage_of(id) is some(:closed))
    })
}

pub fn rounds_are_due(before: State, after: State, tx: Tx) -> Bool {
  after.settlements.all_changes(before.settlements, (id, earlier, settled) => {
    last = earlier else return true
    settled is none
      or (is_by_coordinator(tx)
        and last.takes_corrections()
        and before.has_corrections(id)
        and before.on_their_way(id, last).is_empty())
  })
}

pub fn earlier_rounds_stay(before: State, after: State) -> Bool {
  after.earlier_rounds.all_changes(before.earlier_rounds, (key, old_round, new_round) => {
    (id, round) = key
    old_round is none
      and new_round?.round == round
      and new_round == before.settlements.get(id)
      and after.round_of(id) == round + 1
  })
    and after.settlements.all_changes(before.settlements, (_, earlier, settled) => {
      settled is not none or earlier?.round == 1
    })
}

pub fn settlements_follow_figures(before: State, after: State) -> Bool {
  after.settlements.all_changes(before.settlements, (id, earlier, settled) => {
    next = settled else return true
    last = earlier else return next == Settlement(saved_entries(after, id))
    Edition.all.all(edition => {
      usual = afresh(before, id, last, edition)
      next.in_edition(edition) == if next.spared_count() > 0 { sparing.spare(usual) } else { usual }
    })
  })
}

// A round goes on from the one before it. This starts over from the counts instead, so that it
// would notice if a copy had been made or lost on the way.
fn afresh(db: State, campaign_id: Str, last: Settlement, edition: Edition) -> Outcome {
  var held = Map<Party, Int>()
  for entry in saved_entries(db, campaign_id) {
    if entry.held is some(count) { held[:partner(entry.partner_id)] = count.in_edition(edition) }
  }

  for round in db.earlier_rounds.all().under(campaign_id).values() + [copy last] {
    for it in round.corrections {
      held.get_or_insert(it.party, 0) += it.taken.in_edition(edition)
    }

    for at, handover in round.in_edition(edition).handovers {
      confirmed = db.received(campaign_id, round.number_of(edition, at))
      held.get_or_insert(handover.giver(), 0) -= confirmed
      held.get_or_insert(handover.receiver, 0) += confirmed
    }
  }

  var waiting = db.corrections.all()
    .under(campaign_id)
    .to_list()
    .map(((key, row)) => (Party.partner(key.1), row))
  if db.campaign_corrections.get(campaign_id) is some(row) { waiting.push((:campaign, row)) }
  for (party, row) in waiting {
    saved = row.read(private_rows.read_as(row.owner)) else panic("its owner can read it")
    held[party] = max((held.get(party) else 0) + saved.correction.in_edition(edition), 0)
  }

  var stakes = List<Stake>()
  for party, copies in held {
    :partner(partner_id) = party else continue
    lent = db.lent_by(campaign_id, partner_id).in_edition(edition)
    stakes.push(Stake { partner_id, lent, held: copies })
  }

  stakes.sort_by(stake => stake.partner_id[..])
  settling.settle(stakes, campaign_held: held.get(:campaign) else 0)
}

// This walks the tables itself, with none of the helpers that closing uses, so that it would notice
// if those left out a lender or a holder.
fn saved_entries(db: State, campaign_id: Str) -> List<Entry> {
  var entries = Map<Text, Entry>()
  for ((_, partner_id), loan) in db.loans.all().under(campaign_id).to_list() {
    entries[partner_id] = Entry { partner_id, lent: loan.lent, held: none }
  }

  for ((_, partner_id), stored) in db.counts.all().under(campaign_id).to_list() {
    edit entry =
      entries.get_or_insert(partner_id, Entry { partner_id, lent: no_copies, held: none })
    entry.held = stored.read(private_rows.read_as(stored.owner))?.held
  }

  entries.values().sorted_by(entry => entry.partner_id[..])
}

pub fn lenders_are_waited_for(before: State, after: State, tx: Tx) -> Bool {
  after.settlements.all_changes(before.settlements, (id, earlier, settled) => {
    settled is none
      or earlier is not none
      or (before.stage_of(id) is some(:counting(deadline)) and tx.now > deadline)
      or has_every_count(after, id)
  })
}

fn has_every_count(db: State, campaign_id: Str) -> Bool {
  claim result == fairness.have_lenders_counted(db, campaign_id)

  db.loans.all().under(campaign_id).keys().all(key => db.counts.has(key))
}

pub fn own_corrections(before: State, after: State, tx: Tx) -> Bool {
  after.corrections.all_changes(before.corrections, (key, _, correction) => {
    (campaign_id, partner_id) = key
    if correction is none and ends_settlement(before, after, campaign_id) { return true }
    if is_only_flagged(before, after, campaign_id, :partner(partner_id)) { return true }
    (correction is none or correction?.owner == partner_id)
      and may_correct(before, tx, campaign_id, :partner(partner_id))
  })
    and after.campaign_corrections.all_changes(before.campaign_corrections, (id, _, correction) => {
      if correction is none and ends_settlement(before, after, id) { return true }
      if is_only_flagged(before, after, id, :campaign) { return true }
      (correction is none or correction?.owner == id) and may_correct(before, tx, id, :campaign)
    })
}

fn may_correct(db: State, tx: Tx, campaign_id: Str, party: Party) -> Bool {
  is_by_party(db, tx, party)
    and db.settlements.read(campaign_id, latest => latest.takes_corrections()) == true
}

fn ends_settlement(before: State, after: State, campaign_id: Str) -> Bool {
  before.round_of(campaign_id) is some(round) and after.round_of(campaign_id) != round
}

pub fn confirmations_flag_corrections(before: State, after: State) -> Bool {
  after.receipts.all_changes(before.receipts, (key, _, _) => {
    handover = before.handover(key.0, key.1) else return true
    is_flagged_if_due(before, after, key, handover.giver())
      and is_flagged_if_due(before, after, key, handover.receiver)
  })
}

fn is_flagged_if_due(before: State, after: State, key: (Text, Int), party: Party) -> Bool {
  saved = saved_correction(after, key.0, party) else return true
  saved.needs_checking or not may_cover(before, key, party, saved.correction)
}

// This is all that someone else's change may do to a correction that goes on waiting.
fn is_only_flagged(before: State, after: State, campaign_id: Str, party: Party) -> Bool {
  saved = saved_correction(before, campaign_id, party) else return false
  saved_correction(after, campaign_id, party) == SavedCorrection { ..saved, needs_checking: true }
    and newly_confirmed(before, after, campaign_id)
      .any(number => may_cover(before, (campaign_id, number), party, saved.correction))
}

// The numbers of the handovers that this change confirms more of.
fn newly_confirmed(before: State, after: State, campaign_id: Str) -> List<Int> {
  claim every number: Int {
    result.has(number)
      == (after.receipts.row((campaign_id, number)) is some(receipt)
        and receipt.copies > (before.receipts.row((campaign_id, number))?.copies else 0))
  }

  numbers = after.receipts.all().under(campaign_id).keys().map(key => key.1)
  prove every number: Int {
    numbers.has(number) == (after.receipts.row((campaign_id, number)) is not none)
  }

  numbers.filter(it => after.received(campaign_id, it) > before.received(campaign_id, it))
}

// Whether a party's correction may be about the copies of the handover that has this key.
fn may_cover(db: State, key: (Text, Int), party: Party, correction: Correction) -> Bool {
  handover = db.handover(key.0, key.1) else return false
  edition = db.edition_of(key.0, key.1) else return false
  change = correction.in_edition(edition)
  (change < 0 and party == handover.giver()) or (change > 0 and party == handover.receiver)
}

fn saved_correction(db: State, campaign_id: Str, party: Party) -> SavedCorrection? {
  claim result == round_fairness.saved_for(db, campaign_id, party)

  match party {
    :partner(id) => (try db.corrections.get((campaign_id, id))).read(private_rows.read_as(id))
    :campaign =>
      (try db.campaign_corrections.get(campaign_id)).read(private_rows.read_as(campaign_id))
  }
}

pub fn corrections_end_with_settlement(before: State, after: State) -> Bool {
  after.settlements.all_changes(before.settlements, (id, earlier, _) => {
    earlier is none or not after.has_corrections(id)
  })
}

pub fn givers_send(before: State, after: State, tx: Tx) -> Bool {
  after.dispatches.all_changes(before.dispatches, (key, _, _) => {
    before.handover(key.0, key.1) is some(handover) and is_by_party(before, tx, handover.giver())
  })
}

pub fn receivers_confirm(before: State, after: State, tx: Tx) -> Bool {
  after.receipts.all_changes(before.receipts, (key, _, _) => {
    before.handover(key.0, key.1) is some(handover) and is_by_receiver(before, tx, key.0, handover)
  })
}

// Nobody is on both sides of a handover that a partner gives, whoever its receiver is.
fn is_by_receiver(db: State, tx: Tx, campaign_id: Str, handover: Handover) -> Bool {
  if handover.giver_id is some(id) and db.has_spoken_for(campaign_id, id, tx.user_id) {
    return false
  }

  is_by_party(db, tx, handover.receiver)
}

pub fn receipts_only_grow(before: State, after: State) -> Bool {
  after.receipts.all_changes(before.receipts, (key, old_receipt, new_receipt) => {
    handover = before.handover(key.0, key.1) else return false
    new_receipt is some(receipt)
      and (old_receipt?.copies else 0) < receipt.copies <= handover.copies
  })
}

// It stands until the count is reopened, and mustn't then be taken for one of the next
// settlement's.
pub fn receivers_say_never_arrived(before: State, after: State, tx: Tx) -> Bool {
  after.never_arrived.all_changes(before.never_arrived, (key, _, said) => {
    if said is none { return not after.settlements.has(key.0) }
    before.handover(key.0, key.1) is some(handover) and is_by_receiver(before, tx, key.0, handover)
  })
    and after.settlements.all_changes(before.settlements, (id, _, settled) => {
      settled is not none or after.never_arrived.count_under(id) == 0
    })
}

pub fn begun_settlements_stay(before: State, after: State) -> Bool {
  after.settlements.all_changes(before.settlements, (id, _, settled) => {
    settled is not none or not after.has_begun_handovers(id)
  })
}

// A deleted campaign's history goes with it.
pub fn history_only_grows(before: State, after: State, tx: Tx) -> Bool {
  after.history.all_changes(before.history, (key, old_deed, new_deed) => {
    deed = new_deed else return not after.campaigns.has(key.0)
    old_deed is none and deed.author_id == tx.user_id
  })
}

pub fn history_grows_slowly(before: State, after: State) -> Bool {
  after.history.all_changes(before.history, (_, _, new_deed) => {
    deed = new_deed else return true
    after.history.count_by(it => it.author_and_day, (deed.author_id, time.date(deed.at)))
      <= max_deeds_a_day
  })
}
