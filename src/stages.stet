// A coordinator moves a campaign from stage to stage.
import calls { Seen }
import server/backend { Staff, Tx, User }
import ./access
import ./campaigns { Shown }
import ./fairness
import ./figures { Figures }
import ./first_round
import ./history
import ./notices { News }
import ./state { Campaign, Stage, State }

// Ends the lending. If the count is already open, this moves its deadline.
export mutation open_count(
  _: Staff,
  edit db: State,
  edit tx: Tx,
  seen: Seen<Shown>,
  deadline: Moment,
) {
  campaign = as_seen(db, seen)
  if campaign.stage is :closed { fail calls.invalid("The count has been closed.") }
  if db.loans.count_under(seen.value.id) == 0 {
    fail calls.invalid("Nobody has lent any copies, so there's nothing to count.")
  }

  check_notice(campaign.stage, deadline, tx.now)
  check_deadline(deadline, tx.now)
  move(edit db, edit tx, seen.value.id, campaign, :counting(deadline))
}

// This lets a partner correct its loan. The counts that have come in are kept.
export mutation reopen_lending(_: Staff, edit db: State, edit tx: Tx, seen: Seen<Shown>) {
  campaign = as_seen(db, seen)
  if campaign.stage is not :counting(_) { fail calls.invalid("The count isn't open.") }
  move(edit db, edit tx, seen.value.id, campaign, :lending)
}

// Everything that a coordinator's decision to close rests on.
pub data Closing { campaign: Shown, figures: List<Figures> }

export mutation close_count(staff: Staff, edit db: State, edit tx: Tx, seen: Seen<Closing>) {
  claim if succeeds {
    db.settlements.row(seen.value.campaign.id) is some(saved)
      and fairness.is_fair(db, seen.value.campaign.id, saved)
  }

  (id, viewer) = (seen.value.campaign.id, access.viewer(db, User.of_staff(staff)))
  campaign = access.campaign(db, viewer, id)
  seen.check_unchanged(Closing {
    campaign: Shown(id, campaign),
    figures: figures.all_figures(db, viewer, id),
  })

  :counting(deadline) = campaign.stage else fail calls.invalid("The count isn't open.")
  settled =
    first_round.preview(db, viewer, id) else panic("a coordinator can preview an open count")
  if not settled.uncounted.is_empty() and tx.now <= deadline {
    fail calls.invalid("Some lenders haven't counted yet, and they have until the deadline.")
  }

  prove tx.now > deadline or fairness.have_lenders_counted(db, id)
  db.settlements.insert(id, settled)
  move(edit db, edit tx, id, campaign, :closed)
}

// This lets a partner correct its count. The settlement is thrown away, with the corrections that
// were waiting to be made to it.
export mutation reopen_count(
  _: Staff,
  edit db: State,
  edit tx: Tx,
  seen: Seen<Shown>,
  deadline: Moment,
) {
  campaign = as_seen(db, seen)
  if campaign.stage is not :closed { fail calls.invalid("The count hasn't been closed.") }
  if db.round_of(seen.value.id) != 1 {
    fail calls.invalid("The campaign has been settled again, so the count can't be reopened.")
  }

  if db.has_begun_handovers(seen.value.id) {
    fail calls.invalid("Copies have begun to change hands, so the count can't be reopened.")
  }

  check_deadline(deadline, tx.now)
  if db.has_corrections(seen.value.id) {
    history.record(edit db, edit tx, seen.value.id, "discarded the corrections that were waiting")
  }

  db.clear_corrections(seen.value.id)
  _ = db.never_arrived.remove_range(:under(seen.value.id))
  db.settlements.remove(seen.value.id)
  move(edit db, edit tx, seen.value.id, campaign, :counting(deadline))
}

fn as_seen(db: State, seen: Seen<Shown>) -> Campaign {
  campaign = db.campaigns.get(seen.value.id) else fail access.no_such_campaign()
  seen.check_unchanged(Shown(seen.value.id, campaign))
  campaign
}

fn move(edit db: State, edit tx: Tx, id: Str, campaign: Campaign, stage: Stage) {
  revision = campaign.revision + 1
  db.campaigns.put(id, Campaign { ..campaign, stage, revision })
  (deed, news) = describe(campaign.stage, stage)
  deadline: Moment? = if stage is :counting(at) { at } else { none }
  history.record(edit db, edit tx, id, deed, deadline: deadline)
  if news is some(told) { notices.announce(db, edit tx, id, revision, told) }
}

// What the history calls a move, and what the partners are mailed about it.
table describe(from: Stage, to: Stage) -> (Str, News?) {
  _            | :lending     => ("reopened lending", none)
  _            | :closed      => ("closed the count", some(:count_closed))
  :lending     | :counting(_) => ("opened the count", some(:count_opened))
  :counting(_) | :counting(_) => ("moved the deadline", some(:deadline_moved))
  :closed      | :counting(_) => ("reopened the count", some(:count_reopened))
}

fn check_deadline(deadline: Moment, now: Moment) {
  if deadline <= now {
    fail calls.invalid("Choose a time that hasn't passed.", field: "deadline")
  }
}

// Putting a deadline off takes no time from anyone, so that needs no notice.
fn check_notice(stage: Stage, deadline: Moment, now: Moment) {
  if stage is :counting(earlier) and deadline >= earlier { return }
  if deadline - now < 48h {
    message = "Choose a time that's at least 48 hours away, so that every lender can count."
    fail calls.invalid(message, field: "deadline")
  }
}
