// What's true of the saved rows after any run of changes, where rules.stet judges one change alone.
// Nothing here runs. A new server starts out consistent, and `State.rules` proves that each change
// keeps it so.
import ./fairness
import ./state { State }

pub proof fn new_state_is_consistent() { claim is_consistent(State {}) }

pub spec fn is_consistent(db: State) -> Bool {
  is_settled_when_closed(db) and has_no_stray_marks(db) and has_no_stray_receipts(db)
}

// Every partner can read a settlement, so one that outlived its closing would give away counts.
spec fn is_settled_when_closed(db: State) -> Bool {
  every id: Text {
    (db.settlements.row(id) is not none) == (db.campaigns.row(id)?.stage is some(:closed))
  }
}

// Handovers are known by number, so a row that outlived its settlement would be taken for one of
// the next settlement's.
spec fn has_no_stray_marks(db: State) -> Bool {
  every id: Text, number: Int {
    if db.dispatches.row((id, number)) is not none or db.shortages.row((id, number)) is not none {
      planned_copies(db, id, number) is not none
    }
  }
}

spec fn has_no_stray_receipts(db: State) -> Bool {
  every id: Text, number: Int {
    if db.receipts.row((id, number)) is some(receipt) {
      planned_copies(db, id, number) is some(copies) and 0 < receipt.copies <= copies
    }
  }
}

spec fn planned_copies(db: State, campaign_id: Str, number: Int) -> Int? {
  (try db.settlements.row(campaign_id)).all_handovers().get(number)?.copies
}

// While a campaign has a settlement, neither that nor the figures behind it change. So one that was
// fair when it was saved stays fair.
pub spec fn keeps_closed_figures(before: State, after: State) -> Bool {
  every id: Text, partner_id: Text {
    if before.settlements.row(id) is some(settled) and after.settlements.row(id) is some(later) {
      later == settled
        and after.loans.row((id, partner_id)) == before.loans.row((id, partner_id))
        and after.counts.row((id, partner_id)) == before.counts.row((id, partner_id))
    }
  }
}

// So whoever has counted or sent a partner's copies can't confirm them, however many changes later.
pub spec fn forgets_nobody(before: State, after: State) -> Bool {
  every campaign_id: Text, partner_id: Text, person_id: Text {
    if before.campaigns.row(campaign_id) is not none
        and after.campaigns.row(campaign_id) is not none
        and before.has_spoken_for(campaign_id, partner_id, person_id) {
      after.has_spoken_for(campaign_id, partner_id, person_id)
    }
  }
}

// Nobody is set aside within 48 hours of the count's opening, however many changes are made. Take
// `until` to be the end of those hours. A campaign waits for that while it's lending, so it does
// after the change that opens its count, and then after each later change until the time has come.
pub spec fn gives_lenders_time(before: State, after: State, now: Moment) -> Bool {
  every id: Text, until: Moment {
    if now < until and until - now <= 48h and waits_until(before, id, until) {
      waits_until(after, id, until)
    }
  }
}

spec fn waits_until(db: State, campaign_id: Str, until: Moment) -> Bool {
  match db.campaigns.row(campaign_id)?.stage {
    none | some(:lending) => true
    some(:counting(deadline)) => deadline >= until or fairness.have_lenders_counted(db, campaign_id)
    some(:closed) => fairness.have_lenders_counted(db, campaign_id)
  }
}
