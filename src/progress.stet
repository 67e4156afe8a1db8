// When a handover is shown as complete and a campaign as settled, in terms of the saved rows.
// Nothing here runs. rules.stet says that only a handover's receiver can save its receipt.
import ./handovers { ListedHandover, Record }
import ./settling { Handover }
import ./state { State }

// The count is closed, and every copy in the latest round's handovers has been confirmed.
pub spec fn is_settled(db: State, campaign_id: Str) -> Bool {
  settled = db.settlements.row(campaign_id) else return false
  db.campaigns.row(campaign_id)?.stage is some(:closed)
    and (every at in 0..settled.all_handovers().size {
      confirmed(db, campaign_id, settled.first_number + at) >= settled.all_handovers()[at].copies
    })
}

// Each of the latest round's handovers is listed once, in its place.
pub spec fn is_shown_truly(db: State, campaign_id: Str, items: [ListedHandover]) -> Bool {
  settled = db.settlements.row(campaign_id) else return items.is_empty()
  items.size == settled.all_handovers().size
    and (every at in 0..items.size {
      is_true_item(
        db,
        campaign_id,
        settled.first_number + at,
        settled.all_handovers()[at],
        items[at],
      )
    })
}

// A giver's mark has no part in whether it's complete.
pub spec fn is_true_item(
  db: State,
  campaign_id: Str,
  number: Int,
  planned: Handover,
  item: ListedHandover,
) -> Bool {
  settled = db.settlements.row(campaign_id) else return false
  shown = item.handover
  has_receiver = match planned.receiver {
    :partner(id) => shown.receiver?.id == id
    :campaign => shown.receiver is none
  }

  shown.campaign_id == campaign_id
    and shown.number == number
    and (shown.edition is :regular)
      == (number - settled.first_number < settled.regular.handovers.size)
    and shown.giver?.id == planned.giver_id
    and has_receiver
    and shown.copies == planned.copies
    and shown.received == confirmed(db, campaign_id, number)
    and item.is_sent == (db.dispatches.row((campaign_id, number)) is not none)
    and item.rest_never_arrived == (db.never_arrived.row((campaign_id, number)) is not none)
    and item.is_complete == (confirmed(db, campaign_id, number) >= planned.copies)
}

// Each of the round's handovers is listed. What wasn't confirmed of an earlier round's is
// withdrawn, and then it's never complete.
pub spec fn is_recorded_truly(db: State, campaign_id: Str, round: Int, records: [Record]) -> Bool {
  is_latest = db.settlements.row(campaign_id)?.round == round
  found = if is_latest {
    db.settlements.row(campaign_id)
  } else {
    db.earlier_rounds.row((campaign_id, round))
  }

  settled = found else return false
  records.size == settled.all_handovers().size
    and (every at, record in records {
      spec planned = settled.all_handovers()[at]
      spec arrived = confirmed(db, campaign_id, settled.first_number + at)
      record.handover.copies == planned.copies
        and record.handover.received == arrived
        and record.withdrawn == (if is_latest { 0 } else { planned.copies - arrived })
        and record.is_complete == (arrived >= planned.copies)
    })
}

pub spec fn confirmed(db: State, campaign_id: Str, number: Int) -> Int {
  if not (Int.min_value() <= number <= Int.max_value()) { return 0 }  // No row has such a key.
  db.receipts.row((campaign_id, number))?.copies else 0
}
