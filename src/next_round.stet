// Works out a further round, from what everyone holds and the corrections that are waiting.
import ../share/copies { Edition }
import ../share/correction { Change, Correction }
import ./holdings
import ./settlement { SettledCorrection, Settlement }
import ./settling { Outcome, Party, Stake }
import ./state { State }

pub data Pending { party: Party, correction: Correction }

pub fn plan(db: State, campaign_id: Str, latest: Settlement, waiting: [Pending]) -> Settlement {
  regular = holdings.in_edition(db, campaign_id, latest, :regular)
  large_print = holdings.in_edition(db, campaign_id, latest, :large_print)
  corrections = waiting.map(it => SettledCorrection {
    party: it.party,
    is_late_count: latest.is_silent(it.party),
    reported: it.correction,
    taken: Correction {
      regular: cut(it.correction.regular, regular.get(it.party) else 0),
      large_print: cut(it.correction.large_print, large_print.get(it.party) else 0),
    },
  })

  ids = partner_ids(latest, waiting)
  Settlement {
    regular: settle(db, campaign_id, :regular, ids, regular, corrections),
    large_print: settle(db, campaign_id, :large_print, ids, large_print, corrections),
    uncounted: latest.uncounted.filter(id => not ids.has(id)),
    round: latest.round + 1,
    first_number: latest.first_number + latest.handover_count(),
    corrections,
  }
}

// Copies that were reported short may have been confirmed by their receiver since.
fn cut(change: Change, held: Int) -> Change {
  if change.direction is :short and change.copies > held {
    Change { direction: :short, copies: held }
  } else {
    change
  }
}

// Whoever had a share or has a correction waiting, in the order that they were added.
fn partner_ids(latest: Settlement, waiting: [Pending]) -> List<Text> {
  var ids = Set.of(latest.regular.shares.map(share => share.stake.partner_id))
  for pending in waiting {
    if pending.party is :partner(id) { ids.add(id) }
  }

  ids.keys().sorted()
}

fn settle(
  db: State,
  campaign_id: Str,
  edition: Edition,
  partner_ids: [Text],
  take held: Map<Party, Int>,
  corrections: [SettledCorrection],
) -> Outcome {
  for correction in corrections {
    held.get_or_insert(correction.party, 0) += correction.taken.in_edition(edition)
  }

  stakes = partner_ids.map(partner_id => Stake {
    partner_id,
    lent: db.lent_by(campaign_id, partner_id).in_edition(edition),
    held: held.get(:partner(partner_id)) else 0,
  })

  settling.settle(stakes, campaign_held: held.get(:campaign) else 0)
}
