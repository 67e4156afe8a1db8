// Works out a further round, from what everyone holds and the corrections that are waiting.
import ../share/copies { Edition }
import ../share/correction { Change, Correction }
import ./holdings
import ./round_fairness { corrected, waiting_for }
import ./settlement { SettledCorrection, Settlement }
import ./settling { Outcome, Party, Stake }
import ./sparing { leaves_none_to_spare, only_drops_single_copies }
import ./state { State }

// A waiting correction and whose it is, as a round is given it. The round then keeps it as a
// SettledCorrection.
pub data CorrectionToSettle { party: Party, correction: Correction }

pub spec fn lists_what_waits(db: State, campaign_id: Str, waiting: [CorrectionToSettle]) -> Bool {
  are_distinct = every i in 0..waiting.size {
    every j in 0..waiting.size { i == j or waiting[i].party != waiting[j].party }
  }

  are_distinct
    and (every it in waiting { waiting_for(db, campaign_id, it.party) == it.correction })
    and (every party: Party {
      waiting_for(db, campaign_id, party) is none or (any it in waiting { it.party == party })
    })
}

pub fn plan(
  db: State,
  campaign_id: Str,
  latest: Settlement,
  waiting: [CorrectionToSettle],
  spares_trips: Bool,
) -> Settlement {
  claim result.round == latest.round + 1
  claim result.first_number == latest.first_number + latest.all_handovers().size
  spec sets_the_silent_aside = every id in latest.uncounted { not latest.regular.has_share(id) }
  claim if lists_what_waits(db, campaign_id, waiting) and sets_the_silent_aside {
    round_fairness.is_fair_round(db, campaign_id, latest, result)
  }

  claim if lists_what_waits(db, campaign_id, waiting) and round_fairness.is_sound(latest) {
    round_fairness.is_sound(result)
      and round_fairness.keeps_every_copy(latest, result, :regular)
      and round_fairness.keeps_every_copy(latest, result, :large_print)
  } by {
    round_fairness.no_copy_is_lost(db, campaign_id, latest, result, :regular)
    round_fairness.no_copy_is_lost(db, campaign_id, latest, result, :large_print)
  }

  // Ticking the box changes nothing else, and leaves no trip that could have been spared.
  spec unticked = as_usual(db, campaign_id, latest, waiting)
  claim if spares_trips {
    only_drops_single_copies(unticked.regular, result.regular)
      and only_drops_single_copies(unticked.large_print, result.large_print)
  } else {
    result == unticked and result.spared_count() == 0
  }

  claim if spares_trips and lists_what_waits(db, campaign_id, waiting) and sets_the_silent_aside {
    leaves_none_to_spare(result.regular) and leaves_none_to_spare(result.large_print)
  }

  usual = as_usual(db, campaign_id, latest, waiting)
  if not spares_trips { return usual }
  Settlement {
    ..usual,
    regular: sparing.spare(usual.regular),
    large_print: sparing.spare(usual.large_print),
  }
}

fn as_usual(
  db: State,
  campaign_id: Str,
  latest: Settlement,
  waiting: [CorrectionToSettle],
) -> Settlement {
  claim result.round == latest.round + 1
  claim result.first_number == latest.first_number + latest.all_handovers().size
  claim result.regular.spared.is_empty() and result.large_print.spared.is_empty()
  spec sets_the_silent_aside = every id in latest.uncounted { not latest.regular.has_share(id) }
  claim if lists_what_waits(db, campaign_id, waiting) and sets_the_silent_aside {
    round_fairness.is_fair_round(db, campaign_id, latest, result)
  }

  regular = holdings.in_edition(db, campaign_id, latest, :regular)
  large_print = holdings.in_edition(db, campaign_id, latest, :large_print)
  corrections = waiting.map(it => SettledCorrection {
    party: it.party,
    is_late_count: latest.is_silent(it.party),
    reported: it.correction,
    taken: Correction {
      regular: cut(it.correction.regular, regular.get(it.party) else 0),
      large_print: cut(it.correction.large_print, large_print.get(it.party) else 0),
    },
  })

  ids = partner_ids(latest, waiting)
  Settlement {
    regular: settle(db, campaign_id, :regular, ids, regular, corrections),
    large_print: settle(db, campaign_id, :large_print, ids, large_print, corrections),
    uncounted: latest.uncounted.filter(id => not ids.has(id)),
    round: latest.round + 1,
    first_number: latest.first_number + latest.handover_count(),
    corrections,
  }
}

// Copies that were reported short may have been confirmed by their receiver since.
fn cut(change: Change, held: Int) -> Change {
  if change.direction is :short and change.copies > held {
    Change { direction: :short, copies: held }
  } else {
    change
  }
}

// Whoever had a share or has a correction waiting, in the order that they were added.
fn partner_ids(latest: Settlement, waiting: [CorrectionToSettle]) -> List<Text> {
  claim every id: Text {
    result.has(id)
      == (latest.regular.has_share(id) or (any it in waiting { it.party == :partner(id) }))
  }

  claim result.strictly_sorted((a, b) => a < b)

  var ids = Set.of(latest.regular.shares.map(share => share.stake.partner_id))
  prove every id: Text { ids.has(id) == latest.regular.has_share(id) }
  for done, to_settle in waiting {
    invariant every id: Text {
      ids.has(id)
        == (latest.regular.has_share(id) or (any i in 0..done { waiting[i].party == :partner(id) }))
    }

    if to_settle.party is :partner(id) { ids.add(id) }
  }

  ids.keys().sorted()
}

fn settle(
  db: State,
  campaign_id: Str,
  edition: Edition,
  partner_ids: [Text],
  take held: Map<Party, Int>,
  corrections: [SettledCorrection],
) -> Outcome {
  claim result.shares.size == partner_ids.size
  claim every i, share in result.shares {
    spec party = Party.partner(partner_ids[i])
    share.stake.partner_id == partner_ids[i]
      and share.stake.lent
        == (db.loans.row((campaign_id, partner_ids[i]))?.lent.in_edition(edition) else 0)
      and share.stake.held
        == ((old held).get(party) else 0) + corrected(corrections, edition, party)
  }

  claim result.campaign_held
    == ((old held).get(:campaign) else 0) + corrected(corrections, edition, :campaign)
  claim result.has_fair_losses() and result.has_fair_handovers() and result.spared.is_empty()

  for done, correction in corrections {
    invariant every party: Party {
      (held.get(party) else 0)
        == ((old held).get(party) else 0) + corrected(corrections[..done], edition, party)
    }

    held.get_or_insert(correction.party, 0) += correction.taken.in_edition(edition)
  }

  stakes = partner_ids.map(partner_id => Stake {
    partner_id,
    lent: db.lent_by(campaign_id, partner_id).in_edition(edition),
    held: held.get(:partner(partner_id)) else 0,
  })

  settling.settle(stakes, campaign_held: held.get(:campaign) else 0)
}
