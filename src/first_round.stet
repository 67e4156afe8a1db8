// Works out the first round, from the loans and the counts. next_round.stet has the further ones.
import ./access { Viewer }
import ./fairness
import ./settlement { Entry, Settlement }
import ./state { State }

// What closing the count now would save. Returns none unless it's open, and the viewer may see
// that.
pub fn preview(db: State, viewer: Viewer, campaign_id: Str) -> Settlement? {
  claim if result is not none { viewer.is_coordinator }
  claim if result is some(settled) { fairness.is_fair(db, campaign_id, settled) }
  claim if result is some(settled) { settled.round == 1 and settled.first_number == 0 }
  claim if viewer.is_coordinator and db.campaigns.row(campaign_id)?.stage is some(:counting(_)) {
    result is not none
  }

  if not viewer.may_preview() or db.stage_of(campaign_id) is not some(:counting(_)) { return none }
  entries = db.taking_part(campaign_id).map(partner_id => Entry {
    partner_id,
    lent: db.lent_by(campaign_id, partner_id),
    held: access.held_by(db, viewer, campaign_id, partner_id),
  })

  prove entries.strictly_sorted((a, b) => a.partner_id < b.partner_id)
  prove entries
    .filter(entry => entry.held is not none)
    .strictly_sorted((a, b) => a.partner_id < b.partner_id)
  settled = Settlement(entries)
  prove every id: Text {
    settled.regular.has_share(id) == (fairness.count_of(db, campaign_id, id) is not none)
  }

  prove every id: Text {
    settled.large_print.has_share(id) == settled.regular.has_share(id)
  }

  prove settled.regular.has_distinct_partners() and settled.large_print.has_distinct_partners()
  settled
}
