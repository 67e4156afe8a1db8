// A settlement as people read it.
import server/backend { User }
import ../share/copies { Edition }
import ./access { Viewer }
import ./partners { Label }
import ./settlement { Settlement }
import ./state { State }

// `held` is none if the partner hasn't counted, and `loss` is its part of the missing copies.
pub data Line { partner: Label, lent: Int, held: Int?, loss: Int, is_own: Bool }
pub data EditionStatement { key edition: Edition, lines: List<Line> }

// `uncounted` has the names of the lenders that haven't reported.
pub data Statement { editions: List<EditionStatement>, uncounted: List<Text> }

// Returns none if there's nothing yet that the user may see.
export query statement(user: User, db: State, campaign_id: Text) -> Statement? {
  viewer = access.viewer(db, user)
  settled =
    try (access.settlement(db, viewer, campaign_id) else access.preview(db, viewer, campaign_id))
  Statement {
    editions: Edition.all.map(edition => edition_statement(db, viewer, settled, edition)),
    uncounted: settled.uncounted.map(id => Label(db, viewer, id).name).sorted(),
  }
}

// This leaves out the partners that neither lent nor hold any of the edition.
fn edition_statement(
  db: State,
  viewer: Viewer,
  settled: Settlement,
  edition: Edition,
) -> EditionStatement {
  shares =
    settled.in_edition(edition).shares.filter(share => share.stake.lent + share.stake.held > 0)
  lines = shares.map(share => Line {
    partner: Label(db, viewer, share.stake.partner_id),
    lent: share.stake.lent,
    held: if settled.uncounted.has(share.stake.partner_id) { none } else { share.stake.held },
    loss: share.loss,
    is_own: viewer.speaks_for(share.stake.partner_id),
  })

  EditionStatement { edition, lines }
}
