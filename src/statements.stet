// A settlement as people read it.
import server/backend { User }
import ../share/copies { Edition }
import ./access { Viewer }
import ./partners { Label }
import ./settlement { Settlement }
import ./state { State }

// `held` is none if the partner hasn't counted. `loss` is its part of the missing copies, or none
// if it's set aside.
pub data Line { partner: Label, lent: Int, held: Int?, loss: Int?, is_own: Bool }
pub data EditionStatement { key edition: Edition, lines: List<Line> }

// The names of the lenders that haven't reported are in `set_aside`, or in `taken_as_empty` if an
// earlier release closed the count.
pub data Statement {
  editions: List<EditionStatement>,
  set_aside: List<Text>,
  taken_as_empty: List<Text>,
}

// Returns none if there's nothing yet that the user may see.
export query statement(user: User, db: State, campaign_id: Text) -> Statement? {
  viewer = access.viewer(db, user)
  settled =
    try (access.settlement(db, viewer, campaign_id) else access.preview(db, viewer, campaign_id))
  set_aside = settled.uncounted.filter(id => settled.sets_aside(id))
  Statement {
    editions: Edition.all.map(edition => EditionStatement {
      edition,
      lines: share_lines(db, viewer, settled, edition)
        + set_aside_lines(db, viewer, campaign_id, set_aside, edition),
    }),
    set_aside: names(db, viewer, set_aside),
    taken_as_empty: names(db, viewer, settled.uncounted.filter(id => not set_aside.has(id))),
  }
}

fn names(db: State, viewer: Viewer, partner_ids: [Text]) -> List<Text> {
  partner_ids.map(id => Label(db, viewer, id).name).sorted()
}

// This leaves out the partners that neither lent nor hold any of the edition.
fn share_lines(db: State, viewer: Viewer, settled: Settlement, edition: Edition) -> List<Line> {
  shares =
    settled.in_edition(edition).shares.filter(share => share.stake.lent + share.stake.held > 0)
  shares.map(share => Line {
    partner: Label(db, viewer, share.stake.partner_id),
    lent: share.stake.lent,
    held: if settled.uncounted.has(share.stake.partner_id) { none } else { share.stake.held },
    loss: share.loss,
    is_own: viewer.speaks_for(share.stake.partner_id),
  })
}

// The settlement doesn't have these loans, but a loan can't change while the count is closed.
fn set_aside_lines(
  db: State,
  viewer: Viewer,
  campaign_id: Str,
  partner_ids: [Text],
  edition: Edition,
) -> List<Line> {
  lines = partner_ids.map(id => Line {
    partner: Label(db, viewer, id),
    lent: db.lent_by(campaign_id, id).in_edition(edition),
    held: none,
    loss: none,
    is_own: viewer.speaks_for(id),
  })

  lines.filter(line => line.lent > 0)
}
