// Who did what in a campaign. Every partner can read it, so it never has the numbers in a count or
// a correction.
import calls
import time
import server/backend { Tx, User }
import ./access
import ./account
import ./state { Deed, State, max_deeds_a_day }

// `text` follows the person's name, as in "closed the count". This refuses the whole change if
// they've done too much today.
pub fn record(edit db: State, edit tx: Tx, campaign_id: Str, text: Str, deadline: Moment? = none) {
  today = db.history.count_by(it => it.author_and_day, (Text(tx.user_id), time.date(tx.now)))
  if today >= max_deeds_a_day {
    fail calls.invalid(
      "You've made as many changes as one person can in a day. Try again tomorrow."
    )
  }

  deed = Deed { at: tx.now, author_id: tx.user_id, text, deadline }
  db.history.insert((campaign_id, tx.new_id()), deed)
}

pub data ListedDeed { key id: Text, at: Moment, author: Text, text: Text, deadline: Moment? }

// `older` is the cursor for the following page, if there is one.
pub data HistoryPage { deeds: List<ListedDeed>, older: Text? }

const page_size = 50

// The newest come first, and the first page's cursor is "".
export query page(user: User, db: State, campaign_id: Text, cursor: Text) -> HistoryPage {
  _ = access.campaign(db, access.viewer(db, user), campaign_id)
  found = db.history.all()
    .under(campaign_id)
    .reversed()
    .page(cursor, page_size, (key, deed) => ListedDeed {
      id: key.1,
      at: deed.at,
      author: account.name_of(db, deed.author_id),
      text: deed.text,
      deadline: deed.deadline,
    })

  HistoryPage { deeds: found.items, older: found.next }
}
