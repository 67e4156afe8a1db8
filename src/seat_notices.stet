// The queue of mail that tells a partner's people when a coordinator changes who speaks for it.
import json { Json }
import server/backend { Tx }
import server/jobs
import ./letters { Letter, SeatChange }
import ./mail_settings { Mailer }
import ./mailing
import ./state { State }

// The mail is written at once, since the account or the partner may be gone by the time that it's
// sent. `partner_id` is none for someone who can no longer open that partner's page.
data SeatNotice { email: Text, subject: Text, text: Text, partner_id: Text? }

SeatNotice is Json { is_saved = true }

data SeatNotices {}

SeatNotices is jobs.Queue {
  name = "seat_notices"
  Value = SeatNotice
}

// Call this in a coordinator's change, after the person is seated or before they're unseated.
pub fn announce(db: State, edit tx: Tx, person_id: Str, change: SeatChange) {
  partner_id = db.partner_of(person_id) else return
  letter = letters.seat_changed(db, partner_id, person_id, tx.user_id, change)
  for reader_id in db.seats.all_with_key(it => it.partner, partner_id).keys() {
    is_person = reader_id == person_id
    if reader_id == tx.user_id or (is_person and change is not :removed) { continue }

    // Even a disabled account is mailed, or a coordinator could use that to keep a change quiet.
    reader = tx.members.get(reader_id) else continue
    SeatNotices {}.add(edit tx, partner_id, SeatNotice {
      email: reader.name,
      subject: letter.subject,
      text: letter.text,
      partner_id: if is_person { none } else { partner_id },
    })
  }
}

pub fn send_all() { mailing.run(SeatNotices {}, send) }

fn send(mailer: Mailer, site_url: Href, notice: SeatNotice) {
  link: Href = if notice.partner_id is some(id) {
    "{site_url}/partners/{id}"
  } else {
    "{site_url}/"
  }

  mailing.deliver(mailer, notice.email, link, () => Letter {
    subject: notice.subject,
    text: notice.text,
  })
}
