// Mail that tells a partner's people when a coordinator changes who speaks for it.
import json { Json }
import unicode
import server/backend { Tx }
import server/jobs
import ./account
import ./mail_settings { Mailer }
import ./mailing { Letter }
import ./naming
import ./state { State }

pub type SeatChange = invited | admitted | removed

// The mail is written at once, since the account or the partner may be gone by the time that it's
// sent. `partner_id` is none for someone who can no longer open that partner's page.
data SeatNotice { email: Text, subject: Text, text: Text, partner_id: Text? }

SeatNotice is Json { is_saved = true }

data SeatNotices {}

SeatNotices is jobs.Queue {
  name = "seat_notices"
  Value = SeatNotice
}

// Call this in a coordinator's change, after the person is seated or before they're unseated.
pub fn announce(db: State, edit tx: Tx, person_id: Str, change: SeatChange) {
  partner_id = db.partner_of(person_id) else return
  partner = one_line(naming.partner_name(db, partner_id))
  person = one_line(account.name_of(db, person_id))
  coordinator = one_line(account.name_of(db, tx.user_id))
  text = "{coordinator}, who is a coordinator, {describe(change, person, partner)}"
  for reader_id in db.seats.all_with_key(it => it.partner, partner_id).keys() {
    is_person = reader_id == person_id
    if reader_id == tx.user_id or (is_person and change is not :removed) { continue }

    // Even a disabled account is mailed, or a coordinator could use that to keep a change quiet.
    reader = tx.members.get(reader_id) else continue
    SeatNotices {}.add(edit tx, partner_id, SeatNotice {
      email: reader.name,
      subject: "A change to who speaks for {partner}",
      text,
      partner_id: if is_person { none } else { partner_id },
    })
  }
}

fn describe(change: SeatChange, person: Str, partner: Str) -> Text {
  match change {
    :invited => "has invited {person} to speak for {partner}."
    :admitted => "has let {person} in to speak for {partner}."
    :removed => "has removed {person} from {partner}."
  }
}

// So that a name can't add lines of its own to someone else's mail.
fn one_line(name: Str) -> Text { unicode.words(name).join(" ") }

pub fn send_all() { mailing.run(SeatNotices {}, send) }

fn send(mailer: Mailer, site_url: Href, notice: SeatNotice) {
  link: Href = if notice.partner_id is some(id) {
    "{site_url}/partners/{id}"
  } else {
    "{site_url}/"
  }

  mailing.deliver(mailer, notice.email, link, () => Letter {
    subject: notice.subject,
    text: notice.text,
  })
}
