// Mail about what happens once the count is closed.
import json { Json }
import server/backend { Tx }
import server/jobs
import ./mail_settings { Mailer }
import ./notices { Letter }
import ./roles { Role }
import ./settling { Party }
import ./state { database, State }

type RoundNews = never_arrived(number: Int)

RoundNews is Json { is_saved = true }

// `text` says what happened. What to do about it is only added when the mail is sent, so that one
// which was held up doesn't mislead. `partner_id` is none if it's for the campaign's coordinators.
data RoundNotice {
  campaign_id: Text,
  revision: Int,
  person_id: Text,
  partner_id: Text?,
  news: RoundNews,
  text: Text,
}

RoundNotice is Json { is_saved = true }

data RoundNotices {}

RoundNotices is jobs.Queue {
  name = "round_notices"
  Value = RoundNotice
}

pub fn announce_shortage(
  db: State,
  edit tx: Tx,
  campaign_id: Str,
  number: Int,
  giver: Party,
  text: Str,
) {
  announce(db, edit tx, campaign_id, giver, :never_arrived(number), text)
}

fn announce(db: State, edit tx: Tx, campaign_id: Str, party: Party, news: RoundNews, text: Str) {
  revision = db.campaigns.get(campaign_id)?.revision else panic("a closed campaign stays")
  partner_id: Text? = if party is :partner(id) { id } else { none }
  people = match party {
    :partner(id) => db.seats.all_with_key(it => it.partner, id).keys()
    :campaign => tx.members.list().items.filter(it => is_coordinator(it.role)).map(it => it.id)
  }

  for person_id in people {
    notice = RoundNotice { campaign_id, revision, person_id, partner_id, news, text }
    RoundNotices {}.add(edit tx, campaign_id, notice)
  }
}

fn is_coordinator(rank: Int) -> Bool { rank >= Role.coordinator.rank() }

// This runs until the server stops. account_mail.stet logs what's wrong with the settings.
pub fn send_all() {
  (mailer, site_url) = (mail_settings.mailer(), mail_settings.site_url()) catch _ { return }
  RoundNotices {}.run_calls(database, :one_peer, job => send(mailer, site_url, job.value))
}

fn send(mailer: Mailer, site_url: Href, notice: RoundNotice) {
  member = database.members().get(notice.person_id) else return
  if member.disabled or (notice.partner_id is none and not is_coordinator(member.role)) { return }
  letter = write(database.state(), notice) else return
  notices.deliver(mailer, member.name, letter, "{site_url}/campaigns/{notice.campaign_id}")
}

// Returns none if the count has been reopened, or the person has left the partner.
fn write(db: State, notice: RoundNotice) -> Letter? {
  campaign = try db.campaigns.get(notice.campaign_id)
  if campaign.revision != notice.revision { return none }
  if notice.partner_id is some(id) and db.partner_of(notice.person_id) != id { return none }
  title = campaign.details.title
  match notice.news {
    :never_arrived(number) => Letter {
      subject: "Some copies never arrived",
      text: "In the campaign for {title}, we've been told that {notice.text}.\n\n{advice(db, notice.campaign_id, number)}",
    }
  }
}

fn advice(db: State, campaign_id: Str, number: Int) -> Str {
  handover = db.handover(campaign_id, number) else return "That handover has since been withdrawn."
  if db.received(campaign_id, number) >= handover.copies {
    "They have since been received."
  } else if db.settlements.read(campaign_id, latest => latest.takes_corrections()) == true {
    "Please bring them, or report being short. They can still be confirmed until the next round."
  } else {
    "Please bring them, and they can still be confirmed."
  }
}
