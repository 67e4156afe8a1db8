// Mail that tells a partner's people when a campaign needs something from them.
import json { Json }
import zone
import server/backend { Tx }
import server/jobs
import ./mail_settings { Mailer }
import ./mailing { Letter }
import ./naming
import ./state { Campaign, Stage, State }
import ./unfinished { Rest }

pub type News = count_opened | deadline_moved | count_closed | count_reopened

News is Json { is_saved = true }

// The mail is written when it's sent. `revision` is the campaign's, so that old news is dropped.
data Notice { campaign_id: Text, revision: Int, person_id: Text, news: News }

Notice is Json { is_saved = true }

data Notices {}

Notices is jobs.Queue {
  name = "notices"
  Value = Notice
}

// Call this in the change that moves the campaign.
pub fn announce(db: State, edit tx: Tx, campaign_id: Str, revision: Int, news: News) {
  // Copies wander all over town, so even a partner that lent none is asked to count.
  partner_ids = match news {
    :count_opened => db.partners.all().keys()
    :deadline_moved => db.partners.all().keys().filter(id => not db.counts.has((campaign_id, id)))
    :count_closed | :count_reopened => db.taking_part(campaign_id)
  }

  for partner_id in partner_ids {
    for person_id in db.seats.all_with_key(it => it.partner, partner_id).keys() {
      Notices {}.add(edit tx, campaign_id, Notice { campaign_id, revision, person_id, news })
    }
  }
}

pub fn send_all() { mailing.run(Notices {}, send) }

fn send(mailer: Mailer, site_url: Href, notice: Notice) {
  mailing.deliver_to_member(
    mailer,
    site_url,
    notice.campaign_id,
    notice.person_id,
    (db, _) => write(db, notice),
  )
}

// No other mail says that handovers are withdrawn, so that stays news until there are new ones.
fn Notice.is_still_news(self, campaign: Campaign) -> Bool {
  if @news is :count_reopened {
    campaign.stage is not :closed
  } else {
    campaign.revision == @revision
  }
}

// Returns none if it's no longer news, or the person has left their partner.
fn write(db: State, notice: Notice) -> Letter? {
  campaign = try db.campaigns.get(notice.campaign_id)
  if not notice.is_still_news(campaign) { return none }
  partner_id = try db.partner_of(notice.person_id)
  (title, name) = (campaign.details.title, naming.partner_name(db, partner_id))
  match notice.news {
    :count_opened => Letter {
      subject: "Please count your copies",
      text: "The count for {title} is open. Please report how many copies {name} is holding, whoever lent them.\n\n{deadline_line(campaign.stage)}",
    }
    :deadline_moved if not db.loans.has((notice.campaign_id, partner_id)) => Letter {
      subject: "The count has a new deadline",
      text: "Copies of {title} may have turned up at {name}, though it lent none. Please report how many it's holding.\n\n{deadline_line(campaign.stage)}",
    }
    :deadline_moved => Letter {
      subject: "The count has a new deadline",
      text: "We're still waiting for {name} to count its copies of {title}.\n\n{deadline_line(campaign.stage)}",
    }
    :count_closed => Letter {
      subject: "The count is closed",
      text: "The count for {title} is closed.\n\n{handover_lines(db, notice.campaign_id, partner_id)}",
    }
    :count_reopened => Letter {
      subject: "Please don't hand over any copies yet",
      text: "The count for {title} has been reopened, so its handovers are withdrawn. Please check the count for {name}.\n\n{deadline_line(campaign.stage)}",
    }
  }
}

// The server doesn't know the reader's time zone. A held-up mail about a reopening can be sent
// after lending has been reopened too.
fn deadline_line(stage: Stage) -> Text {
  :counting(deadline) = stage else return "There will be a new deadline once lending has ended."
  "Counts are due by {zone.format("%A %-d %B %Y at %H:%M", deadline)} UTC."
}

// Gives only what hasn't been confirmed, since the mail may have been held up.
pub fn handover_lines(db: State, campaign_id: Str, partner_id: Str) -> Text {
  settled = db.settlements.get(campaign_id) else panic("a closed campaign has a settlement")
  if settled.sets_aside(partner_id) {
    return "There was no count from {naming.partner_name(db, partner_id)}, so it was set aside. Its loan was left out of the settlement, and it neither gives nor receives any copies."
  }

  lines = unfinished.of_partner(db, campaign_id, settled, partner_id).map(rest => {
    verb = if rest.giver == :partner(partner_id) { "Bring" } else { "Expect" }
    "{verb} {describe(db, rest, partner_id)}."
  })

  if lines.is_empty() { "You have nothing to hand over or receive." } else { lines.join("\n") }
}

// From one partner's side, as in "3 regular copies to Hill School".
pub fn describe(db: State, rest: Rest, partner_id: Str) -> Text {
  copies = rest.edition.describe(rest.copies)
  if rest.giver == :partner(partner_id) {
    "{copies} to {naming.party_name(db, rest.receiver)}"
  } else {
    "{copies} from {naming.party_name(db, rest.giver)}"
  }
}
