// The queue of mail about a campaign's stages.
import json { Json }
import server/backend { Tx }
import server/jobs
import ./letters { Letter }
import ./mail_settings { Mailer }
import ./mailing
import ./state { Campaign, State }

pub type News = count_opened | deadline_moved | count_closed | count_reopened

News is Json { is_saved = true }

// The mail is written when it's sent. `revision` is the campaign's, so that old news is dropped.
data Notice { campaign_id: Text, revision: Int, person_id: Text, news: News }

Notice is Json { is_saved = true }

data Notices {}

Notices is jobs.Queue {
  name = "notices"
  Value = Notice
}

// Call this in the change that moves the campaign.
pub fn announce(db: State, edit tx: Tx, campaign_id: Str, revision: Int, news: News) {
  // Copies wander all over town, so even a partner that lent none is asked to count.
  partner_ids = match news {
    :count_opened => db.partners.all().keys()
    :deadline_moved => db.partners.all().keys().filter(id => not db.counts.has((campaign_id, id)))
    :count_closed | :count_reopened => db.taking_part(campaign_id)
  }

  for partner_id in partner_ids {
    for person_id in db.seats.all_with_key(it => it.partner, partner_id).keys() {
      Notices {}.add(edit tx, campaign_id, Notice { campaign_id, revision, person_id, news })
    }
  }
}

pub fn send_all() { mailing.run(Notices {}, send) }

fn send(mailer: Mailer, site_url: Href, notice: Notice) {
  mailing.deliver_to_member(
    mailer,
    site_url,
    notice.campaign_id,
    notice.person_id,
    (db, _) => write(db, notice),
  )
}

// No other mail says that handovers are withdrawn, so that stays news until there are new ones.
fn Notice.is_still_news(self, campaign: Campaign) -> Bool {
  if @news is :count_reopened {
    campaign.stage is not :closed
  } else {
    campaign.revision == @revision
  }
}

// Returns none if it's no longer news, or the person has left their partner.
fn write(db: State, notice: Notice) -> Letter? {
  campaign = try db.campaigns.get(notice.campaign_id)
  if not notice.is_still_news(campaign) { return none }
  partner_id = try db.partner_of(notice.person_id)
  match notice.news {
    :count_opened => letters.count_opened(db, notice.campaign_id, partner_id)
    :deadline_moved => letters.deadline_moved(db, notice.campaign_id, partner_id)
    :count_closed => letters.count_closed(db, notice.campaign_id, partner_id)
    :count_reopened => letters.count_reopened(db, notice.campaign_id, partner_id)
  }
}
