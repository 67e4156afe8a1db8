// The queue of mail about what happens once the count is closed.
import json { Json }
import server/backend { Tx }
import server/jobs
import server/members { Member }
import ../share/copies { Edition }
import ./access
import ./letters { Letter }
import ./mail_settings { Mailer }
import ./mailing
import ./roles { Role }
import ./settlement { Settlement }
import ./settling { Party }
import ./state { State }
import ./unfinished { Rest }

// Each case holds what happened. What to do about it is only added when the mail is sent, so that
// one which was held up doesn't mislead. letters.stet says what each value is.
type RoundNews =
  | never_arrived(number: Int, said: Text, received: Int)
  | settled_again(withdrawn: Text)
  | needs_checking

RoundNews is Json

// `partner_id` is none if it's for the campaign's coordinators.
data RoundNotice {
  campaign_id: Text,
  revision: Int,
  person_id: Text,
  partner_id: Text?,
  news: RoundNews,
}

RoundNotice is Json {
  is_saved = true
  version = 2
  fn upgrade(take old: RoundNoticeV1) -> RoundNotice { old.upgraded() }
}

data RoundNotices {}

RoundNotices is jobs.Queue {
  name = "round_notices"
  Value = RoundNotice
}

pub fn announce_never_arrived(
  db: State,
  edit tx: Tx,
  campaign_id: Str,
  number: Int,
  giver: Party,
  said: Str,
) {
  received = db.received(campaign_id, number)
  announce(db, edit tx, campaign_id, giver, :never_arrived(number, said, received))
}

pub fn ask_to_check(db: State, edit tx: Tx, campaign_id: Str, party: Party) {
  announce(db, edit tx, campaign_id, party, :needs_checking)
}

// What a round asks of a partner: its loss in each edition, and what it has left to bring or
// receive.
data Lot { losses: List<Int> = [0, 0], rests: Set<Rest> = Set() }

// Call this in the change that saves `next`.
pub fn announce_round(
  db: State,
  edit tx: Tx,
  campaign_id: Str,
  last: Settlement,
  next: Settlement,
) {
  earlier_lots = lots(db, campaign_id, last)
  for partner_id, lot in lots(db, campaign_id, next) {
    earlier = earlier_lots.get(partner_id) else Lot {}
    if lot == earlier and not last.uncounted.has(partner_id) { continue }
    withdrawn = letters.withdrawn_lines(db, partner_id, earlier.rests.keys(), next.round)
    announce(db, edit tx, campaign_id, :partner(partner_id), :settled_again(withdrawn))
  }
}

fn lots(db: State, campaign_id: Str, settled: Settlement) -> Map<Text, Lot> {
  var found = Map<Text, Lot>()
  for edition in Edition.all {
    for share in settled.in_edition(edition).shares {
      found.get_or_insert(share.stake.partner_id, Lot {}).losses[Int(edition)] = share.loss
    }
  }

  for rest in unfinished.of_everyone(db, campaign_id, settled) {
    if rest.giver is :partner(id) { found.get_or_insert(id, Lot {}).rests.add(rest) }
    if rest.receiver is :partner(id) { found.get_or_insert(id, Lot {}).rests.add(rest) }
  }

  found
}

fn announce(db: State, edit tx: Tx, campaign_id: Str, party: Party, news: RoundNews) {
  revision = db.campaigns.get(campaign_id)?.revision else panic("a closed campaign stays")
  partner_id: Text? = if party is :partner(id) { id } else { none }
  people = match party {
    :partner(id) => db.seats.all_with_key(it => it.partner, id).keys()
    :campaign => tx.members.list().items.filter(it => is_coordinator(it.role)).map(it => it.id)
  }

  for person_id in people {
    notice = RoundNotice { campaign_id, revision, person_id, partner_id, news }
    RoundNotices {}.add(edit tx, campaign_id, notice)
  }
}

fn is_coordinator(rank: Int) -> Bool { rank >= Role.coordinator.rank() }

pub fn send_all() { mailing.run(RoundNotices {}, send) }

fn send(mailer: Mailer, site_url: Href, notice: RoundNotice) {
  mailing.deliver_to_member(
    mailer,
    site_url,
    notice.campaign_id,
    notice.person_id,
    (db, member) => write(db, member, notice),
  )
}

// Returns none if it's no longer news, or the person no longer acts for whom it's about.
fn write(db: State, member: Member, notice: RoundNotice) -> Letter? {
  campaign = try db.campaigns.get(notice.campaign_id)
  if campaign.revision != notice.revision { return none }
  party: Party = if notice.partner_id is some(id) { :partner(id) } else { :campaign }
  reader = try access.mail_reader(db, member)
  if not reader.acts_for(party) { return none }
  match notice.news {
    :never_arrived(number, said, received) =>
      letters.never_arrived(db, notice.campaign_id, number, said, received)
    :settled_again(withdrawn) =>
      letters.settled_again(db, notice.campaign_id, try notice.partner_id, withdrawn)
    :needs_checking if not access.needs_checking(db, reader, notice.campaign_id, party) => none
    :needs_checking => letters.needs_checking(db, notice.campaign_id, party)
  }
}

// ## Mail that an earlier release left waiting

// These are saved, so their fields and cases can't change.
type RoundNewsV1 = never_arrived(number: Int) | settled_again | needs_checking

RoundNewsV1 is Json { is_saved = true }

data RoundNoticeV1 {
  campaign_id: Text,
  revision: Int,
  person_id: Text,
  partner_id: Text?,
  news: RoundNewsV1,
  text: Text,
  received: Int = 0,
}

RoundNoticeV1 is Json

fn RoundNoticeV1.upgraded(self) -> RoundNotice {
  RoundNotice {
    campaign_id: @campaign_id,
    revision: @revision,
    person_id: @person_id,
    partner_id: @partner_id,
    news: match @news {
      :never_arrived(number) => :never_arrived(number: number, said: @text, received: @received)
      :settled_again => :settled_again(withdrawn: @text)
      :needs_checking => :needs_checking
    },
  }
}
