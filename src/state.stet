// What the server saves. Rows are held in memory, and each change is synced to a log on disk before
// the reply is sent. rules.stet says how they may change.
import time
import server/members
import server/private_rows { Private }
import server/saved_state
import server/store
import ../share/copies { Copies, Edition, no_copies }
import ../share/correction { Correction }
import ../share/partner_kind { PartnerKind }
import ./consistency
import ./fairness
import ./partner_names
import ./roles { Role }
import ./round_fairness
import ./rules
import ./settlement { Settlement }
import ./settling { Handover, Party }

// A form shows the message that follows each `where`.
pub type Name = Text
  where not it.is_blank() and it.char_count() <= 100, "Enter a name of up to 100 characters."

pub type Title = Text
  where not it.is_blank() and it.char_count() <= 200, "Enter a title of up to 200 characters."

pub type Directions = Text where it.char_count() <= 500, "Keep this to 500 characters."

// ## Partners

// `address` says where and when to bring copies, and `contact` whom to ask.
pub data PartnerDetails {
  name: Name,
  kind: PartnerKind = :library,
  address: Directions = "",
  contact: Directions = "",
}

pub data Partner { details: PartnerDetails }
pub data PartnerIndexes { name: store.Index<Text> }

pub PartnerIndexes is store.Indexes<Text, Partner> {
  // These aren't unique, since earlier releases accepted names that read the same.
  fn add_keys(edit self, _id: Text, partner: Partner) {
    @name.add(partner_names.key_of(partner.details.name))
  }
}

// The partner that someone speaks for.
pub data Seat { partner_id: Text }
pub data SeatIndexes { partner: store.Index<Text> }

pub SeatIndexes is store.Indexes<Text, Seat> {
  fn add_keys(edit self, _user_id: Text, seat: Seat) { @partner.add(seat.partner_id) }
}

// Someone gave up their seat at a partner, or lost it, after a campaign was started.
pub data Departure {}

// Someone is waiting for a seat, at a partner that exists or at one that they'd like added.
pub type Wish = join(Text) | add(PartnerDetails)
pub data Request { wish: Wish, email: Text }
pub data RequestIndexes { partner: store.Index<Text> }

pub RequestIndexes is store.Indexes<Text, Request> {
  fn add_keys(edit self, _user_id: Text, request: Request) {
    if request.wish is :join(partner_id) { @partner.add(partner_id) }
  }
}

// ## Campaigns

// `drop_off` says where to bring the extras that go to the campaign.
pub data CampaignDetails { title: Title, author: Name, drop_off: Directions = "" }

pub type Stage = lending | counting(deadline: Moment) | closed

// `revision` goes up with each change of stage, so that a late request can't undo a newer one.
pub data Campaign { details: CampaignDetails, stage: Stage = :lending, revision: Int = 0 }

// A partner that lends nothing has no Loan.
pub data Loan { lent: Copies }

// How many copies a partner says that it's holding, whoever lent them.
pub data Count { held: Copies }

// The row for a correction or a late count that no round has taken in yet. It needs checking if
// copies that it may cover have been confirmed since it was saved.
pub data SavedCorrection { correction: Correction, needs_checking: Bool = false }

// A giver has said that a handover is on its way.
pub data Dispatch {}

// How many of a handover's copies its receiver has confirmed so far.
pub data Receipt { copies: Int }

// A receiver has said that the rest of a handover never arrived.
pub data NeverArrived {}

// A line in a campaign's history. A deadline is kept apart, to be shown in the reader's time zone.
pub data Deed { at: Moment, author_id: Text, text: Text, deadline: Moment? = none }
pub data DeedIndexes { author_and_day: store.Index<(Text, time.Date)> }

pub DeedIndexes is store.Indexes<(Text, Text), Deed> {
  fn add_keys(edit self, _key: (Text, Text), deed: Deed) {
    @author_and_day.add((deed.author_id, time.date(deed.at)))
  }
}

// Deeds are never removed, so without a limit one person could fill the server's memory. This is
// enough to confirm both editions from a thousand partners.
pub const max_deeds_a_day = 2000

// ## The tables

pub type State {
  pub campaigns: store.Table<Text, Campaign> = store.Table(),
  pub partners: store.Table<Text, Partner, store.InMemory, PartnerIndexes> = store.Table(),

  // By user id. Show a person's name to others, and not their email address.
  pub names: store.Table<Text, Name> = store.Table(),
  pub seats: store.Table<Text, Seat, store.InMemory, SeatIndexes> = store.Table(),
  pub requests: store.Table<Text, Request, store.InMemory, RequestIndexes> = store.Table(),

  // By campaign and partner.
  pub loans: store.Table<(Text, Text), Loan> = store.Table(),
  pub counts: store.Table<(Text, Text), Private<Count>> = store.Table(),  // owned by the partner

  // By campaign, partner and person.
  pub departures: store.Table<(Text, Text, Text), Departure> = store.Table(),

  // The latest round, by campaign. Closing the count saves the first, which is how the counts
  // become public.
  pub settlements: store.Table<Text, Settlement> = store.Table(),

  // By campaign and round. Each further round moves the one before it here.
  pub earlier_rounds: store.Table<(Text, Int), Settlement> = store.Table(),

  // What's waiting for the next round, by campaign and partner, and then by campaign for its own
  // copies. A row's owner is the last part of its key.
  pub corrections: store.Table<(Text, Text), Private<SavedCorrection>> = store.Table(),
  pub campaign_corrections: store.Table<Text, Private<SavedCorrection>> = store.Table(),

  // By campaign and the handover's number, which runs on from one round to the next.
  pub dispatches: store.Table<(Text, Int), Dispatch> = store.Table(),
  pub receipts: store.Table<(Text, Int), Receipt> = store.Table(),
  pub never_arrived: store.Table<(Text, Int), NeverArrived> = store.Table(),

  // By campaign, and an id that sorts by time.
  pub history: store.Table<(Text, Text), Deed, store.InMemory, DeedIndexes> = store.Table(),
}

// The saved data still calls `never_arrived` by its first name.
pub State is store.Tables { never_arrived as "shortages" }

// ## Reading the tables

// The rules and the code both call these, so only their claims would notice a mistake in one. The
// claims read the rows directly.

pub fn State.partner_of(self, user_id: Str) -> Text? {
  claim result == @seats.row(user_id)?.partner_id

  @seats.get(user_id)?.partner_id
}

// Whether someone speaks for a partner, or has at any time since the campaign was started.
pub fn State.has_spoken_for(self, campaign_id: Str, partner_id: Str, person_id: Str) -> Bool {
  claim result
    == (@seats.row(person_id)?.partner_id == partner_id
      or @departures.row((campaign_id, partner_id, person_id)) is not none)

  @partner_of(person_id) == partner_id or @departures.has((campaign_id, partner_id, person_id))
}

pub fn State.stage_of(self, campaign_id: Str) -> Stage? {
  claim result == @campaigns.row(campaign_id)?.stage

  @campaigns.get(campaign_id)?.stage
}

pub fn State.lent_by(self, campaign_id: Str, partner_id: Str) -> Copies {
  claim if @loans.row((campaign_id, partner_id)) is some(loan) {
    result == loan.lent
  } else {
    result.regular == 0 and result.large_print == 0
  }

  @loans.get((campaign_id, partner_id))?.lent else no_copies
}

pub spec fn State.has_figures(self, campaign_id: Str, partner_id: Str) -> Bool {
  @loans.row((campaign_id, partner_id)) is not none
    or @counts.row((campaign_id, partner_id)) is not none
}

// The ids of the partners that have reported anything, in the order that they were added.
pub fn State.taking_part(self, campaign_id: Str) -> List<Text> {
  // No lender or holder is left out, nobody else is in, and nobody is in twice.
  claim every id: Text { result.has(id) == @has_figures(campaign_id, id) }
  claim every i in 0..result.size {
    every j in 0..result.size { i == j or result[i] != result[j] }
  }

  claim result.strictly_sorted((a, b) => a < b)

  lenders = @loans.all().under(campaign_id).keys().map(key => key.1)
  holders = @counts.all().under(campaign_id).keys().map(key => key.1)
  prove every id: Text {
    lenders.has(id) == (@loans.row((campaign_id, id)) is not none)
  }

  prove every id: Text {
    holders.has(id) == (@counts.row((campaign_id, id)) is not none)
  }

  ids = Set.of(lenders + holders).keys()
  prove every id: Text { ids.has(id) == @has_figures(campaign_id, id) }
  ids.sorted()
}

// A partner that neither lent nor counted can still report a correction, and then gets a share.
pub spec fn State.has_reported_in(self, campaign_id: Str, partner_id: Str) -> Bool {
  @has_figures(campaign_id, partner_id)
    or @corrections.row((campaign_id, partner_id)) is not none
    or (@settlements.row(campaign_id) is some(latest) and latest.regular.has_share(partner_id))
}

pub fn State.has_taken_part(self, partner_id: Str) -> Bool {
  claim result == (any id: Text {
    @campaigns.row(id) is not none and @has_reported_in(id, partner_id)
  })

  @campaigns.all().keys().any(id => {
    @loans.has((id, partner_id))
      or @counts.has((id, partner_id))
      or @corrections.has((id, partner_id))
      or @settlements.read(id, latest => latest.has_share(partner_id)) == true
  })
}

// Nobody speaks for it, and nothing has been reported in its name.
pub fn State.is_unclaimed(self, partner_id: Str) -> Bool {
  spec has_people = any id: Text { @seats.row(id)?.partner_id == partner_id }
  spec has_reported = any id: Text {
    @campaigns.row(id) is not none and @has_reported_in(id, partner_id)
  }

  claim result == (not has_people and not has_reported)

  @seats.count_by(it => it.partner, partner_id) == 0 and not @has_taken_part(partner_id)
}

// Whether a campaign remembers that anyone but this person has left the partner.
pub fn State.has_lost_others(self, partner_id: Str, person_id: Str) -> Bool {
  claim result == (any key: (Text, Text, Text) {
    @departures.row(key) is not none and key.1 == partner_id and key.2 != person_id
  })

  @departures.all().keys().any(key => key.1 == partner_id and key.2 != person_id)
}

// Whether a campaign remembers that they've left a partner which has reported something.
pub fn State.has_left_figures_behind(self, person_id: Str) -> Bool {
  claim result == (any key: (Text, Text, Text) {
    @departures.row(key) is not none and key.2 == person_id and @has_taken_part(key.1)
  })

  @departures.all().keys().any(key => key.2 == person_id and @has_taken_part(key.1))
}

pub fn State.round_of(self, campaign_id: Str) -> Int? {
  claim result == @settlements.row(campaign_id)?.round

  @settlements.read(campaign_id, latest => latest.round)
}

// Returns none for one of an earlier round's.
pub fn State.handover(self, campaign_id: Str, number: Int) -> Handover? {
  claim if @settlements.row(campaign_id) is some(settled) {
    result == settled.all_handovers().get(number - settled.first_number)
  } else {
    result is none
  }

  (try @settlements.get(campaign_id)).handover(number)
}

// For one of the latest round's handovers.
pub fn State.edition_of(self, campaign_id: Str, number: Int) -> Edition? {
  claim if @settlements.row(campaign_id) is some(latest) {
    result is some(edition)
      and (edition is :regular) == (number - latest.first_number < latest.regular.handovers.size)
  } else {
    result is none
  }

  @settlements.read(campaign_id, latest => latest.edition_of(number))
}

pub fn State.received(self, campaign_id: Str, number: Int) -> Int {
  claim result == (@receipts.row((campaign_id, number))?.copies else 0)

  @receipts.get((campaign_id, number))?.copies else 0
}

// A mark that a giver has taken back doesn't count.
pub fn State.has_begun_handovers(self, campaign_id: Str) -> Bool {
  claim result == (any number: Int {
    @dispatches.row((campaign_id, number)) is not none
      or @receipts.row((campaign_id, number)) is not none
  })

  @dispatches.count_under(campaign_id) > 0 or @receipts.count_under(campaign_id) > 0
}

// The numbers of the round's unfinished handovers that are marked as sent, apart from those whose
// rest never arrived.
pub fn State.on_their_way(self, campaign_id: Str, latest: Settlement) -> List<Int> {
  claim every number: Int {
    result.has(number)
      == (@dispatches.row((campaign_id, number)) is not none
        and @never_arrived.row((campaign_id, number)) is none
        and latest.all_handovers().get(number - latest.first_number) is some(handover)
        and (@receipts.row((campaign_id, number))?.copies else 0) < handover.copies)
  }

  @dispatches.all().under(campaign_id).keys().map(key => key.1).filter(number => {
    latest.handover(number) is some(handover)
      and @received(campaign_id, number) < handover.copies
      and not @never_arrived.has((campaign_id, number))
  })
}

pub fn State.has_corrections(self, campaign_id: Str) -> Bool {
  claim result
    == (@campaign_corrections.row(campaign_id) is not none
      or (any id: Text { @corrections.row((campaign_id, id)) is not none }))

  @campaign_corrections.has(campaign_id) or @corrections.count_under(campaign_id) > 0
}

// This asks nobody's permission, so main.stet lets only access.stet and checking.stet reach it.
pub fn State.saved_correction(self, campaign_id: Str, party: Party) -> SavedCorrection? {
  claim result == round_fairness.saved_for(self, campaign_id, party)

  match party {
    :partner(id) => (try @corrections.get((campaign_id, id))).read(private_rows.read_as(id))
    :campaign =>
      (try @campaign_corrections.get(campaign_id)).read(private_rows.read_as(campaign_id))
  }
}

// ## Changing the tables

pub fn State.put_correction(edit self, campaign_id: Str, party: Party, saved: SavedCorrection) {
  match party {
    :partner(id) => @corrections.put((campaign_id, id), Private(id, saved))
    :campaign => @campaign_corrections.put(campaign_id, Private(campaign_id, saved))
  }
}

pub fn State.clear_corrections(edit self, campaign_id: Str) {
  _ = @corrections.remove_range(:under(campaign_id))
  @campaign_corrections.remove(campaign_id)
}

// Takes away someone's seat, if they have one, and has each campaign remember it.
pub fn State.unseat(edit self, person_id: Str) {
  partner_id = @partner_of(person_id) else return
  campaign_ids = @campaigns.all().keys()
  for done, campaign_id in campaign_ids {
    invariant every i in 0..done { @departures.has((campaign_ids[i], partner_id, person_id)) }

    @departures.put((campaign_id, partner_id, person_id), Departure {})
  }

  @seats.remove(person_id)
}

pub const database = saved_state.Database<State>.new()

// Users sign in with an email address that they've shown is theirs. Their session is in a cookie.
pub const store_options: saved_state.Options = saved_state.Options {
  members: members.Options {
    token_transport: :cookie,
    names: :confirmed_emails,
    // So that an admin who leaves can be removed by another.
    top_role: Role.admin.rank(),
  },
}

pub State is saved_state.Stored {
  keeps_members = true
  keeps_jobs = true
  staff_role = Role.coordinator.rank()  // The lowest rank for an export that takes `Staff`.

  // This runs after every change, whichever mutation, job or sign-up made it. If a rule is broken,
  // nothing is saved. Those with `proved require` are also proved of every mutation.
  fn rules(before: State, after: State, edit tx: saved_state.Tx) {
    // A new table won't compile until it's listed here, as a reminder to give it a rule.
    State {
      names: _,
      campaigns: _,
      partners: _,
      seats: _,
      requests: _,
      loans: _,
      counts: _,
      departures: _,
      settlements: _,
      earlier_rounds: _,
      corrections: _,
      campaign_corrections: _,
      dispatches: _,
      receipts: _,
      never_arrived: _,
      history: _,
    } = after

    kept_names = tx.keeps_rule(
      "only a coordinator sets someone else's name",
      rules.own_names(before, after, tx),
    )
    proved require kept_names

    kept_campaigns = tx.keeps_rule(
      "only a coordinator starts or changes a campaign",
      rules.coordinators_run_campaigns(before, after, tx),
    )
    proved require kept_campaigns

    kept_partners = tx.keeps_rule(
      "a partner is managed by a coordinator, and edited by its people",
      rules.partners_are_managed(before, after, tx),
    )
    proved require kept_partners

    tx.guard_rule(
      "a partner doesn't take a name that reads as another's, or as the campaign",
      rules.new_names_differ(before, after),
    )

    kept_in_use = tx.keeps_rule(
      "a campaign or a partner isn't removed while it has figures or people",
      rules.what_is_in_use_stays(before, after),
    )
    proved require kept_in_use

    kept_seats = tx.keeps_rule(
      "only a coordinator or a colleague lets someone into a partner",
      rules.seats_are_granted(before, after, tx),
    )
    proved require kept_seats

    kept_departures = tx.keeps_rule(
      "a campaign remembers who has left a partner",
      rules.departures_are_remembered(before, after),
    )
    proved require kept_departures

    kept_requests = tx.keeps_rule(
      "nobody asks for a seat in another's name",
      rules.own_requests(before, after, tx),
    )
    proved require kept_requests

    kept_loans = tx.keeps_rule(
      "a partner records only its own loan, while lending is open",
      rules.own_loans(before, after, tx),
    )
    proved require kept_loans

    kept_counts = tx.keeps_rule(
      "a partner reports only its own count, while the count is open",
      rules.own_counts(before, after, tx),
    )
    proved require kept_counts

    kept_stages = tx.keeps_rule(
      "a campaign moves one stage at a time",
      rules.stages_are_in_order(before, after, tx),
    )
    proved require kept_stages

    kept_notice = tx.keeps_rule(
      "a deadline is 48 hours away when the count is opened, or when it's brought forward",
      rules.deadlines_give_notice(before, after, tx),
    )
    proved require kept_notice

    kept_settled = tx.keeps_rule(
      "a campaign is settled just when it's closed, and a settlement is never edited",
      rules.closing_settles(before, after),
    )
    proved require kept_settled

    kept_due = tx.keeps_rule(
      "a coordinator settles again, when a correction is waiting and no copies are on their way",
      rules.rounds_are_due(before, after, tx),
    )
    proved require kept_due

    kept_earlier = tx.keeps_rule(
      "an earlier round is kept as it was, and the count isn't reopened after it",
      rules.earlier_rounds_stay(before, after),
    )
    proved require kept_earlier

    tx.guard_rule(
      "a settlement is worked out from the partners' own figures",
      rules.settlements_follow_figures(before, after),
    )

    kept_waiting = tx.keeps_rule(
      "the count isn't closed early while a lender has yet to report",
      rules.lenders_are_waited_for(before, after, tx),
    )
    proved require kept_waiting

    kept_corrections = tx.keeps_rule(
      "a partner or the campaign corrects only its own copies, while the count is closed",
      rules.own_corrections(before, after, tx),
    )
    proved require kept_corrections

    kept_flags = tx.keeps_rule(
      "a correction needs checking once copies that it may cover are confirmed",
      rules.confirmations_flag_corrections(before, after),
    )
    proved require kept_flags

    kept_fresh = tx.keeps_rule(
      "no correction outlasts the settlement that it corrects",
      rules.corrections_end_with_settlement(before, after),
    )
    proved require kept_fresh

    kept_dispatches = tx.keeps_rule(
      "only its giver says that a handover has been sent",
      rules.givers_send(before, after, tx),
    )
    proved require kept_dispatches

    kept_receivers = tx.keeps_rule(
      "only its receiver confirms a handover",
      rules.receivers_confirm(before, after, tx),
    )
    proved require kept_receivers

    kept_receipts = tx.keeps_rule(
      "a confirmation is never taken back, or for more than the handover",
      rules.receipts_only_grow(before, after),
    )
    proved require kept_receipts

    kept_never_arrived = tx.keeps_rule(
      "only its receiver says that the rest of a handover never arrived",
      rules.receivers_say_never_arrived(before, after, tx),
    )
    proved require kept_never_arrived

    kept_begun = tx.keeps_rule(
      "the count isn't reopened while a handover is marked as sent, or once a copy is confirmed",
      rules.begun_settlements_stay(before, after),
    )
    proved require kept_begun

    kept_history = tx.keeps_rule(
      "the history is never rewritten, or written in another's name",
      rules.history_only_grows(before, after, tx),
    )
    proved require kept_history

    kept_pace = tx.keeps_rule(
      "nobody adds more than a day's worth to the history",
      rules.history_grows_slowly(before, after),
    )
    proved require kept_pace

    // These never run, and are only proved. They read the rows directly, and not by way of the
    // rules above. The `if` leaves out the tests that break a rule on purpose.
    if not tx.skips_proof {
      proved require every id: Text {
        if before.settlements.row(id) is none and after.settlements.row(id) is some(settled) {
          fairness.is_fair(after, id, settled)
        }
      }

      proved require if consistency.is_consistent(before) { consistency.is_consistent(after) }
      proved require if consistency.is_consistent(before) {
        consistency.keeps_closed_figures(before, after)
      }

      proved require if consistency.is_consistent(before) {
        consistency.settles_again_fairly(before, after)
      }

      proved require consistency.keeps_earlier_rounds(before, after)
      proved require consistency.forgets_nobody(before, after)
      proved require consistency.gives_lenders_time(before, after, tx.now)
    }
  }
}
