// These tests break each rule on purpose. The mutations never do, so nothing else would notice if a
// rule were weakened or removed.
import server/private_rows { Private }
import server/saved_state
import ../share/copies { Copies, CopyCount, no_copies }
import ../share/correction { Correction, no_correction }
import ./city as town
import ./next_round { CorrectionToSettle }
import ./settlement { Entry, Settlement }
import ./settling { Outcome, Party }
import ./state {
  Campaign, CampaignDetails, Count, Deed, Departure, Dispatch, Loan, NeverArrived, Partner,
  PartnerDetails, Receipt, Request, SavedCorrection, Seat, Stage,
}

const now = Moment.epoch() + 1000h

fn campaign_at(stage: Stage) -> Campaign {
  Campaign { details: CampaignDetails { title: "Kindred", author: "Octavia E. Butler" }, stage }
}

fn partner(name: Str) -> Partner { Partner { details: PartnerDetails { name } } }
fn seat(partner_id: Str) -> Seat { Seat { partner_id } }

// Ann speaks for the library, and Bo for the shop. There's one campaign, whose id is "read".
fn city(stage: Stage) -> State {
  var sample = State {}
  for (user_id, partner_id) in [("ann", "library"), ("bo", "shop")] {
    sample.partners.put(partner_id, partner(partner_id))
    sample.seats.put(user_id, seat(partner_id))
  }

  sample.campaigns.put("read", campaign_at(stage))
  sample
}

// Returns the name of the rule that refuses this edit, or "" if none does. Cora is a coordinator.
fn refusal(before: State, user_id: Str, make_edit: fn(edit State)) -> Text {
  role: Role = if user_id == "cora" { :coordinator } else { :member }
  var after = copy before, tx = saved_state.fake_tx(user_id, now, role.rank())
  make_edit(edit after)
  saved_state.run_rules(before, after, edit tx)
  if tx.broken_rule is some(broken) { "{broken.text()}" } else { "" }
}

test "only a coordinator sets someone else's name" {
  expect refusal(State {}, each("ann", "cora"), db => db.names.put("ann", "Ann")) == ""
  expect refusal(State {}, "bo", db => db.names.put("ann", "Ann"))
    == "only a coordinator sets someone else's name"
}

test "only a coordinator starts or changes a campaign" {
  rule = "only a coordinator starts or changes a campaign"
  expect refusal(State {}, "cora", db => db.campaigns.put("read", campaign_at(:lending))) == ""
  expect refusal(State {}, "ann", db => db.campaigns.put("read", campaign_at(:lending))) == rule
  expect refusal(city(:lending), "ann", db => db.campaigns.remove("read")) == rule
}

test "a partner is managed by a coordinator, and edited by its people" {
  (rule, before) =
    ("a partner is managed by a coordinator, and edited by its people", city(:lending))
  expect refusal(before, "cora", db => db.partners.put("cafe", partner("Cafe"))) == ""
  expect refusal(before, "ann", db => db.partners.put("library", partner("Main"))) == ""
  expect refusal(before, "ann", db => db.partners.put(each("cafe", "shop"), partner("Mine")))
    == rule
  expect refusal(before, "ann", db => db.partners.remove("library")) == rule
}

test "a partner doesn't take a name that reads as another's, or as the campaign" {
  var before = city(:lending)
  (id, name) = (each("cafe", "library"), each("SH\u{200b}OP", "The Campaign"))
  expect refusal(before, "cora", db => db.partners.put(id, partner(name)))
    == "a partner doesn't take a name that reads as another's, or as the campaign"

  before.partners.put(id, partner(name))
  moved = Partner { details: PartnerDetails { name, address: "4 Quay St" } }
  expect refusal(before, "cora", db => db.partners.put(id, moved)) == ""
}

test "a campaign or a partner isn't removed while it has figures or people" {
  rule = "a campaign or a partner isn't removed while it has figures or people"
  var before = city(:lending)
  expect refusal(before, "cora", db => db.partners.remove("library")) == rule
  before.seats.remove("ann")
  expect refusal(before, "cora", db => db.partners.remove("library")) == ""
  expect refusal(before, "cora", db => db.campaigns.remove("read")) == ""
  if each(true, false) {
    before.loans.put(library_key, Loan { lent: ten })
  } else {
    count(edit before, "library", ten)
  }

  expect refusal(before, "cora", db => db.partners.remove("library")) == rule
  expect refusal(before, "cora", db => db.campaigns.remove("read")) == rule
}

test "only a coordinator or a colleague lets someone into a partner" {
  (rule, before) = ("only a coordinator or a colleague lets someone into a partner", city(:lending))
  expect refusal(before, each("ann", "cora"), db => db.seats.put("di", seat("library"))) == ""
  expect refusal(before, each("bo", "di"), db => db.seats.put("di", seat("library"))) == rule
  expect refusal(before, "cora", db => db.seats.put("cora", seat("library"))) == rule
  expect refusal(before, "ann", db => db.seats.put("bo", seat("library"))) == rule
  expect refusal(before, "ann", db => db.seats.remove("bo")) == rule
  expect refusal(before, "bo", db => db.unseat("bo")) == ""
}

test "a coordinator seats themselves in nobody's place, and to report for just one partner" {
  rule = "only a coordinator or a colleague lets someone into a partner"
  var before = city(:lending)
  before.partners.put("cafe", partner("Cafe"))
  before.unseat("bo")
  expect refusal(before, "cora", db => db.seats.put("cora", seat("shop"))) == rule

  before.seats.put("cora", seat("library"))
  before.unseat("cora")
  partner_id = each("cafe", "new")
  expect refusal(before, "cora", db => db.seats.put("cora", seat(partner_id))) == ""
  before.loans.put(library_key, Loan { lent: ten })
  expect refusal(before, "cora", db => db.seats.put("cora", seat(partner_id))) == rule
}

test "a campaign remembers who has left a partner" {
  rule = "a campaign remembers who has left a partner"
  var before = city(:lending)
  before.campaigns.put("next", campaign_at(:lending))
  expect refusal(before, "cora", db => db.unseat("bo")) == ""
  expect refusal(before, "cora", db => db.seats.remove("bo")) == rule
  expect refusal(before, "cora", db => db.seats.put("bo", seat("library"))) == rule
  expect refusal(before, "cora", db => {
    db.unseat("bo")
    db.departures.remove((each("next", "read"), "shop", "bo"))
  }) == rule

  expect refusal(before, "bo", db => db.departures.put(("read", "shop", "cora"), Departure {}))
    == rule
  before.unseat("bo")
  expect refusal(before, "cora", db => db.departures.remove(("read", "shop", "bo"))) == rule
}

test "nobody asks for a seat in another's name" {
  request = Request { wish: :join("shop"), email: "di@example.com" }
  expect refusal(city(:lending), "di", db => db.requests.put("di", request)) == ""
  expect refusal(city(:lending), "cora", db => db.requests.put("di", request))
    == "nobody asks for a seat in another's name"
}

const library_key: (Text, Text) = ("read", "library")
const ten = Copies { regular: 10, large_print: 0 }

test "a partner records only its own loan, while lending is open" {
  rule = "a partner records only its own loan, while lending is open"
  expect refusal(city(:lending), "ann", db => db.loans.put(library_key, Loan { lent: ten })) == ""
  expect refusal(city(:lending), each("bo", "cora", "di"), db => db.loans.put(library_key, Loan {
    lent: ten,
  })) == rule

  expect refusal(city(:counting(now)), "ann", db => db.loans.put(library_key, Loan { lent: ten }))
    == rule
}

fn count(edit db: State, owner: Str, held: Copies) {
  db.counts.put(library_key, Private(owner, Count { held }))
}

test "a partner reports only its own count, while the count is open" {
  (rule, counting) =
    ("a partner reports only its own count, while the count is open", city(:counting(now)))
  expect refusal(counting, "ann", db => count(edit db, "library", ten)) == ""
  expect refusal(counting, each("bo", "cora", "di"), db => count(edit db, "library", ten)) == rule
  expect refusal(counting, "ann", db => count(edit db, "shop", ten)) == rule
  expect refusal(city(:lending), "ann", db => count(edit db, "library", ten)) == rule
  expect refusal(city(:closed), "ann", db => count(edit db, "library", ten)) == rule
}

fn step(from: Stage, to: Stage) -> Text {
  refusal(city(from), "cora", db => db.campaigns.put("read", campaign_at(to)))
}

test "a campaign moves one stage at a time" {
  rule = "a campaign moves one stage at a time"
  expect step(:lending, :counting(now + 48h)) == "" and step(:counting(now), :lending) == ""
  expect step(:lending, :counting(now)) == rule
  expect step(:lending, :closed) == rule and step(:closed, :lending) == rule
  expect refusal(State {}, "cora", db => db.campaigns.put("read", campaign_at(:closed))) == rule
  expect refusal(city(:closed), "cora", db => db.campaigns.remove("read")) == rule
}

test "a deadline is 48 hours away when the count is opened, or when it's brought forward" {
  rule = "a deadline is 48 hours away when the count is opened, or when it's brought forward"
  for from in [Stage.lending, :counting(now + 100h)] {
    expect step(from, :counting(now + 48h)) == "" and step(from, :counting(now + 48h - 1ms)) == rule
  }

  expect step(:counting(now + 1h), :counting(now + 2h)) == ""
  expect step(:counting(now + 2h), :counting(now + 1h)) == rule
}

// The library has lent ten copies, and has counted `held`.
fn city_to_close(deadline: Moment, held: Copies?) -> State {
  var sample = city(:counting(deadline))
  sample.loans.put(library_key, Loan { lent: ten })
  if held is some(copies) { count(edit sample, "library", copies) }
  sample
}

fn settled_with(held: Copies?) -> Settlement {
  Settlement([Entry { partner_id: "library", lent: ten, held }])
}

fn close_with(edit db: State, settled: Settlement) {
  db.campaigns.put("read", campaign_at(:closed))
  db.settlements.put("read", settled)
}

fn close(edit db: State, held: Copies?) { close_with(edit db, settled_with(held)) }

test "a campaign is settled just when it's closed, and a settlement is never edited" {
  rule = "a campaign is settled just when it's closed, and a settlement is never edited"
  counted = city_to_close(now, ten)
  expect refusal(counted, "cora", db => close(edit db, ten)) == ""
  expect refusal(counted, "cora", db => db.campaigns.put("read", campaign_at(:closed))) == rule
  expect refusal(counted, "cora", db => db.settlements.put("read", settled_with(ten))) == rule

  var closed = copy counted
  close(edit closed, ten)
  expect refusal(closed, "cora", db => db.settlements.put("read", settled_with(none))) == rule
  expect refusal(closed, "cora", db => db.settlements.remove("read")) == rule
}

test "a settlement is worked out from the partners' own figures" {
  expect refusal(city_to_close(now, ten), "cora", db => close(edit db, Copies {
    ..ten,
    regular: 9,
  })) == "a settlement is worked out from the partners' own figures"
}

// The shop has only counted, and the school has only lent. There are figures in another campaign
// too.
test "a settlement that leaves out a partner, or mixes up the editions, is refused" {
  rule = "a settlement is worked out from the partners' own figures"
  var before = city_to_close(now - 1s, no_copies)
  (lent, held) = (Copies { regular: 0, large_print: 3 }, Copies { regular: 8, large_print: 2 })
  before.loans.put(("read", "school"), Loan { lent })
  before.counts.put(("read", "shop"), Private("shop", Count { held }))
  before.loans.put(("read-2", "cafe"), Loan { lent })
  entries: List<Entry> = [
    Entry { partner_id: "library", lent: ten, held: no_copies },
    Entry { partner_id: "school", lent, held: none },
    Entry { partner_id: "shop", lent: no_copies, held },
  ]
  fair = Settlement(entries)
  expect refusal(before, "cora", db => close_with(edit db, fair)) == ""

  (regular, large_print) = (fair.regular, fair.large_print)
  unfair = entries.map(left_out => Settlement(entries.filter(it => it != left_out))) + [
    Settlement(entries + [Entry { partner_id: "cafe", lent, held: none }]),
    Settlement { ..fair, large_print: Outcome { ..large_print, handovers: [] } },
    Settlement { ..fair, regular: Outcome { ..regular, handovers: large_print.handovers } },
  ]
  for settled in unfair {
    expect refusal(before, "cora", db => close_with(edit db, settled)) == rule
  }
}

test "the count isn't closed early while a lender has yet to report" {
  expect refusal(city_to_close(now - 1s, none), "cora", db => close(edit db, none)) == ""
  expect refusal(city_to_close(now, none), "cora", db => close(edit db, none))
    == "the count isn't closed early while a lender has yet to report"
}

// The shop has to hand ten copies to the library, and then two to the campaign.
fn city_handing_over() -> State {
  var sample = city(:closed)
  sample.settlements.put("read", Settlement([
    Entry { partner_id: "library", lent: ten, held: no_copies },
    Entry { partner_id: "shop", lent: no_copies, held: Copies { regular: 12, large_print: 0 } },
  ]))
  sample
}

fn receive(edit db: State, number: Int, copies: Int) {
  db.receipts.put(("read", number), Receipt { copies })
}

test "only its giver says that a handover has been sent" {
  expect refusal(city_handing_over(), "bo", db => db.dispatches.put(("read", 0), Dispatch {})) == ""
  expect refusal(
    city_handing_over(),
    each("ann", "cora"),
    db => db.dispatches.put(("read", 0), Dispatch {}),
  ) == "only its giver says that a handover has been sent"
}

test "only its receiver confirms a handover" {
  rule = "only its receiver confirms a handover"
  var before = city_handing_over()
  expect refusal(before, "ann", db => receive(edit db, 0, 10)) == ""
  expect refusal(before, each("bo", "cora"), db => receive(edit db, 0, 10)) == rule
  expect refusal(before, "cora", db => receive(edit db, 1, 2)) == ""
  expect refusal(before, each("ann", "bo"), db => receive(edit db, 1, 2)) == rule
  before.seats.put("cora", seat("shop"))
  expect refusal(before, "cora", db => receive(edit db, 1, 2)) == rule
  before.unseat("cora")
  expect refusal(before, "cora", db => receive(edit db, 1, 2)) == rule
  before.unseat("bo")
  before.seats.put("bo", seat("library"))
  expect refusal(before, "bo", db => receive(edit db, 0, 10)) == rule
}

test "a coordinator sends what the campaign hands back, and the receiver's people confirm it" {
  var before = city(:closed)
  stakes = [settling.Stake { partner_id: "library", lent: 10, held: 7 }]
  regular = settling.settle(stakes, campaign_held: 3)
  before.settlements.put("read", Settlement { ..settled_with(ten), regular })
  expect refusal(before, "cora", db => db.dispatches.put(("read", 0), Dispatch {})) == ""
  expect refusal(before, each("ann", "di"), db => db.dispatches.put(("read", 0), Dispatch {}))
    == "only its giver says that a handover has been sent"
  expect refusal(before, "ann", db => receive(edit db, 0, 3)) == ""
  expect refusal(before, "cora", db => receive(edit db, 0, 3))
    == "only its receiver confirms a handover"
  before.seats.put("cora", seat("library"))
  expect refusal(before, "cora", db => receive(edit db, 0, 3)) == ""
}

test "a confirmation is never taken back, or for more than the handover" {
  rule = "a confirmation is never taken back, or for more than the handover"
  var before = city_handing_over()
  receive(edit before, 0, 4)
  expect refusal(before, "ann", db => receive(edit db, 0, each(5, 10))) == ""
  expect refusal(before, "ann", db => receive(edit db, 0, each(3, 11))) == rule
  expect refusal(before, "ann", db => db.receipts.remove(("read", 0))) == rule
}

fn reopen(edit db: State) {
  db.campaigns.put("read", campaign_at(:counting(now + 1h)))
  db.settlements.remove("read")
}

test "the count isn't reopened while a handover is marked as sent, or once a copy is confirmed" {
  rule = "the count isn't reopened while a handover is marked as sent, or once a copy is confirmed"
  var before = city_handing_over()
  expect refusal(before, "cora", reopen) == ""
  number = each(0, 1)
  before.dispatches.put(("read", number), Dispatch {})
  expect refusal(before, "cora", reopen) == rule
  before.dispatches.remove(("read", number))
  expect refusal(before, "cora", reopen) == ""
  receive(edit before, number, 1)
  expect refusal(before, "cora", reopen) == rule
}

test "only its receiver says that the rest of a handover never arrived" {
  rule = "only its receiver says that the rest of a handover never arrived"
  var before = city_handing_over()
  expect refusal(before, "ann", db => db.never_arrived.put(("read", 0), NeverArrived {})) == ""
  expect refusal(
    before,
    each("bo", "cora"),
    db => db.never_arrived.put(("read", 0), NeverArrived {}),
  ) == rule
  before.never_arrived.put(("read", 0), NeverArrived {})
  expect refusal(before, "bo", db => db.never_arrived.remove(("read", 0))) == rule
  expect refusal(before, "cora", reopen) == rule
}

fn correct(edit db: State, owner: Str) {
  db.corrections.put(library_key, Private(owner, SavedCorrection {
    correction: Correction.found(ten),
  }))
}

fn correct_campaign(edit db: State) {
  db.campaign_corrections.put("read", Private("read", SavedCorrection {
    correction: Correction.found(ten),
  }))
}

test "a partner or the campaign corrects only its own copies, while the count is closed" {
  rule = "a partner or the campaign corrects only its own copies, while the count is closed"
  var before = city_handing_over()
  expect refusal(before, "ann", db => correct(edit db, "library")) == ""
  expect refusal(before, "ann", db => correct(edit db, "shop")) == rule
  expect refusal(before, each("bo", "cora"), db => correct(edit db, "library")) == rule
  expect refusal(before, "cora", correct_campaign) == ""
  expect refusal(before, "ann", correct_campaign) == rule
  expect refusal(city(:counting(now)), "ann", db => correct(edit db, "library")) == rule
  expect refusal(city(:counting(now)), "cora", correct_campaign) == rule

  correct(edit before, "library")
  correct_campaign(edit before)
  expect refusal(before, "ann", db => db.corrections.remove(library_key)) == ""
  expect refusal(before, "cora", db => db.corrections.remove(library_key)) == rule
  expect refusal(before, "ann", db => db.campaign_corrections.remove("read")) == rule

  // An earlier release took the library to hold nothing.
  before.settlements.put("read", Settlement { ..settled_with(no_copies), uncounted: ["library"] })
  before.clear_corrections("read")
  expect refusal(before, "ann", db => correct(edit db, "library")) == rule
}

// This is for regular copies, and a negative number is short.
fn put_correction(edit db: State, party: Party, regular: Int, needs_checking: Bool) {
  db.put_correction("read", party, SavedCorrection {
    correction: town.correction(regular, 0),
    needs_checking,
  })
}

test "a correction needs checking once copies that it may cover are confirmed" {
  for (party, regular, number, confirmer) in [
    (Party.partner("shop"), -3, 0, "ann"),
    (:partner("library"), 3, 0, "ann"),
    (:campaign, 3, 1, "cora"),
  ] {
    var before = city_handing_over()
    put_correction(edit before, party, regular, false)
    expect refusal(before, confirmer, db => receive(edit db, number, 1))
      == "a correction needs checking once copies that it may cover are confirmed"
    expect refusal(before, confirmer, db => {
      receive(edit db, number, 1)
      put_correction(edit db, party, regular, true)
    }) == ""
  }
}

test "whoever confirms copies does nothing else to another's correction" {
  rule = "a partner or the campaign corrects only its own copies, while the count is closed"
  var before = city_handing_over()
  shop: Party = :partner("shop")
  put_correction(edit before, shop, -3, false)
  expect refusal(before, "ann", db => put_correction(edit db, shop, -3, true)) == rule
  expect refusal(before, "ann", db => {
    receive(edit db, 0, 1)
    put_correction(edit db, shop, -2, true)
  }) == rule

  put_correction(edit before, shop, 3, false)
  expect refusal(before, "ann", db => {
    receive(edit db, 0, 1)
    put_correction(edit db, shop, 3, true)
  }) == rule

  put_correction(edit before, shop, -3, true)
  expect refusal(before, each("ann", "cora"), db => put_correction(edit db, shop, -3, false))
    == rule
  expect refusal(before, "bo", db => put_correction(edit db, shop, -3, false)) == ""
}

test "no correction outlasts the settlement that it corrects" {
  var before = city_handing_over()
  if each(true, false) { correct(edit before, "library") } else { correct_campaign(edit before) }
  expect refusal(before, "cora", reopen) == "no correction outlasts the settlement that it corrects"
  expect refusal(before, "cora", db => {
    reopen(edit db)
    db.clear_corrections("read")
  }) == ""
}

// As above, with the figures that were settled, and the library has now found ten more.
fn city_to_settle_again() -> State {
  var sample = city_handing_over()
  sample.loans.put(library_key, Loan { lent: ten })
  count(edit sample, "library", no_copies)
  sample.counts.put(("read", "shop"), Private("shop", Count {
    held: Copies { ..ten, regular: 12 },
  }))

  correct(edit sample, "library")
  sample
}

fn settle_with(edit db: State, found: Copies) {
  last = db.settlements.get("read") else panic("it's closed")
  waiting = [CorrectionToSettle { party: :partner("library"), correction: Correction.found(found) }]
  save_round(edit db, next_round.plan(db, "read", last, waiting, false))
}

fn save_round(edit db: State, next: Settlement) {
  last = db.settlements.get("read") else panic("it's closed")
  db.settlements.put("read", next)
  db.earlier_rounds.put(("read", last.round), last)
  db.clear_corrections("read")
}

fn settle_again(edit db: State) { settle_with(edit db, ten) }

test "a coordinator settles again, when a correction is waiting and no copies are on their way" {
  rule = "a coordinator settles again, when a correction is waiting and no copies are on their way"
  var before = city_to_settle_again()
  expect refusal(before, "cora", settle_again) == ""
    and refusal(before, "ann", settle_again) == rule
  before.dispatches.put(("read", 0), Dispatch {})
  receive(edit before, 0, 9)
  expect refusal(before, "cora", settle_again) == rule
  if each(true, false) {
    receive(edit before, 0, 10)
  } else {
    before.never_arrived.put(("read", 0), NeverArrived {})
  }

  expect refusal(before, "cora", settle_again) == ""
  before.clear_corrections("read")
  expect refusal(before, "cora", db => settle_with(edit db, no_copies)) == rule
}

test "a round takes in just what's waiting, and leaves none of it" {
  before = city_to_settle_again()
  expect refusal(before, "cora", db => settle_with(edit db, Copies { ..ten, regular: 9 }))
    == "a settlement is worked out from the partners' own figures"
  expect refusal(before, "cora", db => {
    settle_again(edit db)
    correct(edit db, "library")
  }) == "no correction outlasts the settlement that it corrects"
}

// The library is to bring the shop one copy of each edition, and what's waiting won't change that.
fn city_with_two_single_trips() -> State {
  var sample = city(:closed)
  var entries = List<Entry>()
  for (partner_id, held) in [("library", 10), ("shop", 9)] {
    (lent, counted) = (
      Copies { regular: 10, large_print: 10 },
      Copies { regular: CopyCount(held), large_print: CopyCount(held) },
    )
    sample.loans.put(("read", partner_id), Loan { lent })
    sample.counts.put(("read", partner_id), Private(partner_id, Count { held: counted }))
    entries.push(Entry { partner_id, lent, held: counted })
  }

  sample.settlements.put("read", Settlement(entries))
  sample.campaign_corrections.put("read", Private("read", SavedCorrection {
    correction: no_correction,
  }))

  sample
}

test "a round spares every trip that it can or none, and says which" {
  before = city_with_two_single_trips()
  last = before.settlements.get("read") else panic("it's closed")
  waiting = [CorrectionToSettle { party: :campaign, correction: no_correction }]
  usual = next_round.plan(before, "read", last, waiting, false)
  ticked = next_round.plan(before, "read", last, waiting, true)
  expect usual.handover_count() == 2 and ticked.spared_count() == 2
  for next in [copy usual, copy ticked] {
    expect refusal(before, "cora", db => save_round(edit db, next)) == ""
  }

  for regular in [
    copy usual.regular,
    Outcome { ..ticked.regular, spared: [] },
    Outcome { ..ticked.regular, shares: usual.regular.shares },
    Outcome { ..ticked.regular, handovers: usual.regular.handovers },
  ] {
    expect refusal(before, "cora", db => save_round(edit db, Settlement { ..ticked, regular }))
      == "a settlement is worked out from the partners' own figures"
  }
}

test "an earlier round is kept as it was, and the count isn't reopened after it" {
  rule = "an earlier round is kept as it was, and the count isn't reopened after it"
  var before = city_to_settle_again()
  expect refusal(before, "cora", db => {
    settle_again(edit db)
    db.earlier_rounds.remove(("read", 1))
  }) == "a campaign is settled just when it's closed, and a settlement is never edited"

  expect refusal(before, "cora", db => db.earlier_rounds.put(("read", 1), settled_with(ten)))
    == rule
  settle_again(edit before)
  expect refusal(before, "cora", db => db.earlier_rounds.put(("read", 1), settled_with(ten)))
    == rule
  expect refusal(before, "cora", db => db.earlier_rounds.remove(("read", 1))) == rule
  expect refusal(before, "cora", reopen) == rule
  expect refusal(before, "ann", db => receive(edit db, 0, 1))
    == "only its receiver confirms a handover"
}

test "the history is never rewritten, or written in another's name" {
  rule = "the history is never rewritten, or written in another's name"
  deed = Deed { at: now, author_id: "ann", text: "did something" }
  var before = city(:lending)
  before.history.put(("read", "1"), deed)
  expect refusal(before, "ann", db => db.history.put(("read", "2"), deed)) == ""
  expect refusal(before, "cora", db => db.history.put(("read", "2"), deed)) == rule
  expect refusal(before, "ann", db => db.history.put(("read", "1"), Deed { ..deed, text: "" }))
    == rule
  expect refusal(before, "cora", db => db.history.remove(("read", "1"))) == rule
}

test "nobody adds more than a day's worth to the history" {
  deed = Deed { at: now, author_id: "ann", text: "did something" }
  var before = city(:lending)
  for i in 1..2000 { before.history.put(("read", "{i}"), deed) }
  expect refusal(before, "ann", db => db.history.put(("read", "last"), deed)) == ""
  before.history.put(("read", "last"), deed)
  key: (Text, Text) = (each("read", "next"), "extra")
  expect refusal(before, "ann", db => db.history.put(key, deed))
    == "nobody adds more than a day's worth to the history"
  expect refusal(before, "bo", db => db.history.put(key, Deed { ..deed, author_id: "bo" })) == ""
  expect refusal(before, "ann", db => db.history.put(key, Deed { ..deed, at: now + 24h })) == ""
}
