// A small city for scenes to play in. Cora coordinates, and Ann, Bo and Cy speak for the library,
// the school and the shop. A method such as `lending` returns a call without sending it, and its
// plain verb, `lend`, has the usual person send it.
//
// The scenes' other helpers are in these files:
// - cities.tests has ready-made cities, at each stage.
// - screens.tests opens screens, and reads them back.
// - inbox.tests reads the mail and has outages, and relay.tests is a relay that misbehaves.
// - main.tests, account.tests and people.tests start the server and sign people in.
import calls { Edit, ExportCall, Seen }
import time
import server/scenarios { TestClient, checkpoint, wait }
import ../share/copies { Copies, CopyCount, Edition }
import ../share/correction { Change, Correction, TypedCorrection, no_correction }
import ../share/label { name_of }
import ./account { joined, signed_in }
import ./campaigns { CampaignDetails, Shown }
import ./corrections { Reporter, ShownCorrection }
import ./figures { Figures }
import ./handovers { ShownHandover }
import ./history
import ./partners { PartnerDetails }
import ./people
import ./rounds
import ./seats
import ./stages { Closing }
import ./statements

// Scenes start on the morning of March 1.
pub const deadline = time.parse("2027-03-04T09:00:00Z") else panic("that's a time")

pub fn pass_deadline() { wait(73h) }
pub fn server_time() -> Moment { Moment.from_ms(checkpoint().at) }

// ## Partners and people

pub data Lender { id: Text, person: TestClient }
pub data City { cora: TestClient, campaign_id: Text, library: Lender, school: Lender, shop: Lender }

pub fn book(title: Str) -> CampaignDetails {
  CampaignDetails { title, author: "Octavia E. Butler" }
}

pub fn add_partner(coordinator: TestClient, name: Str) -> Text {
  coordinator.send(Server.partners.add(PartnerDetails { name }))
}

// Has someone ask to join a partner, and lets them in.
pub fn seat(coordinator: TestClient, person: TestClient, partner_id: Str) {
  person.send(Server.seats.ask(partner_id))
  name = person.send(Server.account.me()).name
  waiting = coordinator.send(Server.seats.applicants())
  coordinator.send(
    Server.seats.admit(Seen.of(waiting.first_where(it => it.name == name) else never))
  )
}

pub fn new_lender(cora: TestClient, partner_name: Str, person_name: Str) -> Lender {
  lender = Lender { id: add_partner(cora, partner_name), person: joined(person_name) }
  seat(cora, lender.person, lender.id)
  lender
}

// Its campaign has just opened for lending.
pub fn new_city() -> City {
  cora = signed_in("admin")
  City {
    campaign_id: cora.send(Server.campaigns.start(book("Kindred"))),
    library: new_lender(cora, "Central Library", "ann"),
    school: new_lender(cora, "Hill School", "bo"),
    shop: new_lender(cora, "Bay Books", "cy"),
    cora,
  }
}

pub fn City.invite(self, lender: Lender, name: Str) {
  @cora.send(Server.people.invite_to_partner(lender.id, name, "{name}@example.com"))
}

// ## The campaign and its stages

pub fn City.address(self) -> Text { "/campaigns/{@campaign_id}" }
pub fn City.seen(self) -> Seen<Shown> { Seen.of(@cora.send(Server.campaigns.one(@campaign_id))) }

pub fn City.open_count(self) { @cora.send(Server.stages.open_count(@seen(), deadline)) }
pub fn City.reopen_lending(self) { @cora.send(Server.stages.reopen_lending(@seen())) }

pub fn City.closing_count(self) -> ExportCall<()> {
  figures = @cora.send(Server.figures.tally(@campaign_id)).partners
  Server.stages.close_count(Seen.of(Closing { campaign: @seen().value, figures }))
}

pub fn City.close_count(self) { @cora.send(@closing_count()) }

pub fn City.reopening_count(self, due: Moment = deadline) -> ExportCall<()> {
  Server.stages.reopen_count(@seen(), due)
}

pub fn City.reopen_count(self, due: Moment = deadline) { @cora.send(@reopening_count(due: due)) }

// The history's lines. The newest come first.
pub fn City.deeds(self) -> List<Text> {
  @library.person.send(Server.history.page(@campaign_id, "")).deeds.map(deed => deed.text)
}

// ## Loans and counts

pub fn City.figures(self, lender: Lender) -> Figures {
  lender.person.send(Server.figures.tally(@campaign_id)).own else panic("they have a seat")
}

pub fn City.lending(
  self,
  lender: Lender,
  regular: CopyCount,
  large_print: CopyCount,
) -> ExportCall<Copies> {
  change = Edit.of(@figures(lender).lent, Copies { regular, large_print })
  Server.figures.record_loan(@campaign_id, lender.id, change)
}

pub fn City.lend(self, lender: Lender, regular: CopyCount, large_print: CopyCount) {
  _ = lender.person.send(@lending(lender, regular, large_print))
}

// That's 100 regular copies, and 10 in large print.
pub fn City.lend_as_usual(self) {
  @lend(@library, 50, 8)
  @lend(@school, 30, 0)
  @lend(@shop, 20, 2)
}

pub fn City.counting(
  self,
  lender: Lender,
  regular: CopyCount,
  large_print: CopyCount,
) -> ExportCall<Copies?> {
  change = Edit.of(@figures(lender).held, some(Copies { regular, large_print }))
  Server.figures.record_count(@campaign_id, lender.id, change)
}

pub fn City.count(self, lender: Lender, regular: CopyCount, large_print: CopyCount) {
  _ = lender.person.send(@counting(lender, regular, large_print))
}

// Takes the regular copies that the library, the school and the shop lend and count.
pub fn City.close_with(self, figures: [(CopyCount, CopyCount)]) {
  lenders = [copy @library, copy @school, copy @shop]
  for i, figure in figures { @lend(lenders[i], figure.0, 0) }
  @open_count()
  for i, figure in figures { @count(lenders[i], figure.1, 0) }
  @close_count()
}

// ## The latest round

// What each partner held, and its loss.
pub fn City.shares(self, edition: Edition) -> List<(Int, Int)> {
  shown = @cora.send(Server.statements.statement(@campaign_id)) else panic("the count is closed")
  shown.editions[Int(edition)].lines.filter_map(line => (try line.held, try line.loss))
}

// In regular print.
pub fn City.losses(self) -> List<Int> { @shares(:regular).map(share => share.1) }

pub fn City.trips(self) -> List<Text> {
  @cora.send(Server.handovers.list(@campaign_id)).items.map(listed => {
    trip = listed.handover
    "{name_of(trip.giver)} brings {name_of(trip.receiver)} {trip.edition.describe(trip.copies)}"
  })
}

pub fn City.is_settled(self) -> Bool { @cora.send(Server.handovers.list(@campaign_id)).is_settled }

// Here and below, `at` is a handover's place among the latest round's.
pub fn City.handover(self, at: Int) -> Seen<ShownHandover> {
  Seen.of(@cora.send(Server.handovers.list(@campaign_id)).items[at].handover)
}

pub fn City.set_sent(self, giver: TestClient, at: Int, is_sent: Bool) {
  giver.send(Server.handovers.set_sent(@handover(at), is_sent))
}

pub fn City.confirm(self, receiver: TestClient, at: Int, arrived: Int) {
  receiver.send(Server.handovers.confirm(@handover(at), arrived))
}

pub fn City.say_never_arrived(self, receiver: TestClient, at: Int) {
  receiver.send(Server.handovers.report_never_arrived(@handover(at)))
}

// ## Corrections and further rounds

// A negative number is for copies that are short.
pub fn correction(regular: Int, large_print: Int) -> Correction {
  Correction { regular: change(regular), large_print: change(large_print) }
}

fn change(copies: Int) -> Change {
  Change { direction: if copies < 0 { :short } else { :found }, copies: copies.abs() }
}

// This is for their partner, or for the campaign if they have none.
pub fn City.reporter(self, person: TestClient) -> Reporter {
  person.send(Server.corrections.reporters(@campaign_id))[0]
}

pub fn City.correcting(
  self,
  person: TestClient,
  regular: Int,
  large_print: Int,
) -> ExportCall<TypedCorrection> {
  own = @reporter(person)
  change = Edit.of(
    (own.waiting else no_correction).as_typed(),
    correction(regular, large_print).as_typed(),
  )
  Server.corrections.report(own.since, own.party, change)
}

pub fn City.correct(self, person: TestClient, regular: Int, large_print: Int) {
  _ = person.send(@correcting(person, regular, large_print))
}

pub fn City.counting_late(
  self,
  lender: Lender,
  regular: CopyCount,
  large_print: CopyCount,
) -> ExportCall<Copies?> {
  own = @reporter(lender.person)
  change = Edit.of(own.waiting?.as_count(), some(Copies { regular, large_print }))
  Server.corrections.send_late_count(own.since, lender.id, change)
}

pub fn City.count_late(self, lender: Lender, regular: CopyCount, large_print: CopyCount) {
  _ = lender.person.send(@counting_late(lender, regular, large_print))
}

pub fn City.withdrawing(self, person: TestClient) -> ExportCall<()> {
  own = @reporter(person)
  waiting = own.waiting else panic("there's one to withdraw")
  Server.corrections.withdraw(Seen.of(ShownCorrection {
    since: own.since,
    party: own.party,
    correction: waiting,
  }))
}

pub fn City.withdraw(self, person: TestClient) { person.send(@withdrawing(person)) }

// This is from the preview as it is now.
pub fn City.settling_again(self, spares_trips: Bool = false) -> ExportCall<()> {
  preview = @cora.send(Server.rounds.preview(@campaign_id, spares_trips))
    else panic("a correction is waiting")
  Server.rounds.settle_again(Seen.of(preview.basis), spares_trips)
}

pub fn City.settle_again(self, spares_trips: Bool = false) {
  @cora.send(@settling_again(spares_trips: spares_trips))
}
