// A small city for scenes to play in. Cora coordinates, and one person speaks for each partner.
import calls { Edit, ExportCall, Seen }
import time
import server/scenarios { TestClient, checkpoint, wait }
import ../share/copies { Copies, CopyCount, Edition }
import ../share/correction { Change, Correction, TypedCorrection, no_correction }
import ./account { joined, signed_in }
import ./campaigns { Shown, book }
import ./corrections { Reporter, Waiting }
import ./figures { Figures }
import ./handovers { Handover }
import ./history
import ./partners { add_partner }
import ./rounds
import ./seats { seat }
import ./stages { Closing }
import ./statements

// Scenes start on the morning of March 1.
pub const deadline = time.parse("2027-03-04T09:00:00Z") else panic("that's a time")

pub fn pass_deadline() { wait(73h) }
pub fn server_time() -> Moment { Moment.from_ms(checkpoint().at) }

pub data Lender { id: Text, person: TestClient }
pub data City { cora: TestClient, campaign_id: Text, library: Lender, school: Lender, shop: Lender }

pub fn new_lender(cora: TestClient, partner_name: Str, person_name: Str) -> Lender {
  lender = Lender { id: add_partner(cora, partner_name), person: joined(person_name) }
  seat(cora, lender.person, lender.id)
  lender
}

// Its campaign has just opened for lending.
pub fn new_city() -> City {
  cora = signed_in("admin")
  City {
    campaign_id: cora.send(Server.campaigns.start(book("Kindred"))),
    library: new_lender(cora, "Central Library", "ann"),
    school: new_lender(cora, "Hill School", "bo"),
    shop: new_lender(cora, "Bay Books", "cy"),
    cora,
  }
}

pub fn City.address(self) -> Text { "/campaigns/{@campaign_id}" }
pub fn City.seen(self) -> Seen<Shown> { Seen.of(@cora.send(Server.campaigns.one(@campaign_id))) }

pub fn City.figures(self, lender: Lender) -> Figures {
  lender.person.send(Server.figures.tally(@campaign_id)).own else panic("they have a seat")
}

pub fn City.loan(
  self,
  lender: Lender,
  regular: CopyCount,
  large_print: CopyCount,
) -> ExportCall<Copies> {
  change = Edit.of(@figures(lender).lent, Copies { regular, large_print })
  Server.figures.record_loan(@campaign_id, lender.id, change)
}

pub fn City.lend(self, lender: Lender, regular: CopyCount, large_print: CopyCount) {
  _ = lender.person.send(@loan(lender, regular, large_print))
}

// That's 100 regular copies, and 10 in large print.
pub fn City.lend_as_usual(self) {
  @lend(@library, 50, 8)
  @lend(@school, 30, 0)
  @lend(@shop, 20, 2)
}

pub fn City.open_count(self) { @cora.send(Server.stages.open_count(@seen(), deadline)) }

pub fn City.count(
  self,
  lender: Lender,
  regular: CopyCount,
  large_print: CopyCount,
) -> ExportCall<Copies?> {
  change = Edit.of(@figures(lender).held, some(Copies { regular, large_print }))
  Server.figures.record_count(@campaign_id, lender.id, change)
}

pub fn City.report(self, lender: Lender, regular: CopyCount, large_print: CopyCount) {
  _ = lender.person.send(@count(lender, regular, large_print))
}

pub fn City.closing(self) -> ExportCall<()> {
  figures = @cora.send(Server.figures.tally(@campaign_id)).partners
  Server.stages.close_count(Seen.of(Closing { campaign: @seen().value, figures }))
}

// This goes by its place among the latest round's.
pub fn City.handover(self, number: Int) -> Seen<Handover> {
  Seen.of(@cora.send(Server.handovers.list(@campaign_id)).items[number].handover)
}

pub fn City.trips(self) -> List<Text> {
  @cora.send(Server.handovers.list(@campaign_id)).items.map(listed => {
    trip = listed.handover
    "{handovers.giver_name(trip)} brings {handovers.receiver_name(trip)} {trip.edition.describe(trip.copies)}"
  })
}

// Takes the regular copies that the library, the school and the shop lend and count.
pub fn City.close_with(self, figures: [(CopyCount, CopyCount)]) {
  lenders = [copy @library, copy @school, copy @shop]
  for i, figure in figures { @lend(lenders[i], figure.0, 0) }
  @open_count()
  for i, figure in figures { @report(lenders[i], figure.1, 0) }
  @cora.send(@closing())
}

pub fn City.confirm(self, receiver: TestClient, number: Int, arrived: Int) {
  receiver.send(Server.handovers.confirm(@handover(number), arrived))
}

// A negative number is for copies that are short.
pub fn correction(regular: Int, large_print: Int) -> Correction {
  Correction { regular: change(regular), large_print: change(large_print) }
}

fn change(copies: Int) -> Change {
  Change { direction: if copies < 0 { :short } else { :found }, copies: copies.abs() }
}

// This is for their partner, or for the campaign if they have none.
pub fn City.reporter(self, person: TestClient) -> Reporter {
  person.send(Server.corrections.reporters(@campaign_id))[0]
}

pub fn City.correcting(
  self,
  person: TestClient,
  regular: Int,
  large_print: Int,
) -> ExportCall<TypedCorrection> {
  own = @reporter(person)
  change = Edit.of(
    (own.waiting else no_correction).as_typed(),
    correction(regular, large_print).as_typed(),
  )
  Server.corrections.report(own.since, own.party, change)
}

pub fn City.correct(self, person: TestClient, regular: Int, large_print: Int) {
  _ = person.send(@correcting(person, regular, large_print))
}

pub fn City.late_count(
  self,
  lender: Lender,
  regular: CopyCount,
  large_print: CopyCount,
) -> ExportCall<Copies?> {
  own = @reporter(lender.person)
  change = Edit.of(own.waiting?.as_count(), some(Copies { regular, large_print }))
  Server.corrections.send_late_count(own.since, lender.id, change)
}

pub fn City.withdrawal(self, person: TestClient) -> ExportCall<()> {
  own = @reporter(person)
  waiting = own.waiting else panic("there's one to withdraw")
  Server.corrections.withdraw(Seen.of(Waiting {
    since: own.since,
    party: own.party,
    correction: waiting,
  }))
}

// This is from the preview as it is now.
pub fn City.settling_again(self, spares_trips: Bool = false) -> ExportCall<()> {
  preview = @cora.send(Server.rounds.preview(@campaign_id, spares_trips))
    else panic("a correction is waiting")
  Server.rounds.settle_again(Seen.of(preview.basis), spares_trips)
}

pub fn City.settle_again(self, spares_trips: Bool = false) {
  @cora.send(@settling_again(spares_trips: spares_trips))
}

pub fn City.is_settled(self) -> Bool { @cora.send(Server.handovers.list(@campaign_id)).is_settled }

// What each partner in the latest round held, and its loss.
pub fn City.shares(self, edition: Edition) -> List<(Int, Int)> {
  shown = @cora.send(Server.statements.statement(@campaign_id)) else panic("the count is closed")
  shown.editions[Int(edition)].lines.filter_map(line => (try line.held, try line.loss))
}

// The newest come first.
pub fn City.deeds(self) -> List<Text> {
  @library.person.send(Server.history.page(@campaign_id, "")).deeds.map(deed => deed.text)
}
