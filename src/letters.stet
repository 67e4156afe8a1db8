// The wording of the mail about a campaign or a partner's people. Who gets it, and whether it's
// still news, is up to the three queues: notices.stet, round_notices.stet and seat_notices.stet.
import unicode
import zone
import ../share/copies { Edition }
import ./account
import ./naming
import ./settlement { Settlement }
import ./settling { Party }
import ./state { State }
import ./unfinished { Rest }

pub data Letter { subject: Text, text: Text }

// ## A campaign's stages

pub fn count_opened(db: State, campaign_id: Str, partner_id: Str) -> Letter {
  (title, name) = (title_of(db, campaign_id), naming.partner_name(db, partner_id))
  Letter {
    subject: "Please count your copies",
    text: "The count for {title} is open. Please report how many copies {name} is holding, whoever lent them.\n\n{deadline_line(db, campaign_id)}",
  }
}

pub fn deadline_moved(db: State, campaign_id: Str, partner_id: Str) -> Letter {
  (title, name) = (title_of(db, campaign_id), naming.partner_name(db, partner_id))
  request = if db.loans.has((campaign_id, partner_id)) {
    "We're still waiting for {name} to count its copies of {title}."
  } else {
    "Copies of {title} may have turned up at {name}, though it lent none. Please report how many it's holding."
  }

  Letter {
    subject: "The count has a new deadline",
    text: "{request}\n\n{deadline_line(db, campaign_id)}",
  }
}

pub fn count_closed(db: State, campaign_id: Str, partner_id: Str) -> Letter {
  handovers = handover_lines(db, campaign_id, latest_round(db, campaign_id), partner_id)
  Letter {
    subject: "The count is closed",
    text: "The count for {title_of(db, campaign_id)} is closed.\n\n{handovers}",
  }
}

pub fn count_reopened(db: State, campaign_id: Str, partner_id: Str) -> Letter {
  (title, name) = (title_of(db, campaign_id), naming.partner_name(db, partner_id))
  Letter {
    subject: "Please don't hand over any copies yet",
    text: "The count for {title} has been reopened, so its handovers are withdrawn. Please check the count for {name}.\n\n{deadline_line(db, campaign_id)}",
  }
}

// The server doesn't know the reader's time zone. A held-up mail about a reopening can be sent
// after lending has been reopened too.
fn deadline_line(db: State, campaign_id: Str) -> Text {
  some(:counting(deadline)) =
    db.stage_of(campaign_id) else return "There will be a new deadline once lending has ended."
  "Counts are due by {zone.format("%A %-d %B %Y at %H:%M", deadline)} UTC."
}

// ## Once the count is closed

// `said` is as in "3 regular copies from Bay Books never arrived at Hill School", and `received` is
// how many of the handover's copies had been confirmed by then.
pub fn never_arrived(db: State, campaign_id: Str, number: Int, said: Str, received: Int) -> Letter {
  Letter {
    subject: "Some copies never arrived",
    text: "In the campaign for {title_of(db, campaign_id)}, we've been told that {said}.\n\n{advice(db, campaign_id, number, received)}",
  }
}

fn advice(db: State, campaign_id: Str, number: Int, received_then: Int) -> Text {
  latest = latest_round(db, campaign_id)
  handover = latest.handover(number) else return "That handover has since been withdrawn."
  received = db.received(campaign_id, number)
  if received >= handover.copies { return "They have since been received." }
  request = if latest.takes_corrections() {
    "Please bring them, or report being short. They can still be confirmed until the next round."
  } else {
    "Please bring them, and they can still be confirmed."
  }

  if received == received_then { return request }
  rest = latest.edition_of(number).describe(handover.copies - received)
  "Some have since been received, which leaves {rest}. {request}"
}

pub fn needs_checking(db: State, campaign_id: Str, party: Party) -> Letter {
  Letter {
    subject: "Please check your correction",
    text: "In the campaign for {title_of(db, campaign_id)}, the correction for {naming.party_name(db, party)} needs checking.\n\nCopies that it may cover have been confirmed since it was saved, so they may be counted twice. Please change it, withdraw it, or save it again if it's still right.",
  }
}

// `withdrawn` is from `withdrawn_lines`, as the round began. The rest is about the latest round,
// which may be a later one.
pub fn settled_again(db: State, campaign_id: Str, partner_id: Str, withdrawn: Str) -> Letter {
  latest = latest_round(db, campaign_id)
  loss = loss_line(db, latest, partner_id)
  handovers = handover_lines(db, campaign_id, latest, partner_id)
  Letter {
    subject: "The campaign has been settled again",
    text: "The campaign for {title_of(db, campaign_id)} has been settled again.\n\n{withdrawn}\n\n{loss}\n{handovers}",
  }
}

pub fn withdrawn_lines(db: State, partner_id: Str, rests: [Rest], round: Int) -> Text {
  if rests.is_empty() { return "Round {round} withdrew none of your handovers." }
  lines = rests.map(rest => "{describe(db, rest, partner_id)}.")
  "These weren't confirmed, and were withdrawn when round {round} began:\n{lines.join("\n")}"
}

fn loss_line(db: State, latest: Settlement, partner_id: Str) -> Text {
  losses = Edition.all.filter_map(edition => {
    share =
      try latest.in_edition(edition).shares.first_where(it => it.stake.partner_id == partner_id)
    if share.loss > 0 { edition.describe(share.loss) } else { none }
  })

  loss = if losses.is_empty() { "bears no loss" } else { "goes without {losses.join(" and ")}" }
  "In round {latest.round}, {naming.partner_name(db, partner_id)} {loss}."
}

// Gives only what hasn't been confirmed, since the mail may have been held up.
fn handover_lines(db: State, campaign_id: Str, latest: Settlement, partner_id: Str) -> Text {
  if latest.sets_aside(partner_id) {
    return "There was no count from {naming.partner_name(db, partner_id)}, so it was set aside. Its loan was left out of the settlement, and it neither gives nor receives any copies."
  }

  lines = unfinished.of_partner(db, campaign_id, latest, partner_id).map(rest => {
    verb = if rest.giver == :partner(partner_id) { "Bring" } else { "Expect" }
    "{verb} {describe(db, rest, partner_id)}."
  })

  if lines.is_empty() { "You have nothing to hand over or receive." } else { lines.join("\n") }
}

// From one partner's side, as in "3 regular copies to Hill School".
fn describe(db: State, rest: Rest, partner_id: Str) -> Text {
  copies = rest.edition.describe(rest.copies)
  if rest.giver == :partner(partner_id) {
    "{copies} to {naming.party_name(db, rest.receiver)}"
  } else {
    "{copies} from {naming.party_name(db, rest.giver)}"
  }
}

fn title_of(db: State, campaign_id: Str) -> Text {
  db.campaigns.get(campaign_id)?.details.title else panic("mail about a deleted one is dropped")
}

fn latest_round(db: State, campaign_id: Str) -> Settlement {
  db.settlements.get(campaign_id) else panic("a closed campaign has a settlement")
}

// ## A partner's people

pub type SeatChange = invited | admitted | removed

pub fn seat_changed(
  db: State,
  partner_id: Str,
  person_id: Str,
  coordinator_id: Str,
  change: SeatChange,
) -> Letter {
  partner = one_line(naming.partner_name(db, partner_id))
  person = one_line(account.name_of(db, person_id))
  coordinator = one_line(account.name_of(db, coordinator_id))
  deed = match change {
    :invited => "has invited {person} to speak for {partner}"
    :admitted => "has let {person} in to speak for {partner}"
    :removed => "has removed {person} from {partner}"
  }

  Letter {
    subject: "A change to who speaks for {partner}",
    text: "{coordinator}, who is a coordinator, {deed}.",
  }
}

// So that a name can't add lines of its own to someone else's mail.
fn one_line(name: Str) -> Text { unicode.words(name).join(" ") }
