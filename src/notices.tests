import server/scenarios { checkpoint, wait }
import ./account { joined }
import ./cities { closed_city, counted_city, reopened_city }
import ./city { City, deadline, new_city, pass_deadline, seat }
import ./inbox { begin_outage, end_outage, mail_counts, mail_to, mails_to, quiet_moment }
import ./main { play }
import ./people { id_of }
import ./stages

with scenarios

test "partners are asked to count, and reminded if the deadline moves before they have" {
  play(() => {
    town = new_city()
    town.lend(town.library, 50, 0)
    town.lend(town.shop, 20, 0)
    opened = checkpoint()
    town.open_count()
    expect mail_to("cy", opened).contains("how many copies Bay Books is holding")
    expect mail_to("ann", opened).contains("https://app.example{town.address()}")
    expect mail_to("bo", opened).contains("how many copies Hill School is holding")

    town.count(town.shop, 20, 0)
    moved = checkpoint()
    town.cora.send(Server.stages.open_count(town.seen(), deadline + 24h))
    expect mail_to("ann", moved).contains("still waiting for Central Library")
      and mail_to("cy", moved) == ""
  })
}

test "each partner is mailed its own handovers, and told if they're withdrawn" {
  play(() => {
    (town, closed) = (counted_city(), checkpoint())
    town.close_count()
    expect mail_to("bo", closed).lines()[2..5] == [
      "Bring 18 regular copies to Central Library.",
      "Bring 5 large print copies to Central Library.",
      "Bring 2 large print copies to the campaign.",
    ]
    expect mail_to("ann", closed).lines()[2..6] == [
      "Expect 18 regular copies from Hill School.",
      "Expect 6 regular copies from Bay Books.",
      "Expect 5 large print copies from Hill School.",
      "",
    ]

    town.reopen_count()
    expect mail_to("bo", closed).contains("its handovers are withdrawn")
  })
}

test "a lender that never reported is told that it was set aside" {
  play(() => {
    town = new_city()
    town.lend_as_usual()
    town.open_count()
    town.count(town.library, 50, 8)
    town.count(town.shop, 20, 2)
    pass_deadline()
    closed = checkpoint()
    town.close_count()
    expect mail_to("bo", closed)
      .lines()[2]
      .starts_with("There was no count from Hill School, so it was set aside.")
    expect mail_to("ann", closed).lines()[2] == "You have nothing to hand over or receive."
  })
}

test "partners hear that handovers are withdrawn, though lending reopens before the mail is sent" {
  play(() => {
    town = closed_city()
    reopened = quiet_moment()
    begin_outage()
    town.reopen_count()
    town.reopen_lending()
    end_outage()
    expect mail_to("bo", reopened).contains("its handovers are withdrawn")
    expect mail_to("bo", reopened).contains("There will be a new deadline once lending has ended.")
  })
}

// Makes each of the moves that a coordinator can make next.
fn make_each_move(town: City) {
  seen = town.seen()
  town.cora.send(match seen.value.stage {
    :lending => Server.stages.open_count(seen, deadline)
    :closed => Server.stages.reopen_count(seen, deadline)
    :counting(due) => match each(0..3) {
      0 => Server.stages.open_count(seen, due + 1h)
      1 => Server.stages.reopen_lending(seen)
      else => town.closing_count()
    }
  })
}

test "whatever happens while mail is held up, the last word on the handovers is true" {
  set_time_limit(5m)
  play(() => {
    (town, since) = (counted_city(), checkpoint())
    town.close_count()
    wait(20s)
    begin_outage()
    for _ in 0..each(1..5) { make_each_move(town) }
    end_outage()
    is_closed = town.seen().value.stage is :closed
    for name in ["ann", "bo", "cy"] {
      mails = mails_to(name, since)
      last_word = mails.last_where(it => it.contains("is closed") or it.contains("withdrawn"))
      expect last_word?.contains("is closed") == is_closed
    }
  })
}

test "nothing is written about an earlier stage, or to someone who has left" {
  var db = State {}
  details = state.CampaignDetails { title: "Kindred", author: "Octavia E. Butler" }
  db.campaigns.put("read", state.Campaign { details, stage: :counting(deadline), revision: 3 })
  db.partners.put("shop", state.Partner { details: state.PartnerDetails { name: "Bay Books" } })
  db.seats.put("cy", state.Seat { partner_id: "shop" })
  notice = Notice { campaign_id: "read", revision: 3, person_id: "cy", news: :count_opened }
  expect write(db, notice) is not none
  expect write(db, Notice { ..notice, revision: 2, news: :count_closed }) is none
  expect write(db, Notice { ..notice, person_id: "di" }) is none
}

test "someone who is disabled is mailed only about who speaks for their partner" {
  play(() => {
    town = reopened_city()
    seat(town.school.person, joined("di"), town.school.id)
    (di_id, since) = (id_of(town.cora, "di"), quiet_moment())
    town.cora.send(Server.people.set_disabled(di_id, true))
    town.close_count()
    expect mail_to("bo", since).contains("is closed")
    town.correct(town.shop.person, 9, 0)
    town.settle_again()
    expect mail_to("bo", since).contains("has been settled again")
    town.invite(town.school, "eli")
    for name in ["bo", "di"] { expect mail_to(name, since).contains("has invited eli") }

    town.cora.send(Server.people.set_disabled(di_id, false))
    wait(1h)
    expect mail_counts(["bo", "di"], since) == [3, 1]
  })
}
