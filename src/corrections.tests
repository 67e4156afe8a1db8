import test_tabs { css }
import server/backend
import server/scenarios
import ./cities { city_without_school, closed_city, closed_regular_city, school_to_library }
import ./city { add_partner, correction, seat }
import ./main { play }
import ./people { invited }
import ./seats
import ./settling { Stake }
import ./partners

with scenarios

test "a partner reports, replaces and withdraws a correction on the page" with test_tabs {
  play(() => {
    town = closed_regular_city()
    tab = town.shop.person.open_tab(town.address())
    expect tab.has_text(css(".correction"), "it holds 24 regular copies and 0 in large print")
    tab.type("Regular print", "25")
    tab.type("Regular print: found or short", "Short")
    tab.type("Large print", "1")
    tab.click("Save correction")
    expect tab.has_text(
      css(".correction"),
      "less than none, since Bay Books holds 24 regular copies",
    )
    tab.type("Regular print", "100001")
    tab.click("Save correction")
    expect tab.has_text(css(".correction"), "Enter a whole number from 0 to 100,000.")
    tab.type("Regular print", "3")
    tab.click("Save correction")
    expect tab.has_text(css(".waiting"), "3 regular copies short and 1 large print copy found.")
    expect town.reporter(town.shop.person).waiting == correction(-3, 1)
    tab.click("Withdraw it")
    expect tab.count(css(".waiting")) == 0 and tab.value("Regular print") == "0"
  })
}

test "a coordinator who speaks for a partner has a form for it, and one for the campaign"
    with test_tabs {
  play(() => {
    (town, (dev, _)) = (closed_regular_city(), invited("dev", :coordinator))
    seat(town.cora, dev, town.shop.id)
    expect dev.open_tab(town.address()).texts(css(".correction h3")) == [
      "Has Bay Books found copies, or is it short?",
      "Has the campaign found copies, or is it short?",
    ]
  })
}

test "a set-aside lender is told so, and asked for its late count" with test_tabs {
  play(() => {
    town = city_without_school()
    tab = town.school.person.open_tab(town.address())
    expect tab.is_visible("Hill School is set aside") and tab.value("Regular print") == ""
    expect not tab.screen().contains("You have nothing") and tab.count(css(".correction")) == 0
    tab.type("Regular print", "110")
    tab.type("Large print", "0")
    tab.click("Send late count")
    expect tab.has_text(css(".waiting"), "a late count of 110 regular copies and 0 in large print")
    tab.click("Withdraw it")
    expect tab.count(css(".waiting")) == 0 and tab.value("Regular print") == ""
  })
}

test "a correction can be replaced or withdrawn, and the history has none of its numbers" {
  play(() => {
    town = closed_regular_city()
    cy = town.shop.person
    town.correct(cy, 9, 0)
    stale = town.withdrawing(cy)
    town.correct(cy, -8, 100_000)
    expect cy.send(stale) fails e and e.code == "changed_elsewhere"
    expect town.reporter(cy).waiting == correction(-8, 100_000)
    if each(true, false) { town.withdraw(cy) } else { town.correct(cy, 0, 0) }
    expect town.reporter(cy).waiting is none
    expect town.correct(cy, 0, 0) fails e and e.kind is :invalid
    expect town.deeds()[..4] == [
      "withdrew the correction for Bay Books",
      "reported a correction for Bay Books",
      "reported a correction for Bay Books",
      "closed the count",
    ]
  })
}

test "a correction can't leave less than none, going by the copies that have been confirmed" {
  play(() => {
    town = closed_city()
    (ann, bo) = (town.library.person, town.school.person)
    town.set_sent(bo, school_to_library, true)
    town.confirm(ann, school_to_library, 15)
    town.confirm(town.cora, 3, 2)
    for (person, regular, large_print) in [
      (copy ann, 35, 3),
      (copy bo, 30, 5),
      (copy town.cora, 0, 2),
    ] {
      expect town.reporter(person).held == Holding { regular, large_print }
      expect town.correct(person, -regular - 1, 0) fails e and e.message.contains("less than none")
      expect town.correct(person, 1, -large_print - 1) fails e and e.kind is :invalid
      town.correct(person, -regular, -large_print)
    }
  })
}

test "only its own people correct a partner, and only a coordinator the campaign" {
  play(() => {
    town = closed_regular_city()
    town.correct(town.shop.person, 9, 0)
    town.correct(town.cora, 1, 0)
    for outsider in [copy town.cora, copy town.library.person] {
      expect outsider.send(town.correcting(town.shop.person, 8, 0)) fails e and e.kind is :forbidden
      expect outsider.send(town.withdrawing(town.shop.person)) fails e and e.kind is :forbidden
    }

    expect town.shop.person.send(town.correcting(town.cora, 2, 0)) fails e and e.kind is :forbidden
    expect town.shop.person.send(town.withdrawing(town.cora)) fails e and e.kind is :forbidden
  })
}

test "a set-aside lender sends a late count, which may be 0, and nobody else does" {
  play(() => {
    town = city_without_school()
    bo = town.school.person
    expect town.correct(bo, 110, 0) fails e and e.message.contains("send its late count instead")
    expect town.cora.send(town.counting_late(town.school, 110, 0)) fails e and e.kind is :forbidden
    expect town.shop.person.send(town.counting_late(town.shop, 5, 0)) fails e and e.kind is :invalid
    town.count_late(town.school, 0, 0)
    expect town.reporter(bo).waiting == no_correction
    town.withdraw(bo)
    expect town.deeds()[..2]
      == ["withdrew the late count for Hill School", "sent a late count for Hill School"]
  })
}

test "reopening discards what's waiting, and a page from before that can't bring it back" {
  play(() => {
    town = closed_regular_city()
    stale = town.correcting(town.shop.person, 9, 0)
    town.correct(town.shop.person, 9, 0)
    town.correct(town.cora, 1, 0)
    town.reopen_count()
    expect town.deeds()[..2]
      == ["reopened the count", "discarded the corrections that were waiting"]
    expect town.shop.person.send(stale) fails e and e.message.contains("while the count is closed")
    town.close_count()
    expect town.shop.person.send(stale) fails e and e.message.contains("settled again")
    expect town.reporter(town.shop.person).waiting is none
      and town.reporter(town.cora).waiting is none
  })
}

test "a partner whose only figure is a correction has taken part" {
  play(() => {
    (town, (dev, dev_id)) = (closed_regular_city(), invited("dev", :coordinator))
    cafe_id = add_partner(town.cora, "Dock Cafe")
    seat(dev, dev, cafe_id)
    town.correct(dev, 15, 0)
    dev.send(Server.seats.remove(cafe_id, dev_id))
    cafe = Seen.of(dev.send(Server.partners.one(cafe_id)).partner)
    expect dev.send(Server.partners.remove(cafe)) fails e and e.message.contains("has taken part")
    dev.send(Server.seats.ask(add_partner(town.cora, "Night Market")))
    expect dev.send(Server.seats.applicants()).is_empty()
  })
}

test "a count that took a silent lender to hold nothing takes no corrections" {
  var db = State {}
  details = state.CampaignDetails { title: "Kindred", author: "Octavia E. Butler" }
  db.campaigns.put("read", state.Campaign { details, stage: :closed })
  db.partners.put("shop", state.Partner { details: state.PartnerDetails { name: "Shop" } })
  db.seats.put("cy", state.Seat { partner_id: "shop" })
  outcome = settling.settle([Stake { partner_id: "shop", lent: 10, held: 0 }])
  db.settlements.put("read", Settlement {
    regular: outcome,
    large_print: outcome,
    uncounted: ["shop"],
  })

  cy = backend.fake_user("cy")
  expect reporters(cy, db, "read").is_empty()
  since = Since { campaign_id: "read", revision: 0, round: 1 }
  expect settlement_to_correct(db, access.viewer(db, cy), since, :partner("shop")) fails e
    and e.message.contains("can't be corrected")
}
