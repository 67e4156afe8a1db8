// The figures here were worked out by hand.
import test_tabs { css }
import server/backend
import server/scenarios { becomes_true }
import ../share/copies { Copies }
import ./cities {
  city_three_short, city_to_cut, city_with_cafe, city_with_five_extra, city_with_late_count,
  city_without_school, closed_city, confirm_after_cafe, counted_city,
}
import ./city { new_city, new_lender, pass_deadline }
import ./handovers
import ./main { play }
import ./screens { offers_reopening, open_settlement, table_rows }
import ./settling { Handover, Outcome, Share, Stake }

with scenarios

test "closing the count shows every partner how each edition was settled" with test_tabs {
  play(() => {
    town = counted_city()
    tab = open_settlement(town, town.shop.person)
    expect not tab.is_visible("Settlement")
    cora = town.cora.open_tab(town.address())
    cora.click("Close the count")
    cora.click("Close and settle")
    expect becomes_true(15s, () => tab.is_visible("Settlement"))

    expect tab.texts(css(".verdict")) == [
      "11 copies are missing, so each lender goes without about 11% of what it lent.",
      "Nothing is missing, and 2 extra copies go to the campaign.",
    ]
    expect table_rows(tab, ".regular") == [
      "Bay Books | 20 | 2.20 | 2 | 18 | 24 | Gives 6",
      "Central Library | 50 | 5.50 | 6 | 44 | 20 | Receives 24",
      "Hill School | 30 | 3.30 | 3 | 27 | 45 | Gives 18",
    ]
    expect table_rows(tab, ".large_print") == [
      "Bay Books | 2 | 2 | 2 | Nothing",
      "Central Library | 8 | 8 | 3 | Receives 5",
      "Hill School | 0 | 0 | 7 | Gives 7",
    ]
    expect tab.texts(css(".own")) == ["Bay Books", "Bay Books"]
  })
}

test "the shelves are drawn to scale" with test_tabs {
  play(() => {
    town = closed_city()
    tab = open_settlement(town, town.shop.person)
    expect tab.texts(css(".regular figcaption span"))
      == ["100 lent", "89 came back", "11 missing", "Each spine is about 2 copies"]
    expect tab.count(css(".regular .shelf .back")) == 45
      and tab.count(css(".regular .shelf .missing")) == 6
    expect tab.texts(css(".large_print figcaption span")) == ["10 lent", "10 came back", "2 extra"]
    expect tab.count(css(".large_print .shelf .back")) == 10
      and tab.count(css(".large_print .shelf .extra")) == 2
    expect tab.count(css(".shelf span")) == 63
  })
}

test "the settlement can be downloaded" with test_tabs {
  play(() => {
    town = closed_city()
    tab = open_settlement(town, town.shop.person)
    tab.click("Download as a spreadsheet")
    expect tab.downloads()[0].name == "Kindred settlement.csv"
    expect tab.downloads()[0].text().lines()[1..] == [
      "Regular print,Bay Books,20,2,18,24",
      "Regular print,Central Library,50,6,44,20",
      "Regular print,Hill School,30,3,27,45",
      "Large print,Bay Books,2,0,2,2",
      "Large print,Central Library,8,0,8,3",
      "Large print,Hill School,0,0,0,7",
    ]
  })
}

test "the spreadsheet doesn't say that a silent lender counted none" with test_tabs {
  play(() => {
    town = new_city()
    town.lend(town.library, 30, 0)
    town.lend(town.shop, 10, 2)
    town.open_count()
    town.count(town.library, 0, 0)
    pass_deadline()
    town.close_count()
    tab = open_settlement(town, town.shop.person)
    tab.click("Download as a spreadsheet")
    expect tab.downloads()[0].text().lines()[1..] == [
      "Regular print,Bay Books,10,,,Not reported,10",
      "Regular print,Central Library,30,30,0,0,",
      "Large print,Bay Books,2,,,Not reported,2",
    ]
  })
}

test "only a coordinator gets a preview of the settlement" with test_tabs {
  play(() => {
    town = counted_city()
    expect town.shop.person.send(Server.statements.statement(town.campaign_id)) is none
    tab = town.cora.open_tab(town.address())
    tab.click("Settlement")
    expect tab.has_text(css(".alert"), "This is a preview")
    expect table_rows(tab, ".regular")[1]
      == "Central Library | 50 | 5.50 | 6 | 44 | 20 | Receives 24"
  })
}

test "a silent lender is waited for until the deadline, and then set aside" with test_tabs {
  play(() => {
    town = new_city()
    town.lend(town.library, 30, 0)
    town.lend(town.shop, 10, 0)
    town.open_count()
    town.count(town.library, 32, 0)
    tab = town.cora.open_tab(town.address())
    expect tab.is_disabled("Close the count")
    expect town.close_count() fails e and e.message.contains("have until the deadline")

    tab.close()
    pass_deadline()
    later = town.cora.open_tab(town.address())
    later.click("Close the count")
    expect later.has_text(css("dialog"), "Bay Books will be set aside")
    later.click("Close and settle")
    later.click("Settlement")
    expect later.has_text(css(".alert"), "There's no count from Bay Books")
    expect table_rows(later, ".regular") == [
      "Bay Books | 10 | — | Not reported | Set aside",
      "Central Library | 30 | 30 | 32 | Gives 2",
    ]
    expect later.texts(css(".large_print .verdict")) == ["No copies were lent."]
  })
}

test "copies that turn up at a partner that lent none are counted" with test_tabs {
  play(() => {
    town = counted_city()
    town.count(new_lender(town.cora, "Dock Cafe", "di"), 11, 0)
    expect town.cora.open_tab(town.address()).is_visible("3 of 3 lenders have counted")
    town.close_count()
    tab = open_settlement(town, town.cora)
    expect tab.texts(css(".regular .verdict")) == ["Every copy came back."]
    expect table_rows(tab, ".regular")[2] == "Dock Cafe | 0 | 0 | 11 | Gives 11"
    expect table_rows(tab, ".large_print").size == 3
  })
}

test "the count isn't closed on figures that the coordinator hasn't seen, or by a partner" {
  play(() => {
    town = counted_city()
    stale = town.closing_count()
    town.count(town.shop, 4, 2)
    expect town.cora.send(stale) fails e and e.code == "changed_elsewhere"
    expect town.shop.person.send(town.closing_count()) fails e and e.kind is :forbidden
  })
}

test "a closed count is fixed until the coordinator reopens it" with test_tabs {
  play(() => {
    town = closed_city()
    expect town.count(town.shop, 35, 2) fails e
      and e.message.starts_with("The count has been closed")
    expect town.close_count() fails e and e.message == "The count isn't open."
    expect town.open_count() fails e and e.message == "The count has been closed."

    tab = open_settlement(town, town.cora)
    tab.click("Campaign options")
    tab.click("Reopen the count")
    tab.type("Counts are due by", "2027-03-09T12:00")
    tab.click("Reopen")
    expect town.shop.person.send(Server.statements.statement(town.campaign_id)) is none
    town.count(town.shop, 35, 2)
    town.close_count()
    expect becomes_true(15s, () => tab.is_visible("Every copy came back."))
  })
}

test "a count that an earlier release closed over a silent lender is shown as it was" {
  var db = State {}
  for name in ["Library", "Shop"] {
    db.partners.put(name, state.Partner { details: state.PartnerDetails { name } })
  }

  db.seats.put("cy", state.Seat { partner_id: "Shop" })
  db.loans.put(("read", "Shop"), state.Loan { lent: Copies { regular: 10, large_print: 0 } })
  regular = Outcome {
    shares: [
      Share { stake: Stake { partner_id: "Library", lent: 30, held: 32 }, loss: 6 },
      Share { stake: Stake { partner_id: "Shop", lent: 10, held: 0 }, loss: 2 },
    ],
    handovers: [Handover { giver_id: "Library", receiver: :partner("Shop"), copies: 8 }],
  }

  large_print = settling.settle(regular.shares.map(it => Stake { ..it.stake, lent: 0, held: 0 }))
  db.settlements.put("read", Settlement { regular, large_print, uncounted: ["Shop"] })
  shown = statement(backend.fake_user("cy"), db, "read") else panic("it's closed")
  expect shown.taken_as_empty == ["Shop"] and shown.set_aside.is_empty()
  expect shown.editions[0].lines.map(it => (it.partner.name, it.lent, it.held, it.loss))
    == [("Library", 30, some(32), some(6)), ("Shop", 10, none, some(2))]
  expect shown.editions[0].lines.map(it => it.reported.counted) == [some(32), none]
}

test "the page and the spreadsheet give the latest round, with all corrections so far"
    with test_tabs {
  play(() => {
    (town, _) = city_with_cafe()
    expect not offers_reopening(town)
    confirm_after_cafe(town)
    town.correct(town.cora, -2, 0)
    town.correct(town.library.person, -3, 0)
    town.settle_again()
    tab = town.shop.person.open_tab(town.address())
    expect tab.texts(css(".round h2")) == ["Round 3"]
    expect table_rows(tab) == ["The campaign | Central Library | Regular print | 2 | Not sent yet"]
    tab.click("Settlement")
    expect tab.texts(css(".taken li"))
      == ["Central Library: 3 regular copies short", "The campaign: 2 regular copies short"]
    expect tab.texts(css(".regular figcaption span"))[..3]
      == ["100 lent", "99 came back", "1 missing"]
    expect tab.texts(css(".regular th"))[5..] == ["Counted", "Corrections", "Held", "To settle"]
    expect table_rows(tab, ".regular") == [
      "Bay Books | 20 | 0.20 | 0 | 20 | 24 | 0 | 20 | Nothing",
      "Central Library | 50 | 0.50 | 1 | 49 | 20 | -3 | 47 | Receives 2",
      "Dock Cafe | 0 | 0.00 | 0 | 0 | — | +15 | 0 | Nothing",
      "Hill School | 30 | 0.30 | 0 | 30 | 45 | 0 | 30 | Nothing",
      "The campaign | 0 | 0.00 | 0 | 0 | — | -2 | 2 | Gives 2",
    ]
    tab.click("Download as a spreadsheet")
    expect tab.downloads()[0].text().lines() == [
      "Edition,Partner,Lent,Goes without,Gets back,Counted,Corrections,Held in round 3",
      "Regular print,Bay Books,20,0,20,24,0,20",
      `Regular print,Central Library,50,1,49,20,"-3","47"`,
      "Regular print,Dock Cafe,0,0,0,,15,0",
      "Regular print,Hill School,30,0,30,45,0,30",
      `Regular print,The campaign,0,0,0,,"-2","2"`,
    ]
  })
}

test "a late count is shown as a count" with test_tabs {
  play(() => {
    town = city_with_late_count()
    town.settle_again()
    tab = open_settlement(town, town.school.person)
    expect tab.texts(css(".taken li"))
      == ["Hill School: a late count of 110 regular copies and 0 in large print"]
    expect table_rows(tab, ".regular")[2]
      == "Hill School | 120 | 9.26 | 9 | 111 | 110 | 0 | 110 | Receives 1"
    expect tab.has_text(css(".large_print .verdict"), "1 copy is missing")
    expect not tab.screen().contains("aside")
  })
}

test "a correction that was cut is shown as reported, and as taken" with test_tabs {
  play(() => {
    town = city_to_cut()
    town.settle_again()
    tab = open_settlement(town, town.shop.person)
    expect tab.texts(css(".taken li")) == [
      "Bay Books: 2 regular copies short, which would have left less than none, and so is cut to no change",
    ]
    expect table_rows(tab, ".regular")[0] == "Bay Books | 0 | 0 | 6 | 0 | 0 | Nothing"
  })
}

test "a lender that's still silent stays set aside, and the campaign keeps the extras"
    with test_tabs {
  play(() => {
    town = city_without_school()
    town.confirm(town.cora, 1, 2)
    town.correct(town.shop.person, 1, 0)
    town.settle_again()
    tab = open_settlement(town, town.school.person)
    expect tab.texts(css(".large_print .verdict")) == [
      "The partners that counted lent 8 and hold 9, and the campaign holds 2, so 3 extra copies go to the campaign, and may belong to Hill School.",
    ]
    expect table_rows(tab, ".large_print")[2..] == [
      "Hill School | 4 | — | — | — | Not reported | Set aside",
      "The campaign | 0 | 3 | — | 0 | 2 | Receives 1",
    ]
  })
}

test "earlier rounds stay readable, with what was planned, confirmed and withdrawn" with test_tabs {
  play(() => {
    town = city_three_short()
    tab = town.shop.person.open_tab(town.address())
    expect not tab.is_visible("Earlier rounds")
    first = town.cora.send(Server.statements.statement(town.campaign_id))
    town.say_never_arrived(town.library.person, 0)
    town.settle_again()
    town.correct(town.library.person, 2, 0)
    town.settle_again()
    expect town.cora.send(Server.statements.of_round(town.campaign_id, 1)) == first
    for round in [0, 4] {
      expect town.cora.send(Server.handovers.of_round(town.campaign_id, round)) fails e
        and e.kind is :not_found
    }

    tab.reload()
    tab.click("Earlier rounds")
    expect tab.texts(css(".taken li")) == ["Hill School: 3 regular copies short"]
    expect table_rows(tab, ".records") == [
      "Bay Books | Central Library | Regular print | 1 | 0 | 1 | Withdrawn",
      "Hill School | Central Library | Regular print | 1 | 0 | 1 | Withdrawn",
    ]
    tab.type("Round", "Round 1")
    expect table_rows(tab, ".records") == [
      "Bay Books | Central Library | Regular print | 6 | 6 | 0 | Received",
      "Hill School | Central Library | Regular print | 18 | 15 | 3 | Rest withdrawn",
    ]
    expect table_rows(tab, ".settled.regular") == [
      "Bay Books | 20 | 2.20 | 2 | 18 | 24 | Gives 6",
      "Central Library | 50 | 5.50 | 6 | 44 | 20 | Receives 24",
      "Hill School | 30 | 3.30 | 3 | 27 | 45 | Gives 18",
    ]

    tab.click("Settlement")
    tab.click("Download every round's handovers")
    expect tab.downloads()[0].name == "Kindred handovers.csv"
    expect tab.downloads()[0].text().lines() == [
      "Round,Edition,From,To,Planned,Confirmed,Withdrawn",
      "1,Regular print,Hill School,Central Library,18,15,3",
      "1,Regular print,Bay Books,Central Library,6,6,0",
      "2,Regular print,Hill School,Central Library,1,0,1",
      "2,Regular print,Bay Books,Central Library,1,0,1",
      "3,Regular print,Hill School,Central Library,1,0,0",
    ]
  })
}

test "the campaign is named on its card, in the tables and in both spreadsheets" with test_tabs {
  play(() => {
    town = city_with_five_extra()
    town.say_never_arrived(town.cora, 0)
    town.correct(town.shop.person, -5, 0)
    town.confirm(town.cora, 0, 2)
    town.settle_again()
    tab = town.cora.open_tab(town.address())
    expect tab.texts(css(".handover h3"))
      == ["Bring 2 regular copies to Bay Books, from the campaign"]
    expect table_rows(tab) == ["The campaign | Bay Books | Regular print | 2 | Not sent yet"]

    tab.click("Settlement")
    tab.click("Download as a spreadsheet")
    tab.click("Download every round's handovers")
    expect tab.downloads()[0].text().lines().last() == "Regular print,The campaign,0,0,0,,0,2"
    expect tab.downloads()[1].text().lines()[1..] == [
      "1,Regular print,Bay Books,the campaign,5,2,3",
      "2,Regular print,the campaign,Bay Books,2,0,0",
    ]
  })
}
