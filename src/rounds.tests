// Settling again, with figures that were worked out by hand. round_notices.tests has the mail about
// a round, and statements.tests what every partner reads.
import test_tabs { css }
import server/scenarios { becomes_true, wait }
import ./cities {
  city_three_short, city_to_cut, city_where_shop_found, city_with_cafe, city_with_late_count,
  city_without_school, closed_regular_city, confirm_after_cafe, school_to_library, shop_to_library,
}
import ./city { new_city, seat }
import ./main { play }
import ./partners
import ./people { invited }
import ./screens { open_preview, prompts, start_round, table_rows }
import ./seats

with scenarios

test "copies that turn up after the campaign is settled are shared out again" {
  play(() => {
    town = city_where_shop_found(9)
    expect town.is_settled()
    expect town.library.person.send(Server.rounds.preview(town.campaign_id, false)) is none
    settling = town.settling_again()
    expect town.shop.person.send(settling) fails e and e.kind is :forbidden
    town.cora.send(settling)
    expect town.shares(:regular) == [(44, 1), (27, 1), (27, 0)]
    expect town.trips() == [
      "Bay Books brings Central Library 5 regular copies",
      "Bay Books brings Hill School 2 regular copies",
    ]
    expect town.deeds()[0] == "settled again, and round 2 took in 1 correction"
    town.confirm(town.library.person, 0, 5)
    expect not town.is_settled()
    town.confirm(town.school.person, 1, 2)
    expect town.is_settled()
    expect town.cora.send(settling) fails e and e.message.starts_with("No correction is waiting")
  })
}

test "a round waits for a handover that's marked as sent, until the rest never arrived" {
  play(() => {
    town = city_three_short()
    (ann, left_open) = (town.library.person, town.handover(school_to_library))
    expect town.settle_again() fails e
      and e.message.contains("sent: 18 regular copies from Hill School to Central Library. ")
    ann.send(Server.handovers.report_never_arrived(left_open))
    town.settle_again()
    expect town.shares(:regular) == [(41, 7), (27, 4), (18, 3)]
    expect town.trips() == [
      "Hill School brings Central Library 1 regular copy",
      "Bay Books brings Central Library 1 regular copy",
    ]
    expect ann.send(Server.handovers.confirm(left_open, 1)) fails e
      and e.message.contains("is withdrawn")
    expect town.school.person.send(Server.handovers.set_sent(left_open, false)) fails e
      and e.message.contains("is withdrawn")

    // The old handover's mark doesn't hold up a third round.
    town.correct(ann, 1, 0)
    town.settle_again()
  })
}

test "a new mark doesn't cancel that the rest never arrived" {
  play(() => {
    town = city_three_short()
    seen = town.handover(school_to_library)
    town.library.person.send(Server.handovers.report_never_arrived(seen))
    for is_sent in [false, true] {
      town.school.person.send(Server.handovers.set_sent(seen, is_sent))
    }

    town.settle_again()
    expect town.shares(:regular) == [(41, 7), (27, 4), (18, 3)]
  })
}

test "a late count brings a lender in, and the campaign hands its extras back" {
  play(() => {
    town = city_with_late_count()
    town.settle_again()
    expect town.shares(:regular) == [(185, 16), (110, 9), (28, 2)]
    expect town.shares(:large_print) == [(8, 1), (0, 0), (0, 0)]
    expect town.trips() == [
      "Central Library brings Hill School 1 regular copy",
      "the campaign brings Hill School 3 large print copies",
      "Central Library brings Hill School 1 large print copy",
    ]
    sending = Server.handovers.set_sent(town.handover(1), true)
    expect town.school.person.send(sending) fails e and e.kind is :forbidden
    town.cora.send(sending)
    expect town.confirm(town.cora, 1, 3) fails e and e.kind is :forbidden
    (dev, _) = invited("dev", :coordinator)
    seat(town.cora, dev, town.school.id)
    town.confirm(dev, 1, 2)
    town.confirm(town.school.person, 1, 1)
  })
}

test "a partner that never answered joins in, and the count can no longer be reopened" {
  play(() => {
    (town, _) = city_with_cafe()
    expect town.shares(:regular) == [(20, 0), (45, 0), (24, 0), (15, 0)]
    expect town.trips() == [
      "Bay Books brings the campaign 4 regular copies",
      "Hill School brings Central Library 15 regular copies",
      "Dock Cafe brings Central Library 15 regular copies",
    ]
    expect town.reopen_count() fails e and e.message.contains("settled again")
  })
}

test "the campaign's own copies are corrected, and go back in a third round" {
  play(() => {
    (town, _) = city_with_cafe()
    confirm_after_cafe(town)
    expect town.cora.send(town.correcting(town.library.person, -3, 0)) fails e
      and e.kind is :forbidden
    expect town.correct(town.cora, -5, 0) fails e and e.message.contains("less than none")
    town.correct(town.cora, -2, 0)
    town.correct(town.library.person, -3, 0)
    town.settle_again()
    expect town.shares(:regular)[..3] == [(47, 1), (30, 0), (20, 0)]
    expect town.trips() == ["the campaign brings Central Library 2 regular copies"]
  })
}

test "a correction is cut if its copies have been confirmed since" {
  play(() => {
    town = city_to_cut()
    town.settle_again()
    expect town.shares(:regular)[0] == (10, 0) and town.trips() == [] and town.is_settled()
    expect town.reporter(town.shop.person).held.regular == 0
  })
}

test "losses are worked out afresh, even if that raises one" {
  play(() => {
    town = new_city()
    town.close_with([(60, 55), (60, 55), (20, 19)])
    expect town.shares(:regular) == [(55, 5), (55, 5), (19, 1)] and town.trips() == []
    town.correct(town.library.person, 1, 0)
    town.settle_again()
    expect town.shares(:regular) == [(56, 4), (55, 4), (19, 2)]
    expect town.trips() == ["Bay Books brings Hill School 1 regular copy"]
  })
}

test "a round isn't started from a preview that's out of date" {
  play(() => {
    town = closed_regular_city()
    town.correct(town.shop.person, 9, 0)
    stale = town.settling_again()
    town.correct(town.shop.person, 8, 0)
    deeds = town.deeds()
    expect town.cora.send(stale) fails e and e.code == "changed_elsewhere"
    expect town.deeds() == deeds and town.reporter(town.shop.person).since.round == 1
    town.reopen_count()
    town.close_count()
    expect town.cora.send(Server.rounds.preview(town.campaign_id, false)) is none
    expect town.shares(:regular) == [(20, 6), (45, 3), (24, 2)]
  })
}

test "a confirmation, another's correction or another round puts a preview out of date" {
  play(() => {
    town = closed_regular_city()
    town.correct(town.shop.person, 9, 0)
    stale = town.settling_again()
    match each(0..3) {
      0 => town.confirm(town.library.person, shop_to_library, 1)
      1 => town.correct(town.cora, 1, 0)
      else => {
        town.settle_again()
        town.correct(town.shop.person, 9, 0)
      }
    }

    expect town.cora.send(stale) fails e and e.code == "changed_elsewhere"
  })
}

test "a page from before a round can't report the same copies again" {
  play(() => {
    town = city_without_school()
    (found, late) = (town.correcting(town.shop.person, 9, 0), town.counting_late(town.school, 0, 0))
    _ = town.shop.person.send(found)
    town.settle_again()
    expect town.shop.person.send(found) fails e and e.message.contains("settled again")

    // The school stays set aside until a round takes in its count, which may be 0.
    expect town.shares(:regular) == [(170, 7), (52, 1)]
    expect town.school.person.send(late) fails e and e.message.contains("settled again")
    town.count_late(town.school, 0, 0)
    town.settle_again()
    expect town.shares(:regular) == [(170, 73), (0, 44), (52, 11)]
    expect not town.reporter(town.school.person).is_set_aside
  })
}

test "a partner can come to hold more than one count's limit" {
  play(() => {
    town = new_city()
    town.close_with([(100_000, 100_000), (100_000, 0)])
    town.correct(town.library.person, 100_000, 0)
    town.settle_again()
    expect town.trips() == ["Central Library brings Hill School 100,000 regular copies"]
  })
}

test "a partner whose only figure is a settled correction can't be removed" {
  play(() => {
    (town, cafe) = city_with_cafe()
    page = town.cora.send(Server.partners.one(cafe.id))
    town.cora.send(Server.seats.remove(cafe.id, page.people[0].id))
    expect town.cora.send(Server.partners.remove(Seen.of(page.partner))) fails e
      and e.message.contains("has taken part")
  })
}

test "a coordinator is prompted, previews the round and starts it" with test_tabs {
  play(() => {
    town = city_where_shop_found(9)
    expect prompts(town.cora) == ["Settled", "Settle again, to take in what's been reported"]
    expect prompts(town.library.person) == ["Settled"]
    ann = town.library.person.open_tab("{town.address()}?tab=next_round")
    expect not ann.is_visible("Next round") and not ann.screen().contains("9 ")
    tab = town.cora.open_tab(town.address())
    expect tab.is_visible("1 correction is waiting")
    tab.click("Preview the next round")
    expect tab.texts(css(".taken li")) == ["Bay Books: 9 regular copies found"]
    expect table_rows(tab, ".settled.regular") == [
      "Bay Books | 20 | 0.40 | 0 | 20 | 24 | +9 | 27 | Gives 7",
      "Central Library | 50 | 1.00 | 1 | 49 | 20 | 0 | 44 | Receives 5",
      "Hill School | 30 | 0.60 | 1 | 29 | 45 | 0 | 27 | Receives 2",
    ]
    expect tab.count(css(".withdrawn")) == 0
      and table_rows(tab, ".records") == [
        "Bay Books | Central Library | Regular print | 5",
        "Bay Books | Hill School | Regular print | 2",
      ]
    start_round(tab)
    expect tab.is_visible("Round 2") and not tab.is_visible("Next round")
    expect prompts(town.cora) == ["Handing over"]
    expect becomes_true(
      15s,
      () => ann.texts(css(".handover h3")) == ["Receive 5 regular copies from Bay Books"],
    )
  })
}

test "the preview says what it would withdraw, and what it's waiting for" with test_tabs {
  play(() => {
    town = city_three_short()
    tab = open_preview(town)
    expect tab.is_disabled("Settle again")
    expect tab.has_text(css(".next-round .alert"), "from Hill School to Central Library")
    expect table_rows(tab, ".withdrawn")
      == ["Hill School | Central Library | Regular print | 18 | 15 | 3 | Rest withdrawn"]
    town.confirm(town.library.person, school_to_library, 3)
    expect becomes_true(15s, () => not tab.is_disabled("Settle again"))
  })
}

test "a coordinator is stopped if a correction changes while the preview is open" with test_tabs {
  play(() => {
    town = city_where_shop_found(9)
    tab = open_preview(town)
    tab.click("Settle again")
    town.correct(town.shop.person, 8, 0)
    wait(5s)
    tab.click("Start the round")
    expect tab.has_text(css("body"), "has changed since") and town.is_settled()
    expect tab.texts(css(".taken li")) == ["Bay Books: 8 regular copies found"]
  })
}

test "a coordinator who speaks for the receiver both sends and confirms what the campaign hands back"
    with test_tabs {
  play(() => {
    (town, (dev, _)) = (city_with_late_count(), invited("dev", :coordinator))
    seat(town.cora, dev, town.school.id)
    town.settle_again()
    town.correct(town.shop.person, 1, 0)
    expect prompts(town.cora)[1..]
      == ["1 handover is waiting for you", "Settle again, to take in what's been reported"]
    tab = dev.open_tab(town.address())
    title = "Bring 3 large print copies to Hill School, from the campaign"
    tab.click("Mark as sent: {title}")
    tab.click("Confirm receipt: {title}")
    tab.click("Confirm")
    expect town.handover(1).value.received == 3
  })
}

test "what was typed before a round isn't left in the form after it" with test_tabs {
  play(() => {
    town = city_where_shop_found(9)
    tab = town.shop.person.open_tab(town.address())
    expect tab.value("Regular print") == "9"
    tab.type("Regular print", "10")
    town.settle_again()
    expect becomes_true(15s, () => tab.is_visible("Round 2"))
    expect tab.value("Regular print") == "0"
    expect tab.has_text(css(".correction"), "it holds 27 regular copies")
  })
}
