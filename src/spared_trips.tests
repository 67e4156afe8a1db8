// Rounds that spare trips for one copy.
import calls { Seen }
import test_tabs { BrowserTab, css }
import server/scenarios { becomes_true, wait }
import ./cities { city_where_shop_found, city_with_trip_to_spare, city_with_two_trips_to_spare }
import ./city { new_city }
import ./handovers
import ./inbox { mail_to, news_for, quiet_moment }
import ./main { play }
import ./rounds
import ./screens { losses_shown, open_preview, open_settlement, start_round, table_rows }

with scenarios

test "with its only trip spared, a round is settled at once, and mails just the library" {
  play(() => {
    (town, since) = (city_with_trip_to_spare(), quiet_moment())
    town.settle_again(spares_trips: true)
    expect town.shares(:regular) == [(56, 4), (55, 5), (19, 1)]
    expect town.trips() == [] and town.is_settled()
    expect town.deeds()[0] == "settled again, and round 2 took in 1 correction and spared 1 trip"
    expect news_for("ann", since)[1..] == [
      "In round 2, Central Library goes without 4 regular copies.",
      "You have nothing to hand over or receive.",
    ]
    expect mail_to("bo", since) == "" and mail_to("cy", since) == ""
  })
}

test "sparing leaves a bigger handover, and the round is settled once that's confirmed" {
  play(() => {
    (town, since) = (city_where_shop_found(3), quiet_moment())
    town.settle_again(spares_trips: true)
    expect town.shares(:regular) == [(44, 4), (27, 3), (21, 1)]
    expect town.trips() == ["Bay Books brings Central Library 2 regular copies"]
    expect news_for("ann", since)[1..] == [
      "In round 2, Central Library goes without 4 regular copies.",
      "Expect 2 regular copies from Bay Books.",
    ]
    expect news_for("cy", since)[1..] == [
      "In round 2, Bay Books goes without 1 regular copy.",
      "Bring 2 regular copies to Central Library.",
    ]
    expect mail_to("bo", since) == "" and not town.is_settled()
    town.confirm(town.library.person, 0, 2)
    expect town.is_settled()
  })
}

test "with no trip to spare, a ticked round and its history are as usual" {
  play(() => {
    town = city_where_shop_found(9)
    town.settle_again(spares_trips: true)
    expect town.shares(:regular) == [(44, 1), (27, 1), (27, 0)]
    expect town.trips() == [
      "Bay Books brings Central Library 5 regular copies",
      "Bay Books brings Hill School 2 regular copies",
    ]
    expect town.deeds()[0] == "settled again, and round 2 took in 1 correction"
  })
}

test "each edition's trips are spared" {
  play(() => {
    town = city_with_two_trips_to_spare()
    town.settle_again(spares_trips: true)
    expect town.shares(:regular) == [(56, 4), (55, 5), (19, 1)]
    expect town.shares(:large_print) == [(6, 0), (3, 1)] and town.trips() == []
    expect town.deeds()[0] == "settled again, and round 2 took in 2 corrections and spared 2 trips"
  })
}

test "a trip that closing the count asked for is withdrawn, and then spared" {
  play(() => {
    town = new_city()
    town.lend(town.library, 60, 2)
    town.lend(town.school, 60, 0)
    town.lend(town.shop, 20, 0)
    town.open_count()
    town.count(town.library, 56, 1)
    town.count(town.school, 55, 0)
    town.count(town.shop, 19, 0)
    town.close_count()
    expect town.shares(:regular) == [(56, 4), (55, 4), (19, 2)]
    expect town.trips() == ["Bay Books brings Hill School 1 regular copy"]
    town.correct(town.library.person, 0, 1)
    (first_trip, since) = (town.handover(0), quiet_moment())
    town.settle_again(spares_trips: true)
    expect town.shares(:regular) == [(56, 4), (55, 5), (19, 1)] and town.trips() == []
    expect news_for("cy", since) == [
      "These weren't confirmed, and were withdrawn when round 2 began:",
      "1 regular copy to Hill School.",
      "In round 2, Bay Books goes without 1 regular copy.",
      "You have nothing to hand over or receive.",
    ]
    expect news_for("bo", since)[1..3] == [
      "1 regular copy from Bay Books.",
      "In round 2, Hill School goes without 5 regular copies.",
    ]
    records = town.cora.send(Server.handovers.of_round(town.campaign_id, 1))
    expect records.map(it => (it.handover.copies, it.handover.received, it.withdrawn))
      == [(1, 0, 1)]
    expect town.school.person.send(Server.handovers.confirm(first_trip, 1)) fails e
      and e.message.contains("is withdrawn")
  })
}

test "a spared trip has no number by which to mark or confirm it" {
  play(() => {
    town = city_with_trip_to_spare()
    usual = town.cora.send(Server.rounds.preview(town.campaign_id, false)) else panic("one waits")
    trip = Seen.of(usual.handovers[0].handover)
    town.settle_again(spares_trips: true)
    expect town.shop.person.send(Server.handovers.set_sent(trip, true)) fails e
      and e.kind is :not_found
    expect town.school.person.send(Server.handovers.confirm(trip, 1)) fails e
      and e.kind is :not_found
  })
}

const shop_kept_one = "Bay Books kept 1 regular copy that Hill School would have had."

fn spared(tab: BrowserTab) -> List<Text> { tab.texts(css(".spared li")) }

test "every partner can read who kept a spared copy, which isn't among the handovers"
    with test_tabs {
  play(() => {
    town = city_with_trip_to_spare()
    town.settle_again(spares_trips: true)
    for lender in [copy town.library, copy town.school, copy town.shop] {
      tab = lender.person.open_tab(town.address())
      expect tab.is_visible("No copies need to change hands, so this campaign is settled.")
      tab.click("Settlement")
      expect spared(tab) == [shop_kept_one]
      expect table_rows(tab, ".regular") == [
        "Bay Books | 20 | 1.43 | 1 | 19 | 19 | 0 | 19 | Nothing",
        "Central Library | 60 | 4.29 | 4 | 56 | 55 | +1 | 56 | Nothing",
        "Hill School | 60 | 4.29 | 5 | 55 | 55 | 0 | 55 | Nothing",
      ]
      tab.click("How the losses are shared")
      expect tab.has_text(css(".method"), "Where a trip is spared")
    }
  })
}

test "both spreadsheets give the round after sparing" with test_tabs {
  play(() => {
    town = city_where_shop_found(3)
    town.settle_again(spares_trips: true)
    tab = open_settlement(town, town.school.person)
    tab.click("Download as a spreadsheet")
    tab.click("Download every round's handovers")
    expect tab.downloads()[0].text().lines()[1..] == [
      "Regular print,Bay Books,20,1,19,24,3,21",
      "Regular print,Central Library,50,4,46,20,0,44",
      "Regular print,Hill School,30,3,27,45,0,27",
    ]
    expect tab.downloads()[1].text().lines()[3..]
      == ["2,Regular print,Bay Books,Central Library,2,0,0"]
  })
}

test "nobody is owed a spared copy, and the round that spared it still says so" with test_tabs {
  play(() => {
    town = city_with_trip_to_spare()
    town.settle_again(spares_trips: true)
    town.correct(town.library.person, 2, 0)
    town.settle_again()
    expect town.trips() == ["Central Library brings Hill School 2 regular copies"]
    tab = open_settlement(town, town.shop.person)
    expect losses_shown(tab) == ["4", "3", "1"] and spared(tab) == []
    tab.click("Earlier rounds")
    expect losses_shown(tab) == ["4", "5", "1"] and spared(tab) == [shop_kept_one]
    expect tab.has_text(css(".records"), "There are none.")
  })
}

const box = "Spare trips for one copy"

fn summary(tab: BrowserTab) -> Text { tab.texts(css(".sparing p")).join("") }

test "the preview follows the box for sparing trips, which starts unticked for each round"
    with test_tabs {
  play(() => {
    town = city_with_trip_to_spare()
    tab = open_preview(town)
    expect not tab.is_checked(box) and summary(tab) == "" and losses_shown(tab) == ["4", "4", "2"]
    expect table_rows(tab, ".records") == ["Bay Books | Hill School | Regular print | 1"]
    tab.click(box)
    expect summary(tab) == "1 trip is spared." and losses_shown(tab) == ["4", "5", "1"]
    expect tab.has_text(css(".records"), "There are none.") and spared(tab) == [shop_kept_one]
    start_round(tab)
    expect town.shares(:regular) == [(56, 4), (55, 5), (19, 1)] and town.is_settled()

    town.correct(town.library.person, 2, 0)
    wait(5s)
    tab.click("Preview the next round")
    expect not tab.is_checked(box) and losses_shown(tab) == ["4", "3", "1"]
    start_round(tab)
    expect town.trips() == ["Central Library brings Hill School 2 regular copies"]
  })
}

test "ticking the box for sparing trips and then unticking it leaves no trace" with test_tabs {
  play(() => {
    town = city_with_trip_to_spare()
    tab = open_preview(town)
    tab.click(box)
    tab.click(box)
    expect summary(tab) == "" and losses_shown(tab) == ["4", "4", "2"]
    start_round(tab)
    expect town.trips() == ["Bay Books brings Hill School 1 regular copy"]
    tab.click("Settlement")
    tab.click("How the losses are shared")
    expect losses_shown(tab) == ["4", "4", "2"] and not tab.screen().lower_ascii().contains("spar")
    expect town.deeds()[0] == "settled again, and round 2 took in 1 correction"
  })
}

test "a ticked preview says how many trips are spared, even if that's none" with test_tabs {
  play(() => {
    town = city_where_shop_found(3)
    tab = open_preview(town)
    expect losses_shown(tab) == ["4", "2", "2"]
    expect table_rows(tab, ".records") == [
      "Bay Books | Central Library | Regular print | 2",
      "Bay Books | Hill School | Regular print | 1",
    ]
    tab.click(box)
    expect summary(tab) == "1 trip is spared." and losses_shown(tab) == ["4", "3", "1"]
    expect table_rows(tab, ".records") == ["Bay Books | Central Library | Regular print | 2"]

    town.correct(town.shop.person, 9, 0)
    expect becomes_true(15s, () => summary(tab) == "No trips are spared.")
    expect losses_shown(tab) == ["1", "1", "0"] and spared(tab) == []
    expect table_rows(tab, ".records") == [
      "Bay Books | Central Library | Regular print | 5",
      "Bay Books | Hill School | Regular print | 2",
    ]
  })
}

test "the preview counts both editions' spared trips" with test_tabs {
  play(() => {
    tab = open_preview(city_with_two_trips_to_spare())
    expect table_rows(tab, ".records") == [
      "Bay Books | Hill School | Regular print | 1",
      "Central Library | Hill School | Large print | 1",
    ]
    expect tab.texts(css(".settled.large_print td:nth-child(4)")) == ["1", "0"]
    tab.click(box)
    expect summary(tab) == "2 trips are spared."
      and tab.has_text(css(".records"), "There are none.")
    expect spared(tab)
      == [shop_kept_one, "Central Library kept 1 large print copy that Hill School would have had."]
  })
}

test "the preview says why a trip for one copy stays" with test_tabs {
  play(() => {
    town = new_city()
    town.close_with([(10, 10), (10, 9), (10, 10)])
    town.correct(town.library.person, 1, 0)
    tab = open_preview(town)
    tab.click(box)
    expect summary(tab)
      == "No trips are spared. 1 trip for one copy stays, or someone would end up a whole copy or more from their exact share."
    start_round(tab)
    expect town.trips() == ["Central Library brings Hill School 1 regular copy"]
  })
}

test "a round can't be started until the preview has caught up with the box" with test_tabs {
  play(() => {
    tab = open_preview(city_with_trip_to_spare())
    tab.set_network(:offline)
    tab.click(box)
    expect tab.is_disabled("Settle again") and summary(tab).starts_with("Working out")
    tab.set_network(:ok)
    expect becomes_true(1m, () => not tab.is_disabled("Settle again"))
    expect losses_shown(tab) == ["4", "5", "1"]
  })
}

test "a ticked round isn't started if a correction changes while it's being confirmed"
    with test_tabs {
  play(() => {
    town = city_where_shop_found(3)
    tab = open_preview(town)
    tab.click(box)
    tab.click("Settle again")
    town.correct(town.shop.person, 9, 0)
    wait(each(0s, 5s))
    tab.click("Start the round")
    expect town.reporter(town.shop.person).since.round == 1
    expect becomes_true(15s, () => summary(tab) == "No trips are spared.")
  })
}

test "a tick doesn't carry over to a round that was reached from another screen" with test_tabs {
  play(() => {
    town = city_with_trip_to_spare()
    tab = open_preview(town)
    tab.click(box)
    way_back = each(0..3)
    if way_back == 2 { tab.click("Partners") }
    tab.set_network(:offline)
    town.settle_again()
    town.correct(town.library.person, 2, 0)
    tab.set_network(:ok)
    if way_back == 1 { tab.reload() }
    if way_back == 2 { tab.back() }
    expect becomes_true(1m, () => tab.is_visible("A preview of round 3"))
    expect not tab.is_checked(box)
  })
}

test "closing the count has no box for sparing trips, and spares none" with test_tabs {
  play(() => {
    town = new_city()
    for lender in [copy town.library, copy town.school] { town.lend(lender, 10, 0) }
    town.open_count()
    town.count(town.library, 10, 0)
    town.count(town.school, 9, 0)
    tab = open_settlement(town, town.cora)
    expect tab.count(css("input[type=checkbox]")) == 0
    tab.click("Overview")
    tab.click("Close the count")
    expect tab.count(css("input[type=checkbox]")) == 0
    tab.click("Close and settle")
    expect town.trips() == ["Central Library brings Hill School 1 regular copy"]
  })
}
