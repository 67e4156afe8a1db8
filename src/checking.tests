// A waiting correction needs checking once copies that it may cover are confirmed.
import calls { Seen }
import test_tabs { css }
import server/scenarios { becomes_true }
import ./account { joined }
import ./cities {
  city_eighteen_short, city_with_extras_twice, city_with_five_extra, closed_city,
  closed_regular_city, school_to_campaign, school_to_library, shop_to_library,
}
import ./city { City, seat }
import ./inbox { begin_outage, end_outage, mail_counts, mail_to, mails_to, news_for, quiet_moment }
import ./main { play }
import ./people { id_of, invited }
import ./rounds { Basis }
import ./screens { open_preview, prompts, start_round, warnings }
import ./seats

with scenarios, test_tabs

fn confirm_everything(town: City) {
  for (number, copies) in [(school_to_library, 10), (school_to_library, 8), (shop_to_library, 6)] {
    town.confirm(town.library.person, number, copies)
  }
}

test "the preview warns of copies that were reported short, and then confirmed" {
  play(() => {
    town = city_eighteen_short()
    expect warnings(town).is_empty()
    confirm_everything(town)
    expect warnings(town) == ["The correction for Hill School needs checking"]
  })
}

test "the preview warns of copies that were reported found, and then confirmed" {
  play(() => {
    town = closed_regular_city()
    town.correct(town.library.person, 18, 0)
    town.confirm(town.library.person, school_to_library, 18)
    expect warnings(town) == ["The correction for Central Library needs checking"]
  })
}

test "a coordinator may settle again in spite of a correction that needs checking" {
  play(() => {
    town = city_eighteen_short()
    confirm_everything(town)
    tab = open_preview(town)
    start_round(tab)
    expect town.losses() == [14, 9, 6]
    expect town.trips() == [
      "Central Library brings Hill School 8 regular copies",
      "Bay Books brings Hill School 4 regular copies",
    ]
  })
}

test "a round is refused if its preview didn't warn of a correction that needs checking" {
  play(() => {
    town = city_eighteen_short()
    early = town.settling_again()
    confirm_everything(town)
    preview = town.cora.send(Server.rounds.preview(town.campaign_id, false)) else panic("one waits")
    unwarned = Server.rounds.settle_again(Seen.of(Basis { ..preview.basis, to_check: [] }), false)
    for settling in [early, unwarned] {
      expect town.cora.send(settling) fails e and e.code == "changed_elsewhere"
    }
  })
}

test "a correction that can't cover the confirmed copies doesn't need checking" {
  play(() => {
    town = closed_regular_city()
    (ann, bo, cy) = (town.library.person, town.school.person, town.shop.person)
    match each(0..4) {
      0 => {
        town.correct(cy, 9, 0)
        town.confirm(ann, shop_to_library, 6)
      }
      1 => {
        town.confirm(ann, school_to_library, 15)
        town.correct(bo, -3, 0)
      }
      2 => {
        town.correct(ann, 0, 1)
        town.confirm(ann, school_to_library, 18)
      }
      else => {
        town.correct(ann, -2, 0)
        town.correct(bo, -3, 0)
        town.confirm(ann, shop_to_library, 6)
      }
    }

    expect warnings(town).is_empty()
  })
}

test "a partner is prompted to check its correction, and told why, until it's withdrawn" {
  play(() => {
    town = city_eighteen_short()
    (ann, bo, cy) = (town.library.person, town.school.person, town.shop.person)
    confirm_everything(town)
    expect prompts(bo) == ["Settled", "Check your correction"]
    expect prompts(town.cora) == ["Settled", "Settle again, to take in what's been reported"]
    for other in [copy ann, copy cy] {
      expect prompts(other) == ["Settled"]
      expect not other.open_tab(town.address()).screen().contains("check")
    }

    expect not town.deeds().any(deed => deed.contains("check"))
    tab = bo.open_tab(town.address())
    expect tab.has_text(css(".to-check"), "Copies that Hill School handed over have been confirmed")
    tab.click("Withdraw it")
    expect tab.count(css(".to-check")) == 0 and prompts(bo) == ["Settled"]
    expect town.losses() == [6, 3, 2]
  })
}

test "saving a correction unchanged ends the prompt to check it, and the warning" {
  play(() => {
    town = closed_regular_city()
    tab = town.school.person.open_tab(town.address())
    town.correct(town.school.person, -3, 0)
    town.confirm(town.library.person, school_to_library, 15)
    expect becomes_true(5s, () => tab.count(css(".to-check")) == 1) and warnings(town).size == 1
    tab.click("Save correction")
    expect tab.count(css(".to-check")) == 0 and warnings(town).is_empty()
    expect prompts(town.school.person) == ["Handing over", "1 handover is waiting for you"]
    town.settle_again()
    expect town.losses() == [7, 4, 3]
    expect town.trips() == [
      "Bay Books brings Central Library 7 regular copies",
      "Hill School brings Central Library 1 regular copy",
    ]
  })
}

test "the coordinators check the campaign's own correction" {
  play(() => {
    (town, (dev, _)) = (city_with_extras_twice(), invited("dev", :coordinator))
    expect prompts(dev)[1] == "Check the campaign's correction"
    expect warnings(town) == ["The correction for the campaign needs checking"]
    expect dev.open_tab(town.address())
      .has_text(css(".to-check"), "Copies that the campaign received have been confirmed")
    town.correct(dev, 0, 2)
    expect warnings(town).is_empty()
  })
}

test "every correction card says to confirm arrivals first, and to give the total" {
  play(() => {
    town = closed_regular_city()
    expect each(town.library.person, town.cora)
      .open_tab(town.address())
      .has_text(
        css(".correction"),
        "Confirm any arrivals first. Then give the total found or short since the last round",
      )
  })
}

test "a partner is mailed once to check its correction, and again only if it has saved it since" {
  play(() => {
    town = city_eighteen_short()
    seat(town.cora, joined("di"), town.school.id)
    (since, names) = (quiet_moment(), ["bo", "di", "ann", "cy", "admin"])
    for arrived in [10, 5] {
      town.confirm(town.library.person, school_to_library, arrived)
    }

    town.confirm(town.library.person, shop_to_library, 6)
    expect mail_counts(names, since) == [1, 1, 0, 0, 0]
    expect mail_to("bo", since).lines()[..3] == [
      "In the campaign for Kindred, the correction for Hill School needs checking.",
      "",
      "Copies that it may cover have been confirmed since it was saved, so they may be counted twice. Please change it, withdraw it, or save it again if it's still right.",
    ]

    town.correct(town.school.person, -3, 0)
    town.confirm(town.library.person, school_to_library, 3)
    expect mail_counts(names, since) == [2, 2, 0, 0, 0]
  })
}

test "every coordinator is mailed about the campaign's correction" {
  play(() => {
    (town, _) = (closed_city(), invited("dev", :coordinator))
    town.correct(town.cora, 0, 2)
    since = quiet_moment()
    town.confirm(town.cora, school_to_campaign, 2)
    expect mail_counts(["admin", "dev", "bo"], since) == [1, 1, 0]
    expect mail_to("dev", since).contains("the correction for the campaign needs checking")
  })
}

test "held-up mail is dropped once there's nothing to check, or its reader has left" {
  play(() => {
    (town, since, ending) = (city_eighteen_short(), quiet_moment(), each(0..5))
    bo = town.school.person
    begin_outage()
    confirm_everything(town)
    match ending {
      0 => town.correct(bo, -18, 0)
      1 => town.withdraw(bo)
      2 => town.settle_again()
      3 => bo.send(Server.seats.remove(town.school.id, id_of(town.cora, "bo")))
      else => {}
    }

    end_outage()
    expect mails_to("bo", since).count(it => it.contains("needs checking"))
      == if ending == 4 { 1 } else { 0 }
  })
}

test "a partner is asked to check a correction of extras that the campaign then confirms" {
  play(() => {
    (town, since) = (city_with_five_extra(), quiet_moment())
    town.say_never_arrived(town.cora, 0)
    expect mail_to("cy", since)
      .contains("5 regular copies from Bay Books never arrived at the campaign")
    town.correct(town.shop.person, -5, 0)
    town.confirm(town.cora, 0, 2)
    expect mail_to("cy", since).contains("the correction for Bay Books needs checking")
    expect warnings(town) == ["The correction for Bay Books needs checking"]

    town.settle_again()
    expect town.losses() == [0, 0, 0]
    expect news_for("cy", since) == [
      "These weren't confirmed, and were withdrawn when round 2 began:",
      "3 regular copies to the campaign.",
      "In round 2, Bay Books bears no loss.",
      "Expect 2 regular copies from the campaign.",
    ]
    expect mail_counts(["cy", "ann", "bo"], since) == [3, 0, 0]
  })
}

test "one confirmation has both sides check their corrections, and each ends its own warning" {
  play(() => {
    (town, since) = (closed_regular_city(), quiet_moment())
    ann = town.library.person
    town.correct(town.school.person, -3, 0)
    town.correct(ann, 2, 0)
    town.confirm(ann, school_to_library, 15)
    expect mail_counts(["ann", "bo", "cy"], since) == [1, 1, 0]
    expect warnings(town) == [
      "The correction for Central Library needs checking",
      "The correction for Hill School needs checking",
    ]

    town.correct(ann, 2, 0)
    expect warnings(town) == ["The correction for Hill School needs checking"]
    town.settle_again()
    expect town.losses() == [6, 4, 2]
    expect town.trips() == [
      "Bay Books brings Central Library 6 regular copies",
      "Hill School brings Central Library 1 regular copy",
    ]
  })
}

test "held-up mail about the campaign's correction isn't sent to a former coordinator" {
  play(() => {
    (town, (_, dev_id)) = (city_with_five_extra(), invited("dev", :coordinator))
    since = quiet_moment()
    begin_outage()
    town.correct(town.cora, 5, 0)
    town.confirm(town.cora, 0, 5)
    town.cora.send(Server.people.set_role(dev_id, :member))
    end_outage()
    expect mail_to("admin", since).contains("the correction for the campaign needs checking")
    expect mail_to("dev", since) == ""
  })
}
