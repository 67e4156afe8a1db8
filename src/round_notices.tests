import test_tabs { css }
import server/scenarios
import ./cities {
  city_three_short, city_where_shop_found, city_with_late_count, city_without_school,
  closed_regular_city, school_to_library,
}
import ./city { new_city, new_lender, seat }
import ./handovers
import ./inbox { begin_outage, end_outage, mail_to, mails_to, news_for, quiet_moment }
import ./main { play }
import ./people { id_of, invited }
import ./screens { prompts }
import ./seats

with scenarios

test "a receiver says that the rest never arrived, and can still confirm it" with test_tabs {
  play(() => {
    town = closed_regular_city()
    (ann, bo) = (town.library.person, town.school.person)
    town.set_sent(bo, school_to_library, true)
    town.confirm(ann, school_to_library, 15)
    expect prompts(bo) == ["Handing over"]
    (since, tab) = (quiet_moment(), ann.open_tab(town.address()))
    tab.click("The rest never arrived: Receive 18 regular copies from Hill School")
    expect tab.is_visible("Say that 3 regular copies never arrived?")
    tab.click("They never arrived")
    town.say_never_arrived(ann, school_to_library)
    expect tab.texts(css(".handover .status")) == ["3 of 18 never arrived", "Not sent yet"]
    expect mail_to("bo", since).lines()[..3] == [
      "In the campaign for Kindred, we've been told that 3 regular copies from Hill School never arrived at Central Library.",
      "",
      "Please bring them, or report being short. They can still be confirmed until the next round.",
    ]
    expect mails_to("bo", since).size == 1 and mail_to("cy", since) == ""
    expect town.deeds()[0]
      == "said that 3 regular copies from Hill School never arrived at Central Library"
    expect prompts(bo) == ["Handing over", "1 handover is waiting for you"]

    town.confirm(ann, school_to_library, 3)
    expect bo.open_tab(town.address()).texts(css(".handover .status")) == ["Received"]
    expect town.say_never_arrived(ann, school_to_library) fails e
      and e.message == "Those copies have already been received."
  })
}

test "only someone who may confirm a handover says that it never arrived" {
  play(() => {
    town = closed_regular_city()
    (bo, saying) =
      (town.school.person, Server.handovers.report_never_arrived(town.handover(school_to_library)))
    for outsider in [copy bo, copy town.cora, copy town.shop.person] {
      expect outsider.send(saying) fails e and e.kind is :forbidden
    }

    bo_id = id_of(town.cora, "bo")
    bo.send(Server.seats.remove(town.school.id, bo_id))
    seat(town.cora, bo, town.library.id)
    expect bo.send(saying) fails e and e.kind is :forbidden
  })
}

test "reopening the count forgets that copies never arrived, and drops the mail about it" {
  play(() => {
    town = closed_regular_city()
    since = quiet_moment()
    begin_outage()
    town.say_never_arrived(town.library.person, school_to_library)
    town.reopen_count()
    town.close_count()
    end_outage()
    expect not town.cora.send(Server.handovers.list(town.campaign_id)).items
      .any(it => it.rest_never_arrived)
    expect not mails_to("bo", since).any(it => it.contains("never"))
  })
}

test "after a round, each partner is mailed its new loss and handovers" {
  play(() => {
    (town, since) = (city_where_shop_found(9), quiet_moment())
    town.settle_again()
    expect news_for("ann", since) == [
      "Round 2 withdrew none of your handovers.",
      "In round 2, Central Library goes without 1 regular copy.",
      "Expect 5 regular copies from Bay Books.",
    ]
    expect news_for("bo", since)[2] == "Expect 2 regular copies from Bay Books."
    expect news_for("cy", since)[1..] == [
      "In round 2, Bay Books bears no loss.",
      "Bring 5 regular copies to Central Library.",
      "Bring 2 regular copies to Hill School.",
    ]
  })
}

test "after a round, a partner is told which of its handovers are withdrawn" {
  play(() => {
    town = new_city()
    cafe = new_lender(town.cora, "Dock Cafe", "di")
    town.close_with([(50, 20), (30, 45), (20, 24)])
    town.correct(cafe.person, 15, 0)
    since = quiet_moment()
    town.settle_again()
    expect news_for("bo", since) == [
      "These weren't confirmed, and were withdrawn when round 2 began:",
      "18 regular copies to Central Library.",
      "In round 2, Hill School bears no loss.",
      "Bring 15 regular copies to Central Library.",
    ]
    expect news_for("ann", since)[1..3]
      == ["18 regular copies from Hill School.", "6 regular copies from Bay Books."]
    expect news_for("di", since)[2] == "Bring 15 regular copies to Central Library."
  })
}

test "a round doesn't mail a partner whose loss and unfinished handovers are the same" {
  play(() => {
    town = closed_regular_city()
    town.confirm(town.library.person, school_to_library, 3)
    town.correct(town.shop.person, 1, 0)
    since = quiet_moment()
    town.settle_again()
    expect town.shares(:regular) == [(23, 5), (42, 3), (25, 2)]
    expect mail_to("bo", since) == ""
    expect news_for("cy", since)[3] == "Bring 7 regular copies to Central Library."
  })
}

test "a lender is mailed when it's no longer set aside, and not before" {
  play(() => {
    town = city_without_school()
    town.correct(town.shop.person, 17, 0)
    since = quiet_moment()
    town.settle_again()
    expect mail_to("bo", since) == ""
    town.count_late(town.school, 120, 4)
    town.settle_again()
    expect news_for("bo", since)[1..]
      == ["In round 3, Hill School bears no loss.", "You have nothing to hand over or receive."]
  })
}

test "every coordinator is mailed if what the campaign hands back never arrives" {
  play(() => {
    (town, _) = (city_with_late_count(), invited("dev", :coordinator))
    town.settle_again()
    since = quiet_moment()
    town.say_never_arrived(town.school.person, 1)
    for name in ["admin", "dev"] {
      expect mail_to(name, since).contains("3 large print copies from the campaign never arrived")
    }

    expect mail_to("ann", since) == ""
  })
}

test "mail that's held up over two rounds says what each withdrew, and asks only what's asked now" {
  play(() => {
    (town, since) = (city_three_short(), quiet_moment())
    begin_outage()
    town.say_never_arrived(town.library.person, school_to_library)
    town.settle_again()
    town.correct(town.school.person, 14, 0)
    town.settle_again()
    end_outage()
    mails = Set.of(mails_to("bo", since)).keys()
    expect mails.size == 3 and mails.any(it => it.contains("has since been withdrawn"))
    expect mails.any(it => it.contains("round 2 began:") and it.contains("3 regular copies to"))
    expect mails.count(it => it.contains("Bring 9 regular copies to Central Library.")) == 2
    expect not mails.any(it => it.contains("Bring 1 regular"))
  })
}
