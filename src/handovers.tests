import calls { Edit }
import test_tabs { css }
import server/scenarios { anonymous, becomes_true, checkpoint, wait }
import ./account { joined, mailed_code, signed_in }
import ./campaigns { CampaignDetails }
import ./cities {
  city_with_dev_at_shop, closed_city, counted_city, school_to_campaign, school_to_library,
  shop_to_library,
}
import ./city { City, book, new_city, seat }
import ./main { play }
import ./partners { PartnerDetails }
import ./people { id_of, invited }
import ./reset
import ./screens { offers_reopening, table_rows }
import ./seats

with scenarios

test "everyone sees who hands how many to whom, and their own part" with test_tabs {
  play(() => {
    town = closed_city()
    tab = town.school.person.open_tab(town.address())
    expect table_rows(tab) == [
      "Bay Books | Central Library | Regular print | 6 | Not sent yet",
      "Hill School | Central Library | Regular print | 18 | Not sent yet",
      "Hill School | Central Library | Large print | 5 | Not sent yet",
      "Hill School | The campaign | Large print | 2 | Not sent yet",
    ]
    expect tab.texts(css(".handover h3")) == [
      "Bring 18 regular copies to Central Library",
      "Bring 5 large print copies to Central Library",
      "Bring 2 large print copies to the campaign",
    ]
    expect tab.is_visible("0 of 4 handovers complete, with 31 copies still to be received")
    expect town.cora.open_tab(town.address()).texts(css(".handover h3"))
      == ["Receive 2 large print copies from Hill School, for the campaign"]
  })
}

test "a giver is told where to go, and who will confirm" with test_tabs {
  play(() => {
    town = closed_city()
    library = town.cora.send(Server.partners.one(town.library.id)).partner.details
    located = PartnerDetails { ..library, address: "1 High St", contact: "555 0101" }
    _ = town.library.person.send(Server.partners.update(town.library.id, Edit.of(library, located)))
    campaign = town.seen().value.details
    with_drop_off = CampaignDetails { ..campaign, drop_off: "City Hall" }
    _ = town.cora.send(Server.campaigns.update(town.campaign_id, Edit.of(campaign, with_drop_off)))
    tab = town.school.person.open_tab(town.address())
    expect tab.texts(css(".directions"))
      == ["1 High St 555 0101", "1 High St 555 0101", "City Hall"]
    expect tab.texts(css(".handover small"))[1..] == [
      "It's complete once Central Library confirms it.",
      "It's complete once a coordinator from outside your partner confirms it.",
    ]
  })
}

test "a handover is complete only when its receiver has confirmed every copy" with test_tabs {
  play(() => {
    town = closed_city()
    (cy, ann) =
      (town.shop.person.open_tab(town.address()), town.library.person.open_tab(town.address()))
    cy.click("Mark as sent: Bring 6 regular copies to Central Library")
    expect cy.texts(css(".handover .status")) == ["Sent, not yet confirmed"]
    expect cy.is_visible("0 of 4 handovers complete, with 31 copies still to be received")
    expect cy.texts(css(".handover button:not(.ghost, .link, .primary)")) == ["Mark as not sent"]

    button = "Confirm receipt: Receive 6 regular copies from Bay Books"
    ann.click(button)
    ann.type("How many have just arrived?", "7")
    ann.click("Confirm")
    expect ann.has_text(css("dialog"), "Enter a number from 1 to 6")
    ann.type("How many have just arrived?", "4")
    ann.click("Confirm")
    expect ann.is_visible("0 of 4 handovers complete, with 27 copies still to be received")
    expect becomes_true(15s, () => cy.texts(css(".handover .status")) == ["4 of 6 received"])

    ann.click(button)
    expect ann.value("How many have just arrived?") == "2"
    ann.click("Confirm")
    expect ann.is_visible("1 of 4 handovers complete, with 25 copies still to be received")
    expect ann.attribute(css("progress"), "value") == "1"
      and ann.attribute(css("progress"), "max") == "4"
    expect becomes_true(15s, () => cy.texts(css(".handover .status")) == ["Received"])
    expect cy.count(css(".handover button")) == 0
  })
}

test "the campaign is settled by the last confirmation" with test_tabs {
  play(() => {
    town = closed_city()
    for number, copies in [18, 6, 5] { town.confirm(town.library.person, number, copies) }

    tab = town.cora.open_tab(town.address())
    expect tab.texts(css("[aria-current=step] .step-name")) == ["Hand over"]
    tab.click(css(".handover button.primary"))
    tab.click("Confirm")
    expect tab.has_text(css(".alert"), "this campaign is settled")
      and tab.count(css(".steps .done")) == 3
  })
}

test "a campaign isn't settled while one copy is unconfirmed, though it's marked as sent"
    with test_tabs {
  play(() => {
    (town, unfinished) = (closed_city(), each(shop_to_library, school_to_campaign))
    for number, copies in [18, 6, 5, 2] {
      giver = if number == shop_to_library { town.shop.person } else { town.school.person }
      receiver = if number == school_to_campaign { town.cora } else { town.library.person }
      town.set_sent(giver, number, true)
      arrived = if number == unfinished { copies - 1 } else { copies }
      town.confirm(receiver, number, arrived)
    }

    tab = town.school.person.open_tab(town.address())
    expect tab.is_visible("3 of 4 handovers complete, with 1 copy still to be received")
    expect tab.count(css("tbody .status.success")) == 3
    expect tab.count(css(".steps .done")) == 2 and tab.count(css(".alert.success")) == 0
    tab.click("Campaigns")
    expect tab.texts(css(".campaign .badge")) == ["Handing over"]
  })
}

test "only the receiver confirms, and only the giver sends" {
  play(() => {
    town = closed_city()
    seen = town.handover(shop_to_library)
    for outsider in [copy town.cora, copy town.school.person, joined("mal")] {
      expect outsider.send(Server.handovers.confirm(seen, 6)) fails e and e.kind is :forbidden
      expect outsider.send(Server.handovers.set_sent(seen, true)) fails e and e.kind is :forbidden
    }

    expect town.shop.person.send(Server.handovers.confirm(seen, 6)) fails e and e.kind is :forbidden
    expect town.library.person.send(Server.handovers.set_sent(seen, true)) fails e
      and e.kind is :forbidden

    // What the browser says about the handover doesn't make its sender the receiver.
    forged = Seen.of(ShownHandover { ..seen.value, receiver: seen.value.giver })
    expect town.shop.person.send(Server.handovers.confirm(forged, 6)) fails e
      and e.kind is :forbidden
  })
}

test "a coordinator doesn't confirm the extras that their own partner gives" {
  play(() => {
    (town, (dev, _)) = (closed_city(), invited("dev", :coordinator))
    seat(town.cora, dev, town.school.id)
    confirming = Server.handovers.confirm(town.handover(school_to_campaign), 2)
    expect dev.send(confirming) fails e and e.kind is :forbidden
    expect town.library.person.send(confirming) fails e and e.kind is :forbidden
    town.cora.send(confirming)
  })
}

// The campaign gets five extras, in handover 0, once the count is closed.
fn count_extras(town: City) {
  town.lend(town.shop, 10, 0)
  town.open_count()
  town.count(town.shop, 15, 0)
}

type WhenToLeave = before_closing | before_sending | after_sending | after_taking_it_back

test "a coordinator can't leave the giver and then confirm its extras" with test_tabs {
  play(() => {
    (town, dev_id) = city_with_dev_at_shop()
    (dev, moment) = (copy town.shop.person, WhenToLeave.all[each(0..4)])
    leaving = Server.seats.remove(town.shop.id, dev_id)
    count_extras(town)
    if moment is :before_closing { dev.send(leaving) }
    dev.send(town.closing_count())
    if moment is :after_sending | :after_taking_it_back { town.set_sent(dev, 0, true) }

    if moment is :after_taking_it_back { town.set_sent(dev, 0, false) }

    dev.send(leaving)
    confirming = Server.handovers.confirm(town.handover(0), 5)
    expect dev.send(confirming) fails e and e.kind is :forbidden
    expect dev.open_tab(town.address()).count(css(".handover")) == 0
    town.cora.send(confirming)
    expect town.handover(0).value.received == 5
  })
}

test "someone who is removed from the giver, and made a coordinator, can't confirm its extras" {
  play(() => {
    town = closed_city()
    bo_id = id_of(town.cora, "bo")
    town.cora.send(Server.seats.remove(town.school.id, bo_id))
    town.cora.send(Server.people.set_role(bo_id, :coordinator))
    confirming = Server.handovers.confirm(town.handover(school_to_campaign), 2)
    expect signed_in("bo").send(confirming) fails e and e.kind is :forbidden
  })
}

test "a coordinator who left the giver before a campaign was started can confirm its extras" {
  play(() => {
    (town, (dev, dev_id)) = (new_city(), invited("dev", :coordinator))
    seat(town.cora, dev, town.shop.id)
    dev.send(Server.seats.remove(town.shop.id, dev_id))
    if each(true, false) { town.cora.send(Server.campaigns.delete(town.seen())) }
    later = City { ..town, campaign_id: dev.send(Server.campaigns.start(book("Dawn"))) }
    count_extras(later)
    dev.send(later.closing_count())
    dev.send(Server.handovers.confirm(later.handover(0), 5))
    expect later.handover(0).value.received == 5
  })
}

test "someone can't mark copies as sent, move to their receiver, and confirm them" with test_tabs {
  play(() => {
    town = closed_city()
    (cy, cy_id) = (copy town.shop.person, id_of(town.cora, "cy"))
    town.set_sent(cy, shop_to_library, true)
    cy.send(Server.seats.remove(town.shop.id, cy_id))
    seat(town.cora, cy, town.library.id)
    confirming = Server.handovers.confirm(town.handover(shop_to_library), 6)
    expect cy.send(confirming) fails e and e.kind is :forbidden
    tab = cy.open_tab(town.address())
    expect tab.count(css(".handover")) == 3 and tab.count(css(".handover button")) == 4
    expect tab.texts(css(".handover small"))
      == ["You've spoken for Bay Books during this campaign, so a colleague has to confirm these."]

    // A colleague confirms those, and Cy can still confirm what other partners bring.
    town.library.person.send(confirming)
    town.confirm(cy, school_to_library, 18)
  })
}

test "someone who was first invited to the giver by mistake can confirm for the receiver" {
  play(() => {
    (town, email) = (closed_city(), each("di@example.com", "Di@Example.com"))
    town.cora.send(Server.people.invite_to_partner(town.shop.id, "di", email))
    if each(true, false) {
      di_id = copy town.cora.send(Server.partners.one(town.shop.id)).people[1].id
      town.cora.send(Server.seats.remove(town.shop.id, di_id))
    }

    wait(1m)
    since = checkpoint()
    town.invite(town.library, "di")
    anonymous().send(Server.reset.set_password(mailed_code("di", since), "a-password"))
    signed_in("di").send(Server.handovers.confirm(town.handover(shop_to_library), 6))
    expect town.handover(shop_to_library).value.received == 6
  })
}

test "a receiver can't confirm none, fewer than none or more than there are" {
  play(() => {
    town = closed_city()
    ann = town.library.person
    for arrived in [0, -1, 19, Int.max_value()] {
      expect town.confirm(ann, school_to_library, arrived) fails e and e.kind is :invalid
    }

    town.confirm(ann, school_to_library, 18)
    expect town.confirm(ann, school_to_library, 1) fails e
      and e.message == "Those copies have already been received."
  })
}

test "the count can't be reopened while a handover is sent, or once one is received"
    with test_tabs {
  play(() => {
    town = closed_city()
    (seen, reopening) = (town.handover(shop_to_library), town.reopening_count())
    town.shop.person.send(Server.handovers.set_sent(seen, true))
    expect town.cora.send(reopening) fails e and e.message.contains("begun to change hands")
    expect not offers_reopening(town)
    town.shop.person.send(Server.handovers.set_sent(seen, false))
    expect offers_reopening(town)
    town.library.person.send(Server.handovers.confirm(seen, 1))
    expect town.cora.send(reopening) fails e and e.message.contains("begun to change hands")
    expect not offers_reopening(town)
  })
}

test "the count can be reopened once every giver has taken its mark back" {
  play(() => {
    town = closed_city()
    marks = [(copy town.shop, shop_to_library), (copy town.school, school_to_campaign)]
    for (giver, number) in marks { town.set_sent(giver.person, number, true) }

    reopening = town.reopening_count()
    for (giver, number) in marks {
      expect town.cora.send(reopening) fails e and e.message.contains("begun to change hands")
      town.set_sent(giver.person, number, false)
    }

    town.cora.send(reopening)
    expect town.seen().value.stage is :counting(_)
  })
}

test "a handover from an earlier settlement can't be confirmed" {
  play(() => {
    town = closed_city()
    stale = Server.handovers.confirm(town.handover(shop_to_library), 6)
    town.reopen_count()
    expect town.library.person.send(stale) fails e and e.message.contains("the count was reopened")
    town.count(town.shop, 30, 2)
    town.close_count()
    expect town.library.person.send(stale) fails e and e.code == "changed_elsewhere"
  })
}

test "a campaign in which everyone holds their share is settled at once" with test_tabs {
  play(() => {
    town = counted_city()
    town.count(town.library, 45, 8)
    town.count(town.school, 27, 0)
    town.count(town.shop, 18, 2)
    town.close_count()
    expect town.shop.person.open_tab(town.address())
      .has_text(css(".alert"), "No copies need to change hands")
  })
}
