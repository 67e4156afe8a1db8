import test_tabs { css, role }
import server/scenarios { TestClient, anonymous, becomes_true, checkpoint }
import ./account { joined, mailed_code, signed_in }
import ./campaigns
import ./city { Lender, add_partner, book, new_city, seat }
import ./home
import ./main { play }
import ./people { id_of, invited }
import ./reset

with scenarios

fn last_applicant(decider: TestClient) -> Seen<Applicant> {
  Seen.of(decider.send(Server.seats.applicants()).last() else panic("nobody is waiting"))
}

test "a newcomer adds their shop, and then lets a colleague in" with test_tabs {
  play(() => {
    ann = joined("ann").open_tab("/")
    ann.type("Name", "Bay Books")
    ann.type("Kind", "shop")
    ann.click("Ask to add it")
    expect ann.is_visible("You've asked to join Bay Books")
    cora = signed_in("admin").open_tab("/")
    expect cora.is_visible("ann would like to add Bay Books (Shop)")
    cora.click("Let in ann@example.com")

    bo = joined("bo").open_tab("/")
    bo.type("Partner", "bay")
    bo.click(role(:option, "Bay Books"))
    bo.click("Ask to join")
    expect becomes_true(15s, () => ann.is_visible("bo would like to join Bay Books"))
    ann.click("Let in bo@example.com")
    expect becomes_true(15s, () => bo.texts(css("h1")) == ["Campaigns"])

    bo.click("Partners")
    bo.click("Bay Books")
    expect bo.texts(css(".list .name")) == ["ann", "bo"] and not bo.is_visible("Remove ann")
    bo.click("Leave this partner")
    bo.click("Leave")
    expect bo.is_visible("Welcome, bo")
  })
}

test "a newcomer sees no campaign or partner's details, even after asking" {
  play(() => {
    (cora, mal) = (signed_in("admin"), joined("mal"))
    _ = cora.send(Server.campaigns.start(book("Kindred")))
    shop = add_partner(cora, "Bay Books")
    mal.send(Server.seats.ask(shop))
    expect mal.send(Server.home.summaries()).is_empty()
    expect mal.send(Server.partners.one(shop)) fails e and e.kind is :forbidden
    expect mal.send(Server.seats.admit(last_applicant(cora))) fails e and e.kind is :forbidden
  })
}

test "another partner's people can't see or answer a request, or remove anyone" {
  play(() => {
    (cora, ann, (bo, bo_id)) = (signed_in("admin"), joined("ann"), invited("bo"))
    shop = add_partner(cora, "Bay Books")
    seat(cora, ann, add_partner(cora, "Central Library"))
    bo.send(Server.seats.ask(shop))
    expect ann.send(Server.seats.applicants()).is_empty()
    expect ann.send(Server.seats.admit(last_applicant(cora))) fails e and e.kind is :not_found
    expect ann.send(Server.seats.decline(last_applicant(cora))) fails e and e.kind is :not_found
    cora.send(Server.seats.admit(last_applicant(cora)))
    expect ann.send(Server.seats.remove(shop, bo_id)) fails e and e.kind is :forbidden
    expect ann.send(Server.seats.ask(shop)) fails e
      and e.message == "You already speak for a partner."
  })
}

test "a coordinator may seat themselves at a partner that nobody else has spoken for" {
  play(() => {
    cora = signed_in("admin")
    if each(true, false) {
      cora.send(Server.seats.propose(PartnerDetails { name: "Central Library" }))
    } else {
      cora.send(Server.seats.ask(add_partner(cora, "Central Library")))
    }

    cora.send(Server.seats.admit(last_applicant(cora)))
    expect cora.send(Server.account.me()).partner?.name == "Central Library"
  })
}

test "a coordinator can't take over a lender, even by removing its people first" {
  play(() => {
    (town, (dev, _)) = (new_city(), invited("dev", :coordinator))
    town.cora.send(Server.seats.ask(town.shop.id))
    admitting = Server.seats.admit(last_applicant(dev))
    expect town.cora.send(admitting) fails e and e.kind is :not_found
    town.lend(town.shop, 5, 0)
    cy_id = id_of(town.cora, "cy")
    town.cora.send(Server.seats.remove(town.shop.id, cy_id))
    expect town.cora.send(admitting) fails e and e.kind is :not_found
  })
}

test "a coordinator can't take over a partner that has yet to report, by removing its people" {
  play(() => {
    town = new_city()
    cy_id = id_of(town.cora, "cy")
    town.cora.send(Server.seats.remove(town.shop.id, cy_id))
    town.cora.send(Server.seats.ask(town.shop.id))
    expect town.cora.send(Server.seats.applicants()).is_empty()
  })
}

test "a coordinator can't report for one partner, and then seat themselves at another" {
  play(() => {
    (town, (dev, dev_id)) = (new_city(), invited("dev", :coordinator))
    cafe = Lender { id: add_partner(dev, "Dock Cafe"), person: dev }
    seat(dev, dev, cafe.id)
    town.lend(cafe, 10, 0)
    dev.send(Server.seats.remove(cafe.id, dev_id))
    if each(true, false) {
      dev.send(Server.seats.ask(add_partner(dev, "Park School")))
    } else {
      dev.send(Server.seats.propose(PartnerDetails { name: "Park School" }))
    }

    admitting = Server.seats.admit(last_applicant(town.cora))
    expect dev.send(admitting) fails e and e.kind is :not_found
    town.cora.send(admitting)
    expect dev.send(Server.account.me()).partner?.name == "Park School"
  })
}

test "a coordinator who chose the wrong partner, and reported nothing, may choose again" {
  play(() => {
    (_, (dev, dev_id)) = (new_city(), invited("dev", :coordinator))
    (cafe, school) = (add_partner(dev, "Dock Cafe"), add_partner(dev, "Park School"))
    for partner_id in [copy cafe, school, copy cafe] {
      seat(dev, dev, partner_id)
      expect dev.send(Server.account.me()).partner?.id == partner_id
      dev.send(Server.seats.remove(partner_id, dev_id))
    }
  })
}

test "a request that has changed since it was seen isn't granted" {
  play(() => {
    (cora, mal) = (signed_in("admin"), joined("mal"))
    mal.send(Server.seats.ask(add_partner(cora, "Bay Books")))
    seen = last_applicant(cora)
    mal.send(Server.seats.ask(add_partner(cora, "Central Library")))
    expect cora.send(Server.seats.admit(seen)) fails e and e.code == "changed_elsewhere"
    cora.send(Server.seats.decline(last_applicant(cora)))
    expect mal.send(Server.seats.application()).asked_for is none
  })
}

test "a request to add a partner whose name has since been taken can only be declined" {
  play(() => {
    (cora, di) = (signed_in("admin"), joined("di"))
    di.send(Server.seats.propose(PartnerDetails { name: "Dock Cafe" }))
    _ = add_partner(cora, "DOCK CAFE")
    expect cora.send(Server.seats.admit(last_applicant(cora))) fails e
      and e.message == "There's already a partner with that name."
    expect di.send(Server.seats.application()).asked_for == "Dock Cafe"
    cora.send(Server.seats.decline(last_applicant(cora)))
    expect di.send(Server.seats.application()).asked_for is none
  })
}

test "a partner isn't removed while it has people, and its requests go with it" {
  play(() => {
    (cora, (ann, ann_id), bo) = (signed_in("admin"), invited("ann"), joined("bo"))
    shop = add_partner(cora, "Bay Books")
    seat(cora, ann, shop)
    bo.send(Server.seats.ask(shop))
    removal = Server.partners.remove(Seen.of(cora.send(Server.partners.one(shop)).partner))
    expect cora.send(removal) fails e and e.message.contains("Remove them first")
    cora.send(Server.seats.remove(shop, ann_id))
    cora.send(removal)
    expect bo.send(Server.seats.application()).asked_for is none
  })
}

test "someone who is invited to a partner speaks for it once they accept" with test_tabs {
  play(() => {
    cora = signed_in("admin")
    shop = add_partner(cora, "Bay Books")
    (tab, since) = (cora.open_tab("/partners/{shop}"), checkpoint())
    tab.click("Invite someone")
    tab.type("Their name", "cy")
    tab.type("Their email", "cy@example.com")
    tab.click("Invite")
    expect tab.texts(css(".list .name")) == ["cy"]
    anonymous().send(Server.reset.set_password(mailed_code("cy", since), "a-password"))
    expect signed_in("cy").send(Server.account.me()).partner?.name == "Bay Books"
  })
}

test "an invitation can't seat someone who has an account, and a withdrawn one frees its seat" {
  play(() => {
    cora = signed_in("admin")
    shop = add_partner(cora, "Bay Books")
    inviting_herself = Server.people.invite_to_partner(shop, "Cora", "admin@example.com")
    expect cora.send(inviting_herself) fails e and e.message.contains("already has an account")
    cora.send(Server.people.invite_to_partner(shop, "cy", "cy@example.com"))
    cora.send(Server.people.withdraw(cora.send(Server.partners.one(shop)).people[0].id))
    expect cora.send(Server.partners.one(shop)).people.is_empty()
  })
}

test "a second invitation moves someone who hasn't accepted the first" {
  play(() => {
    town = new_city()
    for partner_id in [copy town.shop.id, copy town.school.id] {
      town.cora.send(Server.people.invite_to_partner(partner_id, "di", "di@example.com"))
    }

    di = town.cora.send(Server.people.list()).first_where(it => it.name == "di")
    expect di?.partner == "Hill School"
  })
}

test "the list of people says whom each speaks for" with test_tabs {
  play(() => {
    expect new_city().cora.open_tab("/people").texts(css(".list small"))
      == ["admin", "member at Central Library", "member at Hill School", "member at Bay Books"]
  })
}
