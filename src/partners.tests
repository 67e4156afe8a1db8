import test_tabs { css }
import server/scenarios { TestClient }
import ./account { joined, signed_in }
import ./main { play }

with scenarios

pub fn add_partner(coordinator: TestClient, name: Str) -> Text {
  coordinator.send(Server.partners.add(PartnerDetails { name }))
}

test "a coordinator adds, edits and removes a partner" with test_tabs {
  play(() => {
    cora = signed_in("admin")
    tab = cora.open_tab("/partners")
    expect tab.is_visible("There are no partners yet.")
    _ = add_partner(cora, "Central Library")
    tab.click("Add a partner")
    tab.type("Name", "Bay Books")
    tab.type("Kind", "shop")
    tab.type("Where and when to bring copies", "4 Quay St")
    tab.click("Add")
    expect tab.texts(css("tbody td"))
      == ["Bay Books", "Shop", "4 Quay St", "", "Central Library", "Library", "", ""]

    tab.click("Bay Books")
    tab.click("Edit details")
    tab.type("Phone or email for other partners", "555 0101")
    tab.click("Save")
    expect tab.texts(css(".facts dd")) == ["4 Quay St", "555 0101"]
    tab.click("Remove partner")
    tab.click("Remove")
    expect tab.texts(css("tbody .partner-link")) == ["Central Library"]
  })
}

test "two partners can't share a name, however it's typed" with test_tabs {
  play(() => {
    cora = signed_in("admin")
    (_, shop) = (add_partner(cora, "Café Émile"), add_partner(cora, "Bay Books"))
    expect add_partner(cora, " CAFÉ ÉMILE") fails e and e.kind is :invalid
    tab = cora.open_tab("/partners/{shop}")
    tab.click("Edit details")
    tab.type("Name", "café émile")
    tab.click("Save")
    expect tab.has_text(css("dialog"), "There's already a partner with that name.")
  })
}

test "a doubled space doesn't make a new name" {
  play(() => {
    cora = signed_in("admin")
    _ = add_partner(cora, "Central Library")
    expect add_partner(cora, "Central  Library") fails e and e.kind is :invalid
  })
}

test "an outsider can't add, edit or remove a partner" {
  play(() => {
    (cora, mal) = (signed_in("admin"), joined("mal"))
    shop = cora.send(Server.partners.one(add_partner(cora, "Bay Books"))).partner
    renaming = Edit.of(shop.details, PartnerDetails { name: "Mine" })
    expect add_partner(mal, "Mine") fails e and e.kind is :forbidden
    expect mal.send(Server.partners.update(shop.id, renaming)) fails e and e.kind is :forbidden
    expect mal.send(Server.partners.remove(Seen.of(shop))) fails e and e.kind is :forbidden
  })
}
