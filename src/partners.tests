import random
import test_tabs { css }
import unicode
import server/scenarios { TestClient }
import ./account { joined, signed_in }
import ./city { add_partner }
import ./main { play }
import ./seats

with scenarios

test "a coordinator adds, edits and removes a partner" with test_tabs {
  play(() => {
    cora = signed_in("admin")
    tab = cora.open_tab("/partners")
    expect tab.is_visible("There are no partners yet.")
    _ = add_partner(cora, "Central Library")
    tab.click("Add a partner")
    tab.type("Name", "Bay Books")
    tab.type("Kind", "shop")
    tab.type("Where and when to bring copies", "4 Quay St")
    tab.click("Add")
    expect tab.texts(css("tbody td"))
      == ["Bay Books", "Shop", "4 Quay St", "", "Central Library", "Library", "", ""]

    tab.click("Bay Books")
    tab.click("Edit details")
    tab.type("Phone or email for other partners", "555 0101")
    tab.click("Save")
    expect tab.texts(css(".facts dd")) == ["4 Quay St", "555 0101"]
    tab.click("Remove partner")
    tab.click("Remove")
    expect tab.texts(css("tbody .partner-link")) == ["Central Library"]
  })
}

test "two partners can't share a name, however it's typed" with test_tabs {
  play(() => {
    cora = signed_in("admin")
    (_, shop) = (add_partner(cora, "Café Émile"), add_partner(cora, "Bay Books"))
    expect add_partner(cora, " CAFÉ ÉMILE") fails e and e.kind is :invalid
    tab = cora.open_tab("/partners/{shop}")
    tab.click("Edit details")
    tab.type("Name", "café émile")
    tab.click("Save")
    expect tab.has_text(css("dialog"), "There's already a partner with that name.")
  })
}

test "a doubled space doesn't make a new name" {
  play(() => {
    cora = signed_in("admin")
    _ = add_partner(cora, "Central Library")
    expect add_partner(cora, "Central  Library") fails e and e.kind is :invalid
  })
}

type Way = add | rename | propose

// Gives some partner this name, and returns every name that's then saved.
fn names_after(cora: TestClient, way: Way, name: Str) -> List<Text> {
  match way {
    :add => _ = add_partner(cora, name)
    :rename => {
      cafe = cora.send(Server.partners.one(add_partner(cora, "Dock Cafe"))).partner
      renaming = Edit.of(cafe.details, PartnerDetails { name })
      _ = cora.send(Server.partners.update(cafe.id, renaming))
    }
    :propose => {
      cora.send(Server.seats.propose(PartnerDetails { name }))
      cora.send(Server.seats.admit(Seen.of(cora.send(Server.seats.applicants())[0])))
    }
  }

  cora.send(Server.partners.list()).map(partner => Text(partner.details.name))
}

test "however a name is spaced or given, it's saved once, as a page would draw it" {
  set_time_limit(5m)
  play(() => {
    (cora, way) = (signed_in("admin"), Way.all[each(0..3)])
    gap = each("  ", "\t", "\r\n", "\u{a0}", " \u{2028}")
    expect names_after(cora, way, "{gap}Bay{gap}Books{gap}") == ["Bay Books"]
    for again in Way.all {
      expect names_after(cora, again, "Bay{gap}Books") fails e
        and e.message == "There's already a partner with that name."
    }
  })
}

test "a name that reads as another partner's, or as the campaign, is refused" {
  play(() => {
    (cora, way) = (signed_in("admin"), Way.all[each(0..3)])
    _ = add_partner(cora, "Library")
    name =
      each("Lib\u{200b}rary", "Lib\u{ad}rary", "Library\u{2060}", "the campaign", "The  Campaign")
    expect names_after(cora, way, name) fails e and e.kind is :invalid and e.field == "name"
    expect add_partner(cora, "Campaign Books") != ""
  })
}

// Earlier releases accepted any of these, and saved them as they were typed. Each is its own id.
fn saved_earlier(names: [Str]) -> State {
  var db = State {}
  for name in names {
    db.partners.put(name, state.Partner { details: PartnerDetails { name } })
  }

  db
}

test "a name that was saved with a doubled space can't be taken again" {
  expect vetted(saved_earlier(["Hill  School"]), "new", PartnerDetails {
    name: "Hill School",
  }) fails _
}

test "look-alike names that are already saved stay, and don't stop a change of address" {
  names = ["Hill  School", "Hill School", "Hill\u{200b} School", "The Campaign"]
  db = saved_earlier(names)
  for name in names {
    moved = PartnerDetails { name, address: "4 Quay St" }
    expect vetted(db, name, moved) == moved
    expect vetted(db, name, PartnerDetails { name: "HILL SCHOOL" }) fails _
  }
}

test "an outsider can't add, edit or remove a partner" {
  play(() => {
    (cora, mal) = (signed_in("admin"), joined("mal"))
    shop = cora.send(Server.partners.one(add_partner(cora, "Bay Books"))).partner
    renaming = Edit.of(shop.details, PartnerDetails { name: "Mine" })
    expect add_partner(mal, "Mine") fails e and e.kind is :forbidden
    expect mal.send(Server.partners.update(shop.id, renaming)) fails e and e.kind is :forbidden
    expect mal.send(Server.partners.remove(Seen.of(shop))) fails e and e.kind is :forbidden
  })
}

// The name is tidied after its type has been checked, so tidying has to leave it valid.
test "any name that's accepted can be tidied" (name: state.Name) {
  details = vetted(State {}, "", PartnerDetails { name }) catch _ {
    expect partner_names.key_of(name) == "the campaign"
    return
  }

  expect not details.name.has('\n')
}

// Nothing is drawn for any of these.
const invisibles = [
  "\u{0}", "\u{7f}", "\u{ad}", "\u{34f}", "\u{61c}", "\u{180e}", "\u{200b}", "\u{200d}", "\u{200e}",
  "\u{202c}", "\u{2060}", "\u{fe0f}", "\u{feff}", "\u{fff9}", "\u{e0041}",
]

const gaps = [" ", "\t", "\n", "\u{a0}", "\u{2003}", "\u{2800}"]

// Another way to type a name, which a reader would take for the same.
fn disguised(name: Str, edit rng: random.Rng) -> Text {
  var typed = ""
  for c in " {name} ".chars {
    for _ in 0..if c == ' ' { 1 + rng.below(3) } else { 1 } {
      if rng.below(6) == 0 { typed.add(invisibles[rng.below(invisibles.size)]) }
      typed.add(match (c, rng.below(3)) {
        (' ', _) => gaps[rng.below(gaps.size)]
        (_, 0) => unicode.upper("{c}")
        (_, 1) => unicode.nfd("{c}")
        else => "{c}"
      })
    }
  }

  typed
}

test "a new name is refused just if it reads as a saved one, or as the campaign" (seed: u32) {
  var rng = random.new(seed)
  names = ["the campaign", "Café Émile", "Hill School", "Cafe Emile", "HillSchool", "the campaigns"]
  saved = [disguised(names[1], edit rng), disguised(names[2], edit rng)]
  db = saved_earlier(saved.map(name => name[..]))
  for i, name in names {
    typed = PartnerDetails { name: disguised(name, edit rng) }
    if i < 3 { expect vetted(db, "new", typed) fails _ } else { _ = vetted(db, "new", typed) }
  }

  for name in saved {
    expect vetted(db, name, PartnerDetails { name }).name == name
  }
}
