import test_tabs { css }
import server/scenarios { becomes_true, wait }
import ./account { joined }
import ./city { new_city, seat }
import ./main { play }
import ./screens { table_rows }
import ./partners

with scenarios

test "partners record their loans, and everyone sees them and their totals" with test_tabs {
  play(() => {
    town = new_city()
    tab = town.library.person.open_tab("/")
    expect tab.is_visible("No copies lent yet")
    tab.click("Kindred")
    expect tab.is_visible("Nobody has lent any copies yet.")
    tab.type("Regular print", "1200")
    tab.type("Large print", "8")
    tab.click("Save loan")
    town.lend(town.shop, 20, 3)
    expect becomes_true(15s, () => tab.texts(css(".stats dd")) == ["1,220", "11", "2"])
    expect table_rows(tab) == ["Bay Books | 20 | 3", "Central Library | 1,200 | 8"]
    tab.click("Campaigns")
    expect tab.is_visible("1,231 copies from 2 partners")
  })
}

test "a loan is in whole copies" with test_tabs {
  play(() => {
    town = new_city()
    tab = town.library.person.open_tab(town.address())
    tab.type("Regular print", each("-1", "2.5", "100001"))
    tab.click("Save loan")
    expect tab.has_text(css(".field-error"), "whole number")
    expect town.figures(town.library).lent == no_copies
  })
}

test "nobody records another partner's loan, not even a coordinator" with test_tabs {
  play(() => {
    town = new_city()
    expect not town.cora.open_tab(town.address()).is_visible("Save loan")
    for outsider in [copy town.cora, copy town.shop.person, joined("mal")] {
      expect outsider.send(town.lending(town.library, 1, 1)) fails e and e.kind is :forbidden
    }
  })
}

test "a colleague's loan isn't overwritten from a screen that's out of date" with test_tabs {
  play(() => {
    (town, di) = (new_city(), joined("di"))
    seat(town.cora, di, town.library.id)
    (tab, stale) = (di.open_tab(town.address()), town.lending(town.library, 7, 0))
    tab.type("Regular print", "40")
    town.lend(town.library, 50, 0)
    wait(5s)
    tab.click("Save loan")
    expect tab.has_text(css("form"), "while you were editing")
    expect di.send(stale) fails e and e.code == "changed_elsewhere"
    expect town.figures(town.library).lent.regular == 50
  })
}

test "a partner that has taken part can't be removed" {
  play(() => {
    town = new_city()
    town.lend(town.shop, 5, 0)
    seen = calls.Seen.of(town.cora.send(Server.partners.one(town.shop.id)).partner)
    expect town.cora.send(Server.partners.remove(seen)) fails e
      and e.message.contains("has to stay")
  })
}
