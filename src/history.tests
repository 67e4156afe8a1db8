import calls { Edit }
import test_tabs { css }
import server/scenarios { wait }
import ../share/copies { no_copies }
import ./account { joined }
import ./cities { closed_city, school_to_campaign, shop_to_library }
import ./city { new_city }
import ./figures
import ./main { play }

with scenarios

test "the history says who did what, newest first, without any count's numbers" with test_tabs {
  play(() => {
    town = closed_city()
    town.set_sent(town.shop.person, shop_to_library, true)
    town.confirm(town.library.person, shop_to_library, 4)
    town.confirm(town.cora, school_to_campaign, 1)
    tab = town.school.person.open_tab(town.address())
    tab.click("History")
    deeds = tab.texts(css(".history p"))
    expect deeds[..7] == [
      "Admin confirmed that the campaign received 1 large print copy from Hill School",
      "ann confirmed that Central Library received 4 regular copies from Bay Books",
      "cy marked 6 regular copies from Bay Books to Central Library as sent",
      "Admin closed the count",
      "cy reported the count for Bay Books",
      "bo reported the count for Hill School",
      "ann reported the count for Central Library",
    ]
    expect deeds[7].starts_with("Admin opened the count, with counts due by Mar 4, 2027")
    expect deeds[8..] == [
      "cy recorded that Bay Books lends 20 regular and 2 in large print",
      "bo recorded that Hill School lends 30 regular and 0 in large print",
      "ann recorded that Central Library lends 50 regular and 8 in large print",
      "Admin started the campaign",
    ]
    expect joined("mal").send(Server.history.page(town.campaign_id, "")) fails e
      and e.kind is :forbidden
  })
}

test "older deeds are on later pages" with test_tabs {
  play(() => {
    town = new_city()
    for copies in 1..=51 { town.lend(town.shop, copies, 0) }
    tab = town.cora.open_tab("{town.address()}?tab=history")
    expect tab.count(css(".history li")) == 50
    tab.click("Older")
    expect tab.texts(css(".history p")) == [
      "cy recorded that Bay Books lends 1 regular and 0 in large print",
      "Admin started the campaign",
    ]
  })
}

test "one person can't fill the history by saving a loan over and over" {
  set_time_limit(5m)
  play(() => {
    town = new_city()
    saving =
      Server.figures.record_loan(town.campaign_id, town.shop.id, Edit.of(no_copies, no_copies))
    for _ in 0..2000 { _ = town.shop.person.send(saving) }
    expect town.shop.person.send(saving) fails e and e.message.contains("Try again tomorrow")
    town.lend(town.library, 5, 0)
    wait(24h)
    town.lend(town.shop, 5, 0)
    expect town.figures(town.shop).lent.regular == 5
  })
}
