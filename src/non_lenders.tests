// Partners that lent nothing are asked to count too. The figures here were worked out by hand.
import test_tabs { css }
import server/scenarios { checkpoint }
import ./cities { city_where_shop_lent_none }
import ./city { deadline, new_city, new_lender, pass_deadline }
import ./inbox { mail_to }
import ./main { play }
import ./screens { prompts }
import ./stages

with scenarios, test_tabs

test "a partner that lent nothing is mailed and prompted, but the coordinator needn't wait" {
  play(() => {
    (since, town) = (checkpoint(), city_where_shop_lent_none())
    expect mail_to("cy", since).contains("how many copies Bay Books is holding")
    expect prompts(town.shop.person) == ["Counting", "Report your count"]
    expect prompts(town.cora) == ["Counting", "Close the count"]

    tab = town.cora.open_tab(town.address())
    expect tab.has_text(css(".task"), "Bay Books lent nothing and hasn't answered.")
    tab.click("Close the count")
    expect tab.has_text(css("dialog"), "Bay Books lent nothing and hasn't answered.")
    expect not tab.has_text(css("dialog"), "set aside")
    tab.click("Close and settle")
    expect town.losses() == [12, 8]
    expect town.trips() == ["Central Library brings Hill School 2 regular copies"]
    expect prompts(town.shop.person) == ["Handing over"]
  })
}

test "once a partner that lent nothing counts, its prompt goes and its copies aren't lost" {
  play(() => {
    town = city_where_shop_lent_none()
    town.count(town.shop, 12, 0)
    expect prompts(town.shop.person) == ["Counting"]
    expect not town.cora.open_tab(town.address()).screen().contains("lent nothing")
    town.close_count()
    expect town.losses() == [5, 3, 0]
    expect town.trips() == [
      "Bay Books brings Hill School 7 regular copies",
      "Bay Books brings Central Library 5 regular copies",
    ]
  })
}

test "a partner that lent nothing is mailed about a new deadline unless it has counted, even 0" {
  play(() => {
    town = city_where_shop_lent_none()
    town.count(new_lender(town.cora, "Dock Cafe", "di"), 0, 0)
    moved = checkpoint()
    town.cora.send(Server.stages.open_count(town.seen(), deadline + 24h))
    expect mail_to("cy", moved).lines()[..3] == [
      "Copies of Kindred may have turned up at Bay Books, though it lent none. Please report how many it's holding.",
      "",
      "Counts are due by Friday 5 March 2027 at 09:00 UTC.",
    ]
    expect mail_to("di", moved) == ""
  })
}

test "the warning before closing keeps those that lent nothing apart from the silent lenders" {
  play(() => {
    town = new_city()
    _ = new_lender(town.cora, "Dock Cafe", "di")
    town.lend(town.library, 60, 0)
    town.lend(town.school, 40, 0)
    town.open_count()
    town.count(town.library, 50, 0)
    pass_deadline()
    tab = town.cora.open_tab(town.address())
    expect tab.is_visible("Waiting for Hill School.")
    tab.click("Close the count")
    expect tab.has_text(css("dialog"), "handovers. Hill School will be set aside")
    expect tab.has_text(css("dialog"), "copies. Bay Books and Dock Cafe lent nothing and haven't")
  })
}
