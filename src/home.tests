import test_tabs
import server/scenarios
import ./cities { closed_city, counted_city, shop_to_library }
import ./city { new_city }
import ./main { play }
import ./screens { prompts }

with scenarios, test_tabs

test "a partner is prompted for its loan and then its count" {
  play(() => {
    town = new_city()
    expect prompts(town.shop.person) == ["Lending", "Record your loan"]
    town.lend(town.shop, 5, 0)
    expect prompts(town.shop.person) == ["Lending"] and prompts(town.cora) == ["Lending"]
    town.open_count()
    expect prompts(town.shop.person) == ["Counting", "Report your count"]
    expect prompts(town.school.person) == ["Counting", "Report your count"]
    expect prompts(town.cora) == ["Counting"]
  })
}

test "the coordinator is prompted once every lender has counted" {
  play(() => {
    town = counted_city()
    expect prompts(town.cora) == ["Counting", "Close the count"]
    expect prompts(town.shop.person) == ["Counting"]
  })
}

test "everyone is prompted for their own handovers, until the campaign is settled" {
  play(() => {
    town = closed_city()
    expect prompts(town.shop.person) == ["Handing over", "1 handover is waiting for you"]
    town.set_sent(town.shop.person, shop_to_library, true)
    expect prompts(town.shop.person) == ["Handing over"]
    expect prompts(town.library.person) == ["Handing over", "3 handovers are waiting for you"]
    for number, copies in [18, 6, 5] { town.confirm(town.library.person, number, copies) }

    expect prompts(town.library.person) == ["Handing over"]
    town.confirm(town.cora, 3, 2)
    expect prompts(town.school.person) == ["Settled"]
  })
}
