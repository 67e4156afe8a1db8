// What happens when a lender never reports. The figures here were worked out by hand.
import test_tabs { css }
import server/scenarios
import ./cities { city_without_school, overdue_city }
import ./city { new_city, pass_deadline, server_time }
import ./main { play }
import ./screens { open_settlement, table_rows }

with scenarios

test "nobody has to bring copies to a lender that never reported" {
  play(() => {
    town = overdue_city()
    town.close_count()
    expect town.trips() == []
  })
}

test "the preview and the settlement list a silent lender, and share the loss among the rest"
    with test_tabs {
  play(() => {
    town = overdue_city()
    if each(false, true) { town.close_count() }
    tab = open_settlement(town, town.cora)
    expect tab.has_text(
      css(".alert.warning"),
      "There's no count from Hill School. A lender with no count is set aside",
    )
    expect tab.texts(css(".verdict")) == [
      "The partners that counted lent 230 and hold 213, so 17 copies are missing. Each of those partners goes without about 7.4% of what it lent.",
      "No copies were lent.",
    ]
    expect tab.texts(css(".regular figcaption span"))[..4]
      == ["350 lent", "213 came back", "17 missing", "120 set aside"]
    expect table_rows(tab, ".regular") == [
      "Bay Books | 30 | 2.22 | 2 | 28 | 28 | Nothing",
      "Central Library | 200 | 14.78 | 15 | 185 | 185 | Nothing",
      "Hill School | 120 | — | — | — | Not reported | Set aside",
    ]
  })
}

test "each loan in the spreadsheet is the sum of its parts" with test_tabs {
  play(() => {
    town = overdue_city()
    town.close_count()
    tab = open_settlement(town, town.cora)
    tab.click("Download as a spreadsheet")
    expect tab.downloads()[0].text().lines() == [
      "Edition,Partner,Lent,Goes without,Gets back,Counted,Set aside",
      "Regular print,Bay Books,30,2,28,28,",
      "Regular print,Central Library,200,15,185,185,",
      "Regular print,Hill School,120,,,Not reported,120",
    ]
  })
}

test "a set-aside lender is back in if the count is reopened for an hour, and it reports"
    with test_tabs {
  play(() => {
    town = overdue_city()
    town.close_count()
    town.reopen_count(due: server_time() + 1h)
    town.count(town.school, 110, 0)
    town.close_count()
    tab = open_settlement(town, town.cora)
    expect tab.texts(css(".regular figcaption span"))[..3]
      == ["350 lent", "323 came back", "27 missing"]
    expect table_rows(tab, ".regular") == [
      "Bay Books | 30 | 2.31 | 2 | 28 | 28 | Nothing",
      "Central Library | 200 | 15.43 | 16 | 184 | 185 | Gives 1",
      "Hill School | 120 | 9.26 | 9 | 111 | 110 | Receives 1",
    ]
    expect town.trips() == ["Central Library brings Hill School 1 regular copy"]
    expect not tab.screen().contains("aside")
  })
}

test "extras go to the campaign, and may be the silent lender's" with test_tabs {
  play(() => {
    town = city_without_school()
    expect town.trips() == [
      "Bay Books brings Central Library 15 regular copies",
      "Bay Books brings the campaign 2 large print copies",
      "Central Library brings the campaign 1 large print copy",
    ]
    tab = open_settlement(town, town.cora)
    expect tab.texts(css(".large_print .verdict")) == [
      "The partners that counted lent 8 and hold 11, so 3 extra copies go to the campaign, and may belong to Hill School.",
    ]
    expect tab.texts(css(".large_print figcaption span"))
      == ["12 lent", "8 came back", "4 set aside", "3 extra"]
  })
}

test "an edition's verdict speaks only of what's known, and of who lent it" with test_tabs {
  play(() => {
    town = new_city()
    town.lend(town.library, 5, 0)
    town.lend(town.school, 7, 4)
    town.lend(town.shop, 3, 0)
    town.open_count()
    expect open_settlement(town, town.cora).texts(css(".verdict"))
      == ["No lender of this edition has counted.", "No lender of this edition has counted."]
    town.count(town.library, 5, 1)
    expect open_settlement(town, town.cora).texts(css(".verdict")) == [
      "The partners that counted lent 5 and hold 5, so they bear no loss.",
      "The partners that counted lent 0 and hold 1, so 1 extra copy goes to the campaign, and may belong to Hill School.",
    ]
    town.count(town.library, 7, 0)
    expect open_settlement(town, town.cora)
      .has_text(css(".regular .verdict"), "Bay Books or Hill School.")
  })
}

test "a count that nobody answered closes with no handovers" {
  play(() => {
    town = new_city()
    town.lend_as_usual()
    town.open_count()
    pass_deadline()
    town.close_count()
    expect town.trips() == []
  })
}
