import test_tabs { css }
import server/scenarios { becomes_true }
import ./city { deadline, new_city, pass_deadline }
import ./main { play }
import ./screens { table_rows }

with scenarios

test "the coordinator opens the count, and follows it as it comes in" with test_tabs {
  play(() => {
    town = new_city()
    town.lend_as_usual()
    cora = town.cora.open_tab(town.address())
    cora.type("Counts are due by", "2027-02-27T17:00")
    cora.click("Open the count")
    expect cora.is_visible(
      "Choose a time that's at least 48 hours away, so that every lender can count."
    )
    cora.type("Counts are due by", "2027-03-08T17:00")
    cora.click("Open the count")
    expect cora.texts(css("[aria-current=step] .step-name")) == ["Count"]
    expect cora.has_text(css(".alert"), "Counts are due by Mar 8, 2027")

    ann = town.library.person.open_tab(town.address())
    expect ann.value("Regular print") == ""
    ann.type("Regular print", "20")
    ann.type("Large print", "3")
    ann.click("Save count")
    expect becomes_true(15s, () => cora.is_visible("1 of 3 lenders have counted"))
    expect cora.attribute(css("progress"), "value") == "1"
      and cora.attribute(css("progress"), "max") == "3"
    expect cora.is_visible("Waiting for Bay Books and Hill School.")
    expect table_rows(cora) == [
      "Bay Books | 20 | Not yet | 2 | Not yet",
      "Central Library | 50 | 20 | 8 | 3",
      "Hill School | 30 | Not yet | 0 | Not yet",
    ]
    expect table_rows(town.shop.person.open_tab(town.address()))[1]
      == "Central Library | 50 | 8 | Reported"
  })
}

test "loans and counts are each refused outside their stage" {
  play(() => {
    town = new_city()
    ann = town.library.person
    expect town.open_count() fails e and e.message.contains("nothing to count")
    town.lend_as_usual()
    expect ann.send(town.counting(town.library, 1, 1)) fails e
      and e.message == "The count isn't open yet."
    town.open_count()
    expect ann.send(town.lending(town.library, 1, 1)) fails e
      and e.message.starts_with("Lending has ended.")
  })
}

test "nobody reports another partner's count, not even a coordinator" {
  play(() => {
    town = new_city()
    town.lend_as_usual()
    town.open_count()
    for outsider in [copy town.cora, copy town.shop.person] {
      expect outsider.send(town.counting(town.library, 1, 1)) fails e and e.kind is :forbidden
    }
  })
}

test "lending is reopened to correct a loan, and the counts are kept" with test_tabs {
  play(() => {
    town = new_city()
    town.lend_as_usual()
    town.open_count()
    town.count(town.shop, 25, 1)
    tab = town.cora.open_tab(town.address())
    tab.click("Reopen lending")
    tab.click("Reopen")
    town.lend(town.shop, 22, 2)
    town.open_count()
    expect town.figures(town.shop).held?.regular == 25
  })
}

test "a late request doesn't undo a newer change of stage" {
  play(() => {
    town = new_city()
    town.lend_as_usual()
    town.open_count()
    reopening = Server.stages.reopen_lending(town.seen())
    town.cora.send(reopening)
    town.open_count()
    expect town.cora.send(reopening) fails e and e.code == "changed_elsewhere"
    expect town.shop.person.send(Server.stages.open_count(town.seen(), deadline)) fails e
      and e.kind is :forbidden
  })
}

test "a count is still taken after the deadline, which the coordinator can move" with test_tabs {
  play(() => {
    town = new_city()
    town.lend_as_usual()
    town.open_count()
    pass_deadline()
    town.count(town.shop, 25, 1)
    tab = town.cora.open_tab(town.address())
    expect tab.has_text(css(".alert"), "Counts were due by Mar 4, 2027")
    tab.click("Move the deadline")
    tab.type("Counts are due by", "2027-03-09T12:00")
    tab.click("Move it")
    expect tab.has_text(css(".alert"), "Counts are due by Mar 9, 2027")
      and tab.count(css("dialog")) == 0
  })
}

test "exactly 48 hours is enough notice, and a deadline that stays as it is needs none" {
  stage: Stage = each(:lending, :counting(deadline + 1h))
  expect check_notice(stage, deadline, deadline - 48h) succeeds
  expect check_notice(stage, deadline, deadline - 48h + 1ms) fails _
  expect check_notice(:counting(deadline), deadline, deadline - 1h) succeeds
}
