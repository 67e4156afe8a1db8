import test_tabs { css }
import server/scenarios { anonymous, kill, start }
import ./account { joined, signed_in }
import ./city { book, new_city }
import ./home
import ./main { play }

with scenarios

test "a coordinator starts campaigns, and the newest is listed first" with test_tabs {
  play(() => {
    cora = signed_in("admin")
    tab = cora.open_tab("/")
    expect tab.has_text(css("main"), "There's no campaign yet.")
    _ = cora.send(Server.campaigns.start(book("Kindred")))
    tab.click("Start a campaign")
    tab.type("Title", " ")
    tab.type("Author", "Emily St. John Mandel")
    tab.click("Open for lending")
    expect tab.is_visible("Enter a title of up to 200 characters.")
    tab.type("Title", "Station Eleven")
    tab.click("Open for lending")
    tab.visit("/")
    expect tab.texts(css(".campaign h2")) == ["Station Eleven", "Kindred"]
  })
}

test "only a coordinator starts a campaign" with test_tabs {
  play(() => {
    (ann, starting) = (joined("ann"), Server.campaigns.start(book("Kindred")))
    expect not ann.open_tab("/").is_visible("Start a campaign")
    expect ann.send(starting) fails e and e.kind is :forbidden
    expect anonymous().send(starting) fails e and e.kind is :signed_out
  })
}

test "a campaign is started once, even if it's sent again after the server is killed" {
  play(() => {
    same_call = signed_in("admin").with_header("idempotency-key", "k1")
    _ = same_call.send(Server.campaigns.start(book("Kindred")))
    kill()
    start([])
    _ = same_call.send(Server.campaigns.start(book("Kindred")))
    expect signed_in("admin").send(Server.home.summaries()).size == 1
  })
}

test "a coordinator edits a campaign, and deletes it only while it has no loans" with test_tabs {
  play(() => {
    town = new_city()
    town.lend(town.shop, 5, 0)
    tab = town.cora.open_tab(town.address())
    tab.click("Campaign options")
    tab.click("Edit details")
    tab.type("Title", "Dawn")
    tab.click("Save")
    expect tab.texts(css("h1")) == ["Dawn"]

    deleting = Server.campaigns.delete(town.seen())
    expect town.cora.send(deleting) fails e and e.message.contains("it can't be deleted")
    expect town.shop.person.send(deleting) fails e and e.kind is :forbidden
    town.lend(town.shop, 0, 0)
    tab.click("Campaign options")
    tab.click("Delete campaign")
    tab.click("Delete")
    expect tab.has_text(css("main"), "There's no campaign yet.")
  })
}
