// Two colleagues change one correction at the same time.
import test_tabs { BrowserTab }
import server/scenarios { TestClient, wait }
import ./account { joined }
import ./city { City, correction, usual_start }
import ./main { play }
import ./seats { seat }
import ./rounds

with scenarios, test_tabs

const number_field = "Regular print"
const direction_field = "Regular print: found or short"

// Al speaks for the shop, beside Cy.
fn city_with_al() -> (City, TestClient) {
  (town, al) = (usual_start(), joined("al"))
  seat(town.cora, al, town.shop.id)
  (town, al)
}

fn shown(tab: BrowserTab) -> Text { "{tab.value(number_field)} {tab.value(direction_field)}" }

// Saves, is stopped, presses `answer`, and saves again.
fn save_with(tab: BrowserTab, answer: Str) {
  tab.click("Save correction")
  tab.click(answer)
  tab.click("Save correction")
}

test "case 4: 5 found stays found, though a colleague has saved 2 short" {
  play(() => {
    (town, al) = city_with_al()
    tab = al.open_tab(town.address())
    tab.type(number_field, "5")
    town.correct(town.shop.person, -2, 0)
    wait(5s)
    if each(true, false) {
      save_with(tab, "Keep mine")
      expect town.reporter(al).waiting == correction(5, 0)
      preview = town.cora.send(Server.rounds.preview(town.campaign_id, false))
      expect preview?.statement.editions[0].lines.filter_map(line => line.loss) == [3, 2, 1]
    } else {
      tab.click("Save correction")
      tab.click("Use theirs")
      expect shown(tab) == "2 short"
    }
  })
}

test "case 4: 5 short stays short, though a colleague has withdrawn it or made it found" {
  play(() => {
    (town, al) = city_with_al()
    cy = town.shop.person
    town.correct(cy, -2, 0)
    tab = al.open_tab(town.address())
    tab.type(number_field, "5")
    if each(true, false) { cy.send(town.withdrawal(cy)) } else { town.correct(cy, 2, 0) }
    wait(5s)
    save_with(tab, "Keep mine")
    expect town.reporter(al).waiting == correction(-5, 0)
  })
}
