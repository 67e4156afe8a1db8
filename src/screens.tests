// Opening the screens that scenes often need, and reading back what they show.
import test_tabs { BrowserTab, css }
import server/scenarios { TestClient }
import ./city { City }

// Each row of the table that's in `within`, with bars between its cells.
pub fn table_rows(tab: BrowserTab, within: Str = "main") -> List<Text> {
  cells = tab.texts(css("{within} tbody td"))
  cells.chunks(tab.count(css("{within} thead th"))).map(row => row.join(" | "))
}

// The campaign's stage, and then what it's waiting for from this person.
pub fn prompts(person: TestClient) -> List<Text> {
  tab = person.open_tab("/")
  texts = tab.texts(css(".campaign .badge, .campaign .next"))
  tab.close()
  texts
}

pub fn open_settlement(town: City, person: TestClient) -> BrowserTab {
  person.open_tab("{town.address()}?tab=settlement")
}

// The regular losses of the library, the school and the shop, which the table sorts by name.
pub fn losses_shown(tab: BrowserTab) -> List<Text> {
  [shop, library, school] =
    tab.texts(css(".settled.regular td:nth-child(4)")) else panic("there are three")
  [library, school, shop]
}

pub fn offers_reopening(town: City) -> Bool {
  tab = town.cora.open_tab(town.address())
  tab.click("Campaign options")
  tab.is_visible("Reopen the count")
}

// Cora's preview of the next round.
pub fn open_preview(town: City) -> BrowserTab {
  town.cora.open_tab("{town.address()}?tab=next_round")
}

// That preview's warnings, up to the colon in each.
pub fn warnings(town: City) -> List<Text> {
  tab = open_preview(town)
  expect tab.is_visible("Settle again")
  texts = tab.texts(css(".next-round .warning")).map(text => Text(text.cut(':').0))
  tab.close()
  texts
}

pub fn start_round(preview: BrowserTab) {
  preview.click("Settle again")
  preview.click("Start the round")
}
