// Two colleagues change one correction at the same time.
import random
import test_tabs { BrowserTab, css }
import server/scenarios { wait }
import ../share/copies { Edition }
import ../share/correction { Direction, no_correction }
import ./cities { city_with_al, closed_regular_city }
import ./city { City }
import ./main { play }
import ./rounds

with scenarios, test_tabs

const number_field = "Regular print"
const direction_field = "Regular print: found or short"

fn shown(tab: BrowserTab) -> Text { "{tab.value(number_field)} {tab.value(direction_field)}" }

// Saves, is stopped, presses `answer`, and saves again.
fn save_with(tab: BrowserTab, answer: Str) {
  tab.click("Save correction")
  tab.click(answer)
  tab.click("Save correction")
}

test "a correction of 5 found stays found, though a colleague has saved 2 short" {
  play(() => {
    (town, al) = city_with_al()
    tab = al.open_tab(town.address())
    tab.type(number_field, "5")
    town.correct(town.shop.person, -2, 0)
    wait(5s)
    if each(true, false) {
      save_with(tab, "Keep mine")
      expect town.reporter(al).waiting == city.correction(5, 0)
      preview = town.cora.send(Server.rounds.preview(town.campaign_id, false))
      expect preview?.statement.editions[0].lines.filter_map(line => line.loss) == [3, 2, 1]
    } else {
      tab.click("Save correction")
      tab.click("Use theirs")
      expect shown(tab) == "2 short"
    }
  })
}

test "a correction of 5 short stays short, though a colleague has withdrawn it or made it found" {
  play(() => {
    (town, al) = city_with_al()
    cy = town.shop.person
    town.correct(cy, -2, 0)
    tab = al.open_tab(town.address())
    tab.type(number_field, "5")
    if each(true, false) { town.withdraw(cy) } else { town.correct(cy, 2, 0) }
    wait(5s)
    save_with(tab, "Keep mine")
    expect town.reporter(al).waiting == city.correction(-5, 0)
  })
}

test "a number that was typed and taken back doesn't join a colleague's direction" {
  play(() => {
    (town, al) = city_with_al()
    tab = al.open_tab(town.address())
    tab.type(direction_field, "Short")
    tab.type(number_field, "5")
    tab.type(direction_field, "Found")
    expect shown(tab) == "5 found"
    tab.type(number_field, "0")
    town.correct(town.shop.person, -2, 0)
    wait(5s)
    expect ["0 found", "2 short"].has(shown(tab))
  })
}

test "what isn't a number stays to be mended when the direction is changed" {
  play(() => {
    town = closed_regular_city()
    tab = town.shop.person.open_tab(town.address())
    tab.type(number_field, "five")
    tab.type(direction_field, "Short")
    tab.click("Save correction")
    expect shown(tab) == "five short" and town.reporter(town.shop.person).waiting is none
    expect tab.has_text(css(".correction"), "Enter a whole number.")
  })
}

test "a reload doesn't put a number that was typed as short under a colleague's found" {
  play(() => {
    (town, al) = city_with_al()
    town.correct(town.shop.person, -2, 0)
    tab = al.open_tab(town.address())
    tab.type(number_field, "5")
    town.correct(town.shop.person, 2, 0)
    tab.reload()
    expect shown(tab) == "2 found"
  })
}

// These are few, so that two people often agree on a number and not on its direction.
const numbers = [0, 2, 5]

fn any_change(edit rng: random.Rng) -> Int {
  numbers[rng.below(3)] * if rng.below(2) == 0 { 1 } else { -1 }
}

// A negative number is for copies that are short.
fn entered(tab: BrowserTab) -> List<Int> {
  Edition.all.map(edition => {
    copies = tab.value(edition.label).to_int() else panic("only numbers are typed")
    if tab.value("{edition.label}: found or short") == "short" { -copies } else { copies }
  })
}

fn saved(town: City) -> List<Int> {
  waiting = town.reporter(town.shop.person).waiting else no_correction
  Edition.all.map(edition => waiting.in_edition(edition))
}

fn save_as_colleague(town: City, changes: [Int]) {
  if saved(town) != changes { town.correct(town.shop.person, changes[0], changes[1]) }
}

type Ending = keep_mine | keep_mine_after_outage | use_theirs | reload | go_back

test "whatever two people enter, each edition is saved as one of them had it" (
  ending: Ending,
  seed: u32,
) {
  set_time_limit(5m)
  play(() => {
    var rng = random.new(seed)
    (town, al) = city_with_al()
    town.correct(town.shop.person, 0, 5)  // so that it can be short of large print too
    town.settle_again()
    first = [any_change(edit rng), any_change(edit rng)]
    save_as_colleague(town, first)
    tab = al.open_tab(town.address())
    if ending is :keep_mine_after_outage { tab.set_network(:offline) }
    for _ in 0..=rng.below(6) {
      label = Edition.all[rng.below(4) / 3].label
      if rng.below(2) == 0 {
        tab.type(label, "{numbers[rng.below(3)]}")
      } else {
        tab.type("{label}: found or short", Direction.all[rng.below(2)].label)
      }
    }

    mine = entered(tab)
    if ending is :go_back { tab.click("Partners") }
    theirs = [any_change(edit rng), if rng.below(2) == 0 { first[1] } else { any_change(edit rng) }]
    save_as_colleague(town, theirs)
    match ending {
      :keep_mine | :use_theirs => wait(5s)
      :keep_mine_after_outage => tab.set_network(:ok)
      :reload => tab.reload()
      :go_back => tab.back()
    }

    answer = if ending is :use_theirs { "Use theirs" } else { "Keep mine" }
    tab.click("Save correction")
    for row in 1..=2 {
      button = css(".copies-fields:nth-of-type({row}) button", text: answer)
      if tab.count(button) > 0 { tab.click(button) }
    }

    tab.click("Save correction")
    for i, kept in saved(town) {
      expect kept == mine[i] or kept == theirs[i]
      if ending is :use_theirs and theirs[i] != first[i] { expect kept == theirs[i] }
      if ending is :keep_mine | :keep_mine_after_outage and mine[i] != first[i] {
        expect kept == mine[i]
      }
    }
  })
}
