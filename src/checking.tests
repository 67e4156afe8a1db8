// A waiting correction needs checking once copies that it may cover are confirmed.
import test_tabs { css }
import server/scenarios
import ./city { City, school_to_library, shop_to_library, usual_start }
import ./handovers
import ./main { play }

with scenarios, test_tabs

// The school's 18 never arrived, so it has reported them short.
fn city_eighteen_short() -> City {
  town = usual_start()
  town.library.person.send(Server.handovers.report_never_arrived(town.handover(school_to_library)))
  town.correct(town.school.person, -18, 0)
  town
}

fn confirm_everything(town: City) {
  for (number, copies) in [(school_to_library, 10), (school_to_library, 8), (shop_to_library, 6)] {
    town.confirm(town.library.person, number, copies)
  }
}

// The preview's warnings, up to the colon in each.
fn warnings(town: City) -> List<Text> {
  tab = town.cora.open_tab("{town.address()}?tab=next_round")
  expect tab.is_visible("Settle again")
  texts = tab.texts(css(".next-round .warning")).map(text => Text(text.cut(':').0))
  tab.close()
  texts
}

test "the preview warns of copies that were reported short, and then confirmed" {
  play(() => {
    town = city_eighteen_short()
    expect warnings(town).is_empty()
    confirm_everything(town)
    expect warnings(town) == ["The correction for Hill School needs checking"]
  })
}

test "the preview warns of copies that were reported found, and then confirmed" {
  play(() => {
    town = usual_start()
    town.correct(town.library.person, 18, 0)
    town.confirm(town.library.person, school_to_library, 18)
    expect warnings(town) == ["The correction for Central Library needs checking"]
  })
}
