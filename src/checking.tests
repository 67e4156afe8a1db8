// A waiting correction needs checking once copies that it may cover are confirmed.
import calls { Seen }
import test_tabs { css }
import server/scenarios
import ./city { City, school_to_library, shop_to_library, usual_start }
import ./handovers
import ./main { play }
import ./rounds { Basis }

with scenarios, test_tabs

// The school's 18 never arrived, so it has reported them short.
fn city_eighteen_short() -> City {
  town = usual_start()
  town.library.person.send(Server.handovers.report_never_arrived(town.handover(school_to_library)))
  town.correct(town.school.person, -18, 0)
  town
}

fn confirm_everything(town: City) {
  for (number, copies) in [(school_to_library, 10), (school_to_library, 8), (shop_to_library, 6)] {
    town.confirm(town.library.person, number, copies)
  }
}

// The preview's warnings, up to the colon in each.
fn warnings(town: City) -> List<Text> {
  tab = town.cora.open_tab("{town.address()}?tab=next_round")
  expect tab.is_visible("Settle again")
  texts = tab.texts(css(".next-round .warning")).map(text => Text(text.cut(':').0))
  tab.close()
  texts
}

test "the preview warns of copies that were reported short, and then confirmed" {
  play(() => {
    town = city_eighteen_short()
    expect warnings(town).is_empty()
    confirm_everything(town)
    expect warnings(town) == ["The correction for Hill School needs checking"]
  })
}

test "the preview warns of copies that were reported found, and then confirmed" {
  play(() => {
    town = usual_start()
    town.correct(town.library.person, 18, 0)
    town.confirm(town.library.person, school_to_library, 18)
    expect warnings(town) == ["The correction for Central Library needs checking"]
  })
}

fn losses(town: City) -> List<Int> { town.shares(:regular).map(share => share.1) }

test "case 1: the coordinator may go ahead in spite of the warning" {
  play(() => {
    town = city_eighteen_short()
    confirm_everything(town)
    tab = town.cora.open_tab("{town.address()}?tab=next_round")
    tab.click("Settle again")
    tab.click("Start the round")
    expect losses(town) == [14, 9, 6]
    expect town.trips() == [
      "Central Library brings Hill School 8 regular copies",
      "Bay Books brings Hill School 4 regular copies",
    ]
  })
}

test "a round is refused if its preview didn't warn" {
  play(() => {
    town = city_eighteen_short()
    early = town.settling_again()
    confirm_everything(town)
    preview = town.cora.send(Server.rounds.preview(town.campaign_id, false)) else panic("one waits")
    unwarned = Server.rounds.settle_again(Seen.of(Basis { ..preview.basis, to_check: [] }), false)
    for settling in [early, unwarned] {
      expect town.cora.send(settling) fails e and e.code == "changed_elsewhere"
    }
  })
}

test "case 3: a correction that can't cover the confirmed copies doesn't need checking" {
  play(() => {
    town = usual_start()
    (ann, bo, cy) = (town.library.person, town.school.person, town.shop.person)
    match each(0..4) {
      0 => {
        town.correct(cy, 9, 0)
        town.confirm(ann, shop_to_library, 6)
      }
      1 => {
        town.confirm(ann, school_to_library, 15)
        town.correct(bo, -3, 0)
      }
      2 => {
        town.correct(ann, 0, 1)
        town.confirm(ann, school_to_library, 18)
      }
      else => {
        town.correct(ann, -2, 0)
        town.correct(bo, -3, 0)
        town.confirm(ann, shop_to_library, 6)
      }
    }

    expect warnings(town).is_empty()
  })
}
