// What happens when a lender never reports. The figures here were worked out by hand.
import server/scenarios
import ./city { City, new_city, pass_deadline }
import ./handovers
import ./main { play }

with scenarios

// The school says nothing, and the other two are 17 short of the 230 that they lent.
fn short_city() -> City {
  town = new_city()
  town.lend(town.library, 200, 0)
  town.lend(town.school, 120, 0)
  town.lend(town.shop, 30, 0)
  town.open_count()
  town.report(town.library, 185, 0)
  town.report(town.shop, 28, 0)
  pass_deadline()
  town
}

fn trips(town: City) -> List<Text> {
  town.cora.send(Server.handovers.list(town.campaign_id)).items.map(listed => {
    trip = listed.handover
    "{trip.giver.name} brings {handovers.receiver_name(trip)} {trip.edition.describe(trip.copies)}"
  })
}

test "nobody has to bring copies to a lender that never reported" {
  play(() => {
    town = short_city()
    town.cora.send(town.closing())
    expect trips(town) == []
  })
}
