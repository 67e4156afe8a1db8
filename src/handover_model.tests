// Plays generated runs of joining, leaving, sending, confirming and reopening, against a model
// that's written from NOTES.md. The proofs show that nothing forbidden is saved, which a server
// that refused everything would pass. This also shows that what's allowed is accepted.
import calls { Seen }
import random
import server/scenarios { TestClient }
import ./city { City, new_city, seat }
import ./handovers { ShownHandover }
import ./home
import ./main { play }
import ./people { invited }
import ./seats

with scenarios

table Person | is_coordinator: Bool {
  dev        | true
  eve        | true
  flo        | false
}

type Place = shop | library

// The shop gives both, and they're numbered in this order.
table Trip   | copies: Int {
  extras     | 3
  to_library | 2
}

type Step =
  | join(Person, Place)
  | leave(Person)
  | mark(Person, Trip, Bool)
  | confirm(Person, Trip, Int)
  | reopen
  | close

// ## The model

type Model {
  seats: Map<Person, Place> = Map(),
  ever_at_shop: Set<Person> = Set(),
  is_closed: Bool = true,
  is_sent: [Bool; 2] = [false, false],
  received: [Int; 2] = [0, 0],
}

fn Model.awaited(self, trip: Trip) -> Int { trip.copies - @received[Int(trip)] }

fn Model.receives(self, person: Person, trip: Trip) -> Bool {
  if @ever_at_shop.has(person) { return false }
  match trip {
    :extras => person.is_coordinator
    :to_library => @seats.get(person) is some(:library)
  }
}

fn Model.allows(self, step: Step) -> Bool {
  match step {
    :join(person, _) => not @seats.has(person)
    :leave(person) => @seats.has(person)
    :mark(person, trip, _) =>
      @is_closed and @seats.get(person) is some(:shop) and @awaited(trip) > 0
    :confirm(person, trip, arrived) =>
      @is_closed and @receives(person, trip) and arrived <= @awaited(trip)
    :reopen => @is_closed and @is_sent == [false, false] and @received == [0, 0]
    :close => not @is_closed
  }
}

fn Model.apply(edit self, step: Step) {
  match step {
    :join(person, place) => {
      @seats[person] = place
      if place is :shop { @ever_at_shop.add(person) }
    }
    :leave(person) => _ = @seats.swap_remove(person)
    :mark(_, trip, is_sent) => @is_sent[Int(trip)] = is_sent
    :confirm(_, trip, arrived) => @received[Int(trip)] += arrived
    :reopen => @is_closed = false
    :close => @is_closed = true
  }
}

fn every_step() -> List<Step> {
  var steps: List<Step> = [:reopen, :close]
  for person in Person.all {
    steps.extend([:join(person, :shop), :join(person, :library), :leave(person)])
    for trip in Trip.all {
      steps.extend([:mark(person, trip, true), :mark(person, trip, false)])
      steps.extend([:confirm(person, trip, 1), :confirm(person, trip, 2)])
    }
  }

  steps
}

// ## The server

// `people` has each Person's client and id. `planned` is the handovers as they were first listed.
type Scene { town: City, people: List<(TestClient, Text)>, planned: List<ShownHandover> }

fn Scene.new() -> Scene {
  town = new_city()
  town.lend(town.library, 10, 0)
  town.lend(town.shop, 10, 0)
  town.open_count()
  town.count(town.library, 8, 0)
  town.count(town.shop, 15, 0)
  town.close_count()
  Scene {
    people: Person.all.map(
      it => invited(it.name, if it.is_coordinator { :coordinator } else { :member })
    ),
    planned: Trip.all.map(trip => town.handover(Int(trip)).value),
    town,
  }
}

fn Scene.id_of(self, place: Place) -> Text {
  if place is :shop { @town.shop.id } else { @town.library.id }
}

fn Scene.seen(self, model: Model, trip: Trip) -> Seen<ShownHandover> {
  Seen.of(ShownHandover { ..@planned[Int(trip)], received: model.received[Int(trip)] })
}

// Fails if the server refuses.
fn Scene.attempt(self, model: Model, step: Step) {
  match step {
    :join(person, place) => seat(@town.cora, @people[Int(person)].0, @id_of(place))
    :leave(person) => {
      (client, id) = @people[Int(person)]
      client.send(Server.seats.remove(@id_of(model.seats.get(person) else :shop), id))
    }
    :mark(person, trip, is_sent) =>
      @people[Int(person)].0.send(Server.handovers.set_sent(@seen(model, trip), is_sent))
    :confirm(person, trip, arrived) =>
      @people[Int(person)].0.send(Server.handovers.confirm(@seen(model, trip), arrived))
    :reopen => @town.reopen_count()
    :close => @town.close_count()
  }
}

fn Scene.check_shown(self, model: Model) {
  trips = Trip.all.filter(_ => model.is_closed)
  is_settled = model.is_closed and trips.all(trip => model.awaited(trip) == 0)
  expect @town.cora.send(Server.home.summaries())[0].is_settled == is_settled
  for person in Person.all {
    if not person.is_coordinator and not model.seats.has(person) { continue }
    listing = @people[Int(person)].0.send(Server.handovers.list(@town.campaign_id))
    expect listing.is_settled == is_settled and listing.items.size == trips.size
    for i, trip in trips {
      item = listing.items[i]
      expect item.handover.received == model.received[i] and item.is_sent == model.is_sent[i]
      expect item.is_complete == (model.awaited(trip) == 0)
      expect item.is_giver == (model.seats.get(person) is some(:shop))
      expect item.is_receiver == model.receives(person, trip)
    }
  }
}

test "the server accepts just the steps in handing over that the model allows" (seed: u32) {
  set_time_limit(5m)
  play(() => {
    scene = Scene()
    var model = Model {}, rng = random.new(seed)
    for _ in 0..14 {
      // A refusal changes nothing, so all of those are tried. Leaving with no seat isn't refused.
      for step in every_step() {
        if model.allows(step) or step is :leave(_) { continue }
        expect scene.attempt(model, step) fails e and e.kind is :forbidden | :invalid | :not_found
      }

      allowed = every_step().filter(step => model.allows(step))
      step = allowed[rng.below(allowed.size)]
      scene.attempt(model, step)
      model.apply(step)
      scene.check_shown(model)
    }
  })
}
