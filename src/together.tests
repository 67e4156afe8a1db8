// What happens between people: races, lost replies, crashes and screens that are out of date.
import tasks
import test_tabs { css }
import server/scenarios { becomes_true, kill, start, wait }
import ./account { joined }
import ./cities {
  city_three_short, city_with_trip_to_spare, closed_city, closed_regular_city, counted_city,
  school_to_library,
}
import ./city { City, seat }
import ./handovers
import ./main { play }
import ./people { id_of }
import ./rounds
import ./screens { table_rows }
import ./seats
import ./statements

with scenarios

fn received(town: City) -> Int { town.handover(school_to_library).value.received }

test "of three colleagues who confirm the same box at once, one is counted" {
  play(() => {
    town = closed_city()
    colleagues = ["di", "ed", "flo"].map(name => joined(name))
    for person in colleagues { seat(town.cora, person, town.library.id) }
    confirming = Server.handovers.confirm(town.handover(school_to_library), 5)
    replies = simulate(only: [], () => tasks.map_index(3, i => colleagues[i].post_call(confirming)))
    expect replies.count(reply => reply.status() == 200) == 1 and received(town) == 5
  })
}

test "if a count and the closing race, just one of them happens" {
  play(() => {
    town = counted_city()
    (counting, closing) = (town.counting(town.shop, 4, 2), town.closing_count())
    worked = simulate(only: [], () => tasks.map_index(2, i => {
      reply = if i == 0 {
        town.shop.person.post_call(counting)
      } else {
        town.cora.post_call(closing)
      }

      reply.status() == 200
    }))

    expect worked[0] != worked[1]
    expect (town.seen().value.stage is :closed) == worked[1]
    expect town.figures(town.shop).held?.regular == if worked[0] { 4 } else { 24 }
  })
}

test "if a confirmation and a reopening race, just one of them happens" {
  play(() => {
    town = closed_city()
    confirming = Server.handovers.confirm(town.handover(school_to_library), 18)
    reopening = town.reopening_count()
    worked = simulate(only: [], () => tasks.map_index(2, i => {
      reply = if i == 0 {
        town.library.person.post_call(confirming)
      } else {
        town.cora.post_call(reopening)
      }

      reply.status() == 200
    }))

    expect worked[0] != worked[1]
    expect (town.seen().value.stage is :closed) == worked[0]
  })
}

test "if a giver's mark and a reopening race, just one of them happens" {
  play(() => {
    town = closed_city()
    marking = Server.handovers.set_sent(town.handover(school_to_library), true)
    reopening = town.reopening_count()
    worked = simulate(only: [], () => tasks.map_index(2, i => {
      reply = if i == 0 {
        town.school.person.post_call(marking)
      } else {
        town.cora.post_call(reopening)
      }

      reply.status() == 200
    }))

    expect worked[0] != worked[1]
    expect (town.seen().value.stage is :closed) == worked[0]
  })
}

test "a confirmation is saved once, whatever the network does" with test_tabs {
  play(() => {
    town = closed_city()
    tab = town.library.person.open_tab(town.address())
    tab.click("Confirm receipt: Receive 18 regular copies from Hill School")
    tab.type("How many have just arrived?", "5")
    tab.set_network(each(:lost_request(1), :lost_reply(1), :repeat(5s)))
    tab.click("Confirm")
    wait(45s)
    expect received(town) == 5 and tab.count(css("dialog")) == 0
  })
}

test "a confirmation is saved once, even if the server crashes or its disk fails" {
  set_time_limit(5m)
  play(() => {
    town = closed_city()
    confirming = Server.handovers.confirm(town.handover(school_to_library), 5)
    same_call = town.library.person.with_header("idempotency-key", "first-box")
    _ = simulate(() => same_call.post_call(confirming))
    same_call.send(confirming)
    expect received(town) == 5
  })
}

test "a settlement and its receipts outlast a restart" {
  play(() => {
    town = closed_city()
    town.confirm(town.library.person, school_to_library, 5)
    (statement, listed) =
      (Server.statements.statement(town.campaign_id), Server.handovers.list(town.campaign_id))
    before = (town.shop.person.send(statement), town.shop.person.send(listed))
    kill()
    start([])
    expect (town.shop.person.send(statement), town.shop.person.send(listed)) == before
  })
}

test "a count that arrives just after the closing is refused in plain words" with test_tabs {
  play(() => {
    town = counted_city()
    tab = town.shop.person.open_tab(town.address())
    tab.type("Regular print", "30")
    tab.set_network(:late_request(2s))
    tab.click("Save count")
    town.close_count()
    expect becomes_true(
      15s,
      () => tab.has_text(css("body"), "The count has been closed, so it can't be changed."),
    )
    expect town.figures(town.shop).held?.regular == 24
  })
}

test "a coordinator is stopped once if a count changes while they decide to close" with test_tabs {
  play(() => {
    town = counted_city()
    tab = town.cora.open_tab(town.address())
    tab.click("Close the count")
    town.count(town.shop, 4, 2)
    wait(5s)
    tab.click("Close and settle")
    expect tab.has_text(css("body"), "has changed since")
      and town.seen().value.stage is :counting(_)
    expect table_rows(tab)[0] == "Bay Books | 20 | 4 | 2 | 2"
    tab.click("Close the count")
    tab.click("Close and settle")
    expect town.seen().value.stage is :closed
  })
}

test "someone who has been removed from a partner can't act from the screen that they left open" {
  play(() => {
    town = closed_city()
    confirming = Server.handovers.confirm(town.handover(school_to_library), 18)
    ann_id = id_of(town.cora, "ann")
    town.cora.send(Server.seats.remove(town.library.id, ann_id))
    expect town.library.person.send(confirming) fails e and e.kind is :forbidden
  })
}

test "if a round races a confirmation, a mark or a new correction, just one of them happens" {
  play(() => {
    town = closed_regular_city()
    town.correct(town.shop.person, 9, 0)
    (rival, seen, settling) = (each(0..3), town.handover(school_to_library), town.settling_again())
    correcting = town.correcting(town.shop.person, 8, 0)
    worked = simulate(only: [], () => tasks.map_index(2, i => {
      reply = match (i, rival) {
        (0, 0) => town.library.person.post_call(Server.handovers.confirm(seen, 18))
        (0, 1) => town.school.person.post_call(Server.handovers.set_sent(seen, true))
        (0, _) => town.shop.person.post_call(correcting)
        else => town.cora.post_call(settling)
      }

      reply.status() == 200
    }))

    expect worked[0] != worked[1]
    shop = town.reporter(town.shop.person)
    expect (shop.since.round, shop.held.regular) == if worked[1] { (2, 33) } else { (1, 24) }
  })
}

test "if a correction races a confirmation, it needs checking just if it was saved first" {
  play(() => {
    town = closed_regular_city()
    correcting = town.correcting(town.school.person, -3, 0)
    confirming = Server.handovers.confirm(town.handover(school_to_library), 15)
    _ = simulate(
      only: [],
      () => tasks.all(
        () => town.school.person.send(correcting),
        () => town.library.person.send(confirming),
      ),
    )

    kill()
    start([])
    expect town.reporter(town.school.person).needs_checking
      == town.deeds()[0].starts_with("confirmed")
  })
}

test "of a reopening and two rounds that are asked for at once, one happens" {
  play(() => {
    town = closed_regular_city()
    town.correct(town.shop.person, 9, 0)
    asked = [
      town.reopening_count(),
      town.settling_again(),
      town.settling_again(),
    ]
    replies = simulate(only: [], () => tasks.map_index(3, i => town.cora.post_call(asked[i])))
    expect replies.count(reply => reply.status() == 200) == 1
  })
}

test "if a ticked round races an unticked one, what's saved is what the winner's preview showed" {
  play(() => {
    town = city_with_trip_to_spare()
    shown = [false, true].map(
      it => town.cora.send(Server.rounds.preview(town.campaign_id, it))?.statement
    )
    asked = [false, true].map(it => town.settling_again(spares_trips: it))
    worked = simulate(
      only: [],
      () => tasks.map_index(2, i => town.cora.post_call(asked[i]).status() == 200),
    )
    expect worked[0] != worked[1] and shown[0] != shown[1]
    expect town.cora.send(Server.statements.statement(town.campaign_id))
      == shown[if worked[0] { 0 } else { 1 }]
  })
}

test "a correction is taken in once, even if the server crashes or its disk fails" {
  set_time_limit(5m)
  play(() => {
    town = city_three_short()
    town.say_never_arrived(town.library.person, school_to_library)
    settling = town.settling_again()
    same_call = town.cora.with_header("idempotency-key", "second-round")
    _ = simulate(() => same_call.post_call(settling))
    same_call.send(settling)
    kill()
    start([])
    school = town.reporter(town.school.person)
    expect school.since.round == 2 and school.held.regular == 27 and school.waiting is none
  })
}
