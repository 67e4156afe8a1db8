// Mail that's held up asks only for what's still owed, and never follows its own withdrawal.
import server/scenarios { set_peer, wait }
import ./city { City, counted_city, deadline, school_to_library, shop_to_library, usual_start }
import ./handovers
import ./main { play, play_with_relay }
import ./notices { mail_to }
import ./relay { Mailroom, Mood, Relay, use_relay }
import ./round_notices { news_for, quiet_moment }
import ./stages

with scenarios, Relay = Mailroom()

fn reopen(town: City) {
  town.cora.send(Server.stages.reopen_count(town.seen(), deadline))
}

// Closing this has the school bring the library 18, and the shop bring it 6.
fn city_to_close() -> City {
  town = usual_start()
  reopen(town)
  town
}

fn end_outage() {
  set_peer("smtp", :ok)
  wait(15m)
}

test "case 6: held-up closing mail gives only what's still unconfirmed" {
  play(() => {
    (town, since) = (city_to_close(), quiet_moment())
    set_peer("smtp", :down)
    town.cora.send(town.closing())
    town.confirm(town.library.person, school_to_library, 18)
    town.confirm(town.library.person, shop_to_library, 4)
    end_outage()
    expect news_for("bo", since) == ["You have nothing to hand over or receive."]
    expect news_for("cy", since) == ["Bring 2 regular copies to Central Library."]
    expect news_for("ann", since) == ["Expect 2 regular copies from Bay Books."]
  })
}

test "case 6: so does a round's" {
  play(() => {
    (town, since) = (usual_start(), quiet_moment())
    set_peer("smtp", :down)
    town.correct(town.shop.person, 9, 0)
    town.settle_again()
    town.confirm(town.library.person, 0, 16)
    town.confirm(town.library.person, 1, 11)
    end_outage()
    expect news_for("bo", since).last() == "You have nothing to hand over or receive."
    expect news_for("cy", since).last() == "Bring 2 regular copies to Central Library."
    expect news_for("ann", since)[4..] == ["Expect 2 regular copies from Bay Books."]
  })
}

test "so does mail about copies that never arrived" {
  play(() => {
    (town, since) = (usual_start(), quiet_moment())
    set_peer("smtp", :down)
    ann = town.library.person
    ann.send(Server.handovers.report_never_arrived(town.handover(school_to_library)))
    town.confirm(ann, school_to_library, 10)
    end_outage()
    expect news_for("bo", since) == [
      "Some have since been received, which leaves 8 regular copies. Please bring them, or report being short. They can still be confirmed until the next round.",
    ]
  })
}

test "case 7: if the relay is slow with the closing mail, its withdrawal still comes last" {
  play_with_relay(() => {
    town = city_to_close()
    use_relay()
    Relay.set_mood(Mood { to: "bo@", step: each(:recipient, :end_of_mail), delay: 20s })
    town.cora.send(town.closing())
    wait(8s)
    Relay.set_mood(none)
    is_reopened = each(true, false)
    if is_reopened {
      reopen(town)
    } else {
      town.correct(town.shop.person, 9, 0)
      town.settle_again()
    }

    wait(2s)
    expect Relay.mail_for("cy").size == 2
    wait(20s)
    [first, last] = Relay.mail_for("bo") else panic("the school has two mails")
    expect first.contains("Bring 18 regular copies")
    expect last.contains(if is_reopened { "handovers are withdrawn" } else { "Bring 16 regular" })
  })
}
