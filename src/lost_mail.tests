// Mail about a campaign or a partner's people outlasts whatever the relay answers.
import server/scenarios { checkpoint, set_peer, wait }
import ./city { City, usual_start }
import ./main { play, play_with_relay }
import ./people
import ./relay { Mailroom, Mood, Relay, use_relay }

with scenarios, Relay = Mailroom()

// The school is to hear of both.
fn settle_again_and_invite(town: City) {
  town.correct(town.shop.person, 9, 0)
  town.settle_again()
  town.cora.send(Server.people.invite_to_partner(town.school.id, "dee", "dee@example.com"))
}

fn has_both(mails: [Text]) -> Bool {
  mails.any(it => it.contains("withdrawn when round 2 began") and it.contains("Bring 16 regular"))
    and mails.any(it => it.contains("has invited dee"))
}

test "case 5: mail that's refused for two seconds comes within the hour, and holds up no other" {
  play_with_relay(() => {
    town = usual_start()
    use_relay()
    reply = each("552 5.2.2 Mailbox full", "550 Hourly sending limit reached")
    Relay.set_mood(Mood { to: "bo@", step: :recipient, reply })
    settle_again_and_invite(town)
    wait(2s)
    expect Relay.mail_for("ann").size == 1 and Relay.mail_for("cy").size == 1
    expect Relay.mail_for("bo").is_empty()
    Relay.set_mood(none)
    wait(1h)
    expect has_both(Relay.mail_for("bo")) and Relay.mail_for("bo").size == 2
  })
}

test "case 5: mail comes within an hour of the end of a 74-hour outage" {
  play(() => {
    town = usual_start()
    wait(20s)
    set_peer("smtp", :down)
    settle_again_and_invite(town)
    wait(74h)
    since = checkpoint()
    set_peer("smtp", :ok)
    wait(1h)
    expect has_both(since.outgoing_calls("MAIL bo@example.com").map(sent => sent.body))
  })
}
