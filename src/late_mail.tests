// Mail that's held up asks only for what's still owed, and never follows its own withdrawal.
import calls { Edit, Seen }
import random
import server/scenarios { wait }
import ./cities { closed_regular_city, reopened_city, school_to_library, shop_to_library }
import ./city { City, server_time }
import ./handovers { ShownHandover }
import ./inbox { begin_outage, end_outage, news_for, quiet_moment }
import ./main { play, play_with_relay }
import ./relay { Mailroom, Mood, Relay, Step, use_relay }
import ./partners { PartnerDetails }

with scenarios, Relay = Mailroom()

test "held-up closing mail gives only what's still unconfirmed" {
  play(() => {
    (town, since) = (reopened_city(), quiet_moment())
    begin_outage()
    town.close_count()
    town.confirm(town.library.person, school_to_library, 18)
    town.confirm(town.library.person, shop_to_library, 4)
    end_outage()
    expect news_for("bo", since) == ["You have nothing to hand over or receive."]
    expect news_for("cy", since) == ["Bring 2 regular copies to Central Library."]
    expect news_for("ann", since) == ["Expect 2 regular copies from Bay Books."]
  })
}

test "held-up mail about a round gives only what's still unconfirmed" {
  play(() => {
    (town, since) = (closed_regular_city(), quiet_moment())
    begin_outage()
    town.correct(town.shop.person, 9, 0)
    town.settle_again()
    town.confirm(town.library.person, 0, 16)
    town.confirm(town.library.person, 1, 11)
    end_outage()
    expect news_for("bo", since).last() == "You have nothing to hand over or receive."
    expect news_for("cy", since).last() == "Bring 2 regular copies to Central Library."
    expect news_for("ann", since)[4..] == ["Expect 2 regular copies from Bay Books."]
  })
}

test "held-up mail about copies that never arrived gives only what's still unconfirmed" {
  play(() => {
    (town, since) = (closed_regular_city(), quiet_moment())
    begin_outage()
    ann = town.library.person
    town.say_never_arrived(ann, school_to_library)
    town.confirm(ann, school_to_library, 10)
    end_outage()
    expect news_for("bo", since) == [
      "Some have since been received, which leaves 8 regular copies. Please bring them, or report being short. They can still be confirmed until the next round.",
    ]
  })
}

test "held-up mail and the handovers give a partner's new name, and the history its old one" {
  play(() => {
    (town, since) = (reopened_city(), quiet_moment())
    ann = town.library.person
    begin_outage()
    town.close_count()
    town.confirm(ann, school_to_library, 10)
    details = ann.send(Server.partners.one(town.library.id)).partner.details
    renaming = Edit.of(details, PartnerDetails { ..details, name: "Main Library" })
    _ = ann.send(Server.partners.update(town.library.id, renaming))
    expect town.trips() == [
      "Hill School brings Main Library 18 regular copies",
      "Bay Books brings Main Library 6 regular copies",
    ]
    end_outage()
    expect news_for("bo", since) == ["Bring 8 regular copies to Main Library."]
    expect town.deeds()[0]
      == "confirmed that Central Library received 10 regular copies from Hill School"
  })
}

test "if the relay is slow with the closing mail, its withdrawal still comes last" {
  play_with_relay(() => {
    town = reopened_city()
    use_relay()
    Relay.set_mood(Mood { to: "bo@", step: each(:recipient, :end_of_mail), delay: 20s })
    town.close_count()
    wait(8s)
    Relay.set_mood(none)
    is_reopened = each(true, false)
    if is_reopened {
      town.reopen_count()
    } else {
      town.correct(town.shop.person, 9, 0)
      town.settle_again()
    }

    wait(2s)
    expect Relay.mail_for("cy").size == 2
    wait(20s)
    [first, last] = Relay.mail_for("bo") else panic("the school has two mails")
    expect first.contains("Bring 18 regular copies")
    expect last.contains(if is_reopened { "handovers are withdrawn" } else { "Bring 16 regular" })
  })
}

// What the school has left to bring, from some time on. `plan` counts the closings, reopenings and
// rounds so far.
data Owed { from: Moment, plan: Int, copies: Int }

fn schools_trips(town: City) -> List<ShownHandover> {
  town.cora.send(Server.handovers.list(town.campaign_id)).items
    .map(it => it.handover)
    .filter(it => it.giver?.id == town.school.id and it.received < it.copies)
}

// Does one thing that the school may be mailed about. Returns true if that ends a plan.
fn take_step(town: City, edit rng: random.Rng) -> Bool {
  if town.seen().value.stage is not :closed {
    town.close_count()
    return true
  }

  match rng.below(8) {
    0 | 1 | 2 => {
      town.reopen_count() catch _ { return false }  // It's refused once handing over has begun.
      return true
    }
    3 => {
      town.correct(town.shop.person, 1 + rng.below(4), 0)
      town.settle_again()
      return true
    }
    else => {}
  }

  trip = schools_trips(town).first_where(it => it.receiver?.id == town.library.id) else return false
  town.library.person.send(
    if rng.below(2) == 0 {
      Server.handovers.report_never_arrived(Seen.of(trip))
    } else {
      Server.handovers.confirm(Seen.of(trip), 1 + rng.below(trip.copies - trip.received))
    }
  )

  false
}

// "Please bring them" is about the last number before it.
fn copies_asked_for(mail: Str) -> Int {
  if mail.cut_text("Please bring") is (before, some(_)) {
    return before.words().list().filter_map(word => word.to_int()).last() else 0
  }

  mail.lines().filter_map(line => line.strip_prefix("Bring ")?.cut(' ').0.to_int()).sum()
}

test "however the relay behaves, mail asks for what's owed, and before its withdrawal" (seed: u32) {
  set_time_limit(5m)
  play_with_relay(() => {
    var rng = random.new(seed)
    town = reopened_city()
    use_relay()
    var story: List<Owed> = [Owed { from: server_time(), plan: 0, copies: 0 }]
    for _ in 0..12 {
      (step, delay) = (Step.all[1 + rng.below(2)], 5s * rng.below(8))
      Relay.set_mood(match rng.below(3) {
        0 => none
        1 => Mood { to: "bo@", step, delay }
        else => Mood { to: "bo@", step, delay, reply: "450 4.2.1 Try later" }
      })

      (from, plan) = (server_time(), story[story.size - 1].plan)
      is_new_plan = take_step(town, edit rng)
      copies = schools_trips(town).sum(it => it.copies - it.received)
      story.push(Owed { from, plan: if is_new_plan { plan + 1 } else { plan }, copies })
      wait(2s + 10s * rng.below(3) + 5m * (rng.below(6) / 5))
    }

    Relay.set_mood(none)
    wait(20m)
    var latest_plan = 0
    for mail in Relay.taken_for("bo") {
      // A mail that began during a step may have been written on either side of it.
      at = story.find_last_where(it => it.from <= mail.began) else panic("the story began first")
      sides = story[if mail.began - story[at].from < 1s { max(at - 1, 0) } else { at }..=at]
      asked = copies_asked_for(mail.text)
      if mail.text.contains("is closed") or mail.text.contains("settled again") {
        expect sides.any(it => asked == it.copies)
      }

      expect asked == 0 or sides.any(it => asked <= it.copies and it.plan >= latest_plan)
      latest_plan = max(latest_plan, sides[0].plan)
    }

    expect not Relay.mail_for("bo").is_empty()
  })
}
