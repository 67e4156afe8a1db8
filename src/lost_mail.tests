// Mail about a campaign or a partner's people outlasts whatever the relay answers.
import random
import server/scenarios { checkpoint, day, wait }
import ./cities { closed_regular_city, school_to_library }
import ./city { City, deadline, new_city, server_time }
import ./inbox { begin_outage, end_outage, mails_to }
import ./main { play, play_with_relay }
import ./people
import ./relay { Mailroom, Mood, Relay, Step, use_relay }
import ./stages

with scenarios, Relay = Mailroom()

// The school is to hear of both.
fn settle_again_and_invite(town: City) {
  town.correct(town.shop.person, 9, 0)
  town.settle_again()
  town.invite(town.school, "dee")
}

fn has_both(mails: [Text]) -> Bool {
  mails.any(it => it.contains("withdrawn when round 2 began") and it.contains("Bring 16 regular"))
    and mails.any(it => it.contains("has invited dee"))
}

test "mail that's refused for two seconds comes within the hour, and holds up no other" {
  play_with_relay(() => {
    town = closed_regular_city()
    use_relay()
    reply = each("552 5.2.2 Mailbox full", "550 Hourly sending limit reached")
    Relay.set_mood(Mood { to: "bo@", step: :recipient, reply })
    settle_again_and_invite(town)
    wait(2s)
    expect Relay.mail_for("ann").size == 1 and Relay.mail_for("cy").size == 1
    expect Relay.mail_for("bo").is_empty()
    Relay.set_mood(none)
    wait(1h)
    expect has_both(Relay.mail_for("bo")) and Relay.mail_for("bo").size == 2
  })
}

test "mail comes within an hour of the end of a 74-hour outage" {
  play(() => {
    town = closed_regular_city()
    wait(20s)
    begin_outage()
    settle_again_and_invite(town)
    wait(74h)
    since = checkpoint()
    end_outage(then_wait: 1h)
    expect has_both(mails_to("bo", since))
  })
}

// Each kind of mail, with some words that only it has.
table Kind       | words: Str {
  count_opened   | "is open"
  deadline_moved | "still waiting"
  count_closed   | "is closed"
  count_reopened | "has been reopened"
  never_arrived  | "never arrived"
  needs_checking | "needs checking"
  settled_again  | "settled again"
  seat_changed   | "has invited"
}

// Has the school sent one mail of this kind, while the relay is in this mood.
fn mail_school(kind: Kind, mood: Mood) -> City {
  is_early = kind is :count_opened | :deadline_moved
  town = if is_early { new_city() } else { closed_regular_city() }
  (cora, ann) = (copy town.cora, copy town.library.person)
  if is_early { town.lend_as_usual() } else { town.correct(town.school.person, -9, 0) }
  if kind is :deadline_moved { town.open_count() }
  if kind is :count_closed { town.reopen_count() }
  use_relay()
  Relay.set_mood(mood)
  match kind {
    :count_opened => town.open_count()
    :deadline_moved => cora.send(Server.stages.open_count(town.seen(), deadline + 1h))
    :count_closed => town.close_count()
    :count_reopened => town.reopen_count()
    :never_arrived => town.say_never_arrived(ann, school_to_library)
    :needs_checking => town.confirm(ann, school_to_library, 1)
    :settled_again => town.settle_again()
    :seat_changed => town.invite(town.school, "dee")
  }

  town
}

const refusals: List<Text> = [
  "", "421 4.3.2 Shutting down", "450 4.2.1 Try later", "452 4.2.2 Over quota", "500 What?",
  "530 5.7.0 Sign in first", "550 5.1.1 No such user", "550 Hourly sending limit reached",
  "552 5.2.2 Mailbox full", "553 5.1.3 Bad address", "554 5.7.1 Spam", "nonsense",
]

// The longest time without a try, from `start` until now.
fn longest_gap(start: Moment) -> Duration {
  times = [start] + Relay.tries_for("bo") + [server_time()]
  List.filled_by(times.size - 1, i => times[i + 1] - times[i]).max() else 0s
}

test "whatever the relay answers, each kind of mail is tried hourly until it's taken" (
  kind: Kind,
  seed: u32,
) {
  set_time_limit(5m)
  play_with_relay(() => {
    var rng = random.new(seed)
    (step, reply) = (Step.all[rng.below(3)], refusals[rng.below(refusals.size)])
    _ = mail_school(kind, Mood { to: if step is :sender { "" } else { "bo@" }, step, reply })
    refused_at = server_time()
    wait(4h)
    if step is not :sender { expect longest_gap(refused_at) <= 1h }
    wait(day * rng.below(30))
    expect Relay.mail_for("bo").is_empty()
    Relay.set_mood(none)
    wait(1h)
    expect Relay.mail_for("bo").map(it => it.contains(kind.words)) == [true]
  })
}

test "addresses that are refused hold up nobody else" {
  set_time_limit(5m)
  play_with_relay(() => {
    town = closed_regular_city()
    for i in 0..20 {
      town.cora.send(Server.people.invite_to_partner(town.school.id, "bo", "bo{i}@example.com"))
    }

    use_relay()
    Relay.set_mood(Mood { to: "bo", step: :recipient, reply: refusals[each(0..12)] })
    town.reopen_count()
    wait(5s)
    expect Relay.mail_for("ann").size == 1 and Relay.mail_for("cy").size == 1
    wait(30m)
    town.close_count()
    wait(5s)
    expect Relay.mail_for("ann").size == 2 and Relay.mail_for("cy").size == 2
  })
}

test "an address that's always refused is tried hourly for 30 days, and no longer" {
  set_time_limit(5m)
  play_with_relay(() => {
    town = closed_regular_city()
    use_relay()
    Relay.set_mood(Mood { to: "bo@", step: :recipient, reply: "550 5.1.1 No such user" })
    settle_again_and_invite(town)
    refused_at = server_time()
    wait(day * 30, jumps: 30 * 48)
    expect longest_gap(refused_at) <= 1h
    wait(1h)
    tries = Relay.tries_for("bo").size
    wait(day)
    expect Relay.tries_for("bo").size == tries
  })
}
