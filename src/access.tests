import calls { Seen }
import server/access_test { Customer }
import server/scenarios { TestClient, anonymous, wait }
import server/two_worlds
import ./account { joined, signed_in }
import ./campaigns
import ./cities { city_without_school }
import ./city { City, Lender, add_partner, book, new_city, new_lender, seat, server_time }
import ./corrections { Since }
import ./handovers
import ./main { play }
import ./people { invited }
import ./rounds { Basis }
import ./seats
import ./stages

// This fails if a user can see or change what's another's, or use what's only for staff. It finds
// each export by itself, and the list is of what's meant to be shared.
test "each route keeps users apart" with scenarios {
  set_time_limit(5m)
  access_test.run(play, set_up_users, [
    :shared("/_calls/account/join"),
    :shared("/_calls/reset/*"),
    :shared("/_calls/home/summaries"),
    :shared("/_calls/campaigns/one"),
    :shared("/_calls/figures/tally"),
    :shared("/_calls/statements/statement"),
    :shared("/_calls/statements/of_round"),
    :shared("/_calls/handovers/list"),
    :shared("/_calls/handovers/of_round"),
    :shared("/_calls/history/page"),
    :shared_input("/_calls/rounds/preview", "campaign_id"),
    :shared("/_calls/partners/list"),
    :shared("/_calls/partners/one"),
    :shared("/_calls/seats/application"),
    :shared("/_calls/seats/ask"),
    // Any partner may take part in any campaign, but only under its own id.
    :shared_input("/_calls/figures/*", "campaign_id"),
    :shared_input("/_calls/corrections/*", "campaign_id"),
    // Leaving a partner is noted in every campaign, whoever started it. rules.stet says whose
    // departure a change may note.
    :shared_table("departures"),
  ])
}

// The test above lets a `:shared` route send anything. Each of those below plays a scene twice,
// changing only a secret, and fails if any route then sends an outsider something different.
test "only staff can tell what a member's email address is" with scenarios {
  set_time_limit(5m)
  two_worlds.run(play, worlds => {
    (admin, (bo, _)) = (signed_in("admin"), invited("bo"))
    _ = worlds.secretly_either(
      owner: admin,
      outsiders: [bo, anonymous()],
      () => admin.post_call(Server.people.invite("Ann", "ann@example.com", :member)),
      () => admin.post_call(Server.people.invite("Ann", "amy@example.com", :member)),
    )

    try_settling_again([bo, anonymous()], "")
  })
}

test "until the count is closed, no other partner can tell what a count is" with scenarios {
  set_time_limit(5m)
  is_lending_again = each(false, true)
  two_worlds.run(play, worlds => {
    town = new_city()
    town.lend_as_usual()
    town.open_count()
    town.count(town.school, 45, 0)
    outsiders = [copy town.school.person, invited("mal").0, anonymous()]
    _ = worlds.secretly_either(
      owner: town.library.person,
      outsiders: outsiders,
      () => town.library.person.post_call(town.counting(town.library, 20, 3)),
      () => town.library.person.post_call(town.counting(town.library, 70, 0)),
    )

    if is_lending_again { town.reopen_lending() }
    try_proposing(outsiders)
    try_settling_again(outsiders, town.campaign_id)
  })
}

test "no other partner can tell what a waiting correction is" with scenarios {
  set_time_limit(10m)
  is_campaigns = each(false, true)
  two_worlds.run(play, worlds => {
    town = city_without_school()
    owner = if is_campaigns { town.cora } else { town.shop.person }
    outsiders = [copy town.library.person, copy town.school.person, invited("mal").0, anonymous()]
    _ = worlds.secretly_either(
      owner: owner,
      outsiders: outsiders,
      () => owner.post_call(town.correcting(owner, 9, 0)),
      () => owner.post_call(town.correcting(owner, if is_campaigns { 0 } else { -3 }, 2)),
    )

    // two_worlds can't make these up by itself.
    for outsider in outsiders {
      _ = outsider.post_call(Server.stages.reopen_lending(town.seen()))
      _ = outsider.post_call(town.reopening_count(due: server_time() + 1h))
      _ = outsider.post_call(town.counting_late(town.school, 9, 0))
    }

    // In one world the shop's correction then needs checking.
    _ = town.library.person.post_call(Server.handovers.confirm(town.handover(0), 1))
    try_proposing(outsiders)
    try_settling_again(outsiders, town.campaign_id)
  })
}

test "someone who is waiting to be let in can't tell that there's a campaign" with scenarios {
  set_time_limit(5m)
  two_worlds.run(play, worlds => {
    (cora, mal) = (signed_in("admin"), invited("mal").0)
    mal.send(Server.seats.ask(add_partner(cora, "Bay Books")))
    outsiders = [mal, anonymous()]
    _ = worlds.secretly(
      owner: cora,
      outsiders: outsiders,
      () => cora.post_call(Server.campaigns.start(book("Kindred"))),
    )

    try_proposing(outsiders)
    try_settling_again(outsiders, "")
  })
}

// two_worlds can't make up this call by itself.
fn try_proposing(outsiders: [TestClient]) {
  for outsider in outsiders {
    _ = outsider.post_call(Server.seats.propose(PartnerDetails { name: "Dock Cafe" }))
  }
}

// two_worlds can't make up a call to settle again, and doesn't try every preview.
fn try_settling_again(outsiders: [TestClient], campaign_id: Str) {
  basis = Basis {
    since: Since { campaign_id, revision: 2, round: 1 },
    waiting: [],
    to_check: [],
    confirmed: 0,
  }

  for outsider in outsiders {
    for spares_trips in [false, true] {
      _ = outsider.post_call(Server.rounds.preview(campaign_id, spares_trips))
      _ = outsider.post_call(Server.rounds.settle_again(Seen.of(basis), spares_trips))
    }
  }
}

// List what a lower role may use after `except`, so that a route that's added later is refused too.
const only_for_admins = """
  /_calls/people/* except /_calls/people/list /_calls/people/invite /_calls/people/withdraw
  /_calls/people/set_disabled /_calls/people/invite_to_partner
  """

// This is called for each of two users, on one server. If the test can't make an export work, it
// prints a line to add here, and a release waits for that.
fn set_up_users(name: Str) -> Customer {
  (user, signed_out, admin) = (joined(name), joined("old-{name}"), signed_in("admin"))
  expect signed_out.post("/_calls/sign_out", "").status() == 204
  ((clerk, _), (leaver, leaver_id)) =
    (invited("clerk-{name}", :coordinator), invited("left-{name}", :coordinator))
  partner_id = add_partner(admin, "{name} library")
  seat(admin, user, partner_id)
  joined("new-{name}").send(Server.seats.ask(partner_id))
  joined("founder-{name}").send(Server.seats.propose(PartnerDetails { name: "{name} shop" }))
  add_campaigns(
    admin,
    Lender { id: partner_id, person: user },
    new_lender(admin, "{name} school", "next-door-{name}"),
  )
  Customer {
    people: [user],
    staff: [copy admin, copy clerk],  // They may see every user's data.
    staff_only: [
      "/_calls/people/*", "/_calls/campaigns/start", "/_calls/campaigns/update",
      "/_calls/campaigns/delete", "/_calls/stages/*", "/_calls/partners/add",
      "/_calls/partners/remove", "/_calls/rounds/settle_again",
    ],
    refused: [(signed_out, "/_calls/account/me"), (clerk, only_for_admins)],
    leavers: [(leaver, admin.new_call(Server.people.set_disabled(leaver_id, true)))],
  }
}

// Leaves a campaign at each stage. In the third, the lender has copies both to give and to receive,
// and in the fourth it's set aside.
fn add_campaigns(admin: TestClient, lender: Lender, neighbor: Lender) {
  mistake = admin.send(Server.campaigns.start(book("Dawn")))
  admin.send(Server.campaigns.delete(Seen.of(admin.send(Server.campaigns.one(mistake)))))
  for stage in 0..4 {
    campaign_id = admin.send(Server.campaigns.start(book("Kindred")))
    town = City { cora: admin, campaign_id, library: lender, school: neighbor, shop: neighbor }
    town.lend(lender, 10, 0)
    if stage == 0 { continue }
    admin.send(Server.stages.open_count(town.seen(), server_time() + 49h))
    if stage == 3 {
      wait(50h)
      admin.send(town.closing_count())
      town.count_late(lender, 7, 0)
      continue
    }

    town.count(lender, 0, 4)
    if stage == 1 { continue }
    town.count(neighbor, 10, 0)
    admin.send(town.closing_count())
    town.confirm(lender.person, 0, 1)
    town.say_never_arrived(lender.person, 0)
    for is_sent in [true, false] { town.set_sent(lender.person, 1, is_sent) }

    town.correct(lender.person, 3, 0)
    town.settle_again()
    town.correct(lender.person, 2, 0)
    town.withdraw(lender.person)
    town.correct(lender.person, 1, 0)
  }
}
