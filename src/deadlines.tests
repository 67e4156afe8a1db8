// How much time the lenders are given to count.
import test_tabs { css, open_blank_tab }
import time
import server/scenarios { checkpoint, move_clock, wait }
import ./account { sign_in_by_form }
import ./cities { counted_city }
import ./city { City, new_city, server_time }
import ./history
import ./inbox { mail_to }
import ./main { play, play_an_hour_early }
import ./stages

with scenarios

test "a week's deadline can't be cut to under a second, so as to close over a lender" {
  play(() => {
    town = new_city()
    town.lend_as_usual()
    town.cora.send(Server.stages.open_count(town.seen(), server_time() + 168h))
    cutting = Server.stages.open_count(town.seen(), server_time() + 900ms)
    expect town.cora.send(cutting) fails e and e.kind is :invalid
    wait(1s)
    expect town.close_count() fails e and e.message.contains("have until the deadline")
  })
}

// That day and time in March, by UTC.
fn march(day: Int, clock: Str) -> Moment {
  time.parse("2027-03-{day.zero_pad(2)}T{clock}:00Z") else panic("that's a time")
}

// A request takes a millisecond or so to arrive, so this is sent just before `now`. stages.tests
// has the exact limit.
fn set_deadline(town: City, now: Moment, deadline: Moment) {
  setting = Server.stages.open_count(town.seen(), deadline)
  move_clock(now - 100ms - server_time())
  town.cora.send(setting)
}

fn expect_too_soon(town: City, now: Moment, deadline: Moment) {
  deeds = Server.history.page(town.campaign_id, "")
  before = (town.seen().value, town.cora.send(deeds))
  expect set_deadline(town, now, deadline) fails e and e.message.contains("at least 48 hours")
  expect (town.seen().value, town.cora.send(deeds)) == before
}

test "the count is opened with 48 hours to go, and not a minute less" {
  play_an_hour_early(() => {
    town = new_city()
    town.lend_as_usual()
    expect_too_soon(town, march(1, "09:00"), march(3, "08:59"))
    opened = checkpoint()
    set_deadline(town, march(1, "09:00"), march(3, "09:00"))
    expect town.seen().value.stage == :counting(march(3, "09:00"))
    expect mail_to("ann", opened).contains("Counts are due by Wednesday 3 March 2027 at 09:00 UTC.")
  })
}

test "bringing a deadline forward takes 48 hours, as does opening again, but putting it off doesn't" {
  play(() => {
    town = new_city()
    town.lend_as_usual()
    set_deadline(town, server_time(), march(8, "09:00"))
    expect_too_soon(town, march(2, "09:00"), march(3, "09:00"))
    set_deadline(town, march(2, "09:00"), march(4, "09:00"))
    set_deadline(town, march(4, "08:00"), march(4, "10:00"))
    town.reopen_lending()
    expect_too_soon(town, march(4, "08:00"), march(4, "10:00"))
  })
}

test "a deadline that's put off, or set by reopening, still has to be in the future" {
  play(() => {
    town = new_city()
    town.lend_as_usual()
    set_deadline(town, server_time(), march(4, "09:00"))
    expect set_deadline(town, march(5, "09:00"), march(5, "08:00")) fails e
      and e.message == "Choose a time that hasn't passed."
    town.close_count()
    expect town.reopen_count(due: march(5, "08:00")) fails e
      and e.message == "Choose a time that hasn't passed."
  })
}

test "a deadline that's too soon is refused beside its field" with test_tabs {
  play(() => {
    town = new_city()
    town.lend_as_usual()
    is_open = each(false, true)
    if is_open { town.open_count() }
    tab = town.cora.open_tab(town.address())
    if is_open { tab.click("Move the deadline") }
    tab.type("Counts are due by", "2027-03-02T12:00")
    tab.click(if is_open { "Move it" } else { "Open the count" })
    expect tab.has_text(css("label + .field-error"), "at least 48 hours away")
  })
}

test "the mail about a moved deadline gives the new one, by UTC" with test_tabs {
  play(() => {
    town = new_city()
    town.lend_as_usual()
    town.open_count()
    (tab, moved) = (open_blank_tab(), checkpoint())
    tab.set_time_zone("America/New_York")
    tab.visit(town.address())
    sign_in_by_form(tab, "admin", "a-password")
    tab.click("Move the deadline")
    tab.type("Counts are due by", "2027-03-08T21:30")
    tab.click("Move it")
    expect mail_to("ann", moved).contains("Counts are due by Tuesday 9 March 2027 at 02:30 UTC.")
  })
}

test "the mail about a reopened count gives its deadline" {
  play(() => {
    town = counted_city()
    town.close_count()
    reopened = checkpoint()
    town.reopen_count(due: march(1, "17:05"))
    expect mail_to("bo", reopened).contains("Counts are due by Monday 1 March 2027 at 17:05 UTC.")
  })
}
