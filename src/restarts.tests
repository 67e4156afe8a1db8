// Saved data and waiting mail outlast a restart, and an upgrade.
import test_tabs
import server/scenarios { Checkpoint, checkpoint, send_sigterm, start, wait }
import ./account { signed_in }
import ./cities { reopened_city, school_to_library }
import ./city { City, Lender }
import ./home
import ./inbox { begin_outage, end_outage, mails_to, quiet_moment }
import ./main { play, play_on_data }
import ./partners
import ./screens { table_rows, warnings }

with scenarios, test_tabs

// Leaves the school a mail in each queue.
fn hold_up_mail(town: City) {
  begin_outage()
  town.close_count()
  town.correct(town.school.person, -3, 0)
  town.confirm(town.library.person, school_to_library, 15)
  town.invite(town.school, "dee")
}

fn expect_nothing_lost(town: City, since: Checkpoint) {
  mails = mails_to("bo", since)
  expect mails.size == 3
  for words in ["Bring 3 regular copies", "Hill School needs checking", "has invited dee"] {
    expect mails.count(it => it.contains(words)) == 1
  }

  expect warnings(town) == ["The correction for Hill School needs checking"]
  town.settle_again()
  expect town.losses() == [7, 4, 3]
}

test "held-up mail and a correction that needs checking outlast a restart" {
  play(() => {
    (town, since) = (reopened_city(), quiet_moment())
    hold_up_mail(town)
    send_sigterm()
    end_outage(then_wait: 0s)
    start([])
    wait(15m)
    expect_nothing_lost(town, since)
  })
}

// This is the data folder of a scene that ran on commit a8b23bf, so no later build can remake it.
// Its campaign for Kindred is as `hold_up_mail` leaves it. In another, for Dawn, the library and
// the shop each lent 10, and counted 4 and 14. During the same outage the shop reported 2 found,
// round 2 began, and the library confirmed 1 of its 6 and said that the rest never arrived.
const old_data = embed "old_data/"

fn old_city(title: Str) -> City {
  // Every scene makes the same keys for its calls, and the old one's are still remembered.
  cora = signed_in("admin").with_header("idempotency-key", "after-the-upgrade")
  summary = cora.send(Server.home.summaries()).first_where(it => it.campaign.details.title == title)
  ids = cora.send(Server.partners.list()).map(partner => partner.id)
  City {
    campaign_id: summary?.campaign.id else panic("it was saved"),
    library: Lender { id: ids[0], person: signed_in("ann") },
    school: Lender { id: ids[1], person: signed_in("bo") },
    shop: Lender { id: ids[2], person: signed_in("cy") },
    cora,
  }
}

test "held-up mail and a correction that needs checking outlast an upgrade" {
  play_on_data(old_data, () => {
    wait(15m)
    expect_nothing_lost(old_city("Kindred"), Checkpoint {})
  })
}

test "a round, copies that never arrived, and the mail about each outlast an upgrade" {
  play_on_data(old_data, () => {
    wait(15m)
    town = old_city("Dawn")
    mails = mails_to("cy", Checkpoint {}).filter(it => it.contains("Dawn")).sorted()
    expect mails.map(it => Text(it.cut_text("\n\nhttps").0)) == [
      """
        In the campaign for Dawn, we've been told that 5 regular copies from Bay Books never arrived at Central Library.

        Please bring them, or report being short. They can still be confirmed until the next round.
        """,
      """
        The campaign for Dawn has been settled again.

        These weren't confirmed, and were withdrawn when round 2 began:
        5 regular copies to Central Library.

        In round 2, Bay Books bears no loss.
        Bring 5 regular copies to Central Library.
        """,
    ]
    expect table_rows(town.cora.open_tab(town.address()))
      == ["Bay Books | Central Library | Regular print | 6 | 5 of 6 never arrived"]
  })
}
