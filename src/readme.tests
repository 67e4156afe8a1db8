// Plays the campaign in README.md, by the words that it says to press.
import test_tabs { BrowserTab, css, open_tab }
import server/scenarios { checkpoint }
import ./account { mailed_code, sign_in_by_form }
import ./main { play }
import ./screens { table_rows }

with scenarios, test_tabs

// Returns the tab in which the partner's first person has signed in.
fn add_and_invite(admin: BrowserTab, partner: Str, name: Str) -> BrowserTab {
  (mailbox, since) = (name.lower_ascii(), checkpoint())
  admin.click("Partners")
  admin.click("Add a partner")
  admin.type("Name", partner)
  admin.click("Add")
  admin.click(partner)
  admin.click("Invite someone")
  admin.type("Their name", name)
  admin.type("Their email", "{mailbox}@example.com")
  admin.click("Invite")

  tab = open_tab("/reset#{mailed_code(mailbox, since)}", browser: mailbox)
  tab.type("Password", "a-password")
  tab.click("Set password")
  tab.click("Sign in with it")
  sign_in_by_form(tab, mailbox, "a-password")
  tab
}

fn open_campaign(tab: BrowserTab) {
  tab.click("Campaigns")
  tab.click("Kindred")
}

fn save(tab: BrowserTab, button: Str, regular: Int, large_print: Int) {
  open_campaign(tab)
  tab.type("Regular print", "{regular}")
  tab.type("Large print", "{large_print}")
  tab.click(button)
}

fn confirm(tab: BrowserTab) {
  open_campaign(tab)
  tab.click(css("button", text: "Confirm receipt"))
  tab.click("Confirm")
}

test "the campaign in README.md runs as shown" {
  play(() => {
    admin = open_tab("/")
    sign_in_by_form(admin, "admin", "a-password")
    admin.click("Start a campaign")
    admin.type("Title", "Kindred")
    admin.type("Author", "Octavia E. Butler")
    admin.click("Open for lending")
    ann = add_and_invite(admin, "Central Library", "Ann")
    bo = add_and_invite(admin, "Hill School", "Bo")

    save(ann, "Save loan", 30, 4)
    save(bo, "Save loan", 20, 0)
    open_campaign(admin)
    admin.type("Counts are due by", "2027-03-04T09:00")
    admin.click("Open the count")
    save(ann, "Save count", 12, 4)
    save(bo, "Save count", 33, 1)
    open_campaign(admin)
    admin.click("Close the count")
    admin.click("Close and settle")

    admin.click("Settlement")
    expect table_rows(admin, ".regular") == [
      "Central Library | 30 | 3.00 | 3 | 27 | 12 | Receives 15",
      "Hill School | 20 | 2.00 | 2 | 18 | 33 | Gives 15",
    ]
    open_campaign(bo)
    handovers = bo.texts(css(".handover h3"))
    expect handovers
      == ["Bring 15 regular copies to Central Library", "Bring 1 large print copy to the campaign"]

    for title in handovers { bo.click("Mark as sent: {title}") }
    expect bo.is_visible("0 of 2 handovers complete, with 16 copies still to be received")
    confirm(ann)
    confirm(admin)
    expect admin.has_text(
      css(".alert"),
      "Every handover has been received, so this campaign is settled.",
    )
  })
}
