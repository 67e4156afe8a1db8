# Books Lent to the City

This is a web app for a citywide read. Libraries, schools and shops, which it calls partners, pool their copies of one book, and those copies wander all over town. Each partner records how many it lent and, at the end, how many it holds. A coordinator then closes the count. The app shares the missing copies in proportion to the loans, and lists who should hand how many to whom. Regular and large print are settled separately, and any extra copies go to the campaign.

## A small campaign
The app is written in Stet, so you need `stet` to run it. Start the server from this folder:

    ADMIN_EMAIL=you@example.com ADMIN_PASSWORD=a-long-password stet run

It saves its data in data/, and prints each mail in the terminal. You'll play three people. Use a separate browser profile for each, or press **Sign out** between them.

1. Open http://127.0.0.1:8080, and sign in with that address and password. You're now the admin, who is also a coordinator.
2. Press **Start a campaign**. Enter the title Kindred and the author Octavia E. Butler, and press **Open for lending**.
3. Under **Partners**, press **Add a partner**, enter Central Library and press **Add**. Add Hill School in the same way.
4. Open Central Library, press **Invite someone**, and invite Ann at ann@example.com. Invite Bo to Hill School at bo@example.com.
5. The terminal now shows a link for each of them. Open it, choose a password, and sign in as that person.
6. As Ann and then as Bo, open Kindred, enter the loan from the table below, and press **Save loan**.
7. As the admin, open Kindred, choose a deadline that's three days away, and press **Open the count**.
8. As Ann and then as Bo, enter the count from the table, and press **Save count**.
9. As the admin, press **Close the count** and then **Close and settle**. Everyone has counted, so you needn't wait for the deadline.

| Partner | Lends regular | Lends large print | Counts regular | Counts large print |
|-|-|-|-|-|
| Central Library (Ann) | 30 | 4 | 12 | 4 |
| Hill School (Bo) | 20 | 0 | 33 | 1 |

They lent 50 regular copies and hold 45, so 5 are missing. The **Settlement** tab shows that the library goes without 3 and gets back 27, and that the school goes without 2 and gets back 18. No large print is missing, and one copy is extra. So Bo's page lists two handovers:

    Bring 15 regular copies to Central Library
    Bring 1 large print copy to the campaign

10. As Bo, press **Mark as sent** on each. That doesn't complete them, since only a receiver can.
11. As Ann, press **Confirm receipt** and then **Confirm**, for the 15 copies.
12. As the admin, confirm the campaign's one copy in the same way. The page now says "Every handover has been received, so this campaign is settled."

### When things go less smoothly
If a lender hasn't counted by the deadline, the coordinator can close without it. It's then set aside, and neither gives nor receives. If copies turn up late or never arrive, a partner reports a correction, and a set-aside lender can send a late count. A coordinator then previews a further round, and settles again. The preview warns of any correction that may count copies twice, and can spare people the trip for a single copy wherever the losses stay fair without it.

People don't have to be invited, since they can also create an account and ask to join a partner. NOTES.md has all of the rules.

## Limits
- **The app can't know whether a count or a correction is true,** or which copies a correction covers. It only asks for a check when copies that it may cover are confirmed afterward, and a coordinator may go ahead anyway.
- **Coordinators are trusted with who gets in.** One could invite a second address of their own into any partner, and an admin could make that address a coordinator. The partner's people are mailed about it, but aren't asked. An admin can demote or disable any other.
- **Mail is tried for 30 days,** and then given up, which only the log shows. Tries come about every ten minutes, but only eight mails from each queue are tried at once, so a long queue is slower if the relay hangs. Codes to join and links to choose a password don't get those 30 days.
- **A wrong mail login is tried again for each waiting mail,** so a provider might lock the account.
- **Nobody is mailed when an account is disabled.**
- **Two people may share a name.** Partners' names that only look alike, as with a letter from another alphabet, count as different.
- **Reopening the count discards a late count,** which has to be sent again as a count.
- **Reopening lending lets a loan change after the counts were seen,** and that partner's count stands.
- **Deleting a campaign forgets who left a partner during it,** unless another was running too.
- **A loan, a count or a correction has at most 100,000 copies** of each edition.
- **One person can add 2,000 lines to the histories in a day,** by UTC. Whatever would add another is refused until the next day.
- **A lopsided campaign of 3,600 partners can fail to close in time.**

## What's proved
Stet's prover has shown that these hold for every input. They're about what the server saves, and a few of its replies.

- **The losses are fair.** They add up to the missing copies, and each is less than one copy from that partner's exact share. They're worked out from the figures that the partners saved, and a lender that didn't count is left out.
- **The handovers are right.** They leave each partner that counted with what it lent less its loss, so nobody gets back more than they lent. The campaign gets just the extras. Nobody is asked for copies that they don't hold, or to both give and receive one edition.
- **A further round is as fair as the first, and neither makes nor loses a copy.** It takes in each waiting correction once, and allows for the copies that have been confirmed. It never changes an earlier round or a confirmation.
- **Sparing trips is fair too.** The arithmetic only drops handovers of one copy between two partners, and keeps such a handover only if dropping it would make a loss unfair.
- **Partners report only their own figures,** and only at the right stage. Only a coordinator opens or closes the count, settles again, or corrects the campaign's own copies.
- **A lender has at least 48 hours to count.** Nobody is set aside before the deadline, or within 48 hours of the end of lending.
- **Only the receiver confirms a handover,** and never from an account that has spoken for the giving partner during that campaign. A confirmation is never taken back, or for too many copies. The server calls a campaign settled just when the count is closed and every copy in the latest round has been confirmed.
- **Copies that are on their way aren't forgotten.** The count isn't reopened while a handover is marked as sent, or once a copy is confirmed. A further round waits for an unfinished one that's marked as sent, unless its receiver has said that the rest never arrived.
- **A correction is flagged if later confirmations may overlap it.** When copies are confirmed, the giver's waiting correction is flagged if it's short in that edition, and the receiver's if it's found. A round is refused unless the preview that it's started from lists each flagged correction.
- **Counts and corrections are private.** Only a partner's own people and the coordinators can read its count until the count is first closed, or its correction until a round takes it in. The replies that carry those figures are the same for anyone else, whatever the numbers are.
- **Only a coordinator or a colleague lets someone into a partner.** A coordinator can't let themselves into one that has people or figures.
- **The record stays.** A campaign's history is never rewritten, and a partner or a campaign can't be removed while it has figures.

### Where the proofs stop
- They don't show that a fair request is accepted, and they say nothing of the page or the mail. So the losses that people read, in the tables, the spreadsheets and the mail, are drawn from what's saved by code that's only tested.
- They know accounts, and not people, so someone with two accounts counts as two.
- The 48 hours run even if nobody at a partner can read its mail or sign in, and reopening a closed count doesn't start them again.
- They take the store's word for how it keeps rows, for the time, and for who is calling and in what role.
- They assume that this release saved all of the data, and older data isn't checked at a start. So if an earlier release closed a count, a further round's fairness rests on the check below and on the proofs of the arithmetic.

## What's only tested
Two rules aren't proved, but are checked on every save. One is that a partner's new name doesn't read as another's, or as "the campaign". The other is that a new round has exactly the losses and handovers that the arithmetic gives, down to its ties. Each shares some code with what it checks: how a name reads, the arithmetic, and a few helpers that look up a row.

Everything else is only tested. That includes:
- every screen, prompt and spreadsheet, that what's saved is what was typed, and that the page warns of each flagged correction;
- all of the mail, with its 30 days of tries, and that it never asks for copies that have been confirmed;
- how ties are broken, that the trips are few, and which of a partner's trips is spared;
- that a round is what its preview showed and follows the box for sparing trips, and that an out-of-date page is refused;
- that the history and the other replies don't give a count or a correction away, and that newcomers see no campaigns;
- that only an admin gives out roles, and that each deed is written in the history;
- what happens in races, lost replies, crashes and upgrades.

Some tests play generated runs of handovers and rounds against a simple model of the rules, and others use a mail relay that refuses or is slow. src/readme.tests plays the campaign above.

## Working on it
AGENTS.md says where things are in the code. The tests and `--watch` need Node 22.15 or later.

    stet run --watch    # serves the app at http://127.0.0.1:8081, and follows your edits
    stet prove          # proves the claims
    stet test           # runs the tests, and with --scripts also opens the built app in Chromium
    stet accept         # records the saved types, after they change

## Stet's parts
The page uses the look, data_table, tabs, menus, dialog, toasts, combobox, relative_time, avatar and icons. It leaves out tooltips, since every control has words beside it or is a standard menu button. The People screen is the starter's list, since each row is mostly buttons. Stet has no chart here, so the shelves are drawn in CSS.

## Putting it online
Stet's pages are experimental.

For a hosting service, run `stet release --verify --target x86_64-linux-gnu` and then `stet deploy docker`, which adds a Dockerfile and out/backup. Ship everything in out/, and give it these settings. `stet doc DEPLOY BACKUPS` has the rest.
- HOST=0.0.0.0 serves other machines, and PORT is 8080 by default. HOSTS lists the names that people call it by, separated by commas, such as books.example.com. The server refuses any other, apart from an address or a local name such as localhost.
- STET_BEHIND_PROXY=https says that a proxy in front of it handles TLS. With no proxy, as on a local network, set it to `none`. Passwords and cookies then travel unencrypted.
- DATA is the folder that it saves in, which has to be on a disk that lasts. After the first start, set DATA_THERE=1, so that it won't start empty if that disk is missing. Back it up with `out/backup --from FOLDER --to NEW_FOLDER`, and never with cp.
- ADMIN_EMAIL and ADMIN_PASSWORD add an admin, without whom there's no coordinator. Use an address that's yours, since its mail can reset the password. If no admin can sign in, a new address adds another.
- SMTP is the mail relay's HOST:PORT, and SMTP_LOGIN is user:password@HOST if it needs a login. MAIL_FROM is the sender's address, and SITE_URL is where a mail's links lead.

### Upgrading
This release opens what earlier ones saved, and sends the mail that they left waiting, though not any that they gave up on. They can't read all that it saves, so going back to one takes a backup. Some older data keeps the rules that it was saved under:
- A count that's already open keeps its deadline, however short.
- A settlement that took a silent lender to hold nothing is shown as it was, and takes no corrections or further rounds. If its count is reopened, it's settled by today's rules.
- Anyone who left a partner under the first release counts as an outsider, and may confirm what that partner gives.
- A correction from before the app flagged them is only flagged by a later confirmation.
