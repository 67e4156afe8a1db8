# Books Lent to the City

Libraries, schools and shops pool copies of one book for a citywide read. Each partner records what it lent and, at the end, how many it holds. When the coordinator closes the count, the app shares the missing copies in proportion to the loans, and lists who should hand how many to whom. A lender that never reports is set aside. Receivers confirm what arrives. If copies turn up late or never arrive, partners report corrections, and a coordinator settles again in a further round, with a warning of any correction that may count copies twice. There they can choose to spare people the trip for a single copy, wherever the losses stay fair without it.

## Starting it
It's written in Stet, and its tests and `stet run --watch` need Node 22.15 or later.

    ADMIN_EMAIL=you@example.com ADMIN_PASSWORD=a-long-password stet run --watch

Open http://127.0.0.1:8081 and sign in as that admin, who is also a coordinator. Start a campaign, then add partners and invite their people, or let people create accounts and ask to join. Mail is printed in the terminal. With no settings the server starts too, but has no coordinator.

    stet prove          # proves the claims
    stet test           # runs the tests, and with --scripts also opens the built app in Chromium
    stet accept         # records the saved types, after they change

NOTES.md has the rules, and what was decided where the brief is silent. In src/, start at state.stet, rules.stet and access.stet, which have the data, how it may change and who may see it. The arithmetic is in losses.stet, moves.stet and settling.stet, and for a further round in holdings.stet, next_round.stet and sparing.stet. mailing.stet sends the mail. The page is in site/.

## Limits
- **A correction can still be wrong.** The app can't know which copies one covers. It only asks for a check when copies that it may cover are confirmed afterward, and a coordinator may go ahead anyway.
- **Mail is tried for 30 days,** and then given up, which only the log shows. Tries come about every ten minutes, but only eight mails from each queue are tried at once, so a long queue is slower if the relay hangs. Codes to join and links to choose a password don't get those 30 days.
- **Nobody is mailed when an account is disabled,** and two people may share a name.
- **Reopening the count discards a late count,** which has to be sent again as a count.
- **Reopening lending lets a loan change after the counts were seen,** and that partner's count stands.
- **Deleting a campaign forgets who left a partner during it.**
- **A lopsided campaign of 3,600 partners can fail to close in time.**

## What's proved
The proofs are about what the server saves, and some of its replies. The losses that people read, in the settlement's tables, the spreadsheets and the mail, are drawn from what's saved by code that's only tested.

**Closing the count** (fairness.stet):
- Every partner that counted has one share, with the figures that it saved, and nobody else has any. Just the lenders that didn't count are set aside, and no handover is to or from one of them.
- Each edition is settled from its own figures. The losses add up to the missing copies, and each is less than one copy from the partner's exact share.
- The handovers leave each partner that counted with what it lent less its loss, and so never with more than it lent. The campaign gets exactly the extras.
- Nobody is asked for more copies than they counted, or to both give and receive one edition. No trip is spared.

**Settling again** (round_fairness.stet):
- A round takes in each waiting correction once, and no other. A correction is cut only if it would leave less than none, and then to leave none.
- Each partner that had a share, or has sent a correction or a late count, has one share, with its original loan. The other lenders stay set aside, and no handover is to or from them.
- Each partner, and the campaign, is taken to hold what it did in the round before, plus confirmed copies in, less confirmed copies out, plus its correction.
- No copy is made or lost: all that's held adds up to the counts plus the corrections that have been taken in.
- Whether or not it spares trips, a round is as fair as the first, with the campaign's copies counted in. The campaign is left with exactly the extras, and isn't asked for copies that it doesn't hold.

**Sparing trips** (next_round.stet and sparing.stet):
- Unticked, a round spares no trip. Ticked, each handover that it would have had is either there unchanged or listed as spared, and there's no other.
- Only a handover of one copy between two partners is spared. Its giver goes without one fewer and its receiver without one more, and no other loss changes.
- A ticked round keeps such a handover only if sparing it too would put a loss a whole copy or more from its exact share.
- That much is proved of the arithmetic. It's only tested that the round follows the box, that it's what its preview showed, and which of a partner's trips is the one spared.

**Who may change what, and when** (rules.stet):
- Only a partner's own people record its loan, its count or its correction, each in its own stage. Only a coordinator corrects the campaign's copies.
- When copies are confirmed, the giver's waiting correction needs checking if it's short in that edition, and the receiver's if it's found. Nothing else that an outsider does changes a correction that goes on waiting, so only its own people can end that, or a coordinator for the campaign's.
- A correction waits until it's replaced or withdrawn, a round begins or the count is reopened, and no longer.
- Only a coordinator changes a campaign, one stage at a time. The count isn't closed before its deadline while a lender has yet to report.
- A deadline is at least 48 hours away when lending ends, or when it's brought forward. When it's put off, or a closed count is reopened, it only has to be in the future.
- The count isn't reopened while a handover is marked as sent, once a copy has been confirmed, or after a further round.
- Only a coordinator settles again, and only while a correction is waiting. The round waits for any unfinished handover that's marked as sent, unless its receiver has said that the rest never arrived.
- Only the giver marks a handover as sent, and only the receiver confirms it or says that the rest never arrived, and only in the latest round. Coordinators do these for the campaign.
- A confirmation is never taken back, or for more copies than the handover has. What a partner gives is never confirmed from an account that has spoken for it since the campaign was started.
- Only a coordinator or a colleague lets someone into a partner. A coordinator lets themselves in only where there are no people or figures, and no campaign remembers anyone else leaving. They can't once they've left a partner that has figures.
- No partner is removed while it has people, a loan, a count or a correction. No campaign is removed while it has a loan or a count.
- A campaign's history is never rewritten, and goes only with the campaign. The histories never hold more than 2,000 lines from one account for one day.

**After any run of changes** (consistency.stet):
- A campaign has a settlement just while it's closed, and its loans and counts don't change meanwhile. The settlement changes only by a further round.
- The latest round's losses and handovers are fair for its figures. No round changes a confirmation, and nothing changes an earlier round or its confirmations.
- Every mark and confirmation belongs to a handover in one of the campaign's rounds, and a correction waits only while the count is closed.
- No lender is set aside within 48 hours of the end of lending, however the deadline is moved. Those hours run even if nobody there can read its mail or sign in, and reopening a closed count doesn't start them again.
- A campaign never forgets that someone has spoken for a partner.

**What the server tells people** (progress.stet and secrecy.stet):
- It lists every handover of the latest round, and calls one complete just when all of its copies have been confirmed. It calls a campaign settled just when the count is closed and each of those handovers is complete.
- For any round, it gives each handover's copies planned and confirmed. In an earlier round, any that weren't confirmed are given as withdrawn, and that handover isn't called complete. Who gave and received them, and in which edition, is only tested there and in the spreadsheet of handovers.
- A confirmation adds just the number that was sent, to just that handover. No correction is accepted that would leave less than none.
- Saving a correction leaves it not needing checking. A round is refused unless the preview that it's started from lists just the corrections that do (rounds.stet). That the page warns of each of those is only tested.
- A loan, a count or a correction is saved just as the server's reply gives it. That this is what was typed is only tested.
- Only a partner's own people and the coordinators can read its count until the count is first closed, or its correction until a round takes it in. The replies that carry those figures are the same for anyone else, whatever the numbers are, and whether or not the correction needs checking. So is the first screen's prompt about corrections. It's only tested that the history and the other replies don't give them away.

**Where the proofs stop:**
- They don't show that a fair request is accepted, and they say nothing of the page or the mail.
- They know accounts, and not people, so someone with two accounts counts as two.
- They take the store's word for how it keeps rows, for the time, and for who is calling and in what role.
- They assume that this release saved all of the data, and older data isn't checked at a start. So if an earlier release closed a count, a further round's fairness rests on the check below and on the proofs of the arithmetic.
- A count that an earlier release opened keeps its deadline, however short. Where an earlier release took a silent lender to hold nothing, that settlement stays unless the count is reopened, and has no further rounds. Anyone who left a partner under the first release counts as an outsider, and may confirm what that partner gives.

## What's checked on every save
The rules in rules.stet also run on every save. Two of them aren't proved. One is that a new or changed name doesn't read as another partner's, or as "the campaign". How a name reads is only tested, and the rule shares that with the code. The other is that a new settlement or round has exactly the shares and handovers that the arithmetic gives, down to its ties and trips, and that it spares either no trip or just those that ticking the box would. It reads the tables for itself, and adds up what's held from the counts and every round since. It shares the arithmetic with the code that it checks, and a few helpers that look up a row.

## What's only tested
Everything else. Besides what's named above, that includes how ties are broken, keeping the trips few, that a preview is refused once it's out of date, that the box starts unticked for each round, that a page from before a round can't report the same copies again, the first screen's prompts, asking the partners that lent nothing, that a correction's form keeps one person's number with their "found" or "short", and all of the mail. That covers that a partner hears when a coordinator changes its people, the 30 days of tries, and that no mail asks for confirmed copies or follows its own withdrawal. It also includes that only an admin gives out roles, that each deed is written in the history, that newcomers see no campaigns, and what happens in races, lost replies and crashes. src/handover_model.tests plays generated runs of joining, leaving, sending, confirming and reopening against a model, and src/rounds_model.tests does the same for corrections and rounds, ticked and unticked. keep_mine.tests, lost_mail.tests and late_mail.tests draw two people's entries in one form, and relays that refuse or are slow.

The app can't know whether a count or a correction is true. Coordinators are trusted with who gets in, so one could invite a second address of their own into any partner, and an admin could make such an address a coordinator. The partner's people are mailed about whoever a coordinator lets in or removes, but aren't asked. Names that only look alike, as with a letter from another alphabet, count as different. An admin can demote or disable any other.

## Stet's parts
The page uses the look, data_table, tabs, menus, dialog, toasts, combobox, relative_time, avatar and icons. It leaves out tooltips, since every control has words beside it or is a standard menu button. The People screen is the starter's list, since each row is mostly buttons. Stet has no chart here, so the shelves are drawn in CSS.

## Putting it online
Stet's pages are experimental.

For a hosting service, run `stet release --verify --target x86_64-linux-gnu` and then `stet deploy docker`, which adds a Dockerfile and out/backup. Ship everything in out/, and give it these settings. `stet doc DEPLOY BACKUPS` has the rest.
- HOST=0.0.0.0 serves other machines, and PORT is 8080 by default. HOSTS lists the names that people call it by, separated by commas, such as books.example.com. The server refuses any other, apart from an address or a local name such as localhost.
- STET_BEHIND_PROXY=https says that a proxy in front of it handles TLS. With no proxy, as on a local network, set it to `none`. Passwords and cookies then travel unencrypted.
- DATA is the folder that it saves in, which has to be on a disk that lasts. After the first start, set DATA_THERE=1, so that it won't start empty if that disk is missing. Back it up with `out/backup --from FOLDER --to NEW_FOLDER`, and never with cp.
- ADMIN_EMAIL and ADMIN_PASSWORD add an admin. Use an address that's yours, since its mail can reset the password. If no admin can sign in, a new address adds another.
- SMTP is the mail relay's HOST:PORT, and SMTP_LOGIN is user:password@HOST if it needs a login. MAIL_FROM is the sender's address, and SITE_URL is where a mail's links lead.

Earlier releases can't open all that this one saves, so going back to one takes a backup.
