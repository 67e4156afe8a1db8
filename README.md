# Books Lent to the City

Libraries, schools and shops pool copies of one book for a citywide read. Each partner records what it lent and, at the end, how many it holds. When the coordinator closes the count, the app shares the missing copies in proportion to the loans, and lists who should hand how many to whom. A lender that never reports is set aside. Receivers confirm what arrives. If copies turn up late or never arrive, partners report corrections, and a coordinator settles again in a further round. There they can choose to spare people the trip for a single copy, wherever the losses stay fair without it.

## Starting it
It's written in Stet, and its tests and `stet run --watch` need Node 22.15 or later.

    ADMIN_EMAIL=you@example.com ADMIN_PASSWORD=a-long-password stet run --watch

Open http://127.0.0.1:8081 and sign in as that admin, who is also a coordinator. Start a campaign, then add partners and invite their people, or let people create accounts and ask to join. Mail is printed in the terminal. With no settings the server starts too, but has no coordinator.

    stet prove          # proves the claims
    stet test           # runs the tests, and with --scripts also opens the built app in Chromium
    stet accept         # records the saved types, after they change

NOTES.md has the rules, and what was decided where the brief is silent. In src/, start at state.stet, rules.stet and access.stet, which have the data, how it may change and who may see it. The arithmetic is in losses.stet, moves.stet and settling.stet, and for a further round in holdings.stet, next_round.stet and sparing.stet. The page is in site/.

## What's proved
**Of every settlement that closing the count can save** (fairness.stet):
- Every partner that counted has one share in it, with the figures that it saved, and nobody else has any. It names just the lenders that didn't count, and no handover is to or from one of them.
- Each edition is settled from its own figures. The losses add up to the missing copies, and each is less than one copy from the partner's exact share.
- Each edition's handovers leave each partner that counted with what it lent less its loss, and so never with more than it lent. The campaign gets exactly the extras.
- Nobody is asked for more copies than they counted, or to both give and receive one edition. No trip is spared.

**Of every further round that the server can save** (round_fairness.stet):
- It takes in each waiting correction once, and no other. One is cut only if it would leave less than none, and then to leave none.
- It has one share for each partner that had one or has sent a correction or a late count, with its original loan. The other lenders stay set aside, and no handover is to or from them.
- Each partner, and the campaign, is taken to hold what it did in the round before, plus confirmed copies in, less confirmed copies out, plus its correction.
- No copy is made or lost. All that's held is what it was in the round before, plus the corrections that are taken in. The first round holds just the counts.
- Whether or not it spares trips, its losses and handovers are fair in the same way as the first round's, with the campaign's copies counted in. The campaign is left with exactly the extras, and isn't asked for copies that it doesn't hold.

**Of how a further round is worked out** (next_round.stet and sparing.stet):
- Unticked, it spares no trip. Ticked, each handover that it would have had unticked is either there unchanged or listed as spared, and there's no other.
- Only a handover of one copy between two partners is spared. For each, the giver goes without one fewer and the receiver without one more, and no other loss changes.
- A ticked round keeps such a handover only if sparing it too would put a loss a whole copy or more from its exact share. Which of a partner's trips is the one spared is only tested, and so is getting the box's choice to this code.

**Of every change that the server can save** (rules.stet):
- Only a partner's own people record its loan, its count or its correction, each in its own stage. Only a coordinator corrects the campaign's copies. A correction goes only when they withdraw it, a round begins or the count is reopened, and none outlasts those last two.
- Only a coordinator changes a campaign, one stage at a time. The count isn't closed before its deadline while a lender has yet to report. A deadline is in the future when it's set, and at least 48 hours away when the count is opened or it's brought forward.
- The count isn't reopened while a handover is marked as sent, once a copy has been confirmed, or after a further round.
- Only a coordinator settles again, and only while a correction is waiting. They don't while an unfinished handover is marked as sent, unless its receiver has said that the rest never arrived, or if the count took a silent lender to hold nothing.
- Only the giver marks a handover as sent, and only the receiver confirms it or says that the rest never arrived, and only in the latest round. A confirmation is never taken back, or for more copies than the handover has.
- Only a coordinator confirms the campaign's extras, or marks those that it hands back. No partner's handover is confirmed from an account that has spoken for its giver since the campaign was started.
- Only a coordinator or a colleague lets someone into a partner. A coordinator lets themselves in only at a partner with no people or figures, which no campaign remembers anyone else leaving, and never after leaving a partner that has figures.
- No partner is removed while it has people or figures, which a waiting or settled correction counts as, and no campaign while it has figures.
- A campaign's history is never rewritten, and goes only with the campaign. No account adds more than 2,000 lines to the histories in a day.

**After any run of changes** (consistency.stet):
- A campaign has a settlement just while it's closed. Its loans and counts don't change meanwhile. The settlement changes only by a further round, which keeps the one before it as it was.
- The latest round's losses and handovers are fair for its figures. No round changes a confirmation, and nothing changes an earlier round or its confirmations.
- Every mark and confirmation belongs to a handover in one of the campaign's rounds, and a correction waits only while the count is closed.
- No count is closed without a lender's report within 48 hours of being opened, however its deadline is moved or it's closed and reopened.
- A campaign never forgets that someone has spoken for a partner.

**Of what the server tells people** (progress.stet and secrecy.stet):
- It lists every handover of the latest round, and calls one complete just when all of its copies have been confirmed. It calls a campaign settled just when the count is closed and each of those handovers is complete.
- For any round, it gives each handover's copies planned and confirmed. The rest is given as withdrawn just if the round is an earlier one, and such a handover is never called complete.
- A confirmation adds just the number in the request, to just that handover. A loan, a count, a late count or a correction is saved as the reply gives it. No correction is accepted that would leave less than none.
- A saved count can only be read for its own partner, for a coordinator, or by the rules. The two queries that read counts give everyone else the same reply or refusal, whatever a count's numbers are. Closing the count copies them into the settlement, which every partner sees.
- Likewise, a waiting correction can only be read for its own partner, for a coordinator, or by the rules. The two queries that read one give everyone else the same reply or refusal, whatever it is.

**Where the proofs stop.** They take the store's word for how it keeps rows, and for the time, and for who is calling and in what role. They end at the server's reply, and don't show that a fair request is accepted. They cover this release's changes, starting from an empty server, and older rows aren't checked at a start. So for a count that an earlier release closed, a further round's fairness rests on the check below, and on the proofs of the arithmetic. A count that an earlier release opened keeps its deadline, however short. One that it closed keeps its settlement, in which a silent lender was taken to hold nothing. The first release didn't record who left a partner, so anyone who left under it counts as an outsider, and may confirm what that partner gives. The proofs know accounts, and not people. The 48 hours are those for which the count was open, whether or not the lender had anyone to read its mail.

## What's checked on every save
The rules in rules.stet also run on every save. One of them isn't proved: that a new settlement or round has exactly the shares and handovers that the arithmetic gives, down to its ties and trips, and that it spares either no trip or just those that ticking the box would. It reads the tables for itself, and adds up what's held from the counts and every round since. It shares the arithmetic with the code that it checks, and a few helpers that look up a row.

## What's only tested
Everything else. That includes how ties are broken, keeping the trips few, how the page draws what the server says, the settlement's tables and both spreadsheets, that a preview shows what its round then does, ticked or not, and is refused once it's out of date, that the box starts unticked for each round, that a page from before a round can't report the same copies again, the first screen's prompts, asking the partners that lent nothing, and all of the mail, including that a partner hears when a coordinator changes its people. It also includes that fair requests are accepted, that only an admin gives out roles, that each deed is written in the history, that partners' names differ, that the history and the other replies don't give away an open count or a waiting correction, that newcomers see no campaigns, and what happens in races, lost replies and crashes. src/handover_model.tests plays generated runs of joining, leaving, sending, confirming and reopening against a model, and src/rounds_model.tests does the same for corrections and rounds, ticked and unticked.

The app can't know whether a count or a correction is true. Coordinators are trusted with who gets in, so one could invite a second address of their own into any partner, and an admin could make such an address a coordinator. The partner's people are mailed about whoever a coordinator lets in or removes, but aren't asked. Names that only look alike, as with a letter from another alphabet, count as different. An admin can demote or disable any other.

## Stet's parts
The page uses the look, data_table, tabs, menus, dialog, toasts, combobox, relative_time, avatar and icons. It leaves out tooltips, since every control has words beside it or is a standard menu button. The People screen is the starter's list, since each row is mostly buttons. Stet has no chart here, so the shelves are drawn in CSS.

## Putting it online
Stet's pages are experimental.

For a hosting service, run `stet release --verify --target x86_64-linux-gnu` and then `stet deploy docker`, which adds a Dockerfile and out/backup. Ship everything in out/, and give it these settings. `stet doc DEPLOY BACKUPS` has the rest.
- HOST=0.0.0.0 serves other machines, and PORT is 8080 by default. HOSTS lists the names that people call it by, separated by commas, such as books.example.com. The server refuses any other, apart from an address or a local name such as localhost.
- STET_BEHIND_PROXY=https says that a proxy in front of it handles TLS. With no proxy, as on a local network, set it to `none`. Passwords and cookies then travel unencrypted.
- DATA is the folder that it saves in, which has to be on a disk that lasts. After the first start, set DATA_THERE=1, so that it won't start empty if that disk is missing. Back it up with `out/backup --from FOLDER --to NEW_FOLDER`, and never with cp.
- ADMIN_EMAIL and ADMIN_PASSWORD add an admin. Use an address that's yours, since its mail can reset the password. If no admin can sign in, a new address adds another.
- SMTP is the mail relay's HOST:PORT, and SMTP_LOGIN is user:password@HOST if it needs a login. MAIL_FROM is the sender's address, and SITE_URL is where a mail's links lead.

Releases from before spared trips can't open what this one saves, so going back to one takes a backup.
