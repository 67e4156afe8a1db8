# Books Lent to the City

Libraries, schools and shops pool copies of one book for a citywide read. Each partner records what it lent and, at the end, how many it holds. When the coordinator closes the count, the app shares the missing copies in proportion to the loans, and lists who should hand how many to whom. A lender that never reports is set aside. Receivers confirm what arrives.

## Starting it
It's written in Stet, and its tests and `stet run --watch` need Node 22.15 or later.

    ADMIN_EMAIL=you@example.com ADMIN_PASSWORD=a-long-password stet run --watch

Open http://127.0.0.1:8081 and sign in as that admin, who is also a coordinator. Start a campaign, then add partners and invite their people, or let people create accounts and ask to join. Mail is printed in the terminal. With no settings the server starts too, but has no coordinator.

    stet prove          # proves the claims
    stet test           # runs the tests, and with --scripts also opens the built app in Chromium
    stet accept         # records the saved types, after they change

NOTES.md has the rules, and what was decided where the brief is silent. In src/, start at state.stet, rules.stet and access.stet, which have the data, how it may change and who may see it. The arithmetic is in losses.stet, moves.stet and settling.stet. The page is in site/.

## What's proved
**Of every settlement that the server can save** (fairness.stet):
- Every partner that counted has one share in it, with the figures that it saved, and nobody else has any. It names just the lenders that didn't count, and no handover is to or from one of them.
- Each edition is settled from its own figures. The losses add up to the missing copies, and each is less than one copy from the partner's exact share.
- Each edition's handovers leave each partner that counted with what it lent less its loss, and so never with more than it lent. The campaign gets exactly the extras.
- Nobody is asked for more copies than they counted, or to both give and receive one edition.

**Of every change that the server can save** (rules.stet):
- Only a partner's own people record its loan or its count, each in its own stage.
- Only a coordinator changes a campaign, one stage at a time. The count isn't closed before its deadline while a lender has yet to report. A deadline is in the future when it's set, and at least 48 hours away when the count is opened or it's brought forward.
- A settlement isn't withdrawn while a handover is marked as sent, or once a copy has been confirmed.
- Only the giver marks a handover as sent, and only the receiver confirms it. A confirmation is never taken back, or for more copies than the handover has.
- Only a coordinator confirms the campaign's extras. No handover is confirmed from an account that has spoken for its giver since the campaign was started.
- Only a coordinator or a colleague lets someone into a partner. A coordinator lets themselves in only at a partner with no people or figures, which no campaign remembers anyone else leaving, and never after leaving a partner that has figures.
- No partner is removed while it has people or figures, and no campaign while it has figures.
- A campaign's history is never rewritten, and goes only with the campaign. No account adds more than 2,000 lines to the histories in a day.

**After any run of changes** (consistency.stet):
- A campaign has a settlement just while it's closed. Neither that nor the figures behind it change meanwhile.
- Every mark and confirmation belongs to a handover in the current settlement.
- No count is closed without a lender's report within 48 hours of being opened, however its deadline is moved or it's closed and reopened.
- A campaign never forgets that someone has spoken for a partner.

**Of what the server tells people** (progress.stet and secrecy.stet):
- It lists every handover of the settlement, and calls one complete just when all of its copies have been confirmed. It calls a campaign settled just when the count is closed and every handover is complete.
- A confirmation adds just the number in the request, to just that handover. A loan or a count is saved as the reply gives it.
- A saved count can only be read for its own partner, for a coordinator, or by the rules. The two queries that read counts give everyone else the same reply or refusal, whatever a count's numbers are. Closing the count copies them into the settlement, which every partner sees.

**Where the proofs stop.** They take the store's word for how it keeps rows, and for the time, and for who is calling and in what role. They end at the server's reply, and don't show that a fair request is accepted. They cover this release's changes, starting from an empty server, and older rows aren't checked at a start. A count that an earlier release opened keeps its deadline, however short. One that it closed keeps its settlement, in which a silent lender was taken to hold nothing. The first release didn't record who left a partner, so anyone who left under it counts as an outsider, and may confirm what that partner gives. The proofs know accounts, and not people. The 48 hours are those for which the count was open, whether or not the lender had anyone to read its mail.

## What's checked on every save
The rules in rules.stet also run on every save. One of them isn't proved: that a new settlement is exactly the one that the arithmetic gives, down to its ties and trips. It reads the tables for itself, and shares only the arithmetic with the code that closes.

## What's only tested
Everything else. That includes how ties are broken, keeping the trips few, how the page draws what the server says, the settlement's tables and spreadsheet, asking the partners that lent nothing, and all of the mail, including that a partner hears when a coordinator changes its people. It also includes that fair requests are accepted, that only an admin gives out roles, that each deed is written in the history, that partners' names differ, that the history and the other replies don't give away an open count, that newcomers see no campaigns, and what happens in races, lost replies and crashes. src/handover_model.tests plays generated runs of joining, leaving, sending, confirming and reopening against a model.

The app can't know whether a count is true. Coordinators are trusted with who gets in, so one could invite a second address of their own into any partner, and an admin could make such an address a coordinator. The partner's people are mailed about whoever a coordinator lets in or removes, but aren't asked. Names that only look alike, as with a letter from another alphabet, count as different. An admin can demote or disable any other.

## Stet's parts
The page uses the look, data_table, tabs, menus, dialog, toasts, combobox, relative_time, avatar and icons. It leaves out tooltips, since every control has words beside it or is a standard menu button. The People screen is the starter's list, since each row is mostly buttons. Stet has no chart here, so the shelves are drawn in CSS.

## Putting it online
Stet's pages are experimental.

For a hosting service, run `stet release --verify --target x86_64-linux-gnu` and then `stet deploy docker`, which adds a Dockerfile and out/backup. Ship everything in out/, and give it these settings. `stet doc DEPLOY BACKUPS` has the rest.
- HOST=0.0.0.0 serves other machines, and PORT is 8080 by default. HOSTS lists the names that people call it by, separated by commas, such as books.example.com. The server refuses any other, apart from an address or a local name such as localhost.
- STET_BEHIND_PROXY=https says that a proxy in front of it handles TLS. With no proxy, as on a local network, set it to `none`. Passwords and cookies then travel unencrypted.
- DATA is the folder that it saves in, which has to be on a disk that lasts. After the first start, set DATA_THERE=1, so that it won't start empty if that disk is missing. Back it up with `out/backup --from FOLDER --to NEW_FOLDER`, and never with cp.
- ADMIN_EMAIL and ADMIN_PASSWORD add an admin. Use an address that's yours, since its mail can reset the password. If no admin can sign in, a new address adds another.
- SMTP is the mail relay's HOST:PORT, and SMTP_LOGIN is user:password@HOST if it needs a login. MAIL_FROM is the sender's address, and SITE_URL is where a mail's links lead.
