# Books Lent to the City

Libraries, schools and shops pool copies of one book for a citywide read. Each partner records what it lent and, at the end, how many it holds. When the coordinator closes the count, the app shares the missing copies in proportion to the loans, and lists who should hand how many to whom. Receivers confirm what arrives.

## Starting it
It's written in Stet, and its tests and `stet run --watch` need Node 22.15 or later.

    ADMIN_EMAIL=you@example.com ADMIN_PASSWORD=a-long-password stet run --watch

Open http://127.0.0.1:8081 and sign in as that admin, who is also a coordinator. Start a campaign, then add partners and invite their people, or let people create accounts and ask to join. Mail is printed in the terminal. With no settings the server starts too, but has no coordinator.

    stet prove          # proves the claims
    stet test           # runs the tests, and with --scripts also opens the built app in Chromium
    stet accept         # records the saved types, after they change

NOTES.md has the rules, and what was decided where the brief is silent. In src/, start at state.stet, rules.stet and access.stet, which have the data, how it may change and who may see it. The arithmetic is in losses.stet, moves.stet and settling.stet. The page is in site/.

## What's proved
**Of the arithmetic, for any figures:**
- Each edition is settled from its own figures. The losses add up to the missing copies, and each is less than one copy from the partner's exact share.
- The handovers leave each partner with what it lent less its loss, and so never with more than it lent. The campaign gets exactly the extras.
- Nobody is asked for more copies than they counted, or to both give and receive one edition.

**Of every change that the server can save:**
- Only a partner's own people record its loan or its count, each in its own stage.
- Only a coordinator changes a campaign, one stage at a time. A settlement is never edited, and isn't withdrawn while a handover is marked as sent or has been received.
- Only the giver marks a handover as sent, and only the receiver confirms it. A confirmation is never taken back, or for more copies than the handover has.
- Only a coordinator or a colleague lets someone into a partner, and a campaign's history is never rewritten.

A saved count can only be read for its own partner, for a coordinator, or by the rules. Closing the count copies it into the settlement, which every partner sees. These proofs take the store's word for how it keeps rows, and don't show that a fair request is accepted.

## What's checked on every save
A settlement has to equal what the arithmetic gives for the saved figures, and the count can't be closed before its deadline while a lender has yet to report.

## What's only tested
Everything else. That includes gathering the figures for the arithmetic, how ties are broken, keeping the trips few, numbering the handovers and showing one as complete, every screen, the spreadsheet and the mail. It also includes that no reply gives away an open count, that newcomers see no campaigns, and what happens in races, lost replies and crashes.

The app can't know whether a count is true. Coordinators are trusted with who gets in, so one could invite a second address of their own into any partner. An admin can demote or disable any other.

## Stet's parts
The page uses the look, data_table, tabs, menus, dialog, toasts, combobox, relative_time, avatar and icons. It leaves out tooltips, since every control has words beside it or is a standard menu button. The People screen is the starter's list, since each row is mostly buttons. Stet has no chart here, so the shelves are drawn in CSS.

## Putting it online
Stet's pages are experimental.

For a hosting service, run `stet release --verify --target x86_64-linux-gnu` and then `stet deploy docker`, which adds a Dockerfile and out/backup. Ship everything in out/, and give it these settings. `stet doc DEPLOY BACKUPS` has the rest.
- HOST=0.0.0.0 serves other machines, and PORT is 8080 by default. HOSTS lists the names that people call it by, separated by commas, such as books.example.com. The server refuses any other, apart from an address or a local name such as localhost.
- STET_BEHIND_PROXY=https says that a proxy in front of it handles TLS. With no proxy, as on a local network, set it to `none`. Passwords and cookies then travel unencrypted.
- DATA is the folder that it saves in, which has to be on a disk that lasts. After the first start, set DATA_THERE=1, so that it won't start empty if that disk is missing. Back it up with `out/backup --from FOLDER --to NEW_FOLDER`, and never with cp.
- ADMIN_EMAIL and ADMIN_PASSWORD add an admin. Use an address that's yours, since its mail can reset the password. If no admin can sign in, a new address adds another.
- SMTP is the mail relay's HOST:PORT, and SMTP_LOGIN is user:password@HOST if it needs a login. MAIL_FROM is the sender's address, and SITE_URL is where a mail's links lead.
