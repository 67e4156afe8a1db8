# Reviews

## 2027-01-09, at a3cbbc2

Two bugs, both in mail that's held up. I found none in the losses, the handovers, sparing, or who may see and do what.

Below, Library, School and Shop lend 50, 30 and 20 regular copies, and count 20, 45 and 24, unless it says otherwise. Closing that count has School bring Library 18, and Shop bring it 6.

### Bugs

**1. Held-up mail tells a partner to bring copies that it has already delivered.**
- **Input.** The mail relay is down, and the coordinator closes the count. The partners read their handovers on the page, and Library confirms all 18 and all 6, so the campaign is settled. The relay comes back.
- **The right answer.** Nobody is asked to bring or expect anything. NOTES.md says that a round's mail, if it's held up, "gives the loss and the handovers as they stand when it's sent, as the closing mail does". School now holds just the 27 that it's due, so another 18 would come out of its own.
- **What it did.** School was mailed "Bring 18 regular copies to Library.", Shop "Bring 6 regular copies to Library.", and Library was told to expect both. Nothing said that they had been received. I saw this on the built server, and in a scene.
- **Also seen, in scenes.** With 4 of Shop's 6 confirmed, its mail asked for 6, and not 2. A round's mail does the same: Shop reports 9 found, the round starts while the relay is down, and Library confirms both new handovers in full. School is then mailed "Bring 16 regular copies".

**2. A round's mail is lost if the relay is down for three days.**
- **Input.** After closing, Shop reports 9 found. The relay goes down, the coordinator settles again, and the relay comes back 74 hours later, as it might after a long weekend.
- **The right answer.** School is told that its 18 are withdrawn, and that it's to bring 16. NOTES.md says "That mail is never dropped."
- **What it did.** In a scene, neither School nor Library had any mail two hours after the relay was back. So School's last mail still asks for 18. After an outage of 70 hours, both were mailed.
- **Also lost** in the same run was the mail telling Library that a coordinator had invited someone to speak for it, which NOTES.md says is not done silently.

### For the owner to decide
I saw each of these. They follow the written rules, or fall in a gap that README.md or NOTES.md names, but could hurt someone.

1. **Copies that are reported short and then arrive are taken off twice.** Library says that School's 18 never arrived, and School reports 18 short, as its mail suggests. They turn up, and Library confirms them and Shop's 6. School's correction still waits, and neither School nor the preview is warned. The round then has 29 missing where 11 are, and has Library and Shop bring School 12 copies, which leaves it with 39 for a loan of 30. Should a confirmation flag the giver's waiting correction?
2. **A coordinator can have a lender set aside without its hearing anything.** Disable its only person, open the count, and close it after the deadline. That person gets no mail, even about being set aside, and the history doesn't mention the disabling. Where Library counted its 50 and Shop counted 50, School's 30 went to the campaign. Should disabling be mailed, as removing is?
3. **Reopening throws away a late count, and needn't leave time to send another.** A set-aside lender sends its late count. The coordinator reopens with a deadline one minute away, and closes again. The lender is set aside again, and is mailed that "There was no count from" it. Neither mail says that its late count was discarded. Should it be kept as its count, or the 48 hours start again?
4. **Loans can be changed after everyone has seen the counts.** Close, reopen the count, and reopen lending. School raised its loan from 30 to 300, and went from giving 18 to receiving 27. It takes a coordinator's two reopenings, and the history gives the new loan.
5. **Two people can have the same name, and the history gives only names.** A coordinator invited a second address to Library under the name of its one person, Ann, and confirmed 18 copies from that account. The history credits it to Ann, though rule 17 says that nobody writes under another's name. She was mailed only that someone with her own name had been invited.
6. **A partner can call itself "the campaign".** Library did, and School, holding 65, was mailed "Bring 30 regular copies to the campaign. Bring 5 regular copies to the campaign." The first was for Library. The spreadsheet of handovers can't tell them apart either. A zero-width space also lets a second partner take what looks like School's name.
7. **Copies on their way can't be confirmed after a round,** which the owner has accepted. If Library has said that School's 18 never arrived, and School then marks them as sent, a round still starts. With Library reporting 30 found, School was asked to bring the campaign 15, counting the 18 as still on its shelf.
8. **A very large, lopsided campaign reaches the limit on a request's time.** One lender lent 100,000 of each edition and held none, and the others each lent 1 and held 2 to 30. With 2,000 partners, closing took 2 s. With 3,600 it took 8 s, and one of three further rounds was refused at 10 s. I doubt that a city has that many.

### What else I tried
- **On the built server,** with a local mail relay: 2,000 partners with random figures through three ticked rounds (each step under 0.1 s), a restart, a kill with mail waiting, and opening data from the build at 1fa967a and settling it again. Control characters in names don't stop the mail about a partner's people.
- **Strangers and races, on the built server:** a visitor, a newcomer, another partner and a coordinator each tried to read and change what isn't theirs. Of eight rounds asked for at once, ticked and unticked, one happened, and likewise for eight confirmations.
- **In scenes:** a correction whose reply is lost, or which arrives late, across a round; typing left in a form across a round or a change of stage; a receipt dialog left open while the count is reopened and closed again; a deadline that passes on an open page, and one with a five-digit year; an invitation repeated with other spellings; and quotes and formulas in both spreadsheets.
- **By eye:** three rounds with a set-aside lender, a late count, the campaign's own correction and one-copy trips that have to stay, on a desktop and a phone.

## 2027-01-09, at 02c7b07

Five more bugs, from looking where the review above didn't. None is in the arithmetic, and I found no way to read what's private. The code hasn't changed, so that review's two bugs still stand.

The figures are as above, unless it says otherwise.

### Bugs

**1. One "mailbox full" from the relay loses a round's mail for good.** This needs no outage, unlike bug 2 above.
- **Input.** After closing, Shop reports 9 found, and the coordinator settles again. For two seconds, the relay answers School's address with `552 5.2.2 Mailbox full`, and after that it takes everything.
- **The right answer.** School is told that its 18 are withdrawn, and that it's to bring 16. NOTES.md says "That mail is never dropped."
- **What it did.** On the built server, the log said "gave up … after 1 tries", and a restart didn't bring it back. School's last mail still says "Bring 18 regular copies to Library." Nothing on the page tells anyone.
- **Also lost** in those two seconds was the mail telling School that a coordinator had invited someone to speak for it. In another run, `550 Hourly sending limit reached` made it give up on all three partners' mail about a round.

**2. If the relay is slow with one mail, "Bring 18" arrives after the mail that withdraws it.**
- **Input.** The coordinator closes the count, sees a mistake, and reopens it 8 seconds later. The relay takes 20 seconds over School's closing mail, and is quick with the rest.
- **The right answer.** School's last mail says that the handovers are withdrawn. NOTES.md says "Mail that's held up is dropped once the campaign has moved on".
- **What it did.** On the built server, School got "Please don't hand over any copies yet". Twelve seconds later it got "The count for Kindred is closed. Bring 18 regular copies to Library." The count was open, so there was no such handover.

**3. "Keep mine" on a correction turns copies that were found into copies that are short.**
- **Input.** Two people speak for Shop. Al has the page open, and enters 5 regular copies, Found. Cy saves 2 short. Al presses "Save correction" and is stopped, so he presses "Keep mine" and saves again.
- **The right answer.** 5 found is waiting, since that's what he entered and chose to keep. A round would have 6 missing.
- **What it did.** In a scene, it saved "5 regular copies short", which neither of them reported. The round had 16 missing, with losses of 8, 5 and 3. The form does switch to Short, with a note that this has changed, but "Keep mine" puts back only the number.
- **It goes the other way too.** With 2 short waiting, Al changes the 2 to 5 while Cy withdraws it. "Keep mine" then saves 5 found.

**4. A coordinator can take a partner's place alone, by deleting the campaign and starting it again.**
- **Input.** The first campaign is lending, and nobody has recorded a loan yet. A coordinator removes Ann, who is Library's only person, and asks to join Library. They can't let themselves in. They delete the campaign, start one with the same title, and try again.
- **The right answer.** Someone else still has to let them in. Rule 15 allows it only at a partner "that nobody else has left since the first campaign was started".
- **What it did.** In a scene, they let themselves in and recorded that Library lends 500. Ann was mailed that she had been removed, but not who took her place. README.md's narrower wording, that "no campaign remembers anyone else leaving", does hold.

**5. A name with a doubled space from the first release can be taken again, and its partner then can't save its details.**
- **Input.** Add `Hill  School`, with two spaces, on the build at 2a8c89d. Open that data with today's build, and add a partner with the very same name.
- **The right answer.** It's refused. NOTES.md says "No two partners have the same name, whatever its capitals or spacing."
- **What it did.** On the built server, it added a second partner, `Hill School`. When the first one's person then changed only its address, that was refused with "There's already a partner with that name."

### For the owner to decide
I saw each of these in a scene. They follow the written rules, but could hurt someone.

1. **A count from before lending was reopened stands for a bigger loan.** All three count just what they lent. Lending is reopened, and School raises its loan from 30 to 70. When the count opens again School is mailed, but its first screen doesn't prompt it, and the coordinator is prompted to close at once. Closing takes 40 copies as missing, and has Library bring School 14 and Shop bring it 6. Should changing a loan clear that partner's count?
2. **Copies that have arrived but aren't confirmed can be counted twice.** Library has confirmed Shop's 6, and School's 18 are on its shelf too. Its card says that it holds 26, and to "Give just the difference". It reports 18 found, and later confirms the 18. The round takes it to hold 62 where it has 44, and has it give 12 away, 7 of them to the campaign. This is the receiver's side of question 1 above. Should the card say to confirm first?
3. **The card doesn't say that a second correction replaces the first.** Shop saves 2 found. Two days later it finds 3 more and saves 3, and only those 3 are waiting. The card does show what's waiting, but asks for "just the difference". Should it ask for the total since the last round?

### What else I tried
- **Mail, on the built server:** addresses that the relay keeps deferring, which held the others up by 2 s at most; seven kinds of refusal, of which five are tried again; titles with control characters, SMTP commands or 200 emoji; and a SITE_URL that ends in a slash.
- **Data, on the built server:** a journal that's cut short or missing, a missing folder with DATA_THERE, a linked folder, two servers on one folder, and going back to an older build. It either kept the last confirmation or refused to start. Mail that was waiting under 2a8c89d or 67611e8 was sent after upgrading, and a correction from 67611e8 went into a ticked round.
- **Accounts and size:** two admins demoting each other at once, 60 times, which always left one; joining with an invited address; and 400 rounds and 200 campaigns, after which a further round and the first screen each took under 0.01 s.
- **In scenes:** eight pages left open from lending to round 4, and compared with fresh ones at each step; a colleague who confirms while the receipt dialog is open; a confirmation whose replies are lost for two minutes; a correction withdrawn while the round is being confirmed; typing in one of two campaigns; signing out on a shared computer; numbers such as "1,000", "1.000" and "1e3", in English and some in German; a deadline in the hour that the clocks skip; and 600 random steps by three people.
- **By eye:** 60 partners on a narrow phone, in the dark theme and with a very long name.
- **Not tried:** the Dockerfile and out/backup, since this copy of Stet lacks the tool that writes them. `stet release` passes.
