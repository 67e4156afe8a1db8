# Reviews

## 2027-01-09, at a3cbbc2

Two bugs, both in mail that's held up. I found none in the losses, the handovers, sparing, or who may see and do what.

Below, Library, School and Shop lend 50, 30 and 20 regular copies, and count 20, 45 and 24, unless it says otherwise. Closing that count has School bring Library 18, and Shop bring it 6.

### Bugs

**1. Held-up mail tells a partner to bring copies that it has already delivered.**
- **Input.** The mail relay is down, and the coordinator closes the count. The partners read their handovers on the page, and Library confirms all 18 and all 6, so the campaign is settled. The relay comes back.
- **The right answer.** Nobody is asked to bring or expect anything. NOTES.md says that a round's mail, if it's held up, "gives the loss and the handovers as they stand when it's sent, as the closing mail does". School now holds just the 27 that it's due, so another 18 would come out of its own.
- **What it did.** School was mailed "Bring 18 regular copies to Library.", Shop "Bring 6 regular copies to Library.", and Library was told to expect both. Nothing said that they had been received. I saw this on the built server, and in a scene.
- **Also seen, in scenes.** With 4 of Shop's 6 confirmed, its mail asked for 6, and not 2. A round's mail does the same: Shop reports 9 found, the round starts while the relay is down, and Library confirms both new handovers in full. School is then mailed "Bring 16 regular copies".

**2. A round's mail is lost if the relay is down for three days.**
- **Input.** After closing, Shop reports 9 found. The relay goes down, the coordinator settles again, and the relay comes back 74 hours later, as it might after a long weekend.
- **The right answer.** School is told that its 18 are withdrawn, and that it's to bring 16. NOTES.md says "That mail is never dropped."
- **What it did.** In a scene, neither School nor Library had any mail two hours after the relay was back. So School's last mail still asks for 18. After an outage of 70 hours, both were mailed.
- **Also lost** in the same run was the mail telling Library that a coordinator had invited someone to speak for it, which NOTES.md says is not done silently.

### For the owner to decide
I saw each of these. They follow the written rules, or fall in a gap that README.md or NOTES.md names, but could hurt someone.

1. **Copies that are reported short and then arrive are taken off twice.** Library says that School's 18 never arrived, and School reports 18 short, as its mail suggests. They turn up, and Library confirms them and Shop's 6. School's correction still waits, and neither School nor the preview is warned. The round then has 29 missing where 11 are, and has Library and Shop bring School 12 copies, which leaves it with 39 for a loan of 30. Should a confirmation flag the giver's waiting correction?
2. **A coordinator can have a lender set aside without its hearing anything.** Disable its only person, open the count, and close it after the deadline. That person gets no mail, even about being set aside, and the history doesn't mention the disabling. Where Library counted its 50 and Shop counted 50, School's 30 went to the campaign. Should disabling be mailed, as removing is?
3. **Reopening throws away a late count, and needn't leave time to send another.** A set-aside lender sends its late count. The coordinator reopens with a deadline one minute away, and closes again. The lender is set aside again, and is mailed that "There was no count from" it. Neither mail says that its late count was discarded. Should it be kept as its count, or the 48 hours start again?
4. **Loans can be changed after everyone has seen the counts.** Close, reopen the count, and reopen lending. School raised its loan from 30 to 300, and went from giving 18 to receiving 27. It takes a coordinator's two reopenings, and the history gives the new loan.
5. **Two people can have the same name, and the history gives only names.** A coordinator invited a second address to Library under the name of its one person, Ann, and confirmed 18 copies from that account. The history credits it to Ann, though rule 17 says that nobody writes under another's name. She was mailed only that someone with her own name had been invited.
6. **A partner can call itself "the campaign".** Library did, and School, holding 65, was mailed "Bring 30 regular copies to the campaign. Bring 5 regular copies to the campaign." The first was for Library. The spreadsheet of handovers can't tell them apart either. A zero-width space also lets a second partner take what looks like School's name.
7. **Copies on their way can't be confirmed after a round,** which the owner has accepted. If Library has said that School's 18 never arrived, and School then marks them as sent, a round still starts. With Library reporting 30 found, School was asked to bring the campaign 15, counting the 18 as still on its shelf.
8. **A very large, lopsided campaign reaches the limit on a request's time.** One lender lent 100,000 of each edition and held none, and the others each lent 1 and held 2 to 30. With 2,000 partners, closing took 2 s. With 3,600 it took 8 s, and one of three further rounds was refused at 10 s. I doubt that a city has that many.

### What else I tried
- **On the built server,** with a local mail relay: 2,000 partners with random figures through three ticked rounds (each step under 0.1 s), a restart, a kill with mail waiting, and opening data from the build at 1fa967a and settling it again. Control characters in names don't stop the mail about a partner's people.
- **Strangers and races, on the built server:** a visitor, a newcomer, another partner and a coordinator each tried to read and change what isn't theirs. Of eight rounds asked for at once, ticked and unticked, one happened, and likewise for eight confirmations.
- **In scenes:** a correction whose reply is lost, or which arrives late, across a round; typing left in a form across a round or a change of stage; a receipt dialog left open while the count is reopened and closed again; a deadline that passes on an open page, and one with a five-digit year; an invitation repeated with other spellings; and quotes and formulas in both spreadsheets.
- **By eye:** three rounds with a set-aside lender, a late count, the campaign's own correction and one-copy trips that have to stay, on a desktop and a phone.
