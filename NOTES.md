# Notes

## Open questions
- **Should a correction that was already waiting at the upgrade need checking?** Earlier releases didn't record whether copies were confirmed after it was saved. So it only comes to need checking by a confirmation under this release.
- **Should mail that an earlier release gave up on be sent now?** It isn't, since it could be weeks old. Mail that was still waiting is tried for the rest of its 30 days.

## Rules that must always hold

### Who may see and do what
| Who | Sees | Does |
|-|-|-|
| A visitor | The sign-in form | Creates an account |
| A newcomer | The partners' names | Asks to join a partner, or to add a new one |
| A partner's people | Every campaign, partner, loan and history, their own count and waiting correction, every round of a closed count, and the address of anyone who asks to join them | Record their partner's loan, count and corrections, send and confirm its handovers, edit its details, and let colleagues in |
| A coordinator | All of that, every count and waiting correction, and everyone's email address | Starts campaigns, opens and closes the count, settles again, adds partners, invites people, lets them in or removes them, and confirms, corrects and hands back the campaign's extras |
| An admin | What a coordinator sees | What a coordinator does, and gives out roles |

### Settling
1. Regular and large print are settled separately, in whole copies.
2. The partners that counted settle among themselves. A lender that didn't count is set aside in both editions, until a round takes in its late count: its loan is left out of the sums, and no handover is to or from it. The missing copies are shared in proportion to what each of the others lent. Nobody's loss is a whole copy or more from their exact share.
3. Nobody who counted gets back more than they lent. Any extras go to the campaign, and it gets nothing while a lender that counted is short.
4. The handovers leave every partner that counted with exactly what it's due. Nobody, not even the campaign, is asked for copies that they don't hold, or to both give and receive one edition.
5. A settlement is worked out from the partners' own figures, and is never edited. A further round takes its place, and rules 1 to 4 hold of every round.

### Reporting
6. Partners report only their own loans, counts and corrections. Not even a coordinator can do it for them. Only a coordinator corrects the campaign's own copies.
7. Loans change only while lending is open, counts only while the count is open, and corrections only while it's closed. A late count is a kind of correction.
8. Until the count is closed, a partner's count is hidden from the other partners. So are a correction's numbers, until a round takes it in.
9. Only a coordinator starts or changes a campaign, and it moves one stage at a time: lending, counting, closed.
10. The count isn't closed before its deadline while a lender has yet to report. A deadline is at least 48 hours away when the count is opened, also after lending was reopened, and when it's brought forward. So no lender is set aside unless it has had 48 hours to report, except in a count that an earlier release opened, whose deadline stays.

### Handing over
11. A handover is complete only when its receiver has confirmed every copy. Nobody else can confirm it, and a confirmation is never taken back. It's never confirmed by someone who has spoken for its giver during that campaign. What the campaign hands back is confirmed by the receiver's people, even if they're coordinators.
12. Nobody confirms more copies than a handover has.
13. Only its giver can say that a handover has been sent, and a coordinator does that for the campaign. Only someone who may confirm it can say that the rest never arrived.
14. The count isn't reopened while a handover is marked as sent, once any copy has been confirmed, or after a further round. If neither of the last two has happened, and the givers take all their marks back, it can be reopened again. Reopening discards the waiting corrections, and whatever has been said to have never arrived.

### People
15. A person speaks for one partner at most, and only once a coordinator or one of its people has let them in. Nobody lets themselves in, except a coordinator at a partner that has no people, has reported nothing, and that nobody else has left since the first campaign was started. A coordinator who has left a partner that has reported can't let themselves in anywhere. Only campaigns remember who has left, so deleting one forgets who left a partner during it, unless another was running too.
16. Only a coordinator adds or removes a partner, and only they or its own people edit it. It can only be removed if it has no people and has never taken part.
17. A campaign's history is never rewritten, and nobody writes in it under another's name. It goes only when the campaign is deleted, which has to be lending and have no figures.

### Settling again
18. A partner holds its count, plus its settled corrections, plus confirmed copies in, less confirmed copies out. So does the campaign, starting from none. A correction that would leave less than none is refused. If later confirmations have that effect, the round cuts it to leave none.
19. Only a coordinator starts a further round, from a preview that's up to date, and only while a correction is waiting. None starts while an unfinished handover is marked as sent, unless its receiver has said that the rest never arrived, before or after that mark. A count that took a silent lender to hold nothing isn't settled again.
20. A round takes in every waiting correction, and works the losses out afresh from the original loans and all that's now held, the campaign's copies included. It withdraws the unconfirmed rest of every handover, which counts as still with its giver.
21. A round neither makes nor loses a copy: all that's held adds up to the counts plus the settled corrections, each taken once.
22. No round changes an earlier round's figures, or any confirmation. A withdrawn handover can't be marked or confirmed, and is never called complete.
23. The campaign is settled just when the latest round's handovers are complete, even if a correction is waiting.
24. A round is just what its preview showed, whether or not it spares trips.
25. Sparing only drops handovers of one copy. It never adds a handover, or changes any other. For each one, its giver goes without one fewer and its receiver without one more, and rules 1 to 4 still hold. Closing the count spares none.
26. Nobody is owed a spared copy. It's held by the partner that kept it, and nobody marks or confirms it.
27. When copies are confirmed, the giver's waiting correction needs checking if it's short in that edition, and the receiver's if it's found. That lasts until it's saved again, even unchanged, or stops waiting. Only its own people and the coordinators can tell.
28. No round takes in a correction that needs checking unless its preview warned of it. The coordinator may still go ahead.
29. An edition's correction is never saved as one person's number with another's "found" or "short".

### Mail
30. Mail about a campaign or a partner's people is tried at least hourly for 30 days, whatever the relay answers, unless it's dropped as old news. A refused address holds up nobody else.
31. No mail asks for copies that were confirmed before its sending began, or reaches the relay after the mail to the same address that withdraws them.

## Other rules

### Decided by the owner, where the brief is silent
- **Ties.** Each exact share is rounded down, and the copies that are left go to the largest remainders. In a tie the bigger lender bears the copy, and then the partner that was added first.
- **Extras** are confirmed by a coordinator who hasn't spoken for the partner that hands them over at any time since the campaign was started. Leaving the partner doesn't help, and it doesn't matter whether they marked the extras as sent. If every coordinator has spoken for it, an admin has to appoint another.
- **Someone who moves from a giver to its receiver** speaks for the receiver, but a colleague has to confirm what that giver brings. If they're the receiver's only person, another has to be let in first. Anyone who left a partner under the first release counts as an outsider, and that needs no mending.
- **A coordinator may also speak for a partner.** They then see the other partners' counts, and a preview of the settlement, while they can still change their own.
- **A closed count is corrected by settling again,** or by reopening it as long as rule 14 allows.
- **A new mark doesn't cancel "the rest never arrived",** since one giver shouldn't hold up everyone's round. Copies that are on their way then count as still with their giver.
- **"Spare trips for one copy"** is a tick box on the preview of a further round, and starts unticked for each. If it's ticked, the round is worked out as usual, and then each edition's one-copy handovers are spared where they can be, in the order that they were paired.
- **Rules 2 and 3 come before sparing.** A trip stays if sparing it would put a loss a whole copy or more from its exact share, or if it's to or from the campaign. So a ticked round can still have handovers of one copy.
- **One person can add 2,000 lines** to the campaigns' histories in a day, by UTC. After that, whatever would add another is refused until the next day.
- **Every partner is asked to count,** even one that lent nothing, which hands over all that it holds. Its people are prompted on their first screen until it has reported, but nobody waits for it. Before closing, the coordinator is told which of these partners haven't answered, apart from the silent lenders.
- **A coordinator may let anyone into any partner, but not silently.** When a coordinator invites or admits someone, the people who were already there are mailed. When a coordinator removes someone, that person and those who remain are mailed. The mail names the partner, the person and the coordinator, and gives nobody's address. The coordinator who did it isn't mailed.

### Details
- A loan or a count is a partner's total, from 0 to 100,000 copies of each edition. Saving it again replaces it.
- The count can only be opened once something has been lent. Late counts are taken until it's closed, and it can be closed as soon as every lender has counted.
- Moving a deadline later, or reopening a closed count, needs only a time in the future. A deadline that's refused changes nothing, and the reason is shown beside the field.
- A lender that's set aside is listed under each edition that it lent, with its loan and "Not reported", and no loss or amount due. Its loan is shown as "set aside" on the shelf and in a last column of the spreadsheet, so that the totals add up. The preview, the warning before closing and its closing mail say that it's set aside.
- The settlement says that an edition's extras may belong to the silent lenders who lent that edition.
- A count that an earlier release closed keeps its settlement, in which a silent lender was taken to hold nothing, and shows as it did. It takes no corrections. If it's reopened, it's settled by today's rules.
- Reopening lending keeps the counts that have come in.
- A receiver may confirm a handover in parts, whether or not it has been marked as sent. A giver can take that mark back until the handover is complete.
- A giver who has exactly what a receiver lacks is paired with them first. Otherwise the largest surplus goes to the largest lack. In a tie the partner that was added first is paired first, and the campaign last.
- Every partner's people are mailed when the count opens. If the deadline moves, only those that haven't counted are. When the count closes or reopens, only those that lent or counted are. Mail that's held up is dropped once the campaign has moved on, except that a reopening is still mailed unless the count has closed again. Requests to join aren't mailed, and wait on the first screen.
- The mails about an opened count, a moved deadline and a reopened count give the date and time of the deadline as it stands when they're sent, in UTC, and say so. If lending has been reopened meanwhile, the last of them says that there will be a new one.
- A new or changed name is refused if it matches another partner's, or "the campaign", ignoring capitals, repeated spaces and invisible characters. Otherwise it's saved on one line, with single spaces. Existing names stay, and never stop other details being saved. A newcomer's request for such a name can only be declined.
- Inviting someone to a partner replaces an invitation that they haven't accepted. They keep its role, and don't count as having spoken for its partner.
- Anyone may leave their partner, and only a coordinator removes someone else. What they recorded stays.
- Deleting an invitation to a partner counts as removing that person, and so does inviting them to another partner instead. Nobody is mailed when someone leaves by themselves, even a coordinator, or is let in by a colleague who isn't a coordinator.
- Mail about a partner's people goes to everyone who has a seat there at that moment, even if they haven't accepted their invitation or their account is disabled. Otherwise a coordinator could keep a change quiet by disabling them first. It's never dropped as old news.

### Details of settling again
- A correction is up to 100,000 copies of each edition, found or short since the last round. Saving it again replaces it, and saving 0 of both withdraws it. A late count of 0 is a count, and waits like any other. Either is refused from a page that was drawn before the latest round or a reopening.
- If two people change one edition of a correction at once, the second is stopped, and "Keep mine" or "Use theirs" takes the number and its direction together. If a page is reloaded after "found" or "short" was changed and before it was saved, the number is quoted in a notice, and isn't put back in the form.
- Any partner can report a correction, even one that neither lent nor counted. It has then reported and taken part, for rules 15 and 16, unless the correction is withdrawn or discarded.
- A set-aside lender is told so when it opens the campaign, and asked for its late count.
- The history says who reported or withdrew a correction, and for whom, but not how many copies or whether they were found or short.
- When reopening discards corrections, the history says so. A partner that neither lent nor counted isn't mailed about that.
- Coordinators are prompted on their first screen while a correction is waiting. A preview is out of date once a correction changes or has been checked, or a copy is confirmed.
- When a correction comes to need checking, its people are mailed, or every coordinator if it's the campaign's. More confirmations bring no more mail unless it has been saved since, and held-up mail is dropped once there's nothing to check. They're prompted on their first screen for as long as it lasts. Saving it again is in the history like any other correction.
- "The rest never arrived" can be said of any unfinished handover, even one that isn't marked as sent. It stands until the handover is complete or withdrawn. The giver's people are mailed once, or every coordinator if the giver is the campaign, and the giver is prompted on its first screen. If that mail is held up while more are confirmed, it says how many are left.
- After a round, a partner's people are mailed if its loss has changed, if it's no longer set aside, or if its new handovers differ from what it had left to bring or receive. That mail is never dropped as old news. If it's held up, it gives the loss as it stands when it's sent, and what's still unconfirmed then, as the closing mail does.
- From the second round on, the table and the spreadsheet give each partner's count, the sum of its settled corrections, and what it held when the round began. The campaign has a row if it held any copies then, or has corrected some. The page also lists the corrections that each round took in, and says if one was cut.
- A trip can be spared if its giver's loss is above its exact share and its receiver's is below, counting the trips that have been spared before it. So a partner is in one spared trip of each edition at most.
- The box is unticked again after a reload, or a visit to another of the campaign's tabs. The browser's Back button may bring a tick back, but only for the same round. The round can't be started until the preview has caught up with the box.
- A ticked preview says how many trips are spared, even if that's none, and how many trips for one copy have to stay. The history only speaks of sparing if any were spared.
- A round's settlement lists its spared trips under their edition, with who kept the copy and who would have had it. The spreadsheets and the mail give the losses and handovers after sparing, and don't name those trips.
