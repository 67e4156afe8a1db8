# Notes

## Rules that must always hold

### Who may see and do what
| Who | Sees | Does |
|-|-|-|
| A visitor | The sign-in form | Creates an account |
| A newcomer | The partners' names | Asks to join a partner, or to add a new one |
| A partner's people | Every campaign, partner, loan and history, their own count and waiting correction, every round of a closed count, and the address of anyone who asks to join them | Record their partner's loan, count and corrections, send and confirm its handovers, edit its details, and let colleagues in |
| A coordinator, who may also speak for a partner | All of that, every count and waiting correction, the previews, and everyone's email address | Starts campaigns, opens and closes the count, settles again, adds, edits and removes partners, invites people, lets them in or removes them, and confirms, corrects and hands back the campaign's extras |
| An admin | What a coordinator sees | What a coordinator does, and gives out roles |

### Settling
1. Regular and large print are settled separately, in whole copies.
2. The partners that counted settle among themselves. A lender that didn't count is set aside in both editions, until a round takes in its late count: its loan is left out of the sums, and no handover is to or from it. The missing copies are shared in proportion to what each of the others lent. Nobody's loss is a whole copy or more from their exact share.
3. Nobody who counted gets back more than they lent. Any extras go to the campaign, and it gets nothing while a lender that counted is short.
4. The handovers leave every partner that counted with exactly what it's due. Nobody, not even the campaign, is asked for copies that they don't hold, or to both give and receive one edition.
5. A settlement is worked out from the partners' own figures, and is never edited. A further round takes its place, and rules 1 to 4 hold of every round.

### Reporting
6. Partners report only their own loans, counts and corrections. Not even a coordinator can do it for them. Only a coordinator corrects the campaign's own copies.
7. Loans change only while lending is open, counts only while the count is open, and corrections only while it's closed. A late count is a kind of correction.
8. A partner's count is hidden from the other partners until the count is closed. So are a correction's numbers, until a round takes it in, and they can't tell whether it needs checking. The history says who reported for whom, but gives none of that.
9. Only a coordinator starts or changes a campaign, and it moves one stage at a time: lending, counting, closed.
10. The count isn't closed before its deadline while a lender has yet to report. A deadline is at least 48 hours away whenever lending ends, and when it's brought forward, so no lender is set aside unless it has had 48 hours to report. Putting it off, or reopening a closed count, needs only a time in the future.

### Handing over
11. A handover is complete only when its receiver has confirmed every copy, and the campaign is settled just when the latest round's handovers are complete, even if a correction is waiting. Nobody confirms more copies than a handover has, and a confirmation is never taken back.
12. Only its giver says that a handover has been sent, and only its receiver confirms it or says that the rest never arrived. Coordinators do these for the campaign. Nobody acts for the receiver who has spoken for the giving partner since the campaign was started, even if they've left it, so a colleague or another coordinator has to. What the campaign hands back is confirmed by the receiver's people, even if they're coordinators.
13. The count isn't reopened while a handover is marked as sent, once any copy has been confirmed, or after a further round. Reopening discards the waiting corrections, and whatever has been said to have never arrived.

### People
14. A person speaks for one partner at most, and only once a coordinator or one of its people has let them in. Nobody lets themselves in, except a coordinator at a partner that has no people, has reported nothing, and that no campaign remembers anyone else leaving. A coordinator who has left a partner that has reported can't let themselves in anywhere.
15. A partner can only be removed if it has no people and has never reported. For this rule and the last, a correction is a report unless it's withdrawn or discarded.
16. A campaign's history is never rewritten, and nobody writes in it under another's name. It goes only when the campaign is deleted, which has to be lending and have no figures.

### Settling again
17. A partner holds its count, plus its settled corrections, plus confirmed copies in, less confirmed copies out. So does the campaign, starting from none. A correction that would leave less than none is refused. If later confirmations have that effect, the round cuts it to leave none.
18. Only a coordinator starts a further round, and only while a correction is waiting. None starts while an unfinished handover is marked as sent, unless its receiver has said that the rest never arrived, before or after that mark.
19. A round is just what its preview showed. It's refused if a correction has changed or been checked since then, or a copy has been confirmed.
20. A round takes in every waiting correction once, and works the losses out afresh from the original loans and all that's now held, the campaign's copies included. It neither makes nor loses a copy, so all that's held adds up to the counts plus the settled corrections.
21. A round withdraws the unconfirmed rest of every handover, which counts as still with its giver. A withdrawn handover can't be marked or confirmed, and is never called complete. No round changes an earlier round's figures, or any confirmation.
22. A trip is spared only in a further round, and only if the coordinator ticks "Spare trips for one copy". The round is worked out as usual, and then each edition's one-copy handovers between two partners are taken in the order that they were paired. One is dropped if its giver's loss is above its exact share and its receiver's is below, counting those that were dropped before it, so rules 1 to 4 still hold. Its giver keeps the copy and goes without one fewer, its receiver goes without one more, and nothing else changes. Nobody is owed that copy, or marks or confirms it.
23. When copies are confirmed, the giver's waiting correction needs checking if it's short in that edition, and the receiver's if it's found. That lasts until it's saved again, even unchanged, or stops waiting. No round takes it in unless its preview warned of it, though the coordinator may go ahead.
24. An edition's correction is never saved as one person's number with another's "found" or "short". If two people change one at once, the second is stopped, and "Keep mine" or "Use theirs" takes both together. A reload quotes an unsaved number whose direction was changed in a notice, and doesn't put it back in the form.

### Mail
25. Mail about a campaign or a partner's people is tried at least hourly for 30 days, whatever the relay answers, unless the table below drops it as old news. A refused address holds up nobody else.
26. Mail about a campaign gives the deadline, the loss and the unconfirmed copies as they stand when it's sent. So none asks for copies that were confirmed before its sending began, and none reaches the relay after the mail to the same address that withdraws them.

## Other rules

### Loans, counts and corrections
- A loan or a count is a partner's total, and saving it again replaces it.
- The count can only be opened once something has been lent. Counts are taken until it's closed, even after the deadline.
- A deadline that's refused changes nothing, and the reason is shown beside the field.
- Every partner is asked to count, even one that lent nothing, which hands over all that it holds. Its people are prompted on their first screen until it has reported, but nobody waits for it. Before closing, the coordinator is told which of these haven't answered, apart from the silent lenders.
- Any partner can report a correction, even one that neither lent nor counted. It's the total found or short since the last round. Saving it again replaces it, and saving 0 of both editions withdraws it, but a late count of 0 is a count. Either is refused from a page that was drawn before the latest round or a reopening.
- Coordinators are prompted on their first screen while a correction is waiting, and a correction's own people while it needs checking.
- The history says when a correction is saved or withdrawn, and when reopening discards some.

### Losses and handovers
- Each exact share is rounded down, and the copies that are left go to the largest remainders. In a tie the bigger lender bears the copy, and then the partner that was added first.
- A giver who has exactly what a receiver lacks is paired with them first. Otherwise the largest surplus goes to the largest lack. In a tie the partner that was added first is paired first, and the campaign last.
- A receiver may confirm a handover in parts, whether or not it's marked as sent. A giver can take that mark back until the handover is complete.
- "The rest never arrived" can be said of any unfinished handover. It stands until the handover is complete or withdrawn, and meanwhile the giver is prompted on its first screen.

### What a settlement shows
- A lender that's set aside is listed under each edition that it lent, with its loan and "Not reported", and no loss or amount due. Its loan is "set aside" on the shelf and in a last column of the spreadsheet, so that the totals add up, and an edition's extras are said to be perhaps its own. The preview and the warning before closing name it. When it opens the campaign, it's told so and asked for its late count.
- From the second round on, the table and the spreadsheet give each partner's count, the sum of its settled corrections, and what it held when the round began. The campaign has a row if it held any copies then, or has corrected some. The page also lists the corrections that each round took in, and says if one was cut.
- The box for sparing trips starts unticked for each round, and after a reload or a visit to another of the campaign's tabs, though Back may restore a tick for the same round. The round can't be started until the preview has caught up with the box.
- A ticked preview says how many trips are spared, even if that's none, and how many for one copy have to stay. The settlement lists each under its edition, with who kept the copy and who would have had it, and the history counts them if there are any. The spreadsheets and the mail don't name them.

### Partners and their people
- A new or changed name is refused if it matches another partner's, or "the campaign", ignoring capitals, repeated spaces and invisible characters. Otherwise it's saved on one line, with single spaces. A name that's already saved never stops other details being saved. A newcomer's request for a name that's since been taken can only be declined.
- Inviting someone to a partner replaces an invitation that they haven't accepted. They keep its role, and don't count as having spoken for its partner. Deleting an invitation, or moving it to another partner, counts as removing them.
- Anyone may leave their partner, and only a coordinator removes someone else. What they recorded stays.

### Who is mailed
Mail for a partner goes to each of its people, and mail for the campaign to every coordinator. Nothing else is mailed, apart from codes to join and links to choose a password, so a request to join just waits on the first screen.

| When | Who is mailed | If it's held up, it's dropped |
|-|-|-|
| The count opens | Every partner | Once the stage or the deadline changes |
| The deadline moves | The partners that haven't counted | Once the stage or the deadline changes |
| The count closes | The partners that lent or counted, with their handovers or that they're set aside | Once the count is reopened |
| The count is reopened | The partners that lent or counted | While the count is closed again |
| The rest of a handover never arrived | Its giver, once | Once the count is reopened |
| A correction comes to need checking | Its partner or the campaign, once until it's saved again | Once there's nothing to check |
| A further round begins | Each partner whose loss has changed, that's no longer set aside, or whose new handovers differ from what it had left to bring or receive | Never |
| A coordinator invites, lets in or removes someone else | The partner's people, and the person too if they're removed, but not that coordinator | Never |

- Mail about a campaign isn't sent to someone who is disabled by then. For the first four kinds they must still speak for some partner, and for the next three still act for the one that it's about, or for the campaign.
- A deadline is given in UTC, and the mail says so. If lending has been reopened meanwhile, it says that there will be a new one.
- Mail about a partner's people names the partner, the person and the coordinator, and gives nobody's address. It goes even to those who haven't accepted their invitation or are disabled, or a coordinator could keep a change quiet by disabling them first.
