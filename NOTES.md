# Notes

## Open questions
The brief is silent on these. Each has the answer that the app gives today.

- **What if a lender never reports a count?** Nobody may report for it, and the others shouldn't wait for ever. Once the count's deadline has passed, a coordinator may close without it. It's then taken to hold no copies, and the settlement says so. It still gets its share back.
- **Who bears a copy that can't be split?** Each exact share is rounded down, and the copies that are left go to the largest remainders. In a tie the bigger lender bears it, and then the partner that was added first.
- **Who confirms for the campaign, when it gets extras?** A coordinator who doesn't work for the partner that hands them over.
- **Can a closed count be corrected?** Yes, by reopening it, until the first handover has been sent or received.

## Rules that must always hold

### Who may see and do what
| Who | Sees | Does |
|-|-|-|
| A visitor | The sign-in form | Creates an account |
| A newcomer | The partners' names | Asks to join a partner, or to add a new one |
| A partner's people | Every campaign, partner and loan, their own count, and every closed settlement | Record their partner's loan and count, send and confirm its handovers, edit its details, and let colleagues in |
| A coordinator | All of that, every count, and everyone's email address | Starts campaigns, opens and closes the count, adds partners, lets people in or removes them, and confirms the campaign's extras |
| An admin | What a coordinator sees | What a coordinator does, and gives out roles |

### Settling
1. Regular and large print are settled separately, in whole copies.
2. The missing copies are shared in proportion to what each partner lent. Nobody's loss is a whole copy or more from their exact share.
3. Nobody gets back more than they lent. Any extras go to the campaign, and it gets nothing while a lender is short.
4. The handovers leave every partner with exactly what it's due. Nobody is asked for copies that they don't hold, or to both give and receive one edition.
5. A settlement is worked out from the partners' own figures, and is never edited.

### Reporting
6. Partners report only their own loans and counts. Not even a coordinator can do it for them.
7. Loans change only while lending is open, and counts only while the count is open.
8. Until the count is closed, a partner's count is hidden from the other partners.
9. Only a coordinator starts or changes a campaign, and it moves one stage at a time: lending, counting, closed.
10. The count isn't closed before its deadline while a lender has yet to report.

### Handing over
11. A handover is complete only when its receiver has confirmed every copy. Nobody else can confirm it, and a confirmation is never taken back.
12. Nobody confirms more copies than a handover has.
13. Only its giver can say that a handover has been sent.
14. The count isn't reopened once a handover has been sent or received.

### People
15. A person speaks for one partner at most, and only once a coordinator or one of its people has let them in. Nobody lets themselves in, except a coordinator at a partner that has no people and has reported nothing.
16. Only a coordinator adds or removes a partner, and only they or its own people edit it.
17. A campaign's history is never rewritten, and nobody writes in it under another's name.
