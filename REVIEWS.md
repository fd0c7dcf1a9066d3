# Reviews

## 2027-01-07, at e12c98a

**No bug found.** Some gaps that README.md or NOTES.md name could hurt a user, and are listed below.

### What was tried
All of it was run against the built server.
- 500 random moves, checked against a separate model of README.md and NOTES.md. They covered both
  kinds of plan, carrying over, refusals, rulings, withdrawals, reports, findings, claiming again,
  the order of the errors, and paging. The server was killed and restarted six times.
- Every route under a move, as each role, as another customer and with no token. Other people's page
  cursors and idempotency keys, and a replaced token.
- Races between deliveries, claims and approvals, and of a withdrawal with a signature and a handover.
- Null, misspelled and repeated fields, odd text, and odd or huge numbers.
- 2,000 items with the largest conditions, carried through 101 handovers and then all reported. 2,000
  claims on one move, and a list of 200 such large moves.
- Data saved by the build at 22a2fc4, a second server on the same data, and a data file cut short.
  The first worked, and the server refused to start on the other two.

Not tried: waiting out the week of silence, or any `report_days` but 0.

### For the owner to decide
Worst first. The items and the plan are the ticket's: a 900 desk, a 1,200 television and a
deductible of 250.

1. **A late ruling on the pickup pays for what never happened.** This is NOTES.md's open question.
   The pickup lists the television as missing, and is refused. The delivery lists nothing, and is
   countersigned. A ruling then corrects the pickup's television to sound. Its claim is for 1,200.00,
   though the crew only said that nothing had changed. With the ruling before the delivery, it's
   0.00. In the same way, a desk whose severe scratch is ruled to be minor earns 450.00, and one
   whose scratch is ruled to be on another side earns 540.00. The claim doesn't show that the
   condition was carried. A denial doesn't settle it: the same claim was filed again, and approved.
   This order is likely, since goods move on while a dispute waits.
2. **A late ruling on the way earns the customer nothing.** The warehouse's record is refused, and
   the delivery lists nothing and is countersigned. A ruling on the warehouse's record then finds the
   television missing. Its claim is for 0.00, the delivery can't be refused or ruled on
   (`record_closed`), and a report can't say that an item is missing. A crack on the desk that's
   ruled on this way also earns 0.00 instead of 540.00, unless it's reported in time and upheld.
3. **Listing an item still drops its earlier marks.** The desk's severe crack is signed for at the
   warehouse. The delivery has `rest_unchanged`, and lists the desk with only the remark "leg loose".
   The claim is for 0.00 instead of 540.00, with no warning. The ticket asks for this, but it's the
   loss that the ticket set out to stop.
4. **An item that's loaded late has no cover.** The television is missing at pickup, signed for as
   sound at the warehouse, and missing at delivery. Its claim is for 0.00.
5. **The office can sign for a customer.** It replaces their token, and countersigns with the new
   one. The record names the customer, and doesn't show that the token was replaced.
6. **Enough denials leave a claim that can never be decided.** A claim for 2,000 items was filed and
   denied over and over. The 371st was accepted, but approving or denying it gets 413 `over_memory`,
   even after a restart, so its items stay `already_claimed`. By then each of these requests took
   0.7 s, during which no other change can run, and a restart took 22 s. No ordinary move comes near
   this, but it takes only a stubborn customer and an adjuster who keeps denying.
