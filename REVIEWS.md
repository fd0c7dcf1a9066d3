# Reviews

Of the gaps below, 3, 7, 8, 9 and 11 have since been fixed. The owner has left the others as they are.

## 2027-01-07, at e12c98a

**No bug found.** Some gaps that README.md or NOTES.md name could hurt a user, and are listed below.

### What was tried
All of it was run against the built server.
- 500 random moves, checked against a separate model of README.md and NOTES.md. They covered both
  kinds of plan, carrying over, refusals, rulings, withdrawals, reports, findings, claiming again,
  the order of the errors, and paging. The server was killed and restarted six times.
- Every route under a move, as each role, as another customer and with no token. Other people's page
  cursors and idempotency keys, and a replaced token.
- Races between deliveries, claims and approvals, and of a withdrawal with a signature and a handover.
- Null, misspelled and repeated fields, odd text, and odd or huge numbers.
- 2,000 items with the largest conditions, carried through 101 handovers and then all reported. 2,000
  claims on one move, and a list of 200 such large moves.
- Data saved by the build at 22a2fc4, a second server on the same data, and a data file cut short.
  The first worked, and the server refused to start on the other two.

Not tried: waiting out the week of silence, or any `report_days` but 0.

### For the owner to decide
Worst first. The items and the plan are the ticket's: a 900 desk, a 1,200 television and a
deductible of 250.

1. **A late ruling on the pickup pays for what never happened.** This is NOTES.md's open question.
   The pickup lists the television as missing, and is refused. The delivery lists nothing, and is
   countersigned. A ruling then corrects the pickup's television to sound. Its claim is for 1,200.00,
   though the crew only said that nothing had changed. With the ruling before the delivery, it's
   0.00. In the same way, a desk whose severe scratch is ruled to be minor earns 450.00, and one
   whose scratch is ruled to be on another side earns 540.00. The claim doesn't show that the
   condition was carried. A denial doesn't settle it: the same claim was filed again, and approved.
   This order is likely, since goods move on while a dispute waits.
2. **A late ruling on the way earns the customer nothing.** The warehouse's record is refused, and
   the delivery lists nothing and is countersigned. A ruling on the warehouse's record then finds the
   television missing. Its claim is for 0.00, the delivery can't be refused or ruled on
   (`record_closed`), and a report can't say that an item is missing. A crack on the desk that's
   ruled on this way also earns 0.00 instead of 540.00, unless it's reported in time and upheld.
3. **Listing an item still drops its earlier marks.** The desk's severe crack is signed for at the
   warehouse. The delivery has `rest_unchanged`, and lists the desk with only the remark "leg loose".
   The claim is for 0.00 instead of 540.00, with no warning. The ticket asks for this, but it's the
   loss that the ticket set out to stop.
4. **An item that's loaded late has no cover.** The television is missing at pickup, signed for as
   sound at the warehouse, and missing at delivery. Its claim is for 0.00.
5. **The office can sign for a customer.** It replaces their token, and countersigns with the new
   one. The record names the customer, and doesn't show that the token was replaced.
6. **Enough denials leave a claim that can never be decided.** A claim for 2,000 items was filed and
   denied over and over. The 371st was accepted, but approving or denying it gets 413 `over_memory`,
   even after a restart, so its items stay `already_claimed`. By then each of these requests took
   0.7 s, during which no other change can run, and a restart took 22 s. No ordinary move comes near
   this, but it takes only a stubborn customer and an adjuster who keeps denying.

## 2027-01-07, at 518ca71

**No bug found.** This review looked where the one above didn't. It adds six gaps, numbered on from
that one's.

### What was tried
On a simulated clock and disk, in tests that aren't committed:
- The last minute and the end of the week of silence, and of `report_days` 1, 14 and 365, each after
  a power cut. A finding and a claim ten years later, and a clock that's set back.
- An approval on a full disk and on a failing one, retried under its key, and again after a power cut.

Against the built server:
- 30 kills and stops while eight callers wrote 1,361 moves, retrying under idempotency keys. Nothing
  was lost or done twice.
- 10,000 moves of 150 items. They took 1.4 GB, and a restart took 3 s. Every payout was right, and
  working through `/disputes`, `/inspections` and `/reviews` while paging them skipped nothing.
  `/reviews` also stayed quick with 24,000 pending claims on 12 moves.
- Data saved by the builds at 22a2fc4, 3e7a6bf, b6ab51b and 3b5a8a9, opened directly and through each
  in turn, and then carried over, reported on and claimed again. Each old build refused the newer
  data, and left it intact.
- Full memory, a data folder reached through a link, and one replaced or removed while in use. No
  write was acknowledged that wasn't saved.
- Races of a pickup with a plan and a value, a ruling with a signature, a finding with a claim, and
  of twin reports and findings.
- Cursors that were cut, garbled or from another list, overlong ids, 8 MB of bad JSON, and README.md's
  example. The tokens that were searched for were in neither the log nor the data.

### For the owner to decide
Worst first, with the same items and plan as above.

7. **Refusing a delivery that never happened makes it permanent.** The goods are on the truck, and
   the crew records `new_home` by mistake, with `rest_unchanged` and no items. The customer refuses:
   "Nothing has been delivered." Now nobody can withdraw it (409 `record_disputed` for the crew, 403
   for an adjuster), and the real handovers get 409 `wrong_place`. If the adjuster rules that the
   customer is right, that makes the delivery binding and starts the days to report. A television
   that's lost afterward earns 0.00 instead of 1,200.00. The only way out is to leave the dispute
   open until the real delivery and correct it then, and nothing tells the adjuster so.
8. **A body that's sent with a countersignature or an approval is ignored.** A customer countersigns
   with `{"reason": "Signed, except that the television is missing."}`. That gets 200, the words
   aren't kept, and the television earns 0.00. An adjuster approves a claim for a lost desk and
   television with `{"items": [1]}`. That gets 200, and pays 1,850.00 for both. Neither can be
   undone. README.md gives these routes no body, but those that have one refuse an unknown field.
9. **A ruling's correction drops the marks that it doesn't repeat.** The delivery has a severe crack
   on the desk. The customer refuses it over a minor dent that was left off, and the ruling corrects
   the desk with just that dent. The claim is for 90.00 instead of 630.00, which is less than the
   540.00 that signing would have earned. This is like 3, but a ruling can't be withdrawn or refused.
10. **A pickup that's recorded by mistake fixes the plan for good.** The crew records it before
    moving day, and withdraws it at once. The customer then can't change from a plan that pays by
    weight (409 `picked_up`), though nothing has left the house. The office would have to book the
    move again.
11. **An item with 20 old marks can't be reported for a new one.** The desk is picked up with 20
    minor marks, which the delivery carries over. A report of a severe crack gets 400
    `too_many_marks`, so marks that earn nothing keep out one worth 540.00.
12. **A retry is only safe for a day.** `POST /items` with three items was repeated under the same
    `Idempotency-Key` 25 hours later, as a crew's phone might after a weekend offline. The inventory
    then had six. README.md says that a write can be retried safely, and gives no limit.
