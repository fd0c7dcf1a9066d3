# Notes

## Open questions
None.

## What must always hold
These are in a customer's words. The top of src/main.stet says what enforces each, by its number.

1. No other customer can see or touch my move.
2. My claims are valued by the plan and the values that I chose before pickup.
3. Once an item of mine is on a record, nobody can take it off my move. Once my goods have moved on,
   nobody can add an item to it, or declare a value for one.
4. Every record has every item of mine, once, and tells me which were carried over. A carried
   condition is the one that stood on the previous handover's record, after any ruling, when the new
   record was made. A later ruling doesn't reach it, even while it's unanswered, and it earns just
   what it would if it had been written out.
5. No ruling, and no record of only what changed, takes a mark off an item that's still there,
   unless its author said so.
6. Nobody can change or withdraw a record that I've countersigned, or countersign for me.
7. My refusal to sign stays on file. Only an adjuster's ruling can correct a record, and only a
   ruling on my pickup changes the weight that I'm paid by.
8. No crew can withdraw an adjuster's record. Once my goods have moved on, only an adjuster can
   withdraw a record that I dispute, and never if it's my pickup.
9. Only I can report damage for my move, and it earns nothing until an adjuster finds it. Neither my
   words nor a finding can be changed or removed, and neither changes a record or lowers what an
   item earns.
10. Only damage or loss that appeared after pickup is paid. A mark that was as bad at pickup earns
    nothing, even in a finding, and nor does an item that was already ruined.
11. My claim's figures come from the binding pickup and delivery records as they stand, and from the
    findings and approvals that were made before I filed it. They never change, and nor does the
    damage it shows.
12. However often I claim an item, it earns no more in all than one claim for all its damage would,
    and never more than its cover. So no new claim is saved if one of its items is in another pending
    claim, or if a line's `already_allowed` isn't what the item's approved lines add up to.
13. I bear the deductible once for my move, however many claims I file.
14. Only an adjuster decides a claim, and the decision stands.
15. A ruling, a withdrawal, a report, a finding, a claim and a decision are dated by the server's
    clock when they're made.
16. No write succeeds with a field in its body that its route doesn't take.

## Other rules
- A bad body gets its 400 before any 403, 404 or 409, even on a route that takes none. A write's query
  string is ignored.
- Damage that's noted only on the way earns nothing.
- An adjuster may rule on a record that they made, since a small company has only one. Their name is
  on both.
- A report on an unknown item gets its 400 before any 409.
- A report is compared with the unpacked condition alone, so it's accepted even if the pickup's
  record means that it can earn nothing. A finding's marks needn't be new.
- An adjuster approves or denies a claim whole.
- The office enrolls people, supplies the terms and books moves. It hands out every token, so it's
  trusted not to sign as a customer.
- Crews, adjusters and the office see every move. Crews aren't assigned to moves.
- A token is shown once, and lasts until the office replaces or revokes it.
- A plan can't be edited. Retiring it changes nothing for the customers who have chosen it.
- A pickup is refused until there's an item and a plan, and every item has a declared value if the
  plan pays by those.
- Goods go from the old home to a truck, and from a truck to another truck, a warehouse or the new
  home. From a warehouse they go to a truck or the new home. Nothing is recorded after delivery.
- An item that's missing at pickup can never earn anything.
- A missing item has no marks, so when it turns up, it can be listed without those that it had before
  and needs no `drops_marks`. Leaving off a remark needs none either.
- An item that's listed isn't `carried_over`, even if its condition is the same as before. A ruling
  doesn't change which items were carried over.
- Only the latest handover's record can be withdrawn, and only while it's open. The refusals come in
  this order: `wrong_role`, `record_closed`, `record_disputed`, `not_latest`. A closed record isn't
  disputed, so an adjuster gets `wrong_role` for a crew's, even if it was refused first.
- Until the goods have moved on, withdrawing the pickup's record reopens the inventory. The plan and
  the values that were declared stay fixed, and the customer can only give a value to an item that
  has none.
- An item that's on any record can't be removed, so one that was listed by mistake is recorded as
  missing from then on. Any other can be removed whenever no record stands.
- A customer can refuse a record once. An adjuster's ruling is final, and is shown beside what the
  crew wrote.
- A ruled weight is shown only on the pickup's record. The inventory and later records keep the crew's.
- Disputes are listed from the oldest. One begins at the refusal or a week after the record was made,
  whichever is first.
- A claim for an item with no new harm is accepted, and valued at nothing, unless the item is in a
  pending or an approved claim. An approval for nothing counts as one.
- A claim is refused whole if any of its items is `already_claimed`.
- A pending claim shows what it would pay if it were approved now. That can rise when another claim
  is approved first.
- Money has two decimal places, in one currency. Each item is rounded to the cent, with a half going
  to the customer.
- A move has at most 2,000 items, each of 1 to 20,000 whole pounds. A value or a deductible is at
  most 10,000,000, and a rate at most 500 a pound.
- A name has at most 100 characters, a remark 200, an address 300 and a reason 2,000.
- Moves, records, reports and claims are never deleted.
