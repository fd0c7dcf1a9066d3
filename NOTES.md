# Notes

## Open questions
None.

## What must always hold
These are in a customer's words. The top of src/main.stet says what enforces each, by its number.

1. No other customer can see or touch my move.
2. My claims are valued by the plan and the values that I chose before pickup.
3. Once an item of mine is on a record, nobody can take it off my move. Once my goods have moved on,
   nobody can add an item to it, or declare a value for one.
4. Every record has every item of mine, once, and tells me which were carried over. A carried
   condition is the one that stood on the previous handover's record, after any ruling, when the new
   record was made. A later ruling doesn't reach it, even while it's unanswered, and it earns just
   what it would if it had been written out.
5. No ruling, and no record of only what changed, takes a mark off an item that's still there,
   unless its author said so.
6. Nobody can change or withdraw a record that I've countersigned, or countersign for me.
7. My refusal to sign stays on file. Only an adjuster's ruling can correct a record, and only a
   ruling on my pickup changes the weight that I'm paid by.
8. No crew can withdraw an adjuster's record. Once my goods have moved on, only an adjuster can
   withdraw a record that I dispute, and never if it's my pickup.
9. Only I can report damage for my move, and it earns nothing until an adjuster finds it. Neither my
   words nor a finding can be changed or removed, and neither changes a record or lowers what an
   item earns.
10. Only damage or loss that appeared after pickup is paid. A mark that was as bad at pickup earns
    nothing, even in a finding, and nor does an item that was already ruined.
11. My claim's figures come from the binding pickup and delivery records as they stand, and from the
    findings and approvals that were made before I filed it. They never change, and nor does the
    damage it shows.
12. However often I claim an item, it earns no more in all than one claim for all its damage would,
    and never more than its cover. So no new claim is saved if one of its items is in another pending
    claim, or if a line's `already_allowed` isn't what the item's approved lines add up to.
13. I bear the deductible once for my move, however many claims I file.
14. Only an adjuster decides a claim, and the decision stands.
15. A ruling, a withdrawal, a report, a finding, a claim and a decision are dated by the server's
    clock when they're made.
16. No write succeeds with a field in its body that its route doesn't take.

## Other rules
These are the ones that neither SPEC.md nor README.md gives.

### Requests
- A bad body gets its 400 after a missing token's 401, and before any 403, 404 or 409.
- A field that a route doesn't take gets 400 `unknown_name`. A write that takes no body accepts only
  none or `{}`.
- A move has at most 2,000 items, each of 1 to 20,000 whole pounds. Money has two decimal places, in
  one currency. A value or a deductible is at most 10,000,000, and a rate at most 500 a pound.
- A name has at most 100 characters, a remark 200, an address 300 and a reason 2,000.
- Moves, records, reports and claims are never deleted.

### Booking and the inventory
- A token is shown once, and lasts until the office replaces or revokes it.
- Crews aren't assigned to moves.
- A customer chooses from the plans on offer. A plan can't be edited, and retiring it changes nothing
  for those who have chosen it.
- A pickup needs at least one item. An item's name and listed weight never change.
- The inventory is fixed (409 `picked_up`) while any record stands, that is, isn't withdrawn. Until
  the goods have moved on, withdrawing the pickup lets a forgotten item be listed, and the service
  can't tell that from a duplicate. The customer can then only give a value to an item that has none.
- The goods have moved on even if the handover that moved them was withdrawn.
- An item that's on no record can be removed whenever no record stands. One that's on any, even a
  withdrawn one, and was listed by mistake, is recorded as missing from then on.

### Records
- Goods go from the old home to a truck, and from a truck to another truck, a warehouse or the new
  home. From a warehouse they go to a truck or the new home. A lost load is recorded as a delivery
  with every item missing.
- Without `rest_unchanged`, a record that leaves out an item gets 400 `item_left_out`. With it, a
  pickup gets 400 `nothing_to_carry`, once its `from` and `to` have passed.
- A whole condition is carried over, with its remark, from the latest record that stands, answered or
  not. An item that's listed isn't `carried_over`, even if its condition is the same as before, and a
  ruling doesn't change which items were.
- A correction is compared with the record that's being ruled on, and a listed item with the condition
  that would have been carried over. If it lacks a kind and area that's there, the whole request gets
  409 `mark_left_off`, after every other refusal, and the message names an item and its mark.
- `drops_marks` isn't needed to change a severity or leave off a remark, or on a record without
  `rest_unchanged`. It's harmless where it isn't needed, and isn't shown afterward.
- `/changes` compares two records, in either order, on the items that both have. It ignores remarks.

### Disputes
- A customer can refuse a record once.
- Disputes are listed from the oldest. One begins at the refusal or a week after the record was made,
  whichever is first.
- An adjuster may rule on a record that they made, since a small company has only one. Their name is
  on both.
- A ruling is shown beside what the record's author wrote. A ruled weight is shown only on the
  pickup's record, as `ruled_weight_lb`. One in any other ruling gets 400 `not_a_pickup`.
- A withdrawal's refusals come in this order: `wrong_role`, `record_closed`, `record_disputed`,
  `not_latest`. A closed record isn't disputed, so an adjuster gets `wrong_role` for a crew's, even if
  it was refused first.

### Reports and claims
- `report_days` is 0 to 365, and 14 if left out. The days have 24 hours each, and the moment that they
  end is too late. Findings and claims have no deadline.
- A report's refusals come in this order: 400 `unknown_item`, and then the 409s `not_delivered` or
  `record_open`, `too_late`, `item_missing`, `report_open` if the item has an open report, and
  `nothing_new` if no mark is new to the unpacked condition or worse.
- A report is compared with the unpacked condition alone, so it's accepted even if the pickup's
  record means that it can earn nothing. A finding's marks needn't be new.
- A report is `open` until its finding. It's then `upheld`, or `rejected` if that has no marks. It
  shows `reported` beside `finding`, each with `by`, `at`, `reason` and `marks`.
- A claim for an item with no new harm is accepted, and valued at nothing, unless the item is in a
  pending or an approved claim. An approval for nothing counts as one.
- A claim is refused whole, with 409 `already_claimed`, if any of its items can't be claimed again.
- On a claim's line, `percent_lost` is for all of the item's damage, and `amount` is what's left after
  `already_allowed`. A pending claim shows what it would pay if it were approved now.
