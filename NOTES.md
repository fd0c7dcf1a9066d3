# Notes

## Open questions
- **May an adjuster rule on a record that they made themselves?** Nothing forbids it, so they may. One
  adjuster can then record a delivery, overrule the customer's refusal and decide the claim. The
  alternative needs a second adjuster.

## What must always hold
1. Nobody can change a record that I've countersigned, and nobody else can countersign for me.
2. Only damage or loss that appeared after pickup is paid. A scratch from the first day earns nothing.
3. I bear the deductible once for my move, however many claims I file.
4. No item is paid for twice, or for more than the plan covers it.
5. My claims are valued by the plan and the values that I chose before pickup.
6. No other customer can see or touch my move.
7. Only an adjuster decides a claim, and the decision stands.
8. My claim's figures come from the binding pickup and delivery records, and never change.
9. My refusal to sign stays on file, and only an adjuster's ruling can correct a record.
10. Once an item of mine is on a record, nobody can take it off my move.
11. Once my goods have moved on, nobody can withdraw a record that I dispute, add an item to my
    move, or declare a value for it.
12. No crew can withdraw an adjuster's record, and only an adjuster's ruling on my pickup changes the
    weight that I'm paid by.
13. An item that was ruined at pickup earns nothing.
14. A ruling, a withdrawal, a claim and a decision are dated by the server's clock when they're made.

## Other rules
- Only the binding pickup and delivery value a claim. Damage that's found after delivery was signed
  for, or noted only on the way, earns nothing.
- An adjuster approves or denies a claim whole.
- The office enrolls people, supplies the terms and books moves. It hands out every token, so it's
  trusted not to sign as a customer.
- Crews, adjusters and the office see every move. Crews aren't assigned to moves.
- A token is shown once, and lasts until the office replaces or revokes it.
- A plan can't be edited. Retiring it changes nothing for the customers who have chosen it.
- A pickup is refused until there's an item and a plan, and every item has a declared value if the
  plan pays by those.
- Goods go from the old home to a truck, and from a truck to another truck, a warehouse or the new
  home. From a warehouse they go to a truck or the new home. Nothing is recorded after delivery.
- Every record has every item, once. An item that's missing at pickup can never earn anything.
- Only the latest handover's record can be withdrawn, and only while it's open. The refusals come in
  this order: `wrong_role`, `record_closed`, `record_disputed`, `not_latest`.
- Until the goods have moved on, withdrawing the pickup's record reopens the inventory. The plan and
  the values that were declared stay fixed, and the customer can only give a value to an item that
  has none.
- An item that's on any record can't be removed, so one that was listed by mistake is recorded as
  missing from then on. Any other can be removed whenever no record stands.
- A customer can refuse a record once. An adjuster's ruling is final, and is shown beside what the
  crew wrote.
- A ruled weight is shown only on the pickup's record. The inventory and later records keep the crew's.
- Disputes are listed from the oldest. One begins at the refusal or a week after the record was made,
  whichever is first.
- A claim for an item with no new harm is accepted, and valued at nothing.
- An item can be in only one claim, unless that claim was denied.
- A pending claim shows what it would pay if it were approved now. That can rise when another claim
  is approved first.
- Money has two decimal places, in one currency. Each item is rounded to the cent, with a half going
  to the customer.
- A move has at most 2,000 items, each of 1 to 20,000 whole pounds. A value or a deductible is at
  most 10,000,000, and a rate at most 500 a pound.
- A name has at most 100 characters, a remark 200, an address 300 and a reason 2,000.
- Moves, records and claims are never deleted.
