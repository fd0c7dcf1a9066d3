# Moving Inventory Claim Desk

An HTTP service that keeps countersigned condition records for household moves, and values claims
for new damage or loss under the liability plan that the customer chose.

    stet build
    OFFICE_TOKENS=office:change-me-to-a-long-secret tmp/main

It listens on `HOST`:`PORT` (127.0.0.1:8080), and keeps its data in `DATA` (data/). `OFFICE_TOKENS`
lists the office's `name:token` pairs, with commas between them. The office enrolls everyone else.

## A move from start to end

```sh
call() { curl -s -X "$2" "127.0.0.1:8080$3" -H "Authorization: Bearer $1" ${4:+--json "$4"}; echo; }
field() { python3 -c "import json, sys; print(json.load(sys.stdin)['$1'])"; }
office=change-me-to-a-long-secret

person=$(call $office POST /people '{"name": "Ann", "role": "customer"}')
ann=$(echo "$person" | field token)
crew=$(call $office POST /people '{"name": "Cy", "role": "crew"}' | field token)
adjuster=$(call $office POST /people '{"name": "Al", "role": "adjuster"}' | field token)
plan=$(call $office POST /plans '{"name": "Full value", "terms": {"pays": {"by": "declared_value"},
  "deductible": 250, "damage_percent": {"minor": 10, "moderate": 30, "severe": 60}}}' | field id)
move=/moves/$(call $office POST /moves '{"customer": "'$(echo "$person" | field id)'",
  "origin": "1 Elm St", "destination": "9 Oak Ave"}' | field id)

call $crew POST $move/items '{"items": [{"name": "Desk", "weight_lb": 80}]}'
call $ann PUT $move/plan '{"plan": "'$plan'"}'
call $ann POST $move/declared-values '{"values": [{"item": 1, "value": 900}]}'

scratch='{"kind": "scratch", "area": "top", "severity": "minor"}'
crack='{"kind": "crack", "area": "left", "severity": "severe"}'
call $crew POST $move/records '{"from": "old_home", "to": "truck",
  "items": [{"item": 1, "condition": {"marks": ['"$scratch"']}}]}'
call $ann POST $move/records/1/countersignature
call $crew POST $move/records '{"from": "truck", "to": "new_home",
  "items": [{"item": 1, "condition": {"marks": ['"$scratch, $crack"']}}]}'
call $ann POST $move/records/2/countersignature

call $ann POST $move/claims '{"items": [1]}'
call $adjuster POST $move/claims/1/approval  # 60% of 900 for the crack, less 250: pays 290.00

stain='{"kind": "stain", "area": "inside", "severity": "moderate"}'
call $ann POST $move/reports '{"item": 1, "marks": ['"$stain"'], "reason": "Oil in a drawer."}'
call $adjuster POST $move/reports/1/finding '{"marks": ['"$stain"'], "reason": "It is fresh."}'
call $ann POST $move/claims '{"items": [1]}'
call $adjuster POST $move/claims/2/approval  # 90% of 900, less the 540 allowed: pays 270.00
```

## How it works

**Conditions.** An item is `{}` if it's sound, `{"missing": true}`, or has `marks`, at most one for
each kind and area, which is 57. It may also have a `remark`, which is only for people to read.

| A mark's | Is one of |
|-|-|
| `kind` | scratch, dent, chip, crack, tear, stain, water, broken_part, malfunction (always `inside`) |
| `area` | top, bottom, front, back, left, right, inside |
| `severity` | minor, moderate, severe, ruined. It's for all the damage of that kind on that area |

**Recording only what changed.** A record has to list every item, or it gets 400 `item_left_out`.
But with `"rest_unchanged": true`, `items` needs only those that changed, and may be empty. An item
that's listed has just the condition that was sent. Any other is carried over: it has its marks, its
remark and whether it's missing from the latest record that wasn't withdrawn, answered or not, after
any corrections. They're copied as the record is made, so a later ruling on the earlier record
doesn't change them. The record shows every item, with `carried_over` true for those that were left
out. A pickup with `rest_unchanged` gets 400 `nothing_to_carry`, once its `from` and `to` have passed.

**Leaving a mark off has to be meant.** A ruling's correction is compared with the item's condition on
the record that's being ruled on. An item that's listed under `rest_unchanged` is compared with the
condition that would have been carried over. If that has a mark whose kind and area the new one
lacks, the whole request gets 409 `mark_left_off`, after every other refusal, and the message names
an item and its mark. Repeat the mark, or send `"drops_marks": true` beside that item's `condition`.
That's harmless where it isn't needed, and isn't shown afterward. It isn't needed to change a
severity or to give the item as missing, or on a record without `rest_unchanged`.

**Payouts.** An item's cover is its declared value, or under `{"by": "weight", "per_pound": 0.60}`
its weight at that rate. An item that was missing or had any `ruined` mark at pickup, after
corrections, earns nothing. Otherwise, an item that's missing at delivery earns all of its cover. A
new mark earns the plan's `damage_percent` of it (ruined is 100), and a mark that got worse earns the
difference. An item's marks add up, to its cover at most. The deductible comes off claims as they're
approved, until it's used up. A claim keeps the lines and the amount that it was filed with, but
while it's pending, its payout can rise when another is approved. The service records payouts, and
doesn't send money.

**Damage found on unpacking.** The customer has the plan's `report_days` to report it: 0 to 365, and
14 if left out. The days, of 24 hours each, start when the later of the pickup and the delivery is
countersigned or ruled on, and the moment they end is too late. A report is `open` until an adjuster
makes a finding, with the marks that they accept as the mover's doing. It's then `upheld`, or
`rejected` if there are none. A report shows `reported` beside `finding`, each with `by`, `at`,
`reason` and `marks`. Findings and claims have no deadline.

An item's *unpacked condition* is its condition at delivery, after corrections, with every finding's
marks added. Where kind and area match, the worst severity counts. Claims compare the pickup with
that, while the records and `/changes` stay as they were. A report's 409s come in this order:
`not_delivered` or `record_open`, `too_late`, `item_missing`, `report_open`, and `nothing_new` if no
mark is new to the unpacked condition or worse.

**Claiming again.** A claim's line shows `already_allowed`, which is what the item's approved lines
added up to when it was filed. Its `percent_lost` is for all the damage, and its `amount` is the whole
valuation less `already_allowed`. An item gets 409 `already_claimed` if it's in a pending claim, or
in an approved one with nothing more to earn. A later finding alters nothing that a filed claim shows.

**If the crew records nothing,** an adjuster may record any handover in its place, in their own name
and by the same rules. A lost load is a delivery with every item missing. Only an adjuster can
withdraw an adjuster's record, and only a crew member a crew's, apart from the disputes below.

**Moving on.** The goods have moved on once any handover other than a pickup has been recorded, even
if it was withdrawn. From then on, listing an item or declaring a value gets 409 `picked_up`. Before
then, withdrawing the pickup lets a forgotten item be listed and valued, and the service can't tell a
duplicate from a forgotten item.

**Refusing to sign.** The customer gives a reason, which stays on file, and the goods can move on. A
record that's refused, or unanswered for a week, is disputed. Then the customer signs after all, or
an adjuster rules on it and corrects any items that were wrong. Until the goods have moved on, a
disputed pickup can also be withdrawn and made again. After that, the role that made it gets 409
`record_disputed`, and so does the crew for any disputed record of theirs.
Claims are taken once the pickup's and the delivery's records are each countersigned or ruled on.

**A handover that never happened.** An adjuster may withdraw a disputed record, whoever made it,
unless it's a pickup. It has to be the latest that stands, or they get 409 `not_latest`. It stays on
file with any refusal, and the goods are back where they were before it. A ruling would make it
binding, so withdraw it instead.

**A wrong weight.** A ruling on a pickup may have `weights`. The record then shows `ruled_weight_lb`
beside the crew's `weight_lb`, and claims use the ruled one. A weight in a ruling on another handover
gets 400 `not_a_pickup`.

| Route | Who | Body |
|-|-|-|
| `POST /people`, `GET /people` | office | `name`, `role` |
| `POST`, `DELETE /people/:id/token` | office | Replaces or revokes the token |
| `POST /plans`, `DELETE /plans/:id` | office | `name`, `terms` |
| `POST /moves` | office | `customer`, `origin`, `destination` |
| `GET /plans`, `/moves`, `/moves/:id` | all | |
| `GET /disputes`, `/inspections`, `/reviews` | adjuster | Records to rule on, open reports, and claims to decide |
| **Under `/moves/:id`** | | |
| `POST /items`, `DELETE /items/:item` | crew | `items`: `name`, `weight_lb` |
| `PUT /plan` | customer | `plan` |
| `POST /declared-values` | customer | `values`: `item`, `value` |
| `POST /records` | crew, adjuster | `from`, `to` (old_home, truck, warehouse, new_home), `rest_unchanged`, `items`: `item`, `condition`, `drops_marks` |
| `POST /records/:n/countersignature` | customer | |
| `POST /records/:n/refusal` | customer | `reason` |
| `POST /records/:n/withdrawal` | the role that made it, or an adjuster as above | `reason` |
| `POST /records/:n/ruling` | adjuster | `reason`, `corrections`: `item`, `condition`, `drops_marks`, and `weights`: `item`, `weight_lb` |
| `GET /items`, `/records`, `/records/:n`, `/changes?from=1&to=2` | all | |
| `POST /reports` | customer | `item`, `marks`, `reason` |
| `POST /reports/:n/finding` | adjuster | `marks`, `reason` |
| `GET /reports`, `/reports/:n` | all but crew | |
| `POST /claims` | customer | `items` |
| `GET /claims`, `/claims/:n` | all but crew | |
| `POST /claims/:n/approval`, `/claims/:n/denial` | adjuster | A denial has a `reason` |

A body with a field that its route doesn't take gets 400 `unknown_name`. A write that takes no body
accepts only none or `{}`, and anything else gets 400 and changes nothing.

A list whose reply has `next` comes in pages: pass that as `?from=`. A refusal has an `error` code
and a `message`. A write can be retried safely under an `Idempotency-Key` header.

A move's records, decided reports and denied claims have no limit, so staff are trusted not to fill
the server. A token that's pasted into a path may be logged, and should be replaced.

## What's proved, and what isn't

The proofs trust the server library's sign-in and store. They take the caller's name and role as
given: matching a token to its person, and stopping a revoked one, are only tested. The office hands
out the tokens, so it could act as anyone. The proofs don't cover a call that panics or runs out of
time or memory. A change that panics saves nothing.

**Proved for every route,** and also checked as each change is saved:
- No record changes once it's countersigned, ruled on or withdrawn, and what the crew recorded is
  never edited or removed.
- Only the move's customer countersigns or refuses a record. Their answer is dated by the server's
  clock, and a refusal stays on file. Only an adjuster rules, after a refusal or a week of silence,
  and only a ruled record has corrections.
- Only a pickup that an adjuster has ruled on has ruled weights.
- Only the crew or an adjuster makes a record, in their own name. Only the role that made it can
  withdraw it, or an adjuster if it's disputed and isn't a pickup, and only if it's the latest that
  stands.
- Once the goods have moved on, only an adjuster withdraws a disputed record, and nobody a disputed
  pickup. No item is added, and no item gets a new value.
- A record, a ruling, a withdrawal, a claim and a decision are each saved with the time on the
  server's clock.
- Only the move's customer chooses its plan, from those on offer, and declares its values. Nothing
  is picked up without a plan, or without a value if the plan pays by those. Once a pickup has been
  recorded, the plan can't change, and nor can a value while its item is listed.
- Every record lists the move's items as they were declared, and the inventory is fixed while any
  record stands. A record stands unless it's withdrawn. An item that's on any record, even a
  withdrawn one, is never removed.
- A condition that's marked `carried_over` is the one on the latest record that stood when it was
  recorded, after any corrections that had been made by then. Neither it nor the marking changes.
- At most one pickup and one delivery stand, and nothing is recorded after delivery. (†)
- A claim is saved only if those two records are countersigned or ruled on. Each item is valued from
  those records, after any rulings, and from its findings and the move's plan. Its line's `amount` is
  that valuation less `already_allowed`. The claim's amount is the sum of its lines' amounts, and
  the deductible is the plan's. (†)
- A new claim is saved only if none of its items is in another pending claim, and each line's
  `already_allowed` is what the item's approved lines add up to. Older claims aren't checked again.
- Only the move's customer reports damage, and only an adjuster makes a finding, each in their own
  name and by the server's clock. Neither is ever changed or removed.
- Only the move's customer files a claim. Its lines, its amount and the conditions that it valued
  never change. Only an adjuster decides it, in their own name. The decision and its payout stand,
  though a denied claim's items can be claimed again.
- Only the crew lists or removes an item, and an item's name and listed weight never change.
- A move keeps its customer. Only the office books a move, or changes people and plans.

(†) These proofs assume that the saved data is as `src/rules/valid.stet` says. That's proved of a
new server and after each change, but isn't checked of data that an earlier version saved.

**Proved of the calculations:**
- An item earns exactly what Payouts says above, to the cent. So it never earns more than its cover,
  and a mark that was as bad at pickup adds nothing, whatever else happened to the item. An item
  that was ruined at pickup earns nothing. Here "at pickup" means after any ruling. So if a ruling
  takes a mark off the pickup after the delivery has carried it over, that mark is paid for.
- A new record gives each listed item just the condition that's listed, and marks all the others,
  and only those, as carried over. Reading that list from the request is only tested. A carried
  condition earns what it would if it were written out.
- No ruling, and no record that carries conditions over, takes a mark off an item that isn't missing,
  unless its author said so for that item. Reading `drops_marks` and `rest_unchanged` from the
  request, and finding the record to compare with, are only tested.
- A move's payouts add up to its approved claims less one deductible, or to nothing if that's
  larger. A claim's summary shows the figures that were saved.
- An unpacked condition is at least as bad as the delivery's and each finding's marks, and has no
  mark from anywhere else. So a report earns nothing until it's found, and no report or finding
  lowers what an item earns.
- No damage is paid for twice. An item is in one pending claim at most. Once that's approved, the
  item has earned in all just what that claim valued all its damage at, which is within its cover.
  This isn't checked of claims that an earlier version saved.

**Proved about privacy:**
- A customer can open only their own moves, and no route looks inside a move's rows without opening
  a move of the same customer. Opening someone else's is refused just as if it didn't exist.
- A move's `GET /claims` and `/claims/:n` tell the crew and other customers nothing about its claims.
  Its `GET /reports` and `/reports/:n` refuse the same people, in the same way.

These trust each handler to pass on the real caller, and a route can still count rows that it can't
look inside. That no other reply gives away a booking, a handover, a report or a claim is only
tested, and that includes `/reviews`, `/inspections` and `/disputes`. The only test of timing is
`slow/refusal_time.py`, which is run by hand, and checks that a stranger's 404 takes no longer for a
move that exists.

**Proved of single steps,** though not of the whole requests that take them:
- An open record can be countersigned, refused once, or ruled on when it's disputed, if the ruling
  leaves no mark off by accident. The role that made it may withdraw it, unless it's disputed and the
  goods have moved on. An adjuster may if it's disputed and isn't a pickup.
- Once the pickup and the delivery are countersigned or ruled on, any of their items can be valued.
- However many marks an item has, new damage to it can be reported, unless it's missing or has an
  open report. An open report can be given any finding.
- A pending claim can be approved or denied.
- An item is refused as `already_claimed`, and a report as `too_late`, just when this page says.

**Only tested:**
- A valid request is accepted, and saves what was sent. A script runs the largest move through the
  built server.
- Every write refuses a field that it doesn't take, and a body that isn't a JSON object.
- Items are carried over only on request, and a pickup that asks gets `nothing_to_carry`.
- The route for reports applies the deadline and its other refusals.
- All of an item's reports are found when it's valued.
- The handovers on the way come in order.
- Which staff may read what.
- Comparisons, the order of the disputes and inspections, and the rest of what replies show.
- Surviving crashes and races.
