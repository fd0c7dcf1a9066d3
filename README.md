# Moving Inventory Claim Desk

This HTTP service settles what a moving company owes for goods that it damages or loses. Each time
that a household's belongings change hands, the crew records the condition of every item, and the
customer countersigns. After delivery the customer files a claim, the service values it from those
records, and an adjuster approves or denies it. The service records payouts, and doesn't send money.

## Running a move

Build the server and start it:

```sh
stet build
OFFICE_TOKENS=office:change-me-to-a-long-secret tmp/main
```

It listens on `HOST`:`PORT` (127.0.0.1:8080), and keeps its data in the folder `DATA` (data/).
`OFFICE_TOKENS` lists `name:token` pairs for the company's office, with commas between them.
`GET /healthz` needs no token, and answers 200 while the server is up.

In another terminal, move a desk that starts with a scratch and arrives with a crack as well:

```sh
call() { curl -s -X "$2" "127.0.0.1:8080$3" -H "Authorization: Bearer $1" --json "$4"; echo; }
field() { python3 -c "import json, sys; print(json.load(sys.stdin)['$1'])"; }
office=change-me-to-a-long-secret

person=$(call $office POST /people '{"name": "Ann", "role": "customer"}')
ann=$(echo "$person" | field token)
crew=$(call $office POST /people '{"name": "Cy", "role": "crew"}' | field token)
adjuster=$(call $office POST /people '{"name": "Al", "role": "adjuster"}' | field token)
plan=$(call $office POST /plans '{"name": "Full value", "terms": {"pays": {"by": "declared_value"},
  "deductible": 250, "damage_percent": {"minor": 10, "moderate": 30, "severe": 60}}}' | field id)
move=/moves/$(call $office POST /moves '{"customer": "'$(echo "$person" | field id)'",
  "origin": "1 Elm St", "destination": "9 Oak Ave"}' | field id)

call $crew POST $move/items '{"items": [{"name": "Desk", "weight_lb": 80}]}'
call $ann PUT $move/plan '{"plan": "'$plan'"}'
call $ann POST $move/declared-values '{"values": [{"item": 1, "value": 900}]}'

scratch='{"kind": "scratch", "area": "top", "severity": "minor"}'
crack='{"kind": "crack", "area": "left", "severity": "severe"}'
call $crew POST $move/records '{"from": "old_home", "to": "truck",
  "items": [{"item": 1, "condition": {"marks": ['"$scratch"']}}]}'
call $ann POST $move/records/1/countersignature '{}'
call $crew POST $move/records '{"from": "truck", "to": "new_home",
  "items": [{"item": 1, "condition": {"marks": ['"$scratch, $crack"']}}]}'
call $ann POST $move/records/2/countersignature '{}'

call $ann POST $move/claims '{"items": [1]}'
call $adjuster POST $move/claims/1/approval '{}'
```

The last reply has `"payout":290.00`. The old scratch earns nothing, the crack earns 60% of 900, and
Ann bears the first 250.

## The rules, in the order of a move

NOTES.md has the rules that must always hold, and the finer points, such as the order of errors.

### 1. Booking
The office enrolls customers, crew members and adjusters, gives each a token, and books the moves.
Customers see only their own moves, and staff see them all.

The office also offers liability *plans*. A plan sets an item's *cover*, which is the most that it
can earn. That is either the value that the customer declares, or the item's weight at a rate, as in
`"pays": {"by": "weight", "per_pound": 0.60}`. A plan also has a *deductible*, which the customer
bears once for the whole move.

### 2. The inventory
The crew lists the items. The customer chooses a plan, and declares each item's value if the plan
pays by those. Nothing can be picked up until that's done, and afterward the plan and the declared
values are fixed.

### 3. Handovers
A *handover* takes the goods from one place to the next: `old_home`, `truck`, `warehouse` or
`new_home`. The first is the *pickup*, and the one to the new home is the *delivery*. The goods have
*moved on* once any handover but a pickup has been recorded.

The crew, or an adjuster in its place, makes a *record* of each handover, which gives every item's
*condition*. That is `{}` for a sound item, `{"missing": true}` for a lost one, or a list of `marks`.
It may have a `remark`, which is only for people to read. A *mark* is all the damage of one kind on
one area, so an item has 57 at most.

| A mark's | Is one of |
|-|-|
| `kind` | scratch, dent, chip, crack, tear, stain, water, broken_part, malfunction (always `inside`) |
| `area` | top, bottom, front, back, left, right, inside |
| `severity` | minor, moderate, severe, ruined |

After the pickup, a record with `"rest_unchanged": true` can list just the items that changed. The
others are *carried over*, which means that their conditions are copied from the previous record. A
listed item has only the condition that's sent, so it has to repeat its earlier marks, unless it's
missing or has `"drops_marks": true` beside its `condition`.

### 4. Signing and disputes
A record is *open* until it's countersigned, ruled on or withdrawn, and then it never changes. The
customer may refuse to sign, with a reason that stays on file, and the move goes on. An open record
is *disputed* once it's been refused, or left unanswered for a week.

The customer can still sign a disputed record. Otherwise an adjuster makes a final *ruling*, which
may correct conditions, and on a pickup, weights too. A correction also has to repeat an item's marks
or set `drops_marks`. A record is *binding* once it's countersigned or ruled on.

A *withdrawal* takes back the latest record while it's open, and puts the goods back where they were.
The role that made a record can withdraw it, unless it's disputed and the goods have moved on. An
adjuster can also withdraw any disputed record but a pickup. That's the remedy for a handover that
never happened, since a ruling would make it binding.

### 5. Damage found on unpacking
Once the pickup and the delivery are both binding, the customer has the plan's `report_days` to
*report* more marks on an item. An adjuster answers with a *finding*, which has the marks that they
accept as the mover's doing. An item's *unpacked condition* is its condition at delivery with every
finding's marks added, and the worst severity counts for each kind and area.

### 6. Claims
A claim also needs the pickup and the delivery to be binding. It compares each item's condition at
pickup with its unpacked condition, after any rulings, so damage that's noted only on the way earns
nothing.
- An item that was missing or had a `ruined` mark at pickup earns nothing.
- Any other item that's missing at delivery earns all of its cover.
- A new mark earns the share of the cover that the plan's `damage_percent` gives its severity, or all
  of it if it's `ruined`. A mark that got worse earns the difference.
- An item's marks add up, to its cover at most. That's rounded to the cent, with a half going up.

A claim is *pending* until an adjuster approves or denies it whole. The deductible comes off claims
as they're approved, so a pending claim's payout can rise when another is approved first.

An item can be in only one pending claim. It can be claimed again after a denial, or after an
approval if a finding has added to its worth. The new claim then takes off `already_allowed`, which
is what was approved for the item before.

## Routes

| Route | Who | Body or reply |
|-|-|-|
| `GET /healthz` | anyone | |
| `POST /people`, `GET /people` | office | `name`, `role` |
| `POST`, `DELETE /people/:id/token` | office | Replaces or revokes the token |
| `POST /plans`, `DELETE /plans/:id` | office | `name`, `terms` |
| `POST /moves` | office | `customer`, `origin`, `destination` |
| `GET /plans`, `/moves`, `/moves/:id` | all roles | |
| `GET /disputes`, `/inspections`, `/reviews` | adjuster | The records, reports and claims that wait for an adjuster |
| **Under `/moves/:id`** | | |
| `POST /items`, `DELETE /items/:item` | crew | `items`: `name`, `weight_lb` |
| `PUT /plan` | customer | `plan` |
| `POST /declared-values` | customer | `values`: `item`, `value` |
| `POST /records` | crew, adjuster | `from`, `to`, `rest_unchanged`, `items`: `item`, `condition`, `drops_marks` |
| `POST /records/:n/countersignature` | customer | |
| `POST /records/:n/refusal` | customer | `reason` |
| `POST /records/:n/withdrawal` | crew, adjuster | `reason` |
| `POST /records/:n/ruling` | adjuster | `reason`, `corrections`: like a record's `items`, `weights`: `item`, `weight_lb` |
| `GET /items`, `/records`, `/records/:n`, `/changes?from=1&to=2` | all roles | |
| `POST /reports` | customer | `item`, `marks`, `reason` |
| `POST /reports/:n/finding` | adjuster | `marks`, `reason` |
| `POST /claims` | customer | `items` |
| `POST /claims/:n/approval`, `/claims/:n/denial` | adjuster | A denial has a `reason` |
| `GET /reports`, `/reports/:n`, `/claims`, `/claims/:n` | all but crew | |

A failed request's reply has an `error` code and a `message`. If a list has a `next`, pass that as
`?from=` for its next page. To retry a write safely, send it with an `Idempotency-Key` header.

## Limits

- A retry under an `Idempotency-Key` is safe for a day only. After that, the write is made again.
- A late ruling on a handover on the way doesn't reach a delivery that carried the item over, so it
  earns nothing.
- An item that's missing at pickup has no cover, even if it's loaded later.
- An item that goes missing and turns up has only the marks that it's then listed with.
- A write's query string is ignored.
- Some 370 denials of a 2,000-item claim leave the next one impossible to decide.
- A move can have any number of records, decided reports and denied claims, so staff are trusted not
  to fill the server.
- The office hands out every token, so it's trusted not to sign as a customer. A token that's pasted
  into a path may be logged, and should be replaced.

## What's proved, and what's only tested

`stet prove` checks the proofs, and `stet test --scripts` runs the tests. The proofs trust the server
library, and take the caller's name and role as given. They don't cover a request that panics or
runs out of time or memory.

**These are proved of every route,** and checked again as each change is saved:
- Only the office changes people and plans or books a move, and only the crew lists or removes an
  item. Only the crew or an adjuster makes a record. Only the move's customer chooses its cover,
  countersigns, refuses, reports or claims, and only an adjuster rules, finds or decides.
- A record, each step that's taken on it, a report, a finding, a claim and a decision are saved with
  their author's name and the server's time.
- Nothing is picked up without cover, and the plan and those items' values then stay fixed. No item
  on a record is removed, and no item or value is added once the goods have moved on.
- Every record lists all of the move's items, and a carried condition is the previous record's.
- A record changes only while it's open, and what its author wrote never does. Only a disputed record
  is ruled on, only a ruling corrects one, and a record is withdrawn only as described above.
- Refusals to sign, reports, findings, decisions and a claim's lines are never changed or removed.
- Apart from withdrawn records, a move has at most one pickup, and nothing follows its delivery. (†)
- A claim is valued from the binding pickup and delivery, the findings and the move's plan. (†)
- A new claim has no item that's pending, and takes off just what was already allowed.

(†) These assume that the saved data is as src/rules/valid.stet says. That's proved of a new server
and after each change, but isn't checked of data that an earlier version saved.

**These are proved of the calculations:**
- An item earns exactly what the list under Claims says, so a mark that was as bad at pickup earns
  nothing. If a ruling takes a mark off the pickup after the delivery has carried it over, that mark
  is paid for.
- A move's payouts add up to its approved claims less one deductible, and never to less than nothing.
- No damage is paid for twice, though claims that an earlier version saved aren't checked.
- A report earns nothing until it's found, and no report or finding lowers what an item earns.
- A listed item gets just the condition that was sent, and a carried one earns what it would if it
  were written out. No ruling or record of changes drops a mark without `drops_marks`, unless the item
  is missing.
- The steps that sign, refuse, rule, withdraw, report, find, claim and decide accept what the rules
  allow. That's proved of each step alone, and not of the whole request.

**These are proved about privacy,** provided that each handler passes on the real caller:
- A customer can open only their own moves, and another's is refused as if it didn't exist. No route
  reads inside a move's data without opening a move of the same customer.
- A move's routes for reading claims and reports tell the crew and other customers nothing about
  them.

**These are only tested:**
- A token signs in its own person, until it's replaced or revoked.
- A valid request is accepted, up to the largest move, and what it sent is read and saved. That
  includes `rest_unchanged` and `drops_marks`. A write refuses a field that it doesn't take.
- Handovers come in order, and a record of changes is compared with the right earlier one.
- The route for reports applies its deadline and other checks, and a claim finds all of an item's
  reports.
- Replies show the right things, in the right order, to the right staff. No other reply gives away a
  customer's booking, handover, report or claim.
- Data survives crashes, and callers who act at the same time.
- A stranger's 404 takes no longer for a move that exists. This test, slow/refusal_time.py, is run by
  hand.
