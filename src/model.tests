// Takes a move through generated steps on the real server, and compares it with a plain model that
// shares none of its code.
import json
import server/scenarios
import ./scenes {
  approve_claim, Booking, changing, claim_for, deny_claim, full_value, hand_over, household,
  in_full, listed, outcome, pick_up_and_deliver, refuse_record, released_value, rule_on_record,
  sign, sound, with_server, withdraw_record,
}

// How bad a scratch and a dent are on an item's top, where 0 is none at all.
type Grade = Int where 0 <= it <= 4
type Look = gone | seen(Grade, Grade)

const severities = ["", "minor", "moderate", "severe", "ruined"]
const percents = [0, 10, 30, 60, 100]

fn Look.body(self) -> Text {
  :seen(scratch, dent) = self else return `{"missing":true}`
  "\{\"marks\":{marks_body(scratch, dent)}}"
}

fn marks_body(scratch: Grade, dent: Grade) -> Text {
  marks = [("scratch", scratch), ("dent", dent)]
    .filter(((_, grade)) => grade > 0)
    .map(
      ((kind, grade)) => json.object()
        .put("kind", kind)
        .put("area", "top")
        .put("severity", severities[grade])
        .finish()
    )
  "[{marks.join(",")}]"
}

fn percent_owed(pickup: Look, delivery: Look) -> Int {
  :seen(old_scratch, old_dent) = pickup else return 0
  if severities[max(old_scratch, old_dent)] == "ruined" { return 0 }
  :seen(scratch, dent) = delivery else return 100
  var owed = 0
  if scratch > old_scratch { owed += percents[scratch] - percents[old_scratch] }
  if dent > old_dent { owed += percents[dent] - percents[old_dent] }
  min(owed, 100)
}

fn leaves_mark_off(earlier: Look, later: Look) -> Bool {
  :seen(old_scratch, old_dent) = earlier else return false
  :seen(scratch, dent) = later else return false
  (old_scratch > 0 and scratch == 0) or (old_dent > 0 and dent == 0)
}

// How a record gives the television. With the last two, the items that it leaves out are unchanged.
type Listing = in_full(Look) | changed(Look, DropsMarks) | left_out
type DropsMarks = Bool

type Author = crew | adjuster

fn Author.client(self, move: Booking) -> scenarios.TestClient {
  if self is :crew { move.crew } else { move.adjuster }
}

// Only the $1,200 television's condition and weight vary.
data Sheet {
  author: Author,
  to: Text,
  television: Look,
  is_carried: Bool,
  weight_lb: Int = 200,
  is_refused: Bool = false,
  is_week_old: Bool = false,
  is_closed: Bool = false,
  is_withdrawn: Bool = false,
}

// Only a pickup goes to a truck here.
fn Sheet.is_pickup(self) -> Bool { @to == "truck" }

fn Sheet.is_disputed(self) -> Bool { not @is_closed and (@is_refused or @is_week_old) }

type Number = Int where 1 <= it <= 4

type Weight = Int where 1 <= it <= 20_000

type Step =
  | move_on(Author, Listing)
  | sign(Number)
  | refuse(Number)
  | withdraw(Author, Number)
  | rule(Number, Look, DropsMarks, Weight?)
  | wait_a_week
  | record_by_mistake(Author, Look, Objection)

type Objection = refusal | silence

type Model { sheets: List<Sheet> = [] }

fn Model.standing(self) -> List<Sheet> { @sheets.filter(sheet => not sheet.is_withdrawn) }

fn Model.place(self) -> Text { @standing().last()?.to else "old_home" }

fn Model.is_open(self, number: Int) -> Bool { @sheets.get(number - 1)?.is_closed == false }

fn Model.has_moved_on(self) -> Bool { @sheets.any(sheet => not sheet.is_pickup()) }

fn Model.move_on(edit self, move: Booking, author: Author, listing: Listing) {
  (client, from, previous) = (author.client(move), @place(), @standing().last()?.television)
  to = match from {
    "old_home" => "truck"
    "truck" => "warehouse"
    else => "new_home"
  }

  (reply, television) = match listing {
    :in_full(look) =>
      (hand_over(move, from, to, in_full([sound, look.body(), sound]), by: client), look)
    :changed(look, drops) => (
      hand_over(move, from, to, changing([listed(2, look.body(), drops_marks: drops)]), by: client),
      look,
    )
    :left_out =>
      (hand_over(move, from, to, changing([listed(1, sound)]), by: client), previous else :gone)
  }

  if from == "new_home" or (previous is none and listing is not :in_full(_)) {
    expect reply.status() == 400
  } else if listing is :changed(_, false)
      and previous is some(was)
      and leaves_mark_off(was, television) {
    expect outcome(reply) == "409 mark_left_off"
  } else {
    expect reply.status() == 201
    @sheets.push(Sheet { author, to, television, is_carried: listing is :left_out })
  }
}

fn Model.take_step(edit self, move: Booking, step: Step) {
  match step {
    :move_on(author, listing) => @move_on(move, author, listing)
    :sign(n) => if agree(sign(move, n), @is_open(n)) { @sheets[n - 1].is_closed = true }
    :refuse(n) => @refuse(move, n)
    :withdraw(caller, n) => @withdraw(move, caller, n)
    :rule(n, television, drops, weight) => @rule(move, n, television, drops, weight)
    :wait_a_week => @wait_a_week()
    :record_by_mistake(author, television, objection) =>
      @record_by_mistake(move, author, television, objection)
  }
}

fn Model.wait_a_week(edit self) {
  scenarios.wait(168h)
  for edit sheet in @sheets { sheet.is_week_old = true }
}

fn Model.withdrawal_outcome(self, caller: Author, n: Int) -> Text {
  sheet = @sheets.get(n - 1) else return "404 not_found"
  if not (caller is :adjuster and sheet.is_disputed() and not sheet.is_pickup()) {
    if caller != sheet.author { return "403 wrong_role" }
    if sheet.is_closed { return "409 record_closed" }
    if sheet.is_disputed() and @has_moved_on() { return "409 record_disputed" }
  }

  if @sheets[n..].all(later => later.is_withdrawn) { "200" } else { "409 not_latest" }
}

fn Model.withdraw(edit self, move: Booking, caller: Author, n: Int) {
  expected = @withdrawal_outcome(caller, n)
  expect outcome(withdraw_record(move, n, by: caller.client(move))) == expected
  if expected == "200" {
    @sheets[n - 1].is_closed = true
    @sheets[n - 1].is_withdrawn = true
  }
}

// Whatever came before, a customer who disputes a handover that never happened isn't stuck with it.
fn Model.record_by_mistake(
  edit self,
  move: Booking,
  author: Author,
  television: Look,
  objection: Objection,
) {
  place = @place()
  if place == "old_home" or place == "new_home" { return }
  @move_on(move, author, :in_full(television))
  n = @sheets.size
  match objection {
    :refusal => @refuse(move, n)
    :silence => @wait_a_week()
  }

  for caller in Author.all { @withdraw(move, caller, n) }
  expect move.customer.get(move.path).text_at("place") == place
}

fn Model.refuse(edit self, move: Booking, n: Int) {
  if agree(refuse_record(move, n), @is_open(n) and not @sheets[n - 1].is_refused) {
    @sheets[n - 1].is_refused = true
  }
}

fn Model.rule(
  edit self,
  move: Booking,
  n: Number,
  television: Look,
  drops: DropsMarks,
  weight: Weight?,
) {
  weights = weight.map(lb => List.filled(1, (2, Int(lb))))
  reply = rule_on_record(move, n, [listed(2, television.body(), drops_marks: drops)], weights)
  is_disputed = @sheets.get(n - 1)?.is_disputed() == true
  if is_disputed and weight is not none and not @sheets[n - 1].is_pickup() {
    expect reply.status() == 400
  } else if is_disputed and not drops and leaves_mark_off(@sheets[n - 1].television, television) {
    expect outcome(reply) == "409 mark_left_off"
  } else if agree(reply, is_disputed) {
    @sheets[n - 1].is_closed = true
    @sheets[n - 1].television = television
    if weight is some(lb) { @sheets[n - 1].weight_lb = lb }
  }
}

fn dollars(cents: Int) -> Text { "{cents / 100}.{(cents % 100).zero_pad(2)}" }

fn agree(reply: scenarios.Reply, is_allowed: Bool) -> Bool {
  expect if is_allowed { reply.status() == 200 } else { reply.status() is 404 | 409 }
  is_allowed
}

test "whatever becomes of the records, the payout is the model's" (
  pays_by_weight: Bool,
  first: Look,
  is_first_refused: Bool,
  steps: List<Step>,
  last: Look?,
) with scenarios {
  set_time_limit(120s)
  with_server(() => {
    move = household(plan: if pays_by_weight { released_value } else { full_value })
    var model = Model {}
    model.move_on(move, :crew, :in_full(first))
    if is_first_refused { model.take_step(move, :refuse(1)) }
    for step in steps { model.take_step(move, step) }

    // Wherever the crew leaves off, the customer can be paid without them.
    if model.place() == "old_home" { model.move_on(move, :adjuster, :in_full(last else first)) }
    onward: Listing = if last is some(look) { :in_full(look) } else { :left_out }
    while model.place() != "new_home" { model.move_on(move, :adjuster, onward) }
    for n in 1..=model.sheets.size {
      if model.is_open(n) { expect sign(move, n).status() == 200 }
      expect move.customer.get("{move.path}/records/{n}").json_at("items.1.carried_over")
        == "{model.sheets[n - 1].is_carried}"
    }

    standing = model.standing()
    (cover, deductible) = if pays_by_weight {
      (60 * standing[0].weight_lb, 0)
    } else {
      (120_000, 25_000)
    }

    cents = (
      cover * percent_owed(standing[0].television, standing[standing.size - 1].television) + 50
    ) / 100
    expect claim_for(move, [1, 2, 3]).json_at("amount") == dollars(cents)
    expect approve_claim(move, 1).json_at("payout") == dollars(max(cents - deductible, 0))
  })
}

// Random steps seldom replace one set of marks with another, so every run of this does it twice.
test "a ruling or a listing leaves a mark off just when the model does" (
  first: Look,
  ruled: (Look, DropsMarks),
  sent: (Look, DropsMarks),
) with scenarios {
  with_server(() => {
    move = household()
    var model = Model {}
    model.move_on(move, :crew, :in_full(first))
    model.refuse(move, 1)
    model.rule(move, 1, ruled.0, ruled.1, none)
    model.move_on(move, :crew, :changed(sent.0, sent.1))
    expect move.customer.get("{move.path}/records").int_at("items.size") == model.sheets.size
  })
}

// What becomes of the television after delivery. A finding is on the latest report, and a decision
// is on the latest claim.
type LaterStep = report(Grade, Grade) | find(Grade, Grade) | file | approve | deny | wait_a_week

data Television {
  pickup: Look,
  unpacked: Look,
  weeks: Int = 0,
  reports: Int = 0,
  is_report_open: Bool = false,
  claims_shown: List<Text> = [],
  pending_cents: Int? = none,
  approved_cents: List<Int> = [],
}

fn Television.owed_cents(self) -> Int { 1_200 * percent_owed(@pickup, @unpacked) }

fn Television.report_outcome(self, scratch: Grade, dent: Grade) -> Text {
  if @weeks >= 2 { return "409 too_late" }
  :seen(known_scratch, known_dent) = @unpacked else return "409 item_missing"
  if @is_report_open { return "409 report_open" }
  if scratch > known_scratch or dent > known_dent { "201" } else { "409 nothing_new" }
}

fn Television.report(edit self, move: Booking, scratch: Grade, dent: Grade) {
  body = "\{\"item\":2,\"reason\":\"So.\",\"marks\":{marks_body(scratch, dent)}}"
  reply = move.customer.post("{move.path}/reports", body)
  if scratch + dent == 0 {
    expect reply.status() == 400
  } else {
    expect outcome(reply) == @report_outcome(scratch, dent)
  }

  if reply.status() == 201 {
    @reports += 1
    @is_report_open = true
  }
}

fn Television.find(edit self, move: Booking, scratch: Grade, dent: Grade) {
  body = "\{\"reason\":\"So.\",\"marks\":{marks_body(scratch, dent)}}"
  reply = move.adjuster.post("{move.path}/reports/{@reports}/finding", body)
  if agree(reply, @is_report_open) and @unpacked is :seen(known_scratch, known_dent) {
    @unpacked = :seen(max(scratch, known_scratch), max(dent, known_dent))
    @is_report_open = false
  }
}

fn Television.file(edit self, move: Booking) {
  (reply, cents) = (claim_for(move, [2]), @owed_cents() - @approved_cents.sum())
  if @pending_cents is not none or (cents <= 0 and not @approved_cents.is_empty()) {
    expect outcome(reply) == "409 already_claimed"
  } else {
    expect reply.json_at("amount") == dollars(cents)
    @pending_cents = cents
    @claims_shown.push(lines_shown(move, @claims_shown.size + 1))
  }
}

fn lines_shown(move: Booking, number: Int) -> Text {
  move.customer.get("{move.path}/claims/{number}").json_at("items")
}

fn Television.take_step(edit self, move: Booking, step: LaterStep) {
  match step {
    :report(scratch, dent) => @report(move, scratch, dent)
    :find(scratch, dent) => @find(move, scratch, dent)
    :file => @file(move)
    :approve => if agree(approve_claim(move, @claims_shown.size), @pending_cents is not none) {
      @approved_cents.push(@pending_cents.take() else panic("it's pending"))
    }
    :deny => if agree(deny_claim(move, @claims_shown.size), @pending_cents is not none) {
      @pending_cents = none
    }
    :wait_a_week => {
      scenarios.wait(168h)
      @weeks += 1
    }
  }
}

test "however an item is reported and claimed, it earns what one claim for all of it would" (
  pickup: Look,
  delivery: Look,
  steps: List<LaterStep>,
) with scenarios {
  set_time_limit(120s)
  with_server(() => {
    move = household()
    pick_up_and_deliver(move, [sound, pickup.body(), sound], [sound, delivery.body(), sound])
    var television = Television { pickup, unpacked: delivery }
    for step in steps { television.take_step(move, step) }

    // Random steps seldom get as far as claiming again, so every run ends with that.
    ending: List<LaterStep> = [:file, :report(4, 4), :find(2, 3), :approve, :file, :approve]
    for step in ending { television.take_step(move, step) }

    expect move.customer.get("{move.path}/claims").json_at("payout")
      == dollars(max(television.owed_cents() - 25_000, 0))
    for i, shown in television.claims_shown { expect lines_shown(move, i + 1) == shown }
  })
}
