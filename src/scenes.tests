// Steps for the tests that run the real server, on a simulated network, disk and clock.
import json
import server/scenarios { Reply, TestClient, as_user }
import ./main

const office_token = "office-token-for-the-tests"

pub fn with_server(scene: fn()) {
  scenarios.run(main.main, settings: ["OFFICE_TOKENS=office:{office_token}"], scene)
}

pub fn office() -> TestClient {
  as_user("office").with_header("authorization", "Bearer {office_token}")
}

pub data Enrolled { id: Text, client: TestClient }

pub fn enroll(name: Str, role: Str) -> Enrolled {
  reply = office().post("/people", json.object().put("name", name).put("role", role).finish())
  Enrolled { id: reply.text_at("id"), client: as_user(name).with_login(reply) }
}

// A reply's status, and its error code if it's a refusal, as in "409 final".
pub fn outcome(reply: Reply) -> Text {
  if reply.status() < 400 {
    "{reply.status()}"
  } else {
    "{reply.status()} {reply.text_at("error")}"
  }
}

// Plans, bookings and inventories.

pub const released_value = """
  \{"name":"Released value","terms":\{"pays":\{"by":"weight","per_pound":0.60},"deductible":0,
  "damage_percent":\{"minor":10,"moderate":30,"severe":60}}}
  """

pub const full_value = """
  \{"name":"Full value","terms":\{"pays":\{"by":"declared_value"},"deductible":250,
  "damage_percent":\{"minor":10,"moderate":30,"severe":60}}}
  """

pub fn with_report_days(days: Int) -> Text {
  full_value.replace(`"deductible"`, "\"report_days\":{days},\"deductible\"")
}

// Returns the plan's id.
pub fn offer_plan(plan: Str) -> Text { office().post("/plans", plan).text_at("id") }

// A booked move, and the people who work on it.
pub data Booking { path: Text, customer: TestClient, crew: TestClient, adjuster: TestClient }

pub fn book_move(name: Str) -> Booking {
  customer = enroll(name, "customer")
  body = json.object()
    .put("customer", customer.id)
    .put("origin", "{name}'s old home")
    .put("destination", "{name}'s new home")
    .finish()

  Booking {
    path: "/moves/{office().post("/moves", body).text_at("id")}",
    customer: customer.client,
    crew: enroll("crew-of-{name}", "crew").client,
    adjuster: enroll("adjuster-of-{name}", "adjuster").client,
  }
}

pub const furniture = """
  \{"items":[\{"name":"Desk","weight_lb":80},\{"name":"Television","weight_lb":200},
  \{"name":"Lamp","weight_lb":5}]}
  """

pub fn choose(booking: Booking, plan: Str) -> Reply {
  booking.customer.put("{booking.path}/plan", json.object().put("plan", offer_plan(plan)).finish())
}

// A move that's ready for pickup, of a $900 desk, a $1,200 television and a $100 lamp.
pub fn household(name: Str = "ann", plan: Str = full_value) -> Booking {
  booking = book_move(name)
  values = `{"values":[{"item":1,"value":900},{"item":2,"value":1200},{"item":3,"value":100}]}`
  items = furniture.replace("Television", "{name}'s television")  // A leak is known by the name.
  expect booking.crew.post("{booking.path}/items", items).status() == 201
  expect booking.customer.post("{booking.path}/declared-values", values).status() == 204
  expect choose(booking, plan).status() == 204
  booking
}

pub fn list_item(booking: Booking, name: Str) -> Reply {
  booking.crew.post(
    "{booking.path}/items",
    "\{\"items\":[\{\"name\":\"{name}\",\"weight_lb\":80}]}",
  )
}

pub fn declare(booking: Booking, item: Int, dollars: Int) -> Reply {
  booking.customer.post(
    "{booking.path}/declared-values",
    "\{\"values\":[\{\"item\":{item},\"value\":{dollars}}]}",
  )
}

// A move that's ready for pickup, for a test that needs other items than the household's. Each has
// a name and a value, and is listed at 80 lb.
pub fn move_of(items: [(Str, Int)], plan: Str = full_value) -> Booking {
  booking = book_move("ann")
  for i, (name, dollars) in items {
    expect list_item(booking, name).status() == 201
    expect declare(booking, i + 1, dollars).status() == 204
  }

  expect choose(booking, plan).status() == 204
  booking
}

// Conditions.

pub const sound = `{}`
pub const lost = `{"missing":true}`
pub const scratched = `{"marks":[{"kind":"scratch","area":"top","severity":"minor"}]}`

// A JSON list of marks, each given as in "minor chip left".
pub fn marks_of(marks: [Str]) -> Text {
  objects = marks.map(mark => {
    [severity, kind, area] = mark.words().list() else panic("a mark has three words")
    json.object().put("kind", kind).put("area", area).put("severity", severity).finish()
  })

  "[{objects.join(",")}]"
}

pub fn marked(marks: [Str]) -> Text { "\{\"marks\":{marks_of(marks)}}" }

pub const crack = "severe crack left"

// The 57 kinds and areas that a mark can have, as in "chip left". The cracks come last.
pub fn spots() -> List<Text> {
  kinds = ["scratch", "dent", "chip", "tear", "stain", "water", "broken_part", "crack"]
  areas = ["top", "bottom", "front", "back", "left", "right", "inside"]
  var all: List<Text> = ["malfunction inside"]
  for kind in kinds { all.append(areas.map(area => "{kind} {area}")) }
  all
}

// A condition with this many minor marks.
pub fn battered(count: Size) -> Text {
  marks = spots()[..count].map(spot => "minor {spot}")
  marked(marks.map(mark => mark[..]))
}

// Handovers, and what becomes of their records.

// What a record or a ruling says of one item. `drops_marks` is only sent if it's given.
pub data Line { item: Int, condition: Text, drops_marks: Bool? }

pub fn listed(item: Int, condition: Str, drops_marks: Bool? = none) -> Line {
  Line { item, condition, drops_marks }
}

fn Line.body(self) -> Text {
  body = json.object().put("item", @item).raw("condition", @condition)
  if @drops_marks is some(drops) { body.put("drops_marks", drops).finish() } else { body.finish() }
}

// What a record lists. `rest_unchanged` is only sent if it's given.
pub data Items { lines: List<Line>, rest_unchanged: Bool? = none }

// Every item's condition, in the order of their numbers.
pub fn in_full(conditions: [Str]) -> Items {
  Items { lines: List.filled_by(conditions.size, i => listed(i + 1, conditions[i])) }
}

// Only these items are listed, and the rest are said to be unchanged.
pub fn changing(lines: [Line]) -> Items { Items { lines, rest_unchanged: true } }

// Unless a test says otherwise, the crew records the household's three items as sound.
pub fn hand_over(
  booking: Booking,
  from: Str,
  to: Str,
  items: Items = in_full([sound, sound, sound]),
  by: TestClient? = none,
) -> Reply {
  var body = json.object()
    .put("from", from)
    .put("to", to)
    .raw_list("items", items.lines.map(line => line.body()))
  if items.rest_unchanged is some(flag) { body = body.put("rest_unchanged", flag) }
  (by else booking.crew).post("{booking.path}/records", body.finish())
}

pub fn sign(booking: Booking, record: Int) -> Reply {
  booking.customer.post("{booking.path}/records/{record}/countersignature", "")
}

// The handover has to have been recorded, and the customer countersigns it.
pub fn sign_for(booking: Booking, handover: Reply) {
  expect handover.status() == 201 and sign(booking, handover.int_at("number")).status() == 200
}

pub fn refuse_record(booking: Booking, record: Int) -> Reply {
  booking.customer.post(
    "{booking.path}/records/{record}/refusal",
    `{"reason":"That's not how it was."}`,
  )
}

pub fn withdraw_record(booking: Booking, record: Int, by: TestClient? = none) -> Reply {
  (by else booking.crew).post(
    "{booking.path}/records/{record}/withdrawal",
    `{"reason":"Our mistake."}`,
  )
}

// A weight is an item's number and its pounds.
pub fn rule_on_record(
  booking: Booking,
  record: Int,
  corrections: [Line] = [],
  weights: List<(Int, Int)>? = none,
  by: TestClient? = none,
) -> Reply {
  var body = json.object().put("reason", "So.")
  if not corrections.is_empty() {
    body = body.raw_list("corrections", corrections.map(line => line.body()))
  }

  if weights is some(ruled) {
    body = body.raw_list("weights", ruled.map(((item, pounds)) => {
      json.object().put("item", item).put("weight_lb", pounds).finish()
    }))
  }

  (by else booking.adjuster).post("{booking.path}/records/{record}/ruling", body.finish())
}

// Reports and claims.

pub fn report_on(booking: Booking, item: Int, marks: [Str], by: TestClient? = none) -> Reply {
  (by else booking.customer).post(
    "{booking.path}/reports",
    "\{\"item\":{item},\"marks\":{marks_of(marks)},\"reason\":\"I opened the carton.\"}",
  )
}

pub fn find_on(booking: Booking, report: Int, marks: [Str]) -> Reply {
  booking.adjuster.post(
    "{booking.path}/reports/{report}/finding",
    "\{\"marks\":{marks_of(marks)},\"reason\":\"I went to see it.\"}",
  )
}

// The customer reports these marks, and the adjuster finds the same.
pub fn uphold(booking: Booking, item: Int, marks: [Str]) {
  number = report_on(booking, item, marks).int_at("number")
  expect find_on(booking, number, marks).text_at("status") == "upheld"
}

pub fn claim_for(booking: Booking, items: List<Int>) -> Reply {
  booking.customer.post("{booking.path}/claims", json.object().put("items", items).finish())
}

// A claim's amount, less what comes off it.
pub fn figures(reply: Reply) -> Text {
  "{reply.json_at("amount")} - {reply.json_at("deducted")} = {reply.json_at("payout")}"
}

pub fn approve_claim(booking: Booking, number: Int) -> Reply {
  booking.adjuster.post("{booking.path}/claims/{number}/approval", "")
}

pub fn deny_claim(booking: Booking, number: Int) -> Reply {
  booking.adjuster.post("{booking.path}/claims/{number}/denial", `{"reason":"We found the lamp."}`)
}

// Moves that are already under way.

// The household is on the truck, and its pickup is countersigned.
pub fn loaded(desk: Str = sound) -> Booking {
  booking = household()
  sign_for(booking, hand_over(booking, "old_home", "truck", in_full([desk, sound, sound])))
  booking
}

// Both handovers are recorded with these conditions, and then countersigned.
pub fn pick_up_and_deliver(booking: Booking, at_pickup: [Str], at_delivery: [Str]) {
  expect hand_over(booking, "old_home", "truck", in_full(at_pickup)).status() == 201
  expect hand_over(booking, "truck", "new_home", in_full(at_delivery)).status() == 201
  for record in [1, 2] { expect sign(booking, record).status() == 200 }
}

// The desk was scratched from the start. On the way, the television was scratched and chipped, and
// the lamp was lost. Those earn $240 and $100, so it takes both to use up the deductible.
pub fn delivered_move(name: Str = "ann", plan: Str = full_value) -> Booking {
  (booking, knocked) = (household(name, plan), marked(["minor scratch top", "minor chip left"]))
  pick_up_and_deliver(booking, [scratched, sound, sound], [scratched, knocked, lost])
  booking
}
