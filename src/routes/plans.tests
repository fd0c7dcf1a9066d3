import server/scenarios
import /src/scenes {
  enroll, full_value, offer_plan, office, outcome, released_value, with_report_days, with_server,
}

with scenarios

test "customers see the plans that the office has on offer" {
  with_server(() => {
    ann = enroll("ann", "customer").client
    (by_weight, by_value) = (offer_plan(released_value), offer_plan(full_value))
    expect ann.get("/plans").json_at("items.0.terms.pays") == `{"by":"weight","per_pound":0.60}`

    expect outcome(ann.post("/plans", full_value)) == "403 wrong_role"
    expect outcome(ann.delete("/plans/{by_weight}")) == "403 wrong_role"
    expect office().delete("/plans/{by_weight}").status() == 204
    expect office().delete("/plans/{by_weight}").status() == 404

    offered = ann.get("/plans")
    expect offered.int_at("items.size") == 1 and offered.text_at("items.0.id") == by_value
  })
}

test "terms that make no sense are refused" {
  with_server(() => {
    for (good, bad) in [
      (`0.60`, `0`),
      (`0.60`, `0.605`),
      (`"deductible":0`, `"deductible":-1`),
      (`"minor":10`, `"minor":31`),
      (`"severe":60`, `"severe":101`),
    ] {
      expect office().post("/plans", released_value.replace(good, bad)).status() == 400
    }
  })
}

test "a plan allows 0 to 365 days for a report, and 14 unless it says" {
  with_server(() => {
    expect office().post("/plans", full_value).int_at("terms.report_days") == 14
    for days in [0, 365] {
      expect office().post("/plans", with_report_days(days)).int_at("terms.report_days") == days
    }

    for days in [-1, 366] {
      expect office().post("/plans", with_report_days(days)).status() == 400
    }
  })
}
