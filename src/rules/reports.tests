// None stands for no report.
fn saving_report(was: Report?, now: Report?, user_id: Str, role: Role) -> Text {
  var before = booked()
  if was is some(earlier) { before.reports.put(("m", 1), Private("ann", earlier)) }
  broken_by(before, user_id, role, state => match now {
    some(later) => state.reports.put(("m", 1), Private("ann", later))
    none => state.reports.remove(("m", 1))
  })
}

test "what the customer reported is never edited or removed" {
  made = report_by("ann")
  later = each<Report?>(
    none,
    Report { ..made, item: 2 },
    Report { ..made, reported: Observation { ..made.reported, reason: "Reworded." } },
    Report { ..made, reported: Observation { ..made.reported, marks: [] } },
  )

  expect saving_report(made, later, "ann", each(Role.all))
    == "what the customer reported is never edited or removed"
}

test "only its customer reports a move's damage" {
  rule = "only its customer reports a move's damage"
  expect saving_report(none, report_by("ann"), "ann", :customer) == ""
  expect saving_report(none, report_by(each("ann", "bo")), "bo", each(Role.all)) == rule
  expect saving_report(none, report_by("bo"), "ann", :customer) == rule

  misdated = Observation { ..seen_by("ann"), at: Moment.epoch() + each(-1ms, 1ms) }
  expect saving_report(none, Report { item: 1, reported: misdated }, "ann", :customer) == rule
}

test "only an adjuster makes a finding, in their own name, and it stands" {
  rule = "only an adjuster makes a finding, in their own name, and it stands"
  open = report_by("ann")
  upheld = Report { ..open, finding: seen_by("al") }
  for role in Role.all {
    expect saving_report(open, upheld, "al", role) == if role is :adjuster { "" } else { rule }
  }

  expect saving_report(open, upheld, "zed", :adjuster) == rule
  expect saving_report(none, Report { ..open, finding: seen_by("ann") }, "ann", :customer) == rule
  misdated = Observation { ..seen_by("al"), at: Moment.epoch() + each(-1ms, 1ms) }
  expect saving_report(open, Report { ..open, finding: misdated }, "al", :adjuster) == rule

  rejected = Report { ..open, finding: Observation { ..seen_by("al"), marks: [] } }
  for later in [open, rejected] { expect saving_report(upheld, later, "al", :adjuster) == rule }
}
