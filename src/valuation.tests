import ./terms { Money, Rate }

const scale = Scale { minor: 10, moderate: 30, severe: 60 }
const by_value = Terms { pays: :declared_value, deductible: 250, damage_percent: scale }
const by_weight = Terms { ..by_value, pays: :weight(Rate { per_pound: 0.60 }) }
const desk = Item { name: "Desk", weight_lb: 80, declared_value: 900 }

fn scratch(severity: Severity) -> Mark { Mark { kind: :scratch, area: :top, severity } }

fn dent(severity: Severity) -> Mark { Mark { kind: :dent, area: :top, severity } }

fn paid(at_pickup: List<Mark>, unpacked: List<Mark>) -> Money {
  value(by_value, desk, Condition { marks: at_pickup }, Condition { marks: unpacked }).worth
}

test "a lost item is paid by its weight or its declared value" {
  (scratched, lost) = (Condition { marks: [scratch(:severe)] }, Condition { missing: true })
  expect value(by_weight, desk, scratched, lost).worth == 48
  expect value(by_value, desk, scratched, lost).worth == 900
}

test "an item that was missing at pickup earns nothing" {
  unpacked = each(Condition { missing: true }, Condition { marks: [dent(:ruined)] })
  expect value(by_value, desk, Condition { missing: true }, unpacked).worth == 0
}

test "a mark earns only what it added since pickup" {
  expect paid([scratch(:minor)], [scratch(:minor)]) == 0
  expect paid([], [scratch(:minor)]) == 90
  expect paid([scratch(:minor)], [scratch(:severe)]) == 450
  expect paid([scratch(:severe)], [scratch(:minor), dent(:moderate)]) == 270
  expect paid([scratch(:minor)], [Mark { ..scratch(:minor), area: :left }]) == 90
}

test "a scratch from the first day earns nothing beside new damage" {
  expect paid([scratch(:moderate)], [scratch(:moderate), dent(:minor)]) == 90
  expect paid([scratch(:ruined), dent(:minor)], [dent(:severe), scratch(:ruined)]) == 0
  expect paid([scratch(:severe), dent(:minor)], [dent(:severe), scratch(:severe)]) == 450
}

test "marks add up, to the item's cover at most" {
  expect paid([], [scratch(:minor), dent(:moderate)]) == 360
  expect paid([], [scratch(:severe), dent(:severe)]) == 900
}

test "half a cent goes to the customer" {
  (cheap, scratched) =
    (Item { ..desk, declared_value: 0.05 }, Condition { marks: [scratch(:minor)] })
  expect value(by_value, cheap, Condition {}, scratched).worth == 0.01
}
