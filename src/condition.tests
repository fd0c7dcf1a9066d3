const scratch = Mark { kind: :scratch, area: :top, severity: :minor }
const dent = Mark { kind: :dent, area: :left, severity: :severe }

test "new, worse and vanished marks are differences" {
  earlier = Condition { marks: [scratch, dent] }
  later = Condition { marks: [Mark { ..scratch, severity: :severe }, Mark { ..dent, area: :back }] }
  expect compare(earlier, later).marks == [
    MarkChange { kind: :scratch, area: :top, was: :minor, now: :severe },
    MarkChange { kind: :dent, area: :back, was: none, now: :severe },
    MarkChange { kind: :dent, area: :left, was: :severe, now: none },
  ]
}

test "an item that goes missing hasn't lost its marks" {
  difference = compare(Condition { marks: [scratch] }, Condition { missing: true })
  expect difference == Difference { was_missing: false, is_missing: true, marks: [] }
  expect not difference.is_empty()
}

test "remarks and the order of marks make no difference" (earlier: Condition, remark: Remark) {
  later = Condition { ..earlier, marks: earlier.marks.reversed(), remark }
  expect compare(earlier, later).is_empty()
}

test "a description that can't be compared is refused" {
  mark = json.encode(scratch)
  expect json.try_decode<Condition>("\{\"marks\":[{mark}]}") == Condition { marks: [scratch] }

  refused = each(
    "\{\"marks\":[{mark},{mark.replace("minor", "severe")}]}",
    "\{\"marks\":[{mark}],\"missing\":true}",
    "\{\"marks\":[{mark.replace("scratch", "scuff")}]}",
    "\{\"marks\":[{mark.replace("scratch", "malfunction")}]}",
  )

  expect json.try_decode<Condition>(refused) is none
}

test "added marks join an item's own, and the worst of each kind and area counts" {
  (gouge, dimple) = (Mark { ..scratch, severity: :severe }, Mark { ..dent, severity: :minor })
  expect Condition { marks: [scratch] }.with_marks([dent, gouge, dimple, scratch])
    == Condition { marks: [gouge, dent] }
  expect Condition { missing: true }.with_marks([dent]) == Condition { missing: true }
}

test "however many marks an item has, it can get a worse one, or another" {
  kinds = Kind.all.filter(kind => kind is not :malfunction)
  var spots = Area.all.flat_map(area => kinds.map(kind => Mark { kind, area, severity: :minor }))
  spots.push(Mark { kind: :malfunction, area: :inside, severity: :minor })

  count = each(1..spots.size)
  battered = Condition {}.with_marks(spots[..count])
  expect battered.with_marks([Mark { ..scratch, severity: :ruined }]).marks.size == count
  expect battered.with_marks([spots[count]]).marks == spots[..count + 1]
}
