// How an item's condition is described, so that two handovers can be compared.
//
// Damage is a mark: one kind of damage, on one area of the item, at one severity. The words come
// from fixed lists, so two crews who see the same scratch describe it alike.
import json { Json }

pub type Kind = scratch | dent | chip | crack | tear | stain | water | broken_part | malfunction

// The areas don't overlap, or an old mark could pass for a new one under another area's name.
pub type Area = top | bottom | front | back | left | right | inside

pub table Severity | rank: Int {
  minor            | 1
  moderate         | 2
  severe           | 3
  ruined           | 4
}

// The severity is that of all the damage of this kind on this area, taken together.
pub data Mark { kind: Kind, area: Area, severity: Severity }
  where kind is not :malfunction or area is :inside, "a malfunction's area must be inside"

pub Mark is Json

pub fn Mark.is_same_spot(self, other: Mark) -> Bool { @kind == other.kind and @area == other.area }

pub type Marks = List<Mark>
  where every i in 0..it.size {
    every j in 0..i { not it[i].is_same_spot(it[j]) }
  }, "must have only one mark for each kind and area"

// Words for people to read. They're never compared or valued.
pub type Remark = Text where it.char_count() <= 200, "must have at most 200 characters"

pub data Condition { missing: Bool = false, marks: Marks = [], remark: Remark = "" }
  where not missing or marks.is_empty(), "a missing item can't have marks"

pub Condition is Json

// Returns how bad the damage of the mark's kind is on its area, or none if there isn't any.
pub fn Condition.severity_at(self, spot: Mark) -> Severity? {
  claim (result is none) == every mark in @marks { not mark.is_same_spot(spot) }
  claim every mark in @marks {
    if mark.is_same_spot(spot) { result == mark.severity }
  }

  @marks.first_where(mark => mark.is_same_spot(spot))?.severity
}

// Whether these marks already say as much as this one does.
pub fn has_as_bad(marks: [Mark], mark: Mark) -> Bool {
  claim result == includes(marks, mark)

  marks.any(noted => noted.is_same_spot(mark) and noted.severity.rank >= mark.severity.rank)
}

pub spec fn includes(marks: [Mark], mark: Mark) -> Bool {
  any noted in marks {
    noted.kind == mark.kind
      and noted.area == mark.area
      and noted.severity.rank >= mark.severity.rank
  }
}

pub spec fn includes_all(marks: [Mark], others: [Mark]) -> Bool {
  every mark in others { includes(marks, mark) }
}

// Returns one of these marks whose kind and area the later condition lacks. An item that's out of
// sight hasn't lost any.
pub fn Condition.mark_left_off(self, later: Condition) -> Mark? {
  claim (result is none) == keeps_marks(self, later)

  if later.missing { return none }
  @marks.first_where(mark => later.severity_at(mark) is none)
}

// The item is gone, or it still has each of its earlier marks, at some severity.
pub spec fn keeps_marks(earlier: Condition, later: Condition) -> Bool {
  later.missing or every mark in earlier.marks {
    any kept in later.marks { kept.kind == mark.kind and kept.area == mark.area }
  }
}

// Where a kind and an area match, the worst severity counts. A missing item stays missing.
pub fn Condition.with_marks(self, added: [Mark]) -> Condition {
  claim result.missing == @missing and includes_all(result.marks, @marks)
  claim @missing or includes_all(result.marks, added)
  claim every mark in result.marks { @marks.has(mark) or added.has(mark) }

  if @missing or added.is_empty() { return self }

  var marks: List<Mark> = @marks
  for mark in added { add_mark(edit marks, mark) }

  Condition { marks }
}

fn add_mark(edit marks: List<Mark>, mark: Mark) {
  claim includes(marks, mark)
  claim every other: Mark {
    if includes(old marks, other) { includes(marks, other) }
  }

  claim every noted in marks { noted == mark or (old marks).has(noted) }

  match marks.find_where(noted => noted.is_same_spot(mark)) {
    none => marks.push(mark)
    some(at) => if mark.severity.rank > marks[at].severity.rank { marks[at] = mark }
  }
}

// A mark that came, went or changed its severity. None stands for no damage.
pub data MarkChange { kind: Kind, area: Area, was: Severity?, now: Severity? }
pub MarkChange is Json { writes_null = true }

pub data Difference { was_missing: Bool, is_missing: Bool, marks: List<MarkChange> }
pub Difference is Json

pub fn Difference.is_empty(self) -> Bool { @was_missing == @is_missing and @marks.is_empty() }

pub fn compare(earlier: Condition, later: Condition) -> Difference {
  Difference {
    was_missing: earlier.missing,
    is_missing: later.missing,
    // An item that's out of sight hasn't been repaired.
    marks: if later.missing { [] } else { mark_changes(earlier, later) },
  }
}

fn mark_changes(earlier: Condition, later: Condition) -> List<MarkChange> {
  gone = earlier.marks.filter(mark => later.severity_at(mark) is none)
  (later.marks + gone)
    .map(spot => MarkChange {
      kind: spot.kind,
      area: spot.area,
      was: earlier.severity_at(spot),
      now: later.severity_at(spot),
    })
    .filter(change => change.was != change.now)
}
