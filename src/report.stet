// Damage that a customer finds on unpacking, after the delivery's record has been closed.
import error
import json { Json }
import ./condition { Condition, has_as_bad, includes, includes_all, Mark, Marks }
import ./item { Item, ItemNumber }
import ./person { Reason, Signature }
import ./terms { Terms }
import ./valuation { cover, more_damage_never_earns_less, value }

// The marks that someone saw on an item, when they said so, and their own words.
pub data Observation { by: Text, at: Moment, reason: Reason, marks: Marks }
pub Observation is Json

pub fn Observation.new(signature: Signature, reason: Reason, marks: Marks) -> Observation {
  Observation { by: signature.by, at: signature.at, reason, marks }
}

// A move's reports are numbered from 1, in the order that they were made.
pub type ReportNumber = Int where it >= 1

// The finding has the marks that an adjuster accepts as the mover's doing.
pub data Report { item: ItemNumber, reported: Observation, finding: Observation? = none }

pub type Status = open | upheld | rejected
pub Status is Json

pub fn Report.status(self) -> Status {
  finding = @finding else return :open
  if finding.marks.is_empty() { :rejected } else { :upheld }
}

// One item's condition at delivery, after any ruling, and the reports on it since.
pub data Unpacking { delivered: Condition, reports: List<Report> }

pub fn Unpacking.condition(self) -> Condition {
  // It has all that was recorded at delivery or found since, and nothing that was only reported.
  claim result.missing == @delivered.missing and includes_all(result.marks, @delivered.marks)
  claim @delivered.missing or every mark: Mark {
    if @was_found(mark) { includes(result.marks, mark) }
  }

  claim every mark in result.marks { @delivered.marks.has(mark) or @was_found(mark) }

  found = @reports.filter_map(report => report.finding).flat_map(finding => finding.marks)
  @delivered.with_marks(found)
}

spec fn Unpacking.was_found(self, mark: Mark) -> Bool {
  any report in @reports { report.finding is some(finding) and finding.marks.has(mark) }
}

// So long as its findings are kept, no report or finding lowers what an item earns. If the two
// differ only in their open reports, this holds both ways, so those earn nothing.
pub proof fn reports_never_lower_a_claim(
  terms: Terms,
  item: Item,
  pickup: Condition,
  earlier: Unpacking,
  later: Unpacking,
) {
  require cover(terms, item) is not none and later.delivered == earlier.delivered
  require every report in earlier.reports { report.finding is none or later.reports.has(report) }

  claim if earlier.condition() returns milder and later.condition() returns worse {
    value(terms, item, pickup, milder).worth <= value(terms, item, pickup, worse).worth
  }

  if earlier.condition() returns milder and later.condition() returns worse {
    more_damage_never_earns_less(terms, item, pickup, milder, worse)
  }
}

pub fn Unpacking.check_report(self, marks: [Mark]) {
  // New damage can be reported, whatever other marks the item has.
  claim succeeds
    == (not @delivered.missing
      and every report in @reports { report.finding is not none }
      and any mark in marks { not @is_known(mark) })

  if @delivered.missing {
    fail error.conflict("The item was missing at delivery.", code: "item_missing")
  }

  if @reports.any(report => report.status() is :open) {
    fail error.conflict("The item already has an open report.", code: "report_open")
  }

  unpacked = @condition()
  prove every mark: Mark { includes(unpacked.marks, mark) == @is_known(mark) }

  if marks.all(mark => has_as_bad(unpacked.marks, mark)) {
    fail error.conflict("The item is already known to have that damage.", code: "nothing_new")
  }
}

spec fn Unpacking.is_known(self, mark: Mark) -> Bool {
  includes(@delivered.marks, mark) or any report in @reports {
    report.finding is some(finding) and includes(finding.marks, mark)
  }
}

pub fn Report.decide(edit self, take finding: Observation) {
  claim succeeds == (old @finding is none)
  claim if succeeds { @finding == old finding }
  claim @item == old @item and @reported == old @reported

  if @finding is not none {
    fail error.conflict("The report has been decided.", code: "already_decided")
  }

  @finding = finding
}
