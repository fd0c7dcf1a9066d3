// Damage that a customer finds on unpacking, after the delivery's record has been closed.
import error
import json { Json }
import ./condition { Condition, has_as_bad, Mark, Marks, max_marks }
import ./item { ItemNumber }
import ./person { Reason, Signature }

// The marks that someone saw on an item, when they said so, and their own words.
pub data Observation { by: Text, at: Moment, reason: Reason, marks: Marks }
pub Observation is Json

pub fn Observation.new(signature: Signature, reason: Reason, marks: Marks) -> Observation {
  Observation { by: signature.by, at: signature.at, reason, marks }
}

// A move's reports are numbered from 1, in the order that they were made.
pub type ReportNumber = Int where it >= 1

pub data Report { item: ItemNumber, reported: Observation }

pub type Status = open
pub Status is Json

pub fn Report.status(self) -> Status { :open }

// All that's known of one item since it was delivered.
pub data Unpacking { delivered: Condition, reports: List<Report> }

pub fn Unpacking.check_report(self, marks: [Mark]) {
  if @delivered.missing {
    fail error.conflict("The item was missing at delivery.", code: "item_missing")
  }

  if @reports.any(report => report.status() is :open) {
    fail error.conflict("The item already has an open report.", code: "report_open")
  }

  if marks.all(mark => has_as_bad(@delivered.marks, mark)) {
    fail error.conflict("The item is already known to have that damage.", code: "nothing_new")
  }

  @check_has_room(marks)
}

fn Unpacking.check_has_room(self, marks: [Mark]) {
  error.check(
    @delivered.with_marks(marks) is not none,
    "An item has at most {max_marks} marks.",
    code: "too_many_marks",
  )
}
