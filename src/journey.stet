// The order of a move's handovers, and what each of them puts an end to.
import error
import json { Json }

pub type Place = old_home | truck | warehouse | new_home
pub Place is Json

table can_hand_over(from: Place, to: Place) -> Bool {
  :old_home  | :truck                            => true
  :truck     | :truck or :warehouse or :new_home => true
  :warehouse | :truck or :new_home               => true
  _          | _                                 => false
}

// So a move has at most one pickup and one delivery.
claim every place: Place {
  not can_hand_over(place, :old_home) and not can_hand_over(:new_home, place)
}

// A move's records are numbered from 1, in the order that they were made.
pub type RecordNumber = Int where it >= 1

pub data Stop { record: RecordNumber, place: Place }

// `stops` leaves out the records that were withdrawn, and `records_made` counts them too. The goods
// have moved on once any handover but a pickup has been recorded, even if it was withdrawn.
pub data Journey { stops: List<Stop>, records_made: Size, has_moved_on: Bool }

// Where the goods are now.
pub fn Journey.place(self) -> Place { @stops.last()?.place else :old_home }

// The latest record that wasn't withdrawn.
pub fn Journey.latest_record(self) -> RecordNumber? { @stops.last()?.record }

// Returns the numbers of the pickup's and the delivery's records.
pub fn Journey.ends(self) -> (RecordNumber, RecordNumber) {
  if @place() is not :new_home {
    fail error.conflict("The goods haven't been delivered.", code: "not_delivered")
  }

  (@stops[0].record, @stops[@stops.size - 1].record)
}

pub fn Journey.check_handover(self, from: Place, to: Place) {
  if from != @place() {
    fail error.conflict("The goods are at: {@place()}.", code: "wrong_place")
  }

  error.check(
    can_hand_over(from, to),
    "Goods can't go from {from} to {to}.",
    code: "no_such_handover",
  )
}

// The record that the next handover can carry conditions over from, answered or not.
pub fn Journey.record_to_carry(self) -> RecordNumber {
  @latest_record()
    else fail error.bad_request("A pickup has no record to carry from.", code: "nothing_to_carry")
}

// Withdrawing the pickup's record reopens the inventory.
pub fn Journey.check_inventory_open(self) {
  if not @stops.is_empty() { fail picked_up() }
}

// Otherwise an item that was lost on the way could be listed again, at any price.
pub fn Journey.check_takes_additions(self) {
  if @has_moved_on or not @stops.is_empty() { fail picked_up() }
}

// No withdrawal lets the customer choose again, since by then they may know of some damage.
pub fn Journey.check_cover_open(self) {
  if @records_made > 0 { fail picked_up() }
}

fn picked_up() -> error.Error {
  error.conflict("That can't change after pickup.", code: "picked_up")
}
