// What the harm to one item is worth, before the deductible.
import ./condition { Condition, includes, includes_all, Mark, Severity }
import ./item { Item }
import ./terms { Amount, Percent, Scale, Terms }

// `worth` is for all of the item's damage, whatever has been claimed before. `unpacked` is the
// condition that was valued, if findings had changed it from the delivery's.
pub data Valuation {
  cover: Amount,
  percent_lost: Percent,
  worth: Amount,
  unpacked: Condition? = none,
}

// `unpacked` is the item's condition at delivery, after any ruling, with the findings' marks added.
pub fn value(terms: Terms, item: Item, pickup: Condition, unpacked: Condition) -> Valuation {
  require cover(terms, item) is not none

  claim match terms.pays {
    :weight(rate) => result.cover.units == rate.per_pound.units * item.weight_lb
    :declared_value => result.cover == item.declared_value
  }

  claim result.percent_lost == percent_owed(terms.damage_percent, pickup, unpacked)

  // It's worth that share of the cover, to the nearest cent, with a half going to the customer.
  claim -50 < result.worth.units * 100 - result.cover.units * result.percent_lost <= 50

  // The company never pays for what was already there, or more than the item is covered for.
  claim if is_no_worse(pickup, unpacked) { result.worth == 0 }
  claim result.worth <= result.cover

  // An item that was worth nothing at pickup had nothing left to lose.
  claim if was_ruined(pickup) { result.worth == 0 }

  // A customer whose item was lost gets all of its cover, whatever lesser marks it had.
  claim if unpacked.missing and not pickup.missing and not was_ruined(pickup) {
    result.worth == result.cover
  }

  // A mark where there was none at pickup earns at least its share, whatever else happened.
  claim every mark in unpacked.marks {
    if not pickup.missing
        and not was_ruined(pickup)
        and every noted in pickup.marks { noted.kind != mark.kind or noted.area != mark.area } {
      result.percent_lost >= share(terms.damage_percent, mark.severity)
    }
  }

  covered = cover(terms, item) else panic("the item has a cover")
  percent = percent_lost(terms.damage_percent, pickup, unpacked)
  Valuation { cover: covered, percent_lost: percent, worth: (covered * percent).div(100, :half_up) }
}

// Whatever else happened to an item, it earns the same as if the marks from the first day had been
// left off its unpacked condition.
pub proof fn old_marks_earn_nothing(
  terms: Terms,
  item: Item,
  pickup: Condition,
  unpacked: Condition,
  only_new: Condition,
) {
  require cover(terms, item) is not none
  require only_new.missing == unpacked.missing
  require only_new.marks == unpacked.marks.filter(mark => not was_there(pickup, mark))

  claim value(terms, item, pickup, unpacked) == value(terms, item, pickup, only_new)
}

pub proof fn more_damage_never_earns_less(
  terms: Terms,
  item: Item,
  pickup: Condition,
  milder: Condition,
  worse: Condition,
) {
  require cover(terms, item) is not none
  require worse.missing == milder.missing and includes_all(worse.marks, milder.marks)

  claim value(terms, item, pickup, milder).worth <= value(terms, item, pickup, worse).worth

  worse_marks_are_owed_more(terms.damage_percent, pickup, milder.marks, worse.marks)
}

proof fn worse_marks_are_owed_more(scale: Scale, pickup: Condition, milder: [Mark], worse: [Mark]) {
  require every i in 0..milder.size {
    every j in 0..i { not milder[i].is_same_spot(milder[j]) }
  }

  require includes_all(worse, milder)

  claim milder.sum(mark => owed_for_mark(scale, pickup, mark))
    <= worse.sum(mark => owed_for_mark(scale, pickup, mark))

  // Pair the last of the milder marks with one that's as bad, and take both away.
  if milder.last() is some(last) {
    prove includes(worse, last)
    if worse.find_where(
      mark => mark.is_same_spot(last) and mark.severity.rank >= last.severity.rank
    ) is some(at) {
      prove owed_for_mark(scale, pickup, last) <= owed_for_mark(scale, pickup, worse[at])
      worse_marks_are_owed_more(scale, pickup, milder[..milder.size - 1], worse.without(at))
      sum_without(worse, at, mark => owed_for_mark(scale, pickup, mark))
    }
  }
}

// The item was never handed over, or it arrived with only marks that were as bad at pickup.
spec fn is_no_worse(pickup: Condition, unpacked: Condition) -> Bool {
  pickup.missing
    or (not unpacked.missing and every mark in unpacked.marks { was_there(pickup, mark) })
}

spec fn was_ruined(pickup: Condition) -> Bool {
  any noted in pickup.marks { noted.severity is :ruined }
}

spec fn was_there(pickup: Condition, mark: Mark) -> Bool {
  any noted in pickup.marks {
    noted.kind == mark.kind
      and noted.area == mark.area
      and noted.severity.rank >= mark.severity.rank
  }
}

// README.md's rule for payouts. It calls none of the code below, so that a slip there shows.
spec fn percent_owed(scale: Scale, pickup: Condition, unpacked: Condition) -> Int {
  if pickup.missing or was_ruined(pickup) { return 0 }
  if unpacked.missing { return 100 }
  min(unpacked.marks.sum(mark => owed_for_mark(scale, pickup, mark)), 100)
}

spec fn owed_for_mark(scale: Scale, pickup: Condition, mark: Mark) -> Int {
  claim result >= 0

  if was_there(pickup, mark) { return 0 }
  match pickup.marks.first_where(noted => noted.kind == mark.kind and noted.area == mark.area) {
    none => share(scale, mark.severity)
    some(milder) => share(scale, mark.severity) - share(scale, milder.severity)
  }
}

spec fn share(scale: Scale, severity: Severity) -> Int {
  [scale.minor, scale.moderate, scale.severe, 100][severity.rank - 1]
}

// The most that the plan pays for an item. It's none if that takes a value that wasn't declared.
pub fn cover(terms: Terms, item: Item) -> Amount? {
  match terms.pays {
    :weight(rate) => rate.per_pound * item.weight_lb
    :declared_value => item.declared_value
  }
}

fn percent_lost(scale: Scale, pickup: Condition, unpacked: Condition) -> Percent {
  if pickup.missing or pickup.marks.any(mark => mark.severity is :ruined) { return 0 }
  if unpacked.missing { return 100 }
  min(unpacked.marks.sum(mark => percent_added(scale, pickup, mark)), 100)
}

// A mark that got worse earns only the difference. One that got better takes nothing off the
// others.
fn percent_added(scale: Scale, pickup: Condition, mark: Mark) -> Percent {
  claim result == owed_for_mark(scale, pickup, mark)

  at_pickup = pickup.severity_at(mark).map(severity => scale.percent(severity)) else 0
  max(scale.percent(mark.severity) - at_pickup, 0)
}
