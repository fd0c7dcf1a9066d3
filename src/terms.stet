// The terms of a liability plan, which the company supplies.
import json { Json }
import ./condition { Severity }

pub type Money = Decimal(2)
pub type Amount = Money where 0 <= it <= 10_000_000
pub type Percent = Int where 0 <= it <= 100

// What an item is covered for: its weight at a rate, or the value that the customer declared.
pub type Basis = weight(Rate) | declared_value
pub Basis is Json { tag = :member("by") }

pub type PerPound = Money where 0 < it <= 500
pub data Rate { per_pound: PerPound }

// The share of an item's cover that one mark costs.
pub data Scale { minor: Percent, moderate: Percent, severe: Percent }
  where minor <= moderate <= severe, "worse damage can't pay less"

pub fn Scale.percent(self, severity: Severity) -> Percent {
  match severity {
    :minor => @minor
    :moderate => @moderate
    :severe => @severe
    :ruined => 100
  }
}

pub type ReportDays = Int where 0 <= it <= 365

// `report_days` is how long the customer has to report damage that they find on unpacking.
pub data Terms {
  pays: Basis,
  deductible: Amount,
  damage_percent: Scale,
  report_days: ReportDays = 14,
}

pub Terms is Json

pub data Plan { name: Text, terms: Terms }
pub Plan is Json
