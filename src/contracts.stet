// The terms of a contract, and what they make a match worth.
import json { Json }
import time
import tzdata
import zone
import ./amounts { Money, Percent }
import ./payments { Installment }
import ./problems { Problem, check_distinct, check_references }
import ./slots { Slot }

// Only the ratios between weights matter. The upper limit keeps a match's Points inside an Int.
pub type Number = Decimal(2)
pub type Weight = Number where 0 <= it <= 100_000_000, "must be from 0 to 100,000,000"

// A weight times two percentages, each counted in hundredths, so that a value is never rounded.
pub type Points = Int where it >= 0

// A kind of match, such as a derby.
pub data Category {
  weight: Weight,
  is_final: Bool,           // This has no default, or an omission would leave a final unprotected.
  equals: List<Text> = [],  // the other categories that the contract accepts as equal to this one
}

// How much loss the service bears, as a percentage of the fee.
pub type Tolerance =
  | deductible(Percent)  // Only the loss beyond it is rebated.
  | threshold(Percent)   // A loss that passes it is rebated in full.

pub fn Tolerance.percent(self) -> Percent {
  match self {
    :deductible(percent) | :threshold(percent) => percent
  }
}

pub type Count = Int where it >= 0, "can't be negative"
pub type CureDays = Int where 0 <= it <= 365, "must be from 0 to 365"

// A guarantee, such as "four derbies in prime time". Missing one gives the right to terminate.
pub data Minimum {
  name: Text,
  count: Count,
  categories: List<Text> = [],  // If this is empty, any category counts.
  slots: List<Text> = [],       // If this is empty, any hour counts.
  exclusive_only: Bool = false,
}

pub data Contract is Json {
  fee: Money,
  installments: List<Installment>,  // all of them, including those that have been paid
  categories: Map<Text, Category>,
  last_day: time.Date,             // A match that is put off beyond this day is lost.
  time_zone: Text,                 // the IANA name of the zone that dates and slots are in
  slots: List<Slot>,               // The first one that covers a kickoff values it.
  other_hours_percent: Percent,    // how much of its weight a match is worth outside every slot
  non_exclusive_percent: Percent,  // how much of its value a match keeps if others may show it
  tolerance: Tolerance,
  minimums: List<Minimum> = [],
  terminate_above_percent: Percent? = none,  // the largest loss that gives no right to terminate
  cure_days: CureDays = 0,  // how long the league has to put things right after a notice
}

// A match as the contract sees it, whether promised or delivered.
pub data Airing {
  category: Text,
  slot: Text?,       // the slot that values it
  hours: Set<Text>,  // the slots that it counts as being in, for a minimum
  is_exclusive: Bool,
  points: Points,
}

pub fn Contract.validate(self) fails Problem {
  billed = @installments.sum(installment => i128(installment.amount.units))
  if billed != @fee.units { fail Problem.installments_differ_from_fee }

  check_distinct(:slot, @slots.map(slot => slot.name))
  for slot in @slots { check_distinct(:day, slot.days.map(day => "{day.name}")) }
  for _, category in @categories {
    check_references(:category, category.equals, name => @categories.has(name))
  }

  check_distinct(:minimum, @minimums.map(minimum => minimum.name))
  for minimum in @minimums {
    check_references(:category, minimum.categories, name => @categories.has(name))
    check_references(:slot, minimum.slots, name => @slots.any(slot => slot.name == name))
  }
}

pub fn Contract.load_zone(self) -> zone.Zone fails Problem {
  // The claims about hours and dates call this too, so they'd hold for whatever zone it gave.
  claim if succeeds {
    tzdata.load(@time_zone) is some(named) and identical(result, named)
  }

  tzdata.load(@time_zone) else fail Problem.unknown_time_zone(@time_zone)
}

// Whether the named slot covers the kickoff, and the match isn't valued below that slot.
spec fn is_in_hours(
  slots: [Slot],
  name: Text,
  kickoff: zone.LocalTime,
  valued_at: Percent,
) -> Bool {
  any slot in slots {
    slot.name == name and slot.is_open_at(kickoff) and valued_at >= slot.percent
  }
}

// Whether this is what the contract makes of a match of that category, hour and exclusivity.
pub spec fn Airing.describes(
  self,
  contract: Contract,
  category: Str,
  kickoff: zone.LocalTime,
  is_exclusive: Bool,
) -> Bool {
  opaque

  terms = contract.categories.get(category) else return false
  weighted = terms.weight.units
    * if is_exclusive { 10_000 } else { contract.non_exclusive_percent.units }
  @category == category
    and @is_exclusive == is_exclusive
    and if contract.slots.find_where(slot => slot.is_open_at(kickoff)) is some(at) {
      first = contract.slots[at]
      @slot == first.name and @points == weighted * first.percent.units and every name: Text {
        @hours.has(name) == is_in_hours(contract.slots, name, kickoff, first.percent)
      }
    } else {
      @slot is none
        and @hours.is_empty()
        and @points == weighted * contract.other_hours_percent.units
    }
}

pub fn Contract.value(self, category: Str, kickoff: zone.LocalTime, is_exclusive: Bool) -> Airing
    fails Problem {
  claim succeeds == @categories.has(category)
  claim if succeeds { result.describes(self, category, kickoff, is_exclusive) }

  // Only a slot that's worth less can take a match out of another's hours.
  claim if succeeds {
    every named in @slots {
      if named.is_open_at(kickoff) and not result.hours.has(named.name) {
        any other in @slots { other.is_open_at(kickoff) and other.percent < named.percent }
      }
    }
  }

  terms = @categories.get(category) else fail Problem.unknown(:category, category)
  slot = @slots.first_where(band => band.covers(kickoff))
  for_hour: Percent = slot?.percent else @other_hours_percent
  for_rights: Percent = if is_exclusive { 100 } else { @non_exclusive_percent }
  points = terms.weight.units * for_hour.units * for_rights.units
  hours = hours_met(@slots, kickoff, for_hour)
  Airing { category, slot: slot?.name, hours, is_exclusive, points }
}

fn hours_met(slots: [Slot], kickoff: zone.LocalTime, valued_at: Percent) -> Set<Text> {
  claim every name: Text {
    result.has(name) == is_in_hours(slots, name, kickoff, valued_at)
  }

  var names = Set<Text>()
  for at, slot in slots {
    invariant every name: Text {
      names.has(name) == is_in_hours(slots[..at], name, kickoff, valued_at)
    }

    if slot.covers(kickoff) and slot.percent <= valued_at { names.add(slot.name) }
  }

  names
}

// This only runs one way: a super cup may equal a final without a final equaling a super cup.
pub fn Contract.accepts_as_equal(self, promised: Str, delivered: Str) -> Bool {
  promised == delivered
    or (@categories.get(promised) is some(terms) and terms.equals.has(delivered))
}

pub fn Contract.allows_replacement(self, promised: Str, delivered: Str) -> Bool {
  @accepts_as_equal(promised, delivered)
    or not (@categories.get(promised) is some(terms) and terms.is_final)
}
