// What the places' shortfalls come to in money.
import ./amounts { Amount, Money, is_within_a_cent, percent_in_cents, percent_of, share_of }
import ./contracts { Contract, Points, Tolerance }
import ./problems { Problem }
import ./seasons { Place }

pub data Loss {
  total: Money,
  parts: List<Amount>,  // one for each place
  least: Money,         // what the total would be with all of the headroom credited
}

// The total is the fee's share of the worth that wasn't delivered, to the nearest cent, and each
// place has its own part of that.
pub spec fn prices_shortfalls(fee: Money, places: [Place], total: Money, parts: [Amount]) -> Bool {
  opaque

  whole = places.sum(place => place.promised.points)
  lost = places.sum(place => place.shortfall())
  whole > 0
    and total.units == (2 * fee.units * lost + whole) / (2 * whole)
    and parts.size == places.size
    and every at, part in parts {
      if lost == 0 {
        part == 0
      } else {
        is_within_a_cent(part, total.units, places[at].shortfall(), lost)
      }
    }
}

// The places have to have passed `check_can_be_priced`. `headroom` is the most that another placing
// of the replacements could add to their credit.
pub fn price(fee: Money, places: [Place], headroom: Points) -> Loss {
  claim if succeeds { prices_shortfalls(fee, places, result.total, result.parts) }
  claim if succeeds {
    result.least <= result.total <= fee and if headroom == 0 { result.least == result.total }
  }

  claim if succeeds {
    result.parts.size == places.size
      and result.parts.sum(part => part.units) == result.total.units
      and every at, place in places {
        if place.fate is :not_needed | :if_needed { result.parts[at] == 0 }
      }
  }

  claim if succeeds and every place in places { place.is_intact() } { result.total == 0 }
  claim if succeeds and every place in places { place.fate is :lost } { result.total == fee }

  whole = promised_points(places)
  lost_points: List<Int> = places.map(place => Int(place.lost_points()))
  lost = lost_points.sum()

  // The total is rounded once and then shared out, so that roundings can't pile up.
  total = share_of(fee, lost, whole)
  Loss {
    total,
    parts: amounts.split(total, lost_points),
    least: share_of(fee, lost - headroom, whole),
  }
}

// The fee is spread over the places' worth, so that has to add up to an Int above 0.
pub fn check_can_be_priced(places: [Place]) {
  claim if succeeds { places.sum(place => place.promised.points) > 0 }

  var total = 0
  for place in places {
    total = total.checked_add(place.promised.points) else fail Problem.weights_too_large
  }

  if total == 0 { fail Problem.worthless_schedule }
}

// Games that weren't needed stay in this total. Leaving them out would raise the price of every
// other loss, and so earn a rebate by another route.
pub fn promised_points(places: [Place]) -> Int {
  claim result == places.sum(place => place.promised.points) and result > 0

  total = places.sum(place => place.promised.points)
  if total == 0 { panic("a schedule of no worth wasn't refused") }
  total
}

pub spec fn agreed_rebate(contract: Contract, lost_cents: Int) -> Int {
  match contract.tolerance {
    :deductible(percent) => max(lost_cents - percent_in_cents(contract.fee, percent), 0)
    :threshold(percent) => if lost_cents > percent_in_cents(contract.fee, percent) {
      lost_cents
    } else {
      0
    }
  }
}

pub fn after_tolerance(loss: Money, fee: Money, tolerance: Tolerance) -> Money {
  tolerated = percent_of(fee, tolerance.percent())
  if loss <= tolerated { return 0 }

  match tolerance {
    :deductible(_) => loss - tolerated
    :threshold(_) => loss
  }
}
