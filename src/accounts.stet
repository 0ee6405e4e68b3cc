// The final account: what's owed, one way or the other, if a notice ends the contract.
import time
import zone
import ./amounts { Amount, Money, is_within_a_cent, percent_in_cents, share_of }
import ./contracts { Contract }
import ./losses { Loss }
import ./payments
import ./placing
import ./problems { Problem }
import ./promised_matches
import ./replacements
import ./seasons { Delivery, Place, Promise }

pub data FinalAccount {
  places: List<Place>,    // one for each promise, with the replacements placed afresh
  losses: List<Amount>,   // each place's part of `loss`
  returns: List<Amount>,  // each place's part of `handed_back`
  loss: Money,
  rebate: Money,
  handed_back: Money,
  earned: Money,
  paid: Amount,     // This is negative if the service has received more than it has paid.
  balance: Amount,  // The service pays this, or the league does if it's negative.
}

// Each place has the fate that the records give it, and a replacement is credited once at most,
// where it was agreed, at its own worth, and only if it kicks off by the end.
pub spec fn are_placed_by(
  places: [Place],
  contract: Contract,
  local: zone.Zone,
  schedule: [Promise],
  delivery: Delivery,
  end: Moment,
) -> Bool {
  opaque

  places.size == schedule.size
    and replacements.uses_each_once(places)
    and every at, place in places {
      place.follows_records(contract, local, schedule[at], schedule, delivery)
        and if place.fate is :replaced(substitute) {
          any event in delivery.replacements {
            event.id == substitute.id
              and event.kickoff <= end
              and replacements.is_agreed(event, schedule[at], contract)
              and event.is_valued_as(substitute.airing, contract, local)
          }
        }
    }
}

// The worth that each place hands back.
spec fn returned_worths(
  places: [Place],
  schedule: [Promise],
  delivery: Delivery,
  end: Moment,
) -> [Int] {
  range_list(0, places.size).map(at => if places[at].fate is :not_needed {
    if schedule[at].kickoff > end { places[at].promised.points } else { 0 }
  } else if places[at].fate is :lost | :replaced(_)
      or schedule[at].latest_kickoff(delivery) <= end {
    0
  } else {
    places[at].promised.points - places[at].shortfall()
  })
}

// The final loss and rebate follow the usual rules. What's handed back is priced together with the
// loss, and each place has its part of that.
pub spec fn FinalAccount.prices_places(
  self,
  contract: Contract,
  schedule: [Promise],
  delivery: Delivery,
  end: Moment,
) -> Bool {
  opaque

  if @places.size != schedule.size { return false }

  whole = @places.sum(place => place.promised.points)
  lost = @places.sum(place => place.shortfall())
  returned = returned_worths(@places, schedule, delivery, end)
  whole > 0
    and losses.prices_shortfalls(contract.fee, @places, @loss, @losses)
    and @losses.sum(part => part.units) == @loss.units
    and @rebate.units == losses.agreed_rebate(contract, @loss.units)
    and @loss.units + @handed_back.units
      == (2 * contract.fee.units * (lost + returned.sum()) + whole) / (2 * whole)
    and @returns.size == @places.size
    and @returns.sum(part => part.units) == @handed_back.units
    and every at, part in @returns {
      if returned[at] == 0 {
        part == 0
      } else {
        is_within_a_cent(part, @handed_back.units, returned[at], returned.sum())
      }
    }
}

// The fee is all accounted for, and the balance leaves the service having paid just what's earned.
pub spec fn FinalAccount.adds_up(
  self,
  contract: Contract,
  received: Money,
  today: time.Date,
) -> Bool {
  past = contract.installments.filter(installment => installment.due <= today)
  @earned.units + @rebate.units + @handed_back.units == contract.fee.units
    and @paid.units == past.sum(installment => installment.amount.units) - received.units
    and @paid.units + @balance.units == @earned.units
}

// The worth that the service gets in a place by the end, up to what it was promised. A game that
// wasn't needed counts as if it had been played as promised, and no replacement that's credited is
// after the end.
spec fn kept_worth(place: Place, promise: Promise, delivery: Delivery, end: Moment) -> Int {
  if place.fate is :not_needed and promise.kickoff <= end { return place.promised.points }

  airing = place.shown() else return 0
  is_in_time = place.fate is :replaced(_) or promise.latest_kickoff(delivery) <= end
  if is_in_time { min(airing.points, place.promised.points) } else { 0 }
}

// Apart from the loss that it bears under the tolerance, the service pays for just what it gets by
// the end, to the nearest cent. So it pays for nothing that it hands back, and the league has no
// worth taken off twice.
pub spec fn FinalAccount.bills_what_is_kept(
  self,
  contract: Contract,
  schedule: [Promise],
  delivery: Delivery,
  end: Moment,
) -> Bool {
  opaque

  if @places.size != schedule.size { return false }

  whole = @places.sum(place => place.promised.points)
  kept = range_list(0, @places.size).sum(at => kept_worth(@places[at], schedule[at], delivery, end))
  borne = @loss.units - @rebate.units
  0 <= borne <= percent_in_cents(contract.fee, contract.tolerance.percent())
    and -whole <= 2 * ((@earned.units - borne) * whole - contract.fee.units * kept) <= whole
}

// Of the first `size` places, all of the worth is kept, lost or handed back, and none of it twice.
proof fn worth_is_counted_once(
  places: [Place],
  schedule: [Promise],
  delivery: Delivery,
  end: Moment,
  size: Int,
) {
  require 0 <= size <= places.size, places.size == schedule.size

  claim places[..size].sum(place => place.promised.points)
    == range_list(0, size).sum(at => kept_worth(places[at], schedule[at], delivery, end))
      + places[..size].sum(place => place.shortfall())
      + returned_worths(places, schedule, delivery, end)[..size].sum()

  if size > 0 {
    worth_is_counted_once(places, schedule, delivery, end, size - 1)
  }
}

// The input has to have passed `refusals.check_input`.
pub fn draw_up(
  contract: Contract,
  local: zone.Zone,
  schedule: [Promise],
  delivery: Delivery,
  end: Moment,
) -> FinalAccount {
  proved require seasons.have_consistent_names(schedule, delivery)

  claim if succeeds {
    are_placed_by(result.places, contract, local, schedule, delivery, end)
  }

  claim if succeeds { result.prices_places(contract, schedule, delivery, end) }
  claim if succeeds { result.bills_what_is_kept(contract, schedule, delivery, end) }
  claim if succeeds {
    result.adds_up(contract, delivery.rebate_received, local.to_local(delivery.as_of).date)
  }

  places = place_afresh(contract, local, schedule, delivery, end)
  Loss { total: loss, parts, .. } = losses.price(contract.fee, places, 0)
  rebate = losses.after_tolerance(loss, contract.fee, contract.tolerance)

  returned =
    List.filled_by(places.size, at => returned_points(places[at], schedule[at], delivery, end))
  prove returned == returned_worths(places, schedule, delivery, end)
  lost: List<Int> = places.map(place => Int(place.lost_points()))
  gone = lost.sum() + returned.sum()
  prove lost.sum() == places.sum(place => place.shortfall())
  proof worth_is_counted_once(places, schedule, delivery, end, places.size)

  // Rounding this together with the loss keeps the two from adding up to more than the fee.
  handed_back = share_of(contract.fee, gone, losses.promised_points(places)) - loss
  earned = contract.fee - rebate - handed_back

  // No claim needs this step, but without it a negative figure would only be caught by a panic.
  prove handed_back >= 0 and earned >= 0 by {
    prove every points in returned { points >= 0 }
    prove returned.sum() >= 0
    unfold losses.prices_shortfalls(contract.fee, places, loss, parts)
  }

  today = local.to_local(delivery.as_of).date
  paid = payments.paid_by(contract.installments, today) - delivery.rebate_received
  FinalAccount {
    places,
    losses: parts,
    returns: amounts.split(handed_back, returned),
    loss,
    rebate,
    handed_back,
    earned,
    paid,
    balance: earned.checked_sub(paid) else fail Problem.balance_too_large,
  }
}

// Fills the lost places for the most credit, from the replacements that kick off by the end.
fn place_afresh(
  contract: Contract,
  local: zone.Zone,
  schedule: [Promise],
  delivery: Delivery,
  end: Moment,
) -> List<Place> {
  proved require seasons.have_consistent_names(schedule, delivery)

  claim if succeeds {
    result.size == schedule.size and are_placed_by(result, contract, local, schedule, delivery, end)
  }

  // Checked input passes these again, and `fill` needs what they show.
  var places = seasons.find_places(contract, local, schedule, delivery)
  in_time = delivery.replacements.filter(event => event.kickoff <= end)
  offers = replacements.value_all(contract, local, in_time)
  promised_matches.check_none_counts_twice(contract, places, offers)

  // With no minimums to meet, the search's first placing is the best, so it's never cut short.
  chosen = placing.choose(Contract { ..contract, minimums: [] }, places, offers)
  _ = replacements.fill(edit places, contract, offers, chosen.places)
  places
}

// The worth that a place hands back.
fn returned_points(place: Place, promise: Promise, delivery: Delivery, end: Moment) -> Int {
  match place.fate {
    :lost | :replaced(_) => 0

    // A series' end has no date, so it may have come after the contract's.
    :not_needed => if promise.kickoff > end { place.promised.points } else { 0 }
    :delivered(_) | :to_come | :if_needed => if promise.kicks_off_after(end, delivery) {
      place.promised.points - place.lost_points()
    } else {
      0
    }
  }
}
