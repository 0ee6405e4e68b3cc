// The final account: what's owed, one way or the other, if a notice ends the contract.
import zone
import ./amounts { Amount, Money, share_of }
import ./contracts { Contract }
import ./losses { Loss }
import ./payments
import ./placing
import ./problems { Problem }
import ./replacements
import ./seasons { Delivery, Place, Promise }

pub data FinalAccount {
  places: List<Place>,    // one for each promise, with the replacements placed afresh
  losses: List<Amount>,   // each place's part of `loss`
  returns: List<Amount>,  // each place's part of `handed_back`
  loss: Money,
  rebate: Money,
  handed_back: Money,
  earned: Money,
  paid: Amount,     // This is negative if the service has received more than it has paid.
  balance: Amount,  // The service pays this, or the league does if it's negative.
}

// The contract has to have been validated.
pub fn draw_up(
  contract: Contract,
  local: zone.Zone,
  schedule: [Promise],
  delivery: Delivery,
  end: Moment,
) -> FinalAccount {
  places = place_afresh(contract, local, schedule, delivery, end)
  Loss { total: loss, parts, .. } = losses.price(contract.fee, places, 0)
  rebate = losses.after_tolerance(loss, contract.fee, contract.tolerance)

  // Rounding this together with the loss keeps the two from adding up to more than the fee.
  returned =
    List.filled_by(places.size, at => returned_points(places[at], schedule[at], delivery, end))
  gone = places.sum(place => place.lost_points()) + returned.sum()
  handed_back = share_of(contract.fee, gone, losses.promised_points(places)) - loss

  earned = contract.fee - rebate - handed_back
  today = local.to_local(delivery.as_of).date
  paid = payments.paid_by(contract.installments, today) - delivery.rebate_received
  FinalAccount {
    places,
    losses: parts,
    returns: amounts.split(handed_back, returned),
    loss,
    rebate,
    handed_back,
    earned,
    paid,
    balance: earned.checked_sub(paid) else fail Problem.balance_too_large,
  }
}

// Fills the lost places for the most credit, from the replacements that kick off by the end.
fn place_afresh(
  contract: Contract,
  local: zone.Zone,
  schedule: [Promise],
  delivery: Delivery,
  end: Moment,
) -> List<Place> {
  var places = seasons.find_places(contract, local, schedule, delivery)
  in_time = delivery.replacements.filter(event => event.kickoff <= end)
  offers = replacements.value_all(contract, local, in_time)

  // With no minimums to meet, the search's first placing is the best, so it's never cut short.
  chosen = placing.choose(Contract { ..contract, minimums: [] }, places, offers)
  _ = replacements.fill(edit places, contract, offers, chosen.places)
  places
}

// The worth that a place hands back.
fn returned_points(place: Place, promise: Promise, delivery: Delivery, end: Moment) -> Int {
  match place.fate {
    :lost | :replaced(_) | :not_needed => 0
    :delivered(_) | :to_come | :if_needed => if promise.kicks_off_after(end, delivery) {
      place.promised.points - place.lost_points()
    } else {
      0
    }
  }
}
