// The terms of `revalue`'s longer claims, in the same order. Only proofs use these.
import zone
import ../rebates { Statement }
import ./accounts
import ./contracts { Contract }
import ./losses
import ./replacements { Offer }
import ./seasons { Delivery, Place, Promise }

// The places

// Each place has the fate that the records give it, and the worth that the contract does.
pub spec fn follows_records(
  places: [Place],
  contract: Contract,
  local: zone.Zone,
  schedule: [Promise],
  delivery: Delivery,
) -> Bool {
  places.size == schedule.size and every at, place in places {
    place.follows_records(contract, local, schedule[at], schedule, delivery)
  }
}

// A match that reads "still to come" hasn't already been staged as a replacement.
pub spec fn nothing_to_come_was_staged(places: [Place], delivery: Delivery) -> Bool {
  every place in places {
    every event in delivery.replacements {
      if place.fate is :to_come and event.id == place.id { event.kickoff > delivery.as_of }
    }
  }
}

// A replacement is credited only where it was agreed, and at its own worth.
pub spec fn credits_as_agreed(
  places: [Place],
  contract: Contract,
  local: zone.Zone,
  schedule: [Promise],
  delivery: Delivery,
) -> Bool {
  places.size == schedule.size and every at, place in places {
    if place.fate is :replaced(substitute) {
      any event in delivery.replacements {
        event.id == substitute.id
          and replacements.is_agreed(event, schedule[at], contract)
          and event.is_valued_as(substitute.airing, contract, local)
      }
    }
  }
}

// Conditional games

// A game that its series didn't need earns nothing.
pub spec fn unneeded_games_lose_nothing(
  statement: Statement,
  schedule: [Promise],
  delivery: Delivery,
) -> Bool {
  statement.losses.size == schedule.size and every at, promise in schedule {
    if promise.is_beyond_series_end(delivery) { statement.losses[at] == 0 }
  }
}

// Nor does one that may not be needed, which counts as promised. Once it's due, there's no
// statement until the records say whether it's owed.
pub spec fn undecided_games_are_as_promised(
  statement: Statement,
  schedule: [Promise],
  delivery: Delivery,
) -> Bool {
  statement.places.size == statement.losses.size == schedule.size
    and every at, place in statement.places {
      if schedule[at].is_undecided(schedule, delivery) {
        statement.losses[at] == 0
          and place.fate is not :replaced(_)
          and place.shown() == place.promised
          and delivery.as_of < schedule[at].latest_kickoff(delivery)
      }
    }
}

// The loss and the rebate

// A season of which nothing was delivered, replaced or excused loses the whole fee.
pub spec fn empty_season_loses_whole_fee(statement: Statement, contract: Contract) -> Bool {
  if every place in statement.places { place.fate is :lost } { statement.loss == contract.fee }
}

// Payment

pub spec fn pays_rebate_until_ended(
  statement: Statement,
  contract: Contract,
  local: zone.Zone,
  delivery: Delivery,
) -> Bool {
  today = local.to_local(delivery.as_of).date
  if not statement.has_ended() {
    statement.settlement.pays_exactly(statement.rebate)
      and statement.settlement.spreads(statement.rebate, contract.installments, today)
  }
}

// Once the contract has ended, the balance is the only thing to pay.
pub spec fn leaves_only_balance_once_ended(statement: Statement) -> Bool {
  if statement.has_ended() {
    statement.final_account is not none
      and statement.settlement.installments.is_empty()
      and statement.settlement.refund == 0
      and statement.settlement.clawback == 0
  }
}

// The right to terminate

// Only a series that ended early lets the league off any part of a minimum.
pub spec fn only_series_lower_minimums(
  statement: Statement,
  contract: Contract,
  delivery: Delivery,
) -> Bool {
  tallies = statement.termination.minimums
  if delivery.series_ended_after.is_empty() {
    tallies.size == contract.minimums.size
      and every at, tally in tallies { tally.required == contract.minimums[at].count }
  }
}

// A league that keeps its promises loses neither money nor the contract, whatever it has
// announced for the games that may not be needed.
pub spec fn kept_promises_cost_nothing(
  statement: Statement,
  schedule: [Promise],
  delivery: Delivery,
) -> Bool {
  if delivery.is_as_promised(schedule) {
    statement.loss == 0 and not statement.termination.may_terminate
  }
}

// A search that's cut short

// It decides neither the right to terminate nor whether a rebate is due.
pub spec fn least_loss_has_same_outcome(statement: Statement, contract: Contract) -> Bool {
  statement.least_loss <= statement.loss
    and statement.termination.follows(contract, statement.places, statement.least_loss)
    and (statement.rebate > 0) == (losses.agreed_rebate(contract, statement.least_loss.units) > 0)
    and if statement.is_placing_optimal { statement.least_loss == statement.loss }
}

// Nor does it give a rebate on a loss that's more than a tenth above the least that it could be.
pub spec fn rebated_loss_is_near_least(statement: Statement) -> Bool {
  if statement.rebate > 0 { 10 * statement.loss.units <= 11 * statement.least_loss.units }
}

// A notice

// A notice stands as the right to terminate does, before its end and at it.
pub spec fn notice_follows_verdict(
  statement: Statement,
  contract: Contract,
  local: zone.Zone,
  delivery: Delivery,
) -> Bool {
  if statement.notice is some(served) {
    served.end.follows(contract, local, delivery)
      and (served.standing is :unless_cured | :ended) == statement.termination.may_terminate
      and (served.standing is :unless_cured | :no_ground) == (delivery.as_of < served.end.moment)
  }
}

// So a league never loses the contract without a notice, a ground and all of its time to cure.
pub spec fn ends_only_with_ground_and_time_to_cure(
  statement: Statement,
  delivery: Delivery,
) -> Bool {
  if statement.has_ended() {
    statement.termination.may_terminate and statement.notice?.end.moment == delivery.as_of
  }
}

pub spec fn has_account_if_notice_has_ground(statement: Statement) -> Bool {
  (statement.final_account is not none)
    == (statement.notice is not none and statement.termination.may_terminate)
}

pub spec fn final_account_is_right(
  statement: Statement,
  contract: Contract,
  local: zone.Zone,
  schedule: [Promise],
  delivery: Delivery,
) -> Bool {
  if statement.final_account is some(account) and statement.notice is some(served) {
    end = served.end.moment
    accounts.are_placed_by(account.places, contract, local, schedule, delivery, end)
      and account.prices_places(contract, schedule, delivery, end)
      and account.bills_what_is_kept(contract, schedule, delivery, end)
      and account.adds_up(contract, delivery.rebate_received, local.to_local(delivery.as_of).date)
  }
}

// Lemmas

// What was checked of the unfilled places still holds once offers have filled some of them. This is
// much quicker to prove here than among all that `revalue` knows.
pub proof fn filling_keeps_guarantees(
  unfilled: [Place],
  places: [Place],
  offers: [Offer],
  contract: Contract,
  local: zone.Zone,
  schedule: [Promise],
  delivery: Delivery,
) {
  require follows_records(unfilled, contract, local, schedule, delivery)
  require delivery.offers_awaited_as_promised(schedule, unfilled)
  require offers.size == delivery.replacements.size and every at, offer in offers {
    offer.id == delivery.replacements[at].id
      and delivery.replacements[at].is_valued_as(offer.airing, contract, local)
      and offer.accepted == delivery.replacements[at].accepted
  }

  require places.size == unfilled.size and every at, place in places {
    replacements.comes_from(place, unfilled[at], contract, offers)
  }

  claim follows_records(places, contract, local, schedule, delivery)
  claim delivery.offers_awaited_as_promised(schedule, places)
  claim nothing_to_come_was_staged(places, delivery)
  claim credits_as_agreed(places, contract, local, schedule, delivery)
}
