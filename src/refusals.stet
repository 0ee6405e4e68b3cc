// When a season is refused. Only the first refusal is reported, so the order of the checks decides
// the message for a season with several faults, and reordering them changes what users see.
//
// `revalue` meets them in this order:
// 1. faults in the input, by `check_input`
// 2. a search that can't tell whether the minimums can be met, by `placing.choose`
// 3. a search that leaves the loss in too much doubt, by `check_loss_is_settled`
// 4. a balance that's too large to hold, by `accounts.draw_up`
import zone
import ./amounts { Money }
import ./contracts { Contract }
import ./limits
import ./losses
import ./notices { End }
import ./problems { Problem, check_distinct, check_references }
import ./promised_matches
import ./replacements { Offer }
import ./seasons { Delivery, Place, Promise, have_consistent_names }
import ./termination

// What had to be worked out to check the input.
pub data Checked {
  local: zone.Zone,
  notice_end: End?,
  places: List<Place>,  // with no replacement credited yet
  offers: List<Offer>,
}

// Every call here can refuse the season, including those that return something.
pub fn check_input(contract: Contract, schedule: [Promise], delivery: Delivery) -> Checked {
  // The contract by itself.
  contract.validate()
  local = contract.load_zone()

  // The notice's dates. A season that's valued too late may lack records that it won't need.
  notice_end = notices.find_end(contract, local, delivery)

  // The records' names, and then each promise in turn: its day, its category and its fate.
  check_names(schedule, delivery)
  promised_matches.check_category_and_played_entry(schedule, delivery)
  places = seasons.find_places(contract, local, schedule, delivery)

  // The schedule as a whole.
  termination.check_minimums_are_scheduled(contract, places)
  losses.check_can_be_priced(places)

  // The replacements. One that disagrees with its promise may also seem to count twice, but the
  // first of those messages says how to mend the records.
  offers = replacements.value_all(contract, local, delivery.replacements)
  promised_matches.check_awaited_are_as_promised(schedule, places, delivery)
  promised_matches.check_none_counts_twice(contract, places, offers)

  // Mistyped figures.
  limits.check(contract, local, schedule, delivery)

  Checked { local, notice_end, places, offers }
}

fn check_names(schedule: [Promise], delivery: Delivery) {
  claim if succeeds { have_consistent_names(schedule, delivery) }

  promised_ids = schedule.map(promise => promise.id)
  check_distinct(:event, promised_ids)
  check_distinct(:event, delivery.replacements.map(replacement => replacement.id))

  promised = Set.of(promised_ids)
  check_references(:event, delivery.played.map(played => played.id), id => promised.has(id))
  check_references(:event, delivery.canceled, id => promised.has(id))
  for replacement in delivery.replacements {
    if replacement.accepted is :for_one_of(ids) {
      check_references(:event, ids, id => promised.has(id))
    }
  }

  series = Set.of(schedule.filter_map(promise => promise.if_series_reaches?.series))
  check_references(:series, delivery.series_ended_after.keys(), name => series.has(name))
  check_references(:series, delivery.series_abandoned, name => series.has(name))
  for name in delivery.series_abandoned {
    if delivery.series_ended_after.has(name) { fail Problem.ended_and_abandoned(name) }
  }
}

// A search that was cut short only shows that the best loss is between `least_loss` and `loss`.
pub fn check_loss_is_settled(contract: Contract, loss: Money, least_loss: Money) {
  is_surely_due = earns_rebate(contract, least_loss)
  if is_surely_due and is_far_above(loss, least_loss) {
    fail Problem.loss_far_above_floor(loss, least_loss)
  }

  if is_surely_due != earns_rebate(contract, loss)
      or termination.passes_loss_limit(contract, least_loss)
        != termination.passes_loss_limit(contract, loss) {
    fail Problem.loss_too_close_to_call
  }
}

fn earns_rebate(contract: Contract, loss: Money) -> Bool {
  losses.after_tolerance(loss, contract.fee, contract.tolerance) > 0
}

// Whether a loss is more than a tenth above its floor.
fn is_far_above(loss: Money, floor: Money) -> Bool {
  10 * i128(loss.units) > 11 * i128(floor.units)
}
