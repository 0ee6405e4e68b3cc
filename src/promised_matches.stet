// A replacement with a promise's id is that match. These are the three checks that follow from
// that.
import ./contracts { Contract }
import ./problems { Problem }
import ./replacements { Offer, are_free }
import ./seasons { Delivery, Place, Promise, as_played, have_distinct_ids }

// It has its promise's category, and the kickoff and exclusivity of any entry in `played`.
pub fn check_category_and_played_entry(schedule: [Promise], delivery: Delivery) {
  proved require have_distinct_ids(schedule, delivery.replacements)
  claim succeeds == delivery.offers_matches_as_recorded(schedule)

  promises = Map.of(schedule, promise => (promise.id, promise))
  for event in delivery.replacements {
    promise = promises.get(event.id) else continue
    if event.category != promise.category { fail Problem.replacement_of_other_category(event.id) }

    played = as_played(promise, delivery) else continue
    if event.kickoff != played.kickoff or event.is_exclusive != played.is_exclusive {
      fail Problem.replacement_differs_from_played(event.id)
    }
  }
}

// If it's still awaited, and has no entry in `played` or `canceled`, the promise is its only other
// record. So it has the promise's kickoff and exclusivity.
pub fn check_awaited_are_as_promised(schedule: [Promise], places: [Place], delivery: Delivery) {
  proved require have_distinct_ids(schedule, delivery.replacements), places.size == schedule.size
  claim succeeds == delivery.offers_awaited_as_promised(schedule, places)

  events = Map.of(delivery.replacements, event => (event.id, event))
  for at, promise in schedule {
    if places[at].fate is not :to_come | :if_needed { continue }

    event = events.get(promise.id) else continue
    if event.kickoff == promise.kickoff and event.is_exclusive == promise.is_exclusive { continue }

    is_listed = as_played(promise, delivery) is not none or delivery.canceled.has(promise.id)
    if not is_listed { fail Problem.replacement_differs_from_promise(promise.id) }
  }
}

// If it still counts in its own place, it can't fill another as well. It isn't just left out,
// since that could put the minimums out of reach, and so free the other offers to earn more.
pub fn check_none_counts_twice(contract: Contract, places: [Place], offers: [Offer]) {
  claim succeeds == are_free(contract, places, offers)

  var counted = Set<Text>()
  for at, place in places {
    invariant every id: Text {
      counted.has(id) == any own in places[..at] {
        own.id == id and own.fate is :delivered(_) | :to_come | :if_needed
      }
    }

    if place.fate is :delivered(_) | :to_come | :if_needed { counted.add(place.id) }
  }

  lost = places.filter(place => place.fate is :lost)
  for offer in offers {
    if counted.has(offer.id) and lost.any(place => offer.may_fill(place, contract)) {
      fail Problem.counted_in_two_places(offer.id)
    }
  }
}
