// Which replacement may fill which place. The module placing chooses among those that may.
import zone
import ./contracts { Airing, Contract }
import ./seasons { Acceptance, Place, Promise, Replacement, Substitute }

// A replacement, as the contract values it.
pub data Offer { id: Text, airing: Airing, accepted: Acceptance }

pub fn value_all(contract: Contract, local: zone.Zone, replacements: [Replacement]) -> List<Offer> {
  claim if succeeds {
    result.size == replacements.size and every at, offer in result {
      offer.id == replacements[at].id
        and replacements[at].is_valued_as(offer.airing, contract, local)
        and offer.accepted == replacements[at].accepted
    }
  }

  var offers = List<Offer>()
  for event in replacements {
    airing = contract.value(event.category, local.to_local(event.kickoff), event.is_exclusive)
    offers.push(Offer { id: event.id, airing, accepted: event.accepted })
  }

  offers
}

pub fn Offer.may_fill(self, place: Place, contract: Contract) -> Bool {
  is_accepted = match @accepted {
    :no => false
    :for_any => true
    :for_one_of(ids) => ids.has(place.id)
  }

  place.fate is :lost
    and is_accepted
    and contract.allows_replacement(place.promised.category, @airing.category)
}

// No offer that may fill a place is a match that counts in its own.
pub spec fn are_free(contract: Contract, places: [Place], offers: [Offer]) -> Bool {
  every offer in offers {
    every own in places {
      if own.id == offer.id and own.fate is :delivered(_) | :to_come | :if_needed {
        every place in places { not offer.may_fill(place, contract) }
      }
    }
  }
}

// The id of the match that the service gets in this place, or is still due to get.
spec fn match_in(place: Place) -> Text? {
  if place.fate is :replaced(substitute) { return substitute.id }
  if place.shown() is none { none } else { place.id }
}

// No match counts in two places, whether as itself or as a replacement.
pub spec fn uses_each_once(places: [Place]) -> Bool {
  every i in 0..places.size {
    every j in 0..places.size {
      if i != j and match_in(places[i]) is some(id) { match_in(places[j]) != id }
    }
  }
}

// The place is as it was, or has been filled by one of the offers that may fill it.
pub spec fn comes_from(place: Place, before: Place, contract: Contract, offers: [Offer]) -> Bool {
  :replaced(substitute) = place.fate else return identical(place, before)
  place.id == before.id
    and identical(place.promised, before.promised)
    and before.fate is :lost
    and any offer in offers {
      offer.id == substitute.id
        and identical(offer.airing, substitute.airing)
        and offer.may_fill(before, contract)
    }
}

// Puts each offer in the place chosen for it, and returns the ids of the offers that are left over.
pub fn fill(
  edit places: List<Place>,
  contract: Contract,
  offers: [Offer],
  chosen: [Int?],
) -> List<Text> {
  proved require places.all(place => place.fate is not :replaced(_))
  proved require every j in 0..offers.size {
    every i in 0..j { offers[i].id != offers[j].id }
  }

  proved require uses_each_once(places) and are_free(contract, places, offers)

  claim uses_each_once(places)
  claim places.size == (old places).size
    and every at, place in places { comes_from(place, (old places)[at], contract, offers) }

  var unused = List<Text>()
  for at, offer in offers {
    invariant places.size == (old places).size
      and every i, place in places { comes_from(place, (old places)[i], contract, offers[..at]) }

    if chosen[at] is some(index) {
      if not offer.may_fill(places[index], contract) { panic("the search broke a rule") }
      places[index].fate = :replaced(Substitute { id: offer.id, airing: offer.airing })
    } else {
      unused.push(offer.id)
    }
  }

  unused
}

// The service accepted this event for this promise, and if that's a final, so does the contract.
pub spec fn is_agreed(event: Replacement, promise: Promise, contract: Contract) -> Bool {
  (event.accepted is :for_any or (event.accepted is :for_one_of(ids) and ids.has(promise.id)))
    and if contract.categories.get(promise.category) is some(category) and category.is_final {
      event.category == promise.category or category.equals.has(event.category)
    }
}
