// Which replacement may fill which place. The module placing chooses among those that may.
import zone
import ./contracts { Airing, Contract }
import ./seasons { Acceptance, Place, Replacement, Substitute }

// A replacement, as the contract values it.
pub data Offer { id: Text, airing: Airing, accepted: Acceptance }

pub fn value_all(contract: Contract, local: zone.Zone, replacements: [Replacement]) -> List<Offer> {
  var offers = List<Offer>()
  for event in replacements {
    airing = contract.value(event.category, local.to_local(event.kickoff), event.is_exclusive)
    offers.push(Offer { id: event.id, airing, accepted: event.accepted })
  }

  offers
}

pub fn Offer.may_fill(self, place: Place, contract: Contract) -> Bool {
  is_accepted = match @accepted {
    :no => false
    :for_any => true
    :for_one_of(ids) => ids.has(place.id)
  }

  place.fate is :lost
    and is_accepted
    and contract.allows_replacement(place.promised.category, @airing.category)
}

// Puts each offer in the place chosen for it, and returns the ids of the offers that are left over.
pub fn fill(
  edit places: List<Place>,
  contract: Contract,
  offers: [Offer],
  chosen: [Int?],
) -> List<Text> {
  var unused = List<Text>()
  for at, offer in offers {
    if chosen[at] is some(index) {
      if not offer.may_fill(places[index], contract) { panic("the search broke a rule") }
      places[index].fate = :replaced(Substitute { id: offer.id, airing: offer.airing })
    } else {
      unused.push(offer.id)
    }
  }

  unused
}
