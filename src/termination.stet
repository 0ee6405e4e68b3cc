// The minimum counts, and the right to terminate.
import ./amounts { Money, percent_in_cents, percent_of }
import ./contracts { Airing, Contract, Minimum }
import ./problems { Problem }
import ./seasons { Place }

// How the season stands against one minimum.
pub data Tally { name: Text, required: Int, counted: Int }

pub data Verdict {
  may_terminate: Bool,
  minimums: List<Tally>,
  loss_limit: Money?,
  is_over_loss_limit: Bool,
}

pub fn Tally.is_missed(self) -> Bool { @counted < @required }

// Whether the minimum is about this place's category, and `airing` meets its terms there.
spec fn qualifies(contract: Contract, minimum: Minimum, place: Place, airing: Airing) -> Bool {
  promised = place.promised.category
  is_equal = contract.categories.get(promised) is some(terms) and terms.equals.has(airing.category)
  (if minimum.exclusive_only { airing.is_exclusive })
    and (if minimum.slots.size > 0 {
      any name in minimum.slots { airing.hours.has(name) }
    })
    and if minimum.categories.size > 0 {
      minimum.categories.has(promised) and (minimum.categories.has(airing.category) or is_equal)
    }
}

// How many places the service gets, or is still due to get, on the minimum's terms.
pub spec fn kept_count(contract: Contract, minimum: Minimum, places: [Place]) -> Int {
  places.count(
    place => place.shown() is some(airing) and qualifies(contract, minimum, place, airing)
  )
}

// How many it was promised on those terms, apart from games that their series didn't need.
pub spec fn owed_count(contract: Contract, minimum: Minimum, places: [Place]) -> Int {
  places.count(
    place => place.fate is not :not_needed and qualifies(contract, minimum, place, place.promised)
  )
}

pub spec fn Tally.is_right(self, contract: Contract, minimum: Minimum, places: [Place]) -> Bool {
  @name == minimum.name
    and @counted == kept_count(contract, minimum, places)
    and @required == min(minimum.count, owed_count(contract, minimum, places))
}

// The right arises on the contract's two grounds and no other, and every tally is of these places.
pub spec fn Verdict.follows(self, contract: Contract, places: [Place], loss: Money) -> Bool {
  is_over = contract.terminate_above_percent is some(percent)
    and loss.units > percent_in_cents(contract.fee, percent)
  @may_terminate == (is_over or any found in @minimums { found.counted < found.required })
    and @is_over_loss_limit == is_over
    and @minimums.size == contract.minimums.size
    and every at, found in @minimums { found.is_right(contract, contract.minimums[at], places) }
}

// `loss` is before the tolerance, which only concerns the rebate.
pub fn judge(contract: Contract, places: [Place], loss: Money) -> Verdict {
  claim result.follows(contract, places, loss)
  claim if loss == 0 and every place in places { place.is_intact() } { not result.may_terminate }

  minimums = contract.minimums.map(minimum => tally(contract, minimum, places))
  loss_limit = contract.terminate_above_percent.map(percent => percent_of(contract.fee, percent))
  is_over_loss_limit = passes_loss_limit(contract, loss)
  may_terminate = is_over_loss_limit or minimums.any(minimum => minimum.is_missed())
  Verdict { may_terminate, minimums, loss_limit, is_over_loss_limit }
}

pub fn passes_loss_limit(contract: Contract, loss: Money) -> Bool {
  contract.terminate_above_percent is some(percent) and loss > percent_of(contract.fee, percent)
}

pub fn tally(contract: Contract, minimum: Minimum, places: [Place]) -> Tally {
  claim result.is_right(contract, minimum, places)
  claim if every place in places { place.is_intact() } { result.counted >= result.required }

  // A series that ends early lowers a minimum only as far as it puts it out of reach.
  reachable =
    places.count(place => place.fate is not :not_needed and is_promised(contract, minimum, place))
  counted = places.count(place => is_kept(contract, minimum, place))
  Tally { name: minimum.name, required: min(minimum.count, reachable), counted }
}

pub spec fn schedules_minimums(contract: Contract, places: [Place]) -> Bool {
  every minimum in contract.minimums {
    minimum.count <= places.count(place => qualifies(contract, minimum, place, place.promised))
  }
}

// If every game is needed, filling places leaves each minimum owed in full.
pub proof fn minimums_stay_owed(contract: Contract, before: [Place], after: [Place]) {
  require schedules_minimums(contract, before), after.size == before.size
  require every at, place in after {
    place.promised == before[at].promised and place.fate is not :not_needed
  }

  claim every minimum in contract.minimums { minimum.count <= owed_count(contract, minimum, after) }
}

// Without this check, `tally` would quietly lower a minimum that the schedule never met.
pub fn check_minimums_are_scheduled(contract: Contract, places: [Place]) {
  claim succeeds == schedules_minimums(contract, places)

  for minimum in contract.minimums {
    if places.count(place => is_promised(contract, minimum, place)) < minimum.count {
      fail Problem.minimum_not_scheduled(minimum.name)
    }
  }
}

fn is_promised(contract: Contract, minimum: Minimum, place: Place) -> Bool {
  counts_toward(contract, minimum, place.promised.category, place.promised)
}

fn is_kept(contract: Contract, minimum: Minimum, place: Place) -> Bool {
  match place.fate {
    :delivered(airing) => counts_toward(contract, minimum, place.promised.category, airing)
    :replaced(substitute) =>
      counts_toward(contract, minimum, place.promised.category, substitute.airing)
    :to_come | :if_needed => is_promised(contract, minimum, place)
    :not_needed | :lost => false
  }
}

// Whether a place of the `promised` category counts toward a minimum when `airing` fills it.
pub fn counts_toward(contract: Contract, minimum: Minimum, promised: Str, airing: Airing) -> Bool {
  is_like_for_like =
    minimum.categories.has(airing.category) or contract.accepts_as_equal(promised, airing.category)
  has_category =
    minimum.categories.is_empty() or (minimum.categories.has(promised) and is_like_for_like)
  has_hour = minimum.slots.is_empty() or minimum.slots.any(slot => airing.hours.has(slot))
  has_category and has_hour and (airing.is_exclusive or not minimum.exclusive_only)
}
