// What became of each promise.
part of seasons

pub data Substitute { id: Text, airing: Airing }

pub type Fate =
  | delivered(Airing)
  | replaced(Substitute)
  | to_come
  | if_needed   // The records don't yet say whether its series needs it.
  | not_needed  // Its series ended before it.
  | lost

// A promised place in the schedule, and what became of it.
pub data Place { id: Text, promised: Airing, fate: Fate }

// What the service gets in this place, or is still due to get.
pub spec fn Place.shown(self) -> Airing? {
  match @fate {
    :delivered(airing) => airing
    :replaced(substitute) => substitute.airing
    :to_come | :if_needed => @promised
    :not_needed | :lost => none
  }
}

// How far what the service gets here falls short of what it's owed.
pub spec fn Place.shortfall(self) -> Int {
  owed = if @fate is :not_needed { 0 } else { @promised.points }
  received = if @shown() is some(airing) { airing.points } else { 0 }
  owed - min(received, owed)
}

pub fn Place.lost_points(self) -> Points {
  claim result == @shortfall() and result <= @promised.points

  match @fate {
    // A match that's worth more than was promised doesn't make up for another.
    :delivered(airing) => max(@promised.points - airing.points, 0)
    :replaced(substitute) => max(@promised.points - substitute.airing.points, 0)
    :to_come | :if_needed | :not_needed => 0
    :lost => @promised.points
  }
}

pub spec fn Place.is_intact(self) -> Bool {
  @fate is :not_needed | :if_needed | :to_come
    or (@fate is :delivered(airing) and identical(airing, @promised))
}

// Whether this is the promise's place, with the fate and the worth that the records give it. A
// place that they leave empty may have been filled since.
pub spec fn Place.follows_records(
  self,
  contract: Contract,
  local: zone.Zone,
  promise: Promise,
  schedule: [Promise],
  delivery: Delivery,
) -> Bool {
  @id == promise.id
    and @promised.describes(
      contract,
      promise.category,
      local.to_local(promise.kickoff),
      promise.is_exclusive,
    )
    and if promise.is_undecided(schedule, delivery) {
      @fate is :if_needed
    } else {
      @fate.follows_records(contract, local, promise, delivery)
    }
}

// This is for any promise but an undecided game.
pub spec fn Fate.follows_records(
  self,
  contract: Contract,
  local: zone.Zone,
  promise: Promise,
  delivery: Delivery,
) -> Bool {
  opaque

  if delivery.played.first_where(entry => entry.id == promise.id) is some(entry) {
    kickoff = local.to_local(entry.kickoff else promise.kickoff)
    is_exclusive = entry.is_exclusive else promise.is_exclusive
    if kickoff.date <= contract.last_day {
      return self is :delivered(airing)
        and airing.describes(contract, promise.category, kickoff, is_exclusive)
    }
  } else if promise.is_beyond_series_end(delivery) {
    return self is :not_needed
  } else if delivery.as_of < promise.kickoff
      and not delivery.canceled.has(promise.id)
      and not promise.is_abandoned(delivery) {
    return self is :to_come
  }

  self is :lost | :replaced(_)
}

// Returns a place for each promise, in order, before any replacement is credited. Fails at the
// first promise whose fate the records don't give.
pub fn find_places(
  contract: Contract,
  local: zone.Zone,
  schedule: [Promise],
  delivery: Delivery,
) -> List<Place> {
  proved require have_consistent_names(schedule, delivery)

  claim if succeeds {
    result.size == schedule.size and every at, place in result {
      place.follows_records(contract, local, schedule[at], schedule, delivery)
    }
  }

  // The claim above would allow a place that's already filled, or a game that was played after its
  // series ended.
  claim if succeeds {
    every at, place in result {
      place.fate is not :replaced(_)
        and (place.fate is :not_needed) == schedule[at].is_beyond_series_end(delivery)
    }
  }

  // An undecided game is never overdue.
  claim if succeeds {
    every promise in schedule {
      if promise.is_undecided(schedule, delivery) {
        delivery.as_of < promise.latest_kickoff(delivery)
      }
    }
  }

  // A league that keeps its promises is never shown as having broken one.
  claim if succeeds and delivery.is_as_promised(schedule) {
    every place in result { place.is_intact() }
  }

  reached = games_reached(schedule, delivery)
  var places = List<Place>()
  for promise in schedule {
    kickoff = local.to_local(promise.kickoff)
    if kickoff.date > contract.last_day { fail Problem.promised_after_last_day(promise.id) }

    promised = contract.value(promise.category, kickoff, promise.is_exclusive)
    owing = obligation(promise, delivery, reached)
    prove (owing is :undecided) == promise.is_undecided(schedule, delivery)
    prove (owing is :lapsed) == promise.is_beyond_series_end(delivery)
    prove (owing is :abandoned) == promise.is_abandoned(delivery)
    places.push(Place {
      id: promise.id,
      promised,
      fate: fate_of(contract, local, promise, owing, delivery),
    })
  }

  places
}

fn fate_of(
  contract: Contract,
  local: zone.Zone,
  promise: Promise,
  owing: Obligation,
  delivery: Delivery,
) -> Fate {
  played = as_played(promise, delivery) else return fate_if_unplayed(promise, owing, delivery)
  if delivery.canceled.has(promise.id) { fail Problem.played_and_canceled(promise.id) }
  if owing is :lapsed { fail Problem.played_after_series_ended(promise.id) }

  // Its new kickoff is still to come, or it would have been played, and so be owed.
  if owing is :undecided { return :if_needed }

  kickoff = local.to_local(played.kickoff)
  if kickoff.date > contract.last_day { return :lost }

  :delivered(contract.value(promise.category, kickoff, played.is_exclusive))
}

fn fate_if_unplayed(promise: Promise, owing: Obligation, delivery: Delivery) -> Fate {
  is_due = promise.kickoff <= delivery.as_of
  match owing {
    :owed => if is_due or delivery.canceled.has(promise.id) { :lost } else { :to_come }
    :abandoned => :lost
    :lapsed => :not_needed

    // Being canceled decides nothing, since a league also cancels the games that it didn't need.
    :undecided => if is_due { fail Problem.series_result_missing(promise.id) } else { :if_needed }
  }
}
