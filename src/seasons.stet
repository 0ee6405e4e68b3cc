// What was promised, what was delivered, and what became of each promise.
import json { Json }
import time
import zone
import ./amounts { Money }
import ./contracts { Airing, Contract, Points }
import ./problems { Problem, check_distinct, check_references }

pub type GameNumber = Int where it >= 1, "must be at least 1"
pub data SeriesGame { series: Text, game: GameNumber }

// One match of the promised schedule.
pub data Promise is Json {
  id: Text,
  category: Text,
  kickoff: Moment,
  is_exclusive: Bool = true,
  if_series_reaches: SeriesGame? = none,
}

// A promised match that was delivered, or has a new date. What's left out is as promised.
pub data Played { id: Text, kickoff: Moment? = none, is_exclusive: Bool? = none }

// Which promises the service agreed that a replacement may stand in for. It fills at most one.
pub type Acceptance = no | for_any | for_one_of(List<Text>)

// An event that's offered in place of a match that was lost. With a promise's id, it's that match.
pub data Replacement {
  id: Text,
  category: Text,
  kickoff: Moment,
  is_exclusive: Bool = true,
  accepted: Acceptance,
}

pub spec fn Replacement.is_valued_as(
  self,
  airing: Airing,
  contract: Contract,
  local: zone.Zone,
) -> Bool {
  airing.describes(contract, @category, local.to_local(@kickoff), @is_exclusive)
}

pub data Delivery is Json {
  as_of: Moment,
  played: List<Played>,
  canceled: List<Text> = [],
  replacements: List<Replacement> = [],
  series_ended_after: Map<Text, GameNumber> = Map(),
  series_abandoned: List<Text> = [],  // the series that will never be finished
  rebate_received: Money = 0,  // already refunded, or taken off installments that are now past
  notice_served: time.Date? = none,  // the day on which the service gave notice to terminate
}

pub data Substitute { id: Text, airing: Airing }

pub type Fate =
  | delivered(Airing)
  | replaced(Substitute)
  | to_come
  | if_needed   // The records don't yet say whether its series needs it.
  | not_needed  // Its series ended before it.
  | lost

// A promised place in the schedule, and what became of it.
pub data Place { id: Text, promised: Airing, fate: Fate }

// What the service gets in this place, or is still due to get.
pub spec fn Place.shown(self) -> Airing? {
  match @fate {
    :delivered(airing) => airing
    :replaced(substitute) => substitute.airing
    :to_come | :if_needed => @promised
    :not_needed | :lost => none
  }
}

// How far what the service gets here falls short of what it's owed.
pub spec fn Place.shortfall(self) -> Int {
  owed = if @fate is :not_needed { 0 } else { @promised.points }
  received = if @shown() is some(airing) { airing.points } else { 0 }
  owed - min(received, owed)
}

pub fn Place.lost_points(self) -> Points {
  claim result == @shortfall() and result <= @promised.points

  match @fate {
    // A match that's worth more than was promised doesn't make up for another.
    :delivered(airing) => max(@promised.points - airing.points, 0)
    :replaced(substitute) => max(@promised.points - substitute.airing.points, 0)
    :to_come | :if_needed | :not_needed => 0
    :lost => @promised.points
  }
}

pub spec fn have_distinct_ids(schedule: [Promise], events: [Replacement]) -> Bool {
  (every j in 0..schedule.size {
    every i in 0..j { schedule[i].id != schedule[j].id }
  })
    and (every j in 0..events.size {
      every i in 0..j { events[i].id != events[j].id }
    })
}

// A replacement with a promise's id has its category, and agrees with any entry in `played`.
pub spec fn Delivery.offers_matches_as_recorded(self, schedule: [Promise]) -> Bool {
  opaque

  every event in @replacements {
    every promise in schedule {
      if event.id == promise.id {
        event.category == promise.category
          and if @played.first_where(one => one.id == promise.id) is some(entry) {
            event.kickoff == promise.latest_kickoff(self)
              and event.is_exclusive == (entry.is_exclusive else promise.is_exclusive)
          }
      }
    }
  }
}

// A match that's still awaited, and has no entry in `played` or `canceled`, is taken to be as
// promised. So any replacement with its id has to say the same.
pub spec fn Delivery.offers_awaited_as_promised(
  self,
  schedule: [Promise],
  places: [Place],
) -> Bool {
  places.size == schedule.size and every at, promise in schedule {
    if places[at].fate is :to_come | :if_needed
        and not @played.any(entry => entry.id == promise.id)
        and not @canceled.has(promise.id) {
      every event in @replacements {
        if event.id == promise.id {
          event.kickoff == promise.kickoff and event.is_exclusive == promise.is_exclusive
        }
      }
    }
  }
}

pub spec fn Promise.is_beyond_series_end(self, delivery: Delivery) -> Bool {
  @if_series_reaches is some(condition)
    and delivery.series_ended_after.get(condition.series) is some(last_game)
    and last_game < condition.game
}

pub spec fn Promise.is_abandoned(self, delivery: Delivery) -> Bool {
  @if_series_reaches is some(condition) and delivery.series_abandoned.has(condition.series)
}

// Its new kickoff, if it has one.
pub spec fn Promise.latest_kickoff(self, delivery: Delivery) -> Moment {
  entry = delivery.played.first_where(one => one.id == @id) else return @kickoff
  entry.kickoff else @kickoff
}

pub fn Promise.kicks_off_after(self, moment: Moment, delivery: Delivery) -> Bool {
  claim result == (@latest_kickoff(delivery) > moment)

  (delivery.played.first_where(entry => entry.id == @id)?.kickoff else @kickoff) > moment
}

// A match that's listed as played may only have been announced.
spec fn Promise.has_been_played(self, delivery: Delivery) -> Bool {
  delivery.played.any(entry => entry.id == @id) and @latest_kickoff(delivery) <= delivery.as_of
}

// Whether this is a conditional game, and the records don't yet say whether it's owed.
pub spec fn Promise.is_undecided(self, schedule: [Promise], delivery: Delivery) -> Bool {
  opaque

  @if_series_reaches is some(condition)
    and not delivery.series_ended_after.has(condition.series)
    and not @is_abandoned(delivery)
    and not @has_been_played(delivery)
    and not any other in schedule {
      other.if_series_reaches is some(later)
        and later.series == condition.series
        and later.game > condition.game
        and other.has_been_played(delivery)
    }
}

// Every match that's known to be owed was played, and wasn't moved or shared.
pub spec fn Delivery.is_as_promised(self, schedule: [Promise]) -> Bool {
  every promise in schedule {
    promise.is_beyond_series_end(self)
      or promise.is_undecided(schedule, self)
      or (@played.first_where(one => one.id == promise.id) is some(entry)
        and entry.kickoff is none
        and entry.is_exclusive is none)
  }
}

pub spec fn Place.is_intact(self) -> Bool {
  @fate is :not_needed | :if_needed | :to_come
    or (@fate is :delivered(airing) and identical(airing, @promised))
}

// Whether this is the promise's place, with the fate and the worth that the records give it. A
// place that they leave empty may have been filled since.
pub spec fn Place.follows_records(
  self,
  contract: Contract,
  local: zone.Zone,
  promise: Promise,
  schedule: [Promise],
  delivery: Delivery,
) -> Bool {
  @id == promise.id
    and @promised.describes(
      contract,
      promise.category,
      local.to_local(promise.kickoff),
      promise.is_exclusive,
    )
    and if promise.is_undecided(schedule, delivery) {
      @fate is :if_needed
    } else {
      @fate.follows_records(contract, local, promise, delivery)
    }
}

// This is for any promise but an undecided game.
pub spec fn Fate.follows_records(
  self,
  contract: Contract,
  local: zone.Zone,
  promise: Promise,
  delivery: Delivery,
) -> Bool {
  opaque

  if delivery.played.first_where(entry => entry.id == promise.id) is some(entry) {
    kickoff = local.to_local(entry.kickoff else promise.kickoff)
    is_exclusive = entry.is_exclusive else promise.is_exclusive
    if kickoff.date <= contract.last_day {
      return self is :delivered(airing)
        and airing.describes(contract, promise.category, kickoff, is_exclusive)
    }
  } else if promise.is_beyond_series_end(delivery) {
    return self is :not_needed
  } else if delivery.as_of < promise.kickoff
      and not delivery.canceled.has(promise.id)
      and not promise.is_abandoned(delivery) {
    return self is :to_come
  }

  self is :lost | :replaced(_)
}

// Returns a place for each promise, in order, before any replacement is credited.
pub fn find_places(
  contract: Contract,
  local: zone.Zone,
  schedule: [Promise],
  delivery: Delivery,
) -> List<Place> {
  claim if succeeds { have_distinct_ids(schedule, delivery.replacements) }
  claim if succeeds { delivery.offers_matches_as_recorded(schedule) }
  claim if succeeds {
    result.size == schedule.size and every at, place in result {
      place.id == schedule[at].id
        and place.promised.category == schedule[at].category
        and place.fate is not :replaced(_)
        and (place.fate is :not_needed) == schedule[at].is_beyond_series_end(delivery)
    }
  }

  claim if succeeds {
    every at, place in result {
      place.follows_records(contract, local, schedule[at], schedule, delivery)
    }
  }

  claim if succeeds {
    every promise in schedule {
      if promise.is_undecided(schedule, delivery) {
        delivery.as_of < promise.latest_kickoff(delivery)
      }
    }
  }

  claim if succeeds and delivery.is_as_promised(schedule) {
    every place in result { place.is_intact() }
  }

  check_names(schedule, delivery)
  check_offered_matches(schedule, delivery)

  reached = games_reached(schedule, delivery)
  var places = List<Place>()
  for promise in schedule {
    kickoff = local.to_local(promise.kickoff)
    if kickoff.date > contract.last_day { fail Problem.promised_after_last_day(promise.id) }

    promised = contract.value(promise.category, kickoff, promise.is_exclusive)
    owing = obligation(promise, delivery, reached)
    prove (owing is :undecided) == promise.is_undecided(schedule, delivery)
    prove (owing is :lapsed) == promise.is_beyond_series_end(delivery)
    prove (owing is :abandoned) == promise.is_abandoned(delivery)
    places.push(Place {
      id: promise.id,
      promised,
      fate: fate_of(contract, local, promise, owing, delivery),
    })
  }

  places
}

fn check_names(schedule: [Promise], delivery: Delivery) {
  claim if succeeds { have_distinct_ids(schedule, delivery.replacements) }
  claim if succeeds {
    every name in delivery.series_abandoned { not delivery.series_ended_after.has(name) }
  }

  promised_ids = schedule.map(promise => promise.id)
  check_distinct(:event, promised_ids)
  check_distinct(:event, delivery.replacements.map(replacement => replacement.id))

  promised = Set.of(promised_ids)
  check_references(:event, delivery.played.map(played => played.id), id => promised.has(id))
  check_references(:event, delivery.canceled, id => promised.has(id))
  for replacement in delivery.replacements {
    if replacement.accepted is :for_one_of(ids) {
      check_references(:event, ids, id => promised.has(id))
    }
  }

  series = Set.of(schedule.filter_map(promise => promise.if_series_reaches?.series))
  check_references(:series, delivery.series_ended_after.keys(), name => series.has(name))
  check_references(:series, delivery.series_abandoned, name => series.has(name))
  for name in delivery.series_abandoned {
    if delivery.series_ended_after.has(name) { fail Problem.ended_and_abandoned(name) }
  }
}

// A replacement with a promise's id is that match, so their records have to agree.
fn check_offered_matches(schedule: [Promise], delivery: Delivery) {
  proved require have_distinct_ids(schedule, delivery.replacements)
  claim succeeds == delivery.offers_matches_as_recorded(schedule)

  promises = Map.of(schedule, promise => (promise.id, promise))
  for event in delivery.replacements {
    promise = promises.get(event.id) else continue
    if event.category != promise.category { fail Problem.replacement_of_other_category(event.id) }

    played = delivery.played.first_where(entry => entry.id == promise.id) else continue
    if event.kickoff != (played.kickoff else promise.kickoff)
        or event.is_exclusive != (played.is_exclusive else promise.is_exclusive) {
      fail Problem.replacement_differs_from_played(event.id)
    }
  }
}

// With no entry in `played` or `canceled`, the promise is the only other record of such a match.
pub fn check_awaited_matches(schedule: [Promise], places: [Place], delivery: Delivery) {
  proved require have_distinct_ids(schedule, delivery.replacements), places.size == schedule.size
  claim succeeds == delivery.offers_awaited_as_promised(schedule, places)

  events = Map.of(delivery.replacements, event => (event.id, event))
  for at, promise in schedule {
    if places[at].fate is not :to_come | :if_needed { continue }

    event = events.get(promise.id) else continue
    if event.kickoff == promise.kickoff and event.is_exclusive == promise.is_exclusive { continue }

    is_listed =
      delivery.played.any(entry => entry.id == promise.id) or delivery.canceled.has(promise.id)
    if not is_listed { fail Problem.replacement_differs_from_promise(promise.id) }
  }
}

fn fate_of(
  contract: Contract,
  local: zone.Zone,
  promise: Promise,
  owing: Obligation,
  delivery: Delivery,
) -> Fate {
  played = delivery.played.first_where(entry => entry.id == promise.id)
    else return fate_if_unplayed(promise, owing, delivery)
  if delivery.canceled.has(promise.id) { fail Problem.played_and_canceled(promise.id) }
  if owing is :lapsed { fail Problem.played_after_series_ended(promise.id) }

  // Its new kickoff is still to come, or it would have been played, and so be owed.
  if owing is :undecided { return :if_needed }

  kickoff = local.to_local(played.kickoff else promise.kickoff)
  if kickoff.date > contract.last_day { return :lost }

  :delivered(
    contract.value(promise.category, kickoff, played.is_exclusive else promise.is_exclusive)
  )
}

fn fate_if_unplayed(promise: Promise, owing: Obligation, delivery: Delivery) -> Fate {
  is_due = promise.kickoff <= delivery.as_of
  match owing {
    :owed => if is_due or delivery.canceled.has(promise.id) { :lost } else { :to_come }
    :abandoned => :lost
    :lapsed => :not_needed

    // Being canceled decides nothing, since a league also cancels the games that it didn't need.
    :undecided => if is_due { fail Problem.series_result_missing(promise.id) } else { :if_needed }
  }
}

type Obligation = owed | abandoned | lapsed | undecided

// `reached` has the conditional games that have been played.
fn obligation(promise: Promise, delivery: Delivery, reached: [SeriesGame]) -> Obligation {
  condition = promise.if_series_reaches else return :owed
  if delivery.series_abandoned.has(condition.series) { return :abandoned }
  if delivery.series_ended_after.get(condition.series) is some(last_game) {
    return if condition.game <= last_game { :owed } else { :lapsed }
  }

  was_needed = has_kicked_off(promise, delivery)
    or reached.any(later => later.series == condition.series and later.game > condition.game)
  if was_needed { :owed } else { :undecided }
}

fn games_reached(schedule: [Promise], delivery: Delivery) -> List<SeriesGame> {
  claim every game: SeriesGame {
    result.has(game) == any promise in schedule {
      promise.if_series_reaches == game and promise.has_been_played(delivery)
    }
  }

  schedule.filter_map(promise => {
    game = try promise.if_series_reaches
    if has_kicked_off(promise, delivery) { game } else { none }
  })
}

fn has_kicked_off(promise: Promise, delivery: Delivery) -> Bool {
  claim result == promise.has_been_played(delivery)

  delivery.played.first_where(entry => entry.id == promise.id) is some(played)
    and (played.kickoff else promise.kickoff) <= delivery.as_of
}
