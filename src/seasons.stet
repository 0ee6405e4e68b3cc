// The records of what was promised and what was delivered. seasons/series.stet says when a
// conditional game is owed, and seasons/places.stet what became of each promise.
part seasons/places, seasons/series

import json { Json }
import time
import zone
import ./amounts { Money }
import ./contracts { Airing, Contract, Points }
import ./problems { Problem }

pub type GameNumber = Int where it >= 1, "must be at least 1"
pub data SeriesGame { series: Text, game: GameNumber }

// One match of the promised schedule.
pub data Promise is Json {
  id: Text,
  category: Text,
  kickoff: Moment,
  is_exclusive: Bool = true,
  if_series_reaches: SeriesGame? = none,
}

// A promised match that was delivered, or has a new date. What's left out is as promised.
pub data Played { id: Text, kickoff: Moment? = none, is_exclusive: Bool? = none }

// Which promises the service agreed that a replacement may stand in for. It fills at most one.
pub type Acceptance = no | for_any | for_one_of(List<Text>)

// An event that's offered in place of a match that was lost. With a promise's id, it's that match.
pub data Replacement {
  id: Text,
  category: Text,
  kickoff: Moment,
  is_exclusive: Bool = true,
  accepted: Acceptance,
}

pub spec fn Replacement.is_valued_as(
  self,
  airing: Airing,
  contract: Contract,
  local: zone.Zone,
) -> Bool {
  airing.describes(contract, @category, local.to_local(@kickoff), @is_exclusive)
}

pub data Delivery is Json {
  as_of: Moment,
  played: List<Played>,
  canceled: List<Text> = [],
  replacements: List<Replacement> = [],
  series_ended_after: Map<Text, GameNumber> = Map(),
  series_abandoned: List<Text> = [],  // the series that will never be finished
  rebate_received: Money = 0,  // already refunded, or taken off installments that are now past
  notice_served: time.Date? = none,  // the day on which the service gave notice to terminate
}

pub spec fn have_distinct_ids(schedule: [Promise], events: [Replacement]) -> Bool {
  (every j in 0..schedule.size {
    every i in 0..j { schedule[i].id != schedule[j].id }
  })
    and (every j in 0..events.size {
      every i in 0..j { events[i].id != events[j].id }
    })
}

// No id is used twice in its list, and no series is listed as both ended and abandoned.
pub spec fn have_consistent_names(schedule: [Promise], delivery: Delivery) -> Bool {
  have_distinct_ids(schedule, delivery.replacements)
    and every name in delivery.series_abandoned { not delivery.series_ended_after.has(name) }
}

// A replacement with a promise's id has its category, and agrees with any entry in `played`.
pub spec fn Delivery.offers_matches_as_recorded(self, schedule: [Promise]) -> Bool {
  opaque

  every event in @replacements {
    every promise in schedule {
      if event.id == promise.id {
        event.category == promise.category
          and if @played.first_where(one => one.id == promise.id) is some(entry) {
            event.kickoff == promise.latest_kickoff(self)
              and event.is_exclusive == (entry.is_exclusive else promise.is_exclusive)
          }
      }
    }
  }
}

// A match that's still awaited, and has no entry in `played` or `canceled`, is taken to be as
// promised. So any replacement with its id has to say the same.
pub spec fn Delivery.offers_awaited_as_promised(
  self,
  schedule: [Promise],
  places: [Place],
) -> Bool {
  places.size == schedule.size and every at, promise in schedule {
    if places[at].fate is :to_come | :if_needed
        and not @played.any(entry => entry.id == promise.id)
        and not @canceled.has(promise.id) {
      every event in @replacements {
        if event.id == promise.id {
          event.kickoff == promise.kickoff and event.is_exclusive == promise.is_exclusive
        }
      }
    }
  }
}

// Its new kickoff, if it has one.
pub spec fn Promise.latest_kickoff(self, delivery: Delivery) -> Moment {
  entry = delivery.played.first_where(one => one.id == @id) else return @kickoff
  entry.kickoff else @kickoff
}

// A match's entry in `played`, with what it leaves out taken from the promise.
pub data Showing { kickoff: Moment, is_exclusive: Bool }

// Returns none if the match isn't listed in `played`.
pub fn as_played(promise: Promise, delivery: Delivery) -> Showing? {
  entry = try delivery.played.first_where(one => one.id == promise.id)
  Showing {
    kickoff: entry.kickoff else promise.kickoff,
    is_exclusive: entry.is_exclusive else promise.is_exclusive,
  }
}

pub fn Promise.kicks_off_after(self, moment: Moment, delivery: Delivery) -> Bool {
  claim result == (@latest_kickoff(delivery) > moment)

  (as_played(self, delivery)?.kickoff else @kickoff) > moment
}

// Every match that's known to be owed was played, and wasn't moved or shared.
pub spec fn Delivery.is_as_promised(self, schedule: [Promise]) -> Bool {
  every promise in schedule {
    promise.is_beyond_series_end(self)
      or promise.is_undecided(schedule, self)
      or (@played.first_where(one => one.id == promise.id) is some(entry)
        and entry.kickoff is none
        and entry.is_exclusive is none)
  }
}
