// When a game that depends on its series' length is owed.
part of seasons

pub spec fn Promise.is_beyond_series_end(self, delivery: Delivery) -> Bool {
  @if_series_reaches is some(condition)
    and delivery.series_ended_after.get(condition.series) is some(last_game)
    and last_game < condition.game
}

pub spec fn Promise.is_abandoned(self, delivery: Delivery) -> Bool {
  @if_series_reaches is some(condition) and delivery.series_abandoned.has(condition.series)
}

// A match that's listed as played may only have been announced.
spec fn Promise.has_been_played(self, delivery: Delivery) -> Bool {
  delivery.played.any(entry => entry.id == @id) and @latest_kickoff(delivery) <= delivery.as_of
}

// Whether this is a conditional game, and the records don't yet say whether it's owed.
pub spec fn Promise.is_undecided(self, schedule: [Promise], delivery: Delivery) -> Bool {
  opaque

  @if_series_reaches is some(condition)
    and not delivery.series_ended_after.has(condition.series)
    and not @is_abandoned(delivery)
    and not @has_been_played(delivery)
    and not any other in schedule {
      other.if_series_reaches is some(later)
        and later.series == condition.series
        and later.game > condition.game
        and other.has_been_played(delivery)
    }
}

type Obligation = owed | abandoned | lapsed | undecided

// `reached` has the conditional games that have been played.
fn obligation(promise: Promise, delivery: Delivery, reached: [SeriesGame]) -> Obligation {
  condition = promise.if_series_reaches else return :owed
  if delivery.series_abandoned.has(condition.series) { return :abandoned }
  if delivery.series_ended_after.get(condition.series) is some(last_game) {
    return if condition.game <= last_game { :owed } else { :lapsed }
  }

  was_needed = has_kicked_off(promise, delivery)
    or reached.any(later => later.series == condition.series and later.game > condition.game)
  if was_needed { :owed } else { :undecided }
}

fn games_reached(schedule: [Promise], delivery: Delivery) -> List<SeriesGame> {
  claim every game: SeriesGame {
    result.has(game) == any promise in schedule {
      promise.if_series_reaches == game and promise.has_been_played(delivery)
    }
  }

  schedule.filter_map(promise => {
    game = try promise.if_series_reaches
    if has_kicked_off(promise, delivery) { game } else { none }
  })
}

fn has_kicked_off(promise: Promise, delivery: Delivery) -> Bool {
  claim result == promise.has_been_played(delivery)

  as_played(promise, delivery) is some(played) and played.kickoff <= delivery.as_of
}
