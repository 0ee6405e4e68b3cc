// A slow model of the rules, which tries every placing. It's written from README.md and NOTES.md,
// and shares no logic with the library. It has its own words too, so that a name from the model is
// never taken for the library's.
//
// A season is in plain numbers. Money is in cents, and weights and percentages are in hundredths.
// Days and minutes are counted from the start of Monday 22 March 2027, six days before London's
// clocks go forward.
import ../problems { Problem }

pub const minutes_per_day = 24 * 60

// How many minutes each zone is ahead of UTC, before and after London's change.
pub table Region | zone_name: Str        | before: Int | after: Int {
  utc            | "UTC"                 | 0           | 0
  london         | "Europe/London"       | 0           | 60
  kolkata        | "Asia/Kolkata"        | 330         | 330
  los_angeles    | "America/Los_Angeles" | -420        | -420
  auckland       | "Pacific/Auckland"    | 780         | 780
}

// A category of match. Classes, bands and series are named by their positions.
pub data Class { weight: Int, is_final: Bool, equals: List<Int> }

// A slot, such as prime time. Monday is day 0.
pub data Band { days: List<Int>, from_hour: Int, hours: Int, percent: Int }

// A match, as it was promised or as it's shown. Its `start` is a minute in UTC.
pub data Game { class: Int, start: Int, is_exclusive: Bool }

// The game that a series has to reach for a match to be owed, and what's on record of a series.
pub data Condition { series: Int, game: Int }
pub type Series = open | ended_after(Int) | abandoned

// A promise, with what the delivery says of it.
pub data Fixture {
  id: Text,
  promised: Game,
  played: Game?,
  is_canceled: Bool,
  condition: Condition?,
}

// A replacement.
pub data Extra { id: Text, game: Game, accepted_for: List<Text> }

// A minimum.
pub data Guarantee { count: Size, classes: List<Int>, bands: List<Int>, is_exclusive: Bool }

// An installment.
pub data Bill { day: Int, cents: Int }

// A notice, with the contract's time to cure.
pub data Served { day: Int, cure_days: Int }

// A whole season: the contract, the schedule and the delivery.
pub data World {
  region: Region,
  classes: List<Class>,
  bands: List<Band>,
  other_percent: Int,
  shared_percent: Int,
  bills: List<Bill>,
  tolerance: Int,
  is_threshold: Bool,
  limit: Int?,
  last_day: Int,
  now: Int,
  received: Int,
  series: List<Series>,
  fixtures: List<Fixture> = [],
  extras: List<Extra> = [],
  guarantees: List<Guarantee> = [],
  notice: Served? = none,
  seconds_past_now: Int = 0,  // fewer than 60, so no kickoff falls among them
}

pub fn World.fee(self) -> Int { @bills.sum(bill => bill.cents) }

fn World.local_minute(self, utc: Int) -> Int {
  utc + if utc < 6 * minutes_per_day + 60 { @region.before } else { @region.after }
}

pub fn World.day_of(self, utc: Int) -> Int { @local_minute(utc).floor_div(minutes_per_day) }

// Whether its series didn't need it.
pub fn World.is_excused(self, one: Fixture) -> Bool {
  one.condition is some(Condition { series, game })
    and @series[series] is :ended_after(length)
    and game > length
}

fn World.is_abandoned(self, one: Fixture) -> Bool {
  one.condition is some(condition) and @series[condition.series] is :abandoned
}

// What the service gets in each fixture's place.
pub type Lineup = List<Game?>

fn World.covers(self, band: Band, game: Game) -> Bool {
  minute = @local_minute(game.start)
  today = @day_of(game.start)
  [today - 1, today].any(day => {
    opens = day * minutes_per_day + band.from_hour * 60
    band.days.has(day.floor_mod(7)) and opens <= minute < opens + band.hours * 60
  })
}

fn World.hour_percent(self, game: Game) -> Int {
  @bands.first_where(band => @covers(band, game))?.percent else @other_percent
}

fn World.is_in_hours(self, band: Band, game: Game) -> Bool {
  @covers(band, game) and @hour_percent(game) >= band.percent
}

pub fn World.worth(self, game: Game) -> Int {
  for_rights = if game.is_exclusive { 10_000 } else { @shared_percent }
  @classes[game.class].weight * @hour_percent(game) * for_rights
}

fn World.is_equal(self, promised: Game, shown: Game) -> Bool {
  promised.class == shown.class or @classes[promised.class].equals.has(shown.class)
}

pub fn World.is_undecided(self, one: Fixture) -> Bool {
  Condition { series, game } = one.condition else return false
  if @series[series] is not :open { return false }

  past = @fixtures.filter(other => other.played is some(shown) and shown.start <= @now)
  not past.has(one)
    and not past.any(
      other => other.condition is some(later) and later.series == series and later.game > game
    )
}

// The first undecided game whose kickoff has come.
pub fn World.overdue(self) -> Text? {
  @fixtures.first_where(
    one => @is_undecided(one) and (one.played else one.promised).start <= @now
  )?.id
}

pub fn World.lineup_before_extras(self) -> Lineup {
  @fixtures.map(one => {
    if @is_undecided(one) { return one.promised }
    if one.played is some(game) {
      return if @day_of(game.start) <= @last_day { game } else { none }
    }

    if one.is_canceled or @is_excused(one) or @is_abandoned(one) or one.promised.start <= @now {
      none
    } else {
      one.promised
    }
  })
}

pub fn World.may_place(self, extra: Extra, at: Int, lineup: Lineup) -> Bool {
  one = @fixtures[at]
  if lineup[at] is not none or @is_excused(one) or not extra.accepted_for.has(one.id) {
    return false
  }

  @is_equal(one.promised, extra.game) or not @classes[one.promised.class].is_final
}

fn World.takes(self, guarantee: Guarantee, promised: Game, shown: Game) -> Bool {
  if guarantee.is_exclusive and not shown.is_exclusive { return false }
  if guarantee.bands.size > 0 and not guarantee.bands.any(at => @is_in_hours(@bands[at], shown)) {
    return false
  }

  if guarantee.classes.is_empty() { return true }

  guarantee.classes.has(promised.class)
    and (guarantee.classes.has(shown.class) or @is_equal(promised, shown))
}

pub fn World.kept(self, guarantee: Guarantee, lineup: Lineup) -> Int {
  var kept = 0
  for at, shown in lineup {
    if shown is some(game) and @takes(guarantee, @fixtures[at].promised, game) { kept += 1 }
  }

  kept
}

pub fn World.owed(self, guarantee: Guarantee) -> Int {
  possible =
    @fixtures.count(one => not @is_excused(one) and @takes(guarantee, one.promised, one.promised))
  min(guarantee.count, possible)
}

pub fn World.lost_worth(self, lineup: Lineup) -> List<Int> {
  List.filled_by(lineup.size, at => {
    if @is_excused(@fixtures[at]) { return 0 }
    max(0, @worth(@fixtures[at].promised) - (lineup[at].map(game => @worth(game)) else 0))
  })
}

// Whether a lineup breaks a guarantee, and how much worth it loses. The least is the best.
pub fn World.score(self, lineup: Lineup) -> (Bool, Int) {
  (@guarantees.any(one => @kept(one, lineup) < @owed(one)), @lost_worth(lineup).sum())
}

// The best score of every way to place the extras from `next` on.
fn World.best_score(self, edit lineup: Lineup, next: Int) -> (Bool, Int) {
  extra = @extras.get(next) else return @score(lineup)
  var best = @best_score(edit lineup, next + 1)
  for at in 0..lineup.size {
    if not @may_place(extra, at, lineup) { continue }

    lineup[at] = extra.game
    best = min(best, @best_score(edit lineup, next + 1))
    lineup[at] = none
  }

  best
}

pub fn World.best_possible(self) -> (Bool, Int) {
  var lineup = @lineup_before_extras()
  @best_score(edit lineup, 0)
}

pub fn World.whole_worth(self) -> Int { @fixtures.sum(one => @worth(one.promised)) }

pub fn World.cents(self, part: Int, whole: Int) -> Int {
  Int((2 * i128(@fee()) * part + whole) / (2 * i128(whole)))
}

pub fn World.rebate(self, loss: Int) -> Int {
  tolerated = @cents(@tolerance, 10_000)
  if loss <= tolerated { 0 } else if @is_threshold { loss } else { loss - tolerated }
}

pub fn World.is_over_limit(self, loss: Int) -> Bool {
  @limit is some(limit) and loss > @cents(limit, 10_000)
}

// Rounds each share down, and hands the odd cents to the largest remainders, earliest first.
pub fn shares(cents: Int, weights: [Int]) -> List<Int> {
  whole = weights.sum()
  if whole == 0 { return copy weights }

  var parts = weights.map(weight => Int(i128(cents) * weight / whole))
  by_remainder =
    List.filled_by(weights.size, at => at).sorted_by(at => -(i128(cents) * weights[at] % whole))
  for at in by_remainder[..cents - parts.sum()] { parts[at] += 1 }
  parts
}

pub fn World.scheduled(self, guarantee: Guarantee) -> Int {
  @fixtures.count(one => @takes(guarantee, one.promised, one.promised))
}

pub fn World.last_minute_of(self, day: Int) -> Int {
  var minute = (day + 2) * minutes_per_day
  while @day_of(minute) > day { minute -= 1 }
  minute
}

// Every reason to refuse the fixtures that are offered as extras.
pub fn World.offer_problems(self) -> List<Problem> {
  lineup = @lineup_before_extras()
  var found = List<Problem>()
  for extra in @extras {
    own = @fixtures.find_where(one => one.id == extra.id) else continue
    if extra.game.class != @fixtures[own].promised.class {
      found.push(:replacement_of_other_category(extra.id))
    } else if @fixtures[own].played is some(game) and game != extra.game {
      found.push(:replacement_differs_from_played(extra.id))
    } else if lineup[own] is not none
        and @fixtures[own].played is none
        and not @fixtures[own].is_canceled
        and extra.game != @fixtures[own].promised {
      found.push(:replacement_differs_from_promise(extra.id))
    } else if lineup[own] is not none
        and List.filled_by(lineup.size, at => @may_place(extra, at, lineup)).has(true) {
      found.push(:counted_in_two_places(extra.id))
    }
  }

  found
}
