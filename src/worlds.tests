// Small random seasons, in plain numbers that owe nothing to the library, and their translation
// into its input. Money is in cents, and weights and percentages are in hundredths. Days and
// minutes are counted from the start of Monday 22 March 2027, six days before London's clocks go
// forward.
import random
import time
import ./amounts { Amount, Percentage }
import ./contracts { Category, Contract, Minimum, Number }
import ./payments { Installment }
import ./samples { Season }
import ./seasons { Acceptance, Delivery, Played, Promise, Replacement, SeriesGame }
import ./slots { Slot, Weekday }

pub const minutes_per_day = 24 * 60

// How many minutes each zone is ahead of UTC, before and after London's change.
pub table Region | zone_name: Str        | before: Int | after: Int {
  utc            | "UTC"                 | 0           | 0
  london         | "Europe/London"       | 0           | 60
  kolkata        | "Asia/Kolkata"        | 330         | 330
  los_angeles    | "America/Los_Angeles" | -420        | -420
  auckland       | "Pacific/Auckland"    | 780         | 780
}

// Classes, bands and series are named by their positions. A `start` is a minute in UTC.
pub data Class { weight: Int, is_final: Bool, equals: List<Int> }
pub data Band { days: List<Int>, from_hour: Int, hours: Int, percent: Int }
pub data Game { class: Int, start: Int, is_exclusive: Bool }
pub data Condition { series: Int, game: Int }
pub type Series = open | ended_after(Int) | abandoned

pub data Fixture {
  id: Text,
  promised: Game,
  played: Game?,
  is_canceled: Bool,
  condition: Condition?,
}

pub data Extra { id: Text, game: Game, accepted_for: List<Text> }
pub data Guarantee { count: Size, classes: List<Int>, bands: List<Int>, is_exclusive: Bool }
pub data Bill { day: Int, cents: Int }
pub data Served { day: Int, cure_days: Int }

pub data World {
  region: Region,
  classes: List<Class>,
  bands: List<Band>,
  other_percent: Int,
  shared_percent: Int,
  bills: List<Bill>,
  tolerance: Int,
  is_threshold: Bool,
  limit: Int?,
  last_day: Int,
  now: Int,
  received: Int,
  series: List<Series>,
  fixtures: List<Fixture> = [],
  extras: List<Extra> = [],
  guarantees: List<Guarantee> = [],
  notice: Served? = none,
  seconds_past_now: Int = 0,  // fewer than 60, so no kickoff falls among them
}

pub fn World.fee(self) -> Int { @bills.sum(bill => bill.cents) }

pub fn World.local_minute(self, utc: Int) -> Int {
  utc + if utc < 6 * minutes_per_day + 60 { @region.before } else { @region.after }
}

pub fn World.day_of(self, utc: Int) -> Int { @local_minute(utc).floor_div(minutes_per_day) }

pub fn World.is_excused(self, one: Fixture) -> Bool {
  one.condition is some(Condition { series, game })
    and @series[series] is :ended_after(length)
    and game > length
}

pub fn World.is_abandoned(self, one: Fixture) -> Bool {
  one.condition is some(condition) and @series[condition.series] is :abandoned
}

// Each of the numbers below `size` is kept with a chance of `percent`.
pub fn some_of(edit rng: random.Rng, size: Size, percent: Int) -> List<Int> {
  List.filled_by(size, at => at).filter(_ => rng.below(100) < percent)
}

fn random_percent(edit rng: random.Rng) -> Int {
  [10_000, 8_000, 5_000, 2_500, rng.below(10_001), rng.below(2) * 10_000][rng.below(6)]
}

// Whole hours often fall on the edge of a band or a day, or on the moment of the valuation.
fn random_start(edit rng: random.Rng, days: Size) -> Int { 60 * rng.below(24 * days) }

pub fn random_game(edit rng: random.Rng, world: World) -> Game {
  Game {
    class: rng.below(world.classes.size),
    start: random_start(edit rng, 8),
    is_exclusive: rng.below(3) > 0,
  }
}

pub fn random_band(edit rng: random.Rng) -> Band {
  Band {
    days: some_of(edit rng, 7, 80),
    from_hour: rng.below(24),
    hours: 1 + rng.below(24),
    percent: random_percent(edit rng),
  }
}

// A contract with no minimums and no matches yet.
pub fn random_terms(edit rng: random.Rng) -> World {
  largest_bill = [10, 100_000, 1_000_000_000_000][rng.below(3)]
  world = World {
    region: Region.all[rng.below(5)],
    classes: List.filled_by(4, _ => Class {
      weight: [100, 300, 500, rng.below(1000)][rng.below(4)],
      is_final: rng.below(3) == 0,
      equals: some_of(edit rng, 4, 25),
    }),
    bands: List.filled_by(rng.below(4), _ => random_band(edit rng)),
    other_percent: random_percent(edit rng),
    shared_percent: random_percent(edit rng),
    bills: List.filled_by(1 + rng.below(4), _ => Bill {
      day: rng.below(16),
      cents: rng.below(largest_bill),
    }),
    tolerance: rng.below(3) * rng.below(2_500),
    is_threshold: rng.below(2) == 0,
    limit: if rng.below(3) > 0 { rng.below(10_001) } else { none },
    last_day: 8,
    now: if rng.below(2) == 0 { random_start(edit rng, 9) } else { 10 * minutes_per_day },
    received: rng.below(2) * rng.below(largest_bill),
    series: List<Series>.filled_by(2, _ => match rng.below(5) {
      0 | 1 => :open
      2 | 3 => :ended_after(1 + rng.below(3))
      else => :abandoned
    }),
  }

  World { ..world, received: min(world.received, world.fee()) }  // Any more is refused.
}

fn random_fixture(
  edit rng: random.Rng,
  world: World,
  id: Str,
  conditional_percent: Int,
) -> Fixture {
  promised = random_game(edit rng, world)
  condition = Condition { series: rng.below(2), game: 1 + rng.below(4) }
  var one = Fixture {
    id,
    promised,
    played: none,
    is_canceled: false,
    condition: if rng.below(100) < conditional_percent { condition } else { none },
  }

  if rng.below(3) == 0 and not world.is_excused(one) {
    one.played = Game {
      class: promised.class,
      start: [promised.start, world.now, random_start(edit rng, 12)][rng.below(3)],
      is_exclusive: rng.below(3) > 0,
    }
  } else {
    one.is_canceled = rng.below(2) == 0
  }

  one
}

// The model adds the minimums, since it takes the rules to say what a schedule can meet.
pub fn random_season(edit rng: random.Rng, conditional_percent: Int) -> World {
  var world = random_terms(edit rng)
  world.fixtures = List.filled_by(
    1 + rng.below(6),
    n => random_fixture(edit rng, world, "m{n}", conditional_percent),
  )
  for n in 0..rng.below(6) {
    accepted_for = world.fixtures.map(one => one.id).filter(_ => rng.below(4) > 0)
    world.extras.push(Extra { id: "x{n}", game: random_game(edit rng, world), accepted_for })
  }

  world
}

// Four matches are canceled, and seven extras compete for them. Some have the largest weights.
pub fn canceled_season(edit rng: random.Rng) -> World {
  var world = random_terms(edit rng)
  if rng.below(4) == 0 {
    for edit class in world.classes { class.weight *= 10_000_000 }
  }

  world.fixtures = List.filled_by(4, n => Fixture {
    id: "m{n}",
    promised: Game { ..random_game(edit rng, world), is_exclusive: true },
    played: none,
    is_canceled: true,
    condition: none,
  })

  accepted_for = world.fixtures.map(one => one.id)
  world.extras =
    List.filled_by(7, n => Extra { id: "x{n}", game: random_game(edit rng, world), accepted_for })
  world
}

fn at_minute(minute: Int) -> Moment { samples.moment("2027-03-22T00:00:00Z") + 1m * minute }
fn o_clock(hour: Int) -> time.TimeOfDay { samples.clock("{(hour % 24).zero_pad(2)}:00") }
pub fn on_day(day: Int) -> time.Date { time.date(at_minute(day * minutes_per_day)) }

pub fn World.season(self) -> Season {
  Season { contract: @contract(), schedule: @schedule(), delivery: @delivery() }
}

fn World.contract(self) -> Contract {
  tolerance = Percentage.units(@tolerance)
  Contract {
    fee: Amount.units(@fee()),
    installments: @bills.map(bill => Installment {
      due: on_day(bill.day),
      amount: Amount.units(bill.cents),
    }),
    categories: Map.of_pairs(
      List.filled_by(@classes.size, at => ("c{at}", @classes[at].category()))
    ),
    last_day: on_day(@last_day),
    time_zone: @region.zone_name,
    slots: List.filled_by(@bands.size, at => @bands[at].slot("b{at}")),
    other_hours_percent: Percentage.units(@other_percent),
    non_exclusive_percent: Percentage.units(@shared_percent),
    tolerance: if @is_threshold { :threshold(tolerance) } else { :deductible(tolerance) },
    minimums: List.filled_by(@guarantees.size, at => @guarantees[at].minimum("g{at}")),
    terminate_above_percent: @limit.map(limit => Percentage.units(limit)),
    cure_days: @notice?.cure_days else 0,
  }
}

fn Class.category(self) -> Category {
  Category {
    weight: Number.units(@weight),
    is_final: @is_final,
    equals: @equals.map(at => "c{at}"),
  }
}

pub fn Band.slot(self, name: Str) -> Slot {
  Slot {
    name,
    days: @days.map(day => Weekday.all[day]),
    from: o_clock(@from_hour),
    until: o_clock(@from_hour + @hours),
    percent: Percentage.units(@percent),
  }
}

fn Guarantee.minimum(self, name: Str) -> Minimum {
  Minimum {
    name,
    count: @count,
    categories: @classes.map(at => "c{at}"),
    slots: @bands.map(at => "b{at}"),
    exclusive_only: @is_exclusive,
  }
}

fn World.schedule(self) -> List<Promise> {
  @fixtures.map(one => Promise {
    id: one.id,
    category: "c{one.promised.class}",
    kickoff: at_minute(one.promised.start),
    is_exclusive: one.promised.is_exclusive,
    if_series_reaches: one.condition.map(needs => SeriesGame {
      series: "s{needs.series}",
      game: needs.game,
    }),
  })
}

fn World.delivery(self) -> Delivery {
  var delivery = Delivery {
    as_of: at_minute(@now) + 1s * @seconds_past_now,
    played: [],
    rebate_received: Amount.units(@received),
    notice_served: @notice.map(served => on_day(served.day)),
  }

  for one in @fixtures {
    if one.is_canceled { delivery.canceled.push(one.id) }
    if one.condition is some(Condition { series, .. }) {
      match @series[series] {
        :open => {}
        :ended_after(length) => delivery.series_ended_after["s{series}"] = length
        :abandoned => delivery.series_abandoned.push_unique("s{series}")
      }
    }

    if one.played is some(Game { start, is_exclusive, .. }) {
      var entry = Played { id: one.id }
      if start != one.promised.start { entry.kickoff = at_minute(start) }
      if is_exclusive != one.promised.is_exclusive { entry.is_exclusive = is_exclusive }
      delivery.played.push(entry)
    }
  }

  for extra in @extras {
    var accepted = Acceptance.for_one_of(extra.accepted_for)
    if extra.accepted_for.is_empty() { accepted = :no }
    if extra.accepted_for.size == @fixtures.size { accepted = :for_any }
    delivery.replacements.push(Replacement {
      id: extra.id,
      category: "c{extra.game.class}",
      kickoff: at_minute(extra.game.start),
      is_exclusive: extra.game.is_exclusive,
      accepted,
    })
  }

  delivery
}
