// Draws small random seasons for the model.
import random
import ../samples { Season }
import ./inputs { season_of }
import ./rules {
  Band, Bill, Class, Condition, Extra, Fixture, Game, Guarantee, Region, Series, Served, World,
  minutes_per_day,
}

// The parts of a season

// Each of the numbers below `size` is kept with a chance of `percent`.
fn some_of(edit rng: random.Rng, size: Size, percent: Int) -> List<Int> {
  List.filled_by(size, at => at).filter(_ => rng.below(100) < percent)
}

fn random_percent(edit rng: random.Rng) -> Int {
  [10_000, 8_000, 5_000, 2_500, rng.below(10_001), rng.below(2) * 10_000][rng.below(6)]
}

// Whole hours often fall on the edge of a band or a day, or on the moment of the valuation.
fn random_start(edit rng: random.Rng, days: Size) -> Int { 60 * rng.below(24 * days) }

fn random_game(edit rng: random.Rng, world: World) -> Game {
  Game {
    class: rng.below(world.classes.size),
    start: random_start(edit rng, 8),
    is_exclusive: rng.below(3) > 0,
  }
}

pub fn random_band(edit rng: random.Rng) -> Band {
  Band {
    days: some_of(edit rng, 7, 80),
    from_hour: rng.below(24),
    hours: 1 + rng.below(24),
    percent: random_percent(edit rng),
  }
}

// A contract with no minimums and no matches yet.
fn random_terms(edit rng: random.Rng) -> World {
  largest_bill = [10, 100_000, 1_000_000_000_000][rng.below(3)]
  world = World {
    region: Region.all[rng.below(5)],
    classes: List.filled_by(4, _ => Class {
      weight: [100, 300, 500, rng.below(1000)][rng.below(4)],
      is_final: rng.below(3) == 0,
      equals: some_of(edit rng, 4, 25),
    }),
    bands: List.filled_by(rng.below(4), _ => random_band(edit rng)),
    other_percent: random_percent(edit rng),
    shared_percent: random_percent(edit rng),
    bills: List.filled_by(1 + rng.below(4), _ => Bill {
      day: rng.below(16),
      cents: rng.below(largest_bill),
    }),
    tolerance: rng.below(3) * rng.below(2_500),
    is_threshold: rng.below(2) == 0,
    limit: if rng.below(3) > 0 { rng.below(10_001) } else { none },
    last_day: 8,
    now: if rng.below(2) == 0 { random_start(edit rng, 9) } else { 10 * minutes_per_day },
    received: rng.below(2) * rng.below(largest_bill),
    series: List<Series>.filled_by(2, _ => match rng.below(5) {
      0 | 1 => :open
      2 | 3 => :ended_after(1 + rng.below(3))
      else => :abandoned
    }),
  }

  World { ..world, received: min(world.received, world.fee()) }  // Any more is refused.
}

fn random_fixture(
  edit rng: random.Rng,
  world: World,
  id: Str,
  conditional_percent: Int,
) -> Fixture {
  promised = random_game(edit rng, world)
  condition = Condition { series: rng.below(2), game: 1 + rng.below(4) }
  var one = Fixture {
    id,
    promised,
    played: none,
    is_canceled: false,
    condition: if rng.below(100) < conditional_percent { condition } else { none },
  }

  if rng.below(3) == 0 and not world.is_excused(one) {
    one.played = Game {
      class: promised.class,
      start: [promised.start, world.now, random_start(edit rng, 12)][rng.below(3)],
      is_exclusive: rng.below(3) > 0,
    }
  } else {
    one.is_canceled = rng.below(2) == 0
  }

  one
}

// Whole seasons

// A season with no minimums yet.
fn random_season(edit rng: random.Rng, conditional_percent: Int) -> World {
  var world = random_terms(edit rng)
  world.fixtures = List.filled_by(
    1 + rng.below(6),
    n => random_fixture(edit rng, world, "m{n}", conditional_percent),
  )
  for n in 0..rng.below(6) {
    accepted_for = world.fixtures.map(one => one.id).filter(_ => rng.below(4) > 0)
    world.extras.push(Extra { id: "x{n}", game: random_game(edit rng, world), accepted_for })
  }

  world
}

// Four matches are canceled, and seven extras compete for them. Some have the largest weights.
fn canceled_season(edit rng: random.Rng) -> World {
  var world = random_terms(edit rng)
  if rng.below(4) == 0 {
    for edit class in world.classes { class.weight *= 10_000_000 }
  }

  world.fixtures = List.filled_by(4, n => Fixture {
    id: "m{n}",
    promised: Game { ..random_game(edit rng, world), is_exclusive: true },
    played: none,
    is_canceled: true,
    condition: none,
  })

  accepted_for = world.fixtures.map(one => one.id)
  world.extras =
    List.filled_by(7, n => Extra { id: "x{n}", game: random_game(edit rng, world), accepted_for })
  world
}

fn World.random_guarantee(self, edit rng: random.Rng) -> Guarantee {
  Guarantee {
    count: 0,
    classes: if rng.below(2) == 0 { some_of(edit rng, @classes.size, 60) } else { [] },
    bands: some_of(edit rng, @bands.size, 40),
    is_exclusive: rng.below(2) == 0,
  }
}

// A season with minimums that its schedule meets. One of its games may be overdue.
pub fn any_world(edit rng: random.Rng, conditional_percent: Int) -> World {
  var world = random_season(edit rng, conditional_percent)
  if world.whole_worth() == 0 { return any_world(edit rng, conditional_percent) }

  for _ in 0..rng.below(4) {
    guarantee = world.random_guarantee(edit rng)
    world.guarantees.push(Guarantee {
      ..guarantee,
      count: rng.below(1 + world.scheduled(guarantee)),
    })
  }

  world
}

// The same, with no game overdue.
pub fn random_world(edit rng: random.Rng) -> World {
  loop {
    world = any_world(edit rng, 25)
    if world.overdue() is none { return world }
  }
}

// Draws a season whose minimums ask for about all that one arbitrary placing gives, and change the
// loss or are out of reach. The library picks those out, since the model is too slow to.
pub fn contested_world(edit rng: random.Rng) -> World {
  loop {
    var world = canceled_season(edit rng)
    if world.whole_worth() == 0 { continue }

    unbound_loss = season_of(world).statement_if_settled(0)?.loss
    var lineup = world.lineup_before_extras()
    for at in 0..lineup.size {
      if world.may_place(world.extras[at], at, lineup) { lineup[at] = world.extras[at].game }
    }

    for _ in 0..6 {
      guarantee = world.random_guarantee(edit rng)
      count = world.kept(guarantee, lineup) + Int(rng.below(50) == 0)
      world.guarantees.push(Guarantee {
        ..guarantee,
        count: min(count, world.scheduled(guarantee)),
      })
    }

    hurried = season_of(world).statement_if_settled(0) else return world
    if hurried.loss != unbound_loss or hurried.termination.minimums.any(one => one.is_missed()) {
      return world
    }
  }
}

// Draws one that the search can't finish with no effort.
pub fn hard_world(edit rng: random.Rng) -> World {
  loop {
    world = contested_world(edit rng)
    if season_of(world).statement_if_settled(0)?.is_placing_optimal != true { return world }
  }
}

// Changes to a season

// The same season, with every list in another order. The slots and the installments stay as they
// are, since their order has a meaning.
pub fn shuffled(original: World, edit rng: random.Rng) -> Season {
  var world = copy original
  rng.shuffle(edit world.fixtures)
  rng.shuffle(edit world.extras)
  for edit extra in world.extras { rng.shuffle(edit extra.accepted_for) }
  for edit class in world.classes { rng.shuffle(edit class.equals) }
  for edit band in world.bands { rng.shuffle(edit band.days) }
  for edit guarantee in world.guarantees {
    rng.shuffle(edit guarantee.classes)
    rng.shuffle(edit guarantee.bands)
  }

  var season = season_of(world), categories = season.contract.categories.entry_list()
  rng.shuffle(edit season.contract.minimums)
  rng.shuffle(edit categories)
  season.contract.categories = Map.of(categories, entry => (entry.key, entry.value))
  season
}

// An extra that's accepted for none of the places, or only for those that it can't fill.
pub fn idle_extra(world: World, edit rng: random.Rng, id: Str) -> Extra {
  lineup = world.lineup_before_extras()
  keen = Extra {
    id,
    game: random_game(edit rng, world),
    accepted_for: world.fixtures.map(one => one.id),
  }

  closed =
    some_of(edit rng, world.fixtures.size, 70).filter(at => not world.may_place(keen, at, lineup))
  Extra { ..keen, accepted_for: closed.map(at => world.fixtures[at].id) }
}

// The same season, in which some of the extras are fixtures, under the fixtures' ids. Their records
// nearly always agree.
pub fn with_fixtures_offered(original: World, edit rng: random.Rng) -> World {
  var world = copy original, fixtures = copy original.fixtures
  rng.shuffle(edit fixtures)
  for edit extra in world.extras {
    if rng.below(3) == 0 { continue }

    one = fixtures.pop() else break
    moved = Game { ..extra.game, class: one.promised.class }
    agreed = one.played else [one.promised, moved][rng.below(2)]
    extra.id = one.id
    extra.game = match rng.below(30) {
      0 => Game { ..agreed, class: extra.game.class }
      1 => Game { ..agreed, start: extra.game.start }
      2 => Game { ..agreed, is_exclusive: extra.game.is_exclusive }
      else => agreed
    }
  }

  world
}

// A notice that was served on the day of the valuation.
pub fn served_today(world: World, edit rng: random.Rng) -> Served {
  Served { day: world.day_of(world.now), cure_days: rng.below(4) }
}
