// Compares `revalue` with a slow model that tries every placing. The model shares no logic with the
// library, and has the terms of `samples.contract` written out again.
import random
import ./contracts { Contract, Minimum }
import ./rebates { revalue }
import ./samples { may_day }
import ./seasons { Acceptance, Delivery, Played, Promise, Replacement, SeriesGame }

table Class | weight: Int {
  regular   | 1
  derby     | 3
  final     | 5
  super_cup | 4
  gala      | 9
}

table Hour | at: Str | percent: Int {
  prime    | "20:00" | 100
  day      | "15:00" | 80
  night    | "03:00" | 25
}

data Game { class: Class, hour: Hour, is_exclusive: Bool }
data Fixture { id: Text, promised: Game, shown: Game?, is_excused: Bool }
data Extra { id: Text, game: Game, accepted_for: List<Text> }
data Guarantee { count: Size, class: Class?, in_prime: Bool, is_exclusive: Bool }

data World {
  fixtures: List<Fixture> = [],
  extras: List<Extra> = [],
  guarantees: List<Guarantee> = [],
}

fn Game.worth(self) -> Int {
  @class.weight * @hour.percent * if @is_exclusive { 2 } else { 1 }
}

fn is_equal(promised: Class, shown: Class) -> Bool {
  promised == shown or (promised, shown) is (:final, :super_cup) | (:super_cup, :gala)
}

fn Guarantee.takes(self, promised: Game, shown: Game) -> Bool {
  if @class is some(class) and (promised.class != class or not is_equal(class, shown.class)) {
    return false
  }

  (shown.hour is :prime or not @in_prime) and (shown.is_exclusive or not @is_exclusive)
}

fn World.keeps_guarantees(self) -> Bool {
  @guarantees.all(guarantee => {
    kept = @fixtures.count(one => one.shown is some(game) and guarantee.takes(one.promised, game))
    owed =
      @fixtures.count(one => not one.is_excused and guarantee.takes(one.promised, one.promised))
    kept >= guarantee.count or kept >= owed
  })
}

fn World.lost_cents(self) -> Int {
  whole = @fixtures.sum(one => one.promised.worth())
  lost = @fixtures
    .filter(one => not one.is_excused)
    .sum(one => max(0, one.promised.worth() - (one.shown?.worth() else 0)))
  (200_000 * lost + whole) / (2 * whole)
}

// Of every way to place the extras from `next` on, the best: whether it breaks a guarantee, and its
// loss.
fn World.best_outcome(self, next: Int) -> (Bool, Int) {
  extra = @extras.get(next) else return (not @keeps_guarantees(), @lost_cents())
  var best = @best_outcome(next + 1)
  for at, one in @fixtures {
    if one.shown is not none or one.is_excused or not extra.accepted_for.has(one.id) { continue }
    if one.promised.class is :final | :super_cup
        and not is_equal(one.promised.class, extra.game.class) {
      continue
    }

    var placed = copy self
    placed.fixtures[at].shown = extra.game
    best = min(best, placed.best_outcome(next + 1))
  }

  best
}

fn random_game(edit rng: random.Rng) -> Game {
  Game {
    class: Class.all[rng.below(5)],
    hour: Hour.all[rng.below(4) % 3],
    is_exclusive: rng.below(3) > 0,
  }
}

fn random_world(edit rng: random.Rng) -> World {
  var world = World {}
  for n in 0..=rng.below(6) {
    promised = random_game(edit rng)
    moved = Game { ..random_game(edit rng), class: promised.class }
    fate = rng.below(7)
    shown: Game? = if fate == 0 { promised } else if fate == 1 { moved } else { none }
    world.fixtures.push(Fixture { id: "m{n}", promised, shown, is_excused: fate == 2 })
  }

  for n in 0..rng.below(6) {
    accepted_for = world.fixtures.map(one => one.id).filter(_ => rng.below(4) > 0)
    world.extras.push(Extra { id: "x{n}", game: random_game(edit rng), accepted_for })
  }

  for _ in 0..rng.below(4) {
    class: Class? = if rng.below(3) == 0 { world.fixtures[0].promised.class } else { none }
    var guarantee = Guarantee {
      count: 0,
      class,
      in_prime: rng.below(2) == 0,
      is_exclusive: rng.below(2) == 0,
    }

    guarantee.count =
      rng.below(1 + world.fixtures.count(one => guarantee.takes(one.promised, one.promised)))
    world.guarantees.push(guarantee)
  }

  world
}

fn World.contract(self) -> Contract {
  var contract = Contract { ..samples.contract(), terminate_above_percent: 60 }
  for n, guarantee in @guarantees {
    contract.minimums.push(Minimum {
      name: "g{n}",
      count: guarantee.count,
      categories: if guarantee.class is some(class) { [class.name] } else { [] },
      slots: if guarantee.in_prime { ["prime"] } else { [] },
      exclusive_only: guarantee.is_exclusive,
    })
  }

  contract
}

fn World.schedule(self) -> List<Promise> {
  @fixtures.map(one => Promise {
    id: one.id,
    category: one.promised.class.name,
    kickoff: may_day(one.promised.hour.at),
    is_exclusive: one.promised.is_exclusive,
    if_series_reaches: if one.is_excused { SeriesGame { series: "s", game: 5 } } else { none },
  })
}

fn World.delivery(self) -> Delivery {
  var delivery = samples.played([])
  for one in @fixtures {
    if one.is_excused { delivery.series_ended_after["s"] = 4 }
    if one.shown is some(Game { hour, is_exclusive, .. }) {
      delivery.played.push(Played { id: one.id, kickoff: may_day(hour.at), is_exclusive })
    }
  }

  for extra in @extras {
    Game { class, hour, is_exclusive } = extra.game
    accepted: Acceptance = if extra.accepted_for.size == @fixtures.size {
      :for_any
    } else {
      :for_one_of(extra.accepted_for)
    }

    delivery.replacements.push(Replacement {
      id: extra.id,
      category: class.name,
      kickoff: may_day(hour.at),
      is_exclusive,
      accepted,
    })
  }

  delivery
}

test "the rebate and the verdict match the model's" (seed: u64) {
  var rng = random.new(seed)
  for _ in 0..20 {
    world = random_world(edit rng)
    (breaks_guarantee, cents) = world.best_outcome(0)
    statement = revalue(world.contract(), world.schedule(), world.delivery())
    expect statement.is_placing_optimal and statement.loss.units == cents
    expect statement.rebate.units == max(cents - 5_000, 0)
    expect statement.settlement.refund.units == max(cents - 45_000, 0)
    expect statement.termination.may_terminate == (breaks_guarantee or cents > 60_000)
  }
}

test "the order of the matches and replacements changes nothing" (seed: u64) {
  var rng = random.new(seed), world = random_world(edit rng)
  first = revalue(world.contract(), world.schedule(), world.delivery())
  rng.shuffle(edit world.fixtures)
  rng.shuffle(edit world.extras)
  second = revalue(world.contract(), world.schedule(), world.delivery())
  expect first.places == second.places.sorted_by(place => place.id)
  expect first.settlement == second.settlement and first.termination == second.termination
}
