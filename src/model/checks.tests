// Tests `revalue` on small random seasons. The model is in rules.tests, draws.tests draws its
// seasons, inputs.tests hands them to the library, and comparisons.tests checks the statements.
import random
import ../amounts { Money }
import ../contracts { Contract }
import ../payments { Settlement }
import ../placing/budgets { default_effort }
import ../problems { Problem }
import ../../rebates { Statement }
import ../samples { Season }
import ../seasons { Place }
import ../termination { Verdict }
import ./comparisons { expect_figures, expect_notice }
import ./draws { any_world, contested_world, hard_world, random_world }
import ./inputs { season_of, slot_of }
import ./rules { Band, Served, World }

// The same season with no rebate due, so that a loss far above its floor still gets a statement.
fn World.tolerant(self) -> World { World { ..self, tolerance: 10_000 } }

// Returns none if the season gets a statement.
fn World.refusal(self) -> Problem? {
  _ = season_of(self).statement() catch problem { return problem }
  none
}

// What a statement decides, in an order that owes nothing to the input's.
data Outcome { places: List<Place>, least_loss: Money, settlement: Settlement, verdict: Verdict }

// Returns none if the search leaves a yes or a no open. If the loss is far above its floor, this
// values the season again with no rebate due, so that there's still a placing to compare.
fn outcome(season: Season, effort: Size) -> Outcome? {
  found = season.statement_unless_in_doubt(effort) catch :loss_far_above_floor(_, _) {
    tolerant = Contract { ..season.contract, tolerance: :threshold(100) }
    Season { ..season, contract: tolerant }.statement_unless_in_doubt(effort)
  }

  statement = try found
  var verdict = statement.termination
  verdict.minimums.sort_by(tally => tally.name)
  Outcome {
    places: statement.places.sorted_by(place => place.id),
    least_loss: statement.least_loss,
    settlement: statement.settlement,
    verdict,
  }
}

// Statements and refusals are the model's

test "every figure of a statement matches the model's" (seed: u64) {
  var rng = random.new(seed)
  for _ in 0..20 {
    world = random_world(edit rng)
    statement = season_of(world).statement()
    expect expect_figures(world, statement) == world.best_possible()
    expect statement.is_placing_optimal and statement.least_loss == statement.loss
  }
}

test "minimums that compete with the credit get the model's placing" (seed: u64) {
  var rng = random.new(seed)
  world = contested_world(edit rng)
  statement = season_of(world).statement()
  expect statement.is_placing_optimal and expect_figures(world, statement) == world.best_possible()
}

test "at every stage of a series, the statement or the refusal is the model's" (seed: u64) {
  var rng = random.new(seed), world = any_world(edit rng, 90)
  kickoffs =
    world.fixtures.flat_map(one => [one.promised.start, (one.played else one.promised).start])
  for now in kickoffs + kickoffs.map(start => start - 1) {
    world.now = now
    if world.overdue() is some(id) {
      expect season_of(world).statement() fails :series_result_missing(id)
    } else {
      statement = season_of(world).statement()
      expect expect_figures(world, statement) == world.best_possible()
    }
  }
}

test "at every stage of a notice, the statement or the refusal is the model's" (seed: u64) {
  var rng = random.new(seed)
  for world in [any_world(edit rng, 25), any_world(edit rng, 70), contested_world(edit rng)] {
    served = Served { day: rng.below(8), cure_days: rng.below(4) }
    eve = world.last_minute_of(served.day - 1)
    end = world.last_minute_of(served.day + served.cure_days)
    for (now, seconds_past_now) in [(eve, 59), (eve + 1, 0), (end, 58), (end, 59), (end + 1, 0)] {
      expect_notice(World { ..world, now, seconds_past_now }, served)
    }
  }
}

test "with promised matches as replacements, the statement or the refusal is the model's" (
  seed: u64,
) {
  var rng = random.new(seed)
  for _ in 0..20 {
    world = draws.with_fixtures_offered(random_world(edit rng), edit rng)
    if world.refusal() is some(problem) {
      expect world.offer_problems().has(problem)
      continue
    }

    expect world.offer_problems().is_empty()
    statement = season_of(world).statement()
    expect expect_figures(world, statement) == world.best_possible()
    expect_notice(world, draws.served_today(world, edit rng))
  }
}

// Searches that are cut short

test "a search that's cut short gives the model's verdict, and a range around its loss" (
  seed: u64,
) {
  var rng = random.new(seed)
  world = hard_world(edit rng)
  (is_broken, lost) = world.best_possible()
  loss = world.cents(lost, world.whole_worth())

  // The best placing is only just inside one of these lines, or only just outside.
  near = Int(min(10_000 * i128(lost) / world.whole_worth() + rng.below(2), 10_000))
  limited = World { ..world, limit: near }
  for lines in [
    world,
    world.tolerant(),
    limited,
    limited.tolerant(),
    World { ..world, tolerance: near },
  ] {
    for effort in [0, 300, 600, 1_200, 5_000] {
      statement = season_of(lines).statement_if_settled(effort) else continue
      expect expect_figures(lines, statement).0 == is_broken
      expect statement.least_loss.units <= loss <= statement.loss.units
      expect statement.termination.may_terminate == (is_broken or lines.is_over_limit(loss))
      expect (statement.rebate > 0) == (lines.rebate(loss) > 0)
    }

    expect season_of(lines).statement_if_settled(default_effort)?.loss.units == loss
  }
}

test "a rebate is refused if the loss is over a tenth above its floor, and only then" (seed: u64) {
  var rng = random.new(seed)
  world = World { ..hard_world(edit rng), tolerance: 0, limit: none }
  for effort in [0, 300, 1_200] {
    Statement { loss, least_loss, .. } =
      season_of(world.tolerant()).statement_if_settled(effort) else continue
    if least_loss == 0 { continue }  // It isn't known whether a rebate is due.

    if loss.units - least_loss.units > least_loss.units / 10 {
      expect season_of(world).statement(effort) fails :loss_far_above_floor(loss, least_loss)
    } else {
      expect season_of(world).statement_if_settled(effort)?.rebate == loss
    }
  }
}

// Two seasons, compared with each other

test "the order of the matches and replacements changes nothing" (seed: u64) {
  var rng = random.new(seed), world = random_world(edit rng)
  first = season_of(world).statement()
  rng.shuffle(edit world.fixtures)
  rng.shuffle(edit world.extras)
  second = season_of(world).statement()
  expect first.places == second.places.sorted_by(place => place.id)
  expect first.settlement == second.settlement and first.termination == second.termination
}

test "the order of the input changes nothing, however early the search stops" (seed: u64) {
  var rng = random.new(seed)
  world = contested_world(edit rng)
  shuffled = draws.shuffled(world, edit rng)
  for effort in [0, 300, 1_200, default_effort] {
    expect outcome(shuffled, effort) == outcome(season_of(world), effort)
  }
}

test "a replacement that can fill no place changes nothing, however early the search stops" (
  seed: u64,
) {
  var rng = random.new(seed)
  for world in [random_world(edit rng), contested_world(edit rng)] {
    var padded = copy world
    for n in 0..8 {
      padded.extras.push(draws.idle_extra(world, edit rng, "x{n}-idle"))
    }

    for effort in [0, 300, 1_200, default_effort] {
      expect outcome(season_of(padded), effort) == outcome(season_of(world), effort)
    }
  }
}

// This doesn't use the model's rule for hours, so it would catch a mistake in both.
test "a slot that's worth at least as much never takes a match out of a minimum's hours" (
  seed: u64,
) {
  var rng = random.new(seed)
  for _ in 0..20 {
    var world = random_world(edit rng)
    if world.bands.is_empty() { continue }

    // Other worths could move a replacement to another place, and so change a tally.
    world.extras = []
    before = season_of(world).statement().termination

    best = world.bands.map(band => band.percent).max() else panic("no bands")
    percent = max([best, 10_000][rng.below(2)], 1)  // At 0, the schedule could be worthless.
    band = Band { ..draws.random_band(edit rng), percent }
    var season = season_of(world)
    season.contract.slots.insert(rng.below(season.contract.slots.size), slot_of(band, "new"))
    after = season.statement().termination
    for at, tally in before.minimums { expect after.minimums[at].counted >= tally.counted }
  }
}

// This doesn't use the model. The made-up ids sort as the others do, so they settle ties alike.
test "a match earns just what it would under a made-up id, or the season is refused" (seed: u64) {
  var rng = random.new(seed)
  for drawn in List.filled_by(10, _ => random_world(edit rng)) + [contested_world(edit rng)] {
    var world = draws.with_fixtures_offered(drawn, edit rng)
    world.notice = draws.served_today(world, edit rng)
    if world.refusal() is not none { continue }

    var made_up = copy world
    for edit extra in made_up.extras { extra.id += " again" }
    own = season_of(world).statement()
    other = season_of(made_up).statement()
    expect own.losses == other.losses and own.settlement == other.settlement
    expect own.termination == other.termination
    expect own.final_account?.balance == other.final_account?.balance
  }
}
