// Compares `revalue` with a slow model that tries every placing. The model is written from
// README.md and NOTES.md, and shares no logic with the library.
import random
import ./accounts { FinalAccount }
import ./amounts { Money }
import ./contracts { Contract }
import ./model/draws { any_world, contested_world, hard_world, random_world }
import ./model/inputs { on_day, season_of, slot_of }
import ./model/rules { Band, Lineup, Served, World, shares }
import ./payments { Settlement }
import ./placing/budgets { default_effort }
import ./problems { Problem }
import ../rebates { Statement }
import ./samples { Season }
import ./seasons { Place }
import ./termination { Verdict }

fn World.season(self) -> Season { season_of(self) }

// Placings can tie, so this takes the statement's own, and checks that it's allowed. It also
// returns the ids of the extras that are left over.
fn World.expect_lineup(self, places: [Place]) -> (Lineup, List<Text>) {
  var lineup = @lineup_before_extras(), unused = copy @extras
  for at, place in places {
    if place.fate is :replaced(substitute) {
      extra =
        unused.remove(unused.find_where(one => one.id == substitute.id) else panic("used twice"))
      expect @may_place(extra, at, lineup)
      lineup[at] = extra.game
    }

    expect (place.fate is :not_needed) == @is_excused(@fixtures[at])
    expect (place.fate is :if_needed) == @is_undecided(@fixtures[at])
    expect (place.fate is :lost | :not_needed) == (lineup[at] is none)
    expect (place.fate is :delivered(_))
      == (@fixtures[at].played is some(game)
        and @day_of(game.start) <= @last_day
        and not @is_undecided(@fixtures[at]))
  }

  (lineup, unused.map(extra => extra.id))
}

fn World.expect_settlement(self, statement: Statement, rebate: Int) {
  remaining = @bills.filter(bill => bill.day > @day_of(@now))
  amounts = remaining.map(bill => bill.cents)
  owed = max(rebate - @received, 0)
  credits = shares(min(owed, amounts.sum()), amounts)

  settlement = statement.settlement
  expect settlement.installments.map(one => one.due) == remaining.map(bill => on_day(bill.day))
  expect settlement.installments.map(one => one.credit.units) == credits
  expect settlement.installments.map(one => one.payable.units + one.credit.units) == amounts
  expect settlement.refund.units == owed - credits.sum()
  expect settlement.clawback.units == max(@received - rebate, 0)
}

// Checks every figure of a statement against the placing that it shows, and returns its score.
fn World.expect_figures(self, statement: Statement) -> (Bool, Int) {
  (lineup, unused) = @expect_lineup(statement.places)
  expect statement.unused_replacements == unused

  (is_broken, lost) = @score(lineup)
  loss = @cents(lost, @whole_worth())
  expect statement.loss.units == loss
  expect statement.losses.map(part => part.units) == shares(loss, @lost_worth(lineup))
  expect statement.fee.units == @fee() and statement.tolerance.units == @cents(@tolerance, 10_000)
  expect statement.rebate.units == @rebate(loss)
  @expect_settlement(statement, @rebate(loss))

  verdict = statement.termination
  expect verdict.minimums.map(one => (one.required, one.counted))
    == @guarantees.map(one => (@owed(one), @kept(one, lineup)))
  expect verdict.loss_limit?.units == @limit.map(limit => @cents(limit, 10_000))
  expect verdict.is_over_loss_limit == @is_over_limit(loss)
  expect verdict.may_terminate == (is_broken or @is_over_limit(loss))
  (is_broken, lost)
}

test "every figure of a statement matches the model's" (seed: u64) {
  var rng = random.new(seed)
  for _ in 0..20 {
    world = random_world(edit rng)
    statement = world.season().statement()
    expect world.expect_figures(statement) == world.best_possible()
    expect statement.is_placing_optimal and statement.least_loss == statement.loss
  }
}

test "at every stage of a series, the statement or the refusal is the model's" (seed: u64) {
  var rng = random.new(seed), world = any_world(edit rng, 90)
  kickoffs =
    world.fixtures.flat_map(one => [one.promised.start, (one.played else one.promised).start])
  for now in kickoffs + kickoffs.map(start => start - 1) {
    world.now = now
    if world.overdue() is some(id) {
      expect world.season().statement() fails :series_result_missing(id)
    } else {
      statement = world.season().statement()
      expect world.expect_figures(statement) == world.best_possible()
    }
  }
}

test "the order of the matches and replacements changes nothing" (seed: u64) {
  var rng = random.new(seed), world = random_world(edit rng)
  first = world.season().statement()
  rng.shuffle(edit world.fixtures)
  rng.shuffle(edit world.extras)
  second = world.season().statement()
  expect first.places == second.places.sorted_by(place => place.id)
  expect first.settlement == second.settlement and first.termination == second.termination
}

// This doesn't use the model's rule for hours, so it would catch a mistake in both.
test "a slot that's worth at least as much never takes a match out of a minimum's hours" (
  seed: u64,
) {
  var rng = random.new(seed)
  for _ in 0..20 {
    var world = random_world(edit rng)
    if world.bands.is_empty() { continue }

    // Other worths could move a replacement to another place, and so change a tally.
    world.extras = []
    before = world.season().statement().termination

    best = world.bands.map(band => band.percent).max() else panic("no bands")
    percent = max([best, 10_000][rng.below(2)], 1)  // At 0, the schedule could be worthless.
    band = Band { ..draws.random_band(edit rng), percent }
    var season = world.season()
    season.contract.slots.insert(rng.below(season.contract.slots.size), slot_of(band, "new"))
    after = season.statement().termination
    for at, tally in before.minimums { expect after.minimums[at].counted >= tally.counted }
  }
}

// The same season with no rebate due, so that a loss far above its floor still gets a statement.
fn World.tolerant(self) -> World { World { ..self, tolerance: 10_000 } }

test "minimums that compete with the credit get the model's placing" (seed: u64) {
  var rng = random.new(seed)
  world = contested_world(edit rng)
  statement = world.season().statement()
  expect statement.is_placing_optimal and world.expect_figures(statement) == world.best_possible()
}

test "a search that's cut short gives the model's verdict, and a range around its loss" (
  seed: u64,
) {
  var rng = random.new(seed)
  world = hard_world(edit rng)
  (is_broken, lost) = world.best_possible()
  loss = world.cents(lost, world.whole_worth())

  // The best placing is only just inside one of these lines, or only just outside.
  near = Int(min(10_000 * i128(lost) / world.whole_worth() + rng.below(2), 10_000))
  limited = World { ..world, limit: near }
  for lines in [
    world,
    world.tolerant(),
    limited,
    limited.tolerant(),
    World { ..world, tolerance: near },
  ] {
    for effort in [0, 300, 600, 1_200, 5_000] {
      statement = lines.season().statement_if_settled(effort) else continue
      expect lines.expect_figures(statement).0 == is_broken
      expect statement.least_loss.units <= loss <= statement.loss.units
      expect statement.termination.may_terminate == (is_broken or lines.is_over_limit(loss))
      expect (statement.rebate > 0) == (lines.rebate(loss) > 0)
    }

    expect lines.season().statement_if_settled(default_effort)?.loss.units == loss
  }
}

test "a rebate is refused if the loss is over a tenth above its floor, and only then" (seed: u64) {
  var rng = random.new(seed)
  world = World { ..hard_world(edit rng), tolerance: 0, limit: none }
  for effort in [0, 300, 1_200] {
    Statement { loss, least_loss, .. } =
      world.tolerant().season().statement_if_settled(effort) else continue
    if least_loss == 0 { continue }  // It isn't known whether a rebate is due.

    if loss.units - least_loss.units > least_loss.units / 10 {
      expect world.season().statement(effort) fails :loss_far_above_floor(loss, least_loss)
    } else {
      expect world.season().statement_if_settled(effort)?.rebate == loss
    }
  }
}

// What a statement decides, in an order that owes nothing to the input's.
data Outcome { places: List<Place>, least_loss: Money, settlement: Settlement, verdict: Verdict }

// Returns none if the search leaves a yes or a no open. If the loss is far above its floor, this
// values the season again with no rebate due, so that there's still a placing to compare.
fn outcome(season: Season, effort: Size) -> Outcome? {
  found = season.statement_unless_in_doubt(effort) catch :loss_far_above_floor(_, _) {
    tolerant = Contract { ..season.contract, tolerance: :threshold(100) }
    Season { ..season, contract: tolerant }.statement_unless_in_doubt(effort)
  }

  statement = try found
  var verdict = statement.termination
  verdict.minimums.sort_by(tally => tally.name)
  Outcome {
    places: statement.places.sorted_by(place => place.id),
    least_loss: statement.least_loss,
    settlement: statement.settlement,
    verdict,
  }
}

test "the order of the input changes nothing, however early the search stops" (seed: u64) {
  var rng = random.new(seed)
  world = contested_world(edit rng)
  shuffled = draws.shuffled(world, edit rng)
  for effort in [0, 300, 1_200, default_effort] {
    expect outcome(shuffled, effort) == outcome(world.season(), effort)
  }
}

test "a replacement that can fill no place changes nothing, however early the search stops" (
  seed: u64,
) {
  var rng = random.new(seed)
  for world in [random_world(edit rng), contested_world(edit rng)] {
    var padded = copy world
    for n in 0..8 {
      padded.extras.push(draws.idle_extra(world, edit rng, "x{n}-idle"))
    }

    for effort in [0, 300, 1_200, default_effort] {
      expect outcome(padded.season(), effort) == outcome(world.season(), effort)
    }
  }
}

fn World.expect_final_account(self, account: FinalAccount, end_day: Int) {
  in_time = @extras.filter(extra => @day_of(extra.game.start) <= end_day)
  leaving = World { ..self, extras: in_time, guarantees: [] }
  lost = @lost_worth(leaving.expect_lineup(account.places).0)
  expect lost.sum() == leaving.best_possible().1

  unreplaced = @lineup_before_extras()
  returned = List.filled_by(@fixtures.size, at => {
    one = @fixtures[at]
    is_later = @day_of((one.played else one.promised).start) > end_day
    is_lost = unreplaced[at] is none and not @is_excused(one)
    if is_later and not is_lost { @worth(one.promised) - lost[at] } else { 0 }
  })

  loss = @cents(lost.sum(), @whole_worth())
  handed_back = @cents(lost.sum() + returned.sum(), @whole_worth()) - loss
  expect account.loss.units == loss and account.rebate.units == @rebate(loss)
  expect account.handed_back.units == handed_back
  expect account.losses.map(part => part.units) == shares(loss, lost)
  expect account.returns.map(part => part.units) == shares(handed_back, returned)

  earned = @fee() - @rebate(loss) - handed_back
  paid = @bills.filter(bill => bill.day <= @day_of(@now)).sum(bill => bill.cents) - @received
  expect account.earned.units == earned and account.paid.units == paid
  expect account.balance.units == earned - paid
}

// Checks what a notice changes, against the statement of the same season without it.
fn World.expect_notice(self, served: Served) {
  noticed = World { ..self, notice: served }.season()
  end_day = served.day + served.cure_days
  if served.day > @day_of(@now) {
    expect noticed.statement() fails :notice_after_valuation
  } else if @day_of(@now) > end_day {
    expect noticed.statement() fails :valued_after_end(_)
  } else if @overdue() is some(id) {
    expect noticed.statement() fails :series_result_missing(id)
  } else {
    var expected = @season().statement()
    statement = noticed.statement()
    notice = statement.notice else panic("no notice")
    is_at_end = @now == @last_minute_of(end_day) and @seconds_past_now == 59
    expect notice.end.day == on_day(end_day)
    expect (notice.end.moment == noticed.delivery.as_of) == is_at_end

    if expected.termination.may_terminate {
      expect notice.standing == if is_at_end { :ended } else { :unless_cured }
      @expect_final_account(statement.final_account else panic("no account"), end_day)
      expected.final_account = statement.final_account
      if is_at_end {
        expected.settlement = Settlement {
          ..expected.settlement,
          installments: [],
          refund: 0,
          clawback: 0,
        }
      }
    } else {
      expect notice.standing == if is_at_end { :lapsed } else { :no_ground }
    }

    expect statement == Statement { ..expected, notice }
  }
}

test "at every stage of a notice, the statement or the refusal is the model's" (seed: u64) {
  var rng = random.new(seed)
  for world in [any_world(edit rng, 25), any_world(edit rng, 70), contested_world(edit rng)] {
    served = Served { day: rng.below(8), cure_days: rng.below(4) }
    eve = world.last_minute_of(served.day - 1)
    end = world.last_minute_of(served.day + served.cure_days)
    for (now, seconds_past_now) in [(eve, 59), (eve + 1, 0), (end, 58), (end, 59), (end + 1, 0)] {
      World { ..world, now, seconds_past_now }.expect_notice(served)
    }
  }
}

// Returns none if the season gets a statement.
fn World.refusal(self) -> Problem? {
  _ = @season().statement() catch problem { return problem }
  none
}

test "with promised matches as replacements, the statement or the refusal is the model's" (
  seed: u64,
) {
  var rng = random.new(seed)
  for _ in 0..20 {
    world = draws.with_fixtures_offered(random_world(edit rng), edit rng)
    if world.refusal() is some(problem) {
      expect world.offer_problems().has(problem)
      continue
    }

    expect world.offer_problems().is_empty()
    statement = world.season().statement()
    expect world.expect_figures(statement) == world.best_possible()
    world.expect_notice(draws.served_today(world, edit rng))
  }
}

// This doesn't use the model. The made-up ids sort as the others do, so they settle ties alike.
test "a match earns just what it would under a made-up id, or the season is refused" (seed: u64) {
  var rng = random.new(seed)
  for drawn in List.filled_by(10, _ => random_world(edit rng)) + [contested_world(edit rng)] {
    var world = draws.with_fixtures_offered(drawn, edit rng)
    world.notice = draws.served_today(world, edit rng)
    if world.refusal() is not none { continue }

    var made_up = copy world
    for edit extra in made_up.extras { extra.id += " again" }
    own = world.season().statement()
    other = made_up.season().statement()
    expect own.losses == other.losses and own.settlement == other.settlement
    expect own.termination == other.termination
    expect own.final_account?.balance == other.final_account?.balance
  }
}
