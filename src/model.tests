// Compares `revalue` with a slow model that tries every placing. The model is written from
// README.md and NOTES.md, and shares no logic with the library.
import random
import ./accounts { FinalAccount }
import ./amounts { Money }
import ./contracts { Contract }
import ./payments { Settlement }
import ./placing/budgets { default_effort }
import ./problems { Problem }
import ../rebates { Statement }
import ./samples { Season }
import ./seasons { Place }
import ./termination { Verdict }
import ./worlds {
  Band, Condition, Extra, Fixture, Game, Guarantee, Served, World, minutes_per_day, some_of,
}

// What the service gets in each fixture's place.
type Lineup = List<Game?>

fn World.covers(self, band: Band, game: Game) -> Bool {
  minute = @local_minute(game.start)
  today = @day_of(game.start)
  [today - 1, today].any(day => {
    opens = day * minutes_per_day + band.from_hour * 60
    band.days.has(day.floor_mod(7)) and opens <= minute < opens + band.hours * 60
  })
}

fn World.hour_percent(self, game: Game) -> Int {
  @bands.first_where(band => @covers(band, game))?.percent else @other_percent
}

fn World.is_in_hours(self, band: Band, game: Game) -> Bool {
  @covers(band, game) and @hour_percent(game) >= band.percent
}

fn World.worth(self, game: Game) -> Int {
  for_rights = if game.is_exclusive { 10_000 } else { @shared_percent }
  @classes[game.class].weight * @hour_percent(game) * for_rights
}

fn World.is_equal(self, promised: Game, shown: Game) -> Bool {
  promised.class == shown.class or @classes[promised.class].equals.has(shown.class)
}

fn World.is_undecided(self, one: Fixture) -> Bool {
  Condition { series, game } = one.condition else return false
  if @series[series] is not :open { return false }

  past = @fixtures.filter(other => other.played is some(shown) and shown.start <= @now)
  not past.has(one)
    and not past.any(
      other => other.condition is some(later) and later.series == series and later.game > game
    )
}

// The first undecided game whose kickoff has come.
fn World.overdue(self) -> Text? {
  @fixtures.first_where(
    one => @is_undecided(one) and (one.played else one.promised).start <= @now
  )?.id
}

fn World.lineup_before_extras(self) -> Lineup {
  @fixtures.map(one => {
    if @is_undecided(one) { return one.promised }
    if one.played is some(game) {
      return if @day_of(game.start) <= @last_day { game } else { none }
    }

    if one.is_canceled or @is_excused(one) or @is_abandoned(one) or one.promised.start <= @now {
      none
    } else {
      one.promised
    }
  })
}

fn World.may_place(self, extra: Extra, at: Int, lineup: Lineup) -> Bool {
  one = @fixtures[at]
  if lineup[at] is not none or @is_excused(one) or not extra.accepted_for.has(one.id) {
    return false
  }

  @is_equal(one.promised, extra.game) or not @classes[one.promised.class].is_final
}

fn World.takes(self, guarantee: Guarantee, promised: Game, shown: Game) -> Bool {
  if guarantee.is_exclusive and not shown.is_exclusive { return false }
  if guarantee.bands.size > 0 and not guarantee.bands.any(at => @is_in_hours(@bands[at], shown)) {
    return false
  }

  if guarantee.classes.is_empty() { return true }

  guarantee.classes.has(promised.class)
    and (guarantee.classes.has(shown.class) or @is_equal(promised, shown))
}

fn World.kept(self, guarantee: Guarantee, lineup: Lineup) -> Int {
  var kept = 0
  for at, shown in lineup {
    if shown is some(game) and @takes(guarantee, @fixtures[at].promised, game) { kept += 1 }
  }

  kept
}

fn World.owed(self, guarantee: Guarantee) -> Int {
  possible =
    @fixtures.count(one => not @is_excused(one) and @takes(guarantee, one.promised, one.promised))
  min(guarantee.count, possible)
}

fn World.lost_worth(self, lineup: Lineup) -> List<Int> {
  List.filled_by(lineup.size, at => {
    if @is_excused(@fixtures[at]) { return 0 }
    max(0, @worth(@fixtures[at].promised) - (lineup[at].map(game => @worth(game)) else 0))
  })
}

// Whether a lineup breaks a guarantee, and how much worth it loses. The least is the best.
fn World.score(self, lineup: Lineup) -> (Bool, Int) {
  (@guarantees.any(one => @kept(one, lineup) < @owed(one)), @lost_worth(lineup).sum())
}

// The best score of every way to place the extras from `next` on.
fn World.best_score(self, edit lineup: Lineup, next: Int) -> (Bool, Int) {
  extra = @extras.get(next) else return @score(lineup)
  var best = @best_score(edit lineup, next + 1)
  for at in 0..lineup.size {
    if not @may_place(extra, at, lineup) { continue }

    lineup[at] = extra.game
    best = min(best, @best_score(edit lineup, next + 1))
    lineup[at] = none
  }

  best
}

fn World.best_possible(self) -> (Bool, Int) {
  var lineup = @lineup_before_extras()
  @best_score(edit lineup, 0)
}

fn World.whole_worth(self) -> Int { @fixtures.sum(one => @worth(one.promised)) }

fn World.cents(self, part: Int, whole: Int) -> Int {
  Int((2 * i128(@fee()) * part + whole) / (2 * i128(whole)))
}

fn World.rebate(self, loss: Int) -> Int {
  tolerated = @cents(@tolerance, 10_000)
  if loss <= tolerated { 0 } else if @is_threshold { loss } else { loss - tolerated }
}

fn World.is_over_limit(self, loss: Int) -> Bool {
  @limit is some(limit) and loss > @cents(limit, 10_000)
}

// Rounds each share down, and hands the odd cents to the largest remainders, earliest first.
fn shares(cents: Int, weights: [Int]) -> List<Int> {
  whole = weights.sum()
  if whole == 0 { return copy weights }

  var parts = weights.map(weight => Int(i128(cents) * weight / whole))
  by_remainder =
    List.filled_by(weights.size, at => at).sorted_by(at => -(i128(cents) * weights[at] % whole))
  for at in by_remainder[..cents - parts.sum()] { parts[at] += 1 }
  parts
}

// Placings can tie, so this takes the statement's own, and checks that it's allowed. It also
// returns the ids of the extras that are left over.
fn World.expect_lineup(self, places: [Place]) -> (Lineup, List<Text>) {
  var lineup = @lineup_before_extras(), unused = copy @extras
  for at, place in places {
    if place.fate is :replaced(substitute) {
      extra =
        unused.remove(unused.find_where(one => one.id == substitute.id) else panic("used twice"))
      expect @may_place(extra, at, lineup)
      lineup[at] = extra.game
    }

    expect (place.fate is :not_needed) == @is_excused(@fixtures[at])
    expect (place.fate is :if_needed) == @is_undecided(@fixtures[at])
    expect (place.fate is :lost | :not_needed) == (lineup[at] is none)
    expect (place.fate is :delivered(_))
      == (@fixtures[at].played is some(game)
        and @day_of(game.start) <= @last_day
        and not @is_undecided(@fixtures[at]))
  }

  (lineup, unused.map(extra => extra.id))
}

fn World.expect_settlement(self, statement: Statement, rebate: Int) {
  remaining = @bills.filter(bill => bill.day > @day_of(@now))
  amounts = remaining.map(bill => bill.cents)
  owed = max(rebate - @received, 0)
  credits = shares(min(owed, amounts.sum()), amounts)

  settlement = statement.settlement
  expect settlement.installments.map(one => one.due)
    == remaining.map(bill => worlds.on_day(bill.day))
  expect settlement.installments.map(one => one.credit.units) == credits
  expect settlement.installments.map(one => one.payable.units + one.credit.units) == amounts
  expect settlement.refund.units == owed - credits.sum()
  expect settlement.clawback.units == max(@received - rebate, 0)
}

// Checks every figure of a statement against the placing that it shows, and returns its score.
fn World.expect_figures(self, statement: Statement) -> (Bool, Int) {
  (lineup, unused) = @expect_lineup(statement.places)
  expect statement.unused_replacements == unused

  (is_broken, lost) = @score(lineup)
  loss = @cents(lost, @whole_worth())
  expect statement.loss.units == loss
  expect statement.losses.map(part => part.units) == shares(loss, @lost_worth(lineup))
  expect statement.fee.units == @fee() and statement.tolerance.units == @cents(@tolerance, 10_000)
  expect statement.rebate.units == @rebate(loss)
  @expect_settlement(statement, @rebate(loss))

  verdict = statement.termination
  expect verdict.minimums.map(one => (one.required, one.counted))
    == @guarantees.map(one => (@owed(one), @kept(one, lineup)))
  expect verdict.loss_limit?.units == @limit.map(limit => @cents(limit, 10_000))
  expect verdict.is_over_loss_limit == @is_over_limit(loss)
  expect verdict.may_terminate == (is_broken or @is_over_limit(loss))
  (is_broken, lost)
}

fn World.random_guarantee(self, edit rng: random.Rng) -> Guarantee {
  Guarantee {
    count: 0,
    classes: if rng.below(2) == 0 { some_of(edit rng, @classes.size, 60) } else { [] },
    bands: some_of(edit rng, @bands.size, 40),
    is_exclusive: rng.below(2) == 0,
  }
}

fn World.scheduled(self, guarantee: Guarantee) -> Int {
  @fixtures.count(one => @takes(guarantee, one.promised, one.promised))
}

// One of its games may be overdue.
fn any_world(edit rng: random.Rng, conditional_percent: Int) -> World {
  var world = worlds.random_season(edit rng, conditional_percent)
  if world.whole_worth() == 0 { return any_world(edit rng, conditional_percent) }

  for _ in 0..rng.below(4) {
    guarantee = world.random_guarantee(edit rng)
    world.guarantees.push(Guarantee {
      ..guarantee,
      count: rng.below(1 + world.scheduled(guarantee)),
    })
  }

  world
}

fn random_world(edit rng: random.Rng) -> World {
  loop {
    world = any_world(edit rng, 25)
    if world.overdue() is none { return world }
  }
}

test "every figure of a statement matches the model's" (seed: u64) {
  var rng = random.new(seed)
  for _ in 0..20 {
    world = random_world(edit rng)
    statement = world.season().statement()
    expect world.expect_figures(statement) == world.best_possible()
    expect statement.is_placing_optimal and statement.least_loss == statement.loss
  }
}

test "at every stage of a series, the statement or the refusal is the model's" (seed: u64) {
  var rng = random.new(seed), world = any_world(edit rng, 90)
  kickoffs =
    world.fixtures.flat_map(one => [one.promised.start, (one.played else one.promised).start])
  for now in kickoffs + kickoffs.map(start => start - 1) {
    world.now = now
    if world.overdue() is some(id) {
      expect world.season().statement() fails :series_result_missing(id)
    } else {
      statement = world.season().statement()
      expect world.expect_figures(statement) == world.best_possible()
    }
  }
}

test "the order of the matches and replacements changes nothing" (seed: u64) {
  var rng = random.new(seed), world = random_world(edit rng)
  first = world.season().statement()
  rng.shuffle(edit world.fixtures)
  rng.shuffle(edit world.extras)
  second = world.season().statement()
  expect first.places == second.places.sorted_by(place => place.id)
  expect first.settlement == second.settlement and first.termination == second.termination
}

// This doesn't use the model's rule for hours, so it would catch a mistake in both.
test "a slot that's worth at least as much never takes a match out of a minimum's hours" (
  seed: u64,
) {
  var rng = random.new(seed)
  for _ in 0..20 {
    var world = random_world(edit rng)
    if world.bands.is_empty() { continue }

    // Other worths could move a replacement to another place, and so change a tally.
    world.extras = []
    before = world.season().statement().termination

    best = world.bands.map(band => band.percent).max() else panic("no bands")
    percent = max([best, 10_000][rng.below(2)], 1)  // At 0, the schedule could be worthless.
    band = Band { ..worlds.random_band(edit rng), percent }
    var season = world.season()
    season.contract.slots.insert(rng.below(season.contract.slots.size), band.slot("new"))
    after = season.statement().termination
    for at, tally in before.minimums { expect after.minimums[at].counted >= tally.counted }
  }
}

// The same season with no rebate due, so that a loss far above its floor still gets a statement.
fn World.tolerant(self) -> World { World { ..self, tolerance: 10_000 } }

// Draws a season whose minimums ask for about all that one arbitrary placing gives, and change the
// loss or are out of reach. The library picks those out, since the model is too slow to.
fn contested_world(edit rng: random.Rng) -> World {
  loop {
    var world = worlds.canceled_season(edit rng)
    if world.whole_worth() == 0 { continue }

    unbound_loss = world.season().statement_if_settled(0)?.loss
    var lineup = world.lineup_before_extras()
    for at in 0..lineup.size {
      if world.may_place(world.extras[at], at, lineup) { lineup[at] = world.extras[at].game }
    }

    for _ in 0..6 {
      guarantee = world.random_guarantee(edit rng)
      count = world.kept(guarantee, lineup) + Int(rng.below(50) == 0)
      world.guarantees.push(Guarantee {
        ..guarantee,
        count: min(count, world.scheduled(guarantee)),
      })
    }

    hurried = world.season().statement_if_settled(0) else return world
    if hurried.loss != unbound_loss or hurried.termination.minimums.any(one => one.is_missed()) {
      return world
    }
  }
}

test "minimums that compete with the credit get the model's placing" (seed: u64) {
  var rng = random.new(seed)
  world = contested_world(edit rng)
  statement = world.season().statement()
  expect statement.is_placing_optimal and world.expect_figures(statement) == world.best_possible()
}

// Draws one that the search can't finish with no effort.
fn hard_world(edit rng: random.Rng) -> World {
  loop {
    world = contested_world(edit rng)
    if world.season().statement_if_settled(0)?.is_placing_optimal != true { return world }
  }
}

test "a search that's cut short gives the model's verdict, and a range around its loss" (
  seed: u64,
) {
  var rng = random.new(seed)
  world = hard_world(edit rng)
  (is_broken, lost) = world.best_possible()
  loss = world.cents(lost, world.whole_worth())

  // The best placing is only just inside one of these lines, or only just outside.
  near = Int(min(10_000 * i128(lost) / world.whole_worth() + rng.below(2), 10_000))
  limited = World { ..world, limit: near }
  for lines in [
    world,
    world.tolerant(),
    limited,
    limited.tolerant(),
    World { ..world, tolerance: near },
  ] {
    for effort in [0, 300, 600, 1_200, 5_000] {
      statement = lines.season().statement_if_settled(effort) else continue
      expect lines.expect_figures(statement).0 == is_broken
      expect statement.least_loss.units <= loss <= statement.loss.units
      expect statement.termination.may_terminate == (is_broken or lines.is_over_limit(loss))
      expect (statement.rebate > 0) == (lines.rebate(loss) > 0)
    }

    expect lines.season().statement_if_settled(default_effort)?.loss.units == loss
  }
}

test "a rebate is refused if the loss is over a tenth above its floor, and only then" (seed: u64) {
  var rng = random.new(seed)
  world = World { ..hard_world(edit rng), tolerance: 0, limit: none }
  for effort in [0, 300, 1_200] {
    Statement { loss, least_loss, .. } =
      world.tolerant().season().statement_if_settled(effort) else continue
    if least_loss == 0 { continue }  // It isn't known whether a rebate is due.

    if loss.units - least_loss.units > least_loss.units / 10 {
      expect world.season().statement(effort) fails :loss_far_above_floor(loss, least_loss)
    } else {
      expect world.season().statement_if_settled(effort)?.rebate == loss
    }
  }
}

// The same season, with every list in another order. The slots and the installments stay as they
// are, since their order has a meaning.
fn World.shuffled(self, edit rng: random.Rng) -> Season {
  var world = copy self
  rng.shuffle(edit world.fixtures)
  rng.shuffle(edit world.extras)
  for edit extra in world.extras { rng.shuffle(edit extra.accepted_for) }
  for edit class in world.classes { rng.shuffle(edit class.equals) }
  for edit band in world.bands { rng.shuffle(edit band.days) }
  for edit guarantee in world.guarantees {
    rng.shuffle(edit guarantee.classes)
    rng.shuffle(edit guarantee.bands)
  }

  var season = world.season(), categories = season.contract.categories.entry_list()
  rng.shuffle(edit season.contract.minimums)
  rng.shuffle(edit categories)
  season.contract.categories = Map.of(categories, entry => (entry.key, entry.value))
  season
}

// What a statement decides, in an order that owes nothing to the input's.
data Outcome { places: List<Place>, least_loss: Money, settlement: Settlement, verdict: Verdict }

// Returns none if the search leaves a yes or a no open. If the loss is far above its floor, this
// values the season again with no rebate due, so that there's still a placing to compare.
fn outcome(season: Season, effort: Size) -> Outcome? {
  found = season.statement_unless_in_doubt(effort) catch :loss_far_above_floor(_, _) {
    tolerant = Contract { ..season.contract, tolerance: :threshold(100) }
    Season { ..season, contract: tolerant }.statement_unless_in_doubt(effort)
  }

  statement = try found
  var verdict = statement.termination
  verdict.minimums.sort_by(tally => tally.name)
  Outcome {
    places: statement.places.sorted_by(place => place.id),
    least_loss: statement.least_loss,
    settlement: statement.settlement,
    verdict,
  }
}

test "the order of the input changes nothing, however early the search stops" (seed: u64) {
  var rng = random.new(seed)
  world = contested_world(edit rng)
  shuffled = world.shuffled(edit rng)
  for effort in [0, 300, 1_200, default_effort] {
    expect outcome(shuffled, effort) == outcome(world.season(), effort)
  }
}

// An extra that's accepted for none of the places, or only for those that it can't fill.
fn World.idle_extra(self, edit rng: random.Rng, id: Str) -> Extra {
  lineup = @lineup_before_extras()
  keen = Extra {
    id,
    game: worlds.random_game(edit rng, self),
    accepted_for: @fixtures.map(one => one.id),
  }

  closed = some_of(edit rng, @fixtures.size, 70).filter(at => not @may_place(keen, at, lineup))
  Extra { ..keen, accepted_for: closed.map(at => @fixtures[at].id) }
}

test "a replacement that can fill no place changes nothing, however early the search stops" (
  seed: u64,
) {
  var rng = random.new(seed)
  for world in [random_world(edit rng), contested_world(edit rng)] {
    var padded = copy world
    for n in 0..8 { padded.extras.push(world.idle_extra(edit rng, "x{n}-idle")) }
    for effort in [0, 300, 1_200, default_effort] {
      expect outcome(padded.season(), effort) == outcome(world.season(), effort)
    }
  }
}

fn World.expect_final_account(self, account: FinalAccount, end_day: Int) {
  in_time = @extras.filter(extra => @day_of(extra.game.start) <= end_day)
  leaving = World { ..self, extras: in_time, guarantees: [] }
  lost = @lost_worth(leaving.expect_lineup(account.places).0)
  expect lost.sum() == leaving.best_possible().1

  unreplaced = @lineup_before_extras()
  returned = List.filled_by(@fixtures.size, at => {
    one = @fixtures[at]
    is_later = @day_of((one.played else one.promised).start) > end_day
    is_lost = unreplaced[at] is none and not @is_excused(one)
    if is_later and not is_lost { @worth(one.promised) - lost[at] } else { 0 }
  })

  loss = @cents(lost.sum(), @whole_worth())
  handed_back = @cents(lost.sum() + returned.sum(), @whole_worth()) - loss
  expect account.loss.units == loss and account.rebate.units == @rebate(loss)
  expect account.handed_back.units == handed_back
  expect account.losses.map(part => part.units) == shares(loss, lost)
  expect account.returns.map(part => part.units) == shares(handed_back, returned)

  earned = @fee() - @rebate(loss) - handed_back
  paid = @bills.filter(bill => bill.day <= @day_of(@now)).sum(bill => bill.cents) - @received
  expect account.earned.units == earned and account.paid.units == paid
  expect account.balance.units == earned - paid
}

fn World.last_minute_of(self, day: Int) -> Int {
  var minute = (day + 2) * minutes_per_day
  while @day_of(minute) > day { minute -= 1 }
  minute
}

// Checks what a notice changes, against the statement of the same season without it.
fn World.expect_notice(self, served: Served) {
  noticed = World { ..self, notice: served }.season()
  end_day = served.day + served.cure_days
  if served.day > @day_of(@now) {
    expect noticed.statement() fails :notice_after_valuation
  } else if @day_of(@now) > end_day {
    expect noticed.statement() fails :valued_after_end(_)
  } else if @overdue() is some(id) {
    expect noticed.statement() fails :series_result_missing(id)
  } else {
    var expected = @season().statement()
    statement = noticed.statement()
    notice = statement.notice else panic("no notice")
    is_at_end = @now == @last_minute_of(end_day) and @seconds_past_now == 59
    expect notice.end.day == worlds.on_day(end_day)
    expect (notice.end.moment == noticed.delivery.as_of) == is_at_end

    if expected.termination.may_terminate {
      expect notice.standing == if is_at_end { :ended } else { :unless_cured }
      @expect_final_account(statement.final_account else panic("no account"), end_day)
      expected.final_account = statement.final_account
      if is_at_end {
        expected.settlement = Settlement {
          ..expected.settlement,
          installments: [],
          refund: 0,
          clawback: 0,
        }
      }
    } else {
      expect notice.standing == if is_at_end { :lapsed } else { :no_ground }
    }

    expect statement == Statement { ..expected, notice }
  }
}

test "at every stage of a notice, the statement or the refusal is the model's" (seed: u64) {
  var rng = random.new(seed)
  for world in [any_world(edit rng, 25), any_world(edit rng, 70), contested_world(edit rng)] {
    served = Served { day: rng.below(8), cure_days: rng.below(4) }
    eve = world.last_minute_of(served.day - 1)
    end = world.last_minute_of(served.day + served.cure_days)
    for (now, seconds_past_now) in [(eve, 59), (eve + 1, 0), (end, 58), (end, 59), (end + 1, 0)] {
      World { ..world, now, seconds_past_now }.expect_notice(served)
    }
  }
}

// The same season, in which some of the extras are fixtures, under the fixtures' ids. Their records
// nearly always agree.
fn World.with_fixtures_offered(self, edit rng: random.Rng) -> World {
  var world = copy self, fixtures = copy @fixtures
  rng.shuffle(edit fixtures)
  for edit extra in world.extras {
    if rng.below(3) == 0 { continue }

    one = fixtures.pop() else break
    moved = Game { ..extra.game, class: one.promised.class }
    agreed = one.played else [one.promised, moved][rng.below(2)]
    extra.id = one.id
    extra.game = match rng.below(30) {
      0 => Game { ..agreed, class: extra.game.class }
      1 => Game { ..agreed, start: extra.game.start }
      2 => Game { ..agreed, is_exclusive: extra.game.is_exclusive }
      else => agreed
    }
  }

  world
}

// Every reason to refuse the fixtures that are offered as extras.
fn World.offer_problems(self) -> List<Problem> {
  lineup = @lineup_before_extras()
  var found = List<Problem>()
  for extra in @extras {
    own = @fixtures.find_where(one => one.id == extra.id) else continue
    if extra.game.class != @fixtures[own].promised.class {
      found.push(:replacement_of_other_category(extra.id))
    } else if @fixtures[own].played is some(game) and game != extra.game {
      found.push(:replacement_differs_from_played(extra.id))
    } else if lineup[own] is not none
        and @fixtures[own].played is none
        and not @fixtures[own].is_canceled
        and extra.game != @fixtures[own].promised {
      found.push(:replacement_differs_from_promise(extra.id))
    } else if lineup[own] is not none
        and List.filled_by(lineup.size, at => @may_place(extra, at, lineup)).has(true) {
      found.push(:counted_in_two_places(extra.id))
    }
  }

  found
}

// Returns none if the season gets a statement.
fn World.refusal(self) -> Problem? {
  _ = @season().statement() catch problem { return problem }
  none
}

// A notice that was served on the day of the valuation.
fn World.served_today(self, edit rng: random.Rng) -> Served {
  Served { day: @day_of(@now), cure_days: rng.below(4) }
}

test "with promised matches as replacements, the statement or the refusal is the model's" (
  seed: u64,
) {
  var rng = random.new(seed)
  for _ in 0..20 {
    world = random_world(edit rng).with_fixtures_offered(edit rng)
    if world.refusal() is some(problem) {
      expect world.offer_problems().has(problem)
      continue
    }

    expect world.offer_problems().is_empty()
    statement = world.season().statement()
    expect world.expect_figures(statement) == world.best_possible()
    world.expect_notice(world.served_today(edit rng))
  }
}

// This doesn't use the model. The made-up ids sort as the others do, so they settle ties alike.
test "a match earns just what it would under a made-up id, or the season is refused" (seed: u64) {
  var rng = random.new(seed)
  for drawn in List.filled_by(10, _ => random_world(edit rng)) + [contested_world(edit rng)] {
    var world = drawn.with_fixtures_offered(edit rng)
    world.notice = world.served_today(edit rng)
    if world.refusal() is not none { continue }

    var made_up = copy world
    for edit extra in made_up.extras { extra.id += " again" }
    own = world.season().statement()
    other = made_up.season().statement()
    expect own.losses == other.losses and own.settlement == other.settlement
    expect own.termination == other.termination
    expect own.final_account?.balance == other.final_account?.balance
  }
}
