// Compares each part of a statement with what the model's rules give.
import ../accounts { FinalAccount }
import ../payments { Settlement }
import ../../rebates { Statement }
import ../seasons { Place }
import ./inputs { on_day, season_of }
import ./rules { Lineup, Served, World, shares }

// Placings can tie, so this takes the statement's own, and checks that it's allowed. It also
// returns the ids of the extras that are left over.
fn expect_lineup(world: World, places: [Place]) -> (Lineup, List<Text>) {
  var lineup = world.lineup_before_extras(), unused = copy world.extras
  for at, place in places {
    if place.fate is :replaced(substitute) {
      extra =
        unused.remove(unused.find_where(one => one.id == substitute.id) else panic("used twice"))
      expect world.may_place(extra, at, lineup)
      lineup[at] = extra.game
    }

    expect (place.fate is :not_needed) == world.is_excused(world.fixtures[at])
    expect (place.fate is :if_needed) == world.is_undecided(world.fixtures[at])
    expect (place.fate is :lost | :not_needed) == (lineup[at] is none)
    expect (place.fate is :delivered(_))
      == (world.fixtures[at].played is some(game)
        and world.day_of(game.start) <= world.last_day
        and not world.is_undecided(world.fixtures[at]))
  }

  (lineup, unused.map(extra => extra.id))
}

fn expect_settlement(world: World, statement: Statement, rebate: Int) {
  remaining = world.bills.filter(bill => bill.day > world.day_of(world.now))
  amounts = remaining.map(bill => bill.cents)
  owed = max(rebate - world.received, 0)
  credits = shares(min(owed, amounts.sum()), amounts)

  settlement = statement.settlement
  expect settlement.installments.map(one => one.due) == remaining.map(bill => on_day(bill.day))
  expect settlement.installments.map(one => one.credit.units) == credits
  expect settlement.installments.map(one => one.payable.units + one.credit.units) == amounts
  expect settlement.refund.units == owed - credits.sum()
  expect settlement.clawback.units == max(world.received - rebate, 0)
}

// Checks every figure of a statement against the placing that it shows, and returns its score.
pub fn expect_figures(world: World, statement: Statement) -> (Bool, Int) {
  (lineup, unused) = expect_lineup(world, statement.places)
  expect statement.unused_replacements == unused

  (is_broken, lost) = world.score(lineup)
  loss = world.cents(lost, world.whole_worth())
  expect statement.loss.units == loss
  expect statement.losses.map(part => part.units) == shares(loss, world.lost_worth(lineup))
  expect statement.fee.units == world.fee()
    and statement.tolerance.units == world.cents(world.tolerance, 10_000)
  expect statement.rebate.units == world.rebate(loss)
  expect_settlement(world, statement, world.rebate(loss))

  verdict = statement.termination
  expect verdict.minimums.map(one => (one.required, one.counted))
    == world.guarantees.map(one => (world.owed(one), world.kept(one, lineup)))
  expect verdict.loss_limit?.units == world.limit.map(limit => world.cents(limit, 10_000))
  expect verdict.is_over_loss_limit == world.is_over_limit(loss)
  expect verdict.may_terminate == (is_broken or world.is_over_limit(loss))
  (is_broken, lost)
}

fn expect_final_account(world: World, account: FinalAccount, end_day: Int) {
  in_time = world.extras.filter(extra => world.day_of(extra.game.start) <= end_day)
  leaving = World { ..world, extras: in_time, guarantees: [] }
  lost = world.lost_worth(expect_lineup(leaving, account.places).0)
  expect lost.sum() == leaving.best_possible().1

  unreplaced = world.lineup_before_extras()
  returned = List.filled_by(world.fixtures.size, at => {
    one = world.fixtures[at]
    is_later = world.day_of((one.played else one.promised).start) > end_day
    is_lost = unreplaced[at] is none and not world.is_excused(one)
    if is_later and not is_lost { world.worth(one.promised) - lost[at] } else { 0 }
  })

  loss = world.cents(lost.sum(), world.whole_worth())
  handed_back = world.cents(lost.sum() + returned.sum(), world.whole_worth()) - loss
  expect account.loss.units == loss and account.rebate.units == world.rebate(loss)
  expect account.handed_back.units == handed_back
  expect account.losses.map(part => part.units) == shares(loss, lost)
  expect account.returns.map(part => part.units) == shares(handed_back, returned)

  earned = world.fee() - world.rebate(loss) - handed_back
  paid = world.bills.filter(bill => bill.day <= world.day_of(world.now)).sum(bill => bill.cents)
    - world.received
  expect account.earned.units == earned and account.paid.units == paid
  expect account.balance.units == earned - paid
}

// Checks what a notice changes, against the statement of the same season without it.
pub fn expect_notice(world: World, served: Served) {
  noticed = season_of(World { ..world, notice: served })
  end_day = served.day + served.cure_days
  if served.day > world.day_of(world.now) {
    expect noticed.statement() fails :notice_after_valuation
  } else if world.day_of(world.now) > end_day {
    expect noticed.statement() fails :valued_after_end(_)
  } else if world.overdue() is some(id) {
    expect noticed.statement() fails :series_result_missing(id)
  } else {
    var expected = season_of(world).statement()
    statement = noticed.statement()
    notice = statement.notice else panic("no notice")
    is_at_end = world.now == world.last_minute_of(end_day) and world.seconds_past_now == 59
    expect notice.end.day == on_day(end_day)
    expect (notice.end.moment == noticed.delivery.as_of) == is_at_end

    if expected.termination.may_terminate {
      expect notice.standing == if is_at_end { :ended } else { :unless_cured }
      expect_final_account(world, statement.final_account else panic("no account"), end_day)
      expected.final_account = statement.final_account
      if is_at_end {
        expected.settlement = Settlement {
          ..expected.settlement,
          installments: [],
          refund: 0,
          clawback: 0,
        }
      }
    } else {
      expect notice.standing == if is_at_end { :lapsed } else { :no_ground }
    }

    expect statement == Statement { ..expected, notice }
  }
}
