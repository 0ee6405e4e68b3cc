// The library's entry point: `revalue` turns a contract, a schedule and a delivery into a
// statement.

pub module

import ./src/accounts
import ./src/amounts { percent_of }
import ./src/contracts
import ./src/guarantees {
  credits_as_agreed, filling_keeps_guarantees, final_account_is_right, follows_records,
}
import ./src/limits
import ./src/losses { Loss, prices_shortfalls }
import ./src/notices
import ./src/payments
import ./src/placing
import ./src/placing/budgets
import ./src/problems
import ./src/refusals { Checked }
import ./src/replacements { uses_each_once }
import ./src/seasons
import ./src/slots
import ./src/termination

// Values a season. The claims say what's proved of every statement, by subject, and
// src/guarantees.stet spells out the longer ones.
//
// `effort` limits the search for the replacements' places. A larger one may settle more seasons.
pub fn revalue(
  contract: Contract,
  schedule: [Promise],
  delivery: Delivery,
  effort: Size = budgets.default_effort,
) -> Statement fails Problem {
  // The records: they agree with each other, and no kickoff or rebate received is far out of range.
  claim if succeeds {
    seasons.have_distinct_ids(schedule, delivery.replacements)
      and delivery.offers_matches_as_recorded(schedule)
      and delivery.offers_awaited_as_promised(schedule, result.places)
      and limits.are_kept(contract, contract.load_zone(), schedule, delivery)
  }

  // The places: each is as the records say, and one delivered match fills at most one.
  claim if succeeds {
    result.places.size == schedule.size
      and uses_each_once(result.places)
      and follows_records(result.places, contract, contract.load_zone(), schedule, delivery)
      and guarantees.nothing_to_come_was_staged(result.places, delivery)
      and credits_as_agreed(result.places, contract, contract.load_zone(), schedule, delivery)
  }

  // Conditional games: they earn nothing unless they were needed.
  claim if succeeds {
    guarantees.unneeded_games_lose_nothing(result, schedule, delivery)
      and guarantees.undecided_games_are_as_promised(result, schedule, delivery)
  }

  // The loss and the rebate: the fee's share of what wasn't delivered, and then the tolerance.
  claim if succeeds {
    prices_shortfalls(contract.fee, result.places, result.loss, result.losses)
      and guarantees.empty_season_loses_whole_fee(result, contract)
      and result.rebate <= result.loss <= contract.fee
      and result.losses.sum(part => part.units) == result.loss.units
      and result.rebate.units == losses.agreed_rebate(contract, result.loss.units)
  }

  // Payment: the rebate reaches the service once, which never pays back more than the fee.
  claim if succeeds {
    result.settlement.received == delivery.rebate_received
      and guarantees.pays_rebate_until_ended(result, contract, contract.load_zone(), delivery)
      and result.settlement.clawback <= contract.fee
      and guarantees.leaves_only_balance_once_ended(result)
  }

  // The right to terminate: it arises on the contract's grounds, and no others.
  claim if succeeds {
    result.termination.follows(contract, result.places, result.loss)
      and guarantees.only_series_lower_minimums(result, contract, delivery)
      and guarantees.kept_promises_cost_nothing(result, schedule, delivery)
  }

  // A search that's cut short: it decides no yes or no, and can't inflate a rebate by much.
  claim if succeeds {
    guarantees.least_loss_has_same_outcome(result, contract)
      and guarantees.rebated_loss_is_near_least(result)
  }

  // A notice: it stands or falls with the right to terminate, and so does the final account.
  claim if succeeds {
    (result.notice is none) == (delivery.notice_served is none)
      and guarantees.notice_follows_verdict(result, contract, contract.load_zone(), delivery)
      and guarantees.ends_only_with_ground_and_time_to_cure(result, delivery)
      and guarantees.has_account_if_notice_has_ground(result)
      and final_account_is_right(result, contract, contract.load_zone(), schedule, delivery)
  }

  // The valuation itself. First check the input, and fill what places can be filled.
  Checked { local, notice_end, places: found, offers } =
    refusals.check_input(contract, schedule, delivery)
  var places = found
  spec unfilled = places
  chosen = placing.choose(contract, places, offers, effort)
  unused_replacements = replacements.fill(edit places, contract, offers, chosen.places)

  // These two steps are only for the proofs.
  proof filling_keeps_guarantees(unfilled, places, offers, contract, local, schedule, delivery)
  prove if delivery.series_ended_after.is_empty() {
    every minimum in contract.minimums {
      minimum.count <= termination.owed_count(contract, minimum, places)
    }
  } by {
    termination.minimums_stay_owed(contract, unfilled, places)
  }

  // Price what's still lost.
  Loss { total: loss, parts, least: least_loss } =
    losses.price(contract.fee, places, chosen.headroom)
  refusals.check_loss_is_settled(contract, loss, least_loss)
  rebate = losses.after_tolerance(loss, contract.fee, contract.tolerance)

  // Say whether the contract may end, and what's to be paid.
  verdict = termination.judge(contract, places, loss)
  notice = notice_end.map(end => notices.judge(end, delivery.as_of, verdict.may_terminate))
  final_account = if verdict.may_terminate and notice_end is some(end) {
    accounts.draw_up(contract, local, schedule, delivery, end.moment)
  } else {
    none
  }

  settlement = if notice?.standing == :ended {
    Settlement { received: delivery.rebate_received, installments: [], refund: 0, clawback: 0 }
  } else {
    today = local.to_local(delivery.as_of).date
    payments.settle(rebate, delivery.rebate_received, contract.installments, today)
  }

  Statement {
    places,
    losses: parts,
    unused_replacements,
    is_placing_optimal: chosen.headroom == 0,
    fee: contract.fee,
    loss,
    least_loss,
    tolerance: percent_of(contract.fee, contract.tolerance.percent()),
    rebate,
    settlement,
    termination: verdict,
    notice,
    final_account,
  }
}

pub data Statement {
  places: List<Place>,   // one for each promise, in the schedule's order
  losses: List<Amount>,  // each place's part of `loss`
  unused_replacements: List<Text>,
  is_placing_optimal: Bool,  // If not, the replacements might earn more in other places.
  fee: Money,
  loss: Money,
  least_loss: Money,  // No other placing that meets the minimums loses less.
  tolerance: Money,
  rebate: Money,           // for the whole season so far
  settlement: Settlement,  // This has nothing to pay or refund once the contract has ended.
  termination: Verdict,
  notice: Notice?,
  final_account: FinalAccount?,  // if there's a notice and a right to terminate
}

pub spec fn Statement.has_ended(self) -> Bool {
  @notice is some(served) and served.standing is :ended
}

// Other projects can import only this module, so it names every type that they need.
pub type Amount = amounts.Amount
pub type Money = amounts.Money
pub type Percentage = amounts.Percentage
pub type Percent = amounts.Percent

// The contract.
pub type Contract = contracts.Contract
pub type Installment = payments.Installment
pub type Category = contracts.Category
pub type Number = contracts.Number
pub type Weight = contracts.Weight
pub type Slot = slots.Slot
pub type Weekday = slots.Weekday
pub type Tolerance = contracts.Tolerance
pub type Minimum = contracts.Minimum
pub type Count = contracts.Count
pub type CureDays = contracts.CureDays

// The schedule and the delivery.
pub type Promise = seasons.Promise
pub type SeriesGame = seasons.SeriesGame
pub type GameNumber = seasons.GameNumber
pub type Delivery = seasons.Delivery
pub type Played = seasons.Played
pub type Replacement = seasons.Replacement
pub type Acceptance = seasons.Acceptance

// The parts of a statement.
pub type Place = seasons.Place
pub type Fate = seasons.Fate
pub type Substitute = seasons.Substitute
pub type Airing = contracts.Airing
pub type Points = contracts.Points
pub type Settlement = payments.Settlement
pub type Reduced = payments.Reduced
pub type Verdict = termination.Verdict
pub type Tally = termination.Tally
pub type Notice = notices.Notice
pub type End = notices.End
pub type Standing = notices.Standing
pub type FinalAccount = accounts.FinalAccount

// A refusal.
pub type Problem = problems.Problem
pub type Kind = problems.Kind
