// The library's entry point: `revalue` turns a contract, a schedule and a delivery into a
// statement.

pub module

import ./src/accounts
import ./src/amounts { percent_in_cents, percent_of }
import ./src/contracts
import ./src/limits
import ./src/losses { Loss }
import ./src/notices
import ./src/payments
import ./src/placing
import ./src/placing/budgets
import ./src/problems
import ./src/refusals { Checked }
import ./src/replacements
import ./src/seasons
import ./src/slots
import ./src/termination

// Other projects can import only this module, so it names every type that they need.
pub type Amount = amounts.Amount
pub type Money = amounts.Money
pub type Percentage = amounts.Percentage
pub type Percent = amounts.Percent

// The contract.
pub type Contract = contracts.Contract
pub type Installment = payments.Installment
pub type Category = contracts.Category
pub type Number = contracts.Number
pub type Weight = contracts.Weight
pub type Slot = slots.Slot
pub type Weekday = slots.Weekday
pub type Tolerance = contracts.Tolerance
pub type Minimum = contracts.Minimum
pub type Count = contracts.Count
pub type CureDays = contracts.CureDays

// The schedule and the delivery.
pub type Promise = seasons.Promise
pub type SeriesGame = seasons.SeriesGame
pub type GameNumber = seasons.GameNumber
pub type Delivery = seasons.Delivery
pub type Played = seasons.Played
pub type Replacement = seasons.Replacement
pub type Acceptance = seasons.Acceptance

// The parts of a statement.
pub type Place = seasons.Place
pub type Fate = seasons.Fate
pub type Substitute = seasons.Substitute
pub type Airing = contracts.Airing
pub type Points = contracts.Points
pub type Settlement = payments.Settlement
pub type Reduced = payments.Reduced
pub type Verdict = termination.Verdict
pub type Tally = termination.Tally
pub type Notice = notices.Notice
pub type End = notices.End
pub type Standing = notices.Standing
pub type FinalAccount = accounts.FinalAccount

// A refusal.
pub type Problem = problems.Problem
pub type Kind = problems.Kind

pub data Statement {
  places: List<Place>,   // one for each promise, in the schedule's order
  losses: List<Amount>,  // each place's part of `loss`
  unused_replacements: List<Text>,
  is_placing_optimal: Bool,  // If not, the replacements might earn more in other places.
  fee: Money,
  loss: Money,
  least_loss: Money,  // No other placing that meets the minimums loses less.
  tolerance: Money,
  rebate: Money,           // for the whole season so far
  settlement: Settlement,  // This has nothing to pay or refund once the contract has ended.
  termination: Verdict,
  notice: Notice?,
  final_account: FinalAccount?,  // if there's a notice and a right to terminate
}

pub spec fn Statement.has_ended(self) -> Bool {
  @notice is some(served) and served.standing is :ended
}

// `effort` limits the search for the replacements' places. A larger one may settle more seasons.
pub fn revalue(
  contract: Contract,
  schedule: [Promise],
  delivery: Delivery,
  effort: Size = budgets.default_effort,
) -> Statement fails Problem {
  // One delivered match fills at most one place.
  claim if succeeds { seasons.have_distinct_ids(schedule, delivery.replacements) }
  claim if succeeds {
    result.places.size == schedule.size and replacements.uses_each_once(result.places)
  }

  // A promised match that's offered as a replacement is the same match in all of its records.
  claim if succeeds { delivery.offers_matches_as_recorded(schedule) }
  claim if succeeds { delivery.offers_awaited_as_promised(schedule, result.places) }

  // So a match that reads "still to come" hasn't already been staged as a replacement.
  claim if succeeds {
    every place in result.places {
      every event in delivery.replacements {
        if place.fate is :to_come and event.id == place.id { event.kickoff > delivery.as_of }
      }
    }
  }

  // A kickoff that's years out, or a rebate received beyond the fee, never reaches a statement.
  claim if succeeds {
    limits.are_kept(contract, contract.load_zone(), schedule, delivery)
  }

  // Each place has the fate that the records give it, and the worth that the contract does.
  claim if succeeds {
    every at, place in result.places {
      place.follows_records(contract, contract.load_zone(), schedule[at], schedule, delivery)
    }
  }

  // A replacement is credited only where it was agreed, and at its own worth.
  claim if succeeds {
    every at, place in result.places {
      if place.fate is :replaced(substitute) {
        any event in delivery.replacements {
          event.id == substitute.id
            and replacements.is_agreed(event, schedule[at], contract)
            and event.is_valued_as(substitute.airing, contract, contract.load_zone())
        }
      }
    }
  }

  // A game that its series didn't need earns nothing.
  claim if succeeds {
    every at, promise in schedule {
      if promise.is_beyond_series_end(delivery) { result.losses[at] == 0 }
    }
  }

  // Nor does one that may not be needed, which counts as promised. Once it's due, there's no
  // statement until the records say whether it's owed.
  claim if succeeds {
    every at, place in result.places {
      if schedule[at].is_undecided(schedule, delivery) {
        result.losses[at] == 0
          and place.fate is not :replaced(_)
          and place.shown() == place.promised
          and delivery.as_of < schedule[at].latest_kickoff(delivery)
      }
    }
  }

  // A league that keeps its promises loses neither money nor the contract, whatever it has
  // announced for the games that may not be needed.
  claim if succeeds and delivery.is_as_promised(schedule) {
    result.loss == 0 and not result.termination.may_terminate
  }

  // The loss is the fee's share of the worth that wasn't delivered, and each place has its part.
  claim if succeeds {
    losses.prices_shortfalls(contract.fee, result.places, result.loss, result.losses)
  }

  // A season of which nothing was delivered, replaced or excused loses the whole fee.
  claim if succeeds and every place in result.places { place.fate is :lost } {
    result.loss == contract.fee
  }

  claim if succeeds { result.rebate <= result.loss <= contract.fee }
  claim if succeeds { result.losses.sum(part => part.units) == result.loss.units }
  claim if succeeds {
    result.rebate.units == losses.agreed_rebate(contract, result.loss.units)
  }

  claim if succeeds { result.settlement.received == delivery.rebate_received }
  claim if succeeds and not result.has_ended() {
    result.settlement.pays_exactly(result.rebate)
      and result.settlement.spreads(
        result.rebate,
        contract.installments,
        contract.load_zone().to_local(delivery.as_of).date,
      )
  }

  // The service never has more to pay back than the whole fee.
  claim if succeeds { result.settlement.clawback <= contract.fee }

  // Once the contract has ended, the balance is the only thing to pay.
  claim if succeeds and result.has_ended() {
    result.final_account is not none
      and result.settlement.installments.is_empty()
      and result.settlement.refund == 0
      and result.settlement.clawback == 0
  }

  claim if succeeds {
    result.termination.follows(contract, result.places, result.loss)
  }

  // Only a series that ended early lets the league off any part of a minimum.
  claim if succeeds and delivery.series_ended_after.is_empty() {
    every at, tally in result.termination.minimums { tally.required == contract.minimums[at].count }
  }

  // A search that's cut short decides neither the right to terminate nor whether a rebate is due.
  claim if succeeds {
    result.least_loss <= result.loss
      and result.termination.follows(contract, result.places, result.least_loss)
      and (result.rebate > 0) == (losses.agreed_rebate(contract, result.least_loss.units) > 0)
      and if result.is_placing_optimal { result.least_loss == result.loss }
  }

  // Nor does it give a rebate on a loss that's more than a tenth above the least that it could be.
  claim if succeeds and result.rebate > 0 { 10 * result.loss.units <= 11 * result.least_loss.units }

  // A notice stands as the right to terminate does, before its end and at it.
  claim if succeeds { (result.notice is none) == (delivery.notice_served is none) }
  claim if succeeds and result.notice is some(served) {
    served.end.follows(contract, contract.load_zone(), delivery)
      and (served.standing is :unless_cured | :ended) == result.termination.may_terminate
      and (served.standing is :unless_cured | :no_ground) == (delivery.as_of < served.end.moment)
  }

  // So a league never loses the contract without a notice, a ground and all of its time to cure.
  claim if succeeds and result.has_ended() {
    result.termination.may_terminate and result.notice?.end.moment == delivery.as_of
  }

  claim if succeeds {
    (result.final_account is not none)
      == (result.notice is not none and result.termination.may_terminate)
  }

  claim if succeeds and result.final_account is some(account) and result.notice is some(served) {
    accounts.are_placed_by(
      account.places,
      contract,
      contract.load_zone(),
      schedule,
      delivery,
      served.end.moment,
    )
      and account.prices_places(contract, schedule, delivery, served.end.moment)
      and account.bills_what_is_kept(contract, schedule, delivery, served.end.moment)
      and account.adds_up(
        contract,
        delivery.rebate_received,
        contract.load_zone().to_local(delivery.as_of).date,
      )
  }

  Checked { local, notice_end, places: found, offers } =
    refusals.check_input(contract, schedule, delivery)
  var places = found
  spec unfilled = places
  chosen = placing.choose(contract, places, offers, effort)
  unused_replacements = replacements.fill(edit places, contract, offers, chosen.places)
  prove if delivery.series_ended_after.is_empty() {
    every minimum in contract.minimums {
      minimum.count <= termination.owed_count(contract, minimum, places)
    }
  } by {
    termination.minimums_stay_owed(contract, unfilled, places)
  }

  Loss { total: loss, parts, least: least_loss } =
    losses.price(contract.fee, places, chosen.headroom)
  refusals.check_loss_is_settled(contract, loss, least_loss)

  rebate = losses.after_tolerance(loss, contract.fee, contract.tolerance)
  today = local.to_local(delivery.as_of).date
  verdict = termination.judge(contract, places, loss)
  notice = notice_end.map(end => notices.judge(end, delivery.as_of, verdict.may_terminate))
  final_account = if verdict.may_terminate and notice_end is some(end) {
    accounts.draw_up(contract, local, schedule, delivery, end.moment)
  } else {
    none
  }

  settlement = if notice?.standing == :ended {
    Settlement { received: delivery.rebate_received, installments: [], refund: 0, clawback: 0 }
  } else {
    payments.settle(rebate, delivery.rebate_received, contract.installments, today)
  }

  Statement {
    places,
    losses: parts,
    unused_replacements,
    is_placing_optimal: chosen.headroom == 0,
    fee: contract.fee,
    loss,
    least_loss,
    tolerance: percent_of(contract.fee, contract.tolerance.percent()),
    rebate,
    settlement,
    termination: verdict,
    notice,
    final_account,
  }
}
